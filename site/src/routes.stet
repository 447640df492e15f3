// Finding a line for a new road.
import ./rules/cells { Cell }

// A corner costs as much as this many panels, which keeps roads straight.
const corner_cost = 2

data Arrival { cell: Cell, from: Cell, cost: Int }

// The cheapest line from `start` to a goal, with both of its ends. Apart from those, it stays in
// the meadow and out of `blocked`.
pub fn find(start: Cell, blocked: Set<Cell>, is_goal: fn(Cell) -> Bool) -> List<Cell>? {
  var came_from = Map<Cell, Cell>(), waiting = Heap<Arrival>()
  waiting.push(Arrival { cell: start, from: start, cost: 0 }, is_cheaper)
  while waiting.pop(is_cheaper) is some(here) {
    if came_from.has(here.cell) { continue }
    came_from[here.cell] = here.from
    if is_goal(here.cell) { return trace_back(came_from, here.cell) }

    for next in here.cell.neighbors() {
      is_open = (next.is_in_meadow() and not blocked.has(next)) or is_goal(next)
      if not is_open or came_from.has(next) { continue }
      turns = next.x != here.from.x and next.y != here.from.y
      cost = here.cost + 1 + (if turns { corner_cost } else { 0 })
      waiting.push(Arrival { cell: next, from: here.cell, cost }, is_cheaper)
    }
  }

  none
}

fn is_cheaper(a: Arrival, b: Arrival) -> Bool { a.cost < b.cost }

fn trace_back(came_from: Map<Cell, Cell>, end: Cell) -> List<Cell> {
  var line: List<Cell> = [end], here = end
  while came_from.get(here) is some(before) and before != here {
    line.push(before)
    here = before
  }

  line.reversed()
}

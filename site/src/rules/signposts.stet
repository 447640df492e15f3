// The signposts, which show each panel's cheapest way to the gate.
import ./cells { Cell, columns, gate, rows }
import ./wear { Wear, rut_cost }

// A marked panel costs this much extra. That's more than a way round that went over every cell of
// the meadow, so a way with fewer marks is always the cheaper.
pub const mark_cost = columns * rows * rut_cost

// The way to the gate goes on at `next`. `cost` holds two numbers, so that one comparison goes by
// both: it's `mark_cost` for each of the way's `marks`, plus its `ground_cost`, which is less.
pub data Signpost { next: Cell, cost: Size }

// How many marked panels the way drives on to.
pub fn Signpost.marks(self) -> Size { @cost / mark_cost }

// What the way would cost with no marks: 1 for each sound cell, and `rut_cost` for each rutted one.
pub fn Signpost.ground_cost(self) -> Size { @cost % mark_cost }

pub type Signposts = Map<Cell, Signpost>

// What it costs to drive on to a cell and follow the signposts from there, if it has road.
pub fn cost_via(signs: Signposts, wear: Wear, marked: Set<Cell>, via: Cell) -> Size? {
  claim result == price_via(signs, wear, marked, via)

  if via == gate { return wear.cost_of(via) }
  (try signs.get(via)).cost + wear.cost_of(via) + (if marked.has(via) { mark_cost } else { 0 })
}

// The same for claims, where the sum can't overflow.
spec fn price_via(signs: Signposts, wear: Wear, marked: Set<Cell>, via: Cell) -> Int? {
  if via == gate { return 1 }
  Int((try signs.get(via)).cost)
    + (if wear.at(via) >= 20_000 { 3 } else { 1 })
    + (if marked.has(via) { mark_cost } else { 0 })
}

// Each signpost points to road that's cheaper still, so they can't lead round in a circle.
pub spec fn lead_to_gate(signs: Signposts, wear: Wear, marked: Set<Cell>) -> Bool {
  not signs.has(gate)
    and (every cell, sign in signs {
      cell.shares_side(sign.next)
        and price_via(signs, wear, marked, sign.next) is some(cost)
        and cost <= sign.cost
    })
}

// Whether no panel would be better off going by this cell.
pub spec fn offers_nothing(signs: Signposts, wear: Wear, marked: Set<Cell>, via: Cell) -> Bool {
  cost = price_via(signs, wear, marked, via) else return true
  every cell, sign in signs {
    if cell.shares_side(via) { sign.cost <= cost }
  }
}

// Whether each signpost that has turned has left a way that's now dearer.
pub spec fn kept_on_ties(
  signs: Signposts,
  before: Signposts,
  wear: Wear,
  marked: Set<Cell>,
) -> Bool {
  every cell, was in before {
    if signs.get(cell) is some(sign) and sign.next != was.next {
      price_via(signs, wear, marked, was.next) is some(cost) and cost > sign.cost
    }
  }
}

pub spec fn have_same_cells(signs: Signposts, before: Signposts) -> Bool {
  signs.size == before.size and (every cell: Cell { signs.has(cell) == before.has(cell) })
}

// Charges a new rut or mark to every way that's long enough to cross it. `turn` then lets off those
// that needn't.
pub fn allow_for(edit signs: Signposts, dearer: Cell, extra: Size) {
  claim have_same_cells(signs, old signs)
  claim every cell, was in old signs {
    spec is_beyond = (old signs).get(dearer) is some(there) and was.cost > there.cost
    signs.get(cell) == Signpost { ..was, cost: was.cost + (if is_beyond { extra } else { 0 }) }
  }

  there = copy signs.get(dearer) else return
  for _, edit sign in signs {
    if sign.cost > there.cost { sign.cost += extra }
  }
}

// Turns the signposts to the cheapest ways. When a road closes a loop, the dearer way round becomes
// two dead ends, which can then be lifted.
pub fn turn(edit signs: Signposts, wear: Wear, marked: Set<Cell>) {
  proved require lead_to_gate(signs, wear, marked)
  claim lead_to_gate(signs, wear, marked) and have_same_cells(signs, old signs)
  claim every via: Cell { offers_nothing(signs, wear, marked, via) }
  claim kept_on_ties(signs, old signs, wear, marked)

  before = copy signs
  take_cheaper_ways(edit signs, wear, marked)

  // A signpost may have been turned before its old way was found to be just as cheap.
  spec cheapest = signs
  for cell, sign in before {
    invariant have_same_cells(signs, before) and lead_to_gate(signs, wear, marked)
    invariant every other: Cell { signs.get(other)?.cost == cheapest.get(other)?.cost }
    invariant every other, was in before {
      _rest.has(other)
        or signs.get(other)?.next == was.next
        or price_via(cheapest, wear, marked, was.next) != cheapest.get(other)?.cost
    }

    if cost_via(signs, wear, marked, sign.next) is some(cost) and signs.get(cell)?.cost == cost {
      signs[cell] = Signpost { ..sign, cost }
    }
  }
}

fn take_cheaper_ways(edit signs: Signposts, wear: Wear, marked: Set<Cell>) {
  proved require lead_to_gate(signs, wear, marked)
  claim lead_to_gate(signs, wear, marked) and have_same_cells(signs, old signs)
  claim every via: Cell { offers_nothing(signs, wear, marked, via) }

  var waiting = signs.keys() + [gate]
  while waiting.pop() is some(via) {
    invariant lead_to_gate(signs, wear, marked) and have_same_cells(signs, old signs)
    invariant every other: Cell {
      waiting.has(other) or offers_nothing(signs, wear, marked, other)
    }

    cost = cost_via(signs, wear, marked, via) else panic("only road is waiting")
    for k, cell in via.neighbors() {
      invariant lead_to_gate(signs, wear, marked) and have_same_cells(signs, old signs)
      invariant price_via(signs, wear, marked, via) == cost
      invariant every other: Cell {
        other == via or waiting.has(other) or offers_nothing(signs, wear, marked, other)
      }

      invariant every done in 0..k {
        if signs.get(via.neighbors()[done]) is some(sign) { sign.cost <= cost }
      }

      if signs.get(cell) is some(sign) and cost < sign.cost {
        signs[cell] = Signpost { next: via, cost }
        waiting.push(cell)
      }
    }
  }
}

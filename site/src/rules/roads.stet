// The temporary roads. Other modules can only change them through these methods, so every panel
// stays joined to the gate, and off the pond and the oaks, whatever they do.
import ./cells { Cell, Plot, gate }
import ./wear { Wear }

// A panel's signpost. The way to the gate goes on at `next`, and is at most `steps` long.
pub data Signpost { next: Cell, steps: Size }

// `obstacles` are the places that no road can ever cross.
pub type Roads {
  pub readonly panels: Map<Cell, Signpost> = Map(),
  pub readonly obstacles: List<Plot>,
  pub readonly wear: Wear,
}
  claim not @panels.has(gate)
  claim every cell, _ in @panels {
    every plot in @obstacles { not plot.covers(cell) }
  }
  claim every method { @obstacles == old @obstacles }
  claim every method except [wear_down] { identical(@wear, old @wear) }
  // Each signpost points to road that's nearer the gate, so they can't lead round in a circle.
  claim every cell, sign in @panels { cell.is_beside(sign.next) and leads_nearer(@panels, sign) }

spec fn leads_nearer(panels: Map<Cell, Signpost>, sign: Signpost) -> Bool {
  if sign.next == gate {
    sign.steps > 0
  } else {
    panels.get(sign.next) is some(next) and next.steps < sign.steps
  }
}

pub fn Roads.new(take obstacles: List<Plot>) -> Roads {
  claim result.panels.size == 0 and result.obstacles == obstacles
  claim every cell: Cell { result.wear.at(cell) == 0 }

  Roads { obstacles, wear: Wear() }
}

pub fn Roads.is_obstructed(self, cell: Cell) -> Bool { @obstacles.any(plot => plot.covers(cell)) }

// Whether a wagon can stand here.
pub fn Roads.has(self, cell: Cell) -> Bool {
  claim result == (cell == gate or @panels.get(cell) is not none)

  cell == gate or @panels.has(cell)
}

// How far the signposts say it is to the gate, or none where there's no road.
pub fn Roads.steps(self, cell: Cell) -> Size? {
  if cell == gate { 0 } else { @panels.get(cell)?.steps }
}

// Whether no signpost points here, so that nothing beyond this cell leaves by it.
pub fn Roads.is_end(self, cell: Cell) -> Bool { not @panels.any((_, sign) => sign.next == cell) }

// The cells that a wagon drives through from here, ending with the gate.
pub fn Roads.way_out(self, from: Cell) -> List<Cell> {
  require @has(from)
  claim @is_way_out(result, from)
  claim never panics
  claim terminates

  var way: List<Cell> = [from], here = from
  while @panels.get(here) is some(sign) {
    invariant way.size > 0 and way[0] == from and way[way.size - 1] == here
    invariant every k in 1..way.size { way[k - 1].is_beside(way[k]) }
    decreases @steps(here) else 0

    here = sign.next
    way.push(here)
  }

  way
}

// This is what it means not to be cut off: there's unbroken road from a cell to the gate.
pub spec fn Roads.is_way_out(self, way: [Cell], from: Cell) -> Bool {
  way.size > 0
    and way[0] == from
    and way[way.size - 1] == gate
    and (every cell in way { @has(cell) })
    and (every k in 1..way.size { way[k - 1].is_beside(way[k]) })
}

// Lays a panel on bare ground, beside the road at `from`, and turns the signposts to suit.
pub fn Roads.lay(edit self, cell: Cell, from: Cell) {
  require @has(from) and not @has(cell) and cell.is_beside(from) and not @is_obstructed(cell)
  claim every other: Cell { @has(other) == (other == cell or old @has(other)) }
  claim every other, _ in old @panels { @panels.has(other) }
  claim @panels.size == old @panels.size + 1

  steps = @steps(from) else panic("there's road at `from`")
  @panels[cell] = Signpost { next: from, steps: steps + 1 }
  @find_short_cuts(cell)
}

// Lifts the panel at the end of a road.
pub fn Roads.lift(edit self, cell: Cell) {
  proved require @panels.has(cell) and @is_end(cell)
  claim every other: Cell { @has(other) == (other != cell and old @has(other)) }
  claim @panels.size == old @panels.size - 1

  _ = @panels.swap_remove(cell)
}

// Records the pieces that a wagon has driven on to a cell.
pub fn Roads.wear_down(edit self, cell: Cell, pieces: Size) {
  claim @wear.has_grown_from(old @wear, cell, pieces)
  claim @has_same_panels(old self)

  @wear.add(cell, pieces)
}

pub spec fn Roads.has_same_panels(self, before: Roads) -> Bool {
  @panels.size == before.panels.size
    and (every cell: Cell { @panels.has(cell) == before.panels.has(cell) })
}

// Turns the signposts to the shortest ways. When a new road closes a loop, the long way round
// becomes two dead ends, which can then be lifted.
fn Roads.find_short_cuts(edit self, from: Cell) {
  claim every cell: Cell { @has(cell) == old @has(cell) }
  claim @panels.size == old @panels.size

  var waiting: List<Cell> = [from]
  waiting.extend(from.neighbors())
  while waiting.pop() is some(via) {
    for cell in via.neighbors() {
      if @turn_if_shorter(cell, via) { waiting.push(cell) }
    }
  }
}

fn Roads.turn_if_shorter(edit self, cell: Cell, via: Cell) -> Bool {
  claim every other: Cell { @has(other) == old @has(other) }
  claim @panels.size == old @panels.size

  sign = @panels.get(cell) else return false
  steps = @steps(via) else return false
  if steps + 1 >= sign.steps or not cell.is_beside(via) { return false }
  @panels[cell] = Signpost { next: via, steps: steps + 1 }
  true
}

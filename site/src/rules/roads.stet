// The temporary roads. Other modules can only change them through these methods, so every panel
// stays joined to the gate, and off the pond and the oaks, whatever they do.
import ./cells { Cell, Plot, gate }
import ./signposts { Signpost, Signposts, cost_via }
import ./wear { Wear }

// `obstacles` are the places that no road can ever cross.
pub type Roads {
  pub readonly panels: Signposts = Map(),
  pub readonly obstacles: List<Plot>,
  pub readonly wear: Wear,
}
  claim not @panels.has(gate)
  claim every cell, _ in @panels {
    every plot in @obstacles { not plot.covers(cell) }
  }
  claim every method { @obstacles == old @obstacles }
  claim every method except [wear_down] { identical(@wear, old @wear) }
  // Each signpost points to road that's nearer the gate, so they can't lead round in a circle.
  claim every cell, sign in @panels {
    cell.is_beside(sign.next) and cost_via(@panels, @wear, sign.next) == sign.cost
  }

pub fn Roads.new(take obstacles: List<Plot>) -> Roads {
  claim result.panels.size == 0 and result.obstacles == obstacles
  claim every cell: Cell { result.wear.at(cell) == 0 }

  Roads { obstacles, wear: Wear() }
}

pub fn Roads.is_obstructed(self, cell: Cell) -> Bool { @obstacles.any(plot => plot.covers(cell)) }

// Whether a wagon can stand here.
pub fn Roads.has(self, cell: Cell) -> Bool {
  claim result == (cell == gate or @panels.get(cell) is not none)

  cell == gate or @panels.has(cell)
}

// How many cells it is to the gate by the signposts, or none where there's no road.
pub fn Roads.steps(self, cell: Cell) -> Size? {
  if @has(cell) { @way_out(cell).size - 1 } else { none }
}

// Whether no signpost points here, so that nothing beyond this cell leaves by it.
pub fn Roads.is_end(self, cell: Cell) -> Bool { not @panels.any((_, sign) => sign.next == cell) }

// The cells that a wagon drives through from here, ending with the gate.
pub fn Roads.way_out(self, from: Cell) -> List<Cell> {
  require @has(from)
  claim @is_way_out(result, from)
  claim never panics
  claim terminates

  var way: List<Cell> = [from], here = from
  while @panels.get(here) is some(sign) {
    invariant way.size > 0 and way[0] == from and way[way.size - 1] == here
    invariant every k in 1..way.size { way[k - 1].is_beside(way[k]) }
    decreases @panels.get(here)?.cost else 0

    here = sign.next
    way.push(here)
  }

  way
}

// This is what it means not to be cut off: there's unbroken road from a cell to the gate.
pub spec fn Roads.is_way_out(self, way: [Cell], from: Cell) -> Bool {
  way.size > 0
    and way[0] == from
    and way[way.size - 1] == gate
    and (every cell in way { @has(cell) })
    and (every k in 1..way.size { way[k - 1].is_beside(way[k]) })
}

// Lays a panel on bare ground, beside the road at `from`, and turns the signposts to suit.
pub fn Roads.lay(edit self, cell: Cell, from: Cell) {
  require @has(from) and not @has(cell) and cell.is_beside(from) and not @is_obstructed(cell)
  claim every other: Cell { @has(other) == (other == cell or old @has(other)) }
  claim every other, _ in old @panels { @panels.has(other) }
  claim @panels.size == old @panels.size + 1

  cost = cost_via(@panels, @wear, from) else panic("there's road at `from`")
  @panels[cell] = Signpost { next: from, cost }
  signposts.turn(edit @panels, @wear)
}

// Lifts the panel at the end of a road.
pub fn Roads.lift(edit self, cell: Cell) {
  proved require @panels.has(cell) and @is_end(cell)
  claim every other: Cell { @has(other) == (other != cell and old @has(other)) }
  claim @panels.size == old @panels.size - 1

  _ = @panels.swap_remove(cell)
}

// Records the pieces that a wagon has driven on to a cell. If that ruts it, traffic moves over.
pub fn Roads.wear_down(edit self, cell: Cell, pieces: Size) {
  claim @wear.has_grown_from(old @wear, cell, pieces)
  claim @has_same_panels(old self)

  was_rutted = @wear.is_rutted(cell)
  @wear.add(cell, pieces)
  if not was_rutted and @wear.is_rutted(cell) {
    signposts.allow_for_rut(edit @panels, cell)
    signposts.turn(edit @panels, @wear)
  }
}

pub spec fn Roads.has_same_panels(self, before: Roads) -> Bool {
  @panels.size == before.panels.size
    and (every cell: Cell { @panels.has(cell) == before.panels.has(cell) })
}

// The temporary roads. Other modules can only change them through these methods, so every panel
// stays joined to the gate, and off the pond and the oaks, whatever they do.
import ./cells { Cell, Plot, columns, gate, rows }
import ./signposts {
  Signpost, Signposts, cost_via, have_same_cells, kept_on_ties, lead_to_gate, mark_cost,
  offers_nothing,
}
import ./wear { Wear, rut_cost }

// `obstacles` are the places that no road can ever cross, and `marked` has the panels that the
// player wants lifted.
pub type Roads {
  pub readonly panels: Signposts = Map(),
  pub readonly obstacles: List<Plot>,
  pub readonly wear: Wear,
  pub readonly marked: Set<Cell> = Set(),
}
  claim every cell, _ in @panels {
    every plot in @obstacles { not plot.covers(cell) }
  }
  claim every method { @obstacles == old @obstacles }
  claim every method except [wear_down] { identical(@wear, old @wear) }
  // Only a panel has a mark, and it keeps that until it's lifted or unmarked.
  claim every cell in @marked { @panels.has(cell) }
  claim every method except [toggle_mark] { has_kept_marks(self, old self) }
  claim lead_to_gate(@panels, @wear, @marked)
  // Traffic takes the cheapest way, and on a tie it keeps the way that it has.
  claim every via: Cell { offers_nothing(@panels, @wear, @marked, via) }
  claim every method { kept_on_ties(@panels, old @panels, @wear, @marked) }

// Whether the marks are just the old ones, less those whose panels have gone.
pub spec fn has_kept_marks(now: Roads, before: Roads) -> Bool {
  every cell: Cell {
    now.marked.has(cell) == (before.marked.has(cell) and now.panels.has(cell))
  }
}

// Whether the only mark to change is this cell's, which does so if it has a panel.
pub spec fn has_toggled_mark(now: Roads, before: Roads, cell: Cell) -> Bool {
  every other: Cell {
    (now.marked.has(other) != before.marked.has(other))
      == (other == cell and before.panels.has(cell))
  }
}

pub fn Roads.new(take obstacles: List<Plot>) -> Roads {
  claim result.panels.size == 0 and result.obstacles == obstacles
  claim every cell: Cell { result.wear.at(cell) == 0 }

  Roads { obstacles, wear: Wear() }
}

pub fn Roads.is_obstructed(self, cell: Cell) -> Bool { @obstacles.any(plot => plot.covers(cell)) }

// Whether a wagon can stand here.
pub fn Roads.has(self, cell: Cell) -> Bool {
  claim result == (cell == gate or @panels.get(cell) is not none)

  cell == gate or @panels.has(cell)
}

// How many cells it is to the gate by the signposts, or none where there's no road.
pub fn Roads.steps(self, cell: Cell) -> Size? {
  if @has(cell) { @way_out(cell).size - 1 } else { none }
}

// How many marked panels there are from here to the gate by the signposts, counting this one.
pub fn Roads.marks_from(self, cell: Cell) -> Size {
  (@panels.get(cell)?.marks() else 0) + (if @marked.has(cell) { 1 } else { 0 })
}

// Whether no signpost points here, so that nothing beyond this cell leaves by it.
pub fn Roads.is_end(self, cell: Cell) -> Bool { not @panels.any((_, sign) => sign.next == cell) }

// The cells that a wagon drives through from here, ending with the gate.
pub fn Roads.way_out(self, from: Cell) -> List<Cell> {
  require @has(from)
  claim @is_way_out(result, from)
  claim @cost_of(result) <= @signed_cost(from)
  claim never panics
  claim terminates

  var way: List<Cell> = [from], here = from
  while @panels.get(here) is some(sign) {
    invariant way.size > 0 and way[0] == from and way[way.size - 1] == here

    // The way so far is unbroken, and costs no more than the signposts said that it would.
    invariant every k in 1..way.size { way[k - 1].is_beside(way[k]) }
    invariant @cost_of(way) + @signed_cost(here) <= @signed_cost(from)
    decreases @signed_cost(here)

    here = sign.next
    way.push(here)
  }

  way
}

// This is what it means not to be cut off: there's unbroken road from a cell to the gate.
pub spec fn Roads.is_way_out(self, way: [Cell], from: Cell) -> Bool {
  way.size > 0
    and way[0] == from
    and way[way.size - 1] == gate
    and (every cell in way { @has(cell) })
    and (every k in 1..way.size { way[k - 1].is_beside(way[k]) })
}

// A way costs 1 for each sound cell that it drives on to, and 3 for each rutted one. Marks are
// extra.
spec fn Roads.cost_of(self, way: [Cell]) -> Int {
  way[1..].sum(cell => Int(@wear.cost_of(cell)) + (if @marked.has(cell) { mark_cost } else { 0 }))
}

spec fn Roads.signed_cost(self, from: Cell) -> Int { @panels.get(from)?.cost else 0 }

// No way by road to the gate is cheaper than the one that the wagons take.
pub proof fn way_out_is_cheapest(roads: Roads, from: Cell, other: [Cell]) {
  require roads.has(from) and roads.is_way_out(other, from)
  claim roads.cost_of(roads.way_out(from)) <= roads.cost_of(other)

  costs_what_is_signed(roads, from, other)
}

spec fn Roads.marks_on(self, way: [Cell]) -> Int { way[1..].count(cell => @marked.has(cell)) }

// However much dearer a way round is, the wagons don't cross a mark that they could avoid. No way
// needs more cells than the meadow has.
pub proof fn way_out_has_fewest_marks(roads: Roads, from: Cell, other: [Cell]) {
  require roads.has(from) and roads.is_way_out(other, from) and other.size <= columns * rows
  claim roads.marks_on(roads.way_out(from)) <= roads.marks_on(other)

  way_out_is_cheapest(roads, from, other)
  marks_outweigh_ground(roads, roads.way_out(from))

  // All the ground on the other way costs less than one more mark would.
  marks_outweigh_ground(roads, other)
}

proof fn marks_outweigh_ground(roads: Roads, way: [Cell]) {
  require way.size > 0
  claim 0 <= roads.cost_of(way) - roads.marks_on(way) * mark_cost <= (way.size - 1) * 3
  decreases way.size

  if way.size > 1 { marks_outweigh_ground(roads, way[1..]) }
}

proof fn costs_what_is_signed(roads: Roads, from: Cell, way: [Cell]) {
  require roads.is_way_out(way, from)
  claim roads.signed_cost(from) <= roads.cost_of(way)
  decreases way.size

  if way.size > 1 { costs_what_is_signed(roads, way[1], way[1..]) }
}

// Lays a panel on bare ground, beside the road at `from`, and turns the signposts to suit.
pub fn Roads.lay(edit self, cell: Cell, from: Cell) {
  require @has(from) and not @has(cell) and cell.is_beside(from) and not @is_obstructed(cell)
  claim every other: Cell { @has(other) == (other == cell or old @has(other)) }
  claim every other, _ in old @panels { @panels.has(other) }
  claim @panels.size == old @panels.size + 1

  cost = cost_via(@panels, @wear, @marked, from) else panic("there's road at `from`")
  @panels[cell] = Signpost { next: from, cost }
  signposts.turn(edit @panels, @wear, @marked)
}

// Lifts the panel at the end of a road.
pub fn Roads.lift(edit self, cell: Cell) {
  proved require @panels.has(cell) and @is_end(cell)
  claim every other: Cell { @has(other) == (other != cell and old @has(other)) }
  claim @panels.size == old @panels.size - 1

  _ = @panels.swap_remove(cell)
  @marked.swap_remove(cell)
}

// Marks a panel, or takes its mark off, and turns the signposts to suit.
pub fn Roads.toggle_mark(edit self, cell: Cell) {
  claim has_toggled_mark(self, old self, cell)
  claim have_same_cells(@panels, old @panels)

  if not @panels.has(cell) { return }
  if @marked.has(cell) {
    @marked.swap_remove(cell)
  } else {
    @marked.add(cell)
    signposts.allow_for(edit @panels, cell, mark_cost)
  }

  signposts.turn(edit @panels, @wear, @marked)
}

// Records the pieces that a wagon has driven on to a cell. If that ruts it, traffic moves over.
pub fn Roads.wear_down(edit self, cell: Cell, pieces: Size) {
  claim @wear.has_grown_from(old @wear, cell, pieces)
  claim have_same_cells(@panels, old @panels)

  was_rutted = @wear.is_rutted(cell)
  @wear.add(cell, pieces)
  if not was_rutted and @wear.is_rutted(cell) {
    signposts.allow_for(edit @panels, cell, rut_cost - 1)
    signposts.turn(edit @panels, @wear, @marked)
  }
}

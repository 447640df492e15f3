// The harm that the wagons have done to the meadow. It belongs to the ground and not to the panels,
// so it stays when they're lifted.
import ./cells { Cell, gate }

pub const rutting_wear = 20_000

// A rutted cell counts as this many sound ones.
pub const rut_cost = 3

// `cells` has the pieces that have been driven on to each cell, and leaves out those that have had
// none.
pub type Wear { pub readonly cells: Map<Cell, Size> = Map() }
  claim not @cells.has(gate)

pub fn Wear.new() -> Wear {
  claim every cell: Cell { result.at(cell) == 0 }

  Wear {}
}

pub fn Wear.at(self, cell: Cell) -> Size { @cells.get(cell) else 0 }

pub fn Wear.is_rutted(self, cell: Cell) -> Bool {
  // The number is the README's, and is written out so that a slip in the constant is caught.
  claim result == (@at(cell) >= 20_000)

  @at(cell) >= rutting_wear
}

pub fn Wear.has_ruts(self) -> Bool { @cells.any((_, worn) => worn >= rutting_wear) }

// What it costs to drive on to a cell.
pub fn Wear.cost_of(self, cell: Cell) -> Size {
  claim result == (if @is_rutted(cell) { 3 } else { 1 })

  if @is_rutted(cell) { rut_cost } else { 1 }
}

pub fn Wear.add(edit self, cell: Cell, pieces: Size) {
  claim @has_grown_from(old self, cell, pieces)
  claim if pieces == 0 { identical(self, old self) }

  if pieces > 0 and cell != gate { @cells[cell] = @at(cell) + pieces }
}

// Whether the only difference is that these pieces have been driven on to this cell.
pub spec fn Wear.has_grown_from(self, before: Wear, cell: Cell, pieces: Int) -> Bool {
  every other: Cell {
    @at(other) == before.at(other) + (if other == cell and cell != gate { pieces } else { 0 })
  }
}

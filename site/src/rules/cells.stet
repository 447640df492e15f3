// The meadow is a grid of cells, each the size of one road panel. x runs east and y runs south.

pub const columns = 72
pub const rows = 48

pub data Cell { x: Int, y: Int }

// The gate is a gap in the southern hedge. It's hard ground, so it needs no panel.
pub const gate = Cell { x: columns / 2, y: rows }

pub fn Cell.is_in_meadow(self) -> Bool { 0 <= @x < columns and 0 <= @y < rows }

// A wagon can go between cells that share a side, but not across a corner.
pub spec fn Cell.shares_side(self, other: Cell) -> Bool {
  is_across = @y == other.y and (@x == other.x + 1 or @x == other.x - 1)
  is_along = @x == other.x and (@y == other.y + 1 or @y == other.y - 1)
  is_across or is_along
}

pub fn Cell.is_beside(self, other: Cell) -> Bool {
  claim result == @shares_side(other)

  (@x - other.x).abs() + (@y - other.y).abs() == 1
}

pub fn Cell.steps_to(self, other: Cell) -> Int { (@x - other.x).abs() + (@y - other.y).abs() }

pub fn Cell.neighbors(self) -> [Cell; 4] {
  claim every cell in result { cell.is_beside(self) }

  [
    Cell { x: @x, y: @y + 1 },
    Cell { x: @x - 1, y: @y },
    Cell { x: @x + 1, y: @y },
    Cell { x: @x, y: @y - 1 },
  ]
}

// A rectangle of cells. `right` and `bottom` are the first column and row that are outside it.
pub data Plot { left: Int, top: Int, right: Int, bottom: Int }

pub fn Plot.covers(self, cell: Cell) -> Bool {
  @left <= cell.x < @right and @top <= cell.y < @bottom
}

pub fn Plot.is_in_meadow(self) -> Bool {
  0 <= @left < @right <= columns and 0 <= @top < @bottom <= rows
}

pub fn Plot.grown(self, by: Int) -> Plot {
  Plot { left: @left - by, top: @top - by, right: @right + by, bottom: @bottom + by }
}

pub fn Plot.cells(self) -> List<Cell> {
  var all = List<Cell>()
  for y in @top..@bottom {
    for x in @left..@right { all.push(Cell { x, y }) }
  }

  all
}

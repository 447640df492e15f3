// Helpers for building a small site by hand, and for checking its roads.
import /site/src/geometry { plot_at }
import /site/src/rules/cells { Cell, gate }
import /site/src/rules/lots { Load, Lot }
import /site/src/rules/roads { Roads }

// A cell by how far east and north of the gate it is.
pub fn at(east: Int, north: Int) -> Cell { Cell { x: gate.x + east, y: gate.y - north } }

// A lot of one cell, with a load of each size. Each load rests on the one before it.
pub fn lot_at(cell: Cell, sizes: [Size], is_open: Bool = false) -> Lot {
  loads = List.filled_by(sizes.size, k => {
    Load { size: sizes[k], standing: sizes[k], rests_on: Size.of(k - 1) }
  })

  Lot(plot_at(cell.x, cell.y, 1, 1), loads, is_open)
}

// The cells that go straight from each corner to the next.
pub fn line(corners: [Cell]) -> List<Cell> {
  var found: List<Cell> = [corners[0]]
  for corner in corners {
    while found.last() is some(here) and here != corner {
      (east, south) = ((corner.x - here.x).clamp(-1, 1), (corner.y - here.y).clamp(-1, 1))
      found.push(Cell { x: here.x + east, y: here.y + south })
    }
  }

  found
}

// Lays the `line` through these corners. The first of them has to have road already.
pub fn lay_through(edit roads: Roads, corners: [Cell]) {
  way = line(corners)
  for k in 1..way.size { roads.lay(way[k], way[k - 1]) }
}

// Spreads out from the gate over the panels, without reading the signposts.
pub fn joined_cells(roads: Roads) -> List<Cell> {
  var found: List<Cell> = [gate], seen = Set.of([gate]), next = 0
  while next < found.size {
    for cell in found[next].neighbors() {
      if roads.panels.has(cell) and not seen.has(cell) {
        seen.add(cell)
        found.push(cell)
      }
    }

    next += 1
  }

  found
}

// A cell by how far east and north of the gate it is.
fn at(east: Int, north: Int) -> Cell { Cell { x: gate.x + east, y: gate.y - north } }

fn lay_along(edit roads: Roads, way: [Cell]) {
  for k in 1..way.size { roads.lay(way[k], way[k - 1]) }
}

test "a road leads back to the gate, and only its last panel is an end" {
  var roads = Roads([])
  lay_along(edit roads, [gate, at(0, 1), at(0, 2), at(1, 2)])
  expect roads.way_out(at(1, 2)) == [at(1, 2), at(0, 2), at(0, 1), gate]
  expect roads.is_end(at(1, 2)) and not roads.is_end(at(0, 2))

  roads.lift(at(1, 2))
  expect roads.is_end(at(0, 2)) and not roads.has(at(1, 2))
}

test "a short cut turns the long way round into a dead end" {
  var roads = Roads([])
  lay_along(edit roads, [
    gate,
    at(0, 1),
    at(1, 1),
    at(2, 1),
    at(2, 2),
    at(2, 3),
    at(1, 3),
    at(0, 3),
  ])
  expect roads.steps(at(0, 3)) == 7 and not roads.is_end(at(2, 3))

  lay_along(edit roads, [at(0, 1), at(0, 2)])
  expect roads.way_out(at(0, 3)) == [at(0, 3), at(0, 2), at(0, 1), gate]
  expect roads.is_end(at(1, 3)) or roads.is_end(at(2, 3))
}

type Near = Int where 0 <= it <= 4

// This is the slow and obvious way to measure: spread out from the gate, one ring at a time.
fn flood(roads: Roads) -> Map<Cell, Int> {
  var found = Map.of([gate], cell => (cell, 0))
  for ring in 0..roads.panels.size {
    for cell, _ in roads.panels {
      if not found.has(cell) and cell.neighbors().any(other => found.get(other) == ring) {
        found[cell] = ring + 1
      }
    }
  }

  found
}

test "the signposts always give the shortest way" (touches: List<(Near, Near)>) {
  var roads = Roads([])
  lay_along(edit roads, [
    gate,
    at(0, 1),
    at(1, 1),
    at(2, 1),
    at(3, 1),
    at(3, 2),
    at(3, 3),
    at(2, 3),
  ])
  for (east, north) in touches {
    cell = at(east, north + 1)
    if roads.has(cell) {
      if roads.is_end(cell) { roads.lift(cell) }
    } else if cell.neighbors().last_where(other => roads.has(other)) is some(from) {
      lay_along(edit roads, [from, cell])
    }

    shortest = flood(roads)
    expect roads.panels.all((panel, sign) => shortest.get(panel) == sign.steps)
  }
}

// A cell by how far east and north of the gate it is.
fn at(east: Int, north: Int) -> Cell { Cell { x: gate.x + east, y: gate.y - north } }

fn lay_along(edit roads: Roads, way: [Cell]) {
  for k in 1..way.size { roads.lay(way[k], way[k - 1]) }
}

test "a road leads back to the gate, and only its last panel is an end" {
  var roads = Roads([])
  lay_along(edit roads, [gate, at(0, 1), at(0, 2), at(1, 2)])
  expect roads.way_out(at(1, 2)) == [at(1, 2), at(0, 2), at(0, 1), gate]
  expect roads.is_end(at(1, 2)) and not roads.is_end(at(0, 2))

  roads.lift(at(1, 2))
  expect roads.is_end(at(0, 2)) and not roads.has(at(1, 2))
}

test "a short cut turns the long way round into a dead end" {
  var roads = Roads([])
  lay_along(edit roads, [
    gate,
    at(0, 1),
    at(1, 1),
    at(2, 1),
    at(2, 2),
    at(2, 3),
    at(1, 3),
    at(0, 3),
  ])
  expect roads.steps(at(0, 3)) == 7 and not roads.is_end(at(2, 3))

  lay_along(edit roads, [at(0, 1), at(0, 2)])
  expect roads.way_out(at(0, 3)) == [at(0, 3), at(0, 2), at(0, 1), gate]
  expect roads.is_end(at(1, 3)) or roads.is_end(at(2, 3))
}

fn line(corners: [Cell]) -> List<Cell> {
  var cells: List<Cell> = [corners[0]]
  for corner in corners {
    while cells.last() is some(here) and here != corner {
      (east, south) = ((corner.x - here.x).clamp(-1, 1), (corner.y - here.y).clamp(-1, 1))
      cells.push(Cell { x: here.x + east, y: here.y + south })
    }
  }

  cells
}

test "traffic keeps to three straight panels until all are rutted, and then goes round by seven" {
  straight = line([at(0, 5), gate])
  round = line([at(0, 5), at(2, 5), at(2, 1), at(0, 1), gate])
  var roads = Roads([])
  lay_along(edit roads, straight.reversed())
  lay_along(edit roads, round[..8])
  for north in each([2, 3, 4], [4, 3, 2], [3, 2, 4]) {
    roads.wear_down(at(0, north), 19_999)
    expect roads.way_out(at(0, 5)) == straight
    roads.wear_down(at(0, north), 1)
  }

  expect roads.way_out(at(0, 5)) == round and roads.steps(at(0, 5)) == 9
}

test "a new way round is taken only if it's cheaper, and its ground's old ruts count" {
  (old_wear, goes_round) = each((19_999, true), (20_000, false))
  var roads = Roads([])
  lay_along(edit roads, line([gate, at(0, 5)]))
  for north in 2..=4 { roads.wear_down(at(0, north), 20_000) }
  roads.wear_down(at(2, 3), old_wear)
  lay_along(edit roads, line([at(0, 1), at(2, 1), at(2, 5), at(1, 5)]))
  expect roads.way_out(at(0, 5)).has(at(2, 3)) == goes_round
}

type Near = Int where 0 <= it <= 4
type Times = Int where 0 <= it <= 2
type Touch = lay_or_lift | wear(Times)

fn toll(cell: Cell, worn: Map<Cell, Int>) -> Int {
  if (worn.get(cell) else 0) >= 20_000 { 3 } else { 1 }
}

// This is the slow and obvious way to measure: spread out from the gate, one unit of cost at a
// time.
fn flood(roads: Roads, worn: Map<Cell, Int>) -> Map<Cell, Int> {
  var found = Map.of([gate], cell => (cell, 0))
  for cost in 1..=roads.panels.size * 3 {
    for cell, _ in roads.panels {
      is_reached = cell.neighbors().any(other => found.get(other) == cost - toll(other, worn))
      if is_reached and not found.has(cell) { found[cell] = cost }
    }
  }

  found
}

test "the signposts always give the cheapest way, and only turn for a cheaper" (
  touches: List<(Near, Near, Touch)>,
) {
  var roads = Roads([]), worn = Map<Cell, Int>()
  lay_along(edit roads, line([gate, at(0, 1), at(3, 1), at(3, 3), at(1, 3)]))
  for (east, north, touch) in touches {
    (cell, before) = (at(east, north + 1), copy roads)
    if touch is :wear(times) {
      roads.wear_down(cell, times * 10_000)
      worn.get_or_insert(cell, 0) += times * 10_000
    } else if roads.has(cell) {
      if roads.is_end(cell) { roads.lift(cell) }
    } else if cell.neighbors().last_where(other => roads.has(other)) is some(from) {
      lay_along(edit roads, [from, cell])
    }

    cheapest = flood(roads, worn)
    for panel, sign in roads.panels {
      way = roads.way_out(panel)
      expect cheapest.get(panel) == sign.cost and way[1..].sum(on => toll(on, worn)) == sign.cost
      if not before.has(panel) { continue }
      old_way = before.way_out(panel)
      expect way == old_way or old_way[1..].sum(on => toll(on, worn)) > sign.cost
    }
  }
}

import /site/src/testing/sites { at, lay_through, line }

test "a road leads back to the gate, and only its last panel is an end" {
  var roads = Roads([])
  lay_through(edit roads, [gate, at(0, 1), at(0, 2), at(1, 2)])
  expect roads.way_out(at(1, 2)) == [at(1, 2), at(0, 2), at(0, 1), gate]
  expect roads.is_end(at(1, 2)) and not roads.is_end(at(0, 2))

  roads.lift(at(1, 2))
  expect roads.is_end(at(0, 2)) and not roads.has(at(1, 2))
}

test "a short cut turns the long way round into a dead end" {
  var roads = Roads([])
  lay_through(edit roads, [gate, at(0, 1), at(2, 1), at(2, 3), at(0, 3)])
  expect roads.steps(at(0, 3)) == 7 and not roads.is_end(at(2, 3))

  lay_through(edit roads, [at(0, 1), at(0, 2)])
  expect roads.way_out(at(0, 3)) == [at(0, 3), at(0, 2), at(0, 1), gate]
  expect roads.is_end(at(1, 3)) or roads.is_end(at(2, 3))
}

test "traffic keeps to three straight panels until all are rutted, and then goes round by seven" {
  straight = line([at(0, 5), gate])
  round = line([at(0, 5), at(2, 5), at(2, 1), at(0, 1), gate])
  var roads = Roads([])
  lay_through(edit roads, straight.reversed())
  lay_through(edit roads, round[..8])
  for north in each([2, 3, 4], [4, 3, 2], [3, 2, 4]) {
    roads.wear_down(at(0, north), 19_999)
    expect roads.way_out(at(0, 5)) == straight
    roads.wear_down(at(0, north), 1)
  }

  expect roads.way_out(at(0, 5)) == round and roads.steps(at(0, 5)) == 9
}

test "a new way round is taken only if it's cheaper, and its ground's old ruts count" {
  (old_wear, goes_round) = each((19_999, true), (20_000, false))
  var roads = Roads([])
  lay_through(edit roads, [gate, at(0, 5)])
  for north in 2..=4 { roads.wear_down(at(0, north), 20_000) }
  roads.wear_down(at(2, 3), old_wear)
  lay_through(edit roads, [at(0, 1), at(2, 1), at(2, 5), at(1, 5)])
  expect roads.way_out(at(0, 5)).has(at(2, 3)) == goes_round
}

// Three panels run straight between two junctions, and seven go round.
fn ring() -> Roads {
  var roads = Roads([])
  lay_through(edit roads, [gate, at(0, 5)])
  lay_through(edit roads, [at(0, 1), at(2, 1), at(2, 5), at(1, 5)])
  roads
}

test "traffic goes round a marked panel, however long and rutted the way round is" {
  round = line([at(0, 1), at(35, 1), at(35, 48), at(-36, 48), at(-36, 3), at(0, 3)])
  var roads = Roads([])
  lay_through(edit roads, [gate, at(0, 2)])
  lay_through(edit roads, round)
  for cell in round { roads.wear_down(cell, 20_000) }
  before = copy roads
  roads.toggle_mark(at(0, 2))
  expect roads.way_out(at(0, 3)) == round.reversed() + [gate] and round.size > 230

  roads.toggle_mark(at(0, 2))
  expect roads == before
}

test "a mark that has no way round doesn't hide one that has, and the fewest marks win" {
  var roads = ring()
  for (cell, goes_round, marks) in [
    (at(0, 1), false, 1),
    (at(0, 3), true, 1),
    (at(2, 3), false, 2),
    (at(0, 4), true, 2),
  ] {
    roads.toggle_mark(cell)
    expect (roads.way_out(at(0, 5)).has(at(2, 3)), roads.marks_from(at(0, 5)))
      == (goes_round, marks)
  }
}

test "only a panel can be marked, and its mark goes when it's lifted" {
  var roads = ring()
  for cell in [gate, at(1, 3), at(0, 3)] { roads.toggle_mark(cell) }
  expect roads.marked == Set.of([at(0, 3)])

  roads.lift(at(0, 3))
  roads.lay(at(0, 3), at(0, 2))
  expect roads.marked.is_empty() and roads == ring()
}

type Near = Int where 0 <= it <= 4
type Times = Int where 0 <= it <= 2
type Touch = lay_or_lift | wear(Times) | click

// What a way costs: first its marks, and then its ground.
fn toll(way: [Cell], worn: Map<Cell, Int>, clicked: Set<Cell>) -> (Int, Int) {
  ground = way[1..].sum(cell => if (worn.get(cell) else 0) >= 20_000 { 3 } else { 1 })
  (way[1..].count(cell => clicked.has(cell)), ground)
}

// This is the slow and obvious way to measure: spread out from the gate, always to the panel that
// can be reached most cheaply.
fn flood(roads: Roads, worn: Map<Cell, Int>, clicked: Set<Cell>) -> Map<Cell, List<Cell>> {
  var found = Map<Cell, List<Cell>>(), ways: List<List<Cell>> = [[gate]]
  while ways.min_by(way => toll(way, worn, clicked)) is some(cheapest) {
    way = copy cheapest
    found[way[0]] = way
    for cell in way[0].neighbors() {
      if roads.has(cell) { ways.push([cell] + way) }
    }

    ways.retain(other => not found.has(other[0]))
  }

  found
}

test "the signposts always give the cheapest way, and only turn for a cheaper" (
  touches: List<(Near, Near, Touch)>,
) {
  var roads = Roads([]), worn = Map<Cell, Int>(), clicked = Set<Cell>()
  lay_through(edit roads, [gate, at(0, 1), at(3, 1), at(3, 3), at(1, 3)])
  for (east, north, touch) in touches {
    (cell, before) = (at(east, north + 1), copy roads)
    if touch is :wear(times) {
      roads.wear_down(cell, times * 10_000)
      worn.get_or_insert(cell, 0) += times * 10_000
    } else if touch == :click {
      roads.toggle_mark(cell)
      if roads.has(cell) and not clicked.swap_remove(cell) { clicked.add(cell) }
    } else if roads.has(cell) {
      if roads.is_end(cell) {
        roads.lift(cell)
        clicked.swap_remove(cell)
      }
    } else if cell.neighbors().last_where(other => roads.has(other)) is some(from) {
      lay_through(edit roads, [from, cell])
    }

    expect roads.marked == clicked
    cheapest = flood(roads, worn, clicked)
    for panel, sign in roads.panels {
      (way, least) = (roads.way_out(panel), toll(try cheapest.get(panel), worn, clicked))
      expect toll(way, worn, clicked) == least and sign.cost == least.0 * mark_cost + least.1
      expect (Int(sign.marks()), Int(sign.ground_cost())) == least
      expect roads.marks_from(panel) == way.count(on => clicked.has(on))
      if not before.has(panel) { continue }
      old_way = before.way_out(panel)
      expect way == old_way or toll(old_way, worn, clicked) > least
    }
  }
}

import /site/src/geometry { plot_at }
import /site/src/rules/lots { Load, Lot }
import /site/src/rules/roads { Roads }

fn at(x: Int, y: Int) -> Cell { Cell { x, y } }

const tent = plot_at(20, 40, 3, 3)
const pond = plot_at(40, 38, 2, 5)

// Ten panels run north from the gate, from (36, 47) to (36, 38).
fn meadow(obstacles: [Plot] = []) -> Clearance {
  var roads = Roads(obstacles)
  for y in reverse 38..48 { roads.lay(at(36, y), at(36, y + 1)) }
  Clearance([Lot(tent, [Load { size: 5, standing: 5, rests_on: none }])], roads, 1)
}

fn sketch_through(site: Clearance, points: [Cell]) -> List<Cell> {
  var sketch = List<Cell>()
  for point in points { extend(edit sketch, point, site) }
  sketch
}

test "a sketch goes round the pond, and ignores points in it or beyond the hedge" {
  sketch =
    sketch_through(meadow(obstacles: [pond]), [at(38, 39), at(40, 39), at(43, 39), at(43, 60)])
  expect sketch.first() == at(38, 39) and sketch.last() == at(43, 39) and sketch.size == 10
  expect not sketch.any(cell => pond.covers(cell))
}

test "drawing back along a sketch rubs it out" {
  sketch = sketch_through(meadow(), [at(5, 5), at(9, 5), at(8, 5), at(7, 5)])
  expect sketch == [at(5, 5), at(6, 5), at(7, 5)]
}

test "a sketch that touches no road is joined to one by its nearer end" {
  site = meadow()
  var pegs = Pegs()
  pegs.add(sketch_through(site, [at(28, 45), at(32, 45)]), site)
  expect pegs.cells.size == 8 and pegs.frontier(site) == [(at(35, 45), at(36, 45))]
}

test "a spur runs from the edge of its lot to the road" {
  site = meadow()
  var pegs = Pegs()
  pegs.add_spur(tent, site)
  expect pegs.cells.size == 13 and pegs.cells.has(at(23, 41)) and pegs.panels_left(site) == 337
}

test "a road that needs more panels than there are is refused whole" {
  site = meadow()
  var pegs = Pegs()
  zigzag = List.filled_by(7, k => at(k % 2 * 70, k * 2))
  expect pegs.add(sketch_through(site, zigzag), site) fails Refusal.too_few_panels(_, 350)
  expect pegs.cells.size == 0
}

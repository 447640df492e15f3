import /site/src/geometry { plot_at }
import /site/src/rules/cells { gate }
import /site/src/rules/lots { Load, Lot }
import /site/src/rules/roads { Roads }
import /site/src/testing/sites { at, lay_through }

const tent = plot_at(gate.x - 16, gate.y - 8, 3, 3)
const pond = plot_at(gate.x + 4, gate.y - 10, 2, 5)

// Ten panels run north from the gate.
fn meadow(obstacles: [Plot] = []) -> Clearance {
  var roads = Roads(obstacles)
  lay_through(edit roads, [gate, at(0, 10)])
  Clearance([Lot(tent, [Load { size: 5, standing: 5, rests_on: none }])], roads, 1)
}

fn sketch_through(site: Clearance, points: [Cell]) -> List<Cell> {
  var sketch = List<Cell>()
  for point in points { extend(edit sketch, point, site) }
  sketch
}

test "a sketch goes round the pond, and ignores points in it or beyond the hedge" {
  sketch = sketch_through(meadow(obstacles: [pond]), [at(2, 9), at(4, 9), at(7, 9), at(7, -12)])
  expect sketch.first() == at(2, 9) and sketch.last() == at(7, 9) and sketch.size == 10
  expect not sketch.any(cell => pond.covers(cell))
}

test "drawing back along a sketch rubs it out" {
  sketch = sketch_through(meadow(), [at(-31, 43), at(-27, 43), at(-28, 43), at(-29, 43)])
  expect sketch == [at(-31, 43), at(-30, 43), at(-29, 43)]
}

test "a sketch that touches no road is joined to one by its nearer end" {
  site = meadow()
  var pegs = Pegs()
  pegs.add(sketch_through(site, [at(-8, 3), at(-4, 3)]), site)
  expect pegs.cells.size == 8 and pegs.frontier(site) == [(at(-1, 3), at(0, 3))]
}

test "a spur runs from the edge of its lot to the road" {
  site = meadow()
  var pegs = Pegs()
  pegs.add_spur(tent, site)
  expect pegs.cells.size == 13 and pegs.cells.has(at(-13, 7)) and pegs.panels_left(site) == 337
}

test "a road that needs more panels than there are is refused whole" {
  site = meadow()
  var pegs = Pegs()
  zigzag = List.filled_by(7, k => Cell { x: k % 2 * 70, y: k * 2 })
  expect pegs.add(sketch_through(site, zigzag), site) fails Refusal.too_few_panels(_, 350)
  expect pegs.cells.size == 0
}

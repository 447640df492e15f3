import ./geometry { cell_at, center_of }
import ./rules/cells { gate }
import ./town/layout { wheel_lot }

const unmarked = "Not marked. Click to mark it for lifting."

fn middle_cell(world: World, lot: Size) -> Cell { cell_at(center_of(world.site.lots[lot].plot)) }

test "the first panel is the way out for every stage, and an aisle's last is for one" {
  world = World(1)
  first = inspect(world, Cell { ..gate, y: gate.y - 1 }) else panic("there's a panel")
  expect first.detail.ends_with(" pieces and 5 open stages. {unmarked}")
  expect first.plots.size == world.site.lots.size - world.planner.stranded_lots(world.site).size

  plot = world.site.lots[Int(Stage.poppy)].plot
  aisle = inspect(world, Cell { x: plot.left + 4, y: plot.bottom }) else panic("there's a panel")
  expect aisle.detail == "It's the way out for the Poppy Stage. {unmarked}"
    and aisle.plots == [plot]
}

test "a panel says whether it's marked, and what a click will do" {
  var world = World(1)
  plot = copy world.site.lots[Int(Stage.poppy)].plot
  aisle = Cell { x: plot.left + 4, y: plot.bottom }
  world.choose(aisle)
  expect inspect(world, aisle)?.detail
    == "Nothing depends on it, so a wagon will lift it. Marked for lifting. Click to unmark it."
  expect inspect(world, Cell { ..aisle, y: aisle.y + 1 })?.detail
    == "It's the way out for the Poppy Stage. {unmarked}"

  world.choose(aisle)
  expect inspect(world, aisle)?.detail == "It's the way out for the Poppy Stage. {unmarked}"
}

test "a lot says what goes next, and bare grass says nothing" {
  world = World(1)
  wheel = inspect(world, middle_cell(world, wheel_lot)) else panic("there's a wheel")
  expect wheel.detail.starts_with("Next to go: 100 lamps, resting on the poles. Click to ")
  expect inspect(world, Cell { x: 0, y: 0 }) is none
}

test "a click makes a stage last, gives a lot a road, and then puts it first in line" {
  var world = World(1)
  stage = world.order.stages[0]
  world.choose(middle_cell(world, Int(stage)))
  expect world.order.stages.last() == stage

  lot = world.planner.stranded_lots(world.site)[0]
  cell = middle_cell(world, lot)
  expect inspect(world, cell) is some(seen) and seen.detail.ends_with("peg out a road to it.")
  world.choose(cell)
  expect inspect(world, cell) is some(seen) and seen.detail.ends_with("have it cleared first.")
  world.choose(cell)
  expect inspect(world, cell) is some(seen) and seen.detail.ends_with("It's first in line.")

  for _ in 0..150 * 60 {
    world.step()
    _ = inspect(world, cell)
  }

  expect inspect(world, cell) is some(seen) and seen.detail.ends_with("this is their print.")
}

test "the caption only calls the end of a road free when the rules would let it be lifted" {
  set_time_limit(3m)
  var world = World(each(1..=3)), free = 0
  for _ in 0..200 * 6 {
    for _ in 0..10 { world.step() }
    for cell in world.site.roads.panels.keys().filter(cell => world.site.roads.is_end(cell)) {
      if not inspect_panel(world, cell).detail.starts_with("Nothing depends on it") { continue }
      expect world.site.dependent_on(cell) is none
      free += 1
    }
  }

  expect free > 100
}

test "a panel gives its wear, and so does its scar, but a pale print doesn't" {
  set_time_limit(3m)
  (inside_gate, far_spur) = (Cell { ..gate, y: gate.y - 1 }, Cell { x: 12, y: 4 })
  var world = World(1)
  expect inspect(world, inside_gate)?.title == "Road panel, wear 0"

  while world.site.roads.wear.at(inside_gate) == 0 { world.step() }
  first_home = try world.site.wagons.first_where(cart => cart.at == inside_gate and cart.pieces > 0)
  expect inspect(world, inside_gate)?.title == "Road panel, wear {first_home.pieces}"

  while world.site.counted_out < 100_000 { world.step() }
  expect inspect(world, inside_gate)?.title == "Rutted panel, wear 100,000"

  while world.finished_at is none { world.step() }
  expect inspect(world, inside_gate)?.title == "Scar, wear 100,000"
  expect world.site.roads.wear.at(far_spur) > 0 and inspect(world, far_spur) is none
}

expect users_in_words(1200, 1, []) == ["1,200 pieces", "1 wagon"]
expect in_a_list(["a", "b", "c"]) == "a, b and c"

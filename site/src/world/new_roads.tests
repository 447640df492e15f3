// The roads that the player draws, and those that the surveyor does.
import /site/src/rules/cells { Cell }
import /site/src/world { World, run }

// Part of this line runs beside an old road, and is laid from there long before the rest.
test "a short cut is still whole when its last peg is laid" {
  var world = World.under_way(1)
  (near, far) = (Cell { x: 47, y: 39 }, Cell { x: 52, y: 17 })
  world.sketch_to(far)
  world.sketch_to(near)
  line = copy world.sketch
  expect line.size == 28 and world.site.roads.steps(near) == 20
  expect world.site.roads.steps(far) == 55

  world.finish_sketch()
  while line.any(cell => world.planner.pegs.cells.has(cell)) { world.step() }
  expect world.site.roads.steps(far) is some(steps) and steps <= 20 + 27
}

test "a stroke that's still in hand when the last wagon comes home lays no road" {
  set_time_limit(3m)
  var world = World(1)
  while world.site.roads.panels.size > 0 { world.step() }
  world.sketch_to(Cell { x: 10, y: 10 })
  run(edit world, 10)
  expect world.finished_at is not none

  world.finish_sketch()
  run(edit world, 10)
  expect world.site.is_finished() and world.planner.pegs.cells.size == 0
}

test "without the surveyor, a lot that has no road waits for the player" {
  var world = World(1)
  world.has_surveyor = false
  stranded = world.planner.stranded_lots(world.site)
  run(edit world, 120)
  expect stranded.size > 20 and world.planner.panels_laid == 0
  expect stranded.all(
    lot => world.site.lots[lot].standing() == world.town.structures[lot].piece_count()
  )
}

test "the surveyor waits for a player who stops to think partway through a stroke" {
  var world = World.under_way(1)
  world.sketch_to(Cell { x: 40, y: 47 })
  run(edit world, 60)
  expect world.planner.pegs.cells.size == 0 and world.planner.panels_laid == 0

  world.drop_sketch()
  run(edit world, 30)
  expect world.planner.pegs.cells.size > 0
}

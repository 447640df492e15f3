// What a whole festival costs.
import random
import /site/src/geometry { cell_at }
import /site/src/rules/bill { Bill }
import /site/src/rules/cells { Cell, gate }
import /site/src/testing/players { meddle }
import /site/src/town/stages { Stage, footlights }
import /site/src/world { World, finish, run, surveyors_bill }

test "left alone, the first festival ruts its main road, and costs just what the surveyor's does" {
  set_time_limit(3m)
  var world = World.under_way(1)
  while world.finished_at is none { world.step() }
  bill = world.bill()
  expect world.seconds() < 600
    and world.site.roads.wear.at(Cell { ..gate, y: gate.y - 1 }) == 100_000
  expect 2050 <= bill.ruts < 2150 and bill.hire == world.seconds() and bill.refunds == 0
  expect surveyors_bill(1) == bill and (world.seconds(), bill.total()) == (8 * 60 + 37, 2637)
}

test "a stage that's closed by hand is refunded once, and moving one is free" {
  var world = World(1)
  world.close_stage(:kingfisher)
  world.close_stage(:kingfisher)
  world.move_stage(:foxglove, none)
  world.choose(cell_at(footlights(world.site.lots[Int(Stage.buttercup)].plot)))
  expect world.order.stages.last() == :buttercup and world.bill().refunds == 50
}

test "cutting an encore short is refunded, a stage that closes by itself isn't, and the bill is final" {
  set_time_limit(3m)
  var world = World(1)
  while world.order.encore_began is none { world.step() }
  world.close_stage(:kingfisher)
  expect world.bill().refunds == 0

  world.close_stage(:poppy)
  while world.finished_at is none { world.step() }
  final = world.bill()
  var rng = random.new(1)
  for _ in 0..60 {
    meddle(edit world, edit rng)
    run(edit world, 1)
  }

  expect final.refunds == 50 and world.bill() == final
}

test "left alone, each festival takes its own time and has its own bill" {
  set_time_limit(3m)
  (seed, time, trips, laid, total) =
    each((2, "8:22", 607, 227, 2384), (3, "8:39", 607, 238, 2573), (9999, "8:48", 617, 233, 2622))
  var world = World.under_way(seed)
  expect finish(edit world) == (time, trips)
  expect (world.planner.panels_laid, world.bill().total()) == (laid, total)
}

test "closing every stage at the opening is quicker, but dearer" {
  set_time_limit(3m)
  var world = World.under_way(1)
  for stage in copy world.order.stages { world.close_stage(stage) }
  expect finish(edit world) == ("7:18", 621) and world.planner.panels_laid == 224
  expect world.bill() == Bill { ruts: 2126, hire: 438, refunds: 250 }
  expect world.bill().total() == 2814
}

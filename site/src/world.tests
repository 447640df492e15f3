// The rules that hold through any festival. Each feature's tests are in world/, and share the
// helpers here.
import random
import ./draw/sky { Sky }
import ./geometry { cell_at }
import ./inspection { inspect }
import ./planner/pegs
import ./page/report { clock }
import ./rules/cells { columns, rows }
import ./testing/players { doodle, meddle }
import ./testing/sites { joined_cells }
import ./town/stages { footlights }

pub fn run(edit world: World, seconds: Int) {
  for _ in 0..seconds * 60 { world.step() }
}

// A quicker tick, which leaves out the crowd, the wheel and the sun.
pub fn work(edit world: World) { world.work() }

// Leaves a festival alone until it's clear. Returns the time on its clock, and the wagons' trips.
pub fn finish(edit world: World) -> (Text, Int) {
  while world.finished_at is none { world.work() }
  (clock(world.seconds()), world.planner.trips)
}

// `had_road` has the lots that have been seen with a way to the gate.
pub fn expect_nothing_cut_off(site: Clearance, edit had_road: Set<Size>) {
  joined = joined_cells(site.roads)
  expect site.wagons.all(wagon => joined.has(wagon.at))
  expect site.standing() + site.aboard() + site.counted_out == 100_000
  for number, lot in site.lots {
    if joined.any(cell => lot.reaches(cell)) {
      had_road.add(number)
    } else {
      expect not lot.remains() or not had_road.has(number)
    }
  }
}

fn expect_nobody_under_a_wagon(world: World) {
  for driver in world.planner.drivers {
    expect world.crowd.people.all(person => (person.place - driver.place).length() > 0.25)
  }
}

// ## A new festival

test "any seed gives a world of 100,000 pieces, with just its five stages open" (seed: u32) {
  set_time_limit(2m)
  world = World(seed)
  expect world.site.standing() == 100_000
  expect world.site.lots.count(lot => lot.is_open) == 5
  expect Stage.all.all(stage => world.town.structures[Int(stage)].name == "{stage.title} Stage")
}

test "the rules refuse a panel on any cell of a town's pond or oaks" {
  world = World(each(1..=4))
  land = world.town.land
  forbidden = land.pond.cells() + land.oaks.flat_map(oak => oak.cells())
  expect forbidden.size == 64 and forbidden.all(cell => world.site.roads.is_obstructed(cell))
}

// ## Left alone

test "left alone, a festival is all carted away, and its last stage outlasts the rest" {
  set_time_limit(3m)
  var world = World(each(1..=4)), had_road = Set<Size>()
  planned = world.order.stages
  while world.order.encore_began is none and world.time() < 600.0 {
    run(edit world, 1)
    expect_nothing_cut_off(world.site, edit had_road)
  }

  last = Int(planned[4])
  expect world.site.lots.count(lot => lot.remains()) == 1 and world.site.lots[last].is_open
  dock = world.planner.shown_plan().docks[last] else panic("an open stage has a road")
  expect world.site.roads.steps(dock) == world.site.roads.panels.size

  expect Sky.at(world.hour).darkness == 1.0

  run(edit world, 180)
  expect Sky.at(world.hour).darkness == 0.0
  expect world.finished_at is not none and world.order.closed == planned
  expect world.site.counted_out == 100_000 and world.site.roads.panels.size == 0
}

// These figures are the same with no crowd, so the wagons haven't waited for anyone.
test "the first festival takes 8:37, while its crowd steps aside, gathers and goes home" {
  set_time_limit(3m)
  var world = World(1), gathered = 0
  front = footlights(world.site.lots[Int(Stage.poppy)].plot)
  water = world.town.land.pond.grown(-1)
  while world.finished_at is none and world.time() < 600.0 {
    run(edit world, 1)
    expect_nobody_under_a_wagon(world)
    expect not world.crowd.people.any(person => water.covers(cell_at(person.place)))
    if world.order.stages == [:poppy] and world.order.encore_began is not none {
      gathered = world.crowd.people.size
      expect world.crowd.people.all(person => (person.place - front).length() < 7.5)
    }
  }

  expect (try world.finished_at).floor() == 8.0 * 60.0 + 37.0
  expect (world.planner.trips, world.planner.panels_laid) == (607, 226)
  expect gathered > 1200 and world.crowd.people.is_empty()
}

// The shortest roads to some of its lots would cross them.
test "left alone, the second festival never has a panel on the pond or under an oak" {
  set_time_limit(3m)
  var world = World(2)
  land = copy world.town.land
  forbidden = land.pond.cells() + land.oaks.flat_map(oak => oak.cells())
  while world.finished_at is none and world.time() < 700.0 {
    expect not forbidden.any(cell => world.site.roads.has(cell))
    world.step()
  }

  expect world.finished_at is not none
}

// ## Played at random

test "a player who scribbles and meddles cuts nothing off, and the meadow is still cleared" {
  set_time_limit(3m)
  seed = each(5..=8)
  var world = World(seed), had_road = Set<Size>(), rng = random.new(seed)
  while world.finished_at is none and world.time() < 1200.0 {
    if world.time() < 300.0 { meddle(edit world, edit rng) }
    run(edit world, 2)
    expect_nothing_cut_off(world.site, edit had_road)
    expect_nobody_under_a_wagon(world)
  }

  expect world.finished_at is not none
}

test "a player who clicks and doodles cuts nothing off, and is shown only real roads" {
  set_time_limit(3m)
  seed = each(9..=14)
  var world = World(seed), had_road = Set<Size>(), rng = random.new(seed)
  while world.finished_at is none and world.time() < 1200.0 {
    cell = Cell { x: rng.below(columns + 4) - 2, y: rng.below(rows + 4) - 2 }
    world.choose(cell) catch pegs.Refusal(_) {}
    if world.time() < 300.0 { doodle(edit world, edit rng) }
    run(edit world, 2)
    expect_nothing_cut_off(world.site, edit had_road)
    expect_nobody_under_a_wagon(world)

    // The planner's plan may be half a second old, so it could name a panel that has gone.
    if inspect(world, cell) is some(seen) {
      expect seen.way_out.all(step => world.site.roads.has(step))
    }
  }

  expect world.finished_at is not none and world.site.counted_out == 100_000
}

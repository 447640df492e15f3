// How soon a road is laid, or a marked panel lifted, in the middle of a festival.
import random
import /site/src/planner/pegs
import /site/src/rules/cells { Cell }
import /site/src/testing/players { doodle }
import /site/src/world { World, work }

// ## By the gate

fn left_alone_until(seed: Int, seconds: Int) -> World {
  var world = World(seed)
  while world.seconds() < seconds { work(edit world) }
  world
}

// Returns the pegs that it adds.
fn draw_round_the_gate(edit world: World) -> List<Cell> {
  for (x, y) in [(36, 47), (38, 47), (38, 44), (36, 44)] { world.sketch_to(Cell { x, y }) }
  fresh = world.sketch.filter(cell => not world.site.roads.has(cell))
  world.finish_sketch()
  fresh
}

fn comes_within(seconds: Int, edit world: World, has_come: fn(World) -> Bool) -> Bool {
  for _ in 0..seconds * 60 {
    if has_come(world) { return true }
    work(edit world)
  }

  has_come(world)
}

test "a way round by the gate is laid in 15 seconds, and its marked panel goes in 15 more" {
  set_time_limit(3m)
  var world = left_alone_until(1, each(117, 129, 130, 196))
  (way_round, marked) = (draw_round_the_gate(edit world), Cell { x: 36, y: 45 })
  world.choose(marked)
  expect way_round.size == 6 and world.site.roads.marked.has(marked)
  expect comes_within(15, edit world, now => way_round.all(cell => now.site.roads.has(cell)))
  expect comes_within(15, edit world, now => not now.site.roads.has(marked))
}

test "a way round by the gate is laid in 15 seconds when nothing is marked" {
  set_time_limit(3m)
  var world = left_alone_until(1, 159)
  way_round = draw_round_the_gate(edit world)
  expect way_round.size == 6
  expect comes_within(15, edit world, now => way_round.all(cell => now.site.roads.has(cell)))
}

// ## Anywhere

// A marked panel that's free to go, or a stretch of pegs. `steps` is how far from the gate a wagon
// would stand to start on it.
data RoadWork { cells: List<Cell>, steps: Size }

// Sorts pegs into the groups that touch, without asking the planner.
fn stretches(pegged: Set<Cell>) -> List<List<Cell>> {
  var found = List<List<Cell>>()
  for peg in pegged {
    joined = found.filter(group => group.any(cell => cell.is_beside(peg)))
    found.retain(group => not joined.has(group))
    found.push((joined.flat_map(group => group) + [peg]).sorted_by(cell => (cell.x, cell.y)))
  }

  found
}

fn road_work(world: World) -> List<RoadWork> {
  roads = world.site.roads
  var found = List<RoadWork>()
  for cell in roads.marked {
    if not world.planner.shown_plan().spare.has(cell) { continue }
    if world.site.dependent_on(cell) is none and roads.steps(cell) is some(steps) {
      found.push(RoadWork { cells: [cell], steps: steps - 1 })
    }
  }

  if world.site.panels_in_yard == 0 { return found }
  for cells in stretches(world.planner.pegs.cells) {
    steps = cells.filter_map(peg => roads.steps(try pegs.road_beside(peg, roads))).min()
    found.push(RoadWork { cells, steps: steps else continue })
  }

  found
}

// Draws a short road beside a panel, and marks the end of a road.
fn make_road_work(edit world: World, edit rng: random.Rng) {
  if rng.below(2) == 0 { doodle(edit world, edit rng) }
  ends = world.site.roads.panels.keys().filter(cell => world.site.roads.is_end(cell))
  if ends.get(rng.below(ends.size + 1)) is some(end) { world.choose(end) }
}

// A wagon drives four cells a second, and the track from the barn is six cells long. The deadline
// allows five seconds more, for traffic.
test "anywhere in the meadow, road work begins as soon as a wagon that went for a load could have" {
  set_time_limit(3m)
  seed = each(20..=27)
  var world = World(seed), rng = random.new(seed), deadlines = Map<RoadWork, F32>(), timed = 0
  while world.seconds() < 400 {
    if rng.below(6) == 0 { make_road_work(edit world, edit rng) }
    was_in_barn = world.planner.drivers.map(driver => driver.job == :rest)
    for _ in 0..30 { work(edit world) }

    waiting = road_work(world)
    deadlines.retain((work, _) => waiting.has(work))
    expect deadlines.filter((_, due) => due < world.time()).is_empty()

    for wagon, driver in world.planner.drivers {
      if not was_in_barn[wagon] or driver.job is not :fetch(_) { continue }
      for work in waiting.filter(work => not deadlines.has(work)) {
        deadlines[work] = world.time() + F32(6 + work.steps) / 4.0 + 5.0
        timed += 1
      }
    }
  }

  expect timed > 100
}

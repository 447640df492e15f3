import random
import ./draw/sky { Sky }
import ./geometry { cell_at, plot_at }
import ./inspection { inspect }
import ./routes
import ./rules/cells { columns, gate, rows }
import ./rules/roads { Roads }
import ./testing/sites { joined_cells }
import ./town/stages { footlights }

fn run(edit world: World, seconds: Int) {
  for _ in 0..seconds * 60 { world.step() }
}

// `had_road` has the lots that have been seen with a way to the gate.
fn expect_nothing_cut_off(site: Clearance, edit had_road: Set<Size>) {
  joined = joined_cells(site.roads)
  expect site.wagons.all(wagon => joined.has(wagon.at))
  expect site.standing() + site.aboard() + site.counted_out == 100_000
  for number, lot in site.lots {
    if joined.any(cell => lot.reaches(cell)) {
      had_road.add(number)
    } else {
      expect not lot.remains() or not had_road.has(number)
    }
  }
}

// The shortest roads to some of its lots would cross them.
test "left alone, the second festival never has a panel on the pond or under an oak" {
  set_time_limit(3m)
  var world = World(2)
  land = copy world.town.land
  forbidden = land.pond.cells() + land.oaks.flat_map(oak => oak.cells())
  while world.finished_at is none and world.time() < 700.0 {
    expect not forbidden.any(cell => world.site.roads.has(cell))
    world.step()
  }

  expect world.finished_at is not none
}

test "the rules refuse a panel on any cell of a town's pond or oaks" {
  world = World(each(1..=4))
  land = world.town.land
  forbidden = land.pond.cells() + land.oaks.flat_map(oak => oak.cells())
  expect forbidden.size == 64 and forbidden.all(cell => world.site.roads.is_obstructed(cell))
}

fn expect_nobody_under_a_wagon(world: World) {
  for driver in world.planner.drivers {
    expect world.crowd.people.all(person => (person.place - driver.place).length() > 0.25)
  }
}

// These figures are the same with no crowd, so the wagons haven't waited for anyone.
test "the first festival takes 8:37, while its crowd steps aside, gathers and goes home" {
  set_time_limit(3m)
  var world = World(1), gathered = 0
  front = footlights(world.site.lots[Int(Stage.poppy)].plot)
  water = world.town.land.pond.grown(-1)
  while world.finished_at is none and world.time() < 600.0 {
    run(edit world, 1)
    expect_nobody_under_a_wagon(world)
    expect not world.crowd.people.any(person => water.covers(cell_at(person.place)))
    if world.order.stages == [:poppy] and world.order.encore_began is not none {
      gathered = world.crowd.people.size
      expect world.crowd.people.all(person => (person.place - front).length() < 7.5)
    }
  }

  expect (try world.finished_at).floor() == 8.0 * 60.0 + 37.0
  expect (world.planner.trips, world.planner.panels_laid) == (607, 226)
  expect gathered > 1200 and world.crowd.people.is_empty()
}

// This watches the wagons from outside, and keeps its own tally.
test "a cell's wear is the pieces that have been driven on to it, whatever the player does" {
  set_time_limit(3m)
  var world = World(15), rng = random.new(15), tally = Map<Cell, Size>()
  while world.finished_at is none and world.time() < 1200.0 {
    if world.time() < 300.0 { doodle(edit world, edit rng) }
    for _ in 0..10 * 60 {
      before = copy world.site.wagons
      world.step()
      for k, wagon in world.site.wagons {
        if wagon.at != before[k].at and wagon.at != gate and wagon.pieces > 0 {
          tally.get_or_insert(wagon.at, 0) += wagon.pieces
        }
      }
    }

    expect world.site.roads.wear.cells == tally
  }

  expect world.finished_at is not none and tally.any((_, pieces) => pieces > 20_000)
}

test "any seed gives a world of 100,000 pieces, with just its five stages open" (seed: u32) {
  set_time_limit(2m)
  world = World(seed)
  expect world.site.standing() == 100_000
  expect world.site.lots.count(lot => lot.is_open) == 5
  expect Stage.all.all(stage => world.town.structures[Int(stage)].name == "{stage.title} Stage")
}

test "left alone, a festival is all carted away, and its last stage outlasts the rest" {
  set_time_limit(3m)
  var world = World(each(1..=4)), had_road = Set<Size>()
  planned = world.order.stages
  while world.order.encore_began is none and world.time() < 600.0 {
    run(edit world, 1)
    expect_nothing_cut_off(world.site, edit had_road)
  }

  last = Int(planned[4])
  expect world.site.lots.count(lot => lot.remains()) == 1 and world.site.lots[last].is_open
  dock = world.planner.survey.docks[last] else panic("an open stage has a road")
  expect world.site.roads.steps(dock) == world.site.roads.panels.size

  expect Sky.at(world.hour).darkness == 1.0

  run(edit world, 180)
  expect Sky.at(world.hour).darkness == 0.0
  expect world.finished_at is not none and world.order.closed == planned
  expect world.site.counted_out == 100_000 and world.site.roads.panels.size == 0
}

test "a player who scribbles and meddles cuts nothing off, and the meadow is still cleared" {
  set_time_limit(3m)
  seed = each(5..=8)
  var world = World(seed), had_road = Set<Size>(), rng = random.new(seed)
  while world.finished_at is none and world.time() < 1200.0 {
    if world.time() < 300.0 { meddle(edit world, edit rng) }
    run(edit world, 2)
    expect_nothing_cut_off(world.site, edit had_road)
    expect_nobody_under_a_wagon(world)
  }

  expect world.finished_at is not none
}

fn meddle(edit world: World, edit rng: random.Rng) {
  stage = Stage.all[rng.below(5)]
  match rng.below(30) {
    0 => world.close_stage(stage)
    1 | 2 => world.pull_up_pegs()
    3..=6 => world.move_stage(stage, Stage.all.get(rng.below(6)))
    else => {
      for _ in 0..rng.below(4) {
        world.sketch_to(Cell { x: rng.below(columns), y: rng.below(rows) })
      }

      world.finish_sketch() catch pegs.Refusal(_) {}
    }
  }
}

// Short strokes beside a road make loops and short cuts, which long scribbles seldom do.
fn doodle(edit world: World, edit rng: random.Rng) {
  panels = world.site.roads.panels.keys()
  start = panels.get(rng.below(panels.size + 1)) else gate
  for _ in 0..3 {
    world.sketch_to(Cell { x: start.x + rng.below(9) - 4, y: start.y + rng.below(9) - 4 })
  }

  world.finish_sketch() catch pegs.Refusal(_) {}
}

test "a player who clicks and doodles cuts nothing off, and is shown only real roads" {
  set_time_limit(3m)
  seed = each(9..=14)
  var world = World(seed), had_road = Set<Size>(), rng = random.new(seed)
  while world.finished_at is none and world.time() < 1200.0 {
    cell = Cell { x: rng.below(columns + 4) - 2, y: rng.below(rows + 4) - 2 }
    world.choose(cell) catch pegs.Refusal(_) {}
    if world.time() < 300.0 { doodle(edit world, edit rng) }
    run(edit world, 2)
    expect_nothing_cut_off(world.site, edit had_road)
    expect_nobody_under_a_wagon(world)

    // The planner's survey may be half a second old, so it could name a panel that has gone.
    if inspect(world, cell) is some(seen) {
      expect seen.way_out.all(step => world.site.roads.has(step))
    }
  }

  expect world.finished_at is not none and world.site.counted_out == 100_000
}

test "without the surveyor, a lot that has no road waits for the player" {
  var world = World(1)
  world.has_surveyor = false
  stranded = world.planner.stranded_lots(world.site)
  run(edit world, 120)
  expect stranded.size > 20 and world.planner.panels_laid == 0
  expect stranded.all(
    lot => world.site.lots[lot].standing() == world.town.structures[lot].piece_count()
  )
}

test "the stages close in the order that the player chose" {
  var world = World(1)
  [a, b, c, d, e] = copy world.order.stages else panic("there are five")
  world.move_stage(a, none)
  world.move_stage(d, b)
  world.close_stage(c)
  expect world.order.stages == [d, b, e, a] and not world.site.lots[Int(c)].is_open

  while world.order.closed.size < 2 { world.step() }
  expect world.order.closed == [c, d] and world.site.lots[Int(a)].is_open
}

// Part of this line runs beside an old road, and is laid from there long before the rest.
test "a short cut is still whole when its last peg is laid" {
  var world = World.under_way(1)
  (near, far) = (Cell { x: 47, y: 39 }, Cell { x: 52, y: 17 })
  world.sketch_to(far)
  world.sketch_to(near)
  line = copy world.sketch
  expect line.size == 28 and world.site.roads.steps(near) == 20
  expect world.site.roads.steps(far) == 55

  world.finish_sketch()
  while line.any(cell => world.planner.pegs.cells.has(cell)) { world.step() }
  expect world.site.roads.steps(far) is some(steps) and steps <= 20 + 27
}

test "a stroke that's still in hand when the last wagon comes home lays no road" {
  set_time_limit(3m)
  var world = World(1)
  while world.site.roads.panels.size > 0 { world.step() }
  world.sketch_to(Cell { x: 10, y: 10 })
  run(edit world, 10)
  expect world.finished_at is not none

  world.finish_sketch()
  run(edit world, 10)
  expect world.site.is_finished() and world.planner.pegs.cells.size == 0
}

test "the surveyor waits for a player who stops to think partway through a stroke" {
  var world = World.under_way(1)
  world.sketch_to(Cell { x: 40, y: 47 })
  run(edit world, 60)
  expect world.planner.pegs.cells.size == 0 and world.planner.panels_laid == 0

  world.drop_sketch()
  run(edit world, 30)
  expect world.planner.pegs.cells.size > 0
}

test "a stage that's closed by hand is refunded once, and moving one is free" {
  var world = World(1)
  world.close_stage(:kingfisher)
  world.close_stage(:kingfisher)
  world.move_stage(:foxglove, none)
  world.choose(cell_at(footlights(world.site.lots[Int(Stage.buttercup)].plot)))
  expect world.order.stages.last() == :buttercup and world.bill().refunds == 50
}

test "cutting an encore short is refunded, a stage that closes by itself isn't, and the bill is final" {
  set_time_limit(3m)
  var world = World(1)
  while world.order.encore_began is none { world.step() }
  world.close_stage(:kingfisher)
  expect world.bill().refunds == 0

  world.close_stage(:poppy)
  while world.finished_at is none { world.step() }
  final = world.bill()
  var rng = random.new(1)
  for _ in 0..60 {
    meddle(edit world, edit rng)
    run(edit world, 1)
  }

  expect final.refunds == 50 and world.bill() == final
}

test "left alone, the first festival ruts its main road, and costs just what the surveyor's does" {
  set_time_limit(3m)
  var world = World.under_way(1)
  while world.finished_at is none { world.step() }
  bill = world.bill()
  expect world.seconds() < 600
    and world.site.roads.wear.at(Cell { ..gate, y: gate.y - 1 }) == 100_000
  expect 2050 <= bill.ruts < 2150 and bill.hire == world.seconds() and bill.refunds == 0
  expect surveyors_bill(1) == bill and (world.seconds(), bill.total()) == (8 * 60 + 37, 2637)
}

// For each cell of open ground, the next cell of its cheapest line to the gate, and that line's
// cost.
fn lines_to_gate(site: Clearance) -> Map<Cell, (Cell, Int)> {
  var found = Map.of([gate], cell => (cell, (cell, 0))), waiting: List<Cell> = [gate], k = 0
  open = Set.of(plot_at(0, 0, columns, rows).cells().filter(cell => {
    not site.is_built_on(cell) and not site.roads.is_obstructed(cell)
  }))

  while waiting.get(k) is some(via) {
    cost = (found.get(via) else panic("it's been reached")).1 + site.roads.wear.cost_of(via)
    for cell in via.neighbors() {
      if not open.has(cell) or (found.get(cell) is some((_, known)) and known <= cost) { continue }
      found[cell] = (via, cost)
      waiting.push(cell)
    }

    k += 1
  }

  found
}

// Draws a line to the gate from the panel where that would save the most, for the pieces to come.
fn draw_way_round(edit world: World) -> Bool {
  var to_come = Map<Cell, Int>()
  for number, lot in world.site.lots {
    dock = world.planner.survey.docks[number] else continue
    if lot.is_open { continue }
    for cell in world.site.roads.way_out(dock) { to_come.get_or_insert(cell, 0) += lot.standing() }
  }

  lines = lines_to_gate(world.site)
  var here = gate, most_saved = 0
  for cell, sign in world.site.roads.panels {
    (_, cost) = lines.get(cell) else continue
    has_ruts = world.site.roads.steps(cell) != sign.cost
    saved = (sign.cost - cost) * (to_come.get(cell) else 0)
    if has_ruts and saved > most_saved { (here, most_saved) = (cell, saved) }
  }

  while here != gate and lines.get(here) is some((next, _)) {
    world.sketch_to(here)
    here = next
  }

  world.finish_sketch() catch pegs.Refusal(_) { return false }
  most_saved > 0
}

test "with up to twenty ways round, 15 seconds apart, a player beats the surveyor by a third" {
  set_time_limit(3m)
  var world = World.under_way(1), had_road = Set<Size>(), drawn = 0, due = 0
  world.has_surveyor = false
  while world.finished_at is none and world.seconds() < 1200 {
    if drawn < 20 and world.seconds() >= due and draw_way_round(edit world) {
      (drawn, due) = (drawn + 1, world.seconds() + 15)
    }

    stranded = world.planner.stranded_lots(world.site).map(lot => world.site.lots[lot].plot)
    if stranded.min_by(plot => plot.top) is some(plot) {
      world.choose(Cell { x: plot.left, y: plot.top }) catch pegs.Refusal(_) {}
    }

    run(edit world, 5)
    expect_nothing_cut_off(world.site, edit had_road)
  }

  expect world.finished_at is not none and world.bill().total() * 3 <= surveyors_bill(1).total() * 2
}

test "a click marks a panel, but not the grass, a peg, a scar, the gate or a lot" {
  set_time_limit(3m)
  var world = World(1)
  while world.site.roads.wear.cells.all(
    (cell, worn) => worn < 20_000 or world.site.roads.has(cell)
  ) {
    world.work()
  }

  for x in [39, 44] { world.sketch_to(Cell { x, y: 47 }) }
  world.finish_sketch()
  expect world.planner.pegs.cells.has(Cell { x: 44, y: 47 })

  (panels, others) = (world.site.roads.panels.keys(), plot_at(-1, -1, 74, 51).cells())
  for cell in others.filter(cell => not panels.has(cell)) {
    world.choose(cell) catch pegs.Refusal(_) {}
    expect world.site.roads.marked.is_empty()
  }

  for expected in [Set.of(panels), Set()] {
    for cell in panels { world.choose(cell) }
    world.pull_up_pegs()
    expect world.site.roads.marked == expected
  }
}

test "marking costs nothing, and the surveyor doesn't stand back for it" {
  var world = World(1), alone = World(1)
  for _ in 0..60 {
    world.choose(Cell { ..gate, y: gate.y - 1 })
    for _ in 0..60 {
      world.work()
      alone.work()
    }

    expect world.bill() == alone.bill() and world.planner.pegs == alone.planner.pegs
  }

  expect world.planner.panels_laid > 0
}

// Whether there's road from a panel to the gate that crosses no other mark. This doesn't read the
// signposts.
fn has_clear_way(roads: Roads, from: Cell) -> Bool {
  barred = Set.of(plot_at(-1, -1, columns + 2, rows + 2)
    .cells()
    .filter(cell => { not roads.has(cell) or roads.marked.has(cell) }))

  routes.find(from, barred, cell => cell == gate) is not none
}

// The first player marks every panel that's down, again and again. The others mark some and unmark
// some, until the very end.
test "however a player marks panels, nothing is cut off, loads go round, and the meadow is cleared" {
  set_time_limit(3m)
  seed = each(16..=19)
  var world = World(seed), had_road = Set<Size>(), rng = random.new(seed), crossings = 0
  while world.finished_at is none and world.time() < 1200.0 {
    if world.time() < 300.0 and rng.below(3) == 0 { doodle(edit world, edit rng) }
    for cell in world.site.roads.panels.keys() {
      is_marked = world.site.roads.marked.has(cell)
      if seed == 16 and not is_marked
          or seed > 16 and rng.below(if is_marked { 8 } else { 80 }) == 0 {
        world.choose(cell)
      }
    }

    for _ in 0..2 * 60 {
      before = copy world.site.wagons
      world.work()
      for k, wagon in world.site.wagons {
        is_crossing = wagon.at != before[k].at and world.site.roads.marked.has(wagon.at)
        if not is_crossing or wagon.pieces == 0 { continue }
        crossings += 1
        if crossings % 20 == 0 { expect not has_clear_way(world.site.roads, wagon.from) }
      }
    }

    expect_nothing_cut_off(world.site, edit had_road)
  }

  expect world.finished_at is not none and world.site.roads.marked.is_empty() and crossings > 1000
}

fn left_alone_until(seed: Int, seconds: Int) -> World {
  var world = World(seed)
  while world.seconds() < seconds { world.work() }
  world
}

// Returns the pegs that it adds.
fn draw_round_the_gate(edit world: World) -> List<Cell> {
  for (x, y) in [(36, 47), (38, 47), (38, 44), (36, 44)] { world.sketch_to(Cell { x, y }) }
  fresh = world.sketch.filter(cell => not world.site.roads.has(cell))
  world.finish_sketch()
  fresh
}

fn comes_within(seconds: Int, edit world: World, has_come: fn(World) -> Bool) -> Bool {
  for _ in 0..seconds * 60 {
    if has_come(world) { return true }
    world.work()
  }

  has_come(world)
}

test "a way round by the gate is laid in 15 seconds, and its marked panel goes in 15 more" {
  set_time_limit(3m)
  var world = left_alone_until(1, each(117, 129, 130, 196))
  (way_round, marked) = (draw_round_the_gate(edit world), Cell { x: 36, y: 45 })
  world.choose(marked)
  expect way_round.size == 6 and world.site.roads.marked.has(marked)
  expect comes_within(15, edit world, now => way_round.all(cell => now.site.roads.has(cell)))
  expect comes_within(15, edit world, now => not now.site.roads.has(marked))
}

test "a way round by the gate is laid in 15 seconds when nothing is marked" {
  set_time_limit(3m)
  var world = left_alone_until(1, 159)
  way_round = draw_round_the_gate(edit world)
  expect way_round.size == 6
  expect comes_within(15, edit world, now => way_round.all(cell => now.site.roads.has(cell)))
}

// A marked panel that's free to go, or a stretch of pegs. `steps` is how far from the gate a wagon
// would stand to start on it.
data RoadWork { cells: List<Cell>, steps: Size }

// Sorts pegs into the groups that touch, without asking the planner.
fn stretches(pegged: Set<Cell>) -> List<List<Cell>> {
  var found = List<List<Cell>>()
  for peg in pegged {
    joined = found.filter(group => group.any(cell => cell.is_beside(peg)))
    found.retain(group => not joined.has(group))
    found.push((joined.flat_map(group => group) + [peg]).sorted_by(cell => (cell.x, cell.y)))
  }

  found
}

fn road_work(world: World) -> List<RoadWork> {
  roads = world.site.roads
  var found = List<RoadWork>()
  for cell in roads.marked {
    if not world.planner.survey.spare.has(cell) { continue }
    if world.site.dependent_on(cell) is none and roads.steps(cell) is some(steps) {
      found.push(RoadWork { cells: [cell], steps: steps - 1 })
    }
  }

  if world.site.spare_panels == 0 { return found }
  for cells in stretches(world.planner.pegs.cells) {
    steps = cells.filter_map(peg => roads.steps(try pegs.road_beside(peg, roads))).min()
    found.push(RoadWork { cells, steps: steps else continue })
  }

  found
}

// Draws a short road beside a panel, and marks the end of a road.
fn make_road_work(edit world: World, edit rng: random.Rng) {
  if rng.below(2) == 0 { doodle(edit world, edit rng) }
  ends = world.site.roads.panels.keys().filter(cell => world.site.roads.is_end(cell))
  if ends.get(rng.below(ends.size + 1)) is some(end) { world.choose(end) }
}

// A wagon drives four cells a second, and the track from the barn is six cells long. The deadline
// allows five seconds more, for traffic.
test "anywhere in the meadow, road work begins as soon as a wagon that went for a load could have" {
  set_time_limit(3m)
  seed = each(20..=27)
  var world = World(seed), rng = random.new(seed), deadlines = Map<RoadWork, F32>(), timed = 0
  while world.seconds() < 400 {
    if rng.below(6) == 0 { make_road_work(edit world, edit rng) }
    was_in_barn = world.planner.drivers.map(driver => driver.job == :rest)
    for _ in 0..30 { world.work() }

    waiting = road_work(world)
    deadlines.retain((work, _) => waiting.has(work))
    expect deadlines.filter((_, due) => due < world.time()).is_empty()

    for wagon, driver in world.planner.drivers {
      if not was_in_barn[wagon] or driver.job is not :fetch(_) { continue }
      for work in waiting.filter(work => not deadlines.has(work)) {
        deadlines[work] = world.time() + F32(6 + work.steps) / 4.0 + 5.0
        timed += 1
      }
    }
  }

  expect timed > 100
}

fn outcome(edit world: World) -> (F32?, Bill, Int) {
  while world.finished_at is none { world.work() }
  (world.finished_at, world.bill(), world.planner.trips)
}

test "marks that come and go while paused leave the seventh festival to match the surveyor" {
  set_time_limit(3m)
  columns_clicked: List<Int> = each([14, 14], [14, 14, 14, 14], [14, 15, 14, 15], [14, 15, 15, 14])
  var world = World.under_way(7), alone = World.under_way(7)
  for x in columns_clicked {
    expect world.site.roads.has(Cell { x, y: 14 })
    world.choose(Cell { x, y: 14 })
  }

  expect outcome(edit world) == outcome(edit alone) and world.bill() == surveyors_bill(7)
}

test "a mark that stays has the wagons that were sent to it, or beyond it, stop short" {
  var world = World.under_way(7), called_off = 0
  (marked, roads) = (Cell { x: 14, y: 14 }, copy world.site.roads)
  sent = world.planner.drivers.map(driver => driver.destination)
  world.choose(marked)
  world.work()
  for wagon, driver in world.planner.drivers {
    if not roads.way_out(sent[wagon]).has(marked) { continue }
    expect driver.job is :fetch(lot) and world.site.lots[lot].reaches(driver.destination)
    if not roads.way_out(driver.destination).has(marked) { called_off += 1 }
  }

  expect called_off == 5
}

// One of the things that a player can do while paused, other than marking.
fn fidget(edit world: World, seed: Int) {
  var rng = random.new(seed)
  match rng.below(40) {
    0 => doodle(edit world, edit rng)
    1 => world.pull_up_pegs()
    2 => {
      plot = copy world.site.lots[rng.below(world.site.lots.size)].plot
      corner = Cell { x: plot.left, y: plot.top }
      if not world.site.roads.has(corner) {
        world.choose(corner) catch pegs.Refusal(_) {}
      }
    }
    else => {}
  }
}

// Two worlds get the same requests, but one also gets marks that come and go among them.
test "whenever marks come and go with no time passing, the festival runs as if they hadn't" {
  set_time_limit(3m)
  seed = each(28..=30)
  var world = World(seed), alone = World(seed), rng = random.new(seed), pauses = 0, ties = 0
  while world.seconds() < 400 {
    panels = world.site.roads.panels.keys()
    chosen = List.filled_by(1 + rng.below(3), _ => panels[rng.below(panels.size)])
    var clicks = chosen + chosen
    rng.shuffle(edit clicks)
    for cell in clicks {
      world.choose(cell)
      other = rng.below(1_000_000)
      fidget(edit world, other)
      fidget(edit alone, other)
    }

    // Only a way that's just as cheap may have changed. Then the other world is given it too.
    expect world.site.roads.panels.all((cell, sign) => {
      alone.site.roads.panels.get(cell)?.cost == sign.cost
    })

    if world.site.roads.panels != alone.site.roads.panels {
      for cell in clicks { alone.choose(cell) }
      ties += 1
    }

    // Some marks stay, so that clicks also take them off and put them back.
    if rng.below(20) == 0 {
      world.choose(chosen[0])
      alone.choose(chosen[0])
    }

    for _ in 0..=rng.below(60) {
      world.work()
      alone.work()
      expect world.planner.drivers == alone.planner.drivers
    }

    expect world.planner == alone.planner and world.site.roads == alone.site.roads
    pauses += 1
  }

  expect pauses > 700 and ties * 10 < pauses
}

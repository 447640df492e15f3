// Marking panels in a whole festival, and taking the marks back.
import random
import /site/src/geometry { plot_at }
import /site/src/planner/pegs
import /site/src/routes
import /site/src/rules/bill { Bill }
import /site/src/rules/cells { Cell, columns, gate, rows }
import /site/src/rules/roads { Roads }
import /site/src/testing/players { doodle }
import /site/src/world { World, expect_nothing_cut_off, finish, surveyors_bill, work }

// ## Marking

test "a click marks a panel, but not the grass, a peg, a scar, the gate or a lot" {
  set_time_limit(3m)
  var world = World(1)
  while world.site.roads.wear.cells.all(
    (cell, worn) => worn < 20_000 or world.site.roads.has(cell)
  ) {
    work(edit world)
  }

  for x in [39, 44] { world.sketch_to(Cell { x, y: 47 }) }
  world.finish_sketch()
  expect world.planner.pegs.cells.has(Cell { x: 44, y: 47 })

  (panels, others) = (world.site.roads.panels.keys(), plot_at(-1, -1, 74, 51).cells())
  for cell in others.filter(cell => not panels.has(cell)) {
    world.choose(cell) catch pegs.Refusal(_) {}
    expect world.site.roads.marked.is_empty()
  }

  for expected in [Set.of(panels), Set()] {
    for cell in panels { world.choose(cell) }
    world.pull_up_pegs()
    expect world.site.roads.marked == expected
  }
}

test "marking costs nothing, and the surveyor doesn't stand back for it" {
  var world = World(1), alone = World(1)
  for _ in 0..60 {
    world.choose(Cell { ..gate, y: gate.y - 1 })
    for _ in 0..60 {
      work(edit world)
      work(edit alone)
    }

    expect world.bill() == alone.bill() and world.planner.pegs == alone.planner.pegs
  }

  expect world.planner.panels_laid > 0
}

test "a mark that stays has the wagons that were sent to it, or beyond it, stop short" {
  var world = World.under_way(7), called_off = 0
  (marked, roads) = (Cell { x: 14, y: 14 }, copy world.site.roads)
  sent = world.planner.drivers.map(driver => driver.destination)
  world.choose(marked)
  work(edit world)
  for wagon, driver in world.planner.drivers {
    if not roads.way_out(sent[wagon]).has(marked) { continue }
    expect driver.job is :fetch(lot) and world.site.lots[lot].reaches(driver.destination)
    if not roads.way_out(driver.destination).has(marked) { called_off += 1 }
  }

  expect called_off == 5
}

test "one mark at the opening of the seventh festival beats the surveyor by £31" {
  set_time_limit(3m)
  var world = World.under_way(7)
  world.choose(Cell { x: 14, y: 14 })
  expect finish(edit world) == ("8:58", 617)
  expect world.bill().total() == 2826 and surveyors_bill(7).total() == 2826 + 31
}

// Whether there's road from a panel to the gate that crosses no other mark. This doesn't read the
// signposts.
fn has_clear_way(roads: Roads, from: Cell) -> Bool {
  barred = Set.of(plot_at(-1, -1, columns + 2, rows + 2)
    .cells()
    .filter(cell => { not roads.has(cell) or roads.marked.has(cell) }))

  routes.find(from, barred, cell => cell == gate) is not none
}

// The first player marks every panel that's down, again and again. The others mark some and unmark
// some, until the very end.
test "however a player marks panels, nothing is cut off, loads go round, and the meadow is cleared" {
  set_time_limit(3m)
  seed = each(16..=19)
  var world = World(seed), had_road = Set<Size>(), rng = random.new(seed), crossings = 0
  while world.finished_at is none and world.time() < 1200.0 {
    if world.time() < 300.0 and rng.below(3) == 0 { doodle(edit world, edit rng) }
    for cell in world.site.roads.panels.keys() {
      is_marked = world.site.roads.marked.has(cell)
      if seed == 16 and not is_marked
          or seed > 16 and rng.below(if is_marked { 8 } else { 80 }) == 0 {
        world.choose(cell)
      }
    }

    for _ in 0..2 * 60 {
      before = copy world.site.wagons
      work(edit world)
      for k, wagon in world.site.wagons {
        is_crossing = wagon.at != before[k].at and world.site.roads.marked.has(wagon.at)
        if not is_crossing or wagon.pieces == 0 { continue }
        crossings += 1
        if crossings % 20 == 0 { expect not has_clear_way(world.site.roads, wagon.from) }
      }
    }

    expect_nothing_cut_off(world.site, edit had_road)
  }

  expect world.finished_at is not none and world.site.roads.marked.is_empty() and crossings > 1000
}

// ## Taking a mark back

test "marks that come and go while paused leave the seventh festival to match the surveyor" {
  set_time_limit(3m)
  columns_clicked: List<Int> = each([14, 14], [14, 14, 14, 14], [14, 15, 14, 15], [14, 15, 15, 14])
  var world = World.under_way(7), alone = World.under_way(7)
  for x in columns_clicked {
    expect world.site.roads.has(Cell { x, y: 14 })
    world.choose(Cell { x, y: 14 })
  }

  expect finish(edit world) == finish(edit alone) and world.finished_at == alone.finished_at
  expect world.bill() == alone.bill() and world.bill() == surveyors_bill(7)
}

// One of the things that a player can do while paused, other than marking.
fn fidget(edit world: World, seed: Int) {
  var rng = random.new(seed)
  match rng.below(40) {
    0 => doodle(edit world, edit rng)
    1 => world.pull_up_pegs()
    2 => {
      plot = copy world.site.lots[rng.below(world.site.lots.size)].plot
      corner = Cell { x: plot.left, y: plot.top }
      if not world.site.roads.has(corner) {
        world.choose(corner) catch pegs.Refusal(_) {}
      }
    }
    else => {}
  }
}

// Two worlds get the same requests, but one also gets marks that come and go among them.
test "whenever marks come and go with no time passing, the festival runs as if they hadn't" {
  set_time_limit(3m)
  seed = each(28..=30)
  var world = World(seed), alone = World(seed), rng = random.new(seed), pauses = 0, ties = 0
  while world.seconds() < 400 {
    panels = world.site.roads.panels.keys()
    chosen = List.filled_by(1 + rng.below(3), _ => panels[rng.below(panels.size)])
    var clicks = chosen + chosen
    rng.shuffle(edit clicks)
    for cell in clicks {
      world.choose(cell)
      other = rng.below(1_000_000)
      fidget(edit world, other)
      fidget(edit alone, other)
    }

    // Only a way that's just as cheap may have changed. Then the other world is given it too.
    expect world.site.roads.panels.all((cell, sign) => {
      alone.site.roads.panels.get(cell)?.cost == sign.cost
    })

    if world.site.roads.panels != alone.site.roads.panels {
      for cell in clicks { alone.choose(cell) }
      ties += 1
    }

    // Some marks stay, so that clicks also take them off and put them back.
    if rng.below(20) == 0 {
      world.choose(chosen[0])
      alone.choose(chosen[0])
    }

    for _ in 0..=rng.below(60) {
      work(edit world)
      work(edit alone)
      expect world.planner.drivers == alone.planner.drivers
    }

    expect world.planner == alone.planner and world.site.roads == alone.site.roads
    pauses += 1
  }

  expect pauses > 700 and ties * 10 < pauses
}

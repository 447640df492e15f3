// How a festival wears the ground, and what ways round can save.
import random
import /site/src/geometry { plot_at }
import /site/src/planner/pegs
import /site/src/rules/cells { Cell, columns, gate, rows }
import /site/src/rules/clearance { Clearance }
import /site/src/testing/players { doodle }
import /site/src/world { World, expect_nothing_cut_off, run, surveyors_bill }

// This watches the wagons from outside, and keeps its own tally.
test "a cell's wear is the pieces that have been driven on to it, whatever the player does" {
  set_time_limit(3m)
  var world = World(15), rng = random.new(15), tally = Map<Cell, Size>()
  while world.finished_at is none and world.time() < 1200.0 {
    if world.time() < 300.0 { doodle(edit world, edit rng) }
    for _ in 0..10 * 60 {
      before = copy world.site.wagons
      world.step()
      for k, wagon in world.site.wagons {
        if wagon.at != before[k].at and wagon.at != gate and wagon.pieces > 0 {
          tally.get_or_insert(wagon.at, 0) += wagon.pieces
        }
      }
    }

    expect world.site.roads.wear.cells == tally
  }

  expect world.finished_at is not none and tally.any((_, pieces) => pieces > 20_000)
}

// For each cell of open ground, the next cell of its cheapest line to the gate, and that line's
// cost.
fn lines_to_gate(site: Clearance) -> Map<Cell, (Cell, Int)> {
  var found = Map.of([gate], cell => (cell, (cell, 0))), waiting: List<Cell> = [gate], k = 0
  open = Set.of(plot_at(0, 0, columns, rows).cells().filter(cell => {
    not site.is_built_on(cell) and not site.roads.is_obstructed(cell)
  }))

  while waiting.get(k) is some(via) {
    cost = (found.get(via) else panic("it's been reached")).1 + site.roads.wear.cost_of(via)
    for cell in via.neighbors() {
      if not open.has(cell) or (found.get(cell) is some((_, known)) and known <= cost) { continue }
      found[cell] = (via, cost)
      waiting.push(cell)
    }

    k += 1
  }

  found
}

// Draws a line to the gate from the panel where that would save the most, for the pieces to come.
fn draw_way_round(edit world: World) -> Bool {
  var to_come = Map<Cell, Int>()
  for number, lot in world.site.lots {
    dock = world.planner.shown_plan().docks[number] else continue
    if lot.is_open { continue }
    for cell in world.site.roads.way_out(dock) { to_come.get_or_insert(cell, 0) += lot.standing() }
  }

  lines = lines_to_gate(world.site)
  var here = gate, most_saved = 0
  for cell, sign in world.site.roads.panels {
    (_, cost) = lines.get(cell) else continue
    has_ruts = world.site.roads.steps(cell) != sign.cost
    saved = (sign.cost - cost) * (to_come.get(cell) else 0)
    if has_ruts and saved > most_saved { (here, most_saved) = (cell, saved) }
  }

  while here != gate and lines.get(here) is some((next, _)) {
    world.sketch_to(here)
    here = next
  }

  world.finish_sketch() catch pegs.Refusal(_) { return false }
  most_saved > 0
}

test "with up to twenty ways round, 15 seconds apart, a player beats the surveyor by a third" {
  set_time_limit(3m)
  var world = World.under_way(1), had_road = Set<Size>(), drawn = 0, due = 0
  world.has_surveyor = false
  while world.finished_at is none and world.seconds() < 1200 {
    if drawn < 20 and world.seconds() >= due and draw_way_round(edit world) {
      (drawn, due) = (drawn + 1, world.seconds() + 15)
    }

    stranded = world.planner.stranded_lots(world.site).map(lot => world.site.lots[lot].plot)
    if stranded.min_by(plot => plot.top) is some(plot) {
      world.choose(Cell { x: plot.left, y: plot.top }) catch pegs.Refusal(_) {}
    }

    run(edit world, 5)
    expect_nothing_cut_off(world.site, edit had_road)
  }

  expect world.finished_at is not none and world.bill().total() * 3 <= surveyors_bill(1).total() * 2
}

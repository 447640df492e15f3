// What the wagons do about marked panels.
import /site/src/geometry { plot_at }
import /site/src/rules/cells { Cell, gate }
import /site/src/rules/clearance { Clearance }
import /site/src/rules/roads { Roads }
import /site/src/testing/sites { at, lay_through, line, lot_at }
import ./drivers { Job }
import ./planner {
  Across, Along, Pause, Planner, WeakCells, avenue, driver_of, far_tent, nearly_rutted, ring_in_use,
  run, seven, stage, straight,
}

fn wear_on(cells: [Cell], site: Clearance) -> List<Size> {
  cells.map(cell => site.roads.wear.at(cell))
}

// Runs for a minute, in which loads have to go by one way and not the other. That one is lifted.
fn expect_traffic(edit planner: Planner, edit site: Clearance, taken: [Cell], left: [Cell]) {
  (on_taken, on_left) = (wear_on(taken, site), wear_on(left, site))
  expect planner.shown_plan().spare == Set.of(left)
  run(edit planner, edit site, 60)
  expect wear_on(left, site) == on_left and site.roads.wear.at(taken[1]) >= on_taken[1] + 400
  expect taken.all(cell => site.roads.has(cell)) and not left.any(cell => site.roads.has(cell))
  expect site.lots[0].remains() and site.roads.marked.is_empty()
}

test "a marked panel's stretch is lifted with no more wear, and is used again when it's redrawn" {
  var (site, planner) = ring_in_use(0)
  expect planner.shown_plan().spare == Set.of(seven)
  planner.toggle_mark(edit site, straight[1])
  expect site.roads.marked == Set.of([straight[1]])
  expect_traffic(edit planner, edit site, seven, straight)

  planner.peg_out(straight, site)
  while planner.pegs.cells.size > 0 { planner.step(edit site) }
  expect site.roads.marked.is_empty() and site.roads.way_out(at(0, 20)).has(straight[1])
  run(edit planner, edit site, 30)
  expect site.roads.wear.at(straight[1]) > 5000 and not seven.any(cell => site.roads.has(cell))
}

test "a mark that comes and goes while paused changes nothing" {
  var (site, planner) = ring_in_use(0)
  var (unclicked, other) = ring_in_use(0)
  planner.toggle_mark(edit site, straight[1])
  expect planner.shown_plan().spare == Set.of(straight)

  planner.toggle_mark(edit site, straight[1])
  expect (site.roads, planner.shown_plan()) == (unclicked.roads, other.shown_plan())

  planner.step(edit site)
  other.step(edit unclicked)
  expect (site.roads, planner) == (unclicked.roads, other)
  expect_traffic(edit planner, edit site, straight, seven)
}

test "a mark on the way round sends the traffic back over the ruts" {
  var (site, planner) = ring_in_use(3)
  expect planner.shown_plan().spare == Set.of(straight)
  planner.toggle_mark(edit site, each(seven))
  expect_traffic(edit planner, edit site, straight, seven)
}

test "when a mark is taken off and it's a tie again, the traffic still goes round" {
  var (site, planner) = ring_in_use(2)
  expect planner.shown_plan().spare == Set.of(seven)
  planner.toggle_mark(edit site, straight[2])
  expect planner.shown_plan().spare == Set.of(straight)

  run(edit planner, edit site, 1)
  planner.toggle_mark(edit site, straight[2])
  expect site.roads.marked.is_empty()
  expect_traffic(edit planner, edit site, seven, straight)
}

test "marks that have no way round change nothing, and go when their panels are lifted" {
  var site = avenue(), planner = Planner(site), unmarked = avenue(), other = Planner(unmarked)
  for north in [1, 2, 12, 27] { planner.toggle_mark(edit site, at(0, north)) }
  while site.lots[far_tent].remains() {
    planner.step(edit site)
    other.step(edit unmarked)
    expect site.wagons == unmarked.wagons
  }

  run(edit planner, edit site, 60)
  expect site.roads.panels.size == 10 and site.roads.marked == Set.of([at(0, 1), at(0, 2)])
}

test "a marked panel waits for its way round, and the traffic moves over as that's laid" {
  var site = nearly_rutted(false), planner = Planner(site)
  planner.toggle_mark(edit site, straight[1])
  run(edit planner, edit site, 20)
  expect site.roads.marked.has(straight[1]) and site.counted_out > 0

  planner.peg_out(seven, site)
  while planner.pegs.cells.size > 0 { planner.step(edit site) }
  expect not site.roads.way_out(at(0, 12)).has(straight[1])
  run(edit planner, edit site, 15)
  expect not site.roads.has(straight[1]) and site.lots[0].remains()
}

test "wagons that were sent to a marked panel, or beyond it, stop short of it" {
  (marked, dock) = each((at(0, 30), at(0, 29)), (at(0, 29), at(0, 28)))
  var site = avenue(), planner = Planner(site)
  run(edit planner, edit site, 4)
  expect planner.drivers.count(driver => driver.destination == at(0, 30)) == 2

  planner.toggle_mark(edit site, marked)
  expect planner.shown_plan().docks[far_tent] == dock and planner.shown_plan().spare.has(marked)
  while site.roads.has(marked) and planner.time() < 30.0 {
    planner.step(edit site)
    for k, driver in planner.drivers {
      expect driver.job is not :fetch(_) or site.wagons[k].at != marked
    }
  }

  expect not site.roads.has(marked) and site.lots[far_tent].remains()
  run(edit planner, edit site, 60)
  expect not site.lots[far_tent].remains() and site.roads.wear.at(marked) == 0
}

test "a wagon that's loading on a panel when it's marked goes home full" {
  var site = avenue(), planner = Planner(site)
  while site.wagons[0].pieces == 0 { planner.step(edit site) }
  planner.toggle_mark(edit site, at(0, 30))
  while site.wagons[0].at == at(0, 30) { planner.step(edit site) }
  expect site.wagons[0].pieces == 200 and planner.drivers[0].job == :go_home
}

test "an open stage gives up its marked panels, but not the last that's in reach" {
  var site = avenue(), planner = Planner(site)
  for north in [9, 8] {
    planner.toggle_mark(edit site, at(0, north))
    run(edit planner, edit site, 90)
    expect site.roads.panels.size == 8 and site.lots[stage].is_open
  }
}

test "a wagon that was sent to lay or lift from a marked panel works from the other side" {
  (job, place) = each((Job.lay(at(1, 4)), at(2, 4)), (Job.lift(at(0, 5)), at(0, 6)))
  var site = nearly_rutted(true), planner = Planner(site)
  if job is :lay(peg) { planner.peg_out([peg], site) }
  driver_of(edit planner, 0).assign(job, straight[1])
  planner.toggle_mark(edit site, straight[1])
  expect planner.shown_plan().spare.has(straight[1])

  planner.step(edit site)
  expect planner.drivers[0].destination == place and planner.shown_plan().spare.has(straight[1])
}

test "a new panel that's marked is spare at once, unless its road is still being laid" {
  var site = avenue(), planner = Planner(site)
  planner.peg_out(line([at(1, 20), at(7, 20)]), site)
  while not site.roads.has(at(3, 20)) { planner.step(edit site) }
  planner.toggle_mark(edit site, at(3, 20))
  while planner.pegs.cells.size > 0 {
    expect not planner.shown_plan().spare.has(at(3, 20))
    planner.step(edit site)
  }

  expect line([at(1, 20), at(7, 20)]).all(cell => site.roads.has(cell))
  for is_marked in [true, false] {
    planner.toggle_mark(edit site, at(7, 20))
    expect planner.shown_plan().spare.has(at(7, 20)) == is_marked
  }
}

type Clicks = List<(Across, Along, Pause)> where it.size <= 40

// Some clicks are a moment apart, so the traffic is turned back and forth under the wagons.
test "however panels are marked and unmarked, no wagon is stuck and no drawn road is broken" (
  weak: WeakCells,
  clicks: Clicks,
) {
  block = plot_at(gate.x + 1, gate.y - 9, 3, 8).cells()
  var roads = Roads([])
  lay_through(edit roads, [gate, at(0, 12)])
  for (east, north, loads) in weak { roads.wear_down(at(east, north), 20_000 - loads * 200) }
  tents = [at(0, 13), at(-2, 6), at(5, 4)].map(cell => lot_at(cell, [2000]))

  var site = Clearance(tents, roads, 12), planner = Planner(site)
  planner.peg_out(block, site)
  for (east, north, pause) in clicks {
    for _ in 0..pause * pause / 2 { planner.step(edit site) }
    planner.toggle_mark(edit site, at(east, north))
    expect planner.pegs.cells.is_empty()
      or block.all(cell => site.roads.has(cell) or planner.pegs.cells.has(cell))
  }

  run(edit planner, edit site, 150)
  expect site.is_finished() and planner.drivers.all(driver => driver.is_in_barn())
}

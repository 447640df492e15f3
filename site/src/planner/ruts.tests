// How the traffic moves over as the ground ruts.
import /site/src/geometry { plot_at }
import /site/src/rules/cells { Cell, gate }
import /site/src/rules/clearance { Clearance }
import /site/src/rules/roads { Roads }
import /site/src/testing/sites { at, lay_through, lot_at }
import ./pegs
import ./planner { Planner, Strokes, WeakCells, nearly_rutted, run, set_laid_at, straight }

test "when the third panel ruts, its wagon gets home, the rest go round, and the three are lifted" {
  var site = nearly_rutted(true), planner = Planner(site)

  // A way round that nothing takes is spare, so this one has to be new to last until it's needed.
  set_laid_at(edit planner, site.roads.panels.keys(), 0.0)
  while not site.roads.wear.is_rutted(at(0, 5)) { planner.step(edit site) }
  expect site.wagons.any(wagon => wagon.at == at(0, 5) and wagon.pieces == 200)
  expect site.roads.way_out(at(0, 12)).has(at(2, 4))

  while planner.time() < 13.0 { planner.step(edit site) }
  expect planner.shown_plan().spare == Set.of(straight) and site.counted_out > 0

  run(edit planner, edit site, 20)
  expect site.lots[0].remains() and not straight.any(cell => site.roads.has(cell))

  run(edit planner, edit site, 90)
  expect site.is_finished() and site.roads.wear.at(at(2, 4)) == 3800
}

test "with no way round, rutted panels are kept and used, and are no slower" {
  var site = nearly_rutted(false), planner = Planner(site), roads = Roads([])
  lay_through(edit roads, [gate, at(0, 12)])
  var sound = Clearance(site.lots, roads, 8), other = Planner(sound)
  while site.lots[0].remains() {
    expect straight.all(cell => site.roads.has(cell)) and site.wagons == sound.wagons
    planner.step(edit site)
    other.step(edit sound)
  }

  run(edit planner, edit site, 60)
  expect site.is_finished() and site.roads.wear.at(at(0, 4)) == 24_000
}

test "a way round that nothing takes is lifted" {
  var site = nearly_rutted(true), planner = Planner(site)
  expect planner.shown_plan().spare.size == 7 and planner.shown_plan().spare.has(at(2, 4))
  run(edit planner, edit site, 30)
  expect site.lots[0].remains() and site.roads.panels.size == 12 and site.roads.has(at(0, 4))
}

// Each weak cell ruts after a few loads, so the traffic is turned again and again under the wagons.
test "however ruts and ways round turn the traffic, no wagon is left stuck" (
  weak: WeakCells,
  strokes: Strokes,
) {
  var roads = Roads([])
  lay_through(edit roads, [gate, at(0, 12)])
  for (east, north, loads) in weak { roads.wear_down(at(east, north), 20_000 - loads * 200) }
  tents = [at(0, 13), at(-2, 6)].map(cell => lot_at(cell, [3000]))

  var site = Clearance(tents, roads, 12), planner = Planner(site)
  planner.peg_out(plot_at(gate.x + 1, gate.y - 9, 3, 8).cells(), site)
  for stroke in strokes {
    run(edit planner, edit site, stroke.seconds_after / 2)
    var sketch = List<Cell>()
    for (east, north) in [stroke.from, stroke.to] {
      pegs.extend(edit sketch, at(east / 2, north / 4 + 1), site)
    }

    planner.peg_out(sketch, site)
  }

  run(edit planner, edit site, 150)
  expect site.is_finished() and planner.drivers.all(driver => driver.is_in_barn())
}

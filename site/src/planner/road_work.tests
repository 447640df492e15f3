// Which wagon gets a peg or a marked panel, and how soon.
import /site/src/rules/cells { gate }
import /site/src/rules/clearance { Clearance }
import /site/src/rules/roads { Roads }
import /site/src/testing/sites { at, lay_through, line, lot_at }
import ./drivers { Job }
import ./planner { Planner, driver_of, long_avenue, put_wagon, run, set_laid_at }

// From the barn, it's eight cells to where the work is done.
test "a wagon from the barn takes over a peg or a marked panel, but only from one that's farther" {
  (north, is_taken_over) = each((10, false), (11, true), (40, true))
  job = each(Job.lay(at(-1, 2)), Job.lift(at(1, 2)))
  var site = long_avenue(2), planner = Planner(site)
  site.fetch_panels(0, 1)
  put_wagon(edit planner, edit site, 0, at(0, north))
  set_laid_at(edit planner, [at(1, 2)], 0.0)
  if job is :lay(peg) { planner.peg_out([peg], site) } else { site.toggle_mark(at(1, 2)) }
  driver_of(edit planner, 0).assign(job, at(0, 2))
  driver_of(edit planner, 0).wait(1.0)
  for _ in 0..30 { planner.step(edit site) }
  expect planner.drivers.map(driver => driver.job)
    == (if is_taken_over { [:go_home, job] } else { [job, :rest] })
}

test "with no panels in the yard, a far-off wagon that has some keeps its peg" {
  var site = long_avenue(15), planner = Planner(site)
  for wagon in 0..14 { site.fetch_panels(wagon, 24) }
  put_wagon(edit planner, edit site, 0, at(0, 40))
  planner.peg_out([at(-1, 2)], site)
  driver_of(edit planner, 0).assign(:lay(at(-1, 2)), at(0, 2))
  run(edit planner, edit site, 2)
  expect site.panels_in_yard == 0 and planner.drivers[0].job == :lay(at(-1, 2))
}

test "a road by the gate gets a wagon and its panels, though fifteen others are being laid" {
  var site = long_avenue(20), planner = Planner(site)
  for k in 0..15 {
    (west, north) = if k < 8 { (1, 26 + k * 2) } else { (-4, 10 + k * 2) }
    planner.peg_out(line([at(west, north), at(west + 3, north)]), site)
  }

  run(edit planner, edit site, 8)
  expect planner.drivers.count(driver => driver.job is :lay(_)) == 15

  planner.peg_out(line([at(-4, 2), at(-1, 2)]), site)
  run(edit planner, edit site, 5)
  expect line([at(-4, 2), at(-1, 2)]).all(cell => site.roads.has(cell))
}

// Ten spare spurs lead off the avenue, and the farthest would be the last to get a wagon. The
// avenue itself is needed, so a mark on it hurries none of them.
test "a marked panel's spur gets the next wagon, even if six are lifting already" {
  (seconds, lifting) = each((0, 0), (4, 6))
  var roads = Roads([])
  lay_through(edit roads, [gate, at(0, 40)])
  for k in 1..=10 {
    lay_through(edit roads, [at(0, 18 + k * 2), at(5, 18 + k * 2)])
  }

  var site = Clearance([lot_at(at(0, 41), [400, 50], is_open: true)], roads, 12)
  var planner = Planner(site)
  planner.toggle_mark(edit site, at(0, 1))
  run(edit planner, edit site, seconds)
  expect planner.trips == lifting

  marked = at(each(5, 2), 38)
  planner.toggle_mark(edit site, marked)
  for _ in 0..30 { planner.step(edit site) }
  expect planner.drivers[lifting].job == :lift(at(5, 38))

  // The drive takes 14 seconds, with a wait behind the wagons that were sent first.
  run(edit planner, edit site, 16)
  expect not site.roads.has(marked)
}

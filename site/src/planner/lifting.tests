// Lifting the roads that nothing depends on.
import /site/src/rules/cells { gate }
import /site/src/rules/clearance { Clearance }
import /site/src/rules/roads { Roads }
import /site/src/testing/sites { at, lay_through }
import ./drivers { Job }
import ./planner { Planner, avenue, driver_of, far_tent, put_wagon, run, stage }

test "the road is lifted back to the open stage, and the rest follows when that closes" {
  var site = avenue(), planner = Planner(site)
  while site.lots[far_tent].remains() {
    expect site.roads.panels.size == 30
    planner.step(edit site)
  }

  run(edit planner, edit site, 60)
  expect site.roads.panels.size == 10 and site.panels_in_yard == 350

  site.close_stage(stage)
  run(edit planner, edit site, 60)
  expect site.roads.panels.size == 0 and site.panels_in_yard == 360 and site.counted_out == 1350
}

// Each short cut turns the signposts at the top of the ring. One wagon is sent to lift a panel
// there from the west, and another to lift the one beside it from the east.
test "two wagons that each come to lift the panel under the other don't wait for ever" {
  var roads = Roads([])
  lay_through(edit roads, [gate, at(0, 1), at(-1, 1), at(-1, 2), at(-3, 2), at(-3, 4), at(-1, 4)])
  lay_through(edit roads, [at(-1, 4), at(-1, 15), at(1, 15)])
  lay_through(edit roads, [at(0, 1), at(2, 1), at(2, 2), at(4, 2), at(4, 4), at(2, 4), at(2, 15)])

  var site = Clearance([], roads, 12), planner = Planner(site)
  run(edit planner, edit site, 2)
  planner.peg_out([at(2, 3)], site)
  for _ in 0..210 { planner.step(edit site) }
  planner.peg_out([at(-1, 3)], site)
  run(edit planner, edit site, 150)
  expect site.is_finished()
}

type Column = Int where 0 <= it <= 2
type Row = Int where 1 <= it <= 2
type Side = Int where 0 <= it <= 3
type Errand = lift(Side) | lay(Side) | go_home
type Errands = List<(Column, Row, Errand)> where it.size <= 16

// The roads can change in any way while a wagon is driving, so a job may make no sense on arrival.
test "wherever the wagons stand, and whatever they came for, the road is lifted" (
  errands: Errands,
) {
  var roads = Roads([])
  lay_through(edit roads, [gate, at(0, 1), at(2, 1)])
  for east in 0..=2 { roads.lay(at(east, 2), at(east, 1)) }

  var site = Clearance([], roads, errands.size + 1), planner = Planner(site)
  for wagon, (east, north, errand) in errands {
    place = at(east, north)
    put_wagon(edit planner, edit site, wagon, place)
    (job, destination) = match errand {
      :lift(side) => (Job.lift(place.neighbors()[side]), place)
      :lay(side) => (Job.lay(place.neighbors()[side]), place)
      :go_home => (Job.go_home, gate)
    }

    driver_of(edit planner, wagon).assign(job, destination)
  }

  run(edit planner, edit site, 30)
  expect site.is_finished() and planner.drivers.all(driver => driver.is_in_barn())
}

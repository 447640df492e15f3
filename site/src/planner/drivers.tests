// How wagons move, and pass each other.
import /site/src/testing/sites { at }
import ./planner { Planner, avenue, driver_of, long_avenue, put_wagon, run }

test "a wagon is drawn where the rules say it is, and never jumps" {
  var site = avenue(), planner = Planner(site)
  for _ in 0..40 * 60 {
    before = planner.drivers.map(driver => driver.place)
    planner.step(edit site)
    for wagon, driver in planner.drivers {
      expect (driver.place - before[wagon]).length() < 0.15
      expect driver.down_track > 0.0
        or (driver.place - middle_of(site.wagons[wagon].at)).length() < 1.5
    }
  }
}

test "a wagon that drives toward the gate to its next job passes those that are driving out" {
  var site = long_avenue(12)
  var planner = Planner(site)
  var alone = long_avenue(1)
  var other = Planner(alone)
  put_wagon(edit planner, edit site, 0, at(0, 40))
  put_wagon(edit other, edit alone, 0, at(0, 40))
  for wagon in 1..12 {
    put_wagon(edit planner, edit site, wagon, at(0, wagon * 2))
    driver_of(edit planner, wagon).assign(:fetch(0), at(0, 40))
  }

  driver_of(edit planner, 0).assign(:lift(at(1, 2)), at(0, 2))
  driver_of(edit other, 0).assign(:lift(at(1, 2)), at(0, 2))
  run(edit planner, edit site, 8)
  run(edit other, edit alone, 8)
  expect site.wagons[0] == alone.wagons[0] and site.wagons[0].at.y > at(0, 10).y
}

// Which lots get wagons, and in what order.
import ./planner { Planner, avenue, far_tent, near_tent, run }

test "wagons fetch all that's free and has a road, starting with the farthest" {
  var site = avenue(), planner = Planner(site)
  run(edit planner, edit site, 1)
  expect planner.drivers[0].job == :fetch(far_tent) and planner.drivers[1].job == :fetch(near_tent)

  run(edit planner, edit site, 60)
  expect site.lots.map(lot => lot.standing()) == [450, 0, 0, 450] and site.counted_out == 900
  expect planner.drivers.all(driver => driver.is_in_barn())
}

test "a lot that's hurried gets the first wagon, though it's nearer" {
  var site = avenue(), planner = Planner(site)
  planner.hurried = near_tent
  run(edit planner, edit site, 1)
  expect planner.drivers[0].job == :fetch(near_tent)
}

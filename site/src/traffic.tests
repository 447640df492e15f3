import shading { vec2 }
import ./geometry { plot_at }

const pond = plot_at(2, 0, 8, 5)

fn wagon_at(place: Vec2, heading: Vec2, speed: F32) -> Driver {
  Driver { job: :go_home, place, heading, velocity: heading * speed }
}

fn walk(from: Vec2, goal: Vec2, drivers: [Driver]) -> Vec2 {
  Traffic(drivers, pond).step(from, from + (goal - from).normalize_or_zero() * 0.025)
}

test "someone walks round a wagon that has stopped, from any side" {
  (middle, side) = (vec2(20.5, 20.5), direction(F32(each(0..8)) * tau / 8.0))
  var place = middle + side * 2.0
  for _ in 0..4 * 60 {
    place = walk(place, middle - side * 2.0, [wagon_at(middle, vec2(1.0, 0.0), 0.0)])
    expect (place - middle).length() > 0.3
  }

  expect (place - (middle - side * 2.0)).length() < 0.05
}

test "someone in the road steps aside without leaping, whether a wagon comes forward or backward" {
  (north, facing) = (vec2(0.0, -1.0), F32(each(1, -1)))
  goal = vec2(20.5, 24.0)
  var place = vec2(20.5, 20.0)
  for ticks in 0..4 * 60 {
    middle = vec2(20.5, 26.0) + north * (F32(ticks) * tick * 4.5)
    next = walk(place, goal, [wagon_at(middle, north * facing, 4.5 * facing)])
    expect (next - middle).length() > 0.25 and (next - place).length() < 0.07
    place = next
  }

  expect (place - goal).length() < 0.05
}

type Tenths = Int where 0 <= it <= 19
type Wagons = List<(Tenths, Tenths, Tenths, Bool)> where it.size <= 48

fn in_tenths(x: Int, y: Int) -> Vec2 { vec2(F32(x), F32(y)) / 10.0 }

// This corner of the meadow is two cells wide, between the hedge and the pond.
test "however the wagons hem someone in, they get out, and not by the pond or the hedge" (
  start: (Tenths, Tenths),
  wagons: Wagons,
) {
  drivers = wagons.map(((x, y, turn, is_moving)) => {
    wagon_at(in_tenths(x, y), direction(F32(turn) * tau / 20.0), if is_moving { 4.5 } else { 0.0 })
  })

  var place = in_tenths(start.0, start.1)
  for _ in 0..20 {
    place = walk(place, vec2(1.0, 9.0), drivers)
    expect drivers.all(driver => (place - driver.place).length() > 0.25)
    expect cell_at(place).is_in_meadow() and not pond.covers(cell_at(place))
  }
}

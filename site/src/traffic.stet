// The wagons as someone on foot sees them, and how to keep out of their way. This only reads the
// drivers, so a wagon never waits for anyone.
import math { tau }
import shading { Vec2, direction }
import ./geometry { cell_at }
import ./planner/drivers { Driver, tick }
import ./rules/cells { Plot, columns, rows }

// People keep this far from a wagon's spine, and from where that will be in a moment.
const elbow_room: F32 = 0.33
const half_spine: F32 = 0.25
const warning_seconds: F32 = 0.15

// Nobody is ever left this near a wagon's middle, even if they have to leap.
const underfoot: F32 = 0.27
const dash_per_second: F32 = 4.0

// The line that a wagon takes up or is about to, from `back` to `front` along its heading.
data Spine { middle: Vec2, heading: Vec2, back: F32, front: F32 }

fn Spine.of(driver: Driver) -> Spine {
  ahead = driver.velocity.dot(driver.heading) * warning_seconds
  Spine {
    middle: driver.place,
    heading: driver.heading,
    back: min(ahead, 0.0) - half_spine,
    front: max(ahead, 0.0) + half_spine,
  }
}

fn Spine.at(self, along: F32) -> Vec2 { @middle + @heading * along }

fn Spine.crowds(self, place: Vec2) -> Bool {
  offset = place - @at(shading.clamp((place - @middle).dot(@heading), @back, @front))
  offset.dot(offset) < elbow_room * elbow_room
}

// `group_at` has a number for each cell of the meadow, and that group has the wagons which are near
// the cell. Nearly all have group 0, which is empty, so most people look at no wagon at all.
pub type Traffic { groups: List<List<Spine>>, group_at: List<Size>, pond: Plot }

pub fn Traffic.new(drivers: [Driver], pond: Plot) -> Traffic {
  var traffic = Traffic { groups: [[]], group_at: List.filled(columns * rows, 0), pond }
  for driver in drivers {
    if not driver.is_in_barn() { traffic.add(Spine.of(driver)) }
  }

  traffic
}

fn Traffic.add(edit self, spine: Spine) {
  (back, front) = (spine.at(spine.back), spine.at(spine.front))
  (first, last) = (back.min(front) - elbow_room, back.max(front) + elbow_room)
  for y in row_of(first)..=row_of(last) {
    for x in column_of(first)..=column_of(last) {
      @groups.push(@groups[@group_at[y * columns + x]] + [spine])
      @group_at[y * columns + x] = @groups.size - 1
    }
  }
}

// The cells along the hedge also stand for all that's beyond it.
fn row_of(place: Vec2) -> Int { place.y.to_int_clamped(0, rows - 1) }

fn column_of(place: Vec2) -> Int { place.x.to_int_clamped(0, columns - 1) }

fn Traffic.near(self, place: Vec2) -> [Spine] {
  @groups[@group_at[row_of(place) * columns + column_of(place)]]
}

pub fn Traffic.is_clear(self, place: Vec2) -> Bool {
  not @near(place).any(spine => spine.crowds(place))
}

// Where someone gets to in one tick, who is at `from` and would like to step to `to`.
pub fn Traffic.step(self, from: Vec2, to: Vec2) -> Vec2 {
  if not @is_clear(from) { return @dodge(from, to) }
  if @is_clear(to) { return to }

  // Always turning the same way takes them round a wagon that has stopped.
  for turn in 1..=4 {
    aside = from + (to - from).rotate(direction(F32(turn) * 0.55))
    if @is_refuge(aside, from) { return aside }
  }

  from
}

fn Traffic.dodge(self, from: Vec2, to: Vec2) -> Vec2 {
  refuge = @refuge_near(from + (to - from).normalize_or_zero() * 0.1, from)
  next = from
    + (refuge - from).normalize_or_zero() * min((refuge - from).length(), dash_per_second * tick)
  if @near(next).any(spine => (next - spine.middle).length() < underfoot) { refuge } else { next }
}

// This looks in wider and wider rings. There aren't enough wagons to fill the meadow, so it ends.
fn Traffic.refuge_near(self, center: Vec2, from: Vec2) -> Vec2 {
  var radius: F32 = 0.0
  loop {
    radius += 0.08
    for k in 0..12 {
      place = center + direction(F32(k) * tau / 12.0) * radius
      if @is_refuge(place, from) { return place }
    }
  }
}

// Nobody steps aside into the pond, or out through the hedge.
fn Traffic.is_refuge(self, place: Vec2, from: Vec2) -> Bool {
  (here, there) = (cell_at(from), cell_at(place))
  is_wet = @pond.covers(there) and not @pond.covers(here)
  is_outside = here.is_in_meadow() and not there.is_in_meadow()
  not is_wet and not is_outside and @is_clear(place)
}

// A driver takes one wagon to wherever its job is. The rules only know which cells a wagon is on,
// and this has the motion in between.
import shading { Vec2, vec2 }
import /site/src/geometry { middle_of }
import /site/src/rules/cells { Cell, gate }
import /site/src/rules/clearance {
  Clearance, Wagon, follows_from, has_no_new_marks, has_same_stages_open,
}
import /site/src/rules/roads { Roads }
import /site/src/town/scenery { track_length }

// The world moves in steps of this many seconds.
pub const tick: F32 = 1.0 / 60.0

const cells_per_second: F32 = 4.5

// A driver who has been held up for this many seconds squeezes past, so traffic can't lock solid.
const patience: F32 = 1.5

pub type Job = rest | go_home | fetch(lot: Size) | lay(peg: Cell) | lift(panel: Cell)

// `down_track` is how far the wagon is outside the gate, and `progress` is how far it has got from
// one cell to the next. It `is_homeward` while it follows the signposts, whatever its job is.
// `delivered` is what it last brought out, and `last_load` is the lot and the load that it last
// took from.
pub data Driver {
  job: Job = :rest,
  destination: Cell = gate,
  down_track: F32 = track_length,
  progress: F32 = 1.0,
  is_homeward: Bool = false,
  pause: F32 = 0.0,
  held_up: F32 = 0.0,
  place: Vec2 = middle_of(gate) + vec2(0.0, track_length),
  velocity: Vec2 = Vec2.zero(),
  heading: Vec2 = vec2(0.0, -1.0),
  delivered: Wagon = Wagon {},
  last_load: (Size, Size) = (0, 0),
}

pub fn Driver.is_in_barn(self) -> Bool { @job == :rest and @down_track >= track_length }

pub fn Driver.assign(edit self, job: Job, destination: Cell) {
  (@job, @destination) = (job, destination)
}

pub fn Driver.send_home(edit self) { @assign(:go_home, gate) }

pub fn Driver.wait(edit self, seconds: F32) { @pause = seconds }

// Moves the wagon on by one tick. Returns true if it's at its destination, and ready to work.
pub fn Driver.drive(edit self, edit site: Clearance, wagon: Size, traffic: [Lane]) -> Bool {
  claim follows_from(site, old site) and has_same_stages_open(site, old site)
  claim has_no_new_marks(site, old site)

  @steer(site.wagons[wagon])
  distance = cells_per_second * tick
  if @job == :rest {
    @down_track = min(@down_track + distance, track_length)
  } else if @down_track > 0.0 {
    @down_track = max(@down_track - distance, 0.0)
  } else if @progress < 1.0 {
    @progress = min(@progress + distance, 1.0)
    if @progress == 1.0 { site.arrive(wagon) }
  } else if @pause > 0.0 {
    @pause -= tick
  } else if site.wagons[wagon].at == @destination {
    return true
  } else {
    @set_off(edit site, wagon, traffic)
  }

  false
}

// One side of the road in one cell. Wagons that are going out and coming in can pass each other.
pub data Lane { cell: Cell, is_homeward: Bool }

// The lane that the wagon is in, unless it has pulled over to work or has left the meadow.
pub fn Driver.lane(self, wagon: Wagon) -> Lane? {
  if @down_track > 0.0 or @pause > 0.0 or wagon.at == @destination { return none }
  Lane { cell: wagon.at, is_homeward: @is_homeward }
}

fn Driver.set_off(edit self, edit site: Clearance, wagon: Size, traffic: [Lane]) {
  if not site.roads.has(@destination) { return @send_home() }

  next = next_cell(site.roads, site.wagons[wagon].at, @destination)
  @is_homeward = site.roads.panels.get(site.wagons[wagon].at)?.next == next
  if traffic.has(Lane { cell: next, is_homeward: @is_homeward }) and @held_up < patience {
    @held_up += tick
  } else if site.drive(wagon, next) {
    (@progress, @held_up) = (0.0, 0.0)
  }
}

// A wagon heads for the gate until it meets its destination's way out, and then follows that back.
fn next_cell(roads: Roads, from: Cell, to: Cell) -> Cell {
  way_out = roads.way_out(to)
  if way_out.find(from) is some(k) { return way_out[k - 1] }
  roads.way_out(from)[1]
}

// How many cells the wagon would have to drive to a place, or infinity if that has no road.
pub fn Driver.distance_to(self, place: Cell, wagon: Wagon, roads: Roads) -> F32 {
  if not roads.has(place) { return F32.infinity() }
  (from_here, from_there) = (roads.way_out(wagon.at), roads.way_out(place))
  shared = from_here.count(cell => from_there.has(cell))
  @down_track + F32(from_here.size + from_there.size - shared * 2)
}

// The same for a wagon that's in the barn.
pub fn distance_from_barn(place: Cell, roads: Roads) -> F32 {
  steps = roads.steps(place) else return F32.infinity()
  track_length + F32(steps)
}

// The wagon trails a little behind where it should be, which rounds its corners. It keeps left.
fn Driver.steer(edit self, wagon: Wagon) {
  on_road = middle_of(wagon.from).mix(middle_of(wagon.at), @progress) + vec2(0.0, @down_track)
  travel = if @down_track > 0.0 {
    vec2(0.0, if @job == :rest { 1.0 } else { -1.0 })
  } else {
    middle_of(wagon.at) - middle_of(wagon.from)
  }

  // A wagon that's lifting a road goes on facing it, and reverses.
  facing = if @job == :lift(wagon.from) { travel * -1.0 } else { travel }
  if facing != Vec2.zero() { @heading = turned_toward(@heading, facing) }
  next = @place.mix(on_road - @heading.perpendicular() * 0.25, 0.2)
  (@velocity, @place) = ((next - @place) / tick, next)
}

fn turned_toward(heading: Vec2, wanted: Vec2) -> Vec2 {
  angle = heading.cross(wanted).atan2(heading.dot(wanted))
  heading.rotate(shading.direction(angle * 0.18)).normalize_or_zero()
}

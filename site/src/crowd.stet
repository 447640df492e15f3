// The audience. People dance at an open stage, and when it closes they walk to another or go home.
// They cross the grass on foot, so they need no road and the rules take no account of them.
// They step aside for the wagons.
import math { pi }
import random { Rng }
import shading { Vec2, direction, vec2 }
import ./geometry { cell_at, middle_of }
import ./planner/drivers { Driver, tick }
import ./rules/cells { Cell, Plot, gate }
import ./town/layout { Town }
import ./town/stages { Stage, footlights }
import ./traffic { Traffic }

const crowd_size = 1800
const cells_per_second: F32 = 1.5

// Within this many cells of a stage, people walk straight to their places.
const arena_radius: F32 = 7.5

// `stage` is none for someone who's going home. `quirk` is two numbers from 0.0 to 1.0, which fix
// where they like to stand, how fast they walk and what they wear.
pub data Person { place: Vec2, quirk: Vec2, stage: Stage?, is_dancing: Bool = false }

// A footpath has the next cell to walk to, from every cell of the meadow.
type Footpath = Map<Cell, Cell>

pub type Crowd {
  pub readonly people: List<Person>,
  fronts: List<Vec2>,
  to_stages: List<Footpath>,
  to_gate: Footpath,
  pond: Plot,
  open_count: Size = Stage.all.size,
  rng: Rng,
}

pub fn Crowd.new(town: Town, seed: Int) -> Crowd {
  var rng = random.new(seed)
  fronts = Stage.all.map(stage => footlights(town.structures[Int(stage)].plot))
  people = List.filled_by(crowd_size, k => {
    (stage, (x, y)) = (Stage.all[k % Stage.all.size], rng.float32_pair())
    Person {
      place: fronts[Int(stage)] + spot(vec2(x, y), Stage.all.size),
      quirk: vec2(x, y),
      stage,
    }
  })

  // People walk round anything that has canvas, and through everything else.
  solid = town.structures.filter(built => built.parts.any(part => part.kind == :canvas))
  plots = solid.map(built => built.plot) + town.land.obstacles()
  blocked = Set.of(plots.flat_map(plot => plot.cells()))
  to_stages = fronts.map(front => footpath(cell_at(front + vec2(0.0, 3.0)), blocked))
  Crowd { people, to_stages, to_gate: footpath(gate, blocked), pond: town.land.pond, fronts, rng }
}

fn footpath(goal: Cell, blocked: Set<Cell>) -> Footpath {
  var next = Map.of([goal], cell => (cell, cell)), reached: List<Cell> = [goal]

  // The second spread goes over what's blocked, for anyone who has been jostled on to it.
  for may_trespass in [false, true] {
    var k = 0
    while k < reached.size {
      for cell in reached[k].neighbors() {
        if not cell.is_in_meadow() or next.has(cell) { continue }
        if blocked.has(cell) and not may_trespass { continue }
        next[cell] = reached[k]
        reached.push(cell)
      }

      k += 1
    }
  }

  next
}

// Where someone stands, from the footlights. The crowd spreads as it gathers at fewer stages, and
// it parts for the road up the aisle.
fn spot(quirk: Vec2, open_count: Size) -> Vec2 {
  reach = 6.4 - F32(open_count) * 0.55
  place = direction(pi * (0.05 + quirk.x * 0.9)) * (quirk.y.pow(0.6) * reach)
  aisle = shading.smoothstep(1.6, 2.4, place.y) * 0.65
  place + vec2(aisle.copysign(place.x), 0.5)
}

pub fn Crowd.step(edit self, open: [Stage], drivers: [Driver]) {
  if open.size != @open_count { @move_on(open) }

  // There's always someone on the way to hear what's on elsewhere.
  if @rng.chance(0.05) and not @people.is_empty() {
    edit restless = @people[@rng.below(@people.size)]
    if restless.is_dancing {
      (restless.stage, restless.is_dancing) = (@rng.choice(open), false)
    }
  }

  wagons = Traffic(drivers, @pond)
  for k in 0..@people.size {
    if @people[k].is_dancing and wagons.is_clear(@people[k].place) { continue }
    @people[k] = @walked(@people[k], wagons)
  }

  @people.retain(person => person.place.y < F32(gate.y) + 2.5)
}

// When a stage closes, a quarter of its audience goes home, and everyone else finds a new place.
fn Crowd.move_on(edit self, open: [Stage]) {
  @open_count = open.size
  for edit person in @people {
    person.is_dancing = false
    if person.stage is some(stage) and not open.has(stage) {
      person.stage = if @rng.chance(0.25) { none } else { @rng.choice(open) }
    }
  }
}

// A dancer who has to step aside stops dancing, and so walks back afterward.
fn Crowd.walked(self, person: Person, wagons: Traffic) -> Person {
  stride = cells_per_second * tick * (0.65 + shading.fract(person.quirk.x * 57.0) * 0.7)
  toward = @goal_of(person) - person.place
  if toward.length() <= stride and wagons.is_clear(person.place) {
    return Person { ..person, is_dancing: person.stage is not none }
  }

  place = wagons.step(person.place, person.place + toward.normalize_or_zero() * stride)
  Person { ..person, place, is_dancing: false }
}

fn Crowd.goal_of(self, person: Person) -> Vec2 {
  stage = person.stage else {
    if person.place.y > F32(gate.y) { return person.place + vec2(0.0, 1.0) }
    return next_step(@to_gate, person)
  }

  front = @fronts[Int(stage)]
  if (person.place - front).length() < arena_radius {
    return front + spot(person.quirk, @open_count)
  }

  next_step(@to_stages[Int(stage)], person)
}

// Each person keeps to their own side of the path, so that they don't walk in single file.
fn next_step(path: Footpath, person: Person) -> Vec2 {
  middle_of(path.get(cell_at(person.place)) else gate) + (person.quirk - 0.5) * 0.8
}

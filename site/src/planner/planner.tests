// What the planner's tests share. The tests are beside this file, in one for each feature.
import /site/src/rules/roads { Roads }
import /site/src/testing/sites { at, lay_through, lot_at }

// ## Sites

// The lots along the `avenue`.
pub const stage = 0
pub const near_tent = 1
pub const far_tent = 2
pub const stranded_tent = 3

// A road of 30 panels runs north from the gate, past a stage and two tents.
pub fn avenue() -> Clearance {
  var roads = Roads([])
  lay_through(edit roads, [gate, at(0, 30)])
  lots = [
    lot_at(at(1, 10), [400, 50], is_open: true),
    lot_at(at(-1, 5), [400, 50]),
    lot_at(at(1, 30), [400, 50]),
    lot_at(at(9, 8), [400, 50]),
  ]
  Clearance(lots, roads, 8)
}

// An open stage keeps all 40 panels of this avenue. One spare panel leads off it, near the gate.
pub fn long_avenue(wagons: Size) -> Clearance {
  var roads = Roads([])
  lay_through(edit roads, [gate, at(0, 40)])
  lay_through(edit roads, [at(0, 2), at(1, 2)])
  Clearance([lot_at(at(0, 41), [400, 50], is_open: true)], roads, wagons)
}

// Three panels of the road north from the gate, and the `seven` that go round them.
pub const straight = [at(0, 3), at(0, 4), at(0, 5)]
pub const seven = [at(1, 2), at(2, 2), at(2, 3), at(2, 4), at(2, 5), at(2, 6), at(1, 6)]

// The straight road has two ruts, and the first full wagon will make the third. The way round has
// seven panels, and the tent is beyond them both.
pub fn nearly_rutted(has_way_round: Bool) -> Clearance {
  var roads = Roads([])
  lay_through(edit roads, [gate, at(0, 12)])
  if has_way_round {
    lay_through(edit roads, [at(0, 2), at(2, 2), at(2, 6), at(1, 6)])
  }

  for k, cell in straight {
    roads.wear_down(cell, if k == 2 { 19_900 } else { 20_000 })
  }

  tent = lot_at(at(0, 13), [4000])
  Clearance([tent], roads, 8)
}

// The three straight panels and the seven are all new, so neither way is lifted for a while. Two
// wagons have gone by, and are loading at a tent far beyond them.
pub fn ring_in_use(ruts: Int) -> (Clearance, Planner) {
  var roads = Roads([])
  lay_through(edit roads, [gate, at(0, 20)])
  lay_through(edit roads, [at(0, 2), at(2, 2), at(2, 6), at(1, 6)])
  for k, cell in straight {
    roads.wear_down(cell, if k < ruts { 20_000 } else { 5000 })
  }

  (tent, ring) = (lot_at(at(0, 21), [4000]), straight[..] + seven[..])
  var site = Clearance([tent], roads, 2), planner = Planner(site)
  set_laid_at(edit planner, ring, 0.0)
  while planner.time() < 12.0 or not site.wagons.all(wagon => wagon.at.y < gate.y - 12) {
    set_laid_at(edit planner, ring, planner.time())
    planner.step(edit site)
  }

  set_laid_at(edit planner, ring, -trial_seconds)
  planner.replan_and_redirect(site)
  (site, planner)
}

// ## Running the planner, and setting it up by hand

pub fn run(edit planner: Planner, edit site: Clearance, seconds: Int) {
  for _ in 0..seconds * 60 { planner.step(edit site) }
}

pub fn put_wagon(edit planner: Planner, edit site: Clearance, wagon: Size, place: Cell) {
  for cell in site.roads.way_out(place).reversed()[1..] { expect site.drive(wagon, cell) }
  site.arrive(wagon)
  planner.drivers[wagon].down_track = 0.0
}

pub fn driver_of(edit planner: Planner, wagon: Size) -> edit Driver { planner.drivers[wagon] }

// This decides which panels count as new.
pub fn set_laid_at(edit planner: Planner, panels: [Cell], time: F32) {
  for cell in panels { planner.laid_at[cell] = time }
}

// ## Generated inputs

pub type East = Int where -6 <= it <= 6
pub type North = Int where 1 <= it <= 36
pub type Pause = Int where 0 <= it <= 20
pub type Stroke { from: (East, North), to: (East, North), seconds_after: Pause }
pub type Strokes = List<Stroke> where it.size <= 6

pub type Across = Int where 0 <= it <= 3
pub type Along = Int where 2 <= it <= 9
pub type Loads = Int where 0 <= it <= 6
pub type WeakCells = List<(Across, Along, Loads)> where it.size <= 30

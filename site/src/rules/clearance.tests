import ./cells { Plot }
import /site/src/testing/sites { at, joined_cells, lay_through, lot_at }

const stage = 0
const tent = 1
const pond = Plot { left: gate.x - 3, top: gate.y - 2, right: gate.x, bottom: gate.y - 1 }
const oak = Plot { left: gate.x + 1, top: gate.y - 3, right: gate.x + 2, bottom: gate.y - 2 }

// Four panels run north from the gate. The stage is in reach of the first three, and the tent is in
// reach of the last alone. The pond is west of the second panel, and an oak is east of the third.
// Each lot has 30 chairs on 250 floor panels.
fn small_festival() -> Clearance {
  var roads = Roads([pond, oak])
  lay_through(edit roads, [gate, at(0, 4)])
  Clearance([lot_at(at(2, 1), [250, 30], is_open: true), lot_at(at(0, 6), [250, 30])], roads, 2)
}

fn drive_to(edit site: Clearance, wagon: Size, north: Int) {
  while site.wagons[wagon].at != at(0, north) {
    here = site.wagons[wagon].at
    expect site.drive(wagon, Cell { ..here, y: here.y + (at(0, north).y - here.y).clamp(-1, 1) })
    site.arrive(wagon)
  }
}

fn cart_away(edit site: Clearance, lot: Size, north: Int) {
  while site.lots[lot].next_free() is some(load) {
    drive_to(edit site, 0, north)
    expect site.load(0, lot, load, 999) > 0
    drive_to(edit site, 0, 0)
    site.unload(0)
  }
}

test "a piece is counted out only at the gate, and a floor waits for its chairs" {
  var site = small_festival()
  drive_to(edit site, 0, 3)
  expect site.load(0, tent, 1, 999) == 0

  drive_to(edit site, 0, 4)
  expect site.load(0, tent, 0, 999) == 0
  expect site.load(0, tent, 1, 999) == 30 and site.load(0, tent, 0, 999) == 170
  site.unload(0)
  expect (site.standing(), site.aboard(), site.counted_out) == (360, 200, 0)

  drive_to(edit site, 0, 0)
  site.unload(0)
  expect (site.standing(), site.aboard(), site.counted_out) == (360, 0, 200)
}

test "a panel stays down for the road beyond it, for a load and for a wagon" {
  var site = small_festival()
  drive_to(edit site, 1, 3)
  expect site.dependent_on(at(0, 2)) == :road_beyond and not site.lift(1, at(0, 2))
  expect site.dependent_on(at(0, 4)) == :lot(tent) and not site.lift(1, at(0, 4))

  cart_away(edit site, tent, 4)
  drive_to(edit site, 0, 4)
  expect site.drive(0, at(0, 3))
  expect site.dependent_on(at(0, 4)) == :wagon and not site.lift(1, at(0, 4))

  site.arrive(0)
  expect site.lift(1, at(0, 4)) and not site.drive(0, at(0, 4))
}

test "the last panel stays until the last stage has closed and gone" {
  var site = small_festival()
  cart_away(edit site, tent, 4)
  for north in reverse 2..=4 {
    drive_to(edit site, 1, north - 1)
    expect site.lift(1, at(0, north))
  }

  drive_to(edit site, 1, 0)
  expect site.dependent_on(at(0, 1)) == :lot(stage) and not site.lift(1, at(0, 1))

  site.close_stage(stage)
  expect not site.lift(1, at(0, 1))
  cart_away(edit site, stage, 1)
  expect site.lift(1, at(0, 1)) and not site.is_finished()

  site.unload(1)
  expect site.is_finished() and site.counted_out == 560
}

test "a panel has to be fetched, and can't be laid under a lot or outside the hedge" {
  var site = small_festival()
  drive_to(edit site, 1, 1)
  site.fetch_panels(1, 5)
  expect not site.lay(1, at(1, 1))

  site.fetch_panels(0, 99)
  expect site.wagons[0].panels == 24 and not site.lay(0, at(1, 0))
  drive_to(edit site, 0, 1)
  expect site.lay(0, at(1, 1)) and site.drive(0, at(1, 1)) and not site.lay(0, at(2, 1))
}

test "a panel is refused on the pond and under an oak, and the wagon keeps it" {
  (north, refused, allowed) = each((2, at(-1, 2), at(1, 2)), (3, at(1, 3), at(-1, 3)))
  var site = small_festival()
  site.fetch_panels(0, 5)
  drive_to(edit site, 0, north)
  before = copy (site.roads, site.wagons, site.lots, site.panels_in_yard)
  expect not site.lay(0, refused)
  expect (site.roads, site.wagons, site.lots, site.panels_in_yard) == before
  expect site.lay(0, allowed)
}

fn wear_up_the_road(site: Clearance) -> List<Size> {
  List.filled_by(5, north => site.roads.wear.at(at(0, north)))
}

test "pieces wear each cell that they're driven on to, and the wear outlasts the panels" {
  var roads = Roads([])
  lay_through(edit roads, [gate, at(0, 4)])
  var site = Clearance([lot_at(at(0, 6), [150])], roads, 2)
  cart_away(edit site, 0, 4)
  expect wear_up_the_road(site) == [0, 150, 150, 150, 0]

  for north in reverse 1..=4 {
    drive_to(edit site, 1, north - 1)
    expect site.lift(1, at(0, north))
  }

  expect site.roads.panels.size == 0 and wear_up_the_road(site) == [0, 150, 150, 150, 0]

  for north in 1..=4 {
    expect site.lay(1, at(0, north))
    drive_to(edit site, 1, north)
  }

  expect wear_up_the_road(site) == [0, 150, 150, 150, 0]
}

type Which = Int where 0 <= it <= 1
type Side = Int where 0 <= it <= 3

type Order =
  | drive(Side)
  | lay(Side)
  | lift(Side)
  | load(Which, Which)
  | unload
  | fetch
  | close
  | mark(Side)

test "no run of orders cuts anything off" (orders: List<(Which, Order)>) {
  var site = small_festival()
  site.fetch_panels(0, 9)
  drive_to(edit site, 0, 3)
  drive_to(edit site, 1, 4)
  for (wagon, order) in orders {
    beside = site.wagons[wagon].at.neighbors()
    match order {
      :drive(side) => if site.drive(wagon, beside[side]) { site.arrive(wagon) }
      :lay(side) => _ = site.lay(wagon, beside[side])
      :lift(side) => _ = site.lift(wagon, beside[side])
      :load(lot, load) => _ = site.load(wagon, lot, load, 999)
      :unload => site.unload(wagon)
      :fetch => site.fetch_panels(wagon, 3)
      :close => site.close_stage(stage)
      :mark(side) => site.toggle_mark(beside[side])
    }

    joined = joined_cells(site.roads)
    expect joined.size == site.roads.panels.size + 1
    expect not joined.any(cell => pond.covers(cell) or oak.covers(cell))
    expect site.wagons.all(each => joined.has(each.at))
    expect site.lots.all(lot => not lot.remains() or joined.any(cell => lot.reaches(cell)))
    expect site.standing() + site.aboard() + site.counted_out == 560
  }
}

import /site/src/geometry { middle_of, plot_at }
import /site/src/rules/roads { Roads }
import /site/src/testing/sites { at, lay_through, line, lot_at }

const stage = 0
const near_tent = 1
const far_tent = 2
const stranded_tent = 3

// A road of 30 panels runs north from the gate, past a stage and two tents.
fn avenue() -> Clearance {
  var roads = Roads([])
  lay_through(edit roads, [gate, at(0, 30)])
  lots = [
    lot_at(at(1, 10), [400, 50], is_open: true),
    lot_at(at(-1, 5), [400, 50]),
    lot_at(at(1, 30), [400, 50]),
    lot_at(at(9, 8), [400, 50]),
  ]
  Clearance(lots, roads, 8)
}

fn run(edit planner: Planner, edit site: Clearance, seconds: Int) {
  for _ in 0..seconds * 60 { planner.step(edit site) }
}

test "wagons fetch all that's free and has a road, starting with the farthest" {
  var site = avenue(), planner = Planner(site)
  run(edit planner, edit site, 1)
  expect planner.drivers[0].job == :fetch(far_tent) and planner.drivers[1].job == :fetch(near_tent)

  run(edit planner, edit site, 60)
  expect site.lots.map(lot => lot.standing()) == [450, 0, 0, 450] and site.counted_out == 900
  expect planner.drivers.all(driver => driver.is_in_barn())
}

test "the road is lifted back to the open stage, and the rest follows when that closes" {
  var site = avenue(), planner = Planner(site)
  while site.lots[far_tent].remains() {
    expect site.roads.panels.size == 30
    planner.step(edit site)
  }

  run(edit planner, edit site, 60)
  expect site.roads.panels.size == 10 and site.spare_panels == 350

  site.close_stage(stage)
  run(edit planner, edit site, 60)
  expect site.roads.panels.size == 0 and site.spare_panels == 360 and site.counted_out == 1350
}

test "a wagon is drawn where the rules say it is, and never jumps" {
  var site = avenue(), planner = Planner(site)
  for _ in 0..40 * 60 {
    before = planner.drivers.map(driver => driver.place)
    planner.step(edit site)
    for wagon, driver in planner.drivers {
      expect (driver.place - before[wagon]).length() < 0.15
      expect driver.down_track > 0.0
        or (driver.place - middle_of(site.wagons[wagon].at)).length() < 1.5
    }
  }
}

test "a pegged road is laid, its tent is fetched, and it's lifted again" {
  var site = avenue(), planner = Planner(site)
  planner.peg_out(line([at(1, 8), at(7, 8)]), site)
  run(edit planner, edit site, 12)
  expect site.roads.has(at(7, 8)) and planner.pegs.cells.size == 0 and planner.panels_laid == 7

  run(edit planner, edit site, 60)
  expect not site.lots[stranded_tent].remains() and not site.roads.has(at(1, 8))
}

test "a road that takes several wagons isn't lifted while it's being laid" {
  var site = avenue(), planner = Planner(site)
  planner.peg_out(line([at(1, 20), at(35, 20)]), site)
  while planner.pegs.cells.size > 0 and planner.time() < 90.0 { planner.step(edit site) }
  expect line([at(1, 20), at(35, 20)]).all(cell => site.roads.has(cell))
    and planner.panels_laid == 35
}

test "a wagon brings its panels back if the pegs are pulled up" {
  var site = avenue(), planner = Planner(site)
  planner.peg_out(line([at(1, 8), at(7, 8)]), site)
  run(edit planner, edit site, 1)
  planner.pull_up_pegs()
  run(edit planner, edit site, 90)
  expect planner.panels_laid == 0 and site.spare_panels == 350
}

test "a lot that's hurried gets the first wagon, though it's nearer" {
  var site = avenue(), planner = Planner(site)
  planner.hurried = near_tent
  run(edit planner, edit site, 1)
  expect planner.drivers[0].job == :fetch(near_tent)
}

// Each short cut turns the signposts at the top of the ring. One wagon is sent to lift a panel
// there from the west, and another to lift the one beside it from the east.
test "two wagons that each come to lift the panel under the other don't wait for ever" {
  var roads = Roads([])
  lay_through(edit roads, [gate, at(0, 1), at(-1, 1), at(-1, 2), at(-3, 2), at(-3, 4), at(-1, 4)])
  lay_through(edit roads, [at(-1, 4), at(-1, 15), at(1, 15)])
  lay_through(edit roads, [at(0, 1), at(2, 1), at(2, 2), at(4, 2), at(4, 4), at(2, 4), at(2, 15)])

  var site = Clearance([], roads, 12), planner = Planner(site)
  run(edit planner, edit site, 2)
  planner.peg_out([at(2, 3)], site)
  for _ in 0..210 { planner.step(edit site) }
  planner.peg_out([at(-1, 3)], site)
  run(edit planner, edit site, 150)
  expect site.is_finished()
}

const straight = [at(0, 3), at(0, 4), at(0, 5)]

// The straight road has two ruts, and the first full wagon will make the third. The way round has
// seven panels, and the tent is beyond them both.
fn nearly_rutted(has_way_round: Bool) -> Clearance {
  var roads = Roads([])
  lay_through(edit roads, [gate, at(0, 12)])
  if has_way_round {
    lay_through(edit roads, [at(0, 2), at(2, 2), at(2, 6), at(1, 6)])
  }

  for k, cell in straight {
    roads.wear_down(cell, if k == 2 { 19_900 } else { 20_000 })
  }

  tent = lot_at(at(0, 13), [4000])
  Clearance([tent], roads, 8)
}

test "when the third panel ruts, its wagon gets home, the rest go round, and the three are lifted" {
  var site = nearly_rutted(true), planner = Planner(site)

  // A way round that nothing takes is spare, so this one has to be new to last until it's needed.
  for cell in site.roads.panels.keys() { planner.laid_at[cell] = 0.0 }
  while not site.roads.wear.is_rutted(at(0, 5)) { planner.step(edit site) }
  expect site.wagons.any(wagon => wagon.at == at(0, 5) and wagon.pieces == 200)
  expect site.roads.way_out(at(0, 12)).has(at(2, 4))

  while planner.time() < 13.0 { planner.step(edit site) }
  expect planner.survey.spare == Set.of(straight) and site.counted_out > 0

  run(edit planner, edit site, 20)
  expect site.lots[0].remains() and not straight.any(cell => site.roads.has(cell))

  run(edit planner, edit site, 90)
  expect site.is_finished() and site.roads.wear.at(at(2, 4)) == 3800
}

test "with no way round, rutted panels are kept and used, and are no slower" {
  var site = nearly_rutted(false), planner = Planner(site), roads = Roads([])
  lay_through(edit roads, [gate, at(0, 12)])
  var sound = Clearance(site.lots, roads, 8), other = Planner(sound)
  while site.lots[0].remains() {
    expect straight.all(cell => site.roads.has(cell)) and site.wagons == sound.wagons
    planner.step(edit site)
    other.step(edit sound)
  }

  run(edit planner, edit site, 60)
  expect site.is_finished() and site.roads.wear.at(at(0, 4)) == 24_000
}

test "a way round that nothing takes is lifted" {
  var site = nearly_rutted(true), planner = Planner(site)
  expect planner.survey.spare.size == 7 and planner.survey.spare.has(at(2, 4))
  run(edit planner, edit site, 30)
  expect site.lots[0].remains() and site.roads.panels.size == 12 and site.roads.has(at(0, 4))
}

const seven = [at(1, 2), at(2, 2), at(2, 3), at(2, 4), at(2, 5), at(2, 6), at(1, 6)]

// The three straight panels and the seven are all new, so neither way is lifted for a while. Two
// wagons have gone by, and are loading at a tent far beyond them.
fn ring_in_use(ruts: Int) -> (Clearance, Planner) {
  var roads = Roads([])
  lay_through(edit roads, [gate, at(0, 20)])
  lay_through(edit roads, [at(0, 2), at(2, 2), at(2, 6), at(1, 6)])
  for k, cell in straight {
    roads.wear_down(cell, if k < ruts { 20_000 } else { 5000 })
  }

  tent = lot_at(at(0, 21), [4000])

  var site = Clearance([tent], roads, 2), planner = Planner(site)
  for cell in straight[..] + seven[..] { planner.laid_at[cell] = 0.0 }
  while planner.time() < 12.0 or not site.wagons.all(wagon => wagon.at.y < gate.y - 12) {
    for cell in straight[..] + seven[..] { planner.laid_at[cell] = planner.time() }
    planner.step(edit site)
  }

  for cell in straight[..] + seven[..] { planner.laid_at[cell] = -trial_seconds }
  planner.look_round(site)
  (site, planner)
}

fn wear_on(cells: [Cell], site: Clearance) -> List<Size> {
  cells.map(cell => site.roads.wear.at(cell))
}

// Runs for a minute, in which loads have to go by one way and not the other. That one is lifted.
fn expect_traffic(edit planner: Planner, edit site: Clearance, taken: [Cell], left: [Cell]) {
  (on_taken, on_left) = (wear_on(taken, site), wear_on(left, site))
  expect planner.survey.spare == Set.of(left)
  run(edit planner, edit site, 60)
  expect wear_on(left, site) == on_left and site.roads.wear.at(taken[1]) >= on_taken[1] + 400
  expect taken.all(cell => site.roads.has(cell)) and not left.any(cell => site.roads.has(cell))
  expect site.lots[0].remains() and site.roads.marked.is_empty()
}

test "a marked panel's stretch is lifted with no more wear, and is used again when it's redrawn" {
  var (site, planner) = ring_in_use(0)
  expect planner.survey.spare == Set.of(seven)
  planner.toggle_mark(edit site, straight[1])
  expect site.roads.marked == Set.of([straight[1]])
  expect_traffic(edit planner, edit site, seven, straight)

  planner.peg_out(straight, site)
  while planner.pegs.cells.size > 0 { planner.step(edit site) }
  expect site.roads.marked.is_empty() and site.roads.way_out(at(0, 20)).has(straight[1])
  run(edit planner, edit site, 30)
  expect site.roads.wear.at(straight[1]) > 5000 and not seven.any(cell => site.roads.has(cell))
}

test "a mark that comes and goes while paused changes nothing" {
  var (site, planner) = ring_in_use(0)
  var (unclicked, other) = ring_in_use(0)
  planner.toggle_mark(edit site, straight[1])
  expect planner.survey.spare == Set.of(straight)

  planner.toggle_mark(edit site, straight[1])
  expect (site.roads, planner.survey) == (unclicked.roads, other.survey)

  planner.step(edit site)
  other.step(edit unclicked)
  expect (site.roads, planner) == (unclicked.roads, other)
  expect_traffic(edit planner, edit site, straight, seven)
}

test "a mark on the way round sends the traffic back over the ruts" {
  var (site, planner) = ring_in_use(3)
  expect planner.survey.spare == Set.of(straight)
  planner.toggle_mark(edit site, each(seven))
  expect_traffic(edit planner, edit site, straight, seven)
}

test "when a mark is taken off and it's a tie again, the traffic still goes round" {
  var (site, planner) = ring_in_use(2)
  expect planner.survey.spare == Set.of(seven)
  planner.toggle_mark(edit site, straight[2])
  expect planner.survey.spare == Set.of(straight)

  run(edit planner, edit site, 1)
  planner.toggle_mark(edit site, straight[2])
  expect site.roads.marked.is_empty()
  expect_traffic(edit planner, edit site, seven, straight)
}

test "marks that have no way round change nothing, and go when their panels are lifted" {
  var site = avenue(), planner = Planner(site), unmarked = avenue(), other = Planner(unmarked)
  for north in [1, 2, 12, 27] { planner.toggle_mark(edit site, at(0, north)) }
  while site.lots[far_tent].remains() {
    planner.step(edit site)
    other.step(edit unmarked)
    expect site.wagons == unmarked.wagons
  }

  run(edit planner, edit site, 60)
  expect site.roads.panels.size == 10 and site.roads.marked == Set.of([at(0, 1), at(0, 2)])
}

test "a marked panel waits for its way round, and the traffic moves over as that's laid" {
  var site = nearly_rutted(false), planner = Planner(site)
  planner.toggle_mark(edit site, straight[1])
  run(edit planner, edit site, 20)
  expect site.roads.marked.has(straight[1]) and site.counted_out > 0

  planner.peg_out(seven, site)
  while planner.pegs.cells.size > 0 { planner.step(edit site) }
  expect not site.roads.way_out(at(0, 12)).has(straight[1])
  run(edit planner, edit site, 15)
  expect not site.roads.has(straight[1]) and site.lots[0].remains()
}

test "wagons that were sent to a marked panel, or beyond it, stop short of it" {
  (marked, dock) = each((at(0, 30), at(0, 29)), (at(0, 29), at(0, 28)))
  var site = avenue(), planner = Planner(site)
  run(edit planner, edit site, 4)
  expect planner.drivers.count(driver => driver.destination == at(0, 30)) == 2

  planner.toggle_mark(edit site, marked)
  expect planner.survey.docks[far_tent] == dock and planner.survey.spare.has(marked)
  while site.roads.has(marked) and planner.time() < 30.0 {
    planner.step(edit site)
    for k, driver in planner.drivers {
      expect driver.job is not :fetch(_) or site.wagons[k].at != marked
    }
  }

  expect not site.roads.has(marked) and site.lots[far_tent].remains()
  run(edit planner, edit site, 60)
  expect not site.lots[far_tent].remains() and site.roads.wear.at(marked) == 0
}

test "a wagon that's loading on a panel when it's marked goes home full" {
  var site = avenue(), planner = Planner(site)
  while site.wagons[0].pieces == 0 { planner.step(edit site) }
  planner.toggle_mark(edit site, at(0, 30))
  while site.wagons[0].at == at(0, 30) { planner.step(edit site) }
  expect site.wagons[0].pieces == 200 and planner.drivers[0].job == :go_home
}

test "an open stage gives up its marked panels, but not the last that's in reach" {
  var site = avenue(), planner = Planner(site)
  for north in [9, 8] {
    planner.toggle_mark(edit site, at(0, north))
    run(edit planner, edit site, 90)
    expect site.roads.panels.size == 8 and site.lots[stage].is_open
  }
}

test "a wagon that was sent to lay or lift from a marked panel works from the other side" {
  (job, place) = each((Job.lay(at(1, 4)), at(2, 4)), (Job.lift(at(0, 5)), at(0, 6)))
  var site = nearly_rutted(true), planner = Planner(site)
  if job is :lay(peg) { planner.peg_out([peg], site) }
  planner.drivers[0].assign(job, straight[1])
  planner.toggle_mark(edit site, straight[1])
  expect planner.survey.spare.has(straight[1])

  planner.step(edit site)
  expect planner.drivers[0].destination == place and planner.survey.spare.has(straight[1])
}

test "a new panel that's marked is spare at once, unless its road is still being laid" {
  var site = avenue(), planner = Planner(site)
  planner.peg_out(line([at(1, 20), at(7, 20)]), site)
  while not site.roads.has(at(3, 20)) { planner.step(edit site) }
  planner.toggle_mark(edit site, at(3, 20))
  while planner.pegs.cells.size > 0 {
    expect not planner.survey.spare.has(at(3, 20))
    planner.step(edit site)
  }

  expect line([at(1, 20), at(7, 20)]).all(cell => site.roads.has(cell))
  for is_marked in [true, false] {
    planner.toggle_mark(edit site, at(7, 20))
    expect planner.survey.spare.has(at(7, 20)) == is_marked
  }
}

// Ten spare spurs lead off the avenue, and the farthest would be the last to get a wagon. The
// avenue itself is needed, so a mark on it hurries none of them.
test "a marked panel's spur gets the next wagon, even if six are lifting already" {
  (seconds, lifting) = each((0, 0), (4, 6))
  var roads = Roads([])
  lay_through(edit roads, [gate, at(0, 40)])
  for k in 1..=10 {
    lay_through(edit roads, [at(0, 18 + k * 2), at(5, 18 + k * 2)])
  }

  var site = Clearance([lot_at(at(0, 41), [400, 50], is_open: true)], roads, 12)
  var planner = Planner(site)
  planner.toggle_mark(edit site, at(0, 1))
  run(edit planner, edit site, seconds)
  expect planner.trips == lifting

  marked = at(each(5, 2), 38)
  planner.toggle_mark(edit site, marked)
  for _ in 0..30 { planner.step(edit site) }
  expect planner.drivers[lifting].job == :lift(at(5, 38))

  // The drive takes 14 seconds, with a wait behind the wagons that were sent first.
  run(edit planner, edit site, 16)
  expect not site.roads.has(marked)
}

type Column = Int where 0 <= it <= 2
type Row = Int where 1 <= it <= 2
type Side = Int where 0 <= it <= 3
type Errand = lift(Side) | lay(Side) | go_home
type Errands = List<(Column, Row, Errand)> where it.size <= 16

// The roads can change in any way while a wagon is driving, so a job may make no sense on arrival.
test "wherever the wagons stand, and whatever they came for, the road is lifted" (
  errands: Errands,
) {
  var roads = Roads([])
  lay_through(edit roads, [gate, at(0, 1), at(2, 1)])
  for east in 0..=2 { roads.lay(at(east, 2), at(east, 1)) }

  var site = Clearance([], roads, errands.size + 1), planner = Planner(site)
  for wagon, (east, north, errand) in errands {
    place = at(east, north)
    for cell in site.roads.way_out(place).reversed()[1..] { expect site.drive(wagon, cell) }
    site.arrive(wagon)
    (job, destination) = match errand {
      :lift(side) => (Job.lift(place.neighbors()[side]), place)
      :lay(side) => (Job.lay(place.neighbors()[side]), place)
      :go_home => (Job.go_home, gate)
    }

    planner.drivers[wagon] = Driver { job, destination, down_track: 0.0 }
  }

  run(edit planner, edit site, 30)
  expect site.is_finished() and planner.drivers.all(driver => driver.is_in_barn())
}

type East = Int where -6 <= it <= 6
type North = Int where 1 <= it <= 36
type Pause = Int where 0 <= it <= 20
type Stroke { from: (East, North), to: (East, North), seconds_after: Pause }
type Strokes = List<Stroke> where it.size <= 6

test "no part of a drawn road is lifted until all of it has been laid" (strokes: Strokes) {
  var site = avenue(), planner = Planner(site), unfinished = List<List<Cell>>()
  for stroke in strokes {
    var sketch = List<Cell>()
    for (east, north) in [stroke.from, stroke.to] {
      pegs.extend(edit sketch, at(east, north), site)
    }

    planner.peg_out(sketch, site)
    unfinished.push(sketch)
    for _ in 0..=stroke.seconds_after * 60 {
      unfinished.retain(road => road.any(cell => planner.pegs.cells.has(cell)))
      planner.step(edit site)
      for road in unfinished {
        expect road.all(cell => site.roads.has(cell) or planner.pegs.cells.has(cell))
      }
    }
  }
}

type Across = Int where 0 <= it <= 3
type Along = Int where 2 <= it <= 9
type Loads = Int where 0 <= it <= 6
type WeakCells = List<(Across, Along, Loads)> where it.size <= 30

// Each weak cell ruts after a few loads, so the traffic is turned again and again under the wagons.
test "however ruts and ways round turn the traffic, no wagon is left stuck" (
  weak: WeakCells,
  strokes: Strokes,
) {
  var roads = Roads([])
  lay_through(edit roads, [gate, at(0, 12)])
  for (east, north, loads) in weak { roads.wear_down(at(east, north), 20_000 - loads * 200) }
  tents = [at(0, 13), at(-2, 6)].map(cell => lot_at(cell, [3000]))

  var site = Clearance(tents, roads, 12), planner = Planner(site)
  planner.peg_out(plot_at(gate.x + 1, gate.y - 9, 3, 8).cells(), site)
  for stroke in strokes {
    run(edit planner, edit site, stroke.seconds_after / 2)
    var sketch = List<Cell>()
    for (east, north) in [stroke.from, stroke.to] {
      pegs.extend(edit sketch, at(east / 2, north / 4 + 1), site)
    }

    planner.peg_out(sketch, site)
  }

  run(edit planner, edit site, 150)
  expect site.is_finished() and planner.drivers.all(driver => driver.is_in_barn())
}

type Clicks = List<(Across, Along, Pause)> where it.size <= 40

// Some clicks are a moment apart, so the traffic is turned back and forth under the wagons.
test "however panels are marked and unmarked, no wagon is stuck and no drawn road is broken" (
  weak: WeakCells,
  clicks: Clicks,
) {
  block = plot_at(gate.x + 1, gate.y - 9, 3, 8).cells()
  var roads = Roads([])
  lay_through(edit roads, [gate, at(0, 12)])
  for (east, north, loads) in weak { roads.wear_down(at(east, north), 20_000 - loads * 200) }
  tents = [at(0, 13), at(-2, 6), at(5, 4)].map(cell => lot_at(cell, [2000]))

  var site = Clearance(tents, roads, 12), planner = Planner(site)
  planner.peg_out(block, site)
  for (east, north, pause) in clicks {
    for _ in 0..pause * pause / 2 { planner.step(edit site) }
    planner.toggle_mark(edit site, at(east, north))
    expect planner.pegs.cells.is_empty()
      or block.all(cell => site.roads.has(cell) or planner.pegs.cells.has(cell))
  }

  run(edit planner, edit site, 150)
  expect site.is_finished() and planner.drivers.all(driver => driver.is_in_barn())
}

// An open stage keeps all 40 panels of this avenue. One spare panel leads off it, near the gate.
fn long_avenue(wagons: Size) -> Clearance {
  var roads = Roads([])
  lay_through(edit roads, [gate, at(0, 40)])
  lay_through(edit roads, [at(0, 2), at(1, 2)])
  Clearance([lot_at(at(0, 41), [400, 50], is_open: true)], roads, wagons)
}

fn put_wagon(edit planner: Planner, edit site: Clearance, wagon: Size, place: Cell) {
  for cell in site.roads.way_out(place).reversed()[1..] { expect site.drive(wagon, cell) }
  site.arrive(wagon)
  planner.drivers[wagon].down_track = 0.0
}

// From the barn, it's eight cells to where the work is done.
test "a wagon from the barn takes over a peg or a marked panel, but only from one that's farther" {
  (north, is_taken_over) = each((10, false), (11, true), (40, true))
  job = each(Job.lay(at(-1, 2)), Job.lift(at(1, 2)))
  var site = long_avenue(2), planner = Planner(site)
  site.fetch_panels(0, 1)
  put_wagon(edit planner, edit site, 0, at(0, north))
  planner.laid_at[at(1, 2)] = 0.0
  if job is :lay(peg) { planner.peg_out([peg], site) } else { site.toggle_mark(at(1, 2)) }
  planner.drivers[0].assign(job, at(0, 2))
  planner.drivers[0].wait(1.0)
  for _ in 0..30 { planner.step(edit site) }
  expect planner.drivers.map(driver => driver.job)
    == (if is_taken_over { [:go_home, job] } else { [job, :rest] })
}

test "with no panels in the yard, a far-off wagon that has some keeps its peg" {
  var site = long_avenue(15), planner = Planner(site)
  for wagon in 0..14 { site.fetch_panels(wagon, 24) }
  put_wagon(edit planner, edit site, 0, at(0, 40))
  planner.peg_out([at(-1, 2)], site)
  planner.drivers[0].assign(:lay(at(-1, 2)), at(0, 2))
  run(edit planner, edit site, 2)
  expect site.spare_panels == 0 and planner.drivers[0].job == :lay(at(-1, 2))
}

test "a road by the gate gets a wagon and its panels, though fifteen others are being laid" {
  var site = long_avenue(20), planner = Planner(site)
  for k in 0..15 {
    (west, north) = if k < 8 { (1, 26 + k * 2) } else { (-4, 10 + k * 2) }
    planner.peg_out(line([at(west, north), at(west + 3, north)]), site)
  }

  run(edit planner, edit site, 8)
  expect planner.drivers.count(driver => driver.job is :lay(_)) == 15

  planner.peg_out(line([at(-4, 2), at(-1, 2)]), site)
  run(edit planner, edit site, 5)
  expect line([at(-4, 2), at(-1, 2)]).all(cell => site.roads.has(cell))
}

test "a wagon that drives toward the gate to its next job passes those that are driving out" {
  var site = long_avenue(12)
  var planner = Planner(site)
  var alone = long_avenue(1)
  var other = Planner(alone)
  put_wagon(edit planner, edit site, 0, at(0, 40))
  put_wagon(edit other, edit alone, 0, at(0, 40))
  for wagon in 1..12 {
    put_wagon(edit planner, edit site, wagon, at(0, wagon * 2))
    planner.drivers[wagon].assign(:fetch(0), at(0, 40))
  }

  planner.drivers[0].assign(:lift(at(1, 2)), at(0, 2))
  other.drivers[0].assign(:lift(at(1, 2)), at(0, 2))
  run(edit planner, edit site, 8)
  run(edit other, edit alone, 8)
  expect site.wagons[0] == alone.wagons[0] and site.wagons[0].at.y > at(0, 10).y
}

// Which job a wagon is given. Laying comes first, then lifting, and then loads.
part of planner

// Once this many wagons are laying, no stretch of pegs gets a second one.
const enough_laying = 6

// Two wagons only lay the same stretch if their pegs are more than this many cells apart.
const laying_gap = 3

// Once this many wagons are lifting, another only goes to free a marked panel.
const enough_lifting = 6

// Wagons for one lot leave this many seconds apart, so that each arrives as the last one is full.
const loading_seconds: F32 = 2.4

// A job, and the cell where a wagon stands to do it.
data Errand { job: Job, destination: Cell }

fn Planner.send_wagon(edit self, edit site: Clearance) {
  wagon = @drivers.find_where(driver => driver.is_in_barn()) else return
  laying = if site.panels_in_yard > 0 { @find_peg(site, wagon, gate) } else { none }
  errand = (laying else @find_spare_road(site, wagon) else @find_load(site)) else return
  if errand.job is :lay(peg) { site.fetch_panels(wagon, @pegs.stretch_of(peg).size) }
  if errand.job is :fetch(lot) { @sent_at[lot] = @time() }
  @give_errand(wagon, errand)
  @trips += 1
}

// A peg or a panel is a job for one wagon, so any other that had it goes home.
fn Planner.give_errand(edit self, wagon: Size, errand: Errand) {
  for edit driver in @drivers {
    if driver.job == errand.job and errand.job is not :fetch(_) { driver.send_home() }
  }

  @drivers[wagon].assign(errand.job, errand.destination)
}

// ## Road work

// The peg that's closest to `near`, of those that this wagon may take.
fn Planner.find_peg(self, site: Clearance, wagon: Size, near: Cell) -> Errand? {
  nearest_first = @pegs.frontier(site).sorted_by(((peg, _)) => peg.steps_to(near))
  errands = nearest_first.map(((peg, road)) => Errand { job: :lay(peg), destination: road })
  errands.first_where(errand => @may_take(site, wagon, errand))
}

// An end that frees a marked panel goes first, and may be taken from a far-off wagon. Any other end
// stays with the wagon that has it.
fn Planner.find_spare_road(self, site: Clearance, wagon: Size) -> Errand? {
  urgent = @nearest_spare_end(site, wagon, (end, errand) => {
    @plan.frees_a_mark(end, site.roads) and @may_take(site, wagon, errand)
  })

  if urgent is not none { return urgent }
  if @drivers.count(driver => driver.job is :lift(_)) >= enough_lifting { return none }
  @nearest_spare_end(site, wagon, (_, errand) => @rivals_for(errand.job).is_empty())
}

// A wagon lifts the end of a road while it stands on the panel before.
fn Planner.nearest_spare_end(
  self,
  site: Clearance,
  wagon: Size,
  is_wanted: fn(Cell, Errand) -> Bool,
) -> Errand? {
  for end in @plan.spare_ends.sorted_by(end => end.steps_to(site.wagons[wagon].at)) {
    sign = site.roads.panels.get(end) else panic("the plan is made afresh when a panel is lifted")
    errand = Errand { job: :lift(end), destination: sign.next }
    if is_wanted(end, errand) { return errand }
  }

  none
}

// The wagons that have this job already. For a peg, that's any that's laying the same stretch close
// by, or anywhere along it once there are enough laying.
fn Planner.rivals_for(self, job: Job) -> List<Size> {
  :lay(peg) = job else return @wagons_with(other => other == job)
  stretch = @pegs.stretch_of(peg)
  are_enough = @drivers.count(driver => driver.job is :lay(_)) >= enough_laying
  @wagons_with(other => {
    other is :lay(theirs)
      and stretch.has(theirs)
      and (are_enough or theirs.steps_to(peg) <= laying_gap)
  })
}

fn Planner.wagons_with(self, is_wanted: fn(Job) -> Bool) -> List<Size> {
  var found = List<Size>()
  for wagon, driver in @drivers {
    if is_wanted(driver.job) { found.push(wagon) }
  }

  found
}

// A wagon may take road work if every rival has farther to drive than it has. A rival also has to
// be farther off than the barn is, or wagons would swap jobs to save a moment.
fn Planner.may_take(self, site: Clearance, wagon: Size, errand: Errand) -> Bool {
  @rivals_for(errand.job).all(rival => {
    to_go = @distance(site, rival, @drivers[rival].destination)
    to_go > distance_from_barn(errand.destination, site.roads)
      and to_go > @distance(site, wagon, errand.destination)
  })
}

fn Planner.distance(self, site: Clearance, wagon: Size, place: Cell) -> F32 {
  @drivers[wagon].distance_to(place, site.wagons[wagon], site.roads)
}

// ## Loads

// The farthest lots go first, so the town drains toward its gate and its roads are freed early.
fn Planner.find_load(self, site: Clearance) -> Errand? {
  if @hurried is some(lot) and @plan.docks[lot] is some(dock) and @wants_wagon(site, lot) {
    return Errand { job: :fetch(lot), destination: dock }
  }

  var best: Errand? = none, farthest = 0
  for lot, found in @plan.docks {
    dock = found else continue
    steps = site.roads.steps(dock) else continue
    if steps > farthest and @wants_wagon(site, lot) {
      (best, farthest) = (Errand { job: :fetch(lot), destination: dock }, steps)
    }
  }

  best
}

fn Planner.wants_wagon(self, site: Clearance, lot: Size) -> Bool {
  if site.lots[lot].is_open { return false }
  if @sent_at.get(lot) is some(sent) and @time() < sent + loading_seconds { return false }

  var room_on_the_way = 0
  for wagon, driver in @drivers {
    if driver.job == :fetch(lot) {
      room_on_the_way += most_pieces_aboard - site.wagons[wagon].pieces
    }
  }

  site.lots[lot].standing() > room_on_the_way
}

// Which job a wagon is given.
part of planner

const most_lifting = 6
const most_laying = 6

// Wagons for one lot leave this many seconds apart, so that each arrives as the last one is full.
const loading_seconds: F32 = 2.4

fn Planner.send_wagon(edit self, edit site: Clearance) {
  wagon = @drivers.find_where(driver => driver.is_in_barn()) else return
  laying = if site.panels_in_yard > 0 { @find_peg(site, wagon, gate) } else { none }
  (job, destination) = (laying else @find_spare_road(site, wagon) else @find_load(site)) else return
  if job is :lay(peg) { site.fetch_panels(wagon, @pegs.stretch_of(peg).size) }
  if job is :fetch(lot) { @sent_at[lot] = @time() }
  @give_job(wagon, job, destination)
  @trips += 1
}

// A peg or a panel is a job for one wagon, so any other that had it goes home.
fn Planner.give_job(edit self, wagon: Size, job: Job, destination: Cell) {
  for edit driver in @drivers {
    if driver.job == job and job is not :fetch(_) { driver.assign(:go_home, gate) }
  }

  @drivers[wagon].assign(job, destination)
}

// Whether `wagon` should leave the work at `place` to another, whose job covers it. It needn't if
// it's nearer than that one, and so is the barn, which keeps wagons from swapping to save a moment.
fn Planner.is_in_hand(
  self,
  site: Clearance,
  wagon: Size,
  place: Cell,
  covers: fn(Job) -> Bool,
) -> Bool {
  for other, driver in @drivers {
    if not covers(driver.job) { continue }
    to_go = driver.distance_to(driver.destination, site.wagons[other], site.roads) else continue
    own = @drivers[wagon].distance_to(place, site.wagons[wagon], site.roads)
    from_barn = Driver {}.distance_to(place, Wagon {}, site.roads)
    if [own, from_barn].any(distance => distance is some(cells) and to_go <= cells) { return true }
  }

  false
}

// Each stretch of pegs gets a wagon, however many are laying already. If there aren't many, it can
// have more, which keep a few cells apart.
fn Planner.find_peg(self, site: Clearance, wagon: Size, near: Cell) -> (Job, Cell)? {
  is_crowded = @drivers.count(driver => driver.job is :lay(_)) >= most_laying
  nearest_first = @pegs.frontier(site).sorted_by(((peg, _)) => peg.steps_to(near))
  (peg, road) = try nearest_first.first_where(((peg, road)) => {
    stretch = @pegs.stretch_of(peg)
    not @is_in_hand(site, wagon, road, job => {
      job is :lay(other) and stretch.has(other) and (is_crowded or other.steps_to(peg) <= 3)
    })
  })

  (:lay(peg), road)
}

// A wagon lifts the end of a road while it stands on the panel before. An end that frees a marked
// panel goes first, however many wagons are lifting already, and doesn't wait for a far-off one.
fn Planner.find_spare_road(self, site: Clearance, wagon: Size) -> (Job, Cell)? {
  unclaimed = @plan.spare_ends.filter(end => not @drivers.any(driver => driver.job == :lift(end)))
  urgent = @plan.spare_ends.filter(end => {
    place = site.roads.panels.get(end)?.next else return false
    @plan.frees_a_mark(end, site.roads)
      and not @is_in_hand(site, wagon, place, job => job == :lift(end))
  })

  is_crowded = @drivers.count(driver => driver.job is :lift(_)) >= most_lifting
  choices = if is_crowded or not urgent.is_empty() { urgent } else { unclaimed }
  end = try choices.min_by(end => end.steps_to(site.wagons[wagon].at))
  (:lift(end), (try site.roads.panels.get(end)).next)
}

// The farthest lots go first, so the town drains toward its gate and its roads are freed early.
fn Planner.find_load(self, site: Clearance) -> (Job, Cell)? {
  if @hurried is some(lot) and @plan.docks[lot] is some(dock) and @wants_wagon(site, lot) {
    return (:fetch(lot), dock)
  }

  var best: (Job, Cell)? = none, farthest = 0
  for lot, found in @plan.docks {
    dock = found else continue
    steps = site.roads.steps(dock) else continue
    if steps > farthest and @wants_wagon(site, lot) {
      (best, farthest) = ((:fetch(lot), dock), steps)
    }
  }

  best
}

fn Planner.wants_wagon(self, site: Clearance, lot: Size) -> Bool {
  if site.lots[lot].is_open { return false }
  if @sent_at.get(lot) is some(sent) and @time() < sent + loading_seconds { return false }

  var room_on_the_way = 0
  for wagon, driver in @drivers {
    if driver.job == :fetch(lot) {
      room_on_the_way += most_pieces_aboard - site.wagons[wagon].pieces
    }
  }

  site.lots[lot].standing() > room_on_the_way
}

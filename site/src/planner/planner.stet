// The planner sends wagons to fetch whatever is free to go, to lay the roads that are pegged out,
// and to lift those that nothing depends on. It only proposes, and Clearance refuses anything that
// would break a rule.
import shading { Vec2 }
import /site/src/rules/cells { Cell, gate }
import /site/src/rules/clearance {
  Clearance, Wagon, follows_from, has_no_new_marks, has_same_stages_open, most_panels_aboard,
  most_pieces_aboard,
}
import ./drivers { Driver, Job, Lane, tick }
import ./pegs { Pegs, road_beside }
import ./road_plan { RoadPlan, dock_of }

const pieces_per_tick = 2
const ticks_between_plans = 30
const ticks_between_wagons = 30

const seconds_per_panel: F32 = 0.12
const most_lifting = 6
const most_laying = 6

// A new panel is left down for this many seconds, even if it leads nowhere, unless it's marked.
const trial_seconds: F32 = 12.0

// Wagons for one lot leave this many seconds apart, so that each arrives as the last one is full.
const loading_seconds: F32 = 2.4

// What the player and the surveyor had asked for when a plan was made. Once that has changed, the
// plan is out of date. Marks that come and go between two ticks don't change it.
data Wishes { marked: Set<Cell>, roads_pegged: Int }

// The wagons go by `plan`, which only changes in a tick. `preview` is only for showing to the
// player, and lasts until the next tick.
//
// `sent_at` has the time that each lot was last sent a wagon, and `loading_places` has where that
// wagon stood. `laid_at` has every cell that has had a road, and when that was laid. The `hurried`
// lot gets its wagons before any other.
pub type Planner {
  pub readonly drivers: List<Driver>,
  pub readonly loading_places: Map<Size, Vec2> = Map(),
  pub readonly pegs: Pegs,
  pub readonly laid_at: Map<Cell, F32>,
  pub readonly panels_laid: Int = 0,
  pub hurried: Size? = none,
  pub readonly trips: Int = 0,
  plan: RoadPlan,
  planned_for: Wishes,
  preview: RoadPlan? = none,
  roads_pegged: Int = 0,
  sent_at: Map<Size, F32> = Map(),
  ticks: Int = 0,
}

pub fn Planner.new(site: Clearance) -> Planner {
  Planner {
    drivers: List.filled(site.wagons.size, Driver {}),
    pegs: Pegs(),
    laid_at: Map.of(site.roads.panels.keys(), cell => (cell, -trial_seconds)),
    plan: RoadPlan(site, []),
    planned_for: Wishes { marked: site.roads.marked, roads_pegged: 0 },
  }
}

pub fn Planner.time(self) -> F32 { F32(@ticks) * tick }

pub fn Planner.step(edit self, edit site: Clearance) {
  claim follows_from(site, old site) and has_same_stages_open(site, old site)
  claim has_no_new_marks(site, old site)
  claim @pegs.cells.size <= old @pegs.cells.size

  @preview = none
  @ticks += 1
  if @is_out_of_date(site) or @ticks % ticks_between_plans == 0 { @replan_and_redirect(site) }
  if @ticks % ticks_between_wagons == 0 { @send_wagon(edit site) }

  var traffic = List<Lane>()
  for wagon, driver in @drivers {
    if driver.lane(site.wagons[wagon]) is some(lane) { traffic.push(lane) }
  }

  for wagon in 0..@drivers.size {
    // Each wagon's turn keeps this, so the whole tick does.
    invariant follows_from(site, old site) and has_same_stages_open(site, old site)

    if @drivers[wagon].drive(edit site, wagon, traffic) { @work(edit site, wagon) }
  }
}

// ## The plan

pub fn Planner.has_spare_road(self) -> Bool { not @plan.spare.is_empty() }

// The lots that have no road, and none pegged out.
pub fn Planner.stranded_lots(self, site: Clearance) -> List<Size> {
  claim every lot in result { lot < site.lots.size and site.lots[lot].remains() }

  var stranded = List<Size>()
  for number, lot in site.lots {
    if not lot.remains() or @plan.docks[number] is not none { continue }
    if not @pegs.cells.any(peg => lot.reaches(peg)) { stranded.push(number) }
  }

  stranded
}

fn Planner.is_out_of_date(self, site: Clearance) -> Bool {
  @planned_for.marked != site.roads.marked or @planned_for.roads_pegged != @roads_pegged
}

// Makes a new plan, and turns aside the wagons that are bound for marked panels.
fn Planner.replan_and_redirect(edit self, site: Clearance) {
  destinations = @destinations_off_marks(site)
  @plan = @make_plan(site, destinations)
  @planned_for = Wishes { marked: site.roads.marked, roads_pegged: @roads_pegged }
  for wagon, edit driver in @drivers { driver.destination = destinations[wagon] }
}

// Besides the roads to the lots, this keeps those that the pegs need, those that are new, and those
// that lead to where a wagon is going for a load.
fn Planner.make_plan(self, site: Clearance, destinations: [Cell]) -> RoadPlan {
  var wanted = @pegs.panels_needed(site)
  for cell, time in @laid_at {
    if @time() < time + trial_seconds and not site.roads.marked.has(cell) { wanted.push(cell) }
  }

  for wagon, driver in @drivers {
    if driver.job is :fetch(_) { wanted.push(destinations[wagon]) }
  }

  RoadPlan(site, wanted)
}

// Where each wagon should be going. One that was sent to a marked panel, or beyond one, goes
// somewhere else if it can do its job from there. One that has begun to load finishes first.
fn Planner.destinations_off_marks(self, site: Clearance) -> List<Cell> {
  var destinations = @drivers.map(driver => driver.destination)
  for wagon, driver in @drivers {
    marks = site.roads.marks_from(driver.destination)
    if marks == 0 or site.wagons[wagon].pieces > 0 { continue }
    best = match driver.job {
      :fetch(lot) => dock_of(site.lots[lot], site.roads)
      :lay(peg) => road_beside(peg, site.roads)
      :lift(panel) => site.roads.panels.get(panel)?.next
      :rest | :go_home => none
    }

    if best is some(place) and site.roads.marks_from(place) < marks { destinations[wagon] = place }
  }

  destinations
}

// ## The preview

// What the picture and the caption show. It answers a mark or a new road at once, even while
// paused.
pub fn Planner.shown_plan(self) -> read RoadPlan { @preview else @plan }

fn Planner.update_preview(edit self, site: Clearance) {
  claim identical(@without_preview(), old @without_preview())

  @preview = @make_plan(site, @destinations_off_marks(site))
}

// The planner as the next tick will find it.
pub spec fn Planner.without_preview(self) -> Planner { Planner { ..self, preview: none } }

// ## Marks and new roads

pub fn Planner.toggle_mark(edit self, edit site: Clearance, panel: Cell) {
  // The mark may be gone again before the next tick, so nothing that the wagons go by can change.
  claim identical(@without_preview(), old @without_preview())

  site.toggle_mark(panel)
  @update_preview(site)
}

pub fn Planner.peg_out(edit self, sketch: [Cell], site: Clearance) {
  @pegs.add(sketch, site)
  @roads_pegged += 1
  @update_preview(site)
}

pub fn Planner.peg_spur(edit self, lot: Size, site: Clearance) {
  @pegs.add_spur(site.lots[lot].plot, site)
  @roads_pegged += 1
  @update_preview(site)
}

pub fn Planner.pull_up_pegs(edit self) { @pegs.pull_up() }

// ## Choosing jobs

fn Planner.send_wagon(edit self, edit site: Clearance) {
  wagon = @drivers.find_where(driver => driver.is_in_barn()) else return
  laying = if site.panels_in_yard > 0 { @find_peg(site, wagon, gate) } else { none }
  (job, destination) = (laying else @find_spare_road(site, wagon) else @find_load(site)) else return
  if job is :lay(peg) { site.fetch_panels(wagon, @pegs.stretch_of(peg).size) }
  if job is :fetch(lot) { @sent_at[lot] = @time() }
  @give_job(wagon, job, destination)
  @trips += 1
}

// A peg or a panel is a job for one wagon, so any other that had it goes home.
fn Planner.give_job(edit self, wagon: Size, job: Job, destination: Cell) {
  for edit driver in @drivers {
    if driver.job == job and job is not :fetch(_) { driver.assign(:go_home, gate) }
  }

  @drivers[wagon].assign(job, destination)
}

// Whether `wagon` should leave the work at `place` to another, whose job covers it. It needn't if
// it's nearer than that one, and so is the barn, which keeps wagons from swapping to save a moment.
fn Planner.is_in_hand(
  self,
  site: Clearance,
  wagon: Size,
  place: Cell,
  covers: fn(Job) -> Bool,
) -> Bool {
  for other, driver in @drivers {
    if not covers(driver.job) { continue }
    to_go = driver.distance_to(driver.destination, site.wagons[other], site.roads) else continue
    own = @drivers[wagon].distance_to(place, site.wagons[wagon], site.roads)
    from_barn = Driver {}.distance_to(place, Wagon {}, site.roads)
    if [own, from_barn].any(distance => distance is some(cells) and to_go <= cells) { return true }
  }

  false
}

// Each stretch of pegs gets a wagon, however many are laying already. If there aren't many, it can
// have more, which keep a few cells apart.
fn Planner.find_peg(self, site: Clearance, wagon: Size, near: Cell) -> (Job, Cell)? {
  is_crowded = @drivers.count(driver => driver.job is :lay(_)) >= most_laying
  nearest_first = @pegs.frontier(site).sorted_by(((peg, _)) => peg.steps_to(near))
  (peg, road) = try nearest_first.first_where(((peg, road)) => {
    stretch = @pegs.stretch_of(peg)
    not @is_in_hand(site, wagon, road, job => {
      job is :lay(other) and stretch.has(other) and (is_crowded or other.steps_to(peg) <= 3)
    })
  })

  (:lay(peg), road)
}

// A wagon lifts the end of a road while it stands on the panel before. An end that frees a marked
// panel goes first, however many wagons are lifting already, and doesn't wait for a far-off one.
fn Planner.find_spare_road(self, site: Clearance, wagon: Size) -> (Job, Cell)? {
  unclaimed = @plan.spare_ends.filter(end => not @drivers.any(driver => driver.job == :lift(end)))
  urgent = @plan.spare_ends.filter(end => {
    place = site.roads.panels.get(end)?.next else return false
    @plan.frees_a_mark(end, site.roads)
      and not @is_in_hand(site, wagon, place, job => job == :lift(end))
  })

  is_crowded = @drivers.count(driver => driver.job is :lift(_)) >= most_lifting
  choices = if is_crowded or not urgent.is_empty() { urgent } else { unclaimed }
  end = try choices.min_by(end => end.steps_to(site.wagons[wagon].at))
  (:lift(end), (try site.roads.panels.get(end)).next)
}

// The farthest lots go first, so the town drains toward its gate and its roads are freed early.
fn Planner.find_load(self, site: Clearance) -> (Job, Cell)? {
  if @hurried is some(lot) and @plan.docks[lot] is some(dock) and @wants_wagon(site, lot) {
    return (:fetch(lot), dock)
  }

  var best: (Job, Cell)? = none, farthest = 0
  for lot, found in @plan.docks {
    dock = found else continue
    steps = site.roads.steps(dock) else continue
    if steps > farthest and @wants_wagon(site, lot) {
      (best, farthest) = ((:fetch(lot), dock), steps)
    }
  }

  best
}

fn Planner.wants_wagon(self, site: Clearance, lot: Size) -> Bool {
  if site.lots[lot].is_open { return false }
  if @sent_at.get(lot) is some(sent) and @time() < sent + loading_seconds { return false }

  var room_on_the_way = 0
  for wagon, driver in @drivers {
    if driver.job == :fetch(lot) {
      room_on_the_way += most_pieces_aboard - site.wagons[wagon].pieces
    }
  }

  site.lots[lot].standing() > room_on_the_way
}

// ## Doing them

fn Planner.work(edit self, edit site: Clearance, wagon: Size) {
  claim follows_from(site, old site) and has_same_stages_open(site, old site)
  claim has_no_new_marks(site, old site)
  claim @pegs.cells.size <= old @pegs.cells.size

  match @drivers[wagon].job {
    :rest => {}
    :go_home => @deliver(edit site, wagon)
    :fetch(lot) => @load(edit site, wagon, lot)
    :lay(peg) => @lay(edit site, wagon, peg)
    :lift(panel) => @lift(edit site, wagon, panel)
  }
}

fn Planner.deliver(edit self, edit site: Clearance, wagon: Size) {
  @drivers[wagon].delivered = site.wagons[wagon]
  @drivers[wagon].assign(:rest, gate)
  site.unload(wagon)
}

fn Planner.load(edit self, edit site: Clearance, wagon: Size, lot: Size) {
  edit driver = @drivers[wagon]
  if site.lots[lot].next_free() is some(load) and site.load(wagon, lot, load, pieces_per_tick) > 0 {
    driver.last_load = (lot, load)
    @loading_places[lot] = driver.place
  } else {
    // The last pieces are still in the air.
    driver.wait(0.6)
    driver.assign(:go_home, gate)
  }
}

// The wagon lays a panel in front of it, and then drives on to that to lay the next.
fn Planner.lay(edit self, edit site: Clearance, wagon: Size, peg: Cell) {
  if @pegs.cells.has(peg) and site.lay(wagon, peg) {
    @pegs.remove(peg)
    @laid_at[peg] = @time()
    @panels_laid += 1
    @drivers[wagon].wait(seconds_per_panel)
  }

  @drivers[wagon].assign(:go_home, gate)
  @replan_and_redirect(site)
  if site.wagons[wagon].panels == 0 { return }
  (job, destination) = @find_peg(site, wagon, peg) else return
  @give_job(wagon, job, destination)
}

// The wagon backs toward the gate, and takes up the road in front of it as it goes.
fn Planner.lift(edit self, edit site: Clearance, wagon: Size, panel: Cell) {
  is_spare = @plan.spare.has(panel)

  // A wagon only waits for one that's farther from the gate, so no two can wait for each other.
  is_beyond = site.roads.panels.get(panel)?.next == site.wagons[wagon].at
  if is_spare and is_beyond and site.dependent_on(panel) == :wagon {
    return @drivers[wagon].wait(0.3)
  }

  @drivers[wagon].assign(:go_home, gate)
  if not is_spare or not site.lift(wagon, panel) { return }
  @drivers[wagon].wait(seconds_per_panel)
  @replan_and_redirect(site)
  if site.wagons[wagon].panels == most_panels_aboard { return }
  (job, destination) = @find_spare_road(site, wagon) else return
  @give_job(wagon, job, destination)
}

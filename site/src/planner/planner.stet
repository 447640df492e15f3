// The planner sends wagons for whatever is free to go, and to lift the roads that nothing depends
// on. It only proposes, and Clearance refuses anything that would break a rule.
import shading { Vec2 }
import /site/src/rules/cells { Cell, gate }
import /site/src/rules/clearance { Clearance, most_panels_aboard, most_pieces_aboard }
import ./drivers { Driver, Job, Lane, tick }
import ./survey { Survey }

const pieces_per_tick = 2
const ticks_between_surveys = 30
const ticks_between_wagons = 30

const seconds_per_panel: F32 = 0.12
const most_lifting = 6

// Wagons for one lot leave this many seconds apart, so that each arrives as the last one is full.
const loading_seconds: F32 = 2.4

// `sent_at` has the time that each lot was last sent a wagon, and `loading_places` has where that
// wagon stood.
pub type Planner {
  pub readonly drivers: List<Driver>,
  pub readonly survey: Survey,
  pub readonly loading_places: Map<Size, Vec2> = Map(),
  pub readonly trips: Int = 0,
  sent_at: Map<Size, F32> = Map(),
  ticks: Int = 0,
}

pub fn Planner.new(site: Clearance) -> Planner {
  Planner { drivers: List.filled(site.wagons.size, Driver {}), survey: Survey(site, []) }
}

pub fn Planner.time(self) -> F32 { F32(@ticks) * tick }

pub fn Planner.step(edit self, edit site: Clearance) {
  @ticks += 1
  if @ticks % ticks_between_surveys == 0 { @survey = Survey(site, @wanted_panels()) }
  if @ticks % ticks_between_wagons == 0 { @send_wagon(edit site) }

  var traffic = List<Lane>()
  for wagon, driver in @drivers {
    if driver.lane(site.wagons[wagon]) is some(lane) { traffic.push(lane) }
  }

  for wagon in 0..@drivers.size {
    if @drivers[wagon].drive(edit site, wagon, traffic) { @work(edit site, wagon) }
  }
}

// A road that a wagon has been sent down isn't spare, even if its load has gone in the meantime.
fn Planner.wanted_panels(self) -> List<Cell> {
  @drivers.filter(driver => driver.job is :fetch(_)).map(driver => driver.destination)
}

// ## Choosing jobs

fn Planner.send_wagon(edit self, edit site: Clearance) {
  wagon = @drivers.find_where(driver => driver.is_in_barn()) else return
  (job, destination) = (@find_spare_road(site, gate) else @find_load(site)) else return
  if job is :fetch(lot) { @sent_at[lot] = @time() }
  @drivers[wagon].assign(job, destination)
  @trips += 1
}

// A wagon lifts the end of a road while it stands on the panel before.
fn Planner.find_spare_road(self, site: Clearance, near: Cell) -> (Job, Cell)? {
  if @drivers.count(driver => driver.job is :lift(_)) >= most_lifting { return none }
  unclaimed = @survey.spare_ends.filter(end => not @drivers.any(driver => driver.job == :lift(end)))
  end = try unclaimed.min_by(end => (end.x - near.x).abs() + (end.y - near.y).abs())
  (:lift(end), (try site.roads.panels.get(end)).next)
}

// The farthest lots go first, so the town drains toward its gate and its roads are freed early.
fn Planner.find_load(self, site: Clearance) -> (Job, Cell)? {
  var best: (Job, Cell)? = none, farthest = 0
  for lot, found in @survey.docks {
    dock = found else continue
    steps = site.roads.steps(dock) else continue
    if steps > farthest and @wants_wagon(site, lot) {
      (best, farthest) = ((:fetch(lot), dock), steps)
    }
  }

  best
}

fn Planner.wants_wagon(self, site: Clearance, lot: Size) -> Bool {
  if site.lots[lot].is_open { return false }
  if @sent_at.get(lot) is some(sent) and @time() < sent + loading_seconds { return false }

  var room_on_the_way = 0
  for wagon, driver in @drivers {
    if driver.job == :fetch(lot) {
      room_on_the_way += most_pieces_aboard - site.wagons[wagon].pieces
    }
  }

  site.lots[lot].standing() > room_on_the_way
}

// ## Doing them

fn Planner.work(edit self, edit site: Clearance, wagon: Size) {
  match @drivers[wagon].job {
    :rest => {}
    :go_home => @deliver(edit site, wagon)
    :fetch(lot) => @load(edit site, wagon, lot)
    :lift(panel) => @lift(edit site, wagon, panel)
  }
}

fn Planner.deliver(edit self, edit site: Clearance, wagon: Size) {
  @drivers[wagon].delivered = site.wagons[wagon]
  @drivers[wagon].assign(:rest, gate)
  site.unload(wagon)
}

fn Planner.load(edit self, edit site: Clearance, wagon: Size, lot: Size) {
  edit driver = @drivers[wagon]
  if site.lots[lot].next_free() is some(load) and site.load(wagon, lot, load, pieces_per_tick) > 0 {
    driver.last_load = (lot, load)
    @loading_places[lot] = driver.place
  } else {
    // The last pieces are still in the air.
    driver.wait(0.6)
    driver.assign(:go_home, gate)
  }
}

// The wagon backs toward the gate, and takes up the road in front of it as it goes.
fn Planner.lift(edit self, edit site: Clearance, wagon: Size, panel: Cell) {
  is_spare = @survey.spare.has(panel)
  if is_spare and site.dependent_on(panel) == :wagon { return @drivers[wagon].wait(0.3) }

  @drivers[wagon].assign(:go_home, gate)
  if not is_spare or not site.lift(wagon, panel) { return }
  @drivers[wagon].wait(seconds_per_panel)
  @survey = Survey(site, @wanted_panels())
  if site.wagons[wagon].panels == most_panels_aboard { return }
  (job, destination) = @find_spare_road(site, site.wagons[wagon].at) else return
  @drivers[wagon].assign(job, destination)
}

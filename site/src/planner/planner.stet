// The planner sends wagons to fetch whatever is free to go, to lay the roads that are pegged out,
// and to lift those that nothing depends on. It only proposes, and Clearance refuses anything that
// would break a rule.
import shading { Vec2 }
import /site/src/rules/cells { Cell, gate }
import /site/src/rules/clearance {
  Clearance, follows_from, has_no_new_marks, has_same_stages_open, most_panels_aboard,
  most_pieces_aboard,
}
import ./drivers { Driver, Job, Lane, distance_from_barn, tick }
import ./pegs { Pegs, road_beside }
import ./road_plan { RoadPlan, dock_of }

part choosing_jobs, doing_jobs

const ticks_between_plans = 30
const ticks_between_wagons = 30

// A new panel is left down for this many seconds, even if it leads nowhere, unless it's marked.
const trial_seconds: F32 = 12.0

// What the player and the surveyor had asked for when a plan was made. Once that has changed, the
// plan is out of date. Marks that come and go between two ticks don't change it.
data Wishes { marked: Set<Cell>, roads_pegged: Int }

// The wagons go by `plan`, which only changes in a tick. `preview` is only for showing to the
// player, and lasts until the next tick.
//
// `sent_at` has the time that each lot was last sent a wagon, and `loading_places` has where that
// wagon stood. `laid_at` has every cell that has had a road, and when that was laid. The `hurried`
// lot gets its wagons before any other.
pub type Planner {
  pub readonly drivers: List<Driver>,
  pub readonly loading_places: Map<Size, Vec2> = Map(),
  pub readonly pegs: Pegs,
  pub readonly laid_at: Map<Cell, F32>,
  pub readonly panels_laid: Int = 0,
  pub hurried: Size? = none,
  pub readonly trips: Int = 0,
  plan: RoadPlan,
  planned_for: Wishes,
  preview: RoadPlan? = none,
  roads_pegged: Int = 0,
  sent_at: Map<Size, F32> = Map(),
  ticks: Int = 0,
}

pub fn Planner.new(site: Clearance) -> Planner {
  Planner {
    drivers: List.filled(site.wagons.size, Driver {}),
    pegs: Pegs(),
    laid_at: Map.of(site.roads.panels.keys(), cell => (cell, -trial_seconds)),
    plan: RoadPlan(site, []),
    planned_for: Wishes { marked: site.roads.marked, roads_pegged: 0 },
  }
}

pub fn Planner.time(self) -> F32 { F32(@ticks) * tick }

pub fn Planner.step(edit self, edit site: Clearance) {
  claim follows_from(site, old site) and has_same_stages_open(site, old site)
  claim has_no_new_marks(site, old site)
  claim @pegs.cells.size <= old @pegs.cells.size

  @preview = none
  @ticks += 1
  if @is_out_of_date(site) or @ticks % ticks_between_plans == 0 { @replan_and_redirect(site) }
  if @ticks % ticks_between_wagons == 0 { @send_wagon(edit site) }

  var traffic = List<Lane>()
  for wagon, driver in @drivers {
    if driver.lane(site.wagons[wagon]) is some(lane) { traffic.push(lane) }
  }

  for wagon in 0..@drivers.size {
    // Each wagon's turn keeps this, so the whole tick does.
    invariant follows_from(site, old site) and has_same_stages_open(site, old site)

    if @drivers[wagon].drive(edit site, wagon, traffic) { @work(edit site, wagon) }
  }
}

// ## The plan

pub fn Planner.has_spare_road(self) -> Bool { not @plan.spare.is_empty() }

// The lots that have no road, and none pegged out.
pub fn Planner.stranded_lots(self, site: Clearance) -> List<Size> {
  claim every lot in result { lot < site.lots.size and site.lots[lot].remains() }

  var stranded = List<Size>()
  for number, lot in site.lots {
    if not lot.remains() or @plan.docks[number] is not none { continue }
    if not @pegs.cells.any(peg => lot.reaches(peg)) { stranded.push(number) }
  }

  stranded
}

fn Planner.is_out_of_date(self, site: Clearance) -> Bool {
  @planned_for.marked != site.roads.marked or @planned_for.roads_pegged != @roads_pegged
}

// Makes a new plan, and turns aside the wagons that are bound for marked panels.
fn Planner.replan_and_redirect(edit self, site: Clearance) {
  destinations = @destinations_off_marks(site)
  @plan = @make_plan(site, destinations)
  @planned_for = Wishes { marked: site.roads.marked, roads_pegged: @roads_pegged }
  for wagon, edit driver in @drivers { driver.destination = destinations[wagon] }
}

// Besides the roads to the lots, this keeps those that the pegs need, those that are new, and those
// that lead to where a wagon is going for a load.
fn Planner.make_plan(self, site: Clearance, destinations: [Cell]) -> RoadPlan {
  var wanted = @pegs.panels_needed(site)
  for cell, time in @laid_at {
    if @time() < time + trial_seconds and not site.roads.marked.has(cell) { wanted.push(cell) }
  }

  for wagon, driver in @drivers {
    if driver.job is :fetch(_) { wanted.push(destinations[wagon]) }
  }

  RoadPlan(site, wanted)
}

// Where each wagon should be going. One that was sent to a marked panel, or beyond one, goes
// somewhere else if it can do its job from there. One that has begun to load finishes first.
fn Planner.destinations_off_marks(self, site: Clearance) -> List<Cell> {
  var destinations = @drivers.map(driver => driver.destination)
  for wagon, driver in @drivers {
    marks = site.roads.marks_from(driver.destination)
    if marks == 0 or site.wagons[wagon].pieces > 0 { continue }
    best = match driver.job {
      :fetch(lot) => dock_of(site.lots[lot], site.roads)
      :lay(peg) => road_beside(peg, site.roads)
      :lift(panel) => site.roads.panels.get(panel)?.next
      :rest | :go_home => none
    }

    if best is some(place) and site.roads.marks_from(place) < marks { destinations[wagon] = place }
  }

  destinations
}

// ## The preview

// What the picture and the caption show. It answers a mark or a new road at once, even while
// paused.
pub fn Planner.shown_plan(self) -> read RoadPlan { @preview else @plan }

fn Planner.update_preview(edit self, site: Clearance) {
  claim identical(@without_preview(), old @without_preview())

  @preview = @make_plan(site, @destinations_off_marks(site))
}

// The planner as the next tick will find it.
pub spec fn Planner.without_preview(self) -> Planner { Planner { ..self, preview: none } }

// ## Marks and new roads

pub fn Planner.toggle_mark(edit self, edit site: Clearance, panel: Cell) {
  // The mark may be gone again before the next tick, so nothing that the wagons go by can change.
  claim identical(@without_preview(), old @without_preview())

  site.toggle_mark(panel)
  @update_preview(site)
}

pub fn Planner.peg_out(edit self, sketch: [Cell], site: Clearance) {
  @pegs.add(sketch, site)
  @roads_pegged += 1
  @update_preview(site)
}

pub fn Planner.peg_spur(edit self, lot: Size, site: Clearance) {
  @pegs.add_spur(site.lots[lot].plot, site)
  @roads_pegged += 1
  @update_preview(site)
}

pub fn Planner.pull_up_pegs(edit self) { @pegs.pull_up() }

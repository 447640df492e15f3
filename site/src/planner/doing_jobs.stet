// What a wagon does once it has got to its job.
part of planner

const pieces_per_tick = 2
const seconds_per_panel: F32 = 0.12

// A wagon that's been loaded waits this long for the last pieces, which are still in the air.
const landing_seconds: F32 = 0.6

// A wagon that finds another on the panel that it came to lift looks again after this long.
const giving_way_seconds: F32 = 0.3

fn Planner.work(edit self, edit site: Clearance, wagon: Size) {
  claim follows_from(site, old site) and has_same_stages_open(site, old site)
  claim has_no_new_marks(site, old site)
  claim @pegs.cells.size <= old @pegs.cells.size

  match @drivers[wagon].job {
    :rest => {}
    :go_home => @deliver(edit site, wagon)
    :fetch(lot) => @load(edit site, wagon, lot)
    :lay(peg) => @lay(edit site, wagon, peg)
    :lift(panel) => @lift(edit site, wagon, panel)
  }
}

fn Planner.deliver(edit self, edit site: Clearance, wagon: Size) {
  @drivers[wagon].delivered = site.wagons[wagon]
  @drivers[wagon].assign(:rest, gate)
  site.unload(wagon)
}

fn Planner.load(edit self, edit site: Clearance, wagon: Size, lot: Size) {
  edit driver = @drivers[wagon]
  if site.lots[lot].next_free() is some(load) and site.load(wagon, lot, load, pieces_per_tick) > 0 {
    driver.last_load = (lot, load)
    @loading_places[lot] = driver.place
  } else {
    driver.wait(landing_seconds)
    driver.send_home()
  }
}

// The wagon lays a panel in front of it, and then drives on to that to lay the next.
fn Planner.lay(edit self, edit site: Clearance, wagon: Size, peg: Cell) {
  if @pegs.cells.has(peg) and site.lay(wagon, peg) {
    @pegs.remove(peg)
    @laid_at[peg] = @time()
    @panels_laid += 1
    @drivers[wagon].wait(seconds_per_panel)
  }

  @carry_on(site, wagon)
}

// The wagon backs toward the gate, and takes up the road in front of it as it goes.
fn Planner.lift(edit self, edit site: Clearance, wagon: Size, panel: Cell) {
  is_spare = @plan.spare.has(panel)

  // A wagon only waits for one that's farther from the gate, so no two can wait for each other.
  is_beyond = site.roads.panels.get(panel)?.next == site.wagons[wagon].at
  if is_spare and is_beyond and site.dependent_on(panel) == :wagon {
    return @drivers[wagon].wait(giving_way_seconds)
  }

  if not is_spare or not site.lift(wagon, panel) { return @drivers[wagon].send_home() }
  @drivers[wagon].wait(seconds_per_panel)
  @carry_on(site, wagon)
}

// A wagon that has finished with one panel goes on to more of the same work if it can, or else
// home.
fn Planner.carry_on(edit self, site: Clearance, wagon: Size) {
  (finished, panels) = (copy @drivers[wagon].job, site.wagons[wagon].panels)
  @drivers[wagon].send_home()
  @replan_and_redirect(site)
  next = match finished {
    :lay(peg) if panels > 0 => @find_peg(site, wagon, peg)
    :lift(_) if panels < most_panels_aboard => @find_spare_road(site, wagon)
    else => none
  }

  if next is some(errand) { @give_errand(wagon, errand) }
}

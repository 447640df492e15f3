// Everything that happens in the meadow. It has nothing on the GPU, so it outlives a lost one.
import ./crowd { Crowd }
import ./planner/drivers { tick }
import ./planner/pegs
import ./planner/planner { Planner }
import ./planner/running_order { RunningOrder }
import ./rules/bill { Bill }
import ./rules/cells { Cell }
import ./rules/clearance { Clearance, follows_from, has_no_new_marks }
import ./rules/roads { has_toggled_mark }
import ./town/fair { Wheel }
import ./town/layout { Town, wheel_lot }
import ./town/stages { Stage }

const wagon_count = 48

// The surveyor pegs out a road every few seconds, but stands back when the player is drawing.
const surveying_seconds: F32 = 6.0
const standing_back_seconds: F32 = 25.0

// `hour` goes from 0.0, in the afternoon, to 1.0 on the next morning. `sketch` is the road that the
// player is drawing, which isn't pegged out until it's finished.
pub type World {
  pub readonly town: Town,
  pub readonly site: Clearance,
  pub readonly planner: Planner,
  pub readonly order: RunningOrder,
  pub readonly crowd: Crowd,
  pub readonly wheel: Wheel,
  pub readonly hour: F32 = 0.0,
  pub readonly sketch: List<Cell> = [],
  pub readonly finished_at: F32? = none,
  pub readonly closed_by_hand: Size = 0,
  pub has_surveyor: Bool = true,
  surveyor_due: F32 = 35.0,
}
  claim @order.agrees_with(@site)
  claim every method { follows_from(@site, old @site) }
  claim every method except [close_stage] { @closed_by_hand == old @closed_by_hand }
  // A mark only comes from a click.
  claim every method except [choose] { has_no_new_marks(@site, old @site) }
  // The rules have been told of this town's pond and of each of its oaks, so no panel is on one.
  claim @site.roads.obstacles == @town.land.oaks + [@town.land.pond]
  claim every cell, _ in @site.roads.panels {
    not @town.land.pond.covers(cell) and (every oak in @town.land.oaks { not oak.covers(cell) })
  }
  // Once the meadow is said to be clear, there's no road to come, and no lot that could ask for
  // one.
  claim if @finished_at is not none {
    @sketch.is_empty()
      and @planner.pegs.cells.size == 0
      and not @site.lots.any(lot => lot.remains())
      and @site.counted_out == @site.total
  }
  // The bill is worked out from these three, so it's final once the meadow is clear.
  claim every method {
    if old @finished_at is not none {
      identical(@site.roads.wear, old @site.roads.wear)
        and identical(@finished_at, old @finished_at)
        and @closed_by_hand == old @closed_by_hand
    }
  }

pub fn World.new(seed: Int) -> World {
  claim result.closed_by_hand == 0 and (every cell: Cell { result.site.roads.wear.at(cell) == 0 })

  town = Town(seed)
  lots = List.filled_by(town.structures.size, k => town.structures[k].lot(k < Stage.all.size))
  site = Clearance(lots, town.first_roads, wagon_count)
  World {
    planner: Planner(site),
    order: RunningOrder(site),
    crowd: Crowd(town, seed),
    wheel: Wheel { hub: fair.hub_of(town.structures[wheel_lot].plot) },
    site,
    town,
  }
}

// The world as the player first sees it, with the first wagons already on their way.
pub fn World.under_way(seed: Int) -> World {
  var world = World(seed)
  for _ in 0..11 * 60 { world.step() }
  world
}

pub fn World.time(self) -> F32 { @planner.time() }

// The whole seconds on the clock, which stops when the meadow is clear.
pub fn World.seconds(self) -> Int { (@finished_at else @time()).to_int_clamped() }

pub fn World.bill(self) -> Bill { Bill(@site.roads.wear, @seconds(), @closed_by_hand) }

// Moves the world on by one tick.
pub fn World.step(edit self) {
  // Nobody else pegs out a road while the player is drawing one, or if the surveyor has gone home.
  claim if not old @sketch.is_empty() or not @has_surveyor {
    @planner.pegs.cells.size <= old @planner.pegs.cells.size
  }

  @work()
  @crowd.step(@order.stages, @planner.drivers)
  if not @planner.loading_places.has(wheel_lot) { @wheel.angle += tick * 0.15 }
  @hour = min(@hour + tick * 0.004, max(@hour, @hour_due()))
}

// The part of a tick that the bill depends on. The rest is only for show.
fn World.work(edit self) {
  @planner.step(edit @site)
  @order.step(edit @site, @planner.has_spare_road(), @time())
  prove every k, lot in @site.lots { (old @site).lots[k].remains() or not lot.remains() }
  if @has_surveyor and @sketch.is_empty() and @time() >= @surveyor_due { @survey_next_road() }
  is_clear = @site.is_finished() and @planner.pegs.cells.size == 0
  if @finished_at is none and is_clear { (@finished_at, @sketch) = (@time(), []) }
}

// What a festival costs when it's left alone with the surveyor on. This runs the whole of it.
pub fn surveyors_bill(seed: Int) -> Bill {
  var world = World(seed)
  while world.finished_at is none { world.work() }
  world.bill()
}

// The sun keeps pace with the work. Night falls as the town goes, and lasts as long as the music.
fn World.hour_due(self) -> F32 {
  gone = F32(@site.counted_out) / F32(@site.total)
  if @order.stages.is_empty() and gone > 0.9 { 1.0 } else { gone * 0.68 }
}

fn World.survey_next_road(edit self) {
  @surveyor_due = @time() + surveying_seconds
  farthest = @planner.stranded_lots(@site).min_by(lot => @site.lots[lot].plot.top)

  // If panels are short, it tries again when some have been lifted.
  @planner.peg_spur(farthest else return, @site) catch pegs.Refusal(_) {}
}

// ## What the player does

pub fn World.sketch_to(edit self, cell: Cell) {
  @surveyor_due = @time() + standing_back_seconds
  if @finished_at is none { pegs.extend(edit @sketch, cell, @site) }
}

pub fn World.finish_sketch(edit self) { @planner.peg_out(replace(edit @sketch, []), @site) }

// A click on a panel marks or unmarks it, and one on a lot does whatever would help that most.
pub fn World.choose(edit self, cell: Cell) {
  claim has_toggled_mark(@site.roads, old @site.roads, cell)

  // Marking costs nothing, and the surveyor doesn't stand back for it. The planner only hears of
  // the marks that are there at the next tick.
  claim if (old @site).roads.panels.has(cell) {
    identical(@site.roads.wear, old @site.roads.wear)
      and identical(@time(), old @time())
      and identical(@planner.without_preview(), (old @planner).without_preview())
      and identical(self, World { ..old self, site: @site, planner: @planner })
  }

  if @site.roads.panels.has(cell) { return @planner.toggle_mark(edit @site, cell) }

  lot = @site.lots.find_where(lot => lot.plot.covers(cell) and lot.remains()) else return
  if @site.lots[lot].is_open {
    @order.move(Stage.all[lot], none)
  } else if @planner.stranded_lots(@site).has(lot) {
    @surveyor_due = @time() + standing_back_seconds
    @planner.peg_spur(lot, @site)
  } else {
    @planner.hurried = lot
  }
}

pub fn World.drop_sketch(edit self) { @sketch = [] }

pub fn World.pull_up_pegs(edit self) {
  claim identical(@site, old @site)

  @planner.pull_up_pegs()
}

pub fn World.move_stage(edit self, stage: Stage, before: Stage?) { @order.move(stage, before) }

// The stage may have closed by itself since its button was pressed, and then there's no refund.
pub fn World.close_stage(edit self, stage: Stage) {
  spec was_open = (old @site).lots[Int(stage)].is_open
  claim @closed_by_hand == old @closed_by_hand + (if was_open { 1 } else { 0 })
  claim not @site.lots[Int(stage)].is_open

  if @order.stages.has(stage) { @closed_by_hand += 1 }
  @order.close(stage, edit @site)
}

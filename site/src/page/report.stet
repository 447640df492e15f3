// The figures and the words that the page shows.
import /site/src/rules/bill { Bill }
import /site/src/rules/cells { Cell, Plot }
import /site/src/town/stages { Stage }
import /site/src/world { World }

// `stage_plots` has every stage's plot, in their table's order.
pub data Report {
  headline: Text = "",
  seconds: Int = 0,
  bill: Bill = Bill {},
  standing: Int = 0,
  aboard: Int = 0,
  counted_out: Int = 0,
  panels_down: Int = 0,
  panels_aboard: Int = 0,
  panels_in_yard: Int = 0,
  has_pegs: Bool = false,
  has_ruts: Bool = false,
  open_stages: List<Stage> = [],
  closed_stages: List<Stage> = [],
  stage_plots: List<Plot> = [],
  marked: Set<Cell> = Set(),
  is_finished: Bool = false,
}

pub fn Report.of(world: World) -> Report {
  Report {
    headline: headline(world),
    seconds: world.seconds(),
    bill: world.bill(),
    standing: world.site.standing(),
    aboard: world.site.aboard(),
    counted_out: world.site.counted_out,
    panels_down: world.site.roads.panels.size,
    panels_aboard: world.site.wagons.sum(wagon => Int(wagon.panels)),
    panels_in_yard: world.site.panels_in_yard,
    has_pegs: world.planner.pegs.cells.size > 0,
    has_ruts: world.site.roads.wear.has_ruts(),
    open_stages: world.order.stages,
    closed_stages: world.order.closed,
    stage_plots: Stage.all.map(stage => world.site.lots[Int(stage)].plot),
    marked: world.site.roads.marked,
    is_finished: world.finished_at is not none,
  }
}

pub fn clock(seconds: Int) -> Text { "{seconds / 60}:{(seconds % 60).zero_pad(2)}" }

pub fn pounds(amount: Int) -> Text { "£{amount.with_commas()}" }

pub fn verdict(total: Int, surveyors: Int) -> Text {
  if total < surveyors {
    return "You beat the surveyor by {pounds(surveyors - total)}."
  }

  if total > surveyors {
    return "You missed the surveyor's bill by {pounds(total - surveyors)}."
  }

  "You matched the surveyor."
}

fn headline(world: World) -> Text {
  if world.finished_at is not none {
    (trips, laid) = (world.planner.trips, world.planner.panels_laid)
    return "The meadow is clear. It took {trips} wagon trips and {laid} panels of new road."
  }

  stranded = world.planner.stranded_lots(world.site).size
  if stranded > 0 {
    return "{stranded.with_noun("lot has", "lots have")} no road. Drag across the meadow to draw one."
  }

  match world.order.stages[..] {
    [] if world.site.standing() == 0 => "The last road is coming up."
    [] => "The music is over, and the last loads are leaving."
    [last] if world.order.encore_began is not none =>
      "An encore! Only the {last.title} Stage is left."
    [last] => "The {last.title} Stage plays on while the rest is carted away."
    else => "Every lot has a road, or pegs for one."
  }
}

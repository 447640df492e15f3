// When each stage closes. A stage's lot has the same number as the stage.
import /site/src/rules/clearance { Clearance, follows_from, has_no_new_marks }
import /site/src/town/stages { Stage }

pub const encore_seconds: F32 = 20.0

// `stages` has those that are still open, from the first that will close to the last. `town_size`
// counts the pieces that aren't part of a stage.
pub type RunningOrder {
  pub readonly stages: List<Stage>,
  pub readonly closed: List<Stage> = [],
  pub readonly encore_began: F32? = none,
  town_size: Int,
}
  claim every stage: Stage { @stages.count(other => other == stage) <= 1 }

// The bands, the crowd and the sidebar go by the running order, and the wagons go by the lots. So
// if these disagreed, a stage could be carted away with its band still playing.
pub spec fn RunningOrder.agrees_with(self, site: Clearance) -> Bool {
  site.lots.size >= Stage.all.size
    and (every stage: Stage { @stages.has(stage) == site.lots[Int(stage)].is_open })
}

// At first the far stages close before the near ones. But the farthest of all is kept for last,
// which makes the last road a long one.
pub fn RunningOrder.new(site: Clearance) -> RunningOrder {
  claim every stage: Stage { result.stages.has(stage) }

  far_to_near = Stage.all.sorted_by(stage => site.lots[Int(stage)].plot.top)
  RunningOrder { stages: far_to_near[1..] + far_to_near[..1], town_size: town_standing(site) }
}

fn town_standing(site: Clearance) -> Int { site.lots[Stage.all.size..].sum(lot => lot.standing()) }

// A stage closes as each fifth of the town goes. The last plays on until there's nothing else left
// but its own road, and then gives an encore.
pub fn RunningOrder.step(edit self, edit site: Clearance, has_spare_road: Bool, time: F32) {
  next = @stages.first() else return
  if @stages.size > 1 {
    fifths_gone = (@town_size - town_standing(site)) * Stage.all.size / @town_size
    if fifths_gone > @closed.size { @close(next, edit site) }
  } else if @encore_began is some(began) {
    if time >= began + encore_seconds { @close(next, edit site) }
  } else if site.counted_out + site.lots[Int(next)].standing() == site.total
      and not has_spare_road {
    @encore_began = time
  }
}

pub fn RunningOrder.close(edit self, stage: Stage, edit site: Clearance) {
  claim if (old self).agrees_with(old site) { @agrees_with(site) }
  claim every other: Stage {
    @stages.has(other) == (other != stage and old @stages.has(other))
  }

  claim follows_from(site, old site) and has_no_new_marks(site, old site)

  _ = @stages.remove(@stages.find(stage) else return)
  @closed.push(stage)
  site.close_stage(Int(stage))
}

// Puts a stage just before another, or else last. Either may have closed while it was being chosen.
pub fn RunningOrder.move(edit self, stage: Stage, before: Stage?) {
  claim every other: Stage { @stages.has(other) == old @stages.has(other) }

  _ = @stages.remove(@stages.find(stage) else return)
  position = match before {
    some(other) => @stages.find(other) else 0
    none => @stages.size
  }

  @stages.insert(position, stage)
}

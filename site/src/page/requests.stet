// What the player can ask of the world, and what it says back.
import /site/src/planner/pegs { Refusal }
import /site/src/rules/cells { Cell }
import /site/src/town/stages { Stage }
import /site/src/world { World }

pub type Request =
  | sketch_to(Cell)
  | finish_sketch
  | drop_sketch
  | choose(Cell)
  | pull_up_pegs
  | move_stage(Stage, before: Stage?)
  | close_stage(Stage)

// Returns a sentence for the player, if there's anything to say.
pub fn carry_out(request: Request, edit world: World) -> Text? {
  {
    match request {
      :sketch_to(cell) => world.sketch_to(cell)
      :finish_sketch => world.finish_sketch()
      :drop_sketch => world.drop_sketch()
      :choose(cell) => world.choose(cell)
      :pull_up_pegs => world.pull_up_pegs()
      :move_stage(stage, before) => world.move_stage(stage, before)
      :close_stage(stage) => world.close_stage(stage)
    }
  } catch Refusal(why) {
    return explain(why)
  }

  none
}

fn explain(refusal: Refusal) -> Text {
  match refusal {
    :too_few_panels(needed, left) => "That road needs {needed.with_noun("panel", "panels")}, and there are {left} to spare. More come back as old roads are lifted."
    :no_way_through => "There's no way through to there yet."
  }
}

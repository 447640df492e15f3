// Players who act at random.
import random
import /site/src/planner/pegs
import /site/src/rules/cells { Cell, columns, gate, rows }
import /site/src/town/stages { Stage }
import /site/src/world { World }

// Does one thing at random, which is usually to draw a long road.
pub fn meddle(edit world: World, edit rng: random.Rng) {
  stage = Stage.all[rng.below(5)]
  match rng.below(30) {
    0 => world.close_stage(stage)
    1 | 2 => world.pull_up_pegs()
    3..=6 => world.move_stage(stage, Stage.all.get(rng.below(6)))
    else => {
      for _ in 0..rng.below(4) {
        world.sketch_to(Cell { x: rng.below(columns), y: rng.below(rows) })
      }

      world.finish_sketch() catch pegs.Refusal(_) {}
    }
  }
}

// Short strokes beside a road make loops and short cuts, which long scribbles seldom do.
pub fn doodle(edit world: World, edit rng: random.Rng) {
  panels = world.site.roads.panels.keys()
  start = panels.get(rng.below(panels.size + 1)) else gate
  for _ in 0..3 {
    world.sketch_to(Cell { x: start.x + rng.below(9) - 4, y: start.y + rng.below(9) - 4 })
  }

  world.finish_sketch() catch pegs.Refusal(_) {}
}

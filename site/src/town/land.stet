// What was here before the festival, and will be here after it.
import random { Rng }
import /site/src/geometry { plot_at }
import /site/src/rules/cells { Plot }

// Nothing can be built on the pond or under an oak, and no road can cross them.
pub data Land { pond: Plot, oaks: List<Plot> }

pub fn Land.new(edit rng: Rng) -> Land {
  pond = plot_at(29 + rng.below(7), 21 + rng.below(3), 8, 5)
  oaks = [(24, 3), (46, 15), (3, 21), (66, 23), (24, 41), (47, 42)].map(
    ((x, y)) => plot_at(x + rng.below(2), y + rng.below(2), 2, 2)
  )

  Land { pond, oaks }
}

pub fn Land.obstacles(self) -> List<Plot> { @oaks + [@pond] }

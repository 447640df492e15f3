// Everything that happens in the meadow. It has nothing on the GPU, so it outlives a lost one.
import random
import ./town/land { Land }
import ./town/pieces { Piece }
import ./town/scenery

pub type World {
  pub readonly land: Land,
  pub readonly scenery: List<Piece>,
  pub readonly time: F32 = 0.0,
}

pub fn World.new(seed: Int) -> World {
  var rng = random.new(seed)
  land = Land.new(edit rng)
  World { scenery: scenery.around(land, edit rng), land }
}

pub fn World.step(edit self, seconds: F32) { @time += seconds }

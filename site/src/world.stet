// Everything that happens in the meadow. It has nothing on the GPU, so it outlives a lost one.
import random
import ./town/land { Land }

pub type World { pub readonly land: Land, pub readonly time: F32 = 0.0 }

pub fn World.new(seed: Int) -> World {
  var rng = random.new(seed)
  World { land: Land.new(edit rng) }
}

pub fn World.step(edit self, seconds: F32) { @time += seconds }

// Everything that happens in the meadow. It has nothing on the GPU, so it outlives a lost one.
import ./rules/clearance { Clearance }
import ./town/layout { Town }
import ./town/stages { Stage }

const wagon_count = 36

pub type World {
  pub readonly town: Town,
  pub readonly site: Clearance,
  pub readonly time: F32 = 0.0,
}

pub fn World.new(seed: Int) -> World {
  town = Town(seed)
  lots = List.filled_by(town.structures.size, k => town.structures[k].lot(k < Stage.all.size))
  World { site: Clearance(lots, town.first_roads, wagon_count), town }
}

pub fn World.step(edit self, seconds: F32) { @time += seconds }

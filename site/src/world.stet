// Everything that happens in the meadow. It has nothing on the GPU, so it outlives a lost one.
import ./planner/planner { Planner }
import ./rules/clearance { Clearance }
import ./town/layout { Town }
import ./town/stages { Stage }

const wagon_count = 48

pub type World {
  pub readonly town: Town,
  pub readonly site: Clearance,
  pub readonly planner: Planner,
}

pub fn World.new(seed: Int) -> World {
  town = Town(seed)
  lots = List.filled_by(town.structures.size, k => town.structures[k].lot(k < Stage.all.size))
  site = Clearance(lots, town.first_roads, wagon_count)
  World { planner: Planner(site, town.land.obstacles()), site, town }
}

pub fn World.time(self) -> F32 { @planner.time() }

// Moves the world on by one tick.
pub fn World.step(edit self) { @planner.step(edit @site) }

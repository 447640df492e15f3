// These run the GPU's loop on the CPU. loads.tests looks for the flying pieces in the picture.
import /site/src/planner/drivers { tick }
import /site/src/rules/clearance { Wagon }

const ticks_per_frame = 6

fn layer_of(world: World) -> Layer { Layer { items: gpu.Buffer.of(place_pieces(world.town)) } }

fn next_frame(edit world: World, edit layer: Layer) {
  for _ in 0..ticks_per_frame { world.step() }
  fly(edit layer, gpu.Buffer.of(load_states(world)), ticks_per_frame * tick / flight_seconds)
}

// The lot of each piece, in the order that the town lists them, and whether it's still standing.
fn roll_call(world: World) -> List<(Size, Bool)> {
  var all = List<(Size, Bool)>()
  for number, lot in world.site.lots {
    for load in lot.loads {
      for rank in 0..load.size { all.push((number, rank < load.standing)) }
    }
  }

  all
}

test "a piece stays put until it's taken, and then flies to a wagon that's loading from its lot" {
  set_time_limit(2m)
  var world = World(1), layer = layer_of(world), launched = 0
  for _ in 0..20 * 60 { world.step() }
  fly(edit layer, gpu.Buffer.of(load_states(world)), 2.0)
  for _ in 0..60 {
    (before, wagons) = (layer.items.read(), copy world.site.wagons)
    next_frame(edit world, edit layer)
    after = layer.items.read()
    expect after.count(placed => placed.flown == 0.0) == world.site.standing()
    for k, (lot, is_standing) in roll_call(world) {
      expect (after[k].flown == 0.0) == is_standing
      if before[k].flown > 0.0 {
        expect after[k].wagon == before[k].wagon
      } else if not is_standing {
        launched += 1
        expect is_loading_at(after[k].wagon, lot, world, wagons)
      }
    }
  }

  expect launched > 1000
}

// Whether a wagon at this place has taken on pieces since `before`, within reach of the lot.
fn is_loading_at(place: Vec2, lot: Size, world: World, before: [Wagon]) -> Bool {
  for number, wagon in world.site.wagons {
    is_there = (world.planner.drivers[number].place - place).length() < 0.5
    has_loaded = wagon.pieces > before[number].pieces
    if is_there and has_loaded and world.site.lots[lot].reaches(wagon.at) { return true }
  }

  false
}

test "a piece is in the air for between 0.4 and 0.7 seconds" {
  set_time_limit(2m)
  var world = World(1), layer = layer_of(world), taken = List<Int>()
  for _ in 0..20 * 60 { world.step() }
  for frame in 0..30 {
    next_frame(edit world, edit layer)
    taken.push(world.site.total - world.site.standing())
    landed = layer.items.read().count(placed => placed.flown >= 1.0)

    // A piece sets off in the frame that it's taken, and each frame is a tenth of a second.
    if frame >= 6 { expect taken[frame - 6] <= landed <= taken[frame - 3] }
  }

  expect taken[29] > taken[0] + 500
}

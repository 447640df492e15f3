// The town's pieces on the GPU. They're sent once, and after that each frame only says how much of
// each load is still standing.
import gpu
import graphics { Sampler, Texture }
import shading { Camera2d, Vec2, abs, transparent }
import /site/src/town/fair { first_turning_part }
import /site/src/town/layout { Town, wheel_lot }
import /site/src/town/pieces { Piece }
import /site/src/world { World }
import ./ground { meadow_size }
import ./layers { Layer, Placed }
import ./look { Look }

const flight_seconds: F32 = 0.6

// `wagon` is where the load's pieces fly to.
data LoadState { standing: u32, wagon: Vec2 }

// Wagons and people are drawn over what's low, and under what's tall. `print` is the town's plan,
// which shows in the grass as the town is taken off it.
pub type TownPicture {
  pub readonly low: Layer,
  pub readonly tall: Layer,
  pub readonly print: Texture,
  updated_at: F32,
}

pub fn TownPicture.new(world: World) -> TownPicture {
  built = place_pieces(world.town)
  all = (built + world.town.scenery.map(piece => Placed { piece })).sorted_by(drawing_order)
  var picture = TownPicture {
    low: Layer { items: gpu.Buffer.of(all.filter(is_low)) },
    tall: Layer { items: gpu.Buffer.of(all.filter(placed => not is_low(placed))) },
    print: print_of(Layer { items: gpu.Buffer.of(all.filter(placed => placed.load > 0)) }),
    updated_at: world.time() - flight_seconds * 2.0,
  }

  picture.update(world)
  picture
}

// Load 0 is kept for the scenery, and never gets any smaller.
fn place_pieces(town: Town) -> List<Placed> {
  var all = List<Placed>(), load: u32 = 0
  for lot, built in town.structures {
    for number, part in built.parts {
      load += 1
      is_on_wheel = lot == wheel_lot and number >= first_turning_part
      for rank, piece in part.pieces {
        all.push(Placed { piece, load, rank: u32(rank), is_on_wheel })
      }
    }
  }

  all
}

fn load_states(world: World) -> List<LoadState> {
  var states: List<LoadState> = [LoadState { standing: 1, wagon: Vec2.zero() }]
  for number, lot in world.site.lots {
    wagon = world.planner.loading_places.get(number) else Vec2.zero()
    for load in lot.loads {
      states.push(LoadState { standing: u32(load.standing), wagon })
    }
  }

  states
}

// Higher pieces are drawn over lower ones. The wheel's keep changing height, so they go last, a
// part at a time.
fn drawing_order(placed: Placed) -> F32 {
  if placed.is_on_wheel { 100.0 + F32(placed.load) } else { placed.piece.center.z }
}

fn is_low(placed: Placed) -> Bool {
  Piece { shape, center, across, down, .. } = placed.piece
  shape != :canvas and center.z + abs(across.z) + abs(down.z) < 0.26
}

fn print_of(layer: Layer) -> Texture {
  (width, height) = (2016, 1344)
  look = Look(Camera2d { top_left: Vec2.zero(), size: meadow_size }, height)
  graphics.create_texture_by_drawing(
    width,
    height,
    transparent,
    (edit pass) => layer.draw_plan(edit pass, look),
    format: :rgba8,
    sampler: Sampler { repeats: false },
  )
}

// Moves each piece that has been taken a little farther toward its wagon.
pub fn TownPicture.update(edit self, world: World) {
  loads = gpu.Buffer.of(load_states(world))
  share = (world.time() - @updated_at) / flight_seconds
  @updated_at = world.time()
  @tall.wheel = world.wheel
  fly(edit @low, loads, share)
  fly(edit @tall, loads, share)
}

fn fly(edit layer: Layer, loads: gpu.Buffer<LoadState>, share: F32) {
  layer.items.each((_, edit placed) => {
    load = loads.items()[placed.load]
    if placed.rank >= load.standing and placed.flown < 1.0 {
      if placed.flown == 0.0 { placed.wagon = load.wagon }

      // Some pieces fly faster than others, so a row doesn't leave as one lump.
      placed.flown += share * (0.9 + shading.fract(F32(placed.rank) * 0.618) * 0.6)
    }
  })
}

// The town's pieces on the GPU. They're sent once, and after that each frame only says how much of
// each load is still standing.
import gpu
import graphics { RenderPass }
import shading { Vec2, Vec4, abs, gray, vec2 }
import /site/src/rules/clearance { Clearance }
import /site/src/town/layout { Town }
import /site/src/town/pieces { Piece, lean }
import ./light { Light }
import ./look { Look }
import ./shapes { Spot, corners_per_piece }

const upward = vec2(0.0, -lean)

// `load` counts through all of the lots' loads, and `rank` is the piece's place in its load.
data Placed { piece: Piece, load: u32, rank: u32 }

data LoadState { standing: u32 }

// Wagons and people are drawn over what's low, and under what's tall.
pub type TownPicture {
  low: gpu.Buffer<Placed>,
  tall: gpu.Buffer<Placed>,
  loads: gpu.Buffer<LoadState>,
}

pub fn TownPicture.new(town: Town, site: Clearance) -> TownPicture {
  // The scenery is load 0, which never gets any smaller.
  var all = town.scenery.map(piece => Placed { piece, load: 0, rank: 0 }), load: u32 = 0
  for built in town.structures {
    for part in built.parts {
      load += 1
      for rank, piece in part.pieces { all.push(Placed { piece, load, rank: u32(rank) }) }
    }
  }

  all.sort_by(placed => placed.piece.center.z)
  TownPicture {
    low: gpu.Buffer.of(all.filter(placed => is_low(placed.piece))),
    tall: gpu.Buffer.of(all.filter(placed => not is_low(placed.piece))),
    loads: gpu.Buffer.of(load_states(site)),
  }
}

fn is_low(piece: Piece) -> Bool {
  piece.shape != :canvas and piece.center.z + abs(piece.across.z) + abs(piece.down.z) < 0.26
}

fn load_states(site: Clearance) -> List<LoadState> {
  var states: List<LoadState> = [LoadState { standing: 1 }]
  for lot in site.lots {
    for load in lot.loads { states.push(LoadState { standing: u32(load.standing) }) }
  }

  states
}

pub fn TownPicture.update(edit self, site: Clearance) { @loads = gpu.Buffer.of(load_states(site)) }

fn Placed.is_standing(self, loads: gpu.Buffer<LoadState>) -> Bool {
  @rank < loads.items()[@load].standing
}

pub fn TownPicture.draw_shadows(self, edit pass: RenderPass, look: Look) {
  pass.draw(
    :triangles,
    @tall.size * corners_per_piece,
    1,
    :max,
    (number, _) => corner(@tall, @loads, number, look.shadow_fall, look),
    (_, spot, _) => gray(spot.paint(look).a).opaque(),
  )
}

pub fn TownPicture.draw(self, edit pass: RenderPass, light: Light, is_tall: Bool) {
  layer = if is_tall { @tall } else { @low }
  pass.draw(
    :triangles,
    layer.size * corners_per_piece,
    1,
    :alpha,
    (number, _) => corner(layer, @loads, number, upward, light.look),
    (_, spot, _) => {
      spot.paint(light.look) * (if is_tall { light.high() } else { light.low(spot.place) }).opaque()
    },
  )
}

// A layer is drawn as one long list of triangles. With an instance for each piece, a GPU that's in
// software takes seconds over a frame.
fn corner(
  layer: gpu.Buffer<Placed>,
  loads: gpu.Buffer<LoadState>,
  number: Size,
  slant: Vec2,
  look: Look,
) -> (Vec4, Spot)? {
  placed = layer.items()[u32.wrap(number) / corners_per_piece]
  if not placed.is_standing(loads) { return none }
  spot = shapes.corner_of(placed.piece, u32.wrap(number) % corners_per_piece, slant, look)
  (look.view.project(spot.place), spot)
}

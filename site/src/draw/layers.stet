// Drawing a layer of pieces, in the picture or as shadows.
//
// A layer is one long list of triangles. With an instance for each piece, a GPU that's in software
// takes seconds over a frame.
import gpu
import graphics { RenderPass }
import shading { Vec2, Vec4, gray, vec2 }
import /site/src/town/fair { Wheel }
import /site/src/town/pieces { Piece, lean }
import ./light { Light }
import ./look { Look }
import ./shapes { Spot, corners_per_piece }

// `load` counts through all of the lots' loads,
// and `rank` is the piece's place in its load. `flown` goes from 0.0 to 1.0 on its way to a wagon.
pub data Placed {
  piece: Piece,
  load: u32 = 0,
  rank: u32 = 0,
  is_on_wheel: Bool = false,
  flown: F32 = 0.0,
  wagon: Vec2 = Vec2.zero(),
}

pub type Layer { pub items: gpu.Buffer<Placed>, pub wheel: Wheel = Wheel {} }

pub fn Layer.of(pieces: [Piece]) -> Layer {
  Layer { items: gpu.Buffer.of(pieces.map(piece => Placed { piece })) }
}

// A piece that has been taken is tossed to its wagon in an arc, and shrinks as it's stowed.
fn Placed.now(self, wheel: Wheel) -> Piece {
  piece = if @is_on_wheel { wheel.turned(@piece) } else { @piece }
  arc = shading.vec3(0.0, 0.0, @flown * (1.0 - @flown) * 4.0)
  size = 1.0 - @flown * @flown * 0.5
  Piece {
    ..piece,
    center: piece.center.mix(pieces.raised(@wagon, 0.2), @flown) + arc,
    across: piece.across * size,
    down: piece.down * size,
  }
}

fn Layer.corner(self, number: Size, slant: Vec2, look: Look) -> (Vec4, Spot)? {
  placed = @items.items()[u32.wrap(number) / corners_per_piece]
  if placed.flown >= 1.0 { return none }
  spot = shapes.corner_of(placed.now(@wheel), u32.wrap(number) % corners_per_piece, slant, look)
  (look.view.project(spot.place), spot)
}

// Only a layer that `is_low` has shadows fall on it.
pub fn Layer.draw(self, edit pass: RenderPass, light: Light, is_low: Bool) {
  pass.draw(
    :triangles,
    @items.size * corners_per_piece,
    1,
    :alpha,
    (number, _) => @corner(number, vec2(0.0, -lean), light.look),
    (_, spot, _) => {
      falling = if is_low { light.low(spot.place) } else { light.high(spot.place) }
      spot.paint(light.look) * (falling + spot.inner_light() * light.look.sky.darkness).opaque()
    },
  )
}

pub fn Layer.draw_shadows(self, edit pass: RenderPass, look: Look) {
  pass.draw(
    :triangles,
    @items.size * corners_per_piece,
    1,
    :max,
    (number, _) => @corner(number, look.sky.shadow_fall, look),
    (_, spot, _) => gray(spot.paint(look).a).opaque(),
  )
}

// The layer as it's seen from straight above, with no light on it.
pub fn Layer.draw_plan(self, edit pass: RenderPass, look: Look) {
  pass.draw(
    :triangles,
    @items.size * corners_per_piece,
    1,
    :alpha,
    (number, _) => @corner(number, Vec2.zero(), look),
    (_, spot, _) => spot.paint(look),
  )
}

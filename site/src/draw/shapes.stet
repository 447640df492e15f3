// The shaders that place each piece in the picture, and cut out its shape.
import shading { Rgb, Rgba, Vec2, Vec3, abs, noise, saturate, sin, smoothstep, vec2 }
import /site/src/town/pieces { Piece, Shape }
import ./look { Look }

// Each piece is drawn as two triangles.
pub const corners_per_piece = 6

// One point of a piece. `at` is in the piece's own coordinates, which run from -1.0 to 1.0 each
// way, and `pixel` is the size of a pixel in those. `place` is where it's drawn.
pub data Spot {
  shape: Shape,
  color: Rgb,
  taper: F32,
  seed: Vec2,
  at: Vec2,
  pixel: Vec2,
  place: Vec2,
}

// A corner of the piece's triangles, when each unit of height moves it by `slant`. They're a pixel
// larger than the piece all round, which leaves room for a smooth edge.
pub fn corner_of(piece: Piece, number: u32, slant: Vec2, look: Look) -> Spot {
  (across, down) = (slanted(piece.across, slant), slanted(piece.down, slant))
  area = max(abs(across.cross(down)), 0.00001)
  pixel = (vec2(down.length(), across.length()) * (look.pixel / area)).min(vec2(6.0, 6.0))
  is_right = number == 1 or number == 3 or number == 5
  is_below = number == 2 or number == 4 or number == 5
  side = vec2(if is_right { 1.0 } else { -1.0 }, if is_below { 1.0 } else { -1.0 })
  at = side * (vec2(1.0 + abs(piece.taper), 1.0) + pixel)
  place = slanted(piece.center, slant) + across * at.x + down * at.y
  Spot {
    shape: piece.shape,
    color: piece.color,
    taper: piece.taper,
    seed: piece.center.xy(),
    at,
    pixel,
    place,
  }
}

fn slanted(place: Vec3, slant: Vec2) -> Vec2 { place.xy() + slant * place.z }

// The color here, before any light falls on it.
pub fn Spot.paint(self, look: Look) -> Rgba {
  (shade, coverage) = match @shape {
    :sheet => sheet(@at, @pixel, @taper, 0.3)
    :canvas => sheet(@at, @pixel, @taper, 0.1)
    :rod => (1.0, band(@at.x, 1.0, @pixel.x) * band(@at.y, 1.0, @pixel.y))
    :chair => chair(@at, @pixel.x)
    :disc | :lamp =>
      (1.0 - min(@at.length_squared(), 1.0) * 0.15, band(@at.length(), 1.0, @pixel.x))
    :flag => flag(@at, @pixel, look.time * 5.0 + @seed.x * 3.0)
    :leaves => leaves(@at, @pixel.x, @seed)
  }

  (@color * max(shade, 0.0)).with_alpha(coverage)
}

// After dark, a tent is lit from inside.
pub fn Spot.inner_light(self) -> Rgb {
  if @shape == :canvas { shading.rgb(0.5, 0.32, 0.1) } else { shading.black }
}

// How much of a pixel at x lies within `half_width` of zero. It's right even for a band that's
// thinner than the pixel, so distant poles fade and don't flicker.
fn band(x: F32, half_width: F32, pixel: F32) -> F32 {
  saturate((half_width - x) / pixel + 0.5) - saturate((-half_width - x) / pixel + 0.5)
}

// Sheets overlap by half a pixel, or the grass would show through every seam. The seams are drawn
// back in when they're large enough to see.
fn sheet(at: Vec2, pixel: Vec2, taper: F32, seam_depth: F32) -> (F32, F32) {
  inside = (vec2(1.0 + taper * at.y, 1.0) - at.abs()) / pixel
  seam = saturate(1.0 - min(inside.x, inside.y)) * smoothstep(0.6, 0.15, pixel.x)
  (1.0 - seam * seam_depth, saturate(inside.x + 1.0) * saturate(inside.y + 1.0))
}

// From above, a chair is a rounded seat with a darker back.
fn chair(at: Vec2, pixel: F32) -> (F32, F32) {
  rounded = (at.abs() - 0.55).max(Vec2.zero()).length() + 0.55
  back = saturate((at.y - 0.4) / pixel + 0.5)
  (1.05 - back * 0.5, band(rounded, 1.0, pixel))
}

// A pennant, which is held at its left side and ripples toward its tip.
fn flag(at: Vec2, pixel: Vec2, phase: F32) -> (F32, F32) {
  along = at.x * 0.5 + 0.5
  wave = sin(along * 5.0 - phase)
  width = band(at.y - wave * along * 0.45, max(1.0 - along, 0.0) * 0.9, pixel.y)
  (1.0 + wave * 0.15, width * band(at.x, 1.0, pixel.x))
}

fn leaves(at: Vec2, pixel: F32, seed: Vec2) -> (F32, F32) {
  tufts = noise(at * 3.0 + seed * 7.0)
  lit = 0.95 - at.x * 0.25 - at.y * 0.3 + (tufts - 0.5) * 0.5
  (lit, band(at.length() + tufts * 0.3, 1.0, pixel))
}

// The shaders that cut each piece's shape out of a quad.
import shading { Quad, Rgba, Vec2, Vec3, abs, noise, saturate, sin, smoothstep, vec2 }
import /site/src/town/pieces { Piece, flatten }
import ./look { Look }

// A piece as the picture has it. Its own coordinates run from -1.0 to 1.0 each way, and `pixel` is
// the size of a pixel in those.
pub data Outline { quad: Quad, pixel: Vec2, extent: Vec2 }

// The quad is a pixel larger than the piece all round, which leaves room for a smooth edge.
fn outline(center: Vec2, across: Vec2, down: Vec2, taper: F32, look: Look) -> Outline {
  area = max(abs(across.cross(down)), 0.00001)
  pixel = (vec2(down.length(), across.length()) * (look.pixel / area)).min(vec2(6.0, 6.0))
  extent = vec2(1.0 + abs(taper), 1.0) + pixel
  Outline { quad: Quad { center, across: across * extent.x, down: down * extent.y }, pixel, extent }
}

pub fn body_of(piece: Piece, look: Look) -> Outline {
  outline(flatten(piece.center), flatten(piece.across), flatten(piece.down), piece.taper, look)
}

pub fn shadow_of(piece: Piece, look: Look) -> Outline {
  (center, across) = (cast(piece.center, look), cast(piece.across, look))
  outline(center, across, cast(piece.down, look), piece.taper, look)
}

fn cast(place: Vec3, look: Look) -> Vec2 { place.xy() + look.shadow_fall * place.z }

// The piece's color at a point of its quad, before any light falls on it.
pub fn color_at(piece: Piece, outline: Outline, uv: Vec2, look: Look) -> Rgba {
  (at, pixel) = ((uv * 2.0 - 1.0) * outline.extent, outline.pixel)
  (shade, coverage) = match piece.shape {
    :sheet => sheet(at, pixel, piece.taper, 0.3)
    :canvas => sheet(at, pixel, piece.taper, 0.1)
    :rod => (1.0 - at.y * 0.15, band(at.x, 1.0, pixel.x) * band(at.y, 1.0, pixel.y))
    :chair => chair(at, pixel.x)
    :disc | :lamp => (1.0 - at.length_squared() * 0.15, band(at.length(), 1.0, pixel.x))
    :flag => flag(at, pixel, look.time * 5.0 + piece.center.x * 3.0)
    :leaves => leaves(at, pixel.x, piece.center.xy())
  }

  (piece.color * max(shade, 0.0)).with_alpha(coverage)
}

// How much of a pixel at x lies within `half_width` of zero. It's right even for a band that's
// thinner than the pixel, so distant poles fade and don't flicker.
fn band(x: F32, half_width: F32, pixel: F32) -> F32 {
  saturate((half_width - x) / pixel + 0.5) - saturate((-half_width - x) / pixel + 0.5)
}

// Sheets overlap by half a pixel, or the grass would show through every seam. The seams are drawn
// back in when they're large enough to see.
fn sheet(at: Vec2, pixel: Vec2, taper: F32, seam_depth: F32) -> (F32, F32) {
  inside = (vec2(1.0 + taper * at.y, 1.0) - at.abs()) / pixel
  seam = saturate(1.0 - min(inside.x, inside.y)) * smoothstep(0.6, 0.15, pixel.x)
  (1.0 - seam * seam_depth, saturate(inside.x + 1.0) * saturate(inside.y + 1.0))
}

// From above, a chair is a rounded seat with a darker back.
fn chair(at: Vec2, pixel: F32) -> (F32, F32) {
  rounded = (at.abs() - 0.55).max(Vec2.zero()).length() + 0.55
  back = saturate((at.y - 0.4) / pixel + 0.5)
  (1.05 - back * 0.5, band(rounded, 1.0, pixel))
}

// A pennant, which is held at its left side and ripples toward its tip.
fn flag(at: Vec2, pixel: Vec2, phase: F32) -> (F32, F32) {
  along = at.x * 0.5 + 0.5
  wave = sin(along * 5.0 - phase)
  width = band(at.y - wave * along * 0.45, max(1.0 - along, 0.0) * 0.9, pixel.y)
  (1.0 + wave * 0.15, width * band(at.x, 1.0, pixel.x))
}

fn leaves(at: Vec2, pixel: F32, seed: Vec2) -> (F32, F32) {
  tufts = noise(at * 3.0 + seed * 7.0)
  lit = 0.95 - at.x * 0.25 - at.y * 0.3 + (tufts - 0.5) * 0.5
  (lit, band(at.length() + tufts * 0.3, 1.0, pixel))
}

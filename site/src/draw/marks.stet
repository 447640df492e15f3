// The cross that's drawn on each marked panel.
import gpu
import graphics { RenderPass }
import shading { Quad, Rgba, Vec2, abs, vec2, white }
import /site/src/geometry { middle_of }
import /site/src/rules/cells { Cell }
import ./look { Look }

pub const cross_color = white

// A cross's reach is how far its arms go across and down from its middle. A panel is only a few
// pixels wide on a phone, so there its cross is larger than it is.
const reach_in_cells: F32 = 0.36
const least_reach_in_pixels: F32 = 3.0

// These two are shares of the reach.
const arm_radius: F32 = 0.26
const rim_width: F32 = 0.28

const least_rim_in_pixels: F32 = 1.6

// From its middle, a cross covers its reach, the round end of an arm, and the rim, which is the
// greatest share of the smallest cross. This is twice that, rounded up to a tenth.
const widest_rim = max(rim_width, least_rim_in_pixels / least_reach_in_pixels)
const width_in_reaches = ((1.0 + arm_radius + widest_rim) * 2.0 * 10.0).ceil() / 10.0

// `css_pixel` is in cells.
fn reach_of_cross(css_pixel: F32) -> F32 { max(reach_in_cells, css_pixel * least_reach_in_pixels) }

// How many CSS pixels wide a cross is, with its rim.
pub fn width_of_cross(css_pixel: F32) -> F32 {
  reach_of_cross(css_pixel) * width_in_reaches / css_pixel
}

pub fn draw(edit pass: RenderPass, marked: Set<Cell>, look: Look, css_pixel: F32) {
  reach = reach_of_cross(css_pixel)
  pass.draw_quads(
    gpu.Buffer.of(marked.map(middle_of)),
    :alpha,
    center => Quad.square(center, reach * 2.0 + look.pixel),
    (pixel, center) => cross_at(pixel.position_2d() - center, reach, look),
  )
}

// No light or shadow falls on a cross, and it has a black rim, so it's plain on any panel at any
// hour.
fn cross_at(offset: Vec2, reach: F32, look: Look) -> Rgba {
  folded = vec2(abs(offset.x), abs(offset.y))
  along = min((folded.x + folded.y) / 2.0, reach)
  off_line = (folded - vec2(along, along)).length() - reach * arm_radius
  rim = max(reach * rim_width, look.pixel * least_rim_in_pixels)
  (cross_color * look.coverage(off_line)).with_alpha(look.coverage(off_line - rim))
}

// The marks that are drawn over the picture, for the player: pegs, sketches, outlines and
// crosses.
import gpu
import graphics { RenderPass }
import shading { Quad, Rgba, Vec2, abs, clamp, srgb, vec2, white }
import /site/src/geometry { center_of, middle_of, outside_box, size_of }
import /site/src/inspection { Inspection }
import /site/src/rules/cells { Cell, Plot }
import /site/src/world { World }
import ./look { Look }

pub const peg_color = srgb(0xffe14a)
pub const cross_color = white

// A rounded rectangle. If it isn't filled, it's an outline.
data Mark { center: Vec2, half_size: Vec2, color: Rgba, is_filled: Bool }

fn dot(cell: Cell, radius: F32, color: Rgba) -> Mark {
  Mark { center: middle_of(cell), half_size: vec2(radius, radius), color, is_filled: true }
}

fn outline(plot: Plot, color: Rgba) -> Mark {
  Mark { center: center_of(plot), half_size: size_of(plot) / 2.0 + 0.2, color, is_filled: false }
}

// A lot that has no road is outlined. The outline turns white as a stroke comes within reach of it.
fn marks_of(world: World) -> List<Mark> {
  var marks = world.planner.stranded_lots(world.site).map(number => {
    lot = world.site.lots[number]
    is_reached = world.sketch.any(cell => lot.reaches(cell))
    outline(lot.plot, (if is_reached { white } else { peg_color }).opaque())
  })

  for peg in world.planner.pegs.cells { marks.push(dot(peg, 0.22, peg_color.opaque())) }
  for cell in world.sketch { marks.push(dot(cell, 0.42, white.with_alpha(0.8))) }
  marks
}

// A dot would blur a cross, so a marked panel has none.
fn highlights(inspected: Inspection?, marked: Set<Cell>) -> List<Mark> {
  seen = inspected else return []
  seen.plots.map(plot => outline(plot, white.opaque()))
    + seen.way_out.filter(cell => not marked.has(cell)).map(cell => dot(cell, 0.2, white.opaque()))
}

// `css_pixel` is in cells. A phone has several of its own pixels to each, so a line that was
// measured in those would be a hair.
pub fn draw(
  edit pass: RenderPass,
  world: World,
  inspected: Inspection?,
  look: Look,
  css_pixel: F32,
) {
  marked = world.site.roads.marked
  pass.draw_quads(
    gpu.Buffer.of(marks_of(world) + highlights(inspected, marked)),
    :alpha,
    mark => Quad.rectangle(
      mark.center,
      (mark.half_size + css_pixel * 3.0 + look.pixel * 2.0) * 2.0,
      0.0,
    ),
    (pixel, mark) => mark.color_at(pixel.position_2d(), look, css_pixel),
  )

  reach = reach_of_cross(css_pixel)
  pass.draw_quads(
    gpu.Buffer.of(marked.map(middle_of)),
    :alpha,
    center => Quad.square(center, reach * 2.0 + look.pixel),
    (pixel, center) => cross_at(pixel.position_2d() - center, reach, look),
  )
}

// A panel is only a few pixels wide on a phone, so there its cross is larger than it is.
fn reach_of_cross(css_pixel: F32) -> F32 { max(0.36, css_pixel * 3.0) }

// How many CSS pixels wide a cross is, with its rim.
pub fn width_of_cross(css_pixel: F32) -> F32 { reach_of_cross(css_pixel) * 3.6 / css_pixel }

// No light or shadow falls on a cross, and it has a black rim, so it's plain on any panel at any
// hour.
fn cross_at(offset: Vec2, reach: F32, look: Look) -> Rgba {
  folded = vec2(abs(offset.x), abs(offset.y))
  along = min((folded.x + folded.y) / 2.0, reach)
  off_line = (folded - vec2(along, along)).length() - reach * 0.26
  rim = max(reach * 0.28, look.pixel * 1.6)
  (cross_color * look.coverage(off_line)).with_alpha(look.coverage(off_line - rim))
}

// A dark rim keeps a mark clear against pale canvas and bright grass.
fn Mark.color_at(self, at: Vec2, look: Look, css_pixel: F32) -> Rgba {
  outside = outside_box(at - @center, @half_size - 0.2) - 0.2
  if @is_filled {
    return (@color.rgb() * look.coverage(outside)).with_alpha(
      @color.a * look.coverage(outside - look.pixel)
    )
  }

  // A line under two of the screen's pixels wide would be dimmed wherever it fell between them.
  off_line = abs(outside) - max(clamp(0.085, css_pixel * 0.7, css_pixel * 2.0), look.pixel)
  (line, rim) = (look.coverage(off_line), look.coverage(off_line - css_pixel * 0.8) * 0.65)
  (@color.rgb() * line).with_alpha(@color.a * max(line, rim))
}

// The dots and outlines that are drawn over the picture, for pegs, sketches, lots and ways out.
import gpu
import graphics { RenderPass }
import shading { Quad, Rgba, Vec2, abs, clamp, srgb, vec2, white }
import /site/src/geometry { center_of, middle_of, outside_box, size_of }
import /site/src/inspection { Inspection }
import /site/src/rules/cells { Cell, Plot }
import /site/src/world { World }
import ./look { Look }

pub const peg_color = srgb(0xffe14a)

// A rounded rectangle. If it isn't filled, it's an outline.
data Overlay { center: Vec2, half_size: Vec2, color: Rgba, is_filled: Bool }

fn dot(cell: Cell, radius: F32, color: Rgba) -> Overlay {
  Overlay { center: middle_of(cell), half_size: vec2(radius, radius), color, is_filled: true }
}

fn outline(plot: Plot, color: Rgba) -> Overlay {
  Overlay { center: center_of(plot), half_size: size_of(plot) / 2.0 + 0.2, color, is_filled: false }
}

// A lot that has no road is outlined. The outline turns white as a stroke comes within reach of it.
fn overlays_of(world: World) -> List<Overlay> {
  var overlays = world.planner.stranded_lots(world.site).map(number => {
    lot = world.site.lots[number]
    is_reached = world.sketch.any(cell => lot.reaches(cell))
    outline(lot.plot, (if is_reached { white } else { peg_color }).opaque())
  })

  for peg in world.planner.pegs.cells { overlays.push(dot(peg, 0.22, peg_color.opaque())) }
  for cell in world.sketch { overlays.push(dot(cell, 0.42, white.with_alpha(0.8))) }
  overlays
}

// A dot would blur a cross, so a marked panel has none.
fn highlights(inspected: Inspection?, marked: Set<Cell>) -> List<Overlay> {
  seen = inspected else return []
  seen.plots.map(plot => outline(plot, white.opaque()))
    + seen.way_out.filter(cell => not marked.has(cell)).map(cell => dot(cell, 0.2, white.opaque()))
}

// `css_pixel` is in cells. A phone has several of its own pixels to each, so a line that was
// measured in those would be a hair.
pub fn draw(
  edit pass: RenderPass,
  world: World,
  inspected: Inspection?,
  look: Look,
  css_pixel: F32,
) {
  pass.draw_quads(
    gpu.Buffer.of(overlays_of(world) + highlights(inspected, world.site.roads.marked)),
    :alpha,
    overlay => Quad.rectangle(
      overlay.center,
      (overlay.half_size + css_pixel * 3.0 + look.pixel * 2.0) * 2.0,
      0.0,
    ),
    (pixel, overlay) => overlay.color_at(pixel.position_2d(), look, css_pixel),
  )
}

// A dark rim keeps an overlay clear against pale canvas and bright grass.
fn Overlay.color_at(self, at: Vec2, look: Look, css_pixel: F32) -> Rgba {
  outside = outside_box(at - @center, @half_size - 0.2) - 0.2
  if @is_filled {
    return (@color.rgb() * look.coverage(outside)).with_alpha(
      @color.a * look.coverage(outside - look.pixel)
    )
  }

  // A line under two of the screen's pixels wide would be dimmed wherever it fell between them.
  off_line = abs(outside) - max(clamp(0.085, css_pixel * 0.7, css_pixel * 2.0), look.pixel)
  (line, rim) = (look.coverage(off_line), look.coverage(off_line - css_pixel * 0.8) * 0.65)
  (@color.rgb() * line).with_alpha(@color.a * max(line, rim))
}

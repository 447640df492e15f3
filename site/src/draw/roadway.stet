// The road panels.
import gpu
import graphics { RenderPass }
import shading { Quad, Rgba, Vec2, abs, sin, srgb, vec2 }
import /site/src/geometry { middle_of, outside_box }
import /site/src/rules/roads { Roads }
import ./light { Light }
import ./look { Look }

pub const plate = srgb(0x59606e)
pub const curb = srgb(0xc9ced6)

// `toward_gate` is the way that the panel's signpost points.
data Panel { center: Vec2, toward_gate: Vec2 }

pub fn draw_panels(edit pass: RenderPass, roads: Roads, light: Light) {
  panels = roads.panels.map((cell, sign) => {
    Panel { center: middle_of(cell), toward_gate: middle_of(sign.next) - middle_of(cell) }
  })

  pass.draw_quads(
    gpu.Buffer.of(panels),
    :alpha,
    panel => Quad.square(panel.center, 0.5 + light.look.pixel),
    (pixel, panel) => {
      at = pixel.position_2d()
      panel.color_at(at - panel.center, light.look) * light.low(at).opaque()
    },
  )
}

// A ribbed plate with a bright rim, and a chevron that points the way out.
fn Panel.color_at(self, offset: Vec2, look: Look) -> Rgba {
  (along, across) = (offset.dot(@toward_gate), offset.cross(@toward_gate))
  outside = outside_box(offset, vec2(0.45, 0.45)) - 0.05
  ribs = sin(along * 50.0) * 0.15 * look.shows(0.1)
  chevron = look.coverage(max(abs(along + abs(across) - 0.08) - 0.03, abs(across) - 0.13))
  rim = 1.0 - look.coverage(outside + 0.035)
  (plate * (1.0 + ribs)).mix(curb, max(chevron * 0.35, rim * 0.4))
    .with_alpha(look.coverage(outside))
}

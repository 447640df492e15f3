// The road panels, and the prints that they leave.
import gpu
import graphics { RenderPass }
import shading { Quad, Rgba, Vec2, abs, noise, sin, smoothstep, srgb, vec2 }
import /site/src/geometry { middle_of, outside_box }
import /site/src/world { World }
import ./ground
import ./light { Light }
import ./look { Look }

pub const plate = srgb(0x59606e)
pub const curb = srgb(0xc9ced6)
pub const rust = srgb(0xa34e48)

// `toward_gate` is the way that the panel's signpost points. One that `is_spare` is due to be
// lifted.
data Panel { center: Vec2, toward_gate: Vec2, is_spare: Bool }

// Wherever a panel has been, the grass is pale.
pub fn draw_prints(edit pass: RenderPass, world: World, light: Light) {
  pass.draw_quads(
    gpu.Buffer.of(world.planner.laid_at.map((cell, _) => middle_of(cell))),
    :alpha,
    center => Quad.square(center, 0.6),
    (pixel, center) => {
      at = pixel.position_2d()
      edge = outside_box(at - center, vec2(0.36, 0.36)) + (noise(at * 5.0) - 0.5) * 0.12
      depth = smoothstep(0.2, 0.04, edge) * (0.3 + noise(at * 1.3) * 0.16)
      (ground.straw * ground.blades(at, light.look) * light.low(at)).with_alpha(depth)
    },
  )
}

pub fn draw_panels(edit pass: RenderPass, world: World, light: Light) {
  panels = world.site.roads.panels.map((cell, sign) => Panel {
    center: middle_of(cell),
    toward_gate: middle_of(sign.next) - middle_of(cell),
    is_spare: world.planner.survey.spare.has(cell),
  })

  pass.draw_quads(
    gpu.Buffer.of(panels),
    :alpha,
    panel => Quad.square(panel.center, 0.5 + light.look.pixel),
    (pixel, panel) => {
      at = pixel.position_2d()
      panel.color_at(at - panel.center, light.look) * light.low(at).opaque()
    },
  )
}

// A ribbed plate with a bright rim, and a chevron that points the way out.
fn Panel.color_at(self, offset: Vec2, look: Look) -> Rgba {
  (along, across) = (offset.dot(@toward_gate), offset.cross(@toward_gate))
  outside = outside_box(offset, vec2(0.45, 0.45)) - 0.05
  ribs = sin(along * 50.0) * 0.15 * look.shows(0.1)
  chevron = look.coverage(max(abs(along + abs(across) - 0.08) - 0.03, abs(across) - 0.13))
  rim = 1.0 - look.coverage(outside + 0.035)
  ((if @is_spare { rust } else { plate }) * (1.0 + ribs)).mix(curb, max(chevron * 0.35, rim * 0.4))
    .with_alpha(look.coverage(outside))
}

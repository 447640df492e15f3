// The road panels, and the prints that they leave.
import gpu
import graphics { RenderPass }
import shading { Quad, Rgb, Rgba, Vec2, abs, noise, saturate, sin, smoothstep, srgb, vec2 }
import /site/src/geometry { middle_of, outside_box }
import /site/src/rules/cells { Cell }
import /site/src/rules/wear { Wear, rutting_wear }
import /site/src/town/layout { piece_total }
import /site/src/world { World }
import ./ground
import ./light { Light }
import ./look { Look }

pub const plate = srgb(0x59606e)
pub const curb = srgb(0xc9ced6)
pub const rust = srgb(0xa34e48)
const splashes = srgb(0x705630)
pub const clay = srgb(0xc79a45)
pub const furrow = srgb(0x2b1c0e)
const light_scar = srgb(0x9a7443)
const deep_scar = srgb(0x452a16)

// `mud` goes from 0.0 to 1.0 as a cell comes to rut, and `depth` as a rut comes to have borne the
// whole town.
data Harm { is_rutted: Bool, mud: F32, depth: F32 }

fn Harm.of(wear: Wear, cell: Cell) -> Harm {
  Harm {
    is_rutted: wear.is_rutted(cell),
    mud: saturate(F32(wear.at(cell)) / F32(rutting_wear)),
    depth: saturate(F32(Int(wear.at(cell)) - rutting_wear) / F32(piece_total - rutting_wear)),
  }
}

// `toward_gate` is the way that the panel's signpost points. One that `is_spare` is due to be
// lifted.
data Panel { center: Vec2, toward_gate: Vec2, is_spare: Bool, harm: Harm }

data Print { center: Vec2, harm: Harm }

// Wherever a panel has been, the grass is pale, or else scarred by its ruts.
pub fn draw_prints(edit pass: RenderPass, world: World, light: Light) {
  prints = world.planner.laid_at.map((cell, _) => Print {
    center: middle_of(cell),
    harm: Harm.of(world.site.roads.wear, cell),
  })

  // A scar's ragged edge goes over its pale neighbors.
  pass.draw_quads(
    gpu.Buffer.of(prints.sorted_by(print => print.harm.is_rutted)),
    :alpha,
    print => Quad.square(print.center, 0.6),
    (pixel, print) => {
      at = pixel.position_2d()
      edge = outside_box(at - print.center, vec2(0.36, 0.36)) + (noise(at * 5.0) - 0.5) * 0.12
      (color, strength) = if print.harm.is_rutted {
        (light_scar.mix(deep_scar, print.harm.depth.sqrt()), F32(0.95))
      } else {
        (ground.straw, 0.3 + noise(at * 1.3) * 0.16)
      }

      (color * ground.blades(at, light.look) * light.low(at)).with_alpha(
        smoothstep(0.2, 0.04, edge) * strength
      )
    },
  )
}

pub fn draw_panels(edit pass: RenderPass, world: World, light: Light) {
  panels = world.site.roads.panels.map((cell, sign) => Panel {
    center: middle_of(cell),
    toward_gate: middle_of(sign.next) - middle_of(cell),
    is_spare: world.planner.shown_plan().spare.has(cell),
    harm: Harm.of(world.site.roads.wear, cell),
  })

  pass.draw_quads(
    gpu.Buffer.of(panels),
    :alpha,
    panel => Quad.square(panel.center, 0.5 + light.look.pixel),
    (pixel, panel) => {
      at = pixel.position_2d()
      panel.color_at(at - panel.center, light.look) * light.low(at).opaque()
    },
  )
}

// A ribbed plate with a bright rim, and a chevron that points the way out.
fn Panel.color_at(self, offset: Vec2, look: Look) -> Rgba {
  (along, across) = (offset.dot(@toward_gate), offset.cross(@toward_gate))
  outside = outside_box(offset, vec2(0.45, 0.45)) - 0.05
  ribs = sin(along * 50.0) * 0.15 * look.shows(0.1)
  chevron = look.coverage(max(abs(along + abs(across) - 0.08) - 0.03, abs(across) - 0.13))
  rim = 1.0 - look.coverage(outside + 0.035)
  (@surface(offset, across, look) * (1.0 + ribs)).mix(curb, max(chevron * 0.35, rim * 0.4))
    .with_alpha(look.coverage(outside))
}

// Mud spreads from the wheel tracks, until the panel sinks in clay and they become furrows. A spare
// panel is red however it's worn.
fn Panel.surface(self, offset: Vec2, across: F32, look: Look) -> Rgb {
  if @is_spare { return rust }

  rough = noise((@center + offset) * 6.0) - 0.5
  off_track = abs(abs(across) - 0.25)
  if @harm.is_rutted {
    return clay.mix(furrow, look.coverage(off_track - 0.085 + rough * 0.05))
  }

  plate.mix(splashes, saturate(@harm.mud * (1.25 - off_track * 2.0 + rough * 0.8)))
}

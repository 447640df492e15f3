// The audience and the bands.
import gpu
import graphics { RenderPass }
import math { pi }
import shading { Quad, Rgb, Rgba, Vec2, abs, fract, sin, srgb, vec2 }
import /site/src/town/pieces { flatten, raised }
import /site/src/town/stages { deck_height, footlights }
import /site/src/world { World }
import ./light { Light }
import ./look { Look }

pub const beats_per_second: F32 = 1.8
const pale_skin = srgb(0xf2c9a4)
const dark_skin = srgb(0x6b4028)

const clothes =
  [0x1f2a4d, 0xf7f2e6, 0xd8362a, 0x24242a, 0xf5b120, 0x1d6fb8, 0x3b2350].map(hex => srgb(u32(hex)))

// `height` is in cells, and `bounce` is how much of that they jump.
data Figure { foot: Vec2, height: F32, bounce: F32, coat: Rgb, quirk: F32 }

fn figures(world: World) -> List<Figure> {
  var all = List<Figure>()
  for stage in world.order.stages {
    front = footlights(world.site.lots[Int(stage)].plot)
    for k in 0..5 {
      side = F32(k) - 2.0
      foot = flatten(raised(front + vec2(side * 0.85, -0.25 - abs(side) * 0.12), deck_height))
      all.push(Figure { foot, height: 0.62, bounce: 0.15, coat: clothes[1], quirk: F32(k) * 0.37 })
    }
  }

  for person in world.crowd.people {
    quirk = fract(person.quirk.y * 91.0)
    coat = clothes[(quirk * 997.0).to_int_clamped(0, 999) % clothes.size]
    bounce = if person.is_dancing { quirk * 0.4 } else { 0.08 }
    all.push(Figure { foot: person.place, height: 0.32, bounce, coat, quirk })
  }

  all
}

pub fn draw(edit pass: RenderPass, world: World, light: Light) {
  pass.draw_quads(
    gpu.Buffer.of(figures(world)),
    :alpha,
    figure => Quad.square(figure.waist(light.look), figure.height * 0.6 + light.look.pixel),
    (pixel, figure) => {
      figure.color_at(pixel.position_2d(), light.look) * light.high(figure.foot).opaque()
    },
  )
}

// The beat reaches the back of the crowd a little late, so the jumping runs through it in waves.
fn Figure.waist(self, look: Look) -> Vec2 {
  jump = abs(sin((look.time * beats_per_second - @foot.y * 0.12 + @quirk * 0.2) * pi))
  @foot - vec2(0.0, @height * (0.5 + jump * @bounce))
}

fn Figure.color_at(self, at: Vec2, look: Look) -> Rgba {
  from_waist = (at - @waist(look)) / @height
  body = (from_waist - vec2(0.0, shading.clamp(from_waist.y, 0.05, 0.3))).length() - 0.2
  head = (from_waist - vec2(0.0, -0.3)).length() - 0.17
  skin = pale_skin.mix(dark_skin, fract(@quirk * 13.0))
  @coat.mix(skin, look.coverage(head * @height))
    .with_alpha(look.coverage(min(body, head) * @height))
}

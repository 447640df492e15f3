// Everything that shines: the lamps, the headlights, the stages' beams and the fireworks.
import gpu
import graphics { RenderPass }
import math { pi, tau }
import shading {
  Quad, Rgb, Vec2, abs, direction, exp, fract, random, saturate, sin, smoothstep, vec2,
}
import /site/src/geometry { middle_of }
import /site/src/planner/running_order { encore_seconds }
import /site/src/rules/cells { Plot }
import /site/src/town/layout { wheel_lot }
import /site/src/town/pieces { flatten }
import /site/src/town/stages { Stage, footlights, shell_point }
import /site/src/town/structure { lamplight }
import /site/src/world { World }
import ./look { Look }
import ./people { beats_per_second }

// A round glow, or else a beam that fans out from `at` as far as `reach`.
data Glow { at: Vec2, radius: F32, color: Rgb, reach: Vec2 = Vec2.zero() }

// `pools` light up whatever they fall on, and `flares` are seen in the air.
pub type Lamps { pools: List<Glow> = [], flares: List<Glow> = [] }

pub fn Lamps.new(world: World, look: Look) -> Lamps {
  var lamps = Lamps {}
  darkness = look.sky.darkness
  if darkness > 0.0 {
    lamps.add_town(world, darkness, look.time)
    lamps.add_road_lamps(world, darkness)
    lamps.add_headlights(world, darkness)
  }

  for stage in world.order.stages {
    plot = world.site.lots[Int(stage)].plot
    lamps.add_stage(stage, plot, 0.25 + darkness * 0.75, look.time)
    if world.order.encore_began is some(began) { lamps.add_fireworks(plot, look.time - began) }
  }

  lamps
}

// A lamp stays lit until it's taken down.
fn Lamps.add_town(edit self, world: World, darkness: F32, time: F32) {
  for lot, built in world.town.structures {
    for load, part in built.parts {
      if part.kind != :lamp { continue }
      for lamp in part.pieces[..world.site.lots[lot].loads[load].standing] {
        at = flatten((if lot == wheel_lot { world.wheel.turned(lamp) } else { lamp }).center)
        color = lamp.color * (darkness * (0.85 + sin(time * 2.0 + at.x * 3.0 + at.y) * 0.15))
        @pools.push(Glow { at, radius: 1.5, color: color * 0.3 })
        @flares.push(Glow { at, radius: 0.28, color: color * 1.3 })
      }
    }
  }
}

// Every other panel has a stud that shines, so a road can be followed in the dark.
fn Lamps.add_road_lamps(edit self, world: World, darkness: F32) {
  for cell, _ in world.site.roads.panels {
    if (cell.x + cell.y) % 2 == 1 { continue }
    @pools.push(Glow { at: middle_of(cell), radius: 1.8, color: lamplight * (darkness * 0.9) })
    @flares.push(Glow { at: middle_of(cell), radius: 0.3, color: lamplight * (darkness * 1.4) })
  }
}

fn Lamps.add_headlights(edit self, world: World, darkness: F32) {
  for driver in world.planner.drivers {
    if driver.down_track > 3.5 { continue }
    (at, color) = (driver.place + driver.heading * 0.45, lamplight * darkness)
    @pools.push(Glow { at, radius: 0.8, color: color * 1.5, reach: driver.heading * 2.6 })
    @pools.push(Glow { at: driver.place, radius: 1.1, color: color * 0.9 })
    @flares.push(Glow { at: at - vec2(0.0, 0.1), radius: 0.3, color })
  }
}

fn Lamps.add_stage(edit self, stage: Stage, plot: Plot, strength: F32, time: F32) {
  (front, color) = (footlights(plot), stage.color() * strength)
  beat = 1.0 - fract(time * beats_per_second) * 0.35
  @pools.push(Glow { at: front - vec2(0.0, 0.8), radius: 3.5, color: lamplight * (strength * 2.0) })
  @pools.push(Glow {
    at: front + vec2(0.0, 2.5),
    radius: 10.0,
    color: color * (strength * beat * 1.6),
  })

  for k in 0..6 {
    side = F32(k) - 2.5
    at = flatten(shell_point(plot, 0.5 + side * 0.13, -0.04))
    reach = direction(pi / 2.0 - side * 0.2 + sin(time * 0.9 + F32(k * k + Int(stage))) * 0.5) * 9.0
    tint = if k % 3 == 1 { lamplight * (strength * 0.7) } else { color }
    @pools.push(Glow { at: at + reach * 0.62, radius: 1.2, color: tint * 2.0 })
    @flares.push(Glow { at, radius: 1.0, color: tint * 0.5, reach })
  }
}

// A rocket goes up every half second of the encore, and its sparks last for two.
fn Lamps.add_fireworks(edit self, plot: Plot, seconds: F32) {
  latest = (min(seconds, encore_seconds - 2.0) * 2.0).to_int_clamped()
  for rocket in max(latest - 3, 0)..=latest {
    age = saturate((seconds - F32(rocket) / 2.0) / 2.0)
    burst = footlights(plot) + vec2(random(rocket) * 30.0 - 15.0, random(rocket + 99) * 9.0 - 2.5)
    color = Stage.all[rocket % Stage.all.size].color() * (1.0 - age * age)
    @pools.push(Glow { at: burst, radius: 12.0, color: color * ((1.0 - age) * 0.8) })
    for spark in 0..90 {
      flight = direction(F32(spark) / 90.0 * tau) * (random(rocket * 90 + spark).pow(0.3) * 5.0)
      at = burst + flight * (1.0 - exp(age * -5.0)) + vec2(0.0, age * age * 1.2)
      @flares.push(Glow { at, radius: 0.2, color: color * 2.0 + shading.gray(1.0 - age) })
      @flares.push(Glow { at, radius: 0.09, color: color * 1.4, reach: (burst - at) * 0.7 })
    }
  }
}

pub fn Lamps.draw_pools(self, edit pass: RenderPass) { draw(edit pass, @pools) }

pub fn Lamps.draw_flares(self, edit pass: RenderPass) { draw(edit pass, @flares) }

fn draw(edit pass: RenderPass, glows: List<Glow>) {
  pass.draw_quads(
    gpu.Buffer.of(glows),
    :add,
    glow => glow.quad(),
    (pixel, glow) => glow.color.with_alpha(glow.strength_at(pixel.uv)),
  )
}

fn Glow.is_beam(self) -> Bool { @reach.length_squared() > 0.0 }

fn Glow.quad(self) -> Quad {
  if not @is_beam() { return Quad.square(@at, @radius) }
  down = @reach.normalize_or_zero().perpendicular() * @radius
  Quad { center: @at + @reach / 2.0, across: @reach / 2.0, down }
}

fn Glow.strength_at(self, uv: Vec2) -> F32 {
  if not @is_beam() { return saturate(1.0 - (uv * 2.0 - 1.0).length()).powi(2) }
  width = 0.06 + uv.x * 0.94
  smoothstep(width, width * 0.4, abs(uv.y * 2.0 - 1.0)) * (1.0 - uv.x).powi(2)
}

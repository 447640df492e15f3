// The grass, the pond, the yard and the fields around the meadow.
import shading { Rgb, Rgba, Vec2, fract, noise, sin, smoothstep, srgb, vec2 }
import /site/src/geometry { outside_box }
import /site/src/rules/cells { columns, rows }
import ./look { Look }

const lush_grass = srgb(0x3f7a3a)
const dry_grass = srgb(0x6f9e48)
pub const straw = srgb(0xdcdc9c)
const daisy = srgb(0xf4f0d0)
const barley = srgb(0xa8a555)
const kale = srgb(0x3c6a44)
const gravel = srgb(0xb3a88e)
const mud = srgb(0x56602f)
const shallows = srgb(0x62a9a6)
const deep_water = srgb(0x2a6f92)

pub const meadow_size = vec2(F32(columns), F32(rows))

pub data Pond { center: Vec2, size: Vec2 }

pub fn color_at(at: Vec2, pond: Pond, print: Rgba, look: Look) -> Rgb {
  in_meadow = smoothstep(0.7, 0.3, outside_box(at - meadow_size / 2.0, meadow_size / 2.0))
  land = field(at, look).mix(printed(grass(at, look), print, at), in_meadow) * blades(at, look)
  with_pond(with_yard(land, at, look), at, pond, look)
}

fn grass(at: Vec2, look: Look) -> Rgb {
  patches = noise(at * 0.09) * 0.6 + noise(at.rotate(vec2(0.3, 0.2))) * 0.4
  gust = noise(at * 0.14 - vec2(0.22, 0.06) * look.time)
  green = lush_grass.mix(dry_grass, smoothstep(0.15, 0.9, patches)) * (0.92 + gust * 0.16)
  flowers = smoothstep(0.9, 0.96, noise(at.rotate(vec2(9.0, 5.0)))) * smoothstep(0.5, 0.7, patches)
  green.mix(daisy, flowers * (0.12 + look.shows(0.05) * 0.5))
}

// Where a place is in the town's plan. The grass blurs the plan's straight edges.
pub fn print_uv(at: Vec2) -> Vec2 {
  (at + (vec2(noise(at * 5.0), noise(at * 5.0 + 40.0)) - 0.5) * 0.09) / meadow_size
}

// Grass that has been kept from the sun is pale. It's palest where the thing above it was lightest,
// and keeps a trace of its dye, so each tent leaves its own pattern.
fn printed(green: Rgb, print: Rgba, at: Vec2) -> Rgb {
  lightness = min(print.r, min(print.g, print.b))
  depth = (print.a * 0.3 + min(lightness, 0.7) * 0.6) * (0.8 + noise(at * 1.3) * 0.35)
  green.mix(straw, depth) + print.rgb() * 0.07
}

// A factor near 1.0, which gives anything that grows its tufts and blades.
pub fn blades(at: Vec2, look: Look) -> F32 {
  tufts = noise(at.rotate(vec2(2.6, 1.5))) - 0.5
  leaves = noise(vec2(at.x * 34.0 + tufts * 4.0, at.y * 11.0)) - 0.5
  1.0 + tufts * 0.16 + leaves * 0.34 * look.shows(0.06)
}

// The neighbors' crops, in long strips.
fn field(at: Vec2, look: Look) -> Rgb {
  slanted = at.rotate(vec2(0.98, 0.2))
  strip = (slanted / vec2(34.0, 21.0)).map(F32.floor)
  crop = kale.mix(barley, fract(strip.x * 0.37 + strip.y * 0.61 + 0.2))
  crop * (0.8 + sin(slanted.x * 7.0) * 0.1 * look.shows(0.5) + noise(at * 0.2) * 0.15)
}

// A gravel track runs from the gate down to the yard, where the pieces are counted.
fn with_yard(land: Rgb, at: Vec2, look: Look) -> Rgb {
  from_gate = at - vec2(F32(cells.gate.x) + 0.5, F32(rows))
  track = outside_box(from_gate - vec2(0.0, 2.0), vec2(0.5, 1.8)) - 0.25
  yard = outside_box(from_gate - vec2(3.5, 4.9), vec2(13.5, 1.8)) - 0.6
  stones = noise(at * 9.0) * look.shows(0.15) * 0.2 + noise(at * 0.8) * 0.2
  ragged = min(track, yard) + (noise(at * 3.0) - 0.5) * 0.2
  land.mix(gravel * (0.8 + stones), look.coverage(ragged))
}

fn with_pond(land: Rgb, at: Vec2, pond: Pond, look: Look) -> Rgb {
  from_center = ((at - pond.center) / pond.size * 2.0).length()
  ashore = (from_center - 0.8 - noise(at * 0.55) * 0.25) * 2.5
  if ashore > 0.5 { return land }

  ripples = noise(vec2(at.x * 1.6 + look.time * 0.3, at.y * 6.0 + sin(at.x + look.time * 0.6)))
  water = shallows.mix(deep_water, smoothstep(0.0, -1.2, ashore))
    * (1.0 + smoothstep(0.7, 0.9, ripples) * 0.5)
  land.mix(mud, smoothstep(0.5, 0.0, ashore) * 0.8).mix(water, look.coverage(ashore))
}

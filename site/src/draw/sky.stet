// The light from the sky, from the afternoon at hour 0.0 to the next morning at 1.0.
import shading { Rgb, Vec2, mix, rgb, smoothstep, vec2 }

// `sunlight` is what a shadow keeps off, and at night it's the moon's. `skylight` reaches
// everywhere. Something that's one cell high casts its shadow as far as `shadow_fall`. `darkness`
// goes from 0.0 to 1.0, and the lamps come up with it.
pub data Sky { sunlight: Rgb, skylight: Rgb, shadow_fall: Vec2, darkness: F32 }

fn sky(sunlight: Rgb, skylight: Rgb, shadow_fall: Vec2, darkness: F32) -> Sky {
  Sky { sunlight, skylight, shadow_fall, darkness }
}

const hours: List<(F32, Sky)> = [
  (0.0, sky(rgb(0.72, 0.6, 0.38), rgb(0.38, 0.45, 0.58), vec2(0.8, 0.3), 0.0)),
  (0.26, sky(rgb(0.85, 0.62, 0.26), rgb(0.32, 0.4, 0.54), vec2(1.4, 0.45), 0.0)),
  (0.37, sky(rgb(0.6, 0.36, 0.14), rgb(0.18, 0.28, 0.52), vec2(2.1, 0.6), 0.55)),
  (0.45, sky(rgb(0.03, 0.07, 0.15), rgb(0.035, 0.08, 0.3), vec2(1.0, 0.6), 1.0)),
  (0.68, sky(rgb(0.03, 0.07, 0.15), rgb(0.035, 0.08, 0.3), vec2(-0.6, 0.6), 1.0)),
  (0.82, sky(rgb(0.6, 0.42, 0.3), rgb(0.24, 0.34, 0.6), vec2(-2.0, 0.5), 0.3)),
  (1.0, sky(rgb(0.66, 0.6, 0.46), rgb(0.4, 0.47, 0.6), vec2(-0.9, 0.3), 0.0)),
]

pub fn Sky.at(hour: F32) -> Sky {
  next = hours.find_where(((from, _)) => from > hour) else hours.size - 1
  ((from, before), (to, after)) = (hours[max(next, 1) - 1], hours[next])
  t = smoothstep(from, to, hour)
  Sky {
    sunlight: before.sunlight.mix(after.sunlight, t),
    skylight: before.skylight.mix(after.skylight, t),
    shadow_fall: before.shadow_fall.mix(after.shadow_fall, t),
    darkness: mix(before.darkness, after.darkness, t),
  }
}

expect Sky.at(0.0).darkness == 0.0 and Sky.at(0.55).darkness == 1.0 and Sky.at(1.0).darkness == 0.0

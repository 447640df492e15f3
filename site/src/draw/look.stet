// What every shader needs to know about the frame that it's drawing.
import shading { Camera2d, Rgb, Vec2, saturate }

// `pixel` is the width of one pixel, in cells. Something that's one cell high casts its shadow as
// far as `shadow_fall`. `sunlight` is what a shadow keeps off, and `skylight` reaches everywhere.
pub data Look {
  view: Camera2d,
  pixel: F32,
  time: F32,
  shadow_fall: Vec2,
  sunlight: Rgb,
  skylight: Rgb,
}

pub fn Look.new(shown: Camera2d, pixels_high: Int, time: F32) -> Look {
  Look {
    view: shown,
    pixel: shown.size.y / F32(pixels_high),
    time,
    shadow_fall: shading.vec2(0.8, 0.3),
    sunlight: shading.rgb(0.72, 0.6, 0.38),
    skylight: shading.rgb(0.38, 0.45, 0.58),
  }
}

// How much of a pixel a shape covers, given how far the pixel is outside the shape.
pub fn Look.coverage(self, outside: F32) -> F32 { saturate(0.5 - outside / @pixel) }

// Goes from 0.0 to 1.0 as details of this size become large enough to draw without shimmering.
pub fn Look.shows(self, size: F32) -> F32 { saturate(size / @pixel * 0.5 - 0.6) }

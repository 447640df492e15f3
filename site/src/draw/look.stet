// What every shader needs to know about the frame that it's drawing.
import shading { Camera2d, saturate }
import ./sky { Sky }

// `pixel` is the width of one pixel, in cells.
pub data Look { view: Camera2d, pixel: F32, time: F32, sky: Sky }

pub fn Look.new(shown: Camera2d, pixels_high: Int, time: F32 = 0.0, hour: F32 = 0.0) -> Look {
  Look { view: shown, pixel: shown.size.y / F32(pixels_high), time, sky: Sky.at(hour) }
}

// How much of a pixel a shape covers, given how far the pixel is outside the shape.
pub fn Look.coverage(self, outside: F32) -> F32 { saturate(0.5 - outside / @pixel) }

// Goes from 0.0 to 1.0 as details of this size become large enough to draw without shimmering.
pub fn Look.shows(self, size: F32) -> F32 { saturate(size / @pixel * 0.5 - 0.6) }

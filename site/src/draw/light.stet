// The light that falls on each part of the picture.
import graphics { Texture }
import shading { Rgb, Vec2 }
import ./look { Look }

// `shadows` covers the same ground as the view, and is red wherever something hides the sun.
pub data Light { look: Look, shadows: Texture }

// The light on the grass, and on anything that's low enough to be in a tent's shadow.
pub fn Light.low(self, at: Vec2) -> Rgb {
  shadow = @shadows.sample((at - @look.view.top_left) / @look.view.size).r
  @look.skylight + @look.sunlight * (1.0 - shadow)
}

pub fn Light.high(self) -> Rgb { @look.skylight + @look.sunlight }

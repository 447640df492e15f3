// The light that falls on each part of the picture.
import graphics { Texture }
import shading { Rgb, Vec2 }
import ./look { Look }

// Both textures cover the same ground as the view. `shadows` is red wherever something hides the
// sun, and `lamplight` has the pools of light round the lamps.
pub data Light { look: Look, shadows: Texture, lamplight: Texture }

// The light on the grass, and on anything that's low enough to be in a tent's shadow.
pub fn Light.low(self, at: Vec2) -> Rgb {
  @high(at) - @look.sky.sunlight * @shadows.sample(@uv_of(at)).r
}

// Where many lamps overlap, their light levels off, so that it doesn't burn out to white.
pub fn Light.high(self, at: Vec2) -> Rgb {
  lamps = @lamplight.sample(@uv_of(at)).rgb()
  @look.sky.skylight
    + @look.sky.sunlight
    + lamps / (1.0 + max(lamps.r, max(lamps.g, lamps.b)) * 0.7)
}

fn Light.uv_of(self, at: Vec2) -> Vec2 { (at - @look.view.top_left) / @look.view.size }

// Helpers for having the page draw, and for looking in its picture.
import shading { Rgb, Vec2, vec2, vec3 }
import test_tabs { BrowserTab, TestColor, css, wait }
import /site/src/geometry { middle_of }
import /site/src/rules/cells { Cell }
import /site/src/world { World }
import ./tabs { drawing_on, frame, pixel_of }

// ## Drawing

// Most pictures are this small, so that they're quick to draw.
pub const small_picture = drawing_on((960, 600))

// Draws one frame, and no more, since each takes a second or so in software.
pub fn draw_frame(tab: BrowserTab) {
  tab.set_gpu_drawing(true)
  wait(frame)
  tab.set_gpu_drawing(false)
}

// Lets the page run unseen, and then draw. `world` is stepped to match, so that a test can ask it
// where things should be.
pub fn run_both(tab: BrowserTab, edit world: World, seconds: Int) {
  tab.set_gpu_drawing(false)
  wait(1s * seconds - frame)
  tab.set_gpu_drawing(true)
  wait(frame)
  for _ in 0..seconds * 60 { world.step() }
}

// The page is paused before and after, so that drawing it takes none of the world's time.
pub fn skip_both(tab: BrowserTab, edit world: World, seconds: Int) {
  tab.click("8×")
  wait(125ms * seconds)
  tab.click("Pause")
  draw_frame(tab)
  for _ in 0..seconds * 60 { world.step() }
}

// ## Looking

pub fn color_at(tab: BrowserTab, pixel: Vec2) -> TestColor {
  tab.color_at(css("canvas"), F64(pixel.x), F64(pixel.y))
}

pub fn color_of(tab: BrowserTab, place: Vec2) -> TestColor { color_at(tab, pixel_of(tab, place)) }

pub fn brightness(color: TestColor) -> Int { Int(color.r) + Int(color.g) + Int(color.b) }

// Whether a color is the given dye, in any light.
pub fn has_hue_of(color: TestColor, dye: Rgb) -> Bool {
  seen = vec3(F32(color.r), F32(color.g), F32(color.b)).normalize_or_zero()
  wanted = dye.to_srgb()
  seen.dot(vec3(wanted.r, wanted.g, wanted.b).normalize_or_zero()) > 0.985
}

pub fn is_grass(color: TestColor) -> Bool { Int(color.g) > Int(max(color.r, color.b)) + 20 }

pub fn is_pale_grass(color: TestColor) -> Bool {
  color.g >= color.r and color.r > 140 and Int(color.g) > Int(color.b) + 25
}

pub fn is_road(color: TestColor) -> Bool {
  (Int(color.r) - Int(color.g)).abs() < 15
    and Int(color.b) >= Int(color.g)
    and brightness(color) < 420
}

// Whether there are four white arms, with a dark rim between them.
pub fn has_cross(tab: BrowserTab, cell: Cell) -> Bool {
  center = pixel_of(tab, middle_of(cell))
  reach = max(pixel_of(tab, middle_of(cell) + vec2(0.36, 0.0)).x - center.x, 3.0)
  [vec2(1.0, 0.0), vec2(0.0, 1.0), vec2(-1.0, 0.0), vec2(0.0, -1.0)].all(side => {
    arm = brightness_round(tab, center + (side + side.perpendicular()) * reach * 0.8)
    rim = brightness_round(tab, center + side * reach * 0.65)
    arm.any(level => level > 700) and rim.any(level => level < 200)
  })
}

// A line may fall between pixels, so this looks at the four that are nearest a point.
fn brightness_round(tab: BrowserTab, pixel: Vec2) -> List<Int> {
  [vec2(-0.5, -0.5), vec2(0.5, -0.5), vec2(-0.5, 0.5), vec2(0.5, 0.5)].map(offset => {
    brightness(color_at(tab, pixel + offset))
  })
}

import shading { Rgb, Vec2, vec2, vec3 }
import test_tabs { BrowserTab, TestColor, css, open_blank_tab, open_tab, wait }
import ./town/pieces { flatten }
import ./town/stages { Stage, shell_point }
import ./camera { Camera }
import ./geometry { center_of }
import ./world { World }

with test_tabs

fn open_meadow() -> BrowserTab {
  tab = open_blank_tab()
  tab.add_gpu()
  tab.resize(960, 600)
  tab.set_frame_rate(4)
  tab.visit("/")
  wait(800ms)
  tab
}

// The pixel of the canvas that shows a place, while the camera hasn't been moved.
fn pixel_of(tab: BrowserTab, place: Vec2) -> (F64, F64) {
  box = tab.bounding_box(css("canvas"))
  shown = Camera { width: box.width, height: box.height }.view()
  share = ((place - shown.top_left) / shown.size).to_f64()
  (share.x * box.width, share.y * box.height)
}

fn color_of(tab: BrowserTab, place: Vec2) -> TestColor {
  (x, y) = pixel_of(tab, place)
  tab.color_at(css("canvas"), x, y)
}

fn is_grass(color: TestColor) -> Bool { Int(color.g) > Int(max(color.r, color.b)) + 20 }

fn is_water(color: TestColor) -> Bool { Int(color.b) > Int(color.r) + 60 }

test "the meadow has grass and a pond, and comes back after the GPU is lost" {
  set_time_limit(3m)
  tab = open_meadow()
  pond = center_of(World(1).town.land.pond)
  expect is_grass(color_of(tab, vec2(2.0, 45.0))) and is_water(color_of(tab, pond))

  tab.lose_gpu(missing_for: 1s)
  wait(3s)
  expect is_water(color_of(tab, pond))
}

test "a browser with no GPU is told so" {
  tab = open_tab("/")
  wait(100ms)
  expect tab.is_visible("This page needs WebGPU.")
}

fn brightness(color: TestColor) -> Int { Int(color.r) + Int(color.g) + Int(color.b) }

test "the barn has a slate roof, and throws its shadow to the east" {
  set_time_limit(3m)
  tab = open_meadow()
  roof = color_of(tab, vec2(35.5, 53.5))
  expect (Int(roof.r) - Int(roof.b)).abs() < 25 and not is_grass(roof)
  expect brightness(color_of(tab, vec2(39.1, 54.8)))
    < brightness(color_of(tab, vec2(33.7, 54.8))) - 80
}

fn is_road(color: TestColor) -> Bool {
  (Int(color.r) - Int(color.g)).abs() < 15
    and Int(color.b) >= Int(color.g)
    and brightness(color) < 420
}

// Whether a color is the given dye, in any light.
fn has_hue_of(color: TestColor, dye: Rgb) -> Bool {
  seen = vec3(F32(color.r), F32(color.g), F32(color.b)).normalize_or_zero()
  wanted = dye.to_srgb()
  seen.dot(vec3(wanted.r, wanted.g, wanted.b).normalize_or_zero()) > 0.985
}

test "each stage is drawn in its own color, with a road up its aisle" {
  set_time_limit(3m)
  tab = open_meadow()
  town = World(1).town
  for stage in Stage.all {
    plot = town.structures[Int(stage)].plot
    expect has_hue_of(color_of(tab, flatten(shell_point(plot, 0.5, 0.3))), stage.color())
    expect is_road(color_of(tab, vec2(F32(plot.left) + 4.25, F32(plot.bottom) + 1.25)))
  }
}

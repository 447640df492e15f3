// How a new road looks, and the outlines of the lots that need one.
import shading { vec2 }
import test_tabs { BrowserTab, TestColor, wait }
import /site/src/geometry { center_of }
import /site/src/rules/cells { Plot }
import /site/src/testing/pictures {
  brightness, color_at, color_of, draw_frame, has_hue_of, is_grass, is_pale_grass, is_road,
  small_picture,
}
import /site/src/testing/tabs {
  drawing_on, laptop, large_phone, open_page, pixel_of, point, world_when_opened,
}
import /site/src/world { World }
import ./overlays { peg_color }
import ./sky { Sky }

with test_tabs

// The brightest of three pixels across the middle of where a plot's outline would have its southern
// side.
fn outline_of(tab: BrowserTab, plot: Plot) -> TestColor {
  pixel = pixel_of(tab, vec2(center_of(plot).x, F32(plot.bottom) + 0.2))
  colors = [-0.5, 0.0, 0.5].map(down => color_at(tab, pixel + vec2(0.0, F32(down))))
  colors.max_by(brightness) else panic("there are three")
}

// A peg's yellow is (255, 225, 74), and no grass, canvas or lamplight comes this near it.
fn is_outlined(tab: BrowserTab, plot: Plot) -> Bool {
  color = outline_of(tab, plot)
  color.r > 230 and color.g > 200 and has_hue_of(color, peg_color)
}

test "just the 50 lots that have no road are outlined as brightly as a peg, even on a phone" {
  set_time_limit(12m)
  screen = each(laptop, large_phone)
  tab = open_page(drawing_on(screen))
  world = World.under_way(1)
  stranded = world.planner.stranded_lots(world.site)
  expect stranded.size == 50
  for number, lot in world.site.lots { expect is_outlined(tab, lot.plot) == stranded.has(number) }
}

test "an outline is as bright at night, and turns white as a stroke comes within reach" {
  set_time_limit(12m)
  tab = open_page(small_picture)
  tab.set_gpu_drawing(false)
  var world = world_when_opened()

  // The surveyor goes home with a few lots still to do, and they wait until it's dark.
  tab.click("8×")
  while Sky.at(world.hour).darkness < 1.0 {
    if world.has_surveyor and world.planner.stranded_lots(world.site).size <= 4 {
      tab.click("A surveyor draws roads too")
      world.has_surveyor = false
    }

    wait(500ms)
    for _ in 0..4 * 60 { world.step() }
  }

  tab.click("Pause")
  draw_frame(tab)
  stranded = world.planner.stranded_lots(world.site).map(number => world.site.lots[number].plot)
  expect brightness(color_of(tab, vec2(2.0, 45.0))) < 170
  expect stranded.size >= 2 and stranded.all(plot => is_outlined(tab, plot))

  beside = vec2(F32(stranded[0].left) - 0.5, F32(stranded[0].top) - 0.5)
  point(tab, pixel_of(tab, beside + vec2(2.0, 0.0)))
  tab.pointer_down()
  point(tab, pixel_of(tab, beside))
  draw_frame(tab)
  expect brightness(outline_of(tab, stranded[0])) > 700
  expect stranded[1..].any(plot => is_outlined(tab, plot))
}

test "a road that's drawn is pegged out, laid, found to be spare and lifted, and leaves a print" {
  set_time_limit(12m)
  tab = open_page(small_picture)
  tab.set_gpu_drawing(false)
  (end, off_center) = (vec2(44.5, 47.5), vec2(44.25, 47.25))
  expect is_grass(color_of(tab, end)) and not is_pale_grass(color_of(tab, end))

  world = World(1)
  stranded = world.site.lots[world.planner.stranded_lots(world.site)[0]].plot
  point(tab, pixel_of(tab, vec2(39.5, 47.5)))
  tab.pointer_down()
  point(tab, pixel_of(tab, end))
  draw_frame(tab)
  expect brightness(color_of(tab, end)) > 660 and is_outlined(tab, stranded)

  tab.pointer_up()
  draw_frame(tab)
  expect has_hue_of(color_of(tab, end), peg_color)

  wait(9s)
  draw_frame(tab)
  expect is_road(color_of(tab, off_center))

  wait(10s)
  draw_frame(tab)
  expect color_of(tab, off_center).r > color_of(tab, off_center).g + 20

  wait(30s)
  draw_frame(tab)
  expect is_pale_grass(color_of(tab, end))
}

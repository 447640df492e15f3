// How pieces are seen to leave.
import shading { Vec2, vec2 }
import test_tabs { BrowserTab, TestColor, css }
import /site/src/geometry { center_of }
import /site/src/testing/pictures {
  brightness, color_of, has_hue_of, is_grass, is_pale_grass, run_both, small_picture,
}
import /site/src/testing/tabs { open_page, pixel_of, world_when_opened }
import /site/src/town/pieces { flatten, raised }
import /site/src/town/stages { Stage }
import ./wagons { cab_paint, pallet_place }

with test_tabs

// Whether any of nine points round a place has a color that passes.
fn shows_near(tab: BrowserTab, place: Vec2, radius: F32, passes: fn(TestColor) -> Bool) -> Bool {
  for k in 0..9 {
    if passes(color_of(tab, place + vec2(F32(k % 3 - 1), F32(k / 3 - 1)) * radius)) { return true }
  }

  false
}

const magnified = 6.0

// Pinches the picture open about a place, which stays where it is on the canvas. Unlike `slide`,
// this lets no time pass.
fn magnify(tab: BrowserTab, place: Vec2) {
  middle = pixel_of(tab, place).to_f64()
  tab.finger_down(css("canvas"), middle.x - 10.0, middle.y, finger: 1)
  tab.finger_down(css("canvas"), middle.x + 10.0, middle.y, finger: 2)
  tab.finger_move(css("canvas"), middle.x - 10.0 * magnified, middle.y, finger: 1)
  tab.finger_move(css("canvas"), middle.x + 10.0 * magnified, middle.y, finger: 2)
  tab.finger_up(finger: 1)
  tab.finger_up(finger: 2)
}

// The colors of 81 points, closer together than a chair is wide, round a place that's `offset` from
// the one that was magnified.
fn patch_at(tab: BrowserTab, place: Vec2, offset: Vec2) -> List<TestColor> {
  List.filled_by(81, k => {
    color_of(tab, place + (offset + vec2(F32(k % 9 - 4), F32(k / 9 - 4)) * 0.05) * F32(magnified))
  })
}

test "wagons cart a bank of chairs to the yard, and its print is left in the grass" {
  set_time_limit(12m)
  tab = open_page(small_picture)
  var world = world_when_opened()
  pallet = flatten(raised(pallet_place(0), 0.3))
  expect not has_hue_of(color_of(tab, pallet), Stage.poppy.color())

  run_both(tab, edit world, 39)
  cleared = world.site.lots.first_where(lot => not lot.remains() and lot.plot.cells().size == 20)
  expect is_pale_grass(color_of(tab, center_of((cleared else panic("one has gone")).plot)))
  expect has_hue_of(color_of(tab, pallet), Stage.poppy.color())

  loading =
    world.planner.drivers.filter(driver => driver.job is :fetch(_) and driver.progress == 1.0)
  expect loading.any(driver => {
    cab = flatten(raised(driver.place + driver.heading * 0.42, 0.24))
    shows_near(tab, cab, 0.05, color => has_hue_of(color, cab_paint))
  })
}

test "chairs are seen flying over the grass to their wagon, and are gone once they've landed" {
  set_time_limit(12m)
  tab = open_page(small_picture)
  var world = world_when_opened()

  // A strip of grass lies between this bank of chairs and the road where its wagons stop.
  (bank, stop, to_strip) = (14, vec2(53.5, 17.25), vec2(0.0, -0.85))
  tab.set_gpu_drawing(false)
  run_both(tab, edit world, 1)
  tab.set_gpu_drawing(false)
  magnify(tab, stop)
  run_both(tab, edit world, 1)
  expect patch_at(tab, stop, to_strip).all(is_grass)

  run_both(tab, edit world, 7)
  expect world.planner.loading_places.get(bank) is some(place) and (place - stop).length() < 0.1
  expect patch_at(tab, stop, to_strip).count(color => color.r >= color.g) >= 3

  run_both(tab, edit world, 20)
  expect not world.site.lots[bank].remains()
  expect world.planner.drivers.all(driver => (driver.place - stop).length() > 1.2)
  expect patch_at(tab, stop, to_strip).all(is_grass)
  expect patch_at(tab, stop, vec2(0.0, 0.1)).all(color => brightness(color) < 480)
}

// How the town looks, from the afternoon to the next morning.
import shading { Vec2, vec2 }
import test_tabs { BrowserTab, becomes_true, css, wait }
import /site/src/testing/pictures {
  brightness, color_of, draw_frame, has_hue_of, is_grass, is_pale_grass, is_road, run_both,
  small_picture,
}
import /site/src/testing/tabs { open_page, wait_until_clear, world_when_opened }
import /site/src/town/layout { wheel_lot }
import /site/src/town/pieces { flatten, raised }
import /site/src/town/stages { Stage, deck_height, footlights, shell_point }

with test_tabs

// How many of 24 points along a dance floor are darker than any of its panels.
fn dark_points(tab: BrowserTab, front: Vec2) -> Int {
  List
    .filled_by(24, k => front + vec2(F32(k) * 0.17 - 2.0, 1.4))
    .count(place => brightness(color_of(tab, place)) < 500)
}

test "the barn has a slate roof, and throws its shadow to the east" {
  set_time_limit(12m)
  tab = open_page(small_picture)
  roof = color_of(tab, vec2(35.5, 53.5))
  expect (Int(roof.r) - Int(roof.b)).abs() < 25 and not is_grass(roof)
  expect brightness(color_of(tab, vec2(39.1, 54.8)))
    < brightness(color_of(tab, vec2(44.0, 54.8))) - 80
}

test "each stage is drawn in its own color, with a road up its aisle" {
  set_time_limit(12m)
  tab = open_page(small_picture)
  town = World(1).town
  for stage in Stage.all {
    plot = town.structures[Int(stage)].plot
    expect has_hue_of(color_of(tab, flatten(shell_point(plot, 0.5, 0.3))), stage.color())
    expect is_road(color_of(tab, vec2(F32(plot.left) + 4.25, F32(plot.bottom) + 1.25)))
  }
}

test "an open stage has a band and a crowd, which leave when it closes" {
  set_time_limit(12m)
  tab = open_page(small_picture)
  tab.set_gpu_drawing(false)
  front = footlights(World(1).site.lots[Int(Stage.buttercup)].plot)
  singer = flatten(raised(front - vec2(0.0, 0.25), deck_height)) - vec2(0.0, 0.25)
  expect dark_points(tab, front) >= 6 and brightness(color_of(tab, singer)) > 550

  tab.click("Close Buttercup")
  wait(9s)
  draw_frame(tab)
  expect dark_points(tab, front) == 0 and brightness(color_of(tab, singer)) < 400
}

test "the big wheel goes round" {
  set_time_limit(12m)
  tab = open_page(small_picture)
  var world = world_when_opened()
  cars = world.town.structures[wheel_lot].parts[3].pieces
  for _ in 0..2 {
    run_both(tab, edit world, 2)
    for car in cars[..3] {
      expect has_hue_of(color_of(tab, flatten(world.wheel.turned(car).center)), car.color)
    }
  }
}

test "the last stage plays on into the night, lit up, at the end of the last road" {
  set_time_limit(12m)
  tab = open_page(small_picture)
  world = World(1)
  plot = world.site.lots[Int(world.order.stages[4])].plot
  (dance_floor, far_corner) = (footlights(plot) + vec2(2.0, 0.25), vec2(2.0, 45.0))
  tab.set_gpu_drawing(false)
  tab.click("8×")
  expect becomes_true(70s, () => tab.has_text(css(".headline"), "An encore!"))
  draw_frame(tab)
  expect brightness(color_of(tab, far_corner)) < 170
    and brightness(color_of(tab, dance_floor)) > 330
  expect color_of(tab, vec2(36.5, 44.5)).r > 200

  // Fireworks light the grass far to each side, in one flash after another.
  flanks = [-14.0, -11.0, 11.0, 14.0].map(east => footlights(plot) + vec2(F32(east), 3.0))
  before = flanks.map(place => brightness(color_of(tab, place)))
  draw_frame(tab)
  after = flanks.map(place => brightness(color_of(tab, place)))
  expect [0, 1, 2, 3].any(k => (after[k] - before[k]).abs() > 30)

  wait_until_clear(tab, time: 30s)
  draw_frame(tab)
  expect tab.texts(css(".count dd")) == ["0", "0", "100,000"]
  expect is_grass(color_of(tab, far_corner))
  expect is_pale_grass(color_of(tab, dance_floor))

  // The main road is a scar that darkens toward the gate, and the far spurs are only pale.
  scars = [vec2(27.5, 15.5), vec2(32.5, 28.5), vec2(36.5, 44.5)].map(place => color_of(tab, place))
  expect scars.all(color => color.r > color.g + 12 and color.g > color.b + 12)
  expect brightness(scars[0]) > brightness(scars[1]) + 40 > brightness(scars[2]) + 80
  for spur in [vec2(12.5, 4.5), vec2(47.5, 1.5), vec2(68.5, 27.5)] {
    expect is_pale_grass(color_of(tab, spur))
  }
}

// Zooming and moving the picture.
import shading { Vec2, vec2 }
import test_tabs { BrowserTab, css, wait }
import /site/src/geometry { center_of, middle_of }
import /site/src/rules/cells { Cell }
import /site/src/testing/tabs {
  caption_title, desktop, drag, frame, has_pegs, let_go, open_page, phone, pixel_of, point,
  size_of_canvas, slide, stage_rows, tap, touch,
}
import /site/src/town/layout { wheel_lot }
import /site/src/town/stages { Stage }
import /site/src/world { World }

with test_tabs

// `look_at` is given where a cell was before the picture moved, and points at where it should be
// now. Two corners of the plot have to answer as the wheel, and the cells just outside them
// mustn't.
fn expect_the_wheel_at(tab: BrowserTab, look_at: fn(Vec2)) {
  plot = World(1).site.lots[wheel_lot].plot
  for (x, y, is_wheel) in [
    (plot.left, plot.top, true),
    (plot.left - 1, plot.top, false),
    (plot.left, plot.top - 1, false),
    (plot.right - 1, plot.bottom - 1, true),
    (plot.right, plot.bottom - 1, false),
    (plot.right - 1, plot.bottom, false),
  ] {
    look_at(pixel_of(tab, middle_of(Cell { x, y })))
    expect caption_title(tab).any(title => title.starts_with("Big wheel")) == is_wheel
  }
}

test "two fingers zoom and move the picture, draw nothing, and a tap then finds the right cell" {
  set_time_limit(6m)
  tab = open_page(phone)
  box = tab.bounding_box(css("canvas"))
  (middle, moved) = (vec2(F32(box.width), F32(box.height)) / 2.0, vec2(25.0, -40.0))
  for (finger, side) in [(1, F32(-1.0)), (2, F32(1.0))] {
    touch(tab, middle + vec2(side * 20.0, 0.0), finger: finger)
  }

  for shift in [Vec2.zero(), moved] {
    slide(tab, middle + shift + vec2(-60.0, 0.0), finger: 1)
    slide(tab, middle + shift + vec2(60.0, 0.0), finger: 2)
  }

  let_go(tab, finger: 1)
  let_go(tab, finger: 2)
  expect not has_pegs(tab) and caption_title(tab).is_empty()

  // The fingers ended three times as far apart.
  expect_the_wheel_at(tab, pixel => tap(tab, middle + moved + (pixel - middle) * 3.0))
}

test "an arrow and a drag with Shift move the picture, and draw nothing" {
  set_time_limit(6m)
  tab = open_page(desktop)
  (middle, dragged) = (size_of_canvas(tab) / 2.0, vec2(30.0, -50.0))
  tab.click("Zoom in")
  tab.press_in(css("canvas"), "left")
  tab.key_down("shift")
  drag(tab, middle, middle + dragged)
  tab.key_up("shift")
  expect not has_pegs(tab)

  // An arrow moves the picture by a tenth of the canvas.
  moved = dragged + vec2(size_of_canvas(tab).x / 10.0, 0.0)
  expect_the_wheel_at(tab, pixel => point(tab, middle + moved + (pixel - middle) * 2.0))
}

test "the right button doesn't choose what's under it, and the wheel zooms in as far as it may" {
  set_time_limit(6m)
  (tab, world) = (open_page(desktop), World(1))
  point(tab, pixel_of(tab, center_of(world.site.lots[Int(Stage.foxglove)].plot)))
  tab.right_click(css("canvas"))
  wait(frame)
  expect caption_title(tab) == ["Foxglove Stage, 2,338 standing"]
  expect stage_rows(tab).last() == "Poppy"

  // This turns the wheel over the middle of the canvas.
  for _ in 0..20 { tab.scroll_by(css("canvas"), 0.0, -100.0) }
  expect tab.is_disabled("Zoom in")
  (middle, plot) = (size_of_canvas(tab) / 2.0, world.site.lots[wheel_lot].plot)
  for (x, is_wheel) in [(plot.left, true), (plot.left - 1, false)] {
    point(tab, middle + (pixel_of(tab, middle_of(Cell { x, y: plot.top })) - middle) * 10.0)
    expect caption_title(tab).any(title => title.starts_with("Big wheel")) == is_wheel
  }
}

// What the caption is about, and where a click or a tap lands.
import random
import shading { Vec2, vec2 }
import test_tabs { BrowserTab, css, wait }
import /site/src/geometry { center_of, middle_of }
import /site/src/rules/cells { Cell }
import /site/src/testing/pictures { brightness, color_of, draw_frame, small_picture }
import /site/src/testing/tabs {
  caption_title, click, desktop, drag, frame, has_pegs, let_go, open_page, phone, pixel_of, point,
  press_keys, says_marked, size_of_canvas, slide, stage_rows, tap, touch,
}
import /site/src/town/stages { Stage, footlights }
import /site/src/world { World }

with test_tabs

// Where a cell is once the picture has been zoomed in about its middle.
fn zoomed_pixel_of(tab: BrowserTab, cell: Cell) -> Vec2 {
  pixel_of(tab, middle_of(cell)) * 2.0 - size_of_canvas(tab) / 2.0
}

test "a tap does what a click does, even if it wobbles, and its caption stays up" {
  set_time_limit(6m)
  (tab, world) = (open_page(phone), World(1))
  stage = pixel_of(tab, center_of(world.site.lots[Int(Stage.foxglove)].plot))
  expect stage_rows(tab).last() == "Poppy"
  touch(tab, stage)
  slide(tab, stage + vec2(2.0, 2.0))
  let_go(tab)
  wait(1s)
  expect caption_title(tab) == ["Foxglove Stage, 2,338 standing"]
  expect stage_rows(tab).last() == "Foxglove" and not has_pegs(tab)

  tap(tab, pixel_of(tab, vec2(2.5, 45.5)))
  expect caption_title(tab).is_empty() and not has_pegs(tab)

  stranded = world.planner.stranded_lots(world.site)[0]
  tap(tab, pixel_of(tab, center_of(world.site.lots[stranded].plot)))
  expect has_pegs(tab)
}

test "when an arrow moves the picture under a still mouse, the caption says what a click will do" {
  set_time_limit(6m)
  tab = open_page(desktop)
  tab.click("Pause")
  tab.click("Zoom in")
  tab.focus(css("canvas"))
  point(tab, zoomed_pixel_of(tab, Cell { x: 32, y: 30 }))
  expect says_marked(tab) == false

  press_keys(tab, "right")
  expect caption_title(tab)[0].starts_with("Big wheel")
  expect tab.has_text(css(".caption"), "Click to have it cleared first.")

  // The mouse mustn't move for this click.
  tab.pointer_down()
  tab.pointer_up()
  wait(frame)
  expect tab.has_text(css(".caption"), "It's first in line.")

  press_keys(tab, "left")
  expect says_marked(tab) == false
}

test "a caption from a tap or from the keyboard's pointer stays with its cell as the picture moves" {
  set_time_limit(6m)
  tab = open_page(phone)
  tab.tap("Pause")
  tab.tap("Zoom in")
  tap(tab, zoomed_pixel_of(tab, Cell { x: 32, y: 30 }))
  tapped = tab.texts(css(".caption"))
  for button in ["Zoom in", "Zoom out", "Zoom out"] {
    tab.tap(button)
    wait(frame)
    expect says_marked(tab) == true and tab.texts(css(".caption")) == tapped
  }

  point(tab, pixel_of(tab, vec2(40.5, 30.5)))
  tab.focus(css("canvas"))
  press_keys(tab, "w")
  pointed = tab.texts(css(".caption"))
  for key in ["+", "+", "up", "left", "-"] {
    press_keys(tab, key)
    expect says_marked(tab) == false and tab.texts(css(".caption")) == pointed
  }
}

// The mouse comes to rest by a move, a click or a drag, and then the picture is moved.
test "however the picture moves under a still mouse, the caption is as if the mouse had just come" {
  set_time_limit(12m)
  tab = open_page(desktop)
  tab.click("Pause")
  var rng = random.new(4), changes = 0
  for turn in 0..24 {
    mouse = vec2(F32(100 + rng.below(500)), F32(100 + rng.below(300)))
    tab.focus(css("canvas"))
    press_keys(tab, "0 +")
    match turn % 3 {
      0 => point(tab, mouse)
      1 => click(tab, mouse)
      else => {
        tab.key_down("shift")
        drag(tab, mouse + vec2(40.0, 30.0), mouse)
        tab.key_up("shift")
      }
    }

    before = caption_title(tab)
    match turn % 8 {
      6 => tab.resize(1000 + turn * 10, 560 + turn * 5)
      7 => tab.press_in("Zoom in", "enter")
      k => tab.press(["left", "+", "up", "-", "right", "down"][k])
    }

    wait(frame)
    still = tab.texts(css(".caption"))
    point(tab, mouse + vec2(50.0, 0.0))
    point(tab, mouse)
    expect still == tab.texts(css(".caption"))
    if caption_title(tab) != before { changes += 1 }
  }

  expect changes > 12
}

test "if the picture moves while the button is down, the click is on what the caption then says" {
  set_time_limit(6m)
  tab = open_page(desktop)
  tab.click("Pause")
  tab.click("Zoom in")
  point(tab, zoomed_pixel_of(tab, Cell { x: 32, y: 30 }))
  tab.pointer_down()
  press_keys(tab, "right")
  expect tab.has_text(css(".caption"), "Click to have it cleared first.")

  tab.pointer_up()
  wait(frame)
  expect tab.has_text(css(".caption"), "It's first in line.")

  press_keys(tab, "left")
  expect says_marked(tab) == false
}

test "pointing at a stage shows its way out, and clicking it makes it last" {
  set_time_limit(12m)
  tab = open_page(small_picture)
  tab.set_gpu_drawing(false)
  on_the_way = vec2(36.5, 42.5)
  expect brightness(color_of(tab, on_the_way)) < 600

  click(tab, pixel_of(tab, footlights(World(1).site.lots[Int(Stage.foxglove)].plot)))
  draw_frame(tab)
  expect tab.texts(css(".caption strong")) == ["Foxglove Stage, 2,338 standing"]
  expect stage_rows(tab).last() == "Foxglove"
  expect brightness(color_of(tab, on_the_way)) > 700
}

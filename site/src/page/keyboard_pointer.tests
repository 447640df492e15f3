// Playing with the keys alone.
import shading { vec2 }
import test_tabs { BrowserTab, css, wait }
import /site/src/geometry { cell_at, center_of }
import /site/src/testing/tabs {
  caption_title, click, desktop, frame, has_pegs, open_page, open_paused, pixel_of, point,
  press_keys, says_marked, stage_rows,
}
import /site/src/town/layout { wheel_lot }
import /site/src/town/stages { Stage }
import /site/src/world { World }

with test_tabs

fn move_pointer(tab: BrowserTab, from: Cell, to: Cell) {
  for _ in 0..(to.x - from.x).abs() {
    tab.press(if to.x > from.x { "d" } else { "a" })
  }

  for _ in 0..(to.y - from.y).abs() {
    tab.press(if to.y > from.y { "s" } else { "w" })
  }

  wait(frame)
}

fn caption_and_sidebar(tab: BrowserTab) -> List<Text> { tab.texts(css(".caption, .sidebar")) }

test "Tab shows the pointer and its keys, it stops at the hedge, and a click puts it away" {
  set_time_limit(6m)
  tab = open_page(desktop)
  expect not tab.is_visible(css(".keyboard-pointer"))
  press_keys(tab, "tab")
  expect tab.is_visible("Begin a road") and caption_title(tab) == ["Road panel, wear 0"]

  press_keys(tab, "s s d w")
  (ring, pixel) = (tab.bounding_box(css(".keyboard-pointer")), pixel_of(tab, vec2(37.5, 46.5)))
  expect (ring.x + ring.width / 2.0).is_near(F64(pixel.x), 1.0)
  expect (ring.y + ring.height / 2.0).is_near(F64(pixel.y), 1.0)

  click(tab, pixel)
  expect not tab.is_visible(css(".keyboard-pointer")) and not tab.is_visible("Begin a road")
}

// The pointer starts on the panel inside the gate, and eight new panels lead east from there.
test "a road can be drawn with the keys alone, and Escape or leaving the meadow drops it" {
  set_time_limit(6m)
  tab = open_page(desktop)
  for interruption in ["escape", "tab"] {
    tab.focus(css("canvas"))
    press_keys(tab, "space w a a {interruption}")
    tab.focus(css("canvas"))
    press_keys(tab, "d d s")
    expect not has_pegs(tab)
  }

  press_keys(tab, "space d d d d d d d d")
  expect not has_pegs(tab)

  press_keys(tab, "space")
  expect has_pegs(tab)

  wait(9s)
  expect tab.has_text(css(".panels"), ": 158 down") and caption_title(tab) == ["Road panel, wear 0"]
}

test "the keys find out and do all that a mouse does, at every kind of place" {
  set_time_limit(12m)
  (mouse, keys, world) = (open_paused(desktop), open_paused(desktop), World(1))
  stranded = world.planner.stranded_lots(world.site)
  seating = wheel_lot + 1
  lots = [Int(Stage.buttercup), stranded[0], seating].map(lot => world.site.lots[lot].plot)
  places =
    lots.map(plot => cell_at(center_of(plot))) + [Cell { x: 36, y: 42 }, Cell { x: 0, y: 47 }]

  var pointed_at = Cell { x: 36, y: 47 }
  keys.focus(css("canvas"))
  for cell in places {
    pixel = pixel_of(mouse, middle_of(cell))
    point(mouse, pixel)
    move_pointer(keys, replace(edit pointed_at, cell), cell)
    expect caption_and_sidebar(keys) == caption_and_sidebar(mouse)

    click(mouse, pixel)
    press_keys(keys, "enter")
    expect caption_and_sidebar(keys) == caption_and_sidebar(mouse)
  }

  expect has_pegs(keys) and stage_rows(keys).last() == "Buttercup"
}

test "Enter clicks where the keyboard's pointer is, even if the mouse has taken the caption" {
  set_time_limit(6m)
  tab = open_paused(desktop)
  tab.focus(css("canvas"))
  press_keys(tab, "w")
  expect says_marked(tab) == false

  point(tab, pixel_of(tab, vec2(46.5, 31.5)))
  expect caption_title(tab)[0].starts_with("Big top")

  press_keys(tab, "enter")
  expect says_marked(tab) == true and tab.has_text(css(".headline"), "50 lots have no road.")

  point(tab, pixel_of(tab, vec2(36.5, 46.5)))
  expect says_marked(tab) == true
}

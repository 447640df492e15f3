// Drawing, pointing and moving the picture, with fingers, a mouse and the keys.
import random
import shading { Vec2, vec2 }
import test_tabs { BoundingBox, BrowserTab, becomes_true, css, wait }
import /site/src/geometry { cell_at, center_of, middle_of }
import /site/src/testing/tabs {
  Screen, all_phones, caption_title, click, desktop, drag, frame, has_pegs, is_inside, is_on_screen,
  laptop, large_phone, let_go, open_page, phone, pixel_of, point, press_keys, resize, says_marked,
  sidebar_text, size_of_canvas, slide, small_phone, stage_rows, start_next, start_over, tap, touch,
}
import /site/src/town/layout { wheel_lot }
import /site/src/town/stages { Stage }
import /site/src/world { World }

with test_tabs

// The town starts with 150 panels. A stroke of six cells along the hedge, and the two that join it
// to the road, make 158.
fn expect_a_finger_draws(tab: BrowserTab) {
  touch(tab, pixel_of(tab, vec2(39.5, 47.5)))
  slide(tab, pixel_of(tab, vec2(44.5, 47.5)))
  expect not has_pegs(tab)

  let_go(tab)
  expect has_pegs(tab)

  wait(9s)
  expect not has_pegs(tab) and tab.has_text(css(".panels"), ": 158 down")
  tap(tab, pixel_of(tab, vec2(44.5, 47.5)))
  expect caption_title(tab) == ["Road panel, wear 0"]
}

test "one finger draws a road, which is pegged out when it lets go" {
  set_time_limit(6m)
  expect_a_finger_draws(open_page(phone))
}

test "a stroke that's interrupted pegs nothing, and isn't added to the next" {
  set_time_limit(6m)
  tab = open_page(phone)
  touch(tab, pixel_of(tab, vec2(33.5, 47.5)))
  slide(tab, pixel_of(tab, vec2(24.5, 47.5)))
  tab.cancel_touch()
  wait(frame)
  expect not has_pegs(tab)
  expect_a_finger_draws(tab)
}

test "a second finger drops the stroke, and the one that's left doesn't take it up again" {
  set_time_limit(6m)
  tab = open_page(phone)
  touch(tab, pixel_of(tab, vec2(33.5, 47.5)))
  slide(tab, pixel_of(tab, vec2(24.5, 47.5)))
  touch(tab, pixel_of(tab, vec2(10.5, 20.5)), finger: 2)
  let_go(tab, finger: 2)
  slide(tab, pixel_of(tab, vec2(14.5, 47.5)))
  let_go(tab)
  expect not has_pegs(tab) and caption_title(tab).is_empty()
  expect_a_finger_draws(tab)
}

test "a tap does what a click does, even if it wobbles, and its caption stays up" {
  set_time_limit(6m)
  (tab, world) = (open_page(phone), World(1))
  stage = pixel_of(tab, center_of(world.site.lots[Int(Stage.foxglove)].plot))
  expect stage_rows(tab).last() == "Poppy"
  touch(tab, stage)
  slide(tab, stage + vec2(2.0, 2.0))
  let_go(tab)
  wait(1s)
  expect caption_title(tab) == ["Foxglove Stage, 2,338 standing"]
  expect stage_rows(tab).last() == "Foxglove" and not has_pegs(tab)

  tap(tab, pixel_of(tab, vec2(2.5, 45.5)))
  expect caption_title(tab).is_empty() and not has_pegs(tab)

  stranded = world.planner.stranded_lots(world.site)[0]
  tap(tab, pixel_of(tab, center_of(world.site.lots[stranded].plot)))
  expect has_pegs(tab)
}

test "two fingers zoom and move the picture, draw nothing, and a tap then finds the right cell" {
  set_time_limit(6m)
  tab = open_page(phone)
  box = tab.bounding_box(css("canvas"))
  (middle, moved) = (vec2(F32(box.width), F32(box.height)) / 2.0, vec2(25.0, -40.0))
  for (finger, side) in [(1, F32(-1.0)), (2, F32(1.0))] {
    touch(tab, middle + vec2(side * 20.0, 0.0), finger: finger)
  }

  for shift in [Vec2.zero(), moved] {
    slide(tab, middle + shift + vec2(-60.0, 0.0), finger: 1)
    slide(tab, middle + shift + vec2(60.0, 0.0), finger: 2)
  }

  let_go(tab, finger: 1)
  let_go(tab, finger: 2)
  expect not has_pegs(tab) and caption_title(tab).is_empty()

  // The fingers ended three times as far apart.
  expect_the_wheel_at(tab, pixel => tap(tab, middle + moved + (pixel - middle) * 3.0))
}

// `look_at` is given where a cell was before the picture moved, and points at where it should be
// now. Two corners of the plot have to answer as the wheel, and the cells just outside them
// mustn't.
fn expect_the_wheel_at(tab: BrowserTab, look_at: fn(Vec2)) {
  plot = World(1).site.lots[wheel_lot].plot
  for (x, y, is_wheel) in [
    (plot.left, plot.top, true),
    (plot.left - 1, plot.top, false),
    (plot.left, plot.top - 1, false),
    (plot.right - 1, plot.bottom - 1, true),
    (plot.right, plot.bottom - 1, false),
    (plot.right - 1, plot.bottom, false),
  ] {
    look_at(pixel_of(tab, middle_of(Cell { x, y })))
    expect caption_title(tab).any(title => title.starts_with("Big wheel")) == is_wheel
  }
}

test "an arrow and a drag with Shift move the picture, and draw nothing" {
  set_time_limit(6m)
  tab = open_page(desktop)
  (middle, dragged) = (size_of_canvas(tab) / 2.0, vec2(30.0, -50.0))
  tab.click("Zoom in")
  tab.press_in(css("canvas"), "left")
  tab.key_down("shift")
  drag(tab, middle, middle + dragged)
  tab.key_up("shift")
  expect not has_pegs(tab)

  // An arrow moves the picture by a tenth of the canvas.
  moved = dragged + vec2(size_of_canvas(tab).x / 10.0, 0.0)
  expect_the_wheel_at(tab, pixel => point(tab, middle + moved + (pixel - middle) * 2.0))
}

test "the right button doesn't choose what's under it, and the wheel zooms in as far as it may" {
  set_time_limit(6m)
  (tab, world) = (open_page(desktop), World(1))
  point(tab, pixel_of(tab, center_of(world.site.lots[Int(Stage.foxglove)].plot)))
  tab.right_click(css("canvas"))
  wait(frame)
  expect caption_title(tab) == ["Foxglove Stage, 2,338 standing"]
  expect stage_rows(tab).last() == "Poppy"

  // This turns the wheel over the middle of the canvas.
  for _ in 0..20 { tab.scroll_by(css("canvas"), 0.0, -100.0) }
  expect tab.is_disabled("Zoom in")
  (middle, plot) = (size_of_canvas(tab) / 2.0, world.site.lots[wheel_lot].plot)
  for (x, is_wheel) in [(plot.left, true), (plot.left - 1, false)] {
    point(tab, middle + (pixel_of(tab, middle_of(Cell { x, y: plot.top })) - middle) * 10.0)
    expect caption_title(tab).any(title => title.starts_with("Big wheel")) == is_wheel
  }
}

// The marker starts on the panel inside the gate, and eight new panels lead east from there.
test "a road can be drawn with the keys alone, and Escape or leaving the meadow drops it" {
  set_time_limit(6m)
  tab = open_page(desktop)
  for interruption in ["escape", "tab"] {
    tab.focus(css("canvas"))
    press_keys(tab, "space w a a {interruption}")
    tab.focus(css("canvas"))
    press_keys(tab, "d d s")
    expect not has_pegs(tab)
  }

  press_keys(tab, "space d d d d d d d d")
  expect not has_pegs(tab)

  press_keys(tab, "space")
  expect has_pegs(tab)

  wait(9s)
  expect tab.has_text(css(".panels"), ": 158 down") and caption_title(tab) == ["Road panel, wear 0"]
}

fn move_marker(tab: BrowserTab, from: Cell, to: Cell) {
  for _ in 0..(to.x - from.x).abs() {
    tab.press(if to.x > from.x { "d" } else { "a" })
  }

  for _ in 0..(to.y - from.y).abs() {
    tab.press(if to.y > from.y { "s" } else { "w" })
  }

  wait(frame)
}

fn caption_and_sidebar(tab: BrowserTab) -> List<Text> { tab.texts(css(".caption, .panel")) }

test "the keys find out and do all that a mouse does, at every kind of place" {
  set_time_limit(12m)
  (mouse, keys, world) = (open_page(desktop), open_page(desktop), World(1))
  for tab in [mouse, keys] {
    tab.click("Pause")
    start_over(tab)
  }

  stranded = world.planner.stranded_lots(world.site)
  seating = wheel_lot + 1
  lots = [Int(Stage.buttercup), stranded[0], seating].map(lot => world.site.lots[lot].plot)
  places =
    lots.map(plot => cell_at(center_of(plot))) + [Cell { x: 36, y: 42 }, Cell { x: 0, y: 47 }]

  var marker = Cell { x: 36, y: 47 }
  keys.focus(css("canvas"))
  for cell in places {
    pixel = pixel_of(mouse, middle_of(cell))
    point(mouse, pixel)
    move_marker(keys, replace(edit marker, cell), cell)
    expect caption_and_sidebar(keys) == caption_and_sidebar(mouse)

    click(mouse, pixel)
    press_keys(keys, "enter")
    expect caption_and_sidebar(keys) == caption_and_sidebar(mouse)
  }

  expect has_pegs(keys) and stage_rows(keys).last() == "Buttercup"
}

test "Tab shows the marker and its keys, it stops at the hedge, and a click puts it away" {
  set_time_limit(6m)
  tab = open_page(desktop)
  expect not tab.is_visible(css(".marker"))
  press_keys(tab, "tab")
  expect tab.is_visible("Begin a road") and caption_title(tab) == ["Road panel, wear 0"]

  press_keys(tab, "s s d w")
  (ring, pixel) = (tab.bounding_box(css(".marker")), pixel_of(tab, vec2(37.5, 46.5)))
  expect (ring.x + ring.width / 2.0).is_near(F64(pixel.x), 1.0)
  expect (ring.y + ring.height / 2.0).is_near(F64(pixel.y), 1.0)

  click(tab, pixel)
  expect not tab.is_visible(css(".marker")) and not tab.is_visible("Begin a road")
}

// At 3×, this draws a road and has Foxglove play last.
fn open_and_play() -> BrowserTab {
  tab = open_page(desktop)
  tab.click("3×")
  drag(tab, pixel_of(tab, vec2(39.5, 47.5)), pixel_of(tab, vec2(64.5, 47.5)))
  click(tab, pixel_of(tab, center_of(World(1).site.lots[Int(Stage.foxglove)].plot)))
  tab
}

test "a festival stands still while it asks, and then goes on as if it hadn't" {
  set_time_limit(12m)
  unasked = open_and_play()
  wait(10s)
  later = sidebar_text(unasked)
  unasked.close()

  tab = open_and_play()
  before = sidebar_text(tab)
  expect has_pegs(tab) and stage_rows(tab).last() == "Foxglove"
  for button in ["Start over", "New festival"] {
    tab.click(button)
    wait(10s)
    expect tab.is_visible("This festival will be lost.") and sidebar_text(tab) == before

    if button == "Start over" { tab.press("escape") } else { tab.click("Keep going") }
    expect not tab.is_visible("This festival will be lost.") and sidebar_text(tab) == before
    expect has_pegs(tab) and tab.attribute("3×", "aria-pressed") == "true"
  }

  wait(10s)
  expect sidebar_text(tab) == later and later != before
}

test "the question can be answered by the keys, and a second Enter doesn't agree" {
  set_time_limit(6m)
  tab = open_page(desktop)
  tab.click("Close Poppy")
  tab.focus("Start over")
  press_keys(tab, "enter")
  expect tab.is_focused("Keep going")

  press_keys(tab, "enter")
  expect tab.texts(css(".closed strong")) == ["Poppy"] and tab.is_focused("Start over")

  press_keys(tab, "enter tab enter")
  wait(1s)
  expect tab.texts(css(".closed strong")).is_empty()
}

test "the question can be answered by a finger" {
  set_time_limit(6m)
  tab = open_page(phone)
  tab.tap("Close Poppy")
  for (answer, closed) in [("Keep going", 1), ("Yes, start a new one", 0)] {
    tab.tap("New festival")
    tab.tap(answer)
    wait(1s)
    expect tab.count(css(".closed")) == closed
  }
}

test "a stroke that's let go while the question is up waits for the answer" {
  set_time_limit(6m)
  tab = open_page(phone)
  touch(tab, pixel_of(tab, vec2(33.5, 47.5)))
  slide(tab, pixel_of(tab, vec2(24.5, 47.5)))
  tab.press_in("Start over", "enter")
  let_go(tab)
  expect tab.is_visible("Keep going") and tab.count(css(".panel button:disabled")) == 1

  tab.tap("Keep going")
  wait(frame)
  expect has_pegs(tab)

  tab.tap("Pull up pegs")
  wait(frame)
  expect_a_finger_draws(tab)
}

fn name_of(stage: Stage) -> Text { css(".stage-name", text: stage.title) }

fn middle_of_name(tab: BrowserTab, stage: Stage) -> Vec2 {
  box = tab.bounding_box(name_of(stage))
  vec2(F32(box.x + box.width / 2.0), F32(box.y + box.height / 2.0))
}

test "each open stage is named at the stage, and a click on the name goes through it" {
  set_time_limit(6m)
  tab = open_page(desktop)
  resize(tab, laptop)
  for stage in Stage.all {
    point(tab, middle_of_name(tab, stage))
    expect caption_title(tab) == ["{stage.title} Stage, 2,338 standing"]
  }

  click(tab, middle_of_name(tab, :foxglove))
  tab.click("Close Kingfisher")
  wait(frame)
  expect stage_rows(tab).last() == "Foxglove"
  expect tab.texts(css(".stage-name")).sorted() == ["Buttercup", "Cornflower", "Foxglove", "Poppy"]
}

test "a stroke can begin on a name" {
  set_time_limit(6m)
  tab = open_page(phone)
  touch(tab, middle_of_name(tab, :poppy))
  slide(tab, middle_of_name(tab, :poppy) - vec2(0.0, 6.0))
  slide(tab, pixel_of(tab, vec2(20.5, 0.5)))
  let_go(tab)
  expect has_pegs(tab)
}

test "the names keep their places as the picture is zoomed and moved, and follow a new town" {
  set_time_limit(6m)
  tab = open_page(desktop)
  middle = size_of_canvas(tab) / 2.0
  before = Stage.all.map(stage => middle_of_name(tab, stage))
  tab.click("Zoom in")
  tab.press_in(css("canvas"), "left")
  for k, stage in Stage.all {
    expected = middle + (before[k] - middle) * 2.0 + vec2(middle.x / 5.0, 0.0)
    expect (middle_of_name(tab, stage) - expected).length() < 1.0
  }

  tab.click("Show all")
  start_next(tab)
  for stage in Stage.all {
    point(tab, middle_of_name(tab, stage))
    expect caption_title(tab) == ["{stage.title} Stage, 2,338 standing"]
  }
}

// The meadow, and the yard outside its gate, in the window's pixels.
fn ground_in(tab: BrowserTab) -> BoundingBox {
  canvas = tab.bounding_box(css("canvas"))
  (from, to) = (pixel_of(tab, Vec2.zero()).to_f64(), pixel_of(tab, vec2(72.0, 55.5)).to_f64())
  BoundingBox {
    x: canvas.x + from.x,
    y: canvas.y + from.y,
    width: to.x - from.x,
    height: to.y - from.y,
  }
}

test "on a phone, the pace, the total and the clock are in view, and the ground is uncovered" {
  set_time_limit(6m)
  tab = open_page(phone)
  for screen in all_phones {
    resize(tab, screen)
    tap(tab, pixel_of(tab, center_of(World(1).site.lots[wheel_lot].plot)))
    ground = ground_in(tab)
    expect is_on_screen(ground, screen) and tab.is_visible(css(".caption"))
    expect not tab.bounding_boxes(css("button, .caption")).any(box => box.overlaps(ground))

    in_view =
      tab.bounding_boxes(css(".pace button, .running-total, .clock, .zoomable-buttons button"))
    expect in_view.size == 9 and in_view.all(box => is_on_screen(box, screen))
    expect not tab.overflows_horizontally(css("html"))
  }

  // Nothing that has scrolled under Pause takes its tap.
  resize(tab, large_phone)
  pause = tab.bounding_box("Pause")
  tab.finger_down(css("main"), pause.x + 20.0, pause.y + 20.0)
  let_go(tab)
  expect tab.attribute("Pause", "aria-pressed") == "true"
}

test "a tap, a click or Enter marks a red panel while paused, and another takes the mark off" {
  set_time_limit(6m)
  hand = each("finger", "mouse", "keys")
  tab = if hand == "finger" { open_page(phone) } else { open_page(desktop) }
  (spur, end) = (pixel_of(tab, vec2(39.5, 47.5)), pixel_of(tab, vec2(44.5, 47.5)))
  drag(tab, spur, end)
  wait(19s)
  tab.click("Pause")
  drag(tab, pixel_of(tab, vec2(33.5, 47.5)), pixel_of(tab, vec2(24.5, 47.5)))
  bill = tab.texts(css(".bill"))
  if hand == "keys" {
    tab.focus(css("canvas"))
    press_keys(tab, "d d d d d d d d")
  }

  for is_marked in [true, false] {
    match hand {
      "finger" => tap(tab, end)
      "mouse" => click(tab, end)
      else => press_keys(tab, "enter")
    }

    expect caption_title(tab) == ["Road panel, wear 0"] and says_marked(tab) == is_marked
    expect tab.has_text(css(".caption"), "a wagon will lift it") and tab.texts(css(".bill")) == bill
    expect has_pegs(tab) == is_marked
    if not is_marked { break }

    tab.click("Pull up pegs")
    point(tab, end)
    expect not has_pegs(tab) and says_marked(tab) == true
    tab.focus(css("canvas"))
  }
}

test "a drag that starts on a panel marks nothing, and Start over leaves no marks" {
  set_time_limit(6m)
  tab = open_page(desktop)
  first = pixel_of(tab, vec2(36.5, 47.5))
  drag(tab, first, pixel_of(tab, vec2(44.5, 47.5)))
  point(tab, first)
  expect has_pegs(tab) and says_marked(tab) == false

  click(tab, first)
  expect says_marked(tab) == true

  tab.click("Start over")
  tab.click("Yes, start over")
  point(tab, first)
  wait(1s)
  expect says_marked(tab) == false
}

// The panel inside the gate has the most to say, and the most of all once it's rutted and serves
// just one stage.
test "on a phone, a panel's longest caption fits under the picture, marked or not" {
  set_time_limit(6m)
  tab = open_page(phone)
  for stage in ["Poppy", "Foxglove", "Buttercup", "Kingfisher"] { tab.click("Close {stage}") }
  tab.click("8×")
  wait(14s)
  tab.click("Pause")
  for screen in all_phones {
    resize(tab, screen)
    for is_marked in [true, false] {
      tap(tab, pixel_of(tab, vec2(36.5, 47.5)))
      expect says_marked(tab) == is_marked
        and caption_title(tab)[0].starts_with("Rutted panel, wear ")
      expect tab.has_text(css(".caption"), " wagons and the Cornflower Stage.")
      box = tab.bounding_box(css(".caption"))
      expect is_on_screen(box, screen)
      expect not tab.bounding_boxes(css("canvas, button")).any(other => other.overlaps(box))
    }
  }
}

test "at 1280 by 800, the bills, the running order and every control are in view at once" {
  set_time_limit(6m)
  tab = open_page(desktop)
  resize(tab, laptop)
  pace = tab.bounding_box(css(".in-view"))
  above = tab.bounding_boxes(css("h1, .festival, .bill dd, .stage"))
  expect above.size == 13 and above.all(box => box.y >= 0.0 and box.y + box.height <= pace.y)
  expect tab.bounding_boxes(css(".panel button")).all(box => is_on_screen(box, laptop))
}

test "the key has only two rows, even on the smallest phone, so it pushes nothing out of view" {
  set_time_limit(6m)
  tab = open_page(phone)
  for screen in [laptop] + all_phones {
    resize(tab, screen)
    expect tab.bounding_box(css(".key")).height < 41.0
  }
}

fn scroll_panel(tab: BrowserTab, pixels: F64) {
  tab.scroll_by(css(".panel"), 0.0, pixels)
  wait(frame)
}

fn wait_for_verdict(tab: BrowserTab) {
  expect becomes_true(75s, () => tab.count(css(".verdict")) == 1)
}

// The verdict, the four pace buttons, the total and the clock are each whole, and off the picture.
fn expect_result_in_view(tab: BrowserTab, screen: Screen) {
  boxes = tab.bounding_boxes(css(".verdict, .pace button, .running-total, .clock"))
  (sidebar, picture) = (tab.bounding_box(css(".panel")), tab.bounding_box(css("canvas")))
  expect boxes.size == 7 and is_on_screen(sidebar, screen) and not sidebar.overlaps(picture)
  expect boxes.all(box => is_inside(box, sidebar))

  verdict = tab.bounding_box(css(".verdict"))
  expect boxes.count(box => box.overlaps(verdict)) == 1
}

test "on a phone whose panel is scrolled to its end, the result is in view when it comes" {
  set_time_limit(12m)
  screen = each(large_phone, small_phone)
  tab = open_page(phone)
  resize(tab, screen)
  tab.tap("Close Kingfisher")
  tab.tap("8×")
  scroll_panel(tab, 2000.0)
  wait_for_verdict(tab)
  expect tab.has_text(css(".verdict"), "You missed the surveyor's bill by £")
  expect_result_in_view(tab, screen)

  // A finger goes to where the button is, so it would miss one that was covered.
  scroll_panel(tab, 2000.0)
  button = tab.bounding_box("New festival")
  tab.finger_down(css("main"), button.x + button.width / 2.0, button.y + button.height / 2.0)
  let_go(tab)
  wait(1s)
  expect tab.texts(css(".festival")) == ["festival 2"] and tab.count(css(".verdict")) == 0
}

test "the result is in view on any screen, however far the panel is scrolled" {
  set_time_limit(12m)
  tab = open_page(desktop)
  tab.click("Close Kingfisher")
  tab.click("8×")
  wait_for_verdict(tab)
  for width in [320, 390, 568, 667, 740, 1280] {
    for height in [320, 375, 568, 740, 1000] {
      tab.resize(width, height)
      for pixels in [-2000.0, 150.0, 150.0, 150.0, 2000.0] {
        scroll_panel(tab, pixels)
        expect_result_in_view(tab, (width, height))
      }
    }
  }
}

// Where a cell is once the picture has been zoomed in about its middle.
fn zoomed_pixel_of(tab: BrowserTab, cell: Cell) -> Vec2 {
  pixel_of(tab, middle_of(cell)) * 2.0 - size_of_canvas(tab) / 2.0
}

test "when an arrow moves the picture under a still mouse, the caption says what a click will do" {
  set_time_limit(6m)
  tab = open_page(desktop)
  tab.click("Pause")
  tab.click("Zoom in")
  tab.focus(css("canvas"))
  point(tab, zoomed_pixel_of(tab, Cell { x: 32, y: 30 }))
  expect says_marked(tab) == false

  press_keys(tab, "right")
  expect caption_title(tab)[0].starts_with("Big wheel")
  expect tab.has_text(css(".caption"), "Click to have it cleared first.")

  // The mouse mustn't move for this click.
  tab.pointer_down()
  tab.pointer_up()
  wait(frame)
  expect tab.has_text(css(".caption"), "It's first in line.")

  press_keys(tab, "left")
  expect says_marked(tab) == false
}

test "a caption from a tap or from the keyboard's pointer stays with its cell as the picture moves" {
  set_time_limit(6m)
  tab = open_page(phone)
  tab.tap("Pause")
  tab.tap("Zoom in")
  tap(tab, zoomed_pixel_of(tab, Cell { x: 32, y: 30 }))
  tapped = tab.texts(css(".caption"))
  for button in ["Zoom in", "Zoom out", "Zoom out"] {
    tab.tap(button)
    wait(frame)
    expect says_marked(tab) == true and tab.texts(css(".caption")) == tapped
  }

  point(tab, pixel_of(tab, vec2(40.5, 30.5)))
  tab.focus(css("canvas"))
  press_keys(tab, "w")
  pointed = tab.texts(css(".caption"))
  for key in ["+", "+", "up", "left", "-"] {
    press_keys(tab, key)
    expect says_marked(tab) == false and tab.texts(css(".caption")) == pointed
  }
}

// The mouse comes to rest by a move, a click or a drag, and then the picture is moved.
test "however the picture moves under a still mouse, the caption is as if the mouse had just come" {
  set_time_limit(12m)
  tab = open_page(desktop)
  tab.click("Pause")
  var rng = random.new(4), changes = 0
  for turn in 0..24 {
    mouse = vec2(F32(100 + rng.below(500)), F32(100 + rng.below(300)))
    tab.focus(css("canvas"))
    press_keys(tab, "0 +")
    match turn % 3 {
      0 => point(tab, mouse)
      1 => click(tab, mouse)
      else => {
        tab.key_down("shift")
        drag(tab, mouse + vec2(40.0, 30.0), mouse)
        tab.key_up("shift")
      }
    }

    before = caption_title(tab)
    match turn % 8 {
      6 => tab.resize(1000 + turn * 10, 560 + turn * 5)
      7 => tab.press_in("Zoom in", "enter")
      k => tab.press(["left", "+", "up", "-", "right", "down"][k])
    }

    wait(frame)
    still = tab.texts(css(".caption"))
    point(tab, mouse + vec2(50.0, 0.0))
    point(tab, mouse)
    expect still == tab.texts(css(".caption"))
    if caption_title(tab) != before { changes += 1 }
  }

  expect changes > 12
}

test "if the picture moves while the button is down, the click is on what the caption then says" {
  set_time_limit(6m)
  tab = open_page(desktop)
  tab.click("Pause")
  tab.click("Zoom in")
  point(tab, zoomed_pixel_of(tab, Cell { x: 32, y: 30 }))
  tab.pointer_down()
  press_keys(tab, "right")
  expect tab.has_text(css(".caption"), "Click to have it cleared first.")

  tab.pointer_up()
  wait(frame)
  expect tab.has_text(css(".caption"), "It's first in line.")

  press_keys(tab, "left")
  expect says_marked(tab) == false
}

// Draws a road through these corners, pauses once it's laid, and marks all of it.
fn lay_and_mark(tab: BrowserTab, corners: [Cell]) -> List<Cell> {
  var world = World(1)
  for k, corner in corners {
    world.sketch_to(corner)
    point(tab, pixel_of(tab, middle_of(corner)))
    if k == 0 { tab.pointer_down() }
  }

  tab.pointer_up()
  wait(frame)
  tab.click("8×")
  expect becomes_true(20s, () => not has_pegs(tab))
  tab.click("Pause")
  for cell in world.sketch {
    click(tab, pixel_of(tab, middle_of(cell)))
    expect says_marked(tab) == true
  }

  world.sketch
}

// A cross is ten pixels wide, or else a little wider than its panel.
fn expect_all_plain(tab: BrowserTab, marked: [Cell], zoom: F32) {
  (canvas, middle) = (tab.bounding_box(css("canvas")), size_of_canvas(tab) / 2.0)
  corner = pixel_of(tab, Vec2.zero())
  cell_size = pixel_of(tab, vec2(1.0, 0.0)).x - corner.x
  side = F64(max(cell_size * zoom * 1.1, 10.0))
  crosses = marked.map(cell => {
    center = (middle + (corner + middle_of(cell) * cell_size - middle) * zoom).to_f64()
    BoundingBox { x: center.x - side / 2.0, y: center.y - side / 2.0, width: side, height: side }
  })

  covers = tab.bounding_boxes(css(".stage-name, .caption, .keys"))
  expect covers.size == tab.count(css(".stage:not(.closed)")) + 2
  for cross in crosses.filter(cross => is_inside(cross, canvas)) {
    expect covers.filter(box => box.overlaps(cross)).is_empty()
  }

  names = tab.bounding_boxes(css(".stage-name"))
  expect names.all(name => names.count(other => other.overlaps(name)) == 1)
  expect zoom > 1.0 or names.all(name => is_inside(name, canvas))
}

fn way_round(stage: Stage) -> List<(Int, Int)> {
  lane = World(1).site.lots[Int(stage)].plot.grown(1)
  (left, right) = (lane.left, lane.right - 1)
  [(left, lane.top + 5), (left, lane.top), (right, lane.top), (right, lane.top + 5)]
}

// The roads go round two stages, and along the corners where the caption and the keys are shown.
test "nothing that's written on the picture covers a cross, on any screen, and no name is lost" {
  set_time_limit(12m)
  corners: List<(Int, Int)> = each(
    way_round(:foxglove),
    way_round(:cornflower),
    [(35, 47), (2, 47), (2, 44)],
    [(71, 8), (71, 0), (50, 0)],
  )
  tab = open_page(desktop)
  tab.click("A surveyor draws roads too")
  tab.click("Pause")
  marked = lay_and_mark(tab, corners.map(((x, y)) => Cell { x, y }))
  for screen in [desktop.screen, (1366, 500)] + all_phones {
    resize(tab, screen)
    for (keys, zoom) in [("0 s", F32(1.0)), ("+", F32(2.0))] {
      tab.focus(css("canvas"))
      press_keys(tab, keys)
      wait(500ms)
      expect_all_plain(tab, marked, zoom)
    }
  }
}

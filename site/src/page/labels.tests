// What's written on the picture.
import shading { Vec2 }
import test_tabs { BoundingBox, BrowserTab, becomes_true, css, wait }
import /site/src/rules/cells { Cell }
import /site/src/testing/pictures { brightness, color_of, draw_frame, has_cross }
import /site/src/testing/tabs {
  Device, all_phones, caption_title, click, desktop, drag, drawing_on, frame, has_pegs, is_inside,
  is_on_screen, laptop, large_phone, let_go, middling_phone, open_page, phone, pixel_of, play_until,
  point, press_keys, resize, says_marked, size_of_canvas, slide, stage_rows, start_next, tap, touch,
  upright_phones,
}
import /site/src/town/stages { footlights }
import /site/src/world { World }

with test_tabs

// ## The stages' names

fn name_of(stage: Stage) -> Text { css(".stage-name", text: stage.title) }

fn middle_of_name(tab: BrowserTab, stage: Stage) -> Vec2 {
  box = tab.bounding_box(name_of(stage))
  vec2(F32(box.x + box.width / 2.0), F32(box.y + box.height / 2.0))
}

test "each open stage is named at the stage, and a click on the name goes through it" {
  set_time_limit(6m)
  tab = open_page(desktop)
  resize(tab, laptop)
  for stage in Stage.all {
    point(tab, middle_of_name(tab, stage))
    expect caption_title(tab) == ["{stage.title} Stage, 2,338 standing"]
  }

  click(tab, middle_of_name(tab, :foxglove))
  tab.click("Close Kingfisher")
  wait(frame)
  expect stage_rows(tab).last() == "Foxglove"
  expect tab.texts(css(".stage-name")).sorted() == ["Buttercup", "Cornflower", "Foxglove", "Poppy"]
}

test "a stroke can begin on a name" {
  set_time_limit(6m)
  tab = open_page(phone)
  touch(tab, middle_of_name(tab, :poppy))
  slide(tab, middle_of_name(tab, :poppy) - vec2(0.0, 6.0))
  slide(tab, pixel_of(tab, vec2(20.5, 0.5)))
  let_go(tab)
  expect has_pegs(tab)
}

test "the names keep their places as the picture is zoomed and moved, and follow a new town" {
  set_time_limit(6m)
  tab = open_page(desktop)
  middle = size_of_canvas(tab) / 2.0
  before = Stage.all.map(stage => middle_of_name(tab, stage))
  tab.click("Zoom in")
  tab.press_in(css("canvas"), "left")
  for k, stage in Stage.all {
    expected = middle + (before[k] - middle) * 2.0 + vec2(middle.x / 5.0, 0.0)
    expect (middle_of_name(tab, stage) - expected).length() < 1.0
  }

  tab.click("Show all")
  start_next(tab)
  for stage in Stage.all {
    point(tab, middle_of_name(tab, stage))
    expect caption_title(tab) == ["{stage.title} Stage, 2,338 standing"]
  }
}

// ## Keeping off the crosses

// Draws a road through these corners, pauses once it's laid, and marks all of it.
fn lay_and_mark(tab: BrowserTab, corners: [Cell]) -> List<Cell> {
  var world = World(1)
  for k, corner in corners {
    world.sketch_to(corner)
    point(tab, pixel_of(tab, middle_of(corner)))
    if k == 0 { tab.pointer_down() }
  }

  tab.pointer_up()
  wait(frame)
  tab.click("8×")
  expect becomes_true(20s, () => not has_pegs(tab))
  tab.click("Pause")
  for cell in world.sketch {
    click(tab, pixel_of(tab, middle_of(cell)))
    expect says_marked(tab) == true
  }

  world.sketch
}

// A cross is ten pixels wide, or else a little wider than its panel.
fn expect_all_plain(tab: BrowserTab, road: [Cell], zoom: F32) {
  (picture, middle) = (tab.bounding_box(css("canvas")), size_of_canvas(tab) / 2.0)
  corner = pixel_of(tab, Vec2.zero())
  cell_size = pixel_of(tab, vec2(1.0, 0.0)).x - corner.x
  side = F64(max(cell_size * zoom * 1.1, 10.0))
  cross_boxes = road.map(cell => {
    center = (middle + (corner + middle_of(cell) * cell_size - middle) * zoom).to_f64()
    BoundingBox { x: center.x - side / 2.0, y: center.y - side / 2.0, width: side, height: side }
  })

  covers = tab.bounding_boxes(css(".stage-name, .caption, .keys"))
  expect covers.size == tab.count(css(".stage:not(.closed)")) + 2
  for cross in cross_boxes.filter(cross => is_inside(cross, picture)) {
    expect covers.filter(box => box.overlaps(cross)).is_empty()
  }

  name_boxes = tab.bounding_boxes(css(".stage-name"))
  expect name_boxes.all(name => name_boxes.count(other => other.overlaps(name)) == 1)
  expect zoom > 1.0 or name_boxes.all(name => is_inside(name, picture))
}

fn way_round(stage: Stage) -> List<(Int, Int)> {
  lane = World(1).site.lots[Int(stage)].plot.grown(1)
  (left, right) = (lane.left, lane.right - 1)
  [(left, lane.top + 5), (left, lane.top), (right, lane.top), (right, lane.top + 5)]
}

// The roads go round two stages, and along the corners where the caption and the keys are shown.
test "nothing that's written on the picture covers a cross, on any screen, and no name is lost" {
  set_time_limit(24m)
  corners: List<(Int, Int)> = each(
    way_round(:foxglove),
    way_round(:cornflower),
    [(35, 47), (2, 47), (2, 44)],
    [(71, 8), (71, 0), (50, 0)],
  )
  tab = open_page(desktop)
  tab.click("A surveyor draws roads too")
  tab.click("Pause")
  road = lay_and_mark(tab, corners.map(((x, y)) => Cell { x, y }))
  for screen in [desktop.screen, (1366, 500)] + all_phones {
    resize(tab, screen)
    for (keys, zoom) in [("0 s", F32(1.0)), ("+", F32(2.0))] {
      tab.focus(css("canvas"))
      press_keys(tab, keys)
      wait(500ms)
      expect_all_plain(tab, road, zoom)
    }
  }
}

fn pause_when_laid(tab: BrowserTab, cell: Cell) {
  point(tab, pixel_of(tab, middle_of(cell)))
  expect becomes_true(20s, () => tab.count(css(".caption"), showing: "Road panel") == 1)
  tab.click("Pause")
}

fn expect_cross_and_name(tab: BrowserTab, cell: Cell) {
  click(tab, pixel_of(tab, middle_of(cell)))
  for screen in upright_phones {
    resize(tab, screen, pixel_ratio: 2.0)
    draw_frame(tab)
    center = pixel_of(tab, middle_of(cell)).to_f64()
    cross = BoundingBox { x: center.x - 5.0, y: center.y - 5.0, width: 10.0, height: 10.0 }
    name = tab.bounding_box(css(".stage-name", text: "Foxglove"))
    expect has_cross(tab, cell) and not name.overlaps(cross)
    expect is_on_screen(name, screen)
  }

  click(tab, pixel_of(tab, middle_of(cell)))
}

test "on a phone, a cross beside the Foxglove Stage and its name both show, by day and by night" {
  set_time_limit(24m)
  tab = open_page(drawing_on(large_phone))
  tab.set_gpu_drawing(false)
  beside = Cell { x: 62, y: 6 }
  click(tab, pixel_of(tab, footlights(World(1).site.lots[Int(Stage.foxglove)].plot)))
  tab.click("8×")
  pause_when_laid(tab, beside)
  expect_cross_and_name(tab, beside)

  // That road has gone by nightfall, so it's drawn again.
  tab.click("8×")
  wait(33s)
  drag(tab, pixel_of(tab, vec2(62.5, 10.5)), pixel_of(tab, middle_of(beside)))
  pause_when_laid(tab, beside)
  expect_cross_and_name(tab, beside)
  expect brightness(color_of(tab, vec2(2.0, 45.0))) < 170
}

test "a name moves aside for a cross, and goes back exactly when that's taken off" {
  set_time_limit(6m)
  tab = open_page(Device { ..phone, screen: middling_phone })
  play_until(tab, "1:31")
  (home, beside) = (middle_of_name(tab, :foxglove), pixel_of(tab, vec2(62.5, 6.5)))
  tap(tab, beside)
  expect says_marked(tab) == true and middle_of_name(tab, :foxglove).x < home.x

  tap(tab, beside)
  expect says_marked(tab) == false and middle_of_name(tab, :foxglove) == home
}

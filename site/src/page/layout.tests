// What fits on each size of screen.
import shading { Vec2, vec2 }
import test_tabs { BoundingBox, BrowserTab, css, wait }
import /site/src/geometry { center_of }
import /site/src/testing/tabs {
  all_phones, caption_title, desktop, is_on_screen, laptop, large_phone, let_go, open_page, phone,
  pixel_of, resize, says_marked, tap,
}
import /site/src/town/layout { wheel_lot }
import /site/src/world { World }

with test_tabs

// The meadow, and the yard outside its gate, in the window's pixels.
fn ground_in(tab: BrowserTab) -> BoundingBox {
  canvas = tab.bounding_box(css("canvas"))
  (from, to) = (pixel_of(tab, Vec2.zero()).to_f64(), pixel_of(tab, vec2(72.0, 55.5)).to_f64())
  BoundingBox {
    x: canvas.x + from.x,
    y: canvas.y + from.y,
    width: to.x - from.x,
    height: to.y - from.y,
  }
}

test "at 1280 by 800, the bills, the running order and every control are in view at once" {
  set_time_limit(6m)
  tab = open_page(desktop)
  resize(tab, laptop)
  pace = tab.bounding_box(css(".in-view"))
  above = tab.bounding_boxes(css("h1, .festival, .bill dd, .stage"))
  expect above.size == 13 and above.all(box => box.y >= 0.0 and box.y + box.height <= pace.y)
  expect tab.bounding_boxes(css(".sidebar button")).all(box => is_on_screen(box, laptop))
}

test "on a phone, the pace, the total and the clock are in view, and the ground is uncovered" {
  set_time_limit(6m)
  tab = open_page(phone)
  for screen in all_phones {
    resize(tab, screen)
    tap(tab, pixel_of(tab, center_of(World(1).site.lots[wheel_lot].plot)))
    ground = ground_in(tab)
    expect is_on_screen(ground, screen) and tab.is_visible(css(".caption"))
    expect not tab.bounding_boxes(css("button, .caption")).any(box => box.overlaps(ground))

    in_view =
      tab.bounding_boxes(css(".pace button, .running-total, .clock, .zoomable-buttons button"))
    expect in_view.size == 9 and in_view.all(box => is_on_screen(box, screen))
    expect not tab.overflows_horizontally(css("html"))
  }

  // Nothing that has scrolled under Pause takes its tap.
  resize(tab, large_phone)
  pause = tab.bounding_box("Pause")
  tab.finger_down(css("main"), pause.x + 20.0, pause.y + 20.0)
  let_go(tab)
  expect tab.attribute("Pause", "aria-pressed") == "true"
}

// The panel inside the gate has the most to say, and the most of all once it's rutted and serves
// just one stage.
test "on a phone, a panel's longest caption fits under the picture, marked or not" {
  set_time_limit(6m)
  tab = open_page(phone)
  for stage in ["Poppy", "Foxglove", "Buttercup", "Kingfisher"] { tab.click("Close {stage}") }
  tab.click("8×")
  wait(14s)
  tab.click("Pause")
  for screen in all_phones {
    resize(tab, screen)
    for is_marked in [true, false] {
      tap(tab, pixel_of(tab, vec2(36.5, 47.5)))
      expect says_marked(tab) == is_marked
        and caption_title(tab)[0].starts_with("Rutted panel, wear ")
      expect tab.has_text(css(".caption"), " wagons and the Cornflower Stage.")
      box = tab.bounding_box(css(".caption"))
      expect is_on_screen(box, screen)
      expect not tab.bounding_boxes(css("canvas, button")).any(other => other.overlaps(box))
    }
  }
}

test "the key has only two rows, even on the smallest phone, so it pushes nothing out of view" {
  set_time_limit(6m)
  tab = open_page(phone)
  for screen in [laptop] + all_phones {
    resize(tab, screen)
    expect tab.bounding_box(css(".key")).height < 41.0
  }
}

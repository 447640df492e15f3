// The result stays in view, however the page is scrolled.
import test_tabs { BrowserTab, becomes_true, css, wait }
import /site/src/testing/tabs {
  Screen, desktop, frame, is_inside, is_on_screen, large_phone, let_go, open_page, phone, resize,
  small_phone,
}

with test_tabs

fn scroll_sidebar(tab: BrowserTab, pixels: F64) {
  tab.scroll_by(css(".sidebar"), 0.0, pixels)
  wait(frame)
}

fn wait_for_verdict(tab: BrowserTab) {
  expect becomes_true(75s, () => tab.count(css(".verdict")) == 1)
}

// The verdict, the four pace buttons, the total and the clock are each whole, and off the picture.
fn expect_result_in_view(tab: BrowserTab, screen: Screen) {
  boxes = tab.bounding_boxes(css(".verdict, .pace button, .running-total, .clock"))
  (sidebar, picture) = (tab.bounding_box(css(".sidebar")), tab.bounding_box(css("canvas")))
  expect boxes.size == 7 and is_on_screen(sidebar, screen) and not sidebar.overlaps(picture)
  expect boxes.all(box => is_inside(box, sidebar))

  verdict = tab.bounding_box(css(".verdict"))
  expect boxes.count(box => box.overlaps(verdict)) == 1
}

test "on a phone whose sidebar is scrolled to its end, the result is in view when it comes" {
  set_time_limit(12m)
  screen = each(large_phone, small_phone)
  tab = open_page(phone)
  resize(tab, screen)
  tab.tap("Close Kingfisher")
  tab.tap("8×")
  scroll_sidebar(tab, 2000.0)
  wait_for_verdict(tab)
  expect tab.has_text(css(".verdict"), "You missed the surveyor's bill by £")
  expect_result_in_view(tab, screen)

  // A finger goes to where the button is, so it would miss one that was covered.
  scroll_sidebar(tab, 2000.0)
  button = tab.bounding_box("New festival")
  tab.finger_down(css("main"), button.x + button.width / 2.0, button.y + button.height / 2.0)
  let_go(tab)
  wait(1s)
  expect tab.texts(css(".festival")) == ["festival 2"] and tab.count(css(".verdict")) == 0
}

test "the result is in view on any screen, however far the sidebar is scrolled" {
  set_time_limit(12m)
  tab = open_page(desktop)
  tab.click("Close Kingfisher")
  tab.click("8×")
  wait_for_verdict(tab)
  for width in [320, 390, 568, 667, 740, 1280] {
    for height in [320, 375, 568, 740, 1000] {
      tab.resize(width, height)
      for pixels in [-2000.0, 150.0, 150.0, 150.0, 2000.0] {
        scroll_sidebar(tab, pixels)
        expect_result_in_view(tab, (width, height))
      }
    }
  }
}

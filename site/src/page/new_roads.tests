// Drawing a road on the page.
import shading { vec2 }
import test_tabs { BrowserTab, css, wait }
import /site/src/testing/tabs {
  caption_title, click, desktop, drag, frame, has_pegs, let_go, no_gpu, open_page, open_paused,
  phone, pixel_of, play_until, point, slide, tap, touch,
}

with test_tabs

// The town starts with 150 panels. A stroke of six cells along the hedge, and the two that join it
// to the road, make 158.
pub fn expect_a_finger_draws(tab: BrowserTab) {
  touch(tab, pixel_of(tab, vec2(39.5, 47.5)))
  slide(tab, pixel_of(tab, vec2(44.5, 47.5)))
  expect not has_pegs(tab)

  let_go(tab)
  expect has_pegs(tab)

  wait(9s)
  expect not has_pegs(tab) and tab.has_text(css(".panels"), ": 158 down")
  tap(tab, pixel_of(tab, vec2(44.5, 47.5)))
  expect caption_title(tab) == ["Road panel, wear 0"]
}

test "one finger draws a road, which is pegged out when it lets go" {
  set_time_limit(6m)
  expect_a_finger_draws(open_page(phone))
}

test "a stroke that's interrupted pegs nothing, and isn't added to the next" {
  set_time_limit(6m)
  tab = open_page(phone)
  touch(tab, pixel_of(tab, vec2(33.5, 47.5)))
  slide(tab, pixel_of(tab, vec2(24.5, 47.5)))
  tab.cancel_touch()
  wait(frame)
  expect not has_pegs(tab)
  expect_a_finger_draws(tab)
}

test "a second finger drops the stroke, and the one that's left doesn't take it up again" {
  set_time_limit(6m)
  tab = open_page(phone)
  touch(tab, pixel_of(tab, vec2(33.5, 47.5)))
  slide(tab, pixel_of(tab, vec2(24.5, 47.5)))
  touch(tab, pixel_of(tab, vec2(10.5, 20.5)), finger: 2)
  let_go(tab, finger: 2)
  slide(tab, pixel_of(tab, vec2(14.5, 47.5)))
  let_go(tab)
  expect not has_pegs(tab) and caption_title(tab).is_empty()
  expect_a_finger_draws(tab)
}

test "the surveyor's pegs can be pulled up, and the surveyor can be sent home" {
  set_time_limit(2m)
  tab = open_page(no_gpu)
  expect tab.is_disabled("Pull up pegs")
  wait(25s)
  tab.click("A surveyor draws roads too")
  tab.click("Pull up pegs")
  wait(15s)
  expect tab.is_disabled("Pull up pegs") and tab.has_text(css(".panels"), ": 150 down")
}

fn expect_lots_with_no_road(tab: BrowserTab, count: Int) {
  expect tab.texts(css(".headline"))[0].starts_with("{count} lots have no road.")
}

test "while paused, the headline counts the lots that pegs reach, until they're pulled up" {
  set_time_limit(6m)
  tab = open_paused(desktop)
  expect_lots_with_no_road(tab, 50)

  click(tab, pixel_of(tab, vec2(46.5, 31.5)))
  expect_lots_with_no_road(tab, 47)

  tab.click("Pull up pegs")
  wait(frame)
  expect_lots_with_no_road(tab, 50)
  expect tab.texts(css(".clock")) == ["0:11"]
}

test "while paused, a red panel is kept as soon as a new road is drawn from it" {
  set_time_limit(6m)
  tab = open_paused(desktop)
  end = pixel_of(tab, vec2(44.5, 47.5))
  drag(tab, pixel_of(tab, vec2(39.5, 47.5)), end)
  play_until(tab, "0:29")
  point(tab, end)
  expect tab.has_text(css(".caption"), "Nothing depends on it, so a wagon will lift it.")

  drag(tab, end, pixel_of(tab, vec2(47.5, 47.5)))
  point(tab, end)
  expect tab.has_text(css(".caption"), "It's kept for a new road.")
  expect tab.texts(css(".clock")) == ["0:29"]
}

// The question that Start over and New festival ask.
import shading { vec2 }
import test_tabs { BrowserTab, css, wait }
import /site/src/geometry { center_of }
import /site/src/testing/tabs {
  click, desktop, drag, frame, has_pegs, let_go, no_gpu, open_page, phone, pixel_of, press_keys,
  sidebar_text, slide, stage_rows, touch, wait_until_clear,
}
import /site/src/town/stages { Stage }
import /site/src/world { World }
import ./new_roads { expect_a_finger_draws }

with test_tabs

// At 3×, this draws a road and has Foxglove play last.
fn open_and_play() -> BrowserTab {
  tab = open_page(desktop)
  tab.click("3×")
  drag(tab, pixel_of(tab, vec2(39.5, 47.5)), pixel_of(tab, vec2(64.5, 47.5)))
  click(tab, pixel_of(tab, center_of(World(1).site.lots[Int(Stage.foxglove)].plot)))
  tab
}

test "a festival stands still while it asks, and then goes on as if it hadn't" {
  set_time_limit(12m)
  unasked = open_and_play()
  wait(10s)
  later = sidebar_text(unasked)
  unasked.close()

  tab = open_and_play()
  before = sidebar_text(tab)
  expect has_pegs(tab) and stage_rows(tab).last() == "Foxglove"
  for button in ["Start over", "New festival"] {
    tab.click(button)
    wait(10s)
    expect tab.is_visible("This festival will be lost.") and sidebar_text(tab) == before

    if button == "Start over" { tab.press("escape") } else { tab.click("Keep going") }
    expect not tab.is_visible("This festival will be lost.") and sidebar_text(tab) == before
    expect has_pegs(tab) and tab.attribute("3×", "aria-pressed") == "true"
  }

  wait(10s)
  expect sidebar_text(tab) == later and later != before
}

test "the question can be answered by the keys, and a second Enter doesn't agree" {
  set_time_limit(6m)
  tab = open_page(desktop)
  tab.click("Close Poppy")
  tab.focus("Start over")
  press_keys(tab, "enter")
  expect tab.is_focused("Keep going")

  press_keys(tab, "enter")
  expect tab.texts(css(".closed strong")) == ["Poppy"] and tab.is_focused("Start over")

  press_keys(tab, "enter tab enter")
  wait(1s)
  expect tab.texts(css(".closed strong")).is_empty()
}

test "the question can be answered by a finger" {
  set_time_limit(6m)
  tab = open_page(phone)
  tab.tap("Close Poppy")
  for (answer, closed) in [("Keep going", 1), ("Yes, start a new one", 0)] {
    tab.tap("New festival")
    tab.tap(answer)
    wait(1s)
    expect tab.count(css(".closed")) == closed
  }
}

test "a stroke that's let go while the question is up waits for the answer" {
  set_time_limit(6m)
  tab = open_page(phone)
  touch(tab, pixel_of(tab, vec2(33.5, 47.5)))
  slide(tab, pixel_of(tab, vec2(24.5, 47.5)))
  tab.press_in("Start over", "enter")
  let_go(tab)
  expect tab.is_visible("Keep going") and tab.count(css(".sidebar button:disabled")) == 1

  tab.tap("Keep going")
  wait(frame)
  expect has_pegs(tab)

  tab.tap("Pull up pegs")
  wait(frame)
  expect_a_finger_draws(tab)
}

test "Start over brings back the same town, and New festival another, once the player agrees" {
  set_time_limit(2m)
  tab = open_page(no_gpu)
  tab.click("Pause")
  opening = sidebar_text(tab)
  tab.click("8×")
  wait(8s)
  tab.click("Pause")
  tab.click("Start over")
  wait(1s)
  expect tab.is_visible("This festival will be lost.") and tab.texts(css(".clock")) == ["1:15"]

  tab.click("Yes, start over")
  wait(1s)
  expect sidebar_text(tab) == opening and not tab.is_visible("This festival will be lost.")
  expect tab.texts(css(".count dd"))[0] == "100,000" and tab.has_text(css(".panels"), ": 150 down")

  tab.click("New festival")
  wait(1s)
  expect tab.is_visible("This festival will be lost.") and sidebar_text(tab) == opening

  tab.click("Yes, start a new one")
  wait(1s)
  expect stage_rows(tab) == World(2).order.stages.map(stage => copy stage.title)
  expect sidebar_text(tab) != opening
}

test "once the meadow is clear, neither button asks, and the next festival asks again" {
  set_time_limit(12m)
  (button, seed) = each(("Start over", 1), ("New festival", 2))
  tab = open_page(no_gpu)
  tab.click("8×")
  wait_until_clear(tab, time: 70s)
  tab.click("Pause")
  tab.click(button)
  wait(1s)
  expect not tab.is_visible("Keep going") and tab.texts(css(".count dd"))[0] == "100,000"
  expect stage_rows(tab) == World(seed).order.stages.map(stage => copy stage.title)

  tab.click(button)
  expect tab.is_visible("Keep going")
}

// Choosing the running order on the page.
import test_tabs { css, wait }
import /site/src/testing/tabs { no_gpu, open_page, stage_rows }

with test_tabs

test "a stage can be moved to the end of the running order, or closed at once" {
  set_time_limit(2m)
  tab = open_page(no_gpu)
  [a, b, c, d, e] = stage_rows(tab) else panic("there are five stages")
  tab.click("Close {c}")
  wait(300ms)
  expect stage_rows(tab) == [c, a, b, d, e] and tab.texts(css(".closed strong")) == [c]

  tab.press_in(css("li:first-child .sortable-handle"), "space")
  for _ in 0..3 { tab.press("down") }
  tab.press("space")
  wait(300ms)
  expect stage_rows(tab) == [c, b, d, e, a]
  expect tab.texts(css(".stage small")) == ["closed", "closes next", "plays last"]
}

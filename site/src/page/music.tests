// The switch for the music.
import test_tabs { css, wait }
import /site/src/testing/tabs { no_gpu, open_page }

with test_tabs

test "the music is off until it's asked for, and the world goes on while it plays" {
  set_time_limit(2m)
  tab = open_page(no_gpu)
  expect not tab.is_checked("Hear the stages")
  tab.click("Hear the stages")
  wait(2s)
  expect tab.is_checked("Hear the stages") and tab.texts(css(".clock")) == ["0:13"]
}

// The count of pieces and panels.
import test_tabs { css, wait }
import /site/src/testing/tabs { no_gpu, open_page, start_over, world_when_opened }

with test_tabs

test "the count starts with everything standing, and then follows the world" {
  set_time_limit(2m)
  tab = open_page(no_gpu)
  var world = world_when_opened()
  expect tab.texts(css(".count dd")) == ["100,000", "0", "0"]
  expect tab.texts(css(".panels")) == ["Road panels: 150 down, 0 on wagons, 210 in the yard"]

  tab.click("8×")
  wait(8s)
  tab.click("Pause")
  wait(2s)

  for _ in 0..64 * 60 { world.step() }
  figures = [world.site.standing(), world.site.aboard(), world.site.counted_out]
  expect tab.texts(css(".clock")) == ["1:15"] and world.site.counted_out > 0
  expect tab.texts(css(".count dd")) == figures.map(figure => figure.with_commas())

  start_over(tab)
  expect tab.texts(css(".count dd")) == ["100,000", "0", "0"]
}

// The festival's number in the address.
import test_tabs { BrowserTab, css, wait }
import /site/src/testing/tabs { loading_time, no_gpu, open_page, stage_rows, start_next }
import /site/src/world { World }

with test_tabs

fn expect_fresh_festival(tab: BrowserTab, number: Int) {
  expect tab.texts(css(".festival")) == ["festival {number}"]
  expect tab.address() == "/?festival={number}" and tab.texts(css(".count dd"))[0] == "100,000"
  world = World(number)
  expect stage_rows(tab) == world.order.stages.map(stage => copy stage.title)
  expect tab.has_text(css(".panels"), ": {world.site.roads.panels.size} down")
}

test "an address opens the festival that it asks for, or else the first" {
  set_time_limit(6m)
  (asked, number) = each(("7", 7), ("0", 1), ("-3", 1), ("2.5", 1), ("10000", 1), ("abc", 1))
  expect_fresh_festival(open_page(no_gpu, address: "/?festival={asked}"), number)
}

test "the first festival follows the last, a reload starts the same again, and Back skips them" {
  set_time_limit(6m)
  tab = open_page(no_gpu, address: "/?festival=7")
  tab.visit("/?festival=9999")
  wait(loading_time)
  expect_fresh_festival(tab, 9999)
  for number in [1, 2] {
    start_next(tab)
    expect_fresh_festival(tab, number)
  }

  tab.click("Close Poppy")
  wait(1s)
  tab.reload()
  wait(loading_time)
  expect_fresh_festival(tab, 2)

  tab.back()
  wait(loading_time)
  expect_fresh_festival(tab, 7)
}

test "going back over a fragment doesn't leave an earlier festival's number in the address" {
  set_time_limit(6m)
  tab = open_page(no_gpu)
  tab.visit("/?festival=1#key")
  start_next(tab)
  tab.back()
  wait(loading_time)
  expect_fresh_festival(tab, 2)
}

// The player's best bill, which the browser keeps.
import test_tabs { BrowserTab, css, wait }
import /site/src/testing/tabs {
  loading_time, no_gpu, open_page, start_next, start_over, wait_until_clear,
}
import /site/src/world { surveyors_bill }
import ./bill { bill }
import ./report { pounds }

with test_tabs

fn best(tab: BrowserTab) -> List<Text> { tab.texts(css(".best dd")) }

fn clear_at_speed(tab: BrowserTab) {
  tab.click("8×")
  wait_until_clear(tab)
}

test "the best is the lowest bill for clearing this festival, and outlasts a reload" {
  set_time_limit(12m)
  lowest = [pounds(surveyors_bill(1).total())]
  tab = open_page(no_gpu)
  expect best(tab) == ["none yet"]
  clear_at_speed(tab)
  expect best(tab) == lowest

  tab.reload()
  wait(loading_time)
  expect best(tab) == lowest and bill(tab)[3] == "£11"

  for stage in ["Kingfisher", "Foxglove", "Cornflower"] { tab.click("Close {stage}") }
  clear_at_speed(tab)
  expect tab.has_text(css(".verdict"), "You missed the surveyor's bill by £")
    and best(tab) == lowest

  tab.click("Start over")
  wait(32s)
  start_over(tab)
  expect best(tab) == lowest

  start_next(tab)
  expect best(tab) == ["none yet"] and tab.stored_keys(:local) == ["best-bill-1"]
}

test "a lower bill replaces the best or a damaged one, but not one that another tab has just beaten" {
  set_time_limit(12m)
  total = surveyors_bill(1).total()
  (kept, expected) = each(("9000", total), ("-5", total), ("1500", 1500))
  tab = open_page(no_gpu)
  tab.store(:local, "best-bill-1", kept)
  clear_at_speed(tab)
  expect best(tab) == [pounds(expected)] and tab.stored(:local, "best-bill-1") == "{expected}"

  // The page goes straight on to the next festival, which mustn't be given this one's bill.
  tab.click("New festival")
  wait(1s)
  expect best(tab) == ["none yet"] and tab.stored_keys(:local) == ["best-bill-1"]
}

test "play goes on without a best that's damaged" {
  set_time_limit(6m)
  tab = open_page(no_gpu)
  for kept in ["1234", "", "abc", "0", "-5", "2.5", "[1234]", "99999999999999999999"] {
    tab.store(:local, "best-bill-1", kept)
    tab.reload()
    wait(1300ms)
    expect best(tab) == [if kept == "1234" { "£1,234" } else { "none yet" }]
    expect tab.texts(css(".clock")) == ["0:12"]
  }
}

test "play goes on without a best that the browser won't keep" {
  set_time_limit(12m)
  tab = open_page(no_gpu)
  tab.set_storage_full(true)
  clear_at_speed(tab)
  expect best(tab) == ["none yet"] and tab.is_visible("You matched the surveyor.")

  tab.click("New festival")
  wait(1s)
  expect tab.texts(css(".festival")) == ["festival 2"]
}

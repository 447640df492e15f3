// The player's bill, and the surveyor's beside it.
import test_tabs { BrowserTab, css, wait }
import /site/src/testing/tabs { frame, no_gpu, open_page, stage_rows, start_next, wait_until_clear }
import /site/src/world { surveyors_bill }
import ./report { clock, pounds }

with test_tabs

pub fn bill(tab: BrowserTab) -> List<Text> { tab.texts(css(".bill dd"))[..4] }

fn surveyors(tab: BrowserTab) -> List<Text> { tab.texts(css(".surveyor dd")) }

test "the bill's lines grow with the clock, the ruts and each stage that's closed by hand" {
  set_time_limit(6m)
  tab = open_page(no_gpu)
  expect tab.texts(css(".bill dt"))[..4] == ["Ruts", "Wagon hire", "Refunds", "Your bill"]
  expect bill(tab) == ["£0", "£11", "£0", "£11"]

  tab.click("Close Kingfisher")
  wait(frame)
  expect bill(tab) == ["£0", "£11", "£50", "£61"]

  tab.press_in(css("li:first-child .sortable-handle"), "space")
  for key in ["down", "down", "down", "space"] { tab.press(key) }
  wait(frame)
  expect stage_rows(tab).last() == "Foxglove" and bill(tab)[2] == "£50"

  tab.click("8×")
  wait(20s)
  [ruts, hire, refunds, total] = bill(tab).filter_map(figure => figure.replace("£", "").to_int())
    else panic("there are four figures")
  expect tab.texts(css(".clock")) == [clock(hire)] and hire == 171
  expect ruts > 0 and refunds == 50 and total == ruts + hire + refunds
  expect tab.texts(css(".running-total")) == ["Bill £{total}"]
}

test "left alone, the player matches the surveyor at any pace, and with pauses" {
  set_time_limit(12m)
  paces = each(["1×"], ["8×"], ["3×", "Pause", "8×", "Pause", "1×", "8×"])
  tab = open_page(no_gpu)
  for pace in paces {
    tab.click(pace)
    wait(2750ms)
    expect tab.count(css(".verdict")) == 0
  }

  wait_until_clear(tab, time: 10m)
  wait(5s)
  expected = surveyors_bill(1)
  expect bill(tab) == [expected.ruts, expected.hire, 0, expected.total()].map(pounds)
  expect surveyors(tab) == [pounds(expected.total())]
  expect tab.texts(css(".sidebar .verdict")) == ["You matched the surveyor."]
}

test "a new festival gets its own surveyor's bill, even while paused with the surveyor off" {
  set_time_limit(6m)
  (first, second) = ([pounds(surveyors_bill(1).total())], [pounds(surveyors_bill(2).total())])
  tab = open_page(no_gpu)
  tab.click("Pause")
  tab.click("A surveyor draws roads too")
  expect surveyors(tab) == first and first != second

  always(
    () => tab.texts(css(".festival")) == ["festival 1"] or surveyors(tab) != first,
    () => start_next(tab),
  )
  expect surveyors(tab) == second
}

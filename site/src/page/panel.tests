import test_tabs { BrowserTab, becomes_true, css, wait }
import /site/src/testing/tabs {
  frame, loading_time, no_gpu, open_page, sidebar_text, stage_rows, start_next, start_over,
  wait_until_clear, world_when_opened,
}
import /site/src/world { World, surveyors_bill }

with test_tabs

test "the count starts with everything standing, and then follows the world" {
  set_time_limit(2m)
  tab = open_page(no_gpu)
  var world = world_when_opened()
  expect tab.texts(css(".count dd")) == ["100,000", "0", "0"]
  expect tab.texts(css(".panels")) == ["Road panels: 150 down, 0 on wagons, 210 in the yard"]

  tab.click("8×")
  wait(8s)
  tab.click("Pause")
  wait(2s)

  for _ in 0..64 * 60 { world.step() }
  figures = [world.site.standing(), world.site.aboard(), world.site.counted_out]
  expect tab.texts(css(".clock")) == ["1:15"] and world.site.counted_out > 0
  expect tab.texts(css(".count dd")) == figures.map(figure => figure.with_commas())

  start_over(tab)
  expect tab.texts(css(".count dd")) == ["100,000", "0", "0"]
}

test "a stage can be moved to the end of the running order, or closed at once" {
  set_time_limit(2m)
  tab = open_page(no_gpu)
  [a, b, c, d, e] = stage_rows(tab) else panic("there are five stages")
  tab.click("Close {c}")
  wait(300ms)
  expect stage_rows(tab) == [c, a, b, d, e] and tab.texts(css(".closed strong")) == [c]

  tab.press_in(css("li:first-child .sortable-handle"), "space")
  for _ in 0..3 { tab.press("down") }
  tab.press("space")
  wait(300ms)
  expect stage_rows(tab) == [c, b, d, e, a]
  expect tab.texts(css(".stage small")) == ["closed", "closes next", "plays last"]
}

fn bill(tab: BrowserTab) -> List<Text> { tab.texts(css(".bill dd"))[..4] }

test "the bill's lines grow with the clock, the ruts and each stage that's closed by hand" {
  set_time_limit(6m)
  tab = open_page(no_gpu)
  expect tab.texts(css(".bill dt"))[..4] == ["Ruts", "Wagon hire", "Refunds", "Your bill"]
  expect bill(tab) == ["£0", "£11", "£0", "£11"]

  tab.click("Close Kingfisher")
  wait(frame)
  expect bill(tab) == ["£0", "£11", "£50", "£61"]

  tab.press_in(css("li:first-child .sortable-handle"), "space")
  for key in ["down", "down", "down", "space"] { tab.press(key) }
  wait(frame)
  expect stage_rows(tab).last() == "Foxglove" and bill(tab)[2] == "£50"

  tab.click("8×")
  wait(20s)
  [ruts, hire, refunds, total] = bill(tab).filter_map(figure => figure.replace("£", "").to_int())
    else panic("there are four figures")
  expect tab.texts(css(".clock")) == [clock(hire)] and hire == 171
  expect ruts > 0 and refunds == 50 and total == ruts + hire + refunds
  expect tab.texts(css(".running-total")) == ["Bill £{total}"]
}

test "the surveyor's pegs can be pulled up, and the surveyor can be sent home" {
  set_time_limit(2m)
  tab = open_page(no_gpu)
  expect tab.is_disabled("Pull up pegs")
  wait(25s)
  tab.click("A surveyor draws roads too")
  tab.click("Pull up pegs")
  wait(15s)
  expect tab.is_disabled("Pull up pegs") and tab.has_text(css(".panels"), ": 150 down")
}

test "the music is off until it's asked for, and the world goes on while it plays" {
  set_time_limit(2m)
  tab = open_page(no_gpu)
  expect not tab.is_checked("Hear the stages")
  tab.click("Hear the stages")
  wait(2s)
  expect tab.is_checked("Hear the stages") and tab.texts(css(".clock")) == ["0:13"]
}

test "Start over brings back the same town, and New festival another, once the player agrees" {
  set_time_limit(2m)
  tab = open_page(no_gpu)
  tab.click("Pause")
  opening = sidebar_text(tab)
  tab.click("8×")
  wait(8s)
  tab.click("Pause")
  tab.click("Start over")
  wait(1s)
  expect tab.is_visible("This festival will be lost.") and tab.texts(css(".clock")) == ["1:15"]

  tab.click("Yes, start over")
  wait(1s)
  expect sidebar_text(tab) == opening and not tab.is_visible("This festival will be lost.")
  expect tab.texts(css(".count dd"))[0] == "100,000" and tab.has_text(css(".panels"), ": 150 down")

  tab.click("New festival")
  wait(1s)
  expect tab.is_visible("This festival will be lost.") and sidebar_text(tab) == opening

  tab.click("Yes, start a new one")
  wait(1s)
  expect stage_rows(tab) == World(2).order.stages.map(stage => copy stage.title)
  expect sidebar_text(tab) != opening
}

test "once the meadow is clear, neither button asks, and the next festival asks again" {
  set_time_limit(12m)
  (button, seed) = each(("Start over", 1), ("New festival", 2))
  tab = open_page(no_gpu)
  tab.click("8×")
  wait_until_clear(tab, time: 70s)
  tab.click("Pause")
  tab.click(button)
  wait(1s)
  expect not tab.is_visible("Keep going") and tab.texts(css(".count dd"))[0] == "100,000"
  expect stage_rows(tab) == World(seed).order.stages.map(stage => copy stage.title)

  tab.click(button)
  expect tab.is_visible("Keep going")
}

fn expect_fresh_festival(tab: BrowserTab, number: Int) {
  expect tab.texts(css(".festival")) == ["festival {number}"]
  expect tab.address() == "/?festival={number}" and tab.texts(css(".count dd"))[0] == "100,000"
  world = World(number)
  expect stage_rows(tab) == world.order.stages.map(stage => copy stage.title)
  expect tab.has_text(css(".panels"), ": {world.site.roads.panels.size} down")
}

test "an address opens the festival that it asks for, or else the first" {
  set_time_limit(6m)
  (asked, number) = each(("7", 7), ("0", 1), ("-3", 1), ("2.5", 1), ("10000", 1), ("abc", 1))
  expect_fresh_festival(open_page(no_gpu, address: "/?festival={asked}"), number)
}

test "the first festival follows the last, a reload starts the same again, and Back skips them" {
  set_time_limit(6m)
  tab = open_page(no_gpu, address: "/?festival=7")
  tab.visit("/?festival=9999")
  wait(loading_time)
  expect_fresh_festival(tab, 9999)
  for number in [1, 2] {
    start_next(tab)
    expect_fresh_festival(tab, number)
  }

  tab.click("Close Poppy")
  wait(1s)
  tab.reload()
  wait(loading_time)
  expect_fresh_festival(tab, 2)

  tab.back()
  wait(loading_time)
  expect_fresh_festival(tab, 7)
}

test "each festival's first rut brings word of a way round, and later ones don't" {
  set_time_limit(6m)
  var world = World(1)
  while not world.site.roads.wear.cells.any((_, worn) => worn >= 20_000) { world.step() }
  tab = open_page(no_gpu)
  tab.click("8×")
  for _ in 0..2 {
    expect becomes_true(30s, () => tab.count(css(".toast"), showing: "a way round") > 0)
    expect [0, 1, 2].any(late => tab.texts(css(".clock")) == [clock(world.seconds() + late)])

    wait(13s)
    expect tab.count(css(".toast")) == 0
    tab.click("Start over")
    tab.click("Yes, start over")
  }
}

test "going back over a fragment doesn't leave an earlier festival's number in the address" {
  set_time_limit(6m)
  tab = open_page(no_gpu)
  tab.visit("/?festival=1#key")
  start_next(tab)
  tab.back()
  wait(loading_time)
  expect_fresh_festival(tab, 2)
}

fn surveyors(tab: BrowserTab) -> List<Text> { tab.texts(css(".surveyor dd")) }

test "left alone, the player matches the surveyor at any pace, and with pauses" {
  set_time_limit(12m)
  paces = each(["1×"], ["8×"], ["3×", "Pause", "8×", "Pause", "1×", "8×"])
  tab = open_page(no_gpu)
  for pace in paces {
    tab.click(pace)
    wait(2750ms)
    expect tab.count(css(".verdict")) == 0
  }

  wait_until_clear(tab, time: 10m)
  wait(5s)
  expected = surveyors_bill(1)
  expect bill(tab) == [expected.ruts, expected.hire, 0, expected.total()].map(pounds)
  expect surveyors(tab) == [pounds(expected.total())]
  expect tab.texts(css(".panel .verdict")) == ["You matched the surveyor."]
}

test "a new festival gets its own surveyor's bill, even while paused with the surveyor off" {
  set_time_limit(6m)
  (first, second) = ([pounds(surveyors_bill(1).total())], [pounds(surveyors_bill(2).total())])
  tab = open_page(no_gpu)
  tab.click("Pause")
  tab.click("A surveyor draws roads too")
  expect surveyors(tab) == first and first != second

  always(
    () => tab.texts(css(".festival")) == ["festival 1"] or surveyors(tab) != first,
    () => start_next(tab),
  )
  expect surveyors(tab) == second
}

fn best(tab: BrowserTab) -> List<Text> { tab.texts(css(".best dd")) }

fn clear_at_speed(tab: BrowserTab) {
  tab.click("8×")
  wait_until_clear(tab)
}

test "the best is the lowest bill for clearing this festival, and outlasts a reload" {
  set_time_limit(12m)
  lowest = [pounds(surveyors_bill(1).total())]
  tab = open_page(no_gpu)
  expect best(tab) == ["none yet"]
  clear_at_speed(tab)
  expect best(tab) == lowest

  tab.reload()
  wait(loading_time)
  expect best(tab) == lowest and bill(tab)[3] == "£11"

  for stage in ["Kingfisher", "Foxglove", "Cornflower"] { tab.click("Close {stage}") }
  clear_at_speed(tab)
  expect tab.has_text(css(".verdict"), "You missed the surveyor's bill by £")
    and best(tab) == lowest

  tab.click("Start over")
  wait(32s)
  start_over(tab)
  expect best(tab) == lowest

  start_next(tab)
  expect best(tab) == ["none yet"] and tab.stored_keys(:local) == ["best-bill-1"]
}

test "a lower bill replaces the best or a damaged one, but not one that another tab has just beaten" {
  set_time_limit(12m)
  total = surveyors_bill(1).total()
  (kept, expected) = each(("9000", total), ("-5", total), ("1500", 1500))
  tab = open_page(no_gpu)
  tab.store(:local, "best-bill-1", kept)
  clear_at_speed(tab)
  expect best(tab) == [pounds(expected)] and tab.stored(:local, "best-bill-1") == "{expected}"

  // The page goes straight on to the next festival, which mustn't be given this one's bill.
  tab.click("New festival")
  wait(1s)
  expect best(tab) == ["none yet"] and tab.stored_keys(:local) == ["best-bill-1"]
}

test "play goes on without a best that's damaged" {
  set_time_limit(6m)
  tab = open_page(no_gpu)
  for kept in ["1234", "", "abc", "0", "-5", "2.5", "[1234]", "99999999999999999999"] {
    tab.store(:local, "best-bill-1", kept)
    tab.reload()
    wait(1300ms)
    expect best(tab) == [if kept == "1234" { "£1,234" } else { "none yet" }]
    expect tab.texts(css(".clock")) == ["0:12"]
  }
}

test "play goes on without a best that the browser won't keep" {
  set_time_limit(12m)
  tab = open_page(no_gpu)
  tab.set_storage_full(true)
  clear_at_speed(tab)
  expect best(tab) == ["none yet"] and tab.is_visible("You matched the surveyor.")

  tab.click("New festival")
  wait(1s)
  expect tab.texts(css(".festival")) == ["festival 2"]
}

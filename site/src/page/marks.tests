// Marking a panel on the page.
import shading { vec2 }
import test_tabs { css, wait }
import /site/src/testing/tabs {
  caption_title, click, desktop, drag, has_pegs, open_page, phone, pixel_of, point, press_keys,
  says_marked, tap,
}

with test_tabs

test "a tap, a click or Enter marks a red panel while paused, and another takes the mark off" {
  set_time_limit(6m)
  hand = each("finger", "mouse", "keys")
  tab = if hand == "finger" { open_page(phone) } else { open_page(desktop) }
  (spur, end) = (pixel_of(tab, vec2(39.5, 47.5)), pixel_of(tab, vec2(44.5, 47.5)))
  drag(tab, spur, end)
  wait(19s)
  tab.click("Pause")
  drag(tab, pixel_of(tab, vec2(33.5, 47.5)), pixel_of(tab, vec2(24.5, 47.5)))
  bill = tab.texts(css(".bill"))
  if hand == "keys" {
    tab.focus(css("canvas"))
    press_keys(tab, "d d d d d d d d")
  }

  for is_marked in [true, false] {
    match hand {
      "finger" => tap(tab, end)
      "mouse" => click(tab, end)
      else => press_keys(tab, "enter")
    }

    expect caption_title(tab) == ["Road panel, wear 0"] and says_marked(tab) == is_marked
    expect tab.has_text(css(".caption"), "a wagon will lift it") and tab.texts(css(".bill")) == bill
    expect has_pegs(tab) == is_marked
    if not is_marked { break }

    tab.click("Pull up pegs")
    point(tab, end)
    expect not has_pegs(tab) and says_marked(tab) == true
    tab.focus(css("canvas"))
  }
}

test "a drag that starts on a panel marks nothing, and Start over leaves no marks" {
  set_time_limit(6m)
  tab = open_page(desktop)
  first = pixel_of(tab, vec2(36.5, 47.5))
  drag(tab, first, pixel_of(tab, vec2(44.5, 47.5)))
  point(tab, first)
  expect has_pegs(tab) and says_marked(tab) == false

  click(tab, first)
  expect says_marked(tab) == true

  tab.click("Start over")
  tab.click("Yes, start over")
  point(tab, first)
  wait(1s)
  expect says_marked(tab) == false
}

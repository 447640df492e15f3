// The page as a whole: it starts with or without a GPU, outlives one that's lost, and plays as the
// README shows.
import shading { vec2 }
import test_tabs { BrowserTab, TestColor, css, open_tab, wait }
import ./geometry { center_of }
import ./testing/pictures { color_of, draw_frame, is_grass, small_picture }
import ./testing/tabs { click, desktop, open_page, pixel_of, wait_until_clear }
import ./town/stages { Stage }
import ./world { World }

with test_tabs

fn is_water(color: TestColor) -> Bool { Int(color.b) > Int(color.r) + 60 }

test "a browser with no GPU is told so" {
  set_time_limit(2m)
  tab = open_tab("/")
  wait(100ms)
  expect tab.is_visible("This page needs WebGPU.")
}

test "the meadow has grass and a pond, and comes back after the GPU is lost" {
  set_time_limit(12m)
  tab = open_page(small_picture)
  pond = center_of(World(1).town.land.pond)
  expect is_grass(color_of(tab, vec2(2.0, 45.0))) and is_water(color_of(tab, pond))

  tab.lose_gpu(missing_for: 1s)
  wait(3s)
  expect is_water(color_of(tab, pond))
}

test "the festival goes on after the GPU is lost and comes back while the tab is hidden" {
  set_time_limit(12m)
  tab = open_page(small_picture)
  tab.hide()
  tab.lose_gpu(missing_for: 1s)
  wait(10s)
  tab.show()
  wait(1s)
  expect is_water(color_of(tab, center_of(World(1).town.land.pond)))
  expect tab.texts(css(".clock")) == ["0:12"]
}

test "however many frames there are while the GPU is away, the page goes on drawing" {
  set_time_limit(24m)
  tab = open_page(small_picture)
  tab.set_gpu_drawing(false)
  pond = center_of(World(1).town.land.pond)

  // The page gets its GPU back after two seconds, and a hidden tab has no frames.
  for (losses, hidden_for) in [(1, 0s), (1, 1500ms), (1, 3s), (2, 3s)] {
    tab.hide()
    for _ in 0..losses {
      tab.lose_gpu(missing_for: 1s)
      wait(hidden_for)
    }

    tab.show()
    clock = tab.texts(css(".clock"))
    wait(2500ms)
    draw_frame(tab)
    expect is_water(color_of(tab, pond)) and tab.texts(css(".clock")) != clock
  }
}

// Returns the clock, the bill and the result.
fn play_to_the_end(tab: BrowserTab) -> List<Text> {
  tab.click("8×")
  wait_until_clear(tab)
  [".clock", ".total dd", ".verdict"].flat_map(selector => tab.texts(css(selector)))
}

test "the README's first win goes as it says" {
  set_time_limit(12m)
  tab = open_page(desktop, address: "/?festival=2")
  expect play_to_the_end(tab) == ["8:22", "£2,384", "You matched the surveyor."]

  tab.click("Pause")
  tab.click("Start over")
  wait(1s)
  expect tab.texts(css(".clock")) == ["0:11"]

  click(tab, pixel_of(tab, center_of(World(2).site.lots[Int(Stage.foxglove)].plot)))
  expect play_to_the_end(tab) == ["8:20", "£2,382", "You beat the surveyor by £2."]
}

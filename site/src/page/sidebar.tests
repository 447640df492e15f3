// The count and the key.
import shading
import test_tabs { css, wait }
import /site/src/draw/marks { cross_color }
import /site/src/draw/overlays { peg_color }
import /site/src/draw/roadway { clay, furrow, rust }
import /site/src/testing/tabs {
  drawing_on, is_on_screen, laptop, large_phone, no_gpu, open_page, start_over, world_when_opened,
}

with test_tabs

test "the count starts with everything standing, and then follows the world" {
  set_time_limit(2m)
  tab = open_page(no_gpu)
  var world = world_when_opened()
  expect tab.texts(css(".count dd")) == ["100,000", "0", "0"]
  expect tab.texts(css(".panels")) == ["Road panels: 150 down, 0 on wagons, 210 in the yard"]

  tab.click("8×")
  wait(8s)
  tab.click("Pause")
  wait(2s)

  for _ in 0..64 * 60 { world.step() }
  figures = [world.site.standing(), world.site.aboard(), world.site.counted_out]
  expect tab.texts(css(".clock")) == ["1:15"] and world.site.counted_out > 0
  expect tab.texts(css(".count dd")) == figures.map(figure => figure.with_commas())

  start_over(tab)
  expect tab.texts(css(".count dd")) == ["100,000", "0", "0"]
}

test "the key is in view, and its samples have the picture's colors" {
  set_time_limit(12m)
  screen = each(laptop, large_phone)
  tab = open_page(drawing_on(screen))
  expect tab.texts(css(".key li"))
    == ["Lot with no road", "Peg for a new road", "Panel about to be lifted", "Ruts", "Marked"]
  expect is_on_screen(tab.bounding_box(css(".key")), screen)

  for (sample, paint, color) in [
    (".no-road", "stroke", peg_color),
    (".peg", "fill", peg_color),
    (".spare", "fill", rust),
    (".clay", "fill", clay),
    (".furrow", "stroke", furrow),
    (".cross", "stroke", cross_color),
  ] {
    hex = try (try tab.attribute(css(sample), paint))[1..].parse_digits(16)
    expect shading.srgb(u32(hex)) == color
  }
}

// What the page says about ruts.
import test_tabs { becomes_true, css, wait }
import /site/src/testing/tabs { no_gpu, open_page }
import /site/src/world { World }
import ./report { clock }

with test_tabs

test "each festival's first rut brings word of a way round, and later ones don't" {
  set_time_limit(6m)
  var world = World(1)
  while not world.site.roads.wear.cells.any((_, worn) => worn >= 20_000) { world.step() }
  tab = open_page(no_gpu)
  tab.click("8×")
  for _ in 0..2 {
    expect becomes_true(30s, () => tab.count(css(".toast"), showing: "a way round") > 0)
    expect [0, 1, 2].any(late => tab.texts(css(".clock")) == [clock(world.seconds() + late)])

    wait(13s)
    expect tab.count(css(".toast")) == 0
    tab.click("Start over")
    tab.click("Yes, start over")
  }
}

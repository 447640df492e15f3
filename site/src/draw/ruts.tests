// How mud and ruts look. scene.tests looks for the scars that they leave.
import test_tabs { BrowserTab, TestColor }
import /site/src/geometry { middle_of }
import /site/src/rules/cells { Cell, Plot }
import /site/src/testing/pictures { brightness, color_of, skip_both }
import /site/src/testing/tabs { drawing_on, laptop, open_page, world_when_opened }
import /site/src/world { World }
import ./sky { Sky }

with test_tabs

// The colors of a panel between the wheel tracks and in one of them.
fn ridge_and_track(tab: BrowserTab, world: World, cell: Cell) -> (TestColor, TestColor) {
  ahead = middle_of(world.site.roads.way_out(cell)[1]) - middle_of(cell)
  ridge = middle_of(cell) + ahead * 0.3
  (color_of(tab, ridge), color_of(tab, ridge + ahead.perpendicular() * 0.25))
}

fn is_empty(world: World, cell: Cell) -> Bool {
  world.planner.drivers.all(driver => (driver.place - middle_of(cell)).length() > 1.3)
    and world.crowd.people.all(person => (person.place - middle_of(cell)).length() > 0.9)
}

// The panels that nothing stands on or over.
fn panels_in_the_open(world: World) -> List<Cell> {
  hiding = world.site.lots.filter(lot => lot.remains()).map(lot => lot.plot) + world.town.land.oaks
  world.site.roads.panels.keys().filter(cell => {
    is_empty(world, cell) and not hiding.any(plot => plot.grown(2).covers(cell))
  })
}

type Seen = plain | furrowed | red

fn how_it_looks(tab: BrowserTab, world: World, cell: Cell) -> Seen {
  (ridge, track) = ridge_and_track(tab, world, cell)
  if brightness(ridge) * 2 > brightness(track) * 3 and ridge.g * 2 > ridge.b * 3 {
    return :furrowed
  }

  if [ridge, track].all(color => color.r * 2 > color.g * 3) { :red } else { :plain }
}

fn expect_three_kinds_of_panel(tab: BrowserTab, world: World) {
  var kinds = Set<Seen>()
  for cell in panels_in_the_open(world) {
    is_rutted = world.site.roads.wear.at(cell) >= 20_000
    kind: Seen = if world.planner.shown_plan().spare.has(cell) {
      :red
    } else if is_rutted {
      :furrowed
    } else {
      :plain
    }

    expect (cell, how_it_looks(tab, world, cell)) == (cell, kind)
    kinds.add(kind)
  }

  expect kinds.size == 3
}

test "panels grow muddier, and ruts look like neither a sound panel nor a red one, day or night" {
  set_time_limit(24m)
  tab = open_page(drawing_on(laptop))
  tab.set_gpu_drawing(false)
  var world = world_when_opened()

  // The mud makes a blue-gray plate browner. This road is still sound after three minutes.
  var browns = List<Int>()
  for seconds in [2, 118, 60] {
    skip_both(tab, edit world, seconds)
    in_view = Plot { left: 22, top: 15, right: 29, bottom: 16 }.cells()
      .filter(cell => is_empty(world, cell))
    (_, track) = ridge_and_track(tab, world, in_view[0])
    expect world.site.roads.wear.at(in_view[0]) < 20_000
    browns.push(track.r - track.b)
  }

  expect browns[0] + 30 < browns[1] + 15 < browns[2]

  skip_both(tab, edit world, 10)
  expect Sky.at(world.hour).darkness == 0.0
  expect_three_kinds_of_panel(tab, world)

  skip_both(tab, edit world, 200)
  expect Sky.at(world.hour).darkness == 1.0
  expect_three_kinds_of_panel(tab, world)
}

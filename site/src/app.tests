import shading { Rgb, Vec2, vec2, vec3 }
import test_tabs { BoundingBox, BrowserTab, TestColor, becomes_true, css, open_tab, wait }
import ./draw/marks { cross_color, peg_color }
import ./draw/roadway { clay, furrow, rust }
import ./draw/sky { Sky }
import ./draw/wagons { cab_paint, pallet_place }
import ./geometry { center_of, middle_of }
import ./rules/cells { Cell, Plot }
import ./testing/tabs {
  Screen, click, drag, drawing_on, frame, is_on_screen, laptop, large_phone, open_page, pixel_of,
  point, resize, stage_rows, upright_phones, wait_until_clear, world_when_opened,
}
import ./town/layout { wheel_lot }
import ./town/pieces { flatten, raised }
import ./town/stages { Stage, deck_height, footlights, shell_point }
import ./world { World }

with test_tabs

// Most pictures are this small, so that they're quick to draw.
const small_window: Screen = (960, 600)

fn color_at(tab: BrowserTab, pixel: Vec2) -> TestColor {
  tab.color_at(css("canvas"), F64(pixel.x), F64(pixel.y))
}

fn color_of(tab: BrowserTab, place: Vec2) -> TestColor { color_at(tab, pixel_of(tab, place)) }

fn is_grass(color: TestColor) -> Bool { Int(color.g) > Int(max(color.r, color.b)) + 20 }

fn is_water(color: TestColor) -> Bool { Int(color.b) > Int(color.r) + 60 }

test "the meadow has grass and a pond, and comes back after the GPU is lost" {
  set_time_limit(12m)
  tab = open_page(drawing_on(small_window))
  pond = center_of(World(1).town.land.pond)
  expect is_grass(color_of(tab, vec2(2.0, 45.0))) and is_water(color_of(tab, pond))

  tab.lose_gpu(missing_for: 1s)
  wait(3s)
  expect is_water(color_of(tab, pond))
}

test "the festival goes on after the GPU is lost and comes back while the tab is hidden" {
  set_time_limit(12m)
  tab = open_page(drawing_on(small_window))
  tab.hide()
  tab.lose_gpu(missing_for: 1s)
  wait(10s)
  tab.show()
  wait(1s)
  expect is_water(color_of(tab, center_of(World(1).town.land.pond)))
  expect tab.texts(css(".clock")) == ["0:12"]
}

test "however many frames there are while the GPU is away, the page goes on drawing" {
  set_time_limit(24m)
  tab = open_page(drawing_on(small_window))
  tab.set_gpu_drawing(false)
  pond = center_of(World(1).town.land.pond)

  // The page gets its GPU back after two seconds, and a hidden tab has no frames.
  for (losses, hidden_for) in [(1, 0s), (1, 1500ms), (1, 3s), (2, 3s)] {
    tab.hide()
    for _ in 0..losses {
      tab.lose_gpu(missing_for: 1s)
      wait(hidden_for)
    }

    tab.show()
    clock = tab.texts(css(".clock"))
    wait(2500ms)
    draw_frame(tab)
    expect is_water(color_of(tab, pond)) and tab.texts(css(".clock")) != clock
  }
}

test "a browser with no GPU is told so" {
  set_time_limit(2m)
  tab = open_tab("/")
  wait(100ms)
  expect tab.is_visible("This page needs WebGPU.")
}

fn brightness(color: TestColor) -> Int { Int(color.r) + Int(color.g) + Int(color.b) }

test "the barn has a slate roof, and throws its shadow to the east" {
  set_time_limit(12m)
  tab = open_page(drawing_on(small_window))
  roof = color_of(tab, vec2(35.5, 53.5))
  expect (Int(roof.r) - Int(roof.b)).abs() < 25 and not is_grass(roof)
  expect brightness(color_of(tab, vec2(39.1, 54.8)))
    < brightness(color_of(tab, vec2(44.0, 54.8))) - 80
}

fn is_road(color: TestColor) -> Bool {
  (Int(color.r) - Int(color.g)).abs() < 15
    and Int(color.b) >= Int(color.g)
    and brightness(color) < 420
}

// Whether a color is the given dye, in any light.
fn has_hue_of(color: TestColor, dye: Rgb) -> Bool {
  seen = vec3(F32(color.r), F32(color.g), F32(color.b)).normalize_or_zero()
  wanted = dye.to_srgb()
  seen.dot(vec3(wanted.r, wanted.g, wanted.b).normalize_or_zero()) > 0.985
}

test "each stage is drawn in its own color, with a road up its aisle" {
  set_time_limit(12m)
  tab = open_page(drawing_on(small_window))
  town = World(1).town
  for stage in Stage.all {
    plot = town.structures[Int(stage)].plot
    expect has_hue_of(color_of(tab, flatten(shell_point(plot, 0.5, 0.3))), stage.color())
    expect is_road(color_of(tab, vec2(F32(plot.left) + 4.25, F32(plot.bottom) + 1.25)))
  }
}

// Lets the page run unseen, and then draw. `world` is stepped to match, so that a test can ask it
// where things should be.
fn run_both(tab: BrowserTab, edit world: World, seconds: Int) {
  tab.set_gpu_drawing(false)
  wait(1s * seconds - frame)
  tab.set_gpu_drawing(true)
  wait(frame)
  for _ in 0..seconds * 60 { world.step() }
}

// Whether any of nine points round a place has a color that passes.
fn shows_near(tab: BrowserTab, place: Vec2, radius: F32, passes: fn(TestColor) -> Bool) -> Bool {
  for k in 0..9 {
    if passes(color_of(tab, place + vec2(F32(k % 3 - 1), F32(k / 3 - 1)) * radius)) { return true }
  }

  false
}

fn is_pale_grass(color: TestColor) -> Bool {
  color.g >= color.r and color.r > 140 and Int(color.g) > Int(color.b) + 25
}

test "wagons cart a bank of chairs to the yard, and its print is left in the grass" {
  set_time_limit(12m)
  tab = open_page(drawing_on(small_window))
  var world = world_when_opened()
  pallet = flatten(raised(pallet_place(0), 0.3))
  expect not has_hue_of(color_of(tab, pallet), Stage.poppy.color())

  run_both(tab, edit world, 39)
  cleared = world.site.lots.first_where(lot => not lot.remains() and lot.plot.cells().size == 20)
  expect is_pale_grass(color_of(tab, center_of((cleared else panic("one has gone")).plot)))
  expect has_hue_of(color_of(tab, pallet), Stage.poppy.color())

  loading =
    world.planner.drivers.filter(driver => driver.job is :fetch(_) and driver.progress == 1.0)
  expect loading.any(driver => {
    cab = flatten(raised(driver.place + driver.heading * 0.42, 0.24))
    shows_near(tab, cab, 0.05, color => has_hue_of(color, cab_paint))
  })
}

// Draws one frame, and no more, since each takes a second or so in software.
fn draw_frame(tab: BrowserTab) {
  tab.set_gpu_drawing(true)
  wait(frame)
  tab.set_gpu_drawing(false)
}

// The brightest of three pixels across the middle of where a plot's outline would have its southern
// side.
fn outline_of(tab: BrowserTab, plot: Plot) -> TestColor {
  pixel = pixel_of(tab, vec2(center_of(plot).x, F32(plot.bottom) + 0.2))
  colors = [-0.5, 0.0, 0.5].map(down => color_at(tab, pixel + vec2(0.0, F32(down))))
  colors.max_by(brightness) else panic("there are three")
}

// A peg's yellow is (255, 225, 74), and no grass, canvas or lamplight comes this near it.
fn is_outlined(tab: BrowserTab, plot: Plot) -> Bool {
  color = outline_of(tab, plot)
  color.r > 230 and color.g > 200 and has_hue_of(color, peg_color)
}

test "just the 50 lots that have no road are outlined as brightly as a peg, even on a phone" {
  set_time_limit(12m)
  screen = each(laptop, large_phone)
  tab = open_page(drawing_on(screen))
  world = World.under_way(1)
  stranded = world.planner.stranded_lots(world.site)
  expect stranded.size == 50
  for number, lot in world.site.lots { expect is_outlined(tab, lot.plot) == stranded.has(number) }
}

test "the key is in view, and its samples have the colors of the marks" {
  set_time_limit(12m)
  screen = each(laptop, large_phone)
  tab = open_page(drawing_on(screen))
  expect tab.texts(css(".key li"))
    == ["Lot with no road", "Peg for a new road", "Panel about to be lifted", "Ruts", "Marked"]
  expect is_on_screen(tab.bounding_box(css(".key")), screen)

  for (sample, paint, color) in [
    (".no-road", "stroke", peg_color),
    (".peg", "fill", peg_color),
    (".spare", "fill", rust),
    (".clay", "fill", clay),
    (".furrow", "stroke", furrow),
    (".cross", "stroke", cross_color),
  ] {
    hex = try (try tab.attribute(css(sample), paint))[1..].parse_digits(16)
    expect shading.srgb(u32(hex)) == color
  }
}

test "an outline is as bright at night, and turns white as a stroke comes within reach" {
  set_time_limit(12m)
  tab = open_page(drawing_on(small_window))
  tab.set_gpu_drawing(false)
  var world = world_when_opened()

  // The surveyor goes home with a few lots still to do, and they wait until it's dark.
  tab.click("8×")
  while Sky.at(world.hour).darkness < 1.0 {
    if world.has_surveyor and world.planner.stranded_lots(world.site).size <= 4 {
      tab.click("A surveyor draws roads too")
      world.has_surveyor = false
    }

    wait(500ms)
    for _ in 0..4 * 60 { world.step() }
  }

  tab.click("Pause")
  draw_frame(tab)
  stranded = world.planner.stranded_lots(world.site).map(number => world.site.lots[number].plot)
  expect brightness(color_of(tab, vec2(2.0, 45.0))) < 170
  expect stranded.size >= 2 and stranded.all(plot => is_outlined(tab, plot))

  beside = vec2(F32(stranded[0].left) - 0.5, F32(stranded[0].top) - 0.5)
  point(tab, pixel_of(tab, beside + vec2(2.0, 0.0)))
  tab.pointer_down()
  point(tab, pixel_of(tab, beside))
  draw_frame(tab)
  expect brightness(outline_of(tab, stranded[0])) > 700
  expect stranded[1..].any(plot => is_outlined(tab, plot))
}

test "a road that's drawn is pegged out, laid, found to be spare and lifted, and leaves a print" {
  set_time_limit(12m)
  tab = open_page(drawing_on(small_window))
  tab.set_gpu_drawing(false)
  (end, off_center) = (vec2(44.5, 47.5), vec2(44.25, 47.25))
  expect is_grass(color_of(tab, end)) and not is_pale_grass(color_of(tab, end))

  world = World(1)
  stranded = world.site.lots[world.planner.stranded_lots(world.site)[0]].plot
  point(tab, pixel_of(tab, vec2(39.5, 47.5)))
  tab.pointer_down()
  point(tab, pixel_of(tab, end))
  draw_frame(tab)
  expect brightness(color_of(tab, end)) > 660 and is_outlined(tab, stranded)

  tab.pointer_up()
  draw_frame(tab)
  expect has_hue_of(color_of(tab, end), peg_color)

  wait(9s)
  draw_frame(tab)
  expect is_road(color_of(tab, off_center))

  wait(10s)
  draw_frame(tab)
  expect color_of(tab, off_center).r > color_of(tab, off_center).g + 20

  wait(30s)
  draw_frame(tab)
  expect is_pale_grass(color_of(tab, end))
}

test "the last stage plays on into the night, lit up, at the end of the last road" {
  set_time_limit(12m)
  tab = open_page(drawing_on(small_window))
  world = World(1)
  plot = world.site.lots[Int(world.order.stages[4])].plot
  (dance_floor, far_corner) = (footlights(plot) + vec2(2.0, 0.25), vec2(2.0, 45.0))
  tab.set_gpu_drawing(false)
  tab.click("8×")
  expect becomes_true(70s, () => tab.has_text(css(".headline"), "An encore!"))
  draw_frame(tab)
  expect brightness(color_of(tab, far_corner)) < 170
    and brightness(color_of(tab, dance_floor)) > 330
  expect color_of(tab, vec2(36.5, 44.5)).r > 200

  // Fireworks light the grass far to each side, in one flash after another.
  flanks = [-14.0, -11.0, 11.0, 14.0].map(east => footlights(plot) + vec2(F32(east), 3.0))
  before = flanks.map(place => brightness(color_of(tab, place)))
  draw_frame(tab)
  after = flanks.map(place => brightness(color_of(tab, place)))
  expect [0, 1, 2, 3].any(k => (after[k] - before[k]).abs() > 30)

  wait_until_clear(tab, time: 30s)
  draw_frame(tab)
  expect tab.texts(css(".count dd")) == ["0", "0", "100,000"]
  expect is_grass(color_of(tab, far_corner))
  expect is_pale_grass(color_of(tab, dance_floor))

  // The main road is a scar that darkens toward the gate, and the far spurs are only pale.
  scars = [vec2(27.5, 15.5), vec2(32.5, 28.5), vec2(36.5, 44.5)].map(place => color_of(tab, place))
  expect scars.all(color => color.r > color.g + 12 and color.g > color.b + 12)
  expect brightness(scars[0]) > brightness(scars[1]) + 40 > brightness(scars[2]) + 80
  for spur in [vec2(12.5, 4.5), vec2(47.5, 1.5), vec2(68.5, 27.5)] {
    expect is_pale_grass(color_of(tab, spur))
  }
}

// The colors of a panel between the wheel tracks and in one of them.
fn ridge_and_track(tab: BrowserTab, world: World, cell: Cell) -> (TestColor, TestColor) {
  ahead = middle_of(world.site.roads.way_out(cell)[1]) - middle_of(cell)
  ridge = middle_of(cell) + ahead * 0.3
  (color_of(tab, ridge), color_of(tab, ridge + ahead.perpendicular() * 0.25))
}

fn is_empty(world: World, cell: Cell) -> Bool {
  world.planner.drivers.all(driver => (driver.place - middle_of(cell)).length() > 1.3)
    and world.crowd.people.all(person => (person.place - middle_of(cell)).length() > 0.9)
}

// The panels that nothing stands on or over.
fn panels_in_the_open(world: World) -> List<Cell> {
  hiding = world.site.lots.filter(lot => lot.remains()).map(lot => lot.plot) + world.town.land.oaks
  world.site.roads.panels.keys().filter(cell => {
    is_empty(world, cell) and not hiding.any(plot => plot.grown(2).covers(cell))
  })
}

type Seen = plain | furrowed | red

fn how_it_looks(tab: BrowserTab, world: World, cell: Cell) -> Seen {
  (ridge, track) = ridge_and_track(tab, world, cell)
  if brightness(ridge) * 2 > brightness(track) * 3 and ridge.g * 2 > ridge.b * 3 {
    return :furrowed
  }

  if [ridge, track].all(color => color.r * 2 > color.g * 3) { :red } else { :plain }
}

fn expect_three_kinds_of_panel(tab: BrowserTab, world: World) {
  var kinds = Set<Seen>()
  for cell in panels_in_the_open(world) {
    is_rutted = world.site.roads.wear.at(cell) >= 20_000
    kind: Seen = if world.planner.survey.spare.has(cell) {
      :red
    } else if is_rutted {
      :furrowed
    } else {
      :plain
    }

    expect (cell, how_it_looks(tab, world, cell)) == (cell, kind)
    kinds.add(kind)
  }

  expect kinds.size == 3
}

// The page is paused before and after, so that drawing it takes none of the world's time.
fn skip_both(tab: BrowserTab, edit world: World, seconds: Int) {
  tab.click("8×")
  wait(125ms * seconds)
  tab.click("Pause")
  draw_frame(tab)
  for _ in 0..seconds * 60 { world.step() }
}

test "panels grow muddier, and ruts look like neither a sound panel nor a red one, day or night" {
  set_time_limit(24m)
  tab = open_page(drawing_on(laptop))
  tab.set_gpu_drawing(false)
  var world = world_when_opened()

  // The mud makes a blue-gray plate browner. This road is still sound after three minutes.
  var browns = List<Int>()
  for seconds in [2, 118, 60] {
    skip_both(tab, edit world, seconds)
    in_view = Plot { left: 22, top: 15, right: 29, bottom: 16 }.cells()
      .filter(cell => is_empty(world, cell))
    (_, track) = ridge_and_track(tab, world, in_view[0])
    expect world.site.roads.wear.at(in_view[0]) < 20_000
    browns.push(track.r - track.b)
  }

  expect browns[0] + 30 < browns[1] + 15 < browns[2]

  skip_both(tab, edit world, 10)
  expect Sky.at(world.hour).darkness == 0.0
  expect_three_kinds_of_panel(tab, world)

  skip_both(tab, edit world, 200)
  expect Sky.at(world.hour).darkness == 1.0
  expect_three_kinds_of_panel(tab, world)
}

// Whether there are four white arms, with a dark rim between them.
fn has_cross(tab: BrowserTab, cell: Cell) -> Bool {
  center = pixel_of(tab, middle_of(cell))
  reach = max(pixel_of(tab, middle_of(cell) + vec2(0.36, 0.0)).x - center.x, 3.0)
  [vec2(1.0, 0.0), vec2(0.0, 1.0), vec2(-1.0, 0.0), vec2(0.0, -1.0)].all(side => {
    arm = brightness_round(tab, center + (side + side.perpendicular()) * reach * 0.8)
    rim = brightness_round(tab, center + side * reach * 0.65)
    arm.any(level => level > 700) and rim.any(level => level < 200)
  })
}

// A line may fall between pixels, so this looks at the four that are nearest a point.
fn brightness_round(tab: BrowserTab, pixel: Vec2) -> List<Int> {
  [vec2(-0.5, -0.5), vec2(0.5, -0.5), vec2(-0.5, 0.5), vec2(0.5, 0.5)].map(offset => {
    brightness(color_at(tab, pixel + offset))
  })
}

fn click_both(tab: BrowserTab, edit world: World, cell: Cell) {
  click(tab, pixel_of(tab, middle_of(cell)))
  world.choose(cell)
}

test "a cross is plain on a sound, a rutted and a red panel, by day and by night, and can go again" {
  set_time_limit(24m)
  tab = open_page(drawing_on(large_phone))
  tab.set_gpu_drawing(false)
  var world = world_when_opened()

  for (seconds, darkness) in [(180, F32(0.0)), (210, F32(1.0))] {
    skip_both(tab, edit world, seconds)
    (roads, spare) = copy (world.site.roads, world.planner.survey.spare)
    ends = roads.panels.keys().filter(cell => roads.is_end(cell))
    chosen = [
      try roads.panels.keys().first_where(cell => {
        not spare.has(cell) and not roads.wear.is_rutted(cell) and not ends.has(cell)
      }),
      Cell { x: 36, y: 44 },
      try ends.first_where(cell => spare.has(cell)),
    ]
    expect Sky.at(world.hour).darkness == darkness and roads.wear.is_rutted(chosen[1])

    for cell in chosen { click_both(tab, edit world, cell) }
    expect chosen.map(cell => world.planner.survey.spare.has(cell)) == [false, false, true]
    for (screen, ratio) in [(laptop, 1.0), (large_phone, 2.0)] {
      resize(tab, screen, pixel_ratio: ratio)
      draw_frame(tab)
      for cell in chosen { expect has_cross(tab, cell) }
    }

    for cell in chosen { click_both(tab, edit world, cell) }
    draw_frame(tab)
    expect not chosen.any(cell => has_cross(tab, cell))
  }
}

// How many of 24 points along a dance floor are darker than any of its panels.
fn dark_points(tab: BrowserTab, front: Vec2) -> Int {
  List
    .filled_by(24, k => front + vec2(F32(k) * 0.17 - 2.0, 1.4))
    .count(place => brightness(color_of(tab, place)) < 500)
}

test "an open stage has a band and a crowd, which leave when it closes" {
  set_time_limit(12m)
  tab = open_page(drawing_on(small_window))
  tab.set_gpu_drawing(false)
  front = footlights(World(1).site.lots[Int(Stage.buttercup)].plot)
  singer = flatten(raised(front - vec2(0.0, 0.25), deck_height)) - vec2(0.0, 0.25)
  expect dark_points(tab, front) >= 6 and brightness(color_of(tab, singer)) > 550

  tab.click("Close Buttercup")
  wait(9s)
  draw_frame(tab)
  expect dark_points(tab, front) == 0 and brightness(color_of(tab, singer)) < 400
}

test "pointing at a stage shows its way out, and clicking it makes it last" {
  set_time_limit(12m)
  tab = open_page(drawing_on(small_window))
  tab.set_gpu_drawing(false)
  on_the_way = vec2(36.5, 42.5)
  expect brightness(color_of(tab, on_the_way)) < 600

  click(tab, pixel_of(tab, footlights(World(1).site.lots[Int(Stage.foxglove)].plot)))
  draw_frame(tab)
  expect tab.texts(css(".caption strong")) == ["Foxglove Stage, 2,338 standing"]
  expect stage_rows(tab).last() == "Foxglove"
  expect brightness(color_of(tab, on_the_way)) > 700
}

test "the big wheel goes round" {
  set_time_limit(12m)
  tab = open_page(drawing_on(small_window))
  var world = world_when_opened()
  cars = world.town.structures[wheel_lot].parts[3].pieces
  for _ in 0..2 {
    run_both(tab, edit world, 2)
    for car in cars[..3] {
      expect has_hue_of(color_of(tab, flatten(world.wheel.turned(car).center)), car.color)
    }
  }
}

const magnified = 6.0

// Pinches the picture open about a place, which stays where it is on the canvas. Unlike `slide`,
// this lets no time pass.
fn magnify(tab: BrowserTab, place: Vec2) {
  middle = pixel_of(tab, place).to_f64()
  tab.finger_down(css("canvas"), middle.x - 10.0, middle.y, finger: 1)
  tab.finger_down(css("canvas"), middle.x + 10.0, middle.y, finger: 2)
  tab.finger_move(css("canvas"), middle.x - 10.0 * magnified, middle.y, finger: 1)
  tab.finger_move(css("canvas"), middle.x + 10.0 * magnified, middle.y, finger: 2)
  tab.finger_up(finger: 1)
  tab.finger_up(finger: 2)
}

// The colors of 81 points, closer together than a chair is wide, round a place that's `offset` from
// the one that was magnified.
fn patch_at(tab: BrowserTab, place: Vec2, offset: Vec2) -> List<TestColor> {
  List.filled_by(81, k => {
    color_of(tab, place + (offset + vec2(F32(k % 9 - 4), F32(k / 9 - 4)) * 0.05) * F32(magnified))
  })
}

test "chairs are seen flying over the grass to their wagon, and are gone once they've landed" {
  set_time_limit(12m)
  tab = open_page(drawing_on(small_window))
  var world = world_when_opened()

  // A strip of grass lies between this bank of chairs and the road where its wagons stop.
  (bank, stop, to_strip) = (14, vec2(53.5, 17.25), vec2(0.0, -0.85))
  tab.set_gpu_drawing(false)
  run_both(tab, edit world, 1)
  tab.set_gpu_drawing(false)
  magnify(tab, stop)
  run_both(tab, edit world, 1)
  expect patch_at(tab, stop, to_strip).all(is_grass)

  run_both(tab, edit world, 7)
  expect world.planner.loading_places.get(bank) is some(place) and (place - stop).length() < 0.1
  expect patch_at(tab, stop, to_strip).count(color => color.r >= color.g) >= 3

  run_both(tab, edit world, 20)
  expect not world.site.lots[bank].remains()
  expect world.planner.drivers.all(driver => (driver.place - stop).length() > 1.2)
  expect patch_at(tab, stop, to_strip).all(is_grass)
  expect patch_at(tab, stop, vec2(0.0, 0.1)).all(color => brightness(color) < 480)
}

fn pause_when_laid(tab: BrowserTab, cell: Cell) {
  point(tab, pixel_of(tab, middle_of(cell)))
  expect becomes_true(20s, () => tab.count(css(".caption"), showing: "Road panel") == 1)
  tab.click("Pause")
}

fn expect_cross_and_name(tab: BrowserTab, cell: Cell) {
  click(tab, pixel_of(tab, middle_of(cell)))
  for screen in upright_phones {
    resize(tab, screen, pixel_ratio: 2.0)
    draw_frame(tab)
    center = pixel_of(tab, middle_of(cell)).to_f64()
    cross = BoundingBox { x: center.x - 5.0, y: center.y - 5.0, width: 10.0, height: 10.0 }
    name = tab.bounding_box(css(".stage-name", text: "Foxglove"))
    expect has_cross(tab, cell) and not name.overlaps(cross)
    expect is_on_screen(name, screen)
  }

  click(tab, pixel_of(tab, middle_of(cell)))
}

test "on a phone, a cross beside the Foxglove Stage and its name both show, by day and by night" {
  set_time_limit(24m)
  tab = open_page(drawing_on(large_phone))
  tab.set_gpu_drawing(false)
  beside = Cell { x: 62, y: 6 }
  click(tab, pixel_of(tab, footlights(World(1).site.lots[Int(Stage.foxglove)].plot)))
  tab.click("8×")
  pause_when_laid(tab, beside)
  expect_cross_and_name(tab, beside)

  // That road has gone by nightfall, so it's drawn again.
  tab.click("8×")
  wait(33s)
  drag(tab, pixel_of(tab, vec2(62.5, 10.5)), pixel_of(tab, middle_of(beside)))
  pause_when_laid(tab, beside)
  expect_cross_and_name(tab, beside)
  expect brightness(color_of(tab, vec2(2.0, 45.0))) < 170
}

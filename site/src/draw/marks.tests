// How a marked panel looks.
import shading { Camera2d }
import test_tabs { BrowserTab }
import /site/src/testing/pictures { draw_frame, has_cross, skip_both }
import /site/src/testing/tabs {
  click, drawing_on, laptop, large_phone, open_page, pixel_of, resize, world_when_opened,
}
import /site/src/world { World }
import ./sky { Sky }

expect width_in_reaches == 3.6

// An edge is where half of a pixel is covered.
test "a cross stays within the width that labels keep clear, at any zoom" {
  css_pixel = 1.0 / F32(each(3, 5, 8, 12, 40, 130))
  look = Look(Camera2d { top_left: Vec2.zero(), size: vec2(css_pixel, css_pixel) }, each(1, 2, 3))
  (reach, edge) = (reach_of_cross(css_pixel), width_of_cross(css_pixel) * css_pixel / 2.0)
  expect cross_at(vec2(reach, reach), reach, look).a == 1.0
  for k in 0..=100 {
    expect cross_at(vec2(edge, edge * F32(k) / 100.0), reach, look).a <= 0.5
  }
}

fn click_both(tab: BrowserTab, edit world: World, cell: Cell) {
  click(tab, pixel_of(tab, middle_of(cell)))
  world.choose(cell)
}

test "a cross is plain on a sound, a rutted and a red panel, by day and by night, and can go again"
    with test_tabs {
  set_time_limit(24m)
  tab = open_page(drawing_on(large_phone))
  tab.set_gpu_drawing(false)
  var world = world_when_opened()

  for (seconds, darkness) in [(180, F32(0.0)), (210, F32(1.0))] {
    skip_both(tab, edit world, seconds)
    (roads, spare) = copy (world.site.roads, world.planner.shown_plan().spare)
    ends = roads.panels.keys().filter(cell => roads.is_end(cell))
    chosen = [
      try roads.panels.keys().first_where(cell => {
        not spare.has(cell) and not roads.wear.is_rutted(cell) and not ends.has(cell)
      }),
      Cell { x: 36, y: 44 },
      try ends.first_where(cell => spare.has(cell)),
    ]
    expect Sky.at(world.hour).darkness == darkness and roads.wear.is_rutted(chosen[1])

    for cell in chosen { click_both(tab, edit world, cell) }
    expect chosen.map(cell => world.planner.shown_plan().spare.has(cell)) == [false, false, true]
    for (screen, ratio) in [(laptop, 1.0), (large_phone, 2.0)] {
      resize(tab, screen, pixel_ratio: ratio)
      draw_frame(tab)
      for cell in chosen { expect has_cross(tab, cell) }
    }

    for cell in chosen { click_both(tab, edit world, cell) }
    draw_frame(tab)
    expect not chosen.any(cell => has_cross(tab, cell))
  }
}

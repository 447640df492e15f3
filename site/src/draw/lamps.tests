import shading { Camera2d }

fn lamps_at(world: World, hour: F32) -> Lamps {
  Lamps(world, Look(Camera2d { top_left: Vec2.zero(), size: vec2(72.0, 48.0) }, 480, hour: hour))
}

test "each wagon in the meadow shines its headlights ahead at night, and none does by day" {
  world = World.under_way(1)
  (day, night) = (lamps_at(world, 0.0), lamps_at(world, 0.55))
  driving = world.planner.drivers.filter(driver => driver.down_track == 0.0)
  expect driving.size > 10 and not day.pools.any(glow => glow.is_beam())
  for driver in driving {
    expect night.pools.any(
      glow => (glow.at - driver.place).length() < 0.5 and glow.reach.dot(driver.heading) > 2.0
    )
  }
}

test "an open stage has six beams, which go out when it closes" {
  var world = World(1)
  world.close_stage(:poppy)
  beams = lamps_at(world, 0.55).flares.filter(glow => glow.is_beam())
  for stage in Stage.all {
    front = footlights(world.site.lots[Int(stage)].plot)
    expect beams.count(beam => (beam.at - front).length() < 4.0)
      == if stage == :poppy { 0 } else { 6 }
  }
}

// When the stages close. world.tests sees that they keep to the order when left alone.
import /site/src/world { World }

test "the stages close in the order that the player chose" {
  var world = World(1)
  [a, b, c, d, e] = copy world.order.stages else panic("there are five")
  world.move_stage(a, none)
  world.move_stage(d, b)
  world.close_stage(c)
  expect world.order.stages == [d, b, e, a] and not world.site.lots[Int(c)].is_open

  while world.order.closed.size < 2 { world.step() }
  expect world.order.closed == [c, d] and world.site.lots[Int(a)].is_open
}

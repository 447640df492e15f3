expect clock(0) == "0:00" and clock(605) == "10:05"
expect verdict(1400, 2600) == "You beat the surveyor by £1,200."
expect verdict(2601, 2600) == "You missed the surveyor's bill by £1."
expect verdict(2600, 2600) == "You matched the surveyor."

test "the headline follows the clearance from start to finish" {
  var world = World(1), headlines = List<Text>()
  last = world.order.stages[4].title
  while world.finished_at is none {
    for _ in 0..60 { world.step() }
    if headlines.last() != headline(world) { headlines.push(headline(world)) }
  }

  expect headlines[0].ends_with(" lots have no road. Drag across the meadow to draw one.")
  expect headlines[headlines.size - 6..headlines.size - 1] == [
    "Every lot has a road, or pegs for one.",
    "The {last} Stage plays on while the rest is carted away.",
    "An encore! Only the {last} Stage is left.",
    "The music is over, and the last loads are leaving.",
    "The last road is coming up.",
  ]
  expect headline(world)
    .starts_with("The meadow is clear. It took {world.planner.trips} wagon trips")
}

test "a road that's too long for the panels is refused in words, and pegs nothing" {
  var world = World(1)
  for (x, y) in [(0, 47), (0, 0), (71, 0), (71, 47), (38, 47), (34, 47), (1, 47)] {
    expect carry_out(:sketch_to(Cell { x, y }), edit world) is none
  }

  reply = carry_out(:finish_sketch, edit world) else panic("it's too long")
  expect reply.starts_with("That road needs 235 panels, and there are 210 to spare.")
  expect world.planner.pegs.cells.size == 0 and world.sketch.is_empty()
}

test "a sketch that's dropped, as when a second finger lands, pegs nothing" {
  var world = World(1)
  for request in [Request.sketch_to(Cell { x: 0, y: 47 }), :drop_sketch, :finish_sketch] {
    expect carry_out(request, edit world) is none
  }

  expect world.planner.pegs.cells.size == 0
}

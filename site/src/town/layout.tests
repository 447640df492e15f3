test "a town has 100,000 pieces, nothing overlaps, and a road could reach every lot" {
  set_time_limit(2m)
  town = Town(each(1..=12))
  expect town.structures.sum(built => built.piece_count()) == 100_000
  expect town.structures[wheel_lot].name == "Big wheel"

  plots = town.structures.map(built => built.plot) + town.land.obstacles()
  covered = plots.flat_map(plot => plot.cells())
  blocked = Set.of(covered)
  expect blocked.size == covered.size
  expect not town.first_roads.panels.any((cell, _) => blocked.has(cell))
  for built in town.structures {
    lot = built.lot(false)
    expect routes.find(gate, blocked, cell => lot.reaches(cell)) is not none
  }
}

test "a seed always gives the same town, and another seed gives another" {
  expect Town(7) == Town(7) and Town(7).structures[0] != Town(8).structures[0]
}

// In these towns, the road to one stage runs alongside the road to another.
test "a town's first signposts don't lead the long way round" {
  roads = Town(each(9, 42, 100)).first_roads
  for cell, sign in roads.panels {
    expect cell.neighbors().filter_map(other => roads.steps(other)).min() == sign.cost - 1
  }
}

test "no piece of a town or its scenery has less than none of a color" {
  town = Town(each(1..=4))
  all = town.scenery + town.structures.flat_map(built => built.parts.flat_map(part => part.pieces))
  expect all.count(piece => min(piece.color.r, min(piece.color.g, piece.color.b)) < 0.0) == 0
}

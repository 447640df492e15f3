fn run(edit crowd: Crowd, open: [Stage], seconds: Int) {
  for _ in 0..seconds * 60 { crowd.step(open) }
}

test "the crowd gathers at the last stage, keeps out of the pond, and goes home when that closes" {
  set_time_limit(2m)
  town = Town(each(1, 2))
  var crowd = Crowd(town, 1)
  for _ in 0..120 {
    run(edit crowd, [:foxglove], 1)
    expect not crowd.people.any(person => town.land.pond.grown(-1).covers(cell_at(person.place)))
  }

  front = footlights(town.structures[Int(Stage.foxglove)].plot)
  expect 1300 < crowd.people.size < 1600
  expect crowd.people.all(
    person => (person.place - front).length() < 7.5 and person.place.y > front.y
  )

  run(edit crowd, [], 120)
  expect crowd.people.is_empty()
}

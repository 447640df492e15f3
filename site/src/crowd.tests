fn run(edit crowd: Crowd, open: [Stage], seconds: Int) {
  for _ in 0..seconds * 60 { crowd.step(open, []) }
}

test "the crowd gathers at the last stage, keeps out of the pond, and goes home when that closes" {
  set_time_limit(2m)
  town = Town(each(1, 2))
  var crowd = Crowd(town, 1)
  for _ in 0..120 {
    run(edit crowd, [:foxglove], 1)
    expect not crowd.people.any(person => town.land.pond.grown(-1).covers(cell_at(person.place)))
  }

  front = footlights(town.structures[Int(Stage.foxglove)].plot)
  expect 1300 < crowd.people.size < 1600
  expect crowd.people.all(
    person => (person.place - front).length() < 7.5 and person.place.y > front.y
  )

  run(edit crowd, [], 120)
  expect crowd.people.is_empty()
}

test "dancers step aside for a wagon that drives through them, and then go back to their places" {
  var crowd = Crowd(Town(1), 1)
  run(edit crowd, Stage.all, 1)
  before = copy crowd.people
  (start, east) = (crowd.fronts[0] + vec2(-7.0, 2.0), vec2(1.0, 0.0))
  for ticks in 0..200 {
    place = start + east * (F32(ticks) * tick * 4.5)
    crowd.step(Stage.all, [Driver { job: :go_home, place, heading: east, velocity: east * 4.5 }])
    expect crowd.people.all(person => (person.place - place).length() > 0.25)
  }

  run(edit crowd, Stage.all, 2)
  var in_the_way = 0
  for k, person in crowd.people {
    // A few restless people are on their way from one stage to another.
    if not before[k].is_dancing or before[k].stage != person.stage { continue }
    if person.stage == Stage.all[0] and (before[k].place.y - start.y).abs() < 0.25 {
      in_the_way += 1
    }

    expect person.is_dancing and (person.place - before[k].place).length() < 0.1
  }

  expect in_the_way > 30
}

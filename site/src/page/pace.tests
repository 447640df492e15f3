test "each frame gets its share of ticks, and a long gap counts as a quarter of a second" {
  (pace, per_frame) = each((Pace.paused, 0), (Pace.steady, 1), (Pace.brisk, 3), (Pace.headlong, 8))
  var ticker = Ticker(0.0)
  for frame in 1..=600 {
    expect ticker.ticks_until(F64(frame) * 1000.0 / 60.0, pace) == per_frame
  }

  expect ticker.ticks_until(60_000.0, pace) == per_frame * 15
}

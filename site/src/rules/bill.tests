import ./cells { Cell }

fn worn(amounts: [Size]) -> Wear {
  var wear = Wear()
  for x, amount in amounts { wear.add(Cell { x, y: 0 }, amount) }
  wear
}

expect Bill(worn([]), 0, 0).total() == 0
expect Bill(worn([20_000]), 0, 0).ruts == 0 and Bill(worn([20_999]), 0, 0).ruts == 0
expect Bill(worn([21_000]), 0, 0).ruts == 1

test "the wear beyond 20,000 is added up before it's rounded down" {
  bill = Bill(worn([19_999, 20_600, 21_500]), 8 * 60 + 34, 1)
  expect bill == Bill { ruts: 2, hire: 514, refunds: 50 } and bill.total() == 566
}

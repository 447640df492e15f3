fn whole(size: Size, rests_on: Size? = none) -> Load { Load { size, standing: size, rests_on } }

const plot = Plot { left: 10, top: 20, right: 13, bottom: 22 }

// The chairs and the poles stand on the floor, and the roof rests on the poles.
fn tent(is_open: Bool = false) -> Lot {
  Lot(
    plot,
    [whole(40), whole(25, rests_on: 0), whole(4, rests_on: 0), whole(9, rests_on: 2)],
    is_open,
  )
}

fn free_loads(lot: Lot) -> List<Size> {
  var free = List<Size>()
  for number, load in lot.loads {
    if load.standing > 0 and lot.is_free(number) { free.push(number) }
  }

  free
}

test "a tent comes down from the top, and one chair is enough to keep its floor" {
  var lot = tent()
  expect lot.standing() == 78 and free_loads(lot) == [1, 3]

  lot.remove(3, 9)
  expect free_loads(lot) == [1, 2] and lot.next_free() == 2

  lot.remove(2, 4)
  lot.remove(1, 24)
  expect free_loads(lot) == [1]

  lot.remove(1, 1)
  lot.remove(0, 40)
  expect not lot.remains() and lot.next_free() is none
}

test "nothing is free to go while a stage is open" {
  var lot = tent(is_open: true)
  expect free_loads(lot).is_empty() and lot.next_free() is none

  lot.close()
  expect lot.next_free() == 3
}

test "a crew carries pieces two cells beyond the plot, on every side" {
  lot = tent()
  expect lot.reaches(Cell { x: 8, y: 18 }) and lot.reaches(Cell { x: 14, y: 23 })
  expect not lot.reaches(Cell { x: 7, y: 20 }) and not lot.reaches(Cell { x: 15, y: 20 })
  expect not lot.reaches(Cell { x: 11, y: 17 }) and not lot.reaches(Cell { x: 11, y: 24 })
}

test "a load can't rest on itself, on a later one or on an empty one" {
  expect is_well_stacked([whole(40), whole(4, rests_on: 0), whole(0, rests_on: 1)])
  expect not is_well_stacked([whole(40, rests_on: 0)])
  expect not is_well_stacked([whole(4, rests_on: 1), whole(40)])

  // This floor would be free to go while the roof still stood over it.
  expect not is_well_stacked([whole(40), whole(0, rests_on: 0), whole(9, rests_on: 1)])
}

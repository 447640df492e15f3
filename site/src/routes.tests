import ./geometry { plot_at }

const start = Cell { x: 5, y: 5 }

test "a line goes round a wall by its nearer end" {
  wall = Set.of(plot_at(7, 3, 1, 9).cells())
  line = find(start, wall, cell => cell == Cell { x: 9, y: 5 }) else panic("there's a way round")
  expect line.size == 11 and line[0] == start and line.has(Cell { x: 7, y: 2 })
  for k in 1..line.size { expect line[k].is_beside(line[k - 1]) }
}

test "there's no line out of a pen, or round the outside of the hedge" {
  wall = Set.of(plot_at(7, 0, 1, cells.rows).cells())
  expect find(start, wall, cell => cell.x == 9) is none
}

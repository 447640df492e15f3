import shading { white }

test "a surface's sheets cover it with no gaps" {
  sheets = surface(4, 2, (u, v) => vec3(u * 2.0, v * 3.0, 0.0), (_, _) => white)
  expect sheets.size == 8 and sheets[5].center == vec3(0.75, 2.25, 0.0)
  expect sheets.all(piece => piece.across.x == 0.25 and piece.down.y == 0.75 and piece.taper == 0.0)
}

test "a slope is brighter if it faces west, toward the sun" {
  west = surface(1, 1, (u, v) => vec3(u, v, u), (_, _) => white)[0]
  east = surface(1, 1, (u, v) => vec3(u, v, 1.0 - u), (_, _) => white)[0]
  expect west.color.g > east.color.g * 1.5
}

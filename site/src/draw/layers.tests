import shading { vec3, white }

test "a piece in flight starts where it stood, arcs over, and ends on its wagon at half size" {
  piece = pieces.level(:chair, vec3(10.0, 20.0, 0.6), 0.1, white)
  (flown, center, size) = each(
    (F32(0.0), vec3(10.0, 20.0, 0.6), F32(0.1)),
    (F32(0.5), vec3(12.0, 21.0, 1.4), F32(0.0875)),
    (F32(1.0), vec3(14.0, 22.0, 0.2), F32(0.05)),
  )
  seen = Placed { piece, flown, wagon: vec2(14.0, 22.0) }.now(Wheel {})
  expect (seen.center - center).length() < 0.001 and (seen.across.length() - size).abs() < 0.001
}

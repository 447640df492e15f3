test "a canvas of any shape shows the whole picture, unstretched" {
  (width, height) = each((1200.0, 500.0), (390.0, 700.0))
  shown = Camera { width, height }.view()
  expect shown.size.x > picture_size.x - 0.01 and shown.size.y > picture_size.y - 0.01
  expect F64(shown.size.x / shown.size.y).is_near(width / height, 0.001)
}

test "zooming keeps the place under the pointer still" {
  var camera = Camera { width: 770.0, height: 595.0 }
  expect (camera.place_at(225.0, 135.0) - vec2(20.0, 10.0)).length() < 0.01

  camera.follow(Motion { x: 225.0, y: 135.0, scale: 4.0 })
  expect (camera.place_at(225.0, 135.0) - vec2(20.0, 10.0)).length() < 0.01
  expect (camera.place_at(265.0, 135.0) - vec2(21.0, 10.0)).length() < 0.01
}

test "on a wide screen too, zooming in on a tent keeps it under the pointer" {
  var camera = Camera { width: 1584.0, height: 900.0 }
  tent = camera.place_at(350.0, 300.0)
  for _ in 0..12 { camera.follow(Motion { x: 350.0, y: 300.0, scale: 1.1 }) }
  expect (camera.place_at(350.0, 300.0) - tent).length() < 0.01
}

type Pixels = Int where 200 <= it <= 3000
type Percent = Int where 0 <= it <= 100

test "zooming in keeps the place under the pointer still, on a canvas of any shape" (
  size: (Pixels, Pixels),
  zooms: List<(Percent, Percent, Percent)>,
) {
  var camera = Camera { width: F64(size.0), height: F64(size.1) }
  for (across, down, gain) in zooms {
    (x, y) = (camera.width * F64(across) / 100.0, camera.height * F64(down) / 100.0)
    before = camera.place_at(x, y)
    camera.follow(Motion { x, y, scale: 1.0 + F64(gain) / 100.0 })
    expect (camera.place_at(x, y) - before).length() < 0.01
  }
}

test "a corner of the meadow can be brought into view at any zoom" {
  var camera = Camera { width: 944.0, height: 800.0 }
  camera.follow(Motion { x: 400.0, y: 400.0, scale: each(1.0, 2.0, closest_zoom) })
  for place in [vec2(0.5, 0.5), vec2(71.5, 47.5), vec2(71.5, 0.5)] {
    camera.follow(camera.motion_to_show(place))
    (x, y) = camera.pixel_of(place)
    expect 0.0 < x < 944.0 and 0.0 < y < 800.0 and (camera.place_at(x, y) - place).length() < 0.01
  }
}

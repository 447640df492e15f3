// Everything that has a canvas roof.
import math { tau }
import shading { Rgb, Vec2, direction, vec2, vec3 }
import /site/src/geometry { center_of, middle_of, size_of }
import /site/src/rules/cells { Plot }
import ./pieces { Piece, post, raised, surface }
import ./structure {
  Structure, chair, chairs_around, count_for, cream, festoon, flag, floor, lamp, round_floor, steel,
  timber,
}

// A round roof that sags between its peak and its eaves, and then drops as a wall.
data Cone { center: Vec2, radius: F32, peak: F32, eaves: F32, gores: Int }

fn Cone.roof(self, color: fn(Int) -> Rgb) -> List<Piece> {
  surface(
    @gores,
    count_for(@radius),
    (u, v) => raised(@rim_at(u, v), @eaves + (@peak - @eaves) * (1.0 - v).pow(1.5)),
    (gore, _) => color(gore),
    shape: :canvas,
  )
}

fn Cone.canvas(self, color: fn(Int) -> Rgb) -> List<Piece> {
  wall = surface(
    @gores,
    1,
    (u, v) => raised(@rim_at(u, 1.0), @eaves * (1.0 - v * 0.9)),
    (gore, _) => color(gore),
    shape: :canvas,
  )
  wall + @roof(color)
}

fn Cone.rim_at(self, turn: F32, outward: F32) -> Vec2 {
  @center + direction(turn * tau) * (@radius * outward)
}

pub fn big_top(plot: Plot, color: Rgb) -> Structure {
  (center, radius) = (center_of(plot), size_of(plot).x / 2.0 - 0.15)
  stripes = 2 * (radius * 4.0).to_int_clamped(1, 99)
  cone = Cone { center, radius, peak: radius * 0.75, eaves: 0.6, gores: stripes * 4 }
  feet = List.filled_by(stripes, k => cone.rim_at(F32(k) / F32(stripes), 0.97))

  var seats = List<Piece>()
  for ring in 5..count_for(radius) - 1 {
    seats.append(chairs_around(center, F32(ring) * 0.2, if ring % 3 == 0 { cream } else { color }))
  }

  var tent = Structure { name: "Big top", plot }
  boards = tent.add(:floor, round_floor(center, radius - 0.1, timber))
  tent.add(:chair, seats, on: boards)
  king_pole = post(center, cone.peak + 0.8, steel, 0.04)
  poles = tent.add(:pole, feet.map(foot => post(foot, 0.55, steel)) + [king_pole], on: boards)
  roof =
    tent.add(:canvas, cone.canvas(gore => if gore / 4 % 2 == 0 { color } else { cream }), on: poles)
  tent.add(:lamp, feet.map(foot => lamp(raised(foot, 0.68))), on: roof)
  tent.add(:flag, [flag(raised(center, cone.peak + 0.6), 0.8, color)], on: poles)
  tent
}

// Each cell of the plot has a bell tent, a little out of line with its neighbors.
pub fn camp(plot: Plot, color: Rgb) -> Structure {
  var boards = List<Piece>(), poles = List<Piece>(), roofs = List<Piece>(), lamps = List<Piece>()
  for cell in plot.cells() {
    seed = cell.x * 211 + cell.y * 3
    center = middle_of(cell) + (vec2(shading.random(seed), shading.random(seed + 1)) - 0.5) * 0.16
    dye = if shading.random(seed + 2) < 0.45 { color.mix(cream, 0.1) } else { cream }
    boards.append(round_floor(center, 0.4, timber))
    poles.push(post(center, 0.6, steel, 0.02))
    roofs.append(Cone { center, radius: 0.41, peak: 0.65, eaves: 0.14, gores: 12 }.canvas(_ => dye))
    if shading.random(seed + 3) < 0.3 { lamps.push(lamp(raised(center, 0.68))) }
  }

  var tents = Structure { name: "Bell tents", plot }
  upright = tents.add(:pole, poles, on: tents.add(:floor, boards))
  tents.add(:canvas, roofs, on: upright)
  tents.add(:lamp, lamps, on: upright)
  tents
}

pub fn parasol(center: Vec2, color: Rgb) -> List<Piece> {
  cone = Cone { center, radius: 0.4, peak: 0.62, eaves: 0.5, gores: 8 }
  cone.roof(gore => if gore % 2 == 0 { color } else { cream })
}

// A striped roof whose ridge runs along its longer side.
fn gable(center: Vec2, size: Vec2, eaves: F32, color: Rgb, stripe_width: Int) -> List<Piece> {
  (along, over) = if size.x >= size.y {
    (vec2(size.x, 0.0), vec2(0.0, size.y))
  } else {
    (vec2(0.0, size.y), vec2(size.x, 0.0))
  }

  surface(
    count_for(along.length()),
    count_for(over.length() / 2.0) * 2,
    (u, v) => raised(
      center + along * (u - 0.5) + over * (v - 0.5),
      eaves + (0.5 - (v - 0.5).abs()) * over.length() * 0.6,
    ),
    (column, _) => if column / stripe_width % 2 == 0 { color } else { cream },
    shape: :canvas,
  )
}

// The four corners of a rectangle, going round it.
pub fn corners(center: Vec2, size: Vec2) -> List<Vec2> {
  [vec2(-0.5, -0.5), vec2(0.5, -0.5), vec2(0.5, 0.5), vec2(-0.5, 0.5)].map(to => center + to * size)
}

pub fn marquee(plot: Plot, color: Rgb) -> Structure {
  (center, size) = (center_of(plot), size_of(plot) - 0.3)
  boards = floor(raised(center, 0.0), size, (_, _) => timber)
  inner =
    boards.filter(panel => geometry.outside_box(panel.center.xy() - center, size / 2.0) < -0.3)
  seats = inner
    .filter(panel => (panel.center.x - center.x).abs() > 0.2)
    .map(panel => chair(panel.center.xy(), vec2(0.0, -1.0), color.mix(cream, 0.15)))

  var posts = List<Piece>()
  around = corners(center, size - 0.15)
  for side, from in around {
    to = around[(side + 1) % 4]
    count = ((to - from).length() * 1.5).to_int_clamped(1, 99)
    for k in 0..count {
      posts.push(post(from.mix(to, F32(k) / F32(count)), 0.68, steel))
    }
  }

  var tent = Structure { name: "Marquee", plot }
  ground = tent.add(:floor, boards)
  tent.add(:chair, seats, on: ground)
  poles = tent.add(:pole, posts, on: ground)
  tent.add(:canvas, gable(center, size, 0.7, color, 3), on: poles)
  tent.add(:lamp, festoon(raised(around[3], 0.68), raised(around[2], 0.68)), on: poles)
  tent
}

// A boardwalk with a row of stalls along the back, in every color that's given.
pub fn market(plot: Plot, colors: [Rgb]) -> Structure {
  var counters = List<Piece>()
  var posts = List<Piece>()
  var awnings = List<Piece>()
  var lamps = List<Piece>()
  for x in plot.left..plot.right {
    center = vec2(F32(x) + 0.5, F32(plot.top) + 0.95)
    counters.append(pieces.box(raised(center + vec2(0.0, 0.4), 0.0), vec3(0.7, 0.2, 0.2), cream))
    posts.extend(corners(center, vec2(0.7, 1.0)).map(foot => post(foot, 0.5, steel, 0.02)))
    awnings.append(gable(center, vec2(0.84, 1.2), 0.5, colors[(x + plot.top) % colors.size], 2))
    lamps.push(lamp(raised(center + vec2(0.0, 0.62), 0.6)))
  }

  var stalls = Structure { name: "Market stalls", plot }
  boards = floor(raised(center_of(plot), 0.0), size_of(plot) - 0.1, (_, _) => timber)
  ground = stalls.add(:floor, boards)
  stalls.add(:table, counters, on: ground)
  poles = stalls.add(:pole, posts, on: ground)
  stalls.add(:lamp, lamps, on: stalls.add(:canvas, awnings, on: poles))
  stalls
}

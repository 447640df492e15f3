// The things that stand in the open air: terraces, banners and the big wheel.
import math { tau }
import shading { Rgb, Vec2, Vec3, direction, vec2, vec3 }
import /site/src/geometry { center_of, middle_of, size_of }
import /site/src/rules/cells { Cell, Plot }
import ./pieces { Piece, lean, level, post, raised, rod }
import ./structure { Structure, chairs_around, cream, festoon, flag, floor, lamp, steel, timber }
import ./tents { corners }

fn luck_of(cell: Cell) -> F32 { shading.random(cell.x * 97 + cell.y) }

// Round tables on a deck, under strings of lamps. Some of them have parasols.
pub fn terrace(plot: Plot, color: Rgb) -> Structure {
  (center, size) = (center_of(plot), size_of(plot) - 0.15)
  tables = plot.cells().map(middle_of)
  shaded = plot.cells().filter(cell => luck_of(cell) < 0.35).map(middle_of)
  feet = corners(center, size - 0.1)

  // One string is tied lower than the rest, so that it passes under the one that it crosses.
  strings = [(0, 2, 0.9), (1, 3, 0.75), (0, 1, 0.9), (2, 3, 0.9)].flat_map(
    ((from, to, height)) => festoon(raised(feet[from], F32(height)), raised(feet[to], F32(height)))
  )

  var built = Structure { name: "Terrace", plot }
  boards = floor(raised(center, 0.0), size, (_, row) => timber * (0.8 + F32(row % 2) * 0.15))
  deck = built.add(:floor, boards)
  built.add(:chair, tables.flat_map(at => chairs_around(at, 0.32, color)), on: deck)
  built.add(:table, tables.map(at => level(:disc, raised(at, 0.1), 0.2, cream)), on: deck)
  posts = feet.map(foot => post(foot, 0.9, steel)) + shaded.map(foot => post(foot, 0.5, steel))
  poles = built.add(:pole, posts, on: deck)
  built.add(:canvas, shaded.flat_map(at => tents.parasol(at, color)), on: poles)
  built.add(:lamp, strings, on: poles)
  built
}

pub fn banners(plot: Plot, colors: [Rgb]) -> Structure {
  var posts = List<Piece>(), flags = List<Piece>()
  for cell in plot.cells() {
    luck = luck_of(cell)
    (foot, height) =
      (middle_of(cell) + direction(luck * 40.0) * 0.2 - vec2(0.2, 0.0), 0.9 + luck * 0.6)
    posts.push(post(foot, height, steel, 0.025))
    flags.push(flag(raised(foot, height - 0.2), 0.7, colors[(cell.x + cell.y * 2) % colors.size]))
  }

  var built = Structure { name: "Banners", plot }
  built.add(:flag, flags, on: built.add(:pole, posts))
  built
}

const wheel_radius: F32 = 2.9
const spoke_count = 20

// The wheel stands at the front of its plot, so that it's seen against its own floor.
pub fn hub_of(plot: Plot) -> Vec3 {
  vec3(center_of(plot).x, F32(plot.bottom) - 0.9, (wheel_radius + 0.45) / lean)
}

pub fn big_wheel(plot: Plot, colors: [Rgb]) -> Structure {
  hub = hub_of(plot)
  var frame = List<Piece>(), cars = List<Piece>(), lamps = List<Piece>()
  for k in 0..spoke_count {
    color = colors[k % colors.size]
    frame.push(rod(hub, on_wheel(hub, k, 1.0), 0.028, cream))
    for ring in [0.45, 0.85, 1.0] {
      frame.push(rod(on_wheel(hub, k, F32(ring)), on_wheel(hub, k + 1, F32(ring)), 0.035, cream))
    }

    cars.push(level(:disc, on_wheel(hub, k, 1.0), 0.27, color))
    for step in 1..=5 {
      lamps.push(lamp(on_wheel(hub, k, F32(step) * 0.17), color.mix(cream, 0.2)))
    }
  }

  legs = [vec2(-1.7, 0.6), vec2(1.7, 0.6), vec2(-1.2, -0.6), vec2(1.2, -0.6)].map(
    offset => rod(raised(hub.xy() + offset, 0.0), hub, 0.08, steel)
  )

  var built = Structure { name: "Big wheel", plot }
  boards = structure.round_floor(center_of(plot), size_of(plot).x / 2.0 - 0.05, timber * 0.4)
    .map(panel => in_rings(panel, center_of(plot)))
  spokes = built.add(:pole, frame, on: built.add(:pole, legs, on: built.add(:floor, boards)))
  built.add(:car, cars, on: spokes)
  built.add(:lamp, lamps, on: spokes)
  built
}

fn in_rings(panel: Piece, center: Vec2) -> Piece {
  is_pale = shading.fract((panel.center.xy() - center).length()) < 0.25
  if is_pale { Piece { ..panel, color: panel.color.mix(cream, 0.3) } } else { panel }
}

// The wheel is stretched upward by as much as the picture flattens it, so it looks round.
fn on_wheel(hub: Vec3, spoke: Int, outward: F32) -> Vec3 {
  offset = direction(F32(spoke) / F32(spoke_count) * tau) * (wheel_radius * outward)
  hub + vec3(offset.x, 0.0, offset.y / lean)
}

// The wheel's first two parts are its floor and its legs, and the rest go round.
pub const first_turning_part = 2

pub data Wheel { hub: Vec3 = Vec3.zero(), angle: F32 = 0.0 }

// Where a piece of the wheel is now. The cars and the lamps are round, so they only need moving.
pub fn Wheel.turned(self, piece: Piece) -> Piece {
  center = @hub + @spun(piece.center - @hub)
  if piece.shape != :rod { return Piece { ..piece, center } }
  down = raised(piece.down.xy().rotate(direction(@angle)), 0.0)
  Piece { ..piece, center, across: @spun(piece.across), down }
}

fn Wheel.spun(self, offset: Vec3) -> Vec3 {
  seen = vec2(offset.x, -offset.z * lean).rotate(direction(@angle))
  vec3(seen.x, offset.y, -seen.y / lean)
}

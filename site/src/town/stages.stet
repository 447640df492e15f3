// The five stages, and the banks of chairs that face them.
import math { pi }
import shading { Rgb, Vec2, Vec3, direction, srgb, vec2, vec3 }
import /site/src/geometry { center_of, size_of }
import /site/src/rules/cells { Plot }
import ./pieces { Piece, post, raised, rod, surface }
import ./structure { Structure, chair, cream, floor, lamp, steel, timber }

pub table Stage | title: Str   | hex: u32 {
  poppy         | "Poppy"      | 0xf0483a
  buttercup     | "Buttercup"  | 0xffb81f
  kingfisher    | "Kingfisher" | 0x14b8c4
  cornflower    | "Cornflower" | 0x5a6cf2
  foxglove      | "Foxglove"   | 0xee54b0
}

pub fn Stage.color(self) -> Rgb { srgb(@hex) }

pub const deck_height: F32 = 0.25
const deck_depth: F32 = 3.2
const shell_radius: F32 = 3.0
const stage_black = srgb(0x33303f)

// The middle of the deck's front edge. The dance floor is the rest of the plot, to the south.
pub fn footlights(plot: Plot) -> Vec2 { vec2(center_of(plot).x, F32(plot.top) + deck_depth + 0.1) }

// A point of the band shell. `turn` goes over the arch from west to east, and `depth` goes from
// its mouth to its back, where it closes.
pub fn shell_point(plot: Plot, turn: F32, depth: F32) -> Vec3 {
  arch = direction(pi * (1.0 - turn)) * (shell_radius * (depth * pi * 0.49).cos())
  back = 0.5 + (depth * pi * 0.49).sin() * (deck_depth - 0.6)
  raised(footlights(plot) + vec2(arch.x, -back), deck_height + arch.y * 0.68)
}

pub fn build(stage: Stage, plot: Plot) -> Structure {
  (front, color, size) = (footlights(plot), stage.color(), size_of(plot))
  dance_size = vec2(size.x - 0.2, size.y - deck_depth - 0.3)
  dance_floor = floor(
    raised(front + vec2(0.0, dance_size.y / 2.0 + 0.1), 0.0),
    dance_size,
    (column, row) => if (column / 2 + row / 2) % 2 == 0 { color.mix(cream, 0.45) } else { cream },
  )
  deck_center = raised(front - vec2(0.0, deck_depth / 2.0), deck_height)
  deck =
    floor(deck_center, vec2(size.x - 0.6, deck_depth), (_, _) => stage_black.mix(color, 0.14) * 1.6)
  shell = surface(
    36,
    18,
    (turn, depth) => shell_point(plot, turn, depth),
    (ray, ring) => if ring == 0 or ray / 4 % 2 == 1 { cream } else { color },
    shape: :canvas,
  )

  var built = Structure { name: "{stage.title} Stage", plot }
  built.add(:floor, dance_floor)
  boards = built.add(:floor, deck, on: built.add(:pole, legs_under(deck)))
  built.add(
    :speaker,
    speakers(front - vec2(3.6, 0.4)) + speakers(front + vec2(3.6, -0.4)),
    on: boards,
  )
  ribs = built.add(:pole, arches(plot), on: boards)
  built.add(:canvas, shell, on: ribs)
  built.add(:lamp, List.filled_by(19, k => lamp(shell_point(plot, F32(k) / 18.0, -0.04))), on: ribs)
  built
}

fn legs_under(deck: [Piece]) -> List<Piece> {
  List.filled_by(deck.size / 4, k => post(deck[k * 4].center.xy(), deck_height, steel, 0.02))
}

// The ribs are a little inside the shell, so that it hides them.
fn arches(plot: Plot) -> List<Piece> {
  List.filled_by(6 * 12, k => {
    (depth, turn) = (F32(k / 12) / 7.0 + 0.03, F32(k % 12) / 12.0)
    (from, to) = (shell_point(plot, turn, depth), shell_point(plot, turn + 1.0 / 12.0, depth))
    rod(from * vec3(1.0, 1.0, 0.88), to * vec3(1.0, 1.0, 0.88), 0.035, steel)
  })
}

fn speakers(foot: Vec2) -> List<Piece> {
  var stack = List<Piece>()
  for k in 0..8 {
    corner = raised(foot + vec2(F32(k % 2) * 0.4 - 0.2, 0.0), deck_height + F32(k / 2) * 0.3)
    stack.append(pieces.box(corner, vec3(0.38, 0.4, 0.29), stage_black))
  }

  stack
}

// Rows of chairs on a boarded floor, which curve round the place that they face.
pub fn seating(plot: Plot, facing: Vec2, color: Rgb) -> Structure {
  (center, size) = (center_of(plot), size_of(plot) - 0.15)
  var seats = List<Piece>()
  for row in 12..55 {
    radius = F32(row) * 0.2
    dye = if row % 6 < 4 { color } else { cream }
    for place in 0..row * 4 {
      outward = direction(F32(place) / F32(row * 4) * pi)
      at = facing + outward * radius
      is_aisle = (F32(place) / F32(row * 4) * 9.0 + 0.03).floor_mod(1.0) < 0.06
      if not is_aisle and geometry.outside_box(at - center, size / 2.0) < -0.1 {
        seats.push(chair(at, outward * -1.0, dye))
      }
    }
  }

  var bank = Structure { name: "Seating", plot }
  boards = floor(raised(center, 0.0), size, (_, _) => timber * 0.55)
  bank.add(:chair, seats, on: bank.add(:floor, boards))
  bank
}

// The trees, the hedge and the barn. They're drawn as pieces are, but they aren't carted away.
import math { tau }
import random { Rng }
import shading { Vec2, direction, srgb, vec2, vec3 }
import /site/src/geometry { center_of, middle_of }
import /site/src/rules/cells { columns, gate, rows }
import ./land { Land }
import ./pieces { Piece, box, level, raised, surface }

const shaded_leaves = srgb(0x1f4d2e)
const sunlit_leaves = srgb(0x6a9a3a)
const stone = srgb(0xe6dcc4)
const barn_boards = srgb(0x8f4a36)
const slates = srgb(0x6d7885)

// The wagons wait in the barn, which is this far down the track from the gate.
pub const track_length: F32 = 6.0

pub fn around(land: Land, edit rng: Rng) -> List<Piece> {
  var all = barn() + gateposts()
  for oak in land.oaks {
    all.append(tree(center_of(oak) + vec2(0.0, 0.6), 1.15, edit rng))
  }

  (width, height) = (F32(columns) + 0.7, F32(rows) + 0.7)
  all.append(hedge(vec2(-0.7, -0.7), vec2(width, -0.7), edit rng))
  all.append(hedge(vec2(-0.7, -0.7), vec2(-0.7, height), edit rng))
  all.append(hedge(vec2(width, -0.7), vec2(width, height), edit rng))
  all.append(hedge(vec2(-0.7, height), vec2(F32(gate.x) - 1.2, height), edit rng, trees: 0.0))
  all.append(hedge(vec2(F32(gate.x) + 2.4, height), vec2(width, height), edit rng, trees: 0.0))
  all
}

// `trees` is the share of the bushes that have been left to grow into trees.
fn hedge(from: Vec2, to: Vec2, edit rng: Rng, trees: F64 = 0.05) -> List<Piece> {
  var bushes = List<Piece>()
  count = ((to - from).length() * 3.0).to_int_clamped()
  for k in 0..=count {
    (x, y) = rng.float32_pair()
    foot = from.mix(to, F32(k) / F32(count)) + vec2(x - 0.5, y - 0.5) * 0.3
    color = shaded_leaves.mix(sunlit_leaves, x * y)
    bushes.push(level(:leaves, raised(foot, 0.35 + y * 0.15), 0.4 + x * 0.2, color))
    if rng.chance(trees) { bushes.append(tree(foot, 0.7 + x * 0.8, edit rng)) }
  }

  bushes
}

// The clumps of leaves get lighter and closer together toward the top.
fn tree(foot: Vec2, radius: F32, edit rng: Rng) -> List<Piece> {
  List.filled_by(18, k => {
    (turn, tint) = rng.float32_pair()
    up = F32(k) / 18.0
    offset = direction(F32(k) * 2.4 + turn * tau / 8.0) * (radius * 0.75 * (1.0 - up).sqrt())
    lit = shading.saturate(up * 0.6 + tint * 0.2 - offset.x / radius * 0.2)
    color = shaded_leaves.mix(sunlit_leaves, lit)
    level(:leaves, raised(foot + offset, radius * (0.55 + up * 0.5)), radius * 0.5, color)
  })
}

fn gateposts() -> List<Piece> {
  [-1.0, 1.0].flat_map(side => {
    box(raised(middle_of(gate) + vec2(F32(side), 0.2), 0.0), vec3(0.45, 0.45, 0.9), stone)
  })
}

fn barn() -> List<Piece> {
  foot = middle_of(gate) + vec2(0.0, track_length)
  walls = box(raised(foot, 0.0), vec3(4.0, 2.2, 0.9), barn_boards)
  walls + surface(
    16,
    10,
    (u, v) => raised(foot + vec2(u * 4.4 - 2.2, v * 2.5 - 1.25), 1.7 - (u - 0.5).abs() * 1.5),
    (column, row) => slates * (0.85 + shading.random(column * 31 + row) * 0.3),
  )
}

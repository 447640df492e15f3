// A structure is the design of one lot: every piece of it, in the order that it was put up.
import shading { Rgb, Vec2, Vec3, srgb, vec2 }
import /site/src/rules/cells { Plot }
import /site/src/rules/lots { Load, Lot }
import ./pieces { Piece, level, raised, surface }

pub table Kind | one: Str        | many: Str {
  floor        | "floor panel"   | "floor panels"
  chair        | "chair"         | "chairs"
  table        | "table"         | "tables"
  pole         | "pole"          | "poles"
  canvas       | "sheet"         | "sheets of canvas"
  flag         | "flag"          | "flags"
  lamp         | "lamp"          | "lamps"
  speaker      | "speaker panel" | "speaker panels"
  car          | "car"           | "cars"
}

// A part becomes a load, and is taken away from the end of its list.
pub data Part { kind: Kind, rests_on: Size?, pieces: List<Piece> }

pub data Structure { name: Text, plot: Plot, parts: List<Part> = [] }

// Returns the part's number, for whatever rests on it.
pub fn Structure.add(
  edit self,
  kind: Kind,
  take pieces: List<Piece>,
  on: Size? = none,
) -> ignorable Size {
  @parts.push(Part { kind, rests_on: on, pieces })
  @parts.size - 1
}

pub fn Structure.piece_count(self) -> Int { @parts.sum(part => Int(part.pieces.size)) }

pub fn Structure.lot(self, is_open: Bool) -> Lot {
  claim result.plot == @plot and result.is_open == is_open and result.loads.size == @parts.size
  claim every k, part in @parts {
    result.loads[k].standing == part.pieces.size and result.loads[k].rests_on == part.rests_on
  }

  loads = @parts.map(part => Load {
    size: part.pieces.size,
    standing: part.pieces.size,
    rests_on: part.rests_on,
  })

  Lot(@plot, loads, is_open)
}

// ## What most structures are made of

pub const cream = srgb(0xfdf3dc)
pub const steel = srgb(0xdfe3e8)
pub const timber = srgb(0xd9a566)
pub const lamplight = srgb(0xffd48a)

const pieces_per_cell: F32 = 5.3

// How many panels or sheets it takes to cover a length.
pub fn count_for(length: F32) -> Int { (length * pieces_per_cell).round().to_int_clamped(1, 999) }

// No two panels have weathered to quite the same color.
pub fn weathered(color: Rgb, column: Int, row: Int) -> Rgb {
  color * (0.86 + shading.random(column * 131 + row) * 0.22)
}

pub fn floor(center: Vec3, size: Vec2, color: fn(Int, Int) -> Rgb) -> List<Piece> {
  surface(
    count_for(size.x),
    count_for(size.y),
    (u, v) => center + raised(vec2(u - 0.5, v - 0.5) * size, 0.0),
    (column, row) => weathered(color(column, row), column, row),
  )
}

pub fn round_floor(center: Vec2, radius: F32, color: Rgb) -> List<Piece> {
  floor(raised(center, 0.0), vec2(2.0, 2.0) * radius, (_, _) => color)
    .filter(panel => (panel.center.xy() - center).length() < radius)
}

pub fn chair(at: Vec2, facing: Vec2, color: Rgb) -> Piece {
  level(:chair, raised(at, 0.06), 0.066, color, facing)
}

// A ring of chairs that face its center, with a gap between each and the next.
pub fn chairs_around(center: Vec2, radius: F32, color: Rgb) -> List<Piece> {
  count = (radius * 40.0).to_int_clamped(1, 999)
  List.filled_by(count, k => {
    outward = shading.direction(F32(k) / F32(count) * 6.2832)
    chair(center + outward * radius, outward * -1.0, color)
  })
}

pub fn lamp(at: Vec3, color: Rgb = lamplight) -> Piece { level(:lamp, at, 0.05, color) }

// A string of lamps that sags between two points.
pub fn festoon(from: Vec3, to: Vec3) -> List<Piece> {
  count = ((to - from).length() * 2.5).to_int_clamped(1, 999)
  List.filled_by(count, k => {
    along = (F32(k) + 0.5) / F32(count)
    lamp(from.mix(to, along) - shading.vec3(0.0, 0.0, along * (1.0 - along) * 0.7))
  })
}

pub fn flag(hoist: Vec3, length: F32, color: Rgb) -> Piece {
  across = shading.vec3(length / 2.0, 0.0, 0.0)
  Piece {
    shape: :flag,
    center: hoist + across,
    across,
    down: shading.vec3(0.0, 0.0, length * -0.4),
    color,
  }
}

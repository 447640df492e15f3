// A piece is one chair, pole or panel. Each is a flat shape, which has a height so that it can be
// drawn leaning up the picture, and can cast a shadow.
import shading { Rgb, Vec2, Vec3, saturate, vec2, vec3 }

// A sheet is a trapezoid that meets its neighbors with no gap. A rod may be thinner than a pixel.
pub type Shape = sheet | canvas | rod | chair | disc | lamp | flag | leaves

// `across` and `down` reach from the center to the middles of two sides. With a `taper` of 1.0 the
// top side shrinks to a point, and with -1.0 the bottom one does.
pub data Piece {
  shape: Shape,
  center: Vec3,
  across: Vec3,
  down: Vec3,
  taper: F32 = 0.0,
  color: Rgb,
}

// Something that's one cell high is drawn this far up the picture.
pub const lean: F32 = 0.75

const toward_sun = vec3(-0.56, -0.26, 0.78)

pub fn flatten(place: Vec3) -> Vec2 { vec2(place.x, place.y - place.z * lean) }

pub fn raised(place: Vec2, height: F32) -> Vec3 { Vec3.of(place, height) }

// The corners are given in reading order. A sheet that faces the sun is brighter.
pub fn sheet(corners: [Vec3; 4], color: Rgb, shape: Shape = :sheet) -> Piece {
  [top_left, top_right, bottom_left, bottom_right] = corners
  (top, bottom) = (top_right - top_left, bottom_right - bottom_left)
  across = (top + bottom) / 4.0
  down = (bottom_left + bottom_right - top_left - top_right) / 4.0
  normal = across.cross(down).normalize_or_zero()
  seen_side = if normal.z + normal.y * lean < 0.0 { normal * -1.0 } else { normal }
  Piece {
    shape,
    center: (top_left + top_right + bottom_left + bottom_right) / 4.0,
    across,
    down,
    taper: (bottom.length() - top.length()) / (bottom.length() + top.length()),
    color: color * (0.42 + saturate(seen_side.dot(toward_sun)) * 0.66),
  }
}

// Covers a surface with sheets. `point` is given two numbers from 0.0 to 1.0, and `color` is given
// a sheet's column and row.
pub fn surface(
  columns: Int,
  rows: Int,
  point: fn(F32, F32) -> Vec3,
  color: fn(Int, Int) -> Rgb,
  shape: Shape = :sheet,
) -> List<Piece> {
  var sheets = List<Piece>()
  for row in 0..rows {
    (top, bottom) = (F32(row) / F32(rows), F32(row + 1) / F32(rows))
    for column in 0..columns {
      (left, right) = (F32(column) / F32(columns), F32(column + 1) / F32(columns))
      corners = [point(left, top), point(right, top), point(left, bottom), point(right, bottom)]
      sheets.push(sheet(corners, color(column, row), shape))
    }
  }

  sheets
}

pub fn rod(from: Vec3, to: Vec3, radius: F32, color: Rgb) -> Piece {
  across = (to - from) / 2.0
  side = flatten(across).normalize_or_zero().perpendicular() * radius
  Piece { shape: :rod, center: from + across, across, down: raised(side, 0.0), color }
}

pub fn post(foot: Vec2, height: F32, color: Rgb, radius: F32 = 0.03) -> Piece {
  rod(raised(foot, 0.0), raised(foot, height), radius, color)
}

// A piece that lies level, with its top side toward `facing`.
pub fn level(
  shape: Shape,
  center: Vec3,
  radius: F32,
  color: Rgb,
  facing: Vec2 = vec2(0.0, -1.0),
) -> Piece {
  across = raised(facing.perpendicular() * radius, 0.0)
  Piece { shape, center, across, down: raised(facing * -radius, 0.0), color }
}

// The lid and the south side of a box, which are all of it that can be seen.
pub fn box(foot: Vec3, size: Vec3, color: Rgb) -> List<Piece> {
  (west, east) = (foot.x - size.x / 2.0, foot.x + size.x / 2.0)
  (north, south, top) = (foot.y - size.y / 2.0, foot.y + size.y / 2.0, foot.z + size.z)
  (left, right) = (vec3(west, south, top), vec3(east, south, top))
  [
    sheet([left, right, vec3(west, south, foot.z), vec3(east, south, foot.z)], color),
    sheet([vec3(west, north, top), vec3(east, north, top), left, right], color),
  ]
}

// Places on the ground are Vec2s, measured in cells. A Vec3's z is its height above the grass.
import shading { Vec2, vec2 }
import ./rules/cells { Cell, Plot }

pub fn middle_of(cell: Cell) -> Vec2 { vec2(F32(cell.x) + 0.5, F32(cell.y) + 0.5) }

pub fn cell_at(place: Vec2) -> Cell {
  Cell {
    x: place.x.floor().to_int_clamped(-999, 999),
    y: place.y.floor().to_int_clamped(-999, 999),
  }
}

pub fn center_of(plot: Plot) -> Vec2 {
  vec2(F32(plot.left + plot.right), F32(plot.top + plot.bottom)) / 2.0
}

pub fn size_of(plot: Plot) -> Vec2 {
  vec2(F32(plot.right - plot.left), F32(plot.bottom - plot.top))
}

pub fn plot_at(left: Int, top: Int, width: Int, height: Int) -> Plot {
  Plot { left, top, right: left + width, bottom: top + height }
}

// How far a place is outside a rectangle that's centered on (0, 0). It's negative inside.
pub fn outside_box(place: Vec2, half_size: Vec2) -> F32 {
  beyond = place.abs() - half_size
  beyond.max(Vec2.zero()).length() + min(max(beyond.x, beyond.y), 0.0)
}

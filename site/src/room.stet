// Finding room for a label among the things that it mustn't cover.

// A rectangle of the canvas, in whole CSS pixels.
pub data Rect { x: Int = 0, y: Int = 0, width: Int = 0, height: Int = 0 }

// The least Rect that holds a shape of this size, whose middle may fall between pixels.
pub fn Rect.around(middle: (F64, F64), width: F64, height: F64) -> Rect {
  (left, top) = (middle.0 - width / 2.0, middle.1 - height / 2.0)
  (x, y) = (left.floor().to_int_clamped(), top.floor().to_int_clamped())
  (right, bottom) = ((left + width).ceil().to_int_clamped(), (top + height).ceil().to_int_clamped())
  Rect { x, y, width: right - x, height: bottom - y }
}

pub fn Rect.overlaps(self, other: Rect) -> Bool {
  other.x - @width < @x < other.x + other.width and other.y - @height < @y < other.y + other.height
}

pub data Shift { across: Int = 0, down: Int = 0 }

pub fn Rect.shifted(self, shift: Shift) -> Rect {
  Rect { ..self, x: @x + shift.across, y: @y + shift.down }
}

// The least shift from `home` that covers none of `taken`, or none if there's no room. It leaves
// the label sticking out of the canvas no farther than it did.
pub fn find(home: Rect, taken: [Rect], canvas: Rect) -> Shift? {
  claim if result is some(shift) {
    every other in taken { not home.shifted(shift).overlaps(other) }
  }

  (least_x, most_x) = (min(home.x, canvas.x), max(home.x, canvas.x + canvas.width - home.width))
  (least_y, most_y) = (min(home.y, canvas.y), max(home.y, canvas.y + canvas.height - home.height))
  var seen = Set<Shift>(), waiting = Heap<Shift>()
  waiting.push(Shift {}, is_shorter)
  while waiting.pop(is_shorter) is some(shift) {
    place = home.shifted(shift)
    if seen.has(shift) or not (least_x <= place.x <= most_x and least_y <= place.y <= most_y) {
      continue
    }

    seen.add(shift)
    other = taken.first_where(other => place.overlaps(other)) else return shift

    // Any room that there is lies on one of its four sides.
    for x in [other.x - home.width, other.x + other.width] {
      waiting.push(Shift { ..shift, across: x - home.x }, is_shorter)
    }

    for y in [other.y - home.height, other.y + other.height] {
      waiting.push(Shift { ..shift, down: y - home.y }, is_shorter)
    }
  }

  none
}

fn is_shorter(a: Shift, b: Shift) -> Bool {
  a.across * a.across + a.down * a.down < b.across * b.across + b.down * b.down
}

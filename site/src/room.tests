type Place = Int where -4 <= it <= 24
type Length = Int where 1 <= it <= 9
type Rects = List<(Place, Place, Length, Length)> where it.size <= 20

const canvas = Rect { width: 24, height: 20 }

fn pixels_of(rect: Rect) -> Set<(Int, Int)> {
  Set.of(
    List.filled_by(
      rect.width * rect.height,
      k => (rect.x + k % rect.width, rect.y + k / rect.width),
    )
  )
}

fn squared(shift: Shift) -> Int { shift.across.pow(2) + shift.down.pow(2) }

test "a label moves no farther than it must, and only has no room if no place is free" (
  label: (Place, Place, Length, Length),
  others: Rects,
) {
  rects = ([label] + others).map(((x, y, width, height)) => Rect { x, y, width, height })
  (home, taken) = (rects[0], rects[1..])
  covered = Set.of(taken.flat_map(rect => pixels_of(rect).map(pixel => pixel)))
  var free = List<Shift>()
  for x in min(home.x, 0)..=max(home.x, 24 - home.width) {
    for y in min(home.y, 0)..=max(home.y, 20 - home.height) {
      if pixels_of(Rect { ..home, x, y }).any(pixel => covered.has(pixel)) { continue }
      free.push(Shift { across: x - home.x, down: y - home.y })
    }
  }

  found = find(home, taken, canvas)
  expect found.map(squared) == free.map(squared).min()
  if found is some(shift) { expect free.has(shift) }
}

expect find(Rect { x: 5, y: 5, width: 4, height: 2 }, [canvas], canvas) is none
expect Rect.around((10.0, 4.25), 5.0, 2.0) == Rect { x: 7, y: 3, width: 6, height: 3 }

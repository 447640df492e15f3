// Which part of the meadow the canvas shows.
import shading { Camera2d, Vec2, vec2 }
import extra/gestures { Motion }
import extra/zoomable/zoom { Extent, Zoom }

pub const closest_zoom = 10.0

// The whole picture has the meadow, its hedge, and the yard outside the gate.
const picture_corner = vec2(-2.5, -3.5)
const picture_size = vec2(77.0, 59.5)

// `width` and `height` are the canvas's, in CSS pixels.
pub data Camera { zoom: Zoom = Zoom.new(), width: F64 = 1.0, height: F64 = 1.0 }

// The ground that's shown before any zoom: the whole picture, and enough of the fields on two sides
// of it to fill the canvas.
fn Camera.widest(self) -> Camera2d {
  canvas = vec2(F32(@width), F32(@height))
  size = canvas * max(picture_size.x / canvas.x, picture_size.y / canvas.y)
  Camera2d { top_left: picture_corner + (picture_size - size) / 2.0, size }
}

// A Zoom keeps anything that's smaller than the canvas in its middle, which would pull it from
// under the pointer. So it's given all of that ground, and not just the picture.
fn Camera.extents(self) -> (Extent, Extent) { (Extent(@width, @width), Extent(@height, @height)) }

pub fn Camera.follow(edit self, motion: Motion) {
  (across, down) = @extents()
  @zoom.follow(motion, across, down, closest_zoom)
}

// The place on the ground that's drawn at a pixel of the canvas.
pub fn Camera.place_at(self, x: F64, y: F64) -> Vec2 {
  (across, down) = @extents()
  share = vec2(
    F32(zoom.point_at(x, @zoom.x, @zoom.scale, across)),
    F32(zoom.point_at(y, @zoom.y, @zoom.scale, down)),
  )
  widest = @widest()
  widest.top_left + share * widest.size
}

// The pixel of the canvas where a place is drawn. It may be beyond the canvas's edge.
pub fn Camera.pixel_of(self, place: Vec2) -> (F64, F64) {
  shown = @view()
  share = ((place - shown.top_left) / shown.size).to_f64()
  (share.x * @width, share.y * @height)
}

// The least motion that brings a place clear of the canvas's edges.
pub fn Camera.motion_to_show(self, place: Vec2) -> Motion {
  (x, y) = @pixel_of(place)
  (to_x, to_y) = (x.clamp(@width * 0.2, @width * 0.8), y.clamp(@height * 0.2, @height * 0.8))
  Motion { x: to_x, y: to_y, dx: to_x - x, dy: to_y - y }
}

pub fn Camera.view(self) -> Camera2d {
  top_left = @place_at(0.0, 0.0)
  Camera2d { top_left, size: @place_at(@width, @height) - top_left }
}

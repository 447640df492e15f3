// The canvas, and what the pointer and the keys do on it.
import browser
import extra/gestures
import extra/zoomable/buttons { Buttons }
import /site/src/camera { closest_zoom }
import /site/src/rules/cells { Cell }
import ./keyboard_pointer { KeyboardPointer }
import ./labels { OffTheCrosses, StageNames }
import ./painter
import ./play
import ./pointing { Target }
import ./viewport

var pointers = gestures.Pointers.new()

// Where the pointer went down, for as long as it's drawing a road.
var stroke_start: Cell? = none
var has_stroke_begun = false

// A click is on what's under this pixel when it ends, since the picture may have moved meanwhile.
var pressed_at = Target.pixel(0.0, 0.0)

fn pixel_under(event: PointerEvent) -> Target { :pixel(event.x, event.y) }

fn cell_under(event: PointerEvent) -> Cell { pointing.cell_of(pixel_under(event)) }

// One finger or the main button draws. Two fingers, another button or Shift move the picture.
fn press(event: PointerEvent) {
  keyboard_pointer.put_away()
  @pointers.press(event)
  draws = @pointers.count() == 1 and event.button == 0 and not event.shift
  @stroke_start = if draws { cell_under(event) } else { none }
  (@pressed_at, @has_stroke_begun) = (pixel_under(event), false)
  play.ask(:drop_sketch)
}

fn move(event: PointerEvent) {
  pointing.point_at(if @pointers.count() == 0 { pixel_under(event) } else { none })
  motion = @pointers.move(event) else return
  start = @stroke_start else return viewport.move(motion)
  if not replace(edit @has_stroke_begun, true) { play.ask(:sketch_to(start)) }
  play.ask(:sketch_to(cell_under(event)))
}

fn lift(event: PointerEvent) {
  is_click = @pointers.lift(event)
  if not event.touch { pointing.point_at(pixel_under(event)) }
  if @stroke_start.take() is none { return }
  if not is_click { return play.ask(:finish_sketch) }
  cell = pointing.cell_of(@pressed_at)
  play.ask(:choose(cell))

  // A finger can't hover, so its tap has to show what's there too.
  if event.touch { pointing.point_at(:cell(cell)) }
}

fn cancel(event: PointerEvent) {
  @pointers.cancel(event)
  @stroke_start = none
  play.ask(:drop_sketch)
}

fn press_key(event: KeyEvent) {
  motion = gestures.key(event, viewport.camera.width, viewport.camera.height)
    else return keyboard_pointer.press(event)
  viewport.move(motion)
  event.prevent_default()
}

pub view Meadow() {
  <div class="meadow">
    <div class="picture">
      <canvas
        role="img"
        aria-label="A festival in a meadow, seen from above. Drag to draw a road."
        tabindex="0"
        on.mount={await play.run(element)}
        on.pointerdown={press(event)}
        on.pointermove={move(event)}
        on.pointerup={lift(event)}
        on.pointercancel={cancel(event)}
        on.pointerleave={if not event.touch { pointing.point_at(none) }}
        on.contextmenu.prevent={}
        on.wheel.prevent={viewport.move(gestures.wheel(event, always_zooms: true))}
        on.keydown={press_key(event)}
        on.keyup={if event.key == "Tab" { keyboard_pointer.show() }}
        on.blur={keyboard_pointer.put_away()}
      ></canvas>
      <StageNames/>
      <KeyboardPointer/>
    </div>
    if pointing.inspected is some(seen) {
      <OffTheCrosses class="caption">
        <strong>{seen.title}</strong><span>{seen.detail}</span>
      </OffTheCrosses>
    }
    <Buttons
      can_zoom_in={viewport.camera.zoom.scale < closest_zoom}
      can_zoom_out={viewport.camera.zoom.scale > 1.0}
      on.zoom={viewport.zoom_about_middle(value)}
    />
    if painter.has_gpu == false { <p class="alert no-gpu">"This page needs WebGPU."</p> }
  </div>
}

// The canvas, and what the pointer and the keys do on it.
import browser
import extra/gestures
import extra/zoomable/buttons { Buttons }
import /site/src/camera { closest_zoom }
import /site/src/rules/cells { Cell }
import ./keyboard_pointer { KeyboardPointer }
import ./labels { OffTheCrosses, StageNames }
import ./painter
import ./play
import ./pointing { Target }
import ./viewport

// A press is a click until it moves, and then it's a stroke. A stroke begins on the `cell` where it
// went down, but a click is on what's under its `pixel` when it ends, as the picture may have
// moved.
data Press { pixel: Target, cell: Cell, is_stroke: Bool = false }

var pointers = gestures.Pointers.new()

// This is none while the pointers that are down are moving the picture.
var current_press: Press? = none

fn pixel_under(event: PointerEvent) -> Target { :pixel(event.x, event.y) }

fn cell_under(event: PointerEvent) -> Cell { pointing.cell_of(pixel_under(event)) }

// One finger or the main button draws. Two fingers, another button or Shift move the picture.
fn begin_press(event: PointerEvent) {
  keyboard_pointer.put_away()
  @pointers.press(event)
  draws = @pointers.count() == 1 and event.button == 0 and not event.shift
  @current_press = if draws {
    Press { pixel: pixel_under(event), cell: cell_under(event) }
  } else {
    none
  }

  play.ask(:drop_sketch)
}

fn move(event: PointerEvent) {
  pointing.point_at(if @pointers.count() == 0 { pixel_under(event) } else { none })
  motion = @pointers.move(event) else return
  press = @current_press else return viewport.move(motion)
  if not press.is_stroke {
    play.ask(:sketch_to(press.cell))
    @current_press = Press { ..press, is_stroke: true }
  }

  play.ask(:sketch_to(cell_under(event)))
}

fn end_press(event: PointerEvent) {
  is_click = @pointers.lift(event)
  if not event.touch { pointing.point_at(pixel_under(event)) }
  press = @current_press.take() else return
  if not is_click { return play.ask(:finish_sketch) }
  cell = pointing.cell_of(press.pixel)
  play.ask(:choose(cell))

  // A finger can't hover, so its tap has to show what's there too.
  if event.touch { pointing.point_at(:cell(cell)) }
}

fn cancel_press(event: PointerEvent) {
  @pointers.cancel(event)
  @current_press = none
  play.ask(:drop_sketch)
}

fn press_key(event: KeyEvent) {
  motion = gestures.key(event, viewport.camera.width, viewport.camera.height)
    else return keyboard_pointer.press(event)
  viewport.move(motion)
  event.prevent_default()
}

pub view Meadow() {
  <div class="meadow">
    <div class="picture">
      <canvas
        role="img"
        aria-label="A festival in a meadow, seen from above. Drag to draw a road."
        tabindex="0"
        on.mount={await play.run(element)}
        on.pointerdown={begin_press(event)}
        on.pointermove={move(event)}
        on.pointerup={end_press(event)}
        on.pointercancel={cancel_press(event)}
        on.pointerleave={if not event.touch { pointing.point_at(none) }}
        on.contextmenu.prevent={}
        on.wheel.prevent={viewport.move(gestures.wheel(event, always_zooms: true))}
        on.keydown={press_key(event)}
        on.keyup={if event.key == "Tab" { keyboard_pointer.show() }}
        on.blur={keyboard_pointer.put_away()}
      ></canvas>
      <StageNames/>
      <KeyboardPointer/>
    </div>
    if pointing.inspected is some(seen) {
      <OffTheCrosses class="caption">
        <strong>{seen.title}</strong><span>{seen.detail}</span>
      </OffTheCrosses>
    }
    <Buttons
      can_zoom_in={viewport.camera.zoom.scale < closest_zoom}
      can_zoom_out={viewport.camera.zoom.scale > 1.0}
      on.zoom={viewport.zoom_about_middle(value)}
    />
    if painter.has_gpu == false { <p class="alert no-gpu">"This page needs WebGPU."</p> }
  </div>
}

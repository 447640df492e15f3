// The canvas, and what the pointer and the keys do on it.
import browser
import extra/gestures { Motion }
import extra/zoomable/buttons { Buttons }
import /site/src/camera { closest_zoom }
import ./play

var pointers = gestures.Pointers.new()

fn press_key(event: KeyEvent) {
  play.move_camera(gestures.key(event, play.camera.width, play.camera.height) else return)
  event.prevent_default()
}

fn zoom_about_middle(scale: F64) {
  play.move_camera(Motion { x: play.camera.width / 2.0, y: play.camera.height / 2.0, scale })
}

pub view Meadow() {
  <div class="meadow">
    <canvas
      role="img"
      aria-label="A festival in a meadow, seen from above."
      tabindex="0"
      on.mount={await play.run(element)}
      on.pointerdown={@pointers.press(event)}
      on.pointermove={if @pointers.move(event) is some(motion) { play.move_camera(motion) }}
      on.pointerup={@pointers.lift(event)}
      on.pointercancel={@pointers.cancel(event)}
      on.wheel.prevent={play.move_camera(gestures.wheel(event, always_zooms: true))}
      on.keydown={press_key(event)}
    ></canvas>
    <Buttons
      can_zoom_in={play.camera.zoom.scale < closest_zoom}
      can_zoom_out={play.camera.zoom.scale > 1.0}
      on.zoom={zoom_about_middle(value)}
    />
    if play.has_gpu == false { <p class="alert no-gpu">"This page needs WebGPU."</p> }
  </div>
}

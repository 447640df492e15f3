// The page's camera, which the player zooms and moves.
import browser
import graphics
import extra/gestures { Motion }
import /site/src/camera { Camera }

pub var camera = Camera {}

pub fn move(motion: Motion) { @camera.follow(motion) }

pub fn zoom_about_middle(scale: F64) {
  move(Motion { x: @camera.width / 2.0, y: @camera.height / 2.0, scale })
}

pub fn fit(canvas: HTMLCanvasElement) {
  graphics.resize_to_display(canvas)
  @camera.width = F64(max(canvas.client_width, 1))
  @camera.height = F64(max(canvas.client_height, 1))
}

// The running world: this steps it, and draws it on each frame.
import browser
import gpu
import graphics
import extra/gestures { Motion }
import widgets/toasts
import /site/src/camera { Camera }
import /site/src/draw/scene { Scene }
import /site/src/planner/drivers { tick }
import /site/src/world { World }
import ./requests { Request, carry_out }

pub var has_gpu: Bool? = none
pub var camera = Camera {}

var waiting: List<Request> = []

// The request is carried out before the next frame is drawn.
pub fn ask(request: Request) { @waiting.push(request) }

pub fn move_camera(motion: Motion) { @camera.follow(motion) }

// A browser may take its GPU away, as after a long sleep, and then have none for a while.
task find_gpu {
  loop {
    @has_gpu = await gpu.start()
    if @has_gpu == true {
      await gpu.lost()
      @has_gpu = none
    }

    await sleep(2s)
  }
}

pub fn run(canvas: HTMLCanvasElement) {
  var world = World(1), scene: Scene? = none
  var last_frame = await Window.next_frame(), unspent = tick / 2.0
  loop {
    now = await Window.next_frame()

    // Frame times are in milliseconds. A hidden tab gets no frames, so the gap is limited.
    seconds = F32(min(now - last_frame, 250.0) / 1000.0)
    last_frame = now
    for request in replace(edit @waiting, []) {
      if carry_out(request, edit world) is some(reply) { toasts.show(reply) }
    }

    unspent += seconds
    while unspent >= tick {
      world.step()
      unspent -= tick
    }

    fit_camera(canvas)
    if @has_gpu != true { scene = none } else if scene is none { scene = Scene(world) }
    if edit scene is some(ready) { ready.draw(world, canvas, @camera.view()) }
  }
}

fn fit_camera(canvas: HTMLCanvasElement) {
  graphics.resize_to_display(canvas)
  @camera.width = F64(max(canvas.client_width, 1))
  @camera.height = F64(max(canvas.client_height, 1))
}

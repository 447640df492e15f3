// Draws the world whenever there's a GPU to do it.
import browser
import gpu
import /site/src/draw/scene { Scene }
import /site/src/world { World }
import ./pointing
import ./viewport

pub var has_gpu: Bool? = none

// A hidden tab has no frames, so its GPU can go and come back between one frame and the next.
var was_gpu_lost = false

// A browser may take its GPU away, as after a long sleep, and then have none for a while.
task find_gpu {
  loop {
    @has_gpu = await gpu.start()
    if @has_gpu == true {
      await gpu.lost()
      (@has_gpu, @was_gpu_lost) = (none, true)
    }

    await sleep(2s)
  }
}

// `scene` is what's on the GPU. It's made for the first frame, and again after the GPU is lost.
pub fn draw(world: World, edit scene: Scene?, canvas: HTMLCanvasElement) {
  if replace(edit @was_gpu_lost, false) { scene = none }
  if @has_gpu == true and scene is none { scene = Scene(world) }
  if edit scene is some(ready) {
    ready.draw(world, pointing.inspected, canvas, viewport.camera.view())
  }
}

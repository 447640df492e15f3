// Draws a frame. A Scene holds what's on the GPU, and can be made again from the world at any time.
import browser
import graphics { Frame }
import shading { Camera2d, black }
import /site/src/geometry { center_of, size_of }
import /site/src/world { World }
import ./ground { Pond }
import ./look { Look }

pub type Scene { pond: Pond }

pub fn Scene.new(world: World) -> Scene {
  Scene { pond: Pond { center: center_of(world.land.pond), size: size_of(world.land.pond) } }
}

pub fn Scene.draw(self, world: World, canvas: HTMLCanvasElement, shown: Camera2d) {
  frame = Frame.new(canvas)
  look = Look { view: shown, pixel: shown.size.y / F32(frame.height), time: world.time }
  frame.render_to_screen(black, (edit pass) => {
    pass.camera = shown
    pass.fill(pixel => ground.color_at(pixel.position_2d(), @pond, look))
  })
}

// Draws a frame. A Scene holds what's on the GPU, and can be made again from the world at any time.
import browser
import gpu
import graphics { Frame, RenderPass }
import shading { Camera2d, black, gray, transparent }
import /site/src/geometry { center_of, size_of }
import /site/src/town/pieces { Piece }
import /site/src/world { World }
import ./ground { Pond }
import ./light { Light }
import ./look { Look }
import ./shapes

pub type Scene { pond: Pond, scenery: gpu.Buffer<Piece> }

pub fn Scene.new(world: World) -> Scene {
  Scene {
    pond: Pond { center: center_of(world.land.pond), size: size_of(world.land.pond) },
    scenery: gpu.Buffer.of(world.scenery.sorted_by(piece => piece.center.z)),
  }
}

pub fn Scene.draw(self, world: World, canvas: HTMLCanvasElement, shown: Camera2d) {
  var frame = Frame.new(canvas)
  look = Look(shown, frame.height, world.time)
  shadows = frame.render_to_texture(
    frame.width,
    frame.height,
    transparent,
    format: :r8,
    (edit pass) => {
      pass.camera = shown
      pass.draw_quads(
        @scenery,
        :max,
        piece => shapes.shadow_of(piece, look).quad,
        (pixel, piece) => {
          gray(shapes.color_at(piece, shapes.shadow_of(piece, look), pixel.uv, look).a).opaque()
        },
      )
    },
  )

  light = Light { look, shadows }
  frame.render_to_screen(black, (edit pass) => {
    pass.camera = shown
    pass.fill(
      pixel => ground.color_at(pixel.position_2d(), @pond, look) * light.low(pixel.position_2d())
    )
    pass.draw_quads(
      @scenery,
      :alpha,
      piece => shapes.body_of(piece, look).quad,
      (pixel, piece) => {
        shapes.color_at(piece, shapes.body_of(piece, look), pixel.uv, look) * light.high().opaque()
      },
    )
  })
}

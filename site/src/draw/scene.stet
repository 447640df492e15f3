// Draws a frame. A Scene holds what's on the GPU, and can be made again from the world at any time.
import browser
import graphics { Frame, RenderPass }
import shading { Camera2d, black, transparent }
import /site/src/geometry { center_of, size_of }
import /site/src/inspection { Inspection }
import /site/src/world { World }
import ./ground { Pond }
import ./lamps { Lamps }
import ./layers { Layer }
import ./light { Light }
import ./look { Look }
import ./marks
import ./overlays
import ./people
import ./roadway
import ./town { TownPicture }
import ./wagons

pub type Scene { pond: Pond, town: TownPicture, traffic: Layer }

pub fn Scene.new(world: World) -> Scene {
  pond = world.town.land.pond
  Scene {
    pond: Pond { center: center_of(pond), size: size_of(pond) },
    town: TownPicture(world),
    traffic: Layer.of([]),
  }
}

pub fn Scene.draw(
  edit self,
  world: World,
  inspected: Inspection?,
  canvas: HTMLCanvasElement,
  shown: Camera2d,
) {
  @town.update(world)
  @traffic = Layer.of(wagons.yard(world) + wagons.wagons(world))

  var frame = Frame.new(canvas)
  look = Look(shown, frame.height, world.time(), world.hour)
  shadows = frame.render_to_texture(
    frame.width,
    frame.height,
    transparent,
    format: :r8,
    (edit pass) => {
      @town.tall.draw_shadows(edit pass, look)
      @traffic.draw_shadows(edit pass, look)
    },
  )

  lamps = Lamps(world, look)
  lamplight = frame.render_to_texture(
    frame.width.ceil_div(3),
    frame.height.ceil_div(3),
    transparent,
    (edit pass) => {
      pass.camera = shown
      lamps.draw_pools(edit pass)
    },
  )

  light = Light { look, shadows, lamplight }
  frame.render_to_screen(black, (edit pass) => {
    pass.camera = shown
    @draw_from_the_ground_up(edit pass, world, light)
    lamps.draw_flares(edit pass)
    css_pixel = shown.size.y / F32(max(canvas.client_height, 1))
    overlays.draw(edit pass, world, inspected, look, css_pixel)
    marks.draw(edit pass, world.site.roads.marked, look, css_pixel)
  })
}

fn Scene.draw_from_the_ground_up(self, edit pass: RenderPass, world: World, light: Light) {
  pass.fill(pixel => {
    at = pixel.position_2d()
    print = pixel.sample(@town.print, ground.print_uv(at))
    ground.color_at(at, @pond, print, light.look) * light.low(at)
  })

  roadway.draw_prints(edit pass, world, light)
  roadway.draw_panels(edit pass, world, light)
  @town.low.draw(edit pass, light, true)
  people.draw(edit pass, world, light)
  @traffic.draw(edit pass, light, false)
  @town.tall.draw(edit pass, light, false)
}

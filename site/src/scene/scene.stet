// Draws the world, from back to front.
import browser
import graphics { Frame }
import shading { Camera2d, black }
import ../world { World }
import ./landscape
import ./light { Light }
import ./stage { Stage }

pub fn draw(canvas: HTMLCanvasElement, world: World, camera: Camera2d) {
  frame = Frame(canvas)
  stage = Stage {
    pixel: camera.size.y / F32(frame.height),
    phase: world.phase,
    days: world.days(),
    light: Light.at(world.days()),
  }

  frame.render_to_screen(black, (edit pass) => {
    pass.camera = camera
    pass.fill(pixel => landscape.color_at(pixel.position_2d(), stage))
  })
}

// Draws the world, from back to front.
import browser
import gpu
import graphics { Frame, RenderPass }
import shading { black }
import ../camera { Camera }
import ../world { World }
import ./arcs
import ./baskets
import ./cables
import ./eggs
import ./landscape
import ./guides { Guides }
import ./hens
import ./ink { Figure }
import ./light { Light }
import ./stage { Stage }
import ./trampolines

pub fn draw(canvas: HTMLCanvasElement, world: World, guides: Guides, camera: Camera) {
  frame = Frame(canvas)
  stage = Stage {
    pixel: camera.shown().size.y / F32(frame.height),
    phase: world.phase,
    days: world.days(),
    light: Light.at(world.days()),
  }

  frame.render_to_screen(black, (edit pass) => {
    pass.camera = camera.shown()
    pass.fill(pixel => landscape.color_at(pixel.position_2d(), stage))
    draw_all(edit pass, hens.all(world), stage)
    draw_threads(edit pass, arcs.all(world.relay.network) + guides.threads, stage)
    draw_all(edit pass, cables.knobs(camera.scale()), stage)
    draw_all(edit pass, trampolines.all(world), stage)
    draw_all(edit pass, eggs.all(world.relay.timetable, world.phase), stage)
    draw_all(edit pass, baskets.all(world), stage)
    draw_all(edit pass, baskets.balloons(world), stage)
    draw_all(edit pass, guides.rings, stage)
  })
}

fn draw_all<T: Figure + Plain>(edit pass: RenderPass, figures: [T], stage: Stage) {
  pass.draw_quads(
    gpu.Buffer.of(figures),
    :premultiplied,
    figure => figure.quad(),
    (pixel, figure) => figure.color_at(pixel.position_2d(), stage),
  )
}

fn draw_threads(edit pass: RenderPass, pieces: [arcs.Piece], stage: Stage) {
  pass.draw_quads(
    gpu.Buffer.of(pieces),
    :alpha,
    piece => piece.quad(stage),
    (pixel, piece) => piece.color_at(pixel.uv, stage),
  )
}

// Finds the GPU, and on each frame moves the world on and draws it.
import browser
import gpu
import graphics
import page
import shading { vec2 }
import ./camera { Band }
import ./game
import ./saving
import ./scene/guides { Guides }
import ./scene/scene
import ./ui/slots
import ./ui/sound
import ./ui/ticket
import ./ui/tools

pub var has_gpu: Bool? = none
var screen: HTMLCanvasElement? = none

// How long the last frame that ran a beat spent on the relay.
var beat_time = 0ms

pub fn show_on(canvas: HTMLCanvasElement) { @screen = canvas }

// A browser may take its GPU away, as after a long sleep. The world keeps nothing there, so it goes
// on from where it was once there's a GPU again.
task find_gpu {
  loop {
    @has_gpu = await gpu.start()
    if @has_gpu == true {
      await gpu.lost()
      @has_gpu = none
    }

    await sleep(2s)
  }
}

task play {
  run while @has_gpu == true and @screen is some(canvas)

  var last_frame = await Window.next_frame()
  loop {
    now = await Window.next_frame()
    if saving.is_syncing { continue }

    // A hidden tab gets no frames, so the gap is limited.
    seconds = F32(min(now - last_frame, 250.0) / 1000.0)
    last_frame = now
    if not game.is_paused { run_relay(seconds) }
    game.ease_looks(seconds)
    draw(canvas)
  }
}

fn run_relay(seconds: F32) {
  if saving.needs_rest(@beat_time) { return }
  (beat, start) = (game.world.beat(), Clock.monotonic())
  game.run(seconds)
  if game.world.beat() > beat { @beat_time = Clock.monotonic() - start }
}

fn draw(canvas: HTMLCanvasElement) {
  graphics.resize_to_display(canvas)
  game.fit_camera(vec2(F32(canvas.client_width), F32(canvas.client_height)), between_controls())
  var guides = Guides(game.world, tools.hand, ticket.followed, game.camera.scale())
  if slots.shown is some(peg) { guides.show_cog(peg) }
  if sound.is_on { guides.show_tune(game.world) }
  scene.draw(canvas, game.world, guides, game.camera)
}

fn between_controls() -> Band {
  header = page.rect("main > header") else panic("the page has a header")
  footer = page.rect("main > footer") else panic("the page has a footer")
  Band { top: F32(header.y + header.height), bottom: F32(footer.y) }
}

// The page's state, and the loop that moves it and draws it.
import browser
import gpu
import graphics
import page
import shading { Vec2, vec2 }
import extra/gestures
import ./camera { Band, Camera }
import ./history { History, Mark }
import ./rules/blueprint { Blueprint }
import ./rules/breed { Breed }
import ./rules/changes { Change }
import ./rules/relay { nest_capacity }
import ./rules/ways
import ./saving
import ./scene/guides { Guides }
import ./scene/scene
import ./ui/pointer
import ./ui/slots
import ./ui/sound
import ./ui/ticket
import ./world { World }

pub var has_gpu: Bool? = none
var screen: HTMLCanvasElement? = none

pub var world = opening_world()
var history = History()

var beat_time = 0ms

pub var camera = Camera()

pub var is_paused = false

// It's in beats a second.
pub var tempo = 6

pub live network = @world.relay.network
pub live leaving = @world.relay.leaving
pub live warnings = Breed.all.map(breed => ways.warning(breed, @network))
pub live full_nests = Breed.all.filter(breed => @world.relay.tally(breed).waiting == nest_capacity)
pub live score = @world.score()
pub live changes = @history.changes
pub live can_undo = @history.can_undo()

fn opening_world() -> World { World(saving.stored_canyon) }

pub fn show_on(canvas: HTMLCanvasElement) { @screen = canvas }

pub fn move_camera(motion: gestures.Motion) {
  to = vec2(F32(motion.x), F32(motion.y))
  @camera.drag(to - vec2(F32(motion.dx), F32(motion.dy)), to, F32(motion.scale))
}

pub fn look_at(place: Vec2, zoom: F32) { @camera.look_at(place, zoom) }

pub fn set_tempo(beats_a_second: Int) { @tempo = beats_a_second }
pub fn toggle_pause() { @is_paused = not @is_paused }

pub fn step() {
  @is_paused = true
  @world.finish_beat()
}

pub fn feed(breed: Breed) { @world.feed(breed) }

pub fn apply(change: Change) {
  if apply_in_this_tab(change) { saving.remember(change) }
  saving.start_sync()
}

// Returns false if it left everything as it was.
fn apply_in_this_tab(change: Change) -> Bool {
  before = @changes
  @history.apply(edit @world, change)
  @changes > before
}

// Takes up another tab's canyon, and makes this tab's changes again on it. Returns those that still
// could be made, and changed something.
pub fn catch_up(theirs: Blueprint, ours: [Change]) -> List<Change> {
  @history.catch_up(edit @world, theirs)
  var remade = List<Change>()
  for change in ours {
    is_remade = apply_in_this_tab(change) catch _ { false }
    if is_remade { remade.push(change) }
  }

  remade
}

pub fn undo() {
  claim after History.undo(_, _) returned _ { saving.start_sync called }

  if not @can_undo { return }
  @history.undo(edit @world)
  saving.forget_last_change()
  saving.start_sync()
}

// Returns a mark of the canyon that it replaced.
pub fn build(blueprint: Blueprint) -> Mark {
  before = @history.mark(@world)
  @history.build(edit @world, blueprint)
  saving.start_sync()
  before
}

pub fn go_back_to(mark: Mark) {
  claim after History.go_back_to(_, _, _) returned _ { saving.start_sync called }

  @history.go_back_to(edit @world, mark)
  saving.start_sync()
}

// A browser may take its GPU away, as after a long sleep. The world keeps nothing there, so it goes
// on from where it was once there's a GPU again.
task find_gpu {
  loop {
    @has_gpu = await gpu.start()
    if @has_gpu == true {
      await gpu.lost()
      @has_gpu = none
    }

    await sleep(2s)
  }
}

task play {
  run while @has_gpu == true and @screen is some(canvas)

  var last_frame = await Window.next_frame()
  loop {
    now = await Window.next_frame()
    if saving.is_syncing { continue }

    // A hidden tab gets no frames, so the gap is limited.
    seconds = F32(min(now - last_frame, 250.0) / 1000.0)
    last_frame = now
    if not @is_paused { run_relay(seconds) }
    @world.ease_looks(seconds)
    draw(canvas)
  }
}

fn run_relay(seconds: F32) {
  if saving.needs_rest(@beat_time) { return }
  (beat, start) = (@world.beat(), Clock.monotonic())
  @world.run(seconds * F32(@tempo))
  if @world.beat() > beat { @beat_time = Clock.monotonic() - start }
}

fn draw(canvas: HTMLCanvasElement) {
  graphics.resize_to_display(canvas)
  @camera.resize(vec2(F32(canvas.client_width), F32(canvas.client_height)), between_controls())
  var guides = Guides(@world, pointer.hand, ticket.followed, @camera.scale())
  if slots.shown is some(peg) { guides.show_cog(peg) }
  if sound.is_on { guides.show_tune(@world) }
  scene.draw(canvas, @world, guides, @camera)
}

fn between_controls() -> Band {
  header = page.rect("main > header") else panic("the page has a header")
  footer = page.rect("main > footer") else panic("the page has a footer")
  Band { top: F32(header.y + header.height), bottom: F32(footer.y) }
}

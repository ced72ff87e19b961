// The page's state, and the loop that moves it and draws it.
import browser
import gpu
import graphics
import page
import shading { Vec2, vec2 }
import storage
import extra/gestures
import widgets/dialog
import ./camera { Band, Camera }
import ./history { History, Mark }
import ./rules/blueprint { Blueprint }
import ./rules/breed { Breed }
import ./rules/changes { Change }
import ./rules/layouts { Layout, is_ready_made }
import ./rules/relay { nest_capacity }
import ./rules/ways
import ./scene/guides { Guides }
import ./scene/scene
import ./ui/pointer
import ./ui/slots
import ./ui/sound
import ./ui/ticket
import ./world { World }

// A browser tells a page of another's saves a piece at a time, with a few turns for each.
const quiet_turns = 20

// Where beats are this slow, the next one waits this long after a save.
const slow_beat = 250ms
const disk_time = 1s

pub var has_gpu: Bool? = none
var screen: HTMLCanvasElement? = none

// Only :unsent outlasts a killed browser. Earlier versions of the page kept the canyon in :local.
live saved_earlier = storage.slot("canyon", Layout.braid.blueprint())

live saved =
  storage.slot("canyon", @saved_earlier.value, area: :unsent, on.outside_change: catch_up())

pub var world = opening_world()
var history = History()

// A change is in the world at once, and is saved a moment later.
var is_saving = false
var unsaved: List<Change> = []

// It goes up whenever this tab or another has something new to save.
var revision = 0

var last_write = Clock.monotonic()
var beat_time = 0ms

pub var camera = Camera()

pub var is_paused = false

// It's in beats a second.
pub var tempo = 6

pub live network = @world.relay.network
pub live leaving = @world.relay.leaving
pub live warnings = Breed.all.map(breed => ways.warning(breed, @network))
pub live full_nests = Breed.all.filter(breed => @world.relay.tally(breed).waiting == nest_capacity)
pub live score = @world.score()
pub live changes = @history.changes
pub live can_undo = @history.can_undo()

fn opening_world() -> World { World(@saved.value) }

pub fn show_on(canvas: HTMLCanvasElement) { @screen = canvas }

pub fn move_camera(motion: gestures.Motion) {
  to = vec2(F32(motion.x), F32(motion.y))
  @camera.drag(to - vec2(F32(motion.dx), F32(motion.dy)), to, F32(motion.scale))
}

pub fn look_at(place: Vec2, zoom: F32) { @camera.look_at(place, zoom) }

pub fn set_tempo(beats_a_second: Int) { @tempo = beats_a_second }
pub fn toggle_pause() { @is_paused = not @is_paused }

pub fn step() {
  @is_paused = true
  @world.finish_beat()
}

pub fn feed(breed: Breed) { @world.feed(breed) }

pub fn apply(change: Change) {
  make(change)
  save()
}

fn make(change: Change) {
  before = @changes
  @history.apply(edit @world, change)
  if @changes > before { @unsaved.push(change) }
}

pub fn undo() {
  claim after History.undo(_, _) returned _ { save called }

  if not @can_undo { return }
  @history.undo(edit @world)
  _ = @unsaved.pop()
  save()
}

// Returns a mark of the canyon that it replaced, or none if the player would rather keep that.
pub fn build(blueprint: Blueprint) -> Mark? {
  if not await may_replace_canyon() { return none }
  before = @history.mark(@world)
  @history.build(edit @world, blueprint)
  save()
  before
}

pub fn go_back_to(mark: Mark) {
  if await may_replace_canyon() { return_to(mark) }
}

fn return_to(mark: Mark) {
  claim after History.go_back_to(_, _, _) returned _ { save called }

  @history.go_back_to(edit @world, mark)
  save()
}

// Both the check and the answer are about the newest canyon, whichever tab made it.
fn may_replace_canyon() -> Bool {
  await settle()
  if is_ready_made(@network) { return true }
  is_agreed = await dialog.confirm(
    "Replace the canyon that you built?",
    detail: "Only one canyon is kept.",
    accept: "Replace it",
    decline: "Keep it",
    is_destructive: true,
  )
  if is_agreed { await settle() }
  is_agreed
}

fn save() {
  @is_saving = true
  @revision += 1
}

fn settle() {
  save()
  await until not @is_saving
}

// A busy page gets its input before it hears of another tab's saves, and until then even its copy
// of the storage is out of date. So the browser gets its turns first, until nothing is new.
task write_when_quiet {
  loop {
    await until @is_saving
    seen = @revision
    for _ in 0..quiet_turns { await sleep(0ms) }
    @saved.read_again()
    if @revision == seen { write() }
  }
}

fn write() {
  @saved.set(Blueprint.of_network(@network))
  @is_saving = false
  @unsaved = []
  @last_write = Clock.monotonic()
}

// A page that's closing gets no more turns.
task write_on_leaving {
  loop {
    await Window.wait_for(["pagehide"])
    if @is_saving { write() }
  }
}

// Every tab shows the same canyon. This tab's unsaved changes are made again on it, if they still
// can be.
fn catch_up() {
  blueprint = @saved.found else return
  @history.catch_up(edit @world, blueprint)
  @revision += 1
  for change in replace(edit @unsaved, []) {
    _ = make(change) catch _ {}
  }
}

// A browser may take its GPU away, as after a long sleep. The world keeps nothing there, so it goes
// on from where it was once there's a GPU again.
task find_gpu {
  loop {
    @has_gpu = await gpu.start()
    if @has_gpu == true {
      await gpu.lost()
      @has_gpu = none
    }

    await sleep(2s)
  }
}

task play {
  run while @has_gpu == true and @screen is some(canvas)

  var last_frame = await Window.next_frame()
  loop {
    now = await Window.next_frame()

    // During a slow frame, a save's copy of the storage could go out of date again.
    if @is_saving { continue }

    // A hidden tab gets no frames, so the gap is limited.
    seconds = F32(min(now - last_frame, 250.0) / 1000.0)
    last_frame = now
    if not @is_paused { run_relay(seconds) }
    @world.ease_looks(seconds)
    draw(canvas)
  }
}

// The browser copies a save to disk in several steps, and each would have to wait for a slow beat.
fn run_relay(seconds: F32) {
  (beat, start) = (@world.beat(), Clock.monotonic())
  if @beat_time > slow_beat and start - @last_write < disk_time { return }
  @world.run(seconds * F32(@tempo))
  if @world.beat() > beat { @beat_time = Clock.monotonic() - start }
}

fn draw(canvas: HTMLCanvasElement) {
  graphics.resize_to_display(canvas)
  @camera.resize(vec2(F32(canvas.client_width), F32(canvas.client_height)), between_controls())
  var guides = Guides(@world, pointer.hand, ticket.followed, @camera.scale())
  if slots.shown is some(peg) { guides.show_cog(peg) }
  if sound.is_on { guides.show_tune(@world) }
  scene.draw(canvas, @world, guides, @camera)
}

fn between_controls() -> Band {
  header = page.rect("main > header") else panic("the page has a header")
  footer = page.rect("main > footer") else panic("the page has a footer")
  Band { top: F32(header.y + header.height), bottom: F32(footer.y) }
}

// The page's state, and each thing that can be done to it.
import shading { Vec2, vec2 }
import extra/gestures
import ./camera { Band, Camera }
import ./history { History, Mark }
import ./rules/blueprint { Blueprint }
import ./rules/breed { Breed }
import ./rules/changes { Change }
import ./rules/relay { nest_capacity }
import ./rules/ways
import ./saving
import ./world { World }

pub var world = opening_world()
var history = History()

pub var camera = Camera()

pub var is_paused = false

// It's in beats a second.
pub var tempo = 6

pub live network = @world.relay.network
pub live leaving = @world.relay.leaving
pub live warnings = Breed.all.map(breed => ways.warning(breed, @network))
pub live full_nests = Breed.all.filter(breed => @world.relay.tally(breed).waiting == nest_capacity)
pub live score = @world.score()
pub live changes = @history.changes
pub live can_undo = @history.can_undo()

fn opening_world() -> World { World(saving.stored_canyon) }

// ## The camera

pub fn fit_camera(window: Vec2, clear: Band) { @camera.resize(window, clear) }

pub fn move_camera(motion: gestures.Motion) {
  to = vec2(F32(motion.x), F32(motion.y))
  @camera.drag(to - vec2(F32(motion.dx), F32(motion.dy)), to, F32(motion.scale))
}

pub fn look_at(place: Vec2, zoom: F32) { @camera.look_at(place, zoom) }

// ## The relay

pub fn run(seconds: F32) { @world.run(seconds * F32(@tempo)) }
pub fn ease_looks(seconds: F32) { @world.ease_looks(seconds) }

pub fn set_tempo(beats_a_second: Int) { @tempo = beats_a_second }
pub fn toggle_pause() { @is_paused = not @is_paused }

pub fn step() {
  @is_paused = true
  @world.finish_beat()
}

pub fn feed(breed: Breed) { @world.feed(breed) }

// ## The canyon

pub fn apply(change: Change) {
  if apply_in_this_tab(change) { saving.remember(change) }
  saving.start_sync()
}

// Returns false if it left everything as it was.
fn apply_in_this_tab(change: Change) -> Bool {
  before = @changes
  @history.apply(edit @world, change)
  @changes > before
}

pub fn undo() {
  claim after History.undo(_, _) returned _ { saving.start_sync called }

  if not @can_undo { return }
  @history.undo(edit @world)
  saving.forget_last_change()
  saving.start_sync()
}

// Returns a mark of the canyon that it replaced.
pub fn build(blueprint: Blueprint) -> Mark {
  before = @history.mark(@world)
  @history.build(edit @world, blueprint)
  saving.start_sync()
  before
}

pub fn go_back_to(mark: Mark) {
  claim after History.go_back_to(_, _, _) returned _ { saving.start_sync called }

  @history.go_back_to(edit @world, mark)
  saving.start_sync()
}

// Takes up another tab's canyon, and makes this tab's changes again on it. Returns those that still
// could be made, and changed something.
pub fn catch_up(theirs: Blueprint, ours: [Change]) -> List<Change> {
  @history.catch_up(edit @world, theirs)
  var remade = List<Change>()
  for change in ours {
    is_remade = apply_in_this_tab(change) catch _ { false }
    if is_remade { remade.push(change) }
  }

  remade
}

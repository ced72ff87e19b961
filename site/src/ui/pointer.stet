// Passes the mouse, a finger or the keys to the hand, and does what the hand intends. A pinch, the
// wheel, or a drag that holds nothing moves the camera.
import browser
import shading { Vec2, vec2 }
import extra/gestures
import widgets/toasts
import ../game
import ../hand { Hand, Intent, Tool }
import ../picking
import ../rules/canyon
import ../rules/changes { Change }
import ../scene/stage { place_of }
import ./board
import ./hints
import ./slots
import ./ticket

const main_button = 0

// A nudge is short enough that it can't jump over an arc.
const nudge: F32 = 10
const zoom_step: F32 = 1.5
const far_corner = vec2(F32(canyon.width), F32(canyon.height))

// So soon after a cut, and so near it, a tap is the rest of a double click.
const repeat_ms = 500.0
const repeat_pixels: F32 = 10

// Times are in milliseconds, on the clock that stamps events.
data Cut { at: Vec2, time: F64 }

pub var hand = Hand {}
var pointers = gestures.Pointers()
var press_time = 0.0
var recent_cuts: List<Cut> = []

// The board makes way for a ticket or a cog's slots.
pub fn take_up(tool: Tool) {
  @hand = Hand { ..@hand, tool, held: none }
  if tool is :follow | :cog { board.close() }
}

pub fn withdraw() {
  @hand.drop()
  @hand.hide()
}

pub fn press(event: PointerEvent) {
  if event.button != main_button { return }
  @pointers.press(event)
  @press_time = event.time_stamp
  if @pointers.count() == 1 { @hand.grab(place_under(event), game.network) } else { withdraw() }
}

pub fn move(event: PointerEvent) {
  if @pointers.move(event) is some(motion) and @hand.held is none {
    withdraw()
    game.move_camera(motion)
  } else {
    @hand.at = place_under(event)
  }
}

pub fn lift(event: PointerEvent) {
  is_tap = @pointers.lift(event)
  if is_tap or @hand.held is not none { carry_out(@press_time) }
  withdraw()
}

pub fn cancel(event: PointerEvent) {
  @pointers.cancel(event)
  withdraw()
}

pub fn turn_wheel(event: PointerEvent) {
  event.prevent_default()
  game.move_camera(gestures.wheel(event, always_zooms: true))
}

fn place_under(event: PointerEvent) -> Vec2 {
  game.camera.place_under(vec2(F32(event.x), F32(event.y)))
}

// Each of these keys leaves the hand in sight. Enter and Space do no more, unless it was already.
pub fn press_key(event: KeyEvent) {
  if event.ctrl or event.alt or event.meta { return }
  var at = @hand.place(), zoom: F32 = 1
  is_in_sight = @hand.at == game.camera.nearest_shown(at)
  match event.key {
    "ArrowLeft" => at = steered(at, vec2(-1, 0), event.shift)
    "ArrowRight" => at = steered(at, vec2(1, 0), event.shift)
    "ArrowUp" => at = steered(at, vec2(0, -1), event.shift)
    "ArrowDown" => at = steered(at, vec2(0, 1), event.shift)
    "Enter" | " " => if is_in_sight and not event.repeat { grab_or_drop(at, event.time_stamp) }
    "Escape" => @hand.drop()
    "+" | "=" => zoom = zoom_step
    "-" => zoom = 1 / zoom_step
    else => return
  }

  event.prevent_default()
  game.look_at(at, zoom)
  @hand.at = game.camera.nearest_shown(at)
}

fn steered(at: Vec2, way: Vec2, is_nudge: Bool) -> Vec2 {
  if is_nudge { return (at + way * nudge).max(Vec2.zero()).min(far_corner) }
  picking.stop_toward(at, way).map(place_of) else at
}

// With nothing there to hold, one press is a whole tap.
fn grab_or_drop(at: Vec2, time: F64) {
  if @hand.held is none {
    @hand.grab(at, game.network)
    if @hand.held is not none { return }
  }

  carry_out(time)
  @hand.drop()
}

// `time` is when the player pressed, which a busy page may hear of much later.
fn carry_out(time: F64) {
  intent = @hand.intent(game.network, game.leaving) else return
  if intent is :follow(_) | :choose_cog(some(_)) { board.close() }
  match intent {
    :follow(at) => ticket.follow_egg_at(at)
    :spare_leaving => {}
    :feed(breed) => game.feed(breed)
    :choose_cog(peg) => slots.choose(peg)
    :change(change) => if @hand.tool == :cut { cut(change, time) } else { make(change) }
  }
}

fn cut(change: Change, time: F64) {
  (at, scale) = (@hand.place(), game.camera.scale())
  @recent_cuts.retain(it => time - it.time < repeat_ms)
  if @recent_cuts.any(it => ((it.at - at).length() / scale).round() <= repeat_pixels) { return }
  make(change)
  @recent_cuts.push(Cut { at, time: window.performance.now() })
}

// Makes the change, or says why it's refused.
pub fn make(change: Change) {
  game.apply(change) catch refusal {
    toasts.show(hints.reason(refusal), kind: :warning, duration: 3s)
  }
}

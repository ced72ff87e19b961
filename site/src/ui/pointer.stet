// Passes the mouse or a finger to the hand, and does what the hand intends. A pinch, the wheel, or
// a drag that holds nothing moves the camera.
import shading { Vec2, vec2 }
import extra/gestures
import widgets/toasts
import ../game
import ../hand { Hand, Intent, Tool }
import ./hints
import ./ticket

const main_button = 0

pub var hand = Hand {}
var pointers = gestures.Pointers()

pub fn take_up(tool: Tool) { @hand = Hand { tool, at: @hand.at } }

pub fn let_go() { @hand = Hand { tool: @hand.tool } }

pub fn press(event: PointerEvent) {
  if event.button != main_button { return }
  @pointers.press(event)
  if @pointers.count() == 1 { @hand.grab(place_under(event), game.network) } else { let_go() }
}

pub fn move(event: PointerEvent) {
  if @pointers.move(event) is some(motion) and @hand.held is none {
    let_go()
    game.move_camera(motion)
  } else {
    @hand.at = place_under(event)
  }
}

pub fn lift(event: PointerEvent) {
  is_tap = @pointers.lift(event)
  if is_tap or @hand.held is not none {
    if @hand.intent(game.network) is some(intent) { carry_out(intent) }
  }

  let_go()
}

pub fn cancel(event: PointerEvent) {
  @pointers.cancel(event)
  let_go()
}

pub fn turn_wheel(event: PointerEvent) {
  event.prevent_default()
  game.move_camera(gestures.wheel(event, always_zooms: true))
}

fn place_under(event: PointerEvent) -> Vec2 {
  game.camera.place_under(vec2(F32(event.x), F32(event.y)))
}

fn carry_out(intent: Intent) {
  match intent {
    :follow(at) => ticket.follow_egg_at(at)
    :feed(breed) => game.feed(breed)
    :change(change) => game.apply(change) catch refusal {
      toasts.show(hints.reason(refusal), kind: :warning, duration: 3s)
    }
  }
}

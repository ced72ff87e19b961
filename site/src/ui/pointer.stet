// Passes the mouse or a finger to the hand, and does what the hand intends.
import shading { Vec2, vec2 }
import widgets/toasts
import ../game
import ../hand { Hand, Intent, Tool }
import ./hints

const main_button = 0

pub var hand = Hand {}

pub fn take_up(tool: Tool) { @hand = Hand { tool, at: @hand.at } }

pub fn press(event: PointerEvent) {
  if event.button == main_button { @hand.grab(place_under(event), game.world.relay.network) }
}

pub fn move(event: PointerEvent) { @hand.at = place_under(event) }

pub fn lift(event: PointerEvent) {
  if event.button != main_button { return }
  if @hand.intent(game.world.relay.network) is some(intent) { carry_out(intent) }
  @hand.held = none
  if event.touch { @hand.at = none }
}

pub fn let_go() { @hand = Hand { tool: @hand.tool } }

fn place_under(event: PointerEvent) -> Vec2 {
  game.camera.place_under(vec2(F32(event.x), F32(event.y)))
}

fn carry_out(intent: Intent) {
  match intent {
    :feed(breed) => game.feed(breed)
    :change(change) => game.apply(change) catch refusal {
      toasts.show(hints.reason(refusal), kind: :warning, duration: 3s)
    }
  }
}

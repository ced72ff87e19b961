// Passes the mouse or a finger to the hand. A pinch, the wheel, or a drag that holds nothing moves
// the camera.
import browser
import shading { Vec2, vec2 }
import extra/gestures
import ../game
import ./tools

const main_button = 0

var pointers = gestures.Pointers()
var press_time = 0.0

pub fn press(event: PointerEvent) {
  if event.button != main_button { return }
  @pointers.press(event)
  @press_time = event.time_stamp
  if @pointers.count() == 1 { tools.grab(place_under(event)) } else { tools.withdraw() }
}

pub fn move(event: PointerEvent) {
  if @pointers.move(event) is some(motion) and tools.hand.held is none {
    tools.withdraw()
    game.move_camera(motion)
  } else {
    tools.show_at(place_under(event))
  }
}

pub fn lift(event: PointerEvent) {
  is_tap = @pointers.lift(event)
  if is_tap or tools.hand.held is not none { tools.carry_out(@press_time) }
  tools.withdraw()
}

pub fn cancel(event: PointerEvent) {
  @pointers.cancel(event)
  tools.withdraw()
}

pub fn turn_wheel(event: PointerEvent) {
  event.prevent_default()
  game.move_camera(gestures.wheel(event, always_zooms: true))
}

fn place_under(event: PointerEvent) -> Vec2 {
  game.camera.place_under(vec2(F32(event.x), F32(event.y)))
}

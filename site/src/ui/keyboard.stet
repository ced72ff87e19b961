// Passes the keys to the hand, while the canyon has the focus. The camera follows it.
import browser
import shading { Vec2, vec2 }
import ../game
import ../picking
import ../rules/canyon
import ../scene/stage { place_of }
import ./tools

// A nudge is short enough that it can't jump over an arc.
const nudge: F32 = 10
const zoom_step: F32 = 1.5
const far_corner = vec2(F32(canyon.width), F32(canyon.height))

// Each of these keys leaves the hand in sight. Enter and Space do no more, unless it was already.
pub fn press(event: KeyEvent) {
  if event.ctrl or event.alt or event.meta { return }
  var at = tools.hand.place(), zoom: F32 = 1
  is_in_sight = tools.hand.at == game.camera.nearest_shown(at)
  match event.key {
    "ArrowLeft" => at = steered(at, vec2(-1, 0), event.shift)
    "ArrowRight" => at = steered(at, vec2(1, 0), event.shift)
    "ArrowUp" => at = steered(at, vec2(0, -1), event.shift)
    "ArrowDown" => at = steered(at, vec2(0, 1), event.shift)
    "Enter" | " " => if is_in_sight and not event.repeat { grab_or_let_go(at, event.time_stamp) }
    "Escape" => tools.drop()
    "+" | "=" => zoom = zoom_step
    "-" => zoom = 1 / zoom_step
    else => return
  }

  event.prevent_default()
  game.look_at(at, zoom)
  tools.show_at(game.camera.nearest_shown(at))
}

fn steered(at: Vec2, way: Vec2, is_nudge: Bool) -> Vec2 {
  if is_nudge { return (at + way * nudge).max(Vec2.zero()).min(far_corner) }
  picking.stop_toward(at, way).map(place_of) else at
}

// With nothing there to hold, one press is a whole tap.
fn grab_or_let_go(at: Vec2, time: F64) {
  if tools.hand.held is none {
    tools.grab(at)
    if tools.hand.held is not none { return }
  }

  tools.carry_out(time)
  tools.drop()
}

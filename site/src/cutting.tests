// Cut should take away only what the player pointed at.
import random
import shading { Vec2, vec2 }
import test_tabs { BrowserTab, css, wait }
import ./hand { Hand }
import ./helpers/acting { point_to, tap, toolbars_undo }
import ./helpers/looking { color, color_by, draw, framing, shows_trampoline }
import ./helpers/reading { hint }
import ./helpers/visiting { braid, open_canyon, saved_canyon }
import ./rules/blueprint { Blueprint, Link }
import ./rules/canyon { Peg, flight_time, nest, peg }
import ./scene/curve { Curve }
import ./scene/stage { place_of }
import ./world { World }

with test_tabs

// Bluebell's arc passes over this peg.
const crossed = peg(0, 1)
const bluebells = Link { from: nest(:blue), to: peg(4, 3) }

const leaving_hint = "That trampoline is leaving, once its last egg has bounced."

fn double_click(tab: BrowserTab, at: Vec2) {
  tap(tab, at)
  wait(200ms)
  tap(tab, at)
}

fn is_braid_without(saved: Blueprint, removed: [Peg]) -> Bool {
  Set.of(saved.trampolines) == Set.of(braid.trampolines.filter(it => not removed.has(it)))
    and saved.links == braid.links.filter(it => not removed.any(at => at == it.from or at == it.to))
}

test "a removed trampoline turns faint, and goes only once its eggs have bounced" {
  set_time_limit(12m)
  tab = open_canyon(has_gpu: true)
  removed = peg(3, 12)
  tab.click("Cut")
  tap(tab, place_of(removed))
  wait(4s)
  draw(tab)
  expect not shows_trampoline(tab, removed) and color_by(tab, removed, 23, 0).g > 120

  wait(7s)
  draw(tab)
  expect color_by(tab, removed, 23, 0).g < 80
}

test "a double click cuts just the trampoline, and while that's leaving, a tap cuts nothing" {
  set_time_limit(12m)
  tab = open_canyon(saved: braid, has_gpu: true, is_paused: true)
  tab.click("Cut")
  double_click(tab, place_of(crossed))
  expect braid.links.size == 41 and saved_canyon(tab).links.size == 39
  expect saved_canyon(tab).links.has(bluebells)

  wait(2s)
  beats = flight_time(bluebells.from, bluebells.to) else panic("it's in Braid")
  on_arc = [2, 3, 4].map(beat => Curve(bluebells.from, bluebells.to, beats).at(F32(beat) + 0.9))
  draw(tab)
  unmarked = on_arc.map(at => color(tab, at))
  point_to(tab, place_of(crossed))
  draw(tab)
  expect hint(tab) == leaving_hint and on_arc.map(at => color(tab, at)) == unmarked
  tap(tab, place_of(crossed))
  expect is_braid_without(saved_canyon(tab), [crossed])

  tab.click(toolbars_undo)
  expect is_braid_without(saved_canyon(tab), []) and tab.is_disabled(toolbars_undo)
}

test "a finger that taps a leaving trampoline is told so, after it has lifted" {
  set_time_limit(12m)
  tab = open_canyon(saved: braid, has_gpu: true, is_paused: true)
  tab.click("Cut")
  for removed in [crossed, peg(3, 6), crossed] {
    (x, y) = framing(tab).pixel_of(place_of(removed))
    tab.finger_down(css("canvas"), x, y)
    tab.finger_up()
    wait(1s)
  }

  expect hint(tab) == leaving_hint and is_braid_without(saved_canyon(tab), [crossed, peg(3, 6)])
}

test "a tap on either tip of a bed, or the bottom of a cog, cuts that trampoline of Braid's" {
  set_time_limit(12m)
  tab = open_canyon(saved: braid, has_gpu: true, is_paused: true)
  tab.click("Cut")
  pegs = Set.of(braid.trampolines)
  expect pegs.size == 27
  for removed in pegs {
    for edge in [vec2(-25.5, 0), vec2(25.5, 0), vec2(0, 35)] {
      tap(tab, place_of(removed) + edge)
      expect (removed, is_braid_without(saved_canyon(tab), [removed])) == (removed, true)
      tab.press("ctrl+z")
      wait(600ms)
    }
  }
}

test "a double click spares the arc behind an unbooked trampoline, and a later tap cuts it" {
  set_time_limit(12m)
  one_arc = Blueprint { trampolines: [crossed, peg(4, 3)], links: [bluebells] }
  tab = open_canyon(saved: one_arc, has_gpu: true, is_paused: true)
  tab.click("Cut")
  double_click(tab, place_of(crossed))
  expect saved_canyon(tab) == Blueprint { trampolines: [peg(4, 3)], links: [bluebells] }
  wait(1s)
  tap(tab, place_of(crossed))
  expect saved_canyon(tab) == Blueprint { trampolines: [peg(4, 3)] }
}

data Cut { x: Int, y: Int, time: Duration }

// The taps crowd about a spot where many arcs cross, so there's always more to cut. The model
// counts in the window's pixels, as the rule does.
test "a tap or a press cuts what's under it, unless a cut was that near in the last half second" {
  set_time_limit(12m)
  (width, height) = each((360, 640), (1280, 720))
  var fan = Blueprint { trampolines: List.filled_by(26, it => it) }
  for from in 0..26 {
    for to in 0..26 { fan.links.push(Link { from, to }) }
  }

  tab = open_canyon(saved: fan, window: (width, height), has_gpu: true, is_paused: true)
  tab.click("Cut")
  framed = framing(tab)
  (middle_x, middle_y) = framed.pixel_of(vec2(800, 300))
  var world = World(fan), dice = random.new(1), cuts = List<Cut>(), time = 0ms, spared = 0
  for _ in 0..40 {
    x = middle_x.to_int_clamped(0, width) + [0, 0, 9, 12, 30][dice.below(5)]
    y = middle_y.to_int_clamped(0, height) - [0, 0, 6][dice.below(3)]
    tab.point_at(css("canvas"), F64(x), F64(y))
    if dice.below(3) == 0 {
      tab.press_in(css("canvas"), "enter")
    } else {
      tab.pointer_down()
      tab.pointer_up()
    }

    hand = Hand { tool: :cut, at: framed.camera.place_under(vec2(F32(x), F32(y))) }
    if cuts.any(it => time - it.time < 500ms and (it.x - x).pow(2) + (it.y - y).pow(2) <= 100) {
      spared += 1
    } else if hand.intent(world.relay.network, world.relay.leaving) is some(:change(change)) {
      world.apply(change)
      cuts.push(Cut { x, y, time })
    }

    expect saved_canyon(tab).links.size == world.relay.network.arcs.size
    pause = [70ms, 70ms, 190ms, 480ms, 520ms][dice.below(5)]
    wait(pause)
    time += pause
  }

  expect cuts.size > 10 and spared > 5
}

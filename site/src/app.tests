import math { tau }
import shading { direction, vec2 }
import test_tabs { BrowserTab, TabStorageArea, TestColor, css, wait }
import ./helpers/acting { choose_layout, drag, keep, point_to, tap, toasts_undo }
import ./helpers/looking {
  brightness, color, color_by, draw, framing, is_color_of, shows_thread, shows_trampoline,
}
import ./helpers/reading { count, hint }
import ./helpers/visiting { open_canyon }
import ./rules/breed { Breed }
import ./rules/canyon { Stop, basket, nest, peg }
import ./scene/baskets { balloons }
import ./scene/curve { Curve }
import ./scene/eggs { Egg }
import ./scene/stage { place_of }
import ./world { World }

with test_tabs

const first_hint = "Drag from a hen to a peg, and on from peg to peg to her basket."
const stranded_hint = "Poppy has no route. Drag from her nest, peg by peg, to the red basket."

// ## Watching

test "there's a blue sky with a sun, a red cliff on each side, and a river between them" {
  set_time_limit(12m)
  tab = open_canyon(has_gpu: true)
  draw(tab)
  sky = color(tab, vec2(900, 90))
  expect sky.b > sky.r + 40

  // Eggs pass in front of the sun.
  expect [300, 312, 324, 336].any(y => brightness(color(tab, vec2(1258, F32(y)))) > 700)
  for x in [80, 1520] {
    cliff = color(tab, vec2(F32(x), 620))
    expect cliff.r > cliff.b + 50
  }

  expect color(tab, vec2(800, 840)).b > color(tab, vec2(1010, 840)).b + 20
}

test "eggs fly along the arcs, and an arc without any is a thread" {
  set_time_limit(12m)
  tab = open_canyon(has_gpu: true)
  draw(tab)
  busy = Curve(nest(:red), peg(0, 1), 14)
  expect List
    .filled_by(5, k => busy.at(5 + F32(k) / 5))
    .any(at => is_color_of(:red, color(tab, at)))
  expect shows_thread(tab, Curve(peg(5, 1), peg(5, 6), 16).at(0.9))
  expect not shows_thread(tab, vec2(480, 800))
}

test "trampolines stand on their pegs, show their bookings, and glow when overbooked" {
  set_time_limit(12m)
  tab = open_canyon(has_gpu: true)
  wait(2s)
  draw(tab)
  (unused, bare, overbooked) = (peg(5, 1), peg(5, 11), peg(5, 3))
  expect shows_trampoline(tab, unused) and not shows_trampoline(tab, bare)
  expect color_by(tab, bare, 0, 21).r > color_by(tab, bare, 0, 35).r + 60
  expect brightness(color_by(tab, bare, 20, 20)) < brightness(color_by(tab, bare, 20, 26)) - 10

  expect is_color_of(:violet, color_by(tab, overbooked, 0, 29))
  expect brightness(color_by(tab, unused, 0, 29)) < 250
  expect color_by(tab, overbooked, 24, 16).r > 170 and color_by(tab, unused, 24, 16).r < 110
}

// No egg uses this trampoline, so its pins stay dark.
test "a kept slot has its hen's color on the cog's rim, and turns a notch on each beat" {
  set_time_limit(12m)
  (tab, unused) = (open_canyon(window: (1260, 560), has_gpu: true), peg(5, 11))
  tab.click("Step one beat")
  tap(tab, place_of(unused))
  tab.click("Cog")
  tap(tab, place_of(unused))

  // This beat's slot is at the top, and the next ones follow it clockwise.
  beat = count(tab, "Beat")
  keep(tab, (beat + 4) % 8 + 1, "Clover")
  keep(tab, (beat + 3) % 8 + 1, "Bluebell")
  for turns in 0..2 {
    draw(tab)
    rim = List.filled_by(8, wait => on_cog(tab, unused, wait, 12.8))
    expect is_color_of(:green, rim[4 - turns]) and is_color_of(:blue, rim[3 - turns])
    expect brightness(rim[5 - turns]) < 330
    expect brightness(on_cog(tab, unused, 4 - turns, 7.8)) < 250
    tab.click("Step one beat")
  }
}

fn on_cog(tab: BrowserTab, stop: Stop, wait: Int, radius: F32) -> TestColor {
  color(tab, place_of(stop) + vec2(0, 21) + direction((F32(wait) - 2) * tau / 8) * radius)
}

test "each hen has a basket and a balloon of her color, and her waiting eggs pile up" {
  set_time_limit(12m)
  tab = open_canyon(has_gpu: true)
  draw(tab)
  for breed in Breed.all {
    expect is_color_of(breed, color_by(tab, nest(breed), -88, -2))
    expect is_color_of(breed, color_by(tab, basket(breed), 20, -6))
    expect is_color_of(breed, color_by(tab, basket(breed), 84, -2))
  }

  expect is_color_of(:green, color_by(tab, nest(:green), -60, 18))
  expect not is_color_of(:red, color_by(tab, nest(:red), -42, -11))
}

test "a tapped hen is fed, and lays faster" {
  set_time_limit(12m)
  tab = open_canyon(has_gpu: true)
  hen = place_of(nest(:red)) - vec2(100, 0)
  point_to(tab, hen)
  expect hint(tab) == "Feed Poppy, and she'll lay faster."
  tap(tab, hen)
  wait(3s)
  draw(tab)
  expect is_color_of(:red, color_by(tab, nest(:red), -42, 4))
}

fn world_on_beat(beat: Int) -> World {
  var world = World()
  while world.beat() < beat { world.finish_beat() }
  world
}

test "the scoreboard counts the eggs, and each egg is drawn where its booking puts it" {
  set_time_limit(12m)
  tab = open_canyon(has_gpu: true)
  wait(3s)
  tab.click("Step one beat")
  draw(tab)
  beat = count(tab, "Beat")
  relay = world_on_beat(beat).relay
  flights = relay.timetable.flights
  arrivals = count(tab, "Delivered") - world_on_beat(beat - 16).score().delivered
  expect tab.texts(css(".scoreboard dd"))[3] == (F64(arrivals) / 16.0).to_fixed(1)
  expect count(tab, "In the air") == flights.size
  expect count(tab, "Waiting") == Breed.all.sum(breed => relay.tally(breed).waiting) > 0
  expect count(tab, "Delivered") == Breed.all.sum(breed => relay.tally(breed).delivered) > 0

  // An egg that's close to another, or to a basket, may be hidden.
  places = flights.map(flight => Egg(flight, beat, 0).at)
  var seen = Set<Breed>()
  for i, at in places {
    if at.x > 1250 or places.count(other => (other - at).length() < 30) > 1 { continue }
    expect is_color_of(flights[i].breed, color(tab, at))
    seen.add(flights[i].breed)
  }

  expect seen.size == 5
}

test "a minute on, it's night, and full balloons are drifting away" {
  set_time_limit(12m)
  tab = open_canyon(has_gpu: true)
  tab.type("Beats a second", "16")
  wait(24s)
  tab.click("Step one beat")
  draw(tab)
  expect brightness(color(tab, vec2(60, 30))) < 200
  aloft =
    balloons(world_on_beat(count(tab, "Beat"))).filter(it => it.at.y < 300 and it.opacity > 0.8)
  expect not aloft.is_empty()
  for balloon in aloft {
    expect brightness(color(tab, balloon.at - vec2(0, 45 * balloon.size))) > 330
  }
}

test "the beat follows the tempo, and can be paused and stepped" {
  set_time_limit(12m)
  tab = open_canyon(has_gpu: true)
  tab.click("Step one beat")
  start = count(tab, "Beat")
  wait(1s)
  tab.press(".")
  expect count(tab, "Beat") == start + 1

  tab.type("Beats a second", "12")
  tab.click("Pause")
  wait(2s)
  expect 23 <= count(tab, "Beat") - start <= 27
}

test "the loom holds a thousand eggs once the hens are fed, and an empty canyon lets them land" {
  set_time_limit(12m)
  tab = open_canyon(has_gpu: true)
  tab.type("Beats a second", "16")
  choose_layout(tab, "Loom")
  tab.click("Feed every hen")
  wait(5500ms)
  expect count(tab, "In the air") > 1000

  choose_layout(tab, "Empty canyon")
  launched = count(tab, "In the air") + count(tab, "Delivered")
  wait(6s)
  expect count(tab, "In the air") == 0 and count(tab, "Delivered") == launched
  draw(tab)
  expect not shows_trampoline(tab, peg(5, 4))
}

test "the relay goes on from where it was when the GPU comes back" {
  set_time_limit(12m)
  tab = open_canyon(has_gpu: true)
  wait(5s)
  before = count(tab, "Beat")
  tab.lose_gpu(missing_for: 1s)
  wait(3s)
  expect count(tab, "Beat") > before
}

test "a browser that has no GPU is told so" {
  expect open_canyon().is_visible("This page needs a browser with WebGPU.")
}

test "the help gives the rules and the keys" {
  tab = open_canyon()
  tab.press("?")
  expect tab.is_visible("Nothing can wait in midair")
    and tab.has_text(css("dialog"), "Step one beat")
  expect tab.has_text(css("dialog"), "farther from a shared trampoline can shut the others out.")
  expect tab.has_text(css("dialog"), "Its cog has eight slots")
  tab.click("Back to the canyon")
  expect not tab.is_visible("Nothing can wait in midair")
}

// ## Building

test "a route that's dragged across an empty canyon carries its hen's eggs" {
  set_time_limit(12m)
  tab = open_canyon(has_gpu: true)
  tab.type("Beats a second", "16")
  choose_layout(tab, "Empty canyon")
  wait(6s)
  expect count(tab, "In the air") == 0 and count(tab, "Waiting") == 75
  expect hint(tab) == stranded_hint

  route: List<Stop> = [nest(:red), peg(0, 2), peg(2, 6), peg(2, 10), basket(:red)]
  for i in 1..route.size {
    expect count(tab, "In the air") == 0
    drag(tab, place_of(route[i - 1]), place_of(route[i]))
  }

  wait(1s)
  expect count(tab, "In the air") >= 14
}

test "a drag shows its arc and its flight time, and says when it's too long" {
  set_time_limit(12m)
  tab = open_canyon(has_gpu: true)
  expect hint(tab) == first_hint
  point_to(tab, place_of(peg(0, 4)))
  tab.pointer_down()
  point_to(tab, place_of(peg(0, 9)))
  expect hint(tab) == "This arc takes 19 beats."
  draw(tab)
  expect color(tab, vec2(821, 130)).r > 180

  point_to(tab, place_of(peg(0, 11)))
  expect hint(tab) == "That's too far for one bounce."
  tab.pointer_up()
  expect tab.has_text(css(".toast"), "That's too far for one bounce.")
}

test "a removed trampoline turns faint, and goes only once its eggs have bounced" {
  set_time_limit(12m)
  tab = open_canyon(has_gpu: true)
  removed = peg(3, 12)
  tab.click("Cut")
  tap(tab, place_of(removed))
  wait(4s)
  draw(tab)
  expect not shows_trampoline(tab, removed) and color_by(tab, removed, 23, 0).g > 120

  wait(7s)
  draw(tab)
  expect color_by(tab, removed, 23, 0).g < 80
}

test "a trampoline is placed by a tap, and moved by a drag" {
  set_time_limit(12m)
  tab = open_canyon(has_gpu: true)
  tap(tab, place_of(peg(2, 0)))
  tab.press("m")
  drag(tab, place_of(peg(2, 0)), place_of(peg(2, 12)))
  draw(tab)
  expect shows_trampoline(tab, peg(2, 12)) and not shows_trampoline(tab, peg(2, 0))
}

test "no way of building changes the beat or the count of eggs" {
  set_time_limit(12m)
  tab = open_canyon(has_gpu: true)
  tab.click("Step one beat")
  score = tab.texts(css(".scoreboard dd"))
  expect count(tab, "In the air") > 250

  tap(tab, place_of(peg(2, 0)))
  drag(tab, place_of(peg(2, 0)), place_of(peg(2, 3)))
  tab.press("m")
  drag(tab, place_of(peg(1, 10)), place_of(peg(2, 10)))
  tab.press("c")
  for removed in [peg(3, 9), peg(2, 10)] { tap(tab, place_of(removed)) }
  tab.press("b")
  expect hint(tab) == stranded_hint and tab.texts(css(".scoreboard dd")) == score

  choose_layout(tab, "Loom")
  tab.click("Replace it")
  expect hint(tab) == first_hint and tab.texts(css(".scoreboard dd")) == score
  tab.click(toasts_undo)
  expect hint(tab) == stranded_hint and tab.texts(css(".scoreboard dd")) == score
}

test "a finger links trampolines, and two fingers zoom without building anything" {
  set_time_limit(12m)
  tab = open_canyon(window: (840, 450), has_gpu: true)
  canvas = css("canvas")
  (_, y) = framing(tab).pixel_of(vec2(800, 750))
  tab.finger_down(canvas, 242.0, y - 3.0)
  tab.finger_move(canvas, 304.0, y + 2.0)
  tab.finger_up()

  // These start on bare pegs, and zoom to twice the size about the canyon's (800, 750).
  tab.finger_down(canvas, 374.0, y, finger: 1)
  tab.finger_down(canvas, 466.0, y, finger: 2)
  tab.finger_move(canvas, 328.0, y, finger: 1)
  tab.finger_move(canvas, 512.0, y, finger: 2)
  for finger in 1..=2 { tab.finger_up(finger: finger) }
  draw(tab)
  for (column, is_there) in [(2, true), (4, false), (7, false)] {
    rim = (place_of(peg(5, column)) + vec2(23, 0)) * 2 - vec2(800, 750)
    expect (color(tab, rim).g > 200) == is_there
  }
}

test "the keys zoom in on the hand, which is drawn as a ring" {
  set_time_limit(12m)
  tab = open_canyon(has_gpu: true)
  tab.press("tab")
  expect tab.is_focused(css("canvas"))
  for key in ["down", "right", "right", "+", "+", "+", "-", "right"] { tab.press(key) }
  draw(tab)

  // The ring's radius is 9, and it's in the middle of a picture that's 2.25 times the size.
  for side in [vec2(20, 0), vec2(-20, 0), vec2(0, 20), vec2(0, -20)] {
    expect brightness(color(tab, vec2(800, 450) + side)) > 700
  }
}

// ## Following and listening

test "a tapped egg shows its ticket and the rest of its route" {
  set_time_limit(12m)
  tab = open_canyon(has_gpu: true)
  tab.click("Step one beat")
  beat = count(tab, "Beat")
  tab.click("Follow")
  tap(tab, Curve(peg(5, 3), peg(5, 8), 16).at(2))
  expect tab.texts(css(".ticket h2")) == ["Damson's egg"]
  expect tab.texts(css(".ticket span"))
    == ["Nest", "Cable 6, peg 4", "Cable 6, peg 9", "Cable 4, peg 13", "Basket"]
  expect tab.texts(css(".ticket b"))[1..3] == ["beat {beat - 2}", "beat {beat + 14}"]
  expect tab.count(css(".punched")) == 2
  draw(tab)
  expect color_by(tab, peg(5, 8), 0, 44).b > 190 and color_by(tab, peg(5, 3), 0, 44).b < 120

  tab.click("Build")
  expect tab.count(css(".ticket")) == 0
}

test "with the music box on, a ripple spreads from a trampoline that rings" {
  set_time_limit(12m)
  tab = open_canyon(has_gpu: true)
  tab.click("Music box")
  while count(tab, "Beat") < 88 { tab.click("Step one beat") }
  draw(tab)
  expect color_by(tab, peg(5, 8), -20, 20).g > 180 and color_by(tab, peg(5, 3), -20, 20).g < 150
}

// ## Saving

test "a layout can be undone, and is kept for the next visit" {
  tab = open_canyon()
  choose_layout(tab, "Empty canyon")
  expect hint(tab) == stranded_hint
  tab.click(toasts_undo)
  tab.reload()
  expect hint(tab) == first_hint

  choose_layout(tab, "Empty canyon")
  tab.reload()
  expect hint(tab) == stranded_hint and count(tab, "In the air") == 0
}

test "a change by hand is kept for the next visit" {
  set_time_limit(12m)
  tab = open_canyon(has_gpu: true)
  tab.click("Cut")
  tap(tab, place_of(peg(3, 9)))
  tap(tab, place_of(peg(1, 10)))
  tab.reload()
  expect hint(tab) == stranded_hint
}

test "a saved canyon that can't be read gives way to the first layout" {
  tab = open_canyon()
  tab.store(
    each(TabStorageArea.unsent, TabStorageArea.local),
    "canyon",
    `{"trampolines": [999], "links": []}`,
  )
  tab.reload()
  expect hint(tab) == first_hint
}

// Reads pixels for each kind of thing that's drawn.
import math { tau }
import shading { direction, vec2 }
import test_tabs { BrowserTab, TestColor, css, wait }
import ./helpers/acting { keep, tap }
import ./helpers/looking {
  brightness, color, color_by, draw, is_color_of, shows_thread, shows_trampoline,
}
import ./helpers/reading { count }
import ./helpers/visiting { open_canyon }
import ./rules/breed { Breed }
import ./rules/canyon { Stop, basket, nest, peg }
import ./scene/baskets { balloons }
import ./scene/curve { Curve }
import ./scene/eggs { Egg }
import ./scene/stage { place_of }
import ./world { World }

with test_tabs

test "there's a blue sky with a sun, a red cliff on each side, and a river between them" {
  set_time_limit(12m)
  tab = open_canyon(has_gpu: true)
  draw(tab)
  sky = color(tab, vec2(900, 90))
  expect sky.b > sky.r + 40

  // Eggs pass in front of the sun.
  expect [300, 312, 324, 336].any(y => brightness(color(tab, vec2(1258, F32(y)))) > 700)
  for x in [80, 1520] {
    cliff = color(tab, vec2(F32(x), 620))
    expect cliff.r > cliff.b + 50
  }

  expect color(tab, vec2(800, 840)).b > color(tab, vec2(1010, 840)).b + 20
}

test "eggs fly along the arcs, and an arc without any is a thread" {
  set_time_limit(12m)
  tab = open_canyon(has_gpu: true)
  draw(tab)
  busy = Curve(nest(:red), peg(0, 1), 14)
  expect List
    .filled_by(5, k => busy.at(5 + F32(k) / 5))
    .any(at => is_color_of(:red, color(tab, at)))
  expect shows_thread(tab, Curve(peg(5, 1), peg(5, 6), 16).at(0.9))
  expect not shows_thread(tab, vec2(480, 800))
}

test "trampolines stand on their pegs, show their bookings, and glow when overbooked" {
  set_time_limit(12m)
  tab = open_canyon(has_gpu: true)
  wait(2s)
  draw(tab)
  (unused, bare, overbooked) = (peg(5, 1), peg(5, 11), peg(5, 3))
  expect shows_trampoline(tab, unused) and not shows_trampoline(tab, bare)
  expect color_by(tab, bare, 0, 21).r > color_by(tab, bare, 0, 35).r + 60
  expect brightness(color_by(tab, bare, 20, 20)) < brightness(color_by(tab, bare, 20, 26)) - 10

  expect is_color_of(:violet, color_by(tab, overbooked, 0, 29))
  expect brightness(color_by(tab, unused, 0, 29)) < 250
  expect color_by(tab, overbooked, 24, 16).r > 170 and color_by(tab, unused, 24, 16).r < 110
}

// No egg uses this trampoline, so its pins stay dark.
test "a kept slot has its hen's color on the cog's rim, and turns a notch on each beat" {
  set_time_limit(12m)
  (tab, unused) = (open_canyon(window: (1260, 560), has_gpu: true), peg(5, 11))
  tab.click("Step one beat")
  tap(tab, place_of(unused))
  tab.click("Cog")
  tap(tab, place_of(unused))

  // This beat's slot is at the top, and the next ones follow it clockwise.
  beat = count(tab, "Beat")
  keep(tab, (beat + 4) % 8 + 1, "Clover")
  keep(tab, (beat + 3) % 8 + 1, "Bluebell")
  for turns in 0..2 {
    draw(tab)
    rim = List.filled_by(8, wait => on_cog(tab, unused, wait, 12.8))
    expect is_color_of(:green, rim[4 - turns]) and is_color_of(:blue, rim[3 - turns])
    expect brightness(rim[5 - turns]) < 330
    expect brightness(on_cog(tab, unused, 4 - turns, 7.8)) < 250
    tab.click("Step one beat")
  }
}

fn on_cog(tab: BrowserTab, stop: Stop, wait: Int, radius: F32) -> TestColor {
  color(tab, place_of(stop) + vec2(0, 21) + direction((F32(wait) - 2) * tau / 8) * radius)
}

test "each hen has a basket and a balloon of her color, and her waiting eggs pile up" {
  set_time_limit(12m)
  tab = open_canyon(has_gpu: true)
  draw(tab)
  for breed in Breed.all {
    expect is_color_of(breed, color_by(tab, nest(breed), -88, -2))
    expect is_color_of(breed, color_by(tab, basket(breed), 20, -6))
    expect is_color_of(breed, color_by(tab, basket(breed), 84, -2))
  }

  expect is_color_of(:green, color_by(tab, nest(:green), -60, 18))
  expect not is_color_of(:red, color_by(tab, nest(:red), -42, -11))
}

fn world_on_beat(beat: Int) -> World {
  var world = World()
  while world.beat() < beat { world.finish_beat() }
  world
}

test "the scoreboard counts the eggs, and each egg is drawn where its booking puts it" {
  set_time_limit(12m)
  tab = open_canyon(has_gpu: true)
  wait(3s)
  tab.click("Step one beat")
  draw(tab)
  beat = count(tab, "Beat")
  relay = world_on_beat(beat).relay
  flights = relay.timetable.flights
  arrivals = count(tab, "Delivered") - world_on_beat(beat - 16).score().delivered
  expect tab.texts(css(".scoreboard dd"))[3] == (F64(arrivals) / 16.0).to_fixed(1)
  expect count(tab, "In the air") == flights.size
  expect count(tab, "Waiting") == Breed.all.sum(breed => relay.tally(breed).waiting) > 0
  expect count(tab, "Delivered") == Breed.all.sum(breed => relay.tally(breed).delivered) > 0

  // An egg that's close to another, or to a basket, may be hidden.
  places = flights.map(flight => Egg(flight, beat, 0).at)
  var seen = Set<Breed>()
  for i, at in places {
    if at.x > 1250 or places.count(other => (other - at).length() < 30) > 1 { continue }
    expect is_color_of(flights[i].breed, color(tab, at))
    seen.add(flights[i].breed)
  }

  expect seen.size == 5
}

test "a minute on, it's night, and full balloons are drifting away" {
  set_time_limit(12m)
  tab = open_canyon(has_gpu: true)
  tab.type("Beats a second", "16")
  wait(24s)
  tab.click("Step one beat")
  draw(tab)
  expect brightness(color(tab, vec2(60, 30))) < 200
  aloft =
    balloons(world_on_beat(count(tab, "Beat"))).filter(it => it.at.y < 300 and it.opacity > 0.8)
  expect not aloft.is_empty()
  for balloon in aloft {
    expect brightness(color(tab, balloon.at - vec2(0, 45 * balloon.size))) > 330
  }
}

test "with the music box on, a ripple spreads from a trampoline that rings" {
  set_time_limit(12m)
  tab = open_canyon(has_gpu: true)
  tab.click("Music box")
  while count(tab, "Beat") < 88 { tab.click("Step one beat") }
  draw(tab)
  expect color_by(tab, peg(5, 8), -20, 20).g > 180 and color_by(tab, peg(5, 3), -20, 20).g < 150
}

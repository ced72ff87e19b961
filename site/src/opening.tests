// A saved canyon should open at once, and not hold up the page, however many arcs it has.
import test_tabs { wait }
import ./helpers/acting { tap }
import ./helpers/reading { count }
import ./helpers/visiting { open_canyon, saved_canyon }
import ./rules/blueprint { Blueprint, Link }
import ./rules/breed { Breed }
import ./rules/canyon { basket, flight_time, is_basket, peg, peg_count, stop_count }
import ./rules/cog { Cog }
import ./rules/layouts { Layout }
import ./rules/ways { warning }
import ./scene/stage { place_of }
import ./world { World }

with test_tabs

// It has every arc that can be flown to a peg, and only one way out.
fn densest() -> Blueprint {
  var blueprint = Blueprint { links: Breed.all.map(it => Link { from: peg(0, 9), to: basket(it) }) }
  for to in 0..peg_count {
    blueprint.trampolines.push(to)
    for from in 0..stop_count {
      if from != to and not is_basket(from) and flight_time(from, to) is not none {
        blueprint.links.push(Link { from, to })
      }
    }
  }

  blueprint
}

test "a canyon of 4,240 arcs opens whole with no head start, and runs one beat in a late frame" {
  set_time_limit(12m)
  blueprint = densest()
  expect blueprint.trampolines.size == 78 and blueprint.links.size == 4240
  tab = open_canyon(saved: blueprint, has_gpu: true, is_paused: true)
  expect count(tab, "Beat") == 0

  tab.set_frame_rate(2)
  tab.click("Pause")
  tab.type("Beats a second", "16")
  wait(1s)
  start = count(tab, "Beat")
  for frames in 1..=4 {
    wait(500ms)
    expect count(tab, "Beat") == start + frames
  }

  tab.click("Pause")
  wait(1s)
  expect count(tab, "Beat") == start + 4

  // A change saves what the page has built.
  tab.click("Cut")
  tap(tab, place_of(peg(0, 0)))
  expect Set.of(saved_canyon(tab).trampolines) == Set.of(blueprint.trampolines[1..])
  expect saved_canyon(tab).links == blueprint.links.filter(it => it.from != 0 and it.to != 0)
  tab.press("ctrl+z")
  expect Set.of(saved_canyon(tab).trampolines) == Set.of(blueprint.trampolines)
  expect saved_canyon(tab).links == blueprint.links
}

test "with its one way out kept for Poppy, that canyon carries her eggs and no others" {
  set_time_limit(2m)
  var blueprint = densest()
  blueprint.cogs[peg(0, 9)] = Cog { keepers: [:red; 8] }
  var world = World(blueprint)
  expect world.beat() == 0
  expect Breed.all.map(breed => warning(breed, world.relay.network))
    == [none, :shut_out, :shut_out, :shut_out, :shut_out]
  for beat in 1..=80 {
    world.run(3)
    expect world.beat() == beat and world.relay.timetable.flights.all(it => it.breed == :red)
  }

  expect world.score().delivered == world.relay.tally(:red).delivered > 15
}

// The checksum covers the place and the beat of every landing.
test "each layout opens at beat 80, with the eggs of its whole head start" {
  (layout, flying, checksum) = each(
    (Layout.braid, 424, 9350032),
    (Layout.loom, 592, 15138460),
    (Layout.juggler, 400, 20290280),
    (Layout.bottleneck, 66, 1307106),
    (Layout.carousel, 346, 42697100),
    (Layout.empty, 0, 0),
  )
  tab = open_canyon(saved: layout.blueprint())
  expect count(tab, "Beat") == 80 and count(tab, "In the air") == flying
  flights = World(layout.blueprint()).relay.timetable.flights
  expect flights.sum(flight => flight.chain.sum(it => it.stop * it.beat)) == checksum
}

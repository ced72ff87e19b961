// Hens share a trampoline by its cog. Cables, pegs and slots are counted from 0 here.
import ./rules/blueprint { Blueprint }
import ./rules/breed { Breed }
import ./rules/canyon { Peg, basket, nest, peg }
import ./rules/flight { Flight }
import ./rules/layouts { Layout }
import ./rules/ways { Warning, warning }
import ./world { World }

const near = peg(0, 3)
const far = peg(0, 8)

// Returns the flights that were launched on the way.
fn run_to(edit world: World, beat: Int) -> List<Flight> {
  var launched = List<Flight>()
  while world.beat() < beat {
    world.finish_beat()
    launched.append(world.relay.timetable.flights.filter(it => it.departure() == world.beat()))
  }

  launched
}

fn beats(flight: Flight) -> List<Int> { flight.chain.map(landing => landing.beat) }

fn warnings(world: World) -> List<Warning?> {
  Breed.all.map(breed => warning(breed, world.relay.network))
}

// Poppy has the only route, and just one slot of its first trampoline.
fn one_slot_for_poppy() -> World {
  var world = World(Blueprint {})
  world.apply(:link(nest(:red), near))
  world.apply(:link(near, far))
  world.apply(:link(far, basket(:red)))
  for slot in 0..8 {
    world.apply(:set(near, :keep(slot, if slot == 0 { :red } else { :yellow })))
  }

  world
}

test "a shared cog lets every hen through, and the flights that were booked before it stand" {
  var world = World(Layout.bottleneck.blueprint())
  world.apply(:move(peg(2, 2), peg(3, 1)))
  _ = run_to(edit world, 320)
  booked = world.relay.timetable.flights.filter(flight => flight.breed == :yellow)
  expect booked.size > 40 and warnings(world).all(it => it is none)

  world.apply(:set(peg(0, 6), :share))
  expect world.relay.network.cogs[peg(0, 6)].keepers
    == [:red, :red, :yellow, :yellow, :green, :green, :blue, :violet]
  delivered = world.relay.tally(:yellow).delivered
  for i, flight in booked {
    _ = run_to(edit world, flight.arrival() - 1)
    expect world.relay.timetable.flights.has(flight)
    world.finish_beat()
    expect world.relay.tally(:yellow).delivered == delivered + i + 1
  }
}

test "an egg waits for its hen's slot, though the others go unused" {
  var world = one_slot_for_poppy()
  launched = run_to(edit world, 293)
  expect beats(launched[0]) == [85, 104, 123, 143]
  expect launched.map(flight => flight.departure()) == List.filled_by(27, i => 85 + 8 * i)
  expect warnings(world) == [none, :no_route, :no_route, :no_route, :no_route]
  expect world.overbooked.keys() == [near]
}

test "two cogs that are out of step shut a hen out, though she has a loop, until one is turned" {
  var world = one_slot_for_poppy()
  _ = run_to(edit world, 293)
  world.apply(:set(far, :keep(3, :yellow)))
  expect warnings(world)[0] == :shut_out
  world.apply(:link(near, peg(0, 4)))
  world.apply(:link(peg(0, 4), near))
  expect warnings(world)[0] == :shut_out and world.score().flying == 8

  delivered = world.score().delivered
  expect run_to(edit world, 493).is_empty() and world.score().delivered == delivered + 8
  world.apply(:set(far, :turn))
  expect warnings(world)[0] is none and world.relay.network.cogs[far].keepers[4] == :yellow
  next = run_to(edit world, 501)[0]
  expect (next.departure(), next.arrival()) == (501, 559)
}

test "an egg goes a longer way, to miss a slot that's kept for another hen" {
  var world = one_slot_for_poppy()
  world.apply(:set(far, :keep(3, :yellow)))
  world.apply(:link(near, peg(0, 5)))
  world.apply(:link(peg(0, 5), far))
  expect beats(run_to(edit world, 85)[0]) == [85, 104, 115, 129, 149]
}

// The loop takes 22 beats, so each lap brings the egg to the far cog two slots sooner.
test "an egg takes as many laps as it needs to get in step, and none if no number of them would" {
  (open, laps) = each((3, some(0)), (1, some(1)), (7, some(2)), (5, some(3)), (4, none))
  var world = World(Blueprint {})
  for (from, to) in [
    (nest(:red), near), (near, peg(0, 5)), (peg(0, 5), peg(0, 7)), (peg(0, 7), peg(0, 5)),
    (peg(0, 5), far), (far, basket(:red)),
  ] {
    world.apply(:link(from, to))
  }

  for slot in 0..8 {
    if slot != 2 { world.apply(:set(near, :keep(slot, :blue))) }
    if slot != open { world.apply(:set(far, :keep(slot, :blue))) }
  }

  first = run_to(edit world, 88).first()
  expect first.map(it => it.chain.count(landing => landing.stop == peg(0, 7))) == laps
  expect (warnings(world)[0] == :shut_out) == (laps is none)
}

import ./rules/blueprint { Link }
import ./rules/canyon { basket, flight_time, nest, peg }

test "parts of a beat add up to whole ones" {
  var world = World {}
  for _ in 0..9 { world.run(0.25) }
  expect world.beat() == 2 and world.phase == 0.25
}

test "left alone, every hen gets eggs across" {
  var world = World()
  expect world.relay.timetable.flights.size > 250
  world.run(300)
  for breed in Breed.all { expect world.relay.tally(breed).delivered > 150 }
}

test "a balloon leaves for each gross of eggs" {
  var world = World()
  world.run(250)
  for breed in Breed.all {
    expect world.shipments.count(it => it.breed == breed)
      == world.relay.tally(breed).delivered / 144
      > 0
  }
}

test "with every hen fed, the loom delivers 15 eggs a beat and the bottleneck one" {
  for (layout, rate) in [(Layout.loom, 15.0), (Layout.bottleneck, 1.0)] {
    var world = World(layout.blueprint())
    for _ in 0..120 {
      for breed in Breed.all { world.feed(breed) }
      world.finish_beat()
    }

    expect world.score().rate.round() == rate
  }
}

// Every peg has a trampoline, and every long arc is there to circle on, but only one way leads out.
fn whirlpool() -> Blueprint {
  way_out = peg(2, 11)
  var blueprint = Blueprint { links: Breed.all.map(it => Link { from: way_out, to: basket(it) }) }
  for to in 0..peg_count {
    blueprint.trampolines.push(to)
    for breed in Breed.all { blueprint.links.push(Link { from: nest(breed), to }) }
    for from in 0..peg_count {
      if from != way_out and flight_time(from, to) == 20 { blueprint.links.push(Link { from, to }) }
    }
  }

  blueprint
}

test "a flight can be booked a thousand beats ahead, and ends well though the canyon is cleared" {
  set_time_limit(2m)
  var world = World(whirlpool())
  for _ in 0..80 { world.finish_beat() }
  for breed in Breed.all { world.feed(breed) }
  for _ in 0..50 { world.finish_beat() }
  expect world.relay.timetable.flights.any(flight => flight.arrival() > world.beat() + 1000)

  launched = world.score().flying + world.score().delivered
  world.build(Blueprint {})
  world.run(1100)
  expect world.score().delivered == launched > 1000 and world.relay.leaving.is_empty()
}

// The checksums were taken before cogs could be set. They cover every landing of every launch, and
// so which chain is chosen where several arrive together.
test "with every slot open, each egg flies as it always has" {
  set_time_limit(2m)
  (blueprint, expected) = each(
    (Layout.braid.blueprint(), 117326),
    (Layout.loom.blueprint(), 365260),
    (Layout.juggler.blueprint(), 518623),
    (Layout.bottleneck.blueprint(), 930923),
    (Layout.carousel.blueprint(), 282087),
    (whirlpool(), 296290),
  )
  expect checksum_of_launches(blueprint) == expected
}

fn checksum_of_launches(blueprint: Blueprint) -> Int {
  var world = World(blueprint), checksum = 0
  for beat in 0..120 {
    if beat % 25 == 0 { world.feed(Breed.all[beat / 25]) }
    world.finish_beat()
    for flight in world.relay.timetable.flights {
      if flight.departure() != world.beat() { continue }
      for it in flight.chain {
        checksum = (checksum * 31 + it.beat * 100 + it.stop) % 1_000_003
      }
    }
  }

  checksum
}

// ## Keeping up

test "a canyon gets a head start, and catches up after a late frame, only up to 100 arcs" {
  (arcs, opens_at, catches_up) = each((100, 80, 4), (101, 0, 1))
  var blueprint = whirlpool()
  blueprint.links = blueprint.links.filter(it => flight_time(it.from, it.to) is not none)[..arcs]
  var world = World(blueprint)
  expect world.relay.network.arcs.size == arcs and world.beat() == opens_at
  world.run(4.5)
  expect world.beat() == opens_at + catches_up and world.phase == 0.5
}

// Each reading is a tenth of a second after the last, as if that's how long a beat took.
type SlowMachine { micros: Int = 0 }

SlowMachine is Clock {
  fn now(self) -> Moment { Clock.now() }
  fn monotonic(self) -> MonotonicTime { Clock.monotonic() }

  fn monotonic_micros(edit self) -> Int {
    @micros += 100_000
    @micros
  }
}

test "on a slow machine, no canyon catches up, then or later" (late: u8) {
  var world = World {}
  with Clock = SlowMachine {} { world.run(F32(late) + 1.5) }
  world.run(0.25)
  expect world.beat() == 1 and world.phase == 0.75
}

// ## Glowing

const neck = peg(0, 6)

// The pegs that are hot once the looks have settled. Every other one has to be cold.
fn glowing(edit world: World) -> List<Int> {
  world.ease_looks(2)
  expect world.looks.all(look => look.heat < 0.01 or look.heat > 0.99)
  List.filled_by(peg_count, it => it).filter(it => world.looks[it].heat > 0.99)
}

test "the glow follows a change that's made while the relay is paused" {
  var world = World(Layout.bottleneck.blueprint())
  expect glowing(edit world) == [neck]
  world.apply(:remove(neck))
  expect glowing(edit world).is_empty() and world.looks[neck].size > 0.99
}

test "the glow follows a layout that's chosen while the relay is paused" {
  var world = World(Layout.bottleneck.blueprint())
  world.build(Layout.empty.blueprint())
  expect glowing(edit world).is_empty()
  world.build(Layout.bottleneck.blueprint())
  expect glowing(edit world) == [neck]
}

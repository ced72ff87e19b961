// Keeps the beat. On each one the eggs land, the hens lay, and every egg that can go is launched.
import ./rules/blueprint { Blueprint }
import ./rules/breed { Breed, breed_count }
import ./rules/canyon { Stop, peg_count }
import ./rules/changes { Change }
import ./rules/congestion
import ./rules/flight { Flight }
import ./rules/laying { Flock }
import ./rules/layouts { Layout }
import ./rules/relay { Relay }
import ./rules/routing { is_available }

const beats_per_day = 1440
const head_start = 80

// A frame starts no more beats once it has spent this long on them.
const catch_up_micros = 50_000

// The rate of deliveries is an average over this many beats.
const rate_beats = 16

// Each hen's deliveries are remembered for this many.
pub const recent_beats = 64

pub const eggs_per_balloon = 144
pub const voyage_beats = 300

// A balloon left the breed's basket on this beat.
pub data Shipment { breed: Breed, beat: Int }

// A trampoline grows, shrinks, warms and cools gradually. Both numbers go from 0.0 to 1.0.
pub data Look { size: F32 = 0, heat: F32 = 0 }

// `phase` is how much of this beat has gone, from 0.0 to 1.0.
pub type World {
  pub readonly relay: Relay = Relay(),
  pub readonly flock: Flock = Flock(),
  pub readonly phase: F32 = 0,
  pub readonly overbooked: Set<Stop> = Set(),
  pub readonly shipments: List<Shipment> = [],
  recent_arrivals: [[Int; breed_count]; recent_beats] = [[0; breed_count]; recent_beats],
  pub readonly looks: [Look; peg_count] = [Look {}; peg_count],
}
  // Only these methods can change the relay, and none may swap it for one that has lost an egg.
  claim every method { @relay.carries_on_from(old @relay) }
  claim every method except [apply, build] { identical(@relay.network, old @relay.network) }
  claim every method except [run, finish_beat, tick, land_eggs] {
    @relay.has_same_eggs_as(old @relay)
  }
  claim every method except [land_eggs] {
    if old @is_glow_current() { @is_glow_current() }
  }
  // Nothing keeps the page waiting for more than one of a dense canyon's beats.
  claim every method {
    if @is_dense() { @beat() <= old @beat() + 1 }
  }

// A beat's work grows with the arcs. The largest layout has 75.
pub fn World.is_dense(self) -> Bool { @relay.network.arcs.size > 100 }

// `overbooked` is saved so that a frame needn't work it out.
pub spec fn World.is_glow_current(self) -> Bool {
  every stop: Stop {
    @overbooked.has(stop) == congestion.is_overbooked(stop, @relay)
  }
}

// The relay has been running a little while, so that the first picture has a sky full of eggs. That
// would take too long in a dense canyon.
pub fn World.new(blueprint: Blueprint = Layout.braid.blueprint()) -> World {
  claim blueprint.describes(result.relay.network) and result.is_glow_current()
  claim result.beat() == (if result.relay.network.arcs.size <= 100 { 80 } else { 0 })

  var world = World {}
  world.build(blueprint)
  if world.is_dense() { return world }
  for _ in 0..head_start { world.tick() }
  world
}

pub fn World.beat(self) -> Int { @relay.timetable.beat }

pub fn World.days(self) -> F32 { F32((F64(@beat()) + F64(@phase)) / F64(beats_per_day)) }

pub data Score { beat: Int, waiting: Int, flying: Int, delivered: Int, rate: F64 }

pub fn World.score(self) -> Score {
  Score {
    beat: @beat(),
    waiting: Breed.all.sum(breed => @relay.tally(breed).waiting),
    flying: @relay.timetable.flights.size,
    delivered: Breed.all.sum(breed => @relay.tally(breed).delivered),
    rate: F64(Breed.all.sum(breed => @deliveries_in(rate_beats, breed))) / F64(rate_beats),
  }
}

// In this many beats, of which this one is the last.
pub fn World.deliveries_in(self, beats: Int, breed: Breed) -> Int {
  require beats <= recent_beats

  var total = 0
  for ago in 0..beats {
    total += @recent_arrivals[(@beat() - ago).floor_mod(recent_beats)][Int(breed)]
  }

  total
}

pub fn World.feed(edit self, breed: Breed) { @flock.feed(breed, @beat()) }

pub fn World.apply(edit self, change: Change) {
  spec before = old @relay.network
  claim succeeds == change.is_allowed(before)
  claim if fails { identical(self, old self) } else { change.turns(before, @relay.network) }

  change.apply(edit @relay)
  @overbooked = congestion.overbooked(@relay)
}

pub fn World.build(edit self, blueprint: Blueprint) {
  claim blueprint.describes(@relay.network)

  blueprint.build(edit @relay)
  @overbooked = congestion.overbooked(@relay)
}

pub fn World.finish_beat(edit self) {
  @phase = 0
  @tick()
}

// Where beats are slow, it falls behind, and never makes that up.
pub fn World.run(edit self, beats: F32) {
  deadline = Clock.monotonic_micros() + catch_up_micros
  @phase += beats
  while @phase >= 1 {
    @phase -= 1
    @tick()
    if @is_dense() or Clock.monotonic_micros() > deadline {
      @phase -= @phase.floor()
      return
    }
  }
}

fn World.tick(edit self) {
  spec now = old @beat() + 1
  spec kept = (old @relay).timetable.flights.filter(flight => flight.arrival() != now)
  claim terminates
  claim @beat() == now and kept.is_prefix_of(@relay.timetable.flights)
  claim @relay.has_launched_earliest(kept.size)
  claim every flight: Flight {
    if @relay.tally(flight.breed).waiting > 0 {
      not is_available(flight, @relay.network, @relay.timetable)
    }
  }

  @land_eggs()
  for breed in Breed.all {
    for _ in 0..@flock.mood(breed, @beat()).eggs_on(@beat()) { @relay.lay(breed) }
  }

  @relay.launch_all()
  @overbooked = congestion.overbooked(@relay)
}

fn World.land_eggs(edit self) {
  delivered = Breed.all.map(breed => @relay.tally(breed).delivered)
  @relay.advance()
  beat = @beat()
  for breed in Breed.all {
    (before, now) = (delivered[Int(breed)], @relay.tally(breed).delivered)
    @recent_arrivals[beat % recent_beats][Int(breed)] = now - before
    if now / eggs_per_balloon > before / eggs_per_balloon {
      @shipments.push(Shipment { breed, beat })
    }
  }

  @shipments.retain(shipment => beat - shipment.beat < voyage_beats)
}

// This goes by the clock and not by the beat, so that building still shows while the relay is
// paused.
pub fn World.ease_looks(edit self, seconds: F32) {
  for peg in 0..peg_count {
    edit look = @looks[peg]
    look.size = eased(look.size, @relay.has_trampoline(peg), seconds * 14)
    look.heat = eased(look.heat, @overbooked.has(peg), seconds * 3)
  }
}

fn eased(level: F32, is_on: Bool, rate: F32) -> F32 {
  goal: F32 = if is_on { 1 } else { 0 }
  goal + (level - goal) * (-rate).exp()
}

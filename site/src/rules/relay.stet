// The whole relay: the nests, the network, the eggs in the air and the baskets. Nothing else can
// change those, so its claims hold whatever the player and the hens do.
import ./breed { Breed, breed_count }
import ./canyon { Peg, Stop }
import ./cog { Cog }
import ./flight { Flight, Landing }
import ./network { Network }
import ./routing { earliest_flight, fits_around, fits_if_available, is_available, is_earliest }
import ./timetable { Timetable, eggs_at }

// A hen stops laying while her nest is full.
pub const nest_capacity = 15

pub data Tally { laid: Int = 0, waiting: Int = 0, delivered: Int = 0 }

// A trampoline that has been removed is `leaving`. It takes no new bookings, but is still there.
pub type Relay {
  pub readonly network: Network = Network(),
  pub readonly leaving: Set<Stop> = Set(),
  pub readonly timetable: Timetable = Timetable(),
  tallies: [Tally; breed_count] = [Tally {}; breed_count],
}
  // Every booked landing has a trampoline under it.
  claim every landing in @timetable.booked {
    @network.trampolines.has(landing.stop) or @leaving.has(landing.stop)
  }
  // A removed trampoline stays no longer than it's needed.
  claim every stop in @leaving {
    @timetable.has_booking_on(stop) and not @network.trampolines.has(stop)
  }
  // Every egg that was ever laid is in its nest, in the air or in its basket.
  claim every breed: Breed {
    tally = @tallies[Int(breed)]
    tally.laid == tally.waiting + count_of(breed, @timetable.flights) + tally.delivered
  }
  claim every tally in @tallies { 0 <= tally.waiting <= nest_capacity }
  // These cover any method that's added later, too.
  claim every method { @carries_on_from(old self) }
  // An egg leaves its nest only by being launched.
  claim every method except [launch, launch_all] {
    every breed: Breed { @tally(breed).waiting >= old @tally(breed).waiting }
  }
  claim every method except [lay] {
    every breed: Breed { @tally(breed).laid == old @tally(breed).laid }
  }
  claim every method except [advance] {
    every breed: Breed { @tally(breed).delivered == old @tally(breed).delivered }
  }
  claim every method except [launch, launch_all, advance] { identical(@timetable, old @timetable) }
  claim every method except [place, remove, link, cut, set_cog] {
    identical(@network, old @network)
  }

// Time hasn't gone back, each egg that was in the air is on the same flight unless that has ended,
// and no egg that was laid or delivered has been forgotten.
pub spec fn Relay.carries_on_from(self, earlier: Relay) -> Bool {
  @timetable.beat >= earlier.timetable.beat
    and every flight in earlier.timetable.flights {
      @timetable.flights.has(flight) or flight.arrival() <= @timetable.beat
    }
    and every breed: Breed {
      @tally(breed).laid >= earlier.tally(breed).laid
        and @tally(breed).delivered >= earlier.tally(breed).delivered
    }
}

fn count_of(breed: Breed, flights: [Flight]) -> Int {
  flights.count(flight => flight.breed == breed)
}

pub fn Relay.new() -> Relay { Relay {} }

pub fn Relay.tally(self, breed: Breed) -> Tally { @tallies[Int(breed)] }

pub fn Relay.has_trampoline(self, stop: Stop) -> Bool {
  @network.trampolines.has(stop) or @leaving.has(stop)
}

// Wherever an egg in the air comes down, on this beat or a later one, a trampoline is there.
pub proof fn no_egg_breaks(relay: Relay, egg: Size, landing: Landing) {
  require egg < relay.timetable.flights.size and landing.beat >= relay.timetable.beat
  require relay.timetable.flights[egg].bounces_at(landing)
  claim relay.has_trampoline(landing.stop)

  prove eggs_at(relay.timetable.flights, landing) >= 1
}

// ## Building
// None of these touches an egg that's in the air. It still flies an arc that has been cut.

pub spec fn Relay.has_same_eggs_as(self, other: Relay) -> Bool {
  identical(@timetable, other.timetable) and identical(@tallies, other.tallies)
}

// A trampoline that was leaving this peg stays after all.
pub fn Relay.place(edit self, peg: Peg) {
  @network.place(peg)
  @leaving.swap_remove(peg)
}

pub fn Relay.remove(edit self, peg: Peg) {
  claim not @network.trampolines.has(peg)
  claim @has_trampoline(peg) == @timetable.has_booking_on(peg)

  @network.remove(peg)
  if @timetable.has_booking_on(peg) { @leaving.add(peg) }
}

pub fn Relay.link(edit self, from: Stop, to: Stop) { @network.link(from, to) }

pub fn Relay.cut(edit self, from: Stop, to: Stop) { @network.cut(from, to) }

pub fn Relay.set_cog(edit self, peg: Peg, cog: Cog) {
  proved require @network.trampolines.has(peg)

  @network.set_cog(peg, cog)
}

// ## Eggs

pub fn Relay.lay(edit self, breed: Breed) {
  claim @tally(breed).waiting == min(old @tally(breed).waiting + 1, nest_capacity)
  claim every other: Breed { other == breed or @tally(other) == old @tally(other) }

  edit tally = @tallies[Int(breed)]
  if tally.waiting == nest_capacity { return }
  tally.laid += 1
  tally.waiting += 1
}

// Sends one egg on its way, and returns false if there's none or it has to go on waiting.
pub fn Relay.launch(edit self, breed: Breed) -> Bool {
  spec before = old @timetable
  claim @timetable.beat == before.beat
  claim every landing in before.booked { @timetable.booked.has(landing) }
  claim every other: Breed {
    gone = if result and other == breed { 1 } else { 0 }
    @tally(other).waiting == old @tally(other).waiting - gone
  }

  claim if not result { identical(self, old self) }
  claim if result {
    @timetable.flights.last() is some(booked)
      and identical(@timetable.flights, before.flights + [booked])
      and booked.breed == breed
      and is_available(booked, @network, before)
  }

  // An egg goes if it can, and no flight that it could have booked would have arrived sooner.
  claim every rival: Flight {
    if old @tally(breed).waiting > 0
        and rival.breed == breed
        and is_available(rival, @network, before) {
      result and @timetable.flights.last() is some(booked) and booked.arrival() <= rival.arrival()
    }
  }

  // launch_all needs that in terms of the flights.
  claim if result {
    is_earliest(@timetable.flights[before.flights.size], before.flights, @network, before.beat)
  }

  prove every rival: Flight {
    is_available(rival, @network, before)
      == fits_around(rival, before.flights, @network, before.beat)
  } by {
    fits_if_available(rival, @network, before)
  }

  if @tally(breed).waiting == 0 { return false }
  flight = earliest_flight(breed, @network, @timetable) else return false
  @timetable.book(flight)
  @tallies[Int(breed)].waiting -= 1
  true
}

// Each flight after the first `kept` left on this beat, and was the earliest when its turn came.
pub spec fn Relay.has_launched_earliest(self, kept: Size) -> Bool {
  flights = @timetable.flights
  every i in kept..flights.size {
    is_earliest(flights[i], flights[..i], @network, @timetable.beat)
  }
}

// None of those flights lands on a slot that's kept for another hen.
pub proof fn takes_no_kept_slot(relay: Relay, kept: Size, egg: Size, landing: Landing) {
  require relay.has_launched_earliest(kept) and kept <= egg < relay.timetable.flights.size
  require relay.timetable.flights[egg].chain.has(landing)
  claim if relay.network.cogs[landing.stop].keepers[landing.beat.floor_mod(8)] is some(keeper) {
    keeper == relay.timetable.flights[egg].breed
  }
}

// Launches every egg that can go on this beat. The hens take turns, and a different one is first on
// each beat.
pub fn Relay.launch_all(edit self) {
  spec kept = (old @timetable).flights
  claim terminates
  claim @timetable.beat == old @timetable.beat and kept.is_prefix_of(@timetable.flights)
  claim @has_launched_earliest(kept.size)

  // Each egg that has left its nest is on one of the new flights.
  claim every breed: Breed {
    launched = count_of(breed, @timetable.flights) - count_of(breed, kept)
    @tally(breed).waiting == old @tally(breed).waiting - launched
  }

  claim every flight: Flight {
    if @tally(flight.breed).waiting > 0 { not is_available(flight, @network, @timetable) }
  }

  var queue = Breed.all.sorted_by(breed => (Int(breed) - @timetable.beat).floor_mod(breed_count))
  while not queue.is_empty() {
    invariant kept.is_prefix_of(@timetable.flights) and @has_launched_earliest(kept.size)
    invariant every flight: Flight {
      if @tally(flight.breed).waiting > 0 and is_available(flight, @network, @timetable) {
        queue.has(flight.breed)
      }
    }

    decreases @tallies.sum(tally => tally.waiting) + queue.size

    breed = queue.remove(0)
    if @launch(breed) { queue.push(breed) }
  }
}

// Moves on a beat, and puts the eggs that arrive into their baskets.
pub fn Relay.advance(edit self) {
  claim @timetable.beat == old @timetable.beat + 1
  claim identical(
    @timetable.flights,
    (old @timetable).flights.filter(flight => flight.arrival() != @timetable.beat),
  )
  claim every breed: Breed {
    due = (old @timetable).flights.filter(flight => flight.arrival() == @timetable.beat)
    @tally(breed).delivered == old @tally(breed).delivered + count_of(breed, due)
  }

  arrived = @timetable.advance()
  for i in 0..breed_count { @tallies[i].delivered += count_of(Breed.all[i], arrived) }
  keep_booked(edit @leaving, @timetable)
}

fn keep_booked(edit stops: Set<Stop>, timetable: Timetable) {
  claim every stop in stops { (old stops).has(stop) and timetable.has_booking_on(stop) }
  claim every landing in timetable.booked {
    stops.has(landing.stop) == (old stops).has(landing.stop)
  }

  stops.retain(stop => timetable.has_booking_on(stop))
}

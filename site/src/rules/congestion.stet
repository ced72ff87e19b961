// No trampoline ever has two eggs for one beat, so "overbooked" means that it's wanted for more
// than it can take.
import ./breed { Breed }
import ./canyon { Stop, basket, nest }
import ./cog { slot_of }
import ./flight { Landing }
import ./relay { Relay }
import ./timetable { eggs_at }

// No hop is quicker than this, so the bookings for this many beats are final.
const settled_beats = 8

// It lies on a route of a hen whose eggs are being kept waiting, and this beat and the next seven
// are each booked, or kept for another hen.
pub spec fn is_overbooked(stop: Stop, relay: Relay) -> Bool {
  any breed in Breed.all { holds_up(breed, stop, relay) }
}

spec fn holds_up(breed: Breed, stop: Stop, relay: Relay) -> Bool {
  relay.tally(breed).waiting > 0
    and relay.network.is_on_route(breed, stop)
    and has_no_beat_for(breed, stop, relay)
}

spec fn has_no_beat_for(breed: Breed, stop: Stop, relay: Relay) -> Bool {
  every beat: Int {
    if 0 <= beat - relay.timetable.beat < 8 {
      eggs_at(relay.timetable.flights, Landing { stop, beat }) > 0
        or not relay.network.admits(breed, Landing { stop, beat })
    }
  }
}

pub fn overbooked(relay: Relay) -> Set<Stop> {
  claim every stop: Stop { result.has(stop) == is_overbooked(stop, relay) }

  // Nothing glows that the player can't move or remove, such as a trampoline that's leaving.
  claim every stop in result { relay.network.trampolines.has(stop) }

  var found = Set<Stop>()
  for at, breed in Breed.all {
    invariant every stop: Stop {
      found.has(stop) == any done in Breed.all[..at] { holds_up(done, stop, relay) }
    }

    if relay.tally(breed).waiting == 0 { continue }
    useful = relay.network.stops_leading_to(basket(breed))
    for stop in relay.network.stops_reached_from(nest(breed)) {
      if useful.has(stop) and is_closed_to(breed, stop, relay) { found.add(stop) }
    }
  }

  found
}

fn is_closed_to(breed: Breed, stop: Stop, relay: Relay) -> Bool {
  claim result == has_no_beat_for(breed, stop, relay)
  claim if result { canyon.is_peg(stop) }

  for beat in relay.timetable.beat..relay.timetable.beat + settled_beats {
    if relay.timetable.is_free(Landing { stop, beat })
        and relay.network.cogs[stop].admits(breed, slot_of(beat)) {
      return false
    }
  }

  true
}

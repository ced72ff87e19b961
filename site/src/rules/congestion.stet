// No trampoline ever has two eggs for one beat, so "overbooked" means that it's wanted for more
// than it can take.
import ./breed { Breed }
import ./canyon { Stop, basket, nest }
import ./flight { Landing }
import ./relay { Relay }
import ./timetable { Timetable, eggs_at }

// No hop is quicker than this, so the bookings for this many beats are final.
pub const settled_beats = 8

// An egg bounces on it on this beat and on each of the next seven, and it lies on a route of a hen
// whose eggs are being kept waiting.
pub spec fn is_overbooked(stop: Stop, relay: Relay) -> Bool {
  has_an_egg_each_beat(stop, relay.timetable)
    and any breed in Breed.all { is_wanted_by(breed, stop, relay) }
}

spec fn has_an_egg_each_beat(stop: Stop, timetable: Timetable) -> Bool {
  every beat: Int {
    if 0 <= beat - timetable.beat < 8 { eggs_at(timetable.flights, Landing { stop, beat }) > 0 }
  }
}

spec fn is_wanted_by(breed: Breed, stop: Stop, relay: Relay) -> Bool {
  relay.tally(breed).waiting > 0
    and relay.network.leads_to(nest(breed), stop)
    and relay.network.leads_to(stop, basket(breed))
}

pub fn overbooked(relay: Relay) -> Set<Stop> {
  claim every stop: Stop { result.has(stop) == is_overbooked(stop, relay) }

  // Nothing glows that the player can't move or remove, such as a trampoline that's leaving.
  claim every stop in result { relay.network.trampolines.has(stop) }

  var found = Set<Stop>()
  for breed in Breed.all {
    if relay.tally(breed).waiting == 0 { continue }
    useful = relay.network.stops_leading_to(basket(breed))
    for stop in relay.network.stops_reached_from(nest(breed)) {
      if useful.has(stop) and is_booked_solid(stop, relay.timetable) { found.add(stop) }
    }
  }

  found
}

fn is_booked_solid(stop: Stop, timetable: Timetable) -> Bool {
  claim result == has_an_egg_each_beat(stop, timetable)
  claim if result { canyon.is_peg(stop) }

  for beat in timetable.beat..timetable.beat + settled_beats {
    if timetable.is_free(Landing { stop, beat }) { return false }
  }

  true
}

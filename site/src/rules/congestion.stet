// No trampoline ever has two eggs for one beat, so "overbooked" means that it's wanted for more
// than it can take.
import ./breed { Breed }
import ./canyon { Stop, basket, nest }
import ./flight { Landing }
import ./relay { Relay }
import ./timetable { Timetable }

// No hop is quicker than this, so the bookings for this many beats are final.
pub const settled_beats = 8

// These are booked solid, and lie on a route of a hen whose eggs are being kept waiting.
pub fn overbooked(relay: Relay) -> Set<Stop> {
  var found = Set<Stop>()
  for breed in Breed.all {
    if relay.tally(breed).waiting == 0 { continue }
    useful = relay.network.stops_leading_to(basket(breed))
    for stop in relay.network.stops_reached_from(nest(breed)) {
      if useful.has(stop) and is_booked_solid(stop, relay.timetable) { found.add(stop) }
    }
  }

  found
}

fn is_booked_solid(stop: Stop, timetable: Timetable) -> Bool {
  for beat in timetable.beat..timetable.beat + settled_beats {
    if timetable.is_free(Landing { stop, beat }) { return false }
  }

  true
}

part of routing

// The proof shows that a search marks every landing of every available flight. So the first row to
// mark the basket is the earliest arrival, and a search that runs dry has missed nothing.

spec fn can_land(
  stop: Stop,
  n: Size,
  rows: [Row],
  arcs: [Arc],
  ways: Ways,
  timetable: Timetable,
) -> Bool {
  any arc in arcs { arc.to == stop and can_fly(arc, n, rows) }
    and ways.has(stop, slot_of(timetable.beat + n))
    and not any taken in timetable.booked {
      taken.stop == stop and taken.beat == timetable.beat + n
    }
}

spec fn is_search(
  rows: [Row],
  breed: Breed,
  arcs: [Arc],
  ways: Ways,
  timetable: Timetable,
) -> Bool {
  rows.size >= 1
    and every stop: Stop { rows[0][stop] == (stop == nest(breed)) }
    and every n in 1..rows.size {
      every stop: Stop {
        rows[n][stop] == can_land(stop, n, rows, arcs, ways, timetable)
      }
    }
}

spec fn is_blank_after(rows: [Row], last_marked: Int) -> Bool {
  every n in 0..rows.size {
    every stop: Stop {
      if rows[n][stop] { n <= last_marked }
    }
  }
}

spec fn joins(arc: Arc, from: Landing, to: Landing) -> Bool {
  arc.from == from.stop and arc.to == to.stop and to.beat == from.beat + arc.beats
}

spec fn follows(chain: [Landing], arcs: [Arc]) -> Bool {
  every i in 1..chain.size {
    any arc in arcs { joins(arc, chain[i - 1], chain[i]) }
  }
}

// Each of a flight's landings has a way home, so the search leaves out none of its arcs.
proof fn uses_no_dead_end(flight: Flight, network: Network, ways: Ways, arcs: [Arc]) {
  require network.allows(flight) and ways.are_those_of(flight.breed, network)
  require every arc in network.arcs { arcs.has(arc) or not ways.has_any(arc.to) }
  claim every landing in flight.chain { ways.has(landing.stop, slot_of(landing.beat)) }
  claim follows(flight.chain, arcs)

  has_every_landing(ways, flight, network, 0)
}

// Working on from the nest, each landing that the search has got as far as is marked. No hop is
// long enough to jump the blank rows at the end of a search that has run dry.
proof fn marks_every_landing(
  flight: Flight,
  rows: [Row],
  last_marked: Int,
  arcs: [Arc],
  ways: Ways,
  timetable: Timetable,
  i: Size,
) {
  require is_search(rows, flight.breed, arcs, ways, timetable) and is_blank_after(rows, last_marked)
  require flight.chain[0].stop == nest(flight.breed) and flight.departure() == timetable.beat
  require follows(flight.chain, arcs)
    and every landing in flight.chain { timetable.is_free(landing) }
  require every landing in flight.chain { ways.has(landing.stop, slot_of(landing.beat)) }
  require i < flight.chain.size

  spec n = flight.chain[i].beat - timetable.beat
  claim n >= 0
  claim if n < rows.size {
    rows[n][flight.chain[i].stop]
  } else {
    rows.size <= last_marked + longest_flight
  }

  if i > 0 {
    marks_every_landing(flight, rows, last_marked, arcs, ways, timetable, i - 1)
  }
}

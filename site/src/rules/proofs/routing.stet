part of routing

// The proof shows that a search marks every landing of every available flight. So the first row to
// mark the basket is the earliest arrival, and a search that runs dry has missed nothing.

spec fn can_land(stop: Stop, n: Size, rows: [Row], arcs: [Arc], timetable: Timetable) -> Bool {
  any arc in arcs { arc.to == stop and can_fly(arc, n, rows) }
    and not any taken in timetable.booked {
      taken.stop == stop and taken.beat == timetable.beat + n
    }
}

spec fn is_search(rows: [Row], breed: Breed, arcs: [Arc], timetable: Timetable) -> Bool {
  rows.size >= 1
    and every stop: Stop { rows[0][stop] == (stop == nest(breed)) }
    and every n in 1..rows.size {
      every stop: Stop { rows[n][stop] == can_land(stop, n, rows, arcs, timetable) }
    }
}

spec fn is_blank_after(rows: [Row], last_marked: Int) -> Bool {
  every n in 0..rows.size {
    every stop: Stop {
      if rows[n][stop] { n <= last_marked }
    }
  }
}

spec fn joins(arc: Arc, from: Landing, to: Landing) -> Bool {
  arc.from == from.stop and arc.to == to.stop and to.beat == from.beat + arc.beats
}

spec fn follows(chain: [Landing], arcs: [Arc]) -> Bool {
  every i in 1..chain.size {
    any arc in arcs { joins(arc, chain[i - 1], chain[i]) }
  }
}

// Working back from the basket, each of a flight's stops leads there.
proof fn uses_no_dead_end(
  flight: Flight,
  network: Network,
  useful: Set<Stop>,
  arcs: [Arc],
  from: Size,
) {
  require flight.is_complete() and from < flight.chain.size
  require every i in 1..flight.chain.size {
    network.is_linked(flight.chain[i - 1].stop, flight.chain[i].stop)
  }

  require useful.has(basket(flight.breed))
  require every arc in network.arcs {
    if useful.has(arc.to) { useful.has(arc.from) and arcs.has(arc) }
  }

  claim useful.has(flight.chain[from].stop)
  claim every i in from + 1..flight.chain.size {
    any arc in arcs { joins(arc, flight.chain[i - 1], flight.chain[i]) }
  }

  if from + 1 < flight.chain.size {
    uses_no_dead_end(flight, network, useful, arcs, from + 1)
    (here, next) = (flight.chain[from], flight.chain[from + 1])
    prove network.is_linked(here.stop, next.stop) and is_on_time(here, next)
  }
}

// Working on from the nest, each landing that the search has got as far as is marked. No hop is
// long enough to jump the blank rows at the end of a search that has run dry.
proof fn marks_every_landing(
  flight: Flight,
  rows: [Row],
  last_marked: Int,
  arcs: [Arc],
  timetable: Timetable,
  i: Size,
) {
  require is_search(rows, flight.breed, arcs, timetable) and is_blank_after(rows, last_marked)
  require flight.chain[0].stop == nest(flight.breed) and flight.departure() == timetable.beat
  require follows(flight.chain, arcs)
    and every landing in flight.chain { timetable.is_free(landing) }
  require i < flight.chain.size

  spec n = flight.chain[i].beat - timetable.beat
  claim n >= 0
  claim if n < rows.size {
    rows[n][flight.chain[i].stop]
  } else {
    rows.size <= last_marked + longest_flight
  }

  if i > 0 {
    marks_every_landing(flight, rows, last_marked, arcs, timetable, i - 1)
  }
}

part of routing

// A search ends, though its egg may circle. Past the last booking every landing is free, so an egg
// that's still aloft by then gets to its basket in no more hops than the stops have slots.

spec fn most_rows(timetable: Timetable) -> Int {
  beats_booked(timetable) + (most_hops + 1) * longest_flight
}

// How far ahead the last booking is.
spec fn beats_booked(timetable: Timetable) -> Int {
  opaque

  claim result >= 0
  claim every landing in timetable.booked { landing.beat <= timetable.beat + result }

  (timetable.booked.keys().map(landing => landing.beat).max() else timetable.beat) - timetable.beat
}

// The ways are this hen's, and the arcs include all those that end on one.
spec fn are_useful(arcs: [Arc], ways: Ways, network: Network, breed: Breed) -> Bool {
  ways.are_those_of(breed, network)
    and every arc in network.arcs { arcs.has(arc) or not ways.has_any(arc.to) }
}

// A mark that's past the last booking comes from one that's only just past it.
proof fn ends_soon(
  rows: [Row],
  breed: Breed,
  arcs: [Arc],
  ways: Ways,
  network: Network,
  timetable: Timetable,
  n: Size,
  stop: Stop,
) {
  require is_search(rows, breed, arcs, ways, timetable) and are_useful(arcs, ways, network, breed)
  require every row in rows { not row[basket(breed)] }
  require beats_booked(timetable) < n < rows.size and rows[n][stop]
  claim rows.size <= most_rows(timetable)

  if arcs.first_where(arc => arc.to == stop and can_fly(arc, n, rows)) is some(hop) {
    if n - hop.beats > beats_booked(timetable) {
      ends_soon(rows, breed, arcs, ways, network, timetable, n - hop.beats, hop.from)
    } else {
      flies_home(rows, breed, arcs, ways, network, timetable, n, stop, most_hops)
    }
  }
}

// From such a mark, each hop toward the basket is marked as soon as the search gets to its row.
proof fn flies_home(
  rows: [Row],
  breed: Breed,
  arcs: [Arc],
  ways: Ways,
  network: Network,
  timetable: Timetable,
  n: Size,
  stop: Stop,
  hops: Size,
) {
  require is_search(rows, breed, arcs, ways, timetable) and are_useful(arcs, ways, network, breed)
  require every row in rows { not row[basket(breed)] }
  require beats_booked(timetable) < n < rows.size and rows[n][stop]
  require gets_home(breed, network, hops, stop, slot_of(timetable.beat + n))
  claim rows.size <= n + hops * longest_flight
  decreases hops

  prove every arc in network.arcs {
    if hops > 0
        and arc.from == stop
        and gets_home(breed, network, hops - 1, arc.to, slot_of(timetable.beat + n + arc.beats)) {
      rows.size <= n + hops * longest_flight
    }
  } by {
    if n + arc.beats < rows.size {
      // That landing has a way home, and nobody has booked it.
      has_every_way(ways, breed, network, hops - 1, arc.to, slot_of(timetable.beat + n + arc.beats))
      prove can_land(arc.to, n + arc.beats, rows, arcs, ways, timetable)

      flies_home(rows, breed, arcs, ways, network, timetable, n + arc.beats, arc.to, hops - 1)
    }
  }
}

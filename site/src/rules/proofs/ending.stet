part of routing

// A search ends, though its egg may circle. Past the last booking every landing is free, so an egg
// that's still aloft by then gets to its basket in no more hops than there are stops.

spec fn most_rows(timetable: Timetable) -> Int {
  beats_booked(timetable) + (stop_count + 1) * longest_flight
}

// How far ahead the last booking is.
spec fn beats_booked(timetable: Timetable) -> Int {
  opaque

  claim result >= 0
  claim every landing in timetable.booked { landing.beat <= timetable.beat + result }

  (timetable.booked.keys().map(landing => landing.beat).max() else timetable.beat) - timetable.beat
}

// The arcs are all those that lead on to the basket, and no others.
spec fn are_useful(arcs: [Arc], network: Network, breed: Breed) -> Bool {
  every arc in arcs { network.is_within(stop_count, arc.to, basket(breed)) }
    and every arc in network.arcs { arcs.has(arc) or not network.leads_to(arc.to, basket(breed)) }
}

// A mark that's past the last booking comes from one that's only just past it.
proof fn ends_soon(
  rows: [Row],
  breed: Breed,
  arcs: [Arc],
  network: Network,
  timetable: Timetable,
  n: Size,
  stop: Stop,
) {
  require is_search(rows, breed, arcs, timetable) and are_useful(arcs, network, breed)
  require every row in rows { not row[basket(breed)] }
  require beats_booked(timetable) < n < rows.size and rows[n][stop]
  claim rows.size <= most_rows(timetable)

  if arcs.first_where(arc => arc.to == stop and can_fly(arc, n, rows)) is some(hop) {
    if n - hop.beats > beats_booked(timetable) {
      ends_soon(rows, breed, arcs, network, timetable, n - hop.beats, hop.from)
    } else {
      flies_home(rows, breed, arcs, network, timetable, n, stop, stop_count)
    }
  }
}

// From such a mark, each hop toward the basket is marked as soon as the search gets to its row.
proof fn flies_home(
  rows: [Row],
  breed: Breed,
  arcs: [Arc],
  network: Network,
  timetable: Timetable,
  n: Size,
  stop: Stop,
  hops: Size,
) {
  require is_search(rows, breed, arcs, timetable) and are_useful(arcs, network, breed)
  require every row in rows { not row[basket(breed)] }
  require beats_booked(timetable) < n < rows.size and rows[n][stop]
  require network.is_within(hops, stop, basket(breed))
  claim rows.size <= n + hops * longest_flight
  decreases hops

  prove every arc in network.arcs {
    if hops > 0 and arc.from == stop and network.is_within(hops - 1, arc.to, basket(breed)) {
      rows.size <= n + hops * longest_flight
    }
  } by {
    if n + arc.beats < rows.size {
      // Nobody has booked that landing.
      prove can_land(arc.to, n + arc.beats, rows, arcs, timetable)

      flies_home(rows, breed, arcs, network, timetable, n + arc.beats, arc.to, hops - 1)
    }
  }
}

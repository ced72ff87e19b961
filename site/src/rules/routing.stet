// Finds the earliest flight that an egg could book now. It works forward a beat at a time, marking
// every stop that the egg could be at, until one of them is the basket.
import ./breed { Breed }
import ./canyon { Stop, basket, flight_time, is_peg, longest_flight, nest, stop_count }
import ./cog { slot_of }
import ./flight { Flight, Landing, departs_first, is_on_time }
import ./network { Arc, Network }
import ./timetable { Timetable, eggs_at }
import ./ways { Ways, gets_home, has_every_landing, has_every_way, most_hops }

part proofs/ending
part proofs/routing

// An available flight leaves on this beat, is allowed by the network, and has every landing free.
// It may be of any length, and may go round a loop.
pub spec fn is_available(flight: Flight, network: Network, timetable: Timetable) -> Bool {
  network.allows(flight)
    and flight.departure() == timetable.beat
    and every landing in flight.chain { timetable.is_free(landing) }
}

// This says the same by the other eggs' flights, and not by their bookings. So it can still be
// asked of a launch once later ones have been booked.
pub spec fn fits_around(flight: Flight, others: [Flight], network: Network, beat: Int) -> Bool {
  network.allows(flight)
    and flight.departure() == beat
    and every landing in flight.chain { eggs_at(others, landing) == 0 }
}

pub proof fn fits_if_available(flight: Flight, network: Network, timetable: Timetable) {
  claim is_available(flight, network, timetable)
    == fits_around(flight, timetable.flights, network, timetable.beat)

  if flight.is_complete() { departs_first(flight, flight.chain.size - 1) }
}

// The flight fits around those that were booked before it, and none that does would arrive sooner.
pub spec fn is_earliest(flight: Flight, others: [Flight], network: Network, beat: Int) -> Bool {
  fits_around(flight, others, network, beat) and every rival: Flight {
    if rival.breed == flight.breed and fits_around(rival, others, network, beat) {
      flight.arrival() <= rival.arrival()
    }
  }
}

// Row n of a search marks the stops that the egg could land on n beats from now.
type Row = [Bool; stop_count]

pub fn earliest_flight(breed: Breed, network: Network, timetable: Timetable) -> Flight? {
  claim terminates
  claim never panics except ["deep recursion"]
  claim if result is some(found) {
    found.breed == breed and is_available(found, network, timetable)
  }

  claim every rival: Flight {
    if rival.breed == breed and is_available(rival, network, timetable) {
      result is some(found) and found.arrival() <= rival.arrival()
    }
  }

  // A landing that has no way home is left out, or the search could go round a loop for ever.
  ways = Ways(breed, network)
  arcs = network.arcs.filter(arc => ways.has_any(arc.to))
  arcs_to = List.filled_by(stop_count, stop => arcs.filter(arc => arc.to == stop))

  // Once there are more blank rows than any hop could cross, the egg has nowhere left to go.
  var rows: List<Row> = [first_row(breed)], last_marked = 0
  while not rows[rows.size - 1][basket(breed)] and rows.size <= last_marked + longest_flight {
    // The rows mark just the stops that the egg could reach, and only the last may have the basket.
    invariant is_search(rows, breed, arcs, ways, timetable) and is_blank_after(rows, last_marked)
    invariant every n in 0..rows.size - 1 { not rows[n][basket(breed)] }
    invariant 0 <= last_marked < rows.size and rows[last_marked].has(true)
    decreases most_rows(timetable) + 1 - rows.size

    prove every stop: Stop {
      if last_marked > beats_booked(timetable) and rows[last_marked][stop] {
        rows.size <= most_rows(timetable)
      }
    } by {
      ends_soon(rows, breed, arcs, ways, network, timetable, last_marked, stop)
    }

    row = next_row(rows, arcs_to, ways, timetable)
    if row.has(true) { last_marked = rows.size }
    rows.push(row)
  }

  last = rows.size - 1
  prove every rival: Flight {
    if rival.breed == breed and is_available(rival, network, timetable) {
      rows[last][basket(breed)] and timetable.beat + last <= rival.arrival()
    }
  } by {
    uses_no_dead_end(rival, network, ways, arcs)
    marks_every_landing(rival, rows, last_marked, arcs, ways, timetable, rival.chain.size - 1)
  }

  if not rows[last][basket(breed)] { return none }
  chain = chain_to(basket(breed), last, rows, breed, arcs, ways, timetable)
  prove every i in 0..chain.size { network.admits(breed, chain[i]) }
  Flight { breed, chain }
}

fn first_row(breed: Breed) -> Row {
  var row = [false; stop_count]
  row[nest(breed)] = true
  row
}

// A cog that lets one egg in eight through makes a search eight times as long. So this goes stop by
// stop, and looks no further than the first arc that would do.
fn next_row(rows: [Row], arcs_to: [List<Arc>], ways: Ways, timetable: Timetable) -> Row {
  proved require arcs_to.size == stop_count
  proved require every stop: Stop {
    every arc in arcs_to[stop] { arc.to == stop }
  }

  claim every stop: Stop {
    result[stop] == can_land(stop, rows.size, rows, arcs_to[stop], ways, timetable)
  }

  beat = timetable.beat + rows.size
  slot = slot_of(beat)
  var row = [false; stop_count]
  for stop in 0..stop_count {
    row[stop] = ways.has(stop, slot)
      and arcs_to[stop].any(arc => can_fly(arc, rows.size, rows))
      and timetable.is_free(Landing { stop, beat })
  }

  row
}

// Whether the egg could be at the arc's start in time to reach its end n beats from now.
fn can_fly(arc: Arc, n: Size, rows: [Row]) -> Bool {
  0 <= n - arc.beats < rows.size and rows[n - arc.beats][arc.from]
}

// Follows the marks back from one in row n to the nest.
fn chain_to(
  stop: Stop,
  n: Size,
  rows: [Row],
  breed: Breed,
  arcs: [Arc],
  ways: Ways,
  timetable: Timetable,
) -> List<Landing> {
  proved require is_search(rows, breed, arcs, ways, timetable) and n < rows.size and rows[n][stop]
  claim result.size >= 1 and follows(result, arcs)
  claim result[0].stop == nest(breed) and result[0].beat == timetable.beat
  claim result[result.size - 1].stop == stop and result[result.size - 1].beat == timetable.beat + n
  claim every landing in result { timetable.is_free(landing) }
  claim every i in 1..result.size { ways.has(result[i].stop, slot_of(result[i].beat)) }

  here = Landing { stop, beat: timetable.beat + n }
  if n == 0 { return [here] }
  last_hop = arcs.first_where(arc => arc.to == stop and can_fly(arc, n, rows))
    else panic("a marked stop has an arc to it")
  chain_to(last_hop.from, n - last_hop.beats, rows, breed, arcs, ways, timetable) + [here]
}

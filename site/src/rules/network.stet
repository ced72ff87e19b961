// What the player has built: the trampolines that take bookings, the settings of their cogs, and
// the arcs between them.
import ./breed { Breed }
import ./canyon { FlightTime, Peg, Stop, basket, flight_time, is_basket, is_nest, nest, stop_count }
import ./cog { Cog, all_open, slot_of }
import ./flight { Flight, Landing }

part proofs/network

// An arc runs one way.
pub data Arc { from: Stop, to: Stop, beats: FlightTime }

// Why two stops can't be linked.
pub type ArcFault = bad_start | bad_end | same_stop | too_far | already_linked

pub type Network {
  pub readonly trampolines: Set<Stop> = Set(),
  pub readonly arcs: List<Arc> = [],
  pub readonly cogs: [Cog; stop_count] = [all_open; stop_count],
}
  claim every stop in @trampolines { canyon.is_peg(stop) }
  // Only a trampoline has settings, so a new one is all open.
  claim every stop: Stop { @trampolines.has(stop) or @cogs[stop] == all_open }
  claim every method except [remove, set_cog] { identical(@cogs, old @cogs) }
  // There's something to bounce from at the start of each arc, and to land on at its end.
  claim every arc in @arcs { is_nest(arc.from) or @trampolines.has(arc.from) }
  claim every arc in @arcs { is_basket(arc.to) or @trampolines.has(arc.to) }
  // An arc's length sets its flight time.
  claim every arc in @arcs { flight_time(arc.from, arc.to) == arc.beats }
  // No arc comes straight back to its start, and none is there twice.
  claim every arc in @arcs { arc.from != arc.to }
  claim @arcs.all_distinct(arc => (arc.from, arc.to))

pub fn Network.new() -> Network { Network {} }

pub fn Network.place(edit self, peg: Peg) {
  claim every stop: Stop {
    @trampolines.has(stop) == (stop == peg or old @trampolines.has(stop))
  }

  claim identical(@arcs, old @arcs)

  @trampolines.add(peg)
}

// Its arcs and its settings go with it.
pub fn Network.remove(edit self, peg: Peg) {
  claim every stop: Stop {
    @trampolines.has(stop) == (stop != peg and old @trampolines.has(stop))
  }

  claim every from: Stop, to: Stop {
    @is_linked(from, to) == (old @is_linked(from, to) and from != peg and to != peg)
  }

  claim every stop: Stop {
    @cogs[stop] == (if stop == peg { all_open } else { old @cogs[stop] })
  }

  @arcs.retain(arc => arc.from != peg and arc.to != peg)
  @trampolines.swap_remove(peg)
  @cogs[peg] = all_open
}

pub fn Network.set_cog(edit self, peg: Peg, cog: Cog) {
  proved require @trampolines.has(peg)
  claim identical(@trampolines, old @trampolines) and identical(@arcs, old @arcs)
  claim every stop: Stop {
    @cogs[stop] == (if stop == peg { cog } else { old @cogs[stop] })
  }

  @cogs[peg] = cog
}

pub fn Network.link(edit self, from: Stop, to: Stop) {
  claim identical(@trampolines, old @trampolines)
  claim if fails { identical(self, old self) } else { @is_linked(from, to) }
  claim succeeds == (@can_carry(from, to) and not old @is_linked(from, to))
  claim every a: Stop, b: Stop {
    if a != from or b != to { @is_linked(a, b) == old @is_linked(a, b) }
  }

  if not is_nest(from) and not @trampolines.has(from) { fail ArcFault.bad_start }
  if not is_basket(to) and not @trampolines.has(to) { fail ArcFault.bad_end }
  if from == to { fail ArcFault.same_stop }
  if @is_linked(from, to) { fail ArcFault.already_linked }
  beats = flight_time(from, to) else fail ArcFault.too_far
  @arcs.push(Arc { from, to, beats })
}

// An egg could leave the one stop, reach the other, and land there.
pub spec fn Network.can_carry(self, from: Stop, to: Stop) -> Bool {
  (is_nest(from) or @trampolines.has(from))
    and (is_basket(to) or @trampolines.has(to))
    and from != to
    and flight_time(from, to) is not none
}

pub fn Network.cut(edit self, from: Stop, to: Stop) {
  claim identical(@trampolines, old @trampolines)
  claim every a: Stop, b: Stop {
    @is_linked(a, b) == (old @is_linked(a, b) and not (a == from and b == to))
  }

  @arcs.retain(arc => arc.from != from or arc.to != to)
}

pub fn Network.is_linked(self, from: Stop, to: Stop) -> Bool {
  @arcs.any(arc => arc.from == from and arc.to == to)
}

// The two have the same trampolines, arcs and settings, in whatever order they were built.
pub fn Network.is_same_as(self, other: Network) -> Bool {
  claim result
    == (every stop: Stop { @trampolines.has(stop) == other.trampolines.has(stop) }
      and every from: Stop, to: Stop { @is_linked(from, to) == other.is_linked(from, to) }
      and every stop: Stop { @cogs[stop] == other.cogs[stop] })

  @trampolines == other.trampolines and @cogs == other.cogs and Set.of(@arcs) == Set.of(other.arcs)
}

// The landing isn't on a slot that's kept for another hen.
pub spec fn Network.admits(self, breed: Breed, landing: Landing) -> Bool {
  @cogs[landing.stop].admits(breed, slot_of(landing.beat))
}

// The flight follows the arcs, and the cogs admit each of its landings.
pub spec fn Network.allows(self, flight: Flight) -> Bool {
  chain = flight.chain
  flight.is_complete()
    and every i in 1..chain.size { @is_linked(chain[i - 1].stop, chain[i].stop) }
    and every landing in chain { @admits(flight.breed, landing) }
}

// ## Routes

// Some run of arcs leads from one stop to the other, or they're the same stop.
pub spec fn Network.leads_to(self, from: Stop, to: Stop) -> Bool {
  any hops: Size { @is_within(hops, from, to) }
}

pub spec fn Network.is_within(self, hops: Size, from: Stop, to: Stop) -> Bool {
  from == to
    or (hops > 0 and any arc in @arcs { arc.from == from and @is_within(hops - 1, arc.to, to) })
}

// A route goes by the arcs alone, whatever the cogs would allow.
pub spec fn Network.is_on_route(self, breed: Breed, stop: Stop) -> Bool {
  @leads_to(nest(breed), stop) and @leads_to(stop, basket(breed))
}

pub fn Network.hens_through(self, stop: Stop) -> List<Breed> {
  claim result == Breed.all.filter(breed => @is_on_route(breed, stop))

  (before, after) = (@stops_leading_to(stop), @stops_reached_from(stop))
  Breed.all.filter(breed => before.has(nest(breed)) and after.has(basket(breed)))
}

// The stops from which some run of arcs leads to the goal, and the goal itself.
pub fn Network.stops_leading_to(self, goal: Stop) -> Set<Stop> {
  claim terminates
  claim every stop: Stop { result.has(stop) == @leads_to(stop, goal) }

  var found = Set<Stop>.of([goal])
  loop {
    invariant every stop in found { @is_within(found.size, stop, goal) }
    decreases stop_count - found.size

    feeders = @arcs.filter(arc => found.has(arc.to) and not found.has(arc.from))
    if feeders.is_empty() { break }
    spec before = found
    for arc in feeders {
      invariant every stop in found { @is_within(before.size + 1, stop, goal) }

      found.add(arc.from)
    }

    proof has_grown(before, found, feeders[0].from)
  }

  prove every stop: Stop, hops: Size {
    if @is_within(hops, stop, goal) { found.has(stop) }
  } by {
    has_no_way_in(self, found, hops, stop, goal)
  }

  found
}

// The stops that some run of arcs leads to from the start, and the start itself.
pub fn Network.stops_reached_from(self, start: Stop) -> Set<Stop> {
  claim terminates
  claim every stop: Stop { result.has(stop) == @leads_to(start, stop) }

  var found = Set<Stop>.of([start])
  loop {
    invariant found.has(start) and found.size <= stop_count
    invariant every stop in found { @is_within(found.size, start, stop) }
    decreases stop_count - found.size

    exits = @arcs.filter(arc => found.has(arc.from) and not found.has(arc.to))
    if exits.is_empty() { break }
    spec before = found
    for arc in exits {
      invariant every stop in found { @is_within(before.size + 1, start, stop) }

      proof goes_one_further(self, before.size, start, arc)
      found.add(arc.to)
    }

    proof has_grown(before, found, exits[0].to)
  }

  prove every stop: Stop, hops: Size {
    if @is_within(hops, start, stop) { found.has(stop) }
  } by {
    has_no_way_out(self, found, hops, start, stop)
  }

  found
}

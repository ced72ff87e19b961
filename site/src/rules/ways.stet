// Where the cogs leave a hen's eggs a way home. The settings repeat every eight beats, so in an
// empty sky all that matters is which stop an egg is on, and on which slot.
import ./breed { Breed }
import ./canyon { Stop, basket, nest, stop_count }
import ./cog { Slot, slot_count, slot_of }
import ./flight { Flight, is_on_time }
import ./network { Arc, Network }

part proofs/ways

// The egg may land here, and then can get to its basket in this many hops or fewer.
pub spec fn gets_home(breed: Breed, network: Network, hops: Size, stop: Stop, slot: Slot) -> Bool {
  network.cogs[stop].admits(breed, slot)
    and (stop == basket(breed)
      or (hops > 0 and any arc in network.arcs {
        arc.from == stop and gets_home(breed, network, hops - 1, arc.to, slot_of(slot + arc.beats))
      }))
}

pub const most_hops = stop_count * slot_count

// It marks the slots of each stop that have a way home.
pub type Ways { marks: [Bool; most_hops] = [false; most_hops] }

pub fn Ways.has(self, stop: Stop, slot: Slot) -> Bool { @marks[stop * slot_count + slot] }

pub fn Ways.has_any(self, stop: Stop) -> Bool {
  claim result == any slot: Slot { @has(stop, slot) }

  for slot in 0..slot_count {
    if @has(stop, slot) { return true }
  }

  false
}

fn Ways.mark(edit self, stop: Stop, slot: Slot) {
  claim every at: Stop, on: Slot {
    @has(at, on) == (old @has(at, on) or (at == stop and on == slot))
  }

  claim old @has(stop, slot) or @count() == old @count() + 1

  @marks[stop * slot_count + slot] = true
}

// Works back from the basket, until no arc adds a mark.
pub fn Ways.new(breed: Breed, network: Network) -> Ways {
  claim terminates
  claim result.are_those_of(breed, network)

  var ways = Ways {}
  for slot in 0..slot_count {
    invariant every stop: Stop, other: Slot {
      ways.has(stop, other) == (stop == basket(breed) and other < slot)
    }

    ways.mark(basket(breed), slot)
  }

  loop {
    invariant ways.are_sound(breed, network, ways.count()) and ways.have_basket(breed)
    decreases most_hops - ways.count()

    spec before = ways
    var has_grown = false
    for at, arc in network.arcs {
      invariant ways.are_sound(breed, network, ways.count()) and ways.have_basket(breed)
      invariant if has_grown {
        ways.count() > before.count()
      } else {
        identical(ways, before)
          and every done in network.arcs[..at] { ways.follow(done, breed, network) }
      }

      if ways.extend(arc, breed, network) { has_grown = true }
    }

    if not has_grown { return ways }
  }
}

// Marks the slots from which this arc leads to a mark, and returns false if there were none left.
fn Ways.extend(edit self, arc: Arc, breed: Breed, network: Network) -> Bool {
  proved require network.arcs.has(arc) and @are_sound(breed, network, @count())
  claim @are_sound(breed, network, @count())
  claim if old @have_basket(breed) { @have_basket(breed) }
  claim if result {
    @count() > old @count()
  } else {
    identical(self, old self) and @follow(arc, breed, network)
  }

  var has_grown = false
  for slot in 0..slot_count {
    invariant @are_sound(breed, network, @count())
    invariant if old @have_basket(breed) { @have_basket(breed) }
    invariant if has_grown {
      @count() > old @count()
    } else {
      identical(self, old self) and every done in 0..slot { not @lack(arc, done, breed, network) }
    }

    if @lack(arc, slot, breed, network) {
      prove gets_home(breed, network, @count() + 1, arc.from, slot)
      @mark(arc.from, slot)
      has_grown = true
    }
  }

  has_grown
}

// The arc's start has a way home on this slot, which isn't marked yet.
fn Ways.lack(self, arc: Arc, slot: Slot, breed: Breed, network: Network) -> Bool {
  not @has(arc.from, slot)
    and @has(arc.to, slot_of(slot + arc.beats))
    and network.cogs[arc.from].admits(breed, slot)
}

// Why none of a hen's eggs can ever leave.
pub type Warning = no_route | shut_out

pub fn warning(breed: Breed, network: Network) -> Warning? {
  claim (result == :no_route) == not network.leads_to(nest(breed), basket(breed))
  claim (result is none)
    == any hops: Size, slot: Slot { gets_home(breed, network, hops, nest(breed), slot) }

  // A hen who could send an egg, on any beat and by any chain, is never said to be stuck.
  claim every flight: Flight {
    if flight.breed == breed and network.allows(flight) { result is none }
  }

  ways = Ways(breed, network)
  prove every hops: Size, slot: Slot {
    if gets_home(breed, network, hops, nest(breed), slot) {
      ways.has(nest(breed), slot) and network.is_within(hops, nest(breed), basket(breed))
    }
  } by {
    has_every_way(ways, breed, network, hops, nest(breed), slot)
    is_a_route(breed, network, hops, nest(breed), slot)
  }

  prove every flight: Flight {
    if flight.breed == breed and network.allows(flight) {
      ways.has(nest(breed), slot_of(flight.departure()))
    }
  } by {
    has_every_landing(ways, flight, network, 0)
  }

  if ways.has_any(nest(breed)) { return none }
  if network.stops_leading_to(basket(breed)).has(nest(breed)) { :shut_out } else { :no_route }
}

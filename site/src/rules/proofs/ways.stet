part of ways

// Each new mark is one hop from an older one, so no way home needs more hops than there are marks.
// Once no arc adds a mark, every way home has one.

pub spec fn Ways.are_those_of(self, breed: Breed, network: Network) -> Bool {
  @are_sound(breed, network, most_hops)
    and @have_basket(breed)
    and every arc in network.arcs { @follow(arc, breed, network) }
}

spec fn Ways.count(self) -> Int { @marks.count(it => it) }

spec fn Ways.are_sound(self, breed: Breed, network: Network, hops: Size) -> Bool {
  every stop: Stop, slot: Slot {
    if @has(stop, slot) { gets_home(breed, network, hops, stop, slot) }
  }
}

spec fn Ways.have_basket(self, breed: Breed) -> Bool {
  every slot: Slot { @has(basket(breed), slot) }
}

spec fn Ways.follow(self, arc: Arc, breed: Breed, network: Network) -> Bool {
  every slot: Slot { not @lack(arc, slot, breed, network) }
}

proof fn gets_home_in_more(
  breed: Breed,
  network: Network,
  hops: Size,
  more: Size,
  stop: Stop,
  slot: Slot,
) {
  about gets_home(breed, network, hops, stop, slot), gets_home(breed, network, more, stop, slot)
  claim if hops <= more and gets_home(breed, network, hops, stop, slot) {
    gets_home(breed, network, more, stop, slot)
  }

  if 0 < hops <= more {
    prove every arc in network.arcs {
      if gets_home(breed, network, hops - 1, arc.to, slot_of(slot + arc.beats)) {
        gets_home(breed, network, more - 1, arc.to, slot_of(slot + arc.beats))
      }
    } by {
      gets_home_in_more(breed, network, hops - 1, more - 1, arc.to, slot_of(slot + arc.beats))
    }
  }
}

pub proof fn has_every_way(
  ways: Ways,
  breed: Breed,
  network: Network,
  hops: Size,
  stop: Stop,
  slot: Slot,
) {
  require ways.are_those_of(breed, network)
  claim if gets_home(breed, network, hops, stop, slot) { ways.has(stop, slot) }

  if hops > 0 {
    prove every arc in network.arcs {
      if arc.from == stop
          and gets_home(breed, network, hops - 1, arc.to, slot_of(slot + arc.beats)) {
        ways.has(stop, slot) or not network.cogs[stop].admits(breed, slot)
      }
    } by {
      has_every_way(ways, breed, network, hops - 1, arc.to, slot_of(slot + arc.beats))
    }
  }
}

proof fn is_a_route(breed: Breed, network: Network, hops: Size, stop: Stop, slot: Slot) {
  claim if gets_home(breed, network, hops, stop, slot) {
    network.is_within(hops, stop, basket(breed))
  }

  if hops > 0 {
    prove every arc in network.arcs {
      if gets_home(breed, network, hops - 1, arc.to, slot_of(slot + arc.beats)) {
        network.is_within(hops - 1, arc.to, basket(breed))
      }
    } by {
      is_a_route(breed, network, hops - 1, arc.to, slot_of(slot + arc.beats))
    }
  }
}

// Working back from the basket, each of a flight's landings is marked.
pub proof fn has_every_landing(ways: Ways, flight: Flight, network: Network, from: Size) {
  require network.allows(flight) and ways.are_those_of(flight.breed, network)
  claim every i in from..flight.chain.size {
    ways.has(flight.chain[i].stop, slot_of(flight.chain[i].beat))
  }

  if from + 1 < flight.chain.size {
    has_every_landing(ways, flight, network, from + 1)
    (here, next) = (flight.chain[from], flight.chain[from + 1])
    prove network.is_linked(here.stop, next.stop) and is_on_time(here, next)
  }
}

// Where the cogs leave a hen's eggs a way home. The settings repeat every eight beats, so in an
// empty sky all that matters is which stop an egg is on, and on which slot.
import ./breed { Breed }
import ./canyon { Stop, basket, nest, stop_count }
import ./cog { Slot, slot_count, slot_of }
import ./flight { Flight }
import ./network { Arc, Network }

// The egg may land here, and then can get to its basket in this many hops or fewer.
pub spec fn gets_home(breed: Breed, network: Network, hops: Size, stop: Stop, slot: Slot) -> Bool {
  network.cogs[stop].admits(breed, slot)
    and (stop == basket(breed)
      or (hops > 0 and any arc in network.arcs {
        arc.from == stop and gets_home(breed, network, hops - 1, arc.to, slot_of(slot + arc.beats))
      }))
}

pub const most_hops = stop_count * slot_count

// It marks the slots of each stop that have a way home.
pub type Ways { marks: [Bool; most_hops] = [false; most_hops] }

pub fn Ways.has(self, stop: Stop, slot: Slot) -> Bool { @marks[stop * slot_count + slot] }

pub fn Ways.has_any(self, stop: Stop) -> Bool {
  @marks[stop * slot_count..(stop + 1) * slot_count].has(true)
}

fn Ways.mark(edit self, stop: Stop, slot: Slot) { @marks[stop * slot_count + slot] = true }

// They mark every way home, and none of those needs more hops than there are marks.
pub spec fn Ways.are_those_of(self, breed: Breed, network: Network) -> Bool {
  every stop: Stop, slot: Slot {
    if @has(stop, slot) { gets_home(breed, network, most_hops, stop, slot) }
  }
    and every hops: Size, stop: Stop, slot: Slot {
      if gets_home(breed, network, hops, stop, slot) { @has(stop, slot) }
    }
}

pub proof fn has_every_landing(ways: Ways, flight: Flight, network: Network, from: Size) {
  require network.allows(flight) and ways.are_those_of(flight.breed, network)
  claim every i in from..flight.chain.size {
    ways.has(flight.chain[i].stop, slot_of(flight.chain[i].beat))
  }

  if from + 1 < flight.chain.size { has_every_landing(ways, flight, network, from + 1) }
}

// Works back from the basket, until no arc adds a mark.
pub fn Ways.new(breed: Breed, network: Network) -> Ways {
  claim terminates
  claim result.are_those_of(breed, network)

  var ways = Ways {}
  for slot in 0..slot_count { ways.mark(basket(breed), slot) }
  loop {
    var has_grown = false
    for arc in network.arcs {
      for slot in 0..slot_count {
        if not ways.has(arc.from, slot)
            and ways.has(arc.to, slot_of(slot + arc.beats))
            and network.cogs[arc.from].admits(breed, slot) {
          ways.mark(arc.from, slot)
          has_grown = true
        }
      }
    }

    if not has_grown { return ways }
  }
}

// Why none of a hen's eggs can ever leave.
pub type Warning = no_route | shut_out

pub fn warning(breed: Breed, network: Network) -> Warning? {
  if not network.stops_leading_to(basket(breed)).has(nest(breed)) { return :no_route }
  if Ways(breed, network).has_any(nest(breed)) { none } else { :shut_out }
}

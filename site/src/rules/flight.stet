// One egg's whole journey, which is settled before it leaves the nest.
import ./breed { Breed }
import ./canyon { Stop, basket, flight_time, is_peg, nest }

// An egg is at this stop on this beat.
pub data Landing { stop: Stop, beat: Int }

// The chain's first landing is the launch, and its last is the arrival.
pub data Flight { breed: Breed, chain: List<Landing> } where chain.size >= 2

pub fn Flight.departure(self) -> Int { @chain[0].beat }
pub fn Flight.arrival(self) -> Int { @chain[@chain.size - 1].beat }

// A complete flight goes from its breed's nest to its breed's basket, and meets only pegs on the
// way. Each hop takes just as long as its length says, so the egg never waits or hurries.
pub spec fn Flight.is_complete(self) -> Bool {
  @chain[0].stop == nest(@breed)
    and @chain[@chain.size - 1].stop == basket(@breed)
    and every i in 1..@chain.size - 1 { is_peg(@chain[i].stop) }
    and every i in 1..@chain.size { is_on_time(@chain[i - 1], @chain[i]) }
}

pub spec fn is_on_time(from: Landing, to: Landing) -> Bool {
  flight_time(from.stop, to.stop) is some(beats) and to.beat == from.beat + beats
}

pub spec fn Flight.bounces_at(self, landing: Landing) -> Bool {
  is_peg(landing.stop) and @chain.has(landing)
}

// A flight has no bounces left once it has arrived.
pub proof fn arrives_last(flight: Flight, from: Size) {
  require flight.is_complete()
  claim every i in from..flight.chain.size - 1 { flight.chain[i].beat < flight.arrival() }

  if from < flight.chain.size - 1 { arrives_last(flight, from + 1) }
}

pub proof fn departs_first(flight: Flight, to: Size) {
  require flight.is_complete() and to < flight.chain.size
  claim every i in 0..to + 1 { flight.chain[i].beat >= flight.departure() }

  if to > 0 { departs_first(flight, to - 1) }
}

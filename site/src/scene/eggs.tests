import ../world { World }
import ./stage { place_of }

test "an egg is drawn on each of its stops on the booked beat, and comes down on it from above" {
  for flight in World().relay.timetable.flights {
    for landing in flight.chain[1..] {
      touching = Egg(flight, landing.beat - 1, 1).at
      expect (touching + vec2(0, egg_radius) - place_of(landing.stop)).length() < 0.01
      expect Egg(flight, landing.beat - 1, 0.9).at.y < touching.y
      if landing.beat < flight.arrival() {
        expect (Egg(flight, landing.beat, 0).at - touching).length() < 0.01
      }
    }
  }
}

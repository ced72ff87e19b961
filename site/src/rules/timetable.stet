// The eggs that are in the air, and the landings that they've booked.
import ./canyon { Stop, is_peg }
import ./flight { Flight, Landing, arrives_last, departs_first }

pub type Timetable {
  pub readonly beat: Size = 0,
  pub readonly flights: List<Flight> = [],
  pub readonly booked: Set<Landing> = Set(),
}
  // From this beat on, a booked landing has exactly one egg, and any other has none.
  claim every landing: Landing {
    if landing.beat >= @beat {
      eggs_at(@flights, landing) == (if @booked.has(landing) { 1 } else { 0 })
    }
  }
  claim every landing in @booked { landing.beat >= @beat and is_peg(landing.stop) }
  claim every flight in @flights { flight.is_complete() }
  claim every flight in @flights { flight.departure() <= @beat < flight.arrival() }

pub spec fn eggs_at(flights: [Flight], landing: Landing) -> Int {
  flights.count(flight => flight.bounces_at(landing))
}

pub fn Timetable.new() -> Timetable { Timetable {} }

// A basket takes any number of eggs at once, so it's always free.
pub fn Timetable.is_free(self, landing: Landing) -> Bool { not @booked.has(landing) }

pub fn Timetable.book(edit self, take flight: Flight) {
  proved require flight.is_complete() and flight.departure() == @beat
  proved require every landing in flight.chain { @is_free(landing) }
  claim @beat == old @beat
  claim identical(@flights, old @flights + [flight])
  claim every landing: Landing {
    @booked.has(landing) == (old @booked.has(landing) or flight.bounces_at(landing))
  }

  proof arrives_last(flight, 0)
  for landing in flight.chain {
    if is_peg(landing.stop) { @booked.add(landing) }
  }

  // The new egg adds one to each of its own landings, which had none.
  prove every landing: Landing {
    @booked.has(landing) == (old @booked.has(landing) or flight.bounces_at(landing))
  }

  prove every landing: Landing {
    not (old @booked.has(landing) and flight.bounces_at(landing))
  }

  // None of them is in the past.
  prove every landing in @booked { landing.beat >= @beat } by {
    departs_first(flight, flight.chain.size - 1)
  }

  @flights.push(flight)
}

// Moves on to the next beat, and returns the flights that end on it.
pub fn Timetable.advance(edit self) -> List<Flight> {
  claim @beat == old @beat + 1
  claim identical(result, (old @flights).filter(flight => flight.arrival() == @beat))
  claim identical(@flights, (old @flights).filter(flight => flight.arrival() != @beat))
  claim every landing: Landing {
    @booked.has(landing) == (old @booked.has(landing) and landing.beat >= @beat)
  }

  now = @beat + 1
  prove every landing: Landing {
    if landing.beat >= now {
      eggs_at(@flights.filter(flight => flight.arrival() != now), landing)
        == eggs_at(@flights, landing)
    }
  } by {
    arrivals_free_nothing(@flights, now, landing)
  }

  arrived = @flights.filter(flight => flight.arrival() == now)
  @beat = now
  @flights.retain(flight => flight.arrival() != now)
  @booked.retain(landing => landing.beat >= now)
  arrived
}

pub fn Timetable.has_booking_on(self, stop: Stop) -> Bool {
  @booked.any(landing => landing.stop == stop)
}

proof fn arrivals_free_nothing(flights: [Flight], now: Int, landing: Landing) {
  require landing.beat >= now and every flight in flights { flight.is_complete() }
  claim eggs_at(flights.filter(flight => flight.arrival() != now), landing)
    == eggs_at(flights, landing)

  if flights.last() is some(last) {
    arrives_last(last, 0)
    arrivals_free_nothing(flights[..flights.size - 1], now, landing)
  }
}

// This says the same as the Timetable's first claim, but about the eggs alone.
pub proof fn no_two_eggs_meet(timetable: Timetable, first: Size, second: Size, landing: Landing) {
  require first < second < timetable.flights.size and landing.beat >= timetable.beat
  claim not (timetable.flights[first].bounces_at(landing)
    and timetable.flights[second].bounces_at(landing))
}

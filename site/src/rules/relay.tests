import ./canyon { basket, flight_time, is_peg, nest, peg }

const hub = peg(2, 6)
const red_route: List<Stop> = [nest(:red), peg(0, 2), hub, peg(3, 10), basket(:red)]

fn build(edit relay: Relay, route: [Stop]) {
  for stop in route {
    if Peg.of(stop) is some(place) { relay.place(place) }
  }

  for i in 1..route.size { relay.link(route[i - 1], route[i]) }
}

fn with_eggs(count: Size) -> Relay {
  var relay = Relay()
  build(edit relay, red_route)
  for _ in 0..count { relay.lay(:red) }
  relay
}

test "one route takes one egg a beat, and the rest wait in the nest" {
  var relay = with_eggs(3)
  for waiting in [2, 1, 0, 0] {
    relay.launch_all()
    expect relay.tally(:red).waiting == waiting
    relay.advance()
  }

  while relay.timetable.beat < 63 { relay.advance() }
  expect relay.tally(:red) == Tally { laid: 3, waiting: 0, delivered: 2 }
}

test "a hen stops laying when her nest is full" {
  expect with_eggs(40).tally(:red) == Tally { laid: 15, waiting: 15 }
}

test "a removed trampoline takes no more eggs, and goes after its last bounce" {
  var relay = with_eggs(2)
  relay.launch_all()
  relay.remove(hub)
  for beat in 1..=70 {
    relay.advance()
    relay.launch_all()
    expect relay.has_trampoline(hub) == (beat <= 34)
  }

  expect relay.tally(:red) == Tally { laid: 2, waiting: 1, delivered: 1 }
}

test "a trampoline that's put back while it's leaving stays" {
  var relay = with_eggs(1)
  relay.launch_all()
  relay.remove(hub)
  relay.place(hub)
  for _ in 0..70 { relay.advance() }
  expect relay.has_trampoline(hub) and relay.leaving.is_empty()
}

// ## Against a slow model

const crossing: List<List<Stop>> = [
  red_route,
  [nest(:red), peg(1, 2), hub, peg(3, 6), hub],
  [nest(:yellow), peg(0, 2), peg(1, 2), peg(3, 6), peg(3, 10), basket(:yellow)],
  [nest(:yellow), peg(1, 2)],
]

type Choice = Int where 0 <= it < 20
type Step = lay(is_red: Bool) | wait(Choice) | cut(Choice) | remove(Choice) | rebuild

fn eggs_on(relay: Relay, landing: Landing) -> Int {
  relay.timetable.flights.count(flight => flight.chain.has(landing))
}

// Tries every landing in order of time. It reads the flights themselves, and not their bookings.
fn slow_earliest_arrival(relay: Relay, breed: Breed) -> Int? {
  var open = Set<Landing>.of([Landing { stop: nest(breed), beat: relay.timetable.beat }])
  for beat in relay.timetable.beat..relay.timetable.beat + 400 {
    if open.has(Landing { stop: basket(breed), beat }) { return beat }
    for arc in relay.network.arcs {
      if not open.has(Landing { stop: arc.from, beat }) { continue }
      next = Landing { stop: arc.to, beat: beat + try flight_time(arc.from, arc.to) }
      if not is_peg(next.stop) or eggs_on(relay, next) == 0 { open.add(next) }
    }
  }

  none
}

fn launch_and_compare(edit relay: Relay, breed: Breed) {
  relay.lay(breed)
  expected = slow_earliest_arrival(relay, breed)
  arrival = if relay.launch(breed) { relay.timetable.flights.last()?.arrival() } else { none }
  expect arrival == expected
}

fn advance_and_watch(edit relay: Relay) {
  relay.advance()
  for flight in relay.timetable.flights {
    for landing in flight.chain {
      if landing.beat != relay.timetable.beat { continue }
      expect relay.has_trampoline(landing.stop) and eggs_on(relay, landing) == 1
    }
  }
}

fn rebuild(edit relay: Relay) {
  for arc in copy relay.network.arcs { relay.cut(arc.from, arc.to) }
  for route in crossing { build(edit relay, route) }
}

test "launches agree with a slow search, and every egg lands safely" (steps: List<Step>) {
  var relay = Relay()
  rebuild(edit relay)
  for step in steps {
    match step {
      :lay(is_red) => for _ in 0..3 {
        launch_and_compare(edit relay, if is_red { :red } else { :yellow })
      }
      :wait(beats) => for _ in 0..beats { advance_and_watch(edit relay) }
      :cut(i) => if copy relay.network.arcs.get(i) is some(arc) { relay.cut(arc.from, arc.to) }
      :remove(i) => relay.remove([peg(0, 2), peg(1, 2), hub, peg(3, 6)][i % 4])
      :rebuild => rebuild(edit relay)
    }
  }

  while not relay.timetable.flights.is_empty() { advance_and_watch(edit relay) }
  expect relay.leaving.is_empty()
}

test "an egg goes round a loop to pass the time until its way is clear" {
  var relay = with_eggs(0)
  build(edit relay, [nest(:yellow), peg(1, 2), hub, peg(2, 10), basket(:yellow)])
  for _ in 0..30 {
    launch_and_compare(edit relay, :red)
    relay.advance()
  }

  relay.lay(:yellow)
  expect not relay.launch(:yellow)

  build(edit relay, [peg(1, 2), peg(1, 3), peg(1, 2)])
  expect relay.launch(:yellow)
  stops = relay.timetable.flights[30].chain.map(landing => landing.stop)
  expect stops[1..5] == [peg(1, 2), peg(1, 3), peg(1, 2), hub]
}

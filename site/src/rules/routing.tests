import ./canyon { Peg, peg }

const first = peg(0, 2)
const direct = peg(2, 6)
const last_stop = peg(3, 10)

fn with_routes(routes: [List<Stop>]) -> Network {
  var network = Network()
  for route in routes {
    for stop in route {
      if Peg.of(stop) is some(place) { network.place(place) }
    }

    for i in 1..route.size { network.link(route[i - 1], route[i]) }
  }

  network
}

const main_route: List<Stop> = [nest(:red), first, direct, last_stop, basket(:red)]

fn beats(flight: Flight?) -> List<Int> {
  flight.map(it => it.chain.map(landing => landing.beat)) else []
}

test "an egg takes the quicker of two routes, whichever was built first" {
  network = with_routes([[first, peg(3, 4), peg(5, 7), last_stop], main_route])
  expect beats(earliest_flight(:red, network, Timetable())) == [0, 16, 34, 50, 62]
}

test "there's no flight without a route to the egg's own basket" {
  expect earliest_flight(:red, Network(), Timetable()) is none
  network = with_routes([[nest(:red), first, direct, last_stop, basket(:yellow)]])
  expect earliest_flight(:red, network, Timetable()) is none
  expect earliest_flight(:yellow, network, Timetable()) is none
}

test "a search ends though a loop has no way out" {
  network = with_routes([[nest(:red), first, direct, first]])
  expect earliest_flight(:red, network, Timetable()) is none
}

test "there's no flight while the only route is booked, and there is a beat later" {
  network = with_routes([main_route])
  var timetable = Timetable()
  timetable.book(earliest_flight(:red, network, timetable) else panic("the sky is empty"))
  expect earliest_flight(:red, network, timetable) is none
  _ = timetable.advance()
  expect beats(earliest_flight(:red, network, timetable)) == [1, 17, 35, 51, 63]
}

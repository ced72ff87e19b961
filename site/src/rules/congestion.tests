import ./canyon { peg }
import ./layouts { Layout }

fn after_laying(eggs_each_beat: [Breed]) -> Relay {
  var relay = Relay()
  Layout.bottleneck.blueprint().build(edit relay)
  for _ in 0..80 {
    relay.advance()
    for breed in eggs_each_beat { relay.lay(breed) }
    relay.launch_all()
  }

  relay
}

test "a route that's full isn't overbooked until eggs have to wait for it" {
  expect overbooked(after_laying([:red])).is_empty()
  expect overbooked(after_laying([:red, :red])) == Set<Stop>.of([peg(0, 3), peg(0, 6), peg(4, 10)])
}

test "where two routes meet, only the trampoline that they share is overbooked" {
  expect overbooked(after_laying([:red, :violet])) == Set<Stop>.of([peg(0, 6)])
}

test "a route that has been cut isn't overbooked on either side of the gap" {
  var relay = after_laying([:red, :red])
  relay.cut(peg(0, 3), peg(0, 6))
  expect relay.tally(:red).waiting > 0 and is_booked_solid(peg(0, 6), relay.timetable)
  expect overbooked(relay).is_empty()
}

test "no hop is quicker than the beats that count as settled" {
  for from in 0..canyon.stop_count {
    for to in 0..from {
      if canyon.flight_time(from, to) is some(beats) { expect beats >= settled_beats }
    }
  }
}

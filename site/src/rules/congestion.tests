import ./canyon { peg }
import ./cog { Cog }
import ./layouts { Layout }

fn after_laying(eggs_each_beat: [Breed]) -> Relay {
  var relay = Relay()
  Layout.bottleneck.blueprint().build(edit relay)
  for _ in 0..80 {
    relay.advance()
    for breed in eggs_each_beat { relay.lay(breed) }
    relay.launch_all()
  }

  relay
}

test "a route that's full isn't overbooked until eggs have to wait for it" {
  expect overbooked(after_laying([:red])).is_empty()
  expect overbooked(after_laying([:red, :red])) == Set<Stop>.of([peg(0, 3), peg(0, 6), peg(4, 10)])
}

test "where two routes meet, only the trampoline that they share is overbooked" {
  expect overbooked(after_laying([:red, :violet])) == Set<Stop>.of([peg(0, 6)])
}

test "a route that has been cut isn't overbooked on either side of the gap" {
  var relay = after_laying([:red, :red])
  relay.cut(peg(0, 3), peg(0, 6))
  expect relay.tally(:red).waiting > 0 and is_closed_to(:red, peg(0, 6), relay)
  expect overbooked(relay).is_empty()
}

test "a slot that's kept for another hen counts as booked, and an open one or her own doesn't" {
  (last, glows) = each<(Breed?, Bool)>((:blue, true), (:red, false), (none, false))
  var relay = after_laying([])
  relay.set_cog(peg(0, 6), Cog { keepers: [:blue, :blue, :blue, :blue, :blue, :blue, :blue, last] })
  relay.lay(:blue)
  expect overbooked(relay).is_empty()
  relay.lay(:red)
  expect overbooked(relay).keys() == (if glows { [peg(0, 6)] } else { [] })
}

test "no hop is quicker than the beats that count as settled" {
  for from in 0..canyon.stop_count {
    for to in 0..from {
      if canyon.flight_time(from, to) is some(beats) { expect beats >= settled_beats }
    }
  }
}

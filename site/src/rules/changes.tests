import ./canyon { nest, peg }
import ./network { Arc }

fn two_hops() -> Relay {
  var relay = Relay()
  Change.link(nest(:red), peg(0, 2)).apply(edit relay)
  Change.link(peg(0, 2), peg(2, 6)).apply(edit relay)
  relay
}

test "a link places the trampolines that it needs, unless it's refused" {
  var relay = two_hops()
  expect Change.link(peg(0, 2), peg(0, 12)).apply(edit relay) fails Refusal.too_far
  expect relay.network.trampolines == Set<Stop>.of([peg(0, 2), peg(2, 6)])
}

test "a moved trampoline keeps its arcs, whose flight times change" {
  var relay = two_hops()
  Change.move(peg(0, 2), peg(0, 3)).apply(edit relay)
  expect not relay.has_trampoline(peg(0, 2))
  expect relay.network.arcs == [
    Arc { from: nest(:red), to: peg(0, 3), beats: 19 },
    Arc { from: peg(0, 3), to: peg(2, 6), beats: 15 },
  ]
}

test "a move that would overstretch one arc changes nothing" {
  var relay = two_hops()
  expect Change.move(peg(0, 2), peg(0, 0)).apply(edit relay) fails Refusal.too_far
  expect relay == two_hops()
}

test "a move needs a trampoline to move, and a bare peg to put it on" {
  (from, to) = each((peg(3, 3), peg(3, 4)), (peg(0, 2), peg(0, 3)), (peg(0, 3), peg(0, 3)))
  var relay = two_hops()
  relay.place(peg(0, 3))
  before = copy relay
  expect Change.move(from, to).apply(edit relay) fails _
  expect relay == before
}

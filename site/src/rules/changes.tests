import ./canyon { basket, nest, peg }
import ./network { Arc }

fn two_hops() -> Relay {
  var relay = Relay()
  Change.link(nest(:red), peg(0, 2)).apply(edit relay)
  Change.link(peg(0, 2), peg(2, 6)).apply(edit relay)
  relay
}

test "a link places the trampolines that it needs, unless it's refused" {
  var relay = two_hops()
  expect Change.link(peg(0, 2), peg(0, 12)).apply(edit relay) fails Refusal.bad_arc(:too_far)
  expect relay.network.trampolines == Set<Stop>.of([peg(0, 2), peg(2, 6)])
}

test "a moved trampoline keeps its arcs, whose flight times change" {
  var relay = two_hops()
  Change.move(peg(0, 2), peg(0, 3)).apply(edit relay)
  expect not relay.has_trampoline(peg(0, 2))
  expect relay.network.arcs == [
    Arc { from: nest(:red), to: peg(0, 3), beats: 19 },
    Arc { from: peg(0, 3), to: peg(2, 6), beats: 15 },
  ]
}

test "a move that would overstretch one arc changes nothing" {
  var relay = two_hops()
  expect Change.move(peg(0, 2), peg(0, 0)).apply(edit relay) fails Refusal.bad_arc(:too_far)
  expect relay == two_hops()
}

test "a move needs a trampoline to move, and a bare peg to put it on" {
  (from, to) = each((peg(3, 3), peg(3, 4)), (peg(0, 2), peg(0, 3)), (peg(0, 3), peg(0, 3)))
  var relay = two_hops()
  relay.place(peg(0, 3))
  before = copy relay
  expect Change.move(from, to).apply(edit relay) fails _
  expect relay == before
}

// ## Cogs

const damsons_last = Cog { keepers: [none, none, none, none, none, none, none, :violet] }

fn one_route() -> Relay {
  var relay = two_hops()
  Change.link(peg(2, 6), peg(3, 10)).apply(edit relay)
  Change.link(peg(3, 10), basket(:red)).apply(edit relay)
  Change.set(peg(0, 2), :keep(7, :violet)).apply(edit relay)
  relay
}

test "a move takes the settings along, and a new link leaves them as they are" {
  var relay = one_route()
  Change.move(peg(0, 2), peg(0, 3)).apply(edit relay)
  Change.link(nest(:yellow), peg(0, 3)).apply(edit relay)
  expect relay.network.cogs[peg(0, 3)] == damsons_last and relay.network.cogs[peg(0, 2)] == all_open
}

test "a trampoline that's leaving can't be set, and a new one in its place is all open" {
  var relay = one_route()
  relay.lay(:red)
  expect relay.launch(:red)
  Change.remove(peg(0, 2)).apply(edit relay)
  expect relay.leaving.has(peg(0, 2))
  expect Change.set(peg(0, 2), :keep(0, :red)).apply(edit relay) fails Refusal.nothing_to_set
  Change.place(peg(0, 2)).apply(edit relay)
  expect relay.network.cogs[peg(0, 2)] == all_open
}

test "a share is among the hens whose arcs lead both to the trampoline and on from it" {
  var relay = one_route()
  Change.link(nest(:yellow), peg(0, 2)).apply(edit relay)
  Change.link(peg(3, 10), basket(:green)).apply(edit relay)
  Change.set(peg(0, 2), :share).apply(edit relay)
  expect relay.network.cogs[peg(0, 2)].keepers.all(it => it == :red)

  Change.cut(peg(2, 6), peg(3, 10)).apply(edit relay)
  expect Change.set(peg(0, 2), :share).apply(edit relay) fails Refusal.nobody_to_share
}

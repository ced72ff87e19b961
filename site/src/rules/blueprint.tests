import ./canyon { nest, peg }
import ./layouts { Layout, is_ready_made }

test "each layout is built in full, and its network is written down as it was" {
  for layout in Layout.all {
    var relay = Relay(), again = Relay()
    layout.blueprint().build(edit relay)
    written = Blueprint.of_network(relay.network)
    expect written.links == layout.blueprint().links
    written.build(edit again)
    expect again.network == relay.network
  }
}

test "an arc that can't be flown is left out, and the rest are built" {
  (near, far) = (Link { from: nest(:red), to: peg(0, 0) }, Link { from: nest(:red), to: peg(0, 9) })
  var relay = Relay()
  Blueprint { trampolines: [peg(0, 0), peg(0, 9)], links: [far, near] }.build(edit relay)
  expect Blueprint.of_network(relay.network).links == [near]
}

test "settings are written down and built again, and those of a bare peg are left out" (cog: Cog) {
  var blueprint = Blueprint { trampolines: [peg(0, 0)] }, relay = Relay()
  for column in 0..2 { blueprint.cogs[peg(0, column)] = cog }
  json.decode<Blueprint>(json.encode(blueprint)).build(edit relay)
  expect relay.network.cogs[peg(0, 0)] == cog and relay.network.cogs[peg(0, 1)] == all_open
  expect Blueprint.of_network(relay.network).cog_on(peg(0, 0)) == cog
}

test "a layout with a kept slot is the player's own, until the layout is built again" {
  var relay = Relay()
  Layout.braid.blueprint().build(edit relay)
  relay.set_cog(peg(0, 1), Cog { keepers: [none, none, :red, none, none, none, none, none] })
  expect not is_ready_made(relay.network)
  Layout.braid.blueprint().build(edit relay)
  expect is_ready_made(relay.network) and relay.network.cogs.all(cog => cog == all_open)
}

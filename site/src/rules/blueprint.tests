import ./canyon { nest, peg }
import ./layouts { Layout }

test "each layout is built in full, and its network is written down as it was" {
  for layout in Layout.all {
    var relay = Relay(), again = Relay()
    layout.blueprint().build(edit relay)
    written = Blueprint.of_network(relay.network)
    expect written.links == layout.blueprint().links
    written.build(edit again)
    expect again.network == relay.network
  }
}

test "an arc that can't be flown is left out, and the rest are built" {
  (near, far) = (Link { from: nest(:red), to: peg(0, 0) }, Link { from: nest(:red), to: peg(0, 9) })
  var relay = Relay()
  Blueprint { trampolines: [peg(0, 0), peg(0, 9)], links: [far, near] }.build(edit relay)
  expect Blueprint.of_network(relay.network).links == [near]
}

import ./canyon { basket, nest, peg }

const left = peg(0, 2)
const center = peg(2, 6)
const right = peg(3, 10)

fn one_route() -> Network {
  var network = Network()
  for stop in [left, center, right] { network.place(stop) }
  network.link(nest(:red), left)
  network.link(left, center)
  network.link(center, right)
  network.link(right, basket(:red))
  network
}

test "an arc that no egg could fly is refused, with the reason" {
  var network = one_route()
  expect network.link(basket(:red), right) fails ArcFault.bad_start
  expect network.link(peg(0, 3), left) fails ArcFault.bad_start
  expect network.link(left, nest(:red)) fails ArcFault.bad_end
  expect network.link(left, peg(0, 3)) fails ArcFault.bad_end
  expect network.link(left, left) fails ArcFault.same_stop
  expect network.link(left, center) fails ArcFault.already_linked
  expect network.link(left, right) fails ArcFault.too_far
}

test "cutting an arc leaves the one that runs the other way" {
  var network = one_route()
  network.link(center, left)
  network.cut(left, center)
  expect network.is_linked(center, left) and not network.is_linked(left, center)
  expect network.arcs.size == 4
}

test "a trampoline's arcs are removed with it" {
  var network = one_route()
  network.remove(center)
  expect network.arcs.map(arc => (arc.from, arc.to)) == [(nest(:red), left), (right, basket(:red))]
}

test "a dead end doesn't lead to the basket" {
  var network = one_route()
  network.place(peg(1, 3))
  network.link(left, peg(1, 3))
  expect network.stops_leading_to(basket(:red))
    == Set<Stop>.of([nest(:red), left, center, right, basket(:red)])
}

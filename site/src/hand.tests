import shading { vec2 }
import ./rules/canyon { basket, flight_time, nest, peg, peg_count }
import ./rules/cog { Cog }
import ./rules/layouts { Layout }
import ./rules/network { Arc }
import ./scene/curve { Curve }
import ./scene/light { Light }
import ./scene/stage { Stage, place_of }
import ./scene/trampolines
import ./world { World }

const left = peg(2, 4)
const right = peg(2, 8)
const bare = peg(3, 6)

fn after_drag(tool: Tool, from: Vec2, to: Vec2) -> Intent? {
  var network = Network()
  network.place(left)
  network.place(right)
  network.link(left, right)
  var hand = Hand { tool }
  hand.grab(from, network)
  hand.at = to
  hand.intent(network, Set())
}

fn after_tap(tool: Tool, at: Vec2) -> Intent? { after_drag(tool, at, at) }

test "a tap places a trampoline on a bare peg, or feeds a hen" {
  expect after_tap(:build, place_of(bare) + vec2(20, 25)) == Intent.change(:place(bare))
  expect after_tap(:build, place_of(nest(:blue)) - vec2(100, 20)) == Intent.feed(:blue)
  expect after_tap(:build, place_of(left)) is none
  expect after_tap(:build, vec2(800, 100)) is none
}

test "a link runs the way it's dragged, unless that's out of a basket or into a nest" {
  expect after_drag(:build, place_of(right), place_of(left)) == Intent.change(:link(right, left))
  expect after_drag(:build, place_of(left), place_of(nest(:red)))
    == Intent.change(:link(nest(:red), left))
  expect after_drag(:build, place_of(basket(:red)), place_of(bare))
    == Intent.change(:link(bare, basket(:red)))
}

test "only a trampoline can be moved, and only to a bare peg" {
  expect after_drag(:move, place_of(left), place_of(bare)) == Intent.change(:move(left, bare))
  expect after_drag(:move, place_of(left), place_of(right)) is none
  expect after_drag(:move, place_of(peg(0, 0)), place_of(bare)) is none
}

test "the scissors take a trampoline, or an arc that's tapped on its curve" {
  expect after_tap(:cut, place_of(left)) == Intent.change(:remove(left))
  expect after_tap(:cut, vec2(782, 375)) == Intent.change(:cut(left, right))
  expect after_tap(:cut, vec2(782, 550)) is none
}

test "the cog tool chooses a trampoline, and a tap anywhere else chooses none" {
  expect after_tap(:cog, place_of(left) + vec2(20, 25)) == Intent.choose_cog(left)
  for at in [place_of(bare), place_of(nest(:red)), vec2(800, 100)] {
    expect after_tap(:cog, at) == Intent.choose_cog(none)
  }
}

test "a hand that drops what it holds stays in sight, and one that's hidden keeps its place" {
  var hand = Hand {}
  hand.grab(place_of(bare), Network())
  hand.drop()
  expect hand.held is none and hand.at == place_of(bare)
  hand.hide()
  expect hand.at is none and hand.place() == place_of(bare)
}

fn there_and_back(one: Peg, other: Peg) -> Network {
  var network = Network()
  for end in [one, other] { network.place(end) }
  network.link(one, other)
  network.link(other, one)
  network
}

test "of two arcs that run both ways along one curve, the scissors can take either" {
  network = there_and_back(left, right)
  expect cut_at(vec2(700, 425), network) == Change.cut(left, right)
  expect cut_at(vec2(862, 425), network) == Change.cut(right, left)
}

// Somewhere along the arc, a tap cuts it though the hand shakes a little.
fn can_be_cut(arc: Arc, network: Network) -> Bool {
  curve = Curve(arc.from, arc.to, arc.beats)
  shakes = List.filled_by(9, k => vec2(F32(k % 3 - 1), F32(k / 3 - 1)) * 2)
  List.filled_by(arc.beats * 10, k => curve.at(F32(k) / 10)).any(at => {
    shakes.all(shake => cut_at(at + shake, network) == Change.cut(arc.from, arc.to))
  })
}

test "every arc can be cut, in each layout and in a loop between any two pegs" {
  set_time_limit(2m)
  var networks = Layout.all.map(layout => layout.blueprint().network())
  for one in 0..peg_count {
    for other in 0..one {
      if flight_time(one, other) is not none { networks.push(there_and_back(one, other)) }
    }
  }

  for network in networks {
    expect network.arcs.filter(arc => not can_be_cut(arc, network)) == []
  }
}

// This asks the shader itself what's drawn, with a trampoline on every peg. Those that the eggs
// have just struck are bent, and a cog with a kept slot is larger.
test "wherever a trampoline is drawn, the scissors take it, or nothing if it's leaving" {
  set_time_limit(5m)
  (phase, is_removed) = (each(0.0, 0.35), each(false, true))
  var blueprint = Layout.loom.blueprint()
  blueprint.trampolines = List.filled_by(peg_count, it => it)
  for kept in 0..peg_count by 2 { blueprint.cogs[kept] = Cog { keepers: [:red; 8] } }
  var world = World(blueprint)
  if is_removed {
    for removed in 0..peg_count by 3 { world.apply(:remove(removed)) }
  }

  world.ease_looks(10)
  stage = Stage { pixel: 0.1, phase: F32(phase), days: 0, light: Light.at(0) }
  drawn = trampolines.all(world)
  expect drawn.any(it => it.is_struck) and drawn.any(it => it.is_leaving) == is_removed
  for trampoline in drawn {
    own = picking.stop_at(trampoline.at) else panic("it's on a peg")
    for k in 0..80 * 80 {
      at = trampoline.at + vec2(F32(k % 80 - 40), F32(k / 80 - 40))
      if trampoline.color_at(at, stage).a == 0 { continue }
      intent = Hand { tool: :cut, at }.intent(world.relay.network, world.relay.leaving)
      if trampoline.is_leaving {
        expect (at, intent) == (at, some(Intent.spare_leaving))
      } else {
        expect (at, intent) == (at, some(Intent.change(:remove(own))))
      }
    }
  }
}

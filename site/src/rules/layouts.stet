// Ready-made networks to start from.
import ./blueprint { Blueprint, Link }
import ./breed { Breed }
import ./canyon { Cable, Peg, Stop, basket, cable_of, nest, peg }
import ./network { Network }

pub table Layout | title: Str {
  braid          | "Braid"
  loom           | "Loom"
  juggler        | "Juggler"
  bottleneck     | "Bottleneck"
  carousel       | "Carousel"
  empty          | "Empty canyon"
}

// The pegs that lie between a breed's nest and its basket.
data Route { breed: Breed, via: List<Peg> }

pub fn Layout.blueprint(self) -> Blueprint {
  var blueprint = Blueprint {}
  for route in @routes() {
    var from: Stop = nest(route.breed)
    for to in route.via {
      blueprint.trampolines.push(to)
      blueprint.links.push(Link { from, to })
      from = to
    }

    blueprint.links.push(Link { from, to: basket(route.breed) })
  }

  blueprint
}

// Such a network has none of the player's work in it, since choosing a layout builds it again.
pub fn is_ready_made(network: Network) -> Bool {
  claim if result {
    any layout in Layout.all { layout.blueprint().describes(network) }
  }

  Layout.all.any(layout => layout.blueprint().builds(network))
}

fn Layout.routes(self) -> List<Route> {
  match self {
    :braid => braid
    :loom => Breed.all.flat_map(loom_lanes)
    :juggler => Breed.all.map(switchback)
    :bottleneck => Breed.all.map(through_the_middle)
    :carousel => Breed.all.map(holding_pattern)
    :empty => []
  }
}

// Each hen has two routes, and shares some of their trampolines with her neighbors.
const braid: List<Route> = [
  Route { breed: :red, via: [peg(0, 1), peg(0, 5), peg(3, 9)] },
  Route { breed: :red, via: [peg(0, 3), peg(0, 7), peg(1, 10)] },
  Route { breed: :yellow, via: [peg(1, 1), peg(1, 5), peg(2, 9)] },
  Route { breed: :yellow, via: [peg(2, 3), peg(3, 6), peg(4, 11)] },
  Route { breed: :green, via: [peg(2, 3), peg(2, 7), peg(1, 10)] },
  Route { breed: :green, via: [peg(3, 0), peg(4, 5), peg(4, 9)] },
  Route { breed: :blue, via: [peg(4, 3), peg(3, 6), peg(2, 11)] },
  Route { breed: :blue, via: [peg(3, 2), peg(2, 5), peg(0, 9)] },
  Route { breed: :violet, via: [peg(5, 1), peg(5, 6), peg(2, 9), peg(0, 12)] },
  Route { breed: :violet, via: [peg(5, 3), peg(5, 8), peg(3, 12)] },
]

// The four cables that each breed visits in turn. No two breeds share a cable at the same stage.
table cables(breed: Breed) -> [Cable; 4] {
  :red    => [0, 2, 4, 4]
  :yellow => [1, 0, 2, 3]
  :green  => [2, 5, 5, 2]
  :blue   => [3, 4, 3, 1]
  :violet => [4, 3, 1, 0]
}

fn loom_lanes(breed: Breed) -> List<Route> {
  [a, b, c, d] = cables(breed)
  List.filled_by(3, lane => Route {
    breed,
    via: [peg(a, lane), peg(b, lane + 3), peg(c, lane + 7), peg(d, lane + 10)],
  })
}

// The eggs cross the canyon, come most of the way back, and cross it again.
fn switchback(breed: Breed) -> Route {
  [a, b, c, d] = cables(breed)
  out: List<Peg> = [peg(a, 0), peg(a, 4), peg(a, 8), peg(a, 12)]
  Route { breed, via: out + [peg(b, 7), peg(b, 2), peg(c, 6), peg(d, 10)] }
}

// By these pegs, every hen is the same number of beats from the middle. One who was farther would
// always book it first, and shut the others out.
table approach(breed: Breed) -> Peg {
  :red    => peg(0, 3)
  :yellow => peg(2, 2)
  :green  => peg(3, 2)
  :blue   => peg(4, 2)
  :violet => peg(5, 1)
}

fn through_the_middle(breed: Breed) -> Route {
  Route { breed, via: [approach(breed), peg(0, 6), peg(cables(breed)[3], 10)] }
}

// It's the bottleneck again, but with a loop in which eggs can circle until their turn comes.
fn holding_pattern(breed: Breed) -> Route {
  cable = cable_of(approach(breed))
  lap: List<Peg> = [approach(breed), peg(cable, 5), peg(cable, 9), peg(cable, 4), peg(cable, 0)]
  Route { breed, via: lap + through_the_middle(breed).via }
}

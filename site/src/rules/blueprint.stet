// A network written down, so that it can be built again.
import json { Json }
import ./canyon { Peg, Stop, peg_count }
import ./network { Network }
import ./relay { Relay }

pub data Link { from: Stop, to: Stop }
pub Link is Json

pub data Blueprint { trampolines: List<Peg> = [], links: List<Link> = [] }
pub Blueprint is Json

pub fn Blueprint.of_network(network: Network) -> Blueprint {
  var blueprint = Blueprint { links: network.arcs.map(arc => Link { from: arc.from, to: arc.to }) }
  for stop in network.trampolines { blueprint.trampolines.push(stop) }
  blueprint
}

// Takes down whatever was there. The old trampolines stay for the eggs that are in the air.
pub fn Blueprint.build(self, edit relay: Relay) {
  for peg in 0..peg_count { relay.remove(peg) }
  for peg in @trampolines { relay.place(peg) }

  // A saved blueprint may have been edited by hand, so an arc that can't be flown is left out.
  for link in @links {
    relay.link(link.from, link.to) catch _ { continue }
  }
}

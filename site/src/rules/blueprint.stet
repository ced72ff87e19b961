// A network written down, so that it can be built again.
import json { Json }
import ./canyon { Peg, Stop, peg_count }
import ./cog { Cog, all_open }
import ./network { Network }
import ./relay { Relay }

pub data Link { from: Stop, to: Stop }
pub Link is Json

// A cog that isn't listed is all open.
pub data Blueprint {
  trampolines: List<Peg> = [],
  links: List<Link> = [],
  cogs: Map<Peg, Cog> = Map(),
}

pub Blueprint is Json

fn Blueprint.cog_on(self, peg: Peg) -> Cog { @cogs.get(peg) else all_open }

// The network has just these trampolines, with these settings, and just those of these arcs that
// can be flown.
pub spec fn Blueprint.describes(self, network: Network) -> Bool {
  every peg: Peg { network.trampolines.has(peg) == @trampolines.has(peg) }
    and every peg in @trampolines { network.cogs[peg] == @cog_on(peg) }
    and every from: Stop, to: Stop {
      network.is_linked(from, to) == (@links.has(Link { from, to }) and network.can_carry(from, to))
    }
}

pub fn Blueprint.of_network(network: Network) -> Blueprint {
  claim result.describes(network)

  var blueprint = Blueprint { links: network.arcs.map(arc => Link { from: arc.from, to: arc.to }) }
  for stop in network.trampolines {
    blueprint.trampolines.push(stop)
    if network.cogs[stop] != all_open { blueprint.cogs[stop] = network.cogs[stop] }
  }

  blueprint
}

pub fn Blueprint.network(self) -> Network {
  claim @describes(result)

  var relay = Relay()
  @build(edit relay)
  relay.network
}

pub fn Blueprint.builds(self, network: Network) -> Bool {
  claim if result { @describes(network) }

  @network().is_same_as(network)
}

// Takes down whatever was there. The old trampolines stay for the eggs that are in the air.
pub fn Blueprint.build(self, edit relay: Relay) {
  claim relay.has_same_eggs_as(old relay)
  claim @describes(relay.network)

  for peg in 0..peg_count {
    invariant every stop in relay.network.trampolines { stop >= peg }

    relay.remove(peg)
  }

  for at, peg in @trampolines {
    invariant every other: Peg {
      relay.network.trampolines.has(other) == @trampolines[..at].has(other)
    }

    invariant every done in @trampolines[..at] { relay.network.cogs[done] == @cog_on(done) }

    relay.place(peg)
    relay.set_cog(peg, @cog_on(peg))
  }

  // A saved blueprint may have been edited by hand, so an arc that can't be flown is left out.
  for at, link in @links {
    invariant every from: Stop, to: Stop {
      relay.network.is_linked(from, to)
        == (@links[..at].has(Link { from, to }) and relay.network.can_carry(from, to))
    }

    relay.link(link.from, link.to) catch _ { continue }
  }
}

// So a network that's written down and built again, as by Undo or on the next visit, is the same.
pub proof fn describes_one_network(blueprint: Blueprint, one: Network, other: Network) {
  require blueprint.describes(one) and blueprint.describes(other)
  claim every stop: Stop { one.trampolines.has(stop) == other.trampolines.has(stop) }
  claim every from: Stop, to: Stop { one.is_linked(from, to) == other.is_linked(from, to) }
  claim every stop: Stop { one.cogs[stop] == other.cogs[stop] }
}

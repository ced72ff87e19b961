// The changes that a player can make to the network. Each is made whole or not at all.
import ./blueprint { Link }
import ./canyon { Peg, Stop }
import ./network { Network, Refusal }
import ./relay { Relay }

// A link puts a trampoline on either of its ends that's a bare peg. A move takes the arcs along.
pub type Change =
  | place(Peg)
  | remove(Peg)
  | link(from: Stop, to: Stop)
  | cut(from: Stop, to: Stop)
  | move(from: Peg, to: Peg)

fn Change.new_trampolines(self) -> List<Peg> {
  match self {
    :place(peg) | :move(_, peg) => [peg]
    :link(from, to) => [from, to].filter_map(stop => Peg.of(stop))
    :remove(_) | :cut(_, _) => []
  }
}

pub fn Change.new_links(self, network: Network) -> List<Link> {
  match self {
    :link(from, to) => [Link { from, to }]
    :move(from, to) => network.arcs.filter_map(arc => {
      if arc.from == from { return Link { from: to, to: arc.to } }
      if arc.to == from { Link { from: arc.from, to } } else { none }
    })
    :place(_) | :remove(_) | :cut(_, _) => []
  }
}

// Tries the change on a copy of the network.
pub fn Change.refusal(self, network: Network) -> Refusal? {
  var trial = copy network
  for peg in @new_trampolines() { trial.place(peg) }
  for link in @new_links(network) {
    trial.link(link.from, link.to) catch refusal { return refusal }
  }

  none
}

pub fn Change.apply(self, edit relay: Relay) {
  if @refusal(relay.network) is some(refusal) { fail refusal }
  for peg in @new_trampolines() { relay.place(peg) }
  for link in @new_links(relay.network) { relay.link(link.from, link.to) }
  match self {
    :remove(peg) | :move(peg, _) => relay.remove(peg)
    :cut(from, to) => relay.cut(from, to)
    :place(_) | :link(_, _) => {}
  }
}

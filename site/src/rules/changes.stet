// The changes that a player can make to the network. Each is made whole or not at all.
import ./blueprint { Link }
import ./breed { Breed }
import ./canyon { Peg, Stop, flight_time, is_basket, is_nest }
import ./cog { Cog, Setting, all_open }
import ./network { ArcFault, Network }
import ./relay { Relay }

// A link puts a trampoline on either of its ends that's a bare peg. A move takes the arcs and
// the settings along.
pub type Change =
  | place(Peg)
  | remove(Peg)
  | link(from: Stop, to: Stop)
  | cut(from: Stop, to: Stop)
  | move(from: Peg, to: Peg)
  | set(peg: Peg, setting: Setting)

pub type Refusal =
  | bad_arc(ArcFault)
  | nothing_to_move
  | peg_taken
  | nothing_to_set
  | nobody_to_share

fn Change.new_trampolines(self) -> List<Peg> {
  claim every peg: Peg { result.has(peg) == @adds_trampoline(peg) }

  match self {
    :place(peg) | :move(_, peg) => [peg]
    :link(from, to) => [from, to].filter_map(stop => Peg.of(stop))
    :remove(_) | :cut(_, _) | :set(_, _) => []
  }
}

pub fn Change.new_links(self, network: Network) -> List<Link> {
  claim if @is_allowed(network) { result.all_distinct(link => link) }
  claim every link: Link { result.has(link) == @adds_arc(link.from, link.to, network) }

  match self {
    :link(from, to) => [Link { from, to }]
    :move(from, to) => network.arcs.filter_map(arc => {
      if arc.from == from { return Link { from: to, to: arc.to } }
      if arc.to == from { Link { from: arc.from, to } } else { none }
    })
    :place(_) | :remove(_) | :cut(_, _) | :set(_, _) => []
  }
}

// Tries the change on a copy of the network.
pub fn Change.refusal(self, network: Network) -> Refusal? {
  claim (result is none) == @is_allowed(network)

  if self is :move(from, to) {
    if not network.trampolines.has(from) { return :nothing_to_move }
    if network.trampolines.has(to) { return :peg_taken }
  }

  if self is :set(peg, setting) {
    if not network.trampolines.has(peg) { return :nothing_to_set }
    if setting == :share and network.hens_through(peg).is_empty() { return :nobody_to_share }
  }

  var trial = copy network
  (pegs, links) = (@new_trampolines(), @new_links(network))
  for at, peg in pegs {
    invariant is_extended(trial, network, pegs[..at], [])

    trial.place(peg)
  }

  for at, link in links {
    invariant is_extended(trial, network, pegs, links[..at])
    invariant every done in links[..at] { not network.is_linked(done.from, done.to) }

    trial.link(link.from, link.to) catch fault { return :bad_arc(fault) }
  }

  none
}

pub fn Change.apply(self, edit relay: Relay) {
  spec before = old relay.network
  claim relay.has_same_eggs_as(old relay)
  claim succeeds == @is_allowed(before)
  claim if fails { identical(relay, old relay) } else { @turns(before, relay.network) }

  if @refusal(relay.network) is some(refusal) { fail refusal }
  (pegs, links) = (@new_trampolines(), @new_links(relay.network))
  for at, peg in pegs {
    invariant is_extended(relay.network, before, pegs[..at], [])

    relay.place(peg)
  }

  for at, link in links {
    invariant is_extended(relay.network, before, pegs, links[..at])

    // The trial has shown that this can't fail.
    prove @adds_arc(link.from, link.to, before) and not links[..at].has(link)
    prove relay.network.can_carry(link.from, link.to)
    relay.link(link.from, link.to) catch fault { fail Refusal.bad_arc(fault) }
  }

  spec extended = relay.network
  prove every a: Stop, b: Stop {
    extended.is_linked(a, b) == (before.is_linked(a, b) or @adds_arc(a, b, before))
  }

  prove identical(extended.cogs, before.cogs)
  prove if self is :set(_, _) { identical(extended, before) }
  match self {
    :remove(peg) => relay.remove(peg)
    :move(from, to) => {
      relay.set_cog(to, copy relay.network.cogs[from])
      relay.remove(from)
    }
    :cut(from, to) => relay.cut(from, to)
    :set(peg, setting) =>
      relay.set_cog(peg, setting.apply(relay.network.cogs[peg], relay.network.hens_through(peg)))
    :place(_) | :link(_, _) => {}
  }

  prove every a: Stop, b: Stop {
    relay.network.is_linked(a, b) == (extended.is_linked(a, b) and not @takes_arc(a, b))
  }

  prove every stop: Stop { @leaves_cog(stop, before, relay.network.cogs[stop]) }
}

// The network is the one before, with these trampolines and arcs added.
spec fn is_extended(network: Network, before: Network, pegs: [Peg], links: [Link]) -> Bool {
  every peg: Peg {
    network.trampolines.has(peg) == (before.trampolines.has(peg) or pegs.has(peg))
  }
    and every from: Stop, to: Stop {
      network.is_linked(from, to) == (before.is_linked(from, to) or links.has(Link { from, to }))
    }
}

// ## What each change should do

// A move takes a trampoline to a bare peg. A setting needs a trampoline that isn't leaving, and a
// share needs a hen. Otherwise a change is refused only for the sake of an arc that it would add.
pub spec fn Change.is_allowed(self, network: Network) -> Bool {
  if self is :move(start, end) {
    if not network.trampolines.has(start) or network.trampolines.has(end) { return false }
  }

  if self is :set(peg, setting) {
    return network.trampolines.has(peg) and (setting != :share or sharers(peg, network).size > 0)
  }

  every from: Stop, to: Stop {
    if @adds_arc(from, to, network) {
      not is_basket(from)
        and not is_nest(to)
        and from != to
        and flight_time(from, to) is not none
        and not network.is_linked(from, to)
    }
  }
}

// The two networks differ by this change, and by nothing else.
pub spec fn Change.turns(self, before: Network, after: Network) -> Bool {
  every stop: Stop {
    after.trampolines.has(stop)
      == ((before.trampolines.has(stop) or @adds_trampoline(stop)) and not @takes_trampoline(stop))
  }
    and every a: Stop, b: Stop {
      after.is_linked(a, b)
        == ((before.is_linked(a, b) or @adds_arc(a, b, before)) and not @takes_arc(a, b))
    }
    and every stop: Stop { @leaves_cog(stop, before, after.cogs[stop]) }
}

// A move neither makes nor loses a trampoline, an arc or a setting. It's as if two pegs had changed
// places.
pub proof fn move_keeps_everything(from: Peg, to: Peg, before: Network, after: Network) {
  require Change.move(from, to).is_allowed(before) and Change.move(from, to).turns(before, after)
  claim every stop: Stop {
    after.trampolines.has(swapped(stop, from, to)) == before.trampolines.has(stop)
  }

  claim every a: Stop, b: Stop {
    after.is_linked(swapped(a, from, to), swapped(b, from, to)) == before.is_linked(a, b)
  }

  claim every stop: Stop { after.cogs[swapped(stop, from, to)] == before.cogs[stop] }
}

spec fn swapped(stop: Stop, one: Peg, other: Peg) -> Stop {
  if stop == one { other } else if stop == other { one } else { stop }
}

spec fn Change.adds_trampoline(self, stop: Stop) -> Bool {
  match self {
    :place(peg) | :move(_, peg) => stop == peg
    :link(from, to) => canyon.is_peg(stop) and (stop == from or stop == to)
    :remove(_) | :cut(_, _) | :set(_, _) => false
  }
}

spec fn Change.takes_trampoline(self, stop: Stop) -> Bool {
  match self {
    :remove(peg) | :move(peg, _) => stop == peg
    :place(_) | :link(_, _) | :cut(_, _) | :set(_, _) => false
  }
}

spec fn Change.adds_arc(self, a: Stop, b: Stop, network: Network) -> Bool {
  match self {
    :link(from, to) => a == from and b == to
    :move(from, to) =>
      (a == to and network.is_linked(from, b)) or (b == to and network.is_linked(a, from))
    :place(_) | :remove(_) | :cut(_, _) | :set(_, _) => false
  }
}

spec fn Change.takes_arc(self, a: Stop, b: Stop) -> Bool {
  self == Change.cut(a, b) or @takes_trampoline(a) or @takes_trampoline(b)
}

spec fn Change.leaves_cog(self, stop: Stop, network: Network, cog: Cog) -> Bool {
  match self {
    :set(peg, setting) if stop == peg =>
      setting.turns(network.cogs[peg], cog, sharers(peg, network))
    :move(from, to) if stop == to => cog == network.cogs[from]
    else => cog == (if @takes_trampoline(stop) { all_open } else { network.cogs[stop] })
  }
}

spec fn sharers(peg: Peg, network: Network) -> [Breed] {
  Breed.all.filter(breed => network.is_on_route(breed, peg))
}

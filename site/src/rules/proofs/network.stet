part of network

// Each round of a walk finds the stops that are one more hop away. It can't go on finding new ones
// for ever, and once it finds none, no run of arcs leaves those that it has.

proof fn has_grown(before: Set<Stop>, found: Set<Stop>, added: Stop) {
  require found.has(added) and not before.has(added) and every stop in before { found.has(stop) }
  claim before.size < found.size <= stop_count

  pigeonhole(before.keys(), stop => stop, found.keys())
  pigeonhole_in_range(found.keys(), stop => stop, 0, stop_count)
}

proof fn is_within_more(network: Network, hops: Size, more: Size, from: Stop, to: Stop) {
  about network.is_within(hops, from, to), network.is_within(more, from, to)
  claim if hops <= more and network.is_within(hops, from, to) { network.is_within(more, from, to) }

  if 0 < hops <= more {
    prove every arc in network.arcs {
      if network.is_within(hops - 1, arc.to, to) { network.is_within(more - 1, arc.to, to) }
    } by {
      is_within_more(network, hops - 1, more - 1, arc.to, to)
    }
  }
}

proof fn goes_one_further(network: Network, hops: Size, from: Stop, last: Arc) {
  require network.arcs.has(last) and hops <= stop_count
  claim if network.is_within(hops, from, last.from) { network.is_within(hops + 1, from, last.to) }

  if hops > 0 {
    prove every arc in network.arcs {
      if network.is_within(hops - 1, arc.to, last.from) { network.is_within(hops, arc.to, last.to) }
    } by {
      goes_one_further(network, hops - 1, arc.to, last)
    }
  }
}

proof fn has_no_way_in(network: Network, stops: Set<Stop>, hops: Size, from: Stop, to: Stop) {
  require stops.has(to)
    and every arc in network.arcs { stops.has(arc.from) or not stops.has(arc.to) }
  claim if network.is_within(hops, from, to) { stops.has(from) }

  if hops > 0 {
    prove every arc in network.arcs {
      if network.is_within(hops - 1, arc.to, to) { stops.has(arc.to) }
    } by {
      has_no_way_in(network, stops, hops - 1, arc.to, to)
    }
  }
}

proof fn has_no_way_out(network: Network, stops: Set<Stop>, hops: Size, from: Stop, to: Stop) {
  require every arc in network.arcs { stops.has(arc.to) or not stops.has(arc.from) }
  claim if stops.has(from) and network.is_within(hops, from, to) { stops.has(to) }

  if hops > 0 {
    prove every arc in network.arcs {
      if stops.has(arc.to) and network.is_within(hops - 1, arc.to, to) { stops.has(to) }
    } by {
      has_no_way_out(network, stops, hops - 1, arc.to, to)
    }
  }
}

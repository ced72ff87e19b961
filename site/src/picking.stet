// Finds what the pointer is on.
import shading { Vec2, vec2 }
import ./rules/canyon { Peg, Stop, is_basket, is_nest, stop_count }
import ./rules/flight { Flight }
import ./rules/network { Arc, Network }
import ./scene/curve { Curve }
import ./scene/eggs { Egg }
import ./scene/shapes { stroke }
import ./scene/stage { place_of }
import ./scene/trampolines
import ./world { World }

// It's generous, so that a finger can't land between two pegs.
const stop_reach: F32 = 50
const arc_reach: F32 = 14
const trampoline_reach: F32 = 26

const stops: List<Stop> = List.filled_by(stop_count, stop => stop)

pub fn stop_at(at: Vec2) -> Stop? {
  stops
    .filter(stop => distance_to_stop(at, stop) < stop_reach)
    .min_by(stop => distance_to_stop(at, stop))
}

// The next stop that lies more that way than to either side of it.
pub fn stop_toward(at: Vec2, way: Vec2) -> Stop? {
  stops
    .filter(stop => {
      offset = place_of(stop) - at
      offset.dot(way) > offset.dot(way.perpendicular()).abs()
    })
    .min_by(stop => (place_of(stop) - at).length())
}

// The one of these trampolines that the place is on, or is close to the middle of.
pub fn trampoline_at(at: Vec2, among: Set<Stop>) -> Peg? {
  stop = try stop_at(at)
  is_on = trampolines.covers(stop, at) or distance_to_stop(at, stop) <= trampoline_reach
  if is_on and among.has(stop) { Peg.of(stop) } else { none }
}

// A nest or a basket takes in its whole ledge.
fn distance_to_stop(at: Vec2, stop: Stop) -> F32 {
  center = place_of(stop) + vec2(0, 8)
  depth: F32 = if is_nest(stop) { -110 } else if is_basket(stop) { 110 } else { 0 }
  stroke(at, center, center + vec2(depth, -depth.abs() / 10), 0)
}

// An arc and its reverse share one curve, so each has the half that it starts from.
pub fn arc_at(at: Vec2, network: Network) -> Arc? {
  nearest = try network.arcs
    .filter(arc => distance_to_arc(at, arc) < arc_reach)
    .min_by(arc => distance_to_arc(at, arc))
  network.arcs
    .filter(arc => arc == nearest or (arc.from == nearest.to and arc.to == nearest.from))
    .min_by(arc => distance_to_stop(at, arc.from))
}

fn distance_to_arc(at: Vec2, arc: Arc) -> F32 {
  curve = Curve(arc.from, arc.to, arc.beats)
  var nearest = (at - curve.from).length()
  for beat in 0..arc.beats {
    nearest = min(nearest, stroke(at, curve.at(F32(beat)), curve.at(F32(beat + 1)), 0))
  }

  nearest
}

pub fn egg_nearest(at: Vec2, world: World) -> Flight? {
  world.relay.timetable.flights.min_by(
    flight => (Egg(flight, world.beat(), world.phase).at - at).length()
  )
}

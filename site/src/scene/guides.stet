// Rings and bold threads, which show where the hand is, what it's about to do, and where a followed
// egg is going.
import shading { Quad, Rgba, Vec2, abs, rgba, vec2 }
import ../hand { Hand }
import ../picking
import ../rules/canyon { Stop, flight_time, longest_flight, peg_count }
import ../rules/changes { Change }
import ../rules/flight { Flight }
import ../rules/network { Network }
import ../tune
import ../world { World }
import ./arcs { Piece, thread }
import ./cables { knob_radius, peg_drop }
import ./curve { Curve }
import ./eggs { Egg }
import ./ink { Figure }
import ./shapes { circle }
import ./stage { Stage, color_of, place_of }

const welcome = rgba(1, 1, 1, 1)
const warning = rgba(1, 0.08, 0.06, 1)
const faint = rgba(1, 0.9, 0.6, 0.5)

pub data Ring { at: Vec2, radius: F32, color: Rgba }
pub data Guides { rings: List<Ring> = [], threads: List<Piece> = [] }

pub fn Guides.new(world: World, hand: Hand, followed: Flight?, scale: F32) -> Guides {
  network = world.relay.network
  var guides = Guides {}
  if followed is some(flight) { guides.trace_flight(flight, world) }
  if hand.at is some(at) {
    guides.rings.push(Ring { at, radius: 9, color: welcome })
    if picking.stop_at(at) is some(stop) { guides.light_arcs_of(stop, network) }
  }

  if hand.held is some(held) {
    guides.ring(held, welcome)
    if hand.tool == :build {
      guides.mark_pegs_in_reach(held, network, knob_radius(scale) + 4.8)
    }
  }

  if hand.intent(network, world.relay.leaving) is some(:change(change)) {
    guides.show(change, network)
  }

  guides
}

// It's the one whose slots are shown.
pub fn Guides.show_cog(edit self, peg: Stop) { @ring(peg, welcome) }

// A ripple spreads from each trampoline that's sounding a note.
pub fn Guides.show_tune(edit self, world: World) {
  for peg in tune.ringing(world.relay.timetable) {
    @rings.push(Ring {
      at: place_of(peg),
      radius: 28 + world.phase * 16,
      color: faint.rgb().with_alpha(1 - world.phase),
    })
  }
}

fn Guides.show(edit self, change: Change, network: Network) {
  color = if change.refusal(network) is none { welcome } else { warning }
  for link in change.new_links(network) { @arc(link.from, link.to, color) }
  match change {
    :place(peg) | :move(_, peg) | :set(peg, _) => @ring(peg, color)
    :link(from, to) => for stop in [from, to] { @ring(stop, color) }
    :remove(peg) => @ring(peg, warning)
    :cut(from, to) => @arc(from, to, warning)
  }
}

fn Guides.trace_flight(edit self, flight: Flight, world: World) {
  if flight.arrival() <= world.beat() { return }
  for i in 1..flight.chain.size {
    (from, to) = (flight.chain[i - 1], flight.chain[i])
    if to.beat <= world.beat() { continue }
    @arc(from.stop, to.stop, welcome)
    @ring(to.stop, color_of(flight.breed).opaque())
  }

  @rings.push(Ring { at: Egg(flight, world.beat(), world.phase).at, radius: 14, color: welcome })
}

fn Guides.light_arcs_of(edit self, stop: Stop, network: Network) {
  for arc in network.arcs {
    if arc.from == stop or arc.to == stop { @arc(arc.from, arc.to, faint) }
  }
}

fn Guides.mark_pegs_in_reach(edit self, from: Stop, network: Network, radius: F32) {
  for peg in 0..peg_count {
    if flight_time(from, peg) is none or network.trampolines.has(peg) { continue }
    @rings.push(Ring { at: place_of(peg) + vec2(0, peg_drop), radius, color: faint })
  }
}

fn Guides.ring(edit self, stop: Stop, color: Rgba) {
  @rings.push(Ring { at: place_of(stop) + vec2(0, 10), radius: 34, color })
}

fn Guides.arc(edit self, from: Stop, to: Stop, color: Rgba) {
  @threads.append(thread(Curve(from, to, flight_time(from, to) else longest_flight), color, 2))
}

pub Ring is Figure {
  fn quad(self) -> Quad { Quad.square(@at, @radius + 6) }

  fn color_at(self, at: Vec2, stage: Stage) -> Rgba {
    @color.rgb().opaque() * (@color.a * stage.cover(abs(circle(at, @at, @radius)) - 1.5))
  }
}

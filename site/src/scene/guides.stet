// Shows what the hand is about to do, with rings around stops and bold threads along arcs.
import shading { Quad, Rgba, Vec2, abs, rgba, vec2 }
import ../hand { Hand }
import ../rules/canyon { Stop, flight_time, longest_flight, peg_count }
import ../rules/changes { Change }
import ../rules/network { Network }
import ./arcs { Piece, thread }
import ./cables { peg_drop }
import ./curve { Curve }
import ./ink { Figure }
import ./shapes { circle }
import ./stage { Stage, place_of }

const welcome = rgba(1, 1, 1, 1)
const warning = rgba(1, 0.08, 0.06, 1)
const in_reach = rgba(1, 0.9, 0.6, 0.5)

pub data Ring { at: Vec2, radius: F32, color: Rgba }
pub data Guides { rings: List<Ring> = [], threads: List<Piece> = [] }

pub fn Guides.new(hand: Hand, network: Network) -> Guides {
  var guides = Guides {}
  if hand.held is some(held) {
    guides.ring(held, welcome)
    if hand.tool == :build { guides.mark_pegs_in_reach(held, network) }
  }

  if hand.intent(network) is some(:change(change)) { guides.show(change, network) }
  guides
}

fn Guides.show(edit self, change: Change, network: Network) {
  color = if change.refusal(network) is none { welcome } else { warning }
  for link in change.new_links(network) { @arc(link.from, link.to, color) }
  match change {
    :place(peg) | :move(_, peg) => @ring(peg, color)
    :link(from, to) => for stop in [from, to] { @ring(stop, color) }
    :remove(peg) => @ring(peg, warning)
    :cut(from, to) => @arc(from, to, warning)
  }
}

fn Guides.mark_pegs_in_reach(edit self, from: Stop, network: Network) {
  for peg in 0..peg_count {
    if flight_time(from, peg) is none or network.trampolines.has(peg) { continue }
    @rings.push(Ring { at: place_of(peg) + vec2(0, peg_drop), radius: 7, color: in_reach })
  }
}

fn Guides.ring(edit self, stop: Stop, color: Rgba) {
  @rings.push(Ring { at: place_of(stop) + vec2(0, 10), radius: 34, color })
}

fn Guides.arc(edit self, from: Stop, to: Stop, color: Rgba) {
  @threads.append(thread(Curve(from, to, flight_time(from, to) else longest_flight), color, 2))
}

pub Ring is Figure {
  fn quad(self) -> Quad { Quad.square(@at, @radius + 6) }

  fn color_at(self, at: Vec2, stage: Stage) -> Rgba {
    @color.rgb().opaque() * (@color.a * stage.cover(abs(circle(at, @at, @radius)) - 1.5))
  }
}

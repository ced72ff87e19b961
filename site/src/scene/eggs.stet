// The eggs in the air. They have no motion of their own, since the timetable says where each one
// is.
import math { tau }
import shading { Quad, Rgb, Rgba, Vec2, direction, smoothstep, vec2, white }
import ../rules/flight { Flight }
import ../rules/timetable { Timetable }
import ./curve { Curve, egg_radius }
import ./ink { Figure, Ink }
import ./shapes
import ./stage { Stage, color_of }

// Its streak reaches back to `tail`.
pub data Egg { at: Vec2, tail: Vec2, angle: F32, color: Rgb }

pub fn Egg.new(flight: Flight, beat: Int, phase: F32) -> Egg {
  next = flight.chain.partition_point(landing => landing.beat <= beat)
  (from, to) = (flight.chain[next - 1], flight.chain[next])
  curve = Curve(from.stop, to.stop, to.beat - from.beat)
  flown = F32(beat - from.beat) + phase

  // An egg turns one somersault on each hop, so it always lands on its broad end.
  turn: F32 = if curve.to.x < curve.from.x { -tau } else { tau }
  Egg {
    at: curve.at(flown),
    tail: curve.at(max(flown - 0.6, 0)),
    angle: turn * flown / curve.beats,
    color: color_of(flight.breed),
  }
}

pub fn all(timetable: Timetable, phase: F32) -> List<Egg> {
  timetable.flights.map(flight => Egg(flight, timetable.beat, phase))
}

const halo_radius: F32 = 17

pub Egg is Figure {
  fn quad(self) -> Quad {
    Quad.square((@at + @tail) / 2, (@at - @tail).length() / 2 + halo_radius)
  }

  fn color_at(self, at: Vec2, stage: Stage) -> Rgba {
    var ink = Ink(stage, glow: 0.85)
    distance = (at - @at).length()
    freshness = smoothstep((@at - @tail).length() + 1, 0, distance)
    ink.fill(shapes.stroke(at, @tail, @at, 3.6 * freshness), @color, opacity: 0.55 * freshness)
    ink.shine(@color * (smoothstep(halo_radius, 0, distance).powi(2) * 0.4 * stage.light.night))
    paint(edit ink, (at - @at).rotate(direction(-@angle)), egg_radius, @color)
    ink.color
  }
}

// `at` is measured from the egg's center.
pub fn paint(edit ink: Ink, at: Vec2, radius: F32, color: Rgb) {
  from_highlight = (at / radius - vec2(-0.3, -0.45)).length()
  shell = (color * (1 - 0.45 * smoothstep(0.7, 1.8, from_highlight))).mix(
    white,
    0.7 * smoothstep(0.55, 0.1, from_highlight),
  )
  ink.outlined(shapes.egg(at, Vec2.zero(), radius), shell)
}

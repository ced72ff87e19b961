// The cables across the canyon, and the pegs along them.
import shading { Quad, Rgb, Rgba, Vec2, abs, clamp, round, smoothstep, srgb, vec2 }
import ../rules/canyon { cable_count, cable_gap, cable_tautness, middle, peg_count, top_cable_y }
import ./ink { Figure, Ink }
import ./shapes { circle }
import ./stage { Stage, place_of }

// A trampoline stands on its peg, so the cable runs this far below where the eggs land.
pub const peg_drop: F32 = 21
pub const brass = srgb(0xe0b060)

pub fn over(behind: Rgb, at: Vec2, stage: Stage) -> Rgb {
  rise = (at.x - F32(middle)).powi(2) / F32(cable_tautness)
  level = (at.y + rise - peg_drop - F32(top_cable_y)) / F32(cable_gap)
  distance = abs(level - clamp(round(level), 0, F32(cable_count - 1))) * F32(cable_gap)
  behind.mix(behind * 0.3, stage.cover(distance - 0.7))
}

pub data Knob { at: Vec2 }

pub fn knobs() -> List<Knob> {
  List.filled_by(peg_count, peg => Knob { at: place_of(peg) + vec2(0, peg_drop) })
}

pub Knob is Figure {
  fn quad(self) -> Quad { Quad.square(@at, 9) }

  fn color_at(self, at: Vec2, stage: Stage) -> Rgba {
    var ink = Ink(stage)
    ink.outlined(circle(at, @at, 2.2), brass * 0.6)
    ink.shine(brass * (smoothstep(9, 0, (at - @at).length()).powi(3) * 0.2 * stage.light.night))
    ink.color
  }
}

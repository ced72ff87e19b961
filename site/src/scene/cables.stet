// The cables across the canyon, and the pegs along them.
import shading { Quad, Rgb, Rgba, Vec2, abs, clamp, round, smoothstep, srgb, vec2 }
import ../rules/canyon { cable_count, cable_gap, cable_tautness, middle, peg_count, top_cable_y }
import ./ink { Figure, Ink }
import ./shapes { circle }
import ./stage { Stage, place_of }

// A trampoline stands on its peg, so the cable runs this far below where the eggs land.
pub const peg_drop: F32 = 21
pub const brass = srgb(0xe0b060)
const polished = srgb(0xffe2a8)

pub fn over(behind: Rgb, at: Vec2, stage: Stage) -> Rgb {
  rise = (at.x - F32(middle)).powi(2) / F32(cable_tautness)
  level = (at.y + rise - peg_drop - F32(top_cable_y)) / F32(cable_gap)
  distance = abs(level - clamp(round(level), 0, F32(cable_count - 1))) * F32(cable_gap)
  behind.mix(behind * 0.3, stage.cover(distance - 0.7))
}

// Where the canyon is drawn small, as on an upright phone, the pegs grow and brighten so that they
// can still be found. `scale` is how many of its units a CSS pixel covers.
fn boldness(scale: F32) -> F32 { smoothstep(2, 4.5, scale) }

pub fn knob_radius(scale: F32) -> F32 { 2.2 + 6.3 * boldness(scale) }

pub data Knob { at: Vec2, radius: F32, boldness: F32 }

pub fn knobs(scale: F32) -> List<Knob> {
  List.filled_by(peg_count, peg => Knob {
    at: place_of(peg) + vec2(0, peg_drop),
    radius: knob_radius(scale),
    boldness: boldness(scale),
  })
}

pub Knob is Figure {
  fn quad(self) -> Quad { Quad.square(@at, @radius + 6.8) }

  fn color_at(self, at: Vec2, stage: Stage) -> Rgba {
    var ink = Ink(stage, glow: 0.3 + 0.6 * @boldness)
    ink.outlined(circle(at, @at, @radius), (brass * 0.6).mix(polished, @boldness))
    ink.shine(brass * (smoothstep(9, 0, (at - @at).length()).powi(3) * 0.2 * stage.light.night))
    ink.color
  }
}

// The curve that an egg flies from one stop to the next.
import shading { Vec2, vec2 }
import ../rules/canyon { Stop }
import ./stage { place_of }

// Every egg falls by the same gravity, so a longer flight has to go higher.
const gravity: F32 = 6.2

pub const egg_radius: F32 = 5.6

pub data Curve { from: Vec2, to: Vec2, beats: F32 }

// It's the curve of the egg's center, which is a little above whatever it lands on.
pub fn Curve.new(from: Stop, to: Stop, beats: Int) -> Curve {
  lift = vec2(0, egg_radius)
  Curve { from: place_of(from) - lift, to: place_of(to) - lift, beats: F32(beats) }
}

pub fn Curve.at(self, beat: F32) -> Vec2 {
  @from.mix(@to, beat / @beats) - vec2(0, gravity / 2 * beat * (@beats - beat))
}

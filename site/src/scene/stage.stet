// What every shader knows about the frame that's being drawn.
import shading { Rgb, Vec2, saturate, srgb, vec2 }
import ../rules/breed { Breed }
import ../rules/canyon { Stop }
import ./light { Light }

// `pixel` is a pixel's width in the canyon's units, and `phase` is how much of this beat has gone.
pub data Stage { pixel: F32, phase: F32, days: F32, light: Light }

// How much of a pixel a shape covers, given the pixel's distance outside it.
pub fn Stage.cover(self, distance: F32) -> F32 { saturate(0.5 - distance / @pixel) }

pub fn place_of(stop: Stop) -> Vec2 {
  point = canyon.position(stop)
  vec2(F32(point.x), F32(point.y))
}

const breed_colors: [Rgb; _] = [
  srgb(0xff5a4f), srgb(0xffd23e), srgb(0x5fe08a), srgb(0x4fc3ff), srgb(0xe2a0ff),
]

pub fn color_of(breed: Breed) -> Rgb { breed_colors[Int(breed)] }

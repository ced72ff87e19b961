// Keeps the second half of a double click from cutting whatever lay behind the first.
import shading { Vec2 }

// So soon after a cut, and so near it, a tap is the rest of a double click.
const repeat_ms = 500.0
const repeat_pixels: F32 = 10

// Times are in milliseconds, on the clock that stamps events.
data Cut { at: Vec2, time: F64 }

pub type RecentCuts { cuts: List<Cut> = [] }

pub fn RecentCuts.new() -> RecentCuts { RecentCuts {} }

pub fn RecentCuts.add(edit self, at: Vec2, time: F64) { @cuts.push(Cut { at, time }) }

// It also forgets the cuts that are too old to matter. A pixel is `scale` of the canyon's units.
pub fn RecentCuts.is_repeated_by(edit self, at: Vec2, time: F64, scale: F32) -> Bool {
  @cuts.retain(cut => time - cut.time < repeat_ms)
  @cuts.any(cut => ((cut.at - at).length() / scale).round() <= repeat_pixels)
}

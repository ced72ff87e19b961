// The arcs are drawn as threads, in short pieces. A pulse runs along each, to show its direction.
import shading { Quad, Rgb, Rgba, Vec2, abs, fract, srgb }
import ../rules/network { Network }
import ./curve { Curve }
import ./stage { Stage }

const pieces_per_beat = 3
const thread_color = srgb(0xfff0d8)

// `beat` is how far along its curve the piece starts.
pub data Piece { curve: Curve, beat: F32, color: Rgba, radius: F32 }

pub fn thread(curve: Curve, color: Rgba, radius: F32) -> List<Piece> {
  count = curve.beats.to_int_clamped(0, 100) * pieces_per_beat
  List.filled_by(count, k => Piece { curve, beat: F32(k) / pieces_per_beat, color, radius })
}

pub fn all(network: Network) -> List<Piece> {
  network.arcs.flat_map(
    arc => thread(Curve(arc.from, arc.to, arc.beats), thread_color.with_alpha(0.36), 0.6)
  )
}

pub fn Piece.quad(self, stage: Stage) -> Quad {
  (from, to) = (@curve.at(@beat), @curve.at(@beat + 1.0 / pieces_per_beat))
  sideways = (to - from).normalize_or_zero().perpendicular()
  Quad {
    center: (from + to) / 2,
    across: (to - from) / 2,
    down: sideways * (@radius + stage.pixel),
  }
}

pub fn Piece.color_at(self, uv: Vec2, stage: Stage) -> Rgba {
  distance = abs(uv.y * 2 - 1) * (@radius + stage.pixel) - @radius
  pulse = fract(@beat + uv.x / pieces_per_beat - stage.phase)
  @color.rgb().with_alpha(@color.a * stage.cover(distance) * (0.45 + 0.55 * pulse))
}

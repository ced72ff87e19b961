// The parts that the hens' ledges and the baskets' have in common.
import shading { Rgb, Vec2, srgb, vec2 }
import ./eggs
import ./ink { Ink }
import ./landscape { ledge_drop }
import ./shapes { box, stroke }

pub const straw = srgb(0xe2b25c)
const wood = srgb(0x8a5a38)

// `at` is measured from the ledge's stop, with x running toward the middle of the canyon.
pub fn paint_plank(edit ink: Ink, at: Vec2) {
  ink.outlined(stroke(at, vec2(24, ledge_drop + 4), vec2(2, ledge_drop + 22), 2), wood * 0.6)
  ink.outlined(box(at, vec2(-54, ledge_drop + 3), vec2(86, 3), 1.5), wood)
}

// A pyramid of up to 15 eggs, which fills from the bottom. `at` is measured from its foot.
pub fn paint_pile(edit ink: Ink, at: Vec2, count: F32, color: Rgb) {
  if box(at, vec2(0, -20), vec2(24, 23), 0) > 0 { return }
  var row: F32 = 0, column: F32 = 0, painted: F32 = 0
  while painted < count {
    eggs.paint(edit ink, at - vec2((column + row / 2 - 2) * 8.8, -5.5 - row * 7.4), 4.2, color)
    painted += 1
    column += 1
    if column + row > 4.5 { (row, column) = (row + 1, 0) }
  }
}

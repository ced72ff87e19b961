// Looks at the picture. Places are in the canyon's units.
import shading { Vec2, vec2 }
import test_tabs { BrowserTab, TestColor, css, wait }
import ../camera { Band, Camera }
import ../rules/breed { Breed }
import ../rules/canyon { Stop }
import ../scene/stage { place_of }

pub fn draw(tab: BrowserTab) {
  tab.set_gpu_drawing(true)
  wait(340ms)
  tab.set_gpu_drawing(false)
}

// The test's own copy of the page's camera. The tests that read pixels check that the two agree.
pub data Framing { camera: Camera, window: Vec2 }

// How many pixels one of the canyon's units takes.
pub fn Framing.unit(self) -> F32 { @window.x / @camera.shown().size.x }

pub fn Framing.pixel_of(self, at: Vec2) -> (F64, F64) {
  pixel = (at - @camera.shown().top_left) * @unit()
  (F64(pixel.x), F64(pixel.y))
}

// It isn't zoomed in.
pub fn framing(tab: BrowserTab) -> Framing {
  canvas = tab.bounding_box(css("canvas"))
  window = vec2(F32(canvas.width), F32(canvas.height))
  (header, footer) = (tab.bounding_box(css("header")), tab.bounding_box(css("footer")))
  var camera = Camera()
  camera.resize(window, Band { top: F32(header.y + header.height), bottom: F32(footer.y) })
  Framing { camera, window }
}

pub fn color(tab: BrowserTab, at: Vec2) -> TestColor {
  (x, y) = framing(tab).pixel_of(at)
  tab.color_at(css("canvas"), x, y)
}

pub fn brightness(seen: TestColor) -> Int { seen.r + seen.g + seen.b }

pub fn is_color_of(breed: Breed, seen: TestColor) -> Bool {
  (r, g, b) = (seen.r, seen.g, seen.b)
  match breed {
    :red => r > 200 and r > g + 30 and (g - b).abs() < 25
    :yellow => r > 200 and g > 160 and g > b + 20 and r < g + 65
    :green => g > 170 and g > r + 20 and g > b + 15
    :blue => b > 180 and b > g + 10 and g > r + 15
    :violet => b > 190 and r > 180 and r > g + 15
  }
}

// A thread is thinner than a pixel, so this looks across it for one that's brighter than both ends.
pub fn shows_thread(tab: BrowserTab, at: Vec2) -> Bool {
  across = List.filled_by(5, k => brightness(color(tab, at + vec2(F32(k - 2) * 2, 0))))
  across.any(level => level > max(across[0], across[4]) + 40)
}

pub fn color_by(tab: BrowserTab, stop: Stop, right: F32, down: F32) -> TestColor {
  color(tab, place_of(stop) + vec2(right, down))
}

// It looks at both ends of the rim, since an egg may be in front of one.
pub fn shows_trampoline(tab: BrowserTab, peg: Stop) -> Bool {
  [color_by(tab, peg, -23, 0), color_by(tab, peg, 23, 0)].any(rim => rim.r > 215 and rim.g > 160)
}

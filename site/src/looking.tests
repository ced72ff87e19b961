// Helps the page's tests to look at the picture. Places are in the canyon's units.
import shading { Vec2, vec2 }
import test_tabs { BrowserTab, TestColor, css, open_blank_tab, wait }

// The GPU is slow, so the window is small and nothing is drawn until a test asks.
pub fn open_canyon() -> BrowserTab {
  tab = open_blank_tab()
  tab.add_gpu()
  tab.resize(840, 450)
  tab.set_frame_rate(6)
  tab.visit("/")
  tab.set_gpu_drawing(false)
  wait(500ms)
  tab
}

pub fn draw(tab: BrowserTab) {
  tab.set_gpu_drawing(true)
  wait(340ms)
  tab.set_gpu_drawing(false)
}

fn in_window(at: Vec2) -> (F64, F64) { (F64(at.x + 40) / 2.0, F64(at.y) / 2.0) }

pub fn color(tab: BrowserTab, at: Vec2) -> TestColor {
  (x, y) = in_window(at)
  tab.color_at(css("canvas"), x, y)
}

pub fn brightness(seen: TestColor) -> Int { seen.r + seen.g + seen.b }

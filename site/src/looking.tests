// Helps the page's tests to look at the picture. Places are in the canyon's units.
import json
import shading { Vec2, vec2 }
import test_tabs { BrowserTab, TestColor, css, open_blank_tab, open_tab, role, wait }
import ./camera { Band, Camera }
import ./rules/blueprint { Blueprint }
import ./rules/breed { Breed }
import ./rules/canyon { Stop, nest }
import ./rules/layouts { Layout }
import ./scene/stage { place_of }

// The GPU is slow, so the window is small, though it shows the whole sky, and nothing is drawn
// until a test asks.
pub fn open_canyon(width: Int = 840, height: Int = 500, saved: Blueprint? = none) -> BrowserTab {
  tab = open_blank_tab()
  if saved is some(blueprint) { tab.store(:local, "canyon", json.encode(blueprint)) }
  tab.add_gpu()
  tab.resize(width, height)
  tab.set_frame_rate(6)
  tab.visit("/")
  tab.set_gpu_drawing(false)
  wait(500ms)
  tab
}

pub fn draw(tab: BrowserTab) {
  tab.set_gpu_drawing(true)
  wait(340ms)
  tab.set_gpu_drawing(false)
}

// The test's own copy of the page's camera. The tests that read pixels check that the two agree.
pub data Framing { camera: Camera, window: Vec2 }

// How many pixels one of the canyon's units takes.
pub fn Framing.unit(self) -> F32 { @window.x / @camera.shown().size.x }

pub fn Framing.pixel_of(self, at: Vec2) -> (F64, F64) {
  pixel = (at - @camera.shown().top_left) * @unit()
  (F64(pixel.x), F64(pixel.y))
}

// It isn't zoomed in.
pub fn framing(tab: BrowserTab) -> Framing {
  canvas = tab.bounding_box(css("canvas"))
  window = vec2(F32(canvas.width), F32(canvas.height))
  (header, footer) = (tab.bounding_box(css("header")), tab.bounding_box(css("footer")))
  var camera = Camera()
  camera.resize(window, Band { top: F32(header.y + header.height), bottom: F32(footer.y) })
  Framing { camera, window }
}

pub fn color(tab: BrowserTab, at: Vec2) -> TestColor {
  (x, y) = framing(tab).pixel_of(at)
  tab.color_at(css("canvas"), x, y)
}

pub fn brightness(seen: TestColor) -> Int { seen.r + seen.g + seen.b }

pub fn is_color_of(breed: Breed, seen: TestColor) -> Bool {
  (r, g, b) = (seen.r, seen.g, seen.b)
  match breed {
    :red => r > 200 and r > g + 30 and (g - b).abs() < 25
    :yellow => r > 200 and g > 160 and g > b + 20 and r < g + 65
    :green => g > 170 and g > r + 20 and g > b + 15
    :blue => b > 180 and b > g + 10 and g > r + 15
    :violet => b > 190 and r > 180 and r > g + 15
  }
}

// A thread is thinner than a pixel, so this looks across it for one that's brighter than both ends.
pub fn shows_thread(tab: BrowserTab, at: Vec2) -> Bool {
  across = List.filled_by(5, k => brightness(color(tab, at + vec2(F32(k - 2) * 2, 0))))
  across.any(level => level > max(across[0], across[4]) + 40)
}

pub fn color_by(tab: BrowserTab, stop: Stop, right: F32, down: F32) -> TestColor {
  color(tab, place_of(stop) + vec2(right, down))
}

// It looks at both ends of the rim, since an egg may be in front of one.
pub fn shows_trampoline(tab: BrowserTab, peg: Stop) -> Bool {
  [color_by(tab, peg, -23, 0), color_by(tab, peg, 23, 0)].any(rim => rim.r > 215 and rim.g > 160)
}

// One of the scoreboard's numbers.
pub fn count(tab: BrowserTab, label: Str) -> Int {
  place = tab.texts(css(".scoreboard dt")).find_where(it => it.equals_no_case_ascii(label))
    else panic("no such count")
  tab.texts(css(".scoreboard dd"))[place].replace(",", "").to_int() else panic("not a number")
}

pub fn choose_layout(tab: BrowserTab, title: Str) {
  tab.click("Layouts")
  tab.click(title)
}

pub const toolbars_undo = css(".toolbar [aria-label=Undo]")
pub const toasts_undo = css(".toast button", text: "Undo")

pub fn point_to(tab: BrowserTab, at: Vec2) {
  (x, y) = framing(tab).pixel_of(at)
  tab.point_at(css("canvas"), x, y)
}

pub fn drag(tab: BrowserTab, from: Vec2, to: Vec2) {
  point_to(tab, from)
  tab.pointer_down()
  point_to(tab, to)
  tab.pointer_up()
}

pub fn tap(tab: BrowserTab, at: Vec2) { drag(tab, at, at) }

// Nudges the hand by the keys, until it's as near to the goal as it can get.
pub fn steer(tab: BrowserTab, edit at: Vec2, goal: Vec2) {
  for (key, way) in [
    ("left", vec2(-1, 0)), ("right", vec2(1, 0)), ("up", vec2(0, -1)), ("down", vec2(0, 1)),
  ] {
    while (goal - at).dot(way) > 5 {
      tab.press("shift+{key}")
      at += way * 10
    }
  }
}

// Unlike a drag, this needs no GPU. It first takes the hand to the top nest, wherever it was left.
pub fn use_by_keys(tab: BrowserTab, tool: Str, stops: [Stop]) {
  tab.press_in(tool, "enter")
  tab.focus(css("canvas"))
  for _ in 0..14 {
    for key in ["left", "up"] { tab.press(key) }
  }

  var at = place_of(nest(:red))
  for stop in stops {
    steer(tab, edit at, place_of(stop))
    tab.press("enter")
  }
}

pub fn link_by_keys(tab: BrowserTab, from: Stop, to: Stop) { use_by_keys(tab, "Build", [from, to]) }

// The slot is counted from 1.
pub fn slot_button(slot: Int) -> Text { css(".slots li:nth-child({slot}) > button") }

// `keeper` is a hen's name, or "Open".
pub fn keep(tab: BrowserTab, slot: Int, keeper: Str) {
  tab.click(slot_button(slot))
  tab.click(role(:menuitemradio, keeper))
}

// The name on each of the slots that are shown, once it has checked their numbers.
pub fn keepers(tab: BrowserTab) -> List<Text> {
  var names = List<Text>()
  for i, text in tab.texts(css(".slots li > button")) {
    names.push(text.strip_prefix("{i + 1} ") else panic("the slots are numbered in order"))
  }

  names
}

pub const all_open = List<Text>.filled(8, "Open")

pub fn only(slot: Int, hen: Str) -> List<Text> {
  List.filled_by(8, i => if i + 1 == slot { hen } else { "Open" })
}

// It's saved as it was before cogs could be set.
pub fn open_saved(layout: Layout) -> BrowserTab {
  (tab, blueprint) = (open_tab("/"), layout.blueprint())
  (trampolines, links) = (json.encode(blueprint.trampolines), json.encode(blueprint.links))
  tab.store(:local, "canyon", "\{\"trampolines\":{trampolines},\"links\":{links}}")
  tab.reload()
  tab
}

pub fn show_cog(tab: BrowserTab, stop: Stop) -> List<Text> {
  use_by_keys(tab, "Cog", [stop])
  keepers(tab)
}

// Each hen's name, her eggs waiting with any warning, and her deliveries.
pub fn board(tab: BrowserTab) -> List<Text> { tab.texts(css(".board tbody tr")) }

pub fn hint(tab: BrowserTab) -> Text { tab.texts(css(".hint"))[0] }

// Until the page saves one, it's the one that the test began with.
pub fn saved_canyon(tab: BrowserTab) -> Blueprint {
  text = tab.stored(:unsent, "canyon") else tab.stored(:local, "canyon")
  json.decode<Blueprint>(text else panic("nothing is saved"))
}

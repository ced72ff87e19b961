// Does what a player does. Places are in the canyon's units.
import shading { Vec2, vec2 }
import test_tabs { BrowserTab, css, role }
import ../picking
import ../rules/canyon { Peg, Stop, nest, pegs_per_cable, stop_count }
import ../scene/stage { place_of }
import ./looking { framing }
import ./reading { count, keepers }

// ## By the mouse

pub fn point_to(tab: BrowserTab, at: Vec2) {
  (x, y) = framing(tab).pixel_of(at)
  tab.point_at(css("canvas"), x, y)
}

pub fn start_drag(tab: BrowserTab, from: Vec2, to: Vec2) {
  point_to(tab, from)
  tab.pointer_down()
  point_to(tab, to)
}

pub fn drag(tab: BrowserTab, from: Vec2, to: Vec2) {
  start_drag(tab, from, to)
  tab.pointer_up()
}

pub fn tap(tab: BrowserTab, at: Vec2) { drag(tab, at, at) }

// ## By the keys

// Nudges the hand by the keys, until it's as near to the goal as it can get.
pub fn steer(tab: BrowserTab, edit at: Vec2, goal: Vec2) {
  for (key, way) in [
    ("left", vec2(-1, 0)), ("right", vec2(1, 0)), ("up", vec2(0, -1)), ("down", vec2(0, 1)),
  ] {
    while (goal - at).dot(way) > 5 {
      tab.press("shift+{key}")
      at += way * 10
    }
  }
}

// From a basket, the hand takes a step to each peg of a cable, and then one to a nest.
const steps_across = pegs_per_cable + 1

test "that many presses of left and up take the hand from any stop to the top nest" {
  for start in 0..stop_count {
    var stop: Stop = start
    for _ in 0..steps_across {
      for way in [vec2(-1, 0), vec2(0, -1)] {
        stop = picking.stop_toward(place_of(stop), way) else stop
      }
    }

    expect (start, stop) == (start, nest(:red))
  }
}

// Unlike a drag, this needs no GPU. It first takes the hand to the top nest, wherever it was left.
pub fn use_by_keys(tab: BrowserTab, tool: Str, stops: [Stop]) {
  tab.press_in(tool, "enter")
  tab.focus(css("canvas"))
  for _ in 0..steps_across {
    for key in ["left", "up"] { tab.press(key) }
  }

  var at = place_of(nest(:red))
  for stop in stops {
    steer(tab, edit at, place_of(stop))
    tab.press("enter")
  }
}

pub fn step_to(tab: BrowserTab, beat: Int) {
  for _ in count(tab, "Beat")..beat { tab.press(".") }
}

pub fn place_by_keys(tab: BrowserTab, bare: Peg) { use_by_keys(tab, "Build", [bare, bare]) }
pub fn link_by_keys(tab: BrowserTab, from: Stop, to: Stop) { use_by_keys(tab, "Build", [from, to]) }

pub fn show_cog(tab: BrowserTab, stop: Stop) -> List<Text> {
  use_by_keys(tab, "Cog", [stop])
  keepers(tab)
}

// ## By the buttons

pub const toolbars_undo = css(".toolbar [aria-label=Undo]")
pub const toasts_undo = css(".toast button", text: "Undo")

pub fn choose_layout(tab: BrowserTab, title: Str) {
  tab.click("Layouts")
  tab.click(title)
}

// The slot is counted from 1.
pub fn slot_button(slot: Int) -> Text { css(".slots li:nth-child({slot}) > button") }

// `keeper` is a hen's name, or "Open".
pub fn keep(tab: BrowserTab, slot: Int, keeper: Str) {
  tab.click(slot_button(slot))
  tab.click(role(:menuitemradio, keeper))
}

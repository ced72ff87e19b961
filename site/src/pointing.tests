// A tap should act on what's drawn under it, at any size and zoom, by a mouse or a finger.
import shading { vec2 }
import test_tabs { css, role }
import ./helpers/acting { slot_button, tap, use_by_keys }
import ./helpers/looking { color, draw, framing }
import ./helpers/reading { keepers }
import ./helpers/visiting { bottleneck, braid, open_canyon, saved_canyon }
import ./rules/breed { Breed }
import ./rules/canyon { peg }
import ./scene/stage { place_of }

with test_tabs

test "on a phone held sideways, a tap cuts each of the lowest trampolines" {
  set_time_limit(12m)
  tab = open_canyon(window: (800, 360), has_gpu: true)
  tab.click("Cut")
  var left = Set.of(braid.trampolines)
  for removed in [peg(5, 1), peg(5, 3), peg(5, 6), peg(5, 8)] {
    tap(tab, place_of(removed) + vec2(0, 21))
    left.swap_remove(removed)
    expect Set.of(saved_canyon(tab).trampolines) == left
  }
}

test "at any size and zoom, a tap cuts the trampoline that's drawn under it" {
  set_time_limit(12m)
  window = each((640, 360), (1000, 360), (560, 640))
  tab = open_canyon(window: window, has_gpu: true)
  tab.click("Cut")
  canvas = css("canvas")
  var framed = framing(tab), left = Set.of(braid.trampolines)
  for removed in [peg(5, 1), peg(5, 6), peg(4, 5), peg(3, 6)] {
    rim = place_of(removed) + vec2(23, 0)
    (x, y) = framed.pixel_of(rim)
    draw(tab)
    expect tab.color_at(canvas, x, y).r > 200
    tab.point_at(canvas, x, y)
    tab.pointer_down()
    tab.pointer_up()
    left.swap_remove(removed)
    expect Set.of(saved_canyon(tab).trampolines) == left

    tab.point_at(canvas, x, y)
    tab.press("+")
    framed.camera.look_at(rim, 1.5)
  }
}

test "a finger links trampolines, and two fingers zoom without building anything" {
  set_time_limit(12m)
  tab = open_canyon(window: (840, 450), has_gpu: true)
  canvas = css("canvas")
  (_, y) = framing(tab).pixel_of(vec2(800, 750))
  tab.finger_down(canvas, 242.0, y - 3.0)
  tab.finger_move(canvas, 304.0, y + 2.0)
  tab.finger_up()

  // These start on bare pegs, and zoom to twice the size about the canyon's (800, 750).
  tab.finger_down(canvas, 374.0, y, finger: 1)
  tab.finger_down(canvas, 466.0, y, finger: 2)
  tab.finger_move(canvas, 328.0, y, finger: 1)
  tab.finger_move(canvas, 512.0, y, finger: 2)
  for finger in 1..=2 { tab.finger_up(finger: finger) }
  draw(tab)
  for (column, is_there) in [(2, true), (4, false), (7, false)] {
    rim = (place_of(peg(5, column)) + vec2(23, 0)) * 2 - vec2(800, 750)
    expect (color(tab, rim).g > 200) == is_there
  }
}

test "a finger can set all eight slots, on a phone held either way or in a large window" {
  set_time_limit(12m)
  window = each((640, 360), (360, 640), (1280, 720))
  tab = open_canyon(saved: bottleneck, window: window, has_touch: true)
  use_by_keys(tab, "Cog", [peg(0, 6)])
  hens = List<Text>.filled_by(8, slot => Breed.all[slot % 5].hen)
  for slot, hen in hens {
    tab.tap(slot_button(slot + 1))
    tab.tap(role(:menuitemradio, hen))
  }

  expect keepers(tab) == hens
}

test "a finger that chooses a cog doesn't also press the button that then appears under it" {
  set_time_limit(12m)
  (tab, canvas) = (open_canyon(has_gpu: true), css("canvas"))
  tab.press("g")
  tap(tab, place_of(peg(3, 6)))
  button = tab.bounding_box("Share evenly")
  (x, y) = (button.x + button.width / 2, button.y + button.height / 2)
  tap(tab, place_of(peg(3, 7)))

  // Two fingers zoom in on the trampoline, and take it to where the button was.
  (from_x, from_y) = framing(tab).pixel_of(place_of(peg(3, 6)))
  for (finger, side) in [(1, -1.0), (2, 1.0)] {
    tab.finger_down(canvas, from_x + side * 20, from_y, finger: finger)
  }

  for (finger, side) in [(1, -1.0), (2, 1.0)] {
    tab.finger_move(canvas, from_x + side * 60, from_y, finger: finger)
  }

  for finger in 1..=2 { tab.finger_up(finger: finger) }
  tab.finger_down(canvas, from_x, from_y)
  tab.finger_move(canvas, x, y)
  tab.finger_up()

  tab.finger_down(canvas, x, y)
  tab.finger_up()
  expect tab.texts(css(".slots h2")) == ["Cable 4, peg 7"]
  expect keepers(tab) == List<Text>.filled(8, "Open")
}

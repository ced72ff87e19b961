// Nothing on the page should hide a hen, a nest, a basket or a peg.
import random
import shading { vec2 }
import test_tabs { BoundingBox, BrowserTab, css, wait }
import ./helpers/acting { choose_layout, start_drag, use_by_keys }
import ./helpers/looking {
  Framing, brightness, color_by, draw, framing, is_color_of, shows_trampoline,
}
import ./helpers/reading { count, hint, keepers }
import ./helpers/visiting { bottleneck, braid, carousel, empty, open_canyon, store_canyon }
import ./rules/breed { Breed }
import ./rules/canyon { Stop, basket, is_basket, is_nest, nest, peg, peg_count, stop_count }
import ./rules/cog { Cog }
import ./rules/flight { Flight, Landing }
import ./scene/stage { place_of }
import ./world { World }

with test_tabs

const stops: List<Stop> = List.filled_by(stop_count, stop => stop)
const overlays = "h1, .scoreboard, #keys, .pinch, .hint, .toolbar > *, .toast, .note"

// The box around a hen with her nest, a basket with its eggs, or a trampoline with its cog.
fn box_around(stop: Stop, framed: Framing) -> BoundingBox {
  (start, end) = if is_nest(stop) {
    (vec2(-140, -35), vec2(14, 27))
  } else if is_basket(stop) {
    (vec2(-33, -29), vec2(33, 25))
  } else {
    (vec2(-28, -8), vec2(28, 37))
  }

  (x, y) = framed.pixel_of(place_of(stop) + start)
  (right, bottom) = framed.pixel_of(place_of(stop) + end)
  BoundingBox { x, y, width: right - x, height: bottom - y }
}

// It allows half a pixel, since the browser scrolls by whole ones.
fn is_inside(inner: BoundingBox, outer: BoundingBox) -> Bool {
  inner.x >= outer.x - 0.5
    and inner.y >= outer.y - 0.5
    and inner.x + inner.width <= outer.x + outer.width + 0.5
    and inner.y + inner.height <= outer.y + outer.height + 0.5
}

fn hidden_stops(tab: BrowserTab) -> List<Stop> {
  (framed, window) = (framing(tab), tab.bounding_box(css("canvas")))
  covers = tab.bounding_boxes(css(overlays))
  stops.filter(stop => {
    box = box_around(stop, framed)
    not is_inside(box, window) or covers.any(cover => cover.overlaps(box))
  })
}

test "on a phone held sideways, the lowest trampolines show whole" {
  set_time_limit(12m)
  tab = open_canyon(window: (800, 360), has_gpu: true)
  expect hidden_stops(tab) == []
  draw(tab)
  expect [peg(5, 1), peg(5, 3), peg(5, 6), peg(5, 8)].all(it => shows_trampoline(tab, it))
}

test "an empty canyon is all in sight, and stays where it is as a drag changes the hint" {
  set_time_limit(12m)
  window = each((640, 360), (360, 640), (390, 800), (1024, 768), (1280, 720))
  tab = open_canyon(window: window, has_gpu: true)
  tab.click("Pause")
  choose_layout(tab, "Empty canyon")
  expect hint(tab).starts_with("Poppy has no route.") and hidden_stops(tab) == []

  // The drag draws nothing over these.
  landmarks: List<Stop> = [peg(0, 10), peg(0, 11), peg(5, 0)] + Breed.all.map(basket)
  draw(tab)
  expect Breed.all.all(breed => is_color_of(breed, color_by(tab, nest(breed), -88, -2)))
  before = landmarks.map(stop => color_by(tab, stop, 0, 21))

  start_drag(tab, place_of(nest(:red)), place_of(peg(5, 12)))
  expect hint(tab) == "That's too far for one bounce." and hidden_stops(tab) == []
  draw(tab)
  expect landmarks.map(stop => color_by(tab, stop, 0, 21)) == before

  tab.pointer_up()
  expect tab.count(css(".toast")) == 2 and hidden_stops(tab) == []
}

test "on an upright phone, each bare peg stands out, and the page mentions pinching" {
  set_time_limit(12m)
  tab = open_canyon(saved: empty, window: (360, 640), has_gpu: true)
  draw(tab)
  (framed, canvas) = (framing(tab), css("canvas"))
  for bare in 0..peg_count {
    // It's at least two bright pixels wide.
    (x, y) = framed.pixel_of(place_of(bare) + vec2(0, 21))
    knob = [-0.5, 0.5].map(right => brightness(tab.color_at(canvas, x + right, y)))
    expect (bare, knob.all(it => it > 560)) == (bare, true)
  }

  expect brightness(color_by(tab, peg(5, 1), 30, 21)) < 300
  expect tab.is_visible("Pinch to zoom in on the pegs.") and hidden_stops(tab) == []
  tab.resize(1280, 720)
  expect not tab.is_visible("Pinch to zoom in on the pegs.")
}

// ## Any window

// The smallest, some extremes, and more at random. Most are small, since those are the crowded
// ones.
fn windows() -> List<(Int, Int)> {
  var sizes: List<(Int, Int)> = [
    (640, 360), (360, 640), (639, 640), (3440, 360), (360, 1400), (2560, 1440),
  ]
  var dice = random.new(1)
  for _ in 0..8 {
    sizes.push((640 + dice.below(300), 360 + dice.below(40)))
    sizes.push((640 + dice.below(1400), 360 + dice.below(500)))
    sizes.push((360 + dice.below(300), 640 + dice.below(100)))
  }

  sizes
}

test "in any window, every stop is in sight, and no hint or tool moves the canyon" {
  set_time_limit(12m)
  tab = open_canyon(saved: empty, has_touch: each(false, true))
  var first_seen = Map<(Int, Int), Framing>(), hints = Set<Text>()

  // Tab brings up the line about the keys. The first and last hints are among the longest.
  for keys in ["b", "tab escape", "m", "g", "b right enter enter c"] {
    for key in keys.split(' ') { tab.press(key) }
    hints.add(hint(tab))
    for window in windows() {
      tab.resize(window.0, window.1)
      expect (window, hidden_stops(tab)) == (window, [])
      framed = framing(tab)
      expect first_seen.get_or_insert(window, framed) == framed
    }
  }

  expect hints.size == 5 and tab.is_visible(css("#keys"))
}

test "in any window, the hints about a full nest and a shut-out hide nothing" {
  set_time_limit(12m)
  tab = open_canyon(saved: bottleneck, has_touch: true)
  for trouble in ["nest is full", "is shut out"] {
    expect hint(tab).contains(trouble)
    for window in windows() {
      tab.resize(window.0, window.1)
      expect (window, hidden_stops(tab)) == (window, [])
    }

    var blueprint = bottleneck
    blueprint.cogs[peg(0, 6)] = Cog { keepers: [:red; 8] }
    store_canyon(tab, blueprint)
  }
}

test "in any window, the canyon fills the width, or else the height between the controls" {
  set_time_limit(12m)
  tab = open_canyon(saved: empty, has_touch: each(false, true))
  for (width, height) in windows() {
    tab.resize(width, height)
    framed = framing(tab)
    if framed.unit() * 1680 > F32(width) - 1 { continue }
    (highest, lowest) = (box_around(nest(:red), framed), box_around(peg(5, 6), framed))
    (above, below) = (tab.bounding_box(css(".scoreboard")), tab.bounding_box(css(".hint")))
    expect 0.0 <= highest.y - (above.y + above.height) < 8.0
    expect 0.0 <= below.y - (lowest.y + lowest.height) < 8.0
    expect tab.bounding_box(css(".toolbar")).height < 60.0
  }
}

// These are the narrowest windows for each size of its buttons.
test "in a low window, the toolbar keeps to one row" {
  set_time_limit(12m)
  tab = open_canyon(saved: empty, has_touch: each(false, true))
  for width in [640, 768, 896, 1056] {
    tab.resize(width, 360)
    expect (width, tab.bounding_box(css(".toolbar")).height < 60.0) == (width, true)
  }
}

test "in a low window, the help opens at its top, and the keys scroll it" {
  set_time_limit(12m)
  tab = open_canyon(saved: empty, window: (640, 360))
  tab.click("How it works")
  help = tab.bounding_box(css(".help"))
  expect is_inside(tab.bounding_box(css(".help h2")), help)
  tab.press("end")
  wait(500ms)
  expect is_inside(tab.bounding_box("Back to the canyon"), help)
}

test "in any window, the scoreboard's numbers are in line" {
  set_time_limit(12m)
  tab = open_canyon(saved: braid)
  for (width, height) in windows() {
    tab.resize(width, height)
    (header, numbers) = (tab.bounding_box(css("header")), tab.bounding_boxes(css(".scoreboard dd")))
    expect (width, numbers.map(box => box.y)) == (width, List.filled(5, numbers[0].y))
    expect numbers.all(box => is_inside(box, header))
    expect not tab.overflows_horizontally(css(".scoreboard, .scoreboard *"))
  }
}

test "a toast takes the title's place, until it goes" {
  set_time_limit(12m)
  window = each((1280, 720), (600, 700), (360, 640))
  tab = open_canyon(saved: braid, window: window)
  (title, framed) = (tab.bounding_box(css("h1")), framing(tab))
  choose_layout(tab, "Loom")
  expect not tab.is_visible("Egg Relay Canyon") and framing(tab) == framed
  expect tab.bounding_box(css(".toast")).y <= title.y
  tab.click("Dismiss")
  expect tab.is_visible("Egg Relay Canyon")
}

// The one note that's shown is in the window, and is clear of the stops and of the controls.
fn expect_note_to_be_clear(tab: BrowserTab, window: (Int, Int)) {
  expect (window, hidden_stops(tab)) == (window, [])
  note = tab.bounding_box(css(".note"))
  expect is_inside(note, tab.bounding_box(css("canvas")))
  expect tab.bounding_boxes(css(overlays)).filter(box => box.overlaps(note)) == [note]
}

// ## The ticket

// Follow starts with the egg that was launched last, which has a long time to circle.
fn follow_circling_egg(tab: BrowserTab) -> Flight {
  tab.press("f")
  flight = World(carousel).relay.timetable.flights.last() else panic("no egg")
  expect flight.chain.size >= 20
  flight
}

fn row_for(landing: Landing) -> Text {
  stop = landing.stop
  place = if is_nest(stop) {
    "Nest"
  } else if is_basket(stop) {
    "Basket"
  } else {
    "Cable {stop / 13 + 1}, peg {stop % 13 + 1}"
  }

  "{place} beat {landing.beat}"
}

// The lines of the ticket that should never need scrolling to, without any that's cut off.
fn headlines(tab: BrowserTab) -> List<Text> {
  (ticket, lines) = (tab.bounding_box(css(".ticket")), css(".ticket h2, .ticket dl > div"))
  whole_in(ticket, tab, lines)
}

fn whole_in(frame: BoundingBox, tab: BrowserTab, target: Str) -> List<Text> {
  boxes = tab.bounding_boxes(target)
  var whole = List<Text>()
  for i, text in tab.texts(target) {
    if is_inside(boxes[i], frame) { whole.push(text) }
  }

  whole
}

test "a circling egg's ticket hides no hen, and always shows its next landing and its arrival" {
  set_time_limit(12m)
  window = each((1280, 720), (800, 360))
  tab = open_canyon(saved: carousel, window: window)
  flight = follow_circling_egg(tab)
  expect hidden_stops(tab) == []
  for beat in count(tab, "Beat")..=flight.arrival() {
    landed = flight.chain.count(landing => landing.beat <= beat)
    next = flight.chain[min(landed, flight.chain.size - 1)]
    expect headlines(tab)
      == ["{flight.breed.hen}'s egg", "Next: {row_for(next)}", "Arrives beat {flight.arrival()}"]
    tab.press(".")
  }
}

test "in any window, a long ticket hides nothing, moves nothing, and shows its headlines" {
  set_time_limit(12m)
  tab = open_canyon(saved: carousel, has_touch: each(false, true))
  tab.press("tab")
  for window in windows() {
    tab.resize(window.0, window.1)
    tab.press("b")
    framed = framing(tab)
    tab.press("f")
    expect_note_to_be_clear(tab, window)
    expect framing(tab) == framed and headlines(tab).size == 3
    expect rows_in_sight(tab).size >= 3 and not tab.overflows_horizontally(css(".ticket *"))
  }
}

fn rows_in_sight(tab: BrowserTab) -> List<Text> {
  whole_in(tab.bounding_box(css(".ticket ol")), tab, css(".ticket li"))
}

test "every landing can be read by the keys alone, by the wheel, or by a finger" {
  set_time_limit(12m)
  (way, window) = (each("keys", "wheel", "finger"), each((1280, 720), (800, 360)))
  (tab, list) = (open_canyon(saved: carousel, window: window), css(".ticket ol"))
  flight = follow_circling_egg(tab)
  if way == "keys" {
    for _ in 0..2 { tab.press("tab") }
  }

  var seen = Set.of(rows_in_sight(tab))
  for _ in flight.chain {
    match way {
      "keys" => tab.press("down")
      "wheel" => tab.scroll_by(list, 0.0, 30.0)
      else => {
        tab.finger_down(list, 40.0, 42.0)
        tab.finger_move(list, 40.0, 0.0)
        tab.finger_up()
      }
    }

    wait(500ms)
    for row in rows_in_sight(tab) { seen.add(row) }
  }

  expect seen == Set.of(flight.chain.map(row_for)) and headlines(tab).size == 3
}

// ## The board and the slots

test "in any window, the board hides nothing, moves nothing, and shows all five hens whole" {
  set_time_limit(12m)
  tab = open_canyon(saved: empty, has_touch: each(false, true))
  tab.press("tab")
  for window in windows() {
    tab.resize(window.0, window.1)
    framed = framing(tab)
    tab.press("o")
    expect_note_to_be_clear(tab, window)
    cells = css(".board th, .board td")
    expect framing(tab) == framed and not tab.overflows_horizontally(cells)
    expect whole_in(tab.bounding_box(css(".board")), tab, cells)[3..]
      == Breed.all.flat_map(breed => [Text(breed.hen), "15 No route", "0"])
    tab.press("o")
  }
}

test "in any window, a cog's slots hide nothing, move nothing, and show whole" {
  set_time_limit(12m)
  tab = open_canyon(saved: bottleneck, has_touch: each(false, true))
  use_by_keys(tab, "Cog", [peg(0, 10)])
  tab.press_in("Share evenly", "enter")
  expect keepers(tab) == List<Text>.filled(8, "Damson")
  tab.focus(css("canvas"))
  for window in windows() {
    tab.resize(window.0, window.1)
    tab.press("b")
    framed = framing(tab)
    tab.press("g")
    expect_note_to_be_clear(tab, window)
    parts = css(".slots h2, .slots button")
    expect framing(tab) == framed and not tab.overflows_horizontally(parts)
    expect whole_in(tab.bounding_box(css(".slots")), tab, parts).size == 12
  }
}

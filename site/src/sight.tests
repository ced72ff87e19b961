// Nothing on the page should hide a hen, a nest, a basket or a peg.
import shading { vec2 }
import test_tabs { BoundingBox, BrowserTab, css }
import ./looking {
  Framing, choose_layout, color_by, draw, framing, hint, is_color_of, open_canyon, point_to,
  saved_canyon, shows_trampoline, tap,
}
import ./rules/breed { Breed }
import ./rules/canyon { Stop, basket, is_basket, is_nest, nest, peg, stop_count }
import ./rules/layouts { Layout }
import ./scene/stage { place_of }

with test_tabs

const stops: List<Stop> = List.filled_by(stop_count, stop => stop)
const overlays = "h1, .scoreboard, #keys, .hint, .toolbar > *, .toast"

// The box around a hen with her nest, a basket with its eggs, or a trampoline with its cog.
fn box_around(stop: Stop, framed: Framing) -> BoundingBox {
  (start, end) = if is_nest(stop) {
    (vec2(-140, -35), vec2(14, 27))
  } else if is_basket(stop) {
    (vec2(-33, -29), vec2(33, 25))
  } else {
    (vec2(-28, -8), vec2(28, 37))
  }

  (x, y) = framed.pixel_of(place_of(stop) + start)
  (right, bottom) = framed.pixel_of(place_of(stop) + end)
  BoundingBox { x, y, width: right - x, height: bottom - y }
}

// It allows half a pixel, since the browser scrolls by whole ones.
fn is_inside(inner: BoundingBox, outer: BoundingBox) -> Bool {
  inner.x >= outer.x - 0.5
    and inner.y >= outer.y - 0.5
    and inner.x + inner.width <= outer.x + outer.width + 0.5
    and inner.y + inner.height <= outer.y + outer.height + 0.5
}

fn hidden_stops(tab: BrowserTab) -> List<Stop> {
  (framed, window) = (framing(tab), tab.bounding_box(css("canvas")))
  covers = tab.bounding_boxes(css(overlays))
  stops.filter(stop => {
    box = box_around(stop, framed)
    not is_inside(box, window) or covers.any(cover => cover.overlaps(box))
  })
}

test "on a phone held sideways, the lowest trampolines show whole, and a tap cuts each" {
  set_time_limit(12m)
  tab = open_canyon(width: 800, height: 360)
  expect hidden_stops(tab) == []
  draw(tab)
  lowest = [peg(5, 1), peg(5, 3), peg(5, 6), peg(5, 8)]
  expect lowest.all(it => shows_trampoline(tab, it))

  tab.click("Cut")
  var left = Set.of(Layout.braid.blueprint().trampolines)
  for removed in lowest {
    tap(tab, place_of(removed) + vec2(0, 21))
    left.swap_remove(removed)
    expect Set.of(saved_canyon(tab).trampolines) == left
  }
}

test "an empty canyon is all in sight, and stays where it is as a drag changes the hint" {
  set_time_limit(12m)
  (width, height) = each((640, 360), (360, 640), (390, 800), (1024, 768), (1280, 720))
  tab = open_canyon(width: width, height: height)
  tab.click("Pause")
  choose_layout(tab, "Empty canyon")
  expect hint(tab).starts_with("Poppy has no route.") and hidden_stops(tab) == []

  // The drag draws nothing over these.
  landmarks: List<Stop> = [peg(0, 10), peg(0, 11), peg(5, 0)] + Breed.all.map(basket)
  draw(tab)
  expect Breed.all.all(breed => is_color_of(breed, color_by(tab, nest(breed), -92, 0)))
  before = landmarks.map(stop => color_by(tab, stop, 0, 21))

  point_to(tab, place_of(nest(:red)))
  tab.pointer_down()
  point_to(tab, place_of(peg(5, 12)))
  expect hint(tab) == "That's too far for one bounce." and hidden_stops(tab) == []
  draw(tab)
  expect landmarks.map(stop => color_by(tab, stop, 0, 21)) == before

  tab.pointer_up()
  expect tab.count(css(".toast")) == 2 and hidden_stops(tab) == []
}

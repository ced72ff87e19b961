import shading { Vec2, vec2 }
import test_tabs { css, open_tab, wait }
import ./looking {
  brightness, color, color_by, draw, is_color_of, open_canyon, shows_thread, shows_trampoline,
}
import ./rules/breed { Breed }
import ./rules/canyon { basket, nest, peg }
import ./scene/curve { Curve }

with test_tabs

test "there's a blue sky with a sun, a red cliff on each side, and a river between them" {
  set_time_limit(3m)
  tab = open_canyon()
  draw(tab)
  sky = color(tab, vec2(900, 90))
  expect sky.b > sky.r + 40

  // Eggs pass in front of the sun.
  expect [300, 312, 324, 336].any(y => brightness(color(tab, vec2(1258, F32(y)))) > 700)
  for x in [80, 1520] {
    cliff = color(tab, vec2(F32(x), 620))
    expect cliff.r > cliff.b + 50
  }

  expect color(tab, vec2(800, 840)).b > color(tab, vec2(1010, 840)).b + 20
}

test "eggs fly along the arcs, and an arc without any is a thread" {
  set_time_limit(3m)
  tab = open_canyon()
  draw(tab)
  busy = Curve(nest(:red), peg(0, 1), 14)
  expect List
    .filled_by(5, k => busy.at(5 + F32(k) / 5))
    .any(at => is_color_of(:red, color(tab, at)))
  expect shows_thread(tab, Curve(peg(5, 1), peg(5, 6), 16).at(0.9))
  expect not shows_thread(tab, vec2(480, 800))
}

test "trampolines stand on their pegs, show their bookings, and glow when overbooked" {
  set_time_limit(3m)
  tab = open_canyon()
  wait(2s)
  draw(tab)
  (unused, bare, overbooked) = (peg(5, 1), peg(5, 11), peg(5, 3))
  expect shows_trampoline(tab, unused) and not shows_trampoline(tab, bare)
  expect color_by(tab, bare, 0, 21).r > color_by(tab, bare, 0, 35).r + 60
  expect brightness(color_by(tab, bare, 20, 20)) < brightness(color_by(tab, bare, 20, 26)) - 10

  expect is_color_of(:violet, color_by(tab, overbooked, 0, 29))
  expect brightness(color_by(tab, unused, 0, 29)) < 250
  expect color_by(tab, overbooked, 24, 16).r > 170 and color_by(tab, unused, 24, 16).r < 110
}

test "each hen has a basket and a balloon of her color, and her waiting eggs pile up" {
  set_time_limit(3m)
  tab = open_canyon()
  draw(tab)
  for breed in Breed.all {
    expect is_color_of(breed, color_by(tab, nest(breed), -88, -2))
    expect is_color_of(breed, color_by(tab, basket(breed), 20, -6))
    expect is_color_of(breed, color_by(tab, basket(breed), 84, -2))
  }

  expect is_color_of(:green, color_by(tab, nest(:green), -60, 18))
  expect not is_color_of(:red, color_by(tab, nest(:red), -42, -11))
}

test "a browser that has no GPU is told so" {
  expect open_tab("/").is_visible("This page needs a browser with WebGPU.")
}

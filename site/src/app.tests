import shading { Vec2, vec2 }
import test_tabs { css, open_tab, wait }
import ./looking { brightness, color, draw, is_color_of, open_canyon, shows_thread }
import ./rules/canyon { nest, peg }
import ./scene/curve { Curve }

with test_tabs

test "there's a blue sky with a sun, a red cliff on each side, and a river between them" {
  set_time_limit(3m)
  tab = open_canyon()
  draw(tab)
  sky = color(tab, vec2(900, 90))
  expect sky.b > sky.r + 40

  // Eggs pass in front of the sun.
  expect [300, 312, 324, 336].any(y => brightness(color(tab, vec2(1258, F32(y)))) > 700)
  for x in [80, 1520] {
    cliff = color(tab, vec2(F32(x), 620))
    expect cliff.r > cliff.b + 50
  }

  expect color(tab, vec2(800, 840)).b > color(tab, vec2(1010, 840)).b + 20
}

test "eggs fly along the arcs, and an arc without any is a thread" {
  set_time_limit(3m)
  tab = open_canyon()
  draw(tab)
  busy = Curve(nest(:red), peg(0, 1), 14)
  expect List
    .filled_by(5, k => busy.at(5 + F32(k) / 5))
    .any(at => is_color_of(:red, color(tab, at)))
  expect shows_thread(tab, Curve(peg(5, 1), peg(5, 6), 16).at(0.9))
  expect not shows_thread(tab, vec2(480, 800))
}

test "a browser that has no GPU is told so" {
  expect open_tab("/").is_visible("This page needs a browser with WebGPU.")
}

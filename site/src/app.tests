import shading { Vec2, vec2 }
import test_tabs { css, open_tab, wait }
import ./looking { brightness, color, draw, open_canyon }

with test_tabs

test "there's a blue sky with a sun, a red cliff on each side, and a river between them" {
  tab = open_canyon()
  draw(tab)
  sky = color(tab, vec2(900, 90))
  expect sky.b > sky.r + 40
  expect brightness(color(tab, vec2(1245, 325))) > 700
  for x in [80, 1520] {
    cliff = color(tab, vec2(F32(x), 620))
    expect cliff.r > cliff.b + 50
  }

  expect color(tab, vec2(800, 840)).b > color(tab, vec2(1010, 840)).b + 20
}

test "a browser that has no GPU is told so" {
  expect open_tab("/").is_visible("This page needs a browser with WebGPU.")
}

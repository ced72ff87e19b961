// The page as a whole: its beat, its hens, its GPU and its help.
import shading { vec2 }
import test_tabs { css, wait }
import ./helpers/acting { choose_layout, point_to, tap }
import ./helpers/looking { color_by, draw, is_color_of, shows_trampoline }
import ./helpers/reading { count, hint }
import ./helpers/visiting { open_canyon }
import ./rules/canyon { nest, peg }
import ./scene/stage { place_of }

with test_tabs

test "a tapped hen is fed, and lays faster" {
  set_time_limit(12m)
  tab = open_canyon(has_gpu: true)
  hen = place_of(nest(:red)) - vec2(100, 0)
  point_to(tab, hen)
  expect hint(tab) == "Feed Poppy, and she'll lay faster."
  tap(tab, hen)
  wait(3s)
  draw(tab)
  expect is_color_of(:red, color_by(tab, nest(:red), -42, 4))
}

test "the beat follows the tempo, and can be paused and stepped" {
  set_time_limit(12m)
  tab = open_canyon(has_gpu: true)
  tab.click("Step one beat")
  start = count(tab, "Beat")
  wait(1s)
  tab.press(".")
  expect count(tab, "Beat") == start + 1

  tab.type("Beats a second", "12")
  tab.click("Pause")
  wait(2s)
  expect 23 <= count(tab, "Beat") - start <= 27
}

test "the loom holds a thousand eggs once the hens are fed, and an empty canyon lets them land" {
  set_time_limit(12m)
  tab = open_canyon(has_gpu: true)
  tab.type("Beats a second", "16")
  choose_layout(tab, "Loom")
  tab.click("Feed every hen")
  wait(5500ms)
  expect count(tab, "In the air") > 1000

  choose_layout(tab, "Empty canyon")
  launched = count(tab, "In the air") + count(tab, "Delivered")
  wait(6s)
  expect count(tab, "In the air") == 0 and count(tab, "Delivered") == launched
  draw(tab)
  expect not shows_trampoline(tab, peg(5, 4))
}

test "the relay goes on from where it was when the GPU comes back" {
  set_time_limit(12m)
  tab = open_canyon(has_gpu: true)
  wait(5s)
  before = count(tab, "Beat")
  tab.lose_gpu(missing_for: 1s)
  wait(3s)
  expect count(tab, "Beat") > before
}

test "a browser that has no GPU is told so" {
  expect open_canyon().is_visible("This page needs a browser with WebGPU.")
}

test "the help gives the rules and the keys" {
  tab = open_canyon()
  tab.press("?")
  expect tab.is_visible("Nothing can wait in midair")
    and tab.has_text(css("dialog"), "Step one beat")
  expect tab.has_text(css("dialog"), "farther from a shared trampoline can shut the others out.")
  expect tab.has_text(css("dialog"), "Its cog has eight slots")
  tab.click("Back to the canyon")
  expect not tab.is_visible("Nothing can wait in midair")
}

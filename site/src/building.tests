// Places, links and moves trampolines by the mouse.
import shading { vec2 }
import test_tabs { css, wait }
import ./helpers/acting { choose_layout, drag, point_to, tap, toasts_undo }
import ./helpers/looking { color, draw, shows_trampoline }
import ./helpers/reading { count, first_hint, hint, stranded_hint }
import ./helpers/visiting { open_canyon }
import ./rules/canyon { Stop, basket, nest, peg }
import ./scene/stage { place_of }

with test_tabs

test "a route that's dragged across an empty canyon carries its hen's eggs" {
  set_time_limit(12m)
  tab = open_canyon(has_gpu: true)
  tab.type("Beats a second", "16")
  choose_layout(tab, "Empty canyon")
  wait(6s)
  expect count(tab, "In the air") == 0 and count(tab, "Waiting") == 75
  expect hint(tab) == stranded_hint

  route: List<Stop> = [nest(:red), peg(0, 2), peg(2, 6), peg(2, 10), basket(:red)]
  for i in 1..route.size {
    expect count(tab, "In the air") == 0
    drag(tab, place_of(route[i - 1]), place_of(route[i]))
  }

  wait(1s)
  expect count(tab, "In the air") >= 14
}

test "a drag shows its arc and its flight time, and says when it's too long" {
  set_time_limit(12m)
  tab = open_canyon(has_gpu: true)
  expect hint(tab) == first_hint
  point_to(tab, place_of(peg(0, 4)))
  tab.pointer_down()
  point_to(tab, place_of(peg(0, 9)))
  expect hint(tab) == "This arc takes 19 beats."
  draw(tab)
  expect color(tab, vec2(821, 130)).r > 180

  point_to(tab, place_of(peg(0, 11)))
  expect hint(tab) == "That's too far for one bounce."
  tab.pointer_up()
  expect tab.has_text(css(".toast"), "That's too far for one bounce.")
}

test "a trampoline is placed by a tap, and moved by a drag" {
  set_time_limit(12m)
  tab = open_canyon(has_gpu: true)
  tap(tab, place_of(peg(2, 0)))
  tab.press("m")
  drag(tab, place_of(peg(2, 0)), place_of(peg(2, 12)))
  draw(tab)
  expect shows_trampoline(tab, peg(2, 12)) and not shows_trampoline(tab, peg(2, 0))
}

test "no way of building changes the beat or the count of eggs" {
  set_time_limit(12m)
  tab = open_canyon(has_gpu: true)
  tab.click("Step one beat")
  score = tab.texts(css(".scoreboard dd"))
  expect count(tab, "In the air") > 250

  tap(tab, place_of(peg(2, 0)))
  drag(tab, place_of(peg(2, 0)), place_of(peg(2, 3)))
  tab.press("m")
  drag(tab, place_of(peg(1, 10)), place_of(peg(2, 10)))
  tab.press("c")
  for removed in [peg(3, 9), peg(2, 10)] { tap(tab, place_of(removed)) }
  tab.press("b")
  expect hint(tab) == stranded_hint and tab.texts(css(".scoreboard dd")) == score

  choose_layout(tab, "Loom")
  tab.click("Replace it")
  expect hint(tab) == first_hint and tab.texts(css(".scoreboard dd")) == score
  tab.click(toasts_undo)
  expect hint(tab) == stranded_hint and tab.texts(css(".scoreboard dd")) == score
}

// Places, links and moves trampolines by the mouse.
import shading { vec2 }
import test_tabs { css, wait }
import ./helpers/acting {
  choose_layout, drag, point_to, start_drag, step_to, tap, toasts_undo, toolbars_undo,
}
import ./helpers/looking { color, draw, shows_trampoline }
import ./helpers/reading { count, first_hint, hint, stranded_hint }
import ./helpers/visiting { bottleneck, empty, has_saved, open_canyon, saved_canyon }
import ./rules/blueprint { Link }
import ./rules/canyon { Stop, basket, nest, peg }
import ./scene/stage { place_of }

with test_tabs

test "a route that's dragged across an empty canyon carries its hen's eggs" {
  set_time_limit(12m)
  tab = open_canyon(has_gpu: true)
  tab.type("Beats a second", "16")
  choose_layout(tab, "Empty canyon")
  wait(6s)
  expect count(tab, "In the air") == 0 and count(tab, "Waiting") == 75
  expect hint(tab) == stranded_hint

  route: List<Stop> = [nest(:red), peg(0, 2), peg(2, 6), peg(2, 10), basket(:red)]
  for i in 1..route.size {
    expect count(tab, "In the air") == 0
    drag(tab, place_of(route[i - 1]), place_of(route[i]))
  }

  wait(1s)
  expect count(tab, "In the air") >= 14
}

test "a drag shows its arc and its flight time, and says when it's too long" {
  set_time_limit(12m)
  tab = open_canyon(has_gpu: true)
  expect hint(tab) == first_hint
  start_drag(tab, place_of(peg(0, 4)), place_of(peg(0, 9)))
  expect hint(tab) == "This arc takes 19 beats."
  draw(tab)
  expect color(tab, vec2(821, 130)).r > 180

  point_to(tab, place_of(peg(0, 11)))
  expect hint(tab) == "That's too far for one bounce."
  tab.pointer_up()
  expect tab.has_text(css(".toast"), "That's too far for one bounce.")
}

test "a trampoline is placed by a tap, and moved by a drag" {
  set_time_limit(12m)
  tab = open_canyon(has_gpu: true)
  tap(tab, place_of(peg(2, 0)))
  tab.press("m")
  drag(tab, place_of(peg(2, 0)), place_of(peg(2, 12)))
  draw(tab)
  expect shows_trampoline(tab, peg(2, 12)) and not shows_trampoline(tab, peg(2, 0))
}

test "no way of building changes the beat or the count of eggs" {
  set_time_limit(12m)
  tab = open_canyon(has_gpu: true)
  tab.click("Step one beat")
  score = tab.texts(css(".scoreboard dd"))
  expect count(tab, "In the air") > 250

  tap(tab, place_of(peg(2, 0)))
  drag(tab, place_of(peg(2, 0)), place_of(peg(2, 3)))
  tab.press("m")
  drag(tab, place_of(peg(1, 10)), place_of(peg(2, 10)))
  tab.press("c")
  for removed in [peg(3, 9), peg(2, 10)] { tap(tab, place_of(removed)) }
  tab.press("b")
  expect hint(tab) == stranded_hint and tab.texts(css(".scoreboard dd")) == score

  choose_layout(tab, "Loom")
  tab.click("Replace it")
  expect hint(tab) == first_hint and tab.texts(css(".scoreboard dd")) == score
  tab.click(toasts_undo)
  expect hint(tab) == stranded_hint and tab.texts(css(".scoreboard dd")) == score
}

test "the route in README.md delivers its first egg on beat 144" {
  set_time_limit(12m)
  tab = open_canyon(saved: empty, window: (1280, 720), has_gpu: true, is_paused: true)
  route: List<Stop> = [nest(:red), peg(0, 2), peg(2, 6), peg(2, 10), basket(:red)]
  for i, beats in [16, 18, 15, 14] {
    start_drag(tab, place_of(route[i]), place_of(route[i + 1]))
    expect hint(tab) == "This arc takes {beats} beats."
    tab.pointer_up()
  }

  tab.click("Step one beat")
  expect count(tab, "Waiting") == 74 and count(tab, "In the air") == 1
  tab.click("Follow")
  expect tab.texts(css(".ticket b")) == [81, 97, 115, 130, 144].map(beat => "beat {beat}")
  step_to(tab, 143)
  expect count(tab, "Delivered") == 0
  step_to(tab, 144)
  expect count(tab, "Delivered") == 1
}

test "a link that's refused says why, during the drag and after it, and changes nothing" {
  set_time_limit(12m)
  tab = open_canyon(saved: bottleneck, window: (1280, 720), has_gpu: true, is_paused: true)
  refused: List<(Stop, Stop, Text)> = [
    (nest(:red), nest(:yellow), "An arc can't end at a nest."),
    (basket(:red), basket(:yellow), "An arc can't start at a basket."),
    (peg(0, 3), peg(0, 6), "That arc is already there."),
  ]
  for (from, to, reason) in refused {
    start_drag(tab, place_of(from), place_of(to))
    expect hint(tab) == reason
    tab.pointer_up()
    expect tab.has_text(css(".toast"), reason)
    tab.click("Dismiss")
  }

  expect not has_saved(tab) and tab.is_disabled(toolbars_undo)
  start_drag(tab, place_of(peg(0, 6)), place_of(peg(0, 3)))
  expect hint(tab) == "This arc takes 14 beats."
  tab.pointer_up()
  expect bottleneck.links.size == 20
  expect saved_canyon(tab).links == bottleneck.links + [Link { from: peg(0, 6), to: peg(0, 3) }]
}

test "a move is refused if it's too far, and does nothing on a peg that's taken" {
  set_time_limit(12m)
  tab = open_canyon(saved: bottleneck, window: (1280, 720), has_gpu: true, is_paused: true)
  tab.click("Move")
  drag(tab, place_of(peg(0, 6)), place_of(peg(0, 12)))
  expect tab.has_text(css(".toast"), "That's too far for one bounce.")
  tab.click("Dismiss")
  drag(tab, place_of(peg(0, 6)), place_of(peg(0, 3)))
  expect tab.count(css(".toast")) == 0 and not has_saved(tab) and tab.is_disabled(toolbars_undo)

  start_drag(tab, place_of(peg(0, 3)), place_of(peg(0, 2)))
  expect hint(tab) == "Move it here."
  tab.pointer_up()
  moved = saved_canyon(tab)
  expect moved.trampolines.size == 11 and moved.trampolines.has(peg(0, 2))
  expect moved.links.size == 20 and tab.is_enabled(toolbars_undo)
}

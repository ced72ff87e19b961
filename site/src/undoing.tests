// Takes changes back on the page. Most of these tests draw nothing, so they need no GPU.
import test_tabs { BrowserTab, css, wait }
import ./helpers/acting {
  choose_layout, keep, link_by_keys, place_by_keys, show_cog, tap, toolbars_undo, use_by_keys,
}
import ./helpers/looking { draw, shows_trampoline }
import ./helpers/reading { all_open, count, keepers, only, tool }
import ./helpers/visiting { bottleneck, empty, open_canyon, saved_canyon }
import ./rules/blueprint { Blueprint, Link }
import ./rules/canyon { Peg, nest, peg }
import ./rules/layouts { Layout }
import ./scene/stage { place_of }

with test_tabs

fn warnings(tab: BrowserTab) -> List<Text> {
  tab.click("Hens' board")
  expect tab.count(css(".board tbody tr")) == 5
  seen = tab.texts(css(".board strong"))
  tab.click("Hens' board")
  seen
}

test "a cut trampoline comes back with its arcs and slots, and then its slots are open again" {
  set_time_limit(5m)
  (tab, middle) = (open_canyon(saved: bottleneck, is_paused: true), peg(0, 6))
  expect tab.is_disabled(toolbars_undo)
  _ = show_cog(tab, middle)
  tab.click("Share evenly")
  use_by_keys(tab, "Cut", [middle])
  expect saved_canyon(tab).links.size == 10 and warnings(tab) == List<Text>.filled(5, "No route")

  tab.click(toolbars_undo)
  expect saved_canyon(tab).links == bottleneck.links
  expect saved_canyon(tab).links.size == 20 and warnings(tab) == []
  expect show_cog(tab, middle)
    == ["Poppy", "Poppy", "Saffron", "Saffron", "Clover", "Clover", "Bluebell", "Damson"]

  tab.click(toolbars_undo)
  expect keepers(tab) == all_open and tab.is_disabled(toolbars_undo)
  choose_layout(tab, "Loom")
  expect tab.count(css("dialog")) == 0 and saved_canyon(tab).links == Layout.loom.blueprint().links
}

test "taking back a link takes away the trampoline that it placed, and no other" {
  set_time_limit(5m)
  tab = open_canyon(saved: empty, is_paused: true)
  place_by_keys(tab, peg(0, 3))
  link_by_keys(tab, peg(0, 3), peg(0, 8))
  expect saved_canyon(tab).links.size == 1 and saved_canyon(tab).trampolines.size == 2
  tab.click(toolbars_undo)
  expect saved_canyon(tab) == Blueprint { trampolines: [peg(0, 3)] }
  tab.click(toolbars_undo)
  expect saved_canyon(tab) == Blueprint {}
}

test "the keys take back a turn and a move, and what's left is there on the next visit" {
  set_time_limit(5m)
  (tab, first, second) = (open_canyon(saved: empty, is_paused: true), peg(0, 3), peg(1, 2))
  link_by_keys(tab, nest(:red), first)
  _ = show_cog(tab, first)
  keep(tab, 2, "Poppy")
  use_by_keys(tab, "Move", [first, second])
  _ = show_cog(tab, second)
  tab.click("Turn")
  expect keepers(tab) == only(3, "Poppy")

  keys = each("ctrl+z", "meta+z")
  for _ in 0..2 { tab.press(keys) }
  left = saved_canyon(tab)
  expect left.trampolines == [first] and left.links == [Link { from: nest(:red), to: first }]
  expect tool(tab) == "Cog" and show_cog(tab, first) == only(2, "Poppy")

  tab.reload()
  expect saved_canyon(tab) == left and show_cog(tab, first) == only(2, "Poppy")
  expect tab.is_disabled(toolbars_undo)
}

test "what changes nothing doesn't count, and the keys do nothing under the help" {
  set_time_limit(5m)
  tab = open_canyon(saved: empty, is_paused: true)
  place_by_keys(tab, peg(0, 3))
  _ = show_cog(tab, peg(0, 3))
  tab.click("Open all")
  link_by_keys(tab, peg(0, 3), peg(0, 12))
  expect tab.has_text(css(".toast"), "That's too far for one bounce.")
  use_by_keys(tab, "Build", [nest(:red), nest(:red)])
  use_by_keys(tab, "Follow", [peg(0, 0)])
  tab.press("+")
  tab.type("Beats a second", "12")

  tab.click("How it works")
  tab.press("ctrl+z")
  expect saved_canyon(tab) == Blueprint { trampolines: [peg(0, 3)] }
  tab.click("Back to the canyon")
  tab.click(toolbars_undo)
  expect saved_canyon(tab) == Blueprint {} and tab.is_disabled(toolbars_undo)
}

test "of 55 trampolines, Undo takes back the last 50" {
  set_time_limit(5m)
  (tab, pegs) = (open_canyon(saved: empty, is_paused: true), List<Peg>.filled_by(55, it => it))
  use_by_keys(tab, "Build", pegs.flat_map(it => [it, it]))
  for left in reverse 5..55 {
    tab.press_in(toolbars_undo, "enter")
    expect saved_canyon(tab).trampolines.sorted() == pegs[..left]
  }

  expect tab.is_disabled(toolbars_undo)
  tab.press("ctrl+z")
  expect saved_canyon(tab).trampolines.sorted() == pegs[..5]
}

test "a layout is taken back like any other change, once its toast has gone" {
  tab = open_canyon(saved: empty, is_paused: true)
  place_by_keys(tab, peg(1, 1))
  choose_layout(tab, "Loom")
  tab.click("Replace it")
  wait(11s)
  expect tab.count(css(".toast")) == 0
  tab.click(toolbars_undo)
  expect saved_canyon(tab) == Blueprint { trampolines: [peg(1, 1)] }
  tab.click(toolbars_undo)
  expect saved_canyon(tab) == Blueprint {}
}

test "the keys work under every tool, and leave it in the hand" {
  set_time_limit(5m)
  tab = open_canyon(saved: empty)
  for name in ["Build", "Move", "Cut", "Cog", "Follow"] {
    place_by_keys(tab, peg(0, 0))
    tab.click(name)
    tab.press("ctrl+shift+z")
    expect saved_canyon(tab).trampolines == [peg(0, 0)]
    tab.press("ctrl+z")
    expect saved_canyon(tab) == Blueprint {} and tool(tab) == name
  }
}

test "the keys do nothing under a question, and a layout that's declined doesn't count" {
  tab = open_canyon(saved: empty, is_paused: true)
  place_by_keys(tab, peg(0, 0))
  choose_layout(tab, "Loom")
  tab.press("ctrl+z")
  expect saved_canyon(tab).trampolines == [peg(0, 0)]
  tab.click("Keep it")
  tab.press("ctrl+z")
  expect saved_canyon(tab) == Blueprint {} and tab.is_disabled(toolbars_undo)
}

test "a toast that has the focus doesn't let the keys past the help or a question" {
  set_time_limit(5m)
  tab = open_canyon(saved: empty, is_paused: true)
  place_by_keys(tab, peg(0, 0))
  link_by_keys(tab, peg(0, 0), peg(0, 7))
  if each(true, false) { tab.click("How it works") } else { choose_layout(tab, "Loom") }
  tab.press_in("Dismiss", "ctrl+z")
  expect saved_canyon(tab).trampolines == [peg(0, 0)] and tab.count(css("dialog")) == 1
}

test "Undo never erases what another tab has built" {
  (first, second) = (open_canyon(saved: empty), open_canyon())
  place_by_keys(first, peg(0, 0))
  place_by_keys(second, peg(0, 1))
  expect first.is_disabled(toolbars_undo)
  first.press("ctrl+z")
  expect saved_canyon(first).trampolines == [peg(0, 0), peg(0, 1)]

  second.press("ctrl+z")
  place_by_keys(first, peg(0, 2))
  expect saved_canyon(first).trampolines == [peg(0, 0), peg(0, 2)]
}

test "the help and the tooltip give Undo's keys" {
  tab = open_canyon(saved: empty)
  expect tab.attribute(toolbars_undo, "data-tip-keys") == "Ctrl/⌘ Z"
  tab.press("?")
  row = tab.texts(css(".shortcuts dt")).find("Undo") else panic("it isn't listed")
  expect tab.texts(css(".shortcuts dd"))[row].replace(" ", "") == "CtrlZ"
}

test "while the relay runs, a trampoline that was cut is drawn again, and the beat goes on" {
  set_time_limit(12m)
  (tab, removed) = (open_canyon(has_gpu: true), peg(3, 12))
  tab.click("Cut")
  tap(tab, place_of(removed))
  wait(1s)
  draw(tab)
  expect not shows_trampoline(tab, removed)

  score = tab.texts(css(".scoreboard dd"))
  tab.click(toolbars_undo)
  expect tab.texts(css(".scoreboard dd")) == score
  beat = count(tab, "Beat")
  wait(1s)
  draw(tab)
  expect shows_trampoline(tab, removed) and count(tab, "Beat") > beat

  // The button had the focus as it was disabled.
  tab.press("b")
  expect tab.is_disabled(toolbars_undo) and tool(tab) == "Build"
}

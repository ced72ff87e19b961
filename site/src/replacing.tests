// A layout replaces the canyon, though not the player's own unasked, and its toast takes it back.
import test_tabs { BrowserTab, css, wait }
import ./helpers/acting {
  choose_layout, keep, link_by_keys, place_by_keys, show_cog, toasts_undo, toolbars_undo,
  use_by_keys,
}
import ./helpers/reading { all_open, count, keepers, only }
import ./helpers/visiting { braid, empty, open_canyon, saved_canyon }
import ./rules/blueprint { Blueprint, Link }
import ./rules/canyon { nest, peg }
import ./rules/layouts { Layout }

with test_tabs

test "one click on a layout doesn't replace a canyon that was built by hand" {
  tab = open_canyon()
  link_by_keys(tab, nest(:red), peg(1, 0))
  choose_layout(tab, "Loom")
  tab.reload()
  expect saved_canyon(tab).links.has(Link { from: nest(:red), to: peg(1, 0) })
}

test "one click on Undo doesn't take away what was built after the layout was chosen" {
  set_time_limit(5m)
  tab = open_canyon()
  choose_layout(tab, "Empty canyon")
  link_by_keys(tab, nest(:red), peg(0, 0))
  tab.click(toasts_undo)
  expect saved_canyon(tab).links == [Link { from: nest(:red), to: peg(0, 0) }]
}

test "the player can keep their canyon, or replace it and then have it back by Undo" {
  set_time_limit(5m)
  tab = open_canyon()
  link_by_keys(tab, nest(:red), peg(1, 0))
  built = saved_canyon(tab)
  choose_layout(tab, "Empty canyon")
  tab.click("Keep it")
  expect saved_canyon(tab) == built and not tab.is_visible(toasts_undo)

  choose_layout(tab, "Empty canyon")
  tab.click("Replace it")
  expect saved_canyon(tab).links.is_empty()
  tab.click(toasts_undo)
  expect saved_canyon(tab) == built
}

test "a layout is all open, and with one slot kept it's asked about, and comes back by Undo" {
  tab = open_canyon(saved: braid)
  expect count(tab, "Beat") == 80 and count(tab, "In the air") == 424
  expect show_cog(tab, peg(0, 1)) == all_open
  keep(tab, 3, "Clover")
  expect saved_canyon(tab).cogs.keys() == [peg(0, 1)]

  choose_layout(tab, "Loom")
  tab.click("Replace it")
  expect keepers(tab) == all_open and saved_canyon(tab).cogs.is_empty()
  tab.click(toasts_undo)
  expect keepers(tab) == only(3, "Clover")
}

// ## The toast

const own = Blueprint { trampolines: [peg(1, 1)] }

fn replace_own_by_loom() -> BrowserTab {
  tab = open_canyon(saved: empty, is_paused: true)
  place_by_keys(tab, peg(1, 1))
  choose_layout(tab, "Loom")
  tab.click("Replace it")
  tab
}

test "the toolbar's Undo goes on from before a layout that its toast has taken back" {
  set_time_limit(5m)
  tab = replace_own_by_loom()
  tab.click(toasts_undo)
  expect saved_canyon(tab) == own and tab.count(css(".toast")) == 0
  tab.click(toolbars_undo)
  expect saved_canyon(tab) == Blueprint {} and tab.is_disabled(toolbars_undo)
}

test "the toast takes back every change since its layout, if the player agrees" {
  set_time_limit(5m)
  (tab, agrees) = (replace_own_by_loom(), each(true, false))
  use_by_keys(tab, "Cut", [peg(0, 0), peg(0, 1)])
  built = saved_canyon(tab)
  tab.press_in(toasts_undo, "enter")
  if agrees {
    tab.click("Replace it")
  } else {
    tab.click("Keep it")
    expect saved_canyon(tab) == built
    for _ in 0..3 { tab.press("ctrl+z") }
  }

  expect saved_canyon(tab) == own
  tab.press("ctrl+z")
  expect saved_canyon(tab) == Blueprint {} and tab.is_disabled(toolbars_undo)
}

test "the toast stays until the toolbar's Undo reaches its layout, and doesn't come back" {
  set_time_limit(5m)
  tab = replace_own_by_loom()
  for _ in 0..2 {
    wait(500ms)
    use_by_keys(tab, "Cut", [peg(0, 0)])
    tab.press("ctrl+z")
    expect saved_canyon(tab).links == Layout.loom.blueprint().links and tab.is_visible(toasts_undo)
    tab.press("ctrl+z")
    expect saved_canyon(tab) == own and not tab.is_visible(toasts_undo)
    place_by_keys(tab, peg(0, 0))
    tab.press("ctrl+z")
    expect not tab.is_visible(toasts_undo)
    choose_layout(tab, "Loom")
    tab.click("Replace it")
  }
}

test "choosing the layout that's there doesn't count, and its toast takes back nothing earlier" {
  set_time_limit(5m)
  tab = replace_own_by_loom()
  choose_layout(tab, "Loom")
  if each(true, false) { tab.click(toasts_undo) }
  expect saved_canyon(tab).links == Layout.loom.blueprint().links
  tab.press("ctrl+z")
  expect saved_canyon(tab) == own and not tab.is_visible(toasts_undo)
}

test "after another tab's change, the toast asks, and still brings back the player's canyon" {
  set_time_limit(5m)
  tab = replace_own_by_loom()
  use_by_keys(open_canyon(), "Cut", [peg(0, 0)])
  tab.click(toasts_undo)
  tab.click("Replace it")
  expect saved_canyon(tab) == own and tab.is_disabled(toolbars_undo)
}

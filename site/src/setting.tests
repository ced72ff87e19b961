// Sets the cogs on the page. These tests draw nothing, so they need no GPU.
import test_tabs { css }
import ./helpers/acting { keep, place_by_keys, show_cog, slot_button, use_by_keys }
import ./helpers/reading { all_open, count, keepers, only }
import ./helpers/visiting { bottleneck, braid, empty, open_canyon, saved_canyon }
import ./rules/canyon { peg }

with test_tabs

test "a cog is set by the keys, and its settings last through a move and a visit, but not a cut" {
  (tab, first, second) = (open_canyon(saved: empty), peg(1, 1), peg(1, 2))
  place_by_keys(tab, first)
  expect show_cog(tab, first) == all_open and tab.texts(css(".slots h2")) == ["Cable 2, peg 2"]
  for key in ["tab", "tab", "tab", "enter"] { tab.press(key) }
  expect tab.has_text(css(".toast"), "No hen has a route through this trampoline.")
  expect keepers(tab) == all_open

  for _ in 0..8 { tab.press("tab") }
  for key in ["enter", "end", "enter"] { tab.press(key) }
  expect keepers(tab) == only(8, "Damson")
  for _ in 0..10 { tab.press("shift+tab") }
  tab.press("enter")
  expect keepers(tab) == only(1, "Damson")

  use_by_keys(tab, "Move", [first, second])
  tab.reload()
  expect show_cog(tab, second) == only(1, "Damson")
  use_by_keys(tab, "Cut", [second])
  place_by_keys(tab, second)
  expect show_cog(tab, second) == all_open
}

test "a hen is picked by her first letter, and then the letters are shortcuts again" {
  tab = open_canyon(saved: braid)
  _ = show_cog(tab, peg(0, 1))
  for slot, letter in ["p", "s", "c", "b", "d"] {
    tab.press_in(slot_button(slot + 1), "enter")
    for key in [letter, "enter"] { tab.press(key) }
  }

  expect keepers(tab)[..6] == ["Poppy", "Saffron", "Clover", "Bluebell", "Damson", "Open"]
  expect tab.texts(css(".toolbar [aria-pressed=true]")) == ["Cog"]
  tab.press(".")
  tab.press("b")
  expect count(tab, "Beat") == 81 and keepers(tab) == []
}

test "a cog is shared evenly, and opened one slot at a time or all at once" {
  tab = open_canyon(saved: bottleneck)
  _ = show_cog(tab, peg(0, 6))
  tab.click("Share evenly")
  keep(tab, 4, "Open")
  expect keepers(tab)
    == ["Poppy", "Poppy", "Saffron", "Open", "Clover", "Clover", "Bluebell", "Damson"]
  tab.click("Open all")
  expect keepers(tab) == all_open and saved_canyon(tab).cogs.is_empty()
}

test "two tabs set one cog in turn, and its slots go when the other tab removes it" {
  (first, second) = (open_canyon(), open_canyon())
  for tab in [first, second] { _ = show_cog(tab, peg(0, 1)) }
  keep(first, 1, "Poppy")
  second.click("Turn")
  expect keepers(first) == only(2, "Poppy") and keepers(second) == only(2, "Poppy")
  use_by_keys(second, "Cut", [peg(0, 1)])
  expect keepers(first) == []
}

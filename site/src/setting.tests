// Sets the cogs on the page. These tests draw nothing, so they need no GPU.
import test_tabs { BrowserTab, css }
import ./helpers/acting {
  choose_layout, keep, link_by_keys, show_cog, slot_button, toasts_undo, use_by_keys,
}
import ./helpers/reading { all_open, board, count, hint, keepers, only }
import ./helpers/visiting { bottleneck, braid, empty, open_canyon, saved_canyon }
import ./rules/canyon { basket, nest, peg }

with test_tabs

test "a cog is set by the keys, and its settings last through a move and a visit, but not a cut" {
  (tab, first, second) = (open_canyon(saved: empty), peg(1, 1), peg(1, 2))
  use_by_keys(tab, "Build", [first, first])
  expect show_cog(tab, first) == all_open and tab.texts(css(".slots h2")) == ["Cable 2, peg 2"]
  for key in ["tab", "tab", "tab", "enter"] { tab.press(key) }
  expect tab.has_text(css(".toast"), "No hen has a route through this trampoline.")
  expect keepers(tab) == all_open

  for _ in 0..8 { tab.press("tab") }
  for key in ["enter", "end", "enter"] { tab.press(key) }
  expect keepers(tab) == only(8, "Damson")
  for _ in 0..10 { tab.press("shift+tab") }
  tab.press("enter")
  expect keepers(tab) == only(1, "Damson")

  use_by_keys(tab, "Move", [first, second])
  tab.reload()
  expect show_cog(tab, second) == only(1, "Damson")
  use_by_keys(tab, "Cut", [second])
  use_by_keys(tab, "Build", [second, second])
  expect show_cog(tab, second) == all_open
}

test "a hen is picked by her first letter, and then the letters are shortcuts again" {
  tab = open_canyon(saved: braid)
  _ = show_cog(tab, peg(0, 1))
  for slot, letter in ["p", "s", "c", "b", "d"] {
    tab.press_in(slot_button(slot + 1), "enter")
    for key in [letter, "enter"] { tab.press(key) }
  }

  expect keepers(tab)[..6] == ["Poppy", "Saffron", "Clover", "Bluebell", "Damson", "Open"]
  expect tab.texts(css(".toolbar [aria-pressed=true]")) == ["Cog"]
  tab.press(".")
  tab.press("b")
  expect count(tab, "Beat") == 81 and keepers(tab) == []
}

test "a cog is shared evenly, and opened one slot at a time or all at once" {
  tab = open_canyon(saved: bottleneck)
  _ = show_cog(tab, peg(0, 6))
  tab.click("Share evenly")
  keep(tab, 4, "Open")
  expect keepers(tab)
    == ["Poppy", "Poppy", "Saffron", "Open", "Clover", "Clover", "Bluebell", "Damson"]
  tab.click("Open all")
  expect keepers(tab) == all_open and saved_canyon(tab).cogs.is_empty()
}

test "a layout is all open, and with one slot kept it's asked about, and comes back by Undo" {
  tab = open_canyon(saved: braid)
  expect count(tab, "Beat") == 80 and count(tab, "In the air") == 424
  expect show_cog(tab, peg(0, 1)) == all_open
  keep(tab, 3, "Clover")
  expect saved_canyon(tab).cogs.keys() == [peg(0, 1)]

  choose_layout(tab, "Loom")
  tab.click("Replace it")
  expect keepers(tab) == all_open and saved_canyon(tab).cogs.is_empty()
  tab.click(toasts_undo)
  expect keepers(tab) == only(3, "Clover")
}

test "two tabs set one cog in turn, and its slots go when the other tab removes it" {
  (first, second) = (open_canyon(), open_canyon())
  for tab in [first, second] { _ = show_cog(tab, peg(0, 1)) }
  keep(first, 1, "Poppy")
  second.click("Turn")
  expect keepers(first) == only(2, "Poppy") and keepers(second) == only(2, "Poppy")
  use_by_keys(second, "Cut", [peg(0, 1)])
  expect keepers(first) == []
}

// ## The hens' board

fn step_to(tab: BrowserTab, beat: Int) {
  for _ in count(tab, "Beat")..beat { tab.press(".") }
}

fn deliveries(tab: BrowserTab) -> List<Text> { tab.texts(css(".board td:last-child")) }

test "the board shows one hen taking every beat of the bottleneck, until its cog is shared" {
  set_time_limit(5m)
  tab = open_canyon(saved: bottleneck)
  use_by_keys(tab, "Move", [peg(2, 2), peg(3, 1)])
  tab.click("Hens' board")
  step_to(tab, 320)
  expect deliveries(tab) == ["0", "64", "0", "0", "0"] and tab.count(css(".board strong")) == 0

  _ = show_cog(tab, peg(0, 6))
  tab.click("Share evenly")
  tab.click("Hens' board")
  step_to(tab, 560)
  expect deliveries(tab) == ["16", "16", "16", "8", "8"]
}

test "the board warns of no route and of a shut-out, as soon as a change is made" {
  set_time_limit(5m)
  (tab, near, far) = (open_canyon(saved: empty), peg(0, 3), peg(0, 8))
  for (from, to) in [(nest(:red), near), (near, far), (far, basket(:red))] {
    link_by_keys(tab, from, to)
  }

  _ = show_cog(tab, near)
  for slot in 1..=8 {
    keep(tab, slot, if slot == 1 { "Poppy" } else { "Saffron" })
  }

  step_to(tab, 293)
  tab.press("o")
  expect board(tab) == [
    "Poppy 14 8",
    "Saffron 15 No route 0",
    "Clover 15 No route 0",
    "Bluebell 15 No route 0",
    "Damson 15 No route 0",
  ]

  // The board stays open while the other tab sets the cog.
  other = open_canyon()
  _ = show_cog(other, far)
  keep(other, 4, "Saffron")
  expect board(tab)[0] == "Poppy 14 Shut out 8"
  other.click("Turn")
  expect board(tab)[0] == "Poppy 14 8"
}

test "the board, a cog's slots and a ticket take each other's place" {
  tab = open_canyon()
  _ = show_cog(tab, peg(0, 1))
  for (key, shown) in [
    ("o", "Hens' board"), ("o", "Slots"), ("o", "Hens' board"), ("enter", "Slots"),
    ("o", "Hens' board"), ("m", "Hens' board"), ("f", "Ticket"), ("o", "Hens' board"),
    ("enter", "Ticket"),
  ] {
    tab.press(key)
    expect tab.name_of(css(".note")) == shown
  }
}

// ## The hint

fn hint_under_build(tab: BrowserTab) -> Text {
  tab.press_in("Build", "enter")
  hint(tab)
}

test "the hint names the top hen with no route, or else who's shut out, or else with a full nest" {
  tab = open_canyon(saved: bottleneck)
  tab.press("o")
  expect tab.texts(css(".board td:nth-child(2)")) == ["14", "15", "15", "15", "15"]
  expect hint_under_build(tab)
    == "Saffron's nest is full. Build her another route, or give her slots on a cog."

  _ = show_cog(tab, peg(0, 6))
  tab.click("Share evenly")
  for slot in 5..=7 { keep(tab, slot, "Poppy") }
  expect hint(tab) == "Tap a trampoline, and keep its cog's slots for the hens you choose."
  expect hint_under_build(tab)
    == "Clover is shut out. Open a slot on her route, or turn one of its cogs."

  use_by_keys(tab, "Cut", [peg(5, 1)])
  expect hint_under_build(tab).starts_with("Damson has no route.")
}

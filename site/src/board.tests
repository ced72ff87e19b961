// Reads the hens' board.
import test_tabs { BrowserTab, css }
import ./helpers/acting { keep, link_by_keys, show_cog, step_to, use_by_keys }
import ./helpers/reading { board }
import ./helpers/visiting { bottleneck, empty, open_canyon }
import ./rules/canyon { basket, nest, peg }

with test_tabs

fn deliveries(tab: BrowserTab) -> List<Text> { tab.texts(css(".board td:last-child")) }

test "the board shows one hen taking every beat of the bottleneck, until its cog is shared" {
  set_time_limit(5m)
  tab = open_canyon(saved: bottleneck)
  use_by_keys(tab, "Move", [peg(2, 2), peg(3, 1)])
  tab.click("Hens' board")
  step_to(tab, 320)
  expect deliveries(tab) == ["0", "64", "0", "0", "0"] and tab.count(css(".board strong")) == 0

  _ = show_cog(tab, peg(0, 6))
  tab.click("Share evenly")
  tab.click("Hens' board")
  step_to(tab, 560)
  expect deliveries(tab) == ["16", "16", "16", "8", "8"]
}

test "the board warns of no route and of a shut-out, as soon as a change is made" {
  set_time_limit(5m)
  (tab, near, far) = (open_canyon(saved: empty), peg(0, 3), peg(0, 8))
  for (from, to) in [(nest(:red), near), (near, far), (far, basket(:red))] {
    link_by_keys(tab, from, to)
  }

  _ = show_cog(tab, near)
  for slot in 1..=8 {
    keep(tab, slot, if slot == 1 { "Poppy" } else { "Saffron" })
  }

  step_to(tab, 293)
  tab.press("o")
  expect board(tab) == [
    "Poppy 14 8",
    "Saffron 15 No route 0",
    "Clover 15 No route 0",
    "Bluebell 15 No route 0",
    "Damson 15 No route 0",
  ]

  // The board stays open while the other tab sets the cog.
  other = open_canyon()
  _ = show_cog(other, far)
  keep(other, 4, "Saffron")
  expect board(tab)[0] == "Poppy 14 Shut out 8"
  other.click("Turn")
  expect board(tab)[0] == "Poppy 14 8"
}

test "the board, a cog's slots and a ticket take each other's place" {
  tab = open_canyon()
  _ = show_cog(tab, peg(0, 1))
  for (key, shown) in [
    ("o", "Hens' board"), ("o", "Slots"), ("o", "Hens' board"), ("enter", "Slots"),
    ("o", "Hens' board"), ("m", "Hens' board"), ("f", "Ticket"), ("o", "Hens' board"),
    ("enter", "Ticket"),
  ] {
    tab.press(key)
    expect tab.name_of(css(".note")) == shown
  }
}

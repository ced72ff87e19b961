// Reads what the hint says of the hens.
import test_tabs { BrowserTab, css }
import ./helpers/acting { keep, show_cog, use_by_keys }
import ./helpers/reading { hint }
import ./helpers/visiting { bottleneck, open_canyon }
import ./rules/canyon { peg }

with test_tabs

fn hint_under_build(tab: BrowserTab) -> Text {
  tab.press_in("Build", "enter")
  hint(tab)
}

test "the hint names the top hen with no route, or else who's shut out, or else with a full nest" {
  tab = open_canyon(saved: bottleneck)
  tab.press("o")
  expect tab.texts(css(".board td:nth-child(2)")) == ["14", "15", "15", "15", "15"]
  expect hint_under_build(tab)
    == "Saffron's nest is full. Build her another route, or give her slots on a cog."

  _ = show_cog(tab, peg(0, 6))
  tab.click("Share evenly")
  for slot in 5..=7 { keep(tab, slot, "Poppy") }
  expect hint(tab) == "Tap a trampoline, and keep its cog's slots for the hens you choose."
  expect hint_under_build(tab)
    == "Clover is shut out. Open a slot on her route, or turn one of its cogs."

  use_by_keys(tab, "Cut", [peg(5, 1)])
  expect hint_under_build(tab).starts_with("Damson has no route.")
}

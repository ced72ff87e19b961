// Nothing that the player has built should be lost.
import random
import test_tabs { css, open_tab }
import ./looking { choose_layout, count, hint, link_by_keys, saved_canyon, toasts_undo }
import ./rules/blueprint { Link }
import ./rules/canyon { nest, peg }

with test_tabs

test "a change in one tab keeps what was built in another" {
  (first, second) = (open_tab("/"), open_tab("/"))
  choose_layout(first, "Empty canyon")
  link_by_keys(first, nest(:red), peg(0, 2))
  link_by_keys(second, nest(:yellow), peg(1, 2))
  expect saved_canyon(first).links
    == [Link { from: nest(:red), to: peg(0, 2) }, Link { from: nest(:yellow), to: peg(1, 2) }]
}

test "every arc is kept, whichever tabs build and reload, and in whatever order" {
  set_time_limit(5m)
  tabs = [open_tab("/"), open_tab("/"), open_tab("/")]
  var dice = random.new(each(1..4)), built = Set<Link>()
  choose_layout(tabs[0], "Empty canyon")
  for _ in 0..16 {
    tab = tabs[dice.below(tabs.size)]
    if dice.below(4) == 0 {
      tab.reload()
    } else {
      link = Link { from: peg(dice.below(4), 0), to: peg(dice.below(4), 1 + dice.below(2)) }
      link_by_keys(tab, link.from, link.to)
      built.add(link)
    }

    expect Set.of(saved_canyon(tab).links) == built
  }
}

test "a tab takes up another's canyon at once, and keeps its own eggs" {
  (first, second) = (open_tab("/"), open_tab("/"))
  score = second.texts(css(".scoreboard dd"))
  choose_layout(first, "Empty canyon")
  expect hint(second).starts_with("Poppy has no route.")
  expect second.texts(css(".scoreboard dd")) == score and count(second, "In the air") > 250
}

test "an open tab keeps its canyon if the saved one is spoiled" {
  tab = open_tab("/")
  choose_layout(tab, "Empty canyon")
  link_by_keys(tab, nest(:red), peg(0, 0))
  tab.store(:local, "canyon", "scrambled")
  link_by_keys(tab, peg(0, 0), peg(0, 1))
  expect saved_canyon(tab).links
    == [Link { from: nest(:red), to: peg(0, 0) }, Link { from: peg(0, 0), to: peg(0, 1) }]
}

// ## Layouts

test "one click on a layout doesn't replace a canyon that was built by hand" {
  tab = open_tab("/")
  link_by_keys(tab, nest(:red), peg(1, 0))
  choose_layout(tab, "Loom")
  tab.reload()
  expect saved_canyon(tab).links.has(Link { from: nest(:red), to: peg(1, 0) })
}

test "one click on Undo doesn't take away what was built after the layout was chosen" {
  set_time_limit(5m)
  tab = open_tab("/")
  choose_layout(tab, "Empty canyon")
  link_by_keys(tab, nest(:red), peg(0, 0))
  tab.click(toasts_undo)
  expect saved_canyon(tab).links == [Link { from: nest(:red), to: peg(0, 0) }]
}

test "the player can keep their canyon, or replace it and then have it back by Undo" {
  set_time_limit(5m)
  tab = open_tab("/")
  link_by_keys(tab, nest(:red), peg(1, 0))
  own = saved_canyon(tab)
  choose_layout(tab, "Empty canyon")
  tab.click("Keep it")
  expect saved_canyon(tab) == own and not tab.is_visible(toasts_undo)

  choose_layout(tab, "Empty canyon")
  tab.click("Replace it")
  expect saved_canyon(tab).links.is_empty()
  tab.click(toasts_undo)
  expect saved_canyon(tab) == own
}

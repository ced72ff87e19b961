// Nothing that the player has built should be lost.
import json
import random
import test_tabs { BrowserTab, TabStorageArea, css, open_blank_tab }
import ./helpers/acting {
  choose_layout, keep, link_by_keys, place_by_keys, show_cog, tap, toasts_undo, toolbars_undo,
  use_by_keys,
}
import ./helpers/reading { count, first_hint, hint, stranded_hint, tool }
import ./helpers/visiting {
  bottleneck, braid, carousel, empty, has_saved, open_canyon, saved_canyon, store_canyon,
  stored_canyon,
}
import ./rules/blueprint { Blueprint, Link }
import ./rules/canyon { nest, peg }
import ./rules/changes { Change }
import ./rules/layouts { Layout }
import ./scene/stage { place_of }
import ./world { World }

with test_tabs

test "a change by hand is kept for the next visit" {
  set_time_limit(12m)
  tab = open_canyon(has_gpu: true)
  tab.click("Cut")
  tap(tab, place_of(peg(3, 9)))
  tap(tab, place_of(peg(1, 10)))
  tab.reload()
  expect hint(tab) == stranded_hint
}

test "the next visit has the canyon, but not the tool, the tempo, the music, the board or Undo" {
  set_time_limit(5m)
  tab = open_canyon(saved: bottleneck, is_paused: true)
  use_by_keys(tab, "Cut", [peg(0, 3)])
  for button in ["Music box", "Hens' board"] { tab.click(button) }
  tab.type("Beats a second", "16")
  pressed = css(".toolbar [aria-pressed=true]")
  expect tab.count(pressed) == 4 and tab.count(css(".board")) == 1

  tab.reload()
  expect Set.of(saved_canyon(tab).trampolines).size == 10 and saved_canyon(tab).links.size == 18
  expect tool(tab) == "Build" and tab.count(pressed) == 1 and tab.count(css(".board")) == 0
  expect tab.value("Beats a second") == "6" and tab.is_disabled(toolbars_undo)
  expect hint(tab) == stranded_hint
}

test "a layout can be undone, and is kept for the next visit" {
  tab = open_canyon()
  choose_layout(tab, "Empty canyon")
  expect hint(tab) == stranded_hint
  tab.click(toasts_undo)
  tab.reload()
  expect hint(tab) == first_hint

  choose_layout(tab, "Empty canyon")
  tab.reload()
  expect hint(tab) == stranded_hint and count(tab, "In the air") == 0
}

test "a saved canyon that can't be read gives way to the first layout" {
  tab = open_canyon()
  tab.store(
    each(TabStorageArea.unsent, TabStorageArea.local),
    "canyon",
    `{"trampolines": [999], "links": []}`,
  )
  tab.reload()
  expect hint(tab) == first_hint
}

// ## Several tabs

test "a change in one tab keeps what was built in another" {
  (first, second) = (open_canyon(), open_canyon())
  choose_layout(first, "Empty canyon")
  link_by_keys(first, nest(:red), peg(0, 2))
  link_by_keys(second, nest(:yellow), peg(1, 2))
  expect saved_canyon(first).links
    == [Link { from: nest(:red), to: peg(0, 2) }, Link { from: nest(:yellow), to: peg(1, 2) }]
}

test "every arc is kept, whichever tabs build and reload, and in whatever order" {
  set_time_limit(5m)
  tabs = [open_canyon(), open_canyon(), open_canyon()]
  var dice = random.new(each(1..4)), built = Set<Link>()
  choose_layout(tabs[0], "Empty canyon")
  for _ in 0..16 {
    tab = tabs[dice.below(tabs.size)]
    if dice.below(4) == 0 {
      tab.reload()
    } else {
      link = Link { from: peg(dice.below(4), 0), to: peg(dice.below(4), 1 + dice.below(2)) }
      link_by_keys(tab, link.from, link.to)
      built.add(link)
    }

    expect Set.of(saved_canyon(tab).links) == built
  }
}

test "a tab takes up another's canyon at once, and keeps its own eggs" {
  (first, second) = (open_canyon(), open_canyon())
  score = second.texts(css(".scoreboard dd"))
  choose_layout(first, "Empty canyon")
  expect hint(second).starts_with("Poppy has no route.")
  expect second.texts(css(".scoreboard dd")) == score and count(second, "In the air") > 250
}

test "an open tab keeps its canyon if the saved one is spoiled" {
  tab = open_canyon()
  choose_layout(tab, "Empty canyon")
  link_by_keys(tab, nest(:red), peg(0, 0))
  tab.store(:unsent, "canyon", "scrambled")
  link_by_keys(tab, peg(0, 0), peg(0, 1))
  expect saved_canyon(tab).links
    == [Link { from: nest(:red), to: peg(0, 0) }, Link { from: peg(0, 0), to: peg(0, 1) }]
}

// ## Earlier versions' saves

fn open_with_local_text(text: Str) -> BrowserTab {
  tab = open_blank_tab()
  tab.store(:local, "canyon", text)
  tab.visit("/")
  tab
}

test "a canyon that was saved before there were settings opens whole, and all open" {
  set_time_limit(5m)
  (old_canyon, flying) = each((braid, 424), (bottleneck, 66), (carousel, 346), (empty, 0))
  (trampolines, links) = (json.encode(old_canyon.trampolines), json.encode(old_canyon.links))
  tab = open_with_local_text("\{\"trampolines\":{trampolines},\"links\":{links}}")
  expect count(tab, "Beat") == 80 and count(tab, "In the air") == flying and not has_saved(tab)

  added = peg(5, 12)
  place_by_keys(tab, added)
  expect Set.of(saved_canyon(tab).trampolines) == Set.of(old_canyon.trampolines + [added])
  expect saved_canyon(tab).links == old_canyon.links and saved_canyon(tab).cogs.is_empty()
}

// The page wrote this text when it kept its canyon in :local.
const shared_bottleneck =
  `{"trampolines":[3,6,62,28,49,41,36,54,23,66,10],"links":[{"from":78,"to":3},{"from":3,`
    + `"to":6},{"from":6,"to":62},{"from":62,"to":83},{"from":79,"to":28},{"from":28,"to":6},`
    + `{"from":6,"to":49},{"from":49,"to":84},{"from":80,"to":41},{"from":41,"to":6},{"from":6,`
    + `"to":36},{"from":36,"to":85},{"from":81,"to":54},{"from":54,"to":6},{"from":6,"to":23},`
    + `{"from":23,"to":86},{"from":82,"to":66},{"from":66,"to":6},{"from":6,"to":10},{"from":10,`
    + `"to":87}],"cogs":[[6,{"keepers":["red","red","yellow","yellow","green","green","blue",`
    + `"violet"]}]]}`

test "a canyon that was saved in :local opens with its slots, and a change to it is kept" {
  set_time_limit(5m)
  tab = open_with_local_text(shared_bottleneck)
  shared: List<Text> = [
    "Poppy", "Poppy", "Saffron", "Saffron", "Clover", "Clover", "Bluebell", "Damson",
  ]
  expect show_cog(tab, peg(0, 6)) == shared
  use_by_keys(tab, "Cut", [nest(:red)])
  links = bottleneck.links
  expect links.size == 20 and links[0] == Link { from: nest(:red), to: peg(0, 3) }

  tab.reload()
  expect saved_canyon(tab).links == links[1..] and hint(tab).starts_with("Poppy has no route.")
  expect show_cog(tab, peg(0, 6)) == shared
}

// ## A tab that hasn't heard of another's save

// The stored lists have just the world's trampolines, arcs and settings, in any order.
fn expect_to_be_stored(tab: BrowserTab, world: World) {
  (stored, wanted) = (stored_canyon(tab), Blueprint.of_network(world.relay.network))
  expect Set.of(stored.trampolines) == Set.of(wanted.trampolines)
  expect Set.of(stored.links) == Set.of(wanted.links) and stored.cogs == wanted.cogs
}

fn make_by_keys(tab: BrowserTab, change: Change) {
  match change {
    :place(bare) => place_by_keys(tab, bare)
    :link(from, to) => link_by_keys(tab, from, to)
    :move(from, to) => use_by_keys(tab, "Move", [from, to])
    :remove(removed) => use_by_keys(tab, "Cut", [removed])
    :set(set, _) => {
      _ = show_cog(tab, set)
      tab.press_in("Turn", "enter")
    }
    :cut(_, _) => panic("it's only made by the other tab")
  }
}

// The changes are all about one trampoline of Poppy's and its neighbors, so many of them clash.
test "a change is made to the canyon that another tab has saved, as if it had been heard of" {
  set_time_limit(12m)
  (near, middle) = (peg(0, 3), peg(0, 6))
  theirs: Change = each(
    Change.remove(near),
    Change.move(middle, peg(0, 5)),
    Change.cut(nest(:red), near),
    Change.link(nest(:yellow), near),
    Change.set(near, :keep(0, :red)),
  )
  ours: Change = each(
    Change.place(peg(0, 5)),
    Change.link(near, peg(0, 1)),
    Change.move(near, peg(0, 2)),
    Change.remove(peg(2, 2)),
    Change.set(near, :turn),
  )
  tab = open_canyon(saved: bottleneck)
  var world = World(bottleneck)
  _ = show_cog(tab, near)
  keep(tab, 4, "Poppy")
  world.apply(:set(near, :keep(3, :red)))
  world.apply(theirs)
  store_canyon(tab, Blueprint.of_network(world.relay.network), is_heard: false)
  make_by_keys(tab, ours)
  _ = world.apply(ours) catch _ {}
  expect_to_be_stored(tab, world)
}

test "Undo, a layout and its toast take nothing of another tab's that they haven't heard of" {
  set_time_limit(5m)
  (tab, way) = (open_canyon(saved: empty), each("undo", "layout", "toast"))
  choose_layout(tab, "Bottleneck")
  var world = World(bottleneck)
  world.apply(:place(peg(5, 5)))
  store_canyon(tab, Blueprint.of_network(world.relay.network), is_heard: false)
  match way {
    "undo" => tab.press("ctrl+z")
    "layout" => choose_layout(tab, "Loom")
    else => tab.click(toasts_undo)
  }

  expect_to_be_stored(tab, world)
  expect tab.is_visible("Replace it") == (way != "undo")
}

test "a layout that the player agrees to replaces what was saved while they were asked" {
  set_time_limit(5m)
  tab = open_canyon(saved: empty)
  link_by_keys(tab, nest(:red), peg(0, 0))
  choose_layout(tab, "Loom")
  store_canyon(tab, bottleneck, is_heard: false)
  tab.click("Replace it")
  expect saved_canyon(tab).links == Layout.loom.blueprint().links
}

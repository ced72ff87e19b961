// Plays by the keys. Most of these tests draw nothing, so they need no GPU.
import random
import shading { Vec2, vec2 }
import test_tabs { BrowserTab, css, wait }
import ./hand { Hand, Tool }
import ./helpers/acting { choose_layout, steer, tap, toolbars_undo, use_by_keys }
import ./helpers/looking { brightness, color, color_by, draw, framing }
import ./helpers/reading { count, hint }
import ./helpers/visiting { bottleneck, has_saved, open_canyon, saved_canyon }
import ./picking
import ./rules/blueprint { Blueprint, Link }
import ./rules/breed { Breed }
import ./rules/canyon { name_of, nest, peg }
import ./rules/ways { warning }
import ./scene/curve { Curve }
import ./scene/stage { place_of }
import ./ui/commands { Command }
import ./ui/hints
import ./world { World }

with test_tabs

test "the keys link a nest to a peg, and go on from there" {
  tab = open_canyon()
  choose_layout(tab, "Empty canyon")
  tab.focus(css("canvas"))
  for key in ["down", "enter", "right", "enter", "space", "right", "space"] { tab.press(key) }
  expect saved_canyon(tab).links
    == [Link { from: nest(:yellow), to: peg(0, 0) }, Link { from: peg(0, 0), to: peg(0, 1) }]
}

test "Escape drops what the hand holds, and leaves the hand where it is" {
  tab = open_canyon()
  choose_layout(tab, "Empty canyon")
  tab.focus(css("canvas"))
  for key in ["down", "enter", "right", "escape", "enter", "enter"] { tab.press(key) }
  expect saved_canyon(tab) == Blueprint { trampolines: [peg(0, 0)] }
}

test "the keys zoom in on the hand, which is drawn as a ring" {
  set_time_limit(12m)
  tab = open_canyon(has_gpu: true)
  tab.press("tab")
  expect tab.is_focused(css("canvas"))
  for key in ["down", "right", "right", "+", "+", "+", "-", "right"] { tab.press(key) }
  draw(tab)

  // The ring's radius is 9, and it's in the middle of a picture that's 2.25 times the size.
  for side in [vec2(20, 0), vec2(-20, 0), vec2(0, 20), vec2(0, -20)] {
    expect brightness(color(tab, vec2(800, 450) + side)) > 700
  }
}

// The hand wanders at random with every tool. A second world is given the same taps and drags.
test "the keys do whatever a tap or a drag would, anywhere in the canyon" {
  set_time_limit(5m)
  tab = open_canyon()
  choose_layout(tab, "Braid")
  tab.focus(css("canvas"))
  var world = World(), dice = random.new(1), at = place_of(nest(:red)), useful = Set<Tool>()
  for _ in 0..150 {
    var mouse = Hand { tool: Tool.all[dice.below(Tool.all.size)] }
    tab.press(Command.from_name(mouse.tool.name)?.keys else panic("each tool has a key"))
    wander(tab, edit at, edit dice)
    mouse.grab(at, world.relay.network)
    if mouse.held is not none {
      tab.press("enter")
      wander(tab, edit at, edit dice)
      mouse.at = at
    }

    wait(500ms)
    expect hint(tab) == hints.hint(mouse, world.relay.network, world.relay.leaving, advice(world))
    tab.press("enter")
    intent = mouse.intent(world.relay.network, world.relay.leaving) else continue
    match intent {
      :change(change) => world.apply(change) catch _ { continue }
      :spare_leaving => continue
      :feed(breed) => world.feed(breed)
      :choose_cog(chosen) => {
        expect tab.texts(css(".slots h2")) == [chosen].filter_map(it => it.map(name_of))
        if chosen is none { continue }
      }
      :follow(place) => {
        egg = picking.egg_nearest(place, world) else panic("the sky is never empty")
        expect tab.texts(css(".ticket b")) == egg.chain.map(landing => "beat {landing.beat}")
      }
    }

    useful.add(mouse.tool)
    tab.press(".")
    world.finish_beat()
    expect saved_canyon(tab).links == Blueprint.of_network(world.relay.network).links
    expect saved_canyon(tab).trampolines.sorted()
      == Blueprint.of_network(world.relay.network).trampolines.sorted()
    expect count(tab, "Waiting") == world.score().waiting
  }

  expect useful == Set.of(Tool.all)
}

fn advice(world: World) -> Text? {
  hints.advice(
    Breed.all.map(breed => warning(breed, world.relay.network)),
    Breed.all.filter(breed => world.relay.tally(breed).waiting == 15),
  )
}

// It goes a short way, and stays among the stops.
fn wander(tab: BrowserTab, edit at: Vec2, edit dice: random.Rng) {
  step = vec2(F32(dice.below(41) - 20), F32(dice.below(21) - 10)) * 10
  steer(tab, edit at, (at + step).max(vec2(100, 280)).min(vec2(1500, 780)))
}

// ## A hand that isn't drawn

test "after a click or the help, Space and Enter bring back the hand, and cut nothing of Poppy's" {
  set_time_limit(12m)
  (tab, middle) = (open_canyon(saved: bottleneck, has_gpu: true), peg(0, 6))
  poppys = Link { from: nest(:red), to: peg(0, 3) }
  tab.click("Pause")
  tab.click("Cut")
  tap(tab, place_of(middle))
  wait(1s)
  tab.press("space")
  expect saved_canyon(tab).links.size == 10 and saved_canyon(tab).links.has(poppys)
  draw(tab)
  expect [-9, 9].all(right => brightness(color_by(tab, middle, F32(right), 0)) > 600)

  tab.click(toolbars_undo)
  use_by_keys(tab, "Cut", [])
  var at = place_of(nest(:red))
  steer(tab, edit at, place_of(middle))
  for key in ["?", "escape", "enter"] { tab.press(key) }
  expect saved_canyon(tab).links.size == 20 and hint(tab).starts_with("Remove this trampoline.")
  tab.press("enter")
  expect saved_canyon(tab).links.has(poppys) and not saved_canyon(tab).trampolines.has(middle)
}

fn state(tab: BrowserTab) -> (Text, Blueprint) { (tab.screen(), saved_canyon(tab)) }

// Two players do the same, but one's hand goes out of sight on the way. The other's never does.
test "under any tool, a hand that's out of sight costs one press, and goes on from where it was" {
  set_time_limit(12m)
  (tool, way) = (each("b", "m", "c", "g", "f"), each("unused", "help", "toolbar", "mouse", "click"))
  (steady, other) = (open_canyon(browser: "steady"), open_canyon(browser: "other"))
  canvas = css("canvas")
  for tab in [steady, other] {
    choose_layout(tab, "Loom")
    tab.click("Dismiss")
    tab.press_in(canvas, tool)
    if way is "help" | "toolbar" {
      for key in ["down", "right", "right"] { tab.press(key) }
    }

    // With no GPU there's no camera, so a pixel is one of the canyon's units.
    if way is "mouse" | "click" { tab.point_at(canvas, 820.0, 420.0) }
    if way == "click" {
      tab.pointer_down()
      tab.pointer_up()
      wait(1s)
    }
  }

  match way {
    "unused" => steady.press("escape")
    "help" => for key in ["?", "escape"] { other.press(key) }
    "toolbar" => for key in ["tab", "shift+tab"] { other.press(key) }
    "mouse" => other.hover(css(".toolbar input"))
    else => for x in [821.0, 820.0] { steady.point_at(canvas, x, 420.0) }
  }

  other.press(if tool is "b" | "c" { "space" } else { "enter" })
  expect state(other) == state(steady)
  for key in ["enter", "down", "enter", "."] {
    for tab in [steady, other] { tab.press(key) }
    expect state(other) == state(steady)
  }
}

test "the keys can't take the hand off the top of a low window, to cut an arc that's unseen" {
  set_time_limit(12m)
  (from, to) = (peg(0, 4), peg(0, 9))
  one_arc = Blueprint { trampolines: [from, to], links: [Link { from, to }] }
  tab = open_canyon(saved: one_arc, window: (1000, 360), has_gpu: true)
  top = Curve(from, to, 19).at(9.5)
  expect framing(tab).pixel_of(top).1 < -10.0
  use_by_keys(tab, "Cut", [])
  var at = place_of(nest(:red))
  steer(tab, edit at, vec2(top.x, at.y))
  steer(tab, edit at, top)
  for _ in 0..2 { tab.press("enter") }
  expect not has_saved(tab)
}

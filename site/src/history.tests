import random
import ./rules/breed { Breed }
import ./rules/canyon { Peg, Stop, nest, peg }
import ./rules/layouts { Layout }

// One fact for each trampoline, arc and kept slot.
fn facts(world: World) -> Set<Text> {
  network = world.relay.network
  var found = Set.of(network.arcs.map(arc => "arc {arc.from} {arc.to}"))
  for stop in network.trampolines {
    found.add("trampoline {stop}")
    for slot, keeper in network.cogs[stop].keepers {
      if keeper is some(breed) { found.add("slot {stop} {slot} {breed.name}") }
    }
  }

  found
}

// The pegs are few, so that changes often meet, repeat each other or are refused.
fn some_change(edit dice: random.Rng) -> Change {
  pegs: List<Peg> = [peg(0, 3), peg(0, 6), peg(0, 10), peg(2, 2), peg(1, 5), peg(1, 6)]
  (one, other) = (pegs[dice.below(pegs.size)], pegs[dice.below(pegs.size)])
  match dice.below(12) {
    0 => :place(one)
    1 => :remove(one)
    2 => :cut(one, other)
    3 => :move(one, other)
    4 => :link(nest(:red), one)
    5..=6 => :link(one, other)
    7 => :set(one, :share)
    8 => :set(one, :turn)
    9 => :set(one, :open_all)
    else => :set(one, :keep(dice.below(8), Breed.all.get(dice.below(6))))
  }
}

// The model is a plain list of what the canyon has been, with the canyon as it is now at its end.
test "Undo goes back through the last 50 changes, as eggs fly and other tabs build" (seed: u32) {
  set_time_limit(5m)
  var world = World(Blueprint {}), history = History(), dice = random.new(seed)
  var past: List<Set<Text>> = [facts(world)]
  for _ in 0..250 {
    layout = [Layout.bottleneck, Layout.empty][dice.below(2)].blueprint()
    flights = copy world.relay.timetable.flights
    match dice.below(300) {
      0 => {
        history.catch_up(edit world, layout)
        if facts(world) != past.last() { past = [facts(world)] }
      }
      1..=15 => history.build(edit world, layout)
      16..=50 => {
        history.undo(edit world)
        if past.size > 1 { _ = past.pop() }
        expect facts(world) == past.last()
      }
      else => _ = history.apply(edit world, some_change(edit dice)) catch _ {}
    }

    if facts(world) != past.last() { past.push(facts(world)) }
    if past.size > 51 { _ = past.remove(0) }
    expect history.can_undo() == (past.size > 1) and world.relay.timetable.flights == flights
    if dice.below(5) == 0 { world.finish_beat() }
  }

  for earlier in reverse past {
    expect facts(world) == earlier
    history.undo(edit world)
  }

  expect facts(world) == past[0] and not history.can_undo()
}

test "a canyon that's only built in another order is no change, in this tab or another" {
  var world = World(Layout.bottleneck.blueprint()), history = History()
  history.apply(edit world, :place(peg(5, 5)))
  var reordered = Blueprint.of_network(world.relay.network)
  reordered.links.reverse()
  reordered.trampolines.reverse()
  if each(false, true) {
    history.build(edit world, reordered)
  } else {
    history.catch_up(edit world, reordered)
  }

  history.undo(edit world)
  expect not world.relay.network.trampolines.has(peg(5, 5)) and not history.can_undo()
}

test "a cut that's taken back at once changes no later flight" {
  var world = World(Layout.braid.blueprint()), untouched = copy world, history = History()
  history.apply(edit world, :remove(peg(3, 6)))
  history.undo(edit world)
  for _ in 0..40 {
    world.finish_beat()
    untouched.finish_beat()
  }

  expect world.relay == untouched.relay
}

test "a mark outlasts its step, and leaves those of the last 50 changes that came before it" {
  (since, steps_left) = each((0, 3), (46, 3), (47, 2), (49, 0), (50, 0), (120, 0))
  var world = World(Blueprint {}), history = History()
  for bare in 0..3 { history.apply(edit world, :place(bare)) }
  (mark, marked) = (history.mark(world), facts(world))
  history.build(edit world, Layout.bottleneck.blueprint())
  for turn in 0..since {
    history.apply(edit world, :set(peg(0, 6), if turn == 0 { :share } else { :turn }))
  }

  history.go_back_to(edit world, mark)
  expect facts(world) == marked and history.changes == 3
  for _ in 0..steps_left { history.undo(edit world) }
  expect world.relay.network.trampolines.size == 3 - steps_left and not history.can_undo()
}

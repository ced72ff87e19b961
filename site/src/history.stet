// The player's last changes. Each is made through here, so that Undo can take it back.
import extra/undo
import ./rules/blueprint { Blueprint, describes_one_network }
import ./rules/changes { Change }
import ./rules/network { Network }
import ./world { World }

const max_steps = 50

// A step is the network as it was before a change. The eggs aren't in it, since they fly on.
// `changes` counts those that haven't been taken back, even if their steps have been forgotten.
pub type History {
  steps: undo.History<Network> = undo.History<Network>.new(max_steps),
  pub readonly changes: Int = 0,
}
  claim @steps.max_steps == 50

// A point to go back to. It has its own copy of the network, so it outlasts its step.
pub data Mark { network: Network, changes: Int }

pub fn History.new() -> History { History {} }

pub fn History.can_undo(self) -> Bool {
  claim result == (@previous() is not none)

  @steps.can_undo()
}

// A change that's refused, or leaves everything as it was, doesn't count. Any other is the next to
// be taken back.
pub fn History.apply(edit self, edit world: World, change: Change) {
  spec start = old world.relay.network
  claim succeeds == change.is_allowed(start)
  claim if fails { identical(world, old world) } else { change.turns(start, world.relay.network) }
  claim if world.relay.network.is_same_as(start) {
    identical(self, old self)
  } else {
    identical(@previous(), some(start))
  }

  before = copy world.relay.network
  world.apply(change)
  @record(before, world.relay.network)
}

pub fn History.build(edit self, edit world: World, blueprint: Blueprint) {
  spec start = old world.relay.network
  claim blueprint.describes(world.relay.network)
  claim if world.relay.network.is_same_as(start) {
    identical(self, old self)
  } else {
    identical(@previous(), some(start))
  }

  before = copy world.relay.network
  world.build(blueprint)
  @record(before, world.relay.network)
}

fn History.record(edit self, take before: Network, after: Network) {
  if before.is_same_as(after) { return }
  @steps.record(before)
  @changes += 1
}

pub fn History.undo(edit self, edit world: World) {
  claim world.relay.has_same_eggs_as(old world.relay)
  claim if old @previous() is some(network) {
    world.relay.network.is_same_as(network)
  } else {
    identical(world, old world)
  }

  var network = Network()
  if not @steps.undo(edit network) { return }
  @changes -= 1
  restore(edit world, network)
}

pub fn History.mark(self, world: World) -> Mark {
  Mark { network: world.relay.network, changes: @changes }
}

// Takes back every change since the mark.
pub fn History.go_back_to(edit self, edit world: World, mark: Mark) {
  claim world.relay.has_same_eggs_as(old world.relay)
  claim world.relay.network.is_same_as(mark.network)

  var skipped = Network()
  for _ in mark.changes..@changes { @steps.undo(edit skipped) }
  @changes = mark.changes
  restore(edit world, mark.network)
}

fn restore(edit world: World, network: Network) {
  claim world.relay.has_same_eggs_as(old world.relay)
  claim world.relay.network.is_same_as(network)

  blueprint = Blueprint.of_network(network)
  world.build(blueprint)
  proof describes_one_network(blueprint, world.relay.network, network)
}

// Takes up another tab's canyon. Any step from before that would erase the other tab's work.
pub fn History.catch_up(edit self, edit world: World, blueprint: Blueprint) {
  claim blueprint.describes(world.relay.network)
  claim (old world).relay.network.is_same_as(world.relay.network) or @previous() is none

  before = copy world.relay.network
  world.build(blueprint)
  if not before.is_same_as(world.relay.network) { @steps.clear() }
}

// ## What Undo should do

// The network that the next Undo would bring back.
pub spec fn History.previous(self) -> Network? {
  var steps = copy @steps, network = Network()
  if steps.undo(edit network) { network } else { none }
}

// A change followed at once by Undo leaves just the trampolines, arcs and slots that were there.
pub proof fn undo_takes_back_a_change(history: History, world: World, change: Change) {
  claim if changed_and_undone(history, world, change) is some((changed, undone)) {
    changed.is_same_as(world.relay.network) or undone.is_same_as(world.relay.network)
  }
}

pub proof fn undo_takes_back_a_layout(history: History, world: World, blueprint: Blueprint) {
  claim if built_and_undone(history, world, blueprint) is some((built, undone)) {
    built.is_same_as(world.relay.network) or undone.is_same_as(world.relay.network)
  }
}

// These give the network after the change, unless that's refused, and then after Undo.
fn changed_and_undone(
  take history: History,
  take world: World,
  change: Change,
) -> (Network, Network)? {
  history.apply(edit world, change) catch _ { return none }
  changed = copy world.relay.network
  history.undo(edit world)
  (changed, world.relay.network)
}

fn built_and_undone(
  take history: History,
  take world: World,
  blueprint: Blueprint,
) -> (Network, Network)? {
  history.build(edit world, blueprint)
  built = copy world.relay.network
  history.undo(edit world)
  (built, world.relay.network)
}

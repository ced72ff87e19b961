// The player's last changes. Each is made through here, so that Undo can take it back.
import extra/undo
import ./rules/blueprint { Blueprint }
import ./rules/changes { Change }
import ./rules/network { Network }
import ./world { World }

const max_steps = 50

// A step is the network as it was before a change. The eggs aren't in it, since they fly on.
// `changes` counts those that haven't been taken back, even if their steps have been forgotten.
pub type History {
  steps: undo.History<Network> = undo.History<Network>.new(max_steps),
  pub readonly changes: Int = 0,
}

// A point to go back to. It has its own copy of the network, so it outlasts its step.
pub data Mark { network: Network, changes: Int }

pub fn History.new() -> History { History {} }

pub fn History.can_undo(self) -> Bool { @steps.can_undo() }

pub fn History.apply(edit self, edit world: World, change: Change) {
  before = copy world.relay.network
  world.apply(change)
  @record(before, world.relay.network)
}

pub fn History.build(edit self, edit world: World, blueprint: Blueprint) {
  before = copy world.relay.network
  world.build(blueprint)
  @record(before, world.relay.network)
}

fn History.record(edit self, take before: Network, after: Network) {
  if before.is_same_as(after) { return }
  @steps.record(before)
  @changes += 1
}

pub fn History.undo(edit self, edit world: World) {
  var network = Network()
  if not @steps.undo(edit network) { return }
  @changes -= 1
  world.build(Blueprint.of_network(network))
}

pub fn History.mark(self, world: World) -> Mark {
  Mark { network: world.relay.network, changes: @changes }
}

// Takes back every change since the mark.
pub fn History.go_back_to(edit self, edit world: World, mark: Mark) {
  var skipped = Network()
  for _ in mark.changes..@changes { @steps.undo(edit skipped) }
  @changes = mark.changes
  world.build(Blueprint.of_network(mark.network))
}

// Takes up another tab's canyon. Any step from before that would erase the other tab's work.
pub fn History.catch_up(edit self, edit world: World, blueprint: Blueprint) {
  before = copy world.relay.network
  world.build(blueprint)
  if not before.is_same_as(world.relay.network) { @steps.clear() }
}

// The player's last changes. Each is made through here, so that Undo can take it back.
import extra/undo
import ./rules/blueprint { Blueprint }
import ./rules/changes { Change }
import ./rules/network { Network }
import ./world { World }

const max_steps = 50

// A step is the network as it was before a change. The eggs aren't in it, since they fly on.
pub type History { steps: undo.History<Network> = undo.History<Network>.new(max_steps) }

pub fn History.new() -> History { History {} }

pub fn History.can_undo(self) -> Bool { @steps.can_undo() }

pub fn History.apply(edit self, edit world: World, change: Change) {
  before = copy world.relay.network
  world.apply(change)
  @record(before, world.relay.network)
}

pub fn History.build(edit self, edit world: World, blueprint: Blueprint) {
  before = copy world.relay.network
  world.build(blueprint)
  @record(before, world.relay.network)
}

fn History.record(edit self, take before: Network, after: Network) {
  if not before.is_same_as(after) { @steps.record(before) }
}

pub fn History.undo(edit self, edit world: World) {
  var network = Network()
  if @steps.undo(edit network) { world.build(Blueprint.of_network(network)) }
}

// Takes up another tab's canyon. Any step from before that would erase the other tab's work.
pub fn History.catch_up(edit self, edit world: World, blueprint: Blueprint) {
  before = copy world.relay.network
  world.build(blueprint)
  if not before.is_same_as(world.relay.network) { @steps.clear() }
}

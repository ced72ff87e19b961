// Plays at random on the world and on its model, and compares them after every change and beat.
import random
import ./model { Model }
import ./rules/blueprint { Blueprint, Link }
import ./rules/breed { Breed }
import ./rules/canyon { Peg, Stop, basket, flight_time, nest, peg, peg_count, stop_count }
import ./rules/changes { Change }
import ./rules/cog { Cog, Setting }
import ./rules/layouts { Layout }
import ./world { World }

// Random play is only worth much if it gets to these.
type Sight =
  | refused_link
  | refused_move
  | refused_setting
  | move_under_eggs
  | lap
  | kept_slot_booked
  | shut_out
  | glow
  | five_breeds_aloft

type Game { world: World, model: Model, dice: random.Rng, seen: Set<Sight> = Set() }

test "the world agrees with its model, whatever is built and whenever" (seed: u32) {
  set_time_limit(5m)
  _ = play(seed, 20)
}

test "they agree through long games, which reach the hard cases" {
  set_time_limit(5m)
  var seen = Set<Sight>()
  for seed in 1..=3 { seen.add_all(play(seed, 60)) }
  expect seen == Set.of(Sight.all)
}

fn play(seed: Int, turns: Int) -> Set<Sight> {
  var game = Game { world: World(Blueprint {}), model: Model {}, dice: random.new(seed) }
  while game.model.beat < game.world.beat() { game.model.tick([]) }
  game.build(game.tangle())
  for _ in 0..turns {
    for _ in 0..game.dice.below(10) { game.tick() }
    match game.dice.below(44) {
      0 => game.build(game.pick(Layout.all).blueprint())
      1 => game.build(game.tangle())
      2..=5 => game.feed(game.pick(Breed.all))
      6..=15 => game.apply(:set(game.some_peg(), game.some_setting()))
      16..=19 => game.scramble_cogs()
      else => game.apply(game.some_change())
    }

    game.model.expect_to_match(game.world)
    game.model.expect_same_warnings(game.world)
    if Breed.all.any(breed => game.model.warning(breed) == :shut_out) { game.seen.add(:shut_out) }
  }

  game.seen
}

fn Game.tick(edit self) {
  @world.finish_beat()
  @model.tick(@world.relay.timetable.flights)
  @model.expect_to_match(@world)

  if not @world.overbooked.is_empty() { @seen.add(:glow) }
  if Set.of(@model.flights.map(flight => flight.breed)).size == 5 { @seen.add(:five_breeds_aloft) }
  if @model.flights.last() is some(flight) {
    if Set.of(flight.chain.map(landing => landing.stop)).size < flight.chain.size {
      @seen.add(:lap)
    }

    if flight.chain.any(it => @model.kept.get((it.stop, it.beat % 8)) == flight.breed) {
      @seen.add(:kept_slot_booked)
    }
  }
}

fn Game.feed(edit self, breed: Breed) {
  @world.feed(breed)
  @model.flock.feed(breed, @model.beat)
}

fn Game.build(edit self, blueprint: Blueprint) {
  @world.build(blueprint)
  @model.build(blueprint)
}

fn Game.apply(edit self, change: Change) {
  if @model.apply(change) {
    expect @world.apply(change) succeeds
    if change is :move(from, _) and @world.relay.leaving.has(from) { @seen.add(:move_under_eggs) }
  } else {
    before = copy @world
    expect @world.apply(change) fails _
    expect @world == before
    @seen.add(match change {
      :move(_, _) => :refused_move
      :set(_, _) => :refused_setting
      else => :refused_link
    })
  }
}

// With most slots kept, a chain has to keep in step with several cogs, and often can't.
fn Game.scramble_cogs(edit self) {
  for stop in @model.trampolines.keys() {
    for _ in 0..@dice.below(12) { @apply(:set(stop, :keep(@dice.below(8), @pick(Breed.all)))) }
  }
}

// ## Choosing

fn Game.pick<T: Copy>(edit self, choices: [T]) -> T { choices[@dice.below(choices.size)] }

// A few trampolines in each of five bands across the canyon, and arcs between stops at random. That
// makes loops, dead ends and shared necks, and many arcs that can't be flown.
fn Game.tangle(edit self) -> Blueprint {
  var blueprint = Blueprint {}, stops = Breed.all.flat_map(breed => [nest(breed), basket(breed)])
  for column in [0, 3, 6, 8, 11] {
    for _ in 0..=@dice.below(3) {
      place = peg(@dice.below(6), column + @dice.below(2))
      blueprint.trampolines.push(place)
      stops.push(place)
      if @dice.below(3) == 0 { blueprint.cogs[place] = @some_cog() }
    }
  }

  density = 4 + @dice.below(5)
  for from in stops {
    for to in stops {
      if @dice.below(10) < density { blueprint.links.push(Link { from, to }) }
    }
  }

  blueprint
}

fn Game.some_change(edit self) -> Change {
  match @dice.below(8) {
    0 => :place(@some_peg())
    1 => :remove(@some_peg())
    2 if not @model.links.is_empty() => {
      link = @pick(@model.links.keys())
      :cut(link.from, link.to)
    }
    3..=5 => :move(@some_peg(), @dice.below(peg_count))
    else => :link(@some_stop(), @some_stop())
  }
}

fn Game.some_cog(edit self) -> Cog {
  var cog = Cog {}
  for edit keeper in cog.keepers { keeper = Breed.all.get(@dice.below(8)) }
  cog
}

fn Game.some_setting(edit self) -> Setting {
  match @dice.below(10) {
    0 => :open_all
    1..=2 => :turn
    3..=5 => :share
    else => :keep(@dice.below(8), Breed.all.get(@dice.below(6)))
  }
}

// It usually has a trampoline.
fn Game.some_peg(edit self) -> Peg {
  built = @model.trampolines.keys()
  if built.is_empty() or @dice.below(5) == 0 { @dice.below(peg_count) } else { @pick(built) }
}

fn Game.some_stop(edit self) -> Stop {
  if @dice.below(4) == 0 { peg_count + @dice.below(stop_count - peg_count) } else { @some_peg() }
}

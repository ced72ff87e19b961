// A slow, plain model of the world, written from README.md. It keeps no bookings, and reads the
// flights afresh for every question. It shares only the flight times and the hens' moods.
import ./rules/blueprint { Blueprint, Link }
import ./rules/breed { Breed, breed_count }
import ./rules/canyon { Stop, basket, flight_time, is_basket, is_nest, is_peg, nest, peg_count }
import ./rules/changes { Change }
import ./rules/cog { Setting }
import ./rules/flight { Flight, Landing }
import ./rules/laying { Flock }
import ./rules/relay { Tally }
import ./rules/ways { Warning, warning }
import ./world { World }

// `kept` has the hen for each peg and slot that isn't open.
pub data Model {
  beat: Int = 0,
  flock: Flock = Flock(),
  trampolines: Set<Stop> = Set(),
  links: Set<Link> = Set(),
  kept: Map<(Stop, Int), Breed> = Map(),
  flights: List<Flight> = [],
  arrived: List<Flight> = [],
  tallies: [Tally; breed_count] = [Tally {}; breed_count],
}

pub fn Model.expect_to_match(self, world: World) {
  relay = world.relay
  expect world.beat() == @beat and relay.timetable.flights == @flights
  expect relay.network.trampolines == @trampolines
  expect relay.network.arcs.size == @links.size
  for arc in relay.network.arcs { expect @links.has(Link { from: arc.from, to: arc.to }) }
  for breed in Breed.all {
    expect relay.tally(breed) == @tallies[Int(breed)]
    expect world.deliveries_in(64, breed)
      == @arrived.count(flight => flight.breed == breed and flight.arrival() > @beat - 64)
  }

  needed = Set.of(@bounces().map(landing => landing.stop))
  for peg in 0..peg_count {
    expect relay.has_trampoline(peg) == (@trampolines.has(peg) or needed.has(peg))
    for slot, keeper in relay.network.cogs[peg].keepers { expect keeper == @kept.get((peg, slot)) }
  }

  expect world.overbooked == @overbooked()
}

pub fn Model.expect_same_warnings(self, world: World) {
  for breed in Breed.all {
    expect warning(breed, world.relay.network) == @warning(breed)
  }
}

// ## Building

// Returns false if the change is refused.
pub fn Model.apply(edit self, change: Change) -> Bool {
  match change {
    :place(peg) => @trampolines.add(peg)
    :remove(peg) => @remove(peg)
    :cut(from, to) => @links.swap_remove(Link { from, to })
    :link(from, to) => {
      if not @can_add(Link { from, to }) { return false }
      @trampolines.extend([from, to].filter(is_peg))
      @links.add(Link { from, to })
    }
    :move(from, to) => {
      if not @trampolines.has(from) or @trampolines.has(to) { return false }
      moved = @links.filter(link => link.from == from or link.to == from).map(link => Link {
        from: if link.from == from { to } else { link.from },
        to: if link.to == from { to } else { link.to },
      })

      if not moved.all(link => @can_add(link)) { return false }
      @trampolines.add(to)
      @links.extend(moved)
      for slot in 0..8 { @keep(to, slot, copy @kept.get((from, slot))) }
      @remove(from)
    }
    :set(peg, setting) => return @trampolines.has(peg) and @set(peg, setting)
  }

  true
}

fn Model.set(edit self, peg: Stop, setting: Setting) -> Bool {
  match setting {
    :keep(slot, keeper) => @keep(peg, slot, keeper)
    :open_all => for slot in 0..8 { @keep(peg, slot, none) }
    :turn => {
      before = copy @kept
      for slot in 0..8 { @keep(peg, (slot + 1) % 8, before.get((peg, slot))) }
    }
    :share => {
      hens = Breed.all.filter(breed => @is_on_route(breed, peg))
      if hens.is_empty() { return false }

      // The slots are dealt out like cards, and then each hen's are put together.
      for slot, i in List.filled_by(8, it => it % hens.size).sorted() { @keep(peg, slot, hens[i]) }
    }
  }

  true
}

fn Model.keep(edit self, peg: Stop, slot: Int, keeper: Breed?) {
  @kept.swap_remove((peg, slot))
  if keeper is some(breed) { @kept[(peg, slot)] = breed }
}

pub fn Model.build(edit self, blueprint: Blueprint) {
  @trampolines.clear()
  @links.clear()
  @kept.clear()
  for peg in blueprint.trampolines { @trampolines.add(peg) }
  for peg, cog in blueprint.cogs {
    if not @trampolines.has(peg) { continue }
    for slot, keeper in cog.keepers { @keep(peg, slot, keeper) }
  }

  for link in blueprint.links {
    has_ends = [link.from, link.to].all(stop => not is_peg(stop) or @trampolines.has(stop))
    if has_ends and @can_add(link) { @links.add(link) }
  }
}

fn Model.remove(edit self, peg: Stop) {
  @trampolines.swap_remove(peg)
  @links.retain(link => link.from != peg and link.to != peg)
  @kept.retain((place, _) => place.0 != peg)
}

fn Model.can_add(self, link: Link) -> Bool {
  not (is_basket(link.from) or is_nest(link.to) or link.from == link.to or @links.has(link))
    and flight_time(link.from, link.to) is not none
}

// ## Beats

// Two chains may tie, so each launch takes the real world's, once it has found that to be a best
// one.
pub fn Model.tick(edit self, real_flights: [Flight]) {
  @beat += 1
  for flight in @flights {
    if flight.arrival() != @beat { continue }
    @tallies[Int(flight.breed)].delivered += 1
    @arrived.push(flight)
  }

  @flights.retain(flight => flight.arrival() > @beat)
  for breed in Breed.all {
    eggs = min(@flock.mood(breed, @beat).eggs_on(@beat), 15 - @tallies[Int(breed)].waiting)
    @tallies[Int(breed)].laid += eggs
    @tallies[Int(breed)].waiting += eggs
  }

  loop {
    before = @flights.size
    for turn in 0..breed_count {
      @launch(Breed.all[(@beat + turn) % breed_count], real_flights)
    }

    if @flights.size == before { return }
  }
}

fn Model.launch(edit self, breed: Breed, real_flights: [Flight]) {
  if @tallies[Int(breed)].waiting == 0 { return }
  if not @reached_from(nest(breed)).has(basket(breed)) { return }
  taken = @bounces()
  arrival = @earliest_arrival(breed, @beat, taken) else return
  expect real_flights.size > @flights.size
  flight = real_flights[@flights.size]
  expect flight.breed == breed
  expect flight.chain.first() == Landing { stop: nest(breed), beat: @beat }
  expect flight.chain.last() == Landing { stop: basket(breed), beat: arrival }
  for i in 1..flight.chain.size {
    expect @hops_from(flight.chain[i - 1], breed, taken).has(flight.chain[i])
  }

  @flights.push(flight)
  @tallies[Int(breed)].waiting -= 1
}

// Tries every landing in order of time. Past the last flight the sky repeats itself every eight
// beats, so there it's no use to come back to the same stop on the same slot.
fn Model.earliest_arrival(self, breed: Breed, leaving_on: Int, taken: Set<Landing>) -> Int? {
  last_booking = taken.keys().map(landing => landing.beat).max() else -1
  var open = Set<Landing>.of([Landing { stop: nest(breed), beat: leaving_on }])
  var tried = Set<(Stop, Int)>()
  while open.keys().min_by(landing => landing.beat) is some(next) {
    if next.stop == basket(breed) { return next.beat }
    open.swap_remove(next)
    if next.beat > last_booking and not tried.add((next.stop, next.beat % 8)) { continue }
    open.extend(@hops_from(next, breed, taken))
  }

  none
}

fn Model.hops_from(self, here: Landing, breed: Breed, taken: Set<Landing>) -> List<Landing> {
  @links.filter_map(link => {
    if link.from != here.stop { return none }
    there = Landing { stop: link.to, beat: here.beat + try flight_time(link.from, link.to) }
    if taken.has(there) or @is_kept_from(breed, there) { none } else { there }
  })
}

fn Model.is_kept_from(self, breed: Breed, landing: Landing) -> Bool {
  @kept.get((landing.stop, landing.beat % 8)) is some(keeper) and keeper != breed
}

pub fn Model.warning(self, breed: Breed) -> Warning? {
  if not @reached_from(nest(breed)).has(basket(breed)) { return :no_route }
  for beat in 0..8 {
    if @earliest_arrival(breed, beat, Set()) is not none { return none }
  }

  :shut_out
}

// Those on this beat, and those that are still to come.
fn Model.bounces(self) -> Set<Landing> {
  var found = Set<Landing>()
  for flight in @flights {
    for landing in flight.chain {
      if is_peg(landing.stop) and landing.beat >= @beat { expect found.add(landing) }
    }
  }

  found
}

// ## Glowing

fn Model.overbooked(self) -> Set<Stop> {
  taken = @bounces()
  @trampolines.filter(stop => {
    coming = List.filled_by(8, wait => Landing { stop, beat: @beat + wait })
    Breed.all.any(breed => {
      @tallies[Int(breed)].waiting > 0
        and coming.all(it => taken.has(it) or @is_kept_from(breed, it))
        and @is_on_route(breed, stop)
    })
  })
}

fn Model.is_on_route(self, breed: Breed, stop: Stop) -> Bool {
  @reached_from(nest(breed)).has(stop) and @reached_from(stop).has(basket(breed))
}

fn Model.reached_from(self, start: Stop) -> Set<Stop> {
  var reached = Set<Stop>(), open: List<Stop> = [start]
  while open.pop() is some(stop) {
    if not reached.add(stop) { continue }
    for link in @links {
      if link.from == stop { open.push(link.to) }
    }
  }

  reached
}

import ./flight { Landing }
import ./relay { Relay }

fn lay_and_launch(edit relay: Relay) {
  for breed in Breed.all { relay.lay(breed) }
  relay.launch_all()
  relay.advance()
}

test "every layout but the empty one gives each hen a way across" {
  layout = each(
    Layout.braid, Layout.loom, Layout.juggler, Layout.bottleneck, Layout.carousel, Layout.empty,
  )
  for breed in Breed.all {
    var relay = Relay()
    layout.blueprint().build(edit relay)
    relay.lay(breed)
    expect relay.launch(breed) == (layout != :empty)
  }
}

test "the eggs in the air still arrive when the layout is changed under them" {
  var relay = Relay()
  for layout in Layout.all {
    layout.blueprint().build(edit relay)
    for _ in 0..10 { lay_and_launch(edit relay) }
  }

  expect relay.network.arcs.is_empty() and not relay.leaving.is_empty()
  in_the_air = relay.timetable.flights.size
  while not relay.timetable.flights.is_empty() { relay.advance() }
  expect Breed.all.sum(breed => relay.tally(breed).delivered) == in_the_air > 100
  expect relay.leaving.is_empty()
}

test "on the carousel, eggs book lap after lap, and the middle passes one on every beat" {
  set_time_limit(2m)
  var relay = Relay()
  Layout.carousel.blueprint().build(edit relay)
  for _ in 0..300 { lay_and_launch(edit relay) }
  expect relay.timetable.flights.any(flight => flight.chain.size > 20)

  for beat in 300..400 {
    expect not relay.timetable.is_free(Landing { stop: peg(0, 6), beat })
  }
}

test "hens who want the same landing take turns" {
  var relay = Relay()
  Layout.bottleneck.blueprint().build(edit relay)
  for _ in 0..50 { lay_and_launch(edit relay) }
  for breed in Breed.all {
    expect relay.timetable.flights.count(it => it.breed == breed) == 10
  }
}

test "each layout counts as ready-made, until a trampoline is added or an arc is cut" {
  for layout in Layout.all {
    var relay = Relay()
    layout.blueprint().build(edit relay)
    expect is_ready_made(relay.network)

    bare = List
        .filled_by(canyon.peg_count, it => it)
        .first_where(it => not relay.has_trampoline(it))
      else panic("no layout uses every peg")
    relay.place(bare)
    expect not is_ready_made(relay.network)
    relay.remove(bare)

    arc = relay.network.arcs.first() else continue
    relay.cut(arc.from, arc.to)
    expect not is_ready_made(relay.network)
    relay.link(arc.from, arc.to)
    expect is_ready_made(relay.network)
  }
}

// Keeps the beat. On each one the eggs land, the hens lay, and every egg that can go is launched.
import ./rules/breed { Breed }
import ./rules/laying { Flock }
import ./rules/layouts { Layout }
import ./rules/relay { Relay }

const beats_per_day = 1440

// `phase` is how much of this beat has gone, from 0.0 to 1.0.
pub type World {
  pub relay: Relay = Relay(),
  pub flock: Flock = Flock(),
  pub readonly phase: F32 = 0,
}

// The relay has been running a little while, so that the first picture has a sky full of eggs.
pub fn World.new() -> World {
  var world = World {}
  Layout.braid.build(edit world.relay)
  world.run(80)
  world
}

pub fn World.beat(self) -> Int { @relay.timetable.beat }

pub fn World.days(self) -> F32 { F32((F64(@beat()) + F64(@phase)) / F64(beats_per_day)) }

pub fn World.run(edit self, beats: F32) {
  @phase += beats
  while @phase >= 1 {
    @phase -= 1
    @tick()
  }
}

fn World.tick(edit self) {
  @relay.advance()
  for breed in Breed.all {
    for _ in 0..@flock.mood(breed, @beat()).eggs_on(@beat()) { @relay.lay(breed) }
  }

  @relay.launch_all()
}

// A trampoline's cog has a slot for each beat of its turn. A slot is open, or kept for one hen.
import json { Json }
import ./breed { Breed, breed_count }

pub const slot_count = 8

// The player counts them from 1.
pub type Slot = Int where 0 <= it < slot_count

pub fn slot_of(beat: Int) -> Slot {
  claim (beat - result) % 8 == 0

  beat.floor_mod(slot_count)
}

// An open slot has no keeper.
pub data Cog { keepers: [Breed?; slot_count] = [none; slot_count] }
pub Cog is Json

pub const all_open = Cog {}

pub fn Cog.admits(self, breed: Breed, slot: Slot) -> Bool {
  claim result == not any other: Breed { other != breed and @keepers[slot] == other }

  @keepers[slot] is none or @keepers[slot] == breed
}

// What a player can do to a cog.
pub type Setting = keep(slot: Slot, keeper: Breed?) | open_all | turn | share

// `hens` are those who have a route through the trampoline, from the top down.
pub fn Setting.apply(self, cog: Cog, hens: [Breed]) -> Cog {
  require hens.size <= breed_count and (self != :share or not hens.is_empty())
  claim @turns(cog, result, hens)

  var next = all_open
  for slot in 0..slot_count {
    next.keepers[slot] = match self {
      :keep(chosen, keeper) => if slot == chosen { keeper } else { cog.keepers[slot] }
      :open_all => none
      :turn => cog.keepers[slot_of(slot - 1)]
      :share => hens[run_of(slot, hens.size)]
    }
  }

  next
}

// Which run a slot is in, when the cog is shared among this many hens.
fn run_of(slot: Slot, hen_count: Int) -> Int {
  (length, longer_runs) = (slot_count / hen_count, slot_count % hen_count)
  max(slot / (length + 1), (slot - longer_runs) / length)
}

// ## What each setting should do

pub spec fn Setting.turns(self, before: Cog, after: Cog, hens: [Breed]) -> Bool {
  every slot: Slot {
    match self {
      :keep(chosen, keeper) =>
        after.keepers[slot] == (if slot == chosen { keeper } else { before.keepers[slot] })
      :open_all => after.keepers[slot] is none
      :turn => after.keepers[if slot == 7 { 0 } else { slot + 1 }] == before.keepers[slot]
      :share => after.keepers[slot] == hens.get(even_shares(hens.size)[slot])
    }
  }
}

// Whose each slot is, counting from the top hen who shares them.
spec fn even_shares(hen_count: Int) -> [Int; slot_count] {
  match hen_count {
    1 => [0, 0, 0, 0, 0, 0, 0, 0]
    2 => [0, 0, 0, 0, 1, 1, 1, 1]
    3 => [0, 0, 0, 1, 1, 1, 2, 2]
    4 => [0, 0, 1, 1, 2, 2, 3, 3]
    else => [0, 0, 1, 1, 2, 2, 3, 4]
  }
}

// When the hens lay. Each goes through the same round of moods at her own pace, so the traffic
// keeps changing, and a hen who has been crowded out gets her turn while the others doze.
import ./breed { Breed, breed_count }

const bar = 8

pub table Mood | eggs_per_bar: Int {
  dozing       | 0
  idle         | 5
  steady       | 11
  busy         | 16
  fed          | 24
}

const moods: [Mood; _] = [:steady, :busy, :steady, :idle, :dozing, :idle]
const shortest_mood = 7 * bar
const meal_beats = 12 * bar

pub type Flock { fed_until: [Int; breed_count] = [0; breed_count] }

pub fn Flock.new() -> Flock { Flock {} }

pub fn Flock.feed(edit self, breed: Breed, beat: Int) { @fed_until[Int(breed)] = beat + meal_beats }

pub fn Flock.mood(self, breed: Breed, beat: Int) -> Mood {
  if beat < @fed_until[Int(breed)] { return :fed }
  mood_beats = shortest_mood + Int(breed) * bar
  moods[(beat / mood_beats - Int(breed) % 2 + Int(breed) / 2).floor_mod(moods.size)]
}

// A bar's eggs are spread as evenly as whole beats allow, which gives each mood a rhythm.
pub fn Mood.eggs_on(self, beat: Int) -> Int {
  step = beat.floor_mod(bar)
  (step + 1) * @eggs_per_bar / bar - step * @eggs_per_bar / bar
}

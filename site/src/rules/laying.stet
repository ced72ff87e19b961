// When the hens lay. They go through one round of moods, each a step ahead of the last. So the
// traffic keeps changing, and only one hen dozes at a time.
import ./breed { Breed, breed_count }

const bar = 8

pub table Mood | eggs_per_bar: Int {
  dozing       | 0
  idle         | 5
  steady       | 11
  busy         | 16
  fed          | 24
}

const moods: [Mood; _] = [:busy, :steady, :busy, :steady, :busy, :steady, :idle, :dozing]
const mood_beats = 7 * bar
const meal_beats = 12 * bar

pub type Flock { fed_until: [Int; breed_count] = [0; breed_count] }

pub fn Flock.new() -> Flock { Flock {} }

pub fn Flock.feed(edit self, breed: Breed, beat: Int) { @fed_until[Int(breed)] = beat + meal_beats }

pub fn Flock.mood(self, breed: Breed, beat: Int) -> Mood {
  if beat < @fed_until[Int(breed)] { return :fed }
  moods[(beat / mood_beats + Int(breed)).floor_mod(moods.size)]
}

// A bar's eggs are spread as evenly as whole beats allow, which gives each mood a rhythm.
pub fn Mood.eggs_on(self, beat: Int) -> Int {
  step = beat.floor_mod(bar)
  (step + 1) * @eggs_per_bar / bar - step * @eggs_per_bar / bar
}

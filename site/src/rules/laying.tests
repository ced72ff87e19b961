test "each mood lays its eggs in a rhythm" {
  expect List.filled_by(8, beat => Mood.idle.eggs_on(beat)) == [0, 1, 0, 1, 1, 0, 1, 1]
  for mood in Mood.all {
    expect List.filled_by(8, beat => mood.eggs_on(beat + 3)).sum() == mood.eggs_per_bar
  }
}

test "every hen is awake at the start, and dozes now and then" {
  for breed in Breed.all {
    expect Flock().mood(breed, 0) != :dozing
    expect List.filled_by(600, beat => Flock().mood(breed, beat)).has(:dozing)
  }
}

test "corn hurries one hen for a while" {
  var flock = Flock()
  flock.feed(:green, 100)
  expect flock.mood(:green, 195) == :fed
  expect flock.mood(:green, 196) != :fed and flock.mood(:blue, 150) != :fed
}

test "no two hens doze at once" (beat: u16) {
  expect Breed.all.count(breed => Flock().mood(breed, beat) == :dozing) <= 1
}

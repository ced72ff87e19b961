test "a flight's length is rounded up to whole beats, as far as an arc reaches" {
  expect time_to_cover(90 * 90) == 8
  expect time_to_cover(90 * 90 + 1) == 9
  expect time_to_cover(450 * 450) == 20
  expect time_to_cover(450 * 450 + 1) is none
}

test "a flight is timed by both the width and the drop between its stops" {
  expect position(peg(0, 6)) == Point { x: 780, y: 420 }
  expect position(peg(3, 8)) == Point { x: 957, y: 622 }
  expect flight_time(peg(0, 6), peg(3, 8)) == 14
  expect flight_time(peg(3, 8), peg(0, 6)) == 14
}

test "every pair of stops is timed as a tape measure would have it" {
  for from in 0..stop_count {
    for to in 0..stop_count {
      (across, down) = (position(to).x - position(from).x, position(to).y - position(from).y)
      length = F64(across.pow(2) + down.pow(2)).sqrt()
      beats = if length <= 450.0 { some(5.0 + (length / 30.0).ceil()) } else { none }
      expect flight_time(from, to).map(it => F64(it)) == beats
      if from != to and flight_time(from, to) is some(time) { expect 8 <= time <= 20 }
    }
  }
}

test "each breed has its nest on the left and its basket on the right" {
  for breed in Breed.all {
    expect is_nest(nest(breed)) and is_basket(basket(breed))
    expect owner(nest(breed)) == breed and owner(basket(breed)) == breed
    expect position(nest(breed)).x + reach < middle < position(basket(breed)).x - reach
  }
}

test "every stop has room around it" {
  for a in 0..stop_count {
    for b in 0..a {
      (here, there) = (position(a), position(b))
      expect (here.x - there.x).abs() >= 60 or (here.y - there.y).abs() >= 55
    }
  }
}

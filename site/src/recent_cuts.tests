import shading { vec2 }

test "a tap repeats a cut if it's within 10 pixels of it, and under half a second after" {
  var recent = RecentCuts()
  recent.add(vec2(100, 100), 1000.0)
  expect recent.is_repeated_by(vec2(120, 100), 1499.0, 2)
  expect not recent.is_repeated_by(vec2(122, 100), 1499.0, 2)
  expect not recent.is_repeated_by(vec2(100, 100), 1500.0, 2)
}

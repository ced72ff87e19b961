test "the whole canyon fits in a window of any shape" (width: u16, height: u16) {
  var camera = Camera()
  camera.resize(vec2(F32(width), F32(height)))
  (start, end) = (camera.shown().top_left, camera.shown().top_left + camera.shown().size)
  expect start.x < 1 and start.y < 1 and end.x > 1599 and end.y > 899
}

test "a zoom keeps its place under the pointer, and a pan stops at the canyon's edge" {
  var camera = Camera()
  pointer = vec2(440, 300)
  camera.drag(pointer, pointer, 2)
  expect camera.place_under(pointer) == vec2(400, 300) and camera.shown().size == vec2(840, 450)

  camera.drag(pointer, vec2(5000, 5000), 1)
  expect camera.shown().top_left == vec2(-40, 0)

  camera.drag(pointer, pointer, 0.1)
  expect camera == Camera()
}

test "a place that's looked at is in the middle, unless it's near an edge" {
  var camera = Camera()
  camera.look_at(vec2(700, 400), 2)
  expect camera.shown() == Camera2d { top_left: vec2(280, 175), size: vec2(840, 450) }

  camera.look_at(vec2(140, 300), 1)
  expect camera.shown() == Camera2d { top_left: vec2(-40, 75), size: vec2(840, 450) }
}

// A window of any shape, which has a header, some clear space, and a footer.
data Shape { width: u16, header: u8, space: u16, footer: u8 }

fn Shape.camera(self) -> Camera {
  clear = Band { top: F32(@header), bottom: F32(@header) + F32(@space) }
  var camera = Camera()
  camera.resize(vec2(F32(@width), clear.bottom + F32(@footer)), clear)
  camera
}

fn Camera.shows_top_hen(self) -> Bool {
  corner = @place_under(vec2(0, @clear.top))
  corner.x < 1 and corner.y < 265
}

fn Camera.shows_lowest_cog(self) -> Bool {
  corner = @place_under(vec2(@window.x, @clear.bottom))
  corner.x > 1599 and corner.y > 797
}

test "both rims, and every stop between the controls, fit in a window of any shape" (shape: Shape) {
  expect shape.camera().shows_top_hen() and shape.camera().shows_lowest_cog()
}

test "a pan can bring any stop clear of the controls, and zooming out undoes it" (
  shape: Shape,
  closer: u8,
) {
  var camera = shape.camera()
  far = vec2(1e6, 1e6)
  camera.drag(Vec2.zero(), far, 1 + F32(closer) / 50)
  expect camera.shows_top_hen()
  camera.drag(far, Vec2.zero(), 1)
  expect camera.shows_lowest_cog()
  camera.drag(Vec2.zero(), far, 0.1)
  expect camera == shape.camera()
}

test "a zoom keeps its place under the pointer, and a pan stops at the canyon's edge" {
  var camera = Camera()
  pointer = vec2(440, 300)
  camera.drag(pointer, pointer, 2)
  expect camera.place_under(pointer) == vec2(400, 300) and camera.shown().size == vec2(840, 450)

  camera.drag(pointer, vec2(5000, 5000), 1)
  expect camera.shown().top_left == vec2(-40, 0)

  camera.drag(pointer, pointer, 0.1)
  expect camera == Camera()
}

test "a place that's looked at is in the middle, unless it's near an edge" {
  var camera = Camera()
  camera.look_at(vec2(700, 400), 2)
  expect camera.shown() == Camera2d { top_left: vec2(280, 175), size: vec2(840, 450) }

  camera.look_at(vec2(140, 300), 1)
  expect camera.shown() == Camera2d { top_left: vec2(-40, 75), size: vec2(840, 450) }
}

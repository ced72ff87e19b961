// Which part of the canyon the window shows.
import shading { Camera2d, Vec2, clamp, vec2 }
import ./rules/canyon

const whole_center = vec2(F32(canyon.width), F32(canyon.height)) / 2
const whole_size = vec2(F32(canyon.width) + 80, F32(canyon.height))
const closest_zoom = 5

// A strip that runs right across the canyon or the window.
pub data Band { top: F32, bottom: F32 }

fn Band.height(self) -> F32 { @bottom - @top }

// It reaches from the top hen's comb to the lowest cog, so every stop is in it.
const stops = Band {
  top: F32(canyon.top_ledge.y) - 38,
  bottom: F32(canyon.top_cable_y + (canyon.cable_count - 1) * canyon.cable_gap) + 38,
}

// The window is measured in CSS pixels, as the pointer is, and `clear` is the part of it between
// the controls. At a zoom of 1, the canyon is as large as it can be with every stop in that part.
pub type Camera {
  window: Vec2 = whole_size,
  clear: Band = Band { top: 0, bottom: whole_size.y },
  center: Vec2 = whole_center,
  zoom: F32 = 1,
}

pub fn Camera.new() -> Camera { Camera {} }

pub fn Camera.resize(edit self, window: Vec2, clear: Band) {
  @window = window.max(vec2(1, 1))
  @clear = Band { ..clear, bottom: max(clear.bottom, clear.top + 1) }
  @keep_in_bounds()
}

pub fn Camera.shown(self) -> Camera2d {
  size = @window * @scale()
  Camera2d { top_left: @center - size / 2, size }
}

pub fn Camera.place_under(self, pixel: Vec2) -> Vec2 { @shown().top_left + pixel * @scale() }

// It's the place itself, if that's in the window.
pub fn Camera.nearest_shown(self, place: Vec2) -> Vec2 {
  place.max(@place_under(Vec2.zero())).min(@place_under(@window))
}

// Zooms by this factor, and pans so that what was under one pixel is under the other.
pub fn Camera.drag(edit self, from: Vec2, to: Vec2, factor: F32) {
  held = @place_under(from)
  @zoom = clamp(@zoom * factor, 1, closest_zoom)
  @center += held - @place_under(to)
  @keep_in_bounds()
}

// Zooms by this factor, and brings the place as near to the middle as the canyon's edges allow.
pub fn Camera.look_at(edit self, place: Vec2, factor: F32) {
  @drag((place - @shown().top_left) / @scale(), @window / 2, factor)
}

// How many of the canyon's units one of the window's pixels covers.
pub fn Camera.scale(self) -> F32 {
  max(whole_size.x / @window.x, stops.height() / @clear.height()) / @zoom
}

fn Camera.keep_in_bounds(edit self) {
  // With the center at these heights, the stops just touch the header or the footer.
  at_header = stops.top + (@window.y / 2 - @clear.top) * @scale()
  at_footer = stops.bottom + (@window.y / 2 - @clear.bottom) * @scale()

  // A pan stops at the canyon's edge, unless that would leave a stop under the controls.
  slack = (whole_size - @shown().size).max(Vec2.zero()) / 2
  var least = whole_center - slack, most = whole_center + slack
  least.y = min(least.y, at_header)
  most.y = max(most.y, at_footer)
  @center = @center.max(least).min(most)

  // As the zoom comes back to 1, the canyon is pulled back to where every stop is clear.
  home = vec2(whole_center.x, max(min(whole_center.y, at_header), at_footer))
  leash = whole_size * (@zoom - 1)
  @center = @center.max(home - leash).min(home + leash)
}

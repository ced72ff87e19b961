// Which part of the canyon the window shows.
import shading { Camera2d, Vec2, clamp, vec2 }
import ./rules/canyon

const whole_center = vec2(F32(canyon.width), F32(canyon.height)) / 2
const whole_size = vec2(F32(canyon.width) + 80, F32(canyon.height))
const closest_zoom = 5

// The window is measured in CSS pixels, as the pointer is. At a zoom of 1, the whole canyon fits.
pub type Camera { window: Vec2 = whole_size, center: Vec2 = whole_center, zoom: F32 = 1 }

pub fn Camera.new() -> Camera { Camera {} }

pub fn Camera.resize(edit self, window: Vec2) {
  @window = window.max(vec2(1, 1))
  @keep_in_bounds()
}

pub fn Camera.shown(self) -> Camera2d {
  size = @window * @scale()
  Camera2d { top_left: @center - size / 2, size }
}

pub fn Camera.place_under(self, pixel: Vec2) -> Vec2 { @shown().top_left + pixel * @scale() }

// Zooms by this factor, and pans so that what was under one pixel is under the other.
pub fn Camera.drag(edit self, from: Vec2, to: Vec2, factor: F32) {
  held = @place_under(from)
  @zoom = clamp(@zoom * factor, 1, closest_zoom)
  @center += held - @place_under(to)
  @keep_in_bounds()
}

// Zooms by this factor, and brings the place as near to the middle as the canyon's edges allow.
pub fn Camera.look_at(edit self, place: Vec2, factor: F32) {
  @drag((place - @shown().top_left) / @scale(), @window / 2, factor)
}

// How many of the canyon's units one of the window's pixels covers.
fn Camera.scale(self) -> F32 { (whole_size / @window).max_abs_component() / @zoom }

fn Camera.keep_in_bounds(edit self) {
  slack = (whole_size - @shown().size).max(Vec2.zero()) / 2
  @center = @center.max(whole_center - slack).min(whole_center + slack)
}

// Which part of the canyon the window shows.
import shading { Camera2d, Vec2, vec2 }
import ./rules/canyon

const whole_center = vec2(F32(canyon.width), F32(canyon.height)) / 2
const whole_size = vec2(F32(canyon.width) + 80, F32(canyon.height))

// The window is measured in CSS pixels, as the pointer is.
pub type Camera { window: Vec2 = whole_size }

pub fn Camera.new() -> Camera { Camera {} }

pub fn Camera.resize(edit self, window: Vec2) { @window = window.max(vec2(1, 1)) }

// How many of the canyon's units one of the window's pixels covers.
pub fn Camera.scale(self) -> F32 { (whole_size / @window).max_abs_component() }

pub fn Camera.shown(self) -> Camera2d {
  size = @window * @scale()
  Camera2d { top_left: whole_center - size / 2, size }
}

pub fn Camera.place_under(self, pixel: Vec2) -> Vec2 { @shown().top_left + pixel * @scale() }

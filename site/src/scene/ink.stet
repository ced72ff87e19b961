// Builds up one pixel of a drawing, from shapes that are laid over each other.
import shading { Quad, Rgb, Rgba, Vec2, rgb, transparent, white }
import ./stage { Stage }

// Something that a shader draws inside a quad. Its colors are premultiplied.
pub trait Figure {
  quad(self) -> Quad
  color_at(self, at: Vec2, stage: Stage) -> Rgba
}

const outline = rgb(0.035, 0.012, 0.035)

pub type Ink { stage: Stage, light: Rgb, pub readonly color: Rgba = transparent }

// The more `glow` a drawing has, up to 1.0, the less it darkens at night.
pub fn Ink.new(stage: Stage, glow: F32 = 0.3) -> Ink {
  Ink { stage, light: stage.light.tint.mix(white, glow) }
}

pub fn Ink.fill(edit self, distance: F32, color: Rgb, opacity: F32 = 1) {
  @color = @color.mix((color * @light).opaque(), @stage.cover(distance) * opacity)
}

pub fn Ink.outlined(edit self, distance: F32, color: Rgb) {
  @fill(distance - 1.1, outline, opacity: 0.85)
  @fill(distance, color)
}

// Adds light, and hides nothing.
pub fn Ink.shine(edit self, light: Rgb) { @color += light.with_alpha(0) }

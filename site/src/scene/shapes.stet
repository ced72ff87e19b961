// Each of these gives a point's distance outside a shape, which is negative inside it.
import shading { Vec2, saturate, vec2 }

pub fn circle(at: Vec2, center: Vec2, radius: F32) -> F32 { (at - center).length() - radius }

// This is only exact near the edge, which is where it matters.
pub fn ellipse(at: Vec2, center: Vec2, radii: Vec2) -> F32 {
  scaled = ((at - center).abs() + 0.001) / radii
  scaled.length() * (scaled.length() - 1) / (scaled / radii).length()
}

pub fn box(at: Vec2, center: Vec2, half_size: Vec2, rounding: F32) -> F32 {
  outside = (at - center).abs() - half_size + rounding
  outside.max(Vec2.zero()).length() + min(max(outside.x, outside.y), 0) - rounding
}

pub fn stroke(at: Vec2, from: Vec2, to: Vec2, radius: F32) -> F32 {
  along = saturate((at - from).dot(to - from) / max((to - from).length_squared(), 0.0001))
  circle(at, from.mix(to, along), radius)
}

// An ellipse that's narrower at the top.
pub fn egg(at: Vec2, center: Vec2, radius: F32) -> F32 {
  offset = at - center
  taper = 1.2 - 0.4 * saturate(0.5 + offset.y / (radius * 2.6))
  ellipse(vec2(offset.x * taper, offset.y), Vec2.zero(), vec2(radius, radius * 1.3))
}

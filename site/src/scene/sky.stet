// The sky, with its sun, moon, stars and clouds.
import math { tau }
import shading { Rgb, Vec2, direction, exp, floor, fract, noise, rgb, sin, smoothstep, vec2, white }
import ./shapes { circle }
import ./stage { Stage }

pub fn color_at(at: Vec2, stage: Stage) -> Rgb {
  lowness = exp(min(at.y - 420, 0) / 125)
  clear = stage.light.zenith.mix(stage.light.horizon, lowness)
    + white * (stars(at, stage) * (1 - lowness))
  with_clouds(with_sun_and_moon(clear, at, stage), at, stage)
}

// Each cell of a grid has one star, and most are too faint to notice.
fn stars(at: Vec2, stage: Stage) -> F32 {
  cell = (at / 38).map(floor)
  (across, down) = (noise(cell), noise(cell + 71))
  brightness = fract(across * 37 + down * 91).powi(5)
  twinkle = 0.75 + 0.25 * sin(fract(stage.days * 90 + across * 9) * tau)
  star = circle(at, (cell + vec2(across, down) * 0.8 + 0.1) * 38, 0.5 + brightness)
  stage.cover(star) * brightness * twinkle * stage.light.night.powi(2)
}

// The two are on opposite sides of one wheel, which turns once a day.
fn with_sun_and_moon(behind: Rgb, at: Vec2, stage: Stage) -> Rgb {
  hub = vec2(800, 430)
  spoke = direction((fract(stage.days) - 0.11) * tau) * vec2(470, 320)
  (sun, moon) = (circle(at, hub + spoke, 36), circle(at, hub - spoke, 26))
  crescent = max(moon, -circle(at, hub - spoke + vec2(12, -7), 23))
  halos = rgb(0.5, 0.3, 0.12) * (exp(-max(sun, 0) / 70) * (1 - stage.light.night))
    + rgb(0.03, 0.04, 0.07) * (exp(-max(moon, 0) / 50) * stage.light.night)
  (behind + halos).mix(rgb(1, 0.95, 0.75), stage.cover(min(sun, crescent)))
}

fn with_clouds(behind: Rgb, at: Vec2, stage: Stage) -> Rgb {
  drifted = vec2(at.x / 330 - stage.days * 4, at.y / 42)
  density = noise(drifted) * 0.68
    + noise(drifted * vec2(3.4, 2.3)) * 0.24
    + noise(drifted * vec2(11, 5)) * 0.08
  cloud = stage.light.horizon.mix(stage.light.tint, 0.45 * (1 - stage.light.night))
  behind.mix(cloud, smoothstep(0.6, 0.72, density) * 0.3 * smoothstep(-300, 200, at.y))
}

// The canyon itself: walls that fade into the distance, a river, and the two cliffs in front.
import shading {
  Rgb, Vec2, abs, clamp, floor, fract, noise, rgb, round, sin, smoothstep, srgb, vec2,
}
import ../rules/canyon { ledge_step, top_ledge }
import ./cables
import ./shapes { box, stroke }
import ./sky
import ./stage { Stage }

const middle = F32(canyon.middle)
const first_ledge = vec2(F32(top_ledge.x), F32(top_ledge.y))
const next_ledge = vec2(F32(ledge_step.x), F32(ledge_step.y))

// A ledge's floor is this far below the place where its eggs take off or land.
pub const ledge_drop: F32 = 24

const dark_rock = srgb(0x8f3f2e)
const pale_rock = srgb(0xd98550)
const cactus_green = srgb(0x3f7550)
const far_wall_count = 4

pub fn color_at(at: Vec2, stage: Stage) -> Rgb {
  var color = if at.y < 470 { sky.color_at(at, stage) } else { valley_floor(at, stage) }
  for wall in 0..far_wall_count { color = with_far_wall(color, at, F32(wall), stage) }
  with_cliffs(cables.over(color, at, stage), at, stage)
}

fn valley_floor(at: Vec2, stage: Stage) -> Rgb {
  nearness = (at.y - 460) / 440
  course = middle + sin(7 / (nearness + 0.3)) * 110 * nearness
  bank = abs(at.x - course) - 120 * nearness * nearness
  glints =
    smoothstep(0.66, 0.8, noise(vec2((at.x - course) / 36, at.y / 3.5 - fract(stage.days) * 300)))
  water =
    stage.light.zenith.mix(stage.light.horizon, 0.13 / (nearness + 0.05) + glints * 0.12) * 0.7
  ground = stage.light.haze * (1 - 0.78 * smoothstep(0, 0.9, nearness))
  ground
    .mix(water, stage.cover(bank * 0.5) * 0.7)
    .mix(stage.light.horizon, smoothstep(0.16, 0, nearness))
}

// The walls are numbered from far to near. Each widens toward its top, in shelves.
fn with_far_wall(behind: Rgb, at: Vec2, wall: F32, stage: Stage) -> Rgb {
  from_middle = at.x - middle - sin(wall * 2.4 + 1) * 36
  seed = wall * 17 + (if from_middle < 0 { 0 } else { 7 })
  buttes = smoothstep(0.52, 0.64, noise(vec2(at.x / 130, wall * 9 + 3)))
  top = 408 + wall * 13 - buttes * (52 - wall * 5) - noise(vec2(at.x / 28, wall)) * 6
  foot = 560 + wall * wall * 20 + wall * 55
  shelf = (foot - at.y) / (46 + wall * 16) + noise(vec2(at.y / 60, seed)) * 0.8
  gap = 4
    + wall * 62
    + (floor(shelf) + smoothstep(0.55, 1, fract(shelf))) * (24 + wall * 5)
    + noise(vec2(at.y / 11, seed)) * 7
  outside =
    max(max(top - at.y, (gap - abs(from_middle)) * 0.6), at.y - foot - abs(from_middle) * 0.35)
  if outside > stage.pixel { return behind }

  sunlit = smoothstep(540, 350, at.y) * (1 - stage.light.night * 0.7)
  shade = stage.light.haze * (0.92 - wall * 0.17) * (1 - 0.45 * smoothstep(450, 900, at.y))
  rock = shade * (0.92 + strata(at, 16 + wall * 5) * 0.16)
    + stage.light.horizon * rgb(0.2, 0.12, 0.08) * sunlit * (1 - wall * 0.16)
  behind.mix(rock, stage.cover(outside))
}

// Each wavy layer of rock has its own shade, from 0.0 to 1.0.
fn strata(at: Vec2, thickness: F32) -> F32 {
  level = at.y / thickness + noise(vec2(at.x / 110, at.y / 70)) * 0.9
  noise(vec2(3, floor(level) + smoothstep(0.86, 1, fract(level))))
}

// The two cliffs mirror each other, but for their roughness.
fn with_cliffs(behind: Rgb, at: Vec2, stage: Stage) -> Rgb {
  mirrored = vec2(middle - abs(at.x - middle), at.y)
  level = (at.y - first_ledge.y - ledge_drop) / next_ledge.y
  face = first_ledge.x
    + 14
    + (floor(level) + smoothstep(0.8, 1, fract(level))) * next_ledge.x
    + noise(at / vec2(300, 19)) * 13
    + noise(at / vec2(300, 6)) * 3
  rim = first_ledge.y + ledge_drop + 3
  outside = max((mirrored.x - face) * 0.7, rim - at.y)
  planted =
    behind.mix(cactus_green * stage.light.tint, stage.cover(cacti(vec2(mirrored.x, at.y - rim))))
  if outside > stage.pixel { return planted }

  cracks = smoothstep(0.72, 0.8, noise(at / vec2(9, 60))) * 0.12
  lit = (0.62 + smoothstep(-90, 0, outside) * 0.25 + stage.cover(-outside - 5) * 0.3 - cracks)
    * (1 - 0.7 * smoothstep(380, 1000, at.y))
  rock = dark_rock.mix(pale_rock, strata(at, 19)) * stage.light.tint * lit + stage.light.haze * 0.08
  planted.mix(with_alcoves(rock, mirrored, stage), stage.cover(outside))
}

// Each ledge below the rim is carved into the cliff, and is lit by a lamp at night.
fn with_alcoves(rock: Rgb, at: Vec2, stage: Stage) -> Rgb {
  level = clamp(round((at.y - first_ledge.y + 14) / next_ledge.y), 1, 4)
  local = at - first_ledge - next_ledge * level
  alcove = max(box(local, vec2(-84, 10), vec2(54, 62), 38), local.y - ledge_drop)
  lamp = rgb(0.6, 0.24, 0.05) * (smoothstep(0, -50, alcove) * 0.8 + 0.15)
    * (0.08 + stage.light.night * 0.7)
  rock.mix(rock * 0.24 + lamp, stage.cover(alcove))
}

// A row of saguaros, whose feet are where y is 0.
fn cacti(at: Vec2) -> F32 {
  nearest = min(round((at.x + 26) / 130), 0)
  size = 1 + sin(nearest * 4) * 0.25
  local = vec2(at.x + 26 - nearest * 130, at.y) / size
  trunk = stroke(local, vec2(0, 0), vec2(0, -74), 7)
  left = min(
    stroke(local, vec2(0, -26), vec2(-17, -30), 5),
    stroke(local, vec2(-17, -30), vec2(-18, -52), 5),
  )
  right = min(
    stroke(local, vec2(0, -38), vec2(16, -42), 5),
    stroke(local, vec2(16, -42), vec2(17, -62), 5),
  )
  min(trunk, min(left, right)) * size
}

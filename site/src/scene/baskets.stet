// The baskets. Beside each is a balloon that swells as the basket fills, and then carries the eggs
// off.
import shading {
  Quad, Rgb, Rgba, Vec2, abs, cos, floor, random, sin, smoothstep, sqrt, vec2, white,
}
import ../rules/breed { Breed }
import ../rules/canyon { basket }
import ../world { Shipment, World, eggs_per_balloon, voyage_beats }
import ./ink { Figure, Ink }
import ./landscape { ledge_drop }
import ./ledges { paint_pile, paint_plank, straw }
import ./shapes { box, egg, stroke }
import ./stage { Stage, color_of, place_of }

pub data Basket { at: Vec2, color: Rgb, fullness: F32 }

fn fullness(world: World, breed: Breed) -> F32 {
  F32(world.relay.tally(breed).delivered % eggs_per_balloon) / F32(eggs_per_balloon)
}

pub fn all(world: World) -> List<Basket> {
  Breed.all.map(breed => Basket {
    at: place_of(basket(breed)),
    color: color_of(breed),
    fullness: fullness(world, breed),
  })
}

pub Basket is Figure {
  fn quad(self) -> Quad { Quad.rectangle(@at + vec2(54, 10), vec2(180, 80), 0) }

  fn color_at(self, at: Vec2, stage: Stage) -> Rgba {
    local = at - @at
    var ink = Ink(stage, glow: 0.6)
    paint_plank(edit ink, local * vec2(-1, 1))
    paint_pile(edit ink, local - vec2(0, 18 - @fullness * 20), 12, @color)
    weave = smoothstep(-0.6, 0.6, sin(local.x * 0.7 + floor(local.y / 4.5) * 3.1))
    bowl = max(box(local, vec2(0, -4), vec2(28, ledge_drop + 4), 17), -6 - local.y)
    ink.outlined(bowl, straw * (0.45 + weave * 0.45))
    ink.outlined(stroke(local, vec2(-28, -6), vec2(28, -6), 3.4), @color)
    ink.color
  }
}

// `at` is the bottom of its crate.
pub data Balloon { at: Vec2, color: Rgb, fullness: F32, size: F32 = 1, opacity: F32 = 1 }

pub fn balloons(world: World) -> List<Balloon> {
  moored = Breed.all.map(breed => Balloon {
    at: mooring(breed),
    color: color_of(breed),
    fullness: fullness(world, breed),
  })

  moored + world.shipments.map(shipment => aloft(shipment, world))
}

fn mooring(breed: Breed) -> Vec2 { place_of(basket(breed)) + vec2(84, ledge_drop) }

// It climbs clear of the rim, and then drifts away up the canyon.
fn aloft(shipment: Shipment, world: World) -> Balloon {
  progress = (F32(world.beat() - shipment.beat) + world.phase) / F32(voyage_beats)
  start = mooring(shipment.breed)
  end = vec2(300 + random(shipment.beat) * 800, 40 + random(-shipment.beat) * 130)
  Balloon {
    at: start + (end - start) * vec2(smoothstep(0, 1.3, progress), 1 - (1 - progress).powi(5)),
    color: color_of(shipment.breed),
    fullness: 1,
    size: 1 - progress * 0.8,
    opacity: smoothstep(1, 0.2, progress),
  }
}

pub Balloon is Figure {
  fn quad(self) -> Quad { Quad.square(@at - vec2(0, 36 * @size), 40 * @size) }

  fn color_at(self, at: Vec2, stage: Stage) -> Rgba {
    local = (at - @at) / @size
    radius = 7 + @fullness * 14
    var ink = Ink(stage, glow: 0.6)
    ink.fill(stroke(vec2(abs(local.x), local.y), vec2(5, -8), vec2(radius * 0.5, -24), 0.5), straw)
    ink.outlined(box(local, vec2(0, -5), vec2(7, 4.5), 2), straw * 0.8)

    // The envelope is an egg that's upside down.
    on_egg = vec2(local.x, -local.y - 15 - radius * 1.3)
    girth = radius * sqrt(max(1 - (on_egg.y / (radius * 1.35)).powi(2), 0.01))
    stripe = smoothstep(-0.3, 0.3, -cos(on_egg.x / girth * 7.5))
    silk = @color.mix(white, stripe * 0.75) * (1 - 0.35 * smoothstep(0, radius, on_egg.x))
    ink.outlined(egg(on_egg, Vec2.zero(), radius), silk)
    ink.color * @opacity
  }
}

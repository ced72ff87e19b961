// Each hen sits on her ledge, behind the pile of her waiting eggs and the spring that launches
// them.
import math { tau }
import shading {
  Quad, Rgb, Rgba, Vec2, abs, black, cos, direction, exp, fract, noise, sin, smoothstep, srgb, vec2,
  white,
}
import ../rules/breed { Breed }
import ../rules/canyon { nest }
import ../world { World }
import ./cables { brass }
import ./ink { Figure, Ink }
import ./landscape { ledge_drop }
import ./ledges { paint_pile, paint_plank, straw }
import ./shapes { box, circle, ellipse, stroke }
import ./stage { Stage, color_of, place_of }

const comb_red = srgb(0xd81e34)
const corn_yellow = srgb(0xffb020)

// She flaps when this many eggs are waiting.
const worrying_pile = 10

// `sway` goes from 0.0 to 1.0 every four beats, and paces all that she does.
pub data Hen {
  at: Vec2,
  color: Rgb,
  waiting: F32,
  sway: F32,
  is_dozing: Bool,
  is_eating: Bool,
  has_launched: Bool,
}

pub fn all(world: World) -> List<Hen> {
  Breed.all.map(breed => {
    mood = world.flock.mood(breed, world.beat())
    flights = world.relay.timetable.flights
    Hen {
      at: place_of(nest(breed)),
      color: color_of(breed),
      waiting: F32(world.relay.tally(breed).waiting),
      sway: (F32((world.beat() + Int(breed)) % 4) + world.phase) / 4,
      is_dozing: mood == :dozing,
      is_eating: mood == :fed,
      has_launched: flights.any(it => it.breed == breed and it.departure() == world.beat()),
    }
  })
}

pub Hen is Figure {
  fn quad(self) -> Quad { Quad.rectangle(@at + vec2(-54, -6), vec2(180, 112), 0) }

  fn color_at(self, at: Vec2, stage: Stage) -> Rgba {
    local = at - @at
    from_seat = local - vec2(-102, ledge_drop)
    var ink = Ink(stage, glow: 0.6)
    @paint_spring(edit ink, local, stage.phase)
    @paint_body(edit ink, from_seat)
    @paint_head(edit ink, from_seat)
    paint_straw(edit ink, from_seat)
    paint_plank(edit ink, local)
    paint_pile(edit ink, local - vec2(-42, ledge_drop), @waiting, @color)
    if @is_dozing { paint_snore(edit ink, from_seat - vec2(30, -48), @sway) }
    if @is_eating { paint_corn(edit ink, from_seat - vec2(36, -30), @sway) }
    ink.color
  }
}

fn Hen.paint_spring(self, edit ink: Ink, at: Vec2, phase: F32) {
  top = 2 - (if @has_launched { exp(-phase * 3) * sin(phase * tau) * 12 } else { 0 })
  coil = abs(fract((at.y - top) / (ledge_drop - top) * 3) - 0.5) * 26 - 6.5
  wire = abs(at.x - coil) * 0.3 - 0.8
  ink.fill(max(wire, max(top - at.y, at.y - ledge_drop)), brass)
  ink.outlined(box(at, vec2(0, top), vec2(12, 2.4), 2), @color)
}

fn Hen.feathers(self) -> Rgb { @color.mix(white, 0.12) }

fn Hen.paint_body(self, edit ink: Ink, at: Vec2) {
  wag = if @is_dozing { 0 } else { sin(@sway * tau * 2) * 0.07 }
  for feather in 0..3 {
    tip = vec2(-12, -22) + direction(-1.95 - F32(feather) * 0.42 + wag) * (22 - F32(feather) * 2)
    ink.outlined(stroke(at, vec2(-12, -22), tip, 4.6), @color * (0.45 + F32(feather) * 0.2))
  }

  body = min(ellipse(at, vec2(0, -19), vec2(22, 16)), stroke(at, vec2(10, -23), @head(), 9))
  ink.outlined(body, @feathers() * (1 - 0.4 * smoothstep(-24, -4, at.y)))

  flap = if @waiting >= worrying_pile and not @is_dozing {
    0.5 + sin(@sway * tau * 2) * 0.5
  } else {
    0
  }

  from_shoulder = (at - vec2(7, -21)).rotate(direction(-flap))
  ink.outlined(ellipse(from_shoulder, vec2(-10, 1), vec2(12, 7)), @color.mix(white, 0.5))
}

fn Hen.head(self) -> Vec2 {
  if @is_dozing { return vec2(15, -32) }
  if @is_eating { return vec2(18, -37) + vec2(3, 5) * sin(@sway * tau * 2) }
  vec2(14 + cos(@sway * tau) * 2, -42)
}

fn Hen.paint_head(self, edit ink: Ink, from_seat: Vec2) {
  at = from_seat - @head()
  comb = min(circle(at, vec2(0, -11.5), 3.8), circle(vec2(abs(at.x), at.y), vec2(5, -9.5), 3))
  ink.outlined(max(comb, -circle(at, Vec2.zero(), 8.5)), comb_red)
  ink.outlined(ellipse(at, vec2(8, 7), vec2(2.2, 3.8)), comb_red)
  ink.outlined(max(abs(at.y - 1) * 0.9 + (at.x - 16) * 0.38, 8 - at.x), corn_yellow)
  if @is_dozing {
    ink.fill(stroke(at, vec2(0, -1), vec2(5, -0.5), 0.7), black)
  } else {
    ink.fill(circle(at, vec2(2.5, -1.5), 3.2), white)
    ink.fill(circle(at, vec2(3.3, -1.5), 1.9), black)
  }
}

fn paint_straw(edit ink: Ink, at: Vec2) {
  wisps = noise(vec2(at.x * 0.2 + at.y * 0.3, at.y * 0.8 - at.x * 0.15))
  ink.outlined(box(at, vec2(0, -3), vec2(26, 5), 5) - wisps * 2, straw * (0.5 + wisps * 0.7))
}

// A letter Z floats up.
fn paint_snore(edit ink: Ink, from_beak: Vec2, sway: F32) {
  at = from_beak - vec2(5, -8) * sway
  bars = stroke(vec2(at.x, abs(at.y)), vec2(-3.5, 4), vec2(3.5, 4), 1)
  ink.fill(
    min(bars, stroke(at, vec2(3.5, -4), vec2(-3.5, 4), 1)),
    white,
    opacity: abs(sin(sway * tau / 2)),
  )
}

fn paint_corn(edit ink: Ink, at: Vec2, sway: F32) {
  for grain in 0..5 {
    fallen = fract(sway + F32(grain) / 5)
    ink.outlined(
      circle(at, vec2(sin(F32(grain) * 5) * 8 * (1 - fallen), (fallen - 1) * 36), 1.8),
      corn_yellow,
    )
  }
}

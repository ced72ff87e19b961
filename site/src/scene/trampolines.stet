// A trampoline stands on a cog that turns one notch a beat, like the drum of a music box. Each pin
// on the cog is a booked egg, which lands as its pin comes to the top. A slot that's kept has
// its hen's color on the rim, outside its pin.
import math { tau }
import shading {
  Quad, Rgb, Rgba, Vec2, abs, cos, direction, exp, fract, rgb, smoothstep, srgb, vec2,
}
import ../rules/canyon { Stop, is_peg, peg_count }
import ../rules/cog { Cog, all_open, slot_count, slot_of }
import ../world { World }
import ./cables { brass, peg_drop }
import ./ink { Figure, Ink }
import ./shapes { circle, ellipse, stroke }
import ./stage { Stage, color_of, place_of }

const empty_pin = srgb(0x46384c)
const open_rim = srgb(0x6b5a4a)
const dark_face = srgb(0x241a30)
const cool_rim = srgb(0xf4ecdc)
const hot_rim = rgb(1.6, 0.5, 0.05)
const embers = rgb(1, 0.2, 0.02)

const bed_radii = vec2(26, 6.5)
const kept_rim_radius: F32 = 14.2

pub data Trampoline {
  at: Vec2,
  size: F32,
  heat: F32,
  is_leaving: Bool,
  pins: [Rgb; slot_count] = [empty_pin; slot_count],
  has_kept_slot: Bool,
  rims: [Rgb; slot_count],
  is_struck: Bool = false,
}

pub fn all(world: World) -> List<Trampoline> {
  var on_pegs = List.filled_by(peg_count, peg => Trampoline {
    at: place_of(peg),
    size: world.looks[peg].size,
    heat: world.looks[peg].heat,
    is_leaving: not world.relay.network.trampolines.has(peg),
    has_kept_slot: world.relay.network.cogs[peg] != all_open,
    rims: rim_colors(world.relay.network.cogs[peg], world.beat()),
  })

  for flight in world.relay.timetable.flights {
    for landing in flight.chain {
      wait = landing.beat - world.beat()
      if not is_peg(landing.stop) or not (0 <= wait < slot_count) { continue }
      on_pegs[landing.stop].pins[wait] = color_of(flight.breed)
      if wait == 0 { on_pegs[landing.stop].is_struck = true }
    }
  }

  on_pegs.filter(trampoline => trampoline.size > 0.05)
}

// They start from this beat's slot, as the pins do. An open one is dull, since brass would be taken
// for Saffron's yellow.
fn rim_colors(cog: Cog, beat: Int) -> [Rgb; slot_count] {
  var colors = [open_rim; slot_count]
  for wait in 0..slot_count {
    if cog.keepers[slot_of(beat + wait)] is some(breed) { colors[wait] = color_of(breed) }
  }

  colors
}

// Whether the place is on the bed or the cog of a trampoline there, with its teeth and outline.
pub fn covers(stop: Stop, at: Vec2) -> Bool {
  bed = place_of(stop)
  min(ellipse(at, bed, bed_radii), circle(at, bed + vec2(0, peg_drop), kept_rim_radius)) < 2.5
}

pub Trampoline is Figure {
  fn quad(self) -> Quad { Quad.square(@at, @halo_radius()) }

  fn color_at(self, at: Vec2, stage: Stage) -> Rgba {
    from_peg = (at - @at - vec2(0, peg_drop)) / @size
    var ink = Ink(stage, glow: 0.6)
    nearness = smoothstep(@halo_radius(), 0, (at - @at).length())
    ink.shine(embers * (nearness.powi(3) * @heat * 1.1))
    ink.outlined(stroke(vec2(abs(from_peg.x), from_peg.y), vec2(0, 0), vec2(22, -19), 1.3), brass)
    @paint_cog(edit ink, from_peg, stage.phase)
    @paint_bed(edit ink, from_peg + vec2(0, peg_drop), stage.phase)
    ink.color * (if @is_leaving { 0.3 } else { 1 })
  }
}

fn Trampoline.halo_radius(self) -> F32 { 40 + @heat * 45 }

// The cog rests for the first part of a beat, and then snaps on to the next notch.
fn Trampoline.paint_cog(self, edit ink: Ink, at: Vec2, phase: F32) {
  notch: F32 = tau / F32(slot_count)
  turned = at.rotate(direction(smoothstep(0.55, 1, phase) * notch + tau / 4))
  angle = turned.y.atan2(turned.x + 0.001)
  teeth = smoothstep(-0.5, 0.5, cos(angle * 16))
  if @has_kept_slot {
    wait = (fract(angle / tau + 0.5 / slot_count) * slot_count).to_int_clamped(0, slot_count - 1)
    ink.outlined(turned.length() - kept_rim_radius - teeth * 0.9, @rims[wait])
    ink.fill(turned.length() - 10.8, dark_face)
  } else {
    ink.outlined(turned.length() - 13 - teeth * 1.8, brass)
    ink.fill(turned.length() - 11.6, dark_face)
  }

  ink.fill(turned.length() - 2.4, brass)
  for wait in 0..slot_count {
    ink.fill(circle(turned, direction(F32(wait) * notch) * 7.8, 2.6), @pins[wait])
  }
}

fn Trampoline.paint_bed(self, edit ink: Ink, at: Vec2, phase: F32) {
  recoil = if @is_struck { exp(-phase * 3) * cos(phase * 8) } else { 0 }
  bent = at - vec2(0, recoil * 5 * smoothstep(27, 0, abs(at.x)))
  ink.outlined(ellipse(bent, Vec2.zero(), bed_radii), cool_rim.mix(hot_rim, @heat))
  mat = dark_face.mix(embers, @heat * 0.5).mix(@pins[0], max(recoil, 0) * 0.25)
  ink.fill(ellipse(bent, vec2(0, -0.6), vec2(20.5, 3.4)), mat)
}

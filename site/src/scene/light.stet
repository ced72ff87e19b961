// The light at each time of day. Everything is colored by it, so that it all looks like one place.
import shading { Rgb, fract, smoothstep, srgb }

// `tint` is what falls on things nearby, and `haze` is what the far side of the canyon fades to.
pub data Light { zenith: Rgb, horizon: Rgb, haze: Rgb, tint: Rgb, night: F32 }

fn light(zenith: u32, horizon: u32, haze: u32, tint: u32, night: F32) -> Light {
  Light { zenith: srgb(zenith), horizon: srgb(horizon), haze: srgb(haze), tint: srgb(tint), night }
}

// These are evenly spaced through the day, which starts in the late afternoon.
const hours: [Light; _] = [
  light(0x2b5f9e, 0xffc98f, 0x8f6a9c, 0xffedd8, 0.0),
  light(0x2a3274, 0xff8a5e, 0x6c4583, 0xffc4a8, 0.15),
  light(0x0b1236, 0x5a3f80, 0x2b2758, 0x8886c4, 0.9),
  light(0x060b24, 0x213a6e, 0x172248, 0x6c7cb8, 1.0),
  light(0x2c4284, 0xffab9c, 0x655b96, 0xf0cdd0, 0.2),
  light(0x2f7fc8, 0xdfe6d8, 0x7278c0, 0xfffaf0, 0.0),
  light(0x2874c4, 0xf4dfb4, 0x8670b4, 0xffffff, 0.0),
]

pub fn Light.at(days: F32) -> Light {
  progress = fract(days) * F32(hours.size)
  hour = progress.floor().to_int_clamped(0, hours.size - 1)
  (from, to) = (hours[hour], hours[(hour + 1) % hours.size])
  t = smoothstep(0, 1, fract(progress))
  Light {
    zenith: from.zenith.mix(to.zenith, t),
    horizon: from.horizon.mix(to.horizon, t),
    haze: from.haze.mix(to.haze, t),
    tint: from.tint.mix(to.tint, t),
    night: shading.mix(from.night, to.night, t),
  }
}

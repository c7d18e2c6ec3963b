// What every shader needs to know about the moment that's being drawn. Everything is colored by the
// same light, which makes the parts look like one place.
import math { tau }
import shading { Rgb, Vec2, direction, noise, rgb, smoothstep, srgb, vec2 }

pub const day_seconds: F32 = 260

// This is a little after the viewer arrives, so the valley opens in the morning.
const first_noon: F32 = 220

// `time` is in seconds, and `pixel` is the size of a pixel in the picture's units. `night` and
// `twilight` go from 0 to 1. At night, `sunlight` is the moon's.
pub data Setting {
  time: F32,
  pixel: F32,
  ice_row: F32,
  night: F32,
  twilight: F32,
  sunlight: Rgb,
  skylight: Rgb,
  zenith: Rgb,
  horizon: Rgb,
  moon: Vec2,
}

pub fn Setting.new(time: F32, pixel: F32, ice_row: F32) -> Setting {
  // The sun is up for most of its orbit, so that the nights are short.
  orbit = direction((time - first_noon) / day_seconds * tau)
  (day, night) = (smoothstep(-0.5, 0.25, orbit.x), smoothstep(-0.5, -0.8, orbit.x))
  Setting {
    time,
    pixel,
    ice_row,
    night,
    twilight: (1 - day) * (1 - night),
    sunlight: rgb(0.78, 0.36, 0.14)
      .mix(rgb(0.7, 0.62, 0.44), day)
      .mix(rgb(0.09, 0.14, 0.22), night),
    skylight: rgb(0.25, 0.23, 0.38)
      .mix(rgb(0.42, 0.47, 0.62), day)
      .mix(rgb(0.05, 0.08, 0.19), night),
    zenith: srgb(0x4a4f9c).mix(srgb(0x3f7fd0), day).mix(srgb(0x070c26), night),
    horizon: srgb(0xffb088).mix(srgb(0xc3e0f0), day).mix(srgb(0x24386a), night),
    moon: vec2(orbit.y * -55, 44 + orbit.x * 34),
  }
}

// The color of a surface that gets this share of the sun.
pub fn Setting.light(self, color: Rgb, sunshine: F32) -> Rgb {
  color * (@skylight + @sunlight * sunshine)
}

// The share of the sun that gets past the clouds, at a point of the picture.
pub fn Setting.sunshine_at(self, point: Vec2) -> F32 {
  cloud = noise(point * vec2(0.022, 0.045) + vec2(@time * 0.03, 1.5)) + noise(point * 0.13) * 0.1
  1 - smoothstep(0.68, 0.86, cloud) * 0.5
}

test "a day goes from morning through dusk to a night that's darker, but not black" {
  [morning, dusk, midnight, next_morning] = [0, 136, 180, 260].map(
    seconds => Setting.new(F32(170 + seconds), 1, 16)
  ) else panic("there are four")
  expect morning.night == 0 and next_morning.night == 0 and midnight.night == 1
  expect dusk.twilight > 0.8 and dusk.sunlight.r > dusk.sunlight.b * 3
  expect 0.15 < midnight.light(shading.white, 1).g < morning.light(shading.white, 1).g / 3
}

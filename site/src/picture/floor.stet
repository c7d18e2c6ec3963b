// The valley floor: gravel, meltwater, and whatever has grown.
import graphics { Grid }
import shading { Rgb, Vec2, abs, floor, fract, noise, saturate, sin, smoothstep, srgb, vec2 }
import ../life/terrain
import ./cover { Cover, cover_at }
import ./paint { coverage, rough, speckle }
import ./perspective
import ./setting { Setting }

const cool_gravel = srgb(0x8a8f9b)
const warm_gravel = srgb(0xa9a7a6)
const dust = srgb(0xc7b69c)
const humus = srgb(0x5f4c38)
const turf = srgb(0x93a04e)
const meadow = srgb(0x64853f)
const lush_green = srgb(0x3f8c3c)
const shallows = srgb(0xa5e0d6)
const deep_water = srgb(0x2aa5b5)
const foam = srgb(0xf2fbfa)

pub fn color_at(at: Vec2, covers: Grid<Cover>, setting: Setting) -> Rgb {
  blur = setting.pixel / perspective.pace_at(at.y) * 1.5

  // Looking the cover up a little to one side hides the plots' square edges.
  wobble = vec2(noise(at * 1.3), noise(at * 1.3 + 40)) - 0.5
  here = cover_at(covers, at + wobble * 0.9)
  from_water = terrain.roughly_from_water(at) + (noise(at * 0.5) - 0.5) * 0.9
  damp = smoothstep(1.6, 0, from_water)
  trodden = gravel(at, blur).mix(dust, smoothstep(0.04, 0.5, here.wear) * 0.55)
  land = overgrown(trodden, at, here) * (1 - damp * 0.3)
  setting.light(
    land.mix(water(at, from_water, setting.time), coverage(from_water, blur)),
    setting.sunshine_at(perspective.to_picture(at)),
  )
}

// The glacier left its gravel in low curved ridges, one for each time that it paused.
fn gravel(at: Vec2, blur: F32) -> Rgb {
  arcs = at.y + ((at.x - terrain.middle(at.y)) / 13).powi(2) + noise(at * 0.09) * 9
  ridges = sin(arcs * 0.5) * noise(vec2(at.x * 0.06, arcs * 0.1))
  base = cool_gravel.mix(warm_gravel, saturate(rough(at * 0.09) * 1.6 - 0.3 + ridges * 0.3))
  base
    * ((1 + ridges * 0.1) * pebbles(at * 0.8, 0.3, blur * 0.8) * pebbles(at * 2.3, 0.6, blur * 2.3))
}

// How much lighter or darker a scatter of stones makes the ground. `share` of the squares have one.
fn pebbles(at: Vec2, share: F32, blur: F32) -> F32 {
  // The squares are turned, so that the stones don't fall into rows.
  turned = at.rotate(vec2(0.8, 0.6))
  chance = speckle(turned) / share
  if chance > 1 { return 1 }

  radius = 0.12 + fract(chance * 7) * 0.16
  center = vec2(fract(chance * 31), fract(chance * 113)) * 0.3 + 0.35
  offset = (turned.map(fract) - center).rotate(vec2(0.8, -0.6)) * vec2(1, 0.85)
  stone = coverage(offset.length() - radius, blur)
  shadow = coverage((offset - vec2(0.04, 0.08)).length() - radius, blur)
  tone = 0.8 + fract(chance * 57) * 0.6 - offset.y * 0.9
  (1 - shadow * 0.35) * (1 - stone) + tone * stone
}

fn overgrown(ground: Rgb, at: Vec2, here: Cover) -> Rgb {
  clumps = noise(at * 2.6)
  earth = ground.mix(humus, smoothstep(0, 0.5, here.soil) * 0.55)
  green = turf.mix(
    meadow.mix(lush_green, saturate(here.garden)),
    smoothstep(0.18, 0.7, here.plants),
  ) * (0.7 + clumps * 0.25 + rough(at * 0.25) * 0.4)
  earth.mix(green, smoothstep(0.03, 0.15, here.plants + (clumps - 0.6) * 0.1))
}

// Meltwater is milky turquoise with rock flour. It ripples in the stream, and lies still in the
// tarn.
fn water(at: Vec2, from_shore: F32, time: F32) -> Rgb {
  rush = smoothstep(-1, 2, terrain.roughly_from_tarn(at))
  current = noise(vec2((at.x - terrain.stream_x(at.y)) * 2.4, at.y * 0.9 - time * 2.2))
  swell = noise(vec2(at.x * 0.5 + time * 0.2, at.y * 2.6))
  glints = smoothstep(0.68, 0.85, current) * rush + smoothstep(0.72, 0.9, swell) * (1 - rush) * 0.3
  shallows
    .mix(deep_water, smoothstep(0.3, -2, from_shore))
    .mix(foam, glints * 0.7 + smoothstep(-0.25, 0, from_shore) * 0.25)
}

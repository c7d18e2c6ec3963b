// The snow peaks at the head of the valley, and the rocky spurs that are its walls.
import shading { Rgb, Rgba, Vec2, abs, fract, mix, noise, saturate, sign, smoothstep, srgb, vec2 }
import ../life/terrain
import ./paint { coverage, rough }
import ./perspective
import ./setting { Setting }

const snow = srgb(0xf4f8ff)
const far_rock = srgb(0x6c7694)
const haze = srgb(0xb4cde6)
const dark_rock = srgb(0x5e5a66)
const rust_rock = srgb(0xa88068)
const scree = srgb(0x9b9795)
const dry_grass = srgb(0x8f9450)

// Zigzags from 0 to 1 and back, with sharp corners.
fn zigzag(x: F32) -> F32 { abs(fract(x) * 2 - 1) }

// Noise that's folded into sharp crests, at three scales.
fn crests(at: Vec2) -> F32 {
  1
    - abs(noise(at) * 2 - 1) * 0.6
    - abs(noise(at.rotate(vec2(2, 0.7))) * 2 - 1) * 0.28
    - abs(noise(at.rotate(vec2(4.6, -1.9))) * 2 - 1) * 0.12
}

// The nearer range is 1, and the one behind it is 0.
pub fn peaks(point: Vec2, range: F32, setting: Setting) -> Rgba {
  // Each summit has a ridge that wanders down from it, and parts its sunny face from its shaded
  // one.
  wander = (noise(vec2(point.x * 0.05, point.y * 0.35) + range * 9) - 0.5) * 5
  along = point.x / (37 - range * 8) + 0.2 + range * 0.93
  summit = mix(5, 12, range) + noise(vec2(along * 0.9, range * 5 + 2)) * 7
  skyline = summit + zigzag(along) * 11 + rough(vec2(point.x * 0.3, range)) * 3 - 1.5
  alpha = coverage(skyline - point.y, setting.pixel * 1.3)
  if alpha == 0 { return shading.transparent }

  face = smoothstep(-0.006, 0.006, 0.5 - fract(along + wander / 37))
  gullies = vec2(point.x + (face - 0.5) * point.y * 1.2, point.y * 0.45) * 0.3
  relief = crests(gullies)
  rock = smoothstep(0.44, 0.4, relief + 0.02 - (point.y - skyline) * 0.02)
  sunshine = saturate(face * 0.75 + 0.1 + (crests(gullies + vec2(0.08, 0)) - relief) * 3)
  setting.light(
    snow.mix(far_rock, rock).mix(haze, 0.4 - range * 0.25),
    sunshine * (1 + setting.twilight * 0.7),
  ).with_alpha(alpha)
}

// A spur runs down to the floor on each side of the valley, and its toe is in this row.
fn spur_top(point: Vec2, row: F32) -> F32 {
  side = sign(point.x)
  toe = perspective.to_picture(
    vec2(terrain.middle(row) + side * (terrain.half_width(row) - 1), row)
  )
  outward = (point.x - toe.x) * side
  crags = (rough(vec2(point.x * 0.13, row)) - 0.5) * min(outward, 12) * 0.9
  toe.y - outward * (0.16 + row * 0.006) - 19 * smoothstep(-4, 30, outward) + crags + 1
}

// The walls are four spurs, each in front of the last. They're clear above the farthest.
pub fn walls(point: Vec2, setting: Setting) -> Rgba {
  var top = spur_top(point, 9), row: F32 = 9, behind_next: F32 = 99
  alpha = coverage(top - point.y, setting.pixel * 1.5)
  if alpha == 0 { return shading.transparent }

  for k in 1..4 {
    next_row = F32(k) * 22 + 9
    next_top = spur_top(point, next_row)
    if next_top < point.y {
      (top, row) = (next_top, next_row)
      behind_next = 99
    } else {
      behind_next = min(behind_next, next_top - point.y)
    }
  }

  slope(point, point.y - top, row, behind_next, setting).with_alpha(alpha)
}

// Crags along a spur's top give way to fans of scree, and the near spurs have had time to grow
// grass.
fn slope(point: Vec2, below_top: F32, row: F32, behind_next: F32, setting: Setting) -> Rgb {
  downhill = vec2(point.x + sign(point.x) * point.y * 0.55, point.y * 0.42 + row) * 0.17
  relief = crests(downhill)
  facing = crests(downhill + vec2(0.05, 0.02)) - relief
  crag = smoothstep(0.02, -0.02, below_top * 0.035 - relief + 0.25)
  strata = rough(vec2(point.x * 0.05 + row, point.y * 0.3 + abs(point.x) * 0.08))
  grass = smoothstep(0.5, 0.6, rough(point * vec2(0.3, 0.5)) * 0.6 + (point.y - 50) * 0.009)
  loose =
    scree.mix(rust_rock, strata * 0.4).mix(dry_grass, grass) * (0.85 + noise(point * 2.5) * 0.2)
  color = loose.mix(dark_rock.mix(rust_rock, smoothstep(0.3, 0.7, strata)), crag)

  sunshine = 0.58
    + sign(point.x) * 0.14
    + mix(facing * 4, smoothstep(-0.01, 0.01, facing) * 0.7 - 0.35, crag)
  mist = smoothstep(70, -10, row) * 0.22 + smoothstep(9, 0, behind_next) * 0.1
  setting.light(color.mix(haze, mist), saturate(sunshine) * setting.sunshine_at(point))
}

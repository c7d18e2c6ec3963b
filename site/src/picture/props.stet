// The smaller things that stand on the ground, measured as a llama is.
import shading { Rgb, Rgba, Vec2, abs, direction, fract, mix, noise, sin, smoothstep, srgb, vec2 }
import ./paint { Ink, limb }

const outline = srgb(0x35282c)
const salt_pink = srgb(0xf59fb0)
const salt_white = srgb(0xfff0ee)
const slab = srgb(0x6d6a74)
const granite = srgb(0xa5a3aa)
const rust = srgb(0xc79150)
const bark = srgb(0xb05a32)
const dark_leaf = srgb(0x24553a)
const light_leaf = srgb(0x76b058)
const wood = srgb(0x6b4526)

fn box(at: Vec2, half_size: Vec2, rounding: F32) -> F32 {
  outside = at.abs() - half_size + rounding
  outside.max(Vec2.zero()).length() + min(max(outside.x, outside.y), 0) - rounding
}

// A block of pink rock salt on a flat stone. It shrinks and rounds off as `left` goes from 1 to 0.
pub fn lick_at(at: Vec2, left: F32, blur: F32, time: F32) -> Rgba {
  half = vec2(0.45, 0.25) + vec2(0.3, 0.42) * left
  on_block = at - vec2(0, 0.25 + half.y)
  block = box(on_block, half, 0.24 - left * 0.12) + (noise(at * 3) - 0.5) * 0.07
  stone = box(at - vec2(0, 0.1), vec2(1.15, 0.22), 0.2)
  top = smoothstep(0.32, 0.27, half.y - on_block.y)
  veins = noise(vec2(at.x * 2, at.y * 7 + at.x * 2))
  side = 1 - smoothstep(0.2, 0.28, on_block.x - half.x * 0.15) * (1 - top) * 0.3

  var ink = Ink { blur }
  ink.fill(min(block, stone) - 0.05 - blur * 0.3, outline)
  ink.fill(stone, slab * (0.9 + at.y * 1.5))
  ink.fill(block, salt_pink.mix(salt_white, top * 0.6 + veins * 0.4) * side)

  glint = (on_block - half * vec2(-0.6, 0.9)).abs()
  twinkle = max(sin(time * 2.2), 0).powi(4)
  ink.fill(glint.x.sqrt() + glint.y.sqrt() - 0.8 * twinkle, shading.white * 1.5, twinkle)
  ink.color
}

// A herder's staff, with a pennant in the color of the herd that's been sent to it.
pub fn pennant_at(at: Vec2, yarn: Rgb, blur: F32, time: F32) -> Rgba {
  flutter = sin(at.x * 3.5 - time * 6)
  across = at.y - 3.5 - flutter * 0.12 * at.x
  cloth = max(abs(across) - (2 - at.x) * 0.27, -at.x)
  staff = limb(at, Vec2.zero(), vec2(0, 4.15), 0.07, 0.06)
  stripe = smoothstep(0.08, 0.05, abs(across - (abs(fract(at.x * 2.5) - 0.5) - 0.25) * 0.4))

  var ink = Ink { blur }
  ink.fill(min(cloth, staff) - 0.04 - blur * 0.3, outline)
  ink.fill(
    cloth,
    yarn.mix(salt_white, stripe * smoothstep(1.5, 1.2, at.x)) * (0.9 + flutter * 0.12),
  )
  ink.fill(staff, wood)
  ink.color
}

// A rock that the glacier dropped. It's a few flat faces, and `seed` says how they lie.
pub fn boulder_at(at: Vec2, seed: F32, blur: F32) -> Rgba {
  from_core = (at - vec2(0, 0.45)) * vec2(0.72, 1)
  var rock = -0.25 - at.y + at.x * at.x * 0.07, facing = vec2(0, -1)
  for k in 0..7 {
    outward = direction(F32(k) * 0.62 - 0.45 + fract(seed * F32(13 + k * 17)) * 0.4)
    face = from_core.dot(outward) - 0.8 - fract(seed * F32(29 + k * 11)) * 0.35
    if face > rock { (rock, facing) = (face, outward) }
  }

  lit = mix(0.95, 0.8 + facing.dot(vec2(-0.35, 0.55)), smoothstep(-0.52, -0.48, rock))
  lichen = smoothstep(0.7, 0.74, noise(at * 2.6 + seed * 90)) * 0.5
  var ink = Ink { blur }
  ink.fill(rock - blur * 0.5, slab * 0.45)
  ink.fill(
    rock + 0.03,
    granite.mix(rust, lichen) * (lit * (0.6 + at.y * 0.3 + noise(at * 7) * 0.15)),
  )
  ink.color
}

// A queñua, which grows higher in the Andes than any other tree. It has a twisted red trunk.
pub fn tree_at(at: Vec2, seed: F32, blur: F32, time: F32) -> Rgba {
  swayed = vec2(at.x + sin(time * 1.1 + seed * 50) * at.y * 0.015, at.y)
  twisted = swayed + vec2(sin(at.y * 3 + seed * 70) * 0.1, 0)
  fork = vec2(0, 0.9)
  var trunk = limb(twisted, Vec2.zero(), fork, 0.2, 0.13), crown: F32 = 9, lit: F32 = 0
  for k in 0..4 {
    side = F32(k) - 1.5
    center = vec2(side * 0.8, 3.3 - abs(side) * 0.75 - fract(seed * F32(41 + k * 23)) * 0.7)
    trunk = min(trunk, limb(twisted, fork, center, 0.12, 0.05))
    clump = ((swayed - center) * vec2(0.72, 1.1)).length() - 0.62
    if clump < crown { (crown, lit) = (clump, swayed.y - center.y) }
  }

  leaves = noise(swayed.rotate(vec2(5, 3)) + seed * 30)
  crown -= (leaves - 0.5) * 0.25
  var ink = Ink { blur }
  ink.fill(min(trunk, crown) - blur * 0.5, outline)
  ink.fill(trunk, bark * (0.7 + leaves * 0.6))
  ink.fill(crown, dark_leaf.mix(light_leaf, smoothstep(-0.3, 0.8, lit + (leaves - 0.5) * 0.8)))
  ink.color
}

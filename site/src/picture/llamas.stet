// A llama, seen from the side. Its parts are measured in paces from between its feet, with y up and
// its nose toward positive x.
import math { pi }
import shading {
  Rgb, Rgba, Vec2, abs, cos, fract, mix, noise, saturate, sin, smoothstep, srgb, vec2,
}
import ../life/llama { Llama }
import ../life/pose { Pose }
import ../rules/piles { HerdId, herd_count }
import ./paint { Ink, limb, smooth_union }

const cream = srgb(0xf6eedc)
const dark = srgb(0x2a2020)
const coats: [Rgb; _] = [cream, srgb(0xb9773f), srgb(0x4a3a36), srgb(0xe2bd88), srgb(0x86502f)]

// Each herd wears its own color of blanket and ear tassels.
pub const herd_colors: [Rgb; herd_count] = [srgb(0xe0314b), srgb(0xf7b718), srgb(0x2a7de1)]

// `patches` is the color of its markings, and `seed` makes them its own.
pub data Look { pose: Pose, coat: Rgb, patches: Rgb, yarn: Rgb, seed: F32 }

pub fn Look.of(animal: Llama, between_ticks: F32) -> Look {
  Look {
    pose: animal.pose_at(between_ticks),
    coat: coats[animal.id % coats.size],
    patches: if animal.id % 4 < 2 {
      coats[animal.id % coats.size]
    } else {
      coats[animal.id / 2 % 2]
    },
    yarn: herd_colors[animal.herd],
    seed: F32(animal.id) * 7.3,
  }
}

pub fn Look.color_at(self, place: Vec2, blur: F32, time: F32) -> Rgba {
  // It narrows as it turns around, but never to nothing.
  at = vec2(place.x / (max(abs(@pose.facing), 0.45).copysign(@pose.facing)), place.y)
  bob = sin(@pose.stride * 2) * 0.04 * @pose.gait
  shoulder = vec2(0.5, 1.42 - @pose.lie * 0.92 - @pose.stoop * 0.1 + bob)
  hip = vec2(-0.55, 1.45 - @pose.lie * 0.95 - @pose.squat * 0.36 + bob)
  lean = 0.14 + @pose.stoop * 2.15 - @pose.recoil * 0.55 + sin(time * 0.7 + @seed) * 0.06 + bob
  nape = shoulder + vec2(0.2, 0.12)
  head = nape + vec2(sin(lean), cos(lean)) * 1.3

  // The head stays nearer level than the neck does, and shakes at a bad smell.
  tilt = 0.12
    + @pose.stoop * (0.85 + sin(time * 9 + @seed) * 0.1)
    - @pose.recoil * (0.75 + sin(time * 16) * 0.18)
  on_head = (at - head).rotate(shading.direction(tilt))

  tail = hip + vec2(-0.62, 0.22 + @pose.squat * 0.4 + sin(time * 2 + @seed) * 0.04)
  trunk =
    min(limb(at, hip, shoulder, 0.52, 0.5), limb(at, hip + vec2(-0.4, 0.28), tail, 0.12, 0.15))
  curls = noise((at - hip) * 6.5 + @seed)
  wool = smooth_union(trunk, limb(at, nape, head, 0.31, 0.19), 0.2) - (curls - 0.45) * 0.16
  body = min(smooth_union(wool, @legs(at, hip, shoulder, 0), 0.12), @head(on_head, time))
  far_legs = @legs(at + vec2(0.16, -0.04), hip, shoulder, pi)

  marked = smoothstep(0.5, 0.56, noise((at - hip) * 0.9 + @seed))
  roundness = 0.72 + saturate((at.y - hip.y) * 0.55 + 0.4) * 0.36 + curls * 0.12
  fleece = @coat.mix(@patches, marked) * roundness

  var ink = Ink { blur }
  ink.fill(min(body, far_legs) - 0.035 - blur * 0.3, dark.mix(@coat, 0.06))
  ink.fill(far_legs, fleece * 0.55)
  ink.fill(body, fleece.mix(dark, smoothstep(0.16, 0.08, at.y) * (1 - @pose.lie)))
  @draw_blanket(edit ink, at - hip.mix(shoulder, 0.45), trunk)
  @draw_face(edit ink, on_head)
  ink.color
}

// The two legs on one side, which swing together, as a llama's do.
fn Look.legs(self, at: Vec2, hip: Vec2, shoulder: Vec2, phase: F32) -> F32 {
  swing = sin(@pose.stride + phase) * 0.36 * @pose.gait
  lift = max(cos(@pose.stride + phase), 0) * 0.17 * @pose.gait
  hind_foot = vec2(hip.x - 0.1 + swing + @pose.lie * 0.6 + @pose.squat * 0.2, 0.07 + lift)
  fore_foot = vec2(shoulder.x + 0.1 + swing + @pose.lie * 0.4, 0.07 + lift)
  hock = hip.mix(hind_foot, 0.58) - vec2(0.13 + @pose.squat * 0.2, 0)
  knee = shoulder.mix(fore_foot, 0.58) + vec2(0.03 + lift, 0)
  min(
    min(limb(at, hip, hock, 0.3, 0.1), limb(at, hock, hind_foot, 0.085, 0.075)),
    min(limb(at, shoulder, knee, 0.24, 0.1), limb(at, knee, fore_foot, 0.085, 0.075)),
  )
}

// The skull, a jaw that grinds, and two ears, which are laid back in disgust.
fn Look.head(self, at: Vec2, time: F32) -> F32 {
  grinding = sin(time * 7 + @seed) * 0.03 * @pose.lie
  skull = limb(at, vec2(0.02, 0.02), vec2(0.42, -0.04), 0.23, 0.13)
  jaw = limb(at, vec2(0.1, -0.08), vec2(0.4, -0.12 + grinding), 0.12, 0.07)
  ears = min(
    limb(at, vec2(-0.1, 0.18), @ear_tip(), 0.085, 0.04),
    limb(at, vec2(0.04, 0.18), @ear_tip() + vec2(0.24, 0.02), 0.075, 0.035),
  )
  min(min(skull, jaw), ears)
}

fn Look.ear_tip(self) -> Vec2 { vec2(-0.16, 0.62).mix(vec2(-0.58, 0.3), @pose.recoil) }

fn Look.draw_blanket(self, edit ink: Ink, at: Vec2, trunk: F32) {
  hem = -0.12 + abs(fract(at.x * 5) - 0.5) * 0.12
  stripe = smoothstep(0.06, 0.035, abs(at.y - 0.1 - abs(fract(at.x * 3.5) - 0.5) * 0.16))
  ink.fill(max(max(abs(at.x) - 0.4, hem - at.y), trunk - 0.05), @yarn.mix(cream, stripe * 0.85))
}

fn Look.draw_face(self, edit ink: Ink, at: Vec2) {
  ink.fill((at - vec2(0.16, 0.07)).length() - mix(0.05, 0.03, @pose.recoil), dark * 0.3)
  ink.fill((at - vec2(0.51, 0)).length() - 0.045, dark)
  ink.fill(limb(at, @ear_tip(), @ear_tip() - vec2(0.08, 0.1), 0.05, 0.085), @yarn)
}

// Butterflies over the gardens, and a condor over the valley. They have no state, since the time
// alone says where each one is.
import graphics { Fragment }
import shading {
  Quad, Rgb, Rgba, Vec2, abs, cos, direction, fract, random, sin, smoothstep, srgb, vec2,
}
import ../life/terrain
import ../life/valley { Valley }
import ./paint { Ink, limb }
import ./perspective
import ./setting { Setting }

const soot = srgb(0x1d1b22)
const butterfly_colors: [Rgb; _] = [srgb(0xffa42e), srgb(0xfffbe0), srgb(0x7fd4ff)]

// `at` and `size` are in the picture's units. `beat` goes from -1 to 1 as the wings move.
pub data Flier { at: Vec2, size: F32, tilt: F32, beat: F32, color: Rgb, is_condor: Bool = false }

// They all roost at night.
pub fn fliers(valley: Valley, setting: Setting) -> List<Flier> {
  var all = List<Flier>()
  if setting.night == 1 { return all }

  for index, pile in valley.pasture.piles.all {
    center = terrain.center_of(pile.spot)
    for k in 0..3 {
      seed = index * 3 + k
      home = center + direction(F32(seed) * 2.1) * 4.5
      plants = F32(valley.pasture.ledger.at(terrain.spot_under(home)).plants)
      size = smoothstep(30, 60, plants) * (1 - setting.night)
      if size > 0 { all.push(butterfly(home, size, seed, setting.time)) }
    }
  }

  all.push(condor(setting.time, 1 - setting.night))
  all
}

fn butterfly(home: Vec2, size: F32, seed: Int, time: F32) -> Flier {
  phase = time * (0.5 + random(seed) * 0.4) + F32(seed)
  over = home + direction(phase) * 2.2 + direction(phase * -2.7) * 0.9
  pace = perspective.pace_at(over.y)
  Flier {
    at: perspective.to_picture(over) - vec2(0, (1.7 + sin(phase * 7) * 0.35) * pace),
    size: size * pace * 0.42,
    tilt: sin(phase * 3) * 0.6,
    beat: sin(time * 17 + F32(seed)),
    color: butterfly_colors[seed % butterfly_colors.size],
  }
}

// It circles on the air that rises from the walls, and looks larger as it comes nearer.
fn condor(time: F32, size: F32) -> Flier {
  turn = time * 0.11
  Flier {
    at: vec2(sin(turn) * 24 + sin(time * 0.023) * 26, 19 + cos(turn) * 6),
    size: size * (3.4 + cos(turn) * 0.9),
    tilt: cos(turn) * 0.25,
    beat: sin(time * 4) * smoothstep(0.8, 1, sin(time * 0.4)),
    color: soot,
    is_condor: true,
  }
}

pub fn Flier.quad(self) -> Quad { Quad.rectangle(@at, vec2(2, 2) * @size, @tilt) }

// The color is premultiplied. Both sides are the same, so only the right one is described.
pub fn Flier.color_at(self, pixel: Fragment, setting: Setting) -> Rgba {
  at = vec2(abs(pixel.uv.x * 2 - 1), 1 - pixel.uv.y * 2)
  var ink = Ink { blur: setting.pixel / max(@size, 0.01) }
  if @is_condor {
    wing = vec2(at.x, at.y - at.x * at.x * (0.16 + @beat * 0.3))
    fingers = smoothstep(0.68, 0.9, at.x) * abs(fract(wing.y * 16) - 0.5) * 0.2
    ink.fill(limb(wing, Vec2.zero(), vec2(0.84, 0), 0.13, 0.1) + fingers, @color)
    ink.fill(limb(wing, vec2(0.2, -0.04), vec2(0.58, -0.04), 0.035, 0.025), shading.white, 0.7)
    ink.fill(limb(at, vec2(0, -0.2), vec2(0, 0.23), 0.09, 0.04), @color)
    ink.fill((at - vec2(0, 0.13)).length() - 0.05, shading.white)
  } else {
    opened = vec2(at.x / (0.62 + @beat * 0.38), at.y)
    wings =
      min((opened - vec2(0.45, 0.25)).length() - 0.45, (opened - vec2(0.33, -0.35)).length() - 0.32)
    ink.fill(wings - 0.08, soot, 0.7)
    ink.fill(wings, @color)
    ink.fill(limb(at, vec2(0, -0.4), vec2(0, 0.4), 0.07, 0.09), soot)
  }

  setting.light(ink.color.rgb(), 1).with_alpha(ink.color.a)
}

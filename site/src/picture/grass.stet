// Tufts of grass, which are as tall as their plot's plants, and flower where they're left uneaten.
import gpu
import graphics { Fragment, Grid }
import shading {
  Quad, Rgb, Rgba, Vec2, abs, direction, fract, noise, random, sin, smoothstep, srgb, vec2,
}
import ../life/terrain
import ../rules/grid
import ./cover { Cover, cover_at }
import ./paint { Ink, limb }
import ./perspective
import ./setting { Setting }

const straw = srgb(0xc9bb68)
const fresh = srgb(0x8cc44f)
const shade = srgb(0x2c6532)

// Each garden has its own flowers. The first are the meadow's.
const petals: [Rgb; _] = [
  srgb(0xfffbe8), srgb(0x9a6cf0), srgb(0xffd12e), srgb(0xf5568c), srgb(0x6fa8ff), srgb(0xff8a3c),
]

// The tufts go on past the last row, to the foot of the picture.
const tuft_rows = grid.rows + 32
const tufts_per_row = 150

// `height` is in paces, and `seed`, `bloom` and `dryness` go from 0 to 1.
pub data Tuft {
  at: Vec2,
  seed: F32,
  height: F32 = 0,
  bloom: F32 = 0,
  dryness: F32 = 0,
  petal: Rgb = shading.white,
}

// The tufts are in order from far to near.
pub fn sow() -> gpu.Buffer<Tuft> {
  count = tuft_rows * tufts_per_row
  all = List.filled_by(count, k => Tuft {
    at: vec2(
      fract(F32(k) * 0.618034 + random(k) * 0.02) * F32(grid.columns),
      F32(k) / F32(tufts_per_row),
    ),
    seed: random(k + count),
  })

  gpu.Buffer.of(
    all.filter(tuft => terrain.roughly_from_water(tuft.at) > 0.5 and terrain.past_edge(tuft.at) < 1)
  )
}

pub fn Tuft.grow(edit self, covers: Grid<Cover>, ice_row: F32) {
  is_buried = @at.y < terrain.ice_front(@at.x, ice_row)
  plants = if is_buried { 0 } else { cover_at(covers, @at).plants }
  spot = terrain.spot_under(@at + direction(@seed * 900) * 1.2)
  garden = if @at.y < F32(grid.rows) {
    covers.at(spot.x, spot.y).garden.to_int_clamped(0, 999)
  } else {
    0
  }

  flowering: F32 = if garden > 0 { 0.33 } else { 0.012 }
  @height =
    smoothstep(0.05, 0.14, plants) * (0.3 + plants * 0.85) * (0.6 + fract(@seed * 170) * 0.55)
  @bloom = if @seed < flowering { smoothstep(0.26, 0.5, plants - @seed * 0.3) } else { 0 }
  @dryness = if garden > 0 { 0 } else { 0.15 + noise(@at * 0.15) * 0.85 * fract(@seed * 50) }
  @petal = petals[if garden == 0 or @seed < 0.012 { 0 } else { 1 + garden % (petals.size - 1) }]
}

// Gusts run across the valley, and bend the grass as they pass.
pub fn Tuft.quad(self, time: F32) -> Quad {
  gust = noise(vec2(@at.x * 0.07 - time * 0.45, @at.y * 0.1)) - 0.35
  lean = gust * 0.7 + sin(time * 2.3 + @seed * 40) * 0.07
  half = @height * perspective.pace_at(@at.y) * 0.62
  down = vec2(-lean, 1) * half
  Quad { center: perspective.to_picture(@at) - down, across: vec2(half, 0), down }
}

// The color is premultiplied. `at` runs from -0.5 to 0.5 across the tuft, and from 0 to 1 up it.
pub fn Tuft.color_at(self, pixel: Fragment, setting: Setting) -> Rgba {
  at = vec2(pixel.uv.x - 0.5, 1 - pixel.uv.y)
  var ink = Ink { blur: setting.pixel / max(@height * perspective.pace_at(@at.y) * 1.24, 0.01) }
  leaf = shade.mix(fresh.mix(straw, @dryness), 0.2 + at.y * 1.1)
  for k in 0..5 {
    spread = F32(k - 2) * 0.2
    tip = 0.8 - abs(spread) * 0.6 - fract(@seed * F32(310 + k * 71)) * 0.2
    bent = vec2(at.x - spread * (0.25 + at.y * at.y / (tip * tip) * 0.75), at.y)
    ink.fill(limb(bent, vec2(0, 0.06), vec2(0, tip), 0.055, 0.008), leaf)
  }

  for k in 0..3 {
    head = vec2(F32(k - 1) * 0.24, 0.85 - fract(@seed * F32(900 + k * 377)) * 0.35)
    ink.fill(
      (at - head).length() - 0.115 * @bloom,
      @petal * (1 + (at.y - head.y) * 2),
      min(@bloom * 4, 1),
    )
  }

  setting.light(ink.color.rgb(), setting.sunshine_at(pixel.position_2d())).with_alpha(ink.color.a)
}

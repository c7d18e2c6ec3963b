// Dung piles, and the smell that rises from them.
import graphics { Fragment, Grid }
import shading { Quad, Rgba, Vec2, abs, direction, fract, noise, sin, smoothstep, srgb, vec2 }
import ../life/terrain
import ../life/valley { Valley }
import ../rules/pasture { tolerance }
import ../rules/piles { strongest_smell }
import ./cover { Cover, cover_at }
import ./paint { Ink, speckle }
import ./perspective
import ./setting { Setting }

const fresh_dung = srgb(0x3d2a1a)
const old_dung = srgb(0x8a7458)
const fumes = srgb(0xf0d878)
const doubtful_smell = srgb(0xffc83a)
const refused_smell = srgb(0xe2561e)

// `radius` is in paces, and `smell` goes from 0 to 1.
pub data Heap { at: Vec2, radius: F32, smell: F32 }

pub fn heaps(valley: Valley) -> List<Heap> {
  valley.pasture.piles.all.map(pile => Heap {
    at: terrain.center_of(pile.spot),
    radius: min(0.9 + F32(valley.pasture.ledger.at(pile.spot).dung).sqrt() / 45, 1.9),
    smell: F32(pile.smell) / F32(strongest_smell),
  })
}

const stain_radius: F32 = 3

pub fn Heap.quad(self) -> Quad { perspective.on_ground(@at, stain_radius) }

// A low mound of pellets, on ground that it has stained. The color is premultiplied.
pub fn Heap.color_at(self, pixel: Fragment, setting: Setting) -> Rgba {
  at = (pixel.uv - 0.5) * (2 * stain_radius)
  color = old_dung.mix(fresh_dung, smoothstep(0, 0.4, @smell))
  var ink = Ink { blur: setting.pixel / perspective.pace_at(@at.y) * 1.3 }
  ragged = at.length() + (noise(at * 1.5 + @at) - 0.5) * 0.8
  ink.fill(-1, color * 1.4, smoothstep(2.6, 1.2, ragged) * 0.6)
  ink.fill(ragged - @radius * 0.8, color * 0.6)

  pellets = vec2(at.x, at.y * perspective.flattening).rotate(vec2(3.2, 1.6)) + @at
  in_pellet = pellets.map(fract) - 0.5
  if at.length() < @radius * (0.6 + speckle(pellets) * 0.65) {
    ink.fill((in_pellet.length() - 0.42) / 3.6, color * (1.3 - in_pellet.y * 2 - at.y * 0.3))
  }

  setting.light(ink.color.rgb(), 1).with_alpha(ink.color.a)
}

const fume_height: F32 = 6

pub fn Heap.fume_quad(self) -> Quad {
  half = if @smell > 0 { fume_height / 2 * perspective.pace_at(@at.y) } else { 0 }
  Quad.square(perspective.to_picture(@at) - vec2(0, half), half)
}

// Three wisps, which rise as high as the smell is strong, and a few flies.
pub fn Heap.fumes_at(self, pixel: Fragment, setting: Setting) -> Rgba {
  at = vec2(pixel.uv.x - 0.5, 1 - pixel.uv.y) * fume_height
  var ink = Ink { blur: setting.pixel / perspective.pace_at(@at.y) }
  for k in 0..3 {
    (side, phase) = (F32(k - 1), setting.time + F32(k) * 2.1 + @at.x)
    rise = at.y / ((1.5 + @smell * 4.3) * (1 - abs(side) * 0.22))
    path = side * (0.7 + at.y * 0.16) + sin(at.y * 2.3 - phase * 2) * (0.1 + rise * 0.22)
    strength = smoothstep(0.05, 0.3, rise) * smoothstep(1, 0.6, rise) * smoothstep(0, 0.25, @smell)
    ink.fill(
      abs(at.x - path) - 0.11 * strength,
      fumes,
      strength * (0.6 + sin(at.y * 1.5 - phase * 3) * 0.25),
    )

    fly = vec2(0, 1.5) + direction(phase * 3.1) * vec2(1.5, 0.5) + direction(phase * -7.3) * 0.35
    ink.fill((at - fly).length() - 0.07, shading.black, smoothstep(0.4, 0.6, @smell))
  }

  setting.light(ink.color.rgb(), 1).with_alpha(ink.color.a)
}

// A map of the smell. It's deep where even a starving llama won't eat, and fades out toward where a
// full one would.
pub fn smell_map_at(pixel: Fragment, covers: Grid<Cover>) -> Rgba {
  smell = cover_at(covers, perspective.to_ground(pixel.position_2d())).smell
  (fussy, starving) = (F32(tolerance(0)), F32(tolerance(100)))
  doubtful =
    smoothstep(fussy - 1, fussy + 1, smell) * (0.22 + smoothstep(fussy, starving, smell) * 0.2)
  refused = smoothstep(starving - 1, starving + 1, smell)
  doubtful_smell.mix(refused_smell, refused).with_alpha(doubtful + refused * 0.15)
}

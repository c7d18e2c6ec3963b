// Circles on the ground, which show the viewer the chain and what a tap would do.
import graphics { Fragment }
import shading { Quad, Rgb, Rgba, Vec2, abs, sin, smoothstep, srgb, white }
import ../life/chain { Garden }
import ../life/terrain
import ../life/valley { Valley }
import ../rules/piles { HerdId, Pile }
import ./llamas { herd_colors }
import ./paint { coverage }
import ./perspective
import ./setting { Setting }

const chain_color = srgb(0xeaffb0)
const cut_off_color = srgb(0xc83cff)
const salt_color = srgb(0xffc9d4)

// What the viewer is attending to. `pointer` is a place on the ground, and `herd` is the one that a
// tap would lead there. `watched` is a llama.
pub data Attention {
  pointer: Vec2? = none,
  herd: HerdId? = none,
  watched: Size? = none,
  shows_smell: Bool = false,
}

// `radius` and the line's `width` are in paces. A solid circle has no `dashes`.
pub data Circle { center: Vec2, radius: F32, color: Rgba, dashes: F32 = 0, width: F32 = 0.14 }

spec fn shows_reach(circle: Circle, pile: Pile, herd: HerdId) -> Bool {
  identical(circle.center, terrain.center_of(pile.spot))
    and circle.radius == (if pile.scents[herd] > 0 { 15 } else { 12 })
    and circle.dashes > 0
    and circle.color.a > 0.5
}

pub fn circles(valley: Valley, attention: Attention, between_ticks: F32) -> List<Circle> {
  // With a herd in hand, every pile shows that herd's reach, whether or not there's a pointer.
  claim if attention.herd is some(herd) {
    every pile in valley.pasture.piles.all {
      any circle in result { shows_reach(circle, pile, herd) }
    }
  }

  var all = dots_along(valley.chain.path)
  for garden in valley.chain.cut_off {
    all.push(Circle {
      center: garden.at,
      radius: garden.radius + 1.5,
      color: cut_off_color.opaque(),
      width: 0.7,
    })
  }

  for animal in valley.llamas {
    center = animal.pose_at(between_ticks).at()
    if attention.watched == animal.id {
      all.push(Circle { center, radius: 2.2, color: white.opaque() })
    }

    if attention.herd == animal.herd {
      all.push(Circle { center, radius: 1.7, color: herd_colors[animal.herd].opaque() })
    }
  }

  if attention.pointer is some(pointer) {
    color = attention.herd.map(id => herd_colors[id]) else salt_color
    all.push(Circle { center: pointer, radius: 2.2, color: color.opaque() })
  }

  all + reaches(valley.pasture.piles.all, attention)
}

// Llamas that rest inside one of these go on using its pile, and outside it they start another.
// Salt is for any herd, so with that in hand they show the longest reach, and only near the
// pointer.
fn reaches(all: [Pile], attention: Attention) -> List<Circle> {
  if attention.herd is some(herd) {
    return all.map(pile => dashed_around(pile, F32(pile.reach_for(herd)), 1))
  }

  pointer = attention.pointer else return []
  all.filter_map(pile => {
    radius = F32(if pile.scents.any(scent => scent > 0) { piles.reach } else { piles.notice })
    nearness = smoothstep(radius + 5, radius, (terrain.center_of(pile.spot) - pointer).length())
    if nearness > 0 { dashed_around(pile, radius, nearness) } else { none }
  })
}

fn dashed_around(pile: Pile, radius: F32, strength: F32) -> Circle {
  Circle {
    center: terrain.center_of(pile.spot),
    radius,
    color: white.with_alpha(strength * 0.6),
    dashes: 44,
  }
}

// A line of dots joins each garden of the chain to the next, and stops short of their rings.
fn dots_along(path: [Garden]) -> List<Circle> {
  var dots = List<Circle>()
  for k in 1..path.size {
    (lower, upper) = (path[k - 1], path[k])
    way = upper.at - lower.at
    gap = way.length() - lower.radius - upper.radius
    for step in 0..(gap / 1.5).to_int_clamped(0, 9) {
      center = lower.at + way.normalize_or_zero() * (lower.radius + 1 + F32(step) * 1.5)
      dots.push(Circle { center, radius: 0.14, color: chain_color.opaque() })
    }
  }

  dots
}

// The quad has room to spare, since a large circle is wider on its near side.
pub fn Circle.quad(self) -> Quad { perspective.on_ground(@center, @radius * 1.1 + @width + 0.4) }

pub fn Circle.color_at(self, pixel: Fragment, setting: Setting) -> Rgba {
  at = perspective.to_ground(pixel.position_2d())
  offset = at - @center
  blur = setting.pixel / perspective.pace_at(at.y) * 1.5
  line = coverage(abs(offset.length() - @radius) - @width / 2 - blur * 0.4, blur)
  dash = smoothstep(-0.3, 0, sin(offset.y.atan2(offset.x) * @dashes))
  on_floor =
    smoothstep(1, 0, max(terrain.past_edge(at), terrain.ice_front(at.x, setting.ice_row) - at.y))
  @color.rgb().with_alpha(@color.a * line * dash * on_floor)
}

// The things that stand on the ground. They share one list, so that the nearer of any two covers
// the farther.
import graphics { Fragment }
import shading { Quad, Rgb, Rgba, Vec2, random, rgb, smoothstep, vec2 }
import ../life/salt
import ../life/terrain
import ../life/valley { Valley }
import ./llamas { Look, herd_colors }
import ./props

import ./perspective
import ./setting { Setting }

pub type Kind =
  | llama(id: u32, look: Look)
  | lick(left: F32)
  | pennant(yarn: Rgb)
  | boulder(seed: F32)
  | tree(seed: F32)

// `at` is where it stands. It's drawn `scale` times its usual size.
pub data Figure { at: Vec2, scale: F32 = 1, kind: Kind }

// At its usual size, every figure fits a square of this many paces, whose foot is just underground.
const frame: F32 = 5
const footing: F32 = 0.6

// Large rocks lie along the walls, out of the llamas' way, and small ones anywhere.
const boulders = scatter_boulders()

fn scatter_boulders() -> List<Figure> {
  all = List.filled_by(110, k => {
    (y, size) = (4 + random(k * 3) * 100, random(k * 3 + 1))
    (across, scale) = if k < 56 {
      (F32(k % 2 * 2 - 1) * (0.99 + size * 0.05), 0.4 + size.powi(3) * 1.2)
    } else {
      (random(k * 3 + 2) * 1.9 - 0.95, 0.2 + size.powi(4) * 0.4)
    }

    Figure {
      at: vec2(terrain.middle(y) + across * terrain.half_width(y), y),
      scale,
      kind: :boulder(random(k + 900)),
    }
  })

  all.filter(rock => terrain.roughly_from_tarn(rock.at) > 0)
}

pub fn far_to_near(valley: Valley, between_ticks: F32) -> List<Figure> {
  var all =
    boulders.filter(rock => rock.at.y > terrain.ice_front(rock.at.x, valley.ice_row()) + 0.5)
  for index, tree in valley.traces.trees {
    scale = 0.1 + tree.growth * (1 + random(index) * 0.4)
    all.push(Figure { at: tree.at, scale, kind: :tree(random(index + 500)) })
  }

  for animal in valley.llamas {
    look = Look.of(animal, between_ticks)
    all.push(Figure {
      at: look.pose.at(),
      scale: 0.55 + animal.growth * 0.45,
      kind: :llama(u32(animal.id), look),
    })
  }

  for lick in valley.licks.all {
    all.push(Figure {
      at: lick.at,
      scale: 1.25,
      kind: :lick(F32(lick.salt) / F32(salt.whole_lick)),
    })
  }

  for herd in valley.herds {
    if herd.pennant() is some(at) {
      all.push(Figure { at, scale: 1.2, kind: :pennant(herd_colors[herd.id]) })
    }
  }

  all.sorted_by(figure => figure.at.y)
}

fn Figure.pace(self) -> F32 { perspective.pace_at(@at.y) * @scale }

pub fn Figure.quad(self) -> Quad {
  center = perspective.to_picture(@at) - vec2(0, (frame / 2 - footing) * @pace())
  Quad.square(center, frame / 2 * @pace())
}

// `uv` is a place in its quad, and `blur` is a pixel's size in the figure's own paces.
pub fn Figure.unlit_color_at(self, uv: Vec2, blur: F32, time: F32) -> Rgba {
  place = vec2(uv.x - 0.5, 1 - uv.y) * frame - vec2(0, footing)
  match @kind {
    :llama(_, look) => look.color_at(place, blur, time)
    :boulder(seed) => props.boulder_at(place, seed, blur)
    :tree(seed) => props.tree_at(place, seed, blur, time)
    :lick(left) => props.lick_at(place, left, blur, time)
    :pennant(yarn) => props.pennant_at(place, yarn, blur, time)
  }
}

// Whether it's drawn at this point of the picture.
pub fn Figure.covers(self, point: Vec2, time: F32) -> Bool {
  uv = (point - @quad().center) / (frame * @pace()) + 0.5
  0 <= uv.x <= 1 and 0 <= uv.y <= 1 and @unlit_color_at(uv, 0.05, time).a > 0.5
}

// The color is premultiplied.
pub fn Figure.color_at(self, pixel: Fragment, setting: Setting) -> Rgba {
  color = @unlit_color_at(pixel.uv, setting.pixel / @pace(), setting.time)

  // Scenery is lit as the ground is. The rest get more of the moon, so that they can be followed at
  // night.
  sunshine = if @kind is :boulder(_) | :tree(_) {
    setting.sunshine_at(pixel.position_2d())
  } else {
    1 + setting.night * 1.5
  }

  setting.light(color.rgb(), sunshine).with_alpha(color.a)
}

pub fn Figure.shadow_quad(self) -> Quad {
  width: F32 = if @kind is :pennant(_) { 1 } else { 3.4 }
  Quad.rectangle(perspective.to_picture(@at), vec2(1, 0.32) * (width * @pace()), 0)
}

pub fn shadow_at(pixel: Fragment) -> Rgba {
  rgb(0.02, 0.025, 0.06).with_alpha(smoothstep(0.5, 0.25, (pixel.uv - 0.5).length()) * 0.5)
}

// Everything that doesn't stand on the ground, as one color for each pixel.
import graphics { Grid }
import shading { Rgb, Rgba, Vec2, smoothstep }
import ../life/terrain
import ./cover { Cover }
import ./floor
import ./glacier
import ./mountains
import ./paint { rough }
import ./perspective
import ./setting { Setting }
import ./sky

// The layers are stacked from near to far, so that those that are hidden can be skipped.
pub fn color_at(point: Vec2, covers: Grid<Cover>, setting: Setting) -> Rgb {
  ground = perspective.to_ground(point)
  up_wall = smoothstep(0, 0.9, terrain.past_edge(ground) + (rough(ground * 0.45) - 0.5) * 4 + 0.5)
  var seen = shading.transparent
  if up_wall > 0 {
    wall = mountains.walls(point, setting)
    seen = behind(seen, wall.rgb().with_alpha(wall.a * up_wall))
  }

  if seen.a < 1 and ground.y < 20 { seen = behind(seen, glacier.color_at(point, setting)) }
  if seen.a < 1 and ground.y > -8 {
    seen = behind(seen, floor.color_at(ground, covers, setting).opaque())
  }

  if seen.a < 1 { seen = behind(seen, mountains.peaks(point, 1, setting)) }
  if seen.a < 1 { seen = behind(seen, mountains.peaks(point, 0, setting)) }
  if seen.a < 1 { seen = behind(seen, sky.color_at(point, setting).opaque()) }
  seen.rgb()
}

// `front` is premultiplied, as the result is.
fn behind(front: Rgba, layer: Rgba) -> Rgba {
  share = (1 - front.a) * layer.a
  (front.rgb() + layer.rgb() * share).with_alpha(if layer.a == 1 { 1 } else { front.a + share })
}

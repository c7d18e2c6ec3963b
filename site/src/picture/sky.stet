// The sky, and the clouds that cross it.
import shading { Rgb, Vec2, saturate, smoothstep, srgb, vec2, white }
import ./paint { rough }
import ./setting { Setting }

const zenith = srgb(0x3f7fd0)
const horizon = srgb(0xc3e0f0)

pub fn color_at(point: Vec2, setting: Setting) -> Rgb {
  clear = zenith.mix(horizon, smoothstep(-22, 30, point.y))
  drifted = point * vec2(0.035, 0.13) + vec2(setting.time * 0.008, 3)
  cloud = rough(drifted)

  // A cloud is bright where there's less of it overhead.
  sunshine = saturate(0.65 + (cloud - rough(drifted - vec2(0, 0.16))) * 5)
  clear.mix(setting.light(white, sunshine), smoothstep(0.56, 0.68, cloud) * 0.9)
}

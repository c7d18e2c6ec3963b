// The sky, with its clouds, moon and stars.
import shading { Rgb, Vec2, exp, fract, noise, saturate, sin, smoothstep, srgb, vec2, white }
import ./paint { coverage, rough, speckle }
import ./setting { Setting }

const moonlight = srgb(0xf1f2e0)

pub fn color_at(point: Vec2, setting: Setting) -> Rgb {
  var clear = setting.zenith.mix(setting.horizon, smoothstep(-22, 30, point.y).powi(2))
  if setting.night > 0 { clear += night_lights(point, setting) * setting.night }
  drifted = point * vec2(0.035, 0.13) + vec2(setting.time * 0.008, 3)
  cloud = rough(drifted)

  // A cloud is bright where there's less of it overhead.
  sunshine = saturate(0.65 + (cloud - rough(drifted - vec2(0, 0.16))) * 5)
  clear.mix(
    setting.light(white, sunshine),
    smoothstep(0.56, 0.68, cloud) * (0.9 - setting.night * 0.5),
  )
}

fn night_lights(point: Vec2, setting: Setting) -> Rgb {
  squares = point.rotate(vec2(0.5, 0.2))
  chance = speckle(squares)
  center = vec2(fract(chance * 37), fract(chance * 91)) * 0.6 + 0.2
  star = smoothstep(0.05 + setting.pixel * 0.5, 0, (squares.map(fract) - center).length())
    * chance.powi(5) * (1 + sin(setting.time * 2 + chance * 400) * 0.4)

  from_moon = (point - setting.moon).length()
  disk =
    coverage(from_moon - 2.6, setting.pixel) * (0.6 + noise((point - setting.moon) * 0.9) * 0.5)
  moonlight * (star + disk + exp(from_moon * -0.28) * 0.22)
}

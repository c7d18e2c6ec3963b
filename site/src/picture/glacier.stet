// The glacier, which winds down from the peaks and ends in a cliff of blue ice.
import shading { Rgb, Rgba, Vec2, abs, noise, saturate, sin, smoothstep, srgb, vec2 }
import ../life/terrain
import ./paint { coverage, rough }
import ./perspective
import ./setting { Setting }

const firn = srgb(0xf2f8ff)
const pale_ice = srgb(0xb5e3f5)
const deep_ice = srgb(0x2f8fcc)
const rubble = srgb(0x77757e)

pub fn color_at(point: Vec2, setting: Setting) -> Rgba {
  x = perspective.to_ground(vec2(point.x, 40)).x
  foot = perspective.to_picture(vec2(x, terrain.ice_front(x.clamp(15, 95), setting.ice_row))).y
  height = foot - point.y
  head = 22.5 - min((point.x / 17).powi(2), 2) + noise(vec2(point.x * 0.2, 4)) * 2
  alpha = coverage(-height, setting.pixel) * smoothstep(head - 2.5, head + 1, point.y)
  if alpha == 0 { return shading.transparent }

  // The cliff is split into towers, each of its own height.
  tower = noise(vec2(point.x * 0.55 + height * 0.06, 7))
  brink = 3.6 + tower * 2 + noise(vec2(point.x * 1.9, 1)) * 0.7
  cliff(point, height / brink, setting)
    .mix(surface(point, height, setting), coverage(brink - height, setting.pixel))
    .with_alpha(alpha)
}

// `rise` goes from 0 at the cliff's foot to 1 at its brink.
fn cliff(point: Vec2, rise: F32, setting: Setting) -> Rgb {
  flutes = rough(vec2(point.x * 0.85 + rise * 0.4, rise * 0.7))
  facet = smoothstep(0.46, 0.5, flutes)
  ice = deep_ice.mix(pale_ice, saturate(rise * 0.55 + facet * 0.4 + flutes * 0.3 - 0.15))

  // The stream comes out of a cave.
  mouth = perspective.to_picture(vec2(terrain.stream_x(setting.ice_row), setting.ice_row)).x
  cave = smoothstep(1, 0.85, vec2((point.x - mouth) / 2.3, rise * 1.9).length())
  dirty = ice.mix(rubble, smoothstep(0.25, 0, rise - flutes * 0.15) * 0.6)
  setting.light(dirty.mix(deep_ice * 0.18, cave), 0.45 + facet * 0.4)
}

// Crevasses bow downstream across the ice, and stripes of rubble run along it.
fn surface(point: Vec2, height: F32, setting: Setting) -> Rgb {
  across = (point.x - sin(height * 0.2) * height * 0.4) * (1 + height * 0.07)
  along = height * (1 + height * 0.035) + (across / 16).powi(2)
  cracks = rough(vec2(across * 0.16, along * 1.05))
  crevasse = smoothstep(0.6, 0.68, cracks + smoothstep(14, 4, height) * 0.1 - 0.03)
  stripe =
    smoothstep(1.8, 0.3, abs(abs(across - 3) - 15) + cracks * 1.2) * smoothstep(20, 9, height)
  color = firn.mix(pale_ice, smoothstep(16, 2, height) * cracks).mix(deep_ice, crevasse * 0.4)
  setting.light(color.mix(rubble, stripe * 0.6), 0.85 - crevasse * 0.4)
}

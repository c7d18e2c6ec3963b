// The shape of the valley floor, which both the llamas and the shaders go by. Places are measured
// in paces, with x across the valley and y down it from the ice.
import math
import shading { Vec2, abs, direction, mix, noise, sin, smoothstep, vec2 }
import ../rules/grid { Spot }

const tarn_center = vec2(64, 23)
const tarn_radii = vec2(10, 5)

const compass = List.filled_by(48, k => direction(F32(k) * math.tau / 48))

pub fn spot_under(at: Vec2) -> Spot {
  Spot {
    x: at.x.floor().to_int_clamped(0, grid.columns - 1),
    y: at.y.floor().to_int_clamped(0, grid.rows - 1),
  }
}

pub fn center_of(spot: Spot) -> Vec2 { vec2(F32(spot.x) + 0.5, F32(spot.y) + 0.5) }

pub fn middle(y: F32) -> F32 { 52 + sin(y * 0.06 + 1.4) * 3.5 * smoothstep(110, 60, y) }

pub fn half_width(y: F32) -> F32 { mix(31, 49, smoothstep(0, 92, y)) + sin(y * 0.23) * 1.3 }

// How far a place is up the valley's side. It's negative on the floor.
pub fn past_edge(at: Vec2) -> F32 { abs(at.x - middle(at.y)) - half_width(at.y) }

// The glacier ends in a rounded snout, whose tip is at `ice_row`.
pub fn ice_front(x: F32, ice_row: F32) -> F32 {
  ice_row - ((x - middle(10)) / 30).powi(2) * 8 + sin(x * 0.55) * 0.45
}

pub fn stream_x(y: F32) -> F32 {
  tarn_center.x
    + (sin((y - 23) * 0.075 + 3.3) * 13 + sin(y * 0.21) * 2.6) * smoothstep(22, 44, y)
    + sin(y * 0.5) * 0.6
}

// ## Water
//
// There are two measures of how near it is. `roughly_from_water` is quick, and is what the picture
// and a llama's own choices go by. `is_water_on_circle` is in true paces but 48 times the work, and
// is for the pennant, whose rule the viewer can see. Every valley's course depends on both, so
// neither can stand in for the other.

// This is 0 on the tarn's shore and negative in the water, but otherwise it isn't a true distance.
// Off the tarn's ends it's only half of one.
pub fn roughly_from_tarn(at: Vec2) -> F32 {
  (((at - tarn_center) / tarn_radii).length() - 1) * tarn_radii.y
}

// The same for any water. The stream is shallow, so llamas wade across it.
pub fn roughly_from_water(at: Vec2) -> F32 {
  slant = stream_x(at.y + 0.5) - stream_x(at.y - 0.5)
  from_stream = abs(at.x - stream_x(at.y)) / (1 + slant * slant).sqrt() - (0.8 + at.y * 0.009)
  min(from_stream, roughly_from_tarn(at))
}

// Whether any of 48 places on a circle's rim is in the water. It doesn't look inside the circle.
pub fn is_water_on_circle(center: Vec2, radius: F32) -> Bool {
  compass.any(way => roughly_from_water(center + way * radius) < 0)
}

// ## Ground

// The nearest place that a llama can stand: off the walls, the ice and the tarn.
pub fn nearest_footing(at: Vec2, ice_row: F32) -> Vec2 {
  y = at.y.clamp(ice_front(at.x.clamp(25, 85), ice_row) + 2, F32(grid.rows) - 2)
  room = half_width(y) - 2
  place = vec2(at.x.clamp(middle(y) - room, middle(y) + room), y)
  if roughly_from_tarn(place) >= 0.5 { return place }

  outward = ((place - tarn_center) / tarn_radii).normalize() else vec2(0, 1)
  tarn_center + outward * tarn_radii * 1.1
}

// Whether a place is off the walls and the ice, and out of the tarn. Any footing is, by a margin.
pub fn is_on_floor(at: Vec2, ice_row: F32) -> Bool {
  ice_front(at.x, ice_row) < at.y < F32(grid.rows)
    and past_edge(at) < 0
    and roughly_from_tarn(at) > 0
}

// Whether a llama can stand here, out of the stream, which is where it will graze.
pub fn is_dry_footing(at: Vec2, ice_row: F32) -> Bool {
  nearest_footing(at, ice_row) == at and roughly_from_water(at) >= 0
}

// The way to walk from one place toward another, which follows the shore if the tarn is in between.
pub fn heading(from: Vec2, to: Vec2) -> Vec2 {
  straight = (to - from).normalize_or_zero()
  if (to - from).length() < 1.5 or roughly_from_tarn(from + straight) >= 0.5 { return straight }

  (here, there) = ((from - tarn_center) / tarn_radii, (to - tarn_center) / tarn_radii)
  shore = (here.perpendicular() * tarn_radii).normalize_or_zero()
  if here.cross(there) >= 0 { shore } else { shore * -1 }
}

// How much of the supply a plot starts with. Only the edges that the ice left first have any.
pub fn richness(spot: Spot) -> u8 {
  at = center_of(spot)
  if past_edge(at) > 2 { return 0 }

  toward_walls = smoothstep(-34, 0, past_edge(at)).powi(2) * 21
  ragged = noise(at * 0.13) * 9 + noise(at * 0.4) * 3
  depth = smoothstep(95, 108, at.y + toward_walls + ragged)
  u8((depth * depth * 255).to_int_clamped(0, 255))
}

// The old meadow is the plots that start with something, and all the rest are gravel.
pub fn is_meadow(spot: Spot) -> Bool { richness(spot) > 0 }

pub fn is_on_meadow(at: Vec2) -> Bool { is_meadow(spot_under(at)) }

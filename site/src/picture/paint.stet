// Small helpers that the shaders share. A shape is given by its distance from the pixel, which is
// negative inside it.
import shading { Rgb, Rgba, Vec2, floor, fract, noise, saturate, vec2 }

// How much of a pixel a shape covers. `blur` is the pixel's size, in the shape's units.
pub fn coverage(distance: F32, blur: F32) -> F32 { saturate(0.5 - distance / blur) }

// A number from 0 to 1 that looks random, and is the same throughout each square of the plane.
pub fn speckle(at: Vec2) -> F32 { noise(at.map(floor)) }

// Noise at three scales. Rotating by a long vector also scales, and hides the noise's grid.
pub fn rough(at: Vec2) -> F32 {
  noise(at) * 0.58 + noise(at.rotate(vec2(1.7, 1.2))) * 0.28 + noise(at.rotate(vec2(2.1, 4))) * 0.14
}

// A line from `start` to `end`, whose radius changes evenly along it.
pub fn limb(at: Vec2, start: Vec2, end: Vec2, start_radius: F32, end_radius: F32) -> F32 {
  along = saturate((at - start).dot(end - start) / max((end - start).length_squared(), 0.0001))
  (at - start.mix(end, along)).length() - shading.mix(start_radius, end_radius, along)
}

// Both shapes, with the corner between them filled in over about `width`.
pub fn smooth_union(a: F32, b: F32, width: F32) -> F32 {
  min(a, b) - max(width - (a - b).abs(), 0).powi(2) / (4 * width)
}

// One pixel, which shapes are painted on from back to front. Its color is premultiplied.
pub data Ink { blur: F32, color: Rgba = shading.transparent }

pub fn Ink.fill(edit self, distance: F32, color: Rgb, opacity: F32 = 1) {
  @color = @color.mix(color.opaque(), coverage(distance, @blur) * opacity)
}

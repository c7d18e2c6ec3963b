// Small helpers that the shaders share. A shape is given by its distance from the pixel, which is
// negative inside it.
import shading { Rgb, Rgba, Vec2, floor, fract, noise, saturate, vec2 }

// How much of a pixel a shape covers. `blur` is the pixel's size, in the shape's units.
pub fn coverage(distance: F32, blur: F32) -> F32 { saturate(0.5 - distance / blur) }

// A number from 0 to 1 that looks random, and is the same throughout each square of the plane.
pub fn speckle(at: Vec2) -> F32 { noise(at.map(floor)) }

// Noise at three scales. Rotating by a long vector also scales, and hides the noise's grid.
pub fn rough(at: Vec2) -> F32 {
  noise(at) * 0.58 + noise(at.rotate(vec2(1.7, 1.2))) * 0.28 + noise(at.rotate(vec2(2.1, 4))) * 0.14
}

// What every shader needs to know about the moment that's being drawn.
import shading { Rgb, rgb, srgb }

// `time` is in seconds, and `pixel` is the size of a pixel in the picture's units.
pub data Setting { time: F32, pixel: F32, ice_row: F32 }

// The color of a surface that gets this share of the sun.
pub fn Setting.light(self, color: Rgb, sunshine: F32) -> Rgb {
  color * (rgb(0.42, 0.47, 0.62) + rgb(0.72, 0.62, 0.42) * sunshine)
}

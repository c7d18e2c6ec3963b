// The part of the picture that the window shows. Sizes and places in the window are in CSS pixels.
import shading { Camera2d, Vec2, vec2 }
import extra/gestures { Motion }

const picture_width: F32 = 240
const picture_height: F32 = 110

// A tall window shows at least this much across, and makes up its height with sky.
const least_width: F32 = 80

// In a narrow window the controls are taller, so there's this much more meadow for them to cover.
const narrow_window: F32 = 640
const narrow_foreground: F32 = 18

const most_zoom: F32 = 5

// At a `zoom` of 1 it shows all that it can. `center` is a point of the picture.
pub type Lookout { window: Vec2 = vec2(1280, 800), center: Vec2 = vec2(0, 99), zoom: F32 = 1 }

pub fn Lookout.new() -> Lookout { Lookout {} }

pub fn Lookout.resize(edit self, width: F32, height: F32) {
  @window = vec2(max(width, 1), max(height, 1))
}

fn Lookout.bottom(self) -> F32 {
  picture_height + (if @window.x <= narrow_window { narrow_foreground } else { 0 })
}

fn Lookout.widest(self) -> Vec2 {
  @window / max(@window.x / picture_width, min(@window.y / @bottom(), @window.x / least_width))
}

// The camera never leaves the picture, wherever its center has been put.
pub fn Lookout.camera(self) -> Camera2d {
  size = @widest() / @zoom
  least = vec2(picture_width / -2, min(@bottom() - @widest().y, 0))
  most = vec2(picture_width / 2, @bottom()) - size
  Camera2d { top_left: (@center - size / 2).max(least).min(most), size }
}

pub fn Lookout.point_under(self, x: F64, y: F64) -> Vec2 {
  camera = @camera()
  camera.top_left + vec2(F32(x), F32(y)) / @window * camera.size
}

// Pans and zooms, so that what was under the gesture stays under it.
pub fn Lookout.follow(edit self, motion: Motion) {
  held = @point_under(motion.x - motion.dx, motion.y - motion.dy)
  @zoom = (@zoom * F32(motion.scale)).clamp(1, most_zoom)
  @center = held - (vec2(F32(motion.x), F32(motion.y)) / @window - 0.5) * (@widest() / @zoom)
}

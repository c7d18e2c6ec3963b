// The part of the picture that the window shows. Sizes and places in the window are in CSS pixels.
import shading { Camera2d, Vec2, mix, sign, vec2 }
import extra/gestures { Motion }

const picture_width: F32 = 240
const picture_height: F32 = 110

// The floor is this wide at its widest, with a little of each wall.
const floor_width: F32 = 170

// A tall window shows at least this much across, and makes up its height with sky.
const least_width: F32 = 80

// The controls take up more of a narrow or a short window, so there's this much more meadow for
// them to cover. These sizes are the 40rem and 30rem at which ../style.css rearranges the panels,
// so change the two files together.
const narrow_window: F32 = 640
const short_window: F32 = 480
const extra_foreground: F32 = 18

const most_zoom: F32 = 5

// This much of the height that zooming out adds is meadow, and the rest is sky.
const meadow_share: F32 = 0.33

// An arrow key moves the aim by this much at a zoom of 1, which is too little to miss a llama.
const aim_step: F32 = 2

// It starts at a `zoom` of 1, and can go below that if the window is too narrow for the floor.
// `center` is a point of the picture, and so is `aimed`, which is where the keys have moved the aim
// since the last drag or zoom by hand.
pub type Lookout {
  window: Vec2 = vec2(1280, 800),
  center: Vec2 = vec2(0, 99),
  zoom: F32 = 1,
  aimed: Vec2? = none,
}

pub fn Lookout.new() -> Lookout { Lookout {} }

pub fn Lookout.resize(edit self, width: F32, height: F32) {
  @window = vec2(max(width, 1), max(height, 1))
  @zoom_by(1)
}

fn Lookout.least_zoom(self) -> F32 { min(@widest().x / floor_width, 1) }

fn Lookout.zoom_by(edit self, scale: F32) {
  @zoom = (@zoom * scale).clamp(@least_zoom(), most_zoom)
}

fn Lookout.bottom(self) -> F32 {
  is_small = @window.x <= narrow_window or @window.y <= short_window
  picture_height + (if is_small { extra_foreground } else { 0 })
}

fn Lookout.widest(self) -> Vec2 {
  @window / max(@window.x / picture_width, min(@window.y / @bottom(), @window.x / least_width))
}

// The nearest place to this one where a box of this size can have its top left corner, and be
// inside the picture.
fn Lookout.inside(self, corner: Vec2, size: Vec2) -> Vec2 {
  (least, most) = @edges()
  corner.max(least).min(most - size)
}

// The picture's top left and bottom right corners. Below a zoom of 1, its sides close in on the
// floor, so that this ends up in the middle. It gains meadow as well as sky, which keeps the last
// row above the controls.
fn Lookout.edges(self) -> (Vec2, Vec2) {
  top = min(@bottom() - @widest().y, 0)
  if @zoom >= 1 {
    return (vec2(picture_width / -2, top), vec2(picture_width / 2, @bottom()))
  }

  side = mix(picture_width, floor_width, (1 - @zoom) / (1 - @least_zoom())) / 2
  gain = @widest().y / @zoom - @widest().y
  (vec2(-side, top - gain * (1 - meadow_share)), vec2(side, @bottom() + gain * meadow_share))
}

// The camera never leaves the picture, wherever its center has been put.
pub fn Lookout.camera(self) -> Camera2d {
  size = @widest() / @zoom
  Camera2d { top_left: @inside(@center - size / 2, size), size }
}

pub fn Lookout.point_under(self, x: F64, y: F64) -> Vec2 {
  camera = @camera()
  camera.top_left + vec2(F32(x), F32(y)) / @window * camera.size
}

// Pans and zooms, so that what was under the gesture stays under it.
pub fn Lookout.follow(edit self, motion: Motion) {
  held = @point_under(motion.x - motion.dx, motion.y - motion.dy)
  @zoom_by(F32(motion.scale))
  @center = held - (vec2(F32(motion.x), F32(motion.y)) / @window - 0.5) * (@widest() / @zoom)
  @aimed = none
}

// The point of the picture that the keyboard would tap. It starts in the middle of the window.
pub fn Lookout.aim(self) -> Vec2 { @aimed else (@camera().top_left + @camera().size / 2) }

// A key's motion moves the aim or zooms on it, and the camera keeps it in sight. An arrow drags the
// picture the other way, so the aim goes against the motion.
pub fn Lookout.steer(edit self, motion: Motion) {
  step = vec2(F32(motion.dx), F32(motion.dy)).map(sign) * (aim_step / @zoom)
  wanted = @aim() - step
  @zoom_by(F32(motion.scale))
  @center = @inside(wanted, Vec2.zero())
  @aimed = @center
}

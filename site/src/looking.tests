// Helpers for the tests that open the page and look at its picture.
import shading { Vec2 }
import test_tabs { BoundingBox, BrowserTab, TestColor, css, open_blank_tab, wait }
import ./lookout { Lookout }
import ./picture/perspective
import ./rules/piles { HerdId }

const width = 800
const height = 500

// Drawing in software is slow, so the tab only draws when it's asked to `look`.
pub fn blank_tab(browser: Str = "tab") -> BrowserTab {
  tab = open_blank_tab(browser: browser)
  tab.add_gpu()
  tab.resize(width, height)
  tab.set_frame_rate(4)
  tab.set_gpu_drawing(false)
  tab
}

pub fn open_valley(is_paused: Bool = false) -> BrowserTab {
  tab = blank_tab()
  tab.visit("/")
  if is_paused { tab.press("p") }
  look(tab)
  tab
}

pub type Device = mouse | finger

// A first visit, in a window of any size.
pub fn visit_by(device: Device, window: (Int, Int)) -> BrowserTab {
  tab = blank_tab()
  if device == :finger { tab.add_touch_screen() }
  tab.resize(window.0, window.1)
  tab.visit("/")
  tab
}

pub fn look(tab: BrowserTab) {
  tab.set_gpu_drawing(true)
  wait(500ms)
  tab.set_gpu_drawing(false)
}

// Where a point of the picture is in the window, before any zooming.
pub fn in_window(point: Vec2) -> (F64, F64) {
  scale = F64(height) / 110.0
  (F64(width) / 2.0 + F64(point.x) * scale, F64(point.y) * scale)
}

// The same for a window of any size, which is resized on the page's next frame.
pub fn pixel_of(point: Vec2, window: (Int, Int)) -> Vec2 {
  var twin = Lookout()
  twin.resize(F32(window.0), F32(window.1))
  (point - twin.camera().top_left) / twin.camera().size * shading.vec2(F32(window.0), F32(window.1))
}

pub fn color_in_picture(tab: BrowserTab, point: Vec2) -> TestColor {
  (x, y) = in_window(point)
  tab.color_at(css("canvas"), x, y)
}

pub fn color_on_ground(tab: BrowserTab, ground: Vec2) -> TestColor {
  color_in_picture(tab, perspective.to_picture(ground))
}

pub fn is_green(color: TestColor) -> Bool { color.g > color.r + 8 and color.g > color.b + 30 }

pub fn is_gray(color: TestColor) -> Bool {
  (color.r - color.g).abs() < 22 and (color.g - color.b).abs() < 22 and 90 < color.g < 205
}

pub fn is_turquoise(color: TestColor) -> Bool { min(color.g, color.b) > color.r + 50 }

// Whether any pixel is of this kind, within `paces` to each side of a point and twice that above
// it.
pub fn shows_above(
  tab: BrowserTab,
  ground: Vec2,
  paces: F32,
  is_wanted: fn(TestColor) -> Bool,
) -> Bool {
  (foot, pace) = (perspective.to_picture(ground), perspective.pace_at(ground.y))
  for k in 0..81 {
    offset = shading.vec2(F32(k % 9 - 4), F32(-(k / 9))) * (paces * pace / 4)
    if is_wanted(color_in_picture(tab, foot + offset)) { return true }
  }

  false
}

// The colors of the three herds' blankets.
pub table is_yarn(herd: HerdId, color: TestColor) -> Bool {
  0 | _ => color.r > 200 and color.g < 110 and color.b > color.g
  1 | _ => color.r > 230 and 160 < color.g < 210 and color.b < 90
  _ | _ => color.b > 190 and color.r < 110 and color.g < 160
}

pub fn point_at_ground(tab: BrowserTab, ground: Vec2) {
  (x, y) = in_window(perspective.to_picture(ground))
  tab.point_at(css("canvas"), x, y)
}

pub fn tap_ground(tab: BrowserTab, ground: Vec2) {
  point_at_ground(tab, ground)
  tab.pointer_down()
  tab.pointer_up()
}

pub fn middle_of(box: BoundingBox) -> Vec2 {
  shading.vec2(F32(box.x + box.width / 2.0), F32(box.y + box.height / 2.0))
}

// Presses whatever is at this pixel of the window.
pub fn tap_pixel(tab: BrowserTab, device: Device, pixel: Vec2) {
  layers = [css("dialog.confirm"), css("dialog"), css("html")]
  top = layers.first_where(layer => tab.count(layer) > 0) else panic("there's a page")
  box = tab.bounding_box(top)
  (x, y) = (F64(pixel.x) - box.x, F64(pixel.y) - box.y)
  if device == :finger {
    tab.finger_down(top, x, y)
    tab.finger_up()
  } else {
    tab.point_at(top, x, y)
    tab.pointer_down()
    tab.pointer_up()
  }
}

// A finger doesn't land on quite the same pixel twice.
pub fn double_tap_pixel(tab: BrowserTab, device: Device, pixel: Vec2) {
  tap_pixel(tab, device, pixel)
  wait(150ms)
  tap_pixel(tab, device, pixel + (if device == :finger { shading.vec2(4, 3) } else { Vec2.zero() }))
}

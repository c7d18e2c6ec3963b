// Helpers for the tests that open the page, look at it and tap it. They work in any window.
import shading { Camera2d, Vec2, vec2 }
import test_tabs { BoundingBox, BrowserTab, TestColor, css, open_blank_tab, wait }
import ./life/llama { Llama }
import ./lookout { Lookout }
import ./picture/perspective
import ./rules/piles { HerdId }

// ## Opening the page

pub type Device = mouse | finger

// Its width and height, in pixels.
pub type WindowSize = (Int, Int)

pub const usual_window: WindowSize = (800, 500)

// Drawing in software is slow, so the tab only draws when it's asked to `look`.
pub fn blank_tab(browser: Str = "tab") -> BrowserTab {
  tab = open_blank_tab(browser: browser)
  tab.add_gpu()
  tab.resize(usual_window.0, usual_window.1)
  tab.set_frame_rate(4)
  tab.set_gpu_drawing(false)
  tab
}

// Loads the page in a new tab, and lets no time pass.
pub fn visit(
  device: Device = :mouse,
  window: WindowSize = usual_window,
  browser: Str = "tab",
) -> BrowserTab {
  tab = blank_tab(browser: browser)
  if device == :finger { tab.add_touch_screen() }
  tab.resize(window.0, window.1)
  tab.visit("/")
  tab
}

// A visit, and a first look.
pub fn open_valley(is_paused: Bool = false) -> BrowserTab {
  tab = visit()
  if is_paused { tab.press("p") }
  look(tab)
  tab
}

// ## Where things are

fn window_of(tab: BrowserTab) -> WindowSize {
  canvas = tab.bounding_box(css("canvas"))
  (
    canvas.width.to_int() else panic("it has a width"),
    canvas.height.to_int() else panic("and a height"),
  )
}

// Where a point of the picture is, before any zooming. The page only notices a new size of window
// on its next frame.
pub fn pixel_of(point: Vec2, window: WindowSize) -> Vec2 {
  var twin = Lookout()
  twin.resize(F32(window.0), F32(window.1))
  Camera2d { top_left, size } = twin.camera()
  vec2(
    pixel_along(point.x, top_left.x, size.x, window.0),
    pixel_along(point.y, top_left.y, size.y, window.1),
  )
}

// This only rounds once. A tap that's off in its last digit sends a long game on another course.
fn pixel_along(at: F32, start: F32, length: F32, pixels: Int) -> F32 {
  F32((F64(at) - F64(start)) / F64(length) * F64(pixels))
}

pub fn pixel_of_ground(ground: Vec2, window: WindowSize) -> Vec2 {
  pixel_of(perspective.to_picture(ground), window)
}

// A llama's body is 1.5 paces above its feet. The ground is drawn flattened, so the body hides what
// lies 2.75 paces farther up the valley, and that's where to aim.
pub fn ground_behind(animal: Llama) -> Vec2 { animal.at - vec2(0, 2.75) }

pub fn middle_of(box: BoundingBox) -> Vec2 {
  vec2(F32(box.x + box.width / 2.0), F32(box.y + box.height / 2.0))
}

// ## Looking

pub fn look(tab: BrowserTab) {
  tab.set_gpu_drawing(true)
  wait(500ms)
  tab.set_gpu_drawing(false)
}

pub fn color_at_pixel(tab: BrowserTab, pixel: Vec2) -> TestColor {
  tab.color_at(css("canvas"), F64(pixel.x), F64(pixel.y))
}

pub fn color_in_picture(tab: BrowserTab, point: Vec2) -> TestColor {
  color_at_pixel(tab, pixel_of(point, window_of(tab)))
}

pub fn color_on_ground(tab: BrowserTab, ground: Vec2) -> TestColor {
  color_in_picture(tab, perspective.to_picture(ground))
}

// Whether any pixel is of this kind, within `paces` to each side of a point and twice that above
// it.
pub fn shows_above(
  tab: BrowserTab,
  ground: Vec2,
  paces: F32,
  is_wanted: fn(TestColor) -> Bool,
) -> Bool {
  (foot, pace) = (perspective.to_picture(ground), perspective.pace_at(ground.y))
  window = window_of(tab)
  for k in 0..81 {
    offset = vec2(F32(k % 9 - 4), F32(-(k / 9))) * (paces * pace / 4)
    if is_wanted(color_at_pixel(tab, pixel_of(foot + offset, window))) { return true }
  }

  false
}

// The colors at 120 places in the lower half of the usual window, with the mouse out of the way.
pub fn picture(tab: BrowserTab) -> List<TestColor> {
  tab.point_at(css("canvas"), 700.0, 100.0)
  look(tab)
  List.filled_by(
    120,
    k => tab.color_at(css("canvas"), 200.0 + F64(k % 12) * 35.0, 230.0 + F64(k / 12) * 22.0),
  )
}

pub fn is_green(color: TestColor) -> Bool { color.g > color.r + 8 and color.g > color.b + 30 }

pub fn is_gray(color: TestColor) -> Bool {
  (color.r - color.g).abs() < 22 and (color.g - color.b).abs() < 22 and 90 < color.g < 205
}

pub fn is_turquoise(color: TestColor) -> Bool { min(color.g, color.b) > color.r + 50 }

// The colors of the three herds' blankets.
pub table is_yarn(herd: HerdId, color: TestColor) -> Bool {
  0 | _ => color.r > 200 and color.g < 110 and color.b > color.g
  1 | _ => color.r > 230 and 160 < color.g < 210 and color.b < 90
  _ | _ => color.b > 190 and color.r < 110 and color.g < 160
}

pub fn cheers(tab: BrowserTab) -> Int {
  tab.texts(css(".toast")).count(toast => toast.contains("The gardens have reached the ice!"))
}

// ## Pointing and tapping

pub fn point_at_ground(tab: BrowserTab, ground: Vec2) {
  pixel = pixel_of_ground(ground, window_of(tab))
  tab.point_at(css("canvas"), F64(pixel.x), F64(pixel.y))
}

// Presses whatever is at this pixel of the window.
pub fn tap_pixel(tab: BrowserTab, device: Device, pixel: Vec2) {
  layers = [css("dialog.confirm"), css("dialog"), css("html")]
  top = layers.first_where(layer => tab.count(layer) > 0) else panic("there's a page")
  box = tab.bounding_box(top)
  (x, y) = (F64(pixel.x) - box.x, F64(pixel.y) - box.y)
  if device == :finger {
    tab.finger_down(top, x, y)
    tab.finger_up()
  } else {
    tab.point_at(top, x, y)
    tab.pointer_down()
    tab.pointer_up()
  }
}

// A finger doesn't land on quite the same pixel twice.
pub fn double_tap_pixel(tab: BrowserTab, device: Device, pixel: Vec2) {
  tap_pixel(tab, device, pixel)
  wait(150ms)
  tap_pixel(tab, device, pixel + (if device == :finger { vec2(4, 3) } else { Vec2.zero() }))
}

pub fn tap_ground(tab: BrowserTab, ground: Vec2, device: Device = :mouse) {
  tap_pixel(tab, device, pixel_of_ground(ground, window_of(tab)))
}

pub fn tap_llama(tab: BrowserTab, animal: Llama, device: Device = :mouse) {
  tap_ground(tab, ground_behind(animal), device: device)
}

pub fn tap_button(tab: BrowserTab, device: Device, label: Str) {
  if device == :finger { tab.tap(label) } else { tab.click(label) }
}

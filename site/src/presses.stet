// A press can take a panel away or bring one up. The rest of its double click then lands on
// something that it wasn't aimed at, and so does the click that follows a finger's lift. This keeps
// all of a press to the valley or to the panels, whichever it began on.
import browser
import shading { Vec2, vec2 }

// A press is the rest of a double click if it comes this soon after the first, and this many pixels
// from it.
const double_click_ms = 500.0
const mouse_slack: F32 = 10
const finger_slack: F32 = 24

type Layer = valley | panels

// `lifted_ms` is none while it's held down.
data Press { layer: Layer, at: Vec2, lifted_ms: F64? = none }

// The last press that landed where it was aimed.
var aimed: Press? = none

// Returns false for the rest of a double click that began on the other layer.
fn admit(press: Press, is_mouse: Bool, pressed_ms: F64) -> Bool {
  if @aimed is some(first) and first.layer != press.layer and first.lifted_ms is some(lifted_ms) {
    is_near = (first.at - press.at).length() <= (if is_mouse { mouse_slack } else { finger_slack })
    if is_near and pressed_ms - lifted_ms <= double_click_ms { return false }
  }

  @aimed = press
  true
}

// Beginning a valley keeps the page busy, so this goes by when the press was made, and not by when
// it's heard.
pub fn admit_to_valley(event: PointerEvent) -> Bool {
  press = Press { layer: :valley, at: vec2(F32(event.client_x), F32(event.client_y)) }
  admit(press, not (event.touch or event.pen), event.time_stamp)
}

fn is_on_panel(event: browser.PointerEvent) -> Bool {
  event.target?.as<HTMLCanvasElement>() is none
}

fn hear_press(event: browser.PointerEvent) {
  if not is_on_panel(event) { return }
  press = Press { layer: :panels, at: vec2(F32(event.client_x), F32(event.client_y)) }
  _ = admit(press, event.pointer_type == "mouse", window.performance.now())
}

fn hear_lift() {
  if edit @aimed is some(held) and held.lifted_ms is none {
    held.lifted_ms = window.performance.now()
  }
}

// A click that's made with a key has a `detail` of 0, and belongs to no press.
fn stop_stray(click: browser.PointerEvent) {
  if click.detail > 0 and is_on_panel(click) and @aimed?.layer == :valley {
    click.stop_propagation()
  }
}

// Some buttons belong to Stet's widgets, so this listens at the window, ahead of them all.
pub fn watch_panels() {
  window.on_pointerdown(event => hear_press(event), capture: true)
  window.on_pointerup(_ => hear_lift(), capture: true)
  window.on_click(event => stop_stray(event), capture: true)
}

import test_tabs { BrowserTab, css, role, wait }
import ./keeping { choose, kept_at, open_with, put_on_shelf, stored_text, within }
import ./life/samples { run }
import ./life/valley { Valley }
import ./looking {
  Device, double_tap_pixel, middle_of, tap_button, tap_ground, tap_llama, tap_pixel, visit,
}
import ./snapshot { Snapshot }

with test_tabs

// No dialog has to be scrolled in this.
const tall_window = (800, 1000)

fn licks_at(tab: BrowserTab, place: Int) -> List<Vec2> {
  kept_at(tab, place).valley.licks.all.map(lick => lick.at)
}

test "a double click that opens, begins or goes back to a valley changes no lick" {
  set_time_limit(10m)
  var salted = Valley.opening(7)
  for x in [30, 50, 70] { salted.toggle_lick(vec2(F32(x), 30)) }
  four = salted.licks.all.map(lick => lick.at)
  tab = open_with([
    Snapshot.begin(92),
    Snapshot { ..Snapshot.begin(7), is_paused: true, valley: salted },
  ])
  tab.press("v")
  tab.double_click(css(within(1, "button"), text: "Open"))
  expect four.size == 4 and licks_at(tab, 1) == four and tab.count(role(:dialog)) == 0

  for key in ["v", "?"] {
    wait(1s)
    tab.press(key)
    tab.double_click("Back to the valley")
    expect licks_at(tab, 1) == four and tab.count(role(:dialog)) == 0
  }

  _ = visit()
  wait(1s)
  tab.double_click("Play here")
  expect licks_at(tab, 1) == four and tab.count(css(".elsewhere")) == 0

  wait(1s)
  tab.press("v")
  tab.type(css(within(2, "form input")), "7")
  tab.double_click(css(within(2, "button"), text: "Begin a valley"))
  expect licks_at(tab, 2) == [vec2(44, 74)]
}

test "quick taps that are aimed at the valley all count" {
  set_time_limit(10m)
  device = each(Device.all)
  tab = visit(device: device)
  tab.press("p")
  wait(500ms)
  (pennant, left, right) = (vec2(30, 60), vec2(25, 45), vec2(45, 45))
  tap_button(tab, device, "Lead the red herd")
  for ground in [pennant, left, right] { tap_ground(tab, ground, device: device) }
  expect (kept_at(tab, 0).valley.herds[0].site - pennant).length() < 0.5
  expect licks_at(tab, 0).size == 3

  // The second of these puts back what the first picks up.
  for count in [2, 3] {
    tap_ground(tab, right, device: device)
    expect licks_at(tab, 0).size == count
  }
}

test "a tap counts if it's beside a button that has just gone, or comes over half a second later" {
  set_time_limit(10m)
  (device, slack) = each((Device.mouse, F32(10)), (Device.finger, F32(24)))
  tab = visit(device: device, window: tall_window)
  tab.press("p")
  for (aside, delay, is_counted) in [
    (slack - 2, 450ms, false),
    (slack + 2, 0ms, true),
    (F32(0), 550ms, true),
  ] {
    wait(1s)
    before = licks_at(tab, 0)
    tab.press("v")
    button = middle_of(tab.bounding_box("Back to the valley"))
    tap_pixel(tab, device, button)
    wait(delay)
    tap_pixel(tab, device, button + vec2(aside, 0))
    expect tab.count(role(:dialog)) == 0 and (licks_at(tab, 0) != before) == is_counted
  }

  // A key can press a button at any time.
  tab.press_in("Pause", "enter")
  expect not kept_at(tab, 0).is_paused
}

// Each thing that the page draws over the valley, with the buttons that it has.
table Overlay | buttons: Str {
  toolbar     | ".toolbar button"
  card        | ".portrait button"
  toast       | ".toast button"
  elsewhere   | ".elsewhere button"
  help        | ".help button"
  shelf       | ".shelf button"
  question    | "dialog.confirm button"
}

// The valley is paused, and a second from its first birth.
fn bring_up(tab: BrowserTab, overlay: Overlay, start: Snapshot) {
  put_on_shelf(tab, [start, start])
  tab.store(:local, "valley/2", none)
  tab.reload()
  wait(250ms)
  match overlay {
    :toolbar => {}
    :card => tap_llama(tab, start.valley.llamas[2])
    :toast => {
      tab.press("p")
      wait(1500ms)
      tab.press("p")
    }
    :elsewhere => {
      taken = stored_text(tab, 0)?.replace(`"opening":"`, `"opening":"another `)
      tab.store(:local, "valley/0", taken)
    }
    :help => tab.press("?")
    :shelf => tab.press("v")
    :question => {
      tab.store(:local, "valley/0", none)
      tab.press("v")
      choose(tab, 1, "Open")
    }
  }

  wait(1s)
}

test "a double click or tap on any button, or outside a dialog, never taps the valley" {
  set_time_limit(20m)
  (device, overlay) = (each(Device.all), each(Overlay.all))
  var start = Snapshot { ..Snapshot.begin(92), is_paused: true }
  run(edit start.valley, 9)
  tab = visit(device: device, window: tall_window)
  bring_up(tab, overlay, start)
  var pixels = tab.bounding_boxes(css(overlay.buttons)).map(middle_of)
  if overlay is :help | :shelf { pixels.push(vec2(30, 500)) }
  for k, pixel in pixels {
    if k > 0 { bring_up(tab, overlay, start) }
    double_tap_pixel(tab, device, pixel)
    expect tab.texts(css(".salt small")) == ["1 of 4 out"]
    expect not tab.has_text(css(".toolbar"), "on its way") and tab.count(css(".portrait")) == 0
  }
}

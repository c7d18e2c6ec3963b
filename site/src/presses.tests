import shading { Vec2, vec2 }
import test_tabs { BrowserTab, css, role, wait }
import ./keeping { kept_at, open_with, within }
import ./life/valley { Valley }
import ./looking { Device, blank_tab, pixel_of, tap_pixel, visit_by }
import ./picture/perspective
import ./snapshot { Snapshot }

with test_tabs

fn licks_at(tab: BrowserTab, place: Int) -> List<Vec2> {
  kept_at(tab, place).valley.licks.all.map(lick => lick.at)
}

test "a double click that opens, begins or goes back to a valley changes no lick" {
  set_time_limit(10m)
  var salted = Valley.opening(7)
  for x in [30, 50, 70] { salted.toggle_lick(vec2(F32(x), 30)) }
  four = salted.licks.all.map(lick => lick.at)
  tab = open_with([
    Snapshot.begin(92),
    Snapshot { ..Snapshot.begin(7), is_paused: true, valley: salted },
  ])
  tab.press("v")
  tab.double_click(css(within(1, "button"), text: "Open"))
  expect four.size == 4 and licks_at(tab, 1) == four and tab.count(role(:dialog)) == 0

  for key in ["v", "?"] {
    wait(1s)
    tab.press(key)
    tab.double_click("Back to the valley")
    expect licks_at(tab, 1) == four and tab.count(role(:dialog)) == 0
  }

  blank_tab().visit("/")
  wait(1s)
  tab.double_click("Play here")
  expect licks_at(tab, 1) == four and tab.count(css(".elsewhere")) == 0

  wait(1s)
  tab.press("v")
  tab.type(css(within(2, "form input")), "7")
  tab.double_click(css(within(2, "button"), text: "Begin a valley"))
  expect licks_at(tab, 2) == [vec2(44, 74)]
}

test "quick taps that are aimed at the valley all count" {
  set_time_limit(10m)
  device = each(Device.all)
  window = (800, 500)
  tab = visit_by(device, window)
  tab.press("p")
  wait(500ms)
  [pennant, left, right] = [vec2(30, 60), vec2(25, 45), vec2(45, 45)].map(
    ground => pixel_of(perspective.to_picture(ground), window)
  ) else panic("there are three")
  if device == :finger { tab.tap("Lead the red herd") } else { tab.click("Lead the red herd") }
  for pixel in [pennant, left, right] { tap_pixel(tab, device, pixel) }
  expect (kept_at(tab, 0).valley.herds[0].site - vec2(30, 60)).length() < 0.5
  expect licks_at(tab, 0).size == 3

  // The second of these puts back what the first picks up.
  for count in [2, 3] {
    tap_pixel(tab, device, right)
    expect licks_at(tab, 0).size == count
  }
}

import shading { Vec2, vec2 }
import test_tabs { BrowserTab, css, wait }
import ./life/valley { Valley }
import ./looking { ground_behind, is_yarn, look, open_valley, shows_above, visit }
import ./picture/perspective

with test_tabs

test "a lick can be put down with the keyboard" {
  set_time_limit(10m)
  tab = open_valley(is_paused: true)
  tab.press("tab")
  expect tab.is_focused(css("canvas"))
  tab.press("enter")
  expect tab.texts(css(".salt")) == ["Salt lick 2 of 4 out"]
}

test "a right click puts down no lick, and an Enter that's held down puts down just one" {
  set_time_limit(10m)
  tab = visit()
  tab.press("p")
  wait(500ms)
  if each(true, false) {
    tab.right_click(css("canvas"))
    expect tab.texts(css(".salt small")) == ["1 of 4 out"]
  } else {
    tab.press("tab")
    tab.key_down("enter")
    for _ in 0..3 {
      tab.key_repeat("enter")
      expect tab.texts(css(".salt small")) == ["2 of 4 out"]
    }
  }
}

// Presses arrows until the aim is as near to this ground as steps of 2 can bring it.
fn aim_at(tab: BrowserTab, edit aim: Vec2, ground: Vec2) {
  wanted = perspective.to_picture(ground)
  for (key, step) in [
    ("left", vec2(-2, 0)),
    ("right", vec2(2, 0)),
    ("up", vec2(0, -2)),
    ("down", vec2(0, 2)),
  ] {
    while (aim + step - wanted).length() < (aim - wanted).length() {
      tab.press(key)
      aim += step
    }
  }
}

// The camera follows the aim from side to side, so it shows where this ground did at the opening.
fn in_view(aim: Vec2) -> Vec2 { perspective.to_ground(vec2(0, aim.y)) }

test "all that a tap does can be done with the keyboard alone" {
  set_time_limit(10m)
  tab = open_valley(is_paused: true)
  tab.press("tab")

  // The aim starts in the middle of the picture, and a ring shows where it is.
  var aim = vec2(0, 55)
  aim_at(tab, edit aim, vec2(40, 50))
  look(tab)
  ring = in_view(aim) + vec2(2.2, 0.5)
  expect shows_above(tab, ring, 0.3, color => color.r > color.g + 25)
  for count in [2, 1] {
    tab.press("enter")
    expect tab.texts(css(".salt")) == ["Salt lick {count} of 4 out"]
  }

  animal = Valley.opening(92).llamas.min_by(other => other.at.y) else panic("no llamas")
  aim_at(tab, edit aim, ground_behind(animal))
  tab.press("enter")
  expect tab.texts(css(".portrait h2")) == [animal.name()]

  // That took its herd in hand, and a herd's key lets go of one that's in hand already.
  tab.press("s")
  tab.press("3")
  aim_at(tab, edit aim, vec2(30, 62))
  tab.press("enter")
  look(tab)
  expect tab.has_text(css(".tool.blue"), "on its way")
  pennant = in_view(aim) - vec2(-0.6, 6)
  expect shows_above(tab, pennant, 0.6, color => is_yarn(2, color))
}

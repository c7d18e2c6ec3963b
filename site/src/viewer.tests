import shading { vec2 }
import test_tabs { css, wait }
import ./keeping { begin_valley }
import ./looking { tap_ground, visit }

with test_tabs

test "the speed, the smell map and having put down salt all outlast a change of valley" {
  set_time_limit(10m)
  tab = visit()
  wait(500ms)
  tap_ground(tab, vec2(36, 60))
  for key in ["f", "m", "v"] { tab.press(key) }
  begin_valley(tab, 1, "92")
  expect ["Fast forward", "Show the smell"].all(
    label => tab.attribute(label, "aria-pressed") == "true"
  )
  tab.press("m")
  expect tab.has_text(css(".hint"), "Tap a lick to pick it up.")
}

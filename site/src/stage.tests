import test_tabs { css }
import ./looking { open_valley }

with test_tabs

test "a lick can be put down with the keyboard" {
  set_time_limit(10m)
  tab = open_valley(is_paused: true)
  tab.press("tab")
  expect tab.is_focused(css("canvas"))
  tab.press("enter")
  expect tab.texts(css(".salt")) == ["Salt lick 2 of 4 out"]
}

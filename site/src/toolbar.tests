import math
import shading { Vec2, direction, vec2 }
import test_tabs { BrowserTab, TestColor, becomes_true, css, role, wait }
import ./keeping { kept_at, play_until }
import ./life/samples { pennant_plot }
import ./life/valley { Valley }
import ./looking {
  color_on_ground, is_gray, is_yarn, look, open_valley, point_at_ground, shows_above, tap_ground,
  tap_llama, visit,
}

with test_tabs

fn is_salt(color: TestColor) -> Bool { color.r > 235 and color.r > color.g + 15 and color.b > 150 }

test "a tap puts down a lick, a herd comes to it, and another tap picks it up" {
  set_time_limit(10m)
  tab = open_valley()
  (place, elsewhere) = (vec2(36, 58), vec2(70, 40))
  expect tab.has_text(role(:status), "Tap the gravel to put down a salt lick")
  tap_ground(tab, place)
  point_at_ground(tab, elsewhere)
  look(tab)
  expect tab.texts(css(".salt")) == ["Salt lick 2 of 4 out"]
  expect shows_above(tab, place, 0.7, is_salt)

  expect becomes_true(60s, () => tab.has_text(css(".toolbar"), "drawn to salt"))
  tap_ground(tab, place)
  point_at_ground(tab, elsewhere)
  look(tab)
  expect tab.texts(css(".salt")) == ["Salt lick 1 of 4 out"]
  expect not shows_above(tab, place, 0.7, is_salt)
}

test "a tap on the top of a lick picks it up" {
  set_time_limit(10m)
  tab = open_valley(is_paused: true)
  (place, top) = (vec2(36, 50), vec2(36, 46.7))
  tap_ground(tab, place)
  point_at_ground(tab, vec2(70, 40))
  look(tab)
  expect is_salt(color_on_ground(tab, top))

  tap_ground(tab, top)
  expect tab.texts(css(".salt")) == ["Salt lick 1 of 4 out"]
}

test "a tap on a llama takes its herd in hand, and the next tap leads it to a pennant" {
  set_time_limit(10m)
  tab = open_valley(is_paused: true)
  tap_llama(tab, Valley.opening(92).llamas[2])
  expect tab.attribute("Lead the blue herd", "aria-pressed") == "true"
  expect tab.has_text(role(:status), "lead the blue herd there")

  // The pointer's circle is in the herd's color.
  place = vec2(76, 45)
  point_at_ground(tab, place)
  look(tab)
  expect shows_above(tab, place + vec2(2.2, 0.5), 0.3, color => color.b > color.r + 60)

  tap_ground(tab, place)
  look(tab)
  expect tab.texts(css(".tool small")) == ["1 of 4 out", "grazing", "grazing", "on its way"]
  expect shows_above(tab, place - vec2(-0.6, 6), 0.6, color => is_yarn(2, color))

  // Nothing moves during a pause, and the walk takes a fifth as long at fast forward.
  wait(30s)
  expect tab.has_text(css(".blue"), "on its way")
  tab.click("Fast forward")
  wait(4s)
  expect tab.has_text(css(".blue"), "settled")
}

test "the smell map is orange by a fresh pile, yellow at its fringe, and clear beyond" {
  set_time_limit(10m)
  tab = open_valley(is_paused: true)
  pile = Valley.opening(92).chain.path.last() else panic("the valley opens with a chain")
  (near, fringe, far) = (pile.at - vec2(-2, 6), pile.at - vec2(-2, 7.8), pile.at - vec2(-2, 12))
  expect is_gray(color_on_ground(tab, fringe))

  tab.click("Show the smell")
  look(tab)
  (orange, yellow) = (color_on_ground(tab, near), color_on_ground(tab, fringe))
  expect orange.r > orange.g + 45
  expect yellow.g > yellow.b + 20 and yellow.r < yellow.g + 45
  expect is_gray(color_on_ground(tab, far))
  expect tab.has_text(role(:status), "No llama will graze in the orange")
}

test "each herd's button shows how full its own llamas are" {
  set_time_limit(10m)
  tab = open_valley(is_paused: true)
  twin = Valley.opening(92)
  for id, herd in [".red", ".gold", ".blue"] {
    members = twin.llamas.filter(animal => animal.herd == id)
    food = members.sum(animal => twin.pasture.ledger.bellies[animal.id].food)
    (whole, full) = (css("{herd} .belly"), css("{herd} .belly span"))
    shown = tab.bounding_box(full).width / tab.bounding_box(whole).width
    expect shown.is_near(F64(food) / F64(members.size * 1500), 0.02)
  }
}

test "a lick that no herd can notice is pointed out, and the help opens and closes" {
  set_time_limit(10m)
  tab = open_valley(is_paused: true)
  tap_ground(tab, vec2(40, 20))
  expect tab.has_text(role(:status), "A lick is too far from the herds")

  tab.press("?")
  expect tab.has_text(role(:dialog), "A llama walks up to 15 paces")
  expect tab.has_text(role(:dialog), "starts its pile at its pennant. A llama within 8 paces walks")
  expect tab.has_text(role(:dialog), "Soil slowly washes back to the old meadow")
  expect tab.has_text(role(:dialog), "The Valleys button shows a shelf")
  tab.click("Back to the valley")
  expect tab.count(role(:dialog)) == 0
}

fn shown_hint(tab: BrowserTab) -> Text { tab.texts(css(".hint"))[0] }

test "the hint is about a herd in hand, or else the smell map, or else a lick that's too far" {
  set_time_limit(10m)
  tab = visit()
  tab.press("p")
  wait(500ms)
  tap_ground(tab, vec2(36.5, 60.5))
  expect shown_hint(tab) == "A herd comes to salt once it has eaten. Tap a lick to pick it up."
  tap_ground(tab, vec2(40.5, 20.5))
  expect shown_hint(tab).starts_with("A lick is too far from the herds")
  tab.press("m")
  expect shown_hint(tab).starts_with("No llama will graze in the orange")
  tab.press("2")
  expect shown_hint(tab).starts_with("Tap the ground to lead the gold herd there.")
  tab.press("2")
  expect tab.attribute("Salt lick", "aria-pressed") == "true"
  expect shown_hint(tab).starts_with("No llama will graze in the orange")
}

test "the help opens at its beginning, in a window that's too short for all of it" {
  set_time_limit(10m)
  tab = open_valley(is_paused: true)
  tab.resize(844, 390)
  tab.press("?")
  expect tab.bounding_box(css(".help h2")).y > tab.bounding_box(role(:dialog)).y
}

// How light the picture is at 40 places on each of two circles, of 12 and 15 paces.
fn lightness_around(tab: BrowserTab, center: Vec2) -> List<Int> {
  look(tab)
  List.filled_by(80, k => {
    at = center + direction(F32(k) * math.tau / 40) * (if k < 40 { 12 } else { 15 })
    color_on_ground(tab, at).r
  })
}

// The radius of each of those circles that has dashes, which `plain` hadn't.
fn dashed_around(tab: BrowserTab, center: Vec2, plain: [Int]) -> List<Int> {
  now = lightness_around(tab, center)
  is_lighter = List.filled_by(80, k => now[k] > plain[k] + 20)
  [(12, 0), (15, 40)]
    .filter(((_, first)) => is_lighter[first..first + 40].count(is_so => is_so) >= 10)
    .map(((paces, _)) => paces)
}

test "with a herd in hand and no finger down, a pile's circle shows that herd's reach" {
  set_time_limit(10m)
  tab = visit(device: :finger, window: (390, 800))
  tab.press("p")
  wait(500ms)
  center = vec2(36.5, 45.5)
  tab.tap("Lead the blue herd")
  tap_ground(tab, center, device: :finger)
  play_until(tab, 0, 60)
  pile = kept_at(tab, 0).valley.pasture.piles.all.first_where(found => found.spot == pennant_plot)
    else panic("the pennant has no pile")
  expect pile.scents.map(scent => scent > 0) == [false, false, true]

  plain = lightness_around(tab, center)
  tab.tap("Lead the red herd")
  expect dashed_around(tab, center, plain) == [12]
  tab.press("3")
  expect dashed_around(tab, center, plain) == [15]
  tab.tap("Salt lick")
  expect lightness_around(tab, center) == plain
}

test "with the salt in hand, a cut-off garden has a hint, and its pile a circle by the mouse" {
  set_time_limit(10m)
  tab = visit()
  tab.press("p")
  wait(500ms)
  center = vec2(36.5, 45.5)
  tab.press("3")
  tap_ground(tab, center)
  play_until(tab, 0, 60)
  expect shown_hint(tab)
    == "A garden circled in purple is cut off. Keep feeding it, or grow another in the gap below it."

  point_at_ground(tab, center - vec2(0, 21))
  plain = lightness_around(tab, center)
  point_at_ground(tab, center - vec2(0, 11))
  expect dashed_around(tab, center, plain) == [15]
}

import shading { vec2 }
import test_tabs { BrowserTab, becomes_true, css, wait }
import ./keeping {
  begin_valley, choose, figures, figures_at_ten_minutes, is_paused, kept_at, lines, offers,
  open_with, play_until, stored_text, unkept,
}
import ./life/samples { about_to_win }
import ./life/valley { Valley, are_alike }
import ./looking { cheers, open_valley, picture, tap_ground, visit }
import ./snapshot { Snapshot, busy_snapshot }

with test_tabs

test "a valley that's paused and reloaded at five minutes has the same figures at ten" {
  set_time_limit(10m)
  tab = open_valley()
  play_until(tab, 0, 300)
  tab.reload()
  wait(20s)
  expect is_paused(tab) and kept_at(tab, 0).valley.age() == 300

  play_until(tab, 0, 600)
  expect figures(tab) == figures_at_ten_minutes
}

test "the valley is kept at once when it's opened, tapped or paused, and else within ten seconds" {
  set_time_limit(10m)
  tab = open_valley()
  expect kept_at(tab, 0).number == 92 and are_alike(kept_at(tab, 0).valley, Valley.opening(92))
  expect stored_text(tab, 1) is none and stored_text(tab, 2) is none

  for count in [2, 1] {
    tap_ground(tab, vec2(36, 50))
    expect kept_at(tab, 0).valley.licks.all.size == count
  }

  tab.press("3")
  tap_ground(tab, vec2(36, 50))
  expect kept_at(tab, 0).valley.herds[2].plan == :led

  for key in ["p", "p", "p", "f"] {
    tab.press(key)
    expect kept_at(tab, 0).is_paused == is_paused(tab)
  }

  tab.press("f")
  for second in 1..=30 {
    wait(1s)
    expect kept_at(tab, 0).valley.age() > second - 10
  }

  // The cria that was born meanwhile isn't announced again.
  tab.reload()
  wait(1s)
  expect kept_at(tab, 0).valley.llamas.size == 22
  expect not is_paused(tab) and tab.count(css(".toast")) == 0
}

test "a day later a paused valley looks the same, and goes on like a twin that was never left" {
  set_time_limit(10m)
  tab = open_with([busy_snapshot()])
  tap_ground(tab, vec2(70, 50))
  tab.press("3")
  tap_ground(tab, vec2(70, 40))
  tab.press("p")
  wait(750ms)
  tab.press("p")
  var twin = kept_at(tab, 0).valley
  before = picture(tab)

  tab.close()
  wait(24h)
  next_day = visit()
  expect picture(next_day) == before
  expect is_paused(next_day) and next_day.has_text(css(".tool.blue"), "on its way")
  expect are_alike(kept_at(next_day, 0).valley, twin)

  play_until(next_day, 0, twin.age() + 600)
  later = kept_at(next_day, 0).valley
  while twin.ticks < later.ticks { twin.tick() }
  expect are_alike(later, twin)
}

test "a tap on the wall puts the pennant and its pile at the wall's foot, and the valley is kept" {
  set_time_limit(10m)
  tab = open_valley(is_paused: true)
  tab.press("3")
  tap_ground(tab, vec2(4.5, 45.5))
  play_until(tab, 0, 60)
  expect kept_at(tab, 0).valley.pasture.piles.all
    .any(pile => (pile.spot.x, pile.spot.y) == (12, 45))
  expect not tab.is_visible(unkept)
}

test "a win is kept at once, and isn't cheered again after a reload" {
  set_time_limit(10m)
  tab = open_with([Snapshot { ..Snapshot.begin(92), valley: about_to_win(92) }])
  expect becomes_true(2s, () => cheers(tab) == 1)
  tab.reload()
  expect tab.has_text(css(".progress"), "The chain has reached the ice.")
  wait(2s)
  expect tab.count(css(".toast")) == 0
}

test "while storage refuses writes the almanac says so, and the last copy stays as it was" {
  set_time_limit(10m)
  tab = open_valley()
  play_until(tab, 0, 300)
  tab.press("p")
  before = stored_text(tab, 0)
  tab.set_storage_full(true)
  expect not tab.is_visible(unkept)
  expect becomes_true(10s, () => tab.is_visible(unkept))
  wait(20s)
  expect tab.is_visible(unkept) and stored_text(tab, 0) == before

  tab.set_storage_full(false)
  expect becomes_true(10s, () => not tab.is_visible(unkept))
  expect kept_at(tab, 0).valley.age() > 320
}

// ## Several tabs

const elsewhere = "This valley is open in another tab."

fn licks_out(tab: BrowserTab) -> Text { tab.texts(css(".salt small"))[0] }

test "a valley plays in the tab that opened it last, and two tabs can play two valleys" {
  set_time_limit(10m)
  a = open_valley()
  b = visit()
  expect a.is_visible(elsewhere) and not b.is_visible(elsewhere) and not a.is_visible(unkept)

  // Neither time nor the viewer changes a valley that has stopped.
  stopped = figures(a)
  tap_ground(a, vec2(70, 70))
  tap_ground(b, vec2(36, 30))
  wait(1m)
  expect figures(a) == stopped and figures(b) != stopped and licks_out(a) == "1 of 4 out"

  last_kept = kept_at(a, 0).valley
  a.click("Play here")
  expect b.is_visible(elsewhere) and not a.is_visible(elsewhere)
  expect are_alike(kept_at(a, 0).valley, last_kept) and last_kept.age() >= 50
  expect licks_out(a) == "{last_kept.licks.all.size} of 4 out"
    and last_kept.licks.all.any(lick => (lick.at - vec2(36, 30)).length() < 1)

  b.press("v")
  expect offers(b, 0) == ["Open", "Save to a file"]
  begin_valley(b, 1, "7")
  wait(20s)
  expect kept_at(a, 0).valley.age() >= last_kept.age() + 10 and kept_at(a, 1).valley.age() >= 10
  for (tab, number) in [(a, 92), (b, 7), (a, 92)] {
    expect not tab.is_visible(elsewhere) and not tab.is_visible(unkept)

    // A reload stays with the tab's own valley.
    tab.reload()
    tab.press("v")
    expect tab.texts(css(".current .line"))[0].starts_with("Valley {number},")
    tab.press("escape")
  }
}

test "a valley that another tab deletes plays on unkept, and isn't written over what comes next" {
  set_time_limit(10m)
  a = open_with([Snapshot.begin(92), Snapshot.begin(7)])
  b = visit()
  b.press("v")
  choose(b, 1, "Open")
  if each(true, false) { a.click("Play here") }

  b.press("v")
  choose(b, 0, "Delete")
  b.click("Delete it")
  expect a.is_visible(unkept) and not a.is_visible(elsewhere)
  before = figures(a)
  wait(11s)
  expect figures(a) != before and stored_text(a, 0) is none

  // Its place goes to a valley with the same number.
  begin_valley(b, 0, "92")
  b.press("p")
  newcomer = stored_text(b, 0)
  tap_ground(a, vec2(36, 30))
  wait(11s)
  expect a.is_visible(unkept) and stored_text(a, 0) == newcomer and not b.is_visible(elsewhere)

  a.press("v")
  a.click(css(".current button", text: "Save to a file"))
  expect Snapshot.read(a.downloads()[0].text())?.valley.age() == 22
}

test "a question that waits while another tab changes the place does the newcomer no harm" {
  set_time_limit(10m)
  a = open_with([Snapshot.begin(92), Snapshot.begin(7), Snapshot.begin(5)])
  (five, seven) = (stored_text(a, 2), stored_text(a, 1))
  a.press("v")
  choose(a, 1, "Delete")
  a.store(:local, "valley/1", five)
  a.click("Delete it")
  expect stored_text(a, 1) == five and a.is_visible("Another tab has just changed this place.")

  a.store(:local, "valley/2", none)
  a.store(:local, "valley/0", none)
  begin_valley(a, 2, "1")
  a.store(:local, "valley/2", seven)
  a.click("Leave it")
  expect stored_text(a, 2) == seven and lines(a)[2].starts_with("Valley 7,")
}

test "a new tab opens the valley that was played last, and not one left in the background" {
  set_time_limit(10m)
  a = open_with([Snapshot.begin(92), Snapshot.begin(7)])
  b = visit()
  b.press("v")
  choose(b, 1, "Open")
  a.click("Play here")
  a.hide()
  wait(12s)
  b.close()
  wait(12s)
  c = visit()
  c.press("v")
  expect c.texts(css(".current .line"))[0].starts_with("Valley 7,")
}

import gzip
import shading { vec2 }
import test_tabs { BrowserTab, becomes_true, css, role, wait }
import ./keeping {
  begin_valley, choose, figures, figures_at_ten_minutes, is_paused, kept_at, lines, offers,
  open_file, open_with, play_until, stored_text, unkept, within,
}
import ./life/samples { about_to_win, run }
import ./life/valley { are_alike }
import ./looking { blank_tab, cheers, open_valley, picture, tap_ground, tap_llama, visit }
import ./snapshot { busy_snapshot, crowded_file, lawless_files }

with test_tabs

const empty = "An empty place"
const fresh_92 = "Valley 92, 0:00:00 old: 2 rings, 21 llamas."

test clock {
  0       => "0:00:00"
  581     => "0:09:41"
  3599    => "0:59:59"
  3600    => "1:00:00"
  360_061 => "100:01:01"
}

test "a line counts one ring as one, and gives the time of a win for good" {
  expect describe(1, Valley.opening(1)) == "Valley 1, 0:00:00 old: 1 ring, 21 llamas."

  var world = about_to_win(92)
  ending = " llamas. Reached the ice at {clock(world.age() + 1)}."
  expect describe(92, world).ends_with(" llamas.")
  run(edit world, 1)
  for _ in 0..1500 {
    expect describe(92, world).ends_with(ending)
    run(edit world, 1)
  }
}

test "a first visit has valley 92, which is the same at ten minutes if it was put away at five" {
  set_time_limit(10m)
  tab = visit()
  tab.click("Valleys")
  expect lines(tab) == [fresh_92, empty, empty]
  expect offers(tab, 1) == ["Begin a valley", "Open a file"]

  // Time stands still while the shelf shows.
  wait(20s)
  expect lines(tab) == [fresh_92, empty, empty]
  tab.click("Back to the valley")

  play_until(tab, 0, 300)
  tab.press("v")
  begin_valley(tab, 1, "7")
  wait(20s)
  tab.press("v")
  choose(tab, 0, "Open")
  expect is_paused(tab) and kept_at(tab, 1).valley.age() >= 19
  play_until(tab, 0, 600)
  expect figures(tab) == figures_at_ten_minutes
  tab.press("v")
  expect lines(tab)[0] == "Valley 92, 0:10:00 old: 3 rings, 22 llamas."
}

test "a valley is only begun with a whole number from 1 to 9999, and one is suggested" {
  set_time_limit(10m)
  tab = open_valley(is_paused: true)
  tab.press("v")
  suggested = [2, 3].map(row => tab.value(css(".shelf li:nth-child({row}) form input")))
  expect suggested.all(number => 1 <= (number.to_int() else 0) <= 9999)
  expect suggested[0] != suggested[1]

  for typed in ["0", "10000", "2.5", "llama", "", "-7", "99999999999999999999"] {
    begin_valley(tab, 1, typed)
    expect tab.texts(role(:alert)) == ["Choose a number from 1 to 9999."]
    expect lines(tab)[1] == empty and stored_text(tab, 1) is none
  }

  for (place, number) in [(1, 1), (2, 9999)] {
    begin_valley(tab, place, "{number}")
    expect tab.count(role(:dialog)) == 0 and kept_at(tab, place).number == number
    tab.press("v")
    expect tab.count(role(:alert)) == 0
  }
}

test "places are independent, a full shelf takes no more, and Delete asks first" {
  set_time_limit(10m)
  tab = open_valley(is_paused: true)
  for place in [1, 2] {
    tab.press("v")
    begin_valley(tab, place, "7")
  }

  start = kept_at(tab, 1).valley
  expect are_alike(start, kept_at(tab, 2).valley) and are_alike(start, Valley.opening(7))
  expect not are_alike(start, kept_at(tab, 0).valley)

  untouched = stored_text(tab, 1)
  tap_ground(tab, vec2(36, 50))
  play_until(tab, 2, 20)
  tab.press("v")
  fresh_7 = "Valley 7, 0:00:00 old: 3 rings, 21 llamas."
  expect lines(tab)[..2] == [fresh_92, fresh_7] and lines(tab)[2].starts_with("Valley 7, 0:00:20")
  expect offers(tab, 0) == ["Open", "Save to a file", "Delete"] and offers(tab, 1) == offers(tab, 0)
  expect offers(tab, 2) == ["Open", "Save to a file"]

  choose(tab, 1, "Delete")
  expect tab.has_text(css("dialog.confirm"), fresh_7)
  tab.click("Cancel")
  expect stored_text(tab, 1) == untouched and lines(tab)[1] == fresh_7

  choose(tab, 1, "Delete")
  tab.click("Delete it")
  expect lines(tab)[..2] == [fresh_92, empty]
  tab.reload()
  tab.press("v")
  expect lines(tab)[..2] == [fresh_92, empty] and lines(tab)[2].starts_with("Valley 7, 0:00:20")
}

test "changing valleys brings up no old news, and each valley's own win is cheered once" {
  set_time_limit(10m)
  tab = open_with([92, 7].map(n => Snapshot {
    ..Snapshot.begin(Number(n)),
    valley: about_to_win(Number(n)),
  }))

  expect becomes_true(2s, () => cheers(tab) == 1)
  won_at = kept_at(tab, 0).valley.age()
  tab.reload()

  tab.press("v")
  begin_valley(tab, 2, "7")
  wait(1s)
  tab.press("v")
  choose(tab, 0, "Open")
  wait(1s)
  expect kept_at(tab, 0).valley.llamas.size > 21 and tab.count(css(".toast")) == 0

  tab.press("v")
  expect lines(tab)[0].ends_with("llamas. Reached the ice at {clock(won_at)}.")
  choose(tab, 1, "Open")
  expect cheers(tab) == 0
  expect becomes_true(2s, () => cheers(tab) == 1)
  wait(13s)
  for place in [0, 1] {
    tab.press("v")
    choose(tab, place, "Open")
    wait(1s)
    expect cheers(tab) == 0
  }
}

test "changing valleys lets go of a llama and its herd, and draws the new valley's own ground" {
  set_time_limit(10m)

  // They're at the same tick, so nothing but the change itself says to look at the ground again.
  (first, second) = (
    Snapshot { ..Snapshot.begin(92), is_paused: true },
    Snapshot { ..Snapshot.begin(7), is_paused: true },
  )
  tab = open_with([first, second])
  tap_llama(tab, first.valley.llamas[2])
  expect tab.count(css(".portrait")) == 1
  tab.press("v")
  choose(tab, 1, "Open")
  expect tab.count(css(".portrait")) == 0 and tab.attribute("Salt lick", "aria-pressed") == "true"

  after_change = picture(tab)
  tab.reload()
  expect picture(tab) == after_change
}

test "a damaged valley is listed until it's deleted, over a fresh one that isn't kept" {
  set_time_limit(10m)
  tab = open_with([Snapshot.begin(5), Snapshot.begin(7)])
  whole = stored_text(tab, 0) else panic("it's kept")
  damaged = each(whole[..whole.size / 2], whole.replace(`"salt":`, `"salt":9`))
  expect damaged != whole
  tab.store(:local, "valley/0", damaged)
  expect becomes_true(10s, () => tab.is_visible(unkept))

  tab.reload()
  expect lines(tab) == ["Can't be read", "Valley 7, 0:00:00 old: 3 rings, 21 llamas.", empty]
  expect offers(tab, 0) == ["Delete"] and tab.texts(css(".current .line")) == [fresh_92]
  expect tab.texts(css(".current button")) == ["Save to a file"]
  tab.click("Back to the valley")
  tap_ground(tab, vec2(36, 50))
  wait(11s)
  expect tab.is_visible(unkept) and stored_text(tab, 2) is none

  tab.press("v")
  choose(tab, 1, "Open")
  tab.click("Leave it")
  play_until(tab, 1, 15)
  tab.reload()
  expect tab.count(role(:dialog)) == 0 and not tab.is_visible(unkept)
  tab.press("v")
  expect lines(tab)[0] == "Can't be read" and stored_text(tab, 0) == damaged
  expect lines(tab)[1].starts_with("Valley 7, 0:00:15 old")

  choose(tab, 0, "Delete")
  tab.click("Delete it")
  expect lines(tab)[0] == empty
}

test "the shelf says whether the open valley is being kept, and if not, why" {
  set_time_limit(10m)
  tab = visit()
  tab.press("v")
  expect tab.texts(css(".current small")) == ["It's open now."]
  tab.set_storage_full(true)
  wait(6s)
  expect tab.texts(css(".current small")) == ["It's open, but the browser won't keep it."]
  tab.set_storage_full(false)
  tab.store(:local, "valley/0", none)
  expect tab.texts(css(".current small")) == ["It's open, but it isn't on the shelf."]
}

test "leaving a valley that isn't being kept asks first, and a new one is kept once there's room" {
  set_time_limit(10m)
  tab = open_with([Snapshot.begin(92), Snapshot.begin(7)])
  tab.set_storage_full(true)
  wait(2s)
  tab.press("v")
  aged = lines(tab)[0]
  expect aged.starts_with("Valley 92, 0:00:02 old")
  choose(tab, 1, "Open")
  tab.click("Cancel")
  begin_valley(tab, 2, "5")
  tab.click("Cancel")
  open_file(tab, 2, "busy.json", busy_snapshot().text())
  tab.click("Cancel")
  expect tab.texts(css(".current .line")) == [aged] and lines(tab)[2] == empty

  // The file has the valley as it is now, and not as it was last kept.
  choose(tab, 0, "Save to a file")
  expect Snapshot.read(tab.downloads()[0].text())?.valley.age() == 2

  begin_valley(tab, 2, "5")
  tab.click("Leave it")
  expect tab.is_visible(unkept) and stored_text(tab, 2) is none
  tab.set_storage_full(false)
  expect becomes_true(10s, () => not tab.is_visible(unkept))
  tab.press("v")
  expect lines(tab)[0] == fresh_92 and kept_at(tab, 2).number == 5
}

test "a valley that's saved at five minutes, and opened in another browser, is the same at ten" {
  set_time_limit(10m)
  tab = open_valley()
  play_until(tab, 0, 300)
  tab.press("v")
  choose(tab, 0, "Save to a file")

  // Once it's put away, its file is just the same.
  begin_valley(tab, 1, "7")
  tab.press("v")
  choose(tab, 0, "Save to a file")
  [file, from_shelf] = tab.downloads() else panic("two were saved")
  expect file.name == "valley-92.json" and from_shelf == file
  tab.close()

  other = visit(browser: "other")
  other.press("v")
  open_file(other, 2, file.name, file.body)
  expect other.count(role(:dialog)) == 0 and other.count(css(".toast")) == 0
  play_until(other, 2, 600)
  expect figures(other) == figures_at_ten_minutes
  other.press("v")
  expect lines(other) == [fresh_92, empty, "Valley 92, 0:10:00 old: 3 rings, 22 llamas."]
}

test "a file that's damaged or breaks a rule is refused, and nothing changes" {
  set_time_limit(10m)
  tab = open_valley(is_paused: true)
  tab.press("v")
  (stored, shown) = (stored_text(tab, 0), figures(tab))
  good = Snapshot.begin(7).text()
  photograph: List<u8> =
    concat([[0xff, 0xd8, 0xff, 0xe0, 0, 16], "JFIF", List.filled(5000, u8(0xa7))])
  hostile = [
    crowded_file(),
    "[".repeat(1_900_000),
    good.replace(`"bellies":[`, `"bellies":[` + "\{},".repeat(600_000)),
    good.replace(`"between_ticks":0`, `"between_ticks":1e300`),
    good + " ".repeat(2_000_000),
  ]

  texts = ["", "{good[..good.size / 2]}"] + lawless_files() + hostile
  for k, contents in [photograph] + texts.map(text => text.into_bytes()) {
    // The places take turns, so that each refusal shows afresh.
    place = 1 + k % 2
    open_file(tab, place, "bad-{k}.json", contents)
    expect tab.texts(css(within(place, "[role=alert]"))) == ["That file isn't a valley."]
    expect lines(tab) == [fresh_92, empty, empty] and figures(tab) == shown
  }

  expect stored_text(tab, 0) == stored and tab.stored_keys(:local) == ["last-open", "valley/0"]
  open_file(tab, 1, "good.json", good)
  expect kept_at(tab, 1).number == 7
}

// The page wrote these before a pennant said where a pile goes, so they can't be made again.
const old_led_file: [u8] = embed "golden/led-file.json.gz"
const old_won_place: [u8] = embed "golden/won-place.json.gz"

test "a won valley on the shelf and a file with a herd on its way, from an earlier page, open" {
  set_time_limit(10m)
  tab = blank_tab()
  tab.store(:local, "valley/0", gzip.decompress(old_won_place).utf8_lossy())
  tab.visit("/")
  expect figures(tab) == ["Soil 413,319", "Plants 164,243", "Llamas 20,135", "Dung 2,303"]
  expect tab.has_text(css(".progress"), "The chain has reached the ice.")

  tab.press("v")
  open_file(tab, 1, "valley-92.json", gzip.decompress(old_led_file))
  expect figures(tab) == ["Soil 445,002", "Plants 128,206", "Llamas 23,756", "Dung 3,036"]
  expect tab.has_text(css(".tool.blue"), "on its way") and not tab.is_visible(unkept)
  tab.press("v")
  expect lines(tab) == [
    "Valley 92, 0:05:20 old: 5 rings, 23 llamas. Reached the ice at 0:04:54.",
    "Valley 92, 0:00:08 old: 2 rings, 21 llamas.",
    empty,
  ]
}

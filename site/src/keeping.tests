// Helpers for the tests of what the page keeps.
import json
import test_tabs { BrowserTab, css, wait }
import ./life/valley_92 { alone_for_ten_minutes }
import ./looking { blank_tab, look }
import ./shelf { Kept }
import ./snapshot { Snapshot }

pub const unkept = "This valley isn't being kept."

pub fn stored_text(tab: BrowserTab, place: Int) -> Text? { tab.stored(:local, "valley/{place}") }

pub fn kept_at(tab: BrowserTab, place: Int) -> Snapshot {
  json.decode<Kept>(stored_text(tab, place) else panic("place {place} is empty")).snapshot
}

// The first is the last one that was open.
pub fn put_on_shelf(tab: BrowserTab, snapshots: [Snapshot]) {
  for place, snapshot in snapshots {
    kept = Kept { id: "valley {place}", opening: "yesterday", snapshot }
    tab.store(:local, "valley/{place}", json.encode(kept))
  }

  tab.store(:local, "last-open", "0")
}

// Opens the page in a browser that has these on its shelf.
pub fn open_with(snapshots: [Snapshot]) -> BrowserTab {
  tab = blank_tab()
  put_on_shelf(tab, snapshots)
  tab.visit("/")
  look(tab)
  tab
}

pub fn is_paused(tab: BrowserTab) -> Bool { tab.attribute("Pause", "aria-pressed") == "true" }

pub fn figures(tab: BrowserTab) -> List<Text> { tab.texts(css(".stores div")) }

// What those are for valley 92, when it has been left alone for ten minutes.
pub const figures_at_ten_minutes: List<Text> = [
  "Soil {alone_for_ten_minutes.soil.with_commas()}",
  "Plants {alone_for_ten_minutes.plants.with_commas()}",
  "Llamas {alone_for_ten_minutes.animals.with_commas()}",
  "Dung {alone_for_ten_minutes.dung.with_commas()}",
]

// Plays the valley that's open in this place until it's exactly this many seconds old, and leaves
// it paused. A frame is 2.5 ticks, or 12.5 at fast forward.
pub fn play_until(tab: BrowserTab, place: Int, age: Int) {
  if not is_paused(tab) { tab.press("p") }
  loop {
    ticks_left = 1700 + age * 10 - kept_at(tab, place).valley.ticks
    expect ticks_left >= 0
    if ticks_left == 0 { return }
    if ticks_left >= 25 {
      tab.press("f")
      wait(500ms * (ticks_left / 25))
      tab.press("f")
    } else {
      tab.press("p")
      wait(250ms)
    }

    tab.press("p")
  }
}

// ## The shelf, which has to be showing

pub fn lines(tab: BrowserTab) -> List<Text> { tab.texts(css(".shelf li .line")) }

pub fn within(place: Int, selector: Str) -> Text { ".shelf li:nth-child({place + 1}) {selector}" }

pub fn offers(tab: BrowserTab, place: Int) -> List<Text> { tab.texts(css(within(place, "button"))) }

pub fn choose(tab: BrowserTab, place: Int, offer: Str) {
  tab.click(css(within(place, "button"), text: offer))
}

pub fn begin_valley(tab: BrowserTab, place: Int, typed: Str) {
  tab.type(css(within(place, "form input")), typed)
  choose(tab, place, "Begin a valley")
}

pub fn open_file(tab: BrowserTab, place: Int, name: Str, contents: [u8]) {
  tab.add_file(name, "application/json", contents)
  tab.type(css(within(place, "input[type=file]")), name)
}

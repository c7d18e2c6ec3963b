// The three places in the browser's storage where valleys are kept. Every tab shares them.
import json { Json }
import page { StorageArea }
import ./life/valley { Number }
import ./snapshot { Snapshot }

pub const place_count = 3
pub type Place = Int where 0 <= it < place_count

pub const key_prefix = "valley/"
const last_open_key = "last-open"

const first_number: Number = 92

fn key_of(place: Place) -> Text { "{key_prefix}{place}" }

// `id` stays with a valley for as long as it's on the shelf. `opening` is new each time that it's
// opened, so a tab that had it can tell that it has been taken.
pub data Kept { id: Text, opening: Text, snapshot: Snapshot }
pub Kept is Json { is_saved = true }

// What was in a place when it was read. It's empty if it has no `text`, and can't be read if it has
// that and no `kept`.
pub type Contents { pub readonly place: Place, text: Text?, pub readonly kept: Kept? }
  claim if @kept is some(found) { found.snapshot.is_sound() }

pub fn Contents.of(place: Place) -> Contents {
  text = Storage.get(:local, key_of(place))
  kept = if text is some(found) { decode(found) } else { none }
  Contents { place, text, kept }
}

fn decode(text: Str) -> Kept? {
  kept = json.decode_saved<Kept>(text) catch _ { return none }
  if kept.snapshot.is_sound() { kept } else { none }
}

pub fn Contents.is_empty(self) -> Bool { @text is none }

// Reads the place again. Returns none unless it has the same valley, which may have been played
// since, or the same text that can't be read.
pub fn Contents.again(self) -> Contents? {
  now = Contents.of(@place)
  if now.text == @text or (@kept is some(kept) and now.kept?.id == kept.id) { now } else { none }
}

// Returns false if the browser refuses.
pub fn Contents.remove(self) -> Bool {
  claim before Storage.set(_, key, _) { key == key_of(@place) }

  Storage.set(:local, key_of(@place), none)
}

// ## A tab's hold on its valley

// A valley is `refused` while storage won't take it. It's `placeless` if it never had a place, or
// that has been emptied, damaged or given to another. It's `elsewhere` once another tab opens it.
pub type Standing = kept | refused | placeless | elsewhere

// `seen` is what was in the place when this tab opened the valley, or last kept it. The tab only
// ever writes over that.
pub type Hold { pub readonly place: Place, id: Text, opening: Text, seen: Text? }
  claim every method { @place == old @place and @id == old @id }

// Returns none if nothing else has written to its place.
pub fn Hold.loss(self) -> Standing? {
  if Storage.get(:local, key_of(@place)) == @seen { return none }
  if Contents.of(@place).kept?.id == @id { :elsewhere } else { :placeless }
}

pub fn Hold.keep(edit self, take snapshot: Snapshot) -> Standing {
  // It writes to its own place, and only over what it last saw there.
  claim Storage.set.calls.size == 0
  claim before Storage.set_if_unchanged(_, key, over, _) {
    key == key_of(old @place) and over == old @seen and (old snapshot).is_sound()
  }

  // It only says that the valley is kept if it is, and what it has seen is only ever what it wrote.
  claim if result == :kept {
    any Storage.set_if_unchanged(_, _, _, written) returned is_done { is_done and @seen == written }
  } else {
    identical(self, old self)
  }

  if @loss() is some(standing) { return standing }

  // A copy that can be read is never replaced by one that couldn't.
  if not snapshot.is_sound() { return :refused }
  text = json.encode(Kept { id: @id, opening: @opening, snapshot })
  if not Storage.set_if_unchanged(:local, key_of(@place), @seen, text) { return :refused }
  @seen = text
  :kept
}

// ## Opening

// A valley that's ready to be played, and the right to keep it.
pub type Loan { pub readonly snapshot: Snapshot, pub readonly hold: Hold? }

// Returns none if there's no valley there that can be read.
pub fn Contents.borrow(take self) -> Loan? {
  claim if result is some(loan) { loan.snapshot.is_sound() }
  claim if result?.hold is some(hold) { hold.place == old @place and hold.seen == old @text }

  Contents { place, text, kept } = take self
  Kept { id, snapshot, .. } = try kept
  Loan { snapshot, hold: Hold { place, id, opening: page.uuid(), seen: text } }
}

// The valley as another tab last kept it, if it's still there.
pub fn Hold.borrow_back(self) -> Loan? {
  now = Contents.of(@place)
  if now.kept?.id == @id { now.borrow() } else { none }
}

// The valley is only put in the place when it's first kept, and only if that's still empty.
pub fn Loan.of_new(place: Place, take snapshot: Snapshot) -> Loan {
  claim result.hold is some(hold) and hold.place == place and hold.seen is none

  Loan { snapshot, hold: Hold { place, id: page.uuid(), opening: page.uuid(), seen: none } }
}

// What the page opens as it loads. That has no hold if the valley that was last open can't be read.
pub fn Loan.on_arrival() -> Loan {
  last = last_open() else return Loan.of_new(0, Snapshot.begin(first_number))
  Contents.of(last).borrow() else Loan { snapshot: Snapshot.begin(first_number), hold: none }
}

// A reload goes back to this tab's own valley. If the one that was last open has been deleted, any
// other will do. Returns none if the shelf is empty.
fn last_open() -> Place? {
  noted = [StorageArea.session, :local].filter_map(
    area => Place.of(try (try Storage.get(area, last_open_key)).to_int())
  )
  (noted + List.filled_by(place_count, place => Place(place))).first_where(
    place => Storage.get(:local, key_of(place)) is not none
  )
}

// If this is refused, the page just comes back to an earlier valley.
pub fn note_last_open(place: Place) {
  claim before Storage.set(_, key, _) { key == "last-open" }

  for area in [StorageArea.session, :local] { _ = Storage.set(area, last_open_key, "{place}") }
}

// A valley as it's saved, in the browser or in a file.
import json { Json }
import ./life/valley { Number, Valley }

// No valley's text comes to a quarter of this, so a larger file is refused unread.
pub const most_bytes = 2_000_000

// `between_ticks` is how far time had gone from the last tick toward the next.
pub data Snapshot { number: Number, is_paused: Bool, between_ticks: F64, valley: Valley }
pub Snapshot is Json { is_saved = true }

pub fn Snapshot.begin(number: Number) -> Snapshot {
  Snapshot { number, is_paused: false, between_ticks: 0.0, valley: Valley.opening(number) }
}

pub fn Snapshot.text(self) -> Text { json.encode(self) }

pub fn Snapshot.is_sound(self) -> Bool { 0.0 <= @between_ticks < 1.0 and @valley.is_sound() }

// Returns none if the text is damaged, or its valley breaks a rule.
pub fn Snapshot.read(text: Str) -> Snapshot? {
  claim if result is some(found) { found.is_sound() }

  // Whatever the file says, no herd is empty.
  claim if result is some(found) {
    21 <= found.valley.llamas.size <= 33
      and found.valley.licks.all.size <= 4
      and every herd in 0..3 { found.valley.llamas[herd].herd == herd }
  }

  found = json.decode_saved<Snapshot>(text) catch _ { return none }
  if found.is_sound() { found } else { none }
}

// A valley as it's saved, in the browser or in a file.
import json { Json }
import ./life/valley { Number, Valley }

// `between_ticks` is how far time had gone from the last tick toward the next.
pub data Snapshot { number: Number, is_paused: Bool, between_ticks: F64, valley: Valley }
pub Snapshot is Json { is_saved = true }

pub fn Snapshot.begin(number: Number) -> Snapshot {
  Snapshot { number, is_paused: false, between_ticks: 0.0, valley: Valley.opening(number) }
}

pub fn Snapshot.text(self) -> Text { json.encode(self) }

pub fn Snapshot.read(text: Str) -> Snapshot? {
  json.decode_strict<Snapshot>(text) catch _ { return none }
}

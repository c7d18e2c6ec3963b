// How time passes in an open valley, and what a tap does to it.
import shading { Vec2 }
import ./life/valley { ticks_per_second }
import ./rules/piles { HerdId }
import ./snapshot { Snapshot }
import ./target { Target }

// All that goes with a valley only while it's open. Each opening begins with a new one.
//
// `newborn` and `has_just_won` are news, since they've happened in that time. A tap leads
// `herd_in_hand`, or puts down salt if there's none. `watched` is the llama that was last tapped.
pub type Play {
  pub readonly newborn: Size? = none,
  pub readonly has_just_won: Bool = false,
  pub readonly herd_in_hand: HerdId? = none,
  pub readonly watched: Size? = none,
}

pub fn Play.new() -> Play { Play {} }

// `speed` is how many of the valley's seconds pass in each of these.
pub fn Play.advance(edit self, edit now: Snapshot, seconds: F64, speed: Int) {
  (llama_count, was_won) = (now.valley.llamas.size, now.valley.is_won())
  now.between_ticks += seconds * F64(ticks_per_second * speed)
  while now.between_ticks >= 1.0 {
    now.valley.tick()
    now.between_ticks -= 1.0
  }

  if now.valley.llamas.size > llama_count { @newborn = llama_count }
  if now.valley.is_won() and not was_won { @has_just_won = true }
}

pub fn Play.take_in_hand(edit self, herd: HerdId?) { @herd_in_hand = herd }

pub fn Play.let_go(edit self) { (@watched, @herd_in_hand) = (none, none) }

pub type Deed = picked_llama | led_herd | moved_salt

pub fn Play.tap(edit self, edit now: Snapshot, point: Vec2) -> Deed {
  match Target.under(point, now.valley, F32(now.between_ticks)) {
    :llama(id) => {
      (@watched, @herd_in_hand) = (id, now.valley.llamas[id].herd)
      :picked_llama
    }
    :ground(at) => if @herd_in_hand.take() is some(herd) {
      now.valley.lead(herd, at)
      :led_herd
    } else {
      now.valley.toggle_lick(at)
      :moved_salt
    }
  }
}

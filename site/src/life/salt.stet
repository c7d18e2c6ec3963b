// Salt licks, which the viewer puts down. Salt isn't a nutrient, so it's no part of the ledger.
import json { Json }
import shading { Vec2 }

pub const most_licks = 4

// A new lick lasts for this many turns at it.
pub const whole_lick = 18

// A herd that has eaten will walk this many paces to a lick.
pub const lure: F32 = 45

pub data Lick { at: Vec2, salt: Int = whole_lick }

// They're in order from oldest to newest.
pub type Licks { pub readonly all: List<Lick> = [] }
  claim @all.size <= 4
  // A lick that has worn away is gone.
  claim every lick in @all { 0 < lick.salt <= whole_lick }

pub Licks is Json

pub fn Licks.new() -> Licks { Licks {} }

// If they're all out already, the oldest is fetched back.
pub fn Licks.put_down(edit self, at: Vec2) {
  claim @all.size == min((old @all).size + 1, 4)

  if @all.size == most_licks { _ = @all.remove(0) }
  @all.push(Lick { at })
}

// Where the nearest lick is, if it's within this many paces.
pub fn Licks.nearest(self, at: Vec2, paces: F32) -> Vec2? {
  place = try @all.map(lick => lick.at).min_by(other => (other - at).length())
  if (place - at).length() < paces { place } else { none }
}

// Returns false if there's no lick at this place.
pub fn Licks.pick_up(edit self, at: Vec2) -> Bool {
  place = @nearest(at, 3) else return false
  @all.retain(lick => lick.at != place)
  true
}

pub fn Licks.has(self, at: Vec2) -> Bool { @all.any(lick => lick.at == at) }

// A llama has had a turn at the lick that's here, unless it has just gone.
pub fn Licks.wear(edit self, at: Vec2) {
  claim @all.sum(lick => lick.salt)
    == (old @all).sum(lick => lick.salt) - (if old @has(at) { 1 } else { 0 })

  index = @all.find_where(lick => lick.at == at) else return
  @all[index].salt -= 1
  if @all[index].salt == 0 { _ = @all.remove(index) }
}

// A herd goes to the newest lick in range that no other herd has.
pub fn Licks.choose(self, from: Vec2, taken: [Vec2]) -> Vec2? {
  @all.map(lick => lick.at).last_where(at => (at - from).length() <= lure and not taken.has(at))
}

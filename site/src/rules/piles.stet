// The communal dung piles: how far each one smells, who knows it, and which one a llama goes to.
// The dung itself is in the ledger. A pile that's left alone rots to nothing, but its place is
// kept.
//
// The claims spell out the README's figures, so that they don't follow a constant that's changed.
import json { Json }
import ./grid { Spot }

// A llama will walk this many paces to a pile that it knows.
pub const reach = 15

// From this close, a llama notices any pile, even a stranger's or one that has rotted away.
pub const notice = 12

// From this close, a llama is standing on the pile.
pub const on_pile = 2

// A pile's smell thins out to nothing at this distance.
pub const smell_radius = 9

// Smells and scents lose one point a second, so these are also how long they last.
pub const strongest_smell = 160
pub const strongest_scent = 300
pub const smell_per_visit = 60
const scent_per_visit = 90

pub type Smell = Int where 0 <= it <= strongest_smell
pub type Scent = Int where 0 <= it <= strongest_scent

pub const herd_count = 3
pub type HerdId = Int where 0 <= it < herd_count

// `smell` is what puts any llama off its food. `scents` is how familiar the pile is to each herd.
pub data Pile { spot: Spot, smell: Smell = 0, scents: [Scent; herd_count] = [0; herd_count] }

pub type Piles { pub readonly all: List<Pile> }
  // No pile is ever started on the doorstep of another.
  // allow(slow-guard): under a hundred fit, and a reader stops at the first that doesn't.
  claim every later in 0..@all.size {
    every earlier in 0..later { not @all[earlier].spot.is_within(12, @all[later].spot) }
  }
  // A pile never moves, and is never forgotten.
  claim every method { stay_put(old @all, @all) }

pub Piles is Json

pub spec fn stay_put(was: [Pile], now: [Pile]) -> Bool {
  was.size <= now.size and every i in 0..was.size { now[i].spot == was[i].spot }
}

pub fn Piles.new() -> Piles { Piles { all: [] } }

// A smell thins with the square of the distance, to nothing at 9 paces.
spec fn smell_from(pile: Pile, spot: Spot) -> Int {
  pile.smell * max(81 - pile.spot.distance_squared(spot), 0) / 81
}

pub fn Pile.smell_at(self, spot: Spot) -> Size {
  claim if spot == @spot { result == @smell }
  claim result == smell_from(self, spot)
  claim if not @spot.is_within(9, spot) { result == 0 }

  limit = smell_radius * smell_radius
  @smell * max(limit - @spot.distance_squared(spot), 0) / limit
}

// Where two piles' smells meet, they add up.
pub fn Piles.smell_at(self, spot: Spot) -> Int {
  claim result == @all.sum(pile => smell_from(pile, spot))
  claim every pile in @all { result >= pile.smell_at(spot) }

  @all.sum(pile => pile.smell_at(spot))
}

// How many paces a llama of this herd will walk to it.
pub fn Pile.reach_for(self, herd: HerdId) -> u8 {
  if @scents[herd] > 0 { reach } else { notice }
}

// Whether a llama of this herd, standing here, knows of the pile and has it within reach.
pub fn Pile.serves(self, herd: HerdId, spot: Spot) -> Bool {
  claim if @scents[herd] > 0 { result == @spot.is_within(15, spot) }
  claim if @scents[herd] == 0 { result == @spot.is_within(12, spot) }

  @spot.is_within(@reach_for(herd), spot)
}

// The pile serves this llama, and none that does has more of its herd's scent.
pub spec fn Piles.is_most_familiar(self, pile: Pile, herd: HerdId, spot: Spot) -> Bool {
  pile.serves(herd, spot) and every other in @all {
    not other.serves(herd, spot) or other.scents[herd] <= pile.scents[herd]
  }
}

// The pile that a llama heads for.
pub fn Piles.choose(self, herd: HerdId, spot: Spot) -> Size? {
  claim (result is none) == (not @all.any(pile => pile.serves(herd, spot)))
  claim if result is some(chosen) {
    chosen < @all.size and @is_most_familiar(@all[chosen], herd, spot)
  }

  var best: Size? = none
  for index, pile in @all {
    invariant (best is none) == (not @all[..index].any(seen => seen.serves(herd, spot)))
    invariant if best is some(chosen) {
      chosen < index and @all[chosen].serves(herd, spot) and every seen in @all[..index] {
        not seen.serves(herd, spot) or seen.scents[herd] <= @all[chosen].scents[herd]
      }
    }

    if not pile.serves(herd, spot) { continue }
    if best is some(rival) and @all[rival].scents[herd] >= pile.scents[herd] { continue }
    best = index
  }

  best
}

// A visit adds to the smell and to the visitor's own scent, and takes nothing away.
spec fn is_freshened(was: Pile, now: Pile, herd: HerdId) -> Bool {
  now.spot == was.spot and now.smell == min(was.smell + 60, 160) and every id in 0..herd_count {
    now.scents[id] == if id == herd { min(was.scents[id] + 90, 300) } else { was.scents[id] }
  }
}

// All that a llama of this herd does to the piles, when it stands here. It starts one if none
// serves it, freshens the one that it's on, and leaves the rest as they were.
pub spec fn are_visited(was: [Pile], now: [Pile], herd: HerdId, spot: Spot) -> Bool {
  is_founded = if was.any(pile => pile.serves(herd, spot)) {
    now.size == was.size
  } else {
    now.size == was.size + 1 and is_freshened(Pile { spot }, now[was.size], herd)
  }

  is_founded and every i in 0..was.size {
    if was[i].spot.is_within(2, spot) {
      is_freshened(was[i], now[i], herd)
    } else {
      now[i] == was[i]
    }
  }
}

// No piles are this close, so a llama never stands on two.
proof fn piles_underfoot_are_close(one: Spot, other: Spot, llama: Spot) {
  claim if one.is_within(2, llama) and other.is_within(2, llama) {
    one.is_within(12, other) and other.is_within(12, one)
  }

  if one.is_within(2, llama) and other.is_within(2, llama) {
    prove -2 <= one.x - llama.x <= 2 and -2 <= one.y - llama.y <= 2
    prove -2 <= other.x - llama.x <= 2 and -2 <= other.y - llama.y <= 2
  }
}

// A llama uses the pile that it's standing on, or starts one if none serves it. Returns where that
// pile is, or none if the llama has to walk to one first.
pub fn Piles.visit(edit self, herd: HerdId, spot: Spot) -> Spot? {
  spec is_served = (old @all).any(pile => pile.serves(herd, spot))
  spec is_on_pile = (old @all).any(pile => pile.spot.is_within(2, spot))

  claim are_visited(old @all, @all, herd, spot)
  claim (result is none) == (is_served and not is_on_pile)
  claim if result is none { identical(self, old self) }
  claim if result is some(used) {
    used.is_within(2, spot) and any pile in @all {
      pile.spot == used and pile.smell > 0 and pile.scents[herd] > 0
    }
  }

  if @choose(herd, spot) is none { @all.push(Pile { spot }) }
  index = try @all.find_where(pile => pile.spot.is_within(on_pile, spot))
  prove every i in 0..@all.size { i == index or not @all[i].spot.is_within(2, spot) } by {
    piles_underfoot_are_close(@all[i].spot, @all[index].spot, spot)
  }

  edit used = @all[index]
  used.smell = min(used.smell + smell_per_visit, strongest_smell)
  used.scents[herd] = min(used.scents[herd] + scent_per_visit, strongest_scent)
  used.spot
}

// Every smell and scent has lost one point, if it had any.
pub spec fn are_faded(was: [Pile], now: [Pile]) -> Bool {
  now.size == was.size and every i in 0..was.size {
    now[i].smell == max(was[i].smell - 1, 0)
      and every id in 0..herd_count { now[i].scents[id] == max(was[i].scents[id] - 1, 0) }
  }
}

// One second passes.
pub fn Piles.fade(edit self) {
  claim are_faded(old @all, @all)

  for edit pile in @all {
    pile.smell = max(pile.smell - 1, 0)
    for edit scent in pile.scents { scent = max(scent - 1, 0) }
  }
}

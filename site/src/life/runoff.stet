// Soil washes back to the old meadow from wherever no llama can graze. Dung rots onto those plots
// too, so without this the valley's nutrients would all end up out of reach.
import random { Rng }
import shading { vec2 }
import ../rules/grid { Spot, plot_count }
import ../rules/nutrients { Ledger }
import ../rules/pasture { Pasture }
import ./terrain

// Once in this many seconds, such a plot loses one of this many parts of its soil, rounded up.
const seconds_between_washes = 10
const parts = 100

// The plots take turns, and `second` says whose turn it is.
pub fn wash(edit ground: Pasture, ice_row: F32, second: Int, edit rng: Rng) {
  // Only soil moves.
  claim ground.piles == old ground.piles and ground.ledger.bellies == old ground.ledger.bellies
  claim every i, was in old ground.ledger.plots {
    ground.ledger.plots[i].plants == was.plants and ground.ledger.plots[i].dung == was.dung
  }

  claim is_washed_to_meadow(old ground.ledger, ground.ledger, ice_row)

  for index in second % seconds_between_washes..plot_count by seconds_between_washes {
    invariant is_washed_to_meadow(old ground.ledger, ground.ledger, ice_row)

    spot = Spot.from_index(index)
    soil = ground.ledger.at(spot).soil
    if soil == 0 or can_be_grazed(spot, ice_row) { continue }
    landing = landing_place(ice_row, edit rng)
    prove Spot.from_index(landing.index()) == landing
    ground.wash(spot, landing, soil.ceil_div(parts))
  }
}

// Soil has only left plots that can't be grazed, and has only arrived on old meadow that can. The
// claims spell out what the meadow is, so that they don't share a slip in `terrain.is_meadow`.
spec fn is_washed_to_meadow(was: Ledger, now: Ledger, ice_row: F32) -> Bool {
  every i in 0..plot_count {
    spot = Spot.from_index(i)
    gain = now.plots[i].soil - was.plots[i].soil
    if not can_be_grazed(spot, ice_row) {
      gain <= 0
    } else if terrain.richness(spot) > 0 {
      gain >= 0
    } else {
      gain == 0
    }
  }
}

// A llama will take a mouthful from any part of a plot, so this tries it from corner to corner.
fn can_be_grazed(spot: Spot, ice_row: F32) -> Bool {
  middle = terrain.center_of(spot)
  if terrain.is_dry_footing(middle, ice_row) { return true }
  for k in 0..25 {
    offset = vec2(F32(k % 5 - 2), F32(k / 5 - 2)) * 0.2495
    if terrain.is_dry_footing(middle + offset, ice_row) { return true }
  }

  false
}

const old_meadow =
  List.filled_by(plot_count, index => Spot.from_index(index)).filter(terrain.is_meadow)

// Any plot of the old meadow whose middle can be grazed. Herds overlook one that llamas can only
// get a corner of, so soil would gather there for good.
fn landing_place(ice_row: F32, edit rng: Rng) -> Spot {
  claim terrain.richness(result) > 0 and can_be_grazed(result, ice_row)

  loop {
    spot = old_meadow[rng.below(old_meadow.size)]
    if terrain.is_dry_footing(terrain.center_of(spot), ice_row) { return spot }
  }
}

// How llamas look for grass. This only suggests places, and the pasture decides what may be eaten.
import math { tau }
import random { Rng }
import shading { Vec2, direction, vec2 }
import ../rules/grid
import ../rules/pasture { Pasture }
import ./herd { Outlook }
import ./terrain

// A garden's young grass is this many times as tempting as the old meadow's, once its smell allows.
const garden_relish = 4

// Less than this isn't worth stooping for. A herd goes by the same figure as its llamas, or it
// would starve on stubble that none of them will eat.
const least_mouthful = 12

const starving = 80

// Any place within `radius` of `center`.
pub fn somewhere_near(center: Vec2, radius: F32, edit rng: Rng) -> Vec2 {
  center + direction(F32(rng.float() * tau)) * (F32(rng.float().sqrt()) * radius)
}

// What could be eaten here by a llama that puts up with this much smell.
fn edible(ground: Pasture, at: Vec2, tolerance: Int, ice_row: F32) -> Int {
  spot = terrain.spot_under(at)
  amount = ground.ledger.at(spot).forage()
  if amount < least_mouthful { return 0 }
  if not terrain.is_dry_footing(at, ice_row) { return 0 }
  if ground.piles.smell_at(spot) > tolerance { 0 } else { amount }
}

// One llama glances around, at the ground by its feet first, and picks the best mouthful it sees.
pub fn next_mouthful(
  ground: Pasture,
  from: Vec2,
  tolerance: Int,
  ice_row: F32,
  edit rng: Rng,
) -> Vec2? {
  var best: Vec2? = none, best_worth: F32 = 0
  for glance in 0..24 {
    at = somewhere_near(from, 1.5 + F32(glance) * 0.28, edit rng)
    amount = edible(ground, at, tolerance, ice_row)
    worth = F32(amount) / (2 + (at - from).length())
    if worth > best_worth { (best, best_worth) = (at, worth) }
  }

  best
}

// A herd weighs each patch of the valley against the walk to it, and keeps clear of other herds. A
// starving one hardly minds the walk, and wants the most grass rather than the sweetest.
pub fn best_patch(ground: Pasture, outlook: Outlook) -> Vec2? {
  is_starving = outlook.hunger > starving
  short_walk: F32 = if is_starving { 150 } else { 14 }

  bearable = pasture.tolerance(outlook.hunger)
  var best: Vec2? = none, best_worth: F32 = 0
  for y in 3..grid.rows - 2 by 3 {
    for x in 3..grid.columns - 2 by 3 {
      at = vec2(F32(x), F32(y))
      amount = edible_around(ground, at, bearable, outlook.ice_row)
      if amount == 0 { continue }
      is_sweet = not is_starving and not terrain.is_on_meadow(at)
      crowding = outlook.others.count(other => (other - at).length() < 13)
      effort = (short_walk + (at - outlook.center).length()) * F32(1 + 2 * crowding)
      worth = F32(if is_sweet { amount * garden_relish } else { amount }) / effort
      if worth > best_worth { (best, best_worth) = (at, worth) }
    }
  }

  best
}

// Nine plots stand for the patch. Each is judged at its middle, since its corner may be the only
// part that a llama can stand on.
fn edible_around(ground: Pasture, center: Vec2, tolerance: Int, ice_row: F32) -> Int {
  var total = 0
  for k in 0..9 {
    spot = terrain.spot_under(center + vec2(F32(k % 3 - 1), F32(k / 3 - 1)) * 2)
    total += edible(ground, terrain.center_of(spot), tolerance, ice_row)
  }

  total
}

import ./samples { all_spots }
import ./valley { Valley, at_tick, stand_still, tamper }

test "a plot that's out of reach loses a hundredth of its soil in ten seconds, rounded up" {
  (wall, tarn, ice, last_rows) =
    (Spot { x: 5, y: 40 }, Spot { x: 64, y: 23 }, Spot { x: 50, y: 12 }, Spot { x: 33, y: 98 })
  spot = each(wall, tarn, ice, last_rows)
  var rng = random.new(1)
  var ground =
    Pasture.new(List.filled_by(plot_count, index => u8(if index == spot.index() { 1 } else { 0 })))

  // The whole supply starts there.
  for round, left in [594_000, 588_060, 582_179] {
    for second in 0..10 { wash(edit ground, 16, round * 10 + second, edit rng) }
    expect ground.ledger.at(spot).soil == left
  }
}

// Whether a llama could stand with dry feet at any of 441 places, from one corner of the plot to
// the other.
fn plain_can_be_grazed(spot: Spot, ice_row: F32) -> Bool {
  for k in 0..441 {
    at = vec2(F32(spot.x), F32(spot.y)) + 0.001 + vec2(F32(k % 21), F32(k / 21)) * 0.0499
    if terrain.nearest_footing(at, ice_row) == at and terrain.roughly_from_water(at) >= 0 {
      return true
    }
  }

  false
}

// What a plot has gained, counting its soil and plants together.
fn gain(was: Valley, now: Valley, spot: Spot) -> Int {
  (before, after) = (was.pasture.ledger.at(spot), now.pasture.ledger.at(spot))
  after.soil + after.plants - before.soil - before.plants
}

test "in ten still minutes, the grazed meadow gains just what the plots out of reach lose" {
  start = Valley.new(1)
  var valley = copy start, lost = 0, gained = 0
  stand_still(edit valley, 600)
  expect valley.pasture.piles.all.is_empty()
  for spot in all_spots() {
    expect valley.pasture.ledger.at(spot).plants >= start.pasture.ledger.at(spot).plants
    if terrain.richness(spot) == 0 {
      expect valley.pasture.ledger.at(spot) == nutrients.Plot {}
    } else if plain_can_be_grazed(spot, 16) {
      gained += gain(start, valley, spot)
    } else {
      lost -= gain(start, valley, spot)
    }
  }

  expect lost > 0 and gained == lost
}

test "soil washes from every plot that's out of reach, and from no other, wherever the ice is" {
  set_time_limit(2m)
  var start = at_tick(Valley.new(1), each(0, 3750, 7500, 11_250, 15_000))
  tamper(edit start, (edit ground, _) => {
    ground = Pasture.new(List.filled(plot_count, u8(1)))
    for _ in 0..21 { _ = ground.add_animal() }
  })

  var valley = copy start
  stand_still(edit valley, 10)

  // The ice draws back a little meanwhile, and a plot that it uncovers may have washed or not.
  for spot in all_spots() {
    gained = gain(start, valley, spot)
    if not plain_can_be_grazed(spot, valley.ice_row()) {
      expect gained < 0
    } else if plain_can_be_grazed(spot, start.ice_row()) {
      expect if terrain.richness(spot) == 0 { gained == 0 } else { gained >= 0 }
    }
  }
}

import ../rules/grid { Spot }

// Grass has grown wherever this says, and there are no piles.
fn grass_where(is_green: fn(Spot) -> Bool) -> Pasture {
  var rng = random.new(1)
  var ground = Pasture.new(
    List.filled_by(grid.plot_count, index => if is_green(Spot.from_index(index)) {
      u8(1)
    } else {
      0
    })
  )
  for _ in 0..50 { ground.pass_second(edit rng) }
  ground
}

fn starving_at(center: Vec2, ice_row: F32) -> Outlook {
  Outlook { center, hunger: 100, others: [], ice_row }
}

test "a starving herd leaves the lush row that it can't step onto, for grass that it can eat" {
  island = Spot { x: 36, y: 60 }
  ground = grass_where(spot => spot.y >= 98 or spot.is_within(1, island))
  patch = best_patch(ground, starving_at(vec2(33, 94), 9)) else panic("there's grass")
  expect (patch - vec2(36, 60)).length() < 4
}

// How many of 16 places, spread evenly over the plot, are dry footing.
fn standing_room(spot: Spot, ice_row: F32) -> Int {
  List
    .filled_by(16, k => vec2(F32(spot.x), F32(spot.y)) + (vec2(F32(k % 4), F32(k / 4)) + 0.5) / 4)
    .count(at => terrain.nearest_footing(at, ice_row) == at and terrain.roughly_from_water(at) >= 0)
}

test "no herd is drawn to grass that's out of reach, by any wall, shore or edge of the valley" {
  ice_row: F32 = each(16, 14.3, 12.5, 10.8, 9)
  outlook = starving_at(vec2(50, 60), ice_row)
  expect best_patch(grass_where(spot => standing_room(spot, ice_row) < 4), outlook) is none
  expect best_patch(grass_where(spot => standing_room(spot, ice_row) < 16), outlook) is not none
}

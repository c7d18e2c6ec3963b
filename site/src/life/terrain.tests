test "wherever a llama is sent, it ends up on dry floor below the ice" (
  x: i8,
  y: i8,
  is_late: Bool,
) {
  ice_row: F32 = if is_late { 9 } else { 16 }
  at = nearest_footing(vec2(F32(x), F32(y)), ice_row)
  expect past_edge(at) < 0 and roughly_from_tarn(at) > 0
  expect ice_front(at.x, ice_row) < at.y < F32(grid.rows)
}

// Otherwise a valley that had only been played could be refused when it's read back.
test "every footing counts as the floor, and the walls, the ice and the tarn don't" {
  ice_row: F32 = each(16, 12.5, 9)
  for k in 0..500 * 500 {
    at = vec2(F32(k % 500), F32(k / 500)) * 0.25 - 10
    expect is_on_floor(nearest_footing(at, ice_row), ice_row)
  }

  for at in [vec2(1, 50), vec2(55, 8), vec2(64, 23), vec2(50, 100), vec2(F32.nan(), 50)] {
    expect not is_on_floor(at, ice_row)
  }
}

test "open gravel is footing already" { expect nearest_footing(vec2(40, 50), 16) == vec2(40, 50) }

test "only the foot of the valley starts out fertile" {
  fertile = List
    .filled_by(grid.plot_count, index => Spot.from_index(index))
    .filter(spot => richness(spot) > 0)
  expect fertile.all(spot => spot.y > 60)
  expect grid.plot_count / 10 < fertile.size < grid.plot_count / 4
}

test "a walk to the far side of the tarn goes around it" {
  (start, goal) =
    each((vec2(64, 32), vec2(64, 14)), (vec2(48, 23), vec2(78, 23)), (vec2(60, 15), vec2(66, 30)))
  var at = start
  for _ in 0..200 {
    if (goal - at).length() > 0.3 { at = nearest_footing(at + heading(at, goal) * 0.3, 9) }
  }

  expect (goal - at).length() <= 0.3
}

// The claims about where a llama stands go by `spot_under`, whose rounding isn't proved.
test "every plot is the one under its own middle and corners" {
  corners = [vec2(0, 0), vec2(0.999, 0), vec2(0, 0.999), vec2(0.999, 0.999)]
  for index in 0..grid.plot_count {
    spot = Spot.from_index(index)
    expect center_of(spot) == vec2(F32(spot.x), F32(spot.y)) + 0.5
    expect spot_under(center_of(spot)) == spot
    expect corners.all(corner => spot_under(vec2(F32(spot.x), F32(spot.y)) + corner) == spot)
  }
}

// A tap on the sky or on a mountain is hundreds of paces from the floor.
test "there's footing for every half pace of the valley, and for places far outside it" {
  ice_row: F32 = each(16, 12.5, 9)
  steps = List.filled_by(241, k => F32(k) / 2 - 10) + [-8000, -700, 700, 8000]
  for y in steps {
    for x in steps {
      at = nearest_footing(vec2(x, y), ice_row)
      expect past_edge(at) < 0 and roughly_from_tarn(at) > 0
      expect ice_front(at.x, ice_row) < at.y < F32(grid.rows) and 0 <= at.x < F32(grid.columns)
    }
  }
}

// Places about a tenth of a pace apart, all around the tarn and down both banks of the stream.
const shores = trace_shores()

fn trace_shores() -> List<Vec2> {
  var all =
    List.filled_by(500, k => vec2(64, 23) + direction(F32(k) * math.tau / 500) * vec2(10, 5))

  for k in 0..1050 {
    y = F32(k) / 10
    across = (0.8 + y * 0.009) * vec2(stream_x(y + 0.5) - stream_x(y - 0.5), 1).length()
    all.extend([vec2(stream_x(y) - across, y), vec2(stream_x(y) + across, y)])
  }

  all
}

test "the shores that the tests go by are where the picture's water ends" {
  expect shores.all(at => roughly_from_water(at).abs() < 0.001 or is_where_waters_meet(at))
}

fn is_where_waters_meet(at: Vec2) -> Bool { roughly_from_water(at) < 0 and 17 < at.y < 29 }

pub fn plain_paces_from_shore(at: Vec2) -> F32 {
  shores.map(shore => (shore - at).length()).min() else panic("there's water")
}

test "the shore is as far from these plots as a viewer has measured" {
  (x, y, paces) = each((49, 21, 4.7), (78, 23, 4.5), (50, 22, 3.5), (52, 22, 1.5), (66, 67, 2.2))
  expect F64(plain_paces_from_shore(center_of(Spot { x, y }))).is_near(paces, 0.06)
}

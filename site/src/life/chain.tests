import shading { vec2 }
import ../rules/piles { herd_count }
import ./samples { coax, grow_garden, run }
import ./valley { Valley }

// Gardens of one size in a line, below ice whose tip is in row 16.
fn up_the_middle(rows: [Int], radius: F32 = 5) -> Chain {
  Chain.through(rows.map(y => Garden { at: vec2(57, F32(y)), radius }), 16)
}

test "with no gardens there's no chain" { expect up_the_middle([]) == Chain {} }

test "the chain follows links from the meadow, in whatever order the gardens were made" {
  chain = up_the_middle([42, 80, 61, 97])
  expect chain.path.map(garden => garden.at.y) == [80, 61, 42]
  expect chain.rings == 3 and chain.paces_to_ice == 21 and not chain.has_reached_ice()
}

test "a garden by the ice doesn't count until every gap below it is closed" {
  expect up_the_middle([80, 61, 24]).paces_to_ice == 40
  expect up_the_middle([80, 61, 24]).cut_off.map(garden => garden.at.y) == [24]
  expect up_the_middle([61, 42, 24]).paces_to_ice is none
  expect up_the_middle([80, 61, 42, 24]).has_reached_ice()
}

test "gardens that are too far apart are linked once they've grown" {
  expect up_the_middle([80, 60]).path.size == 1
  expect up_the_middle([80, 60], radius: 6).path.size == 2
}

test "the gap to the ice has to be 9 paces or less" {
  expect up_the_middle([80, 61, 42, 30]).paces_to_ice == 9
  expect up_the_middle([80, 61, 42, 30]).has_reached_ice()
  expect not up_the_middle([80, 61, 42, 31]).has_reached_ice()
}

test "a garden by a tongue of the meadow stays linked to it as it grows" {
  garden = Garden { at: vec2(86.5, 59.5), radius: F32(each(4, 5)) }
  expect Chain.through([garden], 16).path == [garden]
}

// The snout is 8.5 paces from this garden's edge, and the ice that's straight above it is 9.8.
test "a garden beside the glacier's snout is measured to the nearest ice" {
  expect Garden { at: vec2(28.5, 25.5), radius: 6 }.paces_to_ice(16) == 9
}

// The middle of every plot that a pile could be on.
fn floor_plots() -> List<Vec2> {
  List
    .filled_by(grid.plot_count, index => terrain.center_of(grid.Spot.from_index(index)))
    .filter(at => terrain.past_edge(at) < -1 and at.y < 99)
}

test "a garden is linked to the meadow exactly when a plot of it is within 9 paces" {
  set_time_limit(2m)
  meadow = List
    .filled_by(grid.plot_count, index => grid.Spot.from_index(index))
    .filter(spot => terrain.richness(spot) > 0)
    .map(spot => vec2(F32(spot.x), F32(spot.y)))
  for at in floor_plots() {
    nearest = meadow.map(corner => (at.max(corner).min(corner + 1) - at).length()).min()
      else panic("no meadow")
    for radius in 4..=10 {
      expect Garden { at, radius: F32(radius) }.is_by_meadow() == (nearest <= F32(radius + 9))
    }
  }
}

test "the gap to the ice is the shortest way there, rounded up to a whole pace" {
  set_time_limit(2m)
  ice_row: F32 = each(16, 12.5, 9)
  front = List.filled_by(1040, k => vec2(F32(k) / 10, terrain.ice_front(F32(k) / 10, ice_row)))
  for at in floor_plots() {
    if at.y < terrain.ice_front(at.x, ice_row) + 1 { continue }
    nearest = front.map(ice => (ice - at).length()).min() else panic("no ice")
    for radius in [4, 7, 10] {
      gap = max(nearest - F32(radius), 0)
      paces = F32(Garden { at, radius: F32(radius) }.paces_to_ice(ice_row))

      // The chain only looks at the ice once in each pace, which can add a twentieth of one.
      expect gap <= paces < gap + 1.05
    }
  }
}

// Gardens stand on a coarse lattice, so that they're often just in or just out of each other's
// reach.
data Planting {
  column: Int where 0 <= it < 4,
  row: Int where 0 <= it < 9,
  radius: Int where 4 <= it <= 10,
}

fn plain_is_linked(one: Garden, other: Garden) -> Bool {
  (across, along) = (one.at.x - other.at.x, one.at.y - other.at.y)
  across * across + along * along <= (one.radius + other.radius + 9).powi(2)
}

test "the chain agrees with spreading out from the meadow until nothing changes" (
  plantings: List<Planting>,
) {
  gardens = plantings.map(planting => Garden {
    at: vec2(F32(30 + planting.column * 12), F32(86 - planting.row * 8)),
    radius: F32(planting.radius),
  })

  var reached = gardens.filter(garden => garden.is_by_meadow())
  for _ in gardens {
    reached = gardens.filter(garden => reached.any(other => plain_is_linked(garden, other)))
  }

  chain = Chain.through(gardens, 16)
  expect chain.cut_off == gardens.filter(garden => not reached.has(garden))
  expect chain.paces_to_ice == reached.map(garden => garden.paces_to_ice(16)).min()
  expect chain.path.last()?.paces_to_ice(16) == chain.paces_to_ice
}

// Plants have taken root wherever this says, as an offset from the pile.
fn garden_rooted(is_rooted: fn(Vec2) -> Bool) -> Garden? {
  pile = vec2(40.5, 50.5)
  spots = List.filled_by(grid.plot_count, index => grid.Spot.from_index(index))
  var ledger =
    Ledger.new(spots.map(spot => if is_rooted(terrain.center_of(spot) - pile) { u8(1) } else { 0 }))
  for spot in spots { ledger.grow(spot, 18) }
  garden_around(pile, ledger)
}

test "a garden reaches as far as most of its ring has taken root" {
  expect garden_rooted(offset => 3 < offset.length() < 6.5)?.radius == 6
  expect garden_rooted(offset => offset.length() < 20)?.radius == 10
  expect garden_rooted(offset => offset.length() < 3) is none
  expect garden_rooted(offset => offset.length() < 7 and offset.x >= 0) is none

  // The green beyond a bare band is somebody else's.
  expect garden_rooted(offset => not (5.5 < offset.length() < 7.5))?.radius == 5
}

// ## In a whole valley

test "salt, herding and patience bring the chain to the ice, but not quickly" {
  set_time_limit(3m)
  var valley = Valley.new(each(1, 2, 3))
  while not valley.chain.has_reached_ice() {
    expect valley.seconds() < 3600
    coax(edit valley)
    run(edit valley, 10)
  }

  expect valley.seconds() > 240 and valley.chain.path.size >= 4
}

test "a ring that the herds have left for six minutes is still counted, and still tops the chain" {
  var valley = Valley.new(1)
  for y in [76, 60] { grow_garden(edit valley, Spot { x: 40, y }, 4) }
  for _ in 0..36 {
    for id in 0..herd_count { valley.lead(id, vec2(90, 92)) }
    run(edit valley, 10)
  }

  expect valley.pasture.piles.all[1]
    == piles.Pile { spot: Spot { x: 40, y: 60 }, smell: 0, scents: [0, 0, 0] }
  expect valley.chain.rings == 2 and valley.chain.cut_off.is_empty()
  expect valley.chain.path.map(garden => garden.at) == [vec2(40.5, 76.5), vec2(40.5, 60.5)]
}

import ../rules/piles { herd_count }
import ./model { run_watched }
import ./samples { plants_around, run }
import ./valley { Valley }

pub fn with_plan(plan: Plan, site: Vec2) -> Herd { Herd { id: 0, plan, site } }

test "left alone, the herds green the gravel at the meadow's edge, and go no farther" {
  var valley = Valley.new(1)
  bare = valley.pasture.ledger.plots.count(plot => plot.plants == 0)
  run(edit valley, 300)
  expect valley.pasture.ledger.plots.count(plot => plot.plants == 0) < bare - 100
  expect valley.pasture.piles.all.all(pile => pile.spot.y > 50)
}

test "a herd goes where it's led, stays a while, and goes back to grass when it's hungry" {
  var valley = Valley.new(1)
  run(edit valley, 30)
  far_shore = vec2(76, 18)
  valley.lead(1, far_shore)
  run(edit valley, 38)
  expect valley.herds[1].plan == :staying
  expect (valley.outlook(1).center - far_shore).length() < 12
  expect valley.outlook(0).center.y > 60

  run(edit valley, 70)
  expect valley.outlook(1).center.y > 60
}

// Most of these are by the tarn, where there's little room between the water and the ice.
test "herds get to wherever they're led, from wherever they are" {
  places = [
    vec2(64, 23),
    vec2(64, 0),
    vec2(64, 31),
    vec2(50, 22),
    vec2(78, 22),
    vec2(-500, -500),
    vec2(500, 500),
  ]
  var valley = Valley.new(1)
  stride = each(1, 2, 3)
  for leg in 0..places.size {
    for id in 0..herd_count {
      valley.lead(id, places[(leg * stride + id * 2) % places.size])
    }

    for _ in 0..60 {
      led = valley.herds.filter(family => family.plan == :led)
      _ = run_watched(edit valley, 1)
      for was in led {
        if valley.herds[was.id].plan == :led { continue }
        expect valley.herds[was.id].plan == :staying
        expect (valley.outlook(was.id).center - was.site).length() < 8.5
      }
    }

    expect valley.herds.all(family => family.plan != :led)
  }
}

test "a herd comes back to eat an island, once its smell has faded" {
  var valley = Valley.new(each(1, 2, 3)), has_come_back = false
  island = vec2(36, 60)
  valley.toggle_lick(island)
  run(edit valley, 120)
  for _ in 0..1200 {
    before = plants_around(valley, island)
    run(edit valley, 1)
    is_grazed =
      valley.herds.any(family => family.plan == :grazing and (family.site - island).length() < 12)
    if is_grazed and plants_around(valley, island) < before - 100 { has_come_back = true }
  }

  expect has_come_back
}

test "no herd settles in one place for good" {
  var valley = Valley.new(1), seconds_idle = [0, 0, 0]
  valley.toggle_lick(vec2(36, 60))
  for _ in 0..900 {
    run(edit valley, 1)
    for id, family in valley.herds {
      seconds_idle[id] = if family.plan == :grazing { 0 } else { seconds_idle[id] + 1 }
      expect seconds_idle[id] < 240
    }
  }
}

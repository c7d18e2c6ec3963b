import shading { vec2 }
import ../rules/piles { HerdId }
import ./model { run_watched }
import ./samples { plants_around, run }
import ./terrain
import ./valley { Valley }

test "a fifth lick takes the place of the oldest" {
  var licks = Licks()
  for k in 0..5 { licks.put_down(vec2(F32(k) * 10, 50)) }
  expect licks.all.map(lick => lick.at.x) == [10, 20, 30, 40]
}

test "a herd picks the newest lick in range that's free" {
  (older, newer, far) = (vec2(40, 60), vec2(50, 60), vec2(50, 34))
  var licks = Licks()
  expect licks.choose(vec2(50, 80), []) is none
  for at in [older, newer, far] { licks.put_down(at) }
  expect licks.choose(vec2(50, 80), []) == newer
  expect licks.choose(vec2(50, 80), [newer]) == older
  expect licks.choose(vec2(50, 80), [newer, older]) is none
  expect licks.choose(vec2(50, 79), []) == far
}

test "a lick wears away, and can be picked up before that" {
  var licks = Licks()
  licks.put_down(vec2(40, 60))
  licks.put_down(vec2(60, 60))
  for _ in 1..whole_lick { licks.wear(vec2(40, 60)) }
  expect licks.all.map(lick => lick.salt) == [1, whole_lick]
  licks.wear(vec2(40, 60))
  expect not licks.pick_up(vec2(40, 60)) and licks.pick_up(vec2(61, 61))
  expect licks.all.is_empty()
}

test "a tap between two licks picks up the nearer, and not the older" {
  var licks = Licks()
  for x in [40, 44] { licks.put_down(vec2(F32(x), 60)) }
  expect licks.pick_up(vec2(42.8, 60))
  expect licks.all.map(lick => lick.at.x) == [40]
}

// ## Herds at the salt

test "a lick on bare gravel draws a herd, which leaves a garden and wears the lick away" {
  var valley = Valley.new(each(1, 2, 3))
  lick = vec2(36, 60)
  valley.toggle_lick(lick)
  _ = run_watched(edit valley, 300)
  expect plants_around(valley, lick) > 3000

  // How soon it's gone depends on how often a herd happens to finish a meal in range.
  run(edit valley, 600)
  expect valley.licks.all.is_empty()
}

test "a lick that's too far from any grass draws nobody" {
  var valley = Valley.new(1)
  valley.toggle_lick(vec2(40, 22))
  run(edit valley, 200)
  expect valley.licks.all.map(lick => lick.salt) == [whole_lick]
}

// This is what the page's hint advises.
test "a fed herd that's led to a lick that was too far to draw it uses that lick" {
  var valley = Valley.opening(92)
  lick = vec2(40, 22)
  valley.toggle_lick(lick)
  while valley.outlook(2).hunger > 25 { run(edit valley, 1) }
  expect valley.has_unnoticed_lick()

  valley.lead(2, lick)
  run(edit valley, 120)
  expect valley.licks.all.all(left => left.salt < whole_lick)
  expect not valley.has_unnoticed_lick()
}

// A herd is led near the ice, which is out of the other herds' range. A lick is put down a little
// way off, before or after it arrives.
data Outing {
  herd: HerdId,
  x: Int where 20 <= it <= 90,
  y: Int where 5 <= it <= 25,
  across: Int where -5 <= it <= 5,
  along: Int where -5 <= it <= 5,
  is_lick_late: Bool,
}

test "a herd that's kept by a lick uses it, if it's within 8 paces" (seed: u8, outing: Outing) {
  set_time_limit(3m)
  var valley = Valley.new(seed)
  run(edit valley, 25)
  valley.lead(outing.herd, vec2(F32(outing.x), F32(outing.y)))
  site = valley.herds[outing.herd].site
  lick = terrain.nearest_footing(site + vec2(F32(outing.across), F32(outing.along)), 16)
  for round in 0..6 {
    if round == (if outing.is_lick_late { 3 } else { 0 }) { valley.toggle_lick(lick) }
    valley.lead(outing.herd, site)
    run(edit valley, 19)
  }

  // The shore can push a lick farther off than it was put.
  if (lick - site).length() < 7.9 { expect valley.licks.all.all(left => left.salt < whole_lick) }
}

test "a herd that's kept between the tarn and the ice starts a pile, and uses a lick there" {
  var valley = Valley.new(54)
  run(edit valley, 25)
  shore = terrain.nearest_footing(vec2(62, 5), valley.ice_row())
  valley.lead(0, shore)
  for round in 0..6 {
    if round == 3 { valley.toggle_lick(shore) }
    valley.lead(0, shore)
    _ = run_watched(edit valley, 19)
  }

  expect valley.pasture.piles.all.any(pile => pile.spot.y < 32)
  expect valley.licks.all.all(left => left.salt < whole_lick)
}

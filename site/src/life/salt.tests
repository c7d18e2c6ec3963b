import shading { vec2 }

test "a fifth lick takes the place of the oldest" {
  var licks = Licks()
  for k in 0..5 { licks.put_down(vec2(F32(k) * 10, 50)) }
  expect licks.all.map(lick => lick.at.x) == [10, 20, 30, 40]
}

test "a herd picks the newest lick in range that's free" {
  (older, newer, far) = (vec2(40, 60), vec2(50, 60), vec2(50, 34))
  var licks = Licks()
  expect licks.choose(vec2(50, 80), []) is none
  for at in [older, newer, far] { licks.put_down(at) }
  expect licks.choose(vec2(50, 80), []) == newer
  expect licks.choose(vec2(50, 80), [newer]) == older
  expect licks.choose(vec2(50, 80), [newer, older]) is none
  expect licks.choose(vec2(50, 79), []) == far
}

test "a lick wears away, and can be picked up before that" {
  var licks = Licks()
  licks.put_down(vec2(40, 60))
  licks.put_down(vec2(60, 60))
  for _ in 1..whole_lick { licks.wear(vec2(40, 60)) }
  expect licks.all.map(lick => lick.salt) == [1, whole_lick]
  licks.wear(vec2(40, 60))
  expect not licks.pick_up(vec2(40, 60)) and licks.pick_up(vec2(61, 61))
  expect licks.all.is_empty()
}

test "a tap between two licks picks up the nearer, and not the older" {
  var licks = Licks()
  for x in [40, 44] { licks.put_down(vec2(F32(x), 60)) }
  expect licks.pick_up(vec2(42.8, 60))
  expect licks.all.map(lick => lick.at.x) == [40]
}

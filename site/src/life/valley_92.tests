// The figures that pin valley 92's course. The same number and taps always give the same valley, so
// a change that moves one of these changes what viewers have kept and shared.
import shading { vec2 }
import ../rules/nutrients { Totals }
import ./samples { run }
import ./valley { Valley }

// The page's tests look for these too.
pub const alone_for_ten_minutes = Totals {
  soil: 400_285,
  plants: 173_654,
  animals: 23_430,
  dung: 2631,
}

test "valley 92 is as it has always been, when it's first shown and ten minutes later" {
  var valley = Valley.opening(92)
  expect valley.chain.rings == 2 and valley.llamas.size == 21
  run(edit valley, 600)
  expect valley.age() == 600 and valley.chain.rings == 3 and valley.llamas.size == 22
  expect valley.pasture.ledger.totals() == alone_for_ten_minutes
}

test "valley 92, left alone for an hour, is as it has always been" {
  set_time_limit(5m)
  var valley = Valley.opening(92)
  run(edit valley, 3600)
  expect valley.chain.rings == 12 and valley.llamas.size == 27
  expect valley.pasture.ledger.totals()
    == Totals { soil: 356_694, plants: 210_586, animals: 29_237, dung: 3483 }
}

test "a valley that only has salt, or a pennant in the stream, goes as it always has" {
  var salted = Valley.opening(92), waded = copy salted
  salted.toggle_lick(vec2(36.5, 60.5))
  run(edit salted, 600)
  expect salted.pasture.ledger.totals()
    == Totals { soil: 398_103, plants: 175_652, animals: 20_234, dung: 6011 }

  waded.lead(2, vec2(51.5, 48.5))
  run(edit waded, 120)
  expect waded.pasture.ledger.totals()
    == Totals { soil: 433_910, plants: 141_001, animals: 19_874, dung: 5215 }
}

test "valley 92 goes as it always has, with herds led to the stream, a wall and the tarn" {
  var valley = Valley.opening(92)
  old_count = valley.pasture.piles.all.size
  valley.lead(0, vec2(66.5, 67.5))
  valley.lead(1, vec2(4.5, 45.5))
  valley.lead(2, vec2(49.5, 21.5))
  run(edit valley, 600)
  expect valley.chain.rings == 5 and valley.llamas.size == 23
  expect valley.pasture.ledger.totals()
    == Totals { soil: 400_158, plants: 170_819, animals: 23_772, dung: 5251 }
  expect valley.pasture.piles.all[old_count..].map(pile => (pile.spot.x, pile.spot.y))
    == [(63, 72), (49, 21), (12, 45), (14, 79), (5, 92)]
}

const first = Spot { x: 40, y: 50 }

fn east(paces: Int) -> Spot { Spot { x: first.x + paces, y: first.y } }

fn one_pile() -> Piles {
  var piles = Piles()
  _ = piles.visit(0, first)
  piles
}

test "a llama walks 15 paces to its herd's pile, and starts another at 16" {
  var piles = one_pile()
  expect piles.visit(0, east(15)) is none and piles.choose(0, east(15)) == 0
  expect piles.visit(0, east(16)) == east(16)
  expect piles.all.size == 2
}

test "a stranger only knows a pile from close by, until it has used it" {
  var piles = one_pile()
  expect piles.choose(1, east(12)) == 0 and piles.choose(1, east(13)) is none
  expect piles.visit(1, east(2)) == first
  expect piles.choose(1, east(15)) == 0
}

test "the familiar pile wins over the nearer one" {
  var piles = one_pile()
  _ = piles.visit(0, first)
  _ = piles.visit(0, east(20))
  expect piles.choose(0, east(14)) == 0
}

test "a smell thins with distance, and fades with time" {
  var piles = one_pile()
  expect [0, 4, 8, 9].map(paces => piles.smell_at(east(paces))) == [60, 48, 12, 0]
  for _ in 0..59 { piles.fade() }
  expect piles.smell_at(first) == 1
  piles.fade()
  expect piles.smell_at(first) == 0
}

test "where two piles' smells meet, they add up" {
  var piles = one_pile()
  _ = piles.visit(1, east(13))

  // Six paces from one leaves 45/81 of its 60, and seven from the other leaves 32/81.
  expect piles.smell_at(east(6)) == 33 + 23
}

test "a herd forgets a pile that it has stopped using" {
  var piles = one_pile()
  for _ in 0..89 { piles.fade() }
  expect piles.choose(0, east(15)) == 0
  piles.fade()
  expect piles.choose(0, east(15)) is none
}

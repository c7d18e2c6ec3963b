const pile = Spot { x: 50, y: 40 }
const meadow_row = 90

// A strip of meadow along the foot of a bare valley.
fn pasture_with_meadow(edit rng: Rng) -> Pasture {
  var pasture = Pasture.new(
    List.filled_by(plot_count, index => if index / grid.columns >= meadow_row { u8(1) } else { 0 })
  )
  pass(edit pasture, 50, edit rng)
  pasture
}

fn pass(edit pasture: Pasture, seconds: Int, edit rng: Rng) {
  for _ in 0..seconds { pasture.pass_second(edit rng) }
}

// A new llama eats its fill along one row of the meadow.
fn fed_llama(edit pasture: Pasture, row: Int) -> Size {
  llama = pasture.add_animal()
  for x in 0..grid.columns { _ = pasture.graze(llama, Spot { x, y: row }) }
  llama
}

// Six llamas carry a meal each to the pile.
fn feed_pile(edit pasture: Pasture) {
  for k in 0..6 {
    llama = fed_llama(edit pasture, meadow_row + k)
    for _ in 0..6 { pasture.digest(llama, 250) }
    expect pasture.relieve(llama, 0, pile)
  }
}

fn plants_east(pasture: Pasture, paces: Int) -> Int {
  pasture.ledger.at(Spot { x: pile.x + paces, y: pile.y }).plants
}

test "a pile on bare gravel grows a ring, with a bare middle" {
  var rng = random.new(1), pasture = pasture_with_meadow(edit rng)
  feed_pile(edit pasture)
  expect pasture.ledger.at(pile).dung == 9000

  pass(edit pasture, 90, edit rng)
  expect [-4, 4].all(paces => plants_east(pasture, paces) > 50)
  expect [-8, -2, 0, 2, 8].all(paces => plants_east(pasture, paces) == 0)
}

test "a starving llama eats the ring long before a fed one will" {
  var rng = random.new(1), pasture = pasture_with_meadow(edit rng)
  feed_pile(edit pasture)
  (starving, fed) = (pasture.add_animal(), fed_llama(edit pasture, 99))
  pasture.digest(fed, 150)
  ring = Spot { x: pile.x + 4, y: pile.y }

  pass(edit pasture, 60, edit rng)
  expect pasture.graze(starving, ring) == :too_smelly
  pass(edit pasture, 40, edit rng)
  expect pasture.graze(fed, ring) == :too_smelly
  expect pasture.graze(starving, ring) == :taken
  pass(edit pasture, 50, edit rng)
  expect pasture.graze(fed, ring) == :taken
}

test "a llama turns down a smell that it would bear from either of two piles alone" {
  var rng = random.new(1), pasture = pasture_with_meadow(edit rng)
  (west, between, east) = (Spot { x: 40, y: 95 }, Spot { x: 46, y: 95 }, Spot { x: 53, y: 95 })
  llama = pasture.add_animal()
  for _ in 0..2 { expect pasture.relieve(llama, 1, east) }
  var beside_one = copy pasture
  expect beside_one.graze(llama, between) == :taken

  // An empty llama bears 58. The pile to the east gives 47, and this one gives 33.
  expect pasture.relieve(llama, 0, west)
  expect pasture.graze(llama, between) == :too_smelly
}

test "hunger runs from a full stomach to an empty one, and raises the tolerance" {
  var rng = random.new(1), pasture = pasture_with_meadow(edit rng)
  (fed, starving) = (fed_llama(edit pasture, meadow_row), pasture.add_animal())
  expect [fed, starving].map(llama => pasture.hunger(llama)) == [0, 100]
  expect tolerance(0) == 8 and tolerance(100) == 58
}

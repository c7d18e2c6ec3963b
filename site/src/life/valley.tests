import ./model { plain_total, run_watched }
import ./samples { just_won, run, take_root }

// ## Helpers that other files' tests need, and that use a valley's private fields

// Changes the pasture with no llama's help.
pub fn tamper(edit valley: Valley, change: fn(edit Pasture, edit Rng)) {
  change(edit valley.pasture, edit valley.rng)
}

pub fn at_tick(valley: Valley, ticks: Int) -> Valley { Valley { ..valley, ticks } }

// Time passes with no llama eating or dropping.
pub fn stand_still(edit valley: Valley, seconds: Int) {
  for _ in 0..seconds {
    valley.ticks += ticks_per_second
    valley.pass_second()
  }
}

// Whether they're the same in every detail, down to their luck.
pub fn are_alike(one: Valley, other: Valley) -> Bool {
  Valley { pasture, herds, llamas, licks, chain, won_at, traces, ticks, rng } = one
  (pasture, herds, llamas, licks) == (other.pasture, other.herds, other.llamas, other.licks)
    and (chain, won_at, traces, ticks) == (other.chain, other.won_at, other.traces, other.ticks)
    and rng.stand_in() == other.rng.stand_in()
}

// ## Beginnings and time

test "each number begins in its own way, and the same way every time" {
  number = Number(each(1, 7, 9999))
  valley = Valley.opening(number)
  expect valley.age() == 0 and valley.chain.rings >= 1 and not valley.is_won()
  expect are_alike(valley, Valley.opening(number)) and valley.llamas != Valley.opening(92).llamas
}

test "a valley's age counts from when it's first shown, and is rounded down" {
  var valley = Valley.opening(92), ages = List<Int>()
  for _ in 0..21 {
    ages.push(valley.age())
    valley.tick()
  }

  expect ages == List.filled(10, 0) + List.filled(10, 1) + [2]
}

test "the ice draws back, and then holds" {
  valley = Valley.new(1)
  rows = [0, 7500, 15_000, 1_000_000].map(ticks => at_tick(valley, ticks).ice_row())
  expect rows == [16, 12.5, 9, 9]
}

// ## Births

test "a cria is born for every two rings, with an empty belly, and grows up" {
  var valley = Valley.opening(92)
  expect valley.chain.rings == 2 and valley.llamas.size == 21
  run(edit valley, 10)
  cria = valley.llamas[21]
  expect cria.growth < 0.01
    and valley.pasture.hunger(cria.id) == 100
    and plain_total(valley) == 600_000

  _ = run_watched(edit valley, 610)
  expect valley.llamas[21].growth == 1
  expect valley.llamas.size <= 21 + valley.chain.rings / 2
}

// The llamas carry a meal each to this spot, in no time at all.
fn plant_ring(edit valley: Valley, spot: Spot) {
  for id in 0..6 {
    for index in 0..grid.plot_count { _ = valley.pasture.graze(id, Spot.from_index(index)) }
    for _ in 0..6 { valley.pasture.digest(id, 250) }
    expect valley.pasture.relieve(id, 0, spot)
  }
}

test "with rings to spare, crias still come three minutes apart, and to each herd in turn" {
  var valley = Valley.new(1), births = List<(Int, HerdId)>()
  for k in 0..6 {
    plant_ring(edit valley, Spot { x: 32 + k % 2 * 18, y: 30 + k / 2 * 16 })
  }

  for second in 1..=560 {
    count = valley.llamas.size
    run(edit valley, 1)
    if second == 59 { expect valley.chain.rings == 6 }
    for cria in valley.llamas[count..] { births.push((second, cria.herd)) }
  }

  expect births == [(180, 0), (360, 1), (540, 2)]
}

// ## The chain and the win

test "a valley remembers how old it was when it was won" {
  var valley = just_won()
  age = valley.age()
  for _ in 0..1500 {
    expect valley.age_at_win() == age
    run(edit valley, 1)
  }
}

test "a valley is sound in the moment before its chain counts a pile that's started in the green" {
  var valley = Valley.opening(92)
  spot = Spot { x: 40, y: 40 }
  take_root(edit valley, spot, 4)
  for _ in 0..5 { valley.tick() }
  expect valley.pasture.relieve(0, 0, spot)
  expect valley.chain.rings == 2 and Chain.of(valley.pasture, valley.ice_row()).rings == 3
  expect valley.is_sound()
}

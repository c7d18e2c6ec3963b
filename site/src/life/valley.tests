import ../snapshot { Snapshot }
import ./model { plain_total, run_watched }
import ./samples { coax, just_won, run, take_root }

// ## Helpers that other files' tests need, and that use a valley's private fields

// Changes the pasture with no llama's help.
pub fn tamper(edit valley: Valley, change: fn(edit Pasture, edit Rng)) {
  change(edit valley.pasture, edit valley.rng)
}

pub fn at_tick(valley: Valley, ticks: Int) -> Valley { Valley { ..valley, ticks } }

// Time passes with no llama eating or dropping.
pub fn stand_still(edit valley: Valley, seconds: Int) {
  for _ in 0..seconds {
    valley.ticks += ticks_per_second
    valley.pass_second()
  }
}

// Whether they're the same in every detail, down to their luck.
pub fn are_alike(one: Valley, other: Valley) -> Bool {
  Valley { pasture, herds, llamas, licks, chain, won_at, traces, ticks, rng } = one
  (pasture, herds, llamas, licks) == (other.pasture, other.herds, other.llamas, other.licks)
    and (chain, won_at, traces, ticks) == (other.chain, other.won_at, other.traces, other.ticks)
    and rng.stand_in() == other.rng.stand_in()
}

// ## Tests

test "the ice draws back, and then holds" {
  valley = Valley.new(1)
  rows = [0, 7500, 15_000, 1_000_000].map(ticks => at_tick(valley, ticks).ice_row())
  expect rows == [16, 12.5, 9, 9]
}

test "a cria is born for every two rings, with an empty belly, and grows up" {
  var valley = Valley.opening(92)
  expect valley.chain.rings == 2 and valley.llamas.size == 21
  run(edit valley, 10)
  cria = valley.llamas[21]
  expect cria.growth < 0.01
    and valley.pasture.hunger(cria.id) == 100
    and plain_total(valley) == 600_000

  _ = run_watched(edit valley, 610)
  expect valley.llamas[21].growth == 1
  expect valley.llamas.size <= 21 + valley.chain.rings / 2
}

// Herds used to wait for ever by stubble that was too short to bite, or by grass under the ice.
// Some hunger is real, since the best grass is often by fresh piles.
test "in three hours, no herd stays starving for ten minutes" {
  set_time_limit(10m)
  var valley = Valley.new(each(1, 2, 3)), seconds_starving = [0, 0, 0]
  for round in 0..1080 {
    if round < 150 { coax(edit valley) }
    run(edit valley, 10)
    for id in 0..herd_count {
      seconds_starving[id] = if valley.outlook(id).hunger > 80 {
        seconds_starving[id] + 10
      } else {
        0
      }

      expect seconds_starving[id] < 600
    }
  }

  expect plain_total(valley) == 600_000
}

const hour = 3600

// The seconds that each herd has starved for, on end and in all.
data Famine { on_end: [Int; herd_count] = [0; 3], in_all: [Int; herd_count] = [0; 3] }

// Runs the valley for a second, by the end of which no herd may have starved for ten minutes.
fn Famine.watch_second(edit self, edit valley: Valley) {
  run(edit valley, 1)
  expect valley.age() < 0 or valley.age() % 60 != 0 or valley.is_sound()
  for id in 0..herd_count {
    members = valley.llamas.filter(animal => animal.herd == id)
    if members.sum(animal => valley.pasture.hunger(animal.id)) > 80 * members.size {
      @on_end[id] += 1
      @in_all[id] += 1
    } else {
      @on_end[id] = 0
    }

    expect @on_end[id] < 600
  }
}

test "left alone for eight hours, the page's valley still feeds its herds" {
  set_time_limit(20m)
  var valley = Valley.opening(92), famine = Famine {}
  for _ in 0..7 * hour { famine.watch_second(edit valley) }
  famine.in_all.fill(0)
  for _ in 0..hour { famine.watch_second(edit valley) }
  expect famine.in_all.all(seconds => seconds < hour / 10)
  expect plain_total(valley) == 600_000

  // By now some paths have faded to the smallest floats that there are.
  text = Snapshot { number: 92, is_paused: false, between_ticks: 0.0, valley }.text()
  expect Snapshot.read(text) is some(back) and are_alike(back.valley, valley)
  expect text.size < snapshot.most_bytes / 4
}

fn somewhere_on_floor(edit rng: Rng) -> Vec2 {
  loop {
    at = vec2(F32(rng.float()) * F32(grid.columns), F32(rng.float()) * F32(grid.rows))
    if terrain.past_edge(at) < 0 { return at }
  }
}

test "herds that are led all over the floor after a win are still fed in the eighth hour" {
  set_time_limit(40m)
  seed = each(1, 2, 3)
  var valley = Valley.new(seed), whim = random.new(seed), famine = Famine {}
  while not valley.chain.has_reached_ice() {
    expect valley.seconds() < 3600
    coax(edit valley)
    for _ in 0..10 { famine.watch_second(edit valley) }
  }

  for _ in 0..8 * hour / 5 {
    for id in 0..herd_count {
      if valley.herds[id].plan == :resting { valley.lead(id, somewhere_on_floor(edit whim)) }
    }

    for _ in 0..5 { famine.watch_second(edit valley) }
  }

  expect plain_total(valley) == 600_000
}

// The llamas carry a meal each to this spot, in no time at all.
fn plant_ring(edit valley: Valley, spot: Spot) {
  for id in 0..6 {
    for index in 0..grid.plot_count { _ = valley.pasture.graze(id, Spot.from_index(index)) }
    for _ in 0..6 { valley.pasture.digest(id, 250) }
    expect valley.pasture.relieve(id, 0, spot)
  }
}

test "with rings to spare, crias still come three minutes apart, and to each herd in turn" {
  var valley = Valley.new(1), births = List<(Int, HerdId)>()
  for k in 0..6 {
    plant_ring(edit valley, Spot { x: 32 + k % 2 * 18, y: 30 + k / 2 * 16 })
  }

  for second in 1..=560 {
    count = valley.llamas.size
    run(edit valley, 1)
    if second == 59 { expect valley.chain.rings == 6 }
    for cria in valley.llamas[count..] { births.push((second, cria.herd)) }
  }

  expect births == [(180, 0), (360, 1), (540, 2)]
}

test "a valley's age counts from when it's first shown, and is rounded down" {
  var valley = Valley.opening(92), ages = List<Int>()
  for _ in 0..21 {
    ages.push(valley.age())
    valley.tick()
  }

  expect ages == List.filled(10, 0) + List.filled(10, 1) + [2]
}

test "a valley remembers how old it was when it was won" {
  var valley = just_won()
  age = valley.age()
  for _ in 0..1500 {
    expect valley.age_at_win() == age
    run(edit valley, 1)
  }
}

test "valley 92 is as it has always been, when it's first shown and ten minutes later" {
  var valley = Valley.opening(92)
  expect valley.chain.rings == 2 and valley.llamas.size == 21
  run(edit valley, 600)
  expect valley.age() == 600 and valley.chain.rings == 3 and valley.llamas.size == 22
  expect valley.pasture.ledger.totals()
    == nutrients.Totals { soil: 400_285, plants: 173_654, animals: 23_430, dung: 2631 }
}

test "each number begins in its own way, and the same way every time" {
  number = Number(each(1, 7, 9999))
  valley = Valley.opening(number)
  expect valley.age() == 0 and valley.chain.rings >= 1 and not valley.is_won()
  expect are_alike(valley, Valley.opening(number)) and valley.llamas != Valley.opening(92).llamas
}

test "a valley is sound in the moment before its chain counts a pile that's started in the green" {
  var valley = Valley.opening(92)
  spot = Spot { x: 40, y: 40 }
  take_root(edit valley, spot, 4)
  for _ in 0..5 { valley.tick() }
  expect valley.pasture.relieve(0, 0, spot)
  expect valley.chain.rings == 2 and Chain.of(valley.pasture, valley.ice_row()).rings == 3
  expect valley.is_sound()
}

// These figures are from before a pennant said where a pile goes.
test "a valley that only has salt, or a pennant in the stream, goes as it always has" {
  var salted = Valley.opening(92), waded = copy salted
  salted.toggle_lick(vec2(36.5, 60.5))
  run(edit salted, 600)
  expect salted.pasture.ledger.totals()
    == nutrients.Totals { soil: 398_103, plants: 175_652, animals: 20_234, dung: 6011 }

  waded.lead(2, vec2(51.5, 48.5))
  run(edit waded, 120)
  expect waded.pasture.ledger.totals()
    == nutrients.Totals { soil: 433_910, plants: 141_001, animals: 19_874, dung: 5215 }
}

test "valley 92, left alone for an hour, is as it has always been" {
  set_time_limit(5m)
  var valley = Valley.opening(92)
  run(edit valley, hour)
  expect valley.chain.rings == 12 and valley.llamas.size == 27
  expect valley.pasture.ledger.totals()
    == nutrients.Totals { soil: 356_694, plants: 210_586, animals: 29_237, dung: 3483 }
}

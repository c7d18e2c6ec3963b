pub fn run(edit valley: Valley, seconds: Int) {
  for _ in 0..seconds * ticks_per_second { valley.tick() }
}

// These work the rules out again in plain arithmetic, and share no code with the pasture.
fn squared_paces(a: Spot, b: Spot) -> Int { (a.x - b.x).pow(2) + (a.y - b.y).pow(2) }

fn plain_smell(all: [piles.Pile], spot: Spot) -> Int {
  all.sum(pile => pile.smell * max(81 - squared_paces(pile.spot, spot), 0) / 81)
}

fn plain_total(valley: Valley) -> Int {
  ledger = valley.pasture.ledger
  ledger.plots.sum(plot => plot.soil + plot.plants + plot.dung)
    + ledger.bellies.sum(belly => belly.food + belly.waste)
}

// Runs the valley, and checks each bite and each new pile against where the llama really stands.
// Returns how many bites there were.
pub fn run_watched(edit valley: Valley, seconds: Int) -> Int {
  var bites = 0
  for _ in 0..seconds * ticks_per_second {
    (bellies, known) = (copy valley.pasture.ledger.bellies, copy valley.pasture.piles)
    valley.tick()
    var faded = known
    if valley.ticks % ticks_per_second == 0 { faded.fade() }
    for id, before in bellies {
      (animal, after) = (valley.llamas[id], valley.pasture.ledger.bellies[id])
      spot = terrain.spot_under(animal.at)
      expect terrain.past_edge(animal.at) < 0 and terrain.from_tarn(animal.at) > 0
      if after.food + after.waste > before.food + before.waste {
        bites += 1
        food_at_bite = before.food - (after.waste - before.waste)
        expect plain_smell(faded.all, spot) <= 8 + (100 - food_at_bite / 15) / 2
      }

      if after.waste < before.waste { check_dropping(valley, faded.all, animal.herd, spot) }
    }
  }

  expect plain_total(valley) == 600_000
  bites
}

fn check_dropping(valley: Valley, earlier: [piles.Pile], herd: HerdId, spot: Spot) {
  used = valley.pasture.piles.all.find_where(pile => squared_paces(pile.spot, spot) <= 4)
    else panic("a llama left dung away from any pile")
  if used >= earlier.size {
    expect not earlier.any(pile => pile.scents[herd] > 0 and squared_paces(pile.spot, spot) <= 289)
  }
}

test "living llamas keep the rules, wherever they stand" {
  var valley = Valley.new(each(1, 2))
  expect run_watched(edit valley, 240) > 1000
  expect valley.pasture.piles.all.size >= 3
}

test "left alone, the herds green the gravel at the meadow's edge, and go no farther" {
  var valley = Valley.new(1)
  bare = valley.pasture.ledger.plots.count(plot => plot.plants == 0)
  run(edit valley, 300)
  expect valley.pasture.ledger.plots.count(plot => plot.plants == 0) < bare - 100
  expect valley.pasture.piles.all.all(pile => pile.spot.y > 50)
}

test "llamas are drawn to the growth by a fresh pile, and turn it down" {
  var valley = Valley.new(1), has_recoiled = false
  for _ in 0..240 {
    run(edit valley, 1)
    if valley.llamas.any(animal => animal.activity == :recoiling) { has_recoiled = true }
  }

  expect has_recoiled
}

test "the ice draws back, and then holds" {
  var valley = Valley.new(1)
  rows = [0, 7500, 15_000, 1_000_000].map(ticks => Valley { ..valley, ticks }.ice_row())
  expect rows == [16, 12.5, 9, 9]
}

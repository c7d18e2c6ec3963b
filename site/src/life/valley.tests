import ../snapshot { Snapshot }

pub fn run(edit valley: Valley, seconds: Int) {
  for _ in 0..seconds * ticks_per_second { valley.tick() }
}

// These work the rules out again in plain arithmetic, and share no code with the pasture.
fn squared_paces(a: Spot, b: Spot) -> Int { (a.x - b.x).pow(2) + (a.y - b.y).pow(2) }

fn plain_smell(all: [piles.Pile], spot: Spot) -> Int {
  all.sum(pile => pile.smell * max(81 - squared_paces(pile.spot, spot), 0) / 81)
}

fn plain_total(valley: Valley) -> Int {
  ledger = valley.pasture.ledger
  ledger.plots.sum(plot => plot.soil + plot.plants + plot.dung)
    + ledger.bellies.sum(belly => belly.food + belly.waste)
}

fn plain_knows(pile: piles.Pile, herd: HerdId, spot: Spot) -> Bool {
  squared_paces(pile.spot, spot) <= (if pile.scents[herd] > 0 { 225 } else { 144 })
}

fn plain_fade(edit model: List<piles.Pile>) {
  for edit pile in model {
    if pile.smell > 0 { pile.smell -= 1 }
    for herd in 0..3 {
      if pile.scents[herd] > 0 { pile.scents[herd] -= 1 }
    }
  }
}

fn plain_drop(edit model: List<piles.Pile>, herd: HerdId, spot: Spot) {
  if not model.any(pile => plain_knows(pile, herd, spot)) { model.push(piles.Pile { spot }) }
  used = model.find_where(pile => squared_paces(pile.spot, spot) <= 4)
    else panic("a llama left dung away from any pile")
  model[used].smell = min(model[used].smell + 60, 160)
  model[used].scents[herd] = min(model[used].scents[herd] + 90, 300)
}

fn is_sent_to_most_familiar(model: [piles.Pile], animal: Llama) -> Bool {
  known = model.filter(pile => plain_knows(pile, animal.herd, terrain.spot_under(animal.at)))
  target = known.first_where(pile => (terrain.center_of(pile.spot) - animal.goal).length() < 3)
    else return false
  known.all(pile => pile.scents[animal.herd] <= target.scents[animal.herd])
}

fn plain_is_pulled(family: Herd, at: Vec2, clear_of_water: F32) -> Bool {
  (family.plan == :led or family.plan == :staying)
    and (family.site - at).length() <= 8
    and terrain.plain_paces_from_shore(family.site) >= clear_of_water
}

// Whether what a llama has just begun to do agrees with its herd's pennant. A tenth of a pace
// either side of 2.5 from the water doesn't matter.
fn heeds_pennant(model: [piles.Pile], animal: Llama, family: Herd) -> Bool {
  spot = terrain.spot_under(animal.at)
  needs_new_pile = not model.any(pile => plain_knows(pile, animal.herd, spot))
  is_pulled = needs_new_pile and plain_is_pulled(family, animal.at, 2.6)
  match animal.activity {
    :walking(:pennant) => needs_new_pile and plain_is_pulled(family, animal.at, 2.4)
    :walking(:dry_ground) => not is_pulled
    :relieving => not is_pulled or spot == terrain.spot_under(family.site)
    else => true
  }
}

// Runs the valley beside a plain model of its piles, which goes by each llama's real herd and
// place. It checks every bite, dropping, squat and walk to a pile or a pennant, and returns how
// many bites there were.
pub fn run_watched(edit valley: Valley, seconds: Int) -> Int {
  var bites = 0, model = copy valley.pasture.piles.all
  for _ in 0..seconds * ticks_per_second {
    bellies = copy valley.pasture.ledger.bellies
    activities = valley.llamas.map(animal => animal.activity)
    valley.tick()
    if valley.ticks % ticks_per_second == 0 { plain_fade(edit model) }
    for id, before in bellies {
      (animal, after) = (valley.llamas[id], valley.pasture.ledger.bellies[id])
      spot = terrain.spot_under(animal.at)
      expect terrain.past_edge(animal.at) < 0 and terrain.from_tarn(animal.at) > 0
      expect animal.at.y > terrain.ice_front(animal.at.x, valley.ice_row())
      expect (animal.pose_at(1).at() - animal.at).length() < 0.001
      if after.food + after.waste > before.food + before.waste {
        bites += 1
        food_at_bite = before.food - (after.waste - before.waste)
        expect plain_smell(model, spot) <= 8 + (100 - food_at_bite / 15) / 2
      }

      if after.waste < before.waste { plain_drop(edit model, animal.herd, spot) }
      if animal.activity == :walking(:pile) and activities[id] != :walking(:pile) {
        expect is_sent_to_most_familiar(model, animal)
      }

      family = valley.herds[animal.herd]
      if animal.activity != activities[id] { expect heeds_pennant(model, animal, family) }
      if animal.activity == :walking(:pennant) {
        expect family.plan is :led | :staying and animal.goal == family.site
      }
    }

    expect valley.pasture.piles.all == model
    expect valley.ticks < opening_ticks or valley.ticks % 37 != 0 or valley.is_sound()
  }

  expect plain_total(valley) == 600_000
  bites
}

test "living llamas keep the rules, wherever they stand" {
  var valley = Valley.new(each(1, 2))
  expect run_watched(edit valley, 240) > 1000
  expect valley.pasture.piles.all.size >= 3
}

test "left alone, the herds green the gravel at the meadow's edge, and go no farther" {
  var valley = Valley.new(1)
  bare = valley.pasture.ledger.plots.count(plot => plot.plants == 0)
  run(edit valley, 300)
  expect valley.pasture.ledger.plots.count(plot => plot.plants == 0) < bare - 100
  expect valley.pasture.piles.all.all(pile => pile.spot.y > 50)
}

test "llamas are drawn to the growth by a fresh pile, and turn it down" {
  var valley = Valley.new(1), has_recoiled = false
  for _ in 0..240 {
    run(edit valley, 1)
    if valley.llamas.any(animal => animal.activity == :recoiling) { has_recoiled = true }
  }

  expect has_recoiled
}

test "the ice draws back, and then holds" {
  var valley = Valley.new(1)
  rows = [0, 7500, 15_000, 1_000_000].map(ticks => Valley { ..valley, ticks }.ice_row())
  expect rows == [16, 12.5, 9, 9]
}

fn plants_around(valley: Valley, at: Vec2) -> Int {
  List
    .filled_by(grid.plot_count, index => Spot.from_index(index))
    .filter(spot => (terrain.center_of(spot) - at).length() < 14)
    .sum(spot => valley.pasture.ledger.at(spot).plants)
}

test "a lick on bare gravel draws a herd, which leaves a garden and wears the lick away" {
  var valley = Valley.new(each(1, 2, 3))
  lick = vec2(36, 60)
  valley.toggle_lick(lick)
  _ = run_watched(edit valley, 300)
  expect plants_around(valley, lick) > 3000

  // How soon it's gone depends on how often a herd happens to finish a meal in range.
  run(edit valley, 600)
  expect valley.licks.all.is_empty()
}

test "a lick that's too far from any grass draws nobody" {
  var valley = Valley.new(1)
  valley.toggle_lick(vec2(40, 22))
  run(edit valley, 200)
  expect valley.licks.all.map(lick => lick.salt) == [salt.whole_lick]
}

// This is what the page's hint advises.
test "a fed herd that's led to a lick that was too far to draw it uses that lick" {
  var valley = Valley.opening(92)
  lick = vec2(40, 22)
  valley.toggle_lick(lick)
  while valley.outlook(2).hunger > 25 { run(edit valley, 1) }
  expect valley.has_unnoticed_lick()

  valley.lead(2, lick)
  run(edit valley, 120)
  expect valley.licks.all.all(left => left.salt < salt.whole_lick)
  expect not valley.has_unnoticed_lick()
}

// A herd is led near the ice, which is out of the other herds' range. A lick is put down a little
// way off, before or after it arrives.
data Outing {
  herd: HerdId,
  x: Int where 20 <= it <= 90,
  y: Int where 5 <= it <= 25,
  across: Int where -5 <= it <= 5,
  along: Int where -5 <= it <= 5,
  is_lick_late: Bool,
}

test "a herd that's kept by a lick uses it, if it's within 8 paces" (seed: u8, outing: Outing) {
  set_time_limit(3m)
  var valley = Valley.new(seed)
  run(edit valley, 25)
  valley.lead(outing.herd, vec2(F32(outing.x), F32(outing.y)))
  site = valley.herds[outing.herd].site
  lick = terrain.nearest_footing(site + vec2(F32(outing.across), F32(outing.along)), 16)
  for round in 0..6 {
    if round == (if outing.is_lick_late { 3 } else { 0 }) { valley.toggle_lick(lick) }
    valley.lead(outing.herd, site)
    run(edit valley, 19)
  }

  // The shore can push a lick farther off than it was put.
  if (lick - site).length() < 7.9 {
    expect valley.licks.all.all(left => left.salt < salt.whole_lick)
  }
}

test "a herd that's kept between the tarn and the ice starts a pile, and uses a lick there" {
  var valley = Valley.new(54)
  run(edit valley, 25)
  shore = terrain.nearest_footing(vec2(62, 5), valley.ice_row())
  valley.lead(0, shore)
  for round in 0..6 {
    if round == 3 { valley.toggle_lick(shore) }
    valley.lead(0, shore)
    _ = run_watched(edit valley, 19)
  }

  expect valley.pasture.piles.all.any(pile => pile.spot.y < 32)
  expect valley.licks.all.all(left => left.salt < salt.whole_lick)
}

test "a herd goes where it's led, stays a while, and goes back to grass when it's hungry" {
  var valley = Valley.new(1)
  run(edit valley, 30)
  far_shore = vec2(76, 18)
  valley.lead(1, far_shore)
  run(edit valley, 38)
  expect valley.herds[1].plan == :staying
  expect (valley.outlook(1).center - far_shore).length() < 12
  expect valley.outlook(0).center.y > 60

  run(edit valley, 70)
  expect valley.outlook(1).center.y > 60
}

// Most of these are by the tarn, where there's little room between the water and the ice.
test "herds get to wherever they're led, from wherever they are" {
  places = [
    vec2(64, 23),
    vec2(64, 0),
    vec2(64, 31),
    vec2(50, 22),
    vec2(78, 22),
    vec2(-500, -500),
    vec2(500, 500),
  ]
  var valley = Valley.new(1)
  stride = each(1, 2, 3)
  for leg in 0..places.size {
    for id in 0..herd_count {
      valley.lead(id, places[(leg * stride + id * 2) % places.size])
    }

    for _ in 0..60 {
      led = valley.herds.filter(family => family.plan == :led)
      _ = run_watched(edit valley, 1)
      for was in led {
        if valley.herds[was.id].plan == :led { continue }
        expect valley.herds[was.id].plan == :staying
        expect (valley.outlook(was.id).center - was.site).length() < 8.5
      }
    }

    expect valley.herds.all(family => family.plan != :led)
  }
}

type Meddling = lick(i8, i8) | lead(HerdId, i8, i8) | wait

test "the rules hold whatever the viewer does" (seed: u8, deeds: [Meddling; 6]) {
  set_time_limit(3m)
  var valley = Valley.new(seed)
  run(edit valley, 25)
  for deed in deeds {
    match deed {
      :lick(x, y) => valley.toggle_lick(vec2(F32(x), F32(y)))
      :lead(id, x, y) => valley.lead(id, vec2(F32(x), F32(y)))
      :wait => {}
    }

    _ = run_watched(edit valley, 15)
  }
}

// A patient viewer, who keeps a lick a little above the top of the chain, or below a garden that's
// cut off, and leads a fed herd there if it settles down anywhere else.
pub fn coax(edit valley: Valley) {
  top = valley.chain.path.last()?.at.y else 88
  lowest_cut_off = valley.chain.cut_off.map(garden => garden.at.y).max()
  row = lowest_cut_off.map(y => y + 14) else (min(top, 88) - 17)
  if valley.licks.all.last().map(lick => (lick.at.y - row).abs() > 5) else true {
    valley.toggle_lick(vec2(42, row))
  }

  lick = valley.licks.all.last() else return
  for id in 0..herd_count {
    if valley.herds[id].plan == :resting and valley.outlook(id).hunger < 40 {
      valley.lead(id, lick.at)
    }
  }
}

test "salt, herding and patience bring the chain to the ice, but not quickly" {
  set_time_limit(3m)
  var valley = Valley.new(each(1, 2, 3))
  while not valley.chain.has_reached_ice() {
    expect valley.seconds() < 3600
    coax(edit valley)
    run(edit valley, 10)
  }

  expect valley.seconds() > 240 and valley.chain.path.size >= 4
}

test "a garden that the llamas leave grows trees, and the way to it is worn" {
  var valley = Valley.new(1)
  valley.toggle_lick(vec2(36, 60))
  run(edit valley, 120)
  expect valley.traces.trees.is_empty()
  expect valley.traces.wear[..70 * grid.columns].any(worn => worn > 0.2)
  expect valley.traces.wear[..45 * grid.columns].all(worn => worn == 0)

  // The herds would come back to eat it, so they're kept on the far side of the valley.
  for _ in 0..60 {
    for id in 0..herd_count { valley.lead(id, vec2(90, 92)) }
    run(edit valley, 10)
  }

  expect valley.traces.trees.any(
    tree => (tree.at - vec2(36, 60)).length() < 15 and tree.growth > 0.5
  )
}

test "a herd comes back to eat an island, once its smell has faded" {
  var valley = Valley.new(each(1, 2, 3)), has_come_back = false
  island = vec2(36, 60)
  valley.toggle_lick(island)
  run(edit valley, 120)
  for _ in 0..1200 {
    before = plants_around(valley, island)
    run(edit valley, 1)
    is_grazed =
      valley.herds.any(family => family.plan == :grazing and (family.site - island).length() < 12)
    if is_grazed and plants_around(valley, island) < before - 100 { has_come_back = true }
  }

  expect has_come_back
}

test "no herd settles in one place for good" {
  var valley = Valley.new(1), seconds_idle = [0, 0, 0]
  valley.toggle_lick(vec2(36, 60))
  for _ in 0..900 {
    run(edit valley, 1)
    for id, family in valley.herds {
      seconds_idle[id] = if family.plan == :grazing { 0 } else { seconds_idle[id] + 1 }
      expect seconds_idle[id] < 240
    }
  }
}

test "a cria is born for every two rings, with an empty belly, and grows up" {
  var valley = Valley.opening(92)
  expect valley.chain.rings == 2 and valley.llamas.size == 21
  run(edit valley, 10)
  cria = valley.llamas[21]
  expect cria.growth < 0.01
    and valley.pasture.hunger(cria.id) == 100
    and plain_total(valley) == 600_000

  _ = run_watched(edit valley, 610)
  expect valley.llamas[21].growth == 1
  expect valley.llamas.size <= 21 + valley.chain.rings / 2
}

// Herds used to wait for ever by stubble that was too short to bite, or by grass under the ice.
// Some hunger is real, since the best grass is often by fresh piles.
test "in three hours, no herd stays starving for ten minutes" {
  set_time_limit(10m)
  var valley = Valley.new(each(1, 2, 3)), seconds_starving = [0, 0, 0]
  for round in 0..1080 {
    if round < 150 { coax(edit valley) }
    run(edit valley, 10)
    for id in 0..herd_count {
      seconds_starving[id] = if valley.outlook(id).hunger > 80 {
        seconds_starving[id] + 10
      } else {
        0
      }

      expect seconds_starving[id] < 600
    }
  }

  expect plain_total(valley) == 600_000
}

const hour = 3600

// The seconds that each herd has starved for, on end and in all.
data Famine { on_end: [Int; herd_count] = [0; 3], in_all: [Int; herd_count] = [0; 3] }

// Runs the valley for a second, by the end of which no herd may have starved for ten minutes.
fn Famine.watch_second(edit self, edit valley: Valley) {
  run(edit valley, 1)
  expect valley.age() < 0 or valley.age() % 60 != 0 or valley.is_sound()
  for id in 0..herd_count {
    members = valley.llamas.filter(animal => animal.herd == id)
    if members.sum(animal => valley.pasture.hunger(animal.id)) > 80 * members.size {
      @on_end[id] += 1
      @in_all[id] += 1
    } else {
      @on_end[id] = 0
    }

    expect @on_end[id] < 600
  }
}

test "left alone for eight hours, the page's valley still feeds its herds" {
  set_time_limit(20m)
  var valley = Valley.opening(92), famine = Famine {}
  for _ in 0..7 * hour { famine.watch_second(edit valley) }
  famine.in_all.fill(0)
  for _ in 0..hour { famine.watch_second(edit valley) }
  expect famine.in_all.all(seconds => seconds < hour / 10)
  expect plain_total(valley) == 600_000

  // By now some paths have faded to the smallest floats that there are.
  text = Snapshot { number: 92, is_paused: false, between_ticks: 0.0, valley }.text()
  expect Snapshot.read(text) is some(back) and are_alike(back.valley, valley)
  expect text.size < snapshot.most_bytes / 4
}

fn somewhere_on_floor(edit rng: Rng) -> Vec2 {
  loop {
    at = vec2(F32(rng.float()) * F32(grid.columns), F32(rng.float()) * F32(grid.rows))
    if terrain.past_edge(at) < 0 { return at }
  }
}

test "herds that are led all over the floor after a win are still fed in the eighth hour" {
  set_time_limit(40m)
  seed = each(1, 2, 3)
  var valley = Valley.new(seed), whim = random.new(seed), famine = Famine {}
  while not valley.chain.has_reached_ice() {
    expect valley.seconds() < 3600
    coax(edit valley)
    for _ in 0..10 { famine.watch_second(edit valley) }
  }

  for _ in 0..8 * hour / 5 {
    for id in 0..herd_count {
      if valley.herds[id].plan == :resting { valley.lead(id, somewhere_on_floor(edit whim)) }
    }

    for _ in 0..5 { famine.watch_second(edit valley) }
  }

  expect plain_total(valley) == 600_000
}

// Time passes with no llama eating or dropping.
pub fn stand_still(edit valley: Valley, seconds: Int) {
  for _ in 0..seconds {
    valley.ticks += ticks_per_second
    valley.pass_second()
  }
}

// Whether a llama could stand with dry feet at any of 441 places, from one corner of the plot to
// the other.
fn plain_can_be_grazed(spot: Spot, ice_row: F32) -> Bool {
  for k in 0..441 {
    at = vec2(F32(spot.x), F32(spot.y)) + 0.001 + vec2(F32(k % 21), F32(k / 21)) * 0.0499
    if terrain.nearest_footing(at, ice_row) == at and terrain.from_water(at) >= 0 { return true }
  }

  false
}

// What a plot has gained, counting its soil and plants together.
fn gain(was: Valley, now: Valley, spot: Spot) -> Int {
  (before, after) = (was.pasture.ledger.at(spot), now.pasture.ledger.at(spot))
  after.soil + after.plants - before.soil - before.plants
}

fn all_spots() -> List<Spot> {
  List.filled_by(grid.plot_count, index => Spot.from_index(index))
}

test "in ten still minutes, the grazed meadow gains just what the plots out of reach lose" {
  start = Valley.new(1)
  var valley = copy start, lost = 0, gained = 0
  stand_still(edit valley, 600)
  expect valley.pasture.piles.all.is_empty()
  for spot in all_spots() {
    expect valley.pasture.ledger.at(spot).plants >= start.pasture.ledger.at(spot).plants
    if terrain.richness(spot) == 0 {
      expect valley.pasture.ledger.at(spot) == nutrients.Plot {}
    } else if plain_can_be_grazed(spot, 16) {
      gained += gain(start, valley, spot)
    } else {
      lost -= gain(start, valley, spot)
    }
  }

  expect lost > 0 and gained == lost
}

test "soil washes from every plot that's out of reach, and from no other, wherever the ice is" {
  set_time_limit(2m)
  var start = Valley.new(1)
  start.ticks = each(0, 3750, 7500, 11_250, 15_000)
  start.pasture = Pasture.new(List.filled(grid.plot_count, u8(1)))
  for _ in start.llamas { _ = start.pasture.add_animal() }
  var valley = copy start
  stand_still(edit valley, 10)

  // The ice draws back a little meanwhile, and a plot that it uncovers may have washed or not.
  for spot in all_spots() {
    gained = gain(start, valley, spot)
    if not plain_can_be_grazed(spot, valley.ice_row()) {
      expect gained < 0
    } else if plain_can_be_grazed(spot, start.ice_row()) {
      expect if terrain.richness(spot) == 0 { gained == 0 } else { gained >= 0 }
    }
  }
}

// The llamas carry a meal each to this spot, in no time at all.
fn plant_ring(edit valley: Valley, spot: Spot) {
  for id in 0..6 {
    for index in 0..grid.plot_count { _ = valley.pasture.graze(id, Spot.from_index(index)) }
    for _ in 0..6 { valley.pasture.digest(id, 250) }
    expect valley.pasture.relieve(id, 0, spot)
  }
}

test "with rings to spare, crias still come three minutes apart, and to each herd in turn" {
  var valley = Valley.new(1), births = List<(Int, HerdId)>()
  for k in 0..6 {
    plant_ring(edit valley, Spot { x: 32 + k % 2 * 18, y: 30 + k / 2 * 16 })
  }

  for second in 1..=560 {
    count = valley.llamas.size
    run(edit valley, 1)
    if second == 59 { expect valley.chain.rings == 6 }
    for cria in valley.llamas[count..] { births.push((second, cria.herd)) }
  }

  expect births == [(180, 0), (360, 1), (540, 2)]
}

// A ring takes root out to this many paces from a pile, on soil that's borrowed from the meadow.
// The valley then has one second to notice.
pub fn grow_garden(edit valley: Valley, pile: Spot, radius: F32) {
  expect valley.pasture.relieve(0, 0, pile)
  take_root(edit valley, pile, radius)
}

fn take_root(edit valley: Valley, pile: Spot, radius: F32) {
  spots = all_spots()
  for spot in spots {
    paces = (terrain.center_of(spot) - terrain.center_of(pile)).length()
    if paces < 3 or paces > radius + 0.5 or valley.pasture.ledger.at(spot).plants > 0 { continue }
    richest = spots.max_by(other => valley.pasture.ledger.at(other).soil) else panic("no plots")
    valley.pasture.wash(richest, spot, 45)
  }

  for _ in 0..9 { valley.pasture.pass_second(edit valley.rng) }
  run(edit valley, 1)
}

pub const top_pile = Spot { x: 43, y: 28 }

// Seven rings are linked, and the top one, whose radius is 4, is 10 paces from the ice.
pub fn one_pace_short() -> Valley {
  var valley = Valley.new(1)
  for (x, y) in [(40, 76), (56, 76), (40, 60), (24, 60), (40, 44), (24, 44)] {
    grow_garden(edit valley, Spot { x, y }, 4)
  }

  grow_garden(edit valley, top_pile, 4)
  valley
}

test "a ring that the herds have left for six minutes is still counted, and still tops the chain" {
  var valley = Valley.new(1)
  for y in [76, 60] { grow_garden(edit valley, Spot { x: 40, y }, 4) }
  for _ in 0..36 {
    for id in 0..herd_count { valley.lead(id, vec2(90, 92)) }
    run(edit valley, 10)
  }

  expect valley.pasture.piles.all[1]
    == piles.Pile { spot: Spot { x: 40, y: 60 }, smell: 0, scents: [0, 0, 0] }
  expect valley.chain.rings == 2 and valley.chain.cut_off.is_empty()
  expect valley.chain.path.map(garden => garden.at) == [vec2(40.5, 76.5), vec2(40.5, 60.5)]
}

test "a valley's age counts from when it's first shown, and is rounded down" {
  var valley = Valley.opening(92), ages = List<Int>()
  for _ in 0..21 {
    ages.push(valley.age())
    valley.tick()
  }

  expect ages == List.filled(10, 0) + List.filled(10, 1) + [2]
}

// A patient viewer has played until the chain is a second from reaching the ice.
pub fn about_to_win(number: Number) -> Valley {
  var valley = Valley.opening(number)
  loop {
    expect valley.age() < 3600 and valley.age_at_win() is none
    if valley.age() % 10 == 0 { coax(edit valley) }
    before = copy valley
    run(edit valley, 1)
    if valley.chain.has_reached_ice() { return before }
  }
}

pub fn just_won() -> Valley {
  var valley = about_to_win(92)
  run(edit valley, 1)
  valley
}

test "a valley remembers how old it was when it was won" {
  var valley = just_won()
  age = valley.age()
  for _ in 0..1500 {
    expect valley.age_at_win() == age
    run(edit valley, 1)
  }
}

test "valley 92 is as it has always been, when it's first shown and ten minutes later" {
  var valley = Valley.opening(92)
  expect valley.chain.rings == 2 and valley.llamas.size == 21
  run(edit valley, 600)
  expect valley.age() == 600 and valley.chain.rings == 3 and valley.llamas.size == 22
  expect valley.pasture.ledger.totals()
    == nutrients.Totals { soil: 400_285, plants: 173_654, animals: 23_430, dung: 2631 }
}

// Whether they're the same in every detail, down to their luck.
pub fn are_alike(one: Valley, other: Valley) -> Bool {
  Valley { pasture, herds, llamas, licks, chain, won_at, traces, ticks, rng } = one
  (pasture, herds, llamas, licks) == (other.pasture, other.herds, other.llamas, other.licks)
    and (chain, won_at, traces, ticks) == (other.chain, other.won_at, other.traces, other.ticks)
    and rng.stand_in() == other.rng.stand_in()
}

test "each number begins in its own way, and the same way every time" {
  number = Number(each(1, 7, 9999))
  valley = Valley.opening(number)
  expect valley.age() == 0 and valley.chain.rings >= 1 and not valley.is_won()
  expect are_alike(valley, Valley.opening(number)) and valley.llamas != Valley.opening(92).llamas
}

test "a valley is sound in the moment before its chain counts a pile that's started in the green" {
  var valley = Valley.opening(92)
  spot = Spot { x: 40, y: 40 }
  take_root(edit valley, spot, 4)
  for _ in 0..5 { valley.tick() }
  expect valley.pasture.relieve(0, 0, spot)
  expect valley.chain.rings == 2 and Chain.of(valley.pasture, valley.ice_row()).rings == 3
  expect valley.is_sound()
}

// ## The pennant

// The piles that the herd has used, of those after the first `old_count`.
fn new_piles(valley: Valley, herd: HerdId, old_count: Int) -> List<Spot> {
  valley.pasture.piles.all[old_count..].filter(pile => pile.scents[herd] > 0).map(pile => pile.spot)
}

test "a herd that's led starts its pile on the pennant's plot, unless that's by water" {
  (number, herd, tapped, expected) = each(
    (92, 2, Spot { x: 36, y: 45 }, Spot { x: 36, y: 45 }),
    (92, 1, Spot { x: 72, y: 48 }, Spot { x: 72, y: 48 }),
    (7, 0, Spot { x: 30, y: 40 }, Spot { x: 30, y: 40 }),
    (92, 2, Spot { x: 4, y: 45 }, Spot { x: 12, y: 45 }),
    (92, 2, Spot { x: 51, y: 48 }, Spot { x: 46, y: 49 }),
  )
  var valley = Valley.opening(Number(number))
  old_count = valley.pasture.piles.all.size
  valley.lead(HerdId(herd), terrain.center_of(tapped))
  _ = run_watched(edit valley, 30)
  expect new_piles(valley, HerdId(herd), old_count) == [expected]

  while valley.herds[herd].pennant() is not none { _ = run_watched(edit valley, 1) }
  expect new_piles(valley, HerdId(herd), old_count) == [expected] and valley.is_sound()
}

pub const pennant_plot = Spot { x: 36, y: 45 }

// In valley 92, the first blue llama has just set off to start a pile on `pennant_plot`.
pub fn just_set_off() -> (Valley, Size) {
  var valley = Valley.opening(92)
  valley.lead(2, terrain.center_of(pennant_plot))
  loop {
    expect valley.age() < 30
    valley.tick()
    if valley.llamas.find_where(animal => animal.activity == :walking(:pennant)) is some(id) {
      return (valley, id)
    }
  }
}

test "the whole herd adds to the pile at its pennant, and a ring grows around that plot" {
  var valley = just_set_off().0, users = Set<Size>()
  while valley.herds[2].pennant() is not none {
    bellies = copy valley.pasture.ledger.bellies
    valley.tick()
    for id, before in bellies {
      is_there = pennant_plot.is_within(2, terrain.spot_under(valley.llamas[id].at))
      if is_there and valley.pasture.ledger.bellies[id].waste < before.waste { users.add(id) }
    }
  }

  expect users.size == 7
  run(edit valley, 60)
  gardens = valley.chain.path + valley.chain.cut_off
  expect gardens.any(garden => garden.at == terrain.center_of(pennant_plot))
}

test "a pennant that's moved while a llama walks to it gets no pile where it was" {
  var valley = just_set_off().0
  valley.lead(2, vec2(30.5, 25.5))
  expect valley.llamas.all(animal => animal.activity != :walking(:pennant))
  _ = run_watched(edit valley, 120)
  spots = valley.pasture.piles.all.map(pile => pile.spot)
  expect not spots.has(pennant_plot) and spots.has(Spot { x: 30, y: 25 })
}

test "a llama that has begun to squat finishes there, though the pennant is moved beside it" {
  start = just_set_off().0
  var valley = copy start
  while valley.llamas.all(animal => animal.herd != 2 or animal.activity != :relieving) {
    valley.tick()
  }

  valley.lead(2, vec2(31.5, 45.5))
  _ = run_watched(edit valley, 3)
  expect new_piles(valley, 2, start.pasture.piles.all.size) == [pennant_plot]
}

// These figures are from before a pennant said where a pile goes.
test "a valley that only has salt, or a pennant in the stream, goes as it always has" {
  var salted = Valley.opening(92), waded = copy salted
  salted.toggle_lick(vec2(36.5, 60.5))
  run(edit salted, 600)
  expect salted.pasture.ledger.totals()
    == nutrients.Totals { soil: 398_103, plants: 175_652, animals: 20_234, dung: 6011 }

  waded.lead(2, vec2(51.5, 48.5))
  run(edit waded, 120)
  expect waded.pasture.ledger.totals()
    == nutrients.Totals { soil: 433_910, plants: 141_001, animals: 19_874, dung: 5215 }
}

// These are 4.7, 4.5 and 3.5 paces from the tarn's ends.
test "a pennant on dry gravel by the tarn gets its pile" {
  tapped = each(Spot { x: 49, y: 21 }, Spot { x: 78, y: 23 }, Spot { x: 50, y: 22 })
  var valley = Valley.opening(92)
  old_count = valley.pasture.piles.all.size
  valley.lead(2, terrain.center_of(tapped))
  while valley.herds[2].pennant() is not none { _ = run_watched(edit valley, 1) }
  expect new_piles(valley, 2, old_count) == [tapped] and valley.is_sound()
}

// These are 1.5 paces from the tarn, and 2.2 from a bend of the stream.
test "no llama walks to a pennant that's by the water" {
  tapped = each(Spot { x: 52, y: 22 }, Spot { x: 66, y: 67 })
  var valley = Valley.opening(92)
  valley.lead(2, terrain.center_of(tapped))
  while valley.herds[2].pennant() is not none {
    valley.tick()
    expect valley.llamas.all(animal => animal.activity != :walking(:pennant))
  }

  expect valley.pasture.piles.all.all(pile => pile.spot != tapped)
}

test "valley 92, left alone for an hour, is as it has always been" {
  set_time_limit(5m)
  var valley = Valley.opening(92)
  run(edit valley, hour)
  expect valley.chain.rings == 12 and valley.llamas.size == 27
  expect valley.pasture.ledger.totals()
    == nutrients.Totals { soil: 356_694, plants: 210_586, animals: 29_237, dung: 3483 }
}

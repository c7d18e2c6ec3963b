import math
import shading { direction, vec2 }
import ../rules/grid
import ./samples { run }
import ./valley { Valley }

const ice_row: F32 = 16

// Grass everywhere, with no piles and no llamas.
fn meadow(edit rng: Rng) -> Pasture {
  var ground = Pasture.new(List.filled(grid.plot_count, u8(1)))
  for _ in 0..20 { ground.pass_second(edit rng) }
  ground
}

// A llama that has digested a meal, which it ate far from here.
fn llama_with_urge(edit ground: Pasture, herd: HerdId, at: Vec2) -> Llama {
  id = ground.add_animal()
  for x in 0..grid.columns { _ = ground.graze(id, Spot { x, y: 99 }) }
  for _ in 0..4 { ground.digest(id, 250) }
  Llama(id, herd, at, 1)
}

// Returns the piles that got its dung.
fn let_relieve_itself(edit animal: Llama, edit ground: Pasture, edit rng: Rng) -> List<Spot> {
  var licks = Licks()
  family = Herd(animal.herd, animal.at)
  for _ in 0..100 {
    animal.tick(edit ground, edit licks, family, ice_row, edit rng)
    if ground.ledger.bellies[animal.id].waste == 0 { break }
  }

  ground.piles.all.map(pile => pile.spot).filter(spot => ground.ledger.at(spot).dung > 0)
}

test "a llama passes over an older, nearer and smellier pile for its own herd's" {
  herd = HerdId(each(0..3))
  var rng = random.new(1), ground = meadow(edit rng)
  (strangers, ours) = (Spot { x: 30, y: 60 }, Spot { x: 30, y: 42 })
  founder = ground.add_animal()
  for _ in 0..3 { expect ground.relieve(founder, (herd + 1) % 3, strangers) }
  expect ground.relieve(founder, herd, strangers)
  for _ in 0..2 { expect ground.relieve(founder, herd, ours) }

  var animal = llama_with_urge(edit ground, herd, vec2(30.5, 56.5))
  expect let_relieve_itself(edit animal, edit ground, edit rng) == [ours]
}

test "a llama starts a pile where it stands, if the walk to its herd's is a pace too long" {
  (row, used_row) = each((57, 42), (58, 58))
  var rng = random.new(1), ground = meadow(edit rng)
  expect ground.relieve(ground.add_animal(), 2, Spot { x: 30, y: 42 })

  var animal = llama_with_urge(edit ground, 2, vec2(30.5, F32(row) + 0.5))
  expect let_relieve_itself(edit animal, edit ground, edit rng) == [Spot { x: 30, y: used_row }]
}

test "a llama that's resting by any water soon starts a pile, and on dry ground" {
  set_time_limit(2m)
  ice: F32 = each(16, 9)
  var rng = random.new(1), start = meadow(edit rng), licks = Licks()
  id = start.add_animal()
  for x in 0..grid.columns { _ = start.graze(id, Spot { x, y: 99 }) }
  for _ in 0..2 { start.digest(id, 200) }

  // That's enough to send a resting llama to a pile, but not one that's on its way back to the
  // herd.
  expect 300 <= start.ledger.bellies[id].waste < 650
  for index in 0..grid.plot_count {
    at = terrain.center_of(Spot.from_index(index))
    if terrain.from_water(at) > 2.5 or terrain.nearest_footing(at, ice) != at { continue }
    var ground = copy start, animal = Llama(id, 0, at, 1), family = Herd(0, at)
    family.lead(at)
    for _ in 0..250 {
      if ground.piles.all.is_empty() { animal.tick(edit ground, edit licks, family, ice, edit rng) }
    }

    is_at_dry_pennant = animal.at == at and terrain.plain_paces_from_shore(at) > 2.4
    expect ground.piles.all.size == 1
    expect is_at_dry_pennant or terrain.from_water(animal.at) >= 2.5
  }
}

fn arrival(pile: Spot, from: Vec2, ice: F32) -> Vec2 {
  terrain.nearest_footing(foot_of(pile, from), ice)
}

// Otherwise it would be turned away again and again, and could never start a pile of its own. The
// first try can miss, where a wall or the shore is on that side of the pile.
test "a llama that's sent to a pile is on it by its second try, wherever the pile is" {
  ice: F32 = each(16, 9)
  places = List.filled_by(grid.plot_count * 4, k => {
    offset = vec2(F32(k % 2), F32(k / 2 % 2)) - 0.5
    terrain.nearest_footing(terrain.center_of(Spot.from_index(k / 4)) + offset * 0.99, ice)
  })

  for pile in Set.of(places.map(terrain.spot_under)) {
    for side in 0..12 {
      first =
        arrival(pile, terrain.center_of(pile) + direction(F32(side) * math.tau / 12) * 10, ice)
      tries = [first, arrival(pile, first, ice)]
      expect tries.any(at => pile.is_within(2, terrain.spot_under(at)))
    }
  }
}

test "llamas are drawn to the growth by a fresh pile, and turn it down" {
  var valley = Valley.new(1), has_recoiled = false
  for _ in 0..240 {
    run(edit valley, 1)
    if valley.llamas.any(animal => animal.activity == :recoiling) { has_recoiled = true }
  }

  expect has_recoiled
}

// ## The pennant

const pennant = vec2(30.5, 50.5)

fn led_to(site: Vec2) -> Herd {
  var family = Herd(0, site)
  family.lead(site)
  family
}

fn tick_for(edit animal: Llama, edit ground: Pasture, family: Herd, ticks: Int) {
  var licks = Licks(), rng = random.new(1)
  for _ in 0..ticks {
    animal.tick(edit ground, edit licks, family, ice_row, edit rng)
  }
}

fn pile_spots(ground: Pasture) -> List<Spot> { ground.piles.all.map(pile => pile.spot) }

test "a pennant pulls from 8 paces and no farther, on the way or settled, and only while it's up" {
  plan = each(herd.Plan.all)
  (row, is_near) = each((F32(58.5), true), (F32(58.51), false))
  var rng = random.new(1), ground = meadow(edit rng)
  var animal = llama_with_urge(edit ground, 0, vec2(30.5, row))
  tick_for(edit animal, edit ground, herd.with_plan(plan, pennant), 70)
  is_pulled = is_near and plan is :led | :staying
  expect pile_spots(ground) == [Spot { x: 30, y: if is_pulled { 50 } else { 58 } }]
}

test "a pennant pulls from just outside 2.5 paces of water, even a llama that's in the stream" {
  (paces, is_pulled) = each((F32(2.45), false), (F32(2.55), true))
  var rng = random.new(1), ground = meadow(edit rng), site = vec2(terrain.stream_x(70), 70)
  var animal = llama_with_urge(edit ground, 0, site)
  while terrain.plain_paces_from_shore(site) < paces { site.x -= 0.01 }
  tick_for(edit animal, edit ground, led_to(site), 1)
  expect animal.activity == :walking(if is_pulled { :pennant } else { :dry_ground })
}

test "a llama thinks again where it is, as soon as the pennant that it's walking to comes down" {
  var rng = random.new(1), ground = meadow(edit rng)
  var animal = llama_with_urge(edit ground, 0, vec2(30.5, 57.5))
  tick_for(edit animal, edit ground, led_to(pennant), 10)
  expect animal.activity == :walking(:pennant)

  stopped_at = animal.at
  tick_for(edit animal, edit ground, Herd(0, pennant), 23)
  expect animal.at == stopped_at and pile_spots(ground) == [Spot { x: 30, y: 55 }]
}

test "a known pile comes first, whether it's in reach of the llama or only of the pennant" {
  (row, first_errand) = each((64, Errand.pile), (35, Errand.pennant))
  var rng = random.new(1), ground = meadow(edit rng)
  known = Spot { x: 30, y: row }
  expect ground.relieve(ground.add_animal(), 0, known)

  var animal = llama_with_urge(edit ground, 0, vec2(30.5, 57.5))
  tick_for(edit animal, edit ground, led_to(pennant), 1)
  expect animal.activity == :walking(first_errand)
  tick_for(edit animal, edit ground, led_to(pennant), 110)
  expect pile_spots(ground) == [known] and ground.ledger.at(known).dung >= 1000
}

// Taps off the floor put pennants all along the walls and the ice, and in their corners. With the
// ice in these rows, the footing of one in the left corner is a third of a pace off, or on another
// plot.
test "any pennant that's clear of water, and no other, draws the slowest llama in one walk" {
  set_time_limit(5m)
  ice: F32 = each(16, 9.5, 9)
  var rng = random.new(1), start = meadow(edit rng), licks = Licks()
  id = llama_with_urge(edit start, 0, pennant).id
  for index in 0..grid.plot_count {
    tap = Spot.from_index(index)
    site = terrain.nearest_footing(vec2(F32(tap.x), F32(tap.y)), ice)
    paces = terrain.plain_paces_from_shore(site)
    var ground = copy start
    for side in 0..8 {
      from = terrain.nearest_footing(site + direction(F32(side) * math.tau / 8) * 7.9, ice)
      if (from - site).length() > 8 { continue }
      var animal = Llama(id, 0, from, 1), ticks = 1
      animal.tick(edit ground, edit licks, led_to(site), ice, edit rng)

      // A tenth of a pace either way doesn't matter, so long as a llama that sets off gets there.
      is_drawn = animal.activity == (if from == site { :relieving } else { :walking(:pennant) })
      expect if is_drawn { paces > 2.4 } else { paces < 2.6 }
      if not is_drawn { continue }
      while animal.activity != :relieving {
        animal.tick(edit ground, edit licks, led_to(site), ice, edit rng)
        ticks += 1
        expect animal.activity is :walking(:pennant) | :relieving and ticks < longest_walk
      }

      expect animal.at == site and animal.is_sound(ice)
    }

    if paces < 2.4 { continue }

    // A valley is only kept if the middle of each pile's plot is on the floor.
    expect terrain.is_on_floor(terrain.center_of(terrain.spot_under(site)), ice)
  }
}

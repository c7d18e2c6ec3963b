import math
import random
import shading { direction, vec2 }
import ../rules/grid { Spot }
import ../rules/pasture { Pasture }
import ../rules/piles { HerdId }
import ./llama { Errand, Llama, ice_row, llama_with_urge, longest_walk, meadow }
import ./model { run_watched }
import ./salt { Licks }
import ./samples { just_set_off, pennant_plot, run }
import ./valley { Number, Valley }

// ## One llama

const pennant_at = vec2(30.5, 50.5)

fn led_to(site: Vec2) -> Herd {
  var family = Herd(0, site)
  family.lead(site)
  family
}

fn tick_for(edit animal: Llama, edit ground: Pasture, family: Herd, ticks: Int) {
  var licks = Licks(), rng = random.new(1)
  for _ in 0..ticks {
    animal.tick(edit ground, edit licks, family, ice_row, edit rng)
  }
}

fn pile_spots(ground: Pasture) -> List<Spot> { ground.piles.all.map(pile => pile.spot) }

test "a pennant pulls from 8 paces and no farther, on the way or settled, and only while it's up" {
  plan = each(herd.Plan.all)
  (row, is_near) = each((F32(58.5), true), (F32(58.51), false))
  var rng = random.new(1), ground = meadow(edit rng)
  var animal = llama_with_urge(edit ground, 0, vec2(30.5, row))
  tick_for(edit animal, edit ground, herd.with_plan(plan, pennant_at), 70)
  is_pulled = is_near and plan is :led | :staying
  expect pile_spots(ground) == [Spot { x: 30, y: if is_pulled { 50 } else { 58 } }]
}

test "a pennant pulls from just outside 2.5 paces of water, even a llama that's in the stream" {
  (paces, is_pulled) = each((F32(2.45), false), (F32(2.55), true))
  var rng = random.new(1), ground = meadow(edit rng), site = vec2(terrain.stream_x(70), 70)
  var animal = llama_with_urge(edit ground, 0, site)
  while terrain.plain_paces_from_shore(site) < paces { site.x -= 0.01 }
  tick_for(edit animal, edit ground, led_to(site), 1)
  expect animal.activity == :walking(if is_pulled { :pennant } else { :dry_ground })
}

test "a llama thinks again where it is, as soon as the pennant that it's walking to comes down" {
  var rng = random.new(1), ground = meadow(edit rng)
  var animal = llama_with_urge(edit ground, 0, vec2(30.5, 57.5))
  tick_for(edit animal, edit ground, led_to(pennant_at), 10)
  expect animal.activity == :walking(:pennant)

  stopped_at = animal.at
  tick_for(edit animal, edit ground, Herd(0, pennant_at), 23)
  expect animal.at == stopped_at and pile_spots(ground) == [Spot { x: 30, y: 55 }]
}

test "a known pile comes first, whether it's in reach of the llama or only of the pennant" {
  (row, first_errand) = each((64, Errand.pile), (35, Errand.pennant))
  var rng = random.new(1), ground = meadow(edit rng)
  known = Spot { x: 30, y: row }
  expect ground.relieve(ground.add_animal(), 0, known)

  var animal = llama_with_urge(edit ground, 0, vec2(30.5, 57.5))
  tick_for(edit animal, edit ground, led_to(pennant_at), 1)
  expect animal.activity == :walking(first_errand)
  tick_for(edit animal, edit ground, led_to(pennant_at), 110)
  expect pile_spots(ground) == [known] and ground.ledger.at(known).dung >= 1000
}

// Taps off the floor put pennants all along the walls and the ice, and in their corners. With the
// ice in these rows, the footing of one in the left corner is a third of a pace off, or on another
// plot.
test "any pennant that's clear of water, and no other, draws the slowest llama in one walk" {
  set_time_limit(5m)
  ice: F32 = each(16, 9.5, 9)
  var rng = random.new(1), start = meadow(edit rng), licks = Licks()
  id = llama_with_urge(edit start, 0, pennant_at).id
  for index in 0..grid.plot_count {
    tap = Spot.from_index(index)
    site = terrain.nearest_footing(vec2(F32(tap.x), F32(tap.y)), ice)
    paces = terrain.plain_paces_from_shore(site)
    var ground = copy start
    for side in 0..8 {
      from = terrain.nearest_footing(site + direction(F32(side) * math.tau / 8) * 7.9, ice)
      if (from - site).length() > 8 { continue }
      var animal = Llama(id, 0, from, 1), ticks = 1
      animal.tick(edit ground, edit licks, led_to(site), ice, edit rng)

      // A tenth of a pace either way doesn't matter, so long as a llama that sets off gets there.
      is_drawn = animal.activity == (if from == site { :relieving } else { :walking(:pennant) })
      expect if is_drawn { paces > 2.4 } else { paces < 2.6 }
      if not is_drawn { continue }
      while animal.activity != :relieving {
        animal.tick(edit ground, edit licks, led_to(site), ice, edit rng)
        ticks += 1
        expect animal.activity is :walking(:pennant) | :relieving and ticks < longest_walk
      }

      expect animal.at == site and animal.is_sound(ice)
    }

    if paces < 2.4 { continue }

    // A valley is only kept if the middle of each pile's plot is on the floor.
    expect terrain.is_on_floor(terrain.center_of(terrain.spot_under(site)), ice)
  }
}

// ## In a whole valley

// The piles that the herd has used, of those after the first `old_count`.
fn new_piles(valley: Valley, herd: HerdId, old_count: Int) -> List<Spot> {
  valley.pasture.piles.all[old_count..].filter(pile => pile.scents[herd] > 0).map(pile => pile.spot)
}

test "a herd that's led starts its pile on the pennant's plot, unless that's by water" {
  (number, herd, tapped, expected) = each(
    (92, 2, Spot { x: 36, y: 45 }, Spot { x: 36, y: 45 }),
    (92, 1, Spot { x: 72, y: 48 }, Spot { x: 72, y: 48 }),
    (7, 0, Spot { x: 30, y: 40 }, Spot { x: 30, y: 40 }),
    (92, 2, Spot { x: 4, y: 45 }, Spot { x: 12, y: 45 }),
    (92, 2, Spot { x: 51, y: 48 }, Spot { x: 46, y: 49 }),
  )
  var valley = Valley.opening(Number(number))
  old_count = valley.pasture.piles.all.size
  valley.lead(HerdId(herd), terrain.center_of(tapped))
  _ = run_watched(edit valley, 30)
  expect new_piles(valley, HerdId(herd), old_count) == [expected]

  while valley.herds[herd].pennant() is not none { _ = run_watched(edit valley, 1) }
  expect new_piles(valley, HerdId(herd), old_count) == [expected] and valley.is_sound()
}

// These are 4.7, 4.5 and 3.5 paces from the tarn's ends.
test "a pennant on dry gravel by the tarn gets its pile" {
  tapped = each(Spot { x: 49, y: 21 }, Spot { x: 78, y: 23 }, Spot { x: 50, y: 22 })
  var valley = Valley.opening(92)
  old_count = valley.pasture.piles.all.size
  valley.lead(2, terrain.center_of(tapped))
  while valley.herds[2].pennant() is not none { _ = run_watched(edit valley, 1) }
  expect new_piles(valley, 2, old_count) == [tapped] and valley.is_sound()
}

// These are 1.5 paces from the tarn, and 2.2 from a bend of the stream.
test "no llama walks to a pennant that's by the water" {
  tapped = each(Spot { x: 52, y: 22 }, Spot { x: 66, y: 67 })
  var valley = Valley.opening(92)
  valley.lead(2, terrain.center_of(tapped))
  while valley.herds[2].pennant() is not none {
    valley.tick()
    expect valley.llamas.all(animal => animal.activity != :walking(:pennant))
  }

  expect valley.pasture.piles.all.all(pile => pile.spot != tapped)
}

test "the whole herd adds to the pile at its pennant, and a ring grows around that plot" {
  var valley = just_set_off().0, users = Set<Size>()
  while valley.herds[2].pennant() is not none {
    bellies = copy valley.pasture.ledger.bellies
    valley.tick()
    for id, before in bellies {
      is_there = pennant_plot.is_within(2, terrain.spot_under(valley.llamas[id].at))
      if is_there and valley.pasture.ledger.bellies[id].waste < before.waste { users.add(id) }
    }
  }

  expect users.size == 7
  run(edit valley, 60)
  gardens = valley.chain.path + valley.chain.cut_off
  expect gardens.any(garden => garden.at == terrain.center_of(pennant_plot))
}

test "a pennant that's moved while a llama walks to it gets no pile where it was" {
  var valley = just_set_off().0
  valley.lead(2, vec2(30.5, 25.5))
  expect valley.llamas.all(animal => animal.activity != :walking(:pennant))
  _ = run_watched(edit valley, 120)
  spots = valley.pasture.piles.all.map(pile => pile.spot)
  expect not spots.has(pennant_plot) and spots.has(Spot { x: 30, y: 25 })
}

test "a llama that has begun to squat finishes there, though the pennant is moved beside it" {
  start = just_set_off().0
  var valley = copy start
  while valley.llamas.all(animal => animal.herd != 2 or animal.activity != :relieving) {
    valley.tick()
  }

  valley.lead(2, vec2(31.5, 45.5))
  _ = run_watched(edit valley, 3)
  expect new_piles(valley, 2, start.pasture.piles.all.size) == [pennant_plot]
}

// The pennant is 14 paces from the blue herd's pile.
test "a llama that finds a known pile in reach when it gets to the pennant walks on in that tick" {
  var valley = Valley.opening(92)
  (tapped, amaru) = (Spot { x: 44, y: 59 }, 17)
  valley.lead(2, terrain.center_of(tapped))
  for _ in 0..119 { valley.tick() }
  for _ in 119..136 {
    expect valley.llamas[amaru].activity == :walking(:pennant)
    valley.tick()
  }

  arrived = copy valley.llamas[amaru]
  expect arrived.name() == "Amaru" and arrived.at == terrain.center_of(tapped)
  expect arrived.activity == :walking(:pile)
  while valley.herds[2].pennant() is not none {
    valley.tick()
    expect valley.llamas[amaru].activity != :relieving or valley.llamas[amaru].at != arrived.at
  }

  expect pile_spots(valley.pasture).has(Spot { x: 44, y: 73 })
  expect not pile_spots(valley.pasture).has(tapped)
}

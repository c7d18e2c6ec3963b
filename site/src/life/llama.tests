import math
import shading { direction, vec2 }
import ../rules/grid
import ./samples { run }
import ./valley { Valley }

pub const ice_row: F32 = 16

// Grass everywhere, with no piles and no llamas.
pub fn meadow(edit rng: Rng) -> Pasture {
  var ground = Pasture.new(List.filled(grid.plot_count, u8(1)))
  for _ in 0..20 { ground.pass_second(edit rng) }
  ground
}

// A llama that has digested a meal, which it ate far from here.
pub fn llama_with_urge(edit ground: Pasture, herd: HerdId, at: Vec2) -> Llama {
  id = ground.add_animal()
  for x in 0..grid.columns { _ = ground.graze(id, Spot { x, y: 99 }) }
  for _ in 0..4 { ground.digest(id, 250) }
  Llama(id, herd, at, 1)
}

// Returns the piles that got its dung.
fn let_relieve_itself(edit animal: Llama, edit ground: Pasture, edit rng: Rng) -> List<Spot> {
  var licks = Licks()
  family = Herd(animal.herd, animal.at)
  for _ in 0..100 {
    animal.tick(edit ground, edit licks, family, ice_row, edit rng)
    if ground.ledger.bellies[animal.id].waste == 0 { break }
  }

  ground.piles.all.map(pile => pile.spot).filter(spot => ground.ledger.at(spot).dung > 0)
}

test "a llama passes over an older, nearer and smellier pile for its own herd's" {
  herd = HerdId(each(0..3))
  var rng = random.new(1), ground = meadow(edit rng)
  (strangers, ours) = (Spot { x: 30, y: 60 }, Spot { x: 30, y: 42 })
  founder = ground.add_animal()
  for _ in 0..3 { expect ground.relieve(founder, (herd + 1) % 3, strangers) }
  expect ground.relieve(founder, herd, strangers)
  for _ in 0..2 { expect ground.relieve(founder, herd, ours) }

  var animal = llama_with_urge(edit ground, herd, vec2(30.5, 56.5))
  expect let_relieve_itself(edit animal, edit ground, edit rng) == [ours]
}

test "a llama starts a pile where it stands, if the walk to its herd's is a pace too long" {
  (row, used_row) = each((57, 42), (58, 58))
  var rng = random.new(1), ground = meadow(edit rng)
  expect ground.relieve(ground.add_animal(), 2, Spot { x: 30, y: 42 })

  var animal = llama_with_urge(edit ground, 2, vec2(30.5, F32(row) + 0.5))
  expect let_relieve_itself(edit animal, edit ground, edit rng) == [Spot { x: 30, y: used_row }]
}

test "a llama that's resting by any water soon starts a pile, and on dry ground" {
  set_time_limit(2m)
  ice: F32 = each(16, 9)
  var rng = random.new(1), start = meadow(edit rng), licks = Licks()
  id = start.add_animal()
  for x in 0..grid.columns { _ = start.graze(id, Spot { x, y: 99 }) }
  for _ in 0..2 { start.digest(id, 200) }

  // That's enough to send a resting llama to a pile, but not one that's on its way back to the
  // herd.
  expect 300 <= start.ledger.bellies[id].waste < 650
  for index in 0..grid.plot_count {
    at = terrain.center_of(Spot.from_index(index))
    if terrain.roughly_from_water(at) > 2.5 or terrain.nearest_footing(at, ice) != at { continue }
    var ground = copy start, animal = Llama(id, 0, at, 1), family = Herd(0, at)
    family.lead(at)
    for _ in 0..250 {
      if ground.piles.all.is_empty() { animal.tick(edit ground, edit licks, family, ice, edit rng) }
    }

    is_at_dry_pennant = animal.at == at and terrain.plain_paces_from_shore(at) > 2.4
    expect ground.piles.all.size == 1
    expect is_at_dry_pennant or terrain.roughly_from_water(animal.at) >= 2.5
  }
}

fn arrival(pile: Spot, from: Vec2, ice: F32) -> Vec2 {
  terrain.nearest_footing(foot_of(pile, from), ice)
}

// Otherwise it would be turned away again and again, and could never start a pile of its own. The
// first try can miss, where a wall or the shore is on that side of the pile.
test "a llama that's sent to a pile is on it by its second try, wherever the pile is" {
  ice: F32 = each(16, 9)
  places = List.filled_by(grid.plot_count * 4, k => {
    offset = vec2(F32(k % 2), F32(k / 2 % 2)) - 0.5
    terrain.nearest_footing(terrain.center_of(Spot.from_index(k / 4)) + offset * 0.99, ice)
  })

  for pile in Set.of(places.map(terrain.spot_under)) {
    for side in 0..12 {
      first =
        arrival(pile, terrain.center_of(pile) + direction(F32(side) * math.tau / 12) * 10, ice)
      tries = [first, arrival(pile, first, ice)]
      expect tries.any(at => pile.is_within(2, terrain.spot_under(at)))
    }
  }
}

test "llamas are drawn to the growth by a fresh pile, and turn it down" {
  var valley = Valley.new(1), has_recoiled = false
  for _ in 0..240 {
    run(edit valley, 1)
    if valley.llamas.any(animal => animal.activity == :recoiling) { has_recoiled = true }
  }

  expect has_recoiled
}

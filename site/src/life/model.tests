// A plain model of the rules, which whole valleys are run beside. It works them out again in plain
// arithmetic, and shares no code with the pasture.
import shading { Vec2, vec2 }
import ../rules/grid { Spot }
import ../rules/piles { HerdId }
import ./herd { Herd }
import ./llama { Llama }
import ./samples { run }
import ./terrain
import ./valley { Valley, ticks_per_second }

fn squared_paces(a: Spot, b: Spot) -> Int { (a.x - b.x).pow(2) + (a.y - b.y).pow(2) }

fn plain_smell(all: [piles.Pile], spot: Spot) -> Int {
  all.sum(pile => pile.smell * max(81 - squared_paces(pile.spot, spot), 0) / 81)
}

pub fn plain_total(valley: Valley) -> Int {
  ledger = valley.pasture.ledger
  ledger.plots.sum(plot => plot.soil + plot.plants + plot.dung)
    + ledger.bellies.sum(belly => belly.food + belly.waste)
}

fn plain_knows(pile: piles.Pile, herd: HerdId, spot: Spot) -> Bool {
  squared_paces(pile.spot, spot) <= (if pile.scents[herd] > 0 { 225 } else { 144 })
}

fn plain_fade(edit model: List<piles.Pile>) {
  for edit pile in model {
    if pile.smell > 0 { pile.smell -= 1 }
    for herd in 0..3 {
      if pile.scents[herd] > 0 { pile.scents[herd] -= 1 }
    }
  }
}

fn plain_drop(edit model: List<piles.Pile>, herd: HerdId, spot: Spot) {
  if not model.any(pile => plain_knows(pile, herd, spot)) { model.push(piles.Pile { spot }) }
  used = model.find_where(pile => squared_paces(pile.spot, spot) <= 4)
    else panic("a llama left dung away from any pile")
  model[used].smell = min(model[used].smell + 60, 160)
  model[used].scents[herd] = min(model[used].scents[herd] + 90, 300)
}

fn is_sent_to_most_familiar(model: [piles.Pile], animal: Llama) -> Bool {
  known = model.filter(pile => plain_knows(pile, animal.herd, terrain.spot_under(animal.at)))
  target = known.first_where(pile => (terrain.center_of(pile.spot) - animal.goal).length() < 3)
    else return false
  known.all(pile => pile.scents[animal.herd] <= target.scents[animal.herd])
}

fn plain_is_pulled(family: Herd, at: Vec2, least_paces: F32) -> Bool {
  (family.plan == :led or family.plan == :staying)
    and (family.site - at).length() <= 8
    and terrain.plain_paces_from_shore(family.site) >= least_paces
}

// Whether what a llama has just begun to do agrees with its herd's pennant. A tenth of a pace
// either side of 2.5 from the water doesn't matter.
fn heeds_pennant(model: [piles.Pile], animal: Llama, family: Herd) -> Bool {
  spot = terrain.spot_under(animal.at)
  needs_new_pile = not model.any(pile => plain_knows(pile, animal.herd, spot))
  is_pulled = needs_new_pile and plain_is_pulled(family, animal.at, 2.6)
  match animal.activity {
    :walking(:pennant) => needs_new_pile and plain_is_pulled(family, animal.at, 2.4)
    :walking(:dry_ground) => not is_pulled
    :relieving => not is_pulled or spot == terrain.spot_under(family.site)
    else => true
  }
}

// Runs the valley beside a plain model of its piles, which goes by each llama's real herd and
// place. It checks every bite, dropping, squat and walk to a pile or a pennant, and returns how
// many bites there were.
pub fn run_watched(edit valley: Valley, seconds: Int) -> Int {
  var bites = 0, model = copy valley.pasture.piles.all
  for _ in 0..seconds * ticks_per_second {
    bellies = copy valley.pasture.ledger.bellies
    activities = valley.llamas.map(animal => animal.activity)
    valley.tick()
    if valley.ticks % ticks_per_second == 0 { plain_fade(edit model) }
    for id, before in bellies {
      (animal, after) = (valley.llamas[id], valley.pasture.ledger.bellies[id])
      spot = terrain.spot_under(animal.at)
      expect terrain.past_edge(animal.at) < 0 and terrain.roughly_from_tarn(animal.at) > 0
      expect animal.at.y > terrain.ice_front(animal.at.x, valley.ice_row())
      expect (animal.pose_at(1).at() - animal.at).length() < 0.001
      if after.food + after.waste > before.food + before.waste {
        bites += 1
        food_at_bite = before.food - (after.waste - before.waste)
        expect plain_smell(model, spot) <= 8 + (100 - food_at_bite / 15) / 2
      }

      if after.waste < before.waste { plain_drop(edit model, animal.herd, spot) }
      if animal.activity == :walking(:pile) and activities[id] != :walking(:pile) {
        expect is_sent_to_most_familiar(model, animal)
      }

      family = valley.herds[animal.herd]
      if animal.activity != activities[id] { expect heeds_pennant(model, animal, family) }
      if animal.activity == :walking(:pennant) {
        expect family.plan is :led | :staying and animal.goal == family.site
      }
    }

    expect valley.pasture.piles.all == model

    // A valley is first shown at tick 1700, and none is kept before that.
    expect valley.ticks < 1700 or valley.ticks % 37 != 0 or valley.is_sound()
  }

  expect plain_total(valley) == 600_000
  bites
}

test "living llamas keep the rules, wherever they stand" {
  var valley = Valley.new(each(1, 2))
  expect run_watched(edit valley, 240) > 1000
  expect valley.pasture.piles.all.size >= 3
}

type Meddling = lick(i8, i8) | lead(HerdId, i8, i8) | wait

test "the rules hold whatever the viewer does" (seed: u8, deeds: [Meddling; 6]) {
  set_time_limit(3m)
  var valley = Valley.new(seed)
  run(edit valley, 25)
  for deed in deeds {
    match deed {
      :lick(x, y) => valley.toggle_lick(vec2(F32(x), F32(y)))
      :lead(id, x, y) => valley.lead(id, vec2(F32(x), F32(y)))
      :wait => {}
    }

    _ = run_watched(edit valley, 15)
  }
}

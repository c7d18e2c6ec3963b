// The ledger and the piles together. Whatever a llama decides to do, it can only eat through
// `graze` and only leave dung through `relieve`, so their rules hold for every llama.
import json { Json }
import math { tau }
import random { Rng }
import ./grid { Spot, plot_count }
import ./nutrients { Belly, Ledger, in_plot }
import ./piles { HerdId, Piles }

const bite_size = 45
const growth_per_second = 2

pub type Pasture { pub readonly ledger: Ledger, pub readonly piles: Piles }
  // Piles never move, and only droppings and time change their smells and scents.
  claim every method { piles.stay_put(old @piles.all, @piles.all) }
  claim every method except [relieve, pass_second] { @piles == old @piles }
  // Plants are only lost to grazing, and never their roots.
  claim every method except [graze] {
    every i in 0..plot_count { @ledger.plots[i].plants >= (old @ledger.plots)[i].plants }
  }
  claim every method { keeps_roots(old @ledger, @ledger) }
  // There's no other way to eat, to start a pile or to leave dung, so no method can go around the
  // rules of those two.
  claim every method except [graze] {
    every i, before in old @ledger.bellies { @ledger.bellies[i].food <= before.food }
  }
  claim every method except [relieve] {
    @piles.all.size == (old @piles.all).size
      and every i in 0..plot_count { @ledger.plots[i].dung <= (old @ledger.plots)[i].dung }
  }
  claim every method except [add_animal] { @ledger.bellies.size == (old @ledger.bellies).size }
  // Apart from a dropping or the washing, a plot only gains nutrients as a pile rots beside it.
  claim every method except [relieve, wash] {
    only_gains_by_piles(old @ledger, @ledger, old @piles)
  }

pub Pasture is Json

spec fn only_gains_by_piles(was: Ledger, now: Ledger, near: Piles) -> Bool {
  every i in 0..plot_count {
    in_plot(now.plots[i]) <= in_plot(was.plots[i]) or is_fed(i, was, near)
  }
}

// The plot is within 10 rows and columns of a pile that has dung to give it.
spec fn is_fed(index: Int, ledger: Ledger, near: Piles) -> Bool {
  any pile in near.all {
    ledger.at(pile.spot).dung > 0 and is_around(pile.spot, index)
  }
}

spec fn is_around(pile: Spot, index: Int) -> Bool {
  opaque

  (index % grid.columns - pile.x).abs() <= 10 and (index / grid.columns - pile.y).abs() <= 10
}

// No plot that has taken root goes back to gravel.
pub spec fn keeps_roots(was: Ledger, now: Ledger) -> Bool {
  every i in 0..plot_count { now.plots[i].plants >= min(was.plots[i].plants, 18) }
}

pub fn Pasture.new(richness: [u8]) -> Pasture {
  Pasture { ledger: Ledger.new(richness), piles: Piles() }
}

// ## Llamas

// 0 is a full stomach, and 100 is an empty one.
pub type Hunger = Int where 0 <= it <= 100

// The strongest smell that a llama will graze in.
pub fn tolerance(hunger: Hunger) -> Size { 8 + hunger / 2 }

// Hunger never makes a llama fussier, and even a starving one turns down a fresh pile.
pub proof fn hunger_lowers_standards(less: Hunger, more: Hunger) {
  claim if less <= more { tolerance(less) <= tolerance(more) }
  claim tolerance(more) < piles.smell_per_visit
  claim tolerance(0) == 8 and tolerance(100) == 58
}

pub fn Pasture.add_animal(edit self) -> Size {
  claim @ledger.plots == old @ledger.plots and @piles == old @piles
  claim result == (old @ledger.bellies).size
  claim @ledger.bellies == old @ledger.bellies + [Belly { food: 0, waste: 0 }]

  @ledger.add_animal()
}

pub fn Pasture.hunger(self, animal: Size) -> Hunger {
  require animal < @ledger.bellies.size
  claim if @ledger.bellies[animal].food == 0 { result == 100 }
  claim if @ledger.bellies[animal].food == nutrients.full { result == 0 }

  100 - @ledger.bellies[animal].food * 100 / nutrients.full
}

// The same, from the stomach: less food never means less tolerance.
pub proof fn emptier_bellies_bear_more(ground: Pasture, fuller: Size, emptier: Size) {
  require fuller < ground.ledger.bellies.size and emptier < ground.ledger.bellies.size
  claim if ground.ledger.bellies[emptier].food <= ground.ledger.bellies[fuller].food {
    tolerance(ground.hunger(fuller)) <= tolerance(ground.hunger(emptier))
  }
}

fn Pasture.is_put_off(self, animal: Size, spot: Spot) -> Bool {
  @piles.smell_at(spot) > tolerance(@hunger(animal))
}

pub type Bite = taken | too_smelly | nothing

pub fn Pasture.graze(edit self, animal: Size, spot: Spot) -> Bite {
  require animal < @ledger.bellies.size
  spec food = old @ledger.bellies[animal].food
  spec is_bearable = old @piles.smell_at(spot) <= tolerance(old @hunger(animal))

  // Nothing at all is eaten where the smell is too strong, and otherwise any llama with room eats.
  claim if not is_bearable { result == :too_smelly and identical(self, old self) }
  claim (result == :taken)
    == (is_bearable and old @ledger.at(spot).plants > nutrients.roots and food < nutrients.full)
  claim (result == :taken) == (@ledger.bellies[animal].food > food)

  // However hungry it is, it leaves the ring around a pile that's in regular use.
  claim every pile in old @piles.all {
    if pile.smell >= 90 and pile.spot.is_within(5, spot) { result == :too_smelly }
  }

  // Grazing touches no other plot, and never takes a garden back to gravel.
  claim every i in 0..plot_count {
    i == spot.index() or @ledger.plots[i] == (old @ledger.plots)[i]
  }

  claim @ledger.at(spot).plants >= min(old @ledger.at(spot).plants, nutrients.roots)
  claim every i, before in old @ledger.bellies { i == animal or @ledger.bellies[i] == before }

  if @is_put_off(animal, spot) { return :too_smelly }
  if @ledger.eat(animal, spot, bite_size) > 0 { :taken } else { :nothing }
}

pub fn Pasture.digest(edit self, animal: Size, most: u8) {
  claim @ledger.plots == old @ledger.plots and @piles == old @piles

  @ledger.digest(animal, most)
}

// Returns false if the llama has to walk to a pile first.
pub fn Pasture.relieve(edit self, animal: Size, herd: HerdId, spot: Spot) -> Bool {
  require animal < @ledger.bellies.size
  spec is_served = (old @piles.all).any(pile => pile.serves(herd, spot))
  spec is_on_pile = (old @piles.all).any(pile => pile.spot.is_within(2, spot))

  // A new pile is started exactly when the llama knows of none within reach.
  claim @piles.all.size == (old @piles.all).size + (if is_served { 0 } else { 1 })
  claim piles.are_visited(old @piles.all, @piles.all, herd, spot)

  // It's only turned away if it knows of a pile, and isn't there yet.
  claim result == (is_on_pile or not is_served)
  claim if result { @ledger.bellies[animal].waste == 0 } else { identical(self, old self) }

  // Dung only ever lands on a pile that the llama is standing on.
  claim every i in 0..plot_count {
    @ledger.plots[i] == (old @ledger.plots)[i]
      or any pile in @piles.all { pile.spot.index() == i and pile.spot.is_within(2, spot) }
  }

  // All of it lands there as dung, and it comes from this llama alone.
  claim if result {
    any pile in @piles.all {
      pile.spot.is_within(2, spot)
        and @ledger.at(pile.spot).dung
          == (old @ledger).at(pile.spot).dung + old @ledger.bellies[animal].waste
    }
  }

  claim every i, before in old @ledger.bellies { i == animal or @ledger.bellies[i] == before }
  claim every i in 0..plot_count { @ledger.plots[i].plants == (old @ledger.plots)[i].plants }

  used = @piles.visit(herd, spot) else return false
  @ledger.drop_dung(animal, used)
  true
}

// ## Time

// Plants grow, dung rots and smells fade.
pub fn Pasture.pass_second(edit self, edit rng: Rng) {
  claim piles.are_faded(old @piles.all, @piles.all)
  claim @ledger.bellies == old @ledger.bellies

  grow_everywhere(edit @ledger)
  for pile in @piles.all { rot_around(edit @ledger, pile.spot, edit rng) }
  @piles.fade()
}

// The pasture doesn't know the lie of the land, so it's told where soil washes from and to.
pub fn Pasture.wash(edit self, from: Spot, to: Spot, most: Size) { @ledger.wash(from, to, most) }

fn grow_everywhere(edit ledger: Ledger) {
  claim every i in 0..plot_count { in_plot(ledger.plots[i]) == in_plot((old ledger).plots[i]) }

  for index in 0..plot_count { ledger.grow(Spot.from_index(index), growth_per_second) }
}

// Beetles and rain carry a pile away a crumb at a time, and a large one faster than a small one.
fn rot_around(edit ledger: Ledger, pile: Spot, edit rng: Rng) {
  claim every i in 0..plot_count {
    in_plot(ledger.plots[i]) <= in_plot((old ledger).plots[i])
      or ((old ledger).at(pile).dung > 0 and is_around(pile, i))
  }

  for _ in 0..ledger.at(pile).dung.ceil_div(240) {
    ledger.rot(pile, resting_place(ledger, pile, edit rng), 12)
  }
}

// A crumb passes over the scalded ground at the pile's foot, and stops at the first plot that isn't
// rich yet. That's why a garden is a ring, and why it widens as the pile is fed.
fn resting_place(ledger: Ledger, pile: Spot, edit rng: Rng) -> Spot {
  claim is_around(pile, result.index())

  (angle, start, rich) = (rng.float() * tau, 2.9 + rng.float() * 1.6, rng.between(100, 200))
  var place = pile
  for hop in 0..12 {
    distance = start + F64(hop) / 2.0
    x = pile.x + (angle.cos() * distance).round().to_int_clamped(-10, 10)
    y = pile.y + (angle.sin() * distance).round().to_int_clamped(-10, 10)
    place = Spot.of(x, y) else break
    if ledger.at(place).soil + ledger.at(place).plants < rich { break }
  }

  place
}

// The valley's fixed supply of nutrients, and every way in which they can move. Other modules can
// only change a Ledger through these methods, so the total holds whatever they do.
import json { Json }
import ./grid { Spot, plot_count }

pub const supply = 600_000

// A plot's plants hold at most this much.
pub const lush = 100

// This much of a plot's plants is roots and stubble, which no llama can bite off.
pub const roots = 18

// A llama's stomach holds at most this much.
pub const full = 1500

pub data Plot { soil: Size = 0, plants: Size = 0, dung: Size = 0 }
pub Plot is Json { omits_defaults = true }

// `food` has been eaten, and `waste` has been digested and is waiting to be dropped.
pub data Belly { food: Size = 0, waste: Size = 0 } where food <= full

pub type Ledger { pub readonly plots: List<Plot>, pub readonly bellies: List<Belly> }
  where plots.size == plot_count
  // Nutrients in soil, plants, dung and animals always add up to the supply.
  claim @plots.sum(in_plot) + @bellies.sum(in_belly) == 600_000

pub Ledger is Json

pub fn in_plot(plot: Plot) -> Int { plot.soil + plot.plants + plot.dung }

fn in_belly(belly: Belly) -> Int { belly.food + belly.waste }

// Shares the whole supply out as soil, in proportion to each plot's richness.
pub fn Ledger.new(richness: [u8]) -> Ledger {
  require richness.size == plot_count

  whole = richness.sum(share => Int(share))
  if whole == 0 { panic("some plot has to be fertile") }
  var plots = List<Plot>(), carried = 0
  for at, share in richness {
    invariant plots.size == at and 0 <= carried < whole
    invariant plots.sum(in_plot) * whole + carried
      == supply * richness[..at].sum(earlier => Int(earlier))

    due = supply * Int(share) + carried
    plots.push(Plot { soil: due / whole })
    carried = due % whole
  }

  Ledger { plots, bellies: [] }
}

pub fn Ledger.at(self, spot: Spot) -> Plot { @plots[spot.index()] }

// What a llama could bite off here.
pub fn Plot.forage(self) -> Size { max(@plants - roots, 0) }

// Plants draw on the soil until they're lush, or hold as much as it does.
pub fn Ledger.grow(edit self, spot: Spot, most: u8) {
  claim @bellies == old @bellies
  claim every i in 0..plot_count { @plots[i].plants >= (old @plots)[i].plants }
  claim every i in 0..plot_count { @plots[i].dung == (old @plots)[i].dung }

  plot = @at(spot)
  amount = min(Int(most), min(lush - plot.plants, (plot.soil - plot.plants) / 2))
  if amount <= 0 { return }
  @plots[spot.index()] = Plot { ..plot, soil: plot.soil - amount, plants: plot.plants + amount }
}

// Some of the dung at `from` becomes soil at `to`.
pub fn Ledger.rot(edit self, from: Spot, to: Spot, most: u8) {
  claim @bellies == old @bellies
  claim every i in 0..plot_count { @plots[i].plants == (old @plots)[i].plants }
  claim every i in 0..plot_count { @plots[i].dung <= (old @plots)[i].dung }

  amount = min(Int(most), @at(from).dung)
  @plots[from.index()].dung -= amount
  @plots[to.index()].soil += amount
}

// Some of the soil at `from` becomes soil at `to`.
pub fn Ledger.wash(edit self, from: Spot, to: Spot, most: Size) {
  amount = min(most, @at(from).soil)
  @plots[from.index()].soil -= amount
  @plots[to.index()].soil += amount
}

// Returns how much was eaten.
pub fn Ledger.eat(edit self, animal: Size, spot: Spot, most: u8) -> Size {
  require animal < @bellies.size
  claim result == min(Int(most), min(old @at(spot).forage(), full - old @bellies[animal].food))
  claim @bellies[animal].food == old @bellies[animal].food + result
  claim @at(spot).plants == old @at(spot).plants - result
  claim every i in 0..plot_count { i == spot.index() or @plots[i] == (old @plots)[i] }

  amount = min(Int(most), min(@at(spot).forage(), full - @bellies[animal].food))
  @plots[spot.index()].plants -= amount
  @bellies[animal].food += amount
  amount
}

pub fn Ledger.digest(edit self, animal: Size, most: u8) {
  require animal < @bellies.size
  claim @plots == old @plots

  belly = @bellies[animal]
  amount = min(Int(most), belly.food)
  @bellies[animal] = Belly { food: belly.food - amount, waste: belly.waste + amount }
}

pub fn Ledger.drop_dung(edit self, animal: Size, spot: Spot) {
  require animal < @bellies.size
  claim @bellies[animal].waste == 0
  claim @at(spot).dung == old @at(spot).dung + old @bellies[animal].waste
  claim every i in 0..plot_count { i == spot.index() or @plots[i] == (old @plots)[i] }

  @plots[spot.index()].dung += @bellies[animal].waste
  @bellies[animal].waste = 0
}

// An animal arrives empty, so that it brings no nutrients into the valley. Returns its number.
pub fn Ledger.add_animal(edit self) -> Size {
  claim @plots == old @plots and @bellies == old @bellies + [Belly { food: 0, waste: 0 }]
  claim result == (old @bellies).size

  @bellies.push(Belly {})
  @bellies.size - 1
}

pub data Totals { soil: Int, plants: Int, animals: Int, dung: Int }

pub fn Ledger.totals(self) -> Totals {
  claim result.soil + result.plants + result.animals + result.dung == 600_000
  claim result.soil == @plots.sum(plot => plot.soil)
  claim result.plants == @plots.sum(plot => plot.plants)
  claim result.dung == @plots.sum(plot => plot.dung)
  claim result.animals == @bellies.sum(belly => belly.food + belly.waste)

  var soil = 0, plants = 0, dung = 0
  for at, plot in @plots {
    invariant soil + plants + dung == @plots[..at].sum(in_plot)

    soil += plot.soil
    plants += plot.plants
    dung += plot.dung
  }

  Totals { soil, plants, animals: @bellies.sum(in_belly), dung }
}

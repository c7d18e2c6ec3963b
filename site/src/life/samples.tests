// The valleys that tests start from, and the ways to make and measure one.
import shading { Vec2, vec2 }
import ../rules/grid { Spot }
import ../rules/piles { herd_count }
import ./terrain
import ./valley { Number, Valley, tamper, ticks_per_second }

pub fn run(edit valley: Valley, seconds: Int) {
  for _ in 0..seconds * ticks_per_second { valley.tick() }
}

pub fn all_spots() -> List<Spot> {
  List.filled_by(grid.plot_count, index => Spot.from_index(index))
}

pub fn plants_around(valley: Valley, at: Vec2) -> Int {
  all_spots()
    .filter(spot => (terrain.center_of(spot) - at).length() < 14)
    .sum(spot => valley.pasture.ledger.at(spot).plants)
}

// ## Valleys that have been played

// A patient viewer, who keeps a lick a little above the top of the chain, or below a garden that's
// cut off, and leads a fed herd there if it settles down anywhere else.
pub fn coax(edit valley: Valley) {
  top = valley.chain.path.last()?.at.y else 88
  lowest_cut_off = valley.chain.cut_off.map(garden => garden.at.y).max()
  row = lowest_cut_off.map(y => y + 14) else (min(top, 88) - 17)
  if valley.licks.all.last().map(lick => (lick.at.y - row).abs() > 5) else true {
    valley.toggle_lick(vec2(42, row))
  }

  lick = valley.licks.all.last() else return
  for id in 0..herd_count {
    if valley.herds[id].plan == :resting and valley.outlook(id).hunger < 40 {
      valley.lead(id, lick.at)
    }
  }
}

// A patient viewer has played until the chain is a second from reaching the ice.
pub fn about_to_win(number: Number) -> Valley {
  var valley = Valley.opening(number)
  loop {
    expect valley.age() < 3600 and valley.age_at_win() is none
    if valley.age() % 10 == 0 { coax(edit valley) }
    before = copy valley
    run(edit valley, 1)
    if valley.chain.has_reached_ice() { return before }
  }
}

pub fn just_won() -> Valley {
  var valley = about_to_win(92)
  run(edit valley, 1)
  valley
}

pub const pennant_plot = Spot { x: 36, y: 45 }

// In valley 92, the first blue llama has just set off to start a pile on `pennant_plot`.
pub fn just_set_off() -> (Valley, Size) {
  var valley = Valley.opening(92)
  valley.lead(2, terrain.center_of(pennant_plot))
  loop {
    expect valley.age() < 30
    valley.tick()
    if valley.llamas.find_where(animal => animal.activity == :walking(:pennant)) is some(id) {
      return (valley, id)
    }
  }
}

// ## Gardens that no llama made

// A ring takes root out to this many paces from a pile, on soil that's borrowed from the meadow.
// The valley then has one second to notice.
pub fn grow_garden(edit valley: Valley, pile: Spot, radius: F32) {
  tamper(edit valley, (edit ground, _) => { expect ground.relieve(0, 0, pile) })
  take_root(edit valley, pile, radius)
}

// The same, with no pile in its middle.
pub fn take_root(edit valley: Valley, pile: Spot, radius: F32) {
  spots = all_spots()
  tamper(edit valley, (edit ground, edit rng) => {
    for spot in spots {
      paces = (terrain.center_of(spot) - terrain.center_of(pile)).length()
      if paces < 3 or paces > radius + 0.5 or ground.ledger.at(spot).plants > 0 { continue }
      richest = spots.max_by(other => ground.ledger.at(other).soil) else panic("no plots")
      ground.wash(richest, spot, 45)
    }

    for _ in 0..9 { ground.pass_second(edit rng) }
  })

  run(edit valley, 1)
}

pub const top_pile = Spot { x: 43, y: 28 }

// Seven rings are linked, and the top one, whose radius is 4, is 10 paces from the ice.
pub fn one_pace_short() -> Valley {
  var valley = Valley.new(1)
  for (x, y) in [(40, 76), (56, 76), (40, 60), (24, 60), (40, 44), (24, 44)] {
    grow_garden(edit valley, Spot { x, y }, 4)
  }

  grow_garden(edit valley, top_pile, 4)
  valley
}

// The whole world, which moves on a tick at a time. It knows nothing of the page or the GPU.
import json { Json }
import random { Rng }
import shading { Vec2, vec2 }
import ../rules/grid { Spot }
import ../rules/pasture { Hunger, Pasture }
import ../rules/piles { HerdId, herd_count }
import ./chain { Chain }
import ./forage
import ./herd { Herd, Outlook }
import ./llama { Llama }
import ./runoff
import ./salt { Licks }
import ./terrain
import ./traces { Traces }
import ../rules/nutrients { Belly }

pub const ticks_per_second = 10

// The glacier's snout draws back from one row to the other over this many seconds.
const first_ice_row: F32 = 16
const last_ice_row: F32 = 9
const retreat_seconds: F32 = 1500

const first_sites: [Vec2; herd_count] = [vec2(16, 84), vec2(46, 93), vec2(86, 86)]
const first_llamas = herd_count * 7

// A cria is born for every so many rings on the gravel, until there are this many llamas.
const rings_per_cria = 2
const ticks_between_births = 180 * ticks_per_second
const most_llamas = 33

// The viewer first sees a valley when it has run for this long.
const opening_ticks = 170 * ticks_per_second

// `won_at` is the tick in which the chain first reached the ice.
pub type Valley {
  pub readonly pasture: Pasture,
  pub readonly herds: List<Herd>,
  pub readonly llamas: List<Llama> = [],
  pub readonly licks: Licks = Licks(),
  pub readonly chain: Chain = Chain {},
  won_at: Int? = none,
  pub readonly traces: Traces = Traces(),
  pub readonly ticks: Int = 0,
  rng: Rng,
}
  // A llama's place in `llamas` is its id, so each has a belly of its own. So it is with herds.
  claim @llamas.size == @pasture.ledger.bellies.size
  claim every place, animal in @llamas { animal.id == place }
  claim @herds.size == herd_count and every place, family in @herds { family.id == place }
  // Neither time nor the viewer takes a garden back to gravel, moves a pile, or takes a llama from
  // its herd.
  claim every method { pasture.keeps_roots(old @pasture.ledger, @pasture.ledger) }
  claim every method { piles.stay_put(old @pasture.piles.all, @pasture.piles.all) }
  claim every method {
    @llamas.size >= (old @llamas).size
      and every id, animal in old @llamas { @llamas[id].herd == animal.herd }
  }
  // A cria only comes by itself, on the stroke of every third minute.
  claim every pub method {
    @llamas.size == (old @llamas).size
      or (@llamas.size == (old @llamas).size + 1 and @ticks > old @ticks and @ticks % 1800 == 0)
  }
  claim @llamas.size <= 33
  // The chain that the page shows has no gaps, whatever sets it.
  claim @chain.path.is_empty() or chain.is_unbroken(@chain.path)
  // A valley is won exactly when its chain has at some time reached the ice.
  claim every method { @is_won() == (old @is_won() or @chain.has_reached_ice()) }
  claim if @chain.has_reached_ice() { @won_at is not none }
  // The time of a win is set as it happens, and never changes.
  claim every method {
    @won_at == old @won_at or (old @won_at is none and @won_at == @ticks)
  }
  // All that the viewer does to the pasture is done through the llamas, as time passes.
  claim every pub method except [tick] {
    identical(@pasture, old @pasture) and @ticks == old @ticks
  }

pub Valley is Json

pub fn Valley.new(seed: Int) -> Valley {
  claim result.llamas.size == 21 and result.ticks == 0 and not result.is_won()

  richness = List.filled_by(grid.plot_count, index => terrain.richness(Spot.from_index(index)))
  var valley = Valley {
    pasture: Pasture.new(richness),
    herds: List.filled_by(herd_count, id => Herd(id, first_sites[id])),
    rng: random.new(seed),
  }

  // The meadow is fully grown before the llamas come.
  for _ in 0..50 { valley.pasture.pass_second(edit valley.rng) }
  for k in 0..first_llamas {
    valley.add_llama(k % herd_count, first_sites[k % herd_count], 1)
  }

  valley
}

// A valley's number sets its herds' luck.
pub const last_number = 9999
pub type Number = Int where 1 <= it <= last_number

// The valley as the viewer first sees it. Somebody left a lick out a while ago, so that there's a
// garden to show the way. slow/every_number.stet checks that there is, whatever the number.
pub fn Valley.opening(number: Number) -> Valley {
  var valley = Valley.new(number)
  valley.toggle_lick(vec2(44, 74))
  for _ in 0..opening_ticks { valley.tick() }
  valley
}

fn Valley.add_llama(edit self, herd: HerdId, near: Vec2, growth: F32) {
  require @llamas.size < most_llamas
  claim @pasture.ledger.bellies == old @pasture.ledger.bellies + [Belly { food: 0, waste: 0 }]

  at = terrain.nearest_footing(forage.somewhere_near(near, 4, edit @rng), @ice_row())
  @llamas.push(Llama(@pasture.add_animal(), herd, at, growth))
}

pub fn Valley.seconds(self) -> F32 { seconds_at(@ticks) }

// The same at a moment between the last tick and the next. The picture and taps on it both go by
// this.
pub fn Valley.time_at(self, between_ticks: F32) -> F32 {
  @seconds() + between_ticks / F32(ticks_per_second)
}

fn seconds_at(ticks: Int) -> F32 { F32(ticks) / F32(ticks_per_second) }

// The whole seconds since the viewer first saw it.
pub fn Valley.age(self) -> Int { age_at(@ticks) }

pub fn Valley.age_at_win(self) -> Int? { @won_at.map(age_at) }

fn age_at(ticks: Int) -> Int { (ticks - opening_ticks) / ticks_per_second }

pub fn Valley.is_won(self) -> Bool { @won_at is not none }

pub fn Valley.ice_row(self) -> F32 { ice_row_at(@ticks) }

fn ice_row_at(ticks: Int) -> F32 {
  first_ice_row + (last_ice_row - first_ice_row) * min(seconds_at(ticks) / retreat_seconds, 1)
}

pub fn Valley.outlook(self, id: HerdId) -> Outlook {
  var places = Vec2.zero(), hunger = 0, count = 0
  for member in @llamas {
    if member.herd != id { continue }
    places += member.at
    hunger += @pasture.hunger(member.id)
    count += 1
  }

  Outlook {
    center: places / F32(count),
    hunger: Hunger(hunger / count),
    others: @herds.filter(other => other.id != id).map(other => other.site),
    ice_row: @ice_row(),
  }
}

// Whether a lick that nobody has touched is out of every herd's range.
pub fn Valley.has_unnoticed_lick(self) -> Bool {
  @licks.all.any(
    lick => lick.salt == salt.whole_lick
      and @herds.all(family => (family.site - lick.at).length() > salt.lure)
  )
}

// ## What the viewer can do

// Puts a lick down on the nearest footing, or picks up one that's there already.
pub fn Valley.toggle_lick(edit self, at: Vec2) {
  place = terrain.nearest_footing(at, @ice_row())
  if not @licks.pick_up(place) { @licks.put_down(place) }
}

pub fn Valley.lead(edit self, id: HerdId, to: Vec2) {
  @herds[id].lead(terrain.nearest_footing(to, @ice_row()))
  for edit animal in @llamas {
    if animal.herd == id { animal.call(edit @rng) }
  }
}

// ## Time

pub fn Valley.tick(edit self) {
  claim @ticks == old @ticks + 1
  claim @llamas.size == (old @llamas).size + crias_due((old @llamas).size, @ticks, @chain.rings)
  claim if @ticks % 10 == 0 {
    any Chain.of(_, _) returned found { identical(@chain, found) }
  }

  @ticks += 1
  if @ticks % ticks_per_second == 0 { @pass_second() }
  @move_llamas()
}

fn Valley.move_llamas(edit self) {
  claim before Llama.tick(animal, _, _, family, _, _) { family.id == animal.herd }
  claim @llamas.size == (old @llamas).size and @ticks == old @ticks
  claim @chain.rings == old @chain.rings

  ice_row = @ice_row()
  places = @llamas.map(animal => animal.at)
  for edit animal in @llamas {
    // What one llama's tick keeps, the whole round of them keeps.
    invariant pasture.keeps_roots(old @pasture.ledger, @pasture.ledger)
    invariant piles.stay_put(old @pasture.piles.all, @pasture.piles.all)

    for other, place in places {
      if other != animal.id { animal.make_room(place, ice_row) }
    }

    animal.tick(edit @pasture, edit @licks, @herds[animal.herd], ice_row, edit @rng)
    if animal.activity == :walking(:herd) { @traces.tread(animal.at) }
  }
}

fn Valley.pass_second(edit self) {
  claim @llamas.size == (old @llamas).size + crias_due((old @llamas).size, @ticks, @chain.rings)
  claim @ticks == old @ticks

  // Won or not, the chain is worked out afresh, from the gardens and the ice as they now are.
  claim any Chain.of(ground, ice_row) returned found {
    identical(@chain, found)
      and ground.ledger.plots == @pasture.ledger.plots
      and ground.piles == @pasture.piles
      and identical(ice_row, @ice_row())
  }

  @pasture.pass_second(edit @rng)
  runoff.wash(edit @pasture, @ice_row(), @ticks / ticks_per_second, edit @rng)
  @traces.pass_second(@pasture, @ticks / ticks_per_second)
  @chain = Chain.of(@pasture, @ice_row())
  if @chain.has_reached_ice() and @won_at is none { @won_at = @ticks }
  for id in 0..herd_count {
    outlook = @outlook(id)
    @herds[id].pass_second(outlook, @pasture, @licks, edit @rng)
  }

  if @ticks % ticks_between_births == 0 { @maybe_give_birth() }
}

// The valley starts with 21 llamas. Every third minute, it gains one if it has two rings to spare.
spec fn crias_due(llamas: Int, ticks: Int, rings: Int) -> Int {
  if ticks % 1800 == 0 and llamas < 33 and (llamas - 21) + 1 <= rings / 2 { 1 } else { 0 }
}

fn Valley.crias_born(self) -> Int { @llamas.size - first_llamas }

fn Valley.crias_earned(self) -> Int { @chain.rings / rings_per_cria }

// The herds take turns. A cria's belly starts empty, so it adds nothing to the ledger.
fn Valley.maybe_give_birth(edit self) {
  if @llamas.size == most_llamas or @crias_born() >= @crias_earned() { return }
  mother = @llamas[@crias_born()]
  @add_llama(mother.herd, mother.at, 0)
}

// ## A valley from outside

// This is some three thousand years, and leaves the clock far from overflowing.
const most_ticks = 1_000_000_000_000

// Reading a valley tests each `where` and claim of its types. These are the rules that the claims
// leave out, which a valley that has only ever been played keeps too.
pub fn Valley.is_sound(self) -> Bool {
  if not (opening_ticks <= @ticks <= most_ticks) { return false }
  (second, ice_row) = (@ticks / ticks_per_second, @ice_row())
  @has_sound_ground()
    and @chain.was_found_in(@pasture, ice_row_at(second * ticks_per_second))
    and @has_sound_win()
    and @has_sound_births()
    and @llamas.all(animal => animal.herd == animal.id % herd_count and animal.is_sound(ice_row))
    and @herds.all(family => family.is_sound(ice_row, second))
    and @licks.all.all(lick => terrain.is_on_floor(lick.at, ice_row))
    and @traces.is_sound()
}

fn Valley.has_sound_ground(self) -> Bool {
  spots = @pasture.piles.all.map(pile => pile.spot)
  if not spots.all(spot => terrain.is_on_floor(terrain.center_of(spot), @ice_row())) {
    return false
  }

  for index, plot in @pasture.ledger.plots {
    if nutrients.in_plot(plot) == 0 { continue }
    spot = Spot.from_index(index)
    if plot.plants > nutrients.lush or (plot.dung > 0 and not spots.has(spot)) { return false }
    is_by_pile = spots.any(pile => max((pile.x - spot.x).abs(), (pile.y - spot.y).abs()) <= 10)
    if not is_by_pile and not terrain.is_meadow(spot) { return false }
  }

  true
}

// Gardens never shrink, so they still reach to where the ice was at the win.
fn Valley.has_sound_win(self) -> Bool {
  won_at = @won_at else return true
  opening_ticks < won_at <= @ticks and Chain.of(@pasture, ice_row_at(won_at)).has_reached_ice()
}

fn Valley.has_sound_births(self) -> Bool {
  0 <= @crias_born() <= min(@crias_earned(), @ticks / ticks_between_births)
}

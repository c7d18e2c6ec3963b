// A herd has one plan at a time, and a site for it. Its llamas keep near that site, and otherwise
// please themselves.
import json { Json }
import random { Rng }
import shading { Vec2, vec2 }
import ../rules/pasture { Hunger, Pasture }
import ../rules/piles { HerdId }
import ./forage
import ./salt { Licks }
import ./terrain

// A herd stops grazing when its llamas are this well fed on average, and starts again at `hungry`.
const fed = 18
const half_fed = 45
const hungry = 68

// After this many seconds of poor grazing, a herd makes do with half a meal.
const longest_meal = 60

// Llamas that rest by grass nibble it and never get hungry, so a rest also ends after this long.
const longest_rest = 70

// A herd that has been led somewhere stays for at least this many seconds, however hungry it is.
const shortest_stay = 20

// A herd is named for the color of its blankets.
pub table herd_name(herd: HerdId) -> Literal {
  0    => "red"
  1    => "gold"
  else => "blue"
}

// A herd is `led` while it's on its way to where the viewer sent it, and then `staying` there.
pub type Plan = grazing | resting | salting | led | staying

// `seconds` is how long it has had this plan.
pub type Herd {
  pub readonly id: HerdId,
  pub readonly plan: Plan = :grazing,
  pub readonly site: Vec2,
  seconds: Int = 0,
}

pub Herd is Json

// What a herd goes by. `center` and `hunger` are its llamas' averages, and `others` has the other
// herds' sites.
pub data Outlook { center: Vec2, hunger: Hunger, others: List<Vec2>, ice_row: F32 }

pub fn Herd.new(id: HerdId, site: Vec2) -> Herd { Herd { id, site } }

// `seconds` is how long the valley has run.
pub fn Herd.is_sound(self, ice_row: F32, seconds: Int) -> Bool {
  terrain.is_on_floor(@site, ice_row) and 0 <= @seconds <= seconds
}

// How far a llama strays from the site before it goes back.
pub fn Herd.spread(self) -> F32 {
  if @plan == :grazing { 11 } else { 8 }
}

// Where its pennant stands, if that's up.
pub fn Herd.pennant(self) -> Vec2? {
  if @plan is :led | :staying { @site } else { none }
}

// The lick that its llamas take turns at: the one that drew it, or one by where it was led.
pub fn Herd.lick(self, licks: Licks) -> Vec2? {
  match @plan {
    :salting => @site
    :staying => licks.nearest(@site, @spread())
    :grazing | :resting | :led => none
  }
}

pub fn Herd.lead(edit self, site: Vec2) { @begin(:led, site) }

pub fn Herd.pass_second(edit self, outlook: Outlook, ground: Pasture, licks: Licks, edit rng: Rng) {
  @seconds += 1

  // A herd only thinks again once it has got there, or it would dither between two patches.
  has_arrived = (outlook.center - @site).length() < @spread()
  is_fed = outlook.hunger <= fed or (@seconds > longest_meal and outlook.hunger < half_fed)
  match @plan {
    :grazing => if is_fed {
      if not @go_to_salt(outlook, licks) { @go_to_rest(outlook, edit rng) }
    } else if has_arrived and @seconds % 12 == 0 {
      @find_grass(outlook, ground)
    }
    :led => if has_arrived { @begin(:staying, @site) }
    :staying if @seconds < shortest_stay => {}
    :resting | :salting | :staying if outlook.hunger >= hungry or @seconds > longest_rest => {
      @begin(:grazing, @site)
      @find_grass(outlook, ground)
    }
    :resting => if outlook.hunger < half_fed { _ = @go_to_salt(outlook, licks) }
    :salting => if not licks.has(@site) { @begin(:resting, @site) }
    :staying => {}
  }
}

// Returns false if there's no lick in range.
fn Herd.go_to_salt(edit self, outlook: Outlook, licks: Licks) -> Bool {
  lick = licks.choose(outlook.center, outlook.others) else return false
  @begin(:salting, lick)
  true
}

fn Herd.begin(edit self, plan: Plan, site: Vec2) { (@plan, @site, @seconds) = (plan, site, 0) }

fn Herd.find_grass(edit self, outlook: Outlook, ground: Pasture) {
  patch = forage.best_patch(ground, outlook)
  @site = terrain.nearest_footing(patch else @site, outlook.ice_row)
}

// Llamas like to chew the cud on dry ground, a stroll uphill from where they've been eating.
fn Herd.go_to_rest(edit self, outlook: Outlook, edit rng: Rng) {
  uphill = vec2((terrain.middle(@site.y) - @site.x) * 0.2, -9)
  place = forage.somewhere_near(@site + uphill, 6, edit rng)
  @begin(:resting, terrain.nearest_footing(place, outlook.ice_row))
}

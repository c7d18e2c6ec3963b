// One llama: what it's doing, and how it decides what to do next.
import json { Json }
import random { Rng }
import shading { Vec2, vec2 }
import ../rules/grid { Spot }
import ../rules/pasture { Pasture, tolerance }
import ../rules/piles { HerdId }
import ./forage
import ./herd { Herd }
import ./pennant { pennant_that_pulls }
import ./pose { Pose, Posture }
import ./salt { Licks }
import ./terrain

// A llama looks for a pile once it has this much waste. It holds on for longer while it's busy.
const urge_at_rest = 300
const urge_at_meal = 650
const urge_on_journey = 900

// It nibbles between meals once it's this hungry.
const peckish = 35

// A llama that picks its own place for a pile wants to be this far from water, by the rough
// measure. That comes to between 2 and 5 true paces.
const dry_enough: F32 = 2.5

const ticks_to_grow_up: F32 = 6000
const squat_ticks = 22

// A llama thinks again after walking for this many ticks, and nothing else that it does takes as
// long.
pub const longest_walk = 120

pub type Errand = grass | pile | dry_ground | pennant | salt | herd | stroll

pub type Activity = standing | walking(Errand) | grazing | recoiling | relieving | licking | chewing

// `id` is its number in the ledger. `goal` is where it's walking to, and `ticks_left` is the
// longest that it will go on with this activity. `growth` is 0 for a newborn cria, and 1 for an
// adult.
pub type Llama {
  pub readonly id: Size,
  pub readonly herd: HerdId,
  pub readonly at: Vec2,
  pub readonly activity: Activity = :standing,
  pub readonly goal: Vec2,
  pub readonly growth: F32,
  ticks_left: Int = 0,
  pose: Pose,
  last_pose: Pose,
}
  claim every method { @id == old @id and @herd == old @herd }
  // The pasture's rules go by what it's told. A llama tells it who it is and where it stands.
  claim every pub method {
    before Pasture.graze(_, animal, spot) {
      animal == old @id and spot == terrain.spot_under(old @at)
    }
  }
  claim every pub method {
    before Pasture.relieve(_, animal, herd, spot) {
      animal == old @id and herd == old @herd and spot == terrain.spot_under(old @at)
    }
  }
  claim every pub method {
    before Pasture.digest(_, animal, _) { animal == old @id }
  }
  // Dung is only left at the end of a squat, which neither a crowd nor the viewer moves or cuts
  // short.
  claim every pub method {
    before Pasture.relieve(_, _, _, _) { old @activity == :relieving }
  }
  claim every pub method except [tick] {
    if old @activity == :relieving { identical(self, old self) }
  }
  // Only time has it begin a squat, or a walk to the pennant.
  claim every pub method except [tick] { @activity == old @activity or @activity == :standing }

pub Llama is Json

pub fn Llama.new(id: Size, herd: HerdId, at: Vec2, growth: F32) -> Llama {
  standing = Pose { x: at.x, y: at.y }
  Llama { id, herd, at, goal: at, growth, pose: standing, last_pose: standing }
}

pub fn Llama.is_sound(self, ice_row: F32) -> Bool {
  terrain.is_on_floor(@at, ice_row)
    and terrain.is_on_floor(@goal, ice_row)
    and 0 <= @growth <= 1
    and 0 <= @ticks_left <= longest_walk
    and @pose.is_sound(ice_row)
    and @last_pose.is_sound(ice_row)
}

const names: List<Text> = [
  "Inti", "Killa", "Wayra", "Sisa", "Rumi", "Chaska", "Nina", "Yaku", "Urpi", "Tika", "Kusi",
  "Sumaq", "Puyu", "Qori", "Illari", "Misk'i", "Rit'i", "Amaru", "Sara", "Kantu", "Para",
  "Ch'iti", "Muna", "Kinwa", "Oca", "Tarwi", "Chuño", "Pukllay", "Sami", "Yuraq", "Wara", "Ayni",
  "Suyay",
]

pub fn Llama.name(self) -> Text { names[@id % names.size] }

// Its pose at a moment between the last two ticks, so that it moves smoothly at any frame rate.
pub fn Llama.pose_at(self, between_ticks: F32) -> Pose { @last_pose.mix(@pose, between_ticks) }

table posture_of(activity: Activity) -> Posture {
  :grazing or :licking => :head_down
  :walking(:grass)     => :head_low
  :chewing             => :lying
  :relieving           => :squatting
  :recoiling           => :recoiling
  else                 => :upright
}

// The README's figures are spelled out, so that the claims don't follow a constant that's changed.
spec fn is_pulled(at: Vec2, family: Herd) -> Bool {
  family.plan is :led | :staying
    and not terrain.is_water_on_circle(family.site, 2.5)
    and (family.site - at).length() <= 8
}

pub fn Llama.tick(
  edit self,
  edit ground: Pasture,
  edit licks: Licks,
  family: Herd,
  ice_row: F32,
  edit rng: Rng,
) {
  claim if Pasture.graze called or Pasture.relieve called { identical(@at, old @at) }
  claim pasture.keeps_roots(old ground.ledger, ground.ledger)
  claim piles.stay_put(old ground.piles.all, ground.piles.all)
  claim ground.ledger.bellies.size == (old ground.ledger.bellies).size

  // A llama that's walking to a pile is either keeping to its way, or has just picked the best one.
  claim if @activity == :walking(:pile) {
    (old @activity == :walking(:pile) and identical(@goal, old @goal))
      or any pile in ground.piles.all {
        ground.piles.is_most_familiar(pile, @herd, terrain.spot_under(@at))
          and identical(@goal, terrain.nearest_footing(foot_of(pile.spot, @at), ice_row))
      }
  }

  // A squat is finished where it was begun, whatever becomes of the pennant.
  spec is_mid_squat = old @activity == :relieving and old @ticks_left > 1
  claim if old @activity == :relieving { identical(@at, old @at) }
  claim if is_mid_squat {
    @activity == :relieving and @ticks_left == old @ticks_left - 1
  }

  // Near its pennant, a llama only begins to squat at the pennant or where a pile has drawn it.
  claim if @activity == :relieving and not is_mid_squat and is_pulled(@at, family) {
    @at == family.site or (old @activity == :walking(:pile) and identical(@at, old @goal))
  }

  // It never walks to a pennant that has been moved or taken down, and only sets off for one that
  // pulls it, when it knows of no pile within reach.
  claim if @activity == :walking(:pennant) {
    is_keeping_on = old @activity == :walking(:pennant) and @goal == family.site
    is_setting_off = identical(@goal, family.site)
      and is_pulled(@at, family)
      and not ground.piles.all.any(pile => pile.serves(@herd, terrain.spot_under(@at)))
    family.plan is :led | :staying and (is_keeping_on or is_setting_off)
  }

  // Most of a meal is digested at rest, so that's where most of it ends up.
  ground.digest(@id, if @activity == :chewing { 7 } else { u8(rng.below(2)) })
  @growth = min(@growth + 1 / ticks_to_grow_up, 1)
  @ticks_left -= 1
  lick = family.lick(licks)
  match @activity {
    :walking(:pennant) => @walk_to_pennant(family, ice_row)
    :walking(errand) => @walk(errand, ice_row)
    :grazing => if @ticks_left % 4 == 0 { @bite(edit ground) }
    :relieving => if @ticks_left == 0 { _ = ground.relieve(@id, @herd, terrain.spot_under(@at)) }
    :licking => if @ticks_left == 0 and lick is some(at) { licks.wear(at) }
    :standing | :recoiling | :chewing => {}
  }

  if @ticks_left <= 0 {
    @take_up(@decide(ground, family, lick, ice_row, edit rng), ice_row)
  }

  gaze = if @activity == :licking { lick else @goal } else { @goal }
  (@last_pose, @pose) = (@pose, @pose.next(@at, gaze, posture_of(@activity)))
}

// A llama shuffles away from one that's too close, unless it wants a turn at a pile or the salt.
pub fn Llama.make_room(edit self, other: Vec2, ice_row: F32) {
  if @activity is :walking(:pile) | :walking(:pennant) | :walking(:salt) | :relieving | :licking {
    return
  }

  apart = @at - other
  if apart.length_squared() < 9 {
    @at = terrain.nearest_footing(@at + apart.normalize_or_zero() * 0.04, ice_row)
  }
}

// It looks up from what it's doing, after a moment of its own, unless it has a pile to see to.
// One that was walking to the pennant does look up, since that has just been moved.
pub fn Llama.call(edit self, edit rng: Rng) {
  if @activity is not :relieving | :walking(:pile) | :walking(:dry_ground) {
    @begin(:standing, rng.between(1, 8))
  }
}

fn Llama.begin(edit self, activity: Activity, ticks: Int) {
  (@activity, @ticks_left) = (activity, ticks)
}

// ## Doing

table paces_per_tick(errand: Errand) -> F32 {
  :grass or :stroll                                  => 0.17
  :pile or :dry_ground or :pennant or :salt or :herd => 0.3
}

// Each llama has its own pace, so a herd strings out on a long walk.
fn Llama.stride(self, errand: Errand) -> F32 {
  paces_per_tick(errand) * (0.85 + F32(@id * 7 % 10) * 0.035)
}

fn Llama.walk(edit self, errand: Errand, ice_row: F32) {
  stride = @stride(errand)
  if (@goal - @at).length() > stride { @step(stride, ice_row) } else { @arrive(errand) }
}

// Unlike other goals, a pennant can be moved or come down. And where the ice meets a wall, it can
// stand a little beyond where any stride would land, so the last step may be half a pace.
fn Llama.walk_to_pennant(edit self, family: Herd, ice_row: F32) {
  if family.pennant() != @goal {
    @ticks_left = 0
  } else if (@goal - @at).length() > 0.5 {
    @step(@stride(:pennant), ice_row)
  } else {
    @arrive(:pennant)
  }
}

fn Llama.step(edit self, stride: F32, ice_row: F32) {
  @at = terrain.nearest_footing(@at + terrain.heading(@at, @goal) * stride, ice_row)
}

fn Llama.arrive(edit self, errand: Errand) {
  @at = @goal
  match errand {
    :salt => @begin(:licking, 30)
    :grass => @begin(:grazing, 11)
    :pile => @begin(:relieving, squat_ticks)
    :dry_ground | :pennant => @ticks_left = 0
    :herd | :stroll => @begin(:standing, 0)
  }
}

fn Llama.bite(edit self, edit ground: Pasture) {
  match ground.graze(@id, terrain.spot_under(@at)) {
    :taken => {}
    :too_smelly => @begin(:recoiling, 18)
    :nothing => @begin(:standing, 0)
  }
}

// ## Deciding

// What a llama will do next: walk to a place that it has picked, walk to its herd's pennant, or do
// something where it is for a number of ticks.
type Choice = walk(Errand, Vec2) | walk_to_pennant(Vec2) | stay(Activity, Int)

// A llama's own goal may be on a wall, the ice or the tarn, so it's moved to the nearest footing.
// The pennant is on its footing already, and moving it again could put it on another plot.
fn Llama.take_up(edit self, choice: Choice, ice_row: F32) {
  claim if choice is :walk(errand, _) { @activity == :walking(errand) }

  match choice {
    :walk(errand, goal) => {
      @goal = terrain.nearest_footing(goal, ice_row)
      @begin(:walking(errand), longest_walk)
    }
    :walk_to_pennant(pennant) => {
      @goal = pennant
      @begin(:walking(:pennant), longest_walk)
    }
    :stay(activity, ticks) => {
      @goal = terrain.nearest_footing(@goal, ice_row)
      @begin(activity, ticks)
    }
  }
}

fn Llama.decide(
  self,
  ground: Pasture,
  family: Herd,
  lick: Vec2?,
  ice_row: F32,
  edit rng: Rng,
) -> Choice {
  is_away = (family.site - @at).length() > family.spread()
  urge = if is_away {
    urge_on_journey
  } else if family.plan == :grazing {
    urge_at_meal
  } else {
    urge_at_rest
  }

  // Dry ground may be outside the herd's spread, so one that has gone for it keeps to its errand.
  if ground.ledger.bellies[@id].waste >= urge or @activity == :walking(:dry_ground) {
    @seek_pile(ground, family, ice_row, edit rng)
  } else if is_away {
    @follow(family, edit rng)
  } else if @pick_mouthful(ground, family, ice_row, edit rng) is some(mouthful) {
    :walk(:grass, mouthful)
  } else {
    @idle(family, lick, edit rng)
  }
}

fn Llama.seek_pile(self, ground: Pasture, family: Herd, ice_row: F32, edit rng: Rng) -> Choice {
  spec here = terrain.spot_under(@at)
  claim (result is :walk(:pile, _)) == ground.piles.all.any(pile => pile.serves(@herd, here))

  if ground.piles.choose(@herd, terrain.spot_under(@at)) is some(index) {
    :walk(:pile, foot_of(ground.piles.all[index].spot, @at))
  } else if pennant_that_pulls(family, @at) is some(pennant) {
    if @at == pennant { :stay(:relieving, squat_ticks) } else { :walk_to_pennant(pennant) }
  } else if terrain.roughly_from_water(@at) < dry_enough {
    :walk(:dry_ground, dry_ground_near(@at, ice_row, edit rng) else @at)
  } else {
    :stay(:relieving, squat_ticks)
  }
}

// It glances farther and farther around. If it sees none, it looks again in a moment.
fn dry_ground_near(from: Vec2, ice_row: F32, edit rng: Rng) -> Vec2? {
  for paces in 3..24 {
    at = terrain.nearest_footing(forage.somewhere_near(from, F32(paces), edit rng), ice_row)
    if terrain.roughly_from_water(at) >= dry_enough { return at }
  }

  none
}

// Where a llama stands to use a pile, on the side that it comes from.
fn foot_of(pile: Spot, from: Vec2) -> Vec2 {
  center = terrain.center_of(pile)
  center + (from - center).normalize_or_zero() * 1.3
}

// A long way is walked in short legs, so the herd straggles and each llama can change its mind.
fn Llama.follow(self, family: Herd, edit rng: Rng) -> Choice {
  way = forage.somewhere_near(family.site, family.spread() * 0.8, edit rng) - @at
  :walk(:herd, if way.length() > 14 { @at + way.normalize_or_zero() * 9 } else { @at + way })
}

fn Llama.pick_mouthful(self, ground: Pasture, family: Herd, ice_row: F32, edit rng: Rng) -> Vec2? {
  hunger = ground.hunger(@id)
  if hunger < (if family.plan == :grazing { 6 } else { peckish }) { return none }

  // Now and then its eyes get the better of its nose, and it only finds out when it's there.
  is_tempted = @activity != :recoiling and rng.chance(0.2)
  bearable = if is_tempted { Int.max_value() } else { tolerance(hunger) }
  forage.next_mouthful(ground, @at, bearable, ice_row, edit rng)
}

fn Llama.idle(self, family: Herd, lick: Vec2?, edit rng: Rng) -> Choice {
  if lick is some(block) and @activity != :licking and rng.chance(0.35) {
    side: F32 = if @at.x < block.x { -1 } else { 1 }
    :walk(:salt, block + vec2(side * 2.3, F32(rng.float()) * 2.4 - 1.2))
  } else if family.plan != :grazing and terrain.roughly_from_water(@at) > 1 and rng.chance(0.6) {
    :stay(:chewing, rng.between(40, 80))
  } else if rng.chance(0.5) {
    :walk(:stroll, forage.somewhere_near(family.site, family.spread() * 0.9, edit rng))
  } else {
    :stay(:standing, rng.between(8, 25))
  }
}

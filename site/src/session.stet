// The valley that's on the page, its clock, and what the viewer has in hand. It's kept apart from
// the GPU, so it outlasts one that's lost.
import shading { Vec2 }
import storage
import ./life/terrain
import ./life/valley { ticks_per_second }
import ./picture/marks { Attention }
import ./picture/perspective
import ./rules/piles { HerdId }
import ./shelf { Loan, Place, Standing }
import ./snapshot { Snapshot }
import ./target { Target }

var arrival = Loan.on_arrival()

pub var world = @arrival.snapshot.valley
pub var number = @arrival.snapshot.number

// ## Keeping

// A timer can be late, so this is well under the ten seconds that are promised.
const time_between_keeps = 5s

var hold = @arrival.hold
pub var standing = Standing.placeless
pub live is_unkept = @standing is :refused | :placeless
pub live is_elsewhere = @standing == :elsewhere

// Where the open valley is on the shelf.
pub live place: Place? = if @standing == :placeless { none } else { @hold?.place }

pub fn snapshot() -> Snapshot {
  Snapshot { number: @number, is_paused: @is_paused, between_ticks: @between_ticks, valley: @world }
}

pub fn keep() {
  now = snapshot()
  if edit @hold is some(held) {
    @standing = held.keep(now)

    // A tab that's left in the background doesn't count as the last to have a valley open.
    if @standing == :kept and Window.is_visible() { shelf.note_last_open(held.place) }
  }
}

task keep_regularly {
  loop {
    keep()
    await sleep(time_between_keeps)
  }
}

// This only reads, or two tabs would set each other off for ever.
live other_tabs = storage.watch(shelf.key_prefix, on.outside_change: notice_loss())

fn notice_loss() {
  if @hold?.loss() is some(lost) { @standing = lost }
}

// ## Changing valleys

pub var shows_shelf = @arrival.hold is none

// How many times the valley has been changed.
pub var openings = 0

pub fn show_shelf() {
  keep()
  @shows_shelf = true
}

pub fn hide_shelf() { @shows_shelf = false }

pub fn open(take loan: Loan) {
  saved = loan.snapshot
  (@world, @number) = (saved.valley, saved.number)
  (@is_paused, @between_ticks) = (saved.is_paused, saved.between_ticks)
  (@hold, @standing) = (loan.hold, :placeless)
  (@newborn, @has_just_won, @shows_shelf) = (none, false, false)
  @openings += 1
  let_go()
  keep()
}

pub fn play_here() {
  if @hold?.borrow_back() is some(loan) { open(loan) } else { notice_loss() }
}

// ## Time

pub const fast_forward = 5

pub var is_paused = @arrival.snapshot.is_paused
pub var is_fast = false

// How far time has gone from the last tick toward the next, from 0 to 1.
pub var between_ticks = @arrival.snapshot.between_ticks

// These are news, since they've happened while the valley has been open.
pub var newborn: Size? = none
pub var has_just_won = false

pub fn toggle_pause() {
  if @is_elsewhere { return }
  @is_paused = not @is_paused
  keep()
}

pub fn toggle_speed() {
  @is_fast = not @is_fast
  if @is_paused { toggle_pause() }
}

pub fn advance(seconds: F64) {
  if @is_paused or @shows_shelf or @is_elsewhere { return }
  (llama_count, was_won) = (@world.llamas.size, @world.is_won())
  @between_ticks += seconds * F64(ticks_per_second * (if @is_fast { fast_forward } else { 1 }))
  while @between_ticks >= 1.0 {
    @world.tick()
    @between_ticks -= 1.0
  }

  if @world.llamas.size > llama_count { @newborn = llama_count }
  if @world.is_won() and not was_won {
    @has_just_won = true
    keep()
  }
}

// ## Pointing

// A tap leads this herd. If there's none, it puts down salt.
pub var herd_in_hand: HerdId? = none

// The llama that was last tapped.
pub var watched: Size? = none

pub var shows_smell = false
pub var has_put_down_salt = false

// The point of the picture that the mouse is over, or that the keys are aiming at.
var hovered: Vec2? = none

pub fn take_in_hand(herd: HerdId?) { @herd_in_hand = herd }

pub fn let_go() { (@watched, @herd_in_hand) = (none, none) }

pub fn toggle_smell() { @shows_smell = not @shows_smell }

pub fn hover(point: Vec2?) { @hovered = point }

pub fn tap(point: Vec2) {
  if @is_elsewhere { return }
  match Target.under(point, @world, F32(@between_ticks)) {
    :llama(id) => (@watched, @herd_in_hand) = (id, @world.llamas[id].herd)
    :ground(at) => {
      if @herd_in_hand is some(herd) {
        @world.lead(herd, at)
        @herd_in_hand = none
      } else {
        @world.toggle_lick(at)
        @has_put_down_salt = true
      }

      keep()
    }
  }
}

pub fn attention() -> Attention {
  pointer =
    @hovered.map(point => terrain.nearest_footing(perspective.to_ground(point), @world.ice_row()))
  Attention { pointer, herd: @herd_in_hand, watched: @watched, shows_smell: @shows_smell }
}

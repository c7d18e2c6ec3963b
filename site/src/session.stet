// The valley that's open on the page, and when it's kept. It's apart from the GPU, so it outlasts
// one that's lost.
import shading { Vec2 }
import storage
import ./play { Deed, Play }
import ./rules/piles { HerdId }
import ./shelf { Loan, Place, Standing }

var arrival = Loan.on_arrival()

// The open valley, in the shape that it's kept in. Read it by its fields: a live value or a
// function that returned the valley would copy all of it each time.
pub var snapshot = @arrival.snapshot

pub var play = Play()

// ## Keeping

// A timer can be late, so this is well under the ten seconds that are promised.
const time_between_keeps = 5s

var hold = @arrival.hold
pub var standing = Standing.placeless
pub live is_unkept = @standing is :refused | :placeless
pub live is_elsewhere = @standing == :elsewhere

// The page has opened a fresh valley in place of one that can't be read.
pub live is_stand_in = @hold is none

// Where the open valley is on the shelf.
pub live place: Place? = if @standing == :placeless { none } else { @hold?.place }

pub fn keep() {
  if edit @hold is some(held) {
    @standing = held.keep(@snapshot)

    // A tab that's left in the background doesn't count as the last to have a valley open.
    if @standing == :kept and Window.is_visible() { shelf.note_last_open(held.place) }
  }
}

task keep_regularly {
  loop {
    keep()
    await sleep(time_between_keeps)
  }
}

// This only reads, or two tabs would set each other off for ever.
live other_tabs = storage.watch(shelf.key_prefix, on.outside_change: notice_loss())

fn notice_loss() {
  if @hold?.loss() is some(lost) { @standing = lost }
}

// How many times the valley has been changed.
pub var openings = 0

pub fn open(take loan: Loan) {
  (@snapshot, @play, @hold, @standing) = (loan.snapshot, Play(), loan.hold, :placeless)
  @openings += 1
  keep()
}

pub fn play_here() {
  if @hold?.borrow_back() is some(loan) { open(loan) } else { notice_loss() }
}

// ## Changes, and which are kept at once
//
// Neither time nor the viewer changes a valley that another tab has taken.

pub fn advance(seconds: F64, speed: Int) {
  if @snapshot.is_paused or @is_elsewhere { return }
  had_won = @play.has_just_won
  @play.advance(edit @snapshot, seconds, speed)
  if @play.has_just_won and not had_won { keep() }
}

pub fn toggle_pause() {
  if @is_elsewhere { return }
  @snapshot.is_paused = not @snapshot.is_paused
  keep()
}

pub fn tap(point: Vec2) -> Deed? {
  if @is_elsewhere { return none }
  deed = @play.tap(edit @snapshot, point)
  if deed != :picked_llama { keep() }
  deed
}

pub fn take_in_hand(herd: HerdId?) { @play.take_in_hand(herd) }

pub fn let_go() { @play.let_go() }

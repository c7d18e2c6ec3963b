// The valley that's on the page, its clock, and what the viewer has in hand. It's kept apart from
// the GPU, so it outlasts one that's lost.
import shading { Vec2 }
import ./life/terrain
import ./life/valley { Valley, ticks_per_second }
import ./picture/marks { Attention }
import ./picture/perspective
import ./rules/piles { HerdId }
import ./target { Target }

pub var world = Valley.opening(92)

// ## Time

pub const fast_forward = 5

pub var is_paused = false
pub var is_fast = false

// How far time has gone from the last tick toward the next, from 0 to 1.
pub var between_ticks = 0.0

pub fn toggle_pause() { @is_paused = not @is_paused }

pub fn toggle_speed() { (@is_fast, @is_paused) = (not @is_fast, false) }

pub fn advance(seconds: F64) {
  if @is_paused { return }
  @between_ticks += seconds * F64(ticks_per_second * (if @is_fast { fast_forward } else { 1 }))
  while @between_ticks >= 1.0 {
    @world.tick()
    @between_ticks -= 1.0
  }
}

// ## Pointing

// A tap leads this herd. If there's none, it puts down salt.
pub var herd_in_hand: HerdId? = none

// The llama that was last tapped.
pub var watched: Size? = none

pub var shows_smell = false
pub var has_put_down_salt = false

// The point of the picture that the mouse is over, or that the keys are aiming at.
var hovered: Vec2? = none

pub fn take_in_hand(herd: HerdId?) { @herd_in_hand = herd }

pub fn let_go() { (@watched, @herd_in_hand) = (none, none) }

pub fn toggle_smell() { @shows_smell = not @shows_smell }

pub fn hover(point: Vec2?) { @hovered = point }

pub fn tap(point: Vec2) {
  match Target.under(point, @world, F32(@between_ticks)) {
    :llama(id) => (@watched, @herd_in_hand) = (id, @world.llamas[id].herd)
    :ground(at) => if @herd_in_hand is some(herd) {
      @world.lead(herd, at)
      @herd_in_hand = none
    } else {
      @world.toggle_lick(at)
      @has_put_down_salt = true
    }
  }
}

pub fn attention() -> Attention {
  pointer =
    @hovered.map(point => terrain.nearest_footing(perspective.to_ground(point), @world.ice_row()))
  Attention { pointer, herd: @herd_in_hand, watched: @watched, shows_smell: @shows_smell }
}

// The valley that's on the page, its clock, and what the viewer has in hand. It's kept apart from
// the GPU, so it outlasts one that's lost.
import shading { Vec2, vec2 }
import ./life/terrain
import ./life/valley { Valley, ticks_per_second }
import ./picture/marks { Attention }
import ./picture/perspective
import ./rules/piles { HerdId }

pub var world = Valley.opening()

// ## Time

pub const fast_forward = 5

pub var is_paused = false
pub var is_fast = false

// How far time has gone from the last tick toward the next, from 0 to 1.
pub var between_ticks = 0.0

pub fn toggle_pause() { @is_paused = not @is_paused }

pub fn toggle_speed() { (@is_fast, @is_paused) = (not @is_fast, false) }

pub fn advance(seconds: F64) {
  if @is_paused { return }
  @between_ticks += seconds * F64(ticks_per_second * (if @is_fast { fast_forward } else { 1 }))
  while @between_ticks >= 1.0 {
    @world.tick()
    @between_ticks -= 1.0
  }
}

// ## Pointing

// A tap leads this herd. If there's none, it puts down salt.
pub var herd_in_hand: HerdId? = none

// The llama that was last tapped.
pub var watched: Size? = none

pub var shows_smell = false
pub var has_put_down_salt = false

// The point of the picture that the mouse is over.
var hovered: Vec2? = none

pub fn take_in_hand(herd: HerdId?) { @herd_in_hand = herd }

pub fn let_go() { (@watched, @herd_in_hand) = (none, none) }

pub fn toggle_smell() { @shows_smell = not @shows_smell }

pub fn hover(point: Vec2?) { @hovered = point }

pub fn tap(point: Vec2) {
  if llama_under(point) is some(id) {
    (@watched, @herd_in_hand) = (id, @world.llamas[id].herd)
  } else if @herd_in_hand is some(herd) {
    @world.lead(herd, perspective.to_ground(point))
    @herd_in_hand = none
  } else {
    @world.toggle_lick(perspective.to_ground(point))
    @has_put_down_salt = true
  }
}

fn llama_under(point: Vec2) -> Size? {
  nearest = try @world.llamas.min_by(animal => paces_from_body(animal.at, point))
  if paces_from_body(nearest.at, point) < 1.8 { nearest.id } else { none }
}

fn paces_from_body(feet: Vec2, point: Vec2) -> F32 {
  ((point - perspective.to_picture(feet)) / perspective.pace_at(feet.y) + vec2(0, 1.5)).length()
}

pub fn attention() -> Attention {
  pointer =
    @hovered.map(point => terrain.nearest_footing(perspective.to_ground(point), @world.ice_row()))
  Attention { pointer, herd: @herd_in_hand, watched: @watched, shows_smell: @shows_smell }
}

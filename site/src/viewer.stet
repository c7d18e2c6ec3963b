// How the viewer is watching. This belongs to the page, so it isn't kept, and it stays as it is
// when another valley is opened.
import shading { Vec2 }
import ./life/terrain
import ./picture/marks { Attention }
import ./picture/perspective
import ./play { Deed }
import ./session

const fast_forward = 5

pub var is_fast = false
pub var shows_smell = false
pub var has_put_down_salt = false

// The point of the picture that the mouse is over, or that the keys are aiming at.
var hovered: Vec2? = none

pub fn speed() -> Int {
  if @is_fast { fast_forward } else { 1 }
}

pub fn toggle_speed() {
  @is_fast = not @is_fast
  if session.snapshot.is_paused { session.toggle_pause() }
}

pub fn toggle_smell() { @shows_smell = not @shows_smell }

pub fn hover(point: Vec2?) { @hovered = point }

pub fn tap(point: Vec2) {
  if session.tap(point) == Deed.moved_salt { @has_put_down_salt = true }
}

pub fn attention() -> Attention {
  ice_row = session.snapshot.valley.ice_row()
  Attention {
    pointer: @hovered.map(point => terrain.nearest_footing(perspective.to_ground(point), ice_row)),
    herd: session.play.herd_in_hand,
    watched: session.play.watched,
    shows_smell: @shows_smell,
  }
}

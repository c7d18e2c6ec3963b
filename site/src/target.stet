// What a tap on a point of the picture is meant for.
import shading { Vec2, vec2 }
import ./life/valley { Valley }
import ./picture/figures
import ./picture/perspective

pub type Target = llama(id: Size) | ground(at: Vec2)

// A tap is for the llama or lick that shows at that point, and a lick stands for the ground at its
// foot. A llama is thin, so a near miss counts too.
pub fn Target.under(point: Vec2, valley: Valley, between_ticks: F32) -> Target {
  time = valley.time_at(between_ticks)
  for figure in reverse figures.far_to_near(valley, between_ticks) {
    match figure.kind {
      :llama(id, _) if figure.covers(point, time) => return :llama(id)
      :lick(_) if figure.covers(point, time) => return :ground(figure.at)
      else => {}
    }
  }

  if llama_near(point, valley, between_ticks) is some(id) { return :llama(id) }
  :ground(perspective.to_ground(point))
}

fn llama_near(point: Vec2, valley: Valley, between_ticks: F32) -> Size? {
  paces = valley.llamas.map(animal => paces_from_body(animal.pose_at(between_ticks).at(), point))
  nearest = try valley.llamas.min_by(animal => paces[animal.id])
  if paces[nearest.id] < 1.8 { nearest.id } else { none }
}

fn paces_from_body(feet: Vec2, point: Vec2) -> F32 {
  ((point - perspective.to_picture(feet)) / perspective.pace_at(feet.y) + vec2(0, 1.5)).length()
}

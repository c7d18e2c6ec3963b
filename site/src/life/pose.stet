// How a llama holds itself. It eases toward what the llama is doing, and never affects that.
import shading { Vec2, mix, sign, vec2 }
import ./terrain

// `facing` is -1 for left and 1 for right, and `stride` is the angle that the legs have reached in
// their cycle. The rest go from 0 to 1.
pub data Pose {
  x: F32,
  y: F32,
  facing: F32 = 1,
  stride: F32 = 0,
  gait: F32 = 0,
  stoop: F32 = 0,
  lie: F32 = 0,
  squat: F32 = 0,
  recoil: F32 = 0,
}

pub Pose is vector

pub type Posture = upright | head_low | head_down | lying | squatting | recoiling

pub fn Pose.at(self) -> Vec2 { vec2(@x, @y) }

pub fn Pose.is_sound(self, ice_row: F32) -> Bool {
  terrain.is_on_floor(@at(), ice_row)
    and -1 <= @facing <= 1
    and 0 <= @stride < F32.infinity()
    and [@gait, @stoop, @lie, @squat, @recoil].all(share => 0 <= share <= 1)
}

pub fn Pose.mix(self, other: Pose, t: F32) -> Pose { self + (other - self) * t }

// The pose one tick later, for a llama that has got to `at` and is looking toward `goal`.
pub fn Pose.next(self, at: Vec2, goal: Vec2, posture: Posture) -> Pose {
  moved = (at - @at()).length()
  wanted = if (goal.x - at.x).abs() > 0.4 { sign(goal.x - at.x) } else { 0 }
  side: F32 = if wanted == 0 {
    if @facing < 0 { -1 } else { 1 }
  } else {
    wanted
  }

  Pose {
    x: at.x,
    y: at.y,
    facing: (@facing + side * 0.8).clamp(-1, 1),
    stride: @stride + moved * 3.2,
    gait: mix(@gait, if moved > 0.1 { 1 } else { 0 }, 0.5),
    stoop: mix(@stoop, stoop_of(posture), 0.35),
    lie: mix(@lie, if posture == :lying { 1 } else { 0 }, 0.3),
    squat: mix(@squat, if posture == :squatting { 1 } else { 0 }, 0.3),
    recoil: mix(@recoil, if posture == :recoiling { 1 } else { 0 }, 0.45),
  }
}

table stoop_of(posture: Posture) -> F32 {
  :head_down => 1
  :head_low  => 0.6
  else       => 0
}

test "a llama turns to face its goal, and keeps facing that way once it's there" {
  var pose = Pose { x: 10, y: 10 }
  for _ in 0..3 { pose = pose.next(vec2(10, 10), vec2(5, 10), :upright) }
  expect pose.facing == -1
  expect pose.next(vec2(5, 10), vec2(5, 10), :upright).facing == -1
}

// The valley that's on the page, and its clock. It's kept apart from the GPU, so it outlasts one
// that's lost.
import ./life/valley { Valley, ticks_per_second }

pub var world = Valley.new(1)

// How far time has gone from the last tick toward the next, from 0 to 1.
pub var between_ticks = 0.0

pub fn advance(seconds: F64) {
  @between_ticks += seconds * F64(ticks_per_second)
  while @between_ticks >= 1.0 {
    @world.tick()
    @between_ticks -= 1.0
  }
}

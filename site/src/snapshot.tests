import shading { vec2 }
import ./life/valley { are_alike, run }

// It has trees, worn paths and a growing cria, and it's paused in the middle of a second, with the
// blue herd on its way to a lick.
pub fn busy_snapshot() -> Snapshot {
  var world = Valley.opening(92)
  run(edit world, 420)
  world.toggle_lick(vec2(40, 50))
  world.lead(2, vec2(40, 50))
  for _ in 0..23 { world.tick() }
  expect not world.traces.trees.is_empty() and world.traces.wear.any(worn => worn > 0.2)
  expect 0 < world.llamas[21].growth < 1 and world.herds[2].plan == :led
  Snapshot { number: 92, is_paused: true, between_ticks: 0.3, valley: world }
}

test "a valley that's read back is the same in every detail as its twin, ten minutes on too" {
  var twin = busy_snapshot()
  var back = Snapshot.read(twin.text()) else panic("it was refused")
  expect (back.number, back.is_paused, back.between_ticks) == (92, true, 0.3)
  expect are_alike(back.valley, twin.valley)

  run(edit back.valley, 600)
  run(edit twin.valley, 600)
  expect are_alike(back.valley, twin.valley)
}

import shading { vec2 }
import ../rules/piles { herd_count }
import ./samples { run }
import ./valley { Valley }

test "a garden that the llamas leave grows trees, and the way to it is worn" {
  var valley = Valley.new(1)
  valley.toggle_lick(vec2(36, 60))
  run(edit valley, 120)
  expect valley.traces.trees.is_empty()
  expect valley.traces.wear[..70 * grid.columns].any(worn => worn > 0.2)
  expect valley.traces.wear[..45 * grid.columns].all(worn => worn == 0)

  // The herds would come back to eat it, so they're kept on the far side of the valley.
  for _ in 0..60 {
    for id in 0..herd_count { valley.lead(id, vec2(90, 92)) }
    run(edit valley, 10)
  }

  expect valley.traces.trees.any(
    tree => (tree.at - vec2(36, 60)).length() < 15 and tree.growth > 0.5
  )
}

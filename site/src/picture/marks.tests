import shading { vec2 }
import ../life/samples { pennant_plot, run }

// The dashed circle around the pile on `pennant_plot`, with the salt in hand and the pointer this
// many paces up the valley from it.
fn circle_from(valley: Valley, paces: F32) -> Circle? {
  center = terrain.center_of(pennant_plot)
  circles(valley, Attention { pointer: center - vec2(0, paces) }, 0)
    .first_where(circle => circle.center == center and circle.dashes > 0)
}

test "with the salt in hand, a pile's circle fades with distance, and shrinks when its scent goes" {
  var valley = Valley.opening(92)
  valley.lead(2, terrain.center_of(pennant_plot))
  run(edit valley, 60)
  near = circle_from(valley, 11) else panic("there's no circle")
  farther = circle_from(valley, 18) else panic("there's no fainter circle")
  expect near.radius == 15 and farther.radius == 15 and 0 < farther.color.a < near.color.a
  expect circle_from(valley, 21) is none

  run(edit valley, 300)
  expect valley.pasture.piles.all.any(
    pile => pile.spot == pennant_plot and pile.scents == [0, 0, 0]
  )
  expect circle_from(valley, 11)?.radius == 12 and circle_from(valley, 18) is none
}

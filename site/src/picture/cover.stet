// What covers each plot, in the form that the shaders read.
import graphics { Grid }
import shading { Vec2, smoothstep, vec2 }
import ../life/valley { Valley }
import ../rules/grid { Spot }
import ../rules/nutrients
import ../rules/piles { Pile, smell_radius }

// `plants` is 1 where they're lush, and `soil` is 1 where it could make them so. `garden` is the
// number of the pile that the plot lies around, counted from 1, or 0 if there's none.
pub data Cover { plants: F32 = 0, soil: F32 = 0, smell: F32 = 0, wear: F32 = 0, garden: F32 = 0 }
pub Cover is vector

pub fn survey(valley: Valley) -> List<Cover> {
  lush = F32(nutrients.lush)
  var cells = valley.pasture.ledger.plots.map(plot => Cover {
    plants: F32(plot.plants) / lush,
    soil: F32(plot.soil) / lush,
  })

  for index, wear in valley.traces.wear { cells[index].wear = wear }
  for index, pile in valley.pasture.piles.all { mark_around(edit cells, pile, index + 1) }
  cells
}

fn mark_around(edit cells: List<Cover>, pile: Pile, number: Int) {
  for y in pile.spot.y - smell_radius..=pile.spot.y + smell_radius {
    for x in pile.spot.x - smell_radius..=pile.spot.x + smell_radius {
      spot = Spot.of(x, y) else continue
      edit cell = cells[spot.index()]
      cell.smell += F32(pile.smell_at(spot))
      if pile.spot.is_within(smell_radius - 2, spot) { cell.garden = F32(number) }
    }
  }
}

// The picture goes on past the last row. That ground is scenery, and is always meadow.
pub fn cover_at(covers: Grid<Cover>, at: Vec2) -> Cover {
  cover = covers.sample(at / vec2(F32(grid.columns), F32(grid.rows)), (a, b, t) => a + (b - a) * t)
  beyond = smoothstep(0, 4, at.y - F32(grid.rows))
  cover + (Cover { plants: 1, soil: 1 } - cover) * beyond
}

// What covers each plot, in the form that the shaders read.
import gpu
import graphics { Grid }
import shading { Vec2, vec2 }
import ../life/valley { Valley }
import ../rules/grid
import ../rules/nutrients

// `plants` is 1 where they're lush, and `soil` is 1 where it could make them so.
pub data Cover { plants: F32 = 0, soil: F32 = 0 }
pub Cover is vector

pub fn survey(valley: Valley) -> Grid<Cover> {
  lush = F32(nutrients.lush)
  cells = valley.pasture.ledger.plots.map(plot => Cover {
    plants: F32(plot.plants) / lush,
    soil: F32(plot.soil) / lush,
  })

  var covers = Grid.filled(grid.columns, grid.rows, Cover {})
  covers.cells = gpu.Buffer.of(cells)
  covers
}

pub fn cover_at(covers: Grid<Cover>, at: Vec2) -> Cover {
  covers.sample(at / vec2(F32(grid.columns), F32(grid.rows)), (a, b, t) => a + (b - a) * t)
}

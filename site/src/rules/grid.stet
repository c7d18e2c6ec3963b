// The valley is divided into square plots, each one pace across. Row 0 lies under the ice, and the
// last row is at the foot of the valley.

pub const columns = 104
pub const rows = 100
pub const plot_count = columns * rows

pub type Column = Int where 0 <= it < columns
pub type Row = Int where 0 <= it < rows
pub type PlotIndex = Int where 0 <= it < plot_count

pub data Spot { x: Column, y: Row }

pub fn Spot.of(x: Int, y: Int) -> Spot? { Spot { x: try Column.of(x), y: try Row.of(y) } }

pub fn Spot.from_index(index: PlotIndex) -> Spot {
  claim result.index() == index

  Spot { x: index % columns, y: index / columns }
}

pub fn Spot.index(self) -> PlotIndex { @y * columns + @x }

pub fn Spot.distance_squared(self, other: Spot) -> Size {
  (across, along) = (@x - other.x, @y - other.y)
  across * across + along * along
}

pub fn Spot.is_within(self, paces: u8, other: Spot) -> Bool {
  @distance_squared(other) <= Int(paces) * paces
}

expect Spot { x: 10, y: 10 }.is_within(5, Spot { x: 13, y: 6 })
expect not Spot { x: 10, y: 10 }.is_within(5, Spot { x: 14, y: 6 })
expect Spot.of(columns, 0) is none and Spot.of(0, -1) is none

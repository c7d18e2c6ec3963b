// The valley is divided into square plots, each one pace across. Row 0 lies under the ice, and the
// last row is at the foot of the valley.

pub const columns = 104
pub const rows = 100
pub const plot_count = columns * rows

pub type Column = Int where 0 <= it < columns
pub type Row = Int where 0 <= it < rows
pub type PlotIndex = Int where 0 <= it < plot_count

pub data Spot { x: Column, y: Row }

pub fn Spot.of(x: Int, y: Int) -> Spot? { Spot { x: try Column.of(x), y: try Row.of(y) } }

pub fn Spot.from_index(index: PlotIndex) -> Spot {
  claim result.index() == index

  Spot { x: index % columns, y: index / columns }
}

pub fn Spot.index(self) -> PlotIndex { @y * columns + @x }

// Every rule about reach and smell is worded with these two, so they have claims of their own.
pub fn Spot.distance_squared(self, other: Spot) -> Size {
  claim result == (@x - other.x) * (@x - other.x) + (@y - other.y) * (@y - other.y)

  (across, along) = (@x - other.x, @y - other.y)
  across * across + along * along
}

pub fn Spot.is_within(self, paces: u8, other: Spot) -> Bool {
  claim result == (@distance_squared(other) <= paces * paces)

  @distance_squared(other) <= Int(paces) * paces
}

// No two spots share a plot of the ledger.
pub proof fn spots_have_their_own_plots(one: Spot, other: Spot) {
  claim (one.index() == other.index()) == (one == other)
}

expect Spot { x: 10, y: 10 }.is_within(5, Spot { x: 13, y: 6 })
expect not Spot { x: 10, y: 10 }.is_within(5, Spot { x: 14, y: 6 })
expect Spot.of(columns, 0) is none and Spot.of(0, -1) is none

// The defenders' half of the court, and the grid of landing spots on it.
//
// x runs along the net from the defenders' left sideline, and y from the net to their end line.
// Vector loops work in whole millimeters and milliseconds, which are the `units` of these Decimals.

pub type Meters = Decimal(3)
pub type MetersPerSecond = Decimal(3)
pub type Seconds = Decimal(3)

pub const side_mm = 8000
pub const ball_radius_mm = 105

// An x or a y on the court, in millimeters.
pub type Coordinate = i32 where 0 <= it <= side_mm

// That of a cell's center, which is never on a line.
pub type Center = i32 where 0 < it < side_mm

// A Coordinate, as a person gives it.
pub type OnCourt = Meters where 0 <= it <= 8, "must be from 0 to 8 m"

// The difference between two Coordinates.
pub type Offset = i32 where -side_mm <= it <= side_mm

// The places from `low` to `high`, with both included.
pub data Extent { low: Coordinate, high: Coordinate }

pub inline fn Extent.at(place: Coordinate) -> Extent { Extent { low: place, high: place } }

pub spec fn Extent.has(self, place: Int) -> Bool { @low <= place <= @high }

pub spec fn Extent.is_within(self, other: Extent) -> Bool {
  other.low <= @low and @high <= other.high
}

pub inline fn Extent.middle(self) -> F32 { F32(@low + @high) / 2 }
pub inline fn Extent.half_size(self) -> F32 { F32(@high - @low) / 2 }

pub inline fn Extent.least_gap(self, other: Extent) -> Coordinate {
  max(max(@low - other.high, other.low - @high), 0)
}

pub inline fn Extent.greatest_gap(self, other: Extent) -> Offset {
  max(@high - other.low, other.high - @low)
}

// A cell's side is at least a centimeter, which makes the finest grid.
const centimeter_mm = 10
pub const max_cells_per_side = side_mm / centimeter_mm
pub const max_court_cells = max_cells_per_side * max_cells_per_side

// Whole centimeters put the center of every cell on a whole millimeter.
pub type CellSize = Meters
  where 0.01 <= it <= 8 and it.units % centimeter_mm == 0 and side_mm % it.units == 0,
    "must be whole centimeters that divide 8 m, such as 0.05, 0.1 or 0.25"

// Square cells, numbered row by row from the net. A ball lands on a cell's center.
pub data Grid { cell_size: CellSize }

pub fn Grid.cells_per_side(self) -> Size {
  claim 1 <= result <= max_cells_per_side and result * @cell_size.units == side_mm

  side_mm / @cell_size.units
}

pub fn Grid.cell_count(self) -> Size { @cells_per_side() * @cells_per_side() }

// The x of a column's centers, which is also the y of a row's.
pub inline fn Grid.center(self, index: i32) -> Center {
  claim result == @place(index)

  size = i32(@cell_size.units)
  Center(index * size + size / 2)
}

// The same for claims, where it needs some value for an index that's off the court.
pub spec fn Grid.place(self, index: Int) -> Center {
  middle = index * @cell_size.units + @cell_size.units / 2
  if 0 < middle < side_mm { Center(middle) } else { 1 }
}

pub proof fn places_rise(grid: Grid, index: Int, later: Int) {
  require 0 <= index <= later < grid.cells_per_side()

  claim grid.place(later) == grid.place(index) + (later - index) * grid.cell_size.units
  claim grid.place(index) <= grid.place(later)
}

pub spec fn Grid.x_of(self, cell: Int) -> Center { @place(cell % @cells_per_side()) }
pub spec fn Grid.y_of(self, cell: Int) -> Center { @place(cell / @cells_per_side()) }

pub fn Grid.cell_at(self, row: Size, column: Size) -> Size {
  require row < @cells_per_side(), column < @cells_per_side()

  claim never panics
  claim result < @cell_count() and @x_of(result) == @place(column) and @y_of(result) == @place(row)

  row * @cells_per_side() + column
}

pub fn Grid.centers(self) -> List<Center> {
  claim result.size == @cells_per_side()
  claim every index, center in result { center == @place(index) }

  List.filled_by(@cells_per_side(), index => @center(i32(index)))
}

expect Grid { cell_size: 2 }.centers() == [1000, 3000, 5000, 7000]
expect Grid { cell_size: 0.01 }.cell_count() == 640_000

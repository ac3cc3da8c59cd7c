// Counts a tile's balls by how they cross the net, without visiting its cells.
//
// In a row of cells, the balls that pass between the antennas are one run of columns. So are those
// that cross at a blocker, and those of a shot that are too low. Every count errs toward the
// defense.
part proofs/crossings

import ../model/arcs { Contact, energy_for, gravity, squared_time }
import ../model/court { Center, Coordinate, Grid, ball_radius_mm, max_cells_per_side, side_mm }
import ../model/defense { Team }
import ../search/stations { Count, Span }
import ../specs/areas { Area }
import ../vectors/lanes { Floats, greater, lane_count, lesser, zeros }
import ../vectors/matchup {
  Ball, Matchup, Obstacle, Row, ball_is_in_range, clearing_divides, is_squared_time, knows_row,
  tolerance,
}
import ./ramps { Stand, Stands }
import ./tiles { Edge, Tile, max_cells, max_side, slack_mm }

// Turns a distance to the right of the contact into a number of columns.
data ColumnScale { contact_column: F32, columns_per_mm: F32 }

inline fn ColumnScale.new(contact: Contact, grid: Grid) -> ColumnScale {
  cell_mm = F32(grid.cell_size.units)
  ColumnScale { contact_column: F32(contact.x.units) / cell_mm + 0.5, columns_per_mm: 1 / cell_mm }
}

inline fn ColumnScale.columns_before(self, offset: F32) -> Count {
  Count(offset.mul_add(@columns_per_mm, @contact_column).to_int_clamped(0, max_cells_per_side))
}

// The columns whose centers are within these distances.
inline fn ColumnScale.run(self, left: F32, right: F32) -> Span {
  Span { start: @columns_before(left), end: @columns_before(right) }
}

inline fn common(run: Span, other: Span) -> Span {
  Span { start: max(run.start, other.start), end: min(run.end, other.end) }
}

inline fn length(run: Span) -> Count { max(run.end - run.start, 0) }

// How much wider than at the net a fan of balls is in a row. It's kept finite for a ball that's hit
// right above the net.
inline fn spread_of(before_net: F64) -> F32 { 1 / greater(F32(before_net), 1e-7) }

// A stretch of the net, by how far to the right of the contact its ends are. Where a ball crosses
// is rounded, which adds half a millimeter at each end.
data Stretch { left: F32, right: F32 }

inline fn Stretch.inside(contact: Contact) -> Stretch {
  (margin, contact_x) = (ball_radius_mm - 0.5 + slack_mm, F32(contact.x.units))
  Stretch { left: margin - contact_x, right: side_mm - margin - contact_x }
}

inline fn Stretch.of_block(contact: Contact, team: Team, blocker: Stand) -> Stretch {
  (middle, reach) = (
    blocker.x - F32(contact.x.units),
    blocker.half_width + F32(team.block_reach()) + 0.5 + slack_mm,
  )
  Stretch { left: middle - reach, right: middle + reach }
}

inline fn ColumnScale.behind(self, stretch: Stretch, spread: F32) -> Span {
  @run(stretch.left * spread, stretch.right * spread)
}

// From the contact to the nearest point of a row's line.
inline fn squared_distance_to(contact: Contact, y: Center) -> F32 {
  (along, height) = (y + i32(contact.off_net.units), i32(contact.height.units))
  F32(along * along + height * height)
}

// A lane for each of some rows. Spare lanes have no column inside.
data Rows {
  inside_starts: [Count; lane_count] = [0; lane_count],
  inside_ends: [Count; lane_count] = [0; lane_count],
  squared_distances: Floats = zeros,
  over_net: Floats = zeros,
  over_block: Floats = zeros,
}

fn Rows.new(matchup: Matchup, scale: ColumnScale, first: Size, end: Size) -> Rows {
  claim result.are_of(matchup, scale, first, end)

  contact = matchup.attack.contact
  var rows = Rows {}
  for k in 0..min(end - first, lane_count) {
    invariant rows.are_of(matchup, scale, first, first + k)

    row = matchup.rows[first + k]
    inside = scale.behind(Stretch.inside(contact), spread_of(row.before_net))
    (rows.inside_starts[k], rows.inside_ends[k]) = (inside.start, inside.end)
    rows.squared_distances[k] = squared_distance_to(contact, row.y)
    (rows.over_net[k], rows.over_block[k]) = (row.over_net, row.over_block)
  }

  rows
}

inline fn Rows.inside(self, k: Int) -> Span {
  Span { start: @inside_starts[k], end: @inside_ends[k] }
}

pub type Crossings {
  scale: ColumnScale,
  rows: List<Rows>,
  spreads: List<F32>,

  // For each blocker, the stretch that the block may be in.
  block_lefts: Floats,
  block_rights: Floats,
}

// For the tiles that have these rows.
pub simd fn Crossings.new(matchup: Matchup, blockers: Stands, span: Span) -> Crossings {
  claim result.has_rows(matchup, span) and result.has_blocks(matchup, blockers, span)

  contact = matchup.attack.contact
  var block_lefts = zeros, block_rights = zeros
  for k in 0..lane_count {
    block = Stretch.of_block(contact, matchup.team, blockers.at(k))
    (block_lefts[k], block_rights[k]) = (block.left, block.right)
  }

  scale = ColumnScale(contact, matchup.attack.grid)
  Crossings {
    scale,
    rows: List.filled_by(
      span.size().ceil_div(lane_count),
      vector => Rows(matchup, scale, span.start + vector * lane_count, span.end),
    ),
    spreads: List.filled_by(
      span.size(),
      index => spread_of(matchup.rows[span.start + index].before_net),
    ),
    block_lefts,
    block_rights,
  }
}

inline fn Crossings.block(self, k: Int) -> Stretch {
  Stretch { left: @block_lefts[k], right: @block_rights[k] }
}

// A number of a tile's cells.
pub type CellCount = i32 where 0 <= it <= max_cells

// For each blocker, the most cells whose balls can cross the net at the block.
pub inline fn Crossings.most_behind_block(
  self,
  tile: Tile,
  matchup: ProofOnly<Matchup>,
  blockers: ProofOnly<Stands>,
) -> [CellCount; lane_count] {
  proved require @has_blocks(matchup, blockers, tile.rows), tile.fits(matchup, max_side)

  claim every k in 0..lane_count {
    holds_the_shadow(result[k], matchup, tile.area(), blockers.at(k))
  }

  var cells: [CellCount; lane_count] = [0; lane_count]
  prove every k in 0..lane_count {
    holds_the_shadow(0, matchup, first_rows(tile, 0), blockers.at(k))
  } by {
    no_rows_have_no_shadow(matchup, first_rows(tile, 0), blockers.at(k))
  }

  for index, spread in @spreads {
    for k in 0..lane_count {
      invariant every each in 0..k {
        cells[each] <= (index + 1) * max_side
          and holds_the_shadow(cells[each], matchup, first_rows(tile, index + 1), blockers.at(each))
      }

      invariant every each in k..lane_count {
        cells[each] <= index * max_side
          and holds_the_shadow(cells[each], matchup, first_rows(tile, index), blockers.at(each))
      }

      run = @scale.behind(@block(k), spread)
      proof row_adds_its_shadow(self, matchup, blockers, tile, index, k, cells[k], run)
      cells[k] = min(cells[k] + length(common(run, tile.columns)), max_cells)
    }
  }

  cells
}

// The fewest cells where a shot passes between the antennas and over the obstacle, whose edge this
// is. The shot has to get to all of the tile.
pub inline fn Crossings.least_over(
  self,
  matchup: Matchup,
  tile: Tile,
  edge: Edge,
  obstacle: Obstacle,
  rank: Size,
) -> CellCount {
  proved require @has_rows(matchup, tile.rows),
    tile.fits(matchup, max_side),
    rank < matchup.shots.size
  proved require gets_to_all(matchup, tile, rank, obstacle, rank < edge.start)

  claim result <= cells_over(matchup, tile.area(), obstacle, rank)

  proof counts_are_bounded(matchup, tile.area(), obstacle, rank)
  if rank >= edge.end { return 0 }
  (energy, is_high) = (matchup.energies[rank], rank < edge.start)

  var cells: CellCount = 0
  for vector, rows in @rows {
    invariant cells <= cells_over(matchup, first_rows(tile, vector * lane_count), obstacle, rank)

    counts = @counts_over(rows, tile, obstacle, energy, is_high)
    proof rows_add_their_cells(
      self, matchup, tile, obstacle, rank, is_high, vector, counts, lane_count,
    )
    cells = min(cells + total(counts), max_cells)
  }

  cells
}

inline fn total(counts: [Count; lane_count]) -> CellCount {
  claim result == first_total(counts, lane_count)

  var sum: i32 = 0
  for count in counts { sum += count }

  CellCount(sum)
}

inline fn Crossings.counts_over(
  self,
  rows: Rows,
  tile: Tile,
  obstacle: Obstacle,
  energy: F32,
  is_high: Bool,
) -> [Count; lane_count] {
  claim every k in 0..lane_count {
    result[k] == @count_over(rows, k, tile, obstacle, energy, is_high)
  }

  var counts: [Count; lane_count] = [0; lane_count]
  for k in 0..lane_count { counts[k] = length(common(rows.inside(k), tile.columns)) }

  if is_high { return counts }
  times = if obstacle is :net { rows.over_net } else { rows.over_block }
  for k in 0..lane_count {
    too_low = @scale.too_low(rows.squared_distances[k], times[k], energy)
    counts[k] = max(counts[k] - length(common(too_low, common(rows.inside(k), tile.columns))), 0)
  }

  counts
}

// The columns of a row where a flight may not last long enough.
inline fn ColumnScale.too_low(self, squared_distance: F32, time: F32, energy: F32) -> Span {
  squared = squared_flight(time, energy) - squared_distance
  half_width = if squared < 0 { -1 } else { squared.sqrt() + slack_mm }
  @run(-half_width, half_width)
}

// The equation of `arcs.flat_arc`, solved for the square of the distance, and a little more.
inline fn squared_flight(time: F32, energy: F32) -> F32 {
  possible = lesser(time, energy * F32(2.0 / (gravity * gravity)))
  possible * (energy - possible * F32(gravity * gravity / 4.0)) * (1 + 2 * tolerance)
}

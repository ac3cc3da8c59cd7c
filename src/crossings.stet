// Counts a tile's balls by how they cross the net, without visiting its cells.
//
// In a row of cells, the balls that pass between the antennas are one run of columns. So are those
// that cross at a blocker, and those of a shot that are too low. Every count errs toward the
// defense.
import ./arcs { Contact, gravity }
import ./court { ball_radius_mm, side_mm }
import ./lanes { Floats, floats, greater, lane_count, lesser, zeros }
import ./matchup { Matchup, Obstacle, Row, tolerance }
import ./ramps { Stands }
import ./tiles { Edge, Tile, slack_mm }

// In each lane, the columns from `starts` up to `ends`.
data Runs { starts: Floats, ends: Floats }

// Turns a distance to the right of the contact into a column's number.
data Scale { contact_column: F32, columns_per_mm: F32 }

// The columns whose centers are within these distances.
inline fn Scale.runs(self, lefts: Floats, rights: Floats) -> Runs {
  Runs {
    starts: floats(k => lefts[k].mul_add(@columns_per_mm, @contact_column).ceil()),
    ends: floats(k => rights[k].mul_add(@columns_per_mm, @contact_column).floor() + 1),
  }
}

inline fn Runs.within(self, other: Runs) -> Runs {
  Runs {
    starts: floats(k => greater(@starts[k], other.starts[k])),
    ends: floats(k => lesser(@ends[k], other.ends[k])),
  }
}

inline fn Runs.sizes(self) -> Floats { floats(k => greater(@ends[k] - @starts[k], 0)) }

inline fn columns_of(tile: Tile) -> Runs {
  Runs { starts: [F32(tile.columns.start); lane_count], ends: [F32(tile.columns.end); lane_count] }
}

// A lane for each of some rows. Spare lanes have no column inside.
data Rows {
  inside: Runs,
  squared_distance: Floats,  // From the contact to the nearest point of the row's line.
  over_net: Floats,
  over_block: Floats,
}

pub type Crossings {
  scale: Scale,
  rows: List<Rows>,
  spreads: List<F32>,  // For each row, how much wider than at the net a fan of balls is.

  // For each blocker, how far to the right of the contact the block's two ends may be.
  block_lefts: Floats,
  block_rights: Floats,
}

// For the tiles that have these rows.
pub simd fn Crossings.new(matchup: Matchup, blockers: Stands, rows: [Row]) -> Crossings {
  contact = matchup.attack.contact
  (contact_x, cell_mm) = (F32(contact.x.units), F32(matchup.attack.grid.cell_size.units))
  scale = Scale { contact_column: contact_x / cell_mm - 0.5, columns_per_mm: 1 / cell_mm }

  // Where a ball crosses is rounded, which adds half a millimeter to a stretch of the net.
  reach = F32(matchup.team.block_reach()) + 0.5 + slack_mm
  Crossings {
    scale,
    rows: rows.chunks(lane_count).map(chunk => Rows(contact, scale, chunk)),
    spreads: rows.map(row => 1 / F32(row.before_net)),
    block_lefts: floats(k => blockers.x[k] - blockers.half_width[k] - reach - contact_x),
    block_rights: floats(k => blockers.x[k] + blockers.half_width[k] + reach - contact_x),
  }
}

inline fn Rows.new(contact: Contact, scale: Scale, rows: [Row]) -> Rows {
  var alongs = zeros, before_net = zeros, over_net = zeros, over_block = zeros
  for k, row in rows {
    (alongs[k], before_net[k]) = (F32(row.y + contact.off_net.units), F32(row.before_net))
    (over_net[k], over_block[k]) = (row.over_net, row.over_block)
  }

  (contact_x, height) = (F32(contact.x.units), F32(contact.height.units))
  margin = ball_radius_mm - 0.5 + slack_mm
  inside = scale.runs(
    floats(k => (margin - contact_x) / before_net[k]),
    floats(k => (side_mm - margin - contact_x) / before_net[k]),
  )
  Rows {
    inside: Runs { ..inside, ends: floats(k => if k < rows.size { inside.ends[k] } else { 0 }) },
    squared_distance: floats(k => alongs[k] * alongs[k] + height * height),
    over_net,
    over_block,
  }
}

// For each blocker, the most cells whose balls can cross the net at the block.
pub inline fn Crossings.most_behind_block(self, tile: Tile) -> Floats {
  var cells = zeros
  for spread in @spreads {
    runs =
      @scale.runs(floats(k => @block_lefts[k] * spread), floats(k => @block_rights[k] * spread))
    sizes = runs.within(columns_of(tile)).sizes()
    cells = floats(k => cells[k] + sizes[k])
  }

  cells
}

// For each blocker, the fewest cells where a shot gets past the net and the block, given
// `most_behind_block`. The shot has to get to all of the tile.
pub inline fn Crossings.least_passing(
  self,
  tile: Tile,
  behind_block: Floats,
  rank: Size,
  energy: F32,
) -> Floats {
  over_net = @least_over(tile, tile.over_net, tile.lower_obstacle(), rank, energy)
  if tile.shadow is not :maybe_at_block { return [over_net; lane_count] }
  over_block = @least_over(tile, tile.over_block, :block, rank, energy)
  floats(k => greater(over_net - behind_block[k], over_block))
}

// The fewest cells where a shot passes between the antennas and over the obstacle, whose edge this
// is.
inline fn Crossings.least_over(
  self,
  tile: Tile,
  edge: Edge,
  obstacle: Obstacle,
  rank: Size,
  energy: F32,
) -> F32 {
  if rank >= edge.end { return 0 }
  var cells = zeros
  for rows in @rows {
    inside = rows.inside.within(columns_of(tile))
    var sizes = inside.sizes()
    if rank >= edge.start {
      too_low = @too_low(
        rows,
        if obstacle is :net { rows.over_net } else { rows.over_block },
        energy,
      )
        .within(inside)
        .sizes()
      sizes = floats(k => sizes[k] - too_low[k])
    }

    cells = floats(k => cells[k] + sizes[k])
  }

  lanes.total(cells)
}

// The columns where a flight may not last long enough. It's the equation of `arcs.flat_arc`, solved
// for the distance.
inline fn Crossings.too_low(self, rows: Rows, squared_times: Floats, energy: F32) -> Runs {
  half_widths = floats(k => {
    possible = lesser(squared_times[k], energy * F32(2.0 / (gravity * gravity)))
    squared_distance = possible * (energy - possible * F32(gravity * gravity / 4.0))
    squared = squared_distance * (1 + 2 * tolerance) - rows.squared_distance[k]
    if squared < 0 { -1 } else { squared.sqrt() + slack_mm }
  })

  @scale.runs(floats(k => -half_widths[k]), half_widths)
}

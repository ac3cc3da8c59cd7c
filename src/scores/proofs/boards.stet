part of boards

// What a board and a volley hold. A cell is a bit's number.

pub spec fn is_on(tile: Tile, cell: Int) -> Bool {
  tile.columns.start + cell % side < tile.columns.end
    and tile.rows.start + cell / side < tile.rows.end
}

pub spec fn row_of(tile: Tile, cell: Int) -> Int {
  min(tile.rows.start + cell / side, tile.rows.end - 1)
}

pub spec fn column_of(tile: Tile, cell: Int) -> Int {
  min(tile.columns.start + cell % side, tile.columns.end - 1)
}

pub spec fn x_of(matchup: Matchup, tile: Tile, cell: Int) -> Center {
  matchup.attack.grid.place(column_of(tile, cell))
}

pub spec fn y_of(matchup: Matchup, tile: Tile, cell: Int) -> Center {
  matchup.attack.grid.place(row_of(tile, cell))
}

pub spec fn ball_of(matchup: Matchup, tile: Tile, rank: Int, cell: Int) -> Ball {
  opaque

  matchup.ball(rank, x_of(matchup, tile, cell), y_of(matchup, tile, cell))
}

pub spec fn Board.x(self, cell: Cell) -> Coordinate { @xs[cell % lane_count] }
pub spec fn Board.y(self, cell: Cell) -> Coordinate { @ys[cell / lane_count][cell % lane_count] }
pub spec fn Board.net_x(self, cell: Cell) -> NetX { @net_xs[cell / lane_count][cell % lane_count] }

spec fn Board.distance_of(self, cell: Cell) -> Distance {
  @distance(cell / lane_count, cell % lane_count)
}

pub spec fn Volley.time(self, cell: Cell) -> FlightTime {
  @times[cell / lane_count][cell % lane_count]
}

spec fn is_lane_of(
  matchup: Matchup,
  tile: Tile,
  cell: Int,
  x: Coordinate,
  y: Coordinate,
  net_x: Int,
  distance: Distance,
) -> Bool {
  opaque

  (own_x, own_y) = (x_of(matchup, tile, cell), y_of(matchup, tile, cell))
  x == own_x
    and y == own_y
    and net_x == matchup.net_x(own_x, own_y)
    and distance.is_of(matchup.attack.contact.squared_distance(own_x, own_y))
}

spec fn Board.has_lane(self, matchup: Matchup, tile: Tile, v: Vector, k: Lane16) -> Bool {
  is_lane_of(matchup, tile, v * lane_count + k, @xs[k], @ys[v][k], @net_xs[v][k], @distance(v, k))
}

pub spec fn Board.is_of(self, matchup: Matchup, tile: Tile) -> Bool {
  opaque

  (every v in 0..vector_count {
    every k in 0..lane_count { @has_lane(matchup, tile, v, k) }
  })
    and every cell in 0..cell_count {
      has_bit(@inside, cell) == (is_on(tile, cell) and arcs.is_between_antennas(@net_x(cell)))
    }
}

pub proof fn board_has_its_cell(board: Board, matchup: Matchup, tile: Tile, cell: Cell) {
  spec x = x_of(matchup, tile, cell)
  spec y = y_of(matchup, tile, cell)

  require board.is_of(matchup, tile)

  claim board.x(cell) == x and board.y(cell) == y and board.net_x(cell) == matchup.net_x(x, y)
  claim has_bit(board.inside, cell) == (is_on(tile, cell) and matchup.is_inside(x, y))
  claim board.distance_of(cell).is_of(matchup.attack.contact.squared_distance(x, y))
}

proof fn lane_is_made(
  matchup: Matchup,
  tile: Tile,
  cell: Cell,
  x: Coordinate,
  y: Center,
  before_net: F64,
) {
  spec contact = matchup.attack.contact
  spec row = matchup.rows[row_of(tile, cell)]

  require tile.fits(matchup, side),
    x == min(tile.x.low + cell % side * matchup.attack.grid.cell_size.units, tile.x.high)
  require y == row.y, identical(before_net, row.before_net)

  claim is_lane_of(matchup, tile, cell, x, y, contact.net_x(x, before_net), Distance(contact, x, y))

  prove x == x_of(matchup, tile, cell)
}

// What `tiles` has proved of one shot's heights in this tile.
pub spec fn are_heights_told(matchup: Matchup, tile: Tile, rank: Int) -> Bool {
  opaque

  every cell in 0..cell_count {
    tile.tells_heights(matchup, rank, ball_of(matchup, tile, rank, cell))
  }
}

pub proof fn tile_tells_heights(
  matchup: Matchup,
  tile: Tile,
  zone: Zone,
  position: Position,
  rank: Int,
) {
  require tile.fits(matchup, side),
    tile.is_solved(matchup, zone),
    zone.has(position),
    0 <= rank < matchup.shots.size

  claim are_heights_told(matchup, tile, rank)

  prove every cell in 0..cell_count {
    tile.tells_heights(matchup, rank, ball_of(matchup, tile, rank, cell))
  } by {
    tiles.tile_tells(
      tile,
      matchup,
      side,
      zone,
      position,
      rank,
      row_of(tile, cell),
      column_of(tile, cell),
    )
  }
}

// One ball, as the plain code has it.
pub spec data Facts { arrives: Bool, over_net: Bool, over_block: Bool, time: Int }

pub spec fn facts_of(matchup: Matchup, tile: Tile, rank: Int, cell: Int) -> Facts {
  opaque

  ball = ball_of(matchup, tile, rank, cell)
  Facts {
    arrives: not ball.falls_short(),
    over_net: ball.clears(matchup.height_of(tile.lower_obstacle())),
    over_block: ball.clears(matchup.height_of(tile.higher_obstacle())),
    time: if ball.arc() is some(arc) { arc.time } else { 0 },
  }
}

spec fn Facts.fit(self, tile: Tile, rank: Int) -> Bool {
  (if rank >= min(tile.first_unchased, tile.first_undug) or @over_net { @arrives })
    and (if @over_block or (@arrives and rank < tile.over_net.start) { @over_net })
    and (if @arrives and rank < tile.over_block.start { @over_block })
    and (if rank >= tile.over_block.end { not @over_block })
    and (tile.shadow is :maybe_at_block or @over_net == @over_block)
}

proof fn facts_fit(matchup: Matchup, tile: Tile, rank: Int, cell: Cell) {
  require are_heights_told(matchup, tile, rank)

  claim facts_of(matchup, tile, rank, cell).fit(tile, rank)
}

spec fn Facts.is_timed(self, time: Int, timing: Timing) -> Bool {
  time == @time or (timing is :never_early and time > @time)
}

pub spec fn Volley.has(
  self,
  board: Board,
  matchup: Matchup,
  tile: Tile,
  rank: Int,
  timing: Timing,
  cell: Cell,
) -> Bool {
  facts = facts_of(matchup, tile, rank, cell)
  has_bit(@over_net, cell) == (has_bit(board.inside, cell) and facts.over_net)
    and has_bit(@over_block, cell) == (has_bit(board.inside, cell) and facts.over_block)
    and (if rank < tile.first_unplayed() and has_bit(@over_net, cell) {
      facts.is_timed(@time(cell), timing)
    })
}

pub spec fn Volley.is_of(
  self,
  board: Board,
  matchup: Matchup,
  tile: Tile,
  rank: Int,
  timing: Timing,
) -> Bool {
  opaque

  every cell in 0..cell_count { @has(board, matchup, tile, rank, timing, cell) }
}

proof fn lane_has_its_ball(board: Board, matchup: Matchup, tile: Tile, rank: Int, cell: Cell) {
  spec ball = ball_of(matchup, tile, rank, cell)

  require board.is_of(matchup, tile), 0 <= rank < matchup.shots.size

  claim board.distance_of(cell).is_of(ball.squared_distance())
  claim identical(matchup.energies[rank], ball.energy()) and is_energy(ball.energy())
}

proof fn lane_tells_arrival(board: Board, matchup: Matchup, tile: Tile, rank: Int, cell: Cell) {
  spec energy = matchup.energies[rank]
  spec cutoff = board.distance_of(cell).least_energy()

  require board.is_of(matchup, tile), 0 <= rank < matchup.shots.size

  claim is_near(energy, cutoff) or (energy > cutoff) == facts_of(matchup, tile, rank, cell).arrives

  (ball, distance) = (ball_of(matchup, tile, rank, cell), board.distance_of(cell))
  is_near_or_clear(energy, cutoff)
  short_cutoff_is_right(ball, distance)
}

spec fn Facts.misses(self, tile: Tile, obstacle: Obstacle) -> Bool {
  not @arrives or if obstacle == tile.lower_obstacle() { @over_net } else { @over_block }
}

spec fn cutoff_of(
  board: Board,
  matchup: Matchup,
  tile: Tile,
  obstacle: Obstacle,
  v: Vector,
  k: Lane16,
) -> F32 {
  row = matchup.rows.get(row_of(tile, v * lane_count + k)) else return 0
  board.distance(v, k).cutoff(row.over(obstacle))
}

proof fn lane_tells_height(
  board: Board,
  matchup: Matchup,
  tile: Tile,
  rank: Int,
  obstacle: Obstacle,
  cell: Cell,
) {
  spec energy = matchup.energies[rank]
  spec cutoff = cutoff_of(board, matchup, tile, obstacle, cell / lane_count, cell % lane_count)

  require tile.fits(matchup, side), board.is_of(matchup, tile), 0 <= rank < matchup.shots.size
  require obstacle == tile.lower_obstacle() or obstacle == tile.higher_obstacle()

  claim is_near(energy, cutoff)
    or (energy < cutoff) == facts_of(matchup, tile, rank, cell).misses(tile, obstacle)

  (ball, distance) = (ball_of(matchup, tile, rank, cell), board.distance_of(cell))
  time = matchup.rows[row_of(tile, cell)].over(obstacle)
  prove is_squared_time(time)
      and identical(time, ball.time_to_clear(matchup.height_of(obstacle))) by {
    knows_row(matchup, row_of(tile, cell))
  }

  lane_has_its_ball(board, matchup, tile, rank, cell)
  cutoffs_are_finite(distance, ball.squared_distance(), time)
  is_near_or_clear(energy, cutoff)
  height_cutoff_is_right(ball, distance, ball.squared_distance(), matchup.height_of(obstacle), time)
}

proof fn lane_tells_time(board: Board, matchup: Matchup, tile: Tile, rank: Int, cell: Cell) {
  spec facts = facts_of(matchup, tile, rank, cell)
  spec flying = Flying(matchup.energies[rank], board.distance_of(cell))

  require board.is_of(matchup, tile), 0 <= rank < matchup.shots.size

  claim if facts.arrives { flying.is_in_doubt() or flying.whole() == facts.time }
  claim Flying(slowed(matchup.energies[rank]), board.distance_of(cell)).whole() >= facts.time

  lane_has_its_ball(board, matchup, tile, rank, cell)
  time_is_right(ball_of(matchup, tile, rank, cell), board.distance_of(cell))
  slowed_is_never_early(ball_of(matchup, tile, rank, cell), board.distance_of(cell))
}

// Whether a cell is farther than this range from a player at (x, y).
pub spec fn Board.is_beyond(self, cell: Cell, squared_range: Int, x: Int, y: Int) -> Bool {
  (@x(cell) - x) * (@x(cell) - x) + (@y(cell) - y) * (@y(cell) - y) > squared_range
}

proof fn gaps_bound_a_distance(extent: Extent, place: Int, spot: Coordinate) {
  spec least = extent.least_gap(Extent.at(spot))
  spec greatest = extent.greatest_gap(Extent.at(spot))
  claim if extent.has(place) {
    least * least <= (spot - place) * (spot - place) <= greatest * greatest
  }
}

// The cells of a set that are on the tile are the only ones that it counts.
pub proof fn counts_a_tile(cells: u64, tile: Tile) {
  require 0 < tile.rows.end - tile.rows.start <= side,
    0 < tile.columns.end - tile.columns.start <= side
  require every cell in 0..cell_count {
    if has_bit(cells, cell) { is_on(tile, cell) }
  }

  claim cells.count_ones()
    == tile.area().sum((row, column) => Int(has_cell(cells, tile, row, column)))

  area = tile.area()
  square = Area { ..area, bottom: area.top + side, right: area.left + side }
  counts_its_bits(cells)
  counts_rows(cells, tile, side)
  areas.splits_at_row(square, area.bottom, (row, column) => Int(has_cell(cells, tile, row, column)))
  areas.is_bounded(
    Area { ..square, top: area.bottom },
    0,
    (row, column) => Int(has_cell(cells, tile, row, column)),
  )
  areas.is_bounded(
    Area { ..square, bottom: area.bottom, left: area.right },
    0,
    (row, column) => Int(has_cell(cells, tile, row, column)),
  )
}

pub spec fn cell_at(tile: Tile, row: Int, column: Int) -> Int {
  (row - tile.rows.start) * side + column - tile.columns.start
}

pub spec fn has_cell(cells: u64, tile: Tile, row: Int, column: Int) -> Bool {
  has_bit(cells, cell_at(tile, row, column))
}

spec fn ones_below(cells: u64, end: Int) -> Int {
  decreases max(end, 0)

  if end <= 0 { 0 } else { ones_below(cells, end - 1) + Int(has_bit(cells, end - 1)) }
}

proof fn counts_its_bits(cells: u64) { claim cells.count_ones() == ones_below(cells, cell_count) }

proof fn counts_rows(cells: u64, tile: Tile, rows: Int) {
  spec area = Area {
    ..tile.area(),
    bottom: tile.rows.start + rows,
    right: tile.columns.start + side,
  }

  require rows >= 0
  decreases rows

  claim ones_below(cells, rows * side)
    == area.sum((row, column) => Int(has_cell(cells, tile, row, column)))

  if rows > 0 {
    counts_rows(cells, tile, rows - 1)
    counts_a_row(cells, tile, area.bottom - 1, area.right)
    areas.splits_at_row(
      area,
      area.bottom - 1,
      (row, column) => Int(has_cell(cells, tile, row, column)),
    )
    areas.has_one_row(
      Area { ..area, top: area.bottom - 1 },
      (row, column) => Int(has_cell(cells, tile, row, column)),
    )
  }
}

proof fn counts_a_row(cells: u64, tile: Tile, row: Int, end: Int) {
  require end >= tile.columns.start, row >= tile.rows.start
  decreases end

  claim ones_below(cells, cell_at(tile, row, end))
    == ones_below(cells, cell_at(tile, row, tile.columns.start))
      + range_list(tile.columns.start, end).sum(column => Int(has_cell(cells, tile, row, column)))

  if end > tile.columns.start { counts_a_row(cells, tile, row, end - 1) }
}

// A set that's cut in two has as many cells as its parts.
pub proof fn parts_add_up(whole: u64, first: u64, second: u64) {
  require first & second == 0, first | second == whole

  claim whole.count_ones() == first.count_ones() + second.count_ones()

  counts_its_bits(whole)
  counts_its_bits(first)
  counts_its_bits(second)
  low_parts_add_up(whole, first, second, cell_count)
}

proof fn low_parts_add_up(whole: u64, first: u64, second: u64, end: Int) {
  require first & second == 0, first | second == whole, 0 <= end <= cell_count
  decreases end

  claim ones_below(whole, end) == ones_below(first, end) + ones_below(second, end)

  if end > 0 {
    low_parts_add_up(whole, first, second, end - 1)
    prove Int(has_bit(whole, end - 1))
      == Int(has_bit(first, end - 1)) + Int(has_bit(second, end - 1))
  }
}

pub proof fn counts_differ_at(cells: u64, others: u64, at: Cell) {
  require every cell in 0..cell_count {
    cell == at or has_bit(cells, cell) == has_bit(others, cell)
  }

  claim cells.count_ones() - Int(has_bit(cells, at))
    == others.count_ones() - Int(has_bit(others, at))

  counts_its_bits(others)
  low_counts_differ_at(cells, others, at, cell_count)
}

proof fn low_counts_differ_at(cells: u64, others: u64, at: Cell, end: Int) {
  require 0 <= end <= cell_count,
    every cell in 0..cell_count { cell == at or has_bit(cells, cell) == has_bit(others, cell) }
  decreases end

  claim ones_below(cells, end) - Int(at < end and has_bit(cells, at))
    == ones_below(others, end) - Int(at < end and has_bit(others, at))

  if end > 0 { low_counts_differ_at(cells, others, at, end - 1) }
}

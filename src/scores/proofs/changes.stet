part of changes

// What a list of changes says, and why that's where a shot scores.

// The balls that get past a blocker.
pub spec fn through(changes: [Change], blocker: Int) -> u64 {
  last = changes.last() else return 0
  if last.blocker <= blocker { last.now } else { through(changes[..changes.size - 1], blocker) }
}

spec fn latest(changes: [Change]) -> u64 {
  if changes.last() is some(last) { last.now } else { 0 }
}

// Whether each follows on from the one before, and all are for blockers before `end`.
pub spec fn changes_are_of(changes: [Change], end: Int) -> Bool {
  last = changes.last() else return true
  earlier = changes[..changes.size - 1]
  last.blocker < end and last.before == latest(earlier) and changes_are_of(earlier, last.blocker)
}

// The weight that gets past a blocker, among some cells.
pub spec fn gained(changes: [Change], blocker: Int, cells: u64, weight: Int) -> Int {
  opaque

  claim if changes.size == 0 { result == 0 }

  weight * (through(changes, blocker) & cells).count_ones()
}

// The sum of the entries up to a blocker's own.
pub spec fn running(blocker: Int, entry: fn(Int) -> Int) -> Int {
  range_list(0, blocker + 1).sum(each => entry(each))
}

pub proof fn runs_on_zeros(blocker: Int, entry: fn(Int) -> Int) {
  require every each in 0..blocker + 1 { entry(each) == 0 }

  claim running(blocker, entry) == 0
}

pub proof fn run_differs_at(blocker: Int, at: Int, before: fn(Int) -> Int, after: fn(Int) -> Int) {
  require at >= 0, every other in 0..blocker + 1 { other == at or after(other) == before(other) }
  decreases max(blocker + 1, 0)

  claim running(blocker, after)
    == running(blocker, before) + if blocker >= at { after(at) - before(at) } else { 0 }

  if blocker >= 0 { run_differs_at(blocker - 1, at, before, after) }
}

proof fn earlier_changes_are_of(changes: [Change], end: Int, count: Int) {
  require changes_are_of(changes, end), 0 <= count <= changes.size
  decreases changes.size - count

  claim changes_are_of(changes[..count], end)

  if count < changes.size { earlier_changes_are_of(changes, end, count + 1) }
}

pub proof fn gains_a_change(
  changes: [Change],
  end: Int,
  index: Int,
  blocker: Int,
  cells: u64,
  weight: Int,
) {
  spec change = changes[index]

  require changes_are_of(changes, end), 0 <= index < changes.size

  claim gained(changes[..index + 1], blocker, cells, weight)
    == gained(changes[..index], blocker, cells, weight)
      + if blocker >= change.blocker { weight * change.among(cells) } else { 0 }

  earlier_changes_are_of(changes, end, index + 1)
  prove if blocker >= change.blocker {
    through(changes[..index], blocker) == change.before
      and through(changes[..index + 1], blocker) == change.now
  } else {
    through(changes[..index + 1], blocker) == through(changes[..index], blocker)
  }
}

// What a blocker is up against.
spec data Net { team: Team, board: Board, volley: Volley, may_be_chased: Bool }

spec fn Net.squared_range(self, cell: Cell) -> Int {
  boards.signed_square(@team.blocker_range(@volley.time(cell)))
}

spec fn Net.has_ranges(self, ranges: [Integers; vector_count]) -> Bool {
  every cell in 0..cell_count {
    ranges[cell / lane_count][cell % lane_count] == @squared_range(cell)
  }
}

spec fn Net.lets_one_through(self, x: Int, cell: Cell) -> Bool {
  is_behind = @board.is_behind(cell, x, @team.block_reach())
  (has_bit(@volley.over_block, cell) or (has_bit(@volley.over_net, cell) and not is_behind))
    and (not @may_be_chased or @board.is_beyond(cell, @squared_range(cell), x, 0))
}

spec fn Net.lets_through(self, x: Int, cells: u64) -> Bool {
  opaque

  every cell in 0..cell_count { has_bit(cells, cell) == @lets_one_through(x, cell) }
}

proof fn nothing_changes_before(net: Net, x: Coordinate, later: Coordinate, cells: u64) {
  require net.lets_through(x, cells),
    not net.may_be_chased,
    x <= later < net.board.next_change(x, net.team.block_reach())

  claim net.lets_through(later, cells)
}

pub spec fn is_ready(matchup: Matchup, lineup: Lineup, tile: Tile, board: Board) -> Bool {
  tile.fits(matchup, boards.side)
    and tile.is_solved(matchup, lineup.zone)
    and board.is_of(matchup, tile)
}

// One shot's flights to a tile.
pub spec data Flights {
  matchup: Matchup,
  lineup: Lineup,
  tile: Tile,
  board: Board,
  rank: Int,
  timing: Timing,
  volley: Volley,
}

spec fn Flights.net(self) -> Net {
  Net {
    team: @matchup.team,
    board: @board,
    volley: @volley,
    may_be_chased: @rank < @tile.first_unchased,
  }
}

pub spec fn Flights.have(self, changes: [Change]) -> Bool {
  opaque

  @are_solved()
    and every blocker, x in @lineup.blockers { @net().lets_through(x, through(changes, blocker)) }
}

spec fn Flights.are_solved(self) -> Bool {
  is_ready(@matchup, @lineup, @tile, @board)
    and 0 <= @rank < @matchup.shots.size
    and @volley.is_of(@board, @matchup, @tile, @rank, @timing)
}

// Whether a ball is too far for a defender at (x, y), going by the volley's time.
pub spec fn is_undug(team: Team, board: Board, volley: Volley, x: Int, y: Int, cell: Cell) -> Bool {
  opaque

  range = team.defender_range(volley.time(cell))
  board.is_beyond(cell, range * range, x, y)
}

spec fn Flights.is_undug(self, position: Position, cell: Cell) -> Bool {
  @rank >= @tile.first_undug
    or is_undug(@matchup.team, @board, @volley, position.defender_x, position.defender_y, cell)
}

spec fn Flights.score(self, position: Position, cell: Int) -> Bool {
  boards.is_on(@tile, cell)
    and tiles.scores_at(
      @matchup,
      position,
      @rank,
      boards.row_of(@tile, cell),
      boards.column_of(@tile, cell),
    )
}

proof fn cell_scores(flights: Flights, position: Position, cell: Cell) {
  spec is_found =
    flights.net().lets_one_through(position.blocker_x, cell) and flights.is_undug(position, cell)

  require flights.are_solved(), flights.lineup.zone.has(position)

  claim if is_found { flights.score(position, cell) }
  claim if flights.score(position, cell) and flights.timing is :exact { is_found }

  Flights { matchup, tile, board, rank, volley, .. } = flights
  (x, y) = (boards.x_of(matchup, tile, cell), boards.y_of(matchup, tile, cell))
  prove volley.has(board, matchup, tile, rank, flights.timing, cell)

  boards.board_has_its_cell(board, matchup, tile, cell)
  tiles.tile_tells(
    tile,
    matchup,
    boards.side,
    flights.lineup.zone,
    position,
    rank,
    boards.row_of(tile, cell),
    boards.column_of(tile, cell),
  )
  fate_follows_the_arc(matchup, position, rank, x, y)
  defense.range_goes_by_time(
    matchup.team,
    x - position.defender_x,
    y - position.defender_y,
    volley.time(cell),
  )
  defense.range_goes_by_time(matchup.team, x - position.blocker_x, y, volley.time(cell))
  unfold is_undug(matchup.team, board, volley, position.defender_x, position.defender_y, cell)
  unfold boards.facts_of(matchup, tile, rank, cell)
  unfold boards.ball_of(matchup, tile, rank, cell)
}

// The balls that pass a blocker, among some that the defender doesn't dig, all score. With exact
// times and all that aren't dug, no others do.
pub proof fn gain_is_the_shots(
  flights: Flights,
  changes: [Change],
  blocker: Int,
  defender: Int,
  undug: u64,
  weight: Int,
) {
  spec position = flights.lineup.at(blocker, defender)
  spec real = weight * flights.tile.open_cells(flights.matchup, position, flights.rank)

  require flights.have(changes), flights.lineup.has(blocker, defender), weight >= 0
  require every cell in 0..cell_count {
    if has_bit(undug, cell) {
      flights.is_undug(position, cell)
    } else {
      flights.timing is :never_early or not flights.is_undug(position, cell)
    }
  }

  claim gained(changes, blocker, undug, weight) <= real
  claim if flights.timing is :exact { gained(changes, blocker, undug, weight) == real }

  (tile, passed) = (flights.tile, through(changes, blocker))
  prove flights.are_solved() and flights.net().lets_through(position.blocker_x, passed)

  prove every cell in 0..cell_count {
    is_counted_right(flights, position, passed & undug, cell)
  } by {
    cell_scores(flights, position, cell)
  }

  counts_the_open_cells(flights, position, passed & undug)
}

spec fn is_counted_right(flights: Flights, position: Position, cells: u64, cell: Int) -> Bool {
  scores = flights.score(position, cell)
  if has_bit(cells, cell) { scores } else { flights.timing is :never_early or not scores }
}

proof fn counts_the_open_cells(flights: Flights, position: Position, cells: u64) {
  spec real = flights.tile.open_cells(flights.matchup, position, flights.rank)

  require flights.tile.fits(flights.matchup, boards.side),
    every cell in 0..cell_count { is_counted_right(flights, position, cells, cell) }

  claim cells.count_ones() <= real and (if flights.timing is :exact { cells.count_ones() == real })

  Flights { matchup, tile, rank, .. } = flights
  area = tile.area()
  prove every row in area.top..area.bottom {
    every column in area.left..area.right {
      scores = tiles.scores_at(matchup, position, rank, row, column)
      if boards.has_cell(cells, tile, row, column) {
        scores
      } else {
        flights.timing is :never_early or not scores
      }
    }
  }

  boards.counts_a_tile(cells, tile)
  areas.keeps_order(
    area,
    (row, column) => Int(boards.has_cell(cells, tile, row, column)),
    (row, column) => Int(tiles.scores_at(matchup, position, rank, row, column)),
  )
  if flights.timing is :exact {
    areas.keeps_order(
      area,
      (row, column) => Int(tiles.scores_at(matchup, position, rank, row, column)),
      (row, column) => Int(boards.has_cell(cells, tile, row, column)),
    )
  }
}

// Two of the lemmas in `tiles`, for every position in a lineup at once.
pub proof fn ends_count_for_nothing(lineup: Lineup, matchup: Matchup, tile: Tile, rank: Int) {
  require tile.fits(matchup, boards.side),
    tile.is_solved(matchup, lineup.zone),
    0 <= rank <= matchup.shots.size

  claim every blocker in 0..lineup.blockers.size {
    every defender in 0..lineup.defenders.size {
      below = tile.open_below(matchup, lineup.at(blocker, defender), rank)
      (if rank <= tile.first_scoring { below == 0 })
        and (if rank >= tile.over_net.end {
          below == tile.open_weight(matchup, lineup.at(blocker, defender))
        })
    }
  } by {
    tiles.other_shots_never_score(
      tile,
      matchup,
      boards.side,
      lineup.zone,
      lineup.at(blocker, defender),
      rank,
    )
  }
}

pub proof fn run_adds_its_weight(
  lineup: Lineup,
  matchup: Matchup,
  tile: Tile,
  rank: Size,
  end: Int,
  weight: Int,
) {
  require tile.fits(matchup, boards.side),
    tile.is_solved(matchup, lineup.zone),
    rank < tile.over_net.end
  require end == tile.run_end(rank),
    weight == matchup.weights_below[end] - matchup.weights_below[rank]

  claim every blocker in 0..lineup.blockers.size {
    every defender in 0..lineup.defenders.size {
      tile.open_below(matchup, lineup.at(blocker, defender), end)
        == tile.open_below(matchup, lineup.at(blocker, defender), rank)
          + weight * tile.open_cells(matchup, lineup.at(blocker, defender), rank)
    }
  } by {
    tiles.run_adds_its_weight(
      tile,
      matchup,
      boards.side,
      lineup.zone,
      lineup.at(blocker, defender),
      rank,
      end,
      weight,
    )
  }
}

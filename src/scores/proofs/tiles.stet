part of tiles

// Why a tile's ranks hold for every cell in it, and every position in the zone.

pub spec fn Zone.has(self, position: Position) -> Bool {
  @blocker_x.has(position.blocker_x)
    and @defender_x.has(position.defender_x)
    and @defender_y.has(position.defender_y)
}

pub spec fn Tile.area(self) -> Area {
  Area { top: @rows.start, bottom: @rows.end, left: @columns.start, right: @columns.end }
}

spec fn is_side(cells: Span, centers: Extent, matchup: Matchup, side: Int) -> Bool {
  grid = matchup.attack.grid
  cells.start < cells.end <= min(matchup.rows.size, cells.start + side)
    and centers.low == grid.place(cells.start)
    and centers.high == grid.place(cells.end - 1)
}

pub spec fn Tile.fits(self, matchup: Matchup, side: Int) -> Bool {
  is_side(@columns, @x, matchup, side)
    and is_side(@rows, @y, matchup, side)
    and max(@over_net.end, max(@over_net.start, @over_block.start)) <= matchup.shots.size
    and @first_scoring <= matchup.shots.size
}

// What the tile says of one ball, wherever the players are.
pub spec fn Tile.tells_heights(self, matchup: Matchup, rank: Int, ball: Ball) -> Bool {
  (if rank >= min(@first_unchased, @first_undug) { not ball.falls_short() })
    and @tells_edges(matchup, rank, ball)
}

pub spec fn Tile.tells_edges(self, matchup: Matchup, rank: Int, ball: Ball) -> Bool {
  @over_block.tells(rank, ball, matchup.height_of(@higher_obstacle()))
    and @over_net.tells(rank, ball, matchup.height_of(@lower_obstacle()))
}

spec fn Edge.tells(self, rank: Int, ball: Ball, height: Height) -> Bool {
  (if rank < @start { ball.falls_short() or ball.clears(height) })
    and (if rank >= @end { not ball.clears(height) })
}

pub spec fn Tile.tells_times(
  self,
  matchup: Matchup,
  position: Position,
  rank: Int,
  x: Center,
  y: Center,
) -> Bool {
  ball = matchup.ball(rank, x, y)
  is_dug = ball.lasts(matchup.dig_time(position, x, y))
  is_chased = ball.lasts(matchup.chase_time(position.blocker_x, x, y))
  (if rank < @first_scoring { ball.falls_short() or is_dug or is_chased })
    and (if rank >= @first_unchased { not is_chased and not ball.falls_short() })
    and (if rank >= @first_undug { not is_dug and not ball.falls_short() })
}

pub spec fn Tile.tells_shadow(
  self,
  matchup: Matchup,
  blocker_x: Int,
  x: Center,
  y: Center,
) -> Bool {
  @shadow is :maybe_at_block
    or matchup.is_at_block(blocker_x, x, y) == (@shadow is :always_at_block)
}

pub spec fn Tile.tells(
  self,
  matchup: Matchup,
  position: Position,
  rank: Int,
  x: Center,
  y: Center,
) -> Bool {
  @tells_heights(matchup, rank, matchup.ball(rank, x, y))
    and @tells_times(matchup, position, rank, x, y)
    and @tells_shadow(matchup, position.blocker_x, x, y)
}

// Whether its ranks are those of `solve_tile`'s cutoffs, for some band that covers its rows.
pub spec fn Tile.is_solved(self, matchup: Matchup, zone: Zone) -> Bool {
  opaque

  any band: TileBand {
    band.y == @y
      and band.covers(matchup, @rows)
      and @has_ranks_of(matchup, solve_tile(matchup, zone, @x, band))
  }
}

spec fn Tile.has_ranks_of(self, matchup: Matchup, limits: TileLimits) -> Bool {
  (down, up) = (1 - tolerance, 1 + tolerance)
  @first_scoring == split(matchup, limits.always_played * down)
    and @first_unchased == split(matchup, limits.ever_chased * up)
    and @first_undug == split(matchup, limits.ever_dug * up)
    and @over_block.start == split(matchup, limits.always_over_block * down)
    and @over_block.end == split(matchup, limits.ever_over_block * up)
    and @over_net.start == split(matchup, limits.always_over_net * down)
    and @over_net.end == split(matchup, limits.ever_over_net * up)
    and Int(@shadow) == limits.shadow
}

spec fn TileCutoffs.lane(self, k: Int) -> TileLimits {
  require 0 <= k < lane_count

  TileLimits {
    always_played: @always_played[k],
    ever_chased: @ever_chased[k],
    ever_dug: @ever_dug[k],
    always_over_block: @always_over_block[k],
    ever_over_block: @ever_over_block[k],
    always_over_net: @always_over_net[k],
    ever_over_net: @ever_over_net[k],
    shadow: @shadows[k],
  }
}

spec fn Interval.has(self, number: F32) -> Bool { @least <= number <= @greatest }

spec fn TileBand.has(self, row: Row) -> Bool {
  @before_net.has(F32(row.before_net))
    and @over_net.has(row.over_net)
    and @over_block.has(row.over_block)
}

spec fn TileBand.is_finite(self) -> Bool {
  0 <= @before_net.least <= 1
    and 0 <= @before_net.greatest <= 1
    and is_squared_time(@over_net.least)
    and is_squared_time(@over_net.greatest)
    and is_squared_time(@over_block.least)
    and is_squared_time(@over_block.greatest)
}

spec fn TileBand.covers(self, matchup: Matchup, rows: Span) -> Bool {
  @is_finite() and every index, row in matchup.rows {
    if rows.start <= index < rows.end { @has(row) }
  }
}

proof fn row_is_finite(matchup: Matchup, index: Int) {
  spec row = matchup.rows[index]

  require 0 <= index < matchup.rows.size

  claim 0 <= F32(row.before_net) <= 1
    and is_squared_time(row.over_net)
    and is_squared_time(row.over_block)
  claim row.y == matchup.attack.grid.place(index)

  knows_row(matchup, index)
}

pub proof fn tile_has_its_cells(tile: Tile, matchup: Matchup, side: Int, row: Int, column: Int) {
  spec grid = matchup.attack.grid

  require tile.fits(matchup, side), tile.area().has(row, column)

  claim tile.x.has(grid.place(column)) and tile.y.has(grid.place(row))

  court.places_rise(grid, tile.columns.start, column)
  court.places_rise(grid, tile.rows.start, row)
}

pub proof fn tile_tells(
  tile: Tile,
  matchup: Matchup,
  side: Int,
  zone: Zone,
  position: Position,
  rank: Int,
  row: Int,
  column: Int,
) {
  spec x = matchup.attack.grid.place(column)
  spec y = matchup.attack.grid.place(row)

  require tile.fits(matchup, side), tile.is_solved(matchup, zone), zone.has(position)
  require tile.area().has(row, column), 0 <= rank < matchup.shots.size

  claim tile.tells(matchup, position, rank, x, y)

  tile_has_its_cells(tile, matchup, side, row, column)
  knows_row(matchup, row)
  prove every band: TileBand {
    if band.y == tile.y
        and band.covers(matchup, tile.rows)
        and tile.has_ranks_of(matchup, solve_tile(matchup, zone, tile.x, band)) {
      tile.tells(matchup, position, rank, x, y)
    }
  } by {
    tile_tells_times(tile, matchup, zone, band, position, rank, x, y)
    band_tells_the_edges(tile, matchup, zone, band, rank, x, matchup.rows[row])
    shadow_is_right(matchup, zone.blocker_x, tile.x, band, position.blocker_x, x, matchup.rows[row])
  }
}

// This part needs no position.
pub proof fn tile_tells_its_edges(
  tile: Tile,
  matchup: Matchup,
  side: Int,
  zone: Zone,
  rank: Int,
  row: Int,
  column: Int,
) {
  spec x = matchup.attack.grid.place(column)
  spec ball = matchup.ball(rank, x, matchup.attack.grid.place(row))

  require tile.fits(matchup, side),
    tile.is_solved(matchup, zone),
    tile.area().has(row, column),
    0 <= rank < matchup.shots.size

  claim tile.tells_edges(matchup, rank, ball)

  tile_has_its_cells(tile, matchup, side, row, column)
  knows_row(matchup, row)
  prove every band: TileBand {
    if band.y == tile.y
        and band.covers(matchup, tile.rows)
        and tile.has_ranks_of(matchup, solve_tile(matchup, zone, tile.x, band)) {
      tile.tells_edges(matchup, rank, ball)
    }
  } by {
    band_tells_the_edges(tile, matchup, zone, band, rank, x, matchup.rows[row])
  }
}

spec fn are_centers(extent: Extent) -> Bool { 0 < extent.low <= extent.high < court.side_mm }

proof fn corners_bound_the_distance(
  contact: Contact,
  xs: Extent,
  ys: Extent,
  x: Center,
  y: Center,
) {
  require are_centers(ys), xs.has(x), ys.has(y)

  claim contact.squared_distance(nearest_x(contact, xs), Center(ys.low))
    <= contact.squared_distance(x, y)
  claim contact.squared_distance(x, y)
    <= contact.squared_distance(farthest_x(contact, xs), Center(ys.high))

  (across, off_net) = ((x - contact.x.units).abs(), contact.off_net.units)
  squares_keep_order((nearest_x(contact, xs) - contact.x.units).abs(), across)
  squares_keep_order(across, (farthest_x(contact, xs) - contact.x.units).abs())
  squares_keep_order(ys.low + off_net, y + off_net)
  squares_keep_order(y + off_net, ys.high + off_net)
}

proof fn tile_tells_times(
  tile: Tile,
  matchup: Matchup,
  zone: Zone,
  band: TileBand,
  position: Position,
  rank: Int,
  x: Center,
  y: Center,
) {
  require band.y == tile.y, tile.has_ranks_of(matchup, solve_tile(matchup, zone, tile.x, band))
  require are_centers(tile.y),
    tile.x.has(x),
    tile.y.has(y),
    zone.has(position),
    0 <= rank < matchup.shots.size

  claim tile.tells_times(matchup, position, rank, x, y)

  (team, xs, ys, landing) = (matchup.team, tile.x, tile.y, i32(matchup.team.landing.units))
  (across, along, aside) =
    (x - position.defender_x, y - position.defender_y, x - position.blocker_x)
  defense.nearer_is_sooner(
    team,
    xs.least_gap(zone.defender_x),
    ys.least_gap(zone.defender_y),
    across,
    along,
  )
  defense.nearer_is_sooner(
    team,
    across,
    along,
    xs.greatest_gap(zone.defender_x),
    ys.greatest_gap(zone.defender_y),
  )
  defense.nearer_is_sooner(team, xs.least_gap(zone.blocker_x), ys.low, aside, y)
  defense.nearer_is_sooner(team, aside, y, xs.greatest_gap(zone.blocker_x), ys.high)
  waits = Waits(team, zone, xs, ys)
  corners_tell_a_time(matchup, xs, ys, rank, x, y, waits.slowest)
  corners_tell_a_time(matchup, xs, ys, rank, x, y, waits.quickest_chase)
  corners_tell_a_time(matchup, xs, ys, rank, x, y, waits.quickest_dig)
}

proof fn corners_tell_a_time(
  matchup: Matchup,
  xs: Extent,
  ys: Extent,
  rank: Int,
  x: Center,
  y: Center,
  time: ArrivalMs,
) {
  spec contact = matchup.attack.contact
  spec ball = matchup.ball(rank, x, y)
  spec nearest = Distance(contact, nearest_x(contact, xs), ys.low)
  spec farthest = Distance(contact, farthest_x(contact, xs), ys.high)

  require are_centers(ys), xs.has(x), ys.has(y), 0 <= rank < matchup.shots.size

  claim if rank < split(matchup, nearest.cutoff(squared_seconds(time)) * (1 - tolerance)) {
    ball.falls_short() or ball.lasts(time)
  }

  claim if rank >= split(matchup, farthest.cutoff(squared_seconds(time)) * (1 + tolerance)) {
    not ball.falls_short() and not ball.lasts(time)
  }

  least = contact.squared_distance(nearest_x(contact, xs), Center(ys.low))
  most = contact.squared_distance(farthest_x(contact, xs), Center(ys.high))
  corners_bound_the_distance(contact, xs, ys, x, y)
  split_has_a_margin(matchup, rank, nearest, least, squared_seconds(time))
  split_has_a_margin(matchup, rank, farthest, most, squared_seconds(time))
  time_cutoff_is_right(ball, nearest, least, time)
  time_cutoff_is_right(ball, farthest, most, time)
}

proof fn split_has_a_margin(
  matchup: Matchup,
  rank: Int,
  distance: Distance,
  squared: Int,
  time: F32,
) {
  spec cutoff = distance.cutoff(time)
  spec energy = energy_of(matchup.attack.contact, matchup.shot(rank).speed)

  require distance.is_of(squared), is_squared_time(time), 0 <= rank < matchup.shots.size

  claim if rank < split(matchup, cutoff * (1 - tolerance)) { is_below(energy, cutoff) }
  claim if rank >= split(matchup, cutoff * (1 + tolerance)) { is_above(energy, cutoff) }

  margins_are_safe(energy, cutoff, cutoff)
  rank_divides(matchup, cutoff * (1 - tolerance), rank)
  rank_divides(matchup, cutoff * (1 + tolerance), rank)
}

proof fn corners_tell_a_height(
  matchup: Matchup,
  xs: Extent,
  ys: Extent,
  rank: Int,
  x: Center,
  y: Center,
  times: Interval,
  height: Height,
  edge: Edge,
) {
  spec contact = matchup.attack.contact
  spec ball = matchup.ball(rank, x, y)
  spec nearest = Distance(contact, nearest_x(contact, xs), ys.low)
  spec farthest = Distance(contact, farthest_x(contact, xs), ys.high)

  require are_centers(ys), xs.has(x), ys.has(y), 0 <= rank < matchup.shots.size
  require is_squared_time(times.least),
    is_squared_time(times.greatest),
    times.has(ball.time_to_clear(height))
  require edge.start == split(matchup, nearest.cutoff(times.greatest) * (1 - tolerance))
  require edge.end == split(matchup, farthest.cutoff(times.least) * (1 + tolerance))

  claim edge.tells(rank, ball, height)

  least = contact.squared_distance(nearest_x(contact, xs), Center(ys.low))
  most = contact.squared_distance(farthest_x(contact, xs), Center(ys.high))
  corners_bound_the_distance(contact, xs, ys, x, y)
  split_has_a_margin(matchup, rank, nearest, least, times.greatest)
  split_has_a_margin(matchup, rank, farthest, most, times.least)
  height_cutoff_is_right(ball, nearest, least, height, times.greatest)
  height_cutoff_is_right(ball, farthest, most, height, times.least)
}

proof fn band_tells_the_edges(
  tile: Tile,
  matchup: Matchup,
  zone: Zone,
  band: TileBand,
  rank: Int,
  x: Center,
  row: Row,
) {
  spec ball = matchup.ball(rank, x, row.y)

  require band.y == tile.y, tile.has_ranks_of(matchup, solve_tile(matchup, zone, tile.x, band))
  require band.is_finite(), band.has(row), matchup.has_row(row)
  require are_centers(tile.y), tile.x.has(x), tile.y.has(row.y), 0 <= rank < matchup.shots.size

  claim tile.over_block.tells(rank, ball, matchup.height_of(tile.higher_obstacle()))
  claim tile.over_net.tells(rank, ball, matchup.height_of(tile.lower_obstacle()))

  (higher, lower) = (tile.higher_obstacle(), tile.lower_obstacle())
  corners_tell_a_height(
    matchup,
    tile.x,
    tile.y,
    rank,
    x,
    row.y,
    band.over(higher),
    matchup.height_of(higher),
    tile.over_block,
  )
  corners_tell_a_height(
    matchup,
    tile.x,
    tile.y,
    rank,
    x,
    row.y,
    band.over(lower),
    matchup.height_of(lower),
    tile.over_net,
  )
}

spec fn TileBand.over(self, obstacle: Obstacle) -> Interval {
  if obstacle is :net { @over_net } else { @over_block }
}

proof fn shadow_is_right(
  matchup: Matchup,
  blockers: Extent,
  xs: Extent,
  band: TileBand,
  blocker_x: Coordinate,
  x: Center,
  row: Row,
) {
  spec met = meets_block(matchup, blockers, xs, band)

  require band.is_finite(), band.has(row), matchup.has_row(row), xs.has(x), blockers.has(blocker_x)

  claim if matchup.is_at_block(blocker_x, x, row.y) { met.0 } else { not met.1 }

  contact = matchup.attack.contact
  crossing_is_within(contact, xs, band.before_net, x, row.before_net)
  ends_decide(
    crossings(contact, xs, band.before_net),
    contact.net_x(x, row.before_net),
    blockers,
    blocker_x,
    matchup.team.block_reach(),
  )
}

proof fn ends_decide(
  ends: Interval,
  net_x: arcs.NetX,
  blockers: Extent,
  blocker_x: Coordinate,
  reach: defense.Range,
) {
  spec low = F32(blockers.low)
  spec high = F32(blockers.high)

  require -2e4 <= ends.least <= 3e4, -2e4 <= ends.greatest <= 3e4, blockers.has(blocker_x)
  require F64(ends.least) + 0.3 <= F64(net_x) <= F64(ends.greatest) - 0.3

  claim if net_x >= blocker_x - reach {
    ends.greatest >= low - F32(reach)
  } else {
    ends.least < high - F32(reach)
  }

  claim if net_x <= blocker_x + reach {
    ends.least <= high + F32(reach)
  } else {
    ends.greatest > low + F32(reach)
  }
}

proof fn crossing_is_within(contact: Contact, xs: Extent, shares: Interval, x: Center, share: F64) {
  spec ends = crossings(contact, xs, shares)

  require xs.has(x),
    0.0 <= share <= 1.0,
    0 <= shares.least <= 1,
    0 <= shares.greatest <= 1,
    shares.has(F32(share))

  claim -2e4 <= ends.least <= 3e4, -2e4 <= ends.greatest <= 3e4
  claim F64(ends.least) + 0.3 <= F64(contact.net_x(x, share))
  claim F64(contact.net_x(x, share)) <= F64(ends.greatest) - 0.3

  arcs.net_x_is_near(contact, x, share)
  product_is_between(F32(xs.low) - F32(contact.x.units), shares, share)
  product_is_between(F32(xs.high) - F32(contact.x.units), shares, share)
  prove (F64(x) - F64(xs.low)) * share >= 0.0
  prove (F64(xs.high) - F64(x)) * share >= 0.0
}

proof fn product_is_between(offset: F32, shares: Interval, share: F64) {
  spec first = offset * shares.least
  spec second = offset * shares.greatest

  require -12_000 <= offset <= 12_000,
    0.0 <= share <= 1.0,
    0 <= shares.least <= 1,
    0 <= shares.greatest <= 1,
    shares.has(F32(share))

  claim F64(lesser(first, second)) - 0.01
    <= F64(offset) * share
    <= F64(greater(first, second)) + 0.01

  cases offset >= 0
}

// The weight that the shots before this rank leave open in a tile.
pub spec fn Tile.open_below(self, matchup: Matchup, position: Position, rank: Int) -> Int {
  opaque

  grid = matchup.attack.grid
  @area()
    .sum((row, column) => matchup.scored_below(position, rank, grid.place(column), grid.place(row)))
}

pub spec fn Tile.open_weight(self, matchup: Matchup, position: Position) -> Int {
  opaque

  matchup.play(position).total(@area())
}

pub spec fn scores_at(
  matchup: Matchup,
  position: Position,
  rank: Int,
  row: Int,
  column: Int,
) -> Bool {
  matchup.fate(position, rank, matchup.attack.grid.place(column), matchup.attack.grid.place(row))
    is :open
}

// The number of its cells where one shot scores.
pub spec fn Tile.open_cells(self, matchup: Matchup, position: Position, rank: Int) -> Int {
  opaque

  @area().sum((row, column) => Int(scores_at(matchup, position, rank, row, column)))
}

// Only the shots from `first_scoring` up to the end of `over_net` count.
pub proof fn other_shots_never_score(
  tile: Tile,
  matchup: Matchup,
  side: Int,
  zone: Zone,
  position: Position,
  rank: Int,
) {
  require tile.fits(matchup, side),
    tile.is_solved(matchup, zone),
    zone.has(position),
    0 <= rank <= matchup.shots.size

  claim if rank <= tile.first_scoring { tile.open_below(matchup, position, rank) == 0 }
  claim if rank >= tile.over_net.end {
    tile.open_below(matchup, position, rank) == tile.open_weight(matchup, position)
  }

  (area, grid, model) = (tile.area(), matchup.attack.grid, matchup.play(position))
  prove every row in area.top..area.bottom {
    every column in area.left..area.right {
      scored = matchup.scored_below(position, rank, grid.place(column), grid.place(row))
      (if rank <= tile.first_scoring { scored == 0 })
        and (if rank >= tile.over_net.end { scored == model.cell_weight(row, column) })
    }
  } by {
    other_shots_miss_a_cell(tile, matchup, side, zone, position, rank, row, column)
  }

  unfold tile.open_below(matchup, position, rank)
  unfold tile.open_weight(matchup, position)
  if rank <= tile.first_scoring {
    areas.scales(
      area,
      0,
      (row, column) => model.cell_weight(row, column),
      (row, column) => matchup.scored_below(position, rank, grid.place(column), grid.place(row)),
    )
  }

  if rank >= tile.over_net.end {
    areas.scales(
      area,
      1,
      (row, column) => model.cell_weight(row, column),
      (row, column) => matchup.scored_below(position, rank, grid.place(column), grid.place(row)),
    )
  }
}

proof fn other_shots_miss_a_cell(
  tile: Tile,
  matchup: Matchup,
  side: Int,
  zone: Zone,
  position: Position,
  rank: Int,
  row: Int,
  column: Int,
) {
  spec x = matchup.attack.grid.place(column)
  spec y = matchup.attack.grid.place(row)

  require tile.fits(matchup, side), tile.is_solved(matchup, zone), zone.has(position)
  require tile.area().has(row, column), 0 <= rank <= matchup.shots.size

  claim if rank <= tile.first_scoring { matchup.scored_below(position, rank, x, y) == 0 }
  claim if rank >= tile.over_net.end {
    matchup.scored_below(position, rank, x, y) == matchup.play(position).weight(x, y)
  }

  prove every other in 0..matchup.shots.size {
    if other < tile.first_scoring or other >= tile.over_net.end {
      matchup.fate(position, other, x, y) is not :open
    }
  } by {
    tile_tells(tile, matchup, side, zone, position, other, row, column)
    fate_follows_the_arc(matchup, position, other, x, y)
  }

  weight_goes_by_rank(matchup, position, x, y)
}

// The shots of a run all score where its first does.
pub proof fn run_adds_its_weight(
  tile: Tile,
  matchup: Matchup,
  side: Int,
  zone: Zone,
  position: Position,
  rank: Size,
  end: Int,
  weight: Int,
) {
  require tile.fits(matchup, side),
    tile.is_solved(matchup, zone),
    zone.has(position),
    rank < tile.over_net.end
  require end == tile.run_end(rank),
    weight == matchup.weights_below[end] - matchup.weights_below[rank]

  claim tile.open_below(matchup, position, end)
    == tile.open_below(matchup, position, rank) + weight * tile.open_cells(matchup, position, rank)

  (area, grid) = (tile.area(), matchup.attack.grid)
  prove every row in area.top..area.bottom {
    every column in area.left..area.right {
      matchup.scored_below(position, end, grid.place(column), grid.place(row))
        == matchup.scored_below(position, rank, grid.place(column), grid.place(row))
          + weight * Int(scores_at(matchup, position, rank, row, column))
    }
  } by {
    run_scores_in_a_cell(tile, matchup, side, zone, position, rank, row, column)
  }

  areas.adds(
    area,
    weight,
    (row, column) => Int(scores_at(matchup, position, rank, row, column)),
    (row, column) => matchup.scored_below(position, rank, grid.place(column), grid.place(row)),
    (row, column) => matchup.scored_below(position, end, grid.place(column), grid.place(row)),
  )
  unfold tile.open_below(matchup, position, rank)
  unfold tile.open_cells(matchup, position, rank)
}

proof fn run_scores_in_a_cell(
  tile: Tile,
  matchup: Matchup,
  side: Int,
  zone: Zone,
  position: Position,
  rank: Size,
  row: Int,
  column: Int,
) {
  spec x = matchup.attack.grid.place(column)
  spec y = matchup.attack.grid.place(row)
  spec end = tile.run_end(rank)
  spec scores = scores_at(matchup, position, rank, row, column)

  require tile.fits(matchup, side), tile.is_solved(matchup, zone), zone.has(position)
  require tile.area().has(row, column), rank < tile.over_net.end

  claim matchup.scored_below(position, end, x, y)
    == matchup.scored_below(position, rank, x, y)
      + (matchup.weights_below[end] - matchup.weights_below[rank]) * Int(scores)

  tile_tells(tile, matchup, side, zone, position, rank, row, column)
  fate_follows_the_arc(matchup, position, rank, x, y)
  prove every other in rank..end { (matchup.fate(position, other, x, y) is :open) == scores } by {
    tile_tells(tile, matchup, side, zone, position, other, row, column)
    fate_follows_the_arc(matchup, position, other, x, y)
  }

  run_scores_alike(matchup, position, rank, end, x, y, scores)
}

pub spec fn band_area(matchup: Matchup, side: Int, index: Int) -> Area {
  per_side = matchup.rows.size
  Area {
    top: min(index * side, per_side),
    bottom: min((index + 1) * side, per_side),
    left: 0,
    right: per_side,
  }
}

pub spec fn open_weight_of(tiles: [Tile], matchup: Matchup, position: Position) -> Int {
  tiles.sum(tile => tile.open_weight(matchup, position))
}

// Whether these tiles have all of an area's open weight, wherever in the zone the players are.
pub spec fn have_weight_of(tiles: [Tile], matchup: Matchup, zone: Zone, area: Area) -> Bool {
  opaque

  every position: Position {
    if zone.has(position) {
      open_weight_of(tiles, matchup, position) == matchup.play(position).total(area)
    }
  }
}

proof fn takes_a_tile(tiles: [Tile], tile: Tile, matchup: Matchup, side: Int, zone: Zone) {
  spec wider = Area { ..tile.area(), left: 0 }

  require tile.fits(matchup, side), tile.is_solved(matchup, zone)
  require have_weight_of(tiles, matchup, zone, Area { ..wider, right: tile.columns.start })

  claim have_weight_of(tiles + [tile], matchup, zone, wider)
  claim if tile.first_scoring >= tile.over_net.end { have_weight_of(tiles, matchup, zone, wider) }

  prove every position: Position {
    if zone.has(position) {
      open_weight_of(tiles, matchup, position) + tile.open_weight(matchup, position)
          == matchup.play(position).total(wider)
        and (if tile.first_scoring >= tile.over_net.end {
          tile.open_weight(matchup, position) == 0
        })
    }
  } by {
    other_shots_never_score(tile, matchup, side, zone, position, tile.first_scoring)
  }
}

pub spec fn band_weight(matchup: Matchup, side: Int, position: Position, index: Int) -> Int {
  opaque

  matchup.play(position).total(band_area(matchup, side, index))
}

pub proof fn tiles_make_their_band(
  tiles: [Tile],
  matchup: Matchup,
  zone: Zone,
  side: Int,
  position: Position,
  index: Int,
) {
  require have_weight_of(tiles, matchup, zone, band_area(matchup, side, index)), zone.has(position)

  claim open_weight_of(tiles, matchup, position) == band_weight(matchup, side, position, index)
}

pub proof fn bands_make_the_court(matchup: Matchup, side: TileSide, position: Position) {
  spec bands = band_count(matchup, side)
  claim range_list(0, bands).sum(index => band_weight(matchup, side, position, index))
    == matchup.open_weight(position)

  bands_add_up(matchup, side, position, bands)
}

proof fn bands_add_up(matchup: Matchup, side: TileSide, position: Position, bands: Int) {
  spec model = matchup.play(position)
  spec area = Area { ..model.court(), bottom: min(bands * side, matchup.rows.size) }

  require bands >= 0
  decreases bands

  claim range_list(0, bands).sum(index => band_weight(matchup, side, position, index))
    == model.total(area)

  if bands > 0 {
    bands_add_up(matchup, side, position, bands - 1)
    total_splits(model, area, min((bands - 1) * side, matchup.rows.size))
  }
}

proof fn total_splits(model: Play, area: Area, split_row: Int) {
  require area.top <= split_row <= area.bottom

  claim model.total(area)
    == model.total(Area { ..area, bottom: split_row })
      + model.total(Area { ..area, top: split_row })
}

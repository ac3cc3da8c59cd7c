part of crossings

// Why each run of columns errs toward the defense.

pub spec fn passes(matchup: Matchup, obstacle: Obstacle, rank: Int, row: Int, column: Int) -> Bool {
  opaque

  (x, y) = (matchup.attack.grid.place(column), matchup.attack.grid.place(row))
  matchup.is_inside(x, y) and matchup.ball(rank, x, y).clears(matchup.height_of(obstacle))
}

pub spec fn is_shadowed(matchup: Matchup, blocker_x: Int, row: Int, column: Int) -> Bool {
  opaque

  matchup.is_at_block(blocker_x, matchup.attack.grid.place(column), matchup.attack.grid.place(row))
}

pub spec fn cells_over(matchup: Matchup, area: Area, obstacle: Obstacle, rank: Int) -> Int {
  opaque

  area.sum((row, column) => Int(passes(matchup, obstacle, rank, row, column)))
}

pub spec fn cells_shadowed(matchup: Matchup, area: Area, blocker_x: Int) -> Int {
  opaque

  area.sum((row, column) => Int(is_shadowed(matchup, blocker_x, row, column)))
}

pub spec fn holds_the_shadow(cells: Int, matchup: Matchup, area: Area, blocker: Stand) -> Bool {
  opaque

  every x: Coordinate {
    if blocker.has(x, 0) { cells_shadowed(matchup, area, x) <= cells }
  }
}

// Whether a shot falls short of none of the tile, and if `is_high`, is over the obstacle too.
pub spec fn gets_to_all(
  matchup: Matchup,
  tile: Tile,
  rank: Int,
  obstacle: Obstacle,
  is_high: Bool,
) -> Bool {
  opaque

  every row in tile.rows.start..tile.rows.end {
    every column in tile.columns.start..tile.columns.end {
      ball = matchup.ball(rank, matchup.attack.grid.place(column), matchup.attack.grid.place(row))
      not ball.falls_short() and (if is_high { ball.clears(matchup.height_of(obstacle)) })
    }
  }
}

spec fn first_rows(tile: Tile, count: Int) -> Area {
  Area { ..tile.area(), bottom: min(tile.rows.start + count, tile.rows.end) }
}

spec fn Rows.has(self, k: Int, contact: Contact, scale: ColumnScale, row: Row) -> Bool {
  0 <= k < lane_count
    and @inside(k) == scale.behind(Stretch.inside(contact), spread_of(row.before_net))
    and identical(@squared_distances[k], squared_distance_to(contact, row.y))
    and identical(@over_net[k], row.over_net)
    and identical(@over_block[k], row.over_block)
}

spec fn Rows.are_of(self, matchup: Matchup, scale: ColumnScale, first: Int, end: Int) -> Bool {
  every k in 0..lane_count {
    if first + k < end {
      0 <= first + k < matchup.rows.size
        and @has(k, matchup.attack.contact, scale, matchup.rows[first + k])
    } else {
      @inside_ends[k] == 0
    }
  }
}

pub spec fn Crossings.has_rows(self, matchup: Matchup, span: Span) -> Bool {
  opaque

  identical(@scale, ColumnScale(matchup.attack.contact, matchup.attack.grid))
    and @rows.size == (span.end - span.start).ceil_div(lane_count)
    and every vector, rows in @rows {
      rows.are_of(matchup, @scale, span.start + vector * lane_count, span.end)
    }
}

pub spec fn Crossings.has_blocks(self, matchup: Matchup, blockers: Stands, span: Span) -> Bool {
  opaque

  identical(@scale, ColumnScale(matchup.attack.contact, matchup.attack.grid))
    and @spreads.size == span.end - span.start
    and (every index, spread in @spreads {
      if span.start + index < matchup.rows.size {
        identical(spread, spread_of(matchup.rows[span.start + index].before_net))
      }
    })
    and every k in 0..lane_count {
      identical(@block(k), Stretch.of_block(matchup.attack.contact, matchup.team, blockers.at(k)))
    }
}

spec fn lands_before(contact: Contact, grid: Grid, offset: F32, column: Int) -> Bool {
  opaque

  column < ColumnScale(contact, grid).columns_before(offset)
}

spec fn crosses_before(contact: Contact, grid: Grid, share: F64, place: F32, column: Int) -> Bool {
  opaque

  lands_before(contact, grid, place * spread_of(share), column)
}

proof fn scale_divides(contact: Contact, grid: Grid, offset: F32, column: Int) {
  spec across = F64(grid.place(column) - contact.x.units)

  require -1e12 <= offset <= 1e12, 0 <= column < grid.cells_per_side()

  claim if lands_before(contact, grid, offset, column) {
    across <= F64(offset) + 0.02
  } else {
    across >= F64(offset) - 0.02
  }

  size = grid.cell_size.units
  prove 2 * grid.place(column) == (2 * column + 1) * size
  scale_in_numbers(contact.x.units, size, offset, column, grid.place(column))
}

proof fn scale_in_numbers(contact_x: Int, size: Int, offset: F32, column: Int, x: Center) {
  spec found = offset.mul_add(1 / F32(size), F32(contact_x) / F32(size) + 0.5)

  require -3000 <= contact_x <= 11_000,
    10 <= size <= 8000,
    -1e12 <= offset <= 1e12,
    0 <= column < max_cells_per_side
  require (F64(x) - (F64(column) + 0.5) * F64(size)).abs() <= 1e-6

  claim if column < found.to_int_clamped(0, max_cells_per_side) {
    F64(x - contact_x) <= F64(offset) + 0.02
  } else {
    F64(x - contact_x) >= F64(offset) - 0.02
  }

  scale_is_near(contact_x, size, offset)
  whole_part_divides(found, column, F64(size))
}

proof fn scale_is_near(contact_x: Int, size: Int, offset: F32) {
  spec found = offset.mul_add(1 / F32(size), F32(contact_x) / F32(size) + 0.5)

  require -3000 <= contact_x <= 11_000, 10 <= size <= 8000, -1e12 <= offset <= 1e12

  claim -1e12 <= found <= 1e12
  claim (F64(found) * F64(size) - (F64(offset) + F64(contact_x) + 0.5 * F64(size))).abs()
    <= 0.006 + 3e-7 * F64(offset).abs()
}

proof fn whole_part_divides(found: F32, column: Int, size: F64) {
  require -1e12 <= found <= 1e12, 0 <= column < max_cells_per_side, 9.0 <= size <= 8001.0

  claim if column < found.to_int_clamped(0, max_cells_per_side) {
    F64(found) * size >= (F64(column) + 1.0) * size - 1e-5
  } else {
    F64(found) * size <= (F64(column) + 1.0) * size + 1e-5
  }
}

// Which side of a place on the net a column's balls cross on.
proof fn net_divides(contact: Contact, grid: Grid, share: F64, place: F32, column: Int, mark: Int) {
  spec crossing = contact.net_x(grid.place(column), share)
  spec is_before = crosses_before(contact, grid, share, place, column)

  require -5000 <= mark <= 13_000
  require 0.0 <= share <= 1.0, -2e4 <= place <= 2e4, 0 <= column < grid.cells_per_side()

  claim if is_before and F64(place) <= F64(mark - contact.x.units) - 0.58 { crossing < mark }
  claim if not is_before and F64(place) >= F64(mark - contact.x.units) + 0.58 { crossing > mark }

  unfold crosses_before(contact, grid, share, place, column)
  spread_undoes_the_share(
    share,
    greater(F32(share), 1e-7),
    place,
    F64(grid.place(column) - contact.x.units),
  )
  scale_divides(contact, grid, place * spread_of(share), column)
  arcs.net_x_is_near(contact, grid.place(column), share)
}

proof fn spread_undoes_the_share(share: F64, rounded: F32, place: F32, across: F64) {
  spec offset = place * (1 / rounded)

  require 0.0 <= share <= 1.0, 9e-8 <= rounded <= 1.001, (F64(rounded) - share).abs() <= 2e-7
  require -2e4 <= place <= 2e4, -11_001.0 <= across <= 11_001.0

  claim -1e12 <= offset <= 1e12
  claim if across <= F64(offset) + 0.02 { across * share <= F64(place) + 0.03 }
  claim if across >= F64(offset) - 0.02 { across * share >= F64(place) - 0.03 }
}

proof fn stretch_is_inside(contact: Contact) {
  spec inside = Stretch.inside(contact)
  claim -2e4 <= inside.left <= 2e4 and -2e4 <= inside.right <= 2e4
  claim F64(inside.left) >= F64(ball_radius_mm - 1 - contact.x.units) + 0.58
  claim F64(inside.right) <= F64(side_mm - ball_radius_mm + 1 - contact.x.units) - 0.58
}

proof fn run_is_inside(contact: Contact, grid: Grid, share: F64, column: Int) {
  require 0.0 <= share <= 1.0, 0 <= column < grid.cells_per_side()

  claim if ColumnScale(contact, grid)
      .behind(Stretch.inside(contact), spread_of(share))
      .has(column) {
    arcs.is_between_antennas(contact.net_x(grid.place(column), share))
  }

  inside = Stretch.inside(contact)
  prove if crosses_before(contact, grid, share, inside.right, column)
      and not crosses_before(contact, grid, share, inside.left, column) {
    ball_radius_mm <= contact.net_x(grid.place(column), share) <= side_mm - ball_radius_mm
  } by {
    stretch_is_inside(contact)
    net_divides(contact, grid, share, inside.left, column, ball_radius_mm - 1)
    net_divides(contact, grid, share, inside.right, column, side_mm - ball_radius_mm + 1)
  }
}

proof fn stretch_has_the_block(contact: Contact, team: Team, blocker: Stand, x: Coordinate) {
  spec block = Stretch.of_block(contact, team, blocker)

  require blocker.has(x, 0)

  claim -2e4 <= block.left <= 2e4 and -2e4 <= block.right <= 2e4
  claim F64(block.left) <= F64(x - team.block_reach() - contact.x.units) - 0.58
  claim F64(block.right) >= F64(x + team.block_reach() - contact.x.units) + 0.58
}

proof fn run_has_the_shadow(
  matchup: Matchup,
  blocker: Stand,
  x: Coordinate,
  row: Int,
  column: Int,
) {
  spec contact = matchup.attack.contact
  spec grid = matchup.attack.grid
  spec block = Stretch.of_block(contact, matchup.team, blocker)

  require blocker.has(x, 0), 0 <= row < matchup.rows.size, 0 <= column < matchup.rows.size

  claim if is_shadowed(matchup, x, row, column) {
    ColumnScale(contact, grid).behind(block, spread_of(matchup.rows[row].before_net)).has(column)
  }

  share = matchup.rows[row].before_net
  row_has_its_share(matchup, row, grid.place(column))
  prove if is_shadowed(matchup, x, row, column) {
    crosses_before(contact, grid, share, block.right, column)
      and not crosses_before(contact, grid, share, block.left, column)
  } by {
    stretch_has_the_block(contact, matchup.team, blocker, x)
    net_divides(contact, grid, share, block.left, column, x - matchup.team.block_reach())
    net_divides(contact, grid, share, block.right, column, x + matchup.team.block_reach())
  }
}

proof fn row_has_its_share(matchup: Matchup, row: Int, x: Center) {
  spec share = matchup.rows[row].before_net
  spec y = matchup.attack.grid.place(row)

  require 0 <= row < matchup.rows.size

  claim 0.0 <= share <= 1.0 and matchup.net_x(x, y) == matchup.attack.contact.net_x(x, share)

  arcs.arc_is_in_range(matchup.attack.contact, 1, y)
}

proof fn no_rows_have_no_shadow(matchup: Matchup, area: Area, blocker: Stand) {
  require area.top >= area.bottom

  claim holds_the_shadow(0, matchup, area, blocker)

  prove every x: Coordinate { cells_shadowed(matchup, area, x) == 0 }
}

proof fn row_adds_its_shadow(
  net: Crossings,
  matchup: Matchup,
  blockers: Stands,
  tile: Tile,
  index: Int,
  k: Int,
  cells: Int,
  run: Span,
) {
  spec more = cells + length(common(run, tile.columns))
  spec area = first_rows(tile, index)
  spec taller = first_rows(tile, index + 1)

  require net.has_blocks(matchup, blockers, tile.rows),
    tile.fits(matchup, max_side),
    0 <= index < net.spreads.size,
    index < tile.rows.size(),
    0 <= k < lane_count
  require holds_the_shadow(cells, matchup, area, blockers.at(k)),
    run == net.scale.behind(net.block(k), net.spreads[index])

  claim holds_the_shadow(more, matchup, taller, blockers.at(k))

  prove every x: Coordinate {
    every column in area.left..area.right {
      if blockers.at(k).has(x, 0) and is_shadowed(matchup, x, area.bottom, column) {
        run.has(column)
      }
    }
  } by {
    unfold net.has_blocks(matchup, blockers, tile.rows)
    run_has_the_shadow(matchup, blockers.at(k), x, area.bottom, column)
  }

  prove every x: Coordinate {
    if blockers.at(k).has(x, 0) { cells_shadowed(matchup, taller, x) <= more }
  } by {
    shadow_gains_a_run(matchup, area, x, run)
  }
}

proof fn shadow_gains_a_run(matchup: Matchup, area: Area, x: Int, run: Span) {
  spec taller = Area { ..area, bottom: area.bottom + 1 }

  require area.top <= area.bottom,
    every column in area.left..area.right {
      if is_shadowed(matchup, x, area.bottom, column) { run.has(column) }
    }

  claim cells_shadowed(matchup, taller, x)
    <= cells_shadowed(matchup, area, x) + areas.overlap(area.left, area.right, run.start, run.end)

  areas.gains_a_row(area, (row, column) => Int(is_shadowed(matchup, x, row, column)))
  areas.fits_in_a_run(
    area.left,
    area.right,
    run.start,
    run.end,
    column => Int(is_shadowed(matchup, x, area.bottom, column)),
  )
}

// As in `arcs.energy_for`, `d` is the square of a distance, `t` that of a time and `e` an energy.
const pull = gravity * gravity / 4.0

proof fn flight_is_longer(e: F64, d: F64, t: F64, time: F32) {
  spec flight = squared_flight(time, F32(e))

  require 1.0 <= e <= 1.1e10, 1.0 <= d <= 6e8, 1e-11 <= t <= 4.6, is_squared_time(time)
  require (energy_for(d, t) - e).abs() <= e * 1e-14, pull * t * t <= d * (1.0 + 1e-14)

  claim 0 <= flight <= 3e12
  claim if t <= F64(time) * (1.0 + 2e-7) { d * (1.0 + 6e-7) <= F64(flight) }

  arc_in_squares(e, d, t)
  possible_is_near(e, t, time)
}

proof fn arc_in_squares(e: F64, d: F64, t: F64) {
  require 1.0 <= e <= 1.1e10, 1.0 <= d <= 6e8, 1e-11 <= t <= 4.6
  require (energy_for(d, t) - e).abs() <= e * 1e-14, pull * t * t <= d * (1.0 + 1e-14)

  claim pull * t <= e * (0.5 + 1e-12) and d <= t * (e - pull * t) * (1.0 + 1e-12)

  prove pull * t <= d / t * (1.0 + 2e-14)
}

proof fn possible_is_near(e: F64, t: F64, time: F32) {
  spec possible = lesser(time, F32(e) * F32(2.0 / (gravity * gravity)))

  require 1.0 <= e <= 1.1e10,
    1e-11 <= t <= 4.6,
    is_squared_time(time),
    pull * t <= e * (0.5 + 1e-12)

  claim is_squared_time(possible) and pull * F64(possible) <= e * (0.5 + 1.4e-7)
  claim if t <= F64(time) * (1.0 + 2e-7) { t <= F64(possible) * (1.0 + 2.8e-7) }
}

proof fn outside_is_farther(flight: F32, to_row: Int, across: Int) {
  spec squared = flight - F32(to_row)
  spec half_width = if squared < 0 { -1 } else { squared.sqrt() + slack_mm }

  require 0 <= flight <= 3e12, 1 <= to_row <= 400_000_000, -11_000 <= across <= 11_000

  claim -1 <= half_width <= 1e7
  claim if F64(across).abs() >= F64(half_width) - 0.03 {
    F64(flight) <= F64(across * across + to_row) * (1.0 + 4e-7)
  }
}

proof fn outside_is_high_enough(ball: Ball, grid: Grid, column: Int, height: arcs.Height) {
  spec time = ball.time_to_clear(height)
  spec too_low = ColumnScale(ball.contact, grid)
    .too_low(squared_distance_to(ball.contact, ball.y), time, ball.energy())

  require 0 <= column < grid.cells_per_side(), ball.x == grid.place(column), is_squared_time(time)

  claim ball.falls_short() or too_low.has(column) or ball.clears(height)

  ball_is_in_range(ball)
  prove ball.falls_short() == (squared_time(ball.e(), ball.d()) is none) by {
    arcs.arc_is_rounded(ball.contact, ball.speed, ball.x, ball.y)
  }

  if squared_time(ball.e(), ball.d()) is some(t) {
    flight = squared_flight(time, ball.energy())
    prove 0 <= flight <= 3e12
        and (ball.d() * (1.0 + 6e-7) <= F64(flight) or ball.clears(height)) by {
      arcs.time_is_the_flat_root(ball.e(), ball.d(), t)
      flight_is_longer(ball.e(), ball.d(), t, time)
      clearing_divides(ball, height, t, time)
    }

    run_has_the_nearer(ball.contact, grid, column, ball.y, flight)
  }
}

proof fn run_has_the_nearer(contact: Contact, grid: Grid, column: Int, y: Center, flight: F32) {
  spec squared = flight - squared_distance_to(contact, y)
  spec half_width = if squared < 0 { -1 } else { squared.sqrt() + slack_mm }

  require 0 <= column < grid.cells_per_side(), 0 <= flight <= 3e12

  claim if F64(contact.squared_distance(grid.place(column), y)) * (1.0 + 6e-7) <= F64(flight) {
    ColumnScale(contact, grid).run(-half_width, half_width).has(column)
  }

  (across, along, height) =
    (grid.place(column) - contact.x.units, y + contact.off_net.units, contact.height.units)
  to_row = along * along + height * height
  prove 1 <= to_row <= 400_000_000
    and contact.squared_distance(grid.place(column), y) == across * across + to_row
  prove -1 <= half_width <= 1e7
      and (if F64(across * across + to_row) * (1.0 + 6e-7) <= F64(flight) {
        F64(across).abs() <= F64(half_width) - 0.03
      }) by {
    prove 0 <= across * across <= 121_000_000
    outside_is_farther(flight, to_row, across)
  }

  run_has_its_middle(contact, grid, column, half_width)
}

proof fn run_has_its_middle(contact: Contact, grid: Grid, column: Int, half_width: F32) {
  require 0 <= column < grid.cells_per_side(), -1 <= half_width <= 1e7

  claim if F64(grid.place(column) - contact.x.units).abs() <= F64(half_width) - 0.03 {
    ColumnScale(contact, grid).run(-half_width, half_width).has(column)
  }

  scale_divides(contact, grid, -half_width, column)
  scale_divides(contact, grid, half_width, column)
}

spec fn Crossings.gap(
  self,
  rows: Rows,
  k: Int,
  obstacle: Obstacle,
  energy: F32,
  is_high: Bool,
) -> Span {
  if is_high or not (0 <= k < lane_count) { return Span { start: 0, end: 0 } }
  @scale.too_low(
    rows.squared_distances[k],
    if obstacle is :net { rows.over_net[k] } else { rows.over_block[k] },
    energy,
  )
}

spec fn Crossings.count_over(
  self,
  rows: Rows,
  k: Int,
  tile: Tile,
  obstacle: Obstacle,
  energy: F32,
  is_high: Bool,
) -> Int {
  require 0 <= k < lane_count

  inside = common(rows.inside(k), tile.columns)
  length(inside) - length(common(@gap(rows, k, obstacle, energy, is_high), inside))
}

spec fn first_total(counts: [Count; lane_count], first: Int) -> Int {
  decreases max(first, 0)

  if 0 < first <= lane_count { first_total(counts, first - 1) + counts[first - 1] } else { 0 }
}

proof fn counts_are_bounded(matchup: Matchup, area: Area, obstacle: Obstacle, rank: Int) {
  require area.top <= area.bottom, area.left <= area.right

  claim cells_over(matchup, area, obstacle, rank) >= 0
}

proof fn rows_add_their_cells(
  net: Crossings,
  matchup: Matchup,
  tile: Tile,
  obstacle: Obstacle,
  rank: Size,
  is_high: Bool,
  vector: Size,
  counts: [Count; lane_count],
  first: Int,
) {
  require net.has_rows(matchup, tile.rows),
    tile.fits(matchup, max_side),
    rank < matchup.shots.size,
    vector < net.rows.size,
    0 <= first <= lane_count
  require gets_to_all(matchup, tile, rank, obstacle, is_high)
  require every k in 0..lane_count {
    counts[k]
      == net.count_over(net.rows[vector], k, tile, obstacle, matchup.energies[rank], is_high)
  }

  decreases first

  claim cells_over(matchup, first_rows(tile, vector * lane_count), obstacle, rank)
      + first_total(counts, first)
    <= cells_over(matchup, first_rows(tile, vector * lane_count + first), obstacle, rank)

  if first > 0 {
    rows_add_their_cells(net, matchup, tile, obstacle, rank, is_high, vector, counts, first - 1)
    row_adds_its_cells(net, matchup, tile, obstacle, rank, is_high, vector, first - 1)
  }
}

proof fn row_adds_its_cells(
  net: Crossings,
  matchup: Matchup,
  tile: Tile,
  obstacle: Obstacle,
  rank: Size,
  is_high: Bool,
  vector: Size,
  k: Int,
) {
  spec area = first_rows(tile, vector * lane_count + k)
  spec rows = net.rows[vector]

  require net.has_rows(matchup, tile.rows),
    tile.fits(matchup, max_side),
    rank < matchup.shots.size,
    vector < net.rows.size,
    0 <= k < lane_count
  require gets_to_all(matchup, tile, rank, obstacle, is_high)

  claim cells_over(matchup, area, obstacle, rank)
      + net.count_over(rows, k, tile, obstacle, matchup.energies[rank], is_high)
    <= cells_over(matchup, first_rows(tile, vector * lane_count + k + 1), obstacle, rank)

  if area.bottom < tile.rows.end {
    gap = net.gap(rows, k, obstacle, matchup.energies[rank], is_high)
    prove every column in area.left..area.right {
      if rows.inside(k).has(column) and not gap.has(column) {
        passes(matchup, obstacle, rank, area.bottom, column)
      }
    } by {
      counted_cell_passes(net, matchup, rows, k, obstacle, rank, area.bottom, column)
    }

    cells_gain_a_run(matchup, area, obstacle, rank, rows.inside(k), gap)
  }
}

proof fn counted_cell_passes(
  net: Crossings,
  matchup: Matchup,
  rows: Rows,
  k: Int,
  obstacle: Obstacle,
  rank: Size,
  row: Int,
  column: Int,
) {
  spec grid = matchup.attack.grid
  spec ball = matchup.ball(rank, grid.place(column), grid.place(row))

  require rank < matchup.shots.size, 0 <= row < matchup.rows.size, 0 <= column < matchup.rows.size
  require identical(net.scale, ColumnScale(ball.contact, grid)),
    rows.has(k, ball.contact, net.scale, matchup.rows[row])

  claim if rows.inside(k).has(column) { matchup.is_inside(ball.x, ball.y) } by {
    row_has_its_share(matchup, row, ball.x)
    run_is_inside(ball.contact, grid, matchup.rows[row].before_net, column)
  }

  claim ball.falls_short()
      or net.gap(rows, k, obstacle, matchup.energies[rank], false).has(column)
      or ball.clears(matchup.height_of(obstacle)) by {
    knows_row(matchup, row)
    outside_is_high_enough(ball, grid, column, matchup.height_of(obstacle))
  }
}

proof fn cells_gain_a_run(
  matchup: Matchup,
  area: Area,
  obstacle: Obstacle,
  rank: Int,
  run: Span,
  gap: Span,
) {
  spec taller = Area { ..area, bottom: area.bottom + 1 }

  require area.top <= area.bottom
  require every column in area.left..area.right {
    if run.has(column) and not gap.has(column) {
      passes(matchup, obstacle, rank, area.bottom, column)
    }
  }

  claim cells_over(matchup, taller, obstacle, rank)
    >= cells_over(matchup, area, obstacle, rank)
      + areas.overlap(area.left, area.right, run.start, run.end)
      - areas.overlap(area.left, area.right, max(run.start, gap.start), min(run.end, gap.end))

  areas.gains_a_row(area, (row, column) => Int(passes(matchup, obstacle, rank, row, column)))
  areas.fills_a_run(
    area.left,
    area.right,
    run.start,
    run.end,
    gap.start,
    gap.end,
    column => Int(passes(matchup, obstacle, rank, area.bottom, column)),
  )
}

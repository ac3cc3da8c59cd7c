part of ramps

// Why the cells where one plane is below the other are no more than a ramp's area allows.

pub spec fn Approaches.are_of(self, stands: Stands, tile: Tile) -> Bool {
  opaque

  every k in 0..lane_count { identical(@at(k), stands.at(k).approach(tile)) }
}

pub spec fn Footprint.has_counts(self, counts: Floats, ways: Approaches, range: Plane) -> Bool {
  opaque

  every k in 0..lane_count { identical(counts[k], @most_below(@ramp(ways.at(k), range))) }
}

pub spec fn is_played(matchup: Matchup, player: Player, rank: Int, row: Int, column: Int) -> Bool {
  opaque

  player.gets(
    matchup.team,
    matchup.ball(rank, matchup.attack.grid.place(column), matchup.attack.grid.place(row)),
  )
}

pub spec fn cells_played(matchup: Matchup, area: Area, player: Player, rank: Int) -> Int {
  opaque

  area.sum((row, column) => Int(is_played(matchup, player, rank, row, column)))
}

// Whether a bound is above a number of cells, with a little to spare for rounding.
pub spec fn exceeds(bound: F32, cells: Int) -> Bool {
  0 <= cells <= 16_384 and 0 <= bound <= 1e5 and F64(cells) + 0.01 <= F64(bound)
}

pub spec fn range_of(matchup: Matchup, depth: Depth, rank: Size, delay: DelayMs) -> Plane {
  require rank < matchup.shots.size

  depth.range(matchup.team, depth.times(matchup.energies[rank]), delay)
}

// What `most_in_range` is good for.
pub proof fn no_player_gets_more(
  matchup: Matchup,
  tile: Tile,
  depth: Depth,
  rank: Size,
  stands: Stands,
  ways: Approaches,
  counts: Floats,
  k: Int,
  player: Player,
) {
  spec footprint = Footprint(tile, matchup.attack.grid)
  spec range = range_of(matchup, depth, rank, player.delay)

  require tile.fits(matchup, max_side),
    rank < matchup.shots.size,
    identical(depth, Depth(matchup.attack.contact, tile)),
    depth.is_reached(matchup.energies[rank])
  require ways.are_of(stands, tile),
    footprint.has_counts(counts, ways, range),
    0 <= k < lane_count,
    stands.at(k).has(player.x, player.y)

  claim exceeds(counts[k], cells_played(matchup, tile.area(), player, rank))

  (grid, way) = (matchup.attack.grid, ways.at(k))
  prove identical(counts[k], footprint.most_below(footprint.ramp(way, range)))

  prove every row in tile.rows.start..tile.rows.end {
    every column in tile.columns.start..tile.columns.end {
      if is_played(matchup, player, rank, row, column) {
        is_in_range(way, range, tile, grid, row, column)
      }
    }
  } by {
    played_cell_is_in_range(matchup, tile, depth, rank, stands.at(k), way, player, row, column)
  }

  played_cell_is_in_range(
    matchup,
    tile,
    depth,
    rank,
    stands.at(k),
    way,
    player,
    tile.rows.start,
    tile.columns.start,
  )
  planes_bound_the_count(
    matchup,
    tile,
    way,
    range,
    footprint.ramp(way, range),
    (row, column) => Int(is_played(matchup, player, rank, row, column)),
  )
  unfold cells_played(matchup, tile.area(), player, rank)
}

spec fn is_in_range(
  way: Plane,
  range: Plane,
  tile: Tile,
  grid: Grid,
  row: Int,
  column: Int,
) -> Bool {
  opaque

  are_apart(way, range, offset(tile.x, grid.place(column)), offset(tile.y, grid.place(row)))
}

proof fn played_cell_is_in_range(
  matchup: Matchup,
  tile: Tile,
  depth: Depth,
  rank: Size,
  stand: Stand,
  way: Plane,
  player: Player,
  row: Int,
  column: Int,
) {
  spec grid = matchup.attack.grid
  spec range = range_of(matchup, depth, rank, player.delay)

  require tile.fits(matchup, max_side),
    rank < matchup.shots.size,
    identical(depth, Depth(matchup.attack.contact, tile)),
    depth.is_reached(matchup.energies[rank])
  require stand.has(player.x, player.y),
    identical(way, stand.approach(tile)),
    tile.area().has(row, column)

  claim way.is_a_way()
    and range.is_a_range()
    and (if is_played(matchup, player, rank, row, column) {
      is_in_range(way, range, tile, grid, row, column)
    })

  (x, y) = (grid.place(column), grid.place(row))
  tiles.tile_has_its_cells(tile, matchup, max_side, row, column)
  knows_energy(matchup, rank)
  approach_is_below(stand, tile, player, x, y)
  depth_has_its_cell(matchup.attack.contact, tile, x, y)
  played_ball_is_in_range(
    depth,
    way,
    matchup.team,
    player,
    matchup.ball(rank, x, y),
    offset(tile.x, x),
    offset(tile.y, y),
  )
}

// Neither of its slopes is tiny beside the other.
spec fn Ramp.is_sound(self, columns: Int, rows: Int) -> Bool {
  1 <= columns <= 128
    and 1 <= rows <= 128
    and 9e-4 <= @across <= 5e9
    and 9e-4 <= @along <= 5e9
    and @level.abs() <= 1e11
    and F64(@across) >= 7.2e-7 * F64(@along) * F64(columns)
    and F64(@along) >= 7.2e-7 * F64(@across) * F64(rows)
}

// Whether it's more than half a cell below its level, this far across and along the tile.
spec fn Ramp.has(self, across: F64, along: F64, half: F64) -> Bool {
  opaque

  F64(@across) * across + F64(@along) * along + F64(greater(@across, @along)) * (half + 1e-6)
    <= F64(@level)
}

spec fn Ramp.has_cell(self, rows: Axis, columns: Axis, row: Int, column: Int) -> Bool {
  opaque

  @has(
    fraction(columns.order(column), columns.size()),
    fraction(rows.order(row), rows.size()),
    half_cell(columns.size(), rows.size()),
  )
}

spec fn axis_of(cells: Span, way: F32, range: F32) -> Axis {
  Axis { start: cells.start, end: cells.end, rises: way >= range }
}

proof fn planes_bound_the_count(
  matchup: Matchup,
  tile: Tile,
  way: Plane,
  range: Plane,
  ramp: Ramp,
  amount: fn(Int, Int) -> Int,
) {
  spec grid = matchup.attack.grid

  require tile.fits(matchup, max_side),
    way.is_a_way(),
    range.is_a_range(),
    identical(ramp, Footprint(tile, grid).ramp(way, range))
  require every row in tile.rows.start..tile.rows.end {
    every column in tile.columns.start..tile.columns.end {
      0 <= amount(row, column) <= Int(is_in_range(way, range, tile, grid, row, column))
    }
  }

  claim exceeds(Footprint(tile, grid).most_below(ramp), tile.area().sum(amount))

  (rows, columns) =
    (axis_of(tile.rows, way.along, range.along), axis_of(tile.columns, way.across, range.across))
  prove every row in rows.start..rows.end {
    every column in columns.start..columns.end {
      0 <= amount(row, column) <= Int(ramp.has_cell(rows, columns, row, column))
    }
  } by {
    ramp_has_its_cell(matchup, tile, way, range, ramp, row, column)
  }

  ramp_has_its_cell(matchup, tile, way, range, ramp, rows.start, columns.start)
  ramp_bounds_the_count(ramp, rows, columns, amount)
}

proof fn ramp_has_its_cell(
  matchup: Matchup,
  tile: Tile,
  way: Plane,
  range: Plane,
  ramp: Ramp,
  row: Int,
  column: Int,
) {
  spec grid = matchup.attack.grid
  spec rows = axis_of(tile.rows, way.along, range.along)
  spec columns = axis_of(tile.columns, way.across, range.across)

  require tile.fits(matchup, max_side),
    way.is_a_way(),
    range.is_a_range(),
    identical(ramp, Footprint(tile, grid).ramp(way, range)),
    tile.area().has(row, column)

  claim ramp.is_sound(columns.size(), rows.size())
    and (if is_in_range(way, range, tile, grid, row, column) {
      ramp.has_cell(rows, columns, row, column)
    })

  offset_is_a_fraction(grid, tile.x, columns, column)
  offset_is_a_fraction(grid, tile.y, rows, row)
  ramp_in_numbers(
    way,
    range,
    ramp,
    Footprint(tile, grid),
    grid.cell_size.units,
    columns.size(),
    rows.size(),
    offset(tile.x, grid.place(column)),
    offset(tile.y, grid.place(row)),
    fraction(columns.order(column), columns.size()),
    fraction(rows.order(row), rows.size()),
  )
}

// Whether a cell that's `u` from the middle of a side is this far from the side's lower end.
spec fn is_fraction(part: F64, u: F64, side: Int, rises: Bool) -> Bool {
  10 <= side <= 8000
    and 0.0 <= part <= 1.0
    and u.abs() <= 4001.0
    and ((part - 0.5) * F64(side) - if rises { u } else { -u }).abs() <= 1e-9
}

proof fn offset_is_a_fraction(grid: Grid, extent: Extent, axis: Axis, index: Int) {
  spec size = grid.cell_size.units

  require 0 <= axis.start <= index < axis.end <= grid.cells_per_side(), axis.size() <= 128
  require extent.low == grid.place(axis.start), extent.high == grid.place(axis.end - 1)

  claim is_fraction(
    fraction(axis.order(index), axis.size()),
    offset(extent, grid.place(index)),
    axis.size() * size,
    axis.rises,
  )

  twice = 2 * grid.place(index) - extent.low - extent.high

  fraction_in_numbers(axis.order(index), axis.size(), size, twice, axis.rises)
}

proof fn product_converts(count: Int, size: Int) {
  require -128 <= count <= 128, 1 <= size <= 8000

  claim (F64(count * size) - F64(count) * F64(size)).abs()
    <= F64(count * size).abs() * 1e-15 + 1e-20
}

proof fn fraction_is_a_share(order: Int, count: Int) { claim 0.0 <= fraction(order, count) <= 1.0 }

proof fn fraction_in_numbers(order: Int, count: Int, size: Int, twice: Int, rises: Bool) {
  require 0 <= order < count <= 128,
    10 <= size <= 8000,
    10 <= count * size <= 8000,
    -8000 <= twice <= 8000
  require (if rises { twice } else { -twice }) == (2 * order + 1 - count) * size

  claim is_fraction(fraction(order, count), F64(twice) / 2.0, count * size, rises)

  part = fraction(order, count)
  fraction_is_a_share(order, count)
  product_converts(count, size)
  product_converts(2 * order + 1 - count, size)
  fraction_scales(
    part,
    order,
    count,
    F64(size),
    F64(count * size),
    F64((2 * order + 1 - count) * size),
  )
  cases rises
}

proof fn fraction_scales(part: F64, order: Int, count: Int, size: F64, side: F64, twice: F64) {
  require 0 <= order < count <= 128,
    9.0 <= size <= 8001.0,
    9.0 <= side <= 8001.0,
    twice.abs() <= 8001.0,
    0.0 <= part <= 1.0
  require identical(part, (F64(order) + 0.5) / F64(count))
  require (side - F64(count) * size).abs() <= 1e-11,
    (twice - F64(2 * order + 1 - count) * size).abs() <= 1e-11

  claim ((part - 0.5) * side - twice / 2.0).abs() <= 9e-10

  whole = F64(count) * size
  prove 0.0 <= whole <= 8002.0
  prove (part * (side - whole)).abs() <= 2e-11
  prove (part * whole - (F64(order) + 0.5) * size).abs() <= 1e-10
}

spec fn is_tilt(tilt: F32, way: F32, range: F32) -> Bool {
  way.abs() <= 1.001
    and range.abs() <= 5e5
    and 9.9e-5 <= tilt <= 101
    and (F64(way) - F64(range)).abs() <= 10_020.0 * F64(tilt)
}

// `extra` is the part of a rise that's only tilt, and `gain` how much the planes close in on each
// other by a cell that's `part` of the way up.
spec fn is_rise(found: F32, extra: F32, part: F64, gain: F64) -> Bool {
  9e-4 <= found <= 5e9
    and 9e-4 <= extra <= 1e6
    and 0.99 * F64(extra) <= F64(found) <= 10_100.0 * F64(extra)
    and 0.0 <= part <= 1.0
    and gain.abs() <= 3e9
    and F64(found) * (part - 0.5) <= gain + 0.51 * F64(extra) + 0.001
}

proof fn rise_is_near(way: F32, range: F32, tilt: F32, side: Int, part: F64, u: F64) {
  spec found = rise(way - range, tilt, F32(side))
  spec slope = F64(way) - F64(range)

  require is_tilt(tilt, way, range), is_fraction(part, u, side, way >= range)

  claim is_rise(found, tilt * F32(side), part, slope * u)

  prove (way - range).abs() <= 6e5
    and (F64((way - range).abs()) - slope.abs()).abs() <= 0.0007 * F64(tilt)
  if way >= range {
    rise_is_rounded((way - range).abs(), slope, tilt, side)
    rise_is_steep_enough(found, tilt * F32(side), slope, F64(side), part, u)
  } else {
    rise_is_rounded((way - range).abs(), F64(range) - F64(way), tilt, side)
    rise_is_steep_enough(found, tilt * F32(side), F64(range) - F64(way), F64(side), part, -u)
  }
}

spec fn is_rounded_rise(found: F32, extra: F32, slope: F64, side: F64) -> Bool {
  9e-4 <= found <= 5e9
    and 9e-4 <= extra <= 1e6
    and 0.99 * F64(extra) <= F64(found) <= 10_100.0 * F64(extra)
    and (F64(found) - slope * side).abs() <= 1.01 * F64(extra)
}

proof fn rise_is_rounded(rounded: F32, slope: F64, tilt: F32, side: Int) {
  spec width = F32(side)

  require 0 <= rounded <= 6e5,
    0.0 <= slope <= 6e5,
    9.9e-5 <= tilt <= 101,
    slope <= 10_030.0 * F64(tilt),
    10 <= side <= 8000
  require (F64(rounded) - slope).abs() <= 0.0008 * F64(tilt)

  claim is_rounded_rise(rounded.mul_add(width, tilt * width), tilt * width, slope, F64(side))

  prove (0.0008 * F64(tilt) + (F64(rounded) - slope)) * F64(side) >= 0.0
  prove F64(rounded) * F64(side) >= 0.0 and slope * F64(side) >= 0.0
}

proof fn rise_is_steep_enough(found: F32, extra: F32, slope: F64, side: F64, part: F64, u: F64) {
  require 0.0 <= slope <= 6e5, 9.0 <= side <= 8001.0, is_rounded_rise(found, extra, slope, side)
  require 0.0 <= part <= 1.0, u.abs() <= 4001.0, ((part - 0.5) * side - u).abs() <= 1e-9

  claim (slope * u).abs() <= 2.9e9
    and F64(found) * (part - 0.5) <= slope * u + 0.51 * F64(extra) + 0.0009

  error = F64(found) - slope * side
  prove slope * ((part - 0.5) * side - u) <= 0.0007
}

proof fn rises_are_alike(
  tilt: F32,
  size: Int,
  count: Int,
  other_count: Int,
  found: F32,
  other: F32,
) {
  require 9.9e-5 <= tilt <= 101,
    10 <= size <= 8000,
    1 <= count <= 128,
    1 <= other_count <= 128,
    10 <= count * size <= 8000,
    10 <= other_count * size <= 8000
  require 9e-4 <= found <= 5e9,
    9e-4 <= other <= 5e9,
    0.99 * F64(tilt * F32(count * size)) <= F64(found),
    F64(other) <= 10_100.0 * F64(tilt * F32(other_count * size))

  claim F64(found) >= 7.2e-7 * F64(other) * F64(count)

  unit = F64(tilt) * F64(size)
  prove F64(other) <= 1.3e6 * unit
}

proof fn half_cell_is_near(count: Int) {
  require 1 <= count <= 128

  claim 0 <= 0.5 / F32(count) <= 0.501
    and 0.0 <= fraction(0, count) <= 0.501
    and F64(0.5 / F32(count)) >= fraction(0, count) - 1e-7
}

proof fn planes_close_in(way: Plane, range: Plane, u: F64, v: F64) {
  spec gain = (F64(way.across) - F64(range.across)) * u + (F64(way.along) - F64(range.along)) * v

  require way.is_a_way(), range.is_a_range(), are_offsets(u, v)

  claim if are_apart(way, range, u, v) { F64(way.middle) + gain + 0.07 <= F64(range.middle) }
}

proof fn ramp_in_numbers(
  way: Plane,
  range: Plane,
  ramp: Ramp,
  footprint: Footprint,
  size: Int,
  columns: Int,
  rows: Int,
  u: F64,
  v: F64,
  across: F64,
  along: F64,
) {
  require way.is_a_way(),
    range.is_a_range(),
    identical(ramp, footprint.ramp(way, range)),
    10 <= size <= 8000,
    1 <= columns <= 128,
    1 <= rows <= 128
  require is_fraction(across, u, columns * size, way.across >= range.across),
    is_fraction(along, v, rows * size, way.along >= range.along)
  require identical(footprint.width, F32(columns * size)),
    identical(footprint.height, F32(rows * size)),
    identical(footprint.half_cell_share, 0.5 / F32(min(columns, rows)))

  claim ramp.is_sound(columns, rows)
    and (if are_apart(way, range, u, v) { ramp.has(across, along, half_cell(columns, rows)) })

  tilt = range.tilt()
  rise_is_near(way.across, range.across, tilt, columns * size, across, u)
  rise_is_near(way.along, range.along, tilt, rows * size, along, v)
  rises_are_alike(tilt, size, columns, rows, ramp.across, ramp.along)
  rises_are_alike(tilt, size, rows, columns, ramp.along, ramp.across)
  half_cell_is_near(min(columns, rows))
  planes_close_in(way, range, u, v)
  level_is_enough(
    ramp,
    way.middle,
    range.middle,
    tilt * footprint.width,
    tilt * footprint.height,
    footprint.half_cell_share,
    half_cell(columns, rows),
    across,
    along,
    (F64(way.across) - F64(range.across)) * u,
    (F64(way.along) - F64(range.along)) * v,
  )
}

proof fn level_is_enough(
  ramp: Ramp,
  distance: F32,
  range: F32,
  extra_across: F32,
  extra_along: F32,
  rounded_half: F32,
  half: F64,
  across: F64,
  along: F64,
  gain_across: F64,
  gain_along: F64,
) {
  spec spare = range + (extra_across + extra_along) - distance
  spec lowest = (ramp.across + ramp.along).mul_add(0.5, spare)
  spec steep = greater(ramp.across, ramp.along)
  spec is_in = F64(distance) + (gain_across + gain_along) + 0.07 <= F64(range)

  require distance.abs() <= 12_000,
    range.abs() <= 2e10,
    is_rise(ramp.across, extra_across, across, gain_across),
    is_rise(ramp.along, extra_along, along, gain_along)
  require 0 <= rounded_half <= 0.501,
    0.0 <= half <= 0.501,
    F64(rounded_half) >= half - 1e-7,
    identical(ramp.level, steep.mul_add(rounded_half, lowest))

  claim ramp.level.abs() <= 1e11
  claim if is_in { ramp.has(across, along, half) } by {
    if is_in {
      (whole, extra) = (F64(ramp.across) + F64(ramp.along), extra_across + extra_along)
      height = F64(ramp.across) * across + F64(ramp.along) * along
      rises_add_up(
        ramp, distance, range, extra_across, extra_along, across, along, gain_across, gain_along,
      )
      spare_is_enough(distance, range, extra, whole, height)
      level_adds_up(ramp.across, ramp.along, steep, spare, rounded_half, half, height)
      unfold ramp.has(across, along, half)
    }
  }
}

// `height` is how far up the ramp a cell in range is.
spec fn has_room(distance: F32, range: F32, extra: F32, whole: F64, height: F64) -> Bool {
  0 <= extra <= 3e6
    and 0.0 <= whole <= 1.1e10
    and 0.0 <= height <= 1.01 * whole
    and whole <= 10_200.0 * F64(extra)
    and F64(distance) + height - whole / 2.0 + 0.06 <= F64(range) + 0.52 * F64(extra)
}

proof fn rises_add_up(
  ramp: Ramp,
  distance: F32,
  range: F32,
  extra_across: F32,
  extra_along: F32,
  across: F64,
  along: F64,
  gain_across: F64,
  gain_along: F64,
) {
  require distance.abs() <= 12_000,
    range.abs() <= 2e10,
    is_rise(ramp.across, extra_across, across, gain_across),
    is_rise(ramp.along, extra_along, along, gain_along)
  require F64(distance) + (gain_across + gain_along) + 0.07 <= F64(range)

  claim has_room(
    distance,
    range,
    extra_across + extra_along,
    F64(ramp.across) + F64(ramp.along),
    F64(ramp.across) * across + F64(ramp.along) * along,
  )
}

proof fn spare_is_enough(distance: F32, range: F32, extra: F32, whole: F64, height: F64) {
  spec spare = range + extra - distance

  require distance.abs() <= 12_000,
    range.abs() <= 2e10,
    has_room(distance, range, extra, whole, height)

  claim spare.abs() <= 3e10 and F64(spare) >= height - whole * 0.499_99

  prove F64(range + extra)
      >= (F64(distance) + height - whole * 0.499_96 + 0.05) - height * 1e-7 by {
    cases range + extra >= 0
  }

  cases spare >= 0
}

proof fn level_adds_up(
  across: F32,
  along: F32,
  steep: F32,
  spare: F32,
  rounded_half: F32,
  half: F64,
  height: F64,
) {
  spec lowest = (across + along).mul_add(0.5, spare)
  spec whole = F64(across) + F64(along)

  require 9e-4 <= across <= 5e9,
    9e-4 <= along <= 5e9,
    9e-4 <= steep <= 5e9,
    steep <= across or steep <= along
  require 0 <= rounded_half <= 0.501, 0.0 <= half <= 0.501, F64(rounded_half) >= half - 1e-7
  require 0.0 <= height <= 1.01 * whole,
    spare.abs() <= 3e10,
    F64(spare) >= height - whole * 0.499_99

  claim height + F64(steep) * (half + 1e-6) <= F64(steep.mul_add(rounded_half, lowest))

  prove 0 <= lowest <= 4e10 and F64(lowest) >= height + whole * 9e-6 by { cases spare >= 0 }
  prove F64(steep) * (F64(rounded_half) - (half - 1e-7)) >= 0.0
  prove F64(steep) * (0.501 - half) >= 0.0 and F64(steep) * F64(rounded_half) >= 0.0
}

spec fn are_slopes(gentle: F32, steep: F32, level: F32) -> Bool {
  9e-4 <= gentle <= steep <= 5e9
    and F64(gentle) >= 7.1e-7 * F64(steep)
    and 0 <= level <= 1.1e10
    and F64(level) <= (F64(gentle) + F64(steep)) * (1.0 + 6.5e-8)
}

spec fn exact_twice_area(gentle: F64, level: F64, entered: F64, left: F64) -> F64 {
  entered * entered - left * left + 2.0 * gentle * (level - entered)
}

// Whether twice the share of a tile that was found is at most a little too small.
spec fn is_twice(found: F32, share: F64) -> Bool {
  found.abs() <= 4 and share.abs() <= 3e6 and F64(found) >= 2.0 * share - 3e-6
}

proof fn share_is_near(gentle: F32, steep: F32, level: F32, product: F32) {
  spec g = F64(gentle)
  spec s = F64(steep)
  spec l = F64(level)

  require are_slopes(gentle, steep, level),
    8e-7 <= product <= 3e19,
    (F64(product) - g * s).abs() <= g * s * 7e-8

  claim is_twice(twice_area(gentle, steep, level) / product, share_below(l / s, g / s))

  (entered, left) = (lesser(level, gentle), greater(level - steep, 0))
  parts_are_near(gentle, steep, level)
  area_is_rounded(gentle, steep, level, entered, left)
  area_divides(
    twice_area(gentle, steep, level),
    product,
    exact_twice_area(g, l, F64(entered), F64(left)),
    g * s,
  )
  area_scales(g, s, l, F64(entered), F64(left))
  area_is_the_integral(g / s, l / s, F64(entered) / s, F64(left) / s)
  shares_chain(
    twice_area(gentle, steep, level) / product,
    exact_twice_area(g, l, F64(entered), F64(left)) / (g * s),
    exact_twice_area(g / s, l / s, F64(entered) / s, F64(left) / s) / (g / s),
    share_below(l / s, g / s),
  )
}

proof fn shares_chain(found: F32, exact: F64, scaled: F64, share: F64) {
  require found.abs() <= 4, exact.abs() <= 4.0, scaled.abs() <= 1e8, share.abs() <= 3e6
  require F64(found) >= exact - 2e-6, exact >= scaled - 1e-7, scaled >= 2.0 * share - 8e-7

  claim is_twice(found, share)
}

// How far the level is into the first triangle and into the last, if rounding is off by `error`.
spec fn are_parts(
  gentle: F64,
  steep: F64,
  level: F64,
  entered: F64,
  left: F64,
  error: F64,
) -> Bool {
  7e-7 * steep <= gentle <= steep + error
    and 0.0 <= level <= steep + gentle + steep * 1.35e-7 + error
    and 0.0 <= entered <= 1.001 * gentle + error
    and 0.0 <= left <= 1.2 * gentle + error
    and (entered - min(level, gentle)).abs() <= error
    and (left - max(level - steep, 0.0)).abs() <= 8e-8 * gentle + error
}

proof fn parts_are_near(gentle: F32, steep: F32, level: F32) {
  require are_slopes(gentle, steep, level)

  claim 0 <= lesser(level, gentle) <= 5e9 and 0 <= greater(level - steep, 0) <= 1.1e10
  claim are_parts(
    F64(gentle),
    F64(steep),
    F64(level),
    F64(lesser(level, gentle)),
    F64(greater(level - steep, 0)),
    F64(steep) * 1e-15,
  )

  cases level < gentle, level <= steep
}

proof fn area_is_rounded(gentle: F32, steep: F32, level: F32, entered: F32, left: F32) {
  spec g = F64(gentle)
  spec whole = g * F64(steep)
  spec found = (entered - left).mul_add(entered + left, (gentle + gentle) * (level - entered))
  spec exact = exact_twice_area(g, F64(level), F64(entered), F64(left))

  require are_slopes(gentle, steep, level),
    0 <= entered <= 5e9,
    0 <= left <= 1.1e10,
    are_parts(g, F64(steep), F64(level), F64(entered), F64(left), F64(steep) * 1e-15)

  claim found.abs() <= 1e21
    and exact.abs() <= 3.7 * whole
    and (F64(found) - exact).abs() <= 1.4e-6 * whole

  triangles_are_rounded(gentle, steep, entered, left)
  strip_is_rounded(gentle, steep, level, entered)
  pieces_add_up(
    entered - left,
    entered + left,
    (gentle + gentle) * (level - entered),
    F64(entered) * F64(entered) - F64(left) * F64(left),
    2.0 * g * (F64(level) - F64(entered)),
    whole,
  )
}

proof fn pieces_add_up(
  difference: F32,
  sum: F32,
  strip: F32,
  real_triangles: F64,
  real_strip: F64,
  whole: F64,
) {
  spec found = difference.mul_add(sum, strip)

  require difference.abs() <= 2e10, sum.abs() <= 2e10, strip.abs() <= 2e20, 7e-7 <= whole <= 3e19
  require real_triangles.abs() <= 1.5 * whole,
    (F64(difference) * F64(sum) - real_triangles).abs() <= 4e-7 * whole
  require real_strip.abs() <= 2.1 * whole, (F64(strip) - real_strip).abs() <= 4e-7 * whole

  claim (F64(found) - (real_triangles + real_strip)).abs() <= 1.4e-6 * whole

  cases difference >= 0, sum >= 0, strip >= 0
}

proof fn triangles_are_rounded(gentle: F32, steep: F32, entered: F32, left: F32) {
  spec whole = F64(gentle) * F64(steep)
  spec exact = F64(entered) * F64(entered) - F64(left) * F64(left)

  require 9e-4 <= gentle <= steep <= 5e9,
    0 <= entered <= 5e9,
    0 <= left <= 1.1e10,
    F64(entered) <= 1.21 * F64(gentle),
    F64(left) <= 1.21 * F64(gentle)

  claim exact.abs() <= 1.5 * whole
    and (F64(entered - left) * F64(entered + left) - exact).abs() <= 4e-7 * whole
  claim F64(entered) * F64(entered) <= 1.47 * whole and F64(left) * F64(left) <= 1.47 * whole

  square_is_small(F64(entered), F64(gentle), F64(steep))
  square_is_small(F64(left), F64(gentle), F64(steep))
}

proof fn square_is_small(part: F64, gentle: F64, steep: F64) {
  require 8e-4 <= gentle <= steep <= 6e9, 0.0 <= part <= 1.21 * gentle

  claim 0.0 <= part * part <= 1.465 * (gentle * steep)
}

proof fn strip_is_rounded(gentle: F32, steep: F32, level: F32, entered: F32) {
  spec whole = F64(gentle) * F64(steep)
  spec rest = F64(level) - F64(entered)

  require 9e-4 <= gentle <= steep <= 5e9,
    0 <= entered <= 5e9,
    0 <= level <= 1.1e10,
    rest.abs() <= 1.01 * F64(steep)

  claim (2.0 * F64(gentle) * rest).abs() <= 2.1 * whole
    and (F64((gentle + gentle) * (level - entered)) - 2.0 * F64(gentle) * rest).abs()
      <= 4e-7 * whole

  prove (F64(level - entered) - rest).abs() <= 6.3e-8 * F64(steep) by { cases level >= entered }
  doubled_product_is_near(gentle, steep, level - entered, rest)
}

proof fn doubled_product_is_near(gentle: F32, steep: F32, rounded: F32, rest: F64) {
  spec g = F64(gentle)
  spec s = F64(steep)

  require 9e-4 <= gentle <= 5e9,
    9e-4 <= steep <= 5e9,
    rounded.abs() <= 2e10,
    rest.abs() <= 1.01 * s,
    (F64(rounded) - rest).abs() <= 6.3e-8 * s

  claim (F64((gentle + gentle) * rounded) - 2.0 * g * rest).abs() <= 4e-7 * (g * s)

  cases rounded >= 0
}

proof fn area_divides(found: F32, product: F32, exact: F64, whole: F64) {
  require found.abs() <= 1e21,
    8e-7 <= product <= 3e19,
    7e-7 <= whole <= 3e19,
    (F64(product) - whole).abs() <= whole * 7e-8
  require exact.abs() <= 3.7 * whole, (F64(found) - exact).abs() <= 1.4e-6 * whole

  claim (found / product).abs() <= 4
    and (exact / whole).abs() <= 4.0
    and F64(found / product) >= exact / whole - 2e-6

  ratio_is_within(exact, whole, 3.7)
  ratio_is_within(F64(found) - exact, whole, 1.4e-6)
  ratio_is_within(F64(found), F64(product), 3.8)
  ratio_is_within(F64(product) - whole, whole, 7.1e-8)
  prove (F64(found) / F64(product) * ((F64(product) - whole) / whole)).abs() <= 2.8e-7
  quotient_is_rounded(found, product)
  ratio_is_within(F64(found), whole, 3.8)
  prove F64(found) / whole >= exact / whole - 1.41e-6 by { cases found >= 0, exact >= 0.0 }
  prove F64(found) / F64(product) >= F64(found) / whole - 2.9e-7 by { cases found >= 0 }
}

proof fn quotient_is_rounded(found: F32, product: F32) {
  require found.abs() <= 1e21, 8e-7 <= product <= 3e19, (F64(found) / F64(product)).abs() <= 3.9

  claim F64(found / product) >= F64(found) / F64(product) - 2.5e-7

  cases found >= 0
}

proof fn ratio_is_within(part: F64, whole: F64, limit: F64) {
  require part.abs() <= 1e22,
    1e-7 <= whole <= 4e19,
    1e-16 <= limit <= 10.0,
    part.abs() <= limit * whole

  claim (part / whole).abs() <= limit * 1.0001
}

proof fn area_scales(gentle: F64, steep: F64, level: F64, entered: F64, left: F64) {
  spec scaled = exact_twice_area(gentle / steep, level / steep, entered / steep, left / steep)
    / (gentle / steep)

  require 8e-4 <= gentle <= 6e9,
    8e-4 <= steep <= 6e9,
    0.0 <= level <= 2e10,
    0.0 <= entered <= 2e10,
    0.0 <= left <= 2e10,
    are_parts(gentle, steep, level, entered, left, steep * 1e-15)

  claim are_scaled_parts(gentle / steep, level / steep, entered / steep, left / steep)
  claim exact_twice_area(gentle, level, entered, left) / (gentle * steep) >= scaled - 1e-7

  parts_scale(gentle, steep, level, entered, left)
  ratio_is_within(entered, gentle, 1.3)
  ratio_is_within(left, gentle, 1.3)
  prove 0.0 <= entered / gentle * (entered / steep) <= 2.0
    and 0.0 <= left / gentle * (left / steep) <= 2.0
}

spec fn are_scaled_parts(gentle: F64, level: F64, entered: F64, left: F64) -> Bool {
  6.9e-7 <= gentle <= 1.0 + 1e-14
    and 0.0 <= level <= 2.1
    and level <= 1.0 + gentle + 1.4e-7
    and 0.0 <= entered <= 1.3
    and 0.0 <= left <= 1.3
    and entered <= gentle + 1e-14
    and entered <= level + 1e-14
    and left <= 1.21 * gentle
    and (left <= 8.1e-8 * gentle + 1e-14 or left <= level - 1.0 + 8.1e-8 * gentle + 1e-14)
}

proof fn parts_scale(gentle: F64, steep: F64, level: F64, entered: F64, left: F64) {
  require 8e-4 <= gentle <= 6e9,
    8e-4 <= steep <= 6e9,
    0.0 <= level <= 2e10,
    0.0 <= entered <= 2e10,
    0.0 <= left <= 2e10,
    are_parts(gentle, steep, level, entered, left, steep * 1e-15)

  claim 6.9e-7 <= gentle / steep <= 1.0 + 1e-14 by {
    keeps_its_sign(gentle - 7e-7 * steep, steep)
    keeps_its_sign(steep * (1.0 + 3e-15) - gentle, steep)
  }

  claim 0.0 <= level / steep <= 2.1 and level / steep <= 1.0 + gentle / steep + 1.4e-7 by {
    keeps_its_sign(steep * (1.0 + 1.36e-7) + gentle - level, steep)
  }

  claim 0.0 <= entered / steep <= 1.3
      and entered / steep <= gentle / steep + 1e-14
      and entered / steep <= level / steep + 1e-14 by {
    keeps_its_sign(gentle + steep * 4e-15 - entered, steep)
    keeps_its_sign(level + steep * 4e-15 - entered, steep)
  }

  claim 0.0 <= left / steep <= 1.3 and left / steep <= 1.21 * (gentle / steep) by {
    keeps_its_sign(1.205 * gentle - left, steep)
  }

  claim left / steep <= 8.1e-8 * (gentle / steep) + 1e-14
      or left / steep <= level / steep - 1.0 + 8.1e-8 * (gentle / steep) + 1e-14 by {
    if level - steep <= 0.0 {
      keeps_its_sign(8.05e-8 * gentle + steep * 4e-15 - left, steep)
    } else {
      keeps_its_sign(level - steep + 8.05e-8 * gentle + steep * 4e-15 - left, steep)
    }
  }

  ratio_is_within(gentle, steep, 1.01)
  ratio_is_within(level, steep, 2.01)
}

proof fn keeps_its_sign(part: F64, whole: F64) {
  require 0.0 <= part <= 1e12, 1e-7 <= whole <= 1e12

  claim part / whole >= 0.0
}

proof fn area_is_the_integral(gentle: F64, level: F64, entered: F64, left: F64) {
  spec area = exact_twice_area(gentle, level, entered, left)

  require are_scaled_parts(gentle, level, entered, left)

  claim (area / gentle).abs() <= 1e8
    and share_below(level, gentle).abs() <= 3e6
    and area / gentle >= 2.0 * share_below(level, gentle) - 8e-7

  area_is_filled(gentle, level, entered, left)
  area_per_slope(area, filled(level) - filled(level - gentle), gentle)
}

proof fn area_per_slope(area: F64, half: F64, gentle: F64) {
  require area.abs() <= 20.0,
    half.abs() <= 2.0,
    6.9e-7 <= gentle <= 1.1,
    area + 7e-7 * gentle - 2.0 * half >= 0.0

  claim (area / gentle).abs() <= 1e8
    and (half / gentle).abs() <= 3e6
    and area / gentle >= 2.0 * (half / gentle) - 8e-7
}

proof fn area_is_filled(gentle: F64, level: F64, entered: F64, left: F64) {
  spec area = exact_twice_area(gentle, level, entered, left)
  spec half = filled(level) - filled(level - gentle)

  require are_scaled_parts(gentle, level, entered, left)

  claim area.abs() <= 20.0 and half.abs() <= 2.0
  claim area + 7e-7 * gentle - 2.0 * half >= 0.0 by {
    over = if level < 1.0 { 0.0 } else { level - 1.0 }
    last_triangle_is_small(gentle, left, over)
    first_parts_are_large(gentle, level, entered)
    filled_in_squares(level)
    filled_in_squares(level - gentle)
    cases level < 1.0, level - gentle <= 0.0
  }
}

proof fn filled_in_squares(level: F64) {
  require -2.0 <= level <= 2.2

  claim 0.0 <= filled(level) <= 1.8
  claim 2.0 * filled(level)
    <= level * level + 1e-14 - if level < 1.0 { 0.0 } else { (level - 1.0) * (level - 1.0) }
  claim if 0.0 <= level <= 1.0 + 1.5e-7 { 2.0 * filled(level) >= level * level - 3e-14 }
}

proof fn last_triangle_is_small(gentle: F64, left: F64, over: F64) {
  require 6.9e-7 <= gentle <= 1.1,
    0.0 <= left <= 1.21 * gentle,
    0.0 <= over <= 1.2,
    left <= over + 1e-7 * gentle

  claim left * left <= over * over + 2.8e-7 * gentle
}

proof fn first_parts_are_large(gentle: F64, level: F64, entered: F64) {
  spec parts = entered * entered + 2.0 * gentle * (level - entered)

  require 6.9e-7 <= gentle <= 1.1,
    0.0 <= level <= 2.1,
    0.0 <= entered <= 1.3,
    entered <= level + 1e-14

  claim parts >= level * level - (level - gentle) * (level - gentle) - 5e-14
  claim if level - gentle <= 0.0 { parts >= level * level - 5e-14 }
}

proof fn ramp_bounds_the_count(ramp: Ramp, rows: Axis, columns: Axis, amount: fn(Int, Int) -> Int) {
  spec area = Area { top: rows.start, bottom: rows.end, left: columns.start, right: columns.end }
  spec cells = columns.size() * rows.size()

  require ramp.is_sound(columns.size(), rows.size())
  require every row in rows.start..rows.end {
    every column in columns.start..columns.end {
      0 <= amount(row, column) <= Int(ramp.has_cell(rows, columns, row, column))
    }
  }

  claim exceeds(ramp.twice_share().mul_add(F32(cells) / 2, corner_cells), area.sum(amount))

  lattice = ramp.lattice(columns.size(), rows.size())
  share = share_below(lattice.level, lattice.gentle)
  lattice_is_sound(ramp, columns.size(), rows.size())
  prove 1 <= cells <= 16_384 and 0 <= area.sum(amount) <= cells

  if ramp.is_full() {
    share_makes_a_bound(ramp.twice_share(), share, cells, area.sum(amount), cells)
  } else {
    prove every row in rows.start..rows.end {
      every column in columns.start..columns.end {
        if ramp.has_cell(rows, columns, row, column) {
          ramp.lattice_has(lattice, rows.order(row), columns.order(column))
        }
      }
    } by {
      lattice_has_the_cell(ramp, rows, columns, row, column)
    }

    if ramp.across < ramp.along {
      lattices.area_bounds_the_count(lattice, rows, columns, amount)
      share_makes_a_bound(ramp.twice_share(), share, cells, area.sum(amount), area.sum(amount))
    } else {
      turned = Area { top: area.left, bottom: area.right, left: area.top, right: area.bottom }
      areas.transposes(area, amount, (column, row) => amount(row, column))
      lattices.area_bounds_the_count(lattice, columns, rows, (column, row) => amount(row, column))
      share_makes_a_bound(
        ramp.twice_share(),
        share,
        cells,
        area.sum(amount),
        turned.sum((column, row) => amount(row, column)),
      )
    }
  }
}

spec fn Ramp.is_full(self) -> Bool {
  opaque

  not (greater(@level, 0) < @across + @along)
}

spec fn lattice_of(gentle: F32, steep: F32, level: F32, lines: Int, cells: Int) -> Lattice {
  Lattice { cells, lines, gentle: F64(gentle) / F64(steep), level: F64(level) / F64(steep) }
}

spec fn Ramp.lattice(self, columns: Int, rows: Int) -> Lattice {
  opaque

  if @across < @along {
    lattice_of(@across, @along, @clamped_level(), columns, rows)
  } else {
    lattice_of(@along, @across, @clamped_level(), rows, columns)
  }
}

spec fn Ramp.lattice_has(self, lattice: Lattice, row: Int, column: Int) -> Bool {
  if @across < @along { lattice.has(row, column) } else { lattice.has(column, row) }
}

proof fn lattice_is_sound(ramp: Ramp, columns: Int, rows: Int) {
  spec lattice = ramp.lattice(columns, rows)
  spec share = share_below(lattice.level, lattice.gentle)

  require ramp.is_sound(columns, rows)

  claim lattice.is_sound()
    and is_twice(ramp.twice_share(), share)
    and (if ramp.is_full() { share >= 1.0 - 1e-6 })
  claim (lattice.lines, lattice.cells)
    == if ramp.across < ramp.along { (columns, rows) } else { (rows, columns) }

  (gentle, steep, level) =
    (lesser(ramp.across, ramp.along), greater(ramp.across, ramp.along), ramp.clamped_level())
  slopes_are_sorted(ramp, columns, rows)
  share_is_near(gentle, steep, level, ramp.across * ramp.along)
  if ramp.across < ramp.along {
    slopes_make_a_lattice(gentle, steep, level, columns, rows)
  } else {
    slopes_make_a_lattice(gentle, steep, level, rows, columns)
  }
}

spec fn is_at_the_top(gentle: F32, steep: F32, level: F32) -> Bool {
  F64(level) >= (F64(gentle) + F64(steep)) * (1.0 - 6.5e-8)
}

proof fn slopes_are_sorted(ramp: Ramp, columns: Int, rows: Int) {
  spec gentle = lesser(ramp.across, ramp.along)
  spec steep = greater(ramp.across, ramp.along)
  spec product = ramp.across * ramp.along

  require ramp.is_sound(columns, rows)

  claim identical(steep, if ramp.across < ramp.along { ramp.along } else { ramp.across })
  claim are_slopes(gentle, steep, ramp.clamped_level())
  claim 8e-7 <= product <= 3e19
    and (F64(product) - F64(gentle) * F64(steep)).abs() <= F64(gentle) * F64(steep) * 7e-8
  claim if ramp.is_full() {
    is_at_the_top(gentle, steep, ramp.clamped_level())
  } else {
    ramp.level <= ramp.clamped_level()
  }

  one_line_is_enough(ramp.across, ramp.along, columns)
  one_line_is_enough(ramp.along, ramp.across, rows)
  unfold ramp.is_full()
}

proof fn one_line_is_enough(slope: F32, other: F32, lines: Int) {
  require 9e-4 <= slope <= 5e9,
    9e-4 <= other <= 5e9,
    1 <= lines <= 128,
    F64(slope) >= 7.2e-7 * F64(other) * F64(lines)

  claim F64(slope) >= 7.1e-7 * F64(other)
}

proof fn slopes_make_a_lattice(gentle: F32, steep: F32, level: F32, lines: Int, cells: Int) {
  spec lattice = lattice_of(gentle, steep, level, lines, cells)

  require are_slopes(gentle, steep, level),
    1 <= lines <= 128,
    1 <= cells <= 128,
    F64(gentle) >= 7.2e-7 * F64(steep) * F64(lines)

  claim lattice.is_sound()
    and (if is_at_the_top(gentle, steep, level) {
      share_below(lattice.level, lattice.gentle) >= 1.0 - 1e-6
    })

  (g, s, l) = (F64(gentle), F64(steep), F64(level))

  if is_at_the_top(gentle, steep, level) { top_has_it_all(l / s, g / s) }
}

proof fn top_has_it_all(level: F64, gentle: F64) {
  require 7e-7 <= gentle <= 1.1, 0.0 <= level <= 2.1, level >= 1.0 + gentle - 1.4e-7

  claim share_below(level, gentle) >= 1.0 - 1e-6
}

proof fn lattice_has_the_cell(ramp: Ramp, rows: Axis, columns: Axis, row: Int, column: Int) {
  spec lattice = ramp.lattice(columns.size(), rows.size())

  require ramp.is_sound(columns.size(), rows.size()), not ramp.is_full()

  claim if ramp.has_cell(rows, columns, row, column) {
    ramp.lattice_has(lattice, rows.order(row), columns.order(column))
  }

  (across, along) =
    (fraction(columns.order(column), columns.size()), fraction(rows.order(row), rows.size()))
  half = half_cell(columns.size(), rows.size())
  fraction_is_a_share(columns.order(column), columns.size())
  prove min(columns.size(), rows.size()) == min(rows.size(), columns.size())
  ramp_scales(ramp, columns.size(), rows.size(), across, along, half)
  unfold ramp.has_cell(rows, columns, row, column)
}

spec fn is_under(gentle: F32, steep: F32, level: F32, line: F64, cell: F64, half: F64) -> Bool {
  cell + F64(gentle) / F64(steep) * line + half + 1e-7 <= F64(level) / F64(steep)
}

proof fn ramp_scales(ramp: Ramp, columns: Int, rows: Int, across: F64, along: F64, half: F64) {
  spec level = ramp.clamped_level()

  require ramp.is_sound(columns, rows),
    not ramp.is_full(),
    0.0 <= across <= 1.0,
    0.0 <= along <= 1.0,
    0.0 <= half <= 1.0

  claim if ramp.has(across, along, half) {
    if ramp.across < ramp.along {
      is_under(ramp.across, ramp.along, level, across, along, half)
    } else {
      is_under(ramp.along, ramp.across, level, along, across, half)
    }
  }

  slopes_are_sorted(ramp, columns, rows)
  unfold ramp.has(across, along, half)
  if ramp.has(across, along, half) {
    height = F64(ramp.across) * across + F64(ramp.along) * along

    // The two cases differ only in which side is the steeper.
    if ramp.across < ramp.along {
      height_scales(ramp.across, ramp.along, level, across, along, half, height)
    } else {
      height_scales(ramp.along, ramp.across, level, along, across, half, height)
    }
  }
}

proof fn height_scales(
  gentle: F32,
  steep: F32,
  level: F32,
  line: F64,
  cell: F64,
  half: F64,
  height: F64,
) {
  spec g = F64(gentle)
  spec s = F64(steep)

  require are_slopes(gentle, steep, level),
    0.0 <= line <= 1.0,
    0.0 <= cell <= 1.0,
    0.0 <= half <= 1.0
  require identical(height, g * line + s * cell) or identical(height, s * cell + g * line),
    height + s * (half + 1e-6) <= F64(level)

  claim is_under(gentle, steep, level, line, cell, half)

  ratio_is_within(g, s, 1.01)
  prove 0.0 <= g / s * line <= 1.1
  keeps_its_sign(F64(level) - (height + s * (half + 1e-6)), s)
}

proof fn share_makes_a_bound(found: F32, share: F64, cells: Int, count: Int, most: Int) {
  require is_twice(found, share), 1 <= cells <= 16_384, 0 <= count <= most <= 16_384
  require F64(most) <= share * F64(cells) + 0.14 or (most == cells and share >= 1.0 - 1e-6)

  claim exceeds(found.mul_add(F32(cells) / 2, corner_cells), count)
}

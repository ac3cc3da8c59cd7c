part of sieve

// Why a ball in a bin beyond a defender's is one that they can't dig, and why the sectors have
// every tile once.

spec fn tile_of(bands: [List<Tile>], id: TileId) -> Tile? { bands.get(id.band)?.get(id.index) }

spec fn weight_of(ids: [TileId], bands: [List<Tile>], matchup: Matchup, position: Position) -> Int {
  ids.sum(id => if tile_of(bands, id) is some(tile) {
    tile.open_weight(matchup, position)
  } else {
    0
  })
}

spec fn sector_weight(
  sectors: [List<TileId>],
  sector: Int,
  bands: [List<Tile>],
  matchup: Matchup,
  position: Position,
) -> Int {
  if sectors.get(sector) is some(ids) { weight_of(ids, bands, matchup, position) } else { 0 }
}

spec fn sorted_weight(
  sectors: [List<TileId>],
  bands: [List<Tile>],
  matchup: Matchup,
  position: Position,
) -> Int {
  opaque

  running(sector_count - 1, sector => sector_weight(sectors, sector, bands, matchup, position))
}

spec fn bands_weight(bands: [List<Tile>], matchup: Matchup, position: Position) -> Int {
  bands.sum(band => tiles.open_weight_of(band, matchup, position))
}

proof fn sorts_a_tile(
  before: [List<TileId>],
  after: [List<TileId>],
  sector: Int,
  id: TileId,
  tile: Tile,
  bands: [List<Tile>],
  matchup: Matchup,
  position: Position,
) {
  require before.size == sector_count,
    after.size == sector_count,
    0 <= sector < sector_count,
    tile_of(bands, id) == tile
  require after[sector] == before[sector] + [id],
    every other in 0..sector_count { other == sector or after[other] == before[other] }

  claim sorted_weight(after, bands, matchup, position)
    == sorted_weight(before, bands, matchup, position) + tile.open_weight(matchup, position)

  changes.run_differs_at(
    sector_count - 1,
    sector,
    each => sector_weight(before, each, bands, matchup, position),
    each => sector_weight(after, each, bands, matchup, position),
  )
}

spec fn are_solved(bands: [List<Tile>], matchup: Matchup, zone: Zone) -> Bool {
  every band in bands {
    every tile in band {
      tile.fits(matchup, boards.side) and tile.is_solved(matchup, zone)
    }
  }
}

proof fn bands_have_their_weight(
  bands: [List<Tile>],
  count: Int,
  matchup: Matchup,
  zone: Zone,
  position: Position,
) {
  require 0 <= count <= bands.size, zone.has(position)
  require every index, band in bands {
    tiles.have_weight_of(band, matchup, zone, tiles.band_area(matchup, boards.side, index))
  }

  decreases count

  claim bands_weight(bands[..count], matchup, position)
    == range_list(0, count).sum(index => tiles.band_weight(matchup, boards.side, position, index))

  if count > 0 {
    bands_have_their_weight(bands, count - 1, matchup, zone, position)
    tiles.tiles_make_their_band(bands[count - 1], matchup, zone, boards.side, position, count - 1)
  }
}

spec fn BinScale.is_sound(self) -> Bool {
  0.01 <= @bins_per_mm <= 800
    and -2e7 <= @bin_of_zero <= 2e7
    and F64(@bin_of_zero).abs() <= 20_000.0 * F64(@bins_per_mm)
}

spec fn Heading.is_sound(self) -> Bool {
  sights.is_direction(@across, @along) and 0 <= @x <= 8001 and 0 <= @y <= 8001
}

spec fn Sector.bin(self, defender: Int) -> Int { @reached.get(defender) else 0 }

spec fn Sector.is_of(self, lineup: Lineup) -> Bool {
  opaque

  @heading.is_sound() and @scale.is_sound() and every defender, place in lineup.defenders {
    @bin(defender) == max(@scale.bin(@heading.advance(place.x, place.y)), lane_count - 1)
  }
}

proof fn advance_is_near(heading: Heading, x: Coordinate, y: Coordinate) {
  spec exact =
    F64(heading.across) * (F64(x) - F64(heading.x)) + F64(heading.along) * (F64(y) - F64(heading.y))

  require heading.is_sound()

  claim -17_000 <= heading.advance(x, y) <= 17_000
    and (F64(heading.advance(x, y)) - exact).abs() <= 0.005
}

proof fn bins_keep_order(scale: BinScale, less: F32, more: F32) {
  require scale.is_sound(),
    -6e4 <= less <= 17_000,
    -17_000 <= more <= 17_000,
    F64(less) + 0.03 <= F64(more)

  claim scale.bin(less) <= scale.bin(more)
}

proof fn ball_is_out_of_range(
  heading: Heading,
  scale: BinScale,
  team: Team,
  x: Coordinate,
  y: Coordinate,
  time: FlightTime,
  place: Place,
) {
  spec range = team.defender_range(time)

  require heading.is_sound(), scale.is_sound()
  require scale.bin(heading.advance(x, y) - longest_range(team, time))
    > scale.bin(heading.advance(place.x, place.y))

  claim (x - place.x) * (x - place.x) + (y - place.y) * (y - place.y) > range * range

  (ball, player) = (heading.advance(x, y), heading.advance(place.x, place.y))
  lead_is_within_length(heading, x, y, place)
  lead_is_beyond_range(
    scale,
    ball,
    player,
    longest_range(team, time),
    range,
    sights.length(F64(x - place.x), F64(y - place.y)),
  )
  sights.length_decides(x - place.x, y - place.y, range)
}

proof fn lead_is_beyond_range(
  scale: BinScale,
  ball: F32,
  player: F32,
  longest: F32,
  range: i32,
  length: F64,
) {
  require scale.is_sound(),
    -17_000 <= ball <= 17_000,
    -17_000 <= player <= 17_000,
    0 <= longest <= 37_000,
    -1 <= range <= 36_000,
    0.0 <= length <= 2e4
  require F64(ball) - F64(player) <= length + 0.02,
    F64(longest) >= F64(range) + 0.08,
    scale.bin(ball - longest) > scale.bin(player)

  claim length >= F64(range) + 0.001

  if F64(ball - longest) + 0.03 <= F64(player) { bins_keep_order(scale, ball - longest, player) }
}

proof fn lead_is_within_length(heading: Heading, x: Coordinate, y: Coordinate, place: Place) {
  spec ball = heading.advance(x, y)
  spec player = heading.advance(place.x, place.y)
  spec length = sights.length(F64(x - place.x), F64(y - place.y))

  require heading.is_sound()

  claim -17_000 <= ball <= 17_000 and -17_000 <= player <= 17_000 and 0.0 <= length <= 2e4
  claim F64(ball) - F64(player) <= length + 0.02

  sights.ahead_is_within_length(
    F64(heading.across),
    F64(heading.along),
    F64(x - place.x),
    F64(y - place.y),
  )
}

spec fn are_bins_of(bins: Bins, team: Team, sector: Sector, board: Board, volley: Volley) -> Bool {
  opaque

  every cell in 0..cell_count {
    bins[cell] <= max(
      sector.scale.bin(
        sector.heading.advance(board.x(cell), board.y(cell))
          - longest_range(team, volley.time(cell))
      ),
      lane_count - 1,
    )
  }
}

// The balls whose bins are beyond this one.
spec fn past(bins: Bins, reached: Int) -> u64 {
  opaque

  boards.cells_where((v, k) => bins[v * lane_count + k] > reached)
}

proof fn past_is_undug(
  bins: Bins,
  team: Team,
  sector: Sector,
  lineup: Lineup,
  board: Board,
  volley: Volley,
  defender: Int,
) {
  spec place = lineup.place(defender)

  require are_bins_of(bins, team, sector, board, volley),
    sector.is_of(lineup),
    0 <= defender < lineup.defenders.size

  claim every cell in 0..cell_count {
    if has_bit(past(bins, sector.bin(defender)), cell) {
      changes.is_undug(team, board, volley, place.x, place.y, cell)
    }
  } by {
    ball_is_out_of_range(
      sector.heading,
      sector.scale,
      team,
      board.x(cell),
      board.y(cell),
      volley.time(cell),
      place,
    )
  }
}

// The weight in the bins beyond this one.
spec fn beyond(histogram: [Int], reached: Int) -> Int {
  opaque

  claim if reached + 1 >= histogram.size { result == 0 }

  histogram[min(max(reached + 1, 0), histogram.size)..].sum()
}

spec fn beyond_in(histograms: [List<Int>], blocker: Int, reached: Int) -> Int {
  if histograms.get(blocker) is some(histogram) { beyond(histogram, reached) } else { 0 }
}

// The same for a blocker, whose histogram has only what they add to the one before.
spec fn held(histograms: [List<Int>], blocker: Int, reached: Int) -> Int {
  opaque

  running(blocker, each => beyond_in(histograms, each, reached))
}

spec fn counted(cells: u64, bins: Bins, reached: Int, weight: Int) -> Int {
  opaque

  claim if cells == 0 { result == 0 }

  weight * (cells & past(bins, reached)).count_ones()
}

spec fn cells_from(first: Int) -> u64 {
  claim every cell in 0..cell_count { has_bit(result, cell) == (cell >= first) }

  if first >= cell_count { 0 } else { ~u64(0) <<% max(first, 0) }
}

proof fn adds_a_ball(
  before: [Int],
  after: [Int],
  left: u64,
  rest: u64,
  cell: boards.Cell,
  bins: Bins,
  reached: Bin,
  weight: Int,
) {
  require before.size == bin_count,
    after == before.with_item_at(bins[cell], before[bins[cell]] + weight)
  require has_bit(left, cell),
    every other in 0..cell_count {
      has_bit(rest, other) == (has_bit(left, other) and other != cell)
    }

  claim beyond(after, reached) + counted(rest, bins, reached, weight)
    == beyond(before, reached) + counted(left, bins, reached, weight)

  cells = past(bins, reached)
  prove has_bit(cells, cell) == (bins[cell] > reached)
  prove (left & cells).count_ones() == (rest & cells).count_ones() + Int(bins[cell] > reached) by {
    boards.counts_differ_at(left & cells, rest & cells, cell)
  }

  prove beyond(after, reached)
    == beyond(before, reached) + if bins[cell] > reached { weight } else { 0 }
}

proof fn change_is_counted(change: Change, bins: Bins, reached: Int, weight: Int) {
  spec cells = past(bins, reached)
  claim counted(change.now & ~change.before, bins, reached, weight)
      + counted(change.before & ~change.now, bins, reached, -weight)
    == weight * change.among(cells)

  (added, removed, both) = (
    (change.now & ~change.before) & cells,
    (change.before & ~change.now) & cells,
    change.now & change.before & cells,
  )
  prove change.among(cells) == added.count_ones() - removed.count_ones()
}

proof fn holds_a_change(
  before: [List<Int>],
  after: [List<Int>],
  list: [Change],
  index: Int,
  blocker: Int,
  reached: Int,
  cells: u64,
  weight: Int,
) {
  spec at = list[index].blocker

  require changes_are_of(list, before.size),
    0 <= index < list.size,
    0 <= blocker < before.size,
    after.size == before.size
  require every other in 0..before.size { other == at or after[other] == before[other] }
  require beyond_in(after, at, reached)
    == beyond_in(before, at, reached) + weight * list[index].among(cells)

  claim held(after, blocker, reached) - gained(list[..index + 1], blocker, cells, weight)
    == held(before, blocker, reached) - gained(list[..index], blocker, cells, weight)

  changes.run_differs_at(
    blocker,
    at,
    each => beyond_in(before, each, reached),
    each => beyond_in(after, each, reached),
  )
  changes.gains_a_change(list, before.size, index, blocker, cells, weight)
}

proof fn tally_takes_histograms(
  before: Tally,
  after: Tally,
  histograms: [List<Int>],
  blocker: Int,
  defender: Int,
  reached: Int,
) {
  require every each in 0..blocker + 1 {
    after.entry(each, defender)
      == before.entry(each, defender) + beyond_in(histograms, each, reached)
  }

  decreases max(blocker + 1, 0)

  claim after.score(blocker, defender)
    == before.score(blocker, defender) + held(histograms, blocker, reached)

  if blocker >= 0 {
    tally_takes_histograms(before, after, histograms, blocker - 1, defender, reached)
  }
}

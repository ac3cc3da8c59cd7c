part of bounds

// Why the sums stay below the open weight of every position that they stand for.

// Where a blocker's stretch and a defender's rectangle are kept.
spec data Slot { blocker: Int, vector: Int, lane: Int }

spec fn Slot.is_among(self, blockers: Int, vectors: Int) -> Bool {
  0 <= @blocker < min(blockers, lane_count) and 0 <= @vector < vectors and 0 <= @lane < lane_count
}

// A slot, and a position that it stands for.
spec data Pair { slot: Slot, position: Position }

spec fn Players.has(self, pair: Pair) -> Bool {
  opaque

  (slot, position) = (pair.slot, pair.position)
  slot.is_among(@blocker_count, @defenders.size)
    and @zone.has(position)
    and @blockers.at(slot.blocker).has(position.blocker_x, 0)
    and @defenders[slot.vector].at(slot.lane).has(position.defender_x, position.defender_y)
}

spec fn Players.are_of(self, pairings: Pairings) -> Bool {
  @zone == pairings.zone
    and @blocker_count == pairings.blockers.size
    and @defenders.size == pairings.defenders.size.ceil_div(lane_count)
    and (every k, xs in pairings.blockers { identical(@blockers.at(k), Stand(xs, Extent.at(0))) })
    and every index, place in pairings.defenders {
      identical(@defenders[index / lane_count].at(index % lane_count), Stand(place.0, place.1))
    }
}

spec fn are_approaches(approaches: [Approaches], defenders: [Stands], tile: Tile) -> Bool {
  approaches.size == defenders.size
    and every vector, ways in approaches { ways.are_of(defenders[vector], tile) }
}

spec fn View.is_of(self, matchup: Matchup, blockers: Stands, tile: Tile) -> Bool {
  opaque

  identical(@depth, Depth(matchup.attack.contact, tile))
    and identical(@footprint, Footprint(tile, matchup.attack.grid))
    and every k in 0..lane_count {
      if tile.shadow is :maybe_at_block {
        holds_the_shadow(@behind_block[k], matchup, tile.area(), blockers.at(k))
      }
    }
}

// What a ball has to get past, in turn.
spec type Stage = block | blocker | defender

spec fn blocker_in(matchup: Matchup, position: Position) -> Player {
  Player { x: position.blocker_x, y: 0, delay: i32(matchup.team.landing.units) }
}

spec fn defender_in(position: Position) -> Player {
  Player { x: position.defender_x, y: position.defender_y, delay: 0 }
}

spec fn is_past(
  matchup: Matchup,
  position: Position,
  rank: Int,
  stage: Stage,
  row: Int,
  column: Int,
) -> Bool {
  passes(
    matchup,
    if is_shadowed(matchup, position.blocker_x, row, column) { :block } else { :net },
    rank,
    row,
    column,
  )
    and (stage is :block
      or not is_played(matchup, blocker_in(matchup, position), rank, row, column))
    and (stage is not :defender or not is_played(matchup, defender_in(position), rank, row, column))
}

spec fn cells_past(
  matchup: Matchup,
  area: Area,
  position: Position,
  rank: Int,
  stage: Stage,
) -> Int {
  opaque

  area.sum((row, column) => Int(is_past(matchup, position, rank, stage, row, column)))
}

// Whether a count in an F32 is no more than a real one, but for its rounding.
spec fn is_at_most(found: F32, cells: Int) -> Bool {
  opaque

  0 <= cells <= 16_384
    and 0 <= found <= 2e4
    and (if cells == 0 { found == 0 } else { F64(found) <= F64(cells) * (1.0 + 7e-8) })
}

spec fn are_past(
  counts: Floats,
  matchup: Matchup,
  players: Players,
  tile: Tile,
  rank: Int,
  stage: Stage,
) -> Bool {
  opaque

  every pair: Pair {
    if players.has(pair) {
      0 <= pair.slot.blocker < lane_count
        and is_at_most(
          counts[pair.slot.blocker],
          cells_past(matchup, tile.area(), pair.position, rank, stage),
        )
    }
  }
}

proof fn tile_has_few_cells(matchup: Matchup, tile: Tile, amount: fn(Int, Int) -> Int) {
  require tile.fits(matchup, max_side),
    every row in tile.rows.start..tile.rows.end {
      every column in tile.columns.start..tile.columns.end { 0 <= amount(row, column) <= 1 }
    }

  claim 0 <= tile.area().sum(amount) <= 16_384
}

proof fn few_cells_are_past(
  matchup: Matchup,
  tile: Tile,
  position: Position,
  rank: Int,
  stage: Stage,
) {
  require tile.fits(matchup, max_side)

  claim 0 <= cells_past(matchup, tile.area(), position, rank, stage) <= 16_384

  tile_has_few_cells(
    matchup,
    tile,
    (row, column) => Int(is_past(matchup, position, rank, stage, row, column)),
  )
}

proof fn shot_gets_to_all(matchup: Matchup, players: Players, tile: Tile, view: View, rank: Size) {
  require tile.fits(matchup, max_side),
    tile.is_solved(matchup, players.zone),
    rank < matchup.shots.size
  require view.is_of(matchup, players.blockers, tile), view.depth.is_reached(matchup.energies[rank])

  claim gets_to_all(matchup, tile, rank, tile.lower_obstacle(), rank < tile.over_net.start)
  claim if tile.shadow is :maybe_at_block {
    gets_to_all(matchup, tile, rank, :block, rank < tile.over_block.start)
  }

  grid = matchup.attack.grid
  prove every row in tile.rows.start..tile.rows.end {
    every column in tile.columns.start..tile.columns.end {
      not matchup.ball(rank, grid.place(column), grid.place(row)).falls_short()
    }
  } by {
    tiles.tile_has_its_cells(tile, matchup, max_side, row, column)
    ramps.reached_ball_lands(tile, matchup.ball(rank, grid.place(column), grid.place(row)))
  }

  prove every row in tile.rows.start..tile.rows.end {
    every column in tile.columns.start..tile.columns.end {
      tile.tells_edges(matchup, rank, matchup.ball(rank, grid.place(column), grid.place(row)))
    }
  } by {
    tiles.tile_tells_its_edges(tile, matchup, max_side, players.zone, rank, row, column)
  }
}

// What the tile and the ball's fate say, in the terms that cells are counted in.
spec fn is_told(
  matchup: Matchup,
  tile: Tile,
  position: Position,
  rank: Int,
  row: Int,
  column: Int,
) -> Bool {
  scores_at(matchup, position, rank, row, column)
      == is_past(matchup, position, rank, :defender, row, column)
    and (if passes(matchup, :block, rank, row, column) { passes(matchup, :net, rank, row, column) })
    and (tile.shadow is :maybe_at_block
      or is_shadowed(matchup, position.blocker_x, row, column) == (tile.shadow is :always_at_block))
    and (rank < tile.first_unchased
      or not is_played(matchup, blocker_in(matchup, position), rank, row, column))
    and (rank < tile.first_undug
      or not is_played(matchup, defender_in(position), rank, row, column))
}

proof fn cells_are_told(
  matchup: Matchup,
  players: Players,
  tile: Tile,
  position: Position,
  rank: Size,
) {
  require tile.fits(matchup, max_side),
    tile.is_solved(matchup, players.zone),
    rank < matchup.shots.size,
    players.zone.has(position)

  claim every row in tile.rows.start..tile.rows.end {
    every column in tile.columns.start..tile.columns.end {
      is_told(matchup, tile, position, rank, row, column)
    }
  } by {
    tiles.tile_tells(tile, matchup, max_side, players.zone, position, rank, row, column)
    fate_follows_the_arc(
      matchup,
      position,
      rank,
      matchup.attack.grid.place(column),
      matchup.attack.grid.place(row),
    )
  }
}

proof fn block_takes_few(
  matchup: Matchup,
  players: Players,
  tile: Tile,
  position: Position,
  rank: Size,
) {
  spec area = tile.area()
  spec past = cells_past(matchup, area, position, rank, :block)

  require tile.fits(matchup, max_side),
    tile.is_solved(matchup, players.zone),
    rank < matchup.shots.size,
    players.zone.has(position)

  claim cells_over(matchup, area, tile.higher_obstacle(), rank) <= past
  claim cells_over(matchup, area, :net, rank)
    <= past + cells_shadowed(matchup, area, position.blocker_x)

  cells_are_told(matchup, players, tile, position, rank)
  higher = tile.higher_obstacle()
  areas.keeps_order(
    area,
    (row, column) => Int(passes(matchup, higher, rank, row, column)),
    (row, column) => Int(is_past(matchup, position, rank, :block, row, column)),
  )
}

proof fn player_takes_few(
  matchup: Matchup,
  area: Area,
  position: Position,
  rank: Int,
  player: Player,
  before: Stage,
  after: Stage,
) {
  require (before is :block and after is :blocker and player == blocker_in(matchup, position))
    or (before is :blocker and after is :defender and player == defender_in(position))

  claim cells_past(matchup, area, position, rank, before)
    <= cells_past(matchup, area, position, rank, after) + cells_played(matchup, area, player, rank)

  areas.is_within_two(
    area,
    (row, column) => Int(is_past(matchup, position, rank, before, row, column)),
    (row, column) => Int(is_past(matchup, position, rank, after, row, column)),
    (row, column) => Int(is_played(matchup, player, rank, row, column)),
  )
}

proof fn player_takes_none(matchup: Matchup, tile: Tile, player: Player, rank: Int) {
  require tile.fits(matchup, max_side),
    every row in tile.rows.start..tile.rows.end {
      every column in tile.columns.start..tile.columns.end {
        not is_played(matchup, player, rank, row, column)
      }
    }

  claim cells_played(matchup, tile.area(), player, rank) == 0

  areas.is_bounded(
    tile.area(),
    0,
    (row, column) => Int(is_played(matchup, player, rank, row, column)),
  )
}

proof fn the_rest_score(
  matchup: Matchup,
  players: Players,
  tile: Tile,
  position: Position,
  rank: Size,
) {
  spec dug = cells_played(matchup, tile.area(), defender_in(position), rank)
  spec open = tile.open_cells(matchup, position, rank)

  require tile.fits(matchup, max_side),
    tile.is_solved(matchup, players.zone),
    rank < matchup.shots.size,
    players.zone.has(position)

  claim cells_past(matchup, tile.area(), position, rank, :blocker) <= open + dug
  claim 0 <= open <= 16_384 and (rank < tile.first_undug or dug == 0)

  cells_are_told(matchup, players, tile, position, rank)
  few_cells_are_open(matchup, tile, position, rank)
  player_takes_few(matchup, tile.area(), position, rank, defender_in(position), :blocker, :defender)
  if rank >= tile.first_undug {
    player_takes_none(matchup, tile, defender_in(position), rank)
  }

  areas.keeps_order(
    tile.area(),
    (row, column) => Int(is_past(matchup, position, rank, :defender, row, column)),
    (row, column) => Int(scores_at(matchup, position, rank, row, column)),
  )
  unfold cells_past(matchup, tile.area(), position, rank, :defender)
  unfold tile.open_cells(matchup, position, rank)
}

proof fn few_cells_are_open(matchup: Matchup, tile: Tile, position: Position, rank: Int) {
  require tile.fits(matchup, max_side)

  claim 0 <= tile.open_cells(matchup, position, rank) <= 16_384

  tile_has_few_cells(
    matchup,
    tile,
    (row, column) => Int(scores_at(matchup, position, rank, row, column)),
  )
}

proof fn count_converts(count: i32, cells: Int) {
  require 0 <= count <= cells <= 16_384

  claim is_at_most(F32(count), cells)
}

proof fn more_is_no_less(found: F32, same: F32, cells: Int, more: Int) {
  require is_at_most(found, cells), cells <= more <= 16_384

  claim is_at_most(found, more) and (if found == same { is_at_most(same, more) })
}

spec fn unplayed(balls: F32, played: F32) -> F32 {
  opaque

  greater(balls - played, 0)
}

proof fn unplayed_are_left(balls: F32, played: F32, real_balls: Int, real_played: Int, left: Int) {
  require is_at_most(balls, real_balls),
    exceeds(played, real_played),
    0 <= left <= 16_384,
    real_balls <= left + real_played

  claim is_at_most(unplayed(balls, played), left)
}

proof fn counted_balls_get_past(
  passing: Floats,
  over_net: CellCount,
  over_block: CellCount,
  matchup: Matchup,
  players: Players,
  tile: Tile,
  view: View,
  rank: Size,
) {
  require tile.fits(matchup, max_side),
    tile.is_solved(matchup, players.zone),
    rank < matchup.shots.size,
    view.is_of(matchup, players.blockers, tile)
  require over_net <= cells_over(matchup, tile.area(), tile.lower_obstacle(), rank),
    over_block <= cells_over(matchup, tile.area(), tile.higher_obstacle(), rank)
  require every k in 0..lane_count {
    identical(passing[k], F32(max(over_net - view.behind_block[k], over_block)))
  }

  claim are_past(passing, matchup, players, tile, rank, :block)

  prove every pair: Pair {
    if players.has(pair) {
      0 <= pair.slot.blocker < lane_count
        and is_at_most(
          passing[pair.slot.blocker],
          cells_past(matchup, tile.area(), pair.position, rank, :block),
        )
    }
  } by {
    (k, area) = (pair.slot.blocker, tile.area())
    prove if tile.shadow is :maybe_at_block {
      cells_shadowed(matchup, area, pair.position.blocker_x) <= view.behind_block[k]
    } by {
      unfold view.is_of(matchup, players.blockers, tile)
    }

    block_takes_few(matchup, players, tile, pair.position, rank)
    few_cells_are_past(matchup, tile, pair.position, rank, :block)
    count_converts(
      max(over_net - view.behind_block[k], over_block),
      cells_past(matchup, area, pair.position, rank, :block),
    )
  }
}

proof fn unchased_balls_get_past(
  passing: Floats,
  matchup: Matchup,
  players: Players,
  tile: Tile,
  rank: Size,
) {
  require tile.fits(matchup, max_side),
    tile.is_solved(matchup, players.zone),
    rank < matchup.shots.size,
    rank >= tile.first_unchased,
    are_past(passing, matchup, players, tile, rank, :block)

  claim are_past(passing, matchup, players, tile, rank, :blocker)

  prove every pair: Pair {
    if players.has(pair) {
      0 <= pair.slot.blocker < lane_count
        and is_at_most(
          passing[pair.slot.blocker],
          cells_past(matchup, tile.area(), pair.position, rank, :blocker),
        )
    }
  } by {
    (count, area, position) = (passing[pair.slot.blocker], tile.area(), pair.position)
    cells_are_told(matchup, players, tile, position, rank)
    player_takes_none(matchup, tile, blocker_in(matchup, position), rank)
    player_takes_few(matchup, area, position, rank, blocker_in(matchup, position), :block, :blocker)
    more_is_no_less(
      count,
      count,
      cells_past(matchup, area, position, rank, :block),
      cells_past(matchup, area, position, rank, :blocker),
    )
  }
}

proof fn other_balls_get_past(
  passing: Floats,
  over: Floats,
  chased: Floats,
  ways: Approaches,
  matchup: Matchup,
  players: Players,
  tile: Tile,
  view: View,
  rank: Size,
) {
  require tile.fits(matchup, max_side),
    rank < matchup.shots.size,
    view.is_of(matchup, players.blockers, tile),
    view.depth.is_reached(matchup.energies[rank])
  require ways.are_of(players.blockers, tile),
    view.footprint.has_counts(
      chased,
      ways,
      ramps.range_of(matchup, view.depth, rank, i32(matchup.team.landing.units)),
    )
  require are_past(over, matchup, players, tile, rank, :block),
    every k in 0..lane_count { identical(passing[k], unplayed(over[k], chased[k])) }

  claim are_past(passing, matchup, players, tile, rank, :blocker)

  prove every pair: Pair {
    if players.has(pair) {
      0 <= pair.slot.blocker < lane_count
        and is_at_most(
          passing[pair.slot.blocker],
          cells_past(matchup, tile.area(), pair.position, rank, :blocker),
        )
    }
  } by {
    (k, area, position) = (pair.slot.blocker, tile.area(), pair.position)
    blocker = blocker_in(matchup, position)
    prove exceeds(chased[k], cells_played(matchup, area, blocker, rank)) by {
      ramps.no_player_gets_more(
        matchup, tile, view.depth, rank, players.blockers, ways, chased, k, blocker,
      )
    }

    player_takes_few(matchup, area, position, rank, blocker, :block, :blocker)
    few_cells_are_past(matchup, tile, position, rank, :blocker)
    unplayed_are_left(
      over[k],
      chased[k],
      cells_past(matchup, area, position, rank, :block),
      cells_played(matchup, area, blocker, rank),
      cells_past(matchup, area, position, rank, :blocker),
    )
  }
}

// What Sums holds for one slot.
spec data SlotEntry { by_blocker: F32, by_defender: F32, by_both: F32, additions: Int }

spec fn no_entry() -> SlotEntry {
  SlotEntry { by_blocker: 0, by_defender: 0, by_both: 0, additions: 0 }
}

spec fn Sums.entry(self, slot: Slot) -> SlotEntry {
  if not slot.is_among(lane_count, min(@by_defender.size, @by_both.size)) {
    return SlotEntry { ..no_entry(), additions: @additions }
  }

  SlotEntry {
    by_blocker: @by_blocker[slot.blocker],
    by_defender: @by_defender[slot.vector][slot.lane],
    by_both: @by_both[slot.vector][slot.blocker][slot.lane],
    additions: @additions,
  }
}

spec fn is_sum(sum: F32) -> Bool { 0 <= sum <= 1e19 }

// Nothing is claimed of a sum once its discount is 0, or of more weight than a court can have.
spec fn is_tracked(weight: Int, roundings: Int) -> Bool {
  0 <= weight <= max_total and 0 <= roundings <= max_roundings
}

spec fn is_nearly_below(sum: F64, weight: Int, roundings: Int) -> Bool {
  opaque

  is_tracked(weight, roundings)
    and 0.0 <= sum <= 5e18
    and (if weight == 0 { sum == 0.0 } else { sum * (1.0 - F64(roundings) * 1e-7) <= F64(weight) })
}

spec fn SlotEntry.holds(self, weight: Int) -> Bool {
  opaque

  if not is_tracked(weight, @additions + 5) { return weight >= 0 and @additions >= 0 }
  @additions >= 0
    and is_sum(@by_blocker)
    and is_sum(@by_defender)
    and is_sum(@by_both)
    and is_nearly_below(@sum(), weight, @additions + 5)
}

spec fn SlotEntry.sum(self) -> F64 { F64(@by_blocker) + F64(@by_defender) + F64(@by_both) }

// Whether it's grown from an earlier entry by no more than this weight.
spec fn SlotEntry.follows(self, earlier: SlotEntry, added: Int) -> Bool {
  opaque

  added >= 0 and @additions >= earlier.additions and every weight in 0..=max_total {
    if earlier.holds(weight) { @holds(weight + added) }
  }
}

spec fn Sums.gains(self, earlier: Sums, pair: Pair, added: Int) -> Bool {
  @entry(pair.slot).follows(earlier.entry(pair.slot), added)
}

proof fn entry_follows_itself(entry: SlotEntry, earlier: SlotEntry, added: Int) {
  about entry.follows(earlier, added)

  claim if identical(entry, earlier) and added == 0 { entry.follows(earlier, added) }
}

proof fn gains_add_up(
  last: SlotEntry,
  middle: SlotEntry,
  first: SlotEntry,
  later: Int,
  sooner: Int,
) {
  about last.follows(middle, later), middle.follows(first, sooner)

  claim if last.follows(middle, later) and middle.follows(first, sooner) {
    last.follows(first, sooner + later)
  }
}

spec fn is_weight(weight: Int) -> Bool { 0 <= weight <= attack.max_total_weight }

spec fn shot_weight(
  matchup: Matchup,
  tile: Tile,
  position: Position,
  rank: Int,
  weight: Int,
) -> Int {
  opaque

  weight * tile.open_cells(matchup, position, rank)
}

// Whether these balls were added to one of its sums, or to none.
spec fn SlotEntry.takes(self, earlier: SlotEntry, balls: F32, weight: F32) -> Bool {
  same = SlotEntry { ..earlier, additions: @additions }
  identical(self, same)
    or identical(self, SlotEntry { ..same, by_blocker: balls.mul_add(weight, same.by_blocker) })
    or identical(self, SlotEntry { ..same, by_defender: balls.mul_add(weight, same.by_defender) })
    or identical(self, SlotEntry { ..same, by_both: balls.mul_add(weight, same.by_both) })
}

spec fn SlotEntry.takes_the_undug(
  self,
  earlier: SlotEntry,
  passing: Floats,
  blocker: Int,
  dug: F32,
  weight: F32,
) -> Bool {
  0 <= blocker < lane_count
    and (@takes(earlier, unplayed(passing[blocker], dug), weight)
      or (passing[blocker] == passing[0] and @takes(earlier, unplayed(passing[0], dug), weight)))
}

spec fn have_added(sum: Floats, earlier: Floats, passing: F32, dug: Floats, weight: F32) -> Bool {
  every k in 0..lane_count {
    identical(sum[k], unplayed(passing, dug[k]).mul_add(weight, earlier[k]))
  }
}

spec fn most_dug(footprint: Footprint, ways: Approaches, range: Plane) -> Floats {
  opaque

  claim footprint.has_counts(result, ways, range)

  footprint.most_in_range(ways, range)
}

proof fn bound_loosens(
  sum: F64,
  weight: Int,
  roundings: Int,
  more_weight: Int,
  more_roundings: Int,
) {
  require is_nearly_below(sum, weight, roundings),
    is_tracked(more_weight, more_roundings),
    weight <= more_weight,
    roundings <= more_roundings

  claim is_nearly_below(sum, more_weight, more_roundings)

  prove sum * (1.0 - F64(more_roundings) * 1e-7) <= sum * (1.0 - F64(roundings) * 1e-7)
  prove F64(weight) <= F64(more_weight)
}

// Adding two sums takes one or two more roundings than the worse of them had.
proof fn bounds_add_up(
  first: F64,
  second: F64,
  total: F64,
  first_weight: Int,
  second_weight: Int,
  roundings: Int,
  extra: Int,
) {
  require is_nearly_below(first, first_weight, roundings),
    is_nearly_below(second, second_weight, roundings)
  require 1 <= extra <= 2, is_tracked(first_weight + second_weight, roundings + extra)
  require 0.0 <= total <= 1e20,
    total <= (first + second) * (if extra == 1 { 1.0 + 7e-8 } else { 1.0 + 1.9e-7 }) + 1e-30
  require if first == 0.0 and second == 0.0 and second_weight == 0 { total == 0.0 }

  claim is_nearly_below(total, first_weight + second_weight, roundings + extra) and total <= 5e18

  unfold is_nearly_below(first, first_weight, roundings)
  unfold is_nearly_below(second, second_weight, roundings)
  (share, next) = (1.0 - F64(roundings) * 1e-7, 1.0 - F64(roundings + extra) * 1e-7)
  if extra == 1 {
    discount_keeps_up(first + second, total, share, next, 1.0 + 7e-8)
  } else {
    discount_keeps_up(first + second, total, share, next, 1.0 + 1.9e-7)
  }

  unfold is_nearly_below(total, first_weight + second_weight, roundings + extra)
}

proof fn discount_keeps_up(sum: F64, total: F64, share: F64, next: F64, growth: F64) {
  require 0.0 <= sum <= 2e19,
    0.0 <= total <= 1e20,
    0.139 <= next <= 1.1,
    0.139 <= share <= 1.0 + 1e-12,
    1.0 <= growth <= 1.001
  require total <= sum * growth + 1e-30, next + (growth - 1.0) + 5e-9 <= share

  claim total * next <= sum * share * (1.0 - 1e-9) + 1e-29 and total * 0.138 <= total * next + 1e-29

  prove next * (sum * growth + 1e-30 - total) >= 0.0
  prove (growth - 1.0) * (1.0 - next) >= 0.0
}

proof fn product_is_nearly_below(balls: F32, cells: Int, weight: Int) {
  spec product = F64(balls) * F64(F32(weight)) * (1.0 + 7e-8)

  require is_at_most(balls, cells), is_weight(weight)

  claim 0 <= balls <= 2e4 and weight * cells >= 0 and is_nearly_below(product, weight * cells, 5)
  claim if weight * cells == 0 { balls == 0 or F32(weight) == 0 }

  prove F64(weight) * F64(cells) <= F64(weight * cells) * (1.0 + 1e-14)
  prove 0.0 <= product <= F64(weight * cells) * (1.0 + 3e-7) + 1e-17
  unfold is_nearly_below(product, weight * cells, 5)
}

proof fn addition_is_rounded(balls: F32, weight: F32, sum: F32) {
  spec product = F64(balls) * F64(weight) * (1.0 + 7e-8)

  require 0 <= balls <= 2e4, 0 <= weight <= 2e12, is_sum(sum)

  claim is_rounded(balls.mul_add(weight, sum), sum, product) and is_rounded(sum, sum, product)
}

spec fn is_rounded(found: F32, earlier: F32, added: F64) -> Bool {
  is_sum(earlier)
    and 0 <= found <= 2e19
    and 0.0 <= added <= 1e17
    and F64(found) <= (F64(earlier) + added) * (1.0 + 6.5e-8) + 1e-31
}

proof fn entry_is_rounded(entry: SlotEntry, earlier: SlotEntry, balls: F32, weight: F32) {
  spec product = F64(balls) * F64(weight) * (1.0 + 7e-8)

  require 0 <= balls <= 2e4,
    0 <= weight <= 2e12,
    is_sum(earlier.by_blocker),
    is_sum(earlier.by_defender),
    is_sum(earlier.by_both),
    entry.takes(earlier, balls, weight)

  claim 0.0 <= entry.sum() <= 1e20
    and entry.sum() <= (earlier.sum() + product) * (1.0 + 7e-8) + 1e-30
  claim if earlier.sum() == 0.0 and (balls == 0 or weight == 0) { entry.sum() == 0.0 }
  claim if entry.sum() <= 5e18 {
    is_sum(entry.by_blocker) and is_sum(entry.by_defender) and is_sum(entry.by_both)
  }

  addition_is_rounded(balls, weight, earlier.by_blocker)
  addition_is_rounded(balls, weight, earlier.by_defender)
  addition_is_rounded(balls, weight, earlier.by_both)
}

proof fn balls_add_their_weight(
  entry: SlotEntry,
  earlier: SlotEntry,
  balls: F32,
  cells: Int,
  weight: Int,
) {
  require is_at_most(balls, cells),
    is_weight(weight),
    entry.takes(earlier, balls, F32(weight)),
    entry.additions == earlier.additions + 1

  claim entry.follows(earlier, weight * cells)

  (added, roundings) = (weight * cells, earlier.additions + 5)
  product = F64(balls) * F64(F32(weight)) * (1.0 + 7e-8)
  product_is_nearly_below(balls, cells, weight)
  prove every held in 0..=max_total {
    if earlier.holds(held) { entry.holds(held + added) }
  } by {
    if is_tracked(held + added, roundings + 1) {
      entry_is_rounded(entry, earlier, balls, F32(weight))
      bound_loosens(product, added, 5, added, roundings)
      bounds_add_up(earlier.sum(), product, entry.sum(), held, added, roundings, 1)
    }
  }
}

proof fn nothing_is_little_enough(entry: SlotEntry, added: Int) {
  require added >= 0

  claim entry.follows(entry, added)
}

proof fn skipping_is_safe(sums: Sums, matchup: Matchup, tile: Tile, rank: Int, weight: Int) {
  require tile.fits(matchup, max_side), is_weight(weight)

  claim every pair: Pair {
    sums.gains(sums, pair, shot_weight(matchup, tile, pair.position, rank, weight))
  } by {
    few_cells_are_open(matchup, tile, pair.position, rank)
    nothing_is_little_enough(
      sums.entry(pair.slot),
      shot_weight(matchup, tile, pair.position, rank, weight),
    )
  }
}

proof fn passing_balls_score(
  entry: SlotEntry,
  earlier: SlotEntry,
  matchup: Matchup,
  players: Players,
  tile: Tile,
  rank: Size,
  weight: Int,
  passing: Floats,
  pair: Pair,
) {
  require tile.fits(matchup, max_side),
    tile.is_solved(matchup, players.zone),
    rank < matchup.shots.size,
    rank >= tile.first_undug,
    is_weight(weight)
  require players.has(pair),
    are_past(passing, matchup, players, tile, rank, :blocker),
    0 <= pair.slot.blocker < lane_count
  require entry.takes(earlier, passing[pair.slot.blocker], F32(weight)),
    entry.additions == earlier.additions + 1

  claim entry.follows(earlier, shot_weight(matchup, tile, pair.position, rank, weight))

  (balls, open) = (passing[pair.slot.blocker], tile.open_cells(matchup, pair.position, rank))
  the_rest_score(matchup, players, tile, pair.position, rank)
  more_is_no_less(
    balls,
    balls,
    cells_past(matchup, tile.area(), pair.position, rank, :blocker),
    open,
  )
  balls_add_their_weight(entry, earlier, balls, open, weight)
}

proof fn undug_balls_score(
  entry: SlotEntry,
  earlier: SlotEntry,
  matchup: Matchup,
  players: Players,
  tile: Tile,
  view: View,
  ways: Approaches,
  rank: Size,
  weight: Int,
  passing: Floats,
  pair: Pair,
) {
  spec slot = pair.slot
  spec dug = most_dug(view.footprint, ways, ramps.range_of(matchup, view.depth, rank, 0))

  require tile.fits(matchup, max_side),
    tile.is_solved(matchup, players.zone),
    rank < matchup.shots.size,
    is_weight(weight)
  require view.is_of(matchup, players.blockers, tile), view.depth.is_reached(matchup.energies[rank])
  require players.has(pair),
    slot.is_among(lane_count, players.defenders.size),
    ways.are_of(players.defenders[slot.vector], tile),
    are_past(passing, matchup, players, tile, rank, :blocker)
  require entry.takes_the_undug(earlier, passing, slot.blocker, dug[slot.lane], F32(weight)),
    entry.additions == earlier.additions + 1

  claim entry.follows(earlier, shot_weight(matchup, tile, pair.position, rank, weight))

  (defender, open) = (defender_in(pair.position), tile.open_cells(matchup, pair.position, rank))
  (past, played) = (
    cells_past(matchup, tile.area(), pair.position, rank, :blocker),
    cells_played(matchup, tile.area(), defender, rank),
  )
  prove exceeds(dug[slot.lane], played) by {
    ramps.no_player_gets_more(
      matchup,
      tile,
      view.depth,
      rank,
      players.defenders[slot.vector],
      ways,
      dug,
      slot.lane,
      defender,
    )
  }

  the_rest_score(matchup, players, tile, pair.position, rank)
  balls = if entry.takes(earlier, unplayed(passing[slot.blocker], dug[slot.lane]), F32(weight)) {
    passing[slot.blocker]
  } else {
    passing[0]
  }

  unplayed_are_left(balls, dug[slot.lane], past, played, open)
  balls_add_their_weight(entry, earlier, unplayed(balls, dug[slot.lane]), open, weight)
}

proof fn other_shots_add_nothing(matchup: Matchup, players: Players, tile: Tile, rank: Size) {
  require tile.fits(matchup, max_side),
    tile.is_solved(matchup, players.zone),
    rank <= matchup.shots.size

  claim every pair: Pair {
    if players.has(pair) {
      (if rank <= tile.first_scoring { tile.open_below(matchup, pair.position, rank) == 0 })
        and (if rank >= tile.over_net.end {
          tile.open_below(matchup, pair.position, rank) == tile.open_weight(matchup, pair.position)
        })
    }
  } by {
    tiles.other_shots_never_score(tile, matchup, max_side, players.zone, pair.position, rank)
  }
}

proof fn run_adds_its_weight(
  matchup: Matchup,
  players: Players,
  tile: Tile,
  rank: Size,
  end: Int,
  weight: Int,
) {
  require tile.fits(matchup, max_side),
    tile.is_solved(matchup, players.zone),
    rank < tile.over_net.end
  require end == tile.run_end(rank),
    weight == matchup.weights_below[end] - matchup.weights_below[rank]

  claim is_weight(weight)

  claim every pair: Pair {
    if players.has(pair) {
      tile.open_below(matchup, pair.position, end)
        == tile.open_below(matchup, pair.position, rank)
          + shot_weight(matchup, tile, pair.position, rank, weight)
    }
  } by {
    tiles.run_adds_its_weight(
      tile, matchup, max_side, players.zone, pair.position, rank, end, weight,
    )
  }
}

spec fn worker_weight(
  matchup: Matchup,
  side: Int,
  position: Position,
  worker: Int,
  workers: Int,
  bands: Int,
) -> Int {
  dealt(bands, worker, workers, band => band_weight(matchup, side, position, band))
}

// What the first workers have for a slot, added up in F32s.
spec fn total_of(sums: [Sums], workers: Int, slot: Slot) -> F32 {
  decreases max(workers, 0)

  if not (0 < workers <= sums.size) { return 0 }
  entry = sums[workers - 1].entry(slot)
  total_of(sums, workers - 1, slot) + entry.by_defender + entry.by_both + entry.by_blocker
}

spec fn slot_of(blocker: Int, defender: Int) -> Slot {
  Slot { blocker, vector: defender / lane_count, lane: defender % lane_count }
}

spec fn is_total(bound: F32, sums: [Sums], blocker: Int, defender: Int, share: F32) -> Bool {
  opaque

  identical(bound, total_of(sums, sums.size, slot_of(blocker, defender)) * share)
}

spec fn is_total_below(total: F32, weight: Int, roundings: Int) -> Bool {
  weight >= 0
    and (if is_tracked(weight, roundings) {
      is_sum(total) and is_nearly_below(F64(total), weight, roundings)
    })
}

proof fn worker_adds_its_entry(
  total: F32,
  entry: SlotEntry,
  held: Int,
  added: Int,
  roundings: Int,
) {
  spec next = total + entry.by_defender + entry.by_both + entry.by_blocker

  require is_total_below(total, held, roundings),
    entry.follows(no_entry(), added),
    5 <= entry.additions + 5 <= roundings

  claim is_total_below(next, held + added, roundings + 2)

  prove added >= 0 and entry.holds(added)

  if is_tracked(held + added, roundings + 2) {
    unfold entry.holds(added)
    total_is_rounded(total, entry)
    bounds_add_up(F64(total), entry.sum(), F64(next), held, added, roundings, 2)
  }
}

proof fn total_is_rounded(total: F32, entry: SlotEntry) {
  spec next = total + entry.by_defender + entry.by_both + entry.by_blocker

  require is_sum(total), is_sum(entry.by_blocker), is_sum(entry.by_defender), is_sum(entry.by_both)

  claim 0 <= next <= 5e19 and F64(next) <= (F64(total) + entry.sum()) * (1.0 + 1.9e-7) + 1e-30
  claim if F64(total) == 0.0 and entry.sum() == 0.0 { F64(next) == 0.0 }
}

proof fn workers_add_up(
  sums: [Sums],
  workers: Int,
  slot: Slot,
  additions: Size,
  weight: fn(Int) -> Int,
) {
  require 0 <= workers <= sums.size,
    every worker, partial in sums {
      partial.additions <= additions and partial.entry(slot).follows(no_entry(), weight(worker))
    }

  decreases workers

  claim is_total_below(
    total_of(sums, workers, slot),
    range_list(0, workers).sum(worker => weight(worker)),
    additions + 5 + 2 * workers,
  )

  if workers > 0 {
    workers_add_up(sums, workers - 1, slot, additions, weight)
    worker_adds_its_entry(
      total_of(sums, workers - 1, slot),
      sums[workers - 1].entry(slot),
      range_list(0, workers - 1).sum(worker => weight(worker)),
      weight(workers - 1),
      additions + 3 + 2 * workers,
    )
  }
}

proof fn discount_is_enough(total: F32, weight: Int, additions: Size, workers: Size) {
  spec share = discount(additions, workers)
  spec roundings = additions + 5 + 2 * workers

  require is_total_below(total, weight, roundings), weight <= max_total

  claim is_bound(total * share, weight)

  count = min(additions, max_roundings) + 4 * min(workers, max_roundings) + 8
  discount_is_near(count)
  if roundings <= max_roundings {
    discounted_is_below(total, share, 1.0 - F64(roundings) * 1e-7)
  }
}

proof fn discounted_is_below(total: F32, share: F32, allowed: F64) {
  require is_sum(total), 0 <= share <= 1, 0.1 <= allowed <= 1.1, F64(share) + 1.5e-7 <= allowed

  claim 0 <= total * share <= 2e19 and (if F64(total) == 0.0 { total * share == 0 })
  claim F64(total * share) <= 0.9 or F64(total * share) <= F64(total) * allowed
}

proof fn discount_is_near(count: Int) {
  spec share = greater(1 - F32(count) * F32.epsilon(), 0)

  require 0 <= count <= 6 * max_roundings

  claim 0 <= share <= 1
    and (identical(share, 0)
      or (count < max_roundings and F64(share) <= 1.0 - F64(count) * 1.1e-7 + 1.3e-7))
}

proof fn totals_are_bounds(
  table: [Floats],
  matchup: Matchup,
  pairings: Pairings,
  players: Players,
  side: TileSide,
  sums: [Sums],
  additions: Size,
) {
  spec bands = tiles.band_count(matchup, side)

  require players.are_of(pairings),
    table.size == pairings.defenders.size,
    sums.size > 0,
    every partial in sums { partial.additions <= additions }
  require every worker, partial in sums {
    every pair: Pair {
      if players.has(pair) {
        partial.entry(pair.slot).follows(
          no_entry(),
          worker_weight(matchup, side, pair.position, worker, sums.size, bands),
        )
      }
    }
  }

  require every defender, row in table {
    every blocker in 0..pairings.blockers.size {
      is_total(row[blocker], sums, blocker, defender, discount(additions, sums.size))
    }
  }

  claim are_bounds(table, matchup, pairings)

  prove every position: Position {
    every defender, least in table {
      every k in 0..lane_count {
        if pairings.has(k, defender, position) { is_bound(least[k], matchup.open_weight(position)) }
      }
    }
  } by {
    slot = slot_of(k, defender)
    pairing_has_a_slot(pairings, players, k, defender, position)
    total_is_a_bound(matchup, side, position, sums, slot, additions)
  }
}

proof fn pairing_has_a_slot(
  pairings: Pairings,
  players: Players,
  blocker: Int,
  defender: Int,
  position: Position,
) {
  spec pair = Pair { slot: slot_of(blocker, defender), position }

  require players.are_of(pairings), pairings.has(blocker, defender, position)

  claim players.has(pair)

  (xs, ys) = pairings.defenders[defender]
  ramps.stand_has_its_places(pairings.blockers[blocker], Extent.at(0), position.blocker_x, 0)
  ramps.stand_has_its_places(xs, ys, position.defender_x, position.defender_y)
}

proof fn total_is_a_bound(
  matchup: Matchup,
  side: TileSide,
  position: Position,
  sums: [Sums],
  slot: Slot,
  additions: Size,
) {
  spec bands = tiles.band_count(matchup, side)

  require sums.size > 0
  require every worker, partial in sums {
    partial.additions <= additions
      and partial.entry(slot)
        .follows(no_entry(), worker_weight(matchup, side, position, worker, sums.size, bands))
  }

  claim is_bound(
    total_of(sums, sums.size, slot) * discount(additions, sums.size),
    matchup.open_weight(position),
  )

  workers_add_up(
    sums,
    sums.size,
    slot,
    additions,
    worker => worker_weight(matchup, side, position, worker, sums.size, bands),
  )
  dealing.all_is_dealt(bands, sums.size, band => band_weight(matchup, side, position, band))
  tiles.bands_make_the_court(matchup, side, position)
  prove matchup.open_weight(position) <= max_total by {
    play.total_is_bounded(matchup.play(position), matchup.play(position).court())
    unfold matchup.open_weight(position)
  }

  discount_is_enough(
    total_of(sums, sums.size, slot),
    matchup.open_weight(position),
    additions,
    sums.size,
  )
}

// Cuts the court into tiles of cells, and finds the shots that a search has to look at in each.
//
// If the players stay within a zone, most shots have the same fate all over a tile. Vector loops
// find them from the cutoffs of the tile's nearest and farthest cells.
part proofs/tiles

import ../model/arcs { Contact, Height }
import ../model/court { Center, Coordinate, Extent }
import ../model/defense { Position, Team, squares_keep_order }
import ../search/stations { Count, Span }
import ../specs/areas { Area }
import ../specs/play { Play }
import ../vectors/lanes { Floats, Integers, floats, greater, integers, lane_count, lesser, zeros }
import ../vectors/matchup {
  Ball, ArrivalMs, Distance, Matchup, Obstacle, Row, energy_of, fate_follows_the_arc,
  height_cutoff_is_right, is_above, is_below, is_squared_time, knows_row, margins_are_safe,
  rank_divides, run_scores_alike, split, squared_seconds, time_cutoff_is_right, tolerance,
  weight_goes_by_rank,
}
import ./sights { Sight }

// Far more than a length on the court can be off by, after a few steps in F32s.
pub const slack_mm: F32 = 0.1

// In cells. A larger tile would have more rounding than `ramps` allows for.
pub const max_side = 128
pub const max_cells = max_side * max_side

pub type TileSide = Size where 1 <= it <= max_side

// Where the players may stand.
pub data Zone { blocker_x: Extent, defender_x: Extent, defender_y: Extent }

// Whether a tile's balls cross the net at the block.
pub type Shadow = never_at_block | maybe_at_block | always_at_block

// A place among the shots, from the slowest. It's narrow so that it fits a lane.
pub type Rank = i32 where it >= 0

pub data Tile {
  columns: Span,
  rows: Span,
  x: Extent,  // Of its cells' centers.
  y: Extent,
  shadow: Shadow,
  first_scoring: Rank,   // The shots before this rank score nowhere in the tile.
  first_unchased: Rank,  // From here on, they get to every cell, and the blocker to none in time.
  first_undug: Rank,     // The same for the defender.
  over_block: Edge,
  over_net: Edge,  // Where the shots stop scoring.
}

// The shots before rank `start` are high enough wherever they get to, and those from `end` on
// nowhere. Unless the tile's shadow is in doubt, both of its edges are the one that matters there.
pub data Edge { start: Rank, end: Rank }

pub inline fn Edge.has(self, rank: Size) -> Bool { (@start <= rank) & (rank < @end) }

// What `over_net` is the edge of.
pub inline fn Tile.lower_obstacle(self) -> Obstacle {
  if @shadow is :always_at_block { :block } else { :net }
}

// What `over_block` is the edge of.
pub fn Tile.higher_obstacle(self) -> Obstacle {
  if @shadow is :never_at_block { :net } else { :block }
}

pub inline fn Tile.first_unplayed(self) -> Size { max(@first_unchased, @first_undug) }

pub inline fn Tile.seen_from(self, x: F32, y: F32) -> Sight {
  Sight(@x.middle() - x, @y.middle() - y)
}

// A run of shots all score in the same cells, wherever the players are. So a search looks at the
// first of them, with the weight of them all.
pub inline fn Tile.run_end(self, rank: Size) -> Size {
  edge = if rank < @over_block.end { @over_block.start } else { @over_net.start }
  if rank < @first_unplayed() { rank + 1 } else { max(rank + 1, edge) }
}

// The number of rows of tiles, if a tile has this many cells on a side.
pub fn band_count(matchup: Matchup, side: TileSide) -> Size {
  matchup.attack.grid.cells_per_side().ceil_div(side)
}

// Returns one row of tiles, without those where nothing can score.
pub simd fn in_band(matchup: Matchup, zone: Zone, side: TileSide, index: Size) -> List<Tile> {
  spec area = band_area(matchup, side, index)
  require index < band_count(matchup, side)

  claim every tile in result { tile.fits(matchup, side) and tile.is_solved(matchup, zone) }
  claim every tile in result { tile.rows.start == area.top and tile.rows.end == area.bottom }
  claim have_weight_of(result, matchup, zone, area)

  (per_side, count) = (matchup.rows.size, band_count(matchup, side))
  rows = cells_of(index, side, per_side)
  band = TileBand(matchup, rows)
  var tiles = List<Tile>()
  tiles.reserve(count)
  for vector in 0..count.ceil_div(lane_count) {
    invariant have_weight_of(tiles, matchup, zone, Area {
      ..area,
      right: columns_before(min(vector * lane_count, count), side, per_side),
    })

    first = vector * lane_count
    xs = Extents(matchup, side, first)
    cutoffs = solve_tiles(matchup, zone, xs, band)
    ranks = count_below(matchup, [
      lowered(cutoffs.always_played),
      raised(cutoffs.ever_chased),
      raised(cutoffs.ever_dug),
      lowered(cutoffs.always_over_block),
      raised(cutoffs.ever_over_block),
      lowered(cutoffs.always_over_net),
      raised(cutoffs.ever_over_net),
    ])

    [played, chased, dug, all_over_block, any_over_block, all_over_net, any_over_net] = ranks
    for k in 0..min(count - first, lane_count) {
      invariant every tile in tiles {
        tile.fits(matchup, side) and tile.is_solved(matchup, zone) and tile.rows == rows
      }

      invariant have_weight_of(tiles, matchup, zone, Area {
        ..area,
        right: columns_before(first + k, side, per_side),
      })

      prove (first + k) * side <= (count - 1) * side
      next = Tile {
        columns: cells_of(first + k, side, per_side),
        rows,
        x: xs.at(k),
        y: band.y,
        shadow: Shadow.all[cutoffs.shadows[k]],
        first_scoring: played[k],
        first_unchased: chased[k],
        first_undug: dug[k],
        over_block: Edge { start: all_over_block[k], end: any_over_block[k] },
        over_net: Edge { start: all_over_net[k], end: any_over_net[k] },
      }

      prove next.has_ranks_of(matchup, cutoffs.lane(k))
      proof takes_a_tile(tiles, next, matchup, side, zone)
      if played[k] < any_over_net[k] { tiles.push(next) }
    }
  }

  tiles
}

spec fn columns_before(tile: Int, side: Int, per_side: Int) -> Int { min(tile * side, per_side) }

inline fn cells_of(tile: Size, side: TileSide, per_side: Size) -> Span {
  Span { start: Count(tile * side), end: Count(min((tile + 1) * side, per_side)) }
}

// The least and the greatest that one of a Row's numbers is in a band.
data Interval { least: F32, greatest: F32 }

data TileBand { y: Extent, before_net: Interval, over_net: Interval, over_block: Interval }

fn TileBand.new(matchup: Matchup, rows: Span) -> TileBand {
  spec grid = matchup.attack.grid
  require rows.start < rows.end <= matchup.rows.size

  claim result.covers(matchup, rows)
  claim result.y.low == grid.place(rows.start) and result.y.high == grid.place(rows.end - 1)

  (first, last) = (matchup.rows[rows.start], matchup.rows[rows.end - 1])
  proof row_is_finite(matchup, rows.start)
  var before_net = Interval.at(F32(first.before_net))
  var over_net = Interval.at(first.over_net), over_block = Interval.at(first.over_block)
  y = Extent { low: first.y, high: last.y }
  for index in rows.start..rows.end {
    invariant TileBand { y, before_net, over_net, over_block }.is_finite()
    invariant every done in rows.start..index {
      TileBand { y, before_net, over_net, over_block }.has(matchup.rows[done])
    }

    row = matchup.rows[index]
    proof row_is_finite(matchup, index)
    before_net = before_net.widened(F32(row.before_net))
    (over_net, over_block) = (over_net.widened(row.over_net), over_block.widened(row.over_block))
  }

  TileBand { y, before_net, over_net, over_block }
}

inline fn Interval.at(number: F32) -> Interval { Interval { least: number, greatest: number } }

inline fn Interval.widened(self, number: F32) -> Interval {
  Interval { least: lesser(@least, number), greatest: greater(@greatest, number) }
}

data Extents { lows: [Coordinate; lane_count], highs: [Coordinate; lane_count] }

// For a vector of a band's tiles, from this one on.
inline fn Extents.new(matchup: Matchup, side: TileSide, first: Size) -> Extents {
  claim every k in 0..lane_count {
    if (first + k) * side < matchup.rows.size {
      result.lows[k] == matchup.attack.grid.place((first + k) * side)
        and result.highs[k]
          == matchup.attack.grid.place(min((first + k + 1) * side, matchup.rows.size) - 1)
    }
  }

  (grid, start, last) = (matchup.attack.grid, Count(first * side), i32(matchup.rows.size - 1))
  var xs = Extents { lows: [0; lane_count], highs: [0; lane_count] }
  for k in 0..lane_count {
    column = start + i32(k) * i32(side)
    (xs.lows[k], xs.highs[k]) =
      (grid.center(min(column, last)), grid.center(min(column + i32(side - 1), last)))
  }

  xs
}

inline fn Extents.at(self, k: Int) -> Extent { Extent { low: @lows[k], high: @highs[k] } }

// For one tile, the energy below which a shot that doesn't fall short is ...
data TileLimits {
  always_played: F32,
  ever_chased: F32,
  ever_dug: F32,
  always_over_block: F32,
  ever_over_block: F32,
  always_over_net: F32,
  ever_over_net: F32,
  shadow: i32,  // As a place in `Shadow.all`.
}

// The same for a vector of tiles.
data TileCutoffs {
  always_played: Floats = zeros,
  ever_chased: Floats = zeros,
  ever_dug: Floats = zeros,
  always_over_block: Floats = zeros,
  ever_over_block: Floats = zeros,
  always_over_net: Floats = zeros,
  ever_over_net: Floats = zeros,
  shadows: Integers = [0; lane_count],
}

inline fn solve_tiles(matchup: Matchup, zone: Zone, xs: Extents, band: TileBand) -> TileCutoffs {
  claim every k in 0..lane_count {
    identical(result.lane(k), solve_tile(matchup, zone, xs.at(k), band))
  }

  var cutoffs = TileCutoffs {}
  for k in 0..lane_count {
    limits = solve_tile(matchup, zone, xs.at(k), band)
    cutoffs.always_played[k] = limits.always_played
    (cutoffs.ever_chased[k], cutoffs.ever_dug[k]) = (limits.ever_chased, limits.ever_dug)
    (cutoffs.always_over_block[k], cutoffs.ever_over_block[k]) =
      (limits.always_over_block, limits.ever_over_block)
    (cutoffs.always_over_net[k], cutoffs.ever_over_net[k]) =
      (limits.always_over_net, limits.ever_over_net)
    cutoffs.shadows[k] = limits.shadow
  }

  cutoffs
}

// A cutoff rises with the distance from the contact, and falls with the time.
inline fn solve_tile(matchup: Matchup, zone: Zone, x: Extent, band: TileBand) -> TileLimits {
  (contact, waits) = (matchup.attack.contact, Waits(matchup.team, zone, x, band.y))
  nearest = Distance(contact, nearest_x(contact, x), band.y.low)
  farthest = Distance(contact, farthest_x(contact, x), band.y.high)
  (is_ever_at_block, is_always_at_block) = meets_block(matchup, zone.blocker_x, x, band)
  higher = if is_ever_at_block { band.over_block } else { band.over_net }
  lower = if is_always_at_block { band.over_block } else { band.over_net }
  TileLimits {
    always_played: nearest.cutoff(squared_seconds(waits.slowest)),
    ever_chased: farthest.cutoff(squared_seconds(waits.quickest_chase)),
    ever_dug: farthest.cutoff(squared_seconds(waits.quickest_dig)),
    always_over_block: nearest.cutoff(higher.greatest),
    ever_over_block: farthest.cutoff(higher.least),
    always_over_net: nearest.cutoff(lower.greatest),
    ever_over_net: farthest.cutoff(lower.least),
    shadow: i32(is_ever_at_block) + i32(is_always_at_block),
  }
}

inline fn nearest_x(contact: Contact, x: Extent) -> Coordinate {
  min(max(i32(contact.x.units), x.low), x.high)
}

inline fn farthest_x(contact: Contact, x: Extent) -> Coordinate {
  if 2 * i32(contact.x.units) < x.low + x.high { x.high } else { x.low }
}

// How soon each player may get to some of a tile, and by when one of them has got to all of it.
data Waits { quickest_dig: ArrivalMs, quickest_chase: ArrivalMs, slowest: ArrivalMs }

inline fn Waits.new(team: Team, zone: Zone, x: Extent, y: Extent) -> Waits {
  landing = i32(team.landing.units)
  Waits {
    quickest_dig: team.time_to_reach(x.least_gap(zone.defender_x), y.least_gap(zone.defender_y)),
    quickest_chase: landing + team.time_to_reach(x.least_gap(zone.blocker_x), y.low),
    slowest: min(
      team.time_to_reach(x.greatest_gap(zone.defender_x), y.greatest_gap(zone.defender_y)),
      landing + team.time_to_reach(x.greatest_gap(zone.blocker_x), y.high),
    ),
  }
}

// Whether any of a tile's balls may cross the net at the block, and whether all of them have to.
inline fn meets_block(
  matchup: Matchup,
  blocker_x: Extent,
  x: Extent,
  band: TileBand,
) -> (Bool, Bool) {
  ends = crossings(matchup.attack.contact, x, band.before_net)
  (low, high, reach) = (F32(blocker_x.low), F32(blocker_x.high), F32(matchup.team.block_reach()))
  is_ever = (ends.greatest >= low - reach) & (ends.least <= high + reach)
  (is_ever, is_ever & (ends.least >= high - reach) & (ends.greatest <= low + reach))
}

// Where along the net a tile's balls cross it. The extra millimeter allows for rounding.
inline fn crossings(contact: Contact, x: Extent, share: Interval) -> Interval {
  contact_x = F32(contact.x.units)
  (left, right) = (F32(x.low) - contact_x, F32(x.high) - contact_x)
  Interval {
    least: contact_x + lesser(left * share.least, left * share.greatest) - 1,
    greatest: contact_x + greater(right * share.least, right * share.greatest) + 1,
  }
}

inline fn lowered(cutoffs: Floats) -> Floats { floats(k => cutoffs[k] * (1 - tolerance)) }
inline fn raised(cutoffs: Floats) -> Floats { floats(k => cutoffs[k] * (1 + tolerance)) }

inline fn count_below(matchup: Matchup, cutoffs: [Floats; 7]) -> [Integers; 7] {
  claim every v in 0..7 {
    every k in 0..lane_count { result[v][k] == split(matchup, cutoffs[v][k]) }
  }

  var counts = [[i32(0); lane_count]; 7]
  for rank, energy in matchup.energies {
    count = i32(rank + 1)
    for v in 0..7 {
      invariant every each in 0..7 {
        every k in 0..lane_count {
          counts[each][k] == min(split(matchup, cutoffs[each][k]), rank + Int(each < v))
        }
      }

      prove every k in 0..lane_count {
        (energy < cutoffs[v][k]) == (rank < split(matchup, cutoffs[v][k]))
      } by {
        rank_divides(matchup, cutoffs[v][k], rank)
        unfold split(matchup, cutoffs[v][k])
      }

      counts[v] = integers(k => if energy < cutoffs[v][k] { count } else { counts[v][k] })
    }
  }

  counts
}

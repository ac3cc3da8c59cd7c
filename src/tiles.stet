// Cuts the court into tiles of cells, and finds the shots that a search has to look at in each.
//
// If the players stay within a zone, most shots have the same fate all over a tile. Vector loops
// find them from the cutoffs of the tile's nearest and farthest cells.
import parallel
import ./court { Coordinate, Extent }
import ./lanes { Floats, Integers, floats, greater, lane_count, lesser, zeros }
import ./matchup { Distance, Matchup, Obstacle, Row, squared_seconds, tolerance }
import ./stations { Count, Span }

// Far more than a length on the court can be off by, after a few steps in F32s.
pub const slack_mm: F32 = 0.1

// In cells. A larger tile would have more rounding than `ramps` allows for.
pub type TileSide = Size where 1 <= it <= 128

// Where the players may stand.
pub data Zone { blocker_x: Extent, defender_x: Extent, defender_y: Extent }

// Whether a tile's balls cross the net at the block.
pub type Shadow = never_at_block | maybe_at_block | always_at_block

// A place among the shots, from the slowest. It's narrow so that it fits a lane.
pub type Rank = i32 where it >= 0

pub data Tile {
  columns: Span,
  rows: Span,
  x: Extent,  // Of its cells' centers.
  y: Extent,
  shadow: Shadow,
  first_scoring: Rank,   // The shots before this rank score nowhere in the tile.
  first_unchased: Rank,  // From here on, they get to every cell, and the blocker to none in time.
  first_undug: Rank,     // The same for the defender.
  over_block: Edge,
  over_net: Edge,  // Where the shots stop scoring.
}

// The shots before rank `start` are high enough wherever they get to, and those from `end` on
// nowhere. Unless the tile's shadow is in doubt, both of its edges are the one that matters there.
pub data Edge { start: Rank, end: Rank }

pub inline fn Edge.has(self, rank: Size) -> Bool { (@start <= rank) & (rank < @end) }

// What `over_net` is the edge of.
pub inline fn Tile.lower_obstacle(self) -> Obstacle {
  if @shadow is :always_at_block { :block } else { :net }
}

pub inline fn Tile.first_unplayed(self) -> Size { max(@first_unchased, @first_undug) }

// The way from a player to the middle of a tile. (across, along) is no longer than 1, and `per_mm`
// is one over the distance. A point that's u from the middle is then at least `distance` + u ·
// (across, along) - 0.01 from the player, and at most 0.01 + u² `per_mm` / 2 more than that.
pub data Sight { distance: F32, per_mm: F32, across: F32, along: F32 }

pub inline fn Tile.seen_from(self, x: F32, y: F32) -> Sight {
  (across, along) = (@x.middle() - x, @y.middle() - y)
  distance = across.mul_add(across, along.mul_add(along, 1e-4)).sqrt()
  per_mm = 1 / distance
  Sight { distance, per_mm, across: across * per_mm, along: along * per_mm }
}

// Passes on the rank and weight of each shot that may score here. A run of shots that all score in
// the same cells, wherever the players are, is passed as its first with the weight of them all.
pub inline fn Tile.each_shot(self, matchup: Matchup, visit: fn(Size, Int)) {
  var rank: Size = @first_scoring
  while rank < @over_net.end {
    edge = if rank < @over_block.end { @over_block.start } else { @over_net.start }
    end = if rank < @first_unplayed() { rank + 1 } else { max(rank + 1, edge) }
    visit(rank, matchup.weight_between(rank, end))
    rank = end
  }
}

// The number of rows of tiles, if a tile has this many cells on a side.
pub fn band_count(matchup: Matchup, side: TileSide) -> Size {
  matchup.attack.grid.cells_per_side().ceil_div(side)
}

// Deals the rows of tiles out in turn to a number of parts, which run on different cores.
pub inline fn share_bands<T: Owned>(
  matchup: Matchup,
  side: TileSide,
  parts: Size,
  start: pure fn() -> T,
  add_band: pure fn(edit T, Size),
) -> List<T> {
  bands = band_count(matchup, side)
  parallel.filled_by(min(parts, bands), part => {
    var total = start()
    for band in part..bands by parts { add_band(edit total, band) }
    total
  })
}

// Returns one row of tiles, without those where nothing can score.
pub simd fn in_band(matchup: Matchup, zone: Zone, side: TileSide, index: Size) -> List<Tile> {
  grid = matchup.attack.grid
  (per_side, count) = (grid.cells_per_side(), band_count(matchup, side))
  rows = cells_of(index, side, per_side)
  band = Band(matchup.rows[rows.start..rows.end])
  (cell_mm, last_x) = (i32(grid.cell_size.units), grid.center(i32(per_side - 1)))
  tile_mm = i32(side) * cell_mm
  var tiles = List<Tile>()
  tiles.reserve(count)
  for first in 0..count by lane_count {
    first_x = grid.center(i32(first * side))
    var xs = Extents { lows: [0; lane_count], highs: [0; lane_count] }
    for k in 0..lane_count {
      low = min(first_x + i32(k) * tile_mm, last_x)
      (xs.lows[k], xs.highs[k]) = (low, min(low + i32(side - 1) * cell_mm, last_x))
    }

    cutoffs = solve_tiles(matchup, zone, xs, band)
    [played, chased, dug, all_over_block, any_over_block, all_over_net, any_over_net] = count_below(
      matchup.energies,
      [
        lowered(cutoffs.always_played),
        raised(cutoffs.ever_chased),
        raised(cutoffs.ever_dug),
        lowered(cutoffs.always_over_block),
        raised(cutoffs.ever_over_block),
        lowered(cutoffs.always_over_net),
        raised(cutoffs.ever_over_net),
      ],
    )

    for k in 0..min(count - first, lane_count) {
      if played[k] >= any_over_net[k] { continue }
      tiles.push(Tile {
        columns: cells_of(first + k, side, per_side),
        rows,
        x: xs.at(k),
        y: band.y,
        shadow: Shadow.all[cutoffs.shadows[k]],
        first_scoring: played[k],
        first_unchased: chased[k],
        first_undug: dug[k],
        over_block: Edge { start: all_over_block[k], end: any_over_block[k] },
        over_net: Edge { start: all_over_net[k], end: any_over_net[k] },
      })
    }
  }

  tiles
}

inline fn cells_of(tile: Size, side: TileSide, per_side: Size) -> Span {
  Span { start: Count(tile * side), end: Count(min((tile + 1) * side, per_side)) }
}

// The least and the greatest that one of a Row's numbers is in a band.
data Spread { least: F32, greatest: F32 }

data Band { y: Extent, before_net: Spread, over_net: Spread, over_block: Spread }

fn Band.new(rows: [Row]) -> Band {
  Band {
    y: Extent { low: rows[0].y, high: rows[rows.size - 1].y },
    before_net: spread_of(rows, row => F32(row.before_net)),
    over_net: spread_of(rows, row => row.over_net),
    over_block: spread_of(rows, row => row.over_block),
  }
}

inline fn spread_of(rows: [Row], number: fn(Row) -> F32) -> Spread {
  var least = F32.infinity(), greatest = F32(0)
  for row in rows {
    (least, greatest) = (lesser(least, number(row)), greater(greatest, number(row)))
  }

  Spread { least, greatest }
}

data Extents { lows: [Coordinate; lane_count], highs: [Coordinate; lane_count] }

inline fn Extents.at(self, k: Int) -> Extent { Extent { low: @lows[k], high: @highs[k] } }

// For each of a vector of tiles, the energy below which a shot that doesn't fall short is ...
data Cutoffs {
  always_played: Floats = zeros,
  ever_chased: Floats = zeros,
  ever_dug: Floats = zeros,
  always_over_block: Floats = zeros,
  ever_over_block: Floats = zeros,
  always_over_net: Floats = zeros,
  ever_over_net: Floats = zeros,
  shadows: Integers = [0; lane_count],  // As places in `Shadow.all`.
}

// A cutoff rises with the distance from the contact, and falls with the time.
inline fn solve_tiles(matchup: Matchup, zone: Zone, xs: Extents, band: Band) -> Cutoffs {
  (contact, team, y) = (matchup.attack.contact, matchup.team, band.y)
  (contact_x, landing) = (i32(contact.x.units), i32(team.landing.units))
  var cutoffs = Cutoffs {}
  for k in 0..lane_count {
    x = xs.at(k)
    nearest = Distance(contact, min(max(contact_x, x.low), x.high), y.low)
    farthest =
      Distance(contact, if 2 * contact_x < x.low + x.high { x.high } else { x.low }, y.high)

    quickest_dig = team.time_to_reach(x.least_gap(zone.defender_x), y.least_gap(zone.defender_y))
    slowest_dig =
      team.time_to_reach(x.greatest_gap(zone.defender_x), y.greatest_gap(zone.defender_y))
    quickest_chase = landing + team.time_to_reach(x.least_gap(zone.blocker_x), y.low)
    slowest_chase = landing + team.time_to_reach(x.greatest_gap(zone.blocker_x), y.high)
    cutoffs.always_played[k] = nearest.cutoff(squared_seconds(min(slowest_dig, slowest_chase)))
    cutoffs.ever_chased[k] = farthest.cutoff(squared_seconds(quickest_chase))
    cutoffs.ever_dug[k] = farthest.cutoff(squared_seconds(quickest_dig))

    (is_ever_at_block, is_always_at_block) = meets_block(matchup, zone.blocker_x, x, band)
    (harder, easier) = (band.over_block, band.over_net)
    cutoffs.always_over_block[k] =
      nearest.cutoff(if is_ever_at_block { harder.greatest } else { easier.greatest })
    cutoffs.ever_over_block[k] =
      farthest.cutoff(if is_ever_at_block { harder.least } else { easier.least })
    cutoffs.always_over_net[k] =
      nearest.cutoff(if is_always_at_block { harder.greatest } else { easier.greatest })
    cutoffs.ever_over_net[k] =
      farthest.cutoff(if is_always_at_block { harder.least } else { easier.least })
    cutoffs.shadows[k] = i32(is_ever_at_block) + i32(is_always_at_block)
  }

  cutoffs
}

// Whether any of a tile's balls may cross the net at the block, and whether all of them have to.
inline fn meets_block(matchup: Matchup, blocker_x: Extent, x: Extent, band: Band) -> (Bool, Bool) {
  (contact_x, reach) = (F32(matchup.attack.contact.x.units), F32(matchup.team.block_reach()))
  (left, right, share) = (F32(x.low) - contact_x, F32(x.high) - contact_x, band.before_net)

  // The extra millimeter allows for rounding.
  leftmost = contact_x + lesser(left * share.least, left * share.greatest) - 1
  rightmost = contact_x + greater(right * share.least, right * share.greatest) + 1
  (low, high) = (F32(blocker_x.low), F32(blocker_x.high))
  (
    (rightmost >= low - reach) & (leftmost <= high + reach),
    (leftmost >= high - reach) & (rightmost <= low + reach),
  )
}

inline fn lowered(cutoffs: Floats) -> Floats { floats(k => cutoffs[k] * (1 - tolerance)) }
inline fn raised(cutoffs: Floats) -> Floats { floats(k => cutoffs[k] * (1 + tolerance)) }

inline fn count_below<n>(energies: [F32], cutoffs: [Floats; n]) -> [Integers; n] {
  var counts = [[i32(0); lane_count]; n]
  for rank, energy in energies {
    count = i32(rank + 1)
    for v in 0..n {
      for k in 0..lane_count {
        counts[v][k] = if energy < cutoffs[v][k] { count } else { counts[v][k] }
      }
    }
  }

  counts
}

// Bounds from below the weight that whole regions of positions leave open, on large tiles.
//
// In each tile, the balls that clear the net and the block are counted row by row, almost exactly.
// The most that either player could get to is then taken off.
part proofs/bounds

import masks
import parallel
import ../model/attack
import ../model/court { Extent, Grid }
import ../model/defense { Position }
import ../search/candidates { Pairings }
import ../specs/areas { Area }
import ../specs/dealing { dealt }
import ../specs/play { max_total }
import ../vectors/lanes { Floats, floats, greater, lane_count, zeros }
import ../vectors/matchup { Matchup, fate_follows_the_arc }
import ./crossings {
  CellCount, Crossings, cells_over, cells_shadowed, gets_to_all, holds_the_shadow, is_shadowed,
  passes,
}
import ./ramps {
  Approaches, Depth, Footprint, Plane, Player, Stand, Stands, Times, cells_played, exceeds,
  is_played,
}
import ./tiles { Tile, TileSide, Zone, band_weight, max_side, scores_at }

// A bound is loosened in proportion to a player's leeway, and to the square of the tile's side.
// These keep the two about equal. They're tuned for speed, and can't change the answer.
const tile_mm2_per_leeway_mm = 4000
const base_tile_mm2 = 60_000  // With no leeway, a tile may still be about 25 cm on a side.
const min_tile_side = 4

// The largest tile that suits players who may be anywhere within this leeway.
pub fn tile_side(grid: Grid, leeway_mm: Int) -> TileSide {
  cell_mm = grid.cell_size.units
  max_mm2 = tile_mm2_per_leeway_mm * leeway_mm + base_tile_mm2
  var side: TileSide = max_side
  while side > min_tile_side and (side * cell_mm).pow(2) > max_mm2 { side /= 2 }
  side
}

// Whether a position with this bound leaves more than this weight open.
pub inline fn rules_out(bound: F32, limit: Int) -> Bool { F64(bound) > F64(limit) }

pub spec fn is_bound(bound: F32, weight: Int) -> Bool {
  every limit: Int {
    if weight <= limit { not rules_out(bound, limit) }
  }
}

pub spec fn are_bounds(table: [Floats], matchup: Matchup, pairings: Pairings) -> Bool {
  table.size == pairings.defenders.size and every position: Position {
    every defender, least in table {
      every k in 0..lane_count {
        if pairings.has(k, defender, position) { is_bound(least[k], matchup.open_weight(position)) }
      }
    }
  }
}

// For each of the defender's rectangles, returns a bound for each of the blocker's stretches, and
// infinity in the spare lanes.
pub fn region_bounds(
  matchup: Matchup,
  pairings: Pairings,
  side: TileSide,
  workers: Size,
) -> List<Floats> {
  claim are_bounds(result, matchup, pairings)

  (players, busy_workers) = (Players(pairings), min(workers, tiles.band_count(matchup, side)))
  sums = parallel.filled_by(
    busy_workers,
    worker => sum_bands(matchup, players, side, worker, busy_workers),
  )
  additions = most_additions(sums)
  table =
    totals(sums, pairings.defenders.size, players.blocker_count, discount(additions, busy_workers))
  proof totals_are_bounds(table, matchup, pairings, players, side, sums, additions)
  table
}

fn most_additions(sums: [Sums]) -> Size {
  claim sums.size > 0 and every partial in sums { partial.additions <= result }

  var most = sums[0].additions
  for partial in sums { most = max(most, partial.additions) }

  most
}

// Each addition can round a sum up by half an epsilon of itself.
fn discount(additions: Size, workers: Size) -> F32 {
  greater(
    1 - F32(min(additions, max_roundings) + 4 * min(workers, max_roundings) + 8) * F32.epsilon(),
    0,
  )
}

// After this many, the discount leaves nothing of a sum.
const max_roundings = 8_600_000

simd fn totals(sums: [Sums], defenders: Size, blockers: Size, share: F32) -> List<Floats> {
  require blockers <= lane_count

  claim result.size == defenders
  claim every defender, row in result {
    every blocker in 0..blockers { is_total(row[blocker], sums, blocker, defender, share) }
  }

  var bounds = List.filled(defenders, [F32.infinity(); lane_count])
  for vector in 0..defenders.ceil_div(lane_count) {
    first = vector * lane_count
    for blocker in 0..blockers {
      total = vector_total(sums, blocker, vector)
      for k in 0..min(defenders - first, lane_count) {
        invariant every defender, row in bounds {
          every each in 0..blockers {
            if defender < first + lane_count * Int(each < blocker)
                or (each == blocker and defender < first + k) {
              is_total(row[each], sums, each, defender, share)
            }
          }
        }

        bounds[first + k][blocker] = total[k] * share
      }
    }
  }

  bounds
}

inline fn vector_total(sums: [Sums], blocker: Size, vector: Size) -> Floats {
  claim every lane in 0..lane_count {
    identical(result[lane], total_of(sums, sums.size, Slot { blocker, vector, lane }))
  }

  var total = zeros
  for partial in sums {
    (shared, own) = (partial.by_defender[vector], partial.by_both[vector][blocker])
    total = floats(k => total[k] + shared[k] + own[k] + partial.by_blocker[blocker])
  }

  total
}

data Players { zone: Zone, blockers: Stands, blocker_count: Size, defenders: List<Stands> }

fn Players.new(pairings: Pairings) -> Players {
  claim result.are_of(pairings)

  count = pairings.defenders.size
  Players {
    zone: pairings.zone,
    blockers: Stands(pairings.blockers.map(x => (x, Extent.at(0)))),
    blocker_count: pairings.blockers.size,
    defenders: List.filled_by(
      count.ceil_div(lane_count),
      vector => Stands(pairings.defenders[vector * lane_count..]),
    ),
  }
}

// A pair's bound is the sum of its entries in the first three.
type Sums {
  by_blocker: Floats = zeros,
  by_defender: List<Floats>,
  by_both: List<[Floats; lane_count]>,  // For each vector of defenders, an entry for each blocker.
  additions: Size = 0,                  // The most that any entry has had.
}

// The rows of tiles are dealt out in turn to a number of workers.
fn sum_bands(
  matchup: Matchup,
  players: Players,
  side: TileSide,
  worker: Size,
  workers: Size,
) -> Sums {
  require worker < workers

  claim every pair: Pair {
    if players.has(pair) {
      result.entry(pair.slot).follows(
        no_entry(),
        worker_weight(
          matchup,
          side,
          pair.position,
          worker,
          workers,
          tiles.band_count(matchup, side),
        ),
      )
    }
  }

  vectors = players.defenders.size
  var sums = Sums {
    by_defender: List.filled(vectors, zeros),
    by_both: List.filled(vectors, [zeros; lane_count]),
  }

  var approaches = List.filled(vectors, Approaches {})
  for band in 0..tiles.band_count(matchup, side) {
    invariant every pair: Pair {
      if players.has(pair) {
        sums.entry(pair.slot)
          .follows(no_entry(), worker_weight(matchup, side, pair.position, worker, workers, band))
      }
    }

    if band % workers == worker { sums.add_band(matchup, players, side, band, edit approaches) }
  }

  sums
}

// `approaches` is scratch space.
simd fn Sums.add_band(
  edit self,
  matchup: Matchup,
  players: Players,
  side: TileSide,
  band: Size,
  edit approaches: [Approaches],
) {
  require approaches.size == players.defenders.size

  claim every pair: Pair {
    if players.has(pair) {
      @gains(old self, pair, band_weight(matchup, side, pair.position, band))
    }
  }

  band_tiles = tiles.in_band(matchup, players.zone, side, band)
  prove every pair: Pair {
    if players.has(pair) {
      tiles.open_weight_of(band_tiles, matchup, pair.position)
        == band_weight(matchup, side, pair.position, band)
    }
  }

  if band_tiles.is_empty() { return }
  net = Crossings(matchup, players.blockers, band_tiles[0].rows)
  for index, tile in band_tiles {
    invariant every pair: Pair {
      if players.has(pair) {
        @gains(old self, pair, tiles.open_weight_of(band_tiles[..index], matchup, pair.position))
      }
    }

    if tile.first_scoring < tile.first_undug { approach(edit approaches, players.defenders, tile) }
    @add_tile(matchup, players, net, tile, approaches)
  }
}

inline fn approach(edit approaches: [Approaches], defenders: [Stands], tile: Tile) {
  require approaches.size == defenders.size

  claim are_approaches(approaches, defenders, tile)

  for vector, stands in defenders { approaches[vector] = stands.approach(tile) }
}

// What's the same for all of a tile's shots.
data View { depth: Depth, footprint: Footprint, behind_block: [CellCount; lane_count] }

inline fn View.new(
  matchup: Matchup,
  blockers: ProofOnly<Stands>,
  net: Crossings,
  tile: Tile,
) -> View {
  proved require tile.fits(matchup, max_side), net.has_blocks(matchup, blockers, tile.rows)

  claim result.is_of(matchup, blockers, tile)

  View {
    depth: Depth(matchup.attack.contact, tile),
    footprint: Footprint(tile, matchup.attack.grid),
    behind_block: if tile.shadow is :maybe_at_block {
      net.most_behind_block(tile, proof_only(matchup), blockers)
    } else {
      [0; lane_count]
    },
  }
}

inline fn Sums.add_tile(
  edit self,
  matchup: Matchup,
  players: Players,
  net: Crossings,
  tile: Tile,
  approaches: [Approaches],
) {
  proved require tile.fits(matchup, max_side), tile.is_solved(matchup, players.zone)
  proved require net.has_rows(matchup, tile.rows),
    net.has_blocks(matchup, players.blockers, tile.rows)
  proved require tile.first_scoring >= tile.first_undug
    or are_approaches(approaches, players.defenders, tile)

  claim every pair: Pair {
    if players.has(pair) {
      @gains(old self, pair, tile.open_weight(matchup, pair.position))
    }
  }

  view = View(matchup, proof_only(players.blockers), net, tile)
  var rank: Size = tile.first_scoring
  proof other_shots_add_nothing(matchup, players, tile, rank)
  while rank < tile.over_net.end {
    invariant every pair: Pair {
      if players.has(pair) {
        @gains(old self, pair, tile.open_below(matchup, pair.position, rank))
      }
    }

    end = tile.run_end(rank)
    weight = matchup.weight_between(rank, end)
    proof run_adds_its_weight(matchup, players, tile, rank, end, weight)
    @add_shot(matchup, players, net, tile, view, approaches, rank, weight)
    rank = end
  }

  proof other_shots_add_nothing(matchup, players, tile, rank)
}

inline fn Sums.add_shot(
  edit self,
  matchup: Matchup,
  players: Players,
  net: Crossings,
  tile: Tile,
  view: View,
  approaches: [Approaches],
  rank: Size,
  weight: Int,
) {
  proved require tile.fits(matchup, max_side), tile.is_solved(matchup, players.zone)
  proved require net.has_rows(matchup, tile.rows), view.is_of(matchup, players.blockers, tile)
  proved require rank >= tile.first_undug or are_approaches(approaches, players.defenders, tile)
  proved require rank < matchup.shots.size, is_weight(weight)

  claim every pair: Pair {
    if players.has(pair) {
      @gains(old self, pair, shot_weight(matchup, tile, pair.position, rank, weight))
    }
  }

  spec before = self
  energy = matchup.energies[rank]

  // A shot that may fall short counts for nothing.
  if not view.depth.is_reached(energy) {
    proof skipping_is_safe(self, matchup, tile, rank, weight)
    return
  }

  times = view.depth.times(energy)
  passing = view.least_past_blockers(matchup, players, net, tile, rank, times)
  @additions += 1
  if rank < tile.first_undug {
    range = view.depth.range(matchup.team, times, 0)
    @add_undug(players.blocker_count, passing, view.footprint, approaches, range, F32(weight))
    prove every pair: Pair {
      if players.has(pair) {
        @gains(before, pair, shot_weight(matchup, tile, pair.position, rank, weight))
      }
    } by {
      undug_balls_score(
        @entry(pair.slot),
        before.entry(pair.slot),
        matchup,
        players,
        tile,
        view,
        approaches[pair.slot.vector],
        rank,
        weight,
        passing,
        pair,
      )
    }
  } else {
    add_balls(edit @by_blocker, passing, F32(weight))
    prove every pair: Pair {
      if players.has(pair) {
        @gains(before, pair, shot_weight(matchup, tile, pair.position, rank, weight))
      }
    } by {
      passing_balls_score(
        @entry(pair.slot),
        before.entry(pair.slot),
        matchup,
        players,
        tile,
        rank,
        weight,
        passing,
        pair,
      )
    }
  }
}

// For each blocker, the fewest cells where a shot gets past the net and the block, and isn't chased
// down.
inline fn View.least_past_blockers(
  self,
  matchup: Matchup,
  players: Players,
  net: Crossings,
  tile: Tile,
  rank: Size,
  times: Times,
) -> Floats {
  proved require tile.fits(matchup, max_side), tile.is_solved(matchup, players.zone)
  proved require net.has_rows(matchup, tile.rows), @is_of(matchup, players.blockers, tile)
  proved require rank < matchup.shots.size,
    @depth.is_reached(matchup.energies[rank]),
    identical(times, @depth.times(matchup.energies[rank]))

  claim are_past(result, matchup, players, tile, rank, :blocker)

  over = @least_past_blocks(matchup, players, net, tile, rank)
  if rank >= tile.first_unchased {
    proof unchased_balls_get_past(over, matchup, players, tile, rank)
    return over
  }

  ways = players.blockers.approach(tile)
  chased = @footprint.most_in_range(
    ways,
    @depth.range(matchup.team, times, i32(matchup.team.landing.units)),
  )
  passing = all_but(over, chased)
  proof other_balls_get_past(passing, over, chased, ways, matchup, players, tile, self, rank)
  passing
}

inline fn View.least_past_blocks(
  self,
  matchup: Matchup,
  players: Players,
  net: Crossings,
  tile: Tile,
  rank: Size,
) -> Floats {
  proved require tile.fits(matchup, max_side), tile.is_solved(matchup, players.zone)
  proved require net.has_rows(matchup, tile.rows), @is_of(matchup, players.blockers, tile)
  proved require rank < matchup.shots.size, @depth.is_reached(matchup.energies[rank])

  claim are_past(result, matchup, players, tile, rank, :block)

  proof shot_gets_to_all(matchup, players, tile, self, rank)
  over_net = net.least_over(matchup, tile, tile.over_net, tile.lower_obstacle(), rank)
  over_block = if tile.shadow is :maybe_at_block {
    net.least_over(matchup, tile, tile.over_block, :block, rank)
  } else {
    over_net
  }

  var passing = zeros
  for k in 0..lane_count {
    passing[k] = F32(max(over_net - @behind_block[k], over_block))
  }

  proof counted_balls_get_past(passing, over_net, over_block, matchup, players, tile, self, rank)
  passing
}

// Adds the balls that pass each blocker, less the most that each defender digs.
inline fn Sums.add_undug(
  edit self,
  blockers: Size,
  passing: Floats,
  footprint: Footprint,
  approaches: [Approaches],
  range: Plane,
  weight: F32,
) {
  claim @additions == (old self).additions
  claim every slot: Slot {
    if slot.is_among(blockers, approaches.size) {
      @entry(slot).takes_the_undug(
        (old self).entry(slot),
        passing,
        slot.blocker,
        most_dug(footprint, approaches[slot.vector], range)[slot.lane],
        weight,
      )
    }
  }

  if masks.bitmask_x16(k => passing[k] != passing[0]) != 0 {
    add_for_each(edit @by_both, blockers, passing, footprint, approaches, range, weight)
  } else if passing[0] > 0 {
    add_for_all(edit @by_defender, passing[0], footprint, approaches, range, weight)
  }
}

inline fn add_for_each(
  edit sums: [[Floats; lane_count]],
  blockers: Size,
  passing: Floats,
  footprint: Footprint,
  approaches: [Approaches],
  range: Plane,
  weight: F32,
) {
  require sums.size == approaches.size, blockers <= lane_count

  claim every vector, ways in approaches {
    every blocker in 0..blockers {
      have_added(
        sums[vector][blocker],
        (old sums)[vector][blocker],
        passing[blocker],
        most_dug(footprint, ways, range),
        weight,
      )
    }
  }

  for vector, ways in approaches {
    add_to_each(edit sums[vector], blockers, passing, footprint.most_in_range(ways, range), weight)
  }
}

inline fn add_to_each(
  edit sums: [Floats; lane_count],
  blockers: Size,
  passing: Floats,
  dug: Floats,
  weight: F32,
) {
  require blockers <= lane_count

  claim every blocker in 0..blockers {
    have_added(sums[blocker], (old sums)[blocker], passing[blocker], dug, weight)
  }

  for blocker in 0..blockers { add_open(edit sums[blocker], passing[blocker], dug, weight) }
}

inline fn add_for_all(
  edit sums: [Floats],
  passing: F32,
  footprint: Footprint,
  approaches: [Approaches],
  range: Plane,
  weight: F32,
) {
  require sums.size == approaches.size

  claim every vector, ways in approaches {
    have_added(sums[vector], (old sums)[vector], passing, most_dug(footprint, ways, range), weight)
  }

  for vector, ways in approaches {
    add_open(edit sums[vector], passing, footprint.most_in_range(ways, range), weight)
  }
}

inline fn add_open(edit sum: Floats, passing: F32, dug: Floats, weight: F32) {
  claim have_added(sum, old sum, passing, dug, weight)

  add_balls(edit sum, all_but([passing; lane_count], dug), weight)
}

inline fn all_but(balls: Floats, played: Floats) -> Floats {
  claim every k in 0..lane_count { identical(result[k], unplayed(balls[k], played[k])) }

  var rest = zeros
  for k in 0..lane_count { rest[k] = greater(balls[k] - played[k], 0) }

  rest
}

inline fn add_balls(edit sum: Floats, balls: Floats, weight: F32) {
  claim every k in 0..lane_count { identical(sum[k], balls[k].mul_add(weight, (old sum)[k])) }

  sum = floats(k => balls[k].mul_add(weight, sum[k]))
}

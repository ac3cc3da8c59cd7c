// Bounds from below the weight that each position in a lineup leaves open, so tightly that few are
// left to score. It visits each ball once, however many defenders there are.
//
// The court is cut into sectors around the defenders. A ball is at least as far from a defender as
// it is ahead of them in its sector's direction. So they can only dig it if they've advanced far
// enough that way, and one histogram of how far that is answers for all of them.
part proofs/sieve

import masks
import parallel
import ../model/arcs { FlightTime }
import ../model/court { Coordinate }
import ../model/defense { Position, Team }
import ../search/candidates { Lineup, Place }
import ../specs/dealing { dealt }
import ../vectors/lanes { lane_count }
import ../vectors/matchup { Matchup, weights_rise }
import ./boards { Board, Depths, Volley, cell_count, vector_count }
import ./changes {
  Change, Flights, changes_are_of, ends_count_for_nothing, follow_shot, gain_is_the_shots, gained,
  is_ready, run_adds_its_weight, running,
}
import ./sights
import ./tally { Tally, total_score, totals }
import ./tiles { Tile, Zone, slack_mm }

const sectors_per_quarter = 24
const sector_count = 4 * sectors_per_quarter
const bin_count = 768

type Bin = i32 where 0 <= it < bin_count
type Bins = [Bin; cell_count]

// Returns a bound for each blocker, and within that for each defender.
pub fn position_bounds(matchup: Matchup, lineup: Lineup, workers: Size) -> List<List<Int>> {
  claim result.size == lineup.blockers.size
    and every row in result { row.size == lineup.defenders.size }
  claim every blocker, row in result {
    every defender, bound in row { bound <= matchup.open_weight(lineup.at(blocker, defender)) }
  }

  bands = parallel.filled_by(
    tiles.band_count(matchup, boards.side),
    band => tiles_in(matchup, lineup.zone, band),
  )
  sectors = sort_tiles(bands, lineup.zone, proof_only(matchup))
  tallies = parallel.filled_by(
    workers,
    worker => tally_sectors(matchup, lineup, bands, sectors, worker, workers),
  )
  spec all = tallies
  table = totals(tallies, lineup, proof_only(lineup.defenders.size))
  prove every blocker in 0..lineup.blockers.size {
    every defender in 0..lineup.defenders.size {
      total_score(all, blocker, defender) <= matchup.open_weight(lineup.at(blocker, defender))
    }
  } by {
    position = lineup.at(blocker, defender)
    lineup.is_in_its_zone(blocker, defender)
    dealing.workers_have_all(
      all,
      sector_count,
      partial => partial.score(blocker, defender),
      sector => sector_weight(sectors, sector, bands, matchup, position),
    )
    unfold sorted_weight(sectors, bands, matchup, position)
    bands_have_their_weight(bands, bands.size, matchup, lineup.zone, position)
    tiles.bands_make_the_court(matchup, boards.side, position)
  }

  table
}

// The copy gives back the room that a band's tiles didn't need.
fn tiles_in(matchup: Matchup, zone: Zone, band: Size) -> List<Tile> {
  claim every tile in result {
    tile.fits(matchup, boards.side) and tile.is_solved(matchup, zone)
  }

  claim tiles.have_weight_of(result, matchup, zone, tiles.band_area(matchup, boards.side, band))

  copy tiles.in_band(matchup, zone, boards.side, band)[..]
}

data TileId { band: u8, index: u8 }

// Returns each sector's tiles.
fn sort_tiles(bands: [List<Tile>], zone: Zone, matchup: ProofOnly<Matchup>) -> List<List<TileId>> {
  claim every position: Position {
    sorted_weight(result, bands, matchup, position) == bands_weight(bands, matchup, position)
  }

  (x, y) = (zone.defender_x.middle(), zone.defender_y.middle())
  var sectors = List.filled(sector_count, List<TileId>())

  for band, band_tiles in bands {
    invariant sectors.size == sector_count
    invariant every position: Position {
      sorted_weight(sectors, bands, matchup, position)
        == bands_weight(bands[..band], matchup, position)
    }

    for index, tile in band_tiles {
      invariant sectors.size == sector_count
      invariant every position: Position {
        sorted_weight(sectors, bands, matchup, position)
          == bands_weight(bands[..band], matchup, position)
            + tiles.open_weight_of(band_tiles[..index], matchup, position)
      }

      (sector, id) = (
        sector_of(tile.x.middle() - x, tile.y.middle() - y),
        TileId { band: u8(band), index: u8(index) },
      )
      spec before = sectors
      sectors[sector].push(id)
      prove every position: Position {
        sorted_weight(sectors, bands, matchup, position)
          == sorted_weight(before, bands, matchup, position) + tile.open_weight(matchup, position)
      } by {
        sorts_a_tile(before, sectors, sector, id, tile, bands, matchup, position)
      }
    }
  }

  sectors
}

// The sectors are dealt out in turn to a number of workers.
fn tally_sectors(
  matchup: Matchup,
  lineup: Lineup,
  bands: [List<Tile>],
  sectors: [List<TileId>],
  worker: Size,
  workers: Size,
) -> Tally {
  require worker < workers
  proved require are_solved(bands, matchup, lineup.zone)

  claim result.has_size(lineup.blockers.size, lineup.defenders.size)
  claim every blocker in 0..lineup.blockers.size {
    every defender in 0..lineup.defenders.size {
      result.score(blocker, defender) <= dealt(
        sector_count,
        worker,
        workers,
        each => sector_weight(sectors, each, bands, matchup, lineup.at(blocker, defender)),
      )
    }
  }

  var sums = Tally(lineup.blockers.size, lineup.defenders.size)
  for sector in 0..sector_count {
    invariant every blocker in 0..lineup.blockers.size {
      every defender in 0..lineup.defenders.size {
        sums.score(blocker, defender) <= dealt(
          sector,
          worker,
          workers,
          each => sector_weight(sectors, each, bands, matchup, lineup.at(blocker, defender)),
        )
      }
    }

    if sector % workers != worker or sectors[sector].is_empty() { continue }
    add_sector(edit sums, matchup, lineup, sector, bands, sectors[sector])
  }

  sums
}

// Each quarter's sectors cut the side of a diamond evenly, which needs no angles.
inline fn sector_of(across: F32, along: F32) -> Size {
  share = along.abs() / (across.abs() + along.abs() + 1)
  quarter = Int(across < 0) + 2 * Int(along < 0)
  quarter * sectors_per_quarter
    + (share * sectors_per_quarter).to_int_clamped(0, sectors_per_quarter - 1)
}

// A direction from the middle of the defenders' zone, which is (x, y).
data Heading { x: F32, y: F32, across: F32, along: F32 }

fn Heading.new(zone: Zone, sector: Size) -> Heading {
  claim result.is_sound()

  quarter = sector / sectors_per_quarter
  (across, along) = direction((F32(sector % sectors_per_quarter) + 0.5) / sectors_per_quarter)
  Heading {
    x: zone.defender_x.middle(),
    y: zone.defender_y.middle(),
    across: if quarter % 2 == 1 { -across } else { across },
    along: if quarter >= 2 { -along } else { along },
  }
}

fn direction(share: F32) -> (F32, F32) {
  proved require 0.01 <= share <= 0.99

  claim sights.is_direction(result.0, result.1)

  length = (share * share + (1 - share) * (1 - share)).sqrt()
  ((1 - share) / length, share / length)
}

inline fn Heading.advance(self, x: Coordinate, y: Coordinate) -> F32 {
  boards.depth(x, y, @x, @y, @across, @along)
}

// Spreads the defenders' advances over the bins, apart from a vector's worth at each end.
data BinScale { bins_per_mm: F32, bin_of_zero: F32 }

inline fn BinScale.new(least: F32, most: F32) -> BinScale {
  proved require -17_000 <= least <= 17_000, -17_000 <= most <= 17_000

  claim result.is_sound()

  bins_per_mm = (bin_count - 2 * lane_count - 1) / ((most - least).abs() + 1)
  BinScale { bins_per_mm, bin_of_zero: lane_count - least * bins_per_mm }
}

inline fn BinScale.bin(self, advance: F32) -> Bin {
  i32(advance.mul_add(@bins_per_mm, @bin_of_zero).to_int_clamped(0, bin_count - 1))
}

// `reached` has the bin that each defender has advanced to.
data Sector { heading: Heading, scale: BinScale, reached: List<Bin> }

inline fn Sector.new(lineup: Lineup, index: Size) -> Sector {
  claim result.is_of(lineup)

  heading = Heading(lineup.zone, index)
  advances = lineup.defenders.map(place => heading.advance(place.x, place.y))
  prove every defender, advance in advances { -17_000 <= advance <= 17_000 } by {
    advance_is_near(heading, lineup.defenders[defender].x, lineup.defenders[defender].y)
  }

  scale = BinScale(
    advances.min() else panic("there's a defender"),
    advances.max() else panic("there's a defender"),
  )
  Sector {
    heading,
    scale,
    reached: advances.map(advance => Bin(max(scale.bin(advance), lane_count - 1))),
  }
}

// What's been found for one position so far.
spec fn found(
  sums: Tally,
  histograms: [List<Int>],
  sector: Sector,
  blocker: Int,
  defender: Int,
) -> Int {
  sums.score(blocker, defender) + held(histograms, blocker, sector.bin(defender))
}

simd fn add_sector(
  edit sums: Tally,
  matchup: Matchup,
  lineup: Lineup,
  index: Size,
  bands: [List<Tile>],
  ids: [TileId],
) {
  proved require sums.has_size(lineup.blockers.size, lineup.defenders.size),
    are_solved(bands, matchup, lineup.zone)

  claim sums.has_size(lineup.blockers.size, lineup.defenders.size)
  claim every blocker in 0..lineup.blockers.size {
    every defender in 0..lineup.defenders.size {
      sums.score(blocker, defender)
        <= (old sums).score(blocker, defender)
          + weight_of(ids, bands, matchup, lineup.at(blocker, defender))
    }
  }

  sector = Sector(lineup, index)

  // Like a Tally, these have what each blocker adds to the one before. Most add nothing.
  var histograms = List.filled(lineup.blockers.size, List<Int>()), scratch = List<Change>()
  prove every blocker in 0..lineup.blockers.size {
    every defender in 0..lineup.defenders.size {
      held(histograms, blocker, sector.bin(defender)) == 0
    }
  } by {
    changes.runs_on_zeros(blocker, each => beyond_in(histograms, each, sector.bin(defender)))
  }

  spec start = sums
  for done, id in ids {
    invariant every blocker in 0..lineup.blockers.size {
      every defender in 0..lineup.defenders.size {
        found(sums, histograms, sector, blocker, defender)
          <= start.score(blocker, defender)
            + weight_of(ids[..done], bands, matchup, lineup.at(blocker, defender))
      }
    }

    add_tile(
      edit sums,
      edit histograms,
      matchup,
      lineup,
      sector,
      bands[id.band][id.index],
      edit scratch,
    )
  }

  add_histograms(edit sums, histograms, sector, proof_only(lineup))
}

inline fn add_histograms(
  edit sums: Tally,
  histograms: [List<Int>],
  sector: Sector,
  lineup: ProofOnly<Lineup>,
) {
  proved require sums.has_size(lineup.blockers.size, lineup.defenders.size),
    histograms.size == lineup.blockers.size

  claim sums.has_size(lineup.blockers.size, lineup.defenders.size)
  claim every blocker in 0..lineup.blockers.size {
    every defender in 0..lineup.defenders.size {
      sums.score(blocker, defender) == found(old sums, histograms, sector, blocker, defender)
    }
  } by {
    tally_takes_histograms(old sums, sums, histograms, blocker, defender, sector.bin(defender))
  }

  spec start = sums
  var tails = [0; bin_count]
  for blocker, histogram in histograms {
    invariant every each in 0..lineup.blockers.size {
      every defender in 0..lineup.defenders.size {
        sums.by_defender[each][defender]
          == start.by_defender[each][defender]
            + if each < blocker { beyond(histograms[each], sector.bin(defender)) } else { 0 }
      }
    }

    if not histogram.is_empty() {
      add_tails(edit sums.by_defender[blocker], histogram, sector, edit tails)
    }
  }
}

// `tails` is scratch space.
inline fn add_tails(
  edit row: [Int],
  histogram: [Int],
  sector: Sector,
  edit tails: [Int; bin_count],
) {
  require histogram.size == bin_count

  claim every defender, sum in row {
    sum == (old row)[defender] + beyond(histogram, sector.bin(defender))
  }

  var tail = 0
  for bin in reverse 0..bin_count {
    invariant tail == histogram[bin..].sum()
      and every done in bin..bin_count { tails[done] == histogram[done + 1..].sum() }

    tails[bin] = tail
    tail += histogram[bin]
  }

  for defender, edit sum in row { sum += tails[sector.reached[defender]] }
}

inline fn add_tile(
  edit sums: Tally,
  edit histograms: [List<Int>],
  matchup: Matchup,
  lineup: Lineup,
  sector: Sector,
  tile: Tile,
  edit scratch: List<Change>,
) {
  proved require sums.has_size(lineup.blockers.size, lineup.defenders.size),
    histograms.size == lineup.blockers.size,
    sector.is_of(lineup)
  proved require tile.fits(matchup, boards.side), tile.is_solved(matchup, lineup.zone)

  claim sums.has_size(lineup.blockers.size, lineup.defenders.size)
  claim every blocker in 0..lineup.blockers.size {
    every defender in 0..lineup.defenders.size {
      found(sums, histograms, sector, blocker, defender)
        <= found(old sums, old histograms, sector, blocker, defender)
          + tile.open_weight(matchup, lineup.at(blocker, defender))
    }
  }

  (board, heading) = (Board(matchup, tile), sector.heading)
  depths = board.depths(heading.x, heading.y, heading.across, heading.along)
  var rank: Size = tile.first_scoring
  proof ends_count_for_nothing(lineup, matchup, tile, rank)
  while rank < tile.over_net.end {
    invariant every blocker in 0..lineup.blockers.size {
      every defender in 0..lineup.defenders.size {
        found(sums, histograms, sector, blocker, defender)
          <= found(old sums, old histograms, sector, blocker, defender)
            + tile.open_below(matchup, lineup.at(blocker, defender), rank)
      }
    }

    end = tile.run_end(rank)
    weight = matchup.weight_between(rank, end)
    proof weights_rise(matchup, rank, end)
    proof run_adds_its_weight(lineup, matchup, tile, rank, end, weight)
    add_shot(
      edit sums,
      edit histograms,
      matchup,
      lineup,
      sector,
      tile,
      board,
      depths,
      rank,
      weight,
      edit scratch,
    )
    rank = end
  }

  proof ends_count_for_nothing(lineup, matchup, tile, rank)
}

inline fn add_shot(
  edit sums: Tally,
  edit histograms: [List<Int>],
  matchup: Matchup,
  lineup: Lineup,
  sector: Sector,
  tile: Tile,
  board: Board,
  depths: Depths,
  rank: Size,
  weight: Int,
  edit list: List<Change>,
) {
  spec heading = sector.heading
  proved require sums.has_size(lineup.blockers.size, lineup.defenders.size),
    histograms.size == lineup.blockers.size,
    sector.is_of(lineup)
  proved require is_ready(matchup, lineup, tile, board), rank < matchup.shots.size, weight >= 0
  proved require board.has_depths(depths, heading.x, heading.y, heading.across, heading.along)

  claim sums.has_size(lineup.blockers.size, lineup.defenders.size)
  claim every blocker in 0..lineup.blockers.size {
    every defender in 0..lineup.defenders.size {
      found(sums, histograms, sector, blocker, defender)
        <= found(old sums, old histograms, sector, blocker, defender)
          + weight * tile.open_cells(matchup, lineup.at(blocker, defender), rank)
    }
  }

  volley = follow_shot(matchup, lineup, tile, board, rank, :never_early, edit list)
  spec flights = Flights { matchup, lineup, tile, board, rank, timing: :never_early, volley }
  if rank >= tile.first_undug {
    prove every blocker in 0..lineup.blockers.size {
      every defender in 0..lineup.defenders.size {
        gained(list, blocker, ~0, weight)
          <= weight * tile.open_cells(matchup, lineup.at(blocker, defender), rank)
      }
    } by {
      gain_is_the_shots(flights, list, blocker, defender, ~0, weight)
    }

    sums.add_for_all(list, weight)
  } else if list.is_empty() {
    prove every blocker in 0..lineup.blockers.size {
      every defender in 0..lineup.defenders.size {
        0 <= weight * tile.open_cells(matchup, lineup.at(blocker, defender), rank)
      }
    } by {
      gain_is_the_shots(flights, list, blocker, defender, 0, weight)
    }
  } else {
    bins = bins_to_dig(matchup.team, sector.scale, depths, volley)

    prove every blocker in 0..lineup.blockers.size {
      every defender in 0..lineup.defenders.size {
        gained(list, blocker, past(bins, sector.bin(defender)), weight)
          <= weight * tile.open_cells(matchup, lineup.at(blocker, defender), rank)
      }
    } by {
      past_is_undug(bins, matchup.team, sector, lineup, board, volley, defender)
      gain_is_the_shots(flights, list, blocker, defender, past(bins, sector.bin(defender)), weight)
    }

    add_changes(edit histograms, list, bins, weight)
  }
}

// No less than `defender_range`.
inline fn longest_range(team: Team, time: FlightTime) -> F32 {
  F32(max(time - i32(team.reaction.units), 0))
    .mul_add(F32(team.speed.units) / 1000, F32(team.reach.units) + slack_mm)
}

// For each ball, the least that a defender must have advanced to dig it.
inline fn bins_to_dig(team: Team, scale: BinScale, depths: Depths, volley: Volley) -> Bins {
  claim every cell in 0..cell_count {
    result[cell] <= max(
      scale.bin(
        depths[cell / lane_count][cell % lane_count] - longest_range(team, volley.time(cell))
      ),
      lane_count - 1,
    )
  }

  var bins: Bins = [0; cell_count]
  for v in 0..vector_count {
    for k in 0..lane_count {
      // Each lane has its own bins at the ends, so that additions there don't wait for each other.
      bin = scale.bin(depths[v][k] - longest_range(team, volley.times[v][k]))
      bins[v * lane_count + k] = min(max(bin, i32(k)), bin_count - 1 - i32(k))
    }
  }

  bins
}

inline fn add_changes(edit histograms: [List<Int>], list: [Change], bins: Bins, weight: Int) {
  proved require changes_are_of(list, histograms.size)

  claim every blocker in 0..histograms.size {
    every reached: Bin {
      held(histograms, blocker, reached)
        == held(old histograms, blocker, reached)
          + gained(list, blocker, past(bins, reached), weight)
    }
  }

  for index, change in list {
    spec before = histograms
    add_change(edit histograms[change.blocker], change, bins, weight)
    prove every blocker in 0..histograms.size {
      every reached: Bin {
        held(histograms, blocker, reached)
          == held(old histograms, blocker, reached)
            + gained(list[..index + 1], blocker, past(bins, reached), weight)
      }
    } by {
      holds_a_change(before, histograms, list, index, blocker, reached, past(bins, reached), weight)
    }
  }
}

inline fn add_change(edit histogram: List<Int>, change: Change, bins: Bins, weight: Int) {
  claim every reached: Bin {
    beyond(histogram, reached)
      == beyond(old histogram, reached) + weight * change.among(past(bins, reached))
  } by {
    change_is_counted(change, bins, reached, weight)
  }

  if histogram.is_empty() { histogram = List.filled(bin_count, 0) }

  add_balls(edit histogram, bins, change.now & ~change.before, weight)
  add_balls(edit histogram, bins, change.before & ~change.now, -weight)
}

inline fn add_balls(edit histogram: [Int], bins: Bins, cells: u64, weight: Int) {
  require histogram.size == bin_count

  claim every reached: Bin {
    beyond(histogram, reached)
      == beyond(old histogram, reached) + counted(cells, bins, reached, weight)
  }

  if cells == ~0 {
    for cell in 0..cell_count {
      invariant every reached: Bin {
        beyond(histogram, reached) + counted(cells_from(cell), bins, reached, weight)
          == beyond(old histogram, reached) + counted(cells, bins, reached, weight)
      }

      add_ball(
        edit histogram,
        bins,
        cell,
        weight,
        proof_only((cells_from(cell), cells_from(cell + 1))),
      )
    }

    return
  }

  var left = cells
  while left != 0 {
    rest = masks.clear_first_set_bit(left)
    add_ball(edit histogram, bins, masks.first_set_bit(left), weight, proof_only((left, rest)))
    left = rest
  }
}

// `left` has the balls that are still to be added, before this one and after it.
inline fn add_ball(
  edit histogram: [Int],
  bins: Bins,
  cell: boards.Cell,
  weight: Int,
  left: ProofOnly<(u64, u64)>,
) {
  require histogram.size == bin_count
  proved require has_bit(left.0, cell),
    every other in 0..cell_count {
      has_bit(left.1, other) == (has_bit(left.0, other) and other != cell)
    }

  claim every reached: Bin {
    beyond(histogram, reached) + counted(left.1, bins, reached, weight)
      == beyond(old histogram, reached) + counted(left.0, bins, reached, weight)
  } by {
    adds_a_ball(old histogram, histogram, left.0, left.1, cell, bins, reached, weight)
  }

  histogram[bins[cell]] += weight
}

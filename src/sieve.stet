// Bounds from below the weight that each position in a lineup leaves open, so tightly that few are
// left to score. It visits each ball once, however many defenders there are.
//
// The court is cut into sectors around the defenders. A ball is at least as far from a defender as
// it is ahead of them in its sector's direction. So they can only dig it if they've advanced far
// enough that way, and one histogram of how far that is answers for all of them.
import masks
import parallel
import ./boards { Board, Volley, vector_count }
import ./candidates { Lineup }
import ./changes { Change, follow_shot }
import ./defense { Team }
import ./lanes { Floats, lane_count }
import ./matchup { Matchup }
import ./tally { Tally, totals }
import ./tiles { Tile, slack_mm }

const sectors_per_quarter = 24
const sector_count = 4 * sectors_per_quarter
const bin_count = 768

type Bin = i32 where 0 <= it < bin_count

// Returns a bound for each blocker, and within that for each defender. The work is cut into this
// many parts, for different cores.
pub fn least_scores(matchup: Matchup, lineup: Lineup, parts: Size) -> List<List<Int>> {
  // The copy gives back the room that a band's tiles didn't need.
  bands = parallel.filled_by(
    tiles.band_count(matchup, boards.side),
    band => copy tiles.in_band(matchup, lineup.zone, boards.side, band)[..],
  )

  (x, y) = (lineup.zone.defender_x.middle(), lineup.zone.defender_y.middle())
  var sectors = List.filled(sector_count, List<TileId>())
  for band, band_tiles in bands {
    for index, tile in band_tiles {
      sectors[sector_of(tile.x.middle() - x, tile.y.middle() - y)].push(TileId {
        band: u8(band),
        index: u8(index),
      })
    }
  }

  offsets = Offsets {
    across: lineup.defenders.map(place => F32(place.x) - x),
    along: lineup.defenders.map(place => F32(place.y) - y),
  }

  tallies = parallel.filled_by(parts, part => {
    var sums = Tally(lineup.blockers.size, lineup.defenders.size)
    for sector in part..sector_count by parts {
      if sectors[sector].is_empty() { continue }
      add_sector(edit sums, matchup, lineup, offsets, sector, bands, sectors[sector])
    }

    sums
  })

  totals(tallies, lineup, proof_only(lineup.defenders.size))
}

data TileId { band: u8, index: u8 }

// From the middle of the defenders' zone to each of them.
data Offsets { across: List<F32>, along: List<F32> }

// Each quarter's sectors cut the side of a diamond evenly, which needs no angles.
inline fn sector_of(across: F32, along: F32) -> Size {
  share = along.abs() / (across.abs() + along.abs() + 1)
  quarter = Int(across < 0) + 2 * Int(along < 0)
  quarter * sectors_per_quarter
    + (share * sectors_per_quarter).to_int_clamped(0, sectors_per_quarter - 1)
}

fn direction_of(sector: Size) -> (F32, F32) {
  quarter = sector / sectors_per_quarter
  share = (F32(sector % sectors_per_quarter) + 0.5) / sectors_per_quarter
  length = (share * share + (1 - share) * (1 - share)).sqrt()
  (across, along) = ((1 - share) / length, share / length)
  (if quarter % 2 == 1 { -across } else { across }, if quarter >= 2 { -along } else { along })
}

// Spreads the defenders' advances over the bins, apart from a vector's worth at each end.
data Scale { bins_per_mm: F32, bin_of_zero: F32 }

inline fn Scale.new(advances: [F32]) -> Scale {
  least = advances.min() else panic("there's a defender")
  most = advances.max() else panic("there's a defender")
  bins_per_mm = (bin_count - 2 * lane_count - 1) / (most - least + 1)
  Scale { bins_per_mm, bin_of_zero: lane_count - least * bins_per_mm }
}

inline fn Scale.bin(self, advance: F32) -> Bin {
  i32(advance.mul_add(@bins_per_mm, @bin_of_zero).to_int_clamped(0, bin_count - 1))
}

simd fn add_sector(
  edit sums: Tally,
  matchup: Matchup,
  lineup: Lineup,
  offsets: Offsets,
  sector: Size,
  bands: [List<Tile>],
  ids: [TileId],
) {
  (across, along) = direction_of(sector)
  advances = List.filled_by(
    lineup.defenders.size,
    k => offsets.across[k] * across + offsets.along[k] * along,
  )
  scale = Scale(advances)

  // Like a Tally, these have what each blocker adds to the one before. Most add nothing.
  var histograms = List.filled(lineup.blockers.size, List<Int>()), scratch = List<Change>()
  for id in ids {
    tile = bands[id.band][id.index]
    board = Board(matchup, tile)
    depths =
      board.depths(lineup.zone.defender_x.middle(), lineup.zone.defender_y.middle(), across, along)
    tile.each_shot(matchup, (rank, weight) => {
      volley = follow_shot(matchup, lineup, tile, board, rank, :never_early, edit scratch)
      if rank >= tile.first_undug { return sums.add_for_all(scratch, weight) }
      if scratch.is_empty() { return }
      bins = bins_to_dig(matchup.team, scale, depths, volley)
      for change in scratch {
        edit histogram = histograms[change.blocker]
        if histogram.is_empty() { histogram = List.filled(bin_count, 0) }
        add_balls(edit histogram, bins, change.now & ~change.before, weight)
        add_balls(edit histogram, bins, change.before & ~change.now, -weight)
      }
    })
  }

  reached = advances.map(advance => scale.bin(advance))
  for blocker, edit histogram in histograms {
    if histogram.is_empty() { continue }
    var beyond = 0
    for bin in reverse 0..bin_count { beyond += replace(edit histogram[bin], beyond) }
    for defender, edit sum in sums.by_defender[blocker] { sum += histogram[reached[defender]] }
  }
}

// For each ball, the least that a defender must have advanced to dig it.
inline fn bins_to_dig(
  team: Team,
  scale: Scale,
  depths: [Floats; vector_count],
  volley: Volley,
) -> [Bin; 64] {
  (reach, mm_per_ms) = (F32(team.reach.units) + slack_mm, F32(team.speed.units) / 1000)
  var bins: [Bin; 64] = [0; 64]
  for v in 0..vector_count {
    for k in 0..lane_count {
      range = F32(max(volley.times[v][k] - i32(team.reaction.units), 0)).mul_add(mm_per_ms, reach)

      // Each lane has its own bins at the ends, so that additions there don't wait for each other.
      bins[v * lane_count + k] =
        min(max(scale.bin(depths[v][k] - range), i32(k)), bin_count - 1 - i32(k))
    }
  }

  bins
}

inline fn add_balls(edit histogram: [Int], bins: [Bin; 64], cells: u64, weight: Int) {
  require histogram.size == bin_count

  if cells == ~0 {
    for bin in bins { histogram[bin] += weight }
    return
  }

  var left = cells
  while left != 0 {
    histogram[bins[masks.first_set_bit(left)]] += weight
    left = masks.clear_first_set_bit(left)
  }
}

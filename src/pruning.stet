// Narrows the positions down to those that could be the best, by bounds on ever smaller regions.
//
// Only the test of a bound against a known score can drop a position. The sizes here were found by
// timing, and can't change the answer.
import parallel
import ./bounds { Pairings }
import ./candidates { Candidates, Region, hull }
import ./lanes { lane_count }
import ./matchup { Matchup }
import ./sieve
import ./stations { Count, Span }
import ./tiles { TileSide }

const first_squares_per_side = 8
const least_square_cells = 4
const max_lot_size = 1024
const max_blocker_vectors = 4

// The sieve has a histogram for each blocker, and saves nothing for a few defenders.
const max_sifted_blockers = 32
const min_sifted_defenders = 64
const max_sifted_defenders = 4096

// Returns regions that hold every position whose open weight is at most `limit`.
pub fn contenders(matchup: Matchup, candidates: Candidates, limit: Int) -> List<Region> {
  (all, step) = (candidates.all(), Int(candidates.defender_xs.step))
  var regions: List<Region> = [all], square = 1
  while square * first_squares_per_side < max(all.xs.size(), all.ys.size()) { square *= 2 }
  loop {
    decreases square

    lots = into_lots(regions, square, max_lot_size * square * square)
    side = tile_side(matchup, (square - 1) * step)
    regions = parallel
      .map(
        lots,
        lot => survivors(matchup, candidates, lot, square, side, tiles.parts_for(lots.size), limit),
      )
      .flatten()
    if square == 1 or square / 2 * step < least_square_cells * matchup.attack.grid.cell_size.units {
      break
    }

    square /= 2
  }

  lots = into_lots(regions, min(square, 4), max_sifted_defenders)
  parallel
    .map(lots, lot => sift(matchup, candidates, lot, tiles.parts_for(lots.size), limit))
    .flatten()
}

// Keeps each defender who has a bound within the limit, with just the blockers that do.
fn sift(
  matchup: Matchup,
  candidates: Candidates,
  lot: [Region],
  parts: Size,
  limit: Int,
) -> List<Region> {
  blockers = hull(lot).blockers
  if blockers.size() > max_sifted_blockers or defender_count(lot) < min_sifted_defenders {
    return lot
  }

  singles = squares_of(lot, 1)
  least = sieve.least_scores(matchup, candidates.lineup(singles), parts)
  var regions = List<Region>()
  for defender, region in singles {
    first = least.find_where(scores => scores[defender] <= limit) else continue
    last = least.find_last_where(scores => scores[defender] <= limit) else first
    span = Span { start: Count(blockers.start + first), end: Count(blockers.start + last + 1) }
    regions.push(Region { ..region, blockers: span })
  }

  regions
}

// A bound is loosened in proportion to the player's leeway, and to the square of the tile's side.
// This keeps the two about equal.
fn tile_side(matchup: Matchup, leeway_mm: Int) -> TileSide {
  cell_mm = matchup.attack.grid.cell_size.units
  var side: TileSide = 128
  while side > 4 and (side * cell_mm).pow(2) > 2400 * leeway_mm + 60_000 { side /= 2 }
  side
}

// Keeps each region that has a bound within the limit, with just the blockers that do.
fn survivors(
  matchup: Matchup,
  candidates: Candidates,
  lot: [Region],
  square: Size,
  side: TileSide,
  parts: Size,
  limit: Int,
) -> List<Region> {
  blockers = hull(lot).blockers
  vectors = min(blockers.size().ceil_div(lane_count * square), max_blocker_vectors)
  var stretches = List<Span>(), kept = List<Span?>.filled(lot.size, none)
  blockers.each_part(blockers.size().ceil_div(lane_count * vectors), part => stretches.push(part))
  for chunk in stretches.chunks(lane_count) {
    for index, least in bounds.least_open(matchup, pairings(candidates, chunk, lot), side, parts) {
      for blocker, stretch in chunk {
        if F64(least[blocker]) > F64(limit) or not stretch.overlaps(lot[index].blockers) {
          continue
        }

        kept[index] = stretch.hull(kept[index] else stretch)
      }
    }
  }

  var regions = List<Region>()
  for index, region in lot {
    if kept[index] is some(span) { regions.push(Region { ..region, blockers: span }) }
  }

  regions
}

// The stretches are in order along the net.
fn pairings(candidates: Candidates, stretches: [Span], lot: [Region]) -> Pairings {
  blockers = stretches[0].hull(stretches[stretches.size - 1])
  Pairings {
    zone: candidates.zone(Region { ..hull(lot), blockers }),
    blockers: stretches.map(stretch => candidates.blocker_xs.extent(stretch)),
    defenders: lot.map(
      region => (candidates.defender_xs.extent(region.xs), candidates.defender_ys.extent(region.ys))
    ),
  }
}

fn squares_of(regions: [Region], side: Size) -> List<Region> {
  var squares = List<Region>()
  for region in regions { region.each_square(side, square => squares.push(square)) }
  squares
}

fn defender_count(regions: [Region]) -> Size { regions.sum(region => region.defender_count()) }

// Cuts regions into squares, and groups those whose defenders are neighbors, since they have the
// same few shots to look at. A lot has room for a vector of squares.
pub fn into_lots(regions: [Region], side: Size, max_defenders: Size) -> List<List<Region>> {
  require max_defenders >= lane_count * side * side

  group(squares_of(regions, side), max_defenders)
}

fn group(take regions: List<Region>, max_defenders: Size) -> List<List<Region>> {
  (whole, defenders) = (hull(regions), defender_count(regions))
  is_compact = defenders <= max_defenders
    and whole.defender_count() <= 2 * defenders
    and regions.any(region => whole.blockers.size() <= 2 * region.blockers.size() + 2)
  if is_compact or regions.size <= lane_count { return [regions] }

  is_wide = whole.xs.size() > whole.ys.size()
  var first = List<Region>(), second = List<Region>()
  for region in regions {
    (part, span) = if is_wide { (region.xs, whole.xs) } else { (region.ys, whole.ys) }
    if part.start + part.end < span.start + span.end {
      first.push(region)
    } else {
      second.push(region)
    }
  }

  group(first, max_defenders) + group(second, max_defenders)
}

const samples_per_side = 8

// Returns a position that's likely to be among the best, by closing in on the lowest of some
// samples.
pub fn guess(matchup: Matchup, candidates: Candidates) -> Region {
  var window = candidates.all()
  loop {
    decreases window.blockers.size() + window.xs.size() + window.ys.size()

    blockers = window.blockers.samples(lane_count)
    lot = window.ys.samples(samples_per_side)
      .flat_map(ys => window.xs.samples(samples_per_side).map(xs => Region { ..window, xs, ys }))
    side = tile_side(matchup, window.xs.size() / 3 * candidates.defender_xs.step)
    estimates =
      bounds.least_open(matchup, pairings(candidates, blockers, lot), side, tiles.parts_for(1))
    defender = estimates.find_min_by(least => lanes.least(least)) else panic("there's a sample")
    blocker = estimates[defender][..blockers.size].find_min_by(least => least)
      else panic("there's a sample")
    best = Region { ..lot[defender], blockers: blockers[blocker] }
    if blockers.size == window.blockers.size() and lot.size == window.defender_count() {
      return best
    }

    window = Region {
      blockers: candidates.blocker_xs.around(
        best.blockers.start,
        window.blockers.size().ceil_div(3),
      ),
      xs: candidates.defender_xs.around(best.xs.start, window.xs.size().ceil_div(3)),
      ys: candidates.defender_ys.around(best.ys.start, window.ys.size().ceil_div(3)),
    }
  }
}

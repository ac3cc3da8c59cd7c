// Narrows the positions down to those that could be the best, by bounds on ever smaller regions.
//
// Only the test of a bound against a known score can drop a position. The sizes here were found by
// timing, and can't change the answer.
import parallel
import ./bounds { Pairings, TileSide }
import ./candidates { Candidates, Region, hull }
import ./lanes { lane_count }
import ./matchup { Matchup }
import ./stations { Span }
import ./tiles

const first_squares_per_side = 8
const max_lot_size = 1024
const max_blocker_vectors = 4

// Returns regions that hold every position whose open weight is at most `limit`.
pub fn contenders(matchup: Matchup, candidates: Candidates, limit: Int) -> List<Region> {
  all = candidates.all()
  var regions: List<Region> = [all], square = 1
  while square * first_squares_per_side < max(all.xs.size(), all.ys.size()) { square *= 2 }
  while square >= 1 {
    var squares = List<Region>()
    for region in regions { region.each_square(square, part => squares.push(part)) }
    lots = into_lots(squares, max_lot_size)
    side = tile_side(matchup, (square - 1) * candidates.defender_xs.step)
    regions = parallel
      .map(
        lots,
        lot => survivors(matchup, candidates, lot, square, side, tiles.parts_for(lots.size), limit),
      )
      .flatten()
    square /= 2
  }

  regions
}

// A bound is loosened in proportion to the player's leeway, and to the square of the tile's side.
// This keeps the two about equal.
fn tile_side(matchup: Matchup, leeway_mm: Int) -> TileSide {
  cell_mm = matchup.attack.grid.cell_size.units
  var side: TileSide = 128
  while side > 4 and (side * cell_mm).pow(2) > 2400 * leeway_mm + 60_000 { side /= 2 }
  side
}

// Keeps each region that has a bound within the limit, with just the blockers that do.
fn survivors(
  matchup: Matchup,
  candidates: Candidates,
  lot: [Region],
  square: Size,
  side: TileSide,
  parts: Size,
  limit: Int,
) -> List<Region> {
  blockers = hull(lot).blockers
  vectors = min(blockers.size().ceil_div(lane_count * square), max_blocker_vectors)
  var stretches = List<Span>(), kept = List<Span?>.filled(lot.size, none)
  blockers.each_part(blockers.size().ceil_div(lane_count * vectors), part => stretches.push(part))
  for chunk in stretches.chunks(lane_count) {
    for index, least in bounds.least_open(matchup, pairings(candidates, chunk, lot), side, parts) {
      for blocker, stretch in chunk {
        if F64(least[blocker]) > F64(limit) { continue }
        kept[index] = stretch.hull(kept[index] else stretch)
      }
    }
  }

  var regions = List<Region>()
  for index, region in lot {
    if kept[index] is some(span) { regions.push(Region { ..region, blockers: span }) }
  }

  regions
}

// The stretches are in order along the net.
fn pairings(candidates: Candidates, stretches: [Span], lot: [Region]) -> Pairings {
  blockers = stretches[0].hull(stretches[stretches.size - 1])
  Pairings {
    zone: candidates.zone(Region { ..hull(lot), blockers }),
    blockers: stretches.map(stretch => candidates.blocker_xs.extent(stretch)),
    defenders: lot.map(
      region => (candidates.defender_xs.extent(region.xs), candidates.defender_ys.extent(region.ys))
    ),
  }
}

// Groups regions whose defenders are neighbors, since those have the same few shots to look at.
pub fn into_lots(take regions: List<Region>, max_size: Size) -> List<List<Region>> {
  whole = hull(regions)
  is_compact = whole.defender_count() <= 2 * regions.sum(region => region.defender_count())
  if regions.size <= lane_count or (regions.size <= max_size and is_compact) { return [regions] }

  is_wide = whole.xs.size() > whole.ys.size()
  var first = List<Region>(), second = List<Region>()
  for region in regions {
    (part, span) = if is_wide { (region.xs, whole.xs) } else { (region.ys, whole.ys) }
    if part.start + part.end < span.start + span.end {
      first.push(region)
    } else {
      second.push(region)
    }
  }

  into_lots(first, max_size) + into_lots(second, max_size)
}

const samples_per_side = 8

// Returns a position that's likely to be among the best, by closing in on the lowest of some
// samples.
pub fn guess(matchup: Matchup, candidates: Candidates) -> Region {
  var window = candidates.all()
  loop {
    decreases window.blockers.size() + window.xs.size() + window.ys.size()

    blockers = window.blockers.samples(lane_count)
    lot = window.ys.samples(samples_per_side)
      .flat_map(ys => window.xs.samples(samples_per_side).map(xs => Region { ..window, xs, ys }))
    side = tile_side(matchup, window.xs.size() / 3 * candidates.defender_xs.step)
    estimates =
      bounds.least_open(matchup, pairings(candidates, blockers, lot), side, tiles.parts_for(1))
    defender = estimates.find_min_by(least => lanes.least(least)) else panic("there's a sample")
    blocker = estimates[defender][..blockers.size].find_min_by(least => least)
      else panic("there's a sample")
    best = Region { ..lot[defender], blockers: blockers[blocker] }
    if blockers.size == window.blockers.size() and lot.size == window.defender_count() {
      return best
    }

    window = Region {
      blockers: candidates.blocker_xs.around(
        best.blockers.start,
        window.blockers.size().ceil_div(3),
      ),
      xs: candidates.defender_xs.around(best.xs.start, window.xs.size().ceil_div(3)),
      ys: candidates.defender_ys.around(best.ys.start, window.ys.size().ceil_div(3)),
    }
  }
}

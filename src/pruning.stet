// Narrows the positions down to those that could be the best, by bounds on ever smaller regions.
//
// A position is only dropped if its bound is above another's exact score, so ties are kept. The
// sizes here were found by timing, and can't change the answer.
import parallel
import ./bounds
import ./candidates { Candidates, Region, defender_count, hull, squares_of }
import ./lanes { lane_count }
import ./lots { Lot }
import ./matchup { Matchup }
import ./scouting { Guess }
import ./sieve
import ./stations { Count, Span }

// The rounds end before a square would have both fewer cells and fewer stations on a side than
// these.
const last_square_cells = 4
const last_square_stations = 8

const first_squares_per_side = 4
const max_squares_in_lot = 1024
const max_blocker_vectors = 4

// The sieve has a histogram and a row of scores for each blocker. It saves nothing for a few
// defenders, or a few cells.
const max_sifted_blockers = 32
const min_sifted_cells = 2500
const min_sifted_defenders = 64
const max_sifted_defenders = 4096

// Returns regions that hold every position with the least open weight.
pub fn contenders(matchup: Matchup, candidates: Candidates, cores: Size) -> List<Region> {
  all = candidates.all()
  var regions: List<Region> = [all], guess = scouting.guess(matchup, candidates, all, cores)
  for square in square_sides(matchup, candidates) {
    round = lots.of(regions, square, max_squares_in_lot * square * square)
    verdicts = parallel.map(
      round,
      lot => judge(matchup, candidates, lot, square, guess, cores.ceil_div(round.size)),
    )
    regions = verdicts.flat_map(verdict => verdict.kept)
    if better_lead(verdicts, guess) is some(lead) {
      guess = guess.improved(matchup, candidates, lead, cores)
    }
  }

  last = lots.of(regions, 16, max_sifted_defenders)
  parallel
    .map(last, lot => sift(matchup, candidates, lot, guess.open_weight, cores.ceil_div(last.size)))
    .flatten()
}

// How many of the defender's stations are on the side of a region, in each round.
fn square_sides(matchup: Matchup, candidates: Candidates) -> List<Size> {
  stations = max(candidates.defender_xs.count, candidates.defender_ys.count)
  least_mm = last_square_cells * matchup.attack.grid.cell_size.units
  var sides = List<Size>(), side: Size = 1
  while side * first_squares_per_side < stations {
    if side >= last_square_stations or side * candidates.defender_xs.step >= least_mm {
      sides.push(side)
    }

    side *= 2
  }

  sides.push(side)
  sides.reversed()
}

data Verdict {
  kept: List<Region> = [],
  lead: Region,  // It has the lowest bound.
  lead_bound: F32 = F32.infinity(),
  guess_bound: F32 = F32.infinity(),  // That of the guess's region, if it's in this lot.
}

// Keeps each region that may be as good as the guess, with just the blockers that may.
fn judge(
  matchup: Matchup,
  candidates: Candidates,
  lot: Lot,
  square: Size,
  guess: Guess,
  cores: Size,
) -> Verdict {
  side = bounds.tile_side(matchup, (square - 1) * candidates.defender_xs.step)
  var verdict = Verdict { lead: lot[0] }, blockers = List<Span?>.filled(lot.size, none)
  for stretches in stretches_of(hull(lot).blockers, square).chunks(lane_count) {
    table = bounds.least_open(matchup, candidates.pairings(stretches, lot), side, cores)
    for index, least in table {
      for k, stretch in stretches {
        region = Region { ..lot[index], blockers: stretch }
        if F64(least[k]) > F64(guess.open_weight) or not region.overlaps(lot[index]) { continue }
        blockers[index] = region.blockers.hull(blockers[index] else region.blockers)
        if least[k] < verdict.lead_bound { (verdict.lead, verdict.lead_bound) = (region, least[k]) }
        if region.overlaps(guess.region) { verdict.guess_bound = least[k] }
      }
    }
  }

  for index, region in lot {
    if blockers[index] is some(span) { verdict.kept.push(Region { ..region, blockers: span }) }
  }

  verdict
}

// Cuts the blockers as finely as the defenders, within a few vectors, and fills those vectors.
fn stretches_of(blockers: Span, square: Size) -> List<Span> {
  vectors = min(blockers.size().ceil_div(lane_count * square), max_blocker_vectors)
  var stretches = List<Span>()
  blockers.each_part(blockers.size().ceil_div(lane_count * vectors), part => stretches.push(part))
  stretches
}

// The guess's own region shows how loose a round's bounds are. One that's twice as far below its
// score probably holds a better position.
fn better_lead(verdicts: [Verdict], guess: Guess) -> Region? {
  lowest = try verdicts.min_by(verdict => verdict.lead_bound)
  own = try verdicts.min_by(verdict => verdict.guess_bound)
  score = F32(guess.open_weight)
  if score - lowest.lead_bound > 2 * (score - own.guess_bound) { lowest.lead } else { none }
}

// Keeps each defender who has a bound within the limit, with just the blockers that do.
fn sift(
  matchup: Matchup,
  candidates: Candidates,
  lot: Lot,
  limit: Int,
  cores: Size,
) -> List<Region> {
  blockers = hull(lot).blockers
  if matchup.attack.grid.cell_count() < min_sifted_cells
      or blockers.size() > max_sifted_blockers
      or defender_count(lot) < min_sifted_defenders {
    return lot
  }

  singles = squares_of(lot, 1)
  least = sieve.least_scores(matchup, candidates.lineup(singles), cores)
  var kept = List<Region>()
  for defender, region in singles {
    first = least.find_where(scores => scores[defender] <= limit) else continue
    last = least.find_last_where(scores => scores[defender] <= limit) else first
    span = Span { start: Count(blockers.start + first), end: Count(blockers.start + last + 1) }
    kept.push(Region { ..region, blockers: span })
  }

  kept
}

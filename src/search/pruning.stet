// Narrows the positions down to those that could be the best, by bounds on ever smaller regions.
//
// A position is only dropped if its bound is above another's exact score, so ties are kept. The
// sizes here were found by timing, and can't change the answer.
import parallel
import ../scores/bounds { rules_out }
import ../scores/pooling
import ../scores/tiles
import ../vectors/contest { Contest }
import ../vectors/lanes { Floats, lane_count }
import ./candidates { Candidates, Pick, Region, covers, defender_count, hull, squares_of }
import ./guesses { Guess, is_a_score }
import ./lots { Lot }
import ./stations { Count, Span }

// The rounds end before a square would have both fewer cells and fewer stations on a side than
// these.
const last_square_cells = 4
const last_square_stations = 8

const first_squares_per_side = 4
const max_squares_in_lot = 1024
const max_blocker_vectors = 4

// The sieve has a histogram and a row of scores for each blocker. It saves nothing for a few
// defenders, or a few cells.
const max_sifted_blockers = 32
const min_sifted_cells = 2500
const min_sifted_defenders = 64
const max_sifted_defenders = 4096

// The side of the largest squares of which a whole vector fits in `max_sifted_defenders`.
const sifted_square_stations = 16

// `limit` is some position's score, and the regions hold every position that's as good.
pub data Contenders { regions: List<Region>, limit: Int }

pub spec fn is_as_good(contest: Contest, candidates: Candidates, pick: Pick, limit: Int) -> Bool {
  contest.open_weight(candidates.position(pick)) <= limit
}

pub fn contenders(contest: Contest, candidates: Candidates, workers: Size) -> Contenders {
  claim is_a_score(contest, candidates, result.limit)
  claim every pick: Pick {
    if candidates.all().has(pick) and is_as_good(contest, candidates, pick, result.limit) {
      covers(result.regions, pick)
    }
  }

  all = candidates.all()
  var regions: List<Region> = [all], guess = guesses.guess(contest, candidates, all, workers)
  for square in square_sides(contest, candidates) {
    // The guess only gets better, so a position that one round drops stays worse than it.
    invariant every pick: Pick {
      if all.has(pick) and is_as_good(contest, candidates, pick, guess.open_weight) {
        covers(regions, pick)
      }
    }

    (kept, lead) = judge_all(contest, candidates, regions, square, guess, workers)
    regions = kept
    if lead is some(better) { guess = guess.improved(contest, candidates, better, workers) }
  }

  limit = guess.open_weight
  Contenders { regions: sift_all(contest, candidates, regions, limit, workers), limit }
}

// One round. Returns the regions that it keeps, and any that's worth a new guess.
fn judge_all(
  contest: Contest,
  candidates: Candidates,
  regions: [Region],
  square: Size,
  guess: Guess,
  workers: Size,
) -> (List<Region>, Region?) {
  claim every pick: Pick {
    if covers(regions, pick) and is_as_good(contest, candidates, pick, guess.open_weight) {
      covers(result.0, pick)
    }
  }

  round = lots.of(regions, square, max_squares_in_lot * square * square)
  verdicts = parallel.map(
    round,
    lot => judge(contest, candidates, lot, square, guess, workers.ceil_div(round.size)),
  )

  var kept = List<Region>()
  for index, verdict in verdicts {
    invariant every pick: Pick {
      every done in 0..index {
        if covers(verdicts[done].kept, pick) { covers(kept, pick) }
      }
    }

    kept.extend(verdict.kept)
  }

  (kept, better_lead(verdicts, guess))
}

fn sift_all(
  contest: Contest,
  candidates: Candidates,
  regions: [Region],
  limit: Int,
  workers: Size,
) -> List<Region> {
  claim every pick: Pick {
    if covers(regions, pick) and is_as_good(contest, candidates, pick, limit) {
      covers(result, pick)
    }
  }

  last = lots.of(regions, sifted_square_stations, max_sifted_defenders)
  sifted =
    parallel.map(last, lot => sift(contest, candidates, lot, limit, workers.ceil_div(last.size)))

  var kept = List<Region>()
  for index, part in sifted {
    invariant every pick: Pick {
      every done in 0..index {
        if covers(sifted[done], pick) { covers(kept, pick) }
      }
    }

    kept.extend(part)
  }

  kept
}

// How many of the defender's stations are on the side of a region, in each round.
fn square_sides(contest: Contest, candidates: Candidates) -> List<Size> {
  stations = max(candidates.defender_xs.count, candidates.defender_ys.count)
  least_mm = last_square_cells * contest.sheet.grid.cell_size.units
  var sides = List<Size>(), side: Size = 1
  while side * first_squares_per_side < stations {
    if side >= last_square_stations or side * candidates.defender_xs.step >= least_mm {
      sides.push(side)
    }

    side *= 2
  }

  sides.push(side)
  sides.reversed()
}

data Verdict {
  kept: List<Region> = [],
  lead: Region,  // It has the lowest bound.
  lead_bound: F32 = F32.infinity(),
  guess_bound: F32 = F32.infinity(),  // That of the guess's region, if it's in this lot.
}

// Keeps each region that may be as good as the guess, with just the blockers that may.
fn judge(
  contest: Contest,
  candidates: Candidates,
  lot: Lot,
  square: Size,
  guess: Guess,
  workers: Size,
) -> Verdict {
  claim every pick: Pick {
    if covers(lot, pick) and is_as_good(contest, candidates, pick, guess.open_weight) {
      covers(result.kept, pick)
    }
  }

  side = bounds.tile_side(contest.sheet.grid, (square - 1) * candidates.defender_xs.step)
  whole = hull(lot).blockers
  size = stretch_size(whole, square)
  var verdict = Verdict { lead: lot[0] }
  var blockers = List<Span?>.filled(lot.size, none)
  var start = whole.start
  while start < whole.end {
    invariant every pick: Pick {
      every index, region in lot {
        if region.has(pick)
            and pick.blocker < start
            and is_as_good(contest, candidates, pick, guess.open_weight) {
          keeps(blockers[index], pick.blocker)
        }
      }
    }

    vector = whole.part(start, lane_count * size)
    verdict.judge_vector(
      edit blockers,
      contest,
      candidates,
      lot,
      stretches_of(vector, size),
      guess,
      side,
      workers,
    )
    start = vector.end
  }

  verdict.kept = with_blockers(lot, blockers)
  verdict
}

spec fn keeps(blockers: Span?, blocker: Int) -> Bool {
  blockers is some(span) and span.has(blocker)
}

// Adds to each region's blockers the stretches that no bound rules out.
fn Verdict.judge_vector(
  edit self,
  edit blockers: [Span?],
  contest: Contest,
  candidates: Candidates,
  lot: [Region],
  stretches: [Span],
  guess: Guess,
  side: tiles.TileSide,
  workers: Size,
) {
  require blockers.size == lot.size

  claim every pick: Pick {
    every index in 0..lot.size {
      if keeps((old blockers)[index], pick.blocker) { keeps(blockers[index], pick.blocker) }
    }
  }

  claim every pick: Pick {
    every index, region in lot {
      every stretch in stretches {
        if region.has(pick)
            and stretch.has(pick.blocker)
            and is_as_good(contest, candidates, pick, guess.open_weight) {
          keeps(blockers[index], pick.blocker)
        }
      }
    }
  }

  pairings = candidates.pairings(stretches, lot)
  table = pooling.region_bounds(contest, pairings, side, workers)
  for index, region in lot {
    invariant every pick: Pick {
      every done in 0..index {
        every stretch in stretches {
          if lot[done].has(pick)
              and stretch.has(pick.blocker)
              and is_as_good(contest, candidates, pick, guess.open_weight) {
            keeps(blockers[done], pick.blocker)
          }
        }
      }
    }

    least = table[index]

    @judge_region(edit blockers[index], region, stretches, least, guess)
  }
}

inline fn Verdict.judge_region(
  edit self,
  edit blockers: Span?,
  whole: Region,
  stretches: [Span],
  least: Floats,
  guess: Guess,
) {
  require stretches.size <= lane_count

  claim every pick: Pick {
    if keeps(old blockers, pick.blocker) { keeps(blockers, pick.blocker) }
  }

  claim every pick: Pick {
    every k, stretch in stretches {
      if whole.has(pick)
          and stretch.has(pick.blocker)
          and not rules_out(least[k], guess.open_weight) {
        keeps(blockers, pick.blocker)
      }
    }
  }

  for k, stretch in stretches {
    region = Region { ..whole, blockers: stretch }
    if rules_out(least[k], guess.open_weight) or not region.overlaps(whole) { continue }
    blockers = stretch.hull(blockers else stretch)
    if least[k] < @lead_bound { (@lead, @lead_bound) = (region, least[k]) }
    if region.overlaps(guess.region) { @guess_bound = least[k] }
  }
}

// Keeps the regions that have some blockers left, with just those.
fn with_blockers(regions: [Region], blockers: [Span?]) -> List<Region> {
  require blockers.size == regions.size

  claim every pick: Pick {
    every index, region in regions {
      if region.has(pick) and keeps(blockers[index], pick.blocker) { covers(result, pick) }
    }
  }

  var kept = List<Region>()
  for index, region in regions {
    if blockers[index] is some(span) { kept.push(Region { ..region, blockers: span }) }
  }

  kept
}

// Cuts the blockers as finely as the defenders, within a few vectors, and fills those vectors.
fn stretch_size(blockers: Span, square: Size) -> Size {
  vectors = min(blockers.size().ceil_div(lane_count * square), max_blocker_vectors)
  blockers.size().ceil_div(lane_count * vectors)
}

fn stretches_of(blockers: Span, size: Size) -> List<Span> {
  require size > 0

  claim every blocker in blockers.start..blockers.end {
    any stretch in result { stretch.has(blocker) }
  }

  var stretches = List<Span>(), start = blockers.start
  while start < blockers.end {
    next = blockers.part(start, size)
    stretches.push(next)
    start = next.end
  }

  stretches
}

// The guess's own region shows how loose a round's bounds are. One that's twice as far below its
// score probably holds a better position.
fn better_lead(verdicts: [Verdict], guess: Guess) -> Region? {
  lowest = try verdicts.min_by(verdict => verdict.lead_bound)
  own = try verdicts.min_by(verdict => verdict.guess_bound)
  score = F32(guess.open_weight)
  if score - lowest.lead_bound > 2 * (score - own.guess_bound) { lowest.lead } else { none }
}

// Keeps each defender who has a bound within the limit, with just the blockers that do.
fn sift(
  contest: Contest,
  candidates: Candidates,
  lot: Lot,
  limit: Int,
  workers: Size,
) -> List<Region> {
  claim every pick: Pick {
    if covers(lot, pick) and is_as_good(contest, candidates, pick, limit) { covers(result, pick) }
  }

  if not is_worth_sifting(contest, lot) { return lot }
  singles = squares_of(lot, 1)
  (lineup, start) = (candidates.lineup(singles), hull(singles).blockers.start)
  least = pooling.position_bounds(contest, lineup, workers)
  blockers =
    List.filled_by(singles.size, defender => blockers_within(least, defender, limit, start))

  with_blockers(singles, blockers)
}

fn is_worth_sifting(contest: Contest, lot: Lot) -> Bool {
  contest.sheet.grid.cell_count() >= min_sifted_cells
    and hull(lot).blockers.size() <= max_sifted_blockers
    and defender_count(lot) >= min_sifted_defenders
}

// The first row of `least` is for the blocker at `start`.
fn blockers_within(least: [List<Int>], defender: Size, limit: Int, start: Count) -> Span? {
  proved require every scores in least { defender < scores.size }

  claim every row, scores in least {
    if scores[defender] <= limit { keeps(result, start + row) }
  }

  first = try least.find_where(scores => scores[defender] <= limit)
  last = least.find_last_where(scores => scores[defender] <= limit) else first
  Span { start: Count(start + first), end: Count(start + last + 1) }
}

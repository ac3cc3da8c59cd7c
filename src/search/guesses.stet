// Finds a good position quickly, so that the search has a score to beat.
import ../model/defense { Position }
import ../scores/bounds
import ../scores/pooling
import ../vectors/contest { Contest }
import ../vectors/lanes { lane_count }
import ./candidates { Candidates, Region }

const samples_per_side = 8
const zoom = 4

// A region of one position, and its exact score.
pub data Guess { region: Region, open_weight: Int }

pub spec fn is_a_score(contest: Contest, candidates: Candidates, weight: Int) -> Bool {
  any position: Position {
    candidates.has(position) and contest.open_weight(position) == weight
  }
}

// Looks at the window, and then ever more closely around the sample that has the lowest bound.
pub fn guess(contest: Contest, candidates: Candidates, window: Region, workers: Size) -> Guess {
  decreases window.blockers.size() + window.xs.size() + window.ys.size()

  claim is_a_score(contest, candidates, result.open_weight)

  blockers = window.blockers.samples(lane_count)
  defenders = window.ys.samples(samples_per_side).flat_map(ys => {
    window.xs.samples(samples_per_side).map(xs => Region { ..window, xs, ys })
  })

  side = bounds.tile_side(contest.sheet.grid, window.xs.size() / zoom * candidates.defender_xs.step)
  estimates =
    pooling.region_bounds(contest, candidates.pairings(blockers, defenders), side, workers)
  defender = estimates.find_min_by(least => lanes.least(least)) else panic("there's a sample")
  blocker = estimates[defender].find_min_by(least => least) else panic("there's a sample")
  best = Region { ..defenders[defender], blockers: blockers[blocker] }
  if blockers.size == window.blockers.size() and defenders.size == window.defender_count() {
    return Guess { region: best, open_weight: score(contest, candidates, best, workers) }
  }

  closer = Region {
    blockers: candidates.blocker_xs.around(best.blockers, window.blockers.size().ceil_div(zoom)),
    xs: candidates.defender_xs.around(best.xs, window.xs.size().ceil_div(zoom)),
    ys: candidates.defender_ys.around(best.ys, window.ys.size().ceil_div(zoom)),
  }

  guess(contest, candidates, closer, workers)
}

fn score(contest: Contest, candidates: Candidates, single: Region, workers: Size) -> Int {
  claim is_a_score(contest, candidates, result)

  lineup = candidates.lineup([single])
  scores = pooling.scores(contest, lineup, workers)
  scores[0][0]
}

// Returns the better of a guess so far and one in or around this region.
pub fn Guess.improved(
  self,
  contest: Contest,
  candidates: Candidates,
  lead: Region,
  workers: Size,
) -> Guess {
  claim result == self
    or (result.open_weight < @open_weight and is_a_score(contest, candidates, result.open_weight))

  window = Region {
    blockers: candidates.blocker_xs.around(
      lead.blockers,
      max(zoom * lead.blockers.size(), lane_count),
    ),
    xs: candidates.defender_xs.around(lead.xs, zoom * lead.xs.size()),
    ys: candidates.defender_ys.around(lead.ys, zoom * lead.ys.size()),
  }

  other = guess(contest, candidates, window, workers)
  if other.open_weight < @open_weight { other } else { self }
}

// What a position leaves open to a sheet is the sum of what it leaves open to each attack. So this
// adds up their scores, and their bounds. Each half of the attacks gets half of the cores.
import parallel
import ./bounds { is_bound }
import ./candidates { Lineup, Pairings }
import ./contest { Contest, open_weight_of }
import ./defense { Position }
import ./lanes { Floats, floats, lane_count }
import ./matchup { Matchup }
import ./scoring
import ./sieve
import ./tiles { TileSide }

// Returns the open weight for each blocker, and within that for each defender.
pub fn scores(contest: Contest, lineup: Lineup, parts: Size) -> List<List<Int>> {
  claim is_table_for(result, lineup)
  claim every blocker, row in result {
    every defender, score in row { score == contest.open_weight(lineup.at(blocker, defender)) }
  }

  pool_tables(contest.matchups, lineup, :scoring, parts)
}

// The same for the sieve's bounds.
pub fn least_scores(contest: Contest, lineup: Lineup, parts: Size) -> List<List<Int>> {
  claim is_table_for(result, lineup)
  claim every blocker, row in result {
    every defender, bound in row { bound <= contest.open_weight(lineup.at(blocker, defender)) }
  }

  pool_tables(contest.matchups, lineup, :sieve, parts)
}

pub spec fn is_table_for(table: [List<Int>], lineup: Lineup) -> Bool {
  table.size == lineup.blockers.size and every row in table { row.size == lineup.defenders.size }
}

type Method = scoring | sieve

spec fn Method.allows(self, found: Int, weight: Int) -> Bool {
  found <= weight and (self is :sieve or found == weight)
}

fn pool_tables(
  matchups: [Matchup],
  lineup: Lineup,
  method: Method,
  parts: Size,
) -> List<List<Int>> {
  require matchups.size > 0
  decreases matchups.size

  claim is_table_for(result, lineup)
  claim every blocker, row in result {
    every defender, found in row {
      method.allows(found, open_weight_of(matchups, lineup.at(blocker, defender)))
    }
  }

  if matchups is [only] {
    return match method {
      :scoring => scoring.scores(only, lineup, parts)
      :sieve => sieve.least_scores(only, lineup, parts)
    }
  }

  (middle, share) = (matchups.size / 2, parts.ceil_div(2))
  (first, second) = parallel.both_complete(
    () => pool_tables(matchups[..middle], lineup, method, share),
    () => pool_tables(matchups[middle..], lineup, method, share),
  )
  add_tables(first, second)
}

simd fn add_tables(take first: List<List<Int>>, second: [List<Int>]) -> List<List<Int>> {
  for blocker, edit row in first {
    more = second[blocker]
    for defender, edit sum in row { sum += more[defender] }
  }

  first
}

// For each of the defender's rectangles, returns a bound for each of the blocker's stretches.
pub fn least_open(
  contest: Contest,
  pairings: Pairings,
  side: TileSide,
  parts: Size,
) -> List<Floats> {
  claim result.size == pairings.defenders.size
  claim every position: Position {
    every defender, least in result {
      every k in 0..lane_count {
        if pairings.has(k, defender, position) { is_bound(least[k], contest.open_weight(position)) }
      }
    }
  }

  pool_bounds(contest.matchups, pairings, side, parts)
}

fn pool_bounds(
  matchups: [Matchup],
  pairings: Pairings,
  side: TileSide,
  parts: Size,
) -> List<Floats> {
  require matchups.size > 0
  decreases matchups.size

  claim result.size == pairings.defenders.size
  claim every position: Position {
    every defender, least in result {
      every k in 0..lane_count {
        if pairings.has(k, defender, position) {
          is_bound(least[k], open_weight_of(matchups, position))
        }
      }
    }
  }

  if matchups is [only] { return bounds.least_open(only, pairings, side, parts) }
  (middle, share) = (matchups.size / 2, parts.ceil_div(2))
  (first, second) = parallel.both_complete(
    () => pool_bounds(matchups[..middle], pairings, side, share),
    () => pool_bounds(matchups[middle..], pairings, side, share),
  )
  List.filled_by(
    first.size,
    defender => floats(k => add_bounds(first[defender][k], second[defender][k])),
  )
}

// It takes off more than rounding can add.
inline fn add_bounds(first: F32, second: F32) -> F32 { (first + second) * (1 - 2 * F32.epsilon()) }

// What a position leaves open to a sheet is the sum of what it leaves open to each attack. So this
// adds up their scores, and their bounds. Each half of the attacks gets half of the workers.
import parallel
import ../model/defense { Position }
import ../search/candidates { Lineup, Pairings }
import ../specs/play { max_total }
import ../specs/series
import ../vectors/contest { Contest, matchups_add_up, open_weight_of }
import ../vectors/lanes { Floats, floats, greater, lane_count }
import ../vectors/matchup { Matchup }
import ./bounds { is_bound, rules_out }
import ./scoring
import ./sieve
import ./tiles { TileSide }

// A long sum of F32s is discounted for its rounding, so many shots get more workers for a bound.
const shots_per_worker = 100

// Returns the open weight for each blocker, and within that for each defender.
pub fn scores(contest: Contest, lineup: Lineup, workers: Size) -> List<List<Int>> {
  claim is_table_for(result, lineup)
  claim every blocker, row in result {
    every defender, score in row { score == contest.open_weight(lineup.at(blocker, defender)) }
  }

  pool_tables(contest.matchups, lineup, :scoring, workers)
}

// Returns the sieve's lower bound for each blocker, and within that for each defender.
pub fn position_bounds(contest: Contest, lineup: Lineup, workers: Size) -> List<List<Int>> {
  claim is_table_for(result, lineup)
  claim every blocker, row in result {
    every defender, bound in row { bound <= contest.open_weight(lineup.at(blocker, defender)) }
  }

  pool_tables(contest.matchups, lineup, :sieve, workers)
}

pub spec fn is_table_for(table: [List<Int>], lineup: Lineup) -> Bool {
  table.size == lineup.blockers.size and every row in table { row.size == lineup.defenders.size }
}

type Method = scoring | sieve

spec fn Method.allows(self, found: Int, weight: Int) -> Bool {
  found <= weight and (self is :sieve or found == weight)
}

fn pool_tables(
  matchups: [Matchup],
  lineup: Lineup,
  method: Method,
  workers: Size,
) -> List<List<Int>> {
  require matchups.size > 0
  decreases matchups.size

  claim is_table_for(result, lineup)
  claim every blocker, row in result {
    every defender, found in row {
      method.allows(found, open_weight_of(matchups, lineup.at(blocker, defender)))
    }
  }

  if matchups is [only] {
    return match method {
      :scoring => scoring.scores(only, lineup, workers)
      :sieve => sieve.position_bounds(only, lineup, workers)
    }
  }

  (middle, share) = (matchups.size / 2, workers.ceil_div(2))
  (first, second) = parallel.both_complete(
    () => pool_tables(matchups[..middle], lineup, method, share),
    () => pool_tables(matchups[middle..], lineup, method, share),
  )
  add_tables(first, second)
}

simd fn add_tables(take first: List<List<Int>>, second: [List<Int>]) -> List<List<Int>> {
  for blocker, edit row in first {
    more = second[blocker]
    for defender, edit sum in row { sum += more[defender] }
  }

  first
}

// For each of the defender's rectangles, returns a lower bound for each of the blocker's stretches.
pub fn region_bounds(
  contest: Contest,
  pairings: Pairings,
  side: TileSide,
  workers: Size,
) -> List<Floats> {
  claim result.size == pairings.defenders.size
  claim every position: Position {
    every defender, least in result {
      every k in 0..lane_count {
        if pairings.has(k, defender, position) { is_bound(least[k], contest.open_weight(position)) }
      }
    }
  }

  prove every position: Position { open_weight_of(contest.matchups, position) <= max_total } by {
    matchups_add_up(contest, position)
    series.total_is_bounded(
      contest.series(position),
      :open_weight,
      contest.series(position).court(),
    )
  }

  pool_bounds(contest.matchups, pairings, side, workers)
}

fn pool_bounds(
  matchups: [Matchup],
  pairings: Pairings,
  side: TileSide,
  workers: Size,
) -> List<Floats> {
  require matchups.size > 0
  decreases matchups.size

  claim result.size == pairings.defenders.size
  claim every position: Position {
    every defender, least in result {
      every k in 0..lane_count {
        if pairings.has(k, defender, position) and open_weight_of(matchups, position) <= max_total {
          is_bound(least[k], open_weight_of(matchups, position))
        }
      }
    }
  }

  if matchups is [only] {
    return bounds.region_bounds(
      only,
      pairings,
      side,
      max(workers, only.shots.size / shots_per_worker),
    )
  }

  (middle, share) = (matchups.size / 2, workers.ceil_div(2))
  (first, second) = parallel.both_complete(
    () => pool_bounds(matchups[..middle], pairings, side, share),
    () => pool_bounds(matchups[middle..], pairings, side, share),
  )
  prove every position: Position {
    every defender in 0..first.size {
      every k in 0..lane_count {
        if pairings.has(k, defender, position) and open_weight_of(matchups, position) <= max_total {
          is_bound(
            add_bounds(first[defender][k], second[defender][k]),
            open_weight_of(matchups, position),
          )
        }
      }
    }
  } by {
    halves_add_up(matchups, middle, position)
    bounds_add_up(
      first[defender][k],
      second[defender][k],
      open_weight_of(matchups[..middle], position),
      open_weight_of(matchups[middle..], position),
    )
  }

  add_bound_tables(first, second)
}

simd fn add_bound_tables(first: [Floats], second: [Floats]) -> List<Floats> {
  require first.size == second.size

  claim result.size == first.size
  claim every defender, least in result {
    every k in 0..lane_count {
      identical(least[k], add_bounds(first[defender][k], second[defender][k]))
    }
  }

  List.filled_by(
    first.size,
    defender => floats(k => add_bounds(first[defender][k], second[defender][k])),
  )
}

// It takes off more than rounding can add.
inline fn add_bounds(first: F32, second: F32) -> F32 {
  sum = greater(first, 0) + greater(second, 0)
  sum * (1 - 4 * F32.epsilon())
}

proof fn bounds_add_up(first: F32, second: F32, first_weight: Int, second_weight: Int) {
  require 0 <= first_weight <= max_total, 0 <= second_weight <= max_total
  require is_bound(first, first_weight), is_bound(second, second_weight)

  claim is_bound(add_bounds(first, second), first_weight + second_weight)

  prove not rules_out(first, first_weight) and not rules_out(second, second_weight)

  sum_is_below(greater(first, 0), greater(second, 0), first_weight, second_weight)
}

proof fn sum_is_below(first: F32, second: F32, first_weight: Int, second_weight: Int) {
  require 0 <= first_weight <= max_total, 0 <= second_weight <= max_total
  require 0 <= first <= 1e19, 0 <= second <= 1e19
  require F64(first) <= F64(first_weight), F64(second) <= F64(second_weight)

  claim F64((first + second) * (1 - 4 * F32.epsilon())) <= F64(first_weight + second_weight)
}

proof fn halves_add_up(matchups: [Matchup], middle: Int, position: Position) {
  spec first = open_weight_of(matchups[..middle], position)
  spec second = open_weight_of(matchups[middle..], position)

  require 0 <= middle <= matchups.size

  claim first >= 0 and second >= 0 and first + second == open_weight_of(matchups, position)

  prove every each in matchups { each.open_weight(position) >= 0 } by {
    play.total_is_bounded(each.play(position), each.play(position).court())
  }
}

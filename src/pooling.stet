// What a position leaves open to a sheet is the sum of what it leaves open to each attack. So this
// adds up their scores, and their bounds.
import ./bounds { is_bound }
import ./candidates { Lineup, Pairings }
import ./contest { Contest }
import ./defense { Position }
import ./lanes { Floats, floats, lane_count }
import ./scoring
import ./sieve
import ./tiles { TileSide }

// Returns the open weight for each blocker, and within that for each defender.
pub fn scores(contest: Contest, lineup: Lineup, parts: Size) -> List<List<Int>> {
  claim is_table_for(result, lineup)
  claim every blocker, row in result {
    every defender, score in row { score == contest.open_weight(lineup.at(blocker, defender)) }
  }

  var sums = scoring.scores(contest.matchups[0], lineup, parts)
  for line in 1..contest.matchups.size {
    add_table(edit sums, scoring.scores(contest.matchups[line], lineup, parts))
  }

  sums
}

// The same for the sieve's bounds.
pub fn least_scores(contest: Contest, lineup: Lineup, parts: Size) -> List<List<Int>> {
  claim is_table_for(result, lineup)
  claim every blocker, row in result {
    every defender, bound in row { bound <= contest.open_weight(lineup.at(blocker, defender)) }
  }

  var sums = sieve.least_scores(contest.matchups[0], lineup, parts)
  for line in 1..contest.matchups.size {
    add_table(edit sums, sieve.least_scores(contest.matchups[line], lineup, parts))
  }

  sums
}

pub spec fn is_table_for(table: [List<Int>], lineup: Lineup) -> Bool {
  table.size == lineup.blockers.size and every row in table { row.size == lineup.defenders.size }
}

simd fn add_table(edit sums: [List<Int>], more: [List<Int>]) {
  for blocker, edit row in sums {
    for defender, edit sum in row { sum += more[blocker][defender] }
  }
}

// For each of the defender's rectangles, returns a bound for each of the blocker's stretches.
pub fn least_open(
  contest: Contest,
  pairings: Pairings,
  side: TileSide,
  parts: Size,
) -> List<Floats> {
  claim result.size == pairings.defenders.size
  claim every position: Position {
    every defender, least in result {
      every k in 0..lane_count {
        if pairings.has(k, defender, position) { is_bound(least[k], contest.open_weight(position)) }
      }
    }
  }

  var sums = bounds.least_open(contest.matchups[0], pairings, side, parts)
  for line in 1..contest.matchups.size {
    more = bounds.least_open(contest.matchups[line], pairings, side, parts)
    for defender, edit least in sums {
      least = floats(k => add_bounds(least[k], more[defender][k]))
    }
  }

  sums
}

// It takes off more than rounding can add.
inline fn add_bounds(first: F32, second: F32) -> F32 { (first + second) * (1 - 2 * F32.epsilon()) }

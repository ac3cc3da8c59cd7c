// Picks the position that leaves the least open. Each one is either ruled out by a bound, or
// scored.
import parallel
import ../chart/chart { Chart }
import ../model/arcs { ContactX }
import ../model/court { side_mm }
import ../model/defense { Position, Team }
import ../model/sheet { Sheet }
import ../scores/pooling
import ../specs/series { Series }
import ../vectors/contest { Contest }
import ./candidates { Candidates, Lineup, Pick, covers }
import ./guesses
import ./lots { Lot }
import ./pruning

// The contenders are cut into squares of defenders, and neighboring squares are scored together in
// a lineup. Small squares keep a lineup compact. Neither size can change the answer.
const lineup_square_stations = 4
const max_lineup_size = 1024

pub data Recommendation { position: Position, chart: Chart }

data Choice { position: Position, open_weight: Int }

// The work is split among this many workers, which can run at the same time.
pub fn recommend(
  sheet: Sheet,
  team: Team,
  candidates: Candidates,
  workers: Size,
) -> Recommendation {
  claim candidates.has(result.position)
  claim result.chart.shows(Series { sheet, team, position: result.position })
  claim is_best(result.position, sheet, team, candidates)

  contest = Contest(sheet, team)
  choice = best_choice(contest, candidates, workers)
  chart = Chart(sheet, team, choice.position)
  if chart.open_weight != choice.open_weight { panic("the search's score isn't the map's") }
  prove every other: Position {
    if is_preferred(contest, choice.position, other) {
      is_no_worse(choice.position, other, sheet, team)
    }
  } by {
    unfold contest.open_weight(other)
  }

  Recommendation { position: choice.position, chart }
}

// Reordering a sheet's attacks changes neither the position nor its map, on any number of workers.
pub proof fn order_is_ignored(
  sheet: Sheet,
  reordered: Sheet,
  team: Team,
  candidates: Candidates,
  workers: (Size, Size),
) {
  require is_permutation(sheet.attacks, reordered.attacks)

  claim if recommend(sheet, team, candidates, workers.0) returns first {
    if recommend(reordered, team, candidates, workers.1) returns second { first == second }
  }

  if recommend(sheet, team, candidates, workers.0) returns first {
    if recommend(reordered, team, candidates, workers.1) returns second {
      only_one_is_best(sheet, reordered, team, candidates, first.position, second.position)
      chart.order_is_ignored(
        first.chart,
        second.chart,
        Series { sheet, team, position: first.position },
        reordered,
      )
    }
  }
}

proof fn only_one_is_best(
  listed: Sheet,
  reordered: Sheet,
  team: Team,
  candidates: Candidates,
  first: Position,
  second: Position,
) {
  require is_permutation(listed.attacks, reordered.attacks)
  require candidates.has(first), is_best(first, listed, team, candidates)
  require candidates.has(second), is_best(second, reordered, team, candidates)

  claim first == second

  sheet.order_is_ignored(listed, reordered)
  series.order_keeps_totals(
    Series { sheet: listed, team, position: first },
    reordered,
    :open_weight,
  )
  series.order_keeps_totals(
    Series { sheet: listed, team, position: second },
    reordered,
    :open_weight,
  )
  prove is_no_worse(first, second, listed, team) and is_no_worse(second, first, reordered, team)
  unfold is_no_odder(first, second, listed.mean_x())
  unfold is_no_odder(second, first, listed.mean_x())
}

pub spec fn is_best(position: Position, sheet: Sheet, team: Team, candidates: Candidates) -> Bool {
  every other: Position {
    if candidates.has(other) { is_no_worse(position, other, sheet, team) }
  }
}

// Whether it leaves less open, or as much and is no odder.
spec fn is_no_worse(position: Position, other: Position, sheet: Sheet, team: Team) -> Bool {
  (own, others) = (
    Series { sheet, team, position }.open_weight(),
    Series { sheet, team, position: other }.open_weight(),
  )
  own < others or (own == others and is_no_odder(position, other, sheet.mean_x()))
}

fn best_choice(contest: Contest, candidates: Candidates, workers: Size) -> Choice {
  claim result.is_scored(contest) and candidates.has(result.position)
  claim every other: Position {
    if candidates.has(other) { is_preferred(contest, result.position, other) }
  }

  contenders = pruning.contenders(contest, candidates, workers)
  grouped = lots.of(contenders.regions, lineup_square_stations, max_lineup_size)
  best = best_in_lots(contest, candidates, grouped, workers)

  proof the_rest_are_worse(contest, candidates, best.position, contenders.limit)
  best
}

fn best_in_lots(
  contest: Contest,
  candidates: Candidates,
  contenders: [Lot],
  workers: Size,
) -> Choice {
  claim result.is_scored(contest) and candidates.has(result.position)
  claim every pick: Pick {
    every lot in contenders {
      if covers(lot, pick) {
        is_preferred(contest, result.position, candidates.position(pick))
      }
    }
  }

  choices = parallel.map(
    contenders,
    lot => best_in_lot(contest, candidates, lot, workers.ceil_div(contenders.size)),
  )
  var best = choices[0]
  for index, choice in choices {
    invariant best.is_scored(contest) and candidates.has(best.position)
    invariant every earlier in 0..index { best.outdoes(choices[earlier], contest) }

    best = best.or_better(choice, contest)
  }

  prove every pick: Pick {
    every index, lot in contenders {
      if covers(lot, pick) {
        is_preferred(contest, choices[index].position, candidates.position(pick))
      }
    }
  }

  best
}

fn best_in_lot(contest: Contest, candidates: Candidates, lot: Lot, workers: Size) -> Choice {
  claim result.is_scored(contest) and candidates.has(result.position)
  claim every pick: Pick {
    if covers(lot, pick) {
      is_preferred(contest, result.position, candidates.position(pick))
    }
  }

  best_in_lineup(contest, candidates.lineup(lot), workers)
}

fn best_in_lineup(contest: Contest, lineup: Lineup, workers: Size) -> Choice {
  claim result.is_scored(contest) and lineup.offers(result.position)
  claim every other: Position {
    if lineup.offers(other) { is_preferred(contest, result.position, other) }
  }

  (table, mean_x) = (pooling.scores(contest, lineup, workers), contest.mean_x)

  // Starting with the blocker who wins ties lets most of the others be passed over.
  nearest =
    lineup.blockers.find_min_by(x => gap_to_attacker(x, mean_x)) else panic("there's a blocker")
  var best = best_with(contest, lineup, nearest, table[nearest])
  for blocker, scores in table {
    invariant best.is_scored(contest) and lineup.offers(best.position)
    invariant every done in 0..blocker {
      every defender in 0..lineup.defenders.size {
        is_preferred(contest, best.position, lineup.at(done, defender))
      }
    }

    loses_ties = gap_to_attacker(lineup.blockers[blocker], mean_x)
      > gap_to_attacker(best.position.blocker_x, mean_x)
    if has_any_below(scores, best.open_weight + Int(not loses_ties)) {
      best = best.or_better(best_with(contest, lineup, blocker, scores), contest)
    } else {
      prove every defender in 0..lineup.defenders.size {
        is_preferred(contest, best.position, lineup.at(blocker, defender))
      } by {
        prove scores[defender] >= best.open_weight + Int(not loses_ties)
        unfold is_preferred(contest, best.position, lineup.at(blocker, defender))
        unfold is_no_odder(best.position, lineup.at(blocker, defender), mean_x)
      }
    }
  }

  best
}

fn best_with(contest: Contest, lineup: Lineup, blocker: Size, scores: [Int]) -> Choice {
  proved require every defender, score in scores {
    score == contest.open_weight(lineup.at(blocker, defender))
  }

  claim result.is_scored(contest) and lineup.offers(result.position)
  claim every defender in 0..scores.size {
    is_preferred(contest, result.position, lineup.at(blocker, defender))
  }

  var best = Choice { position: lineup.position(blocker, 0), open_weight: scores[0] }
  for defender, open_weight in scores {
    if open_weight > best.open_weight { continue }
    best =
      best.or_better(Choice { position: lineup.position(blocker, defender), open_weight }, contest)
  }

  best
}

simd fn has_any_below(scores: [Int], limit: Int) -> Bool { scores.any(score => score < limit) }

inline fn Choice.or_better(self, other: Choice, contest: Contest) -> Choice {
  proved require @is_scored(contest), other.is_scored(contest)

  claim result == self or result == other
  claim result.outdoes(self, contest) and result.outdoes(other, contest)

  if other.beats(self, contest.mean_x) { other } else { self }
}

fn Choice.beats(self, other: Choice, mean_x: ContactX) -> Bool {
  if @open_weight != other.open_weight { return @open_weight < other.open_weight }
  oddness(@position, mean_x) < oddness(other.position, mean_x)
}

// Breaks ties, so that a player who makes no difference isn't sent to a corner: the blocker stays
// in front of the attacker's mean place, and the defender in the middle of the court.
fn oddness(position: Position, mean_x: ContactX) -> (Int, Int, Int, Int, Int) {
  across = Int(position.defender_x) - side_mm / 2
  along = Int(position.defender_y) - side_mm / 2
  (
    gap_to_attacker(position.blocker_x, mean_x),
    across * across + along * along,
    position.defender_y,
    position.blocker_x,
    position.defender_x,
  )
}

fn gap_to_attacker(blocker_x: Int, mean_x: ContactX) -> Int { (blocker_x - mean_x.units).abs() }

spec fn is_no_odder(position: Position, other: Position, mean_x: ContactX) -> Bool {
  opaque

  oddness(position, mean_x) <= oddness(other, mean_x)
}

// `is_no_worse`, in a form that the prover doesn't look into.
spec fn is_preferred(contest: Contest, position: Position, other: Position) -> Bool {
  opaque

  (own, others) = (contest.open_weight(position), contest.open_weight(other))
  own < others or (own == others and is_no_odder(position, other, contest.mean_x))
}

spec fn Choice.is_scored(self, contest: Contest) -> Bool {
  @open_weight == contest.open_weight(@position)
}

// Whether it's preferred to the other, and to all that the other is preferred to.
spec fn Choice.outdoes(self, other: Choice, contest: Contest) -> Bool {
  is_preferred(contest, @position, other.position) and every third: Position {
    if is_preferred(contest, other.position, third) { is_preferred(contest, @position, third) }
  }
}

// The position whose score is the limit was kept, so the best one is within the limit too.
proof fn the_rest_are_worse(contest: Contest, candidates: Candidates, best: Position, limit: Int) {
  require guesses.is_a_score(contest, candidates, limit)
  require every pick: Pick {
    if candidates.all().has(pick) and pruning.is_as_good(contest, candidates, pick, limit) {
      is_preferred(contest, best, candidates.position(pick))
    }
  }

  claim every other: Position {
    if candidates.has(other) { is_preferred(contest, best, other) }
  }

  prove every other: Position {
    if candidates.has(other) and contest.open_weight(other) <= limit {
      is_preferred(contest, best, other) and contest.open_weight(best) <= limit
    }
  } by {
    candidates.picks_it(other)
  }
}

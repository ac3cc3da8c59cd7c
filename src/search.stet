// Picks the position that leaves the least open. Each one is either ruled out by a bound, or
// scored.
import cores as machine
import parallel
import ./arcs { Contact }
import ./attack { Attack }
import ./candidates { Candidates, Lineup, Pick, covers }
import ./chart { Chart }
import ./court { side_mm }
import ./defense { Position, Team }
import ./lots { Lot }
import ./matchup { Matchup }
import ./play { Play }
import ./pruning
import ./scoring
import ./scouting
import ./series { Series }
import ./sheet { Sheet }

const max_lineup_size = 1024

pub data Recommendation { position: Position, chart: Chart }

data Choice { position: Position, open_weight: Int }

pub fn recommend(attack: Attack, team: Team, candidates: Candidates) -> Recommendation {
  claim candidates.has(result.position)
  claim result.chart.shows(Series { sheet: Sheet([attack]), team, position: result.position })
  claim is_best(result.position, attack, team, candidates)

  matchup = Matchup(attack, team)
  choice = best_choice(matchup, candidates, machine.count())
  chart = Chart(Sheet([attack]), team, choice.position)
  if chart.open_weight != choice.open_weight { panic("the search's score isn't the map's") }
  prove every other: Position {
    if is_preferred(matchup, choice.position, other) {
      is_no_worse(choice.position, other, attack, team)
    }
  } by {
    unfold matchup.open_weight(other)
  }

  Recommendation { position: choice.position, chart }
}

pub spec fn is_best(
  position: Position,
  attack: Attack,
  team: Team,
  candidates: Candidates,
) -> Bool {
  every other: Position {
    if candidates.has(other) { is_no_worse(position, other, attack, team) }
  }
}

// Whether it leaves less open, or as much and is no odder.
spec fn is_no_worse(position: Position, other: Position, attack: Attack, team: Team) -> Bool {
  (own, others) = (
    Play { attack, team, position }.open_weight(),
    Play { attack, team, position: other }.open_weight(),
  )
  own < others or (own == others and is_no_odder(position, other, attack.contact))
}

fn best_choice(matchup: Matchup, candidates: Candidates, cores: Size) -> Choice {
  claim result.is_scored(matchup) and candidates.has(result.position)
  claim every other: Position {
    if candidates.has(other) { is_preferred(matchup, result.position, other) }
  }

  contenders = pruning.contenders(matchup, candidates, cores)
  best = best_in_lots(matchup, candidates, lots.of(contenders.regions, 4, max_lineup_size), cores)

  proof the_rest_are_worse(matchup, candidates, best.position, contenders.limit)
  best
}

fn best_in_lots(
  matchup: Matchup,
  candidates: Candidates,
  contenders: [Lot],
  cores: Size,
) -> Choice {
  claim result.is_scored(matchup) and candidates.has(result.position)
  claim every pick: Pick {
    every lot in contenders {
      if covers(lot, pick) {
        is_preferred(matchup, result.position, candidates.position(pick))
      }
    }
  }

  choices = parallel.map(
    contenders,
    lot => best_in_lot(matchup, candidates, lot, cores.ceil_div(contenders.size)),
  )
  var best = choices[0]
  for index, choice in choices {
    invariant best.is_scored(matchup) and candidates.has(best.position)
    invariant every earlier in 0..index { best.outdoes(choices[earlier], matchup) }

    best = best.or_better(choice, matchup)
  }

  prove every pick: Pick {
    every index, lot in contenders {
      if covers(lot, pick) {
        is_preferred(matchup, choices[index].position, candidates.position(pick))
      }
    }
  }

  best
}

fn best_in_lot(matchup: Matchup, candidates: Candidates, lot: Lot, parts: Size) -> Choice {
  claim result.is_scored(matchup) and candidates.has(result.position)
  claim every pick: Pick {
    if covers(lot, pick) {
      is_preferred(matchup, result.position, candidates.position(pick))
    }
  }

  lineup = candidates.lineup(lot)
  best = best_in_lineup(matchup, lineup, parts)

  best
}

fn best_in_lineup(matchup: Matchup, lineup: Lineup, parts: Size) -> Choice {
  claim result.is_scored(matchup) and lineup.offers(result.position)
  claim every other: Position {
    if lineup.offers(other) { is_preferred(matchup, result.position, other) }
  }

  (table, contact) = (scoring.scores(matchup, lineup, parts), matchup.attack.contact)

  // Starting with the blocker who wins ties lets most of the others be passed over.
  nearest =
    lineup.blockers.find_min_by(x => gap_to_attacker(x, contact)) else panic("there's a blocker")
  var best = best_with(matchup, lineup, nearest, table[nearest])
  for blocker, scores in table {
    invariant best.is_scored(matchup) and lineup.offers(best.position)
    invariant every done in 0..blocker {
      every defender in 0..lineup.defenders.size {
        is_preferred(matchup, best.position, lineup.at(done, defender))
      }
    }

    loses_ties = gap_to_attacker(lineup.blockers[blocker], contact)
      > gap_to_attacker(best.position.blocker_x, contact)
    if has_any_below(scores, best.open_weight + Int(not loses_ties)) {
      best = best.or_better(best_with(matchup, lineup, blocker, scores), matchup)
    } else {
      prove every defender in 0..lineup.defenders.size {
        is_preferred(matchup, best.position, lineup.at(blocker, defender))
      } by {
        prove scores[defender] >= best.open_weight + Int(not loses_ties)
        unfold is_preferred(matchup, best.position, lineup.at(blocker, defender))
        unfold is_no_odder(best.position, lineup.at(blocker, defender), contact)
      }
    }
  }

  best
}

fn best_with(matchup: Matchup, lineup: Lineup, blocker: Size, scores: [Int]) -> Choice {
  proved require every defender, score in scores {
    score == matchup.open_weight(lineup.at(blocker, defender))
  }

  claim result.is_scored(matchup) and lineup.offers(result.position)
  claim every defender in 0..scores.size {
    is_preferred(matchup, result.position, lineup.at(blocker, defender))
  }

  var best = Choice { position: lineup.position(blocker, 0), open_weight: scores[0] }
  for defender, open_weight in scores {
    if open_weight > best.open_weight { continue }
    best =
      best.or_better(Choice { position: lineup.position(blocker, defender), open_weight }, matchup)
  }

  best
}

simd fn has_any_below(scores: [Int], limit: Int) -> Bool { scores.any(score => score < limit) }

inline fn Choice.or_better(self, other: Choice, matchup: Matchup) -> Choice {
  proved require @is_scored(matchup), other.is_scored(matchup)

  claim result == self or result == other
  claim result.outdoes(self, matchup) and result.outdoes(other, matchup)

  if other.beats(self, matchup.attack.contact) { other } else { self }
}

fn Choice.beats(self, other: Choice, contact: Contact) -> Bool {
  if @open_weight != other.open_weight { return @open_weight < other.open_weight }
  oddness(@position, contact) < oddness(other.position, contact)
}

// Breaks ties, so that a player who makes no difference isn't sent to a corner: the blocker stays
// in front of the attacker, and the defender in the middle of the court.
fn oddness(position: Position, contact: Contact) -> (Int, Int, Int, Int, Int) {
  across = Int(position.defender_x) - side_mm / 2
  along = Int(position.defender_y) - side_mm / 2
  (
    gap_to_attacker(position.blocker_x, contact),
    across * across + along * along,
    position.defender_y,
    position.blocker_x,
    position.defender_x,
  )
}

fn gap_to_attacker(blocker_x: Int, contact: Contact) -> Int { (blocker_x - contact.x.units).abs() }

spec fn is_no_odder(position: Position, other: Position, contact: Contact) -> Bool {
  opaque

  oddness(position, contact) <= oddness(other, contact)
}

// `is_no_worse`, in a form that the prover doesn't look into.
spec fn is_preferred(matchup: Matchup, position: Position, other: Position) -> Bool {
  opaque

  (own, others) = (matchup.open_weight(position), matchup.open_weight(other))
  own < others or (own == others and is_no_odder(position, other, matchup.attack.contact))
}

spec fn Choice.is_scored(self, matchup: Matchup) -> Bool {
  @open_weight == matchup.open_weight(@position)
}

// Whether it's preferred to the other, and to all that the other is preferred to.
spec fn Choice.outdoes(self, other: Choice, matchup: Matchup) -> Bool {
  is_preferred(matchup, @position, other.position) and every third: Position {
    if is_preferred(matchup, other.position, third) { is_preferred(matchup, @position, third) }
  }
}

// The position whose score is the limit was kept, so the best one is within the limit too.
proof fn the_rest_are_worse(matchup: Matchup, candidates: Candidates, best: Position, limit: Int) {
  require scouting.is_a_score(matchup, candidates, limit)
  require every pick: Pick {
    if candidates.all().has(pick) and pruning.is_as_good(matchup, candidates, pick, limit) {
      is_preferred(matchup, best, candidates.position(pick))
    }
  }

  claim every other: Position {
    if candidates.has(other) { is_preferred(matchup, best, other) }
  }

  prove every other: Position {
    if candidates.has(other) and matchup.open_weight(other) <= limit {
      is_preferred(matchup, best, other) and matchup.open_weight(best) <= limit
    }
  } by {
    candidates.picks_it(other)
  }
}

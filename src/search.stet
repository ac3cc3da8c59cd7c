// Picks the position that leaves the least open. Each one is either ruled out by a bound, or
// scored.
import cores as machine
import parallel
import ./arcs { Contact }
import ./attack { Attack }
import ./candidates { Candidates, Lineup }
import ./chart { Chart }
import ./court { side_mm }
import ./defense { Position, Team }
import ./lots { Lot }
import ./matchup { Matchup }
import ./pruning
import ./scoring

const max_lineup_size = 1024

pub data Recommendation { position: Position, chart: Chart }

data Choice { position: Position, open_weight: Int }

pub fn recommend(attack: Attack, team: Team, candidates: Candidates) -> Recommendation {
  (matchup, cores) = (Matchup(attack, team), machine.count())
  contenders = lots.of(pruning.contenders(matchup, candidates, cores).regions, 4, max_lineup_size)
  choice = best_choice(matchup, candidates, contenders, cores)
  chart = Chart(attack, team, choice.position)
  if chart.open_weight != choice.open_weight { panic("the search's score isn't the map's") }
  Recommendation { position: choice.position, chart }
}

fn best_choice(matchup: Matchup, candidates: Candidates, contenders: [Lot], cores: Size) -> Choice {
  claim every lot in contenders {
    is_no_more_than_any(
      result.open_weight,
      scoring.scores(matchup, candidates.lineup(lot), cores.ceil_div(contenders.size)),
    )
  }

  choices = parallel.map(
    contenders,
    lot => best_in_lineup(matchup, candidates.lineup(lot), cores.ceil_div(contenders.size)),
  )
  var best = choices[0]
  for index, choice in choices {
    invariant every earlier in 0..index { best.open_weight <= choices[earlier].open_weight }

    if choice.beats(best, matchup.attack.contact) { best = choice }
  }

  best
}

fn best_in_lineup(matchup: Matchup, lineup: Lineup, parts: Size) -> Choice {
  claim is_no_more_than_any(result.open_weight, scoring.scores(matchup, lineup, parts))

  (table, contact) = (scoring.scores(matchup, lineup, parts), matchup.attack.contact)

  // Starting with the blocker who wins ties lets most of the others be passed over.
  nearest =
    lineup.blockers.find_min_by(x => gap_to_attacker(x, contact)) else panic("there's a blocker")
  var best = best_with(lineup, nearest, table[nearest], contact)
  for blocker, scores in table {
    loses_ties = gap_to_attacker(lineup.blockers[blocker], contact)
      > gap_to_attacker(best.position.blocker_x, contact)
    if not has_any_below(scores, best.open_weight + Int(not loses_ties)) { continue }
    choice = best_with(lineup, blocker, scores, contact)
    if choice.beats(best, contact) { best = choice }
  }

  best
}

fn best_with(lineup: Lineup, blocker: Size, scores: [Int], contact: Contact) -> Choice {
  claim every score in scores { result.open_weight <= score }

  var best = Choice { position: lineup.position(blocker, 0), open_weight: scores[0] }
  for defender, open_weight in scores {
    if open_weight > best.open_weight { continue }
    choice = Choice { position: lineup.position(blocker, defender), open_weight }
    if choice.beats(best, contact) { best = choice }
  }

  best
}

simd fn has_any_below(scores: [Int], limit: Int) -> Bool { scores.any(score => score < limit) }

fn Choice.beats(self, other: Choice, contact: Contact) -> Bool {
  if @open_weight != other.open_weight { return @open_weight < other.open_weight }
  oddness(@position, contact) < oddness(other.position, contact)
}

// Breaks ties, so that a player who makes no difference isn't sent to a corner: the blocker stays
// in front of the attacker, and the defender in the middle of the court.
fn oddness(position: Position, contact: Contact) -> (Int, Int, Int, Int, Int) {
  across = Int(position.defender_x) - side_mm / 2
  along = Int(position.defender_y) - side_mm / 2
  (
    gap_to_attacker(position.blocker_x, contact),
    across * across + along * along,
    position.defender_y,
    position.blocker_x,
    position.defender_x,
  )
}

fn gap_to_attacker(blocker_x: Int, contact: Contact) -> Int { (blocker_x - contact.x.units).abs() }

spec fn is_no_more_than_any(open_weight: Int, table: [List<Int>]) -> Bool {
  every scores in table {
    every score in scores { open_weight <= score }
  }
}

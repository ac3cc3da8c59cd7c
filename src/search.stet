// Tries every position, and picks the one that leaves the least open.
import parallel
import ./arcs { Contact }
import ./attack { Attack }
import ./chart { Chart }
import ./court { Coordinate, side_mm }
import ./defense { Position, Team }
import ./scoring { Scorer }
import ./stations { Stations }

// Every combination of these is tried.
pub data Candidates { blocker_xs: Stations, defender_xs: Stations, defender_ys: Stations }

pub fn Candidates.count(self) -> Int {
  Int(@blocker_xs.count) * @defender_xs.count * @defender_ys.count
}

pub data Recommendation { position: Position, chart: Chart }

data Choice { position: Position, open_weight: Int }

pub fn recommend(attack: Attack, team: Team, candidates: Candidates) -> Recommendation {
  scorer = Scorer(attack, team, candidates.blocker_xs, candidates.defender_xs)
  choice = best_choice(scorer, candidates.defender_ys, attack.contact)
  chart = Chart(attack, team, choice.position)
  if chart.open_weight != choice.open_weight { panic("the search's score isn't the map's") }
  Recommendation { position: choice.position, chart }
}

fn best_choice(scorer: Scorer, ys: Stations, contact: Contact) -> Choice {
  claim every row in 0..Int(ys.count) {
    is_no_more_than_any(result.open_weight, scorer.score_row(ys.at(row)))
  }

  choices = parallel.filled_by(ys.count, row => best_in_row(scorer, ys.at(row), contact))
  var best = choices[0]
  for row, choice in choices {
    invariant every earlier in 0..row { best.open_weight <= choices[earlier].open_weight }

    if choice.beats(best, contact) { best = choice }
  }

  best
}

fn best_in_row(scorer: Scorer, y: Coordinate, contact: Contact) -> Choice {
  claim is_no_more_than_any(result.open_weight, scorer.score_row(y))

  table = scorer.score_row(y)
  var best = Choice { position: position_at(scorer, 0, 0, y), open_weight: table[0][0] }
  for blocker, scores in table {
    for defender, open_weight in scores {
      if open_weight > best.open_weight { continue }
      choice = Choice { position: position_at(scorer, blocker, defender, y), open_weight }
      if choice.beats(best, contact) { best = choice }
    }
  }

  best
}

fn position_at(scorer: Scorer, blocker: Int, defender: Int, y: Coordinate) -> Position {
  Position {
    blocker_x: scorer.blockers.at(blocker),
    defender_x: scorer.defenders.at(defender),
    defender_y: y,
  }
}

fn Choice.beats(self, other: Choice, contact: Contact) -> Bool {
  if @open_weight != other.open_weight { return @open_weight < other.open_weight }
  oddness(@position, contact) < oddness(other.position, contact)
}

// Breaks ties, so that a player who makes no difference isn't sent to a corner: the blocker stays
// in front of the attacker, and the defender in the middle of the court.
fn oddness(position: Position, contact: Contact) -> (Int, Int) {
  across = Int(position.defender_x) - side_mm / 2
  along = Int(position.defender_y) - side_mm / 2
  ((position.blocker_x - contact.x.units).abs(), across * across + along * along)
}

spec fn is_no_more_than_any(open_weight: Int, table: [List<Int>]) -> Bool {
  every scores in table {
    every score in scores { open_weight <= score }
  }
}

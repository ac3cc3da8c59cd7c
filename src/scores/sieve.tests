import sim
import ../model/arcs { Contact, Height }
import ../model/attack { Attack, Shot }
import ../model/court { Grid }
import ../samples { any_neighbors, evenly_spaced, likely_attack, likely_team }
import ../search/stations { Step }
import ./scoring

// Returns the bound and the score of each of a few neighboring positions.
fn bounds_and_scores(matchup: Matchup, step: Step) -> List<(Int, Int)> {
  all = evenly_spaced(step)
  lineup = all.lineup([any_neighbors(all, () => 1 + Sim.below(4))])
  (least, exact) =
    (position_bounds(matchup, lineup, 2).flatten(), scoring.scores(matchup, lineup, 1).flatten())
  List.filled_by(exact.size, index => (least[index], exact[index]))
}

test "no likely position scores below its bound" (_run: u8) {
  matchup = Matchup(likely_attack(Grid { cell_size: 0.16 }), likely_team())
  expect bounds_and_scores(matchup, sim.one_of<Step>([10, 100, 2000]))
    .all(((bound, score)) => bound <= score)
}

test "no position scores below its bound" (
  contact: Contact,
  shots: [Shot; 3],
  net: Height,
  team: Team,
) {
  matchup = Matchup(Attack(contact, shots, net, Grid { cell_size: 0.4 }), team)
  expect bounds_and_scores(matchup, sim.one_of<Step>([10, 2000]))
    .all(((bound, score)) => bound <= score)
}

test "on small cells, the bound misses little sand" (_run: u8) {
  attack = likely_attack(Grid { cell_size: 0.05 })
  half_a_square_meter = 200 * attack.total_weight()
  expect bounds_and_scores(Matchup(attack, likely_team()), 10)
    .all(((bound, score)) => score - bound < half_a_square_meter)
}

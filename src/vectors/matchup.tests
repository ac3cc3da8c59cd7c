import ../model/court { Grid }
import ../samples { likely_attack, likely_contact, likely_team }

// Away from a cutoff, it has to say what the shot's own arc does.
fn expect_cutoffs_match_arcs(matchup: Matchup) {
  attack = matchup.attack
  for rank, shot in matchup.shots {
    energy = matchup.energies[rank]
    for cell in 0..attack.grid.cell_count() {
      flight = Attack { ..attack, net: 0 }.flight(shot, cell) else continue
      row = matchup.rows[cell / attack.grid.cells_per_side()]
      distance = Distance(attack.contact, flight.x, flight.y)
      is_over_net = flight.net_height >= attack.net.units
      is_over_block = is_over_net and flight.net_height >= matchup.team.block_height.units
      answers = [
        (distance.least_energy(), false),
        (distance.cutoff(row.over_net), is_over_net),
        (distance.cutoff(row.over_block), is_over_block),
        (distance.cutoff(squared_seconds(flight.time)), true),
        (distance.cutoff(squared_seconds(flight.time + 1)), false),
      ]

      for (cutoff, is_below) in answers {
        if is_below {
          expect energy < cutoff * (1 + tolerance / 2)
        } else {
          expect energy > cutoff * (1 - tolerance / 2)
        }
      }
    }
  }
}

test "likely cutoffs match the arcs" (_run: u8) {
  grid = Grid { cell_size: 0.4 }
  expect_cutoffs_match_arcs(Matchup(likely_attack(grid), likely_team()))
}

test "any cutoffs match the arcs" (contact: Contact, shots: [Shot; 3], net: Height, team: Team) {
  expect_cutoffs_match_arcs(Matchup(Attack(contact, shots, net, Grid { cell_size: 0.8 }), team))
}

test "shots are ranked by speed, with their weights" (_run: u8) {
  shots = [
    Shot { speed: 20, weight: 5 },
    Shot { speed: 6, weight: 2 },
    Shot { speed: 20, weight: 1 },
  ]
  matchup = Matchup(Attack(likely_contact(), shots, 2.43, Grid { cell_size: 8 }), likely_team())
  expect matchup.rank(F32(matchup.attack.contact.energy(10))) == 1
  expect matchup.weight_between(0, 1) == 2 and matchup.weight_between(1, 3) == 6
}

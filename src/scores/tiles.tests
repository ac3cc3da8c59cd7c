import sim
import ../model/arcs { Contact, Height }
import ../model/attack { Attack, Shot }
import ../model/court { Grid }
import ../model/defense { Position, Team }
import ../model/survey { Survey }
import ../samples { any_position, extent_around, likely_attack, likely_team }

// Goes through the runs of shots as a search does.
fn Tile.each_shot(self, matchup: Matchup, visit: fn(Size, Int)) {
  var rank: Size = @first_scoring
  while rank < @over_net.end {
    end = @run_end(rank)
    visit(rank, matchup.weight_between(rank, end))
    rank = end
  }
}

// Following only the shots that the tiles pass on has to give every cell its whole weight.
fn expect_no_shot_missed(attack: Attack, team: Team, position: Position) {
  zone = Zone {
    blocker_x: extent_around(position.blocker_x),
    defender_x: extent_around(position.defender_x),
    defender_y: extent_around(position.defender_y),
  }

  (matchup, side) = (Matchup(attack, team), 1 + Sim.below(4))
  var weights = List.filled(attack.grid.cell_count(), 0)
  for band in 0..band_count(matchup, side) {
    for tile in in_band(matchup, zone, side, band) {
      tile.each_shot(matchup, (rank, weight) => {
        for row in tile.rows.start..tile.rows.end {
          for column in tile.columns.start..tile.columns.end {
            cell = row * attack.grid.cells_per_side() + column
            ball = attack.flight(matchup.shots[rank], cell)
            if team.outcome(position, ball) is :open { weights[cell] += weight }
          }
        }
      })
    }
  }

  expect weights == Survey(attack, team, position).weights
}

test "likely tiles pass on every shot that scores" (_run: u8) {
  expect_no_shot_missed(likely_attack(Grid { cell_size: 0.32 }), likely_team(), any_position())
}

test "any tiles pass on every shot that scores" (
  contact: Contact,
  shots: [Shot; 5],
  net: Height,
  team: Team,
  position: Position,
) {
  expect_no_shot_missed(Attack(contact, shots, net, Grid { cell_size: 0.8 }), team, position)
}

test "shots that score all over a tile are passed on together" {
  shots = List.filled_by(9, index => Shot {
    speed: court.MetersPerSecond.units(20_000 + index),
    weight: 2,
  })

  attack = Attack(Contact { x: 4, off_net: 0, height: 4 }, shots, 2.43, Grid { cell_size: 1 })
  team = Team { reach: 0, reaction: 5, speed: 0, block_width: 0, block_height: 0, landing: 5 }
  corner = Extent { low: 0, high: 0 }
  matchup = Matchup(attack, team)
  var passed = List<(Int, Int)>()
  for tile in in_band(
    matchup,
    Zone { blocker_x: corner, defender_x: corner, defender_y: corner },
    8,
    0,
  ) {
    tile.each_shot(matchup, (rank, weight) => passed.push((rank, weight)))
  }

  expect passed == [(0, 18)]
}

import sim
import ../model/arcs { Contact, Height }
import ../model/attack { Attack, Shot }
import ../model/court { Coordinate, Grid }
import ../model/defense { Position, Team }
import ../model/survey { Survey }
import ../samples { any_neighbors, any_position, evenly_spaced, likely_attack, likely_team }
import ../search/candidates { Candidates }
import ../search/stations { Stations, Step }

// The plain way to score a position is to map the whole court for it.
fn expect_plain_scores(
  attack: Attack,
  team: Team,
  blockers: Stations,
  defenders: Stations,
  y: Coordinate,
) {
  plain = List.filled_by(blockers.count, blocker => List.filled_by(defenders.count, defender => {
    position = Position {
      blocker_x: blockers.at(blocker),
      defender_x: defenders.at(defender),
      defender_y: y,
    }

    Survey(attack, team, position).open_weight
  }))

  row = Candidates { blocker_xs: blockers, defender_xs: defenders, defender_ys: Stations.only(y) }
  expect scores(Matchup(attack, team), row.lineup([row.all()]), 2) == plain
}

test "likely scores match the map's" (_run: u8) {
  position = any_position()
  expect_plain_scores(
    likely_attack(Grid { cell_size: 0.8 }),
    likely_team(),
    sim.one_of([Stations.spaced(400), Stations.spaced(1100), Stations.only(position.blocker_x)]),
    sim.one_of([Stations.spaced(1000), Stations.spaced(1700), Stations.only(position.defender_x)]),
    position.defender_y,
  )
}

test "any scores match the map's" (
  contact: Contact,
  shots: [Shot; 2],
  net: Height,
  team: Team,
  y: Coordinate,
) {
  attack = Attack(contact, shots, net, Grid { cell_size: 2 })
  expect_plain_scores(attack, team, Stations.spaced(1000), Stations.spaced(2000), y)
}

test "a ball that's both blocked and chased is stopped once" {
  attack = Attack(
    Contact { x: 4, off_net: 0.5, height: 3 },
    [Shot { speed: 4.5, weight: 7 }],
    2.43,
    Grid { cell_size: 0.5 },
  )
  team = Team {
    reach: 1,
    reaction: 0,
    speed: each(0, 2),
    block_width: 0.6,
    block_height: 3.3,
    landing: 0,
  }

  expect_plain_scores(attack, team, Stations.spaced(250), Stations.spaced(4000), 2000)
}

test "neighbors' scores match the map's, on many tiles" (_run: u8) {
  (attack, team) = (likely_attack(Grid { cell_size: 0.16 }), likely_team())
  all = evenly_spaced(sim.one_of<Step>([10, 70, 400]))
  lineup = all.lineup([any_neighbors(all, () => 6)])
  (blocker, defender) = (Sim.below(6), Sim.below(36))
  expect scores(Matchup(attack, team), lineup, 3)[blocker][defender]
    == Survey(attack, team, lineup.position(blocker, defender)).open_weight
}

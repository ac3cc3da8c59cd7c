import sim
import ../model/arcs { Contact, Height }
import ../model/attack { Attack, Shot }
import ../model/court { CellSize, Grid }
import ../model/defense { Position, Team }
import ../model/survey { Survey }
import ../samples { any_position, default_team, extent_around, likely_attack, likely_team }

fn expect_bounds_hold(attack: Attack, team: Team) {
  blockers = List.filled_by(sim.one_of([1, 2, 16]), _ => any_position().blocker_x)
  defenders = List.filled_by(sim.one_of([1, 2, 17]), _ => any_position())
  pairings = Pairings(
    blockers.map(x => extent_around(x)),
    defenders.map(place => (extent_around(place.defender_x), extent_around(place.defender_y))),
  )

  bounds = region_bounds(Matchup(attack, team), pairings, sim.one_of<TileSide>([1, 2, 4, 18]), 2)
  for _ in 0..3 {
    (blocker, defender) = (Sim.below(blockers.size), Sim.below(defenders.size))
    position = Position { ..defenders[defender], blocker_x: blockers[blocker] }
    expect F64(bounds[defender][blocker]) <= F64(Survey(attack, team, position).open_weight)
  }
}

test "no likely position leaves less open than its bound" (_run: u8) {
  expect_bounds_hold(
    likely_attack(Grid { cell_size: sim.one_of<CellSize>([0.2, 0.32, 1]) }),
    likely_team(),
  )
}

test "no position leaves less open than its bound" (
  contact: Contact,
  shots: [Shot; 3],
  net: Height,
  team: Team,
) {
  expect_bounds_hold(Attack(contact, shots, net, Grid { cell_size: 0.8 }), team)
}

test "on small tiles, one position's bound is near its score" {
  shots = [Shot { speed: 20, weight: 5 }, Shot { speed: 8, weight: 1 }]
  attack =
    Attack(Contact { x: 1.5, off_net: 0.8, height: 3.1 }, shots, 2.43, Grid { cell_size: 0.05 })
  (blocker, defender) = (Extent { low: 1700, high: 1700 }, Extent { low: 5000, high: 5000 })
  bound = region_bounds(
    Matchup(attack, default_team),
    Pairings([blocker], [(defender, defender)]),
    4,
    1,
  )[0][0]
  position = Position { blocker_x: 1700, defender_x: 5000, defender_y: 5000 }
  expect 0.95 < bound / F32(Survey(attack, default_team, position).open_weight) <= 1
}

test "on the largest tiles, no corner of a region leaves less open than its bound" {
  shots = [Shot { speed: 20, weight: 1_000_000 }, Shot { speed: 9, weight: 999_999 }]
  contact = Contact { x: 1.5, off_net: each(0, 0.8), height: 3.1 }
  attack = Attack(contact, shots, 2.43, Grid { cell_size: 0.05 })
  (blocker, defender) = (Extent { low: 1600, high: 1800 }, Extent { low: 4900, high: 5200 })
  pairings = Pairings([blocker], [(defender, defender)])
  bound = region_bounds(Matchup(attack, default_team), pairings, each(32, 128), 3)[0][0]
  position = Position {
    blocker_x: each(1600, 1800),
    defender_x: each(4900, 5200),
    defender_y: 5200,
  }

  expect F64(bound) <= F64(Survey(attack, default_team, position).open_weight)

  // The block stops every ball that's hit right above the net.
  expect (bound == 0) == (contact.off_net == 0)
}

import sim
import ../model/arcs { Contact }
import ../model/attack { Attack, Shot }
import ../model/court { Grid }
import ../model/defense { RunSpeed, Sand }
import ../model/survey { Survey }
import ../samples { default_team, evenly_spaced, likely_attack, likely_sheet, likely_team }
import ./stations { Step }

// Maps the court for every position, and takes the first of the best.
fn plain_best(attacks: [Attack], team: Team, step: Step) -> Position {
  var positions = List<Position>()
  for defender_y in i32(0)..=8000 by step {
    for blocker_x in i32(0)..=8000 by step {
      for defender_x in i32(0)..=8000 by step {
        positions.push(Position { blocker_x, defender_x, defender_y })
      }
    }
  }

  expect positions.size == evenly_spaced(step).count()
  hits = attacks.flat_map(attack => attack.shots.map(shot => (attack.contact.x.units, shot.weight)))
  mean_x = hits.sum(((x, weight)) => x * weight).floor_div(hits.sum(((_, weight)) => weight))
  positions.min_by(
    position => (
      attacks.sum(attack => Survey(attack, team, position).open_weight),
      (mean_x - position.blocker_x).abs(),
      (position.defender_x - 4000).pow(2) + (position.defender_y - 4000).pow(2),
    )
  ) else panic("there's a position")
}

test "the recommendation is the plain search's" (_run: u8) {
  (attack, team) = (likely_attack(Grid { cell_size: 1 }), likely_team())
  step = sim.one_of<Step>([1600, 2000, 2500, 8000])
  recommended = recommend(Sheet([attack]), team, evenly_spaced(step), 3)
  expect recommended.position == plain_best([attack], team, step)
  expect recommended.chart == Chart(Sheet([attack]), team, recommended.position)
}

test "a sheet's recommendation is the plain search's" (_run: u8) {
  (sheet, team) = (likely_sheet(Grid { cell_size: 1.6 }), likely_team())
  step = sim.one_of<Step>([1600, 2000, 2500, 8000])
  recommended = recommend(sheet, team, evenly_spaced(step), 3)
  expect recommended.position == plain_best(sheet.attacks, team, step)
  expect recommended.chart == Chart(sheet, team, recommended.position)
}

test "among equal positions, the blocker is nearest the shots' mean X" {
  // The means are 250.5 and 251.2 mm. The first rounds down to a tie, which the left one wins.
  (weight, blocker_x) = each((500, 0), (503, 500))
  sheet = Sheet([falling_short(0, 500), falling_short(0.501, weight)])
  expect recommend(sheet, default_team, evenly_spaced(500), 3).position.blocker_x == blocker_x
}

fn falling_short(x: arcs.ContactX, weight: attack.Weight) -> Attack {
  shots = [Shot { speed: 1, weight }]
  Attack(Contact { x, off_net: 1, height: 2 }, shots, 2.43, Grid { cell_size: 1 })
}

test "a faster team never leaves more weight open, wherever it's sent" (_run: u8) {
  (attack, slower) = (likely_attack(Grid { cell_size: 0.5 }), likely_team())
  faster = Team { ..slower, speed: slower.speed + RunSpeed.units(Sim.below(1000)) }
  expect recommend(Sheet([attack]), faster, evenly_spaced(500), 3).chart.open_weight
    <= recommend(Sheet([attack]), slower, evenly_spaced(500), 3).chart.open_weight
}

test "if no ball clears the net, the players stand where ties send them" {
  shots = [Shot { speed: 1, weight: 1 }]
  attack = Attack(Contact { x: 1.4, off_net: 1, height: 2 }, shots, 2.43, Grid { cell_size: 1 })
  recommended = recommend(Sheet([attack]), default_team, evenly_spaced(500), 3)
  expect recommended.position == Position { blocker_x: 1500, defender_x: 4000, defender_y: 4000 }
  expect recommended.chart.counts[Int(Sand.unreachable)] == 64
}

test "the defender follows the shot that's hit most" {
  (poke_weight, is_short) = each((1, false), (1000, true))
  shots = [Shot { speed: 20, weight: 10 }, Shot { speed: 4.5, weight: poke_weight }]
  attack =
    Attack(Contact { x: 4, off_net: 1.2, height: 3.3 }, shots, 2.43, Grid { cell_size: 0.25 })
  expect (recommend(Sheet([attack]), default_team, evenly_spaced(500), 3).position.defender_y
      < 3000)
    == is_short
}

// The search's claims hold if it returns, so this tries that on attacks far from any real one.
test "any recommendation is the plain search's" (
  contact: Contact,
  shots: [Shot; 2],
  net: arcs.Height,
  team: Team,
) {
  attack = Attack(contact, shots, net, Grid { cell_size: sim.one_of<court.CellSize>([1.6, 4, 8]) })
  step = sim.one_of<Step>([1999, 2667, 7999, 8000])
  expect recommend(Sheet([attack]), team, evenly_spaced(step), 3).position
    == plain_best([attack], team, step)
}

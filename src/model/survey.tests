import ../samples { any_position, likely_attack, likely_team }
import ./arcs { Contact }
import ./attack { Shot }
import ./court { Grid }

// A narrow block in front of an attacker in the middle, and a defender who only stands and reaches.
const statues = Team {
  reach: 1,
  reaction: 0,
  speed: 0,
  block_width: 0.2,
  block_height: 3,
  landing: 5,
}

const hard = Shot { speed: 25, weight: 3 }
const looping = Shot { speed: 8.5, weight: 1 }

// Has a word for each row of 2 m cells, from the net, and a cell's initial for each cell.
fn initials(shots: [Shot], defender_x: court.Coordinate) -> (Text, Int) {
  attack = Attack(Contact { x: 3, off_net: 1, height: 3.2 }, shots, 2.43, Grid { cell_size: 2 })
  survey = Survey(attack, statues, Position { blocker_x: 3000, defender_x, defender_y: 7000 })
  rows = survey.cells.chunks(4).map(row => row.map(sand => sand.name[..1]).join(""))
  (rows.join(" "), survey.open_weight)
}

test "a hard hit is blocked straight ahead, and dug by the defender" {
  expect initials([hard], 7000) == ("uuuu uuuu oboo oboc", 3 * 5)
}

test "a cell that's blocked for one shot is open or covered if another goes over" {
  expect initials([looping], 7000) == ("uuuu oboo oboo oooc", 9)
  expect initials([hard, looping], 7000) == ("uuuu oboo oboo oooc", 3 * 5 + 9)
  expect initials([hard, looping], 3000) == ("uuuu oboo oboo ocoo", 3 * 6 + 9)
}

test "with no shots, nothing is reachable" { expect initials([], 0) == ("uuuu uuuu uuuu uuuu", 0) }

test "a cell is as bad as its worst ball, and weighs as much as the shots that score" (_run: u8) {
  (attack, team, position) = (likely_attack(Grid { cell_size: 0.8 }), likely_team(), any_position())
  survey = Survey(attack, team, position)
  var open_weight = 0
  for cell, sand in survey.cells {
    var worst = 0, weight = 0
    for shot in attack.shots {
      outcome = team.outcome(position, attack.flight(shot, cell))
      worst = max(worst, Int(outcome))
      if outcome is :open { weight += shot.weight }
    }

    expect Int(sand) == worst and survey.weights[cell] == weight
    open_weight += weight
  }

  expect survey.open_weight == open_weight
}

import sim
import ./arcs { Contact, Height }
import ./attack { Shot }
import ./court { CellSize, Grid }
import ./samples { any_position, likely_attack, likely_team }
import ./survey { Survey }

// Works out every ball by itself, and marks each cell on all the characters that it touches.
fn plain_chart(attack: Attack, team: Team, position: Position) -> Chart {
  map = Survey(attack, team, position)
  (size, per_side) = (attack.grid.cell_size.units, attack.grid.cells_per_side())
  var shades = List.filled(32, List.filled(64, Shade.unreachable))
  for cell, sand in map.cells {
    is_wide_open = sand is :open and 2 * map.weights[cell] >= attack.total_weight()
    shade = if is_wide_open { Shade.wide_open } else { picture.shade_of(sand) }
    (x, y) = (cell % per_side * size, cell / per_side * size)
    for row in y / 250..=(y + size - 1) / 250 {
      for column in x / 125..=(x + size - 1) / 125 {
        if Int(shade) > Int(shades[row][column]) { shades[row][column] = shade }
      }
    }
  }

  Chart {
    counts: [map.count(:unreachable), map.count(:blocked), map.count(:covered), map.count(:open)],
    open_weight: map.open_weight,
    shades,
  }
}

fn expect_plain_chart(attack: Attack, team: Team, position: Position) {
  expect Chart(attack, team, position) == plain_chart(attack, team, position)
}

test "a likely chart is the plain one" (_run: u8) {
  grid = Grid { cell_size: sim.one_of<CellSize>([0.16, 0.2, 0.32, 0.5, 1.6]) }
  expect_plain_chart(likely_attack(grid), likely_team(), any_position())
}

test "any chart is the plain one" (
  contact: Contact,
  shots: [Shot; 3],
  net: Height,
  team: Team,
  position: Position,
) {
  expect_plain_chart(Attack(contact, shots, net, Grid { cell_size: 0.8 }), team, position)
}

test "a ball that lands exactly on a millisecond is charted by its own arc" {
  // This level hit falls 4.905 m in just 1 s, and lands 7.5 m on, in the center of a cell.
  shots = [Shot { speed: 7.5, weight: 1 }]
  attack = Attack(Contact { x: 0.5, off_net: 1, height: 4.905 }, shots, 2.43, Grid { cell_size: 1 })
  team = Team { reach: 0, reaction: 0, speed: 1, block_width: 0, block_height: 0, landing: 5 }
  expect_plain_chart(attack, team, Position {
    blocker_x: 0,
    defender_x: each(1499, 1500, 1501),
    defender_y: 6500,
  })
}

import sim
import ../model/arcs { Contact, Height }
import ../model/attack { Attack, Shot }
import ../model/court { CellSize, Grid }
import ../model/survey { Survey }
import ../samples { any_position, likely_attack, likely_sheet, likely_team }

// Works out every ball by itself, and marks each cell on all the characters that it touches.
fn plain_chart(sheet: Sheet, team: Team, position: Position) -> Chart {
  maps = sheet.attacks.map(attack => Survey(attack, team, position))
  (size, per_side) = (sheet.grid.cell_size.units, sheet.grid.cells_per_side())
  total_weight = sheet.attacks.flat_map(attack => attack.shots).sum(shot => shot.weight)
  var counts = [0; 4], shades = List.filled(32, List.filled(64, Shade.unreachable))
  for cell in 0..sheet.grid.cell_count() {
    sand = Sand.all[maps.map(map => Int(map.cells[cell])).max() else panic("there's a map")]
    counts[Int(sand)] += 1
    is_wide_open = sand is :open and 2 * maps.sum(map => map.weights[cell]) >= total_weight
    shade = if is_wide_open { Shade.wide_open } else { picture.shade_of(sand) }
    (x, y) = (cell % per_side * size, cell / per_side * size)
    for row in y / 250..=(y + size - 1) / 250 {
      for column in x / 125..=(x + size - 1) / 125 {
        if Int(shade) > Int(shades[row][column]) { shades[row][column] = shade }
      }
    }
  }

  Chart { counts, open_weight: maps.sum(map => map.open_weight), shades }
}

fn expect_plain_chart(attacks: [Attack], team: Team, position: Position) {
  expect Chart(Sheet(attacks), team, position) == plain_chart(Sheet(attacks), team, position)
}

test "a likely chart is the plain one" (_run: u8) {
  grid = Grid { cell_size: sim.one_of<CellSize>([0.16, 0.2, 0.32, 0.5, 1.6]) }
  expect_plain_chart([likely_attack(grid)], likely_team(), any_position())
}

test "a likely sheet's chart is the plain one" (_run: u8) {
  grid = Grid { cell_size: sim.one_of<CellSize>([0.2, 0.32, 0.5, 1.6]) }
  expect_plain_chart(likely_sheet(grid).attacks, likely_team(), any_position())
}

test "any chart is the plain one" (
  contact: Contact,
  shots: [Shot; 3],
  net: Height,
  team: Team,
  position: Position,
) {
  expect_plain_chart([Attack(contact, shots, net, Grid { cell_size: 0.8 })], team, position)
}

test "a ball that lands exactly on a millisecond is charted by its own arc" {
  // This level hit falls 4.905 m in just 1 s, and lands 7.5 m on, in the center of a cell.
  shots = [Shot { speed: 7.5, weight: 1 }]
  attack = Attack(Contact { x: 0.5, off_net: 1, height: 4.905 }, shots, 2.43, Grid { cell_size: 1 })
  team = Team { reach: 0, reaction: 0, speed: 1, block_width: 0, block_height: 0, landing: 5 }
  expect_plain_chart([attack], team, Position {
    blocker_x: 0,
    defender_x: each(1499, 1500, 1501),
    defender_y: 6500,
  })
}

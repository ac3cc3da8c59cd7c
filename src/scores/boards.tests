import sim
import ../model/arcs { Contact, Height }
import ../model/attack { Attack, Shot }
import ../model/court { CellSize, Extent, Grid }
import ../model/defense { Team }
import ../samples { likely_attack, likely_team }
import ./tiles { Zone }

const anywhere = Extent { low: 0, high: 8000 }

// Solves each shot to one tile in both ways, and compares every ball with its own arc.
fn expect_plain_balls(attack: Attack, team: Team) {
  matchup = Matchup(attack, team)
  zone = Zone { blocker_x: anywhere, defender_x: anywhere, defender_y: anywhere }
  band = tiles.in_band(matchup, zone, side, Sim.below(tiles.band_count(matchup, side)))
  choices = band.filter(tile => tile.shadow is :maybe_at_block)
  if choices.is_empty() { return }
  tile = sim.one_of(choices)
  board = Board(matchup, tile)
  for rank in tile.first_scoring..tile.over_net.end {
    (exact, late) =
      (board.solve(matchup, tile, rank, :exact), board.solve(matchup, tile, rank, :never_early))
    var over_net: u64 = 0, over_block: u64 = 0
    for row in 0..tile.rows.size() {
      for column in 0..tile.columns.size() {
        cell = (tile.rows.start + row) * attack.grid.cells_per_side() + tile.columns.start + column
        flight = attack.flight(matchup.shots[rank], cell) else continue
        bit = row * side + column
        over_net |= u64(1) << bit
        over_block |= u64(team.block_range(flight.net_height) < 0) << bit
        if rank >= tile.first_unplayed() { continue }
        expect exact.times[bit / lane_count][bit % lane_count] == flight.time
        expect 0 <= late.times[bit / lane_count][bit % lane_count] - flight.time <= 3
      }
    }

    expect (exact.over_net, exact.over_block) == (over_net, over_block)
    expect (late.over_net, late.over_block) == (over_net, over_block)
  }
}

test "likely balls are the plain ones" (_run: u8) {
  grid = Grid { cell_size: sim.one_of<CellSize>([0.01, 0.1, 0.32]) }
  expect_plain_balls(likely_attack(grid), likely_team())
}

test "any balls are the plain ones" (contact: Contact, shots: [Shot; 8], net: Height, team: Team) {
  expect_plain_balls(Attack(contact, shots, net, Grid { cell_size: 0.8 }), team)
}

test "a ball that lands exactly on a millisecond is timed by its own arc" (_run: u8) {
  shots = [Shot { speed: 7.5, weight: 1 }]
  attack = Attack(Contact { x: 0.5, off_net: 1, height: 4.905 }, shots, 2.43, Grid { cell_size: 1 })
  expect_plain_balls(attack, likely_team())
}

import sim
import ../model/arcs { ShotSpeed }
import ../model/court { CellSize, Coordinate, Grid }
import ../samples { likely_contact, likely_shots, likely_team }
import ../search/stations { Count, Span }
import ./tiles { Edge }

fn any_cells(grid: Grid) -> (Span, Extent) {
  start = Sim.below(grid.cells_per_side())
  end = min(start + sim.one_of([1, 2, 5, 16]), grid.cells_per_side())
  span = Span { start: Count(start), end: Count(end) }
  (span, Extent { low: grid.center(span.start), high: grid.center(span.end - 1) })
}

fn any_tile(grid: Grid) -> Tile {
  ((columns, x), (rows, y), edge) = (any_cells(grid), any_cells(grid), Edge { start: 0, end: 0 })
  Tile {
    columns,
    rows,
    x,
    y,
    shadow: :never_at_block,
    first_scoring: 0,
    first_unchased: 0,
    first_undug: 0,
    over_block: edge,
    over_net: edge,
  }
}

fn on_court(place: F64) -> Coordinate { Coordinate(place.to_int_clamped(0, 8000)) }

// Puts a player about where their range ends in the tile, and returns how much the bound is over.
fn excess(contact: Contact, speed: ShotSpeed, team: Team, grid: Grid, leeway: Coordinate) -> F32 {
  tile = any_tile(grid)
  centers = grid.centers()
  flights = centers[tile.rows.start..tile.rows.end].flat_map(y => {
    centers[tile.columns.start..tile.columns.end].filter_map(
      x => arcs.solve(contact, speed, 0, x, y)
    )
  })

  depth = Depth(contact, tile)
  energy = F32(contact.energy(speed))
  if not depth.is_reached(energy) or flights.is_empty() { return 0 }
  times = depth.times(energy)
  (target, angle) = (sim.one_of(flights), F64(Sim.below(48) * 15).to_radians() / 2)
  range = F64(team.defender_range(target.time))
  (x, y) =
    (on_court(F64(target.x) + range * angle.cos()), on_court(F64(target.y) + range * angle.sin()))
  dug = flights.count(flight => flight.time >= team.time_to_reach(flight.x - x, flight.y - y))

  stands = Stands([
    (Extent { low: max(x - leeway, 0), high: x }, Extent { low: y, high: min(y + leeway, 8000) }),
  ])
  footprint = Footprint(tile, grid)
  footprint.most_in_range(stands.approach(tile), depth.range(team, times, 0))[0] - F32(dug)
}

test "a likely player gets to no more balls than the bound" (_run: u8) {
  for _ in 0..20 {
    grid = Grid { cell_size: sim.one_of<CellSize>([0.01, 0.05, 0.32]) }
    leeway = sim.one_of<Coordinate>([0, 0, 20, 1000])
    expect excess(likely_contact(), likely_shots()[0].speed, likely_team(), grid, leeway) >= 0
  }
}

test "any player gets to no more balls than the bound" (
  contact: Contact,
  speed: ShotSpeed,
  team: Team,
  leeway: Coordinate,
) {
  grid = Grid { cell_size: sim.one_of<CellSize>([0.01, 0.2, 8]) }
  expect excess(contact, speed, team, grid, leeway) >= 0
}

test "if the range is much longer than the tile, the bound is within two rows" (_run: u8) {
  contact = Contact { ..likely_contact(), off_net: 0 }
  team = Team { ..likely_team(), reach: 1 }
  expect excess(contact, 20, team, Grid { cell_size: 0.01 }, 0) <= 32
}

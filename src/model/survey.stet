// Maps the court for one position, a ball at a time. The vector code asks it about any cell that's
// in doubt, and tests use it as a model.
import ../specs/areas
import ../specs/play { Play }
import ./attack { Attack, max_total_weight }
import ./court { max_court_cells }
import ./defense { Position, Sand, Team }

pub type Survey {
  pub readonly cells: List<Sand>,
  pub readonly weights: List<Int>,  // For each cell, the weight of the shots that score there.
  pub readonly open_weight: Int,    // Their sum, which is what the search minimizes.
}

pub fn Survey.new(attack: Attack, team: Team, position: Position) -> Survey {
  spec model = Play { attack, team, position }
  spec grid = attack.grid
  claim never panics
  claim terminates
  claim result.cells.size == grid.cell_count() and result.weights.size == grid.cell_count()
  claim every cell, sand in result.cells { sand == model.sand(grid.x_of(cell), grid.y_of(cell)) }
  claim every cell, weight in result.weights {
    weight == model.weight(grid.x_of(cell), grid.y_of(cell))
  }

  claim result.open_weight == model.open_weight()

  cells = List.filled_by(attack.grid.cell_count(), cell => sand_at(attack, team, position, cell))
  weights = List.filled_by(cells.size, cell => weight_at(attack, team, position, cell))
  proof areas.sums_a_list(
    weights,
    grid.cells_per_side(),
    grid.cells_per_side(),
    weight => weight,
    (row, column) => model.cell_weight(row, column),
  )
  Survey { cells, open_weight: total(weights), weights }
}

fn total(weights: [Int]) -> Int {
  proved require weights.size <= max_court_cells,
    every weight in weights { 0 <= weight <= max_total_weight }

  claim never panics
  claim result == weights.sum(weight => weight)

  var sum = 0
  for weight in weights { sum += weight }

  sum
}

pub fn Survey.count(self, sand: Sand) -> Size { @cells.count(cell => cell == sand) }

pub fn sand_at(attack: Attack, team: Team, position: Position, cell: Size) -> Sand {
  require cell < attack.grid.cell_count()

  claim never panics
  claim result
    == Play { attack, team, position }.sand(attack.grid.x_of(cell), attack.grid.y_of(cell))

  if has_ball(attack, team, position, cell, :open) { return :open }
  if has_ball(attack, team, position, cell, :covered) { return :covered }
  if has_ball(attack, team, position, cell, :blocked) { :blocked } else { :unreachable }
}

fn has_ball(attack: Attack, team: Team, position: Position, cell: Size, sand: Sand) -> Bool {
  spec model = Play { attack, team, position }
  spec x = attack.grid.x_of(cell)
  spec y = attack.grid.y_of(cell)
  require cell < attack.grid.cell_count()

  claim never panics
  claim result == model.has_ball(sand, x, y)

  attack.shots.any(shot => team.outcome(position, attack.flight(shot, cell)) == sand)
}

pub fn weight_at(attack: Attack, team: Team, position: Position, cell: Size) -> Int {
  spec model = Play { attack, team, position }
  spec x = attack.grid.x_of(cell)
  spec y = attack.grid.y_of(cell)
  require cell < attack.grid.cell_count()

  claim never panics
  claim result == model.weight(x, y) and 0 <= result <= max_total_weight

  var weight = 0
  for index, shot in attack.shots {
    invariant weight == attack.shots[..index].sum(earlier => model.scored(earlier, x, y))

    if team.outcome(position, attack.flight(shot, cell)) is :open { weight += shot.weight }
  }

  weight
}

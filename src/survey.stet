// Maps the court for one position, a ball at a time. This is what the map means, and what its rules
// are proved of. The vector code is tested against it, and asks it about any cell that's in doubt.
import ./attack { Attack }
import ./defense { Position, Sand, Team, is_no_slower }

pub type Survey {
  pub readonly cells: List<Sand>,
  pub readonly weights: List<Int>,  // For each cell, the weight of the shots that score there.
  pub readonly open_weight: Int,    // Their sum, which is what the search minimizes.
}

pub fn Survey.new(attack: Attack, team: Team, position: Position) -> Survey {
  claim result.cells.size == attack.grid.cell_count()
  claim every cell, sand in result.cells { (sand is :open) == scores(attack, team, position, cell) }

  cells = List.filled_by(attack.grid.cell_count(), cell => sand_at(attack, team, position, cell))
  weights = List.filled_by(cells.size, cell => weight_at(attack, team, position, cell))
  Survey { cells, open_weight: weights.sum(), weights }
}

pub fn Survey.count(self, sand: Sand) -> Size { @cells.count(cell => cell == sand) }

// The attacker picks the shot, so a cell is as bad as the worst ball that's aimed at it.
pub fn sand_at(attack: Attack, team: Team, position: Position, cell: Size) -> Sand {
  require cell < attack.grid.cell_count()

  claim (result is :open) == scores(attack, team, position, cell)

  for sand in [Sand.open, :covered, :blocked] {
    if attack.shots.any(shot => team.outcome(position, attack.flight(shot, cell)) == sand) {
      return sand
    }
  }

  :unreachable
}

pub fn weight_at(attack: Attack, team: Team, position: Position, cell: Size) -> Int {
  attack.shots.sum(shot => if team.outcome(position, attack.flight(shot, cell)) is :open {
    shot.weight
  } else {
    0
  })
}

spec fn scores(attack: Attack, team: Team, position: Position, cell: Int) -> Bool {
  any shot in attack.shots {
    0 <= cell < attack.grid.cell_count()
      and team.outcome(position, attack.flight(shot, cell)) is :open
  }
}

pub proof fn counts_total_the_grid(attack: Attack, team: Team, position: Position) {
  claim if Survey.new(attack, team, position) returns survey {
    survey.count(:unreachable)
        + survey.count(:blocked)
        + survey.count(:covered)
        + survey.count(:open)
      == attack.grid.cell_count()
  }
}

pub proof fn faster_opens_no_cell(
  attack: Attack,
  faster: Team,
  slower: Team,
  position: Position,
  cell: Size,
) {
  require is_no_slower(faster, slower), cell < attack.grid.cell_count()

  claim if Survey.new(attack, faster, position) returns after
      and Survey.new(attack, slower, position) returns before {
    if after.cells[cell] is :open { before.cells[cell] is :open }
  }

  prove every shot in attack.shots {
    if faster.outcome(position, attack.flight(shot, cell)) is :open {
      slower.outcome(position, attack.flight(shot, cell)) is :open
    }
  } by {
    defense.faster_lets_no_ball_drop(faster, slower, position, attack.flight(shot, cell))
  }
}

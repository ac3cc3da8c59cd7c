// What the map of a whole sheet means, for claims. The printed map and the search are proved
// against these definitions, and none of them runs.
import ../model/attack { Attack, max_total_weight }
import ../model/court { Center, max_cells_per_side }
import ../model/defense { Position, Sand, Team, is_no_slower }
import ../model/sheet { Sheet, weight_of }
import ./areas { Area }
import ./play { Play, max_total }

// A Play for each of a sheet's attacks, all against one position.
pub spec data Series { sheet: Sheet, team: Team, position: Position }

pub spec fn Series.play(self, attack: Attack) -> Play {
  Play { attack, team: @team, position: @position }
}

pub spec fn Series.has_cell(self, sand: Sand, x: Center, y: Center) -> Bool {
  any attack in @sheet.attacks { @play(attack).sand(x, y) == sand }
}

// A cell is as bad as the worst that any attack makes it.
pub spec fn Series.sand(self, x: Center, y: Center) -> Sand {
  opaque

  if @has_cell(:open, x, y) { return :open }
  if @has_cell(:covered, x, y) { return :covered }
  if @has_cell(:blocked, x, y) { :blocked } else { :unreachable }
}

// The weight of the shots that score in a cell.
pub spec fn Series.weight(self, x: Center, y: Center) -> Int {
  opaque

  @sheet.attacks.sum(attack => @play(attack).weight(x, y))
}

// What's added up over the cells.
pub spec type Measure = cells_of(Sand) | open_weight

pub spec fn Series.amount(self, measure: Measure, row: Int, column: Int) -> Int {
  (x, y) = (@sheet.grid.place(column), @sheet.grid.place(row))
  match measure {
    :cells_of(sand) => Int(@sand(x, y) == sand)
    :open_weight => @weight(x, y)
  }
}

pub spec fn Series.total(self, measure: Measure, area: Area) -> Int {
  area.sum((row, column) => @amount(measure, row, column))
}

pub spec fn Series.court(self) -> Area {
  Area {
    top: 0,
    bottom: @sheet.grid.cells_per_side(),
    left: 0,
    right: @sheet.grid.cells_per_side(),
  }
}

pub spec fn Series.count(self, sand: Sand) -> Int { @total(:cells_of(sand), @court()) }

// The weighted open area, in cells times the weight of all the shots.
pub spec fn Series.open_weight(self) -> Int { @total(:open_weight, @court()) }

// How bad a cell looks: its place in `Sand.all`, or one more if half of the weight scores there.
pub spec fn Series.level(self, row: Int, column: Int) -> Int {
  (x, y) = (@sheet.grid.place(column), @sheet.grid.place(row))
  is_wide_open = @sand(x, y) is :open and 2 * @weight(x, y) >= @sheet.weight()
  Int(@sand(x, y)) + Int(is_wide_open)
}

// Whether this is the level of the worst of an area's cells.
pub spec fn Series.has_worst(self, area: Area, level: Int) -> Bool {
  opaque

  level >= 0
    and (every row in area.top..area.bottom {
      every column in area.left..area.right { @level(row, column) <= level }
    })
    and (level == 0 or any row in area.top..area.bottom {
      any column in area.left..area.right { @level(row, column) == level }
    })
}

pub proof fn total_is_bounded(series: Series, measure: Measure, area: Area) {
  require 0 <= area.top <= area.bottom <= max_cells_per_side,
    0 <= area.left <= area.right <= max_cells_per_side

  claim 0 <= series.total(measure, area) <= max_total

  grid = series.sheet.grid
  prove every row in area.top..area.bottom {
    every column in area.left..area.right {
      0 <= series.amount(measure, row, column) <= max_total_weight
    }
  } by {
    weight_is_in_open_cells(series, grid.place(column), grid.place(row))
  }

  areas.is_bounded(area, max_total_weight, (row, column) => series.amount(measure, row, column))
}

// A cell has weight just where it's open, and never more than the sheet's.
pub proof fn weight_is_in_open_cells(series: Series, x: Center, y: Center) {
  claim 0 <= series.weight(x, y) <= series.sheet.weight() <= max_total_weight
  claim (series.weight(x, y) > 0) == (series.sand(x, y) is :open)

  attacks = series.sheet.attacks
  sheet.weight_is_bounded(series.sheet)
  prove every attack in attacks {
    weight = series.play(attack).weight(x, y)
    0 <= weight <= weight_of(attack) and (weight > 0) == (series.play(attack).sand(x, y) is :open)
  } by {
    play.weight_is_in_open_cells(series.play(attack), x, y)
  }
}

pub proof fn counts_total_the_grid(series: Series) {
  claim series.count(:unreachable)
      + series.count(:blocked)
      + series.count(:covered)
      + series.count(:open)
    == series.sheet.grid.cell_count()

  counts_total_an_area(series, series.court())
}

proof fn counts_total_an_area(series: Series, area: Area) {
  require area.top <= area.bottom, area.left <= area.right
  decreases area.right - area.left

  claim series.total(:cells_of(:unreachable), area)
      + series.total(:cells_of(:blocked), area)
      + series.total(:cells_of(:covered), area)
      + series.total(:cells_of(:open), area)
    == (area.bottom - area.top) * (area.right - area.left)

  if area.left < area.right {
    counts_total_an_area(series, Area { ..area, right: area.right - 1 })
    counts_total_a_column(series, area.top, area.bottom, area.right - 1)
  }
}

pub spec fn Series.column_total(self, measure: Measure, top: Int, bottom: Int, column: Int) -> Int {
  areas.column_sum(top, bottom, column, (row, each) => @amount(measure, row, each))
}

proof fn counts_total_a_column(series: Series, top: Int, bottom: Int, column: Int) {
  require top <= bottom
  decreases bottom - top

  claim series.column_total(:cells_of(:unreachable), top, bottom, column)
      + series.column_total(:cells_of(:blocked), top, bottom, column)
      + series.column_total(:cells_of(:covered), top, bottom, column)
      + series.column_total(:cells_of(:open), top, bottom, column)
    == bottom - top

  if top < bottom { counts_total_a_column(series, top, bottom - 1, column) }
}

pub proof fn faster_opens_no_cell(series: Series, faster: Team, x: Center, y: Center) {
  spec after = Series { ..series, team: faster }

  require is_no_slower(faster, series.team)

  claim if after.sand(x, y) is :open { series.sand(x, y) is :open }
  claim after.weight(x, y) <= series.weight(x, y)

  prove every attack in series.sheet.attacks {
    after.play(attack).weight(x, y) <= series.play(attack).weight(x, y)
  } by {
    play.faster_opens_no_cell(series.play(attack), faster, x, y)
  }

  weight_is_in_open_cells(series, x, y)
  weight_is_in_open_cells(after, x, y)
}

// This is what lets a search score each attack by itself.
pub proof fn attacks_add_up(series: Series) {
  spec attacks = series.sheet.attacks
  claim series.open_weight() == attacks.sum(attack => series.play(attack).open_weight())

  area = series.court()
  prove every attack in attacks { series.play(attack).court() == area }
  prove every row in area.top..area.bottom {
    every column in area.left..area.right {
      series.amount(:open_weight, row, column)
        == attacks.sum(attack => series.play(attack).cell_weight(row, column))
    }
  } by {
    (x, y) = (series.sheet.grid.place(column), series.sheet.grid.place(row))
    unfold series.weight(x, y)
    sum_same(
      attacks,
      attack => series.play(attack).weight(x, y),
      attack => series.play(attack).cell_weight(row, column),
    )
  }

  areas.adds_layers(
    area,
    attacks,
    (attack, row, column) => series.play(attack).cell_weight(row, column),
    (row, column) => series.amount(:open_weight, row, column),
    attack => series.play(attack).open_weight(),
  )
}

pub proof fn order_keeps_cells(series: Series, reordered: Sheet, row: Int, column: Int) {
  spec other = Series { ..series, sheet: reordered }

  require is_permutation(series.sheet.attacks, reordered.attacks)

  claim series.level(row, column) == other.level(row, column)
  claim every measure: Measure {
    series.amount(measure, row, column) == other.amount(measure, row, column)
  }

  (x, y) = (series.sheet.grid.place(column), series.sheet.grid.place(row))
  sheet.order_is_ignored(series.sheet, reordered)

  prove every sand: Sand { series.has_cell(sand, x, y) == other.has_cell(sand, x, y) }
}

pub proof fn order_keeps_totals(series: Series, reordered: Sheet, measure: Measure) {
  spec other = Series { ..series, sheet: reordered }
  spec area = series.court()

  require is_permutation(series.sheet.attacks, reordered.attacks)

  claim series.total(measure, area) == other.total(measure, other.court())

  sheet.order_is_ignored(series.sheet, reordered)
  prove every row in area.top..area.bottom {
    every column in area.left..area.right {
      series.amount(measure, row, column) == other.amount(measure, row, column)
    }
  } by {
    order_keeps_cells(series, reordered, row, column)
  }

  areas.keeps_order(
    area,
    (row, column) => series.amount(measure, row, column),
    (row, column) => other.amount(measure, row, column),
  )
  areas.keeps_order(
    area,
    (row, column) => other.amount(measure, row, column),
    (row, column) => series.amount(measure, row, column),
  )
}

pub proof fn order_keeps_the_worst(
  series: Series,
  reordered: Sheet,
  area: Area,
  level: Int,
  other_level: Int,
) {
  spec other = Series { ..series, sheet: reordered }

  require is_permutation(series.sheet.attacks, reordered.attacks)
  require series.has_worst(area, level), other.has_worst(area, other_level)

  claim level == other_level

  prove every row in area.top..area.bottom {
    every column in area.left..area.right { series.level(row, column) == other.level(row, column) }
  } by {
    order_keeps_cells(series, reordered, row, column)
  }
}

part of bands

// Why strips and bands add up to the whole court, and why a character has its worst cell.

spec fn is_on_a_grid(area: Area) -> Bool {
  0 <= area.top <= area.bottom <= max_cells_per_side
    and 0 <= area.left <= area.right <= max_cells_per_side
}

spec fn kind(place: Int) -> Measure {
  :cells_of(match place {
    0 => :unreachable
    1 => :blocked
    2 => :covered
    else => :open
  })
}

pub spec fn Totals.are_of(self, model: Series, area: Area) -> Bool {
  opaque

  (every sand in 0..4 { @counts[sand] == model.total(kind(sand), area) })
    and @open_weight == model.total(:open_weight, area)
}

pub spec fn rows_between(model: Series, top: Int, bottom: Int) -> Area {
  Area { ..model.court(), top, bottom }
}

pub spec fn band_area(model: Series, row: Int) -> Area {
  require 0 <= row < picture.rows

  rows_between(model, rows_above(model.sheet.grid, row), rows_above(model.sheet.grid, row + 1))
}

pub proof fn bands_follow_on(grid: Grid, row: Size) {
  spec under = picture.cells_under_row(grid, row)

  require row < picture.rows

  claim under.0 <= rows_above(grid, row) <= under.1 and under.1 == rows_above(grid, row + 1)
  claim under.1 <= grid.cells_per_side()
  claim if row == picture.rows - 1 { under.1 == grid.cells_per_side() }
}

pub proof fn no_rows_total_nothing(model: Series) {
  spec area = rows_between(model, 0, 0)
  claim Totals {}.are_of(model, area)

  prove every sand in 0..4 { model.total(kind(sand), area) == 0 } by {
    areas.has_no_rows(area, (row, column) => model.amount(kind(sand), row, column))
  }
}

proof fn rows_add_up(above: Totals, below: Totals, model: Series, area: Area) {
  spec whole = Area { ..area, top: 0 }

  require is_on_a_grid(area),
    below.are_of(model, area),
    above.are_of(model, Area { ..whole, bottom: area.top })

  claim every sand in 0..4 {
    above.counts[sand] + below.counts[sand] == model.total(kind(sand), whole)
      and 0 <= model.total(kind(sand), whole) <= play.max_total
  } by {
    series.total_is_bounded(model, kind(sand), whole)
  }

  claim above.open_weight + below.open_weight == model.total(:open_weight, whole)
    and 0 <= model.total(:open_weight, whole) <= play.max_total

  unfold below.are_of(model, area)
  areas.splits_at_row(whole, area.top, (row, column) => model.amount(:open_weight, row, column))
  series.total_is_bounded(model, :open_weight, whole)
}

spec fn is_strip(strip: [RowCells], model: Series, area: Area) -> Bool {
  is_on_a_grid(area)
    and area.right <= min(area.left + lane_count, model.sheet.grid.cells_per_side())
    and strip.size == area.bottom - area.top
    and every index, cells in strip { cells.show(model, area.top + index, area.left) }
}

spec fn lane_total(model: Series, measure: Measure, area: Area, k: Int) -> Int {
  opaque

  model.column_total(measure, area.top, area.bottom, column_of(model.sheet.grid, area.left, k))
}

spec fn ColumnSums.are_of(self, model: Series, area: Area) -> Bool {
  rows = area.bottom - area.top
  (every sand in 0..4 {
    every k in 0..lane_count {
      @counts[sand][k] == lane_total(model, kind(sand), area, k)
        and 0 <= lane_total(model, kind(sand), area, k) <= rows
    }
  })
    and every k in 0..lane_count {
      @weights[k] == lane_total(model, :open_weight, area, k)
        and 0 <= lane_total(model, :open_weight, area, k) <= max_total_weight * rows
    }
}

proof fn lane_takes_a_row(model: Series, measure: Measure, area: Area, k: Int) {
  require area.top <= area.bottom

  claim lane_total(model, measure, Area { ..area, bottom: area.bottom + 1 }, k)
    == lane_total(model, measure, area, k)
      + model.amount(measure, area.bottom, column_of(model.sheet.grid, area.left, k))
}

proof fn row_adds_up(sums: ColumnSums, cells: RowCells, model: Series, area: Area) {
  spec longer = Area { ..area, bottom: area.bottom + 1 }

  require area.top <= area.bottom,
    sums.are_of(model, area),
    cells.show(model, area.bottom, area.left)

  claim every sand in 0..4 {
    every k in 0..lane_count {
      sums.counts[sand][k] + Int(cells.sand[k] == sand) == lane_total(model, kind(sand), longer, k)
    }
  } by {
    lane_takes_a_row(model, kind(sand), area, k)
    lane_has_its_cell(cells, model, area.bottom, area.left, k)
  }

  claim every k in 0..lane_count {
    0 <= cells.weights[k] <= max_total_weight
      and sums.weights[k] + cells.weights[k] == lane_total(model, :open_weight, longer, k)
  } by {
    lane_has_its_cell(cells, model, area.bottom, area.left, k)
  }
}

proof fn total_takes_a_lane(model: Series, measure: Measure, area: Area, k: Int) {
  spec wider = Area { ..area, left: 0, right: area.left + k + 1 }

  require is_on_a_grid(area),
    0 <= k,
    area.left + k < area.right <= model.sheet.grid.cells_per_side()

  claim model.total(measure, wider)
    == model.total(measure, Area { ..wider, right: area.left + k })
      + lane_total(model, measure, area, k)
  claim 0 <= model.total(measure, wider) <= play.max_total

  series.total_is_bounded(model, measure, wider)
}

proof fn column_adds_up(totals: Totals, sums: ColumnSums, model: Series, area: Area, k: Lane16) {
  spec wider = Area { ..area, left: 0, right: area.left + k + 1 }

  require is_on_a_grid(area), area.left + k < area.right <= model.sheet.grid.cells_per_side()
  require sums.are_of(model, area), totals.are_of(model, Area { ..wider, right: area.left + k })

  claim every sand in 0..4 {
    totals.counts[sand] + sums.counts[sand][k] == model.total(kind(sand), wider)
      and 0 <= model.total(kind(sand), wider) <= play.max_total
  } by {
    total_takes_a_lane(model, kind(sand), area, k)
  }

  claim totals.open_weight + sums.weights[k] == model.total(:open_weight, wider)
    and 0 <= model.total(:open_weight, wider) <= play.max_total
}

spec fn is_worst_in_column(level: Int, model: Series, top: Int, bottom: Int, column: Int) -> Bool {
  0 <= level <= 4 and model.has_worst(Area { top, bottom, left: column, right: column + 1 }, level)
}

proof fn worst_takes_a_cell(model: Series, top: Int, bottom: Int, column: Int, level: Int) {
  spec worse = max(level, model.level(bottom, column))

  require top <= bottom, is_worst_in_column(level, model, top, bottom, column)

  claim is_worst_in_column(worse, model, top, bottom + 1, column)
}

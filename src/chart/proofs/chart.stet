part of chart

// Why what holds for each cell holds for the picture's characters, and for the totals.

proof fn worst_is_no_better(model: Series, area: Area, level: Int, row: Int, column: Int) {
  require model.has_worst(area, level),
    area.top <= row < area.bottom,
    area.left <= column < area.right

  claim model.level(row, column) <= level
}

proof fn point_is_under_its_character(grid: Grid, x: Size, y: Size) {
  spec area = picture.area_under(grid, y / picture.row_mm, x / picture.column_mm)

  require x < court.side_mm, y < court.side_mm

  claim area.top <= y / grid.cell_size.units < area.bottom
  claim area.left <= x / grid.cell_size.units < area.right
}

proof fn faster_opens_no_character(
  model: Series,
  faster: Team,
  area: Area,
  before: Int,
  after: Int,
) {
  spec quicker = Series { ..model, team: faster }

  require defense.is_no_slower(faster, model.team),
    model.has_worst(area, before),
    quicker.has_worst(area, after)

  claim if after >= Int(Shade.open) { before >= Int(Shade.open) }

  prove every row in area.top..area.bottom {
    every column in area.left..area.right {
      if quicker.level(row, column) >= 3 { before >= 3 }
    }
  } by {
    series.faster_opens_no_cell(
      model,
      faster,
      model.sheet.grid.place(column),
      model.sheet.grid.place(row),
    )
  }
}

proof fn faster_totals_less(model: Series, faster: Team, measure: Measure) {
  spec quicker = Series { ..model, team: faster }
  spec area = model.court()

  require defense.is_no_slower(faster, model.team), measure is :open_weight | :cells_of(:open)

  claim quicker.total(measure, area) <= model.total(measure, area)

  prove every row in area.top..area.bottom {
    every column in area.left..area.right {
      quicker.amount(measure, row, column) <= model.amount(measure, row, column)
    }
  } by {
    series.faster_opens_no_cell(
      model,
      faster,
      model.sheet.grid.place(column),
      model.sheet.grid.place(row),
    )
  }
}

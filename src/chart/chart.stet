// The map of the court for one position, and what's promised of it. It keeps only what's shown.
part proofs/chart

import parallel
import ../model/arcs
import ../model/court { Grid }
import ../model/defense { Position, Sand, Team }
import ../model/sheet { Sheet }
import ../output/picture { Shade }
import ../specs/areas { Area }
import ../specs/series { Measure, Series }
import ../specs/shading { is_picture_of }
import ../vectors/contest { Contest }
import ./bands {
  Totals, band_area, bands_follow_on, chart_band, no_rows_total_nothing, rows_above, rows_between,
}

pub data Chart {
  counts: [Int; 4],           // How many cells there are of each kind of Sand.
  open_weight: Int,           // The weight of the shots that score, added up over the cells.
  shades: List<List<Shade>>,  // The picture's characters, row by row.
}

pub fn Chart.new(sheet: Sheet, team: Team, position: Position) -> Chart {
  spec model = Series { sheet, team, position }
  claim never panics
  claim terminates
  claim result.shows(model)

  contest = Contest(sheet, team)
  bands = parallel.filled_by(picture.rows, row => chart_band(contest, position, row))
  var totals = Totals {}
  proof no_rows_total_nothing(model)
  for row, band in bands {
    invariant totals.are_of(model, rows_between(model, 0, rows_above(sheet.grid, row)))

    proof bands_follow_on(sheet.grid, row)
    totals = totals.above(band.totals, proof_only(model), proof_only(band_area(model, row)))
  }

  proof bands_follow_on(sheet.grid, picture.rows - 1)
  proof unfold totals.are_of(model, model.court())
  Chart {
    counts: totals.counts,
    open_weight: totals.open_weight,
    shades: bands.map(band => band.shades),
  }
}

pub spec fn Chart.shows(self, model: Series) -> Bool {
  (every sand: Sand { @counts[Int(sand)] == model.count(sand) })
    and @open_weight == model.open_weight()
    and is_picture_of(@shades, model)
}

pub proof fn counts_total_the_grid(sheet: Sheet, team: Team, position: Position) {
  claim Chart(sheet, team, position).counts.sum() == sheet.grid.cell_count()

  (model, counts) = (Series { sheet, team, position }, Chart(sheet, team, position).counts)
  prove counts
    == [model.count(:unreachable), model.count(:blocked), model.count(:covered), model.count(:open)]
  series.counts_total_the_grid(model)
}

pub proof fn faster_opens_nothing(sheet: Sheet, faster: Team, slower: Team, position: Position) {
  spec after = Chart(sheet, faster, position)
  spec before = Chart(sheet, slower, position)

  require defense.is_no_slower(faster, slower)

  claim after.counts[Int(Sand.open)] <= before.counts[Int(Sand.open)]
  claim after.open_weight <= before.open_weight
  claim every row in 0..picture.rows {
    every column in 0..picture.columns {
      if after.shades[row][column] is :open | :wide_open {
        before.shades[row][column] is :open | :wide_open
      }
    }
  } by {
    faster_opens_no_character(
      Series { sheet, team: slower, position },
      faster,
      picture.area_under(sheet.grid, row, column),
      Int(before.shades[row][column]),
      Int(after.shades[row][column]),
    )
  }

  faster_totals_less(Series { sheet, team: slower, position }, faster, :cells_of(:open))
  faster_totals_less(Series { sheet, team: slower, position }, faster, :open_weight)
}

// Wherever on the court a point is, if a shot scores in its cell then its character is drawn open.
pub proof fn no_score_is_hidden(sheet: Sheet, team: Team, position: Position, x: Size, y: Size) {
  spec grid = sheet.grid

  require x < court.side_mm, y < court.side_mm

  claim every attack in sheet.attacks {
    every shot in attack.shots {
      flight = arcs.solve(
        attack.contact,
        shot.speed,
        attack.net,
        grid.place(x / grid.cell_size.units),
        grid.place(y / grid.cell_size.units),
      )
      if team.outcome(position, flight) is :open {
        Chart(sheet, team, position).shades[y / picture.row_mm][x / picture.column_mm] is :open
          | :wide_open
      }
    }
  } by {
    (model, row, column) =
      (Series { sheet, team, position }, y / grid.cell_size.units, x / grid.cell_size.units)
    shade = Chart(sheet, team, position).shades[y / picture.row_mm][x / picture.column_mm]
    point_is_under_its_character(grid, x, y)
    unfold model.play(attack).fate(shot, grid.place(column), grid.place(row))
    worst_is_no_better(
      model,
      picture.area_under(grid, y / picture.row_mm, x / picture.column_mm),
      Int(shade),
      row,
      column,
    )
  }
}

pub proof fn order_is_ignored(first: Chart, second: Chart, model: Series, reordered: Sheet) {
  require is_permutation(model.sheet.attacks, reordered.attacks)
  require first.shows(model), second.shows(Series { ..model, sheet: reordered })

  claim first == second

  sheet.order_is_ignored(model.sheet, reordered)
  series.order_keeps_totals(model, reordered, :open_weight)
  prove every sand: Sand { first.counts[Int(sand)] == second.counts[Int(sand)] } by {
    series.order_keeps_totals(model, reordered, :cells_of(sand))
  }

  prove every row in 0..picture.rows { first.shades[row] == second.shades[row] } by {
    prove every column in 0..picture.columns {
      first.shades[row][column] == second.shades[row][column]
    } by {
      series.order_keeps_the_worst(
        model,
        reordered,
        picture.area_under(reordered.grid, row, column),
        Int(first.shades[row][column]),
        Int(second.shades[row][column]),
      )
    }
  }
}

// Maps the court for one position, in vector loops, and keeps only what's shown of the map.
part proofs/bands

import masks { Lane16 }
import parallel
import ../model/arcs { NetX }
import ../specs/areas { Area }
import ../model/attack { max_total_weight }
import ../vectors/contest { Contest }
import ../model/court { Center, Grid }
import ../model/defense { Position, Sand, Team }
import ../vectors/lanes {
  Centers, Floats, Integers, floats, greater, integers, lane_count, lesser, zeros,
}
import ../output/picture { Shade }
import ../specs/play { Play, weight_is_in_open_cells }
import ../specs/series { Measure, Series }
import ../model/sheet { Sheet }
import ./strips { RowCells, column_of, lane_has_its_cell }

pub data Chart {
  counts: [Int; 4],           // How many cells there are of each kind of Sand.
  open_weight: Int,           // The weight of the shots that score, added up over the cells.
  shades: List<List<Shade>>,  // The picture's characters, row by row.
}

pub fn Chart.new(sheet: Sheet, team: Team, position: Position) -> Chart {
  spec model = Series { sheet, team, position }
  claim never panics
  claim terminates
  claim result.shows(model)

  contest = Contest(sheet, team)
  bands = parallel.filled_by(picture.rows, row => chart_band(contest, position, row))
  var totals = Totals {}
  proof no_rows_total_nothing(model)
  for row, band in bands {
    invariant totals.are_of(model, rows_between(model, 0, rows_above(sheet.grid, row)))

    proof bands_follow_on(sheet.grid, row)
    totals = totals.above(band.totals, proof_only(model), proof_only(band_area(model, row)))
  }

  proof bands_follow_on(sheet.grid, picture.rows - 1)
  proof unfold totals.are_of(model, model.court())
  Chart {
    counts: totals.counts,
    open_weight: totals.open_weight,
    shades: bands.map(band => band.shades),
  }
}

pub spec fn Chart.shows(self, model: Series) -> Bool {
  (every sand: Sand { @counts[Int(sand)] == model.count(sand) })
    and @open_weight == model.open_weight()
    and is_picture_of(@shades, model)
}

pub spec fn is_picture_of(shades: [List<Shade>], model: Series) -> Bool {
  shades.size == picture.rows
    and every row in 0..picture.rows { are_shades_of(shades[row], model, row) }
}

// Each character shows the worst of the cells that it touches.
spec fn are_shades_of(shades: [Shade], model: Series, row: Int) -> Bool {
  0 <= row < picture.rows
    and shades.size == picture.columns
    and every column in 0..picture.columns {
      model.has_worst(picture.area_under(model.sheet.grid, row, column), Int(shades[column]))
    }
}

pub proof fn counts_total_the_grid(sheet: Sheet, team: Team, position: Position) {
  claim Chart(sheet, team, position).counts.sum() == sheet.grid.cell_count()

  (model, counts) = (Series { sheet, team, position }, Chart(sheet, team, position).counts)
  prove counts
    == [model.count(:unreachable), model.count(:blocked), model.count(:covered), model.count(:open)]
  series.counts_total_the_grid(model)
}

pub proof fn faster_opens_nothing(sheet: Sheet, faster: Team, slower: Team, position: Position) {
  spec after = Chart(sheet, faster, position)
  spec before = Chart(sheet, slower, position)

  require defense.is_no_slower(faster, slower)

  claim after.counts[Int(Sand.open)] <= before.counts[Int(Sand.open)]
  claim after.open_weight <= before.open_weight
  claim every row in 0..picture.rows {
    every column in 0..picture.columns {
      if after.shades[row][column] is :open | :wide_open {
        before.shades[row][column] is :open | :wide_open
      }
    }
  } by {
    faster_opens_no_character(
      Series { sheet, team: slower, position },
      faster,
      picture.area_under(sheet.grid, row, column),
      Int(before.shades[row][column]),
      Int(after.shades[row][column]),
    )
  }

  faster_totals_less(Series { sheet, team: slower, position }, faster, :cells_of(:open))
  faster_totals_less(Series { sheet, team: slower, position }, faster, :open_weight)
}

// Wherever on the court a point is, if a shot scores in its cell then its character is drawn open.
pub proof fn no_score_is_hidden(sheet: Sheet, team: Team, position: Position, x: Size, y: Size) {
  spec grid = sheet.grid

  require x < court.side_mm, y < court.side_mm

  claim every attack in sheet.attacks {
    every shot in attack.shots {
      flight = arcs.solve(
        attack.contact,
        shot.speed,
        attack.net,
        grid.place(x / grid.cell_size.units),
        grid.place(y / grid.cell_size.units),
      )
      if team.outcome(position, flight) is :open {
        Chart(sheet, team, position).shades[y / picture.row_mm][x / picture.column_mm] is :open
          | :wide_open
      }
    }
  } by {
    (model, row, column) =
      (Series { sheet, team, position }, y / grid.cell_size.units, x / grid.cell_size.units)
    shade = Chart(sheet, team, position).shades[y / picture.row_mm][x / picture.column_mm]
    point_is_under_its_character(grid, x, y)
    unfold model.play(attack).fate(shot, grid.place(column), grid.place(row))
    worst_is_no_better(
      model,
      picture.area_under(grid, y / picture.row_mm, x / picture.column_mm),
      Int(shade),
      row,
      column,
    )
  }
}

pub proof fn order_is_ignored(first: Chart, second: Chart, model: Series, reordered: Sheet) {
  require is_permutation(model.sheet.attacks, reordered.attacks)
  require first.shows(model), second.shows(Series { ..model, sheet: reordered })

  claim first == second

  sheet.order_is_ignored(model.sheet, reordered)
  series.order_keeps_totals(model, reordered, :open_weight)
  prove every sand: Sand { first.counts[Int(sand)] == second.counts[Int(sand)] } by {
    series.order_keeps_totals(model, reordered, :cells_of(sand))
  }

  prove every row in 0..picture.rows { first.shades[row] == second.shades[row] } by {
    prove every column in 0..picture.columns {
      first.shades[row][column] == second.shades[row][column]
    } by {
      series.order_keeps_the_worst(
        model,
        reordered,
        picture.area_under(reordered.grid, row, column),
        Int(first.shades[row][column]),
        Int(second.shades[row][column]),
      )
    }
  }
}

data Totals { counts: [Int; 4] = [0; 4], open_weight: Int = 0 }

// Adds the totals of the rows just below these.
fn Totals.above(self, below: Totals, model: ProofOnly<Series>, area: ProofOnly<Area>) -> Totals {
  proved require is_on_a_grid(area),
    below.are_of(model, area),
    @are_of(model, Area { ..area, top: 0, bottom: area.top })

  claim never panics
  claim result.are_of(model, Area { ..area, top: 0 })

  proof rows_add_up(self, below, model, area)
  var sum = Totals { open_weight: @open_weight + below.open_weight }
  for sand in 0..4 { sum.counts[sand] = @counts[sand] + below.counts[sand] }
  sum
}

// One row of the picture. A row of cells that's under several is counted with the first of them.
data PictureBand { totals: Totals, shades: List<Shade> }

// Charts a band in strips that are a vector wide.
simd fn chart_band(contest: Contest, position: Position, picture_row: Size) -> PictureBand {
  spec model = contest.series(position)
  require picture_row < picture.rows

  claim never panics
  claim result.totals.are_of(model, band_area(model, picture_row))
  claim are_shades_of(result.shades, model, picture_row)

  (grid, per_side) = (contest.sheet.grid, contest.sheet.grid.cells_per_side())
  (top, bottom) = picture.cells_under_row(grid, picture_row)
  first_counted = rows_above(grid, picture_row)
  proof sheet.weight_is_bounded(contest.sheet)

  var totals = Totals {}, strip = List.filled(bottom - top, RowCells {}), worst = List<i32>()
  for vector in 0..per_side.ceil_div(lane_count) {
    spec done = min(vector * lane_count, per_side)

    invariant strip.size == bottom - top and worst.size == vector * lane_count
    invariant totals.are_of(model, Area { top: first_counted, bottom, left: 0, right: done })
    invariant every column in 0..done {
      is_worst_in_column(worst[column], model, top, bottom, column)
    }

    left = vector * lane_count
    width = min(per_side - left, lane_count)
    spec area = Area { top, bottom, left, right: left + width }
    strips.map_attacks(contest, position, top, left, edit strip)
    worst.extend(worst_shades(strip, contest.total_weight, proof_only(model), proof_only(area)))
    totals.add_strip(
      strip[first_counted - top..],
      width,
      proof_only(model),
      proof_only(Area { ..area, top: first_counted }),
    )
  }

  var shades = List.filled(picture.columns, Shade.unreachable)
  for column in 0..picture.columns {
    (left, right) = picture.cells_under_column(grid, column)
    shades[column] = worst_among(
      worst,
      left,
      right,
      proof_only(model),
      proof_only(Area { top, bottom, left, right }),
    )
  }

  PictureBand { totals, shades }
}

// The number of rows of cells that earlier rows of the picture have counted.
fn rows_above(grid: Grid, picture_row: Size) -> Size {
  require picture_row <= picture.rows

  if picture_row == 0 { 0 } else { picture.cells_under_row(grid, picture_row - 1).1 }
}

inline fn worst_among(
  levels: [i32],
  left: Size,
  right: Size,
  model: ProofOnly<Series>,
  area: ProofOnly<Area>,
) -> Shade {
  proved require left == area.left, right == area.right, left <= right <= levels.size
  proved require every column in left..right {
    is_worst_in_column(levels[column], model, area.top, area.bottom, column)
  }

  claim model.has_worst(area, Int(result))

  var worst: i32 = 0
  for column in left..right {
    invariant 0 <= worst <= 4 and model.has_worst(Area { ..area, right: column }, worst)

    worst = max(worst, levels[column])
  }

  Shade.all[worst]
}

// For each column, a place in `Shade.all`.
inline fn worst_shades(
  strip: [RowCells],
  total_weight: Int,
  model: ProofOnly<Series>,
  area: ProofOnly<Area>,
) -> Integers {
  proved require is_strip(strip, model, area), 0 <= total_weight <= max_total_weight
  proved require total_weight == model.sheet.weight()

  claim every k in 0..lane_count {
    is_worst_in_column(
      result[k],
      model,
      area.top,
      area.bottom,
      column_of(model.sheet.grid, area.left, k),
    )
  }

  half = max(total_weight.ceil_div(2), 1)
  var worst = [i32(0); lane_count]
  for index, cells in strip {
    invariant every k in 0..lane_count {
      is_worst_in_column(
        worst[k],
        model,
        area.top,
        area.top + index,
        column_of(model.sheet.grid, area.left, k),
      )
    }

    levels = integers(k => if cells.weights[k] >= half {
      i32(Int(Shade.wide_open))
    } else {
      cells.sand[k]
    })

    prove every k in 0..lane_count {
      is_worst_in_column(
        max(worst[k], levels[k]),
        model,
        area.top,
        area.top + index + 1,
        column_of(model.sheet.grid, area.left, k),
      )
    } by {
      lane_has_its_cell(cells, model, area.top + index, area.left, k)
      prove levels[k] == model.level(area.top + index, column_of(model.sheet.grid, area.left, k))
      worst_takes_a_cell(
        model,
        area.top,
        area.top + index,
        column_of(model.sheet.grid, area.left, k),
        worst[k],
      )
    }

    worst = integers(k => max(worst[k], levels[k]))
  }

  worst
}

// Adds the first `width` columns of a strip that's just to the right of those so far.
inline fn Totals.add_strip(
  edit self,
  strip: [RowCells],
  width: Size,
  model: ProofOnly<Series>,
  area: ProofOnly<Area>,
) {
  proved require is_strip(strip, model, area), width == area.right - area.left
  proved require @are_of(model, Area { ..area, left: 0, right: area.left })

  claim @are_of(model, Area { ..area, left: 0 })

  var sums = ColumnSums {}
  for index, cells in strip {
    invariant sums.are_of(model, Area { ..area, bottom: area.top + index })

    sums =
      sums.plus(cells, proof_only(model), proof_only(Area { ..area, bottom: area.top + index }))
  }

  for k in 0..width {
    proof column_adds_up(self, sums, model, area, k)
    self = Totals {
      counts: [
        @counts[0] + sums.counts[0][k],
        @counts[1] + sums.counts[1][k],
        @counts[2] + sums.counts[2][k],
        @counts[3] + sums.counts[3][k],
      ],
      open_weight: @open_weight + sums.weights[k],
    }
  }
}

data ColumnSums {
  counts: [Integers; 4] = [[0; lane_count]; 4],
  weights: [Int; lane_count] = [0; lane_count],
}

inline fn ColumnSums.plus(
  self,
  cells: RowCells,
  model: ProofOnly<Series>,
  area: ProofOnly<Area>,
) -> ColumnSums {
  proved require 0 <= area.top <= area.bottom < 800,
    @are_of(model, area),
    cells.show(model, area.bottom, area.left)

  claim result.are_of(model, Area { ..area, bottom: area.bottom + 1 })

  proof row_adds_up(self, cells, model, area)

  // The claim shows that nothing wraps, so the loop needs no guard against it.
  var sums = self
  for sand in 0..4 {
    sums.counts[sand] = integers(k => @counts[sand][k] +% i32(cells.sand[k] == i32(sand)))
  }

  for k in 0..lane_count { sums.weights[k] = @weights[k] +% cells.weights[k] }
  sums
}

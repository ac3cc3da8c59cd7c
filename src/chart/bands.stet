// Adds up and shades the cells under one row of the picture.
part proofs/bands

import masks { Lane16 }
import ../model/attack { max_total_weight }
import ../model/court { Grid, max_cells_per_side }
import ../model/defense { Position }
import ../model/sheet
import ../output/picture { Shade }
import ../specs/areas { Area }
import ../specs/play
import ../specs/series { Measure, Series }
import ../specs/shading { are_shades_of }
import ../vectors/contest { Contest }
import ../vectors/lanes { Integers, integers, lane_count }
import ./strips { RowCells, column_of, lane_has_its_cell }

pub data Totals { counts: [Int; 4] = [0; 4], open_weight: Int = 0 }

// Adds the totals of the rows just below these.
pub fn Totals.above(
  self,
  below: Totals,
  model: ProofOnly<Series>,
  area: ProofOnly<Area>,
) -> Totals {
  proved require is_on_a_grid(area),
    below.are_of(model, area),
    @are_of(model, Area { ..area, top: 0, bottom: area.top })

  claim never panics
  claim result.are_of(model, Area { ..area, top: 0 })

  proof rows_add_up(self, below, model, area)
  var sum = Totals { open_weight: @open_weight + below.open_weight }
  for sand in 0..4 { sum.counts[sand] = @counts[sand] + below.counts[sand] }
  sum
}

// One row of the picture. A row of cells that's under several is counted with the first of them.
pub data PictureBand { totals: Totals, shades: List<Shade> }

// Charts a band in strips that are a vector wide.
pub simd fn chart_band(contest: Contest, position: Position, picture_row: Size) -> PictureBand {
  spec model = contest.series(position)
  require picture_row < picture.rows

  claim never panics
  claim result.totals.are_of(model, band_area(model, picture_row))
  claim are_shades_of(result.shades, model, picture_row)

  (grid, per_side) = (contest.sheet.grid, contest.sheet.grid.cells_per_side())
  (top, bottom) = picture.cells_under_row(grid, picture_row)
  first_counted = rows_above(grid, picture_row)
  proof sheet.weight_is_bounded(contest.sheet)

  var totals = Totals {}, strip = List.filled(bottom - top, RowCells {}), worst = List<i32>()
  for vector in 0..per_side.ceil_div(lane_count) {
    spec done = min(vector * lane_count, per_side)

    invariant strip.size == bottom - top and worst.size == vector * lane_count
    invariant totals.are_of(model, Area { top: first_counted, bottom, left: 0, right: done })
    invariant every column in 0..done {
      is_worst_in_column(worst[column], model, top, bottom, column)
    }

    left = vector * lane_count
    width = min(per_side - left, lane_count)
    spec area = Area { top, bottom, left, right: left + width }
    strips.map_attacks(contest, position, top, left, edit strip)
    worst.extend(worst_shades(strip, contest.total_weight, proof_only(model), proof_only(area)))
    totals.add_strip(
      strip[first_counted - top..],
      width,
      proof_only(model),
      proof_only(Area { ..area, top: first_counted }),
    )
  }

  var shades = List.filled(picture.columns, Shade.unreachable)
  for column in 0..picture.columns {
    (left, right) = picture.cells_under_column(grid, column)
    shades[column] = worst_among(
      worst,
      left,
      right,
      proof_only(model),
      proof_only(Area { top, bottom, left, right }),
    )
  }

  PictureBand { totals, shades }
}

// The number of rows of cells that earlier rows of the picture have counted.
pub fn rows_above(grid: Grid, picture_row: Size) -> Size {
  require picture_row <= picture.rows

  if picture_row == 0 { 0 } else { picture.cells_under_row(grid, picture_row - 1).1 }
}

inline fn worst_among(
  levels: [i32],
  left: Size,
  right: Size,
  model: ProofOnly<Series>,
  area: ProofOnly<Area>,
) -> Shade {
  proved require left == area.left, right == area.right, left <= right <= levels.size
  proved require every column in left..right {
    is_worst_in_column(levels[column], model, area.top, area.bottom, column)
  }

  claim model.has_worst(area, Int(result))

  var worst: i32 = 0
  for column in left..right {
    invariant 0 <= worst <= 4 and model.has_worst(Area { ..area, right: column }, worst)

    worst = max(worst, levels[column])
  }

  Shade.all[worst]
}

// For each column, a place in `Shade.all`.
inline fn worst_shades(
  strip: [RowCells],
  total_weight: Int,
  model: ProofOnly<Series>,
  area: ProofOnly<Area>,
) -> Integers {
  proved require is_strip(strip, model, area), 0 <= total_weight <= max_total_weight
  proved require total_weight == model.sheet.weight()

  claim every k in 0..lane_count {
    is_worst_in_column(
      result[k],
      model,
      area.top,
      area.bottom,
      column_of(model.sheet.grid, area.left, k),
    )
  }

  half = max(total_weight.ceil_div(2), 1)
  var worst = [i32(0); lane_count]
  for index, cells in strip {
    invariant every k in 0..lane_count {
      is_worst_in_column(
        worst[k],
        model,
        area.top,
        area.top + index,
        column_of(model.sheet.grid, area.left, k),
      )
    }

    levels = integers(k => if cells.weights[k] >= half {
      i32(Int(Shade.wide_open))
    } else {
      cells.sand[k]
    })

    prove every k in 0..lane_count {
      is_worst_in_column(
        max(worst[k], levels[k]),
        model,
        area.top,
        area.top + index + 1,
        column_of(model.sheet.grid, area.left, k),
      )
    } by {
      lane_has_its_cell(cells, model, area.top + index, area.left, k)
      prove levels[k] == model.level(area.top + index, column_of(model.sheet.grid, area.left, k))
      worst_takes_a_cell(
        model,
        area.top,
        area.top + index,
        column_of(model.sheet.grid, area.left, k),
        worst[k],
      )
    }

    worst = integers(k => max(worst[k], levels[k]))
  }

  worst
}

// Adds the first `width` columns of a strip that's just to the right of those so far.
inline fn Totals.add_strip(
  edit self,
  strip: [RowCells],
  width: Size,
  model: ProofOnly<Series>,
  area: ProofOnly<Area>,
) {
  proved require is_strip(strip, model, area), width == area.right - area.left
  proved require @are_of(model, Area { ..area, left: 0, right: area.left })

  claim @are_of(model, Area { ..area, left: 0 })

  var sums = ColumnSums {}
  for index, cells in strip {
    invariant sums.are_of(model, Area { ..area, bottom: area.top + index })

    sums =
      sums.plus(cells, proof_only(model), proof_only(Area { ..area, bottom: area.top + index }))
  }

  for k in 0..width {
    proof column_adds_up(self, sums, model, area, k)
    self = Totals {
      counts: [
        @counts[0] + sums.counts[0][k],
        @counts[1] + sums.counts[1][k],
        @counts[2] + sums.counts[2][k],
        @counts[3] + sums.counts[3][k],
      ],
      open_weight: @open_weight + sums.weights[k],
    }
  }
}

data ColumnSums {
  counts: [Integers; 4] = [[0; lane_count]; 4],
  weights: [Int; lane_count] = [0; lane_count],
}

inline fn ColumnSums.plus(
  self,
  cells: RowCells,
  model: ProofOnly<Series>,
  area: ProofOnly<Area>,
) -> ColumnSums {
  proved require 0 <= area.top <= area.bottom < max_cells_per_side,
    @are_of(model, area),
    cells.show(model, area.bottom, area.left)

  claim result.are_of(model, Area { ..area, bottom: area.bottom + 1 })

  proof row_adds_up(self, cells, model, area)

  // The claim shows that nothing wraps, so the loop needs no guard against it.
  var sums = self
  for sand in 0..4 {
    sums.counts[sand] = integers(k => @counts[sand][k] +% i32(cells.sand[k] == i32(sand)))
  }

  for k in 0..lane_count { sums.weights[k] = @weights[k] +% cells.weights[k] }
  sums
}

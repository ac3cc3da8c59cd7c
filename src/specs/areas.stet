// Sums over rectangles of cells, for claims.

// The rows from `top` up to `bottom`, and the columns from `left` up to `right`.
pub spec data Area { top: Int, bottom: Int, left: Int, right: Int }

pub spec fn Area.has(self, row: Int, column: Int) -> Bool {
  @top <= row < @bottom and @left <= column < @right
}

pub spec fn Area.sum(self, amount: fn(Int, Int) -> Int) -> Int {
  range_list(@left, @right).sum(column => column_sum(@top, @bottom, column, amount))
}

pub spec fn column_sum(top: Int, bottom: Int, column: Int, amount: fn(Int, Int) -> Int) -> Int {
  range_list(top, bottom).sum(row => amount(row, column))
}

pub proof fn splits_at_row(area: Area, row: Int, amount: fn(Int, Int) -> Int) {
  require area.top <= row <= area.bottom
  decreases max(area.right - area.left, 0)

  claim area.sum(amount)
    == Area { ..area, bottom: row }.sum(amount) + Area { ..area, top: row }.sum(amount)

  if area.left < area.right {
    splits_at_row(Area { ..area, right: area.right - 1 }, row, amount)
  }
}

pub proof fn has_no_rows(area: Area, amount: fn(Int, Int) -> Int) {
  require area.top >= area.bottom

  claim area.sum(amount) == 0
}

pub proof fn has_one_row(area: Area, amount: fn(Int, Int) -> Int) {
  require area.bottom == area.top + 1
  decreases max(area.right - area.left, 0)

  claim area.sum(amount)
    == range_list(area.left, area.right).sum(column => amount(area.top, column))

  if area.left < area.right { has_one_row(Area { ..area, right: area.right - 1 }, amount) }
}

// Adds up a list that has its cells row by row.
pub proof fn sums_a_list<T: Exact>(
  cells: [T],
  width: Int,
  rows: Int,
  value: fn(T) -> Int,
  amount: fn(Int, Int) -> Int,
) {
  require width > 0, rows >= 0, rows * width <= cells.size
  require every cell in 0..cells.size { value(cells[cell]) == amount(cell / width, cell % width) }
  decreases rows

  claim cells[..rows * width].sum(value)
    == Area { top: 0, bottom: rows, left: 0, right: width }.sum(amount)

  area = Area { top: 0, bottom: rows, left: 0, right: width }
  if rows > 0 {
    sums_a_list(cells, width, rows - 1, value, amount)
    sums_a_row(cells, width, rows - 1, width, value, amount)
    splits_at_row(area, rows - 1, amount)
    has_one_row(Area { ..area, top: rows - 1 }, amount)
  }
}

proof fn sums_a_row<T: Exact>(
  cells: [T],
  width: Int,
  row: Int,
  columns: Int,
  value: fn(T) -> Int,
  amount: fn(Int, Int) -> Int,
) {
  require 0 <= columns <= width, width > 0, row >= 0, row * width + columns <= cells.size
  require every cell in 0..cells.size { value(cells[cell]) == amount(cell / width, cell % width) }
  decreases columns

  claim cells[..row * width + columns].sum(value)
    == cells[..row * width].sum(value) + range_list(0, columns).sum(column => amount(row, column))

  if columns > 0 {
    sums_a_row(cells, width, row, columns - 1, value, amount)
    cell = row * width + columns - 1
    prove cell / width == row and cell % width == columns - 1
  }
}

pub proof fn splits_at_column(area: Area, column: Int, amount: fn(Int, Int) -> Int) {
  require area.left <= column <= area.right

  claim area.sum(amount)
    == Area { ..area, right: column }.sum(amount) + Area { ..area, left: column }.sum(amount)
}

pub proof fn is_bounded(area: Area, most: Int, amount: fn(Int, Int) -> Int) {
  require area.top <= area.bottom, area.left <= area.right
  require every row in area.top..area.bottom {
    every column in area.left..area.right { 0 <= amount(row, column) <= most }
  }

  claim 0 <= area.sum(amount) <= most * (area.bottom - area.top) * (area.right - area.left)

  prove every column in area.left..area.right {
    0 <= column_sum(area.top, area.bottom, column, amount) <= most * (area.bottom - area.top)
  } by {
    sum_bounds(range_list(area.top, area.bottom), row => amount(row, column), 0, most)
  }

  sum_bounds(
    range_list(area.left, area.right),
    column => column_sum(area.top, area.bottom, column, amount),
    0,
    most * (area.bottom - area.top),
  )
}

pub proof fn keeps_order(area: Area, less: fn(Int, Int) -> Int, more: fn(Int, Int) -> Int) {
  require every row in area.top..area.bottom {
    every column in area.left..area.right { less(row, column) <= more(row, column) }
  }

  claim area.sum(less) <= area.sum(more)
}

pub proof fn adds(
  area: Area,
  factor: Int,
  part: fn(Int, Int) -> Int,
  rest: fn(Int, Int) -> Int,
  whole: fn(Int, Int) -> Int,
) {
  require every row in area.top..area.bottom {
    every column in area.left..area.right {
      whole(row, column) == rest(row, column) + factor * part(row, column)
    }
  }

  decreases max(area.right - area.left, 0)

  claim area.sum(whole) == area.sum(rest) + factor * area.sum(part)

  if area.left < area.right {
    adds(Area { ..area, right: area.right - 1 }, factor, part, rest, whole)
    column_adds(area.top, area.bottom, area.right - 1, factor, part, rest, whole)
  }
}

proof fn column_adds(
  top: Int,
  bottom: Int,
  column: Int,
  factor: Int,
  part: fn(Int, Int) -> Int,
  rest: fn(Int, Int) -> Int,
  whole: fn(Int, Int) -> Int,
) {
  require every row in top..bottom {
    whole(row, column) == rest(row, column) + factor * part(row, column)
  }

  decreases max(bottom - top, 0)

  claim column_sum(top, bottom, column, whole)
    == column_sum(top, bottom, column, rest) + factor * column_sum(top, bottom, column, part)

  if top < bottom {
    column_adds(top, bottom - 1, column, factor, part, rest, whole)
  }
}

pub proof fn scales(
  area: Area,
  factor: Int,
  part: fn(Int, Int) -> Int,
  whole: fn(Int, Int) -> Int,
) {
  require area.top <= area.bottom, area.left <= area.right
  require every row in area.top..area.bottom {
    every column in area.left..area.right { whole(row, column) == factor * part(row, column) }
  }

  claim area.sum(whole) == factor * area.sum(part)

  adds(area, factor, part, (_, _) => 0, whole)
  is_bounded(area, 0, (_, _) => 0)
}

// How many of the numbers from `left` up to `right` are also from `start` up to `end`.
pub spec fn overlap(left: Int, right: Int, start: Int, end: Int) -> Int {
  max(min(right, end) - max(left, start), 0)
}

pub proof fn fits_in_a_run(left: Int, right: Int, start: Int, end: Int, amount: fn(Int) -> Int) {
  require every index in left..right { 0 <= amount(index) <= Int(start <= index < end) }
  decreases max(right - left, 0)

  claim 0 <= range_list(left, right).sum(index => amount(index)) <= overlap(left, right, start, end)

  if left < right { fits_in_a_run(left, right - 1, start, end, amount) }
}

// The run has a gap from `gap_start` up to `gap_end`.
pub proof fn fills_a_run(
  left: Int,
  right: Int,
  start: Int,
  end: Int,
  gap_start: Int,
  gap_end: Int,
  amount: fn(Int) -> Int,
) {
  require every index in left..right {
    amount(index) >= Int(start <= index < end and not (gap_start <= index < gap_end))
  }

  decreases max(right - left, 0)

  claim range_list(left, right).sum(index => amount(index))
    >= overlap(left, right, start, end)
      - overlap(left, right, max(start, gap_start), min(end, gap_end))

  if left < right {
    fills_a_run(left, right - 1, start, end, gap_start, gap_end, amount)
  }
}

pub proof fn gains_a_row(area: Area, amount: fn(Int, Int) -> Int) {
  spec taller = Area { ..area, bottom: area.bottom + 1 }

  require area.top <= area.bottom

  claim taller.sum(amount)
    == area.sum(amount)
      + range_list(area.left, area.right).sum(column => amount(area.bottom, column))

  splits_at_row(taller, area.bottom, amount)
  has_one_row(Area { ..taller, top: area.bottom }, amount)
}

pub proof fn transposes(area: Area, amount: fn(Int, Int) -> Int, swapped: fn(Int, Int) -> Int) {
  spec turned = Area { top: area.left, bottom: area.right, left: area.top, right: area.bottom }

  require area.left <= area.right
  require every row in area.top..area.bottom {
    every column in area.left..area.right { amount(row, column) <= swapped(column, row) }
  }

  decreases area.right - area.left

  claim area.sum(amount) <= turned.sum(swapped)

  if area.left < area.right {
    last = area.right - 1
    transposes(Area { ..area, right: last }, amount, swapped)
    gains_a_row(Area { ..turned, bottom: last }, swapped)
  }
}

pub proof fn is_within_two(
  area: Area,
  whole: fn(Int, Int) -> Int,
  first: fn(Int, Int) -> Int,
  second: fn(Int, Int) -> Int,
) {
  require every row in area.top..area.bottom {
    every column in area.left..area.right {
      whole(row, column) <= first(row, column) + second(row, column)
    }
  }

  claim area.sum(whole) <= area.sum(first) + area.sum(second)
}

// If each cell's amount is a sum over some layers, so is the area's.
pub proof fn adds_layers<T: Exact>(
  area: Area,
  layers: [T],
  part: fn(T, Int, Int) -> Int,
  whole: fn(Int, Int) -> Int,
  total: fn(T) -> Int,
) {
  require every row in area.top..area.bottom {
    every column in area.left..area.right {
      whole(row, column) == layers.sum(layer => part(layer, row, column))
    }
  }

  require every layer in layers {
    total(layer) == area.sum((row, column) => part(layer, row, column))
  }

  claim area.sum(whole) == layers.sum(total)

  prove every column in area.left..area.right {
    column_sum(area.top, area.bottom, column, whole) == layers.sum(
      layer => column_sum(area.top, area.bottom, column, (row, each) => part(layer, row, each))
    )
  } by {
    sum_by_rows_or_columns(
      range_list(area.top, area.bottom),
      layers,
      (row, layer) => part(layer, row, column),
      row => whole(row, column),
      layer => column_sum(area.top, area.bottom, column, (row, each) => part(layer, row, each)),
    )
  }

  sum_by_rows_or_columns(
    range_list(area.left, area.right),
    layers,
    (column, layer) => column_sum(
      area.top,
      area.bottom,
      column,
      (row, each) => part(layer, row, each),
    ),
    column => column_sum(area.top, area.bottom, column, whole),
    total,
  )
}

// For claims: how many of a rectangle's cells can have their centers below a straight line.
//
// The rectangle is scaled to a unit square, over which a ramp rises by 1 along the steep axis, and
// by `gentle` along the other. The count is bounded by the area where the ramp is below `level`.
import ./areas { Area }

// Some rows or columns, and whether the ramp rises with their numbers.
pub spec data Axis { start: Int, end: Int, rises: Bool }

pub spec fn Axis.size(self) -> Int { @end - @start }

// How many of them are lower than this one.
pub spec fn Axis.order(self, index: Int) -> Int {
  if @rises { index - @start } else { @end - 1 - index }
}

// There are `lines` lines of `cells` cells each, in the steep direction.
pub spec data Lattice { cells: Int, lines: Int, gentle: F64, level: F64 }

pub spec fn Lattice.is_sound(self) -> Bool {
  1 <= @cells <= 128
    and 1 <= @lines <= 128
    and 7e-7 <= @gentle <= 1.0 + 1e-15
    and @gentle / F64(@lines) >= 7e-7
    and 0.0 <= @level <= 2.1
}

// How far along an axis a cell's center is.
pub spec fn fraction(order: Int, size: Int) -> F64 {
  if 0 <= order < size <= 128 { (F64(order) + 0.5) / F64(size) } else { 0.5 }
}

pub spec fn half_cell(cells: Int, lines: Int) -> F64 { fraction(0, min(cells, lines)) }

// Whether a center is more than half a cell below the level.
pub spec fn Lattice.has(self, cell: Int, line: Int) -> Bool {
  opaque

  fraction(cell, @cells) + @gentle * fraction(line, @lines) + half_cell(@cells, @lines) + 1e-7
    <= @level
}

// The integral, up to this level, of the share of a line that's below it.
pub spec fn filled(level: F64) -> F64 {
  if level <= 0.0 { 0.0 } else if level < 1.0 { level * level / 2.0 } else { level - 0.5 }
}

// The share of the square that's below the level.
pub spec fn share_below(level: F64, gentle: F64) -> F64 {
  opaque

  (filled(level) - filled(level - gentle)) / gentle
}

pub proof fn area_bounds_the_count(
  lattice: Lattice,
  steep: Axis,
  gentle: Axis,
  amount: fn(Int, Int) -> Int,
) {
  spec count =
    Area { top: steep.start, bottom: steep.end, left: gentle.start, right: gentle.end }.sum(amount)

  require lattice.is_sound(), lattice.cells == steep.size(), lattice.lines == gentle.size()
  require every cell in steep.start..steep.end {
    every line in gentle.start..gentle.end {
      0 <= amount(cell, line) <= Int(lattice.has(steep.order(cell), gentle.order(line)))
    }
  }

  claim 0 <= count <= 16_384
    and F64(count)
      <= share_below(lattice.level, lattice.gentle) * F64(lattice.cells * lattice.lines) + 0.14

  lowest_lines_fit(lattice, steep, gentle, gentle.start, gentle.end, amount)
  all_lines_fit(lattice, count)
}

// The level, less what the ramp has risen by the start of this line.
spec fn Lattice.edge(self, line: Int) -> F64 { @level - @gentle / F64(@lines) * F64(line) }

// The one line where the level leaves through the square's side can count an eighth of a cell more
// than its area.
spec fn Lattice.fits(self, count: Int, lines: Int) -> Bool {
  opaque

  if not (@is_sound() and 0 <= lines <= @lines and 0 <= count <= 128 * lines) { return false }
  per_area = F64(@cells) / (@gentle / F64(@lines))
  F64(count)
    <= (filled(@edge(0)) - filled(@edge(lines))) * per_area
      + F64(lines + 1) * 3e-5
      + corner(@edge(lines))
}

spec fn corner(edge: F64) -> F64 {
  if edge < 1.0 { 0.13 } else { 0.0 }
}

proof fn lowest_lines_fit(
  lattice: Lattice,
  steep: Axis,
  gentle: Axis,
  left: Int,
  right: Int,
  amount: fn(Int, Int) -> Int,
) {
  spec area = Area { top: steep.start, bottom: steep.end, left, right }

  require lattice.is_sound(), lattice.cells == steep.size(), lattice.lines == gentle.size()
  require gentle.start <= left <= right <= gentle.end,
    if gentle.rises { left == gentle.start } else { right == gentle.end }
  require every cell in steep.start..steep.end {
    every line in gentle.start..gentle.end {
      0 <= amount(cell, line) <= Int(lattice.has(steep.order(cell), gentle.order(line)))
    }
  }

  decreases right - left

  claim lattice.fits(area.sum(amount), right - left)

  if left == right {
    nothing_fits(lattice)
  } else {
    (line, lower) = if gentle.rises {
      (right - 1, Area { ..area, right: right - 1 })
    } else {
      (left, Area { ..area, left: left + 1 })
    }

    count = areas.column_sum(steep.start, steep.end, line, amount)
    lowest_lines_fit(lattice, steep, gentle, lower.left, lower.right, amount)
    prove area.sum(amount) == lower.sum(amount) + count by {
      areas.splits_at_column(area, left + 1, amount)
    }

    count_reaches_a_cell(lattice, steep, right - left - 1, cell => amount(cell, line))
    line_fits(lattice, right - left - 1, lower.sum(amount), count)
  }
}

proof fn nothing_fits(lattice: Lattice) {
  require lattice.is_sound()

  claim lattice.fits(0, 0)
}

proof fn count_reaches_a_cell(lattice: Lattice, steep: Axis, line: Int, amount: fn(Int) -> Int) {
  spec count = range_list(steep.start, steep.end).sum(cell => amount(cell))

  require lattice.is_sound(), lattice.cells == steep.size(), 0 <= line < lattice.lines
  require every cell in steep.start..steep.end {
    0 <= amount(cell) <= Int(lattice.has(steep.order(cell), line))
  }

  claim 0 <= count <= lattice.cells and (count == 0 or lattice.has(count - 1, line))

  if count > 0 and not lattice.has(count - 1, line) {
    start = if steep.rises { steep.start } else { steep.end - (count - 1) }
    prove every cell in steep.start..steep.end {
      0 <= amount(cell) <= Int(start <= cell < start + count - 1)
    } by {
      if steep.order(cell) >= count - 1 {
        lower_cells_are_below(lattice, count - 1, steep.order(cell), line)
      }
    }

    areas.fits_in_a_run(steep.start, steep.end, start, start + count - 1, amount)
  }
}

proof fn lower_cells_are_below(lattice: Lattice, lower: Int, cell: Int, line: Int) {
  require lattice.is_sound(), 0 <= lower <= cell < lattice.cells, 0 <= line < lattice.lines

  claim if lattice.has(cell, line) { lattice.has(lower, line) }

  if lower < cell {
    prove (F64(cell) - F64(lower) - 0.9) / F64(lattice.cells) >= 0.0
    prove fraction(lower, lattice.cells) + 0.001 <= fraction(cell, lattice.cells)
    unfold lattice.has(cell, line)
    unfold lattice.has(lower, line)
  }
}

proof fn edges_are_apart(lattice: Lattice, line: Int) {
  spec width = lattice.gentle / F64(lattice.lines)

  require lattice.is_sound(), 0 <= line < lattice.lines

  claim is_strip(lattice.edge(line), lattice.edge(line + 1), width)
}

spec fn is_strip(high: F64, low: F64, width: F64) -> Bool {
  -2.0 <= high <= 2.2
    and -2.0 <= low <= 2.2
    and 7e-7 <= width <= 1.001
    and (high - low - width).abs() <= 5e-15
}

proof fn line_fits(lattice: Lattice, line: Int, before: Int, count: Int) {
  spec width = lattice.gentle / F64(lattice.lines)

  require lattice.is_sound(), 0 <= line < lattice.lines, lattice.fits(before, line)
  require 0 <= count <= lattice.cells, count == 0 or lattice.has(count - 1, line)

  claim lattice.fits(before + count, line + 1)

  edges_are_apart(lattice, line)
  if count > 0 { last_cell_is_below(lattice, line, count) }
  strip_adds_up(
    lattice.edge(0),
    lattice.edge(line),
    lattice.edge(line + 1),
    width,
    lattice.cells,
    line,
    before,
    count,
  )
}

proof fn last_cell_is_below(lattice: Lattice, line: Int, count: Int) {
  spec width = lattice.gentle / F64(lattice.lines)
  spec cells = F64(lattice.cells)

  require lattice.is_sound(),
    0 <= line < lattice.lines,
    0 < count <= lattice.cells,
    lattice.has(count - 1, line)

  claim F64(count) / cells <= lattice.edge(line + 1) + min(width, 1.0 / cells) / 2.0

  half_cell_is_the_larger(lattice.cells, lattice.lines)
  prove width <= 1.0 / F64(lattice.lines) + 1e-12
  unfold lattice.has(count - 1, line)
}

pub proof fn half_cell_is_the_larger(cells: Int, lines: Int) {
  require 1 <= cells <= 128, 1 <= lines <= 128

  claim 0.5 / F64(cells) <= half_cell(cells, lines) + 1e-12
    and 0.5 / F64(lines) <= half_cell(cells, lines) + 1e-12
  claim 0.0 <= half_cell(cells, lines) <= 0.501
}

proof fn strip_adds_up(
  top: F64,
  high: F64,
  low: F64,
  width: F64,
  cells: Int,
  line: Int,
  before: Int,
  count: Int,
) {
  spec per_area = F64(cells) / width

  require -2.0 <= top <= 2.2,
    is_strip(high, low, width),
    1 <= cells <= 128,
    0 <= line < 128,
    0 <= before <= 16_384,
    0 <= count <= cells
  require count == 0 or F64(count) / F64(cells) <= low + min(width, 1.0 / F64(cells)) / 2.0
  require F64(before)
    <= (filled(top) - filled(high)) * per_area + F64(line + 1) * 3e-5 + corner(high)

  claim F64(before + count)
    <= (filled(top) - filled(low)) * per_area + F64(line + 2) * 3e-5 + corner(low)

  prove 0.0 <= F64(count) / F64(cells) <= 1.0 + 1e-15
  strip_holds_its_line(high, low, width, 1.0 / F64(cells), F64(count) / F64(cells))
  counts_add_up(
    filled(top),
    filled(high),
    filled(low),
    corner(high),
    corner(low),
    width,
    cells,
    line,
    before,
    count,
  )
}

proof fn counts_add_up(
  top: F64,
  high: F64,
  low: F64,
  spent: F64,
  allowed: F64,
  width: F64,
  cells: Int,
  line: Int,
  before: Int,
  count: Int,
) {
  spec per_area = F64(cells) / width
  spec spare =
    high - low + (allowed - spent) * width * (1.0 / F64(cells)) - width * (F64(count) / F64(cells))

  require 0.0 <= top <= 2.0,
    0.0 <= high <= 2.0,
    0.0 <= low <= 2.0,
    0.0 <= spent <= 0.2,
    0.0 <= allowed <= 0.2,
    7e-7 <= width <= 1.001
  require 1 <= cells <= 128,
    0 <= line < 128,
    0 <= before <= 16_384,
    0 <= count <= 128,
    spare >= -1e-13
  require F64(before) <= (top - high) * per_area + F64(line + 1) * 3e-5 + spent

  claim F64(before + count) <= (top - low) * per_area + F64(line + 2) * 3e-5 + allowed
}

// `length` is the share of the line's cells that count, and `cell` the share that one of them is.
proof fn strip_holds_its_line(high: F64, low: F64, width: F64, cell: F64, length: F64) {
  require is_strip(high, low, width), 0.007 <= cell <= 1.001, 0.0 <= length <= 1.0 + 1e-15
  require length <= 1e-20 or length <= low + min(width, cell) / 2.0

  claim filled(high) - filled(low) + (corner(low) - corner(high)) * width * cell - width * length
    >= -1e-13

  if low >= 1.0 {
    prove width * (1.0 + 2e-15 - length) >= 0.0
  } else if high < 1.0 {
    inner_strip_holds_it(high, low, width, length)
  } else {
    corner_is_small(1.0 - low, 1.0 - length, width, min(width, cell))
    prove width * (cell - min(width, cell)) >= 0.0
    prove filled(low) <= low * low / 2.0
  }
}

proof fn inner_strip_holds_it(high: F64, low: F64, width: F64, length: F64) {
  require is_strip(high, low, width),
    high < 1.0,
    0.0 <= length <= 1.1,
    length <= 1e-20 or length <= low + width / 2.0 + 2e-15

  claim filled(high) - filled(low) - width * length >= -8e-14
}

// What the strip and the line each lack of being full.
proof fn corner_is_small(strip: F64, line: F64, width: F64, least: F64) {
  require 7e-7 <= width <= 1.001,
    7e-7 <= least <= width,
    0.0 <= strip <= 1.1,
    strip <= width + 7e-15,
    -2e-15 <= line <= 1.1
  require line >= strip - least / 2.0 - 2e-15 or line >= 0.99

  claim strip * strip / 2.0 <= width * line + 0.126 * width * least + 5e-14
}

proof fn filled_is_steady(level: F64, other: F64) {
  require is_near(level, other)

  claim are_alike(filled(level), filled(other))
}

proof fn all_lines_fit(lattice: Lattice, count: Int) {
  require lattice.is_sound(), lattice.fits(count, lattice.lines)

  claim 0 <= count <= 16_384
    and F64(count)
      <= share_below(lattice.level, lattice.gentle) * F64(lattice.cells * lattice.lines) + 0.14

  (level, gentle) = (lattice.level, lattice.gentle)
  (top, bottom) = (lattice.edge(0), lattice.edge(lattice.lines))
  square_adds_up(top, bottom, level, gentle, lattice.cells, lattice.lines, count)
}

spec fn is_near(level: F64, other: F64) -> Bool {
  -2.0 <= level <= 2.2 and -2.0 <= other <= 2.2 and (level - other).abs() <= 5e-15
}

proof fn square_adds_up(
  top: F64,
  bottom: F64,
  level: F64,
  gentle: F64,
  cells: Int,
  lines: Int,
  count: Int,
) {
  require is_near(top, level),
    is_near(bottom, level - gentle),
    7e-7 <= gentle <= 1.001,
    1 <= cells <= 128,
    1 <= lines <= 128,
    0 <= count <= 16_384
  require F64(count)
    <= (filled(top) - filled(bottom)) * (F64(cells) / (gentle / F64(lines)))
      + F64(lines + 1) * 3e-5
      + corner(bottom)

  claim F64(count) <= share_below(level, gentle) * F64(cells * lines) + 0.14

  filled_is_steady(top, level)
  errors_add_up(
    filled(top),
    filled(bottom),
    filled(level),
    filled(level - gentle),
    gentle,
    cells,
    lines,
    corner(bottom),
  )
}

proof fn errors_add_up(
  top: F64,
  bottom: F64,
  near_top: F64,
  near_bottom: F64,
  gentle: F64,
  cells: Int,
  lines: Int,
  extra: F64,
) {
  require are_alike(top, near_top),
    are_alike(bottom, near_bottom),
    7e-7 <= gentle <= 1.001,
    1 <= cells <= 128,
    1 <= lines <= 128,
    0.0 <= extra <= 0.13

  claim (top - bottom) * (F64(cells) / (gentle / F64(lines))) + F64(lines + 1) * 3e-5 + extra
    <= (near_top - near_bottom) / gentle * F64(cells * lines) + 0.14
}

spec fn are_alike(area: F64, other: F64) -> Bool {
  0.0 <= area <= 2.0 and 0.0 <= other <= 2.0 and (area - other).abs() <= 3e-14
}

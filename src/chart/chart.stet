// Maps the court for one position, in vector loops, and keeps only what's shown of the map.
//
// For every cell, the arc is solved for the speeds that fall short, that a player gets to, and that
// clear the net and the block. The shots that score are those between these cutoffs. That's done
// for each of a sheet's attacks in turn, and their cells are laid over each other.
part proofs/chart, proofs/layers, proofs/bands

import masks { Lane16 }
import parallel
import ../model/arcs { NetX }
import ../specs/areas { Area }
import ../model/attack { max_total_weight }
import ../vectors/contest { Contest }
import ../model/court { Center, Grid }
import ../model/defense { Position, Sand, Team }
import ../vectors/lanes {
  Centers, Floats, Integers, floats, greater, integers, lane_count, lesser, zeros,
}
import ../vectors/matchup {
  Distance, Matchup, Row, cutoffs_are_finite, fate_follows_the_arc, height_cutoff_is_right,
  is_above, is_below, is_cutoff, is_energy, is_near, is_near_or_clear, knows_balls, knows_energy,
  knows_order, knows_row, knows_weight, margins_are_safe, max_cutoff, rank_divides,
  run_scores_alike, short_cutoff_is_right, split, squared_seconds, time_cutoff_is_right, tolerance,
  weight_goes_by_rank, weights_rise,
}
import ../output/picture { Shade }
import ../specs/play { Play, weight_is_in_open_cells }
import ../specs/series { Measure, Series }
import ../model/sheet { Sheet }
import ../model/survey

pub data Chart {
  counts: [Int; 4],           // How many cells there are of each kind of Sand.
  open_weight: Int,           // The weight of the shots that score, added up over the cells.
  shades: List<List<Shade>>,  // The picture's characters, row by row.
}

pub fn Chart.new(sheet: Sheet, team: Team, position: Position) -> Chart {
  spec model = Series { sheet, team, position }
  claim never panics
  claim terminates
  claim result.shows(model)

  contest = Contest(sheet, team)
  bands = parallel.filled_by(picture.rows, row => chart_band(contest, position, row))
  var totals = Totals {}
  proof no_rows_total_nothing(model)
  for row, band in bands {
    invariant totals.are_of(model, rows_between(model, 0, rows_above(sheet.grid, row)))

    proof bands_follow_on(sheet.grid, row)
    totals = totals.above(band.totals, proof_only(model), proof_only(band_area(model, row)))
  }

  proof bands_follow_on(sheet.grid, picture.rows - 1)
  proof unfold totals.are_of(model, model.court())
  Chart {
    counts: totals.counts,
    open_weight: totals.open_weight,
    shades: bands.map(band => band.shades),
  }
}

pub spec fn Chart.shows(self, model: Series) -> Bool {
  (every sand: Sand { @counts[Int(sand)] == model.count(sand) })
    and @open_weight == model.open_weight()
    and is_picture_of(@shades, model)
}

pub spec fn is_picture_of(shades: [List<Shade>], model: Series) -> Bool {
  shades.size == picture.rows
    and every row in 0..picture.rows { are_shades_of(shades[row], model, row) }
}

// Each character shows the worst of the cells that it touches.
spec fn are_shades_of(shades: [Shade], model: Series, row: Int) -> Bool {
  0 <= row < picture.rows
    and shades.size == picture.columns
    and every column in 0..picture.columns {
      model.has_worst(picture.area_under(model.sheet.grid, row, column), Int(shades[column]))
    }
}

pub proof fn counts_total_the_grid(sheet: Sheet, team: Team, position: Position) {
  claim Chart(sheet, team, position).counts.sum() == sheet.grid.cell_count()

  (model, counts) = (Series { sheet, team, position }, Chart(sheet, team, position).counts)
  prove counts
    == [model.count(:unreachable), model.count(:blocked), model.count(:covered), model.count(:open)]
  series.counts_total_the_grid(model)
}

pub proof fn faster_opens_nothing(sheet: Sheet, faster: Team, slower: Team, position: Position) {
  spec after = Chart(sheet, faster, position)
  spec before = Chart(sheet, slower, position)

  require defense.is_no_slower(faster, slower)

  claim after.counts[Int(Sand.open)] <= before.counts[Int(Sand.open)]
  claim after.open_weight <= before.open_weight
  claim every row in 0..picture.rows {
    every column in 0..picture.columns {
      if after.shades[row][column] is :open | :wide_open {
        before.shades[row][column] is :open | :wide_open
      }
    }
  } by {
    faster_opens_no_character(
      Series { sheet, team: slower, position },
      faster,
      picture.area_under(sheet.grid, row, column),
      Int(before.shades[row][column]),
      Int(after.shades[row][column]),
    )
  }

  faster_totals_less(Series { sheet, team: slower, position }, faster, :cells_of(:open))
  faster_totals_less(Series { sheet, team: slower, position }, faster, :open_weight)
}

// Wherever on the court a point is, if a shot scores in its cell then its character is drawn open.
pub proof fn no_score_is_hidden(sheet: Sheet, team: Team, position: Position, x: Size, y: Size) {
  spec grid = sheet.grid

  require x < court.side_mm, y < court.side_mm

  claim every attack in sheet.attacks {
    every shot in attack.shots {
      flight = arcs.solve(
        attack.contact,
        shot.speed,
        attack.net,
        grid.place(x / grid.cell_size.units),
        grid.place(y / grid.cell_size.units),
      )
      if team.outcome(position, flight) is :open {
        Chart(sheet, team, position).shades[y / picture.row_mm][x / picture.column_mm] is :open
          | :wide_open
      }
    }
  } by {
    (model, row, column) =
      (Series { sheet, team, position }, y / grid.cell_size.units, x / grid.cell_size.units)
    shade = Chart(sheet, team, position).shades[y / picture.row_mm][x / picture.column_mm]
    point_is_under_its_character(grid, x, y)
    unfold model.play(attack).fate(shot, grid.place(column), grid.place(row))
    worst_is_no_better(
      model,
      picture.area_under(grid, y / picture.row_mm, x / picture.column_mm),
      Int(shade),
      row,
      column,
    )
  }
}

pub proof fn order_is_ignored(first: Chart, second: Chart, model: Series, reordered: Sheet) {
  require is_permutation(model.sheet.attacks, reordered.attacks)
  require first.shows(model), second.shows(Series { ..model, sheet: reordered })

  claim first == second

  sheet.order_is_ignored(model.sheet, reordered)
  series.order_keeps_totals(model, reordered, :open_weight)
  prove every sand: Sand { first.counts[Int(sand)] == second.counts[Int(sand)] } by {
    series.order_keeps_totals(model, reordered, :cells_of(sand))
  }

  prove every row in 0..picture.rows { first.shades[row] == second.shades[row] } by {
    prove every column in 0..picture.columns {
      first.shades[row][column] == second.shades[row][column]
    } by {
      series.order_keeps_the_worst(
        model,
        reordered,
        picture.area_under(reordered.grid, row, column),
        Int(first.shades[row][column]),
        Int(second.shades[row][column]),
      )
    }
  }
}

data Totals { counts: [Int; 4] = [0; 4], open_weight: Int = 0 }

// Adds the totals of the rows just below these.
fn Totals.above(self, below: Totals, model: ProofOnly<Series>, area: ProofOnly<Area>) -> Totals {
  proved require is_on_a_grid(area),
    below.are_of(model, area),
    @are_of(model, Area { ..area, top: 0, bottom: area.top })

  claim never panics
  claim result.are_of(model, Area { ..area, top: 0 })

  proof rows_add_up(self, below, model, area)
  var sum = Totals { open_weight: @open_weight + below.open_weight }
  for sand in 0..4 { sum.counts[sand] = @counts[sand] + below.counts[sand] }
  sum
}

// One row of the picture. A row of cells that's under several is counted with the first of them.
data PictureBand { totals: Totals, shades: List<Shade> }

// Charts a band in strips that are a vector wide.
simd fn chart_band(contest: Contest, position: Position, picture_row: Size) -> PictureBand {
  spec model = contest.series(position)
  require picture_row < picture.rows

  claim never panics
  claim result.totals.are_of(model, band_area(model, picture_row))
  claim are_shades_of(result.shades, model, picture_row)

  (grid, per_side) = (contest.sheet.grid, contest.sheet.grid.cells_per_side())
  (top, bottom) = picture.cells_under_row(grid, picture_row)
  first_counted = rows_above(grid, picture_row)
  proof sheet.weight_is_bounded(contest.sheet)

  var totals = Totals {}, strip = List.filled(bottom - top, RowCells {}), worst = List<i32>()
  for vector in 0..per_side.ceil_div(lane_count) {
    spec done = min(vector * lane_count, per_side)

    invariant strip.size == bottom - top and worst.size == vector * lane_count
    invariant totals.are_of(model, Area { top: first_counted, bottom, left: 0, right: done })
    invariant every column in 0..done {
      is_worst_in_column(worst[column], model, top, bottom, column)
    }

    left = vector * lane_count
    width = min(per_side - left, lane_count)
    spec area = Area { top, bottom, left, right: left + width }
    map_attacks(contest, position, top, left, edit strip)
    worst.extend(worst_shades(strip, contest.total_weight, proof_only(model), proof_only(area)))
    totals.add_strip(
      strip[first_counted - top..],
      width,
      proof_only(model),
      proof_only(Area { ..area, top: first_counted }),
    )
  }

  var shades = List.filled(picture.columns, Shade.unreachable)
  for column in 0..picture.columns {
    (left, right) = picture.cells_under_column(grid, column)
    shades[column] = worst_among(
      worst,
      left,
      right,
      proof_only(model),
      proof_only(Area { top, bottom, left, right }),
    )
  }

  PictureBand { totals, shades }
}

// The number of rows of cells that earlier rows of the picture have counted.
fn rows_above(grid: Grid, picture_row: Size) -> Size {
  require picture_row <= picture.rows

  if picture_row == 0 { 0 } else { picture.cells_under_row(grid, picture_row - 1).1 }
}

inline fn worst_among(
  levels: [i32],
  left: Size,
  right: Size,
  model: ProofOnly<Series>,
  area: ProofOnly<Area>,
) -> Shade {
  proved require left == area.left, right == area.right, left <= right <= levels.size
  proved require every column in left..right {
    is_worst_in_column(levels[column], model, area.top, area.bottom, column)
  }

  claim model.has_worst(area, Int(result))

  var worst: i32 = 0
  for column in left..right {
    invariant 0 <= worst <= 4 and model.has_worst(Area { ..area, right: column }, worst)

    worst = max(worst, levels[column])
  }

  Shade.all[worst]
}

// Maps the rows from `top` on, in the columns from `left` on.
inline fn map_attacks(
  contest: Contest,
  position: Position,
  top: Size,
  left: Size,
  edit strip: [RowCells],
) {
  spec model = contest.series(position)
  spec per_side = contest.sheet.grid.cells_per_side()
  proved require top + strip.size <= per_side, left < per_side

  claim every index, cells in strip { cells.show(model, top + index, left) }

  map_strip(contest.matchups[0], position, top, left, edit strip)
  prove every index, cells in strip { cells.show_first(model, 1, top + index, left) } by {
    first_layer_shows(cells, model, top + index, left)
  }

  if contest.matchups.size == 1 { return }
  var layer = List.filled(strip.size, RowCells {})
  for line in 1..contest.matchups.size {
    invariant layer.size == strip.size
    invariant every index, cells in strip { cells.show_first(model, line, top + index, left) }

    map_strip(contest.matchups[line], position, top, left, edit layer)
    for index, edit cells in strip {
      invariant every each in 0..layer.size {
        strip[each].show_first(model, line + Int(each < index), top + each, left)
      }

      cells.overlay(layer[index], proof_only(Layer { model, line, row: top + index, left }))
    }
  }
}

inline fn RowCells.overlay(edit self, other: RowCells, layer: ProofOnly<Layer>) {
  proved require layer.is_next(self, other)

  claim never panics
  claim @show_first(layer.model, layer.line + 1, layer.row, layer.left)

  proof lanes_take_a_layer(self, other, layer)
  @sand = integers(k => max(@sand[k], other.sand[k]))
  for k in 0..lane_count { @weights[k] += other.weights[k] }
}

// The same for one attack.
inline fn map_strip(
  matchup: Matchup,
  position: Position,
  top: Size,
  left: Size,
  edit strip: [RowCells],
) {
  spec model = matchup.play(position)
  require top + strip.size <= matchup.rows.size, left < matchup.rows.size

  claim every index, cells in strip { cells.are_at(model, top + index, left) }

  (grid, rows) = (matchup.attack.grid, matchup.rows[top..top + strip.size])
  var xs: Centers = [1; lane_count]
  for k in 0..lane_count {
    xs[k] = grid.center(min(i32(left) + i32(k), i32(matchup.rows.size - 1)))
  }

  prove every index, row in rows { matchup.has_row(row) and row.y == grid.place(top + index) } by {
    knows_row(matchup, top + index)
  }

  judge_strip(matchup, position, xs, rows, edit strip)
  for index, edit cells in strip {
    invariant every later in index..rows.size { strip[later].are_judged(model, xs, rows[later].y) }

    if cells.in_doubt != 0 {
      cells.judge_plainly(matchup, position, top + index, left, proof_only(xs))
    }

    proof sure_cells_are_mapped(cells, model, xs, top + index, left)
  }
}

// For each column, a place in `Shade.all`.
inline fn worst_shades(
  strip: [RowCells],
  total_weight: Int,
  model: ProofOnly<Series>,
  area: ProofOnly<Area>,
) -> Integers {
  proved require is_strip(strip, model, area), 0 <= total_weight <= max_total_weight
  proved require total_weight == model.sheet.weight()

  claim every k in 0..lane_count {
    is_worst_in_column(
      result[k],
      model,
      area.top,
      area.bottom,
      column_of(model.sheet.grid, area.left, k),
    )
  }

  half = max(total_weight.ceil_div(2), 1)
  var worst = [i32(0); lane_count]
  for index, cells in strip {
    invariant every k in 0..lane_count {
      is_worst_in_column(
        worst[k],
        model,
        area.top,
        area.top + index,
        column_of(model.sheet.grid, area.left, k),
      )
    }

    levels = integers(k => if cells.weights[k] >= half {
      i32(Int(Shade.wide_open))
    } else {
      cells.sand[k]
    })

    prove every k in 0..lane_count {
      is_worst_in_column(
        max(worst[k], levels[k]),
        model,
        area.top,
        area.top + index + 1,
        column_of(model.sheet.grid, area.left, k),
      )
    } by {
      lane_has_its_cell(cells, model, area.top + index, area.left, k)
      prove levels[k] == model.level(area.top + index, column_of(model.sheet.grid, area.left, k))
      worst_takes_a_cell(
        model,
        area.top,
        area.top + index,
        column_of(model.sheet.grid, area.left, k),
        worst[k],
      )
    }

    worst = integers(k => max(worst[k], levels[k]))
  }

  worst
}

// Adds the first `width` columns of a strip that's just to the right of those so far.
inline fn Totals.add_strip(
  edit self,
  strip: [RowCells],
  width: Size,
  model: ProofOnly<Series>,
  area: ProofOnly<Area>,
) {
  proved require is_strip(strip, model, area), width == area.right - area.left
  proved require @are_of(model, Area { ..area, left: 0, right: area.left })

  claim @are_of(model, Area { ..area, left: 0 })

  var sums = ColumnSums {}
  for index, cells in strip {
    invariant sums.are_of(model, Area { ..area, bottom: area.top + index })

    sums =
      sums.plus(cells, proof_only(model), proof_only(Area { ..area, bottom: area.top + index }))
  }

  for k in 0..width {
    proof column_adds_up(self, sums, model, area, k)
    self = Totals {
      counts: [
        @counts[0] + sums.counts[0][k],
        @counts[1] + sums.counts[1][k],
        @counts[2] + sums.counts[2][k],
        @counts[3] + sums.counts[3][k],
      ],
      open_weight: @open_weight + sums.weights[k],
    }
  }
}

data ColumnSums {
  counts: [Integers; 4] = [[0; lane_count]; 4],
  weights: [Int; lane_count] = [0; lane_count],
}

inline fn ColumnSums.plus(
  self,
  cells: RowCells,
  model: ProofOnly<Series>,
  area: ProofOnly<Area>,
) -> ColumnSums {
  proved require 0 <= area.top <= area.bottom < 800,
    @are_of(model, area),
    cells.show(model, area.bottom, area.left)

  claim result.are_of(model, Area { ..area, bottom: area.bottom + 1 })

  proof row_adds_up(self, cells, model, area)

  // The claim shows that nothing wraps, so the loop needs no guard against it.
  var sums = self
  for sand in 0..4 {
    sums.counts[sand] = integers(k => @counts[sand][k] +% i32(cells.sand[k] == i32(sand)))
  }

  for k in 0..lane_count { sums.weights[k] = @weights[k] +% cells.weights[k] }
  sums
}

// One row of a strip. Lanes beyond the sideline repeat the last column.
data RowCells {
  cutoffs: CellCutoffs = CellCutoffs {},
  sand: Integers = [0; lane_count],  // As a place in `Sand.all`.
  weights: [Int; lane_count] = [0; lane_count],  // Of the shots that score.
  in_doubt: u16 = 0,  // A bit for each cell where a shot is too near a cutoff to tell.
}

// For each cell, a shot with less energy than this ...
data CellCutoffs {
  short: Floats = zeros,     // falls short
  played: Floats = zeros,    // falls short, or takes long enough for a player to get there
  passing: Floats = zeros,   // falls short, or gets past the net and the block
  clearing: Floats = zeros,  // falls short, or clears the net between the antennas
}

// Each kind of cutoff changes little over a strip, so it's only compared with the few shots near
// it.
simd fn judge_strip(
  matchup: Matchup,
  position: Position,
  xs: Centers,
  rows: [Row],
  edit strip: [RowCells],
) {
  spec model = matchup.play(position)
  require strip.size == rows.size
  proved require every row in rows { matchup.has_row(row) }

  claim never panics
  claim every index, row in rows { strip[index].are_judged(model, xs, row.y) }

  var shorts = CutoffSpread {}, playeds = CutoffSpread {}, passings = CutoffSpread {}
  for index, row in rows {
    invariant shorts.is_finite() and playeds.is_finite() and passings.is_finite()
    invariant every done in 0..index {
      strip[done].cutoffs.are_solved(matchup, position, xs, rows[done].y)
    }

    invariant every done in 0..index { shorts.holds(strip[done].cutoffs.short) }
    invariant every done in 0..index { playeds.holds(strip[done].cutoffs.played) }
    invariant every done in 0..index { passings.holds(strip[done].cutoffs.passing) }

    cutoffs = solve_cells(matchup, position, xs, row)
    strip[index].cutoffs = cutoffs
    (shorts, playeds, passings) = (
      shorts.widened(cutoffs.short),
      playeds.widened(cutoffs.played),
      passings.widened(cutoffs.passing),
    )
  }

  (short, played, passing) =
    (shorts.ranks(matchup), playeds.ranks(matchup), passings.ranks(matchup))
  for index, edit cells in strip {
    spec y = rows[index].y
    proof {
      spread_surrounds(matchup, shorts, cells.cutoffs.short)
      spread_surrounds(matchup, playeds, cells.cutoffs.played)
      spread_surrounds(matchup, passings, cells.cutoffs.passing)
    }

    cells.try_net(matchup, short, proof_only(Site { position, xs, y }))
    if played.start < passing.end {
      cells.try_players(matchup, played, passing, proof_only(Site { position, xs, y }))
    } else {
      proof nothing_scores(cells, matchup, position, xs, y, played, passing)
    }
  }
}

// Where a row of a strip is, and where the players are.
spec data Site { position: Position, xs: Centers, y: Center }

// In each lane, the least and the greatest of a strip's cutoffs of one kind.
data CutoffSpread { low: Floats = [max_cutoff; lane_count], high: Floats = zeros }

inline fn CutoffSpread.widened(self, cutoffs: Floats) -> CutoffSpread {
  proved require @is_finite(), are_finite(cutoffs)

  claim result.is_finite() and result.holds(cutoffs)
  claim every earlier: Floats {
    if @holds(earlier) { result.holds(earlier) }
  }

  wider = CutoffSpread {
    low: floats(k => lesser(@low[k], cutoffs[k])),
    high: floats(k => greater(@high[k], cutoffs[k])),
  }

  wider
}

// The shots that lie among those cutoffs. Earlier ones are safely below them all, and later ones
// above.
data Ranks { start: Size, end: Size }

inline fn CutoffSpread.ranks(self, matchup: Matchup) -> Ranks {
  Ranks {
    start: matchup.rank(lanes.least(@low) * (1 - tolerance)),
    end: matchup.rank(lanes.greatest(@high) * (1 + tolerance)),
  }
}

inline fn solve_cells(matchup: Matchup, position: Position, xs: Centers, row: Row) -> CellCutoffs {
  proved require matchup.has_row(row)

  claim result.are_solved(matchup, position, xs, row.y)
  claim are_finite(result.short) and are_finite(result.played) and are_finite(result.passing)

  (contact, team) = (matchup.attack.contact, matchup.team)
  var net_xs: [NetX; lane_count] = [0; lane_count]
  for k in 0..lane_count { net_xs[k] = contact.net_x(xs[k], row.before_net) }
  prove every k in 0..lane_count { net_xs[k] == matchup.net_x(xs[k], row.y) }

  var cutoffs = CellCutoffs {}
  for k in 0..lane_count {
    invariant every done in 0..k {
      identical(cutoffs.lane(done), limits_at(matchup, position, xs[done], row))
    }

    proof unfold limits_at(matchup, position, xs[k], row)
    distance = Distance(contact, xs[k], row.y)
    dig = team.time_to_reach(xs[k] - position.defender_x, row.y - position.defender_y)
    chase = i32(team.landing.units) + team.time_to_reach(xs[k] - position.blocker_x, row.y)
    is_inside = arcs.is_between_antennas(net_xs[k])
    is_at_block = (net_xs[k] - position.blocker_x).abs() <= team.block_reach()
    clearing = if is_inside { distance.cutoff(row.over_net) } else { 0 }
    cutoffs.short[k] = distance.least_energy()
    cutoffs.played[k] = distance.cutoff(squared_seconds(min(dig, chase)))
    cutoffs.passing[k] = if is_inside & is_at_block {
      distance.cutoff(row.over_block)
    } else {
      clearing
    }

    cutoffs.clearing[k] = clearing
  }

  prove every k in 0..lane_count {
    cutoffs.lane(k).are_finite() and cutoffs.lane(k).are_right(matchup, position, xs[k], row.y)
  } by {
    limits_are_right(matchup, position, xs[k], row)
  }

  cutoffs
}

// The energy that stands for no shot at all. It's above every cutoff, so it clears nothing.
const no_shot: F32 = 1e31

// Finds what each cell would be if no shot scored. The slowest shot that gets there is the highest.
inline fn RowCells.try_net(edit self, matchup: Matchup, ranks: Ranks, site: ProofOnly<Site>) {
  spec model = matchup.play(site.position)
  proved require @cutoffs.are_solved(matchup, site.position, site.xs, site.y)
  proved require ranks.surround_all(matchup, @cutoffs.short)

  claim identical(@cutoffs, old @cutoffs) and @are_at_net(model, site.xs, site.y)

  CellCutoffs { short, passing, clearing, .. } = @cutoffs
  var highest = [matchup.energies.get(ranks.end) else no_shot; lane_count], in_doubt: u16 = 0
  for rank in reverse ranks.start..ranks.end {
    invariant every k in 0..lane_count {
      identical(highest[k], energy_at(matchup, min(max(split(matchup, short[k]), rank), ranks.end)))
    }

    invariant every k in 0..lane_count {
      has_bit(in_doubt, k) or are_clear(matchup, rank, ranks.end, short[k])
    }

    energy = matchup.energies[rank]
    prove every k in 0..lane_count {
      (energy < short[k]) == (rank < split(matchup, short[k]))
        and (has_bit(in_doubt, k)
          or is_near(energy, short[k])
          or are_clear(matchup, rank, ranks.end, short[k]))
    } by {
      tries_a_shot(matchup, rank, rank, ranks.end, short[k])
    }

    highest = floats(k => if energy < short[k] { highest[k] } else { energy })
    in_doubt = with_near(in_doubt, [energy; lane_count], short)
  }

  @in_doubt = with_near(with_near(in_doubt, highest, passing), highest, clearing)
  @sand = integers(k => i32(highest[k] < clearing[k]) + i32(highest[k] < passing[k]))
  @weights = [0; lane_count]
  prove every k in 0..lane_count { @doubts(k) or @has_tried_net(k, model, site.xs[k], site.y) } by {
    highest_decides(matchup, site.position, site.xs[k], site.y, @cutoffs.lane(k), ranks)
  }
}

// Adds the lanes where a shot is too near its cutoff to tell.
inline fn with_near(in_doubt: u16, energies: Floats, cutoffs: Floats) -> u16 {
  claim every k in 0..lane_count {
    has_bit(result, k) == (has_bit(in_doubt, k) or is_near(energies[k], cutoffs[k]))
  }

  in_doubt | masks.bitmask_x16(k => is_near(energies[k], cutoffs[k]))
}

inline fn RowCells.try_players(
  edit self,
  matchup: Matchup,
  played: Ranks,
  passing: Ranks,
  site: ProofOnly<Site>,
) {
  spec model = matchup.play(site.position)
  proved require @cutoffs.are_solved(matchup, site.position, site.xs, site.y),
    @are_at_net(model, site.xs, site.y)
  proved require played.surround_all(matchup, @cutoffs.played),
    passing.surround_all(matchup, @cutoffs.passing)

  claim @are_judged(model, site.xs, site.y)

  var in_doubt = @in_doubt
  stopped = weight_below(
    matchup,
    @cutoffs.played,
    Ranks { ..played, end: min(played.end, passing.end) },
    edit in_doubt,
  )
  passed = weight_below(
    matchup,
    @cutoffs.passing,
    Ranks { ..passing, start: max(played.start, passing.start) },
    edit in_doubt,
  )
  for k in 0..lane_count { @weights[k] = max(passed[k] - stopped[k], 0) }
  @sand = integers(k => if passed[k] > stopped[k] { i32(Int(Sand.open)) } else { @sand[k] })
  @in_doubt = in_doubt
  prove every k in 0..lane_count { @doubts(k) or @is_right(k, model, site.xs[k], site.y) } by {
    weight_is_between(matchup, site.position, site.xs[k], site.y, @cutoffs.lane(k), played, passing)
    weight_is_in_open_cells(model, site.xs[k], site.y)
  }
}

// The weight of the shots below each cutoff, if all those before these ranks are and none after.
inline fn weight_below(
  matchup: Matchup,
  cutoffs: Floats,
  ranks: Ranks,
  edit in_doubt: u16,
) -> [Size; lane_count] {
  proved require max(ranks.start, ranks.end) <= matchup.shots.size, are_finite(cutoffs)

  claim every k in 0..lane_count {
    result[k] == matchup.weights_below[ranks.split(matchup, cutoffs[k])]
  }

  claim every k in 0..lane_count {
    has_bit(in_doubt, k)
      or (not has_bit(old in_doubt, k) and are_clear(matchup, ranks.start, ranks.end, cutoffs[k]))
  }

  var below = [matchup.weights_below[ranks.start]; lane_count]
  for rank in ranks.start..ranks.end {
    invariant every k in 0..lane_count {
      below[k] == matchup.weights_below[max(min(split(matchup, cutoffs[k]), rank), ranks.start)]
    }

    invariant every k in 0..lane_count {
      has_bit(in_doubt, k)
        or (not has_bit(old in_doubt, k) and are_clear(matchup, ranks.start, rank, cutoffs[k]))
    }

    (energy, weight) = (matchup.energies[rank], matchup.weights_below[rank + 1])
    prove every k in 0..lane_count {
      (energy < cutoffs[k]) == (rank < split(matchup, cutoffs[k]))
        and (has_bit(in_doubt, k)
          or is_near(energy, cutoffs[k])
          or are_clear(matchup, ranks.start, rank + 1, cutoffs[k]))
    } by {
      tries_a_shot(matchup, rank, ranks.start, rank, cutoffs[k])
    }

    below = lanes.sizes(k => if energy < cutoffs[k] { weight } else { below[k] })
    in_doubt = with_near(in_doubt, [energy; lane_count], cutoffs)
  }

  below
}

fn RowCells.judge_plainly(
  edit self,
  matchup: Matchup,
  position: Position,
  row: Size,
  left: Size,
  xs: ProofOnly<Centers>,
) {
  spec model = matchup.play(position)
  spec y = matchup.attack.grid.place(row)
  proved require row < matchup.rows.size,
    left < matchup.rows.size,
    start_at(xs, matchup.attack.grid, left)
  proved require @are_judged(model, xs, y)

  claim never panics
  claim @are_right(model, xs, y)

  (attack, team, per_side) = (matchup.attack, matchup.team, matchup.rows.size)
  for k in 0..lane_count {
    invariant every lane in 0..lane_count {
      (lane >= k and @doubts(lane)) or @is_right(lane, model, xs[lane], y)
    }

    if (@in_doubt >> k) & 1 == 0 { continue }
    cell = attack.grid.cell_at(row, min(left + k, per_side - 1))
    @sand[k] = i32(Int(survey.sand_at(attack, team, position, cell)))
    @weights[k] = survey.weight_at(attack, team, position, cell)
  }
}

// Maps the court for one position, in vector loops, and keeps only what's shown of the map.
//
// For every cell, the arc is solved for the speeds that fall short, that a player gets to, and that
// clear the net and the block. The shots that score are those between these cutoffs.
import masks
import parallel
import ./arcs { NetX }
import ./attack { Attack }
import ./defense { Position, Sand, Team }
import ./lanes {
  Coordinates, Floats, Integers, floats, greater, integers, lane_count, lesser, zeros,
}
import ./matchup { Distance, Matchup, Row, is_near, squared_seconds, tolerance }
import ./picture { Shade }
import ./survey

pub data Chart {
  counts: [Int; 4],           // How many cells there are of each kind of Sand.
  open_weight: Int,           // The weight of the shots that score, added up over the cells.
  shades: List<List<Shade>>,  // The picture's characters, row by row.
}

pub fn Chart.new(attack: Attack, team: Team, position: Position) -> Chart {
  tested claim result.counts.sum() == attack.grid.cell_count()

  matchup = Matchup(attack, team)
  var chart = Chart { counts: [0; 4], open_weight: 0, shades: [] }
  for band in parallel.filled_by(picture.rows, row => chart_band(matchup, position, row)) {
    for sand, count in band.counts { chart.counts[sand] += count }
    chart.open_weight += band.open_weight
    chart.shades.extend(band.shades)
  }

  chart
}

// Charts the cells under one row of the picture, in strips that are a vector wide. A row of cells
// that's under several rows of the picture is counted with the first of them.
simd fn chart_band(matchup: Matchup, position: Position, picture_row: Size) -> Chart {
  grid = matchup.attack.grid
  (first, end) = picture.cells_under_row(grid, picture_row)
  first_counted = if picture_row == 0 {
    0
  } else {
    picture.cells_under_row(grid, picture_row - 1).1
  }

  rows = matchup.rows[first..end]

  var chart = Chart { counts: [0; 4], open_weight: 0, shades: [] }
  var strip = List.filled(rows.size, Cells {}), worst = List<i32>()
  for left in 0..grid.cells_per_side() by lane_count {
    width = i32(min(grid.cells_per_side() - left, lane_count))
    var xs: Coordinates = [0; lane_count]
    for k in 0..lane_count { xs[k] = grid.center(i32(left) + min(i32(k), width - 1)) }
    judge_strip(matchup, position, xs, rows, edit strip)
    for index, edit cells in strip {
      if cells.in_doubt != 0 { cells.judge_plainly(matchup, position, first + index, xs) }
    }

    worst.extend(worst_shades(strip, matchup.total_weight()))
    chart.add_cells(strip[first_counted - first..], width)
  }

  shades = List.filled_by(picture.columns, column => {
    (left, right) = picture.cells_under_column(grid, column)
    Shade.all[worst[left..right].max() else panic("a character touches a cell")]
  })

  Chart { ..chart, shades: [shades] }
}

// For each column, a place in `Shade.all`.
inline fn worst_shades(strip: [Cells], total_weight: Int) -> Integers {
  var worst = [i32(0); lane_count], heaviest = [0; lane_count]
  for cells in strip {
    for k in 0..lane_count { worst[k] = max(worst[k], cells.sand[k]) }
    for k in 0..lane_count { heaviest[k] = max(heaviest[k], cells.weights[k]) }
  }

  half = max(total_weight.ceil_div(2), 1)
  integers(k => if heaviest[k] >= half { i32(Int(Shade.wide_open)) } else { worst[k] })
}

inline fn Chart.add_cells(edit self, strip: [Cells], width: i32) {
  var counts = [zeros; 4], weights = [0; lane_count]
  for cells in strip {
    for sand in 0..4 {
      counts[sand] =
        floats(k => if cells.sand[k] == i32(sand) { counts[sand][k] + 1 } else { counts[sand][k] })
    }

    for k in 0..lane_count { weights[k] += cells.weights[k] }
  }

  for sand in 0..4 {
    count = lanes.total(floats(k => if i32(k) < width { counts[sand][k] } else { 0 }))
    @counts[sand] += count.to_int() else panic("a count is finite")
  }

  @open_weight += weights[..width].sum()
}

// One row of a strip. Lanes beyond the sideline repeat the last column.
data Cells {
  cutoffs: Cutoffs = Cutoffs {},
  sand: Integers = [0; lane_count],  // As a place in `Sand.all`.
  weights: [Int; lane_count] = [0; lane_count],  // Of the shots that score.
  in_doubt: u16 = 0,  // A bit for each cell where a shot is too near a cutoff to tell.
}

// For each cell, a shot with less energy than this ...
data Cutoffs {
  short: Floats = zeros,     // falls short
  played: Floats = zeros,    // falls short, or takes long enough for a player to get there
  passing: Floats = zeros,   // falls short, or gets past the net and the block
  clearing: Floats = zeros,  // falls short, or clears the net between the antennas
}

// Each kind of cutoff changes little over a strip, so it's only compared with the few shots near
// it.
simd fn judge_strip(
  matchup: Matchup,
  position: Position,
  xs: Coordinates,
  rows: [Row],
  edit strip: [Cells],
) {
  require strip.size == rows.size

  var low = [[F32.infinity(); lane_count]; 3], high = [zeros; 3]
  for index, row in rows {
    cutoffs = solve_cells(matchup, position, xs, row)
    strip[index].cutoffs = cutoffs
    kinds = [cutoffs.short, cutoffs.played, cutoffs.passing]
    for kind in 0..3 {
      low[kind] = floats(k => lesser(low[kind][k], kinds[kind][k]))
      high[kind] = floats(k => greater(high[kind][k], kinds[kind][k]))
    }
  }

  short = ranks_among(matchup, low[0], high[0])
  played = ranks_among(matchup, low[1], high[1])
  passing = ranks_among(matchup, low[2], high[2])
  for edit cells in strip { cells.try_net(matchup, short) }
  if played.start >= passing.end { return }
  for edit cells in strip { cells.try_players(matchup, played, passing) }
}

// The shots that lie among a strip's cutoffs of one kind. Earlier ones are safely below them all,
// and later ones above.
data Ranks { start: Size, end: Size }

inline fn ranks_among(matchup: Matchup, low: Floats, high: Floats) -> Ranks {
  Ranks {
    start: matchup.rank(lanes.least(low) * (1 - tolerance)),
    end: matchup.rank(lanes.greatest(high) * (1 + tolerance)),
  }
}

inline fn solve_cells(matchup: Matchup, position: Position, xs: Coordinates, row: Row) -> Cutoffs {
  (contact, team) = (matchup.attack.contact, matchup.team)
  var net_xs: [NetX; lane_count] = [0; lane_count]
  for k in 0..lane_count { net_xs[k] = contact.net_x(xs[k], row.before_net) }
  var cutoffs = Cutoffs {}
  for k in 0..lane_count {
    distance = Distance(contact, xs[k], row.y)
    dig = team.time_to_reach(xs[k] - position.defender_x, row.y - position.defender_y)
    chase = i32(team.landing.units) + team.time_to_reach(xs[k] - position.blocker_x, row.y)
    is_inside = arcs.is_between_antennas(net_xs[k])
    is_at_block = (net_xs[k] - position.blocker_x).abs() <= team.block_reach()
    clearing = if is_inside { distance.cutoff(row.over_net) } else { 0 }
    cutoffs.short[k] = distance.least_energy()
    cutoffs.played[k] = distance.cutoff(squared_seconds(min(dig, chase)))
    cutoffs.passing[k] = if is_inside & is_at_block {
      distance.cutoff(row.over_block)
    } else {
      clearing
    }

    cutoffs.clearing[k] = clearing
  }

  cutoffs
}

// Finds what each cell would be if no shot scored. The slowest shot that gets there is the highest,
// and where there's none, a NaN clears nothing.
inline fn Cells.try_net(edit self, matchup: Matchup, ranks: Ranks) {
  Cutoffs { short, passing, clearing, .. } = @cutoffs
  var highest = [matchup.energies.get(ranks.end) else F32.nan(); lane_count], in_doubt: u16 = 0
  for energy in reverse matchup.energies[ranks.start..ranks.end] {
    highest = floats(k => if energy > short[k] { energy } else { highest[k] })
    in_doubt |= masks.bitmask_x16(k => is_near(energy, short[k]))
  }

  @in_doubt = in_doubt
    | masks.bitmask_x16(k => is_near(highest[k], passing[k]) | is_near(highest[k], clearing[k]))
  @sand = integers(k => i32(highest[k] < clearing[k]) + i32(highest[k] < passing[k]))
  @weights = [0; lane_count]
}

inline fn Cells.try_players(edit self, matchup: Matchup, played: Ranks, passing: Ranks) {
  var in_doubt = @in_doubt
  stopped = weight_below(
    matchup,
    @cutoffs.played,
    Ranks { ..played, end: min(played.end, passing.end) },
    edit in_doubt,
  )
  passed = weight_below(
    matchup,
    @cutoffs.passing,
    Ranks { ..passing, start: max(played.start, passing.start) },
    edit in_doubt,
  )
  for k in 0..lane_count { @weights[k] = max(passed[k] - stopped[k], 0) }
  @sand = integers(k => if passed[k] > stopped[k] { i32(Int(Sand.open)) } else { @sand[k] })
  @in_doubt = in_doubt
}

// The weight of the shots below each cutoff, if all those before these ranks are and none after.
inline fn weight_below(
  matchup: Matchup,
  cutoffs: Floats,
  ranks: Ranks,
  edit in_doubt: u16,
) -> [Size; lane_count] {
  var below = [matchup.weights_below[ranks.start]; lane_count]
  for rank in ranks.start..ranks.end {
    (energy, weight) = (matchup.energies[rank], matchup.weights_below[rank + 1])
    for k in 0..lane_count {
      below[k] = if energy < cutoffs[k] { weight } else { below[k] }
    }

    in_doubt |= masks.bitmask_x16(k => is_near(energy, cutoffs[k]))
  }

  below
}

fn Cells.judge_plainly(
  edit self,
  matchup: Matchup,
  position: Position,
  row: Size,
  xs: Coordinates,
) {
  (attack, team) = (matchup.attack, matchup.team)
  for k in 0..lane_count {
    if (@in_doubt >> k) & 1 == 0 { continue }
    cell = row * attack.grid.cells_per_side() + xs[k] / attack.grid.cell_size.units
    @sand[k] = i32(Int(survey.sand_at(attack, team, position, cell)))
    @weights[k] = survey.weight_at(attack, team, position, cell)
  }
}

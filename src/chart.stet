// Maps the court for one position, in vector loops, and keeps only what's shown of the map.
//
// For every cell, the arc is solved for the speeds that fall short, that a player gets to, and that
// clear the net and the block. The shots that score are those between these cutoffs.
import arrays
import hint
import masks
import parallel
import ./arcs
import ./attack { Attack }
import ./court { Coordinate }
import ./defense { Position, Sand, Team }
import ./lanes { Floats, Integers, floats, greater, integers, lane_count, lesser }
import ./matchup { Distance, Matchup, Row, is_near, squared_seconds, tolerance }
import ./picture { Shade }
import ./survey

pub data Chart {
  counts: [Int; 4],           // How many cells there are of each kind of Sand.
  open_weight: Int,           // The weight of the shots that score, added up over the cells.
  shades: List<List<Shade>>,  // The picture's characters, row by row.
}

pub fn Chart.new(attack: Attack, team: Team, position: Position) -> Chart {
  matchup = Matchup(attack, team)
  var chart = Chart { counts: [0; 4], open_weight: 0, shades: [] }
  for band in parallel.filled_by(picture.rows, row => chart_band(matchup, position, row)) {
    for sand, count in band.counts { chart.counts[sand] += count }
    chart.open_weight += band.open_weight
    chart.shades.extend(band.shades)
  }

  chart
}

// Charts the cells under one row of the picture, in strips that are a vector wide. A row of cells
// that's under several rows of the picture is counted with the first of them.
simd fn chart_band(matchup: Matchup, position: Position, picture_row: Size) -> Chart {
  grid = matchup.attack.grid
  (first, end) = picture.cells_under_row(grid, picture_row)
  first_counted = if picture_row == 0 {
    0
  } else {
    picture.cells_under_row(grid, picture_row - 1).1
  }

  rows = matchup.rows[first..end]

  var cutoffs = List.filled(rows.size, Cutoffs.all(0)), worst = List<i32>()
  var counts = [[i32(0); lane_count]; 4], weights = [0; lane_count]
  for left in 0..grid.cells_per_side() by lane_count {
    width = i32(min(grid.cells_per_side() - left, lane_count))
    var xs: Columns = [0; lane_count]
    for k in 0..lane_count { xs[k] = grid.center(i32(left) + min(i32(k), width - 1)) }
    ranks = solve_strip(matchup, position, xs, rows, edit cutoffs)
    var worst_here = [i32(0); lane_count]
    for row in first..end {
      var cells = judge(matchup, ranks, cutoffs[row - first])
      if cells.in_doubt != 0 { cells = judge_plainly(matchup, position, row, xs, cells) }
      shades = cells.shades(matchup.total_weight())
      worst_here = integers(k => max(worst_here[k], shades[k]))
      if row < first_counted { continue }
      for sand in 0..4 {
        for k in 0..lane_count {
          counts[sand][k] += i32((cells.sand[k] == i32(sand)) & (i32(k) < width))
        }
      }

      for k in 0..lane_count {
        weights[k] += if k < width { cells.weights[k] } else { 0 }
      }
    }

    worst.extend(worst_here)
  }

  shades = List.filled_by(picture.columns, column => {
    (left, right) = picture.cells_under_column(grid, column)
    Shade.all[worst[left..right].max() else panic("a character touches a cell")]
  })

  Chart {
    counts: arrays.map(counts, count => Int(count.sum())),
    open_weight: weights.sum(),
    shades: [shades],
  }
}

// The x of each column in a strip. Lanes beyond the sideline repeat the last.
type Columns = [Coordinate; lane_count]

// For each of a vector of cells, a shot with less energy than this ...
data Cutoffs {
  short: Floats,     // falls short
  played: Floats,    // falls short, or takes long enough for a player to get there
  passing: Floats,   // falls short, or gets past the net and the block
  clearing: Floats,  // falls short, or clears the net between the antennas
}

fn Cutoffs.all(energy: F32) -> Cutoffs {
  same = [energy; lane_count]
  Cutoffs { short: same, played: same, passing: same, clearing: same }
}

// The shots that lie among a strip's cutoffs of one kind. Earlier ones are safely below them all,
// and later ones above.
data Ranks { start: Size, end: Size }

data StripRanks { short: Ranks, played: Ranks, passing: Ranks }

simd fn solve_strip(
  matchup: Matchup,
  position: Position,
  xs: Columns,
  rows: [Row],
  edit cutoffs: [Cutoffs],
) -> StripRanks {
  require cutoffs.size == rows.size

  var low = [[F32.infinity(); lane_count]; 3], high = [[F32(0); lane_count]; 3]
  for index, row in rows {
    solved = solve_cells(matchup, position, xs, row)
    cutoffs[index] = solved
    kinds = [solved.short, solved.played, solved.passing]
    for kind in 0..3 {
      low[kind] = floats(k => lesser(low[kind][k], kinds[kind][k]))
      high[kind] = floats(k => greater(high[kind][k], kinds[kind][k]))
    }
  }

  StripRanks {
    short: ranks_among(matchup, low[0], high[0]),
    played: ranks_among(matchup, low[1], high[1]),
    passing: ranks_among(matchup, low[2], high[2]),
  }
}

inline fn ranks_among(matchup: Matchup, low: Floats, high: Floats) -> Ranks {
  Ranks {
    start: matchup.rank(lanes.least(low) * (1 - tolerance)),
    end: matchup.rank(lanes.greatest(high) * (1 + tolerance)),
  }
}

inline fn solve_cells(matchup: Matchup, position: Position, xs: Columns, row: Row) -> Cutoffs {
  (contact, team) = (matchup.attack.contact, matchup.team)
  net_xs = floats(k => F32(contact.net_x(xs[k], row.before_net)))
  var cutoffs = Cutoffs.all(0)
  for k in 0..lane_count {
    distance = Distance(contact, xs[k], row.y)
    dig = team.time_to_reach(xs[k] - position.defender_x, row.y - position.defender_y)
    chase = F32(team.landing.units) + team.time_to_reach(xs[k] - position.blocker_x, row.y)
    is_inside = arcs.is_between_antennas(net_xs[k])
    is_at_block = (net_xs[k] - F32(position.blocker_x)).abs() <= F32(team.block_reach())
    clearing = if is_inside { distance.cutoff(row.over_net) } else { 0 }
    cutoffs.short[k] = distance.least_energy()
    cutoffs.played[k] = distance.cutoff(squared_seconds(lesser(dig, chase)))
    cutoffs.passing[k] = if is_inside & is_at_block {
      distance.cutoff(row.over_block)
    } else {
      clearing
    }

    cutoffs.clearing[k] = clearing
  }

  cutoffs
}

data Cells {
  sand: Integers,              // As a place in `Sand.all`.
  weights: [Int; lane_count],  // Of the shots that score.
  in_doubt: u16,               // A bit for each cell where a shot is too near a cutoff to tell.
}

inline fn judge(matchup: Matchup, ranks: StripRanks, cutoffs: Cutoffs) -> Cells {
  (short, played, passing, clearing) =
    (cutoffs.short, cutoffs.played, cutoffs.passing, cutoffs.clearing)
  var in_doubt: u16 = 0

  // The slowest shot that gets to a cell is the highest. Where there's none, a NaN clears nothing.
  var highest = [F32.nan(); lane_count]
  for rank in reverse ranks.short.start..min(ranks.short.end + 1, matchup.energies.size) {
    energy = matchup.energies[rank]
    highest = floats(k => if energy > short[k] { energy } else { highest[k] })
    in_doubt |= masks.bitmask_x16(k => is_near(energy, short[k]))
  }

  in_doubt |= masks.bitmask_x16(
    k => is_near(highest[k], passing[k]) | is_near(highest[k], clearing[k])
  )

  // The shots between the two sets of ranks score all over the strip.
  everywhere = matchup.weight_between(ranks.played.end, max(ranks.played.end, ranks.passing.start))
  var weights = [everywhere; lane_count]
  for (start, end) in [
    (ranks.played.start, min(ranks.played.end, ranks.passing.end)),
    (max(ranks.played.end, ranks.passing.start), ranks.passing.end),
  ] {
    for rank in start..end {
      (energy, weight) = (matchup.energies[rank], matchup.shots[rank].weight)
      for k in 0..lane_count {
        weights[k] += if (energy > played[k]) & (energy < passing[k]) { weight } else { 0 }
      }

      in_doubt |= masks.bitmask_x16(k => is_near(energy, played[k]) | is_near(energy, passing[k]))
    }
  }

  sand = integers(
    k => i32(highest[k] < clearing[k]) + i32(highest[k] < passing[k]) + i32(weights[k] > 0)
  )
  Cells { sand, weights, in_doubt }
}

fn judge_plainly(
  matchup: Matchup,
  position: Position,
  row: Size,
  xs: Columns,
  take cells: Cells,
) -> Cells {
  hint.no_inline()
  (attack, team) = (matchup.attack, matchup.team)
  var judged = cells
  for k in 0..lane_count {
    if (judged.in_doubt >> k) & 1 == 0 { continue }
    cell = row * attack.grid.cells_per_side() + xs[k] / attack.grid.cell_size.units
    judged.sand[k] = i32(Int(survey.sand_at(attack, team, position, cell)))
    judged.weights[k] = survey.weight_at(attack, team, position, cell)
  }

  judged
}

// As places in `Shade.all`.
inline fn Cells.shades(self, total_weight: Int) -> Integers {
  wide_open = max(total_weight.ceil_div(2), 1)
  integers(k => if @weights[k] >= wide_open { i32(Int(Shade.wide_open)) } else { @sand[k] })
}

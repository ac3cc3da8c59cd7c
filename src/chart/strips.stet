// Judges the cells in a strip of the court that's a vector wide.
//
// For every cell, the arc is solved for the speeds that fall short, that a player gets to, and that
// clear the net and the block. The shots that score are those between these cutoffs. That's done
// for each of a sheet's attacks in turn, and their cells are laid over each other.
part proofs/strips, proofs/layers

import masks { Lane16 }
import ../model/arcs { NetX }
import ../model/attack { max_total_weight }
import ../model/court { Center, Grid }
import ../model/defense { Position, Sand }
import ../model/sheet
import ../model/survey
import ../specs/play { Play, weight_is_in_open_cells }
import ../specs/series { Series }
import ../vectors/contest { Contest }
import ../vectors/lanes {
  Centers, Floats, Integers, floats, greater, integers, lane_count, lesser, zeros,
}
import ../vectors/matchup {
  Distance, Matchup, Row, cutoffs_are_finite, fate_follows_the_arc, height_cutoff_is_right,
  is_above, is_below, is_cutoff, is_energy, is_near, is_near_or_clear, knows_balls, knows_energy,
  knows_order, knows_row, max_cutoff, rank_divides, run_scores_alike, short_cutoff_is_right, split,
  squared_seconds, time_cutoff_is_right, tolerance, weight_goes_by_rank,
}

// One row of a strip. Lanes beyond the sideline repeat the last column.
pub data RowCells {
  cutoffs: CellCutoffs = CellCutoffs {},
  sand: Integers = [0; lane_count],  // As a place in `Sand.all`.
  weights: [Int; lane_count] = [0; lane_count],  // Of the shots that score.
  in_doubt: u16 = 0,  // A bit for each cell where a shot is too near a cutoff to tell.
}

// For each cell, a shot with less energy than this ...
pub data CellCutoffs {
  short: Floats = zeros,     // falls short
  played: Floats = zeros,    // falls short, or takes long enough for a player to get there
  passing: Floats = zeros,   // falls short, or gets past the net and the block
  clearing: Floats = zeros,  // falls short, or clears the net between the antennas
}

// Maps the rows from `top` on, in the columns from `left` on.
pub inline fn map_attacks(
  contest: Contest,
  position: Position,
  top: Size,
  left: Size,
  edit strip: [RowCells],
) {
  spec model = contest.series(position)
  spec per_side = contest.sheet.grid.cells_per_side()
  proved require top + strip.size <= per_side, left < per_side

  claim every index, cells in strip { cells.show(model, top + index, left) }

  map_attack(contest.matchups[0], position, top, left, edit strip)
  prove every index, cells in strip { cells.show_first(model, 1, top + index, left) } by {
    first_layer_shows(cells, model, top + index, left)
  }

  if contest.matchups.size == 1 { return }
  var layer = List.filled(strip.size, RowCells {})
  for line in 1..contest.matchups.size {
    invariant layer.size == strip.size
    invariant every index, cells in strip { cells.show_first(model, line, top + index, left) }

    map_attack(contest.matchups[line], position, top, left, edit layer)
    for index, edit cells in strip {
      invariant every each in 0..layer.size {
        strip[each].show_first(model, line + Int(each < index), top + each, left)
      }

      cells.overlay(layer[index], proof_only(Layer { model, line, row: top + index, left }))
    }
  }
}

// The same for one attack.
inline fn map_attack(
  matchup: Matchup,
  position: Position,
  top: Size,
  left: Size,
  edit strip: [RowCells],
) {
  spec model = matchup.play(position)
  require top + strip.size <= matchup.rows.size, left < matchup.rows.size

  claim every index, cells in strip { cells.are_at(model, top + index, left) }

  (grid, rows) = (matchup.attack.grid, matchup.rows[top..top + strip.size])
  var xs: Centers = [1; lane_count]
  for k in 0..lane_count {
    xs[k] = grid.center(min(i32(left) + i32(k), i32(matchup.rows.size - 1)))
  }

  prove every index, row in rows { matchup.has_row(row) and row.y == grid.place(top + index) } by {
    knows_row(matchup, top + index)
  }

  judge_strip(matchup, position, xs, rows, edit strip)
  for index, edit cells in strip {
    invariant every later in index..rows.size { strip[later].are_judged(model, xs, rows[later].y) }

    if cells.in_doubt != 0 {
      cells.judge_plainly(matchup, position, top + index, left, proof_only(xs))
    }

    proof sure_cells_are_mapped(cells, model, xs, top + index, left)
  }
}

inline fn RowCells.overlay(edit self, other: RowCells, layer: ProofOnly<Layer>) {
  proved require layer.is_next(self, other)

  claim never panics
  claim @show_first(layer.model, layer.line + 1, layer.row, layer.left)

  proof lanes_take_a_layer(self, other, layer)
  @sand = integers(k => max(@sand[k], other.sand[k]))
  for k in 0..lane_count { @weights[k] += other.weights[k] }
}

// Each kind of cutoff changes little over a strip, so it's only compared with the few shots near
// it.
simd fn judge_strip(
  matchup: Matchup,
  position: Position,
  xs: Centers,
  rows: [Row],
  edit strip: [RowCells],
) {
  spec model = matchup.play(position)
  require strip.size == rows.size
  proved require every row in rows { matchup.has_row(row) }

  claim never panics
  claim every index, row in rows { strip[index].are_judged(model, xs, row.y) }

  var shorts = CutoffSpread {}, playeds = CutoffSpread {}, passings = CutoffSpread {}
  for index, row in rows {
    invariant shorts.is_finite() and playeds.is_finite() and passings.is_finite()
    invariant every done in 0..index {
      strip[done].cutoffs.are_solved(matchup, position, xs, rows[done].y)
    }

    invariant every done in 0..index { shorts.holds(strip[done].cutoffs.short) }
    invariant every done in 0..index { playeds.holds(strip[done].cutoffs.played) }
    invariant every done in 0..index { passings.holds(strip[done].cutoffs.passing) }

    cutoffs = solve_cells(matchup, position, xs, row)
    strip[index].cutoffs = cutoffs
    (shorts, playeds, passings) = (
      shorts.widened(cutoffs.short),
      playeds.widened(cutoffs.played),
      passings.widened(cutoffs.passing),
    )
  }

  (short, played, passing) =
    (shorts.ranks(matchup), playeds.ranks(matchup), passings.ranks(matchup))
  for index, edit cells in strip {
    spec y = rows[index].y
    proof {
      spread_surrounds(matchup, shorts, cells.cutoffs.short)
      spread_surrounds(matchup, playeds, cells.cutoffs.played)
      spread_surrounds(matchup, passings, cells.cutoffs.passing)
    }

    cells.try_net(matchup, short, proof_only(Site { position, xs, y }))
    if played.start < passing.end {
      cells.try_players(matchup, played, passing, proof_only(Site { position, xs, y }))
    } else {
      proof nothing_scores(cells, matchup, position, xs, y, played, passing)
    }
  }
}

// Where a row of a strip is, and where the players are.
spec data Site { position: Position, xs: Centers, y: Center }

// In each lane, the least and the greatest of a strip's cutoffs of one kind.
data CutoffSpread { low: Floats = [max_cutoff; lane_count], high: Floats = zeros }

inline fn CutoffSpread.widened(self, cutoffs: Floats) -> CutoffSpread {
  proved require @is_finite(), are_finite(cutoffs)

  claim result.is_finite() and result.holds(cutoffs)
  claim every earlier: Floats {
    if @holds(earlier) { result.holds(earlier) }
  }

  CutoffSpread {
    low: floats(k => lesser(@low[k], cutoffs[k])),
    high: floats(k => greater(@high[k], cutoffs[k])),
  }
}

// The shots that lie among those cutoffs. Earlier ones are safely below them all, and later ones
// above.
data Ranks { start: Size, end: Size }

inline fn CutoffSpread.ranks(self, matchup: Matchup) -> Ranks {
  Ranks {
    start: matchup.rank(lanes.least(@low) * (1 - tolerance)),
    end: matchup.rank(lanes.greatest(@high) * (1 + tolerance)),
  }
}

inline fn solve_cells(matchup: Matchup, position: Position, xs: Centers, row: Row) -> CellCutoffs {
  proved require matchup.has_row(row)

  claim result.are_solved(matchup, position, xs, row.y)
  claim are_finite(result.short) and are_finite(result.played) and are_finite(result.passing)

  (contact, team) = (matchup.attack.contact, matchup.team)
  var net_xs: [NetX; lane_count] = [0; lane_count]
  for k in 0..lane_count { net_xs[k] = contact.net_x(xs[k], row.before_net) }
  prove every k in 0..lane_count { net_xs[k] == matchup.net_x(xs[k], row.y) }

  var cutoffs = CellCutoffs {}
  for k in 0..lane_count {
    invariant every done in 0..k {
      identical(cutoffs.lane(done), limits_at(matchup, position, xs[done], row))
    }

    proof unfold limits_at(matchup, position, xs[k], row)
    distance = Distance(contact, xs[k], row.y)
    dig = team.time_to_reach(xs[k] - position.defender_x, row.y - position.defender_y)
    chase = i32(team.landing.units) + team.time_to_reach(xs[k] - position.blocker_x, row.y)
    is_inside = arcs.is_between_antennas(net_xs[k])
    is_at_block = (net_xs[k] - position.blocker_x).abs() <= team.block_reach()
    clearing = if is_inside { distance.cutoff(row.over_net) } else { 0 }
    cutoffs.short[k] = distance.least_energy()
    cutoffs.played[k] = distance.cutoff(squared_seconds(min(dig, chase)))
    cutoffs.passing[k] = if is_inside & is_at_block {
      distance.cutoff(row.over_block)
    } else {
      clearing
    }

    cutoffs.clearing[k] = clearing
  }

  prove every k in 0..lane_count {
    cutoffs.lane(k).are_finite() and cutoffs.lane(k).are_right(matchup, position, xs[k], row.y)
  } by {
    limits_are_right(matchup, position, xs[k], row)
  }

  cutoffs
}

// The energy that stands for no shot at all. It's above every cutoff, so it clears nothing.
const no_shot: F32 = 1e31

// Finds what each cell would be if no shot scored. The slowest shot that gets there is the highest.
inline fn RowCells.try_net(edit self, matchup: Matchup, ranks: Ranks, site: ProofOnly<Site>) {
  spec model = matchup.play(site.position)
  proved require @cutoffs.are_solved(matchup, site.position, site.xs, site.y)
  proved require ranks.surround_all(matchup, @cutoffs.short)

  claim identical(@cutoffs, old @cutoffs) and @are_at_net(model, site.xs, site.y)

  CellCutoffs { short, passing, clearing, .. } = @cutoffs
  var highest = [matchup.energies.get(ranks.end) else no_shot; lane_count], in_doubt: u16 = 0
  for rank in reverse ranks.start..ranks.end {
    invariant every k in 0..lane_count {
      identical(highest[k], energy_at(matchup, min(max(split(matchup, short[k]), rank), ranks.end)))
    }

    invariant every k in 0..lane_count {
      has_bit(in_doubt, k) or are_clear(matchup, rank, ranks.end, short[k])
    }

    energy = matchup.energies[rank]
    prove every k in 0..lane_count {
      (energy < short[k]) == (rank < split(matchup, short[k]))
        and (has_bit(in_doubt, k)
          or is_near(energy, short[k])
          or are_clear(matchup, rank, ranks.end, short[k]))
    } by {
      tries_a_shot(matchup, rank, rank, ranks.end, short[k])
    }

    highest = floats(k => if energy < short[k] { highest[k] } else { energy })
    in_doubt = with_near(in_doubt, [energy; lane_count], short)
  }

  @in_doubt = with_near(with_near(in_doubt, highest, passing), highest, clearing)
  @sand = integers(k => i32(highest[k] < clearing[k]) + i32(highest[k] < passing[k]))
  @weights = [0; lane_count]
  prove every k in 0..lane_count { @doubts(k) or @has_tried_net(k, model, site.xs[k], site.y) } by {
    highest_decides(matchup, site.position, site.xs[k], site.y, @cutoffs.lane(k), ranks)
  }
}

// Adds the lanes where a shot is too near its cutoff to tell.
inline fn with_near(in_doubt: u16, energies: Floats, cutoffs: Floats) -> u16 {
  claim every k in 0..lane_count {
    has_bit(result, k) == (has_bit(in_doubt, k) or is_near(energies[k], cutoffs[k]))
  }

  in_doubt | masks.bitmask_x16(k => is_near(energies[k], cutoffs[k]))
}

inline fn RowCells.try_players(
  edit self,
  matchup: Matchup,
  played: Ranks,
  passing: Ranks,
  site: ProofOnly<Site>,
) {
  spec model = matchup.play(site.position)
  proved require @cutoffs.are_solved(matchup, site.position, site.xs, site.y),
    @are_at_net(model, site.xs, site.y)
  proved require played.surround_all(matchup, @cutoffs.played),
    passing.surround_all(matchup, @cutoffs.passing)

  claim @are_judged(model, site.xs, site.y)

  var in_doubt = @in_doubt
  stopped = weight_below(
    matchup,
    @cutoffs.played,
    Ranks { ..played, end: min(played.end, passing.end) },
    edit in_doubt,
  )
  passed = weight_below(
    matchup,
    @cutoffs.passing,
    Ranks { ..passing, start: max(played.start, passing.start) },
    edit in_doubt,
  )
  for k in 0..lane_count { @weights[k] = max(passed[k] - stopped[k], 0) }
  @sand = integers(k => if passed[k] > stopped[k] { i32(Int(Sand.open)) } else { @sand[k] })
  @in_doubt = in_doubt
  prove every k in 0..lane_count { @doubts(k) or @is_right(k, model, site.xs[k], site.y) } by {
    weight_is_between(matchup, site.position, site.xs[k], site.y, @cutoffs.lane(k), played, passing)
    weight_is_in_open_cells(model, site.xs[k], site.y)
  }
}

// The weight of the shots below each cutoff, if all those before these ranks are and none after.
inline fn weight_below(
  matchup: Matchup,
  cutoffs: Floats,
  ranks: Ranks,
  edit in_doubt: u16,
) -> [Size; lane_count] {
  proved require max(ranks.start, ranks.end) <= matchup.shots.size, are_finite(cutoffs)

  claim every k in 0..lane_count {
    result[k] == matchup.weights_below[ranks.split(matchup, cutoffs[k])]
  }

  claim every k in 0..lane_count {
    has_bit(in_doubt, k)
      or (not has_bit(old in_doubt, k) and are_clear(matchup, ranks.start, ranks.end, cutoffs[k]))
  }

  var below = [matchup.weights_below[ranks.start]; lane_count]
  for rank in ranks.start..ranks.end {
    invariant every k in 0..lane_count {
      below[k] == matchup.weights_below[max(min(split(matchup, cutoffs[k]), rank), ranks.start)]
    }

    invariant every k in 0..lane_count {
      has_bit(in_doubt, k)
        or (not has_bit(old in_doubt, k) and are_clear(matchup, ranks.start, rank, cutoffs[k]))
    }

    (energy, weight) = (matchup.energies[rank], matchup.weights_below[rank + 1])
    prove every k in 0..lane_count {
      (energy < cutoffs[k]) == (rank < split(matchup, cutoffs[k]))
        and (has_bit(in_doubt, k)
          or is_near(energy, cutoffs[k])
          or are_clear(matchup, ranks.start, rank + 1, cutoffs[k]))
    } by {
      tries_a_shot(matchup, rank, ranks.start, rank, cutoffs[k])
    }

    below = lanes.sizes(k => if energy < cutoffs[k] { weight } else { below[k] })
    in_doubt = with_near(in_doubt, [energy; lane_count], cutoffs)
  }

  below
}

fn RowCells.judge_plainly(
  edit self,
  matchup: Matchup,
  position: Position,
  row: Size,
  left: Size,
  xs: ProofOnly<Centers>,
) {
  spec model = matchup.play(position)
  spec y = matchup.attack.grid.place(row)
  proved require row < matchup.rows.size,
    left < matchup.rows.size,
    start_at(xs, matchup.attack.grid, left)
  proved require @are_judged(model, xs, y)

  claim never panics
  claim @are_right(model, xs, y)

  (attack, team, per_side) = (matchup.attack, matchup.team, matchup.rows.size)
  for k in 0..lane_count {
    invariant every lane in 0..lane_count {
      (lane >= k and @doubts(lane)) or @is_right(lane, model, xs[lane], y)
    }

    if (@in_doubt >> k) & 1 == 0 { continue }
    cell = attack.grid.cell_at(row, min(left + k, per_side - 1))
    @sand[k] = i32(Int(survey.sand_at(attack, team, position, cell)))
    @weights[k] = survey.weight_at(attack, team, position, cell)
  }
}

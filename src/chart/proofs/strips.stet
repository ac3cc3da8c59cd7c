part of strips

// Why a cell that isn't in doubt is judged by its cutoffs as the plain code would judge it.

// One lane of a CellCutoffs.
spec data CellLimits { short: F32, played: F32, passing: F32, clearing: F32 }

spec fn CellCutoffs.lane(self, k: Lane16) -> CellLimits {
  CellLimits { short: @short[k], played: @played[k], passing: @passing[k], clearing: @clearing[k] }
}

spec fn CellLimits.are_finite(self) -> Bool {
  is_cutoff(@short) and is_cutoff(@played) and is_cutoff(@passing) and is_cutoff(@clearing)
}

spec fn CellLimits.tell(self, energy: F32, fate: Sand) -> Bool {
  (if is_below(energy, @short) or is_above(energy, @clearing) { fate is :unreachable })
    and (if is_above(energy, @short) and is_below(energy, @clearing) { fate is not :unreachable })
    and (if is_above(energy, @passing) { fate is :unreachable | :blocked })
    and (if is_above(energy, @short) and is_below(energy, @passing) { fate is :covered | :open })
    and (if is_below(energy, @played) { fate is not :open })
    and (if is_above(energy, @played) and is_below(energy, @passing) { fate is :open })
}

spec fn CellLimits.are_right(
  self,
  matchup: Matchup,
  position: Position,
  x: Center,
  y: Center,
) -> Bool {
  opaque

  every rank in 0..matchup.shots.size {
    @tell(matchup.energies[rank], matchup.fate(position, rank, x, y))
  }
}

spec fn limits_at(matchup: Matchup, position: Position, x: Center, row: Row) -> CellLimits {
  opaque

  distance = Distance(matchup.attack.contact, x, row.y)
  time = min(matchup.dig_time(position, x, row.y), matchup.chase_time(position.blocker_x, x, row.y))
  is_inside = matchup.is_inside(x, row.y)
  clearing = if is_inside { distance.cutoff(row.over_net) } else { 0 }
  CellLimits {
    short: distance.least_energy(),
    played: distance.cutoff(squared_seconds(i32(time))),
    passing: if is_inside and matchup.is_at_block(position.blocker_x, x, row.y) {
      distance.cutoff(row.over_block)
    } else {
      clearing
    },
    clearing,
  }
}

proof fn limits_are_right(matchup: Matchup, position: Position, x: Center, row: Row) {
  spec limits = limits_at(matchup, position, x, row)

  require matchup.has_row(row)

  claim limits.are_finite() and limits.are_right(matchup, position, x, row.y)

  prove limits.are_finite() by {
    (distance, squared) = (
      Distance(matchup.attack.contact, x, row.y),
      matchup.attack.contact.squared_distance(x, row.y),
    )
    cutoffs_are_finite(distance, squared, row.over_net)
  }

  prove every rank in 0..matchup.shots.size {
    limits.tell(matchup.energies[rank], matchup.fate(position, rank, x, row.y))
  } by {
    limits_tell(matchup, position, x, row, rank)
  }
}

proof fn limits_tell(matchup: Matchup, position: Position, x: Center, row: Row, rank: Int) {
  require matchup.has_row(row), 0 <= rank < matchup.shots.size

  claim limits_at(matchup, position, x, row)
    .tell(matchup.energies[rank], matchup.fate(position, rank, x, row.y))

  ball = matchup.ball(rank, x, row.y)
  (distance, squared) = (Distance(ball.contact, x, row.y), ball.squared_distance())
  time = min(matchup.dig_time(position, x, row.y), matchup.chase_time(position.blocker_x, x, row.y))
  fate_follows_the_arc(matchup, position, rank, x, row.y)
  short_cutoff_is_right(ball, distance)
  time_cutoff_is_right(ball, distance, squared, i32(time))
  height_cutoff_is_right(ball, distance, squared, matchup.height_of(:net), row.over_net)
  height_cutoff_is_right(ball, distance, squared, matchup.height_of(:block), row.over_block)
}

// Whether each of these shots is safely on one side of the cutoff.
spec fn are_clear(matchup: Matchup, start: Int, end: Int, cutoff: F32) -> Bool {
  opaque

  every rank, energy in matchup.energies {
    if start <= rank < end { is_below(energy, cutoff) or is_above(energy, cutoff) }
  }
}

spec fn Ranks.surround(self, matchup: Matchup, cutoff: F32) -> Bool {
  opaque

  every rank, energy in matchup.energies {
    (if rank < @start { is_below(energy, cutoff) })
      and (if rank >= @end { is_above(energy, cutoff) })
  }
}

proof fn ranks_surround(matchup: Matchup, ranks: Ranks, low: F32, high: F32, cutoff: F32) {
  require is_cutoff(low), is_cutoff(high), low <= cutoff <= high
  require ranks.start == matchup.rank(low * (1 - tolerance)),
    ranks.end == matchup.rank(high * (1 + tolerance))

  claim ranks.surround(matchup, cutoff)

  prove every rank, energy in matchup.energies {
    (if rank < ranks.start { is_below(energy, cutoff) })
      and (if rank >= ranks.end { is_above(energy, cutoff) })
  } by {
    knows_energy(matchup, rank)
    rank_divides(matchup, low * (1 - tolerance), rank)
    rank_divides(matchup, high * (1 + tolerance), rank)
  }
}

spec fn energy_at(matchup: Matchup, rank: Int) -> F32 { matchup.energies.get(rank) else no_shot }

// What one pass of a loop over the shots learns about a cutoff.
proof fn tries_a_shot(matchup: Matchup, rank: Int, start: Int, end: Int, cutoff: F32) {
  require 0 <= rank < matchup.shots.size, is_cutoff(cutoff)

  claim (matchup.energies[rank] < cutoff) == (rank < split(matchup, cutoff))
  claim if not is_near(matchup.energies[rank], cutoff) {
    (if are_clear(matchup, start, rank, cutoff) { are_clear(matchup, start, rank + 1, cutoff) })
      and (if are_clear(matchup, rank + 1, end, cutoff) { are_clear(matchup, rank, end, cutoff) })
  }

  knows_energy(matchup, rank)
  rank_divides(matchup, cutoff, rank)
  is_near_or_clear(matchup.energies[rank], cutoff)
}

proof fn no_shots_are_clear(matchup: Matchup, start: Int, end: Int, cutoff: F32) {
  about are_clear(matchup, start, end, cutoff)

  claim if start >= end { are_clear(matchup, start, end, cutoff) }
}

proof fn side_goes_by_rank(
  matchup: Matchup,
  ranks: Ranks,
  start: Int,
  end: Int,
  cutoff: F32,
  rank: Int,
) {
  require 0 <= rank < matchup.shots.size
  require ranks.surround(matchup, cutoff), are_clear(matchup, start, end, cutoff)

  claim if rank < ranks.start or (start <= rank < end and rank < split(matchup, cutoff)) {
    is_below(matchup.energies[rank], cutoff)
  }

  claim if rank >= ranks.end or (start <= rank < end and rank >= split(matchup, cutoff)) {
    is_above(matchup.energies[rank], cutoff)
  }

  rank_divides(matchup, cutoff, rank)
}

// The number of shots below a cutoff, if all those before these ranks are and none after.
spec fn Ranks.split(self, matchup: Matchup, cutoff: F32) -> Int {
  max(min(split(matchup, cutoff), @end), @start)
}

// The slowest shot that gets to a cell does as well at the net as any.
proof fn highest_decides(
  matchup: Matchup,
  position: Position,
  x: Center,
  y: Center,
  limits: CellLimits,
  ranks: Ranks,
) {
  spec first = min(max(split(matchup, limits.short), ranks.start), ranks.end)
  spec highest = energy_at(matchup, first)

  require limits.are_finite(), limits.are_right(matchup, position, x, y)
  require ranks.start <= ranks.end <= matchup.shots.size, ranks.surround(matchup, limits.short)

  claim if are_clear(matchup, ranks.start, ranks.end, limits.short)
      and not is_near(highest, limits.passing)
      and not is_near(highest, limits.clearing) {
    Int(highest < limits.clearing) + Int(highest < limits.passing)
      == min(Int(matchup.play(position).sand(x, y)), 2)
  }

  level = Int(highest < limits.clearing) + Int(highest < limits.passing)
  if are_clear(matchup, ranks.start, ranks.end, limits.short)
      and not is_near(highest, limits.passing)
      and not is_near(highest, limits.clearing) {
    prove every rank in 0..matchup.shots.size {
      fate = min(Int(matchup.fate(position, rank, x, y)), 2)
      fate <= level and (rank != first or fate == level)
    } by {
      side_goes_by_rank(matchup, ranks, ranks.start, ranks.end, limits.short, rank)
      if rank >= first {
        knows_order(matchup, first, rank)
        knows_energy(matchup, first)
        faster_does_no_better(
          limits,
          highest,
          matchup.energies[rank],
          matchup.fate(position, rank, x, y),
        )
      }
    }

    worst_ball_decides(matchup, position, x, y, first, level)
  }
}

proof fn limits_apply(
  matchup: Matchup,
  position: Position,
  x: Center,
  y: Center,
  limits: CellLimits,
  rank: Int,
) {
  require limits.are_right(matchup, position, x, y), 0 <= rank < matchup.shots.size

  claim limits.tell(matchup.energies[rank], matchup.fate(position, rank, x, y))
}

proof fn faster_does_no_better(limits: CellLimits, highest: F32, energy: F32, fate: Sand) {
  spec level = Int(highest < limits.clearing) + Int(highest < limits.passing)

  require limits.are_finite(), is_energy(highest), is_energy(energy), highest <= energy
  require limits.tell(energy, fate), is_above(energy, limits.short)
  require not is_near(highest, limits.passing), not is_near(highest, limits.clearing)

  claim min(Int(fate), 2) <= level
  claim if identical(energy, highest) { min(Int(fate), 2) == level }

  is_near_or_clear(highest, limits.passing)
}

proof fn worst_ball_decides(
  matchup: Matchup,
  position: Position,
  x: Center,
  y: Center,
  worst: Int,
  level: Int,
) {
  require 0 <= level <= 2
  require every rank in 0..matchup.shots.size {
    min(Int(matchup.fate(position, rank, x, y)), 2) <= level
  }

  require level == 0
    or (0 <= worst < matchup.shots.size
      and min(Int(matchup.fate(position, worst, x, y)), 2) == level)

  claim min(Int(matchup.play(position).sand(x, y)), 2) == level

  knows_balls(matchup, position, :open, x, y)
}

// The shots that score are those between two cutoffs.
proof fn weight_is_between(
  matchup: Matchup,
  position: Position,
  x: Center,
  y: Center,
  limits: CellLimits,
  played: Ranks,
  passing: Ranks,
) {
  spec stoppable = Ranks { ..played, end: min(played.end, passing.end) }
  spec passable = Ranks { ..passing, start: max(played.start, passing.start) }
  spec start = stoppable.split(matchup, limits.played)
  spec end = passable.split(matchup, limits.passing)

  require limits.are_right(matchup, position, x, y)
  require max(played.start, played.end) <= matchup.shots.size,
    max(passing.start, passing.end) <= matchup.shots.size
  require played.surround(matchup, limits.played), passing.surround(matchup, limits.passing)

  claim if are_clear(matchup, stoppable.start, stoppable.end, limits.played)
      and are_clear(matchup, passable.start, passable.end, limits.passing) {
    matchup.play(position).weight(x, y)
      == max(matchup.weights_below[end] - matchup.weights_below[start], 0)
  }

  if are_clear(matchup, stoppable.start, stoppable.end, limits.played)
      and are_clear(matchup, passable.start, passable.end, limits.passing) {
    prove every rank in 0..matchup.shots.size {
      (matchup.fate(position, rank, x, y) is :open) == (start <= rank < end)
    } by {
      limits_apply(matchup, position, x, y, limits, rank)
      side_goes_by_rank(matchup, played, stoppable.start, stoppable.end, limits.played, rank)
      side_goes_by_rank(matchup, passing, passable.start, passable.end, limits.passing, rank)
    }

    weight_of_a_run(matchup, position, x, y, start, end)
  }
}

proof fn weight_of_a_run(
  matchup: Matchup,
  position: Position,
  x: Center,
  y: Center,
  start: Int,
  end: Int,
) {
  require 0 <= start <= matchup.shots.size, 0 <= end <= matchup.shots.size
  require every rank in 0..matchup.shots.size {
    (matchup.fate(position, rank, x, y) is :open) == (start <= rank < end)
  }

  claim matchup.play(position).weight(x, y)
    == max(matchup.weights_below[end] - matchup.weights_below[start], 0)

  weight_goes_by_rank(matchup, position, x, y)
  run_scores_alike(matchup, position, 0, start, x, y, false)
  run_scores_alike(matchup, position, start, max(start, end), x, y, true)
  run_scores_alike(matchup, position, max(start, end), matchup.shots.size, x, y, false)
}

spec fn RowCells.doubts(self, k: Int) -> Bool { has_bit(@in_doubt, k) }

// Whether a lane has what its cell would be if no shot scored.
spec fn RowCells.has_tried_net(self, k: Lane16, model: Play, x: Center, y: Center) -> Bool {
  @sand[k] == min(Int(model.sand(x, y)), 2) and @weights[k] == 0
}

spec fn RowCells.is_right(self, k: Lane16, model: Play, x: Center, y: Center) -> Bool {
  @sand[k] == Int(model.sand(x, y)) and @weights[k] == model.weight(x, y)
}

// The stages that a row of a strip goes through.
spec fn CellCutoffs.are_solved(
  self,
  matchup: Matchup,
  position: Position,
  xs: Centers,
  y: Center,
) -> Bool {
  opaque

  every k in 0..lane_count {
    @lane(k).are_finite() and @lane(k).are_right(matchup, position, xs[k], y)
  }
}

spec fn CutoffSpread.holds(self, cutoffs: Floats) -> Bool {
  opaque

  every k in 0..lane_count { @low[k] <= cutoffs[k] <= @high[k] }
}

spec fn CutoffSpread.is_finite(self) -> Bool { are_finite(@low) and are_finite(@high) }

spec fn are_finite(cutoffs: Floats) -> Bool {
  every k in 0..lane_count { is_cutoff(cutoffs[k]) }
}

spec fn Ranks.surround_all(self, matchup: Matchup, cutoffs: Floats) -> Bool {
  @start <= @end <= matchup.shots.size
    and every k in 0..lane_count { @surround(matchup, cutoffs[k]) }
}

proof fn ranks_are_in_order(matchup: Matchup, ranks: Ranks, cutoff: F32) {
  require ranks.surround(matchup, cutoff), ranks.start <= matchup.shots.size

  claim ranks.start <= ranks.end

  if ranks.end < ranks.start { is_near_or_clear(matchup.energies[ranks.end], cutoff) }
}

proof fn spread_surrounds(matchup: Matchup, spread: CutoffSpread, cutoffs: Floats) {
  require spread.is_finite(), spread.holds(cutoffs)

  claim spread.ranks(matchup).surround_all(matchup, cutoffs)

  unfold spread.holds(cutoffs)
  lanes.ends_are_bounds(spread.low, 0, max_cutoff)
  lanes.ends_are_bounds(spread.high, 0, max_cutoff)
  prove every k in 0..lane_count { spread.ranks(matchup).surround(matchup, cutoffs[k]) } by {
    ranks_surround(
      matchup,
      spread.ranks(matchup),
      lanes.least(spread.low),
      lanes.greatest(spread.high),
      cutoffs[k],
    )
  }

  ranks_are_in_order(matchup, spread.ranks(matchup), cutoffs[0])
}

spec fn RowCells.are_at_net(self, model: Play, xs: Centers, y: Center) -> Bool {
  opaque

  every k in 0..lane_count { @doubts(k) or @has_tried_net(k, model, xs[k], y) }
}

spec fn RowCells.are_judged(self, model: Play, xs: Centers, y: Center) -> Bool {
  opaque

  every k in 0..lane_count { @doubts(k) or @is_right(k, model, xs[k], y) }
}

spec fn RowCells.are_right(self, model: Play, xs: Centers, y: Center) -> Bool {
  opaque

  every k in 0..lane_count { @is_right(k, model, xs[k], y) }
}

proof fn nothing_scores(
  cells: RowCells,
  matchup: Matchup,
  position: Position,
  xs: Centers,
  y: Center,
  played: Ranks,
  passing: Ranks,
) {
  spec model = matchup.play(position)

  require cells.cutoffs.are_solved(matchup, position, xs, y), cells.are_at_net(model, xs, y)
  require played.surround_all(matchup, cells.cutoffs.played),
    passing.surround_all(matchup, cells.cutoffs.passing)
  require played.start >= passing.end

  claim cells.are_judged(model, xs, y)

  prove every k in 0..lane_count { cells.doubts(k) or cells.is_right(k, model, xs[k], y) } by {
    weight_is_between(matchup, position, xs[k], y, cells.cutoffs.lane(k), played, passing)
    weight_is_in_open_cells(model, xs[k], y)
  }
}

spec fn start_at(xs: Centers, grid: Grid, left: Int) -> Bool {
  every k in 0..lane_count {
    xs[k] == grid.place(min(left + k, grid.cells_per_side() - 1))
  }
}

// The column that a lane has.
pub spec fn column_of(grid: Grid, left: Int, k: Int) -> Int {
  min(left + k, grid.cells_per_side() - 1)
}

spec fn RowCells.are_at(self, model: Play, row: Int, left: Int) -> Bool {
  opaque

  grid = model.attack.grid
  every k in 0..lane_count {
    @is_right(k, model, grid.place(column_of(grid, left, k)), grid.place(row))
  }
}

proof fn sure_cells_are_mapped(cells: RowCells, model: Play, xs: Centers, row: Int, left: Int) {
  spec y = model.attack.grid.place(row)

  require start_at(xs, model.attack.grid, left)
  require cells.are_right(model, xs, y) or (cells.in_doubt == 0 and cells.are_judged(model, xs, y))

  claim cells.are_at(model, row, left)
}

// Solves one shot's arcs to a tile of 8 by 8 cells, in vector loops, and asks `arcs.solve` about
// any that F32s can't settle. A set of a tile's cells is a u64, with a bit for each, row by row.
part proofs/times

import masks { Lane16 }
import ./arcs { FlightTime, NetX, gravity, max_flight_ms }
import ./court { Coordinate, Extent }
import ./defense { Range }
import ./lanes { Coordinates, Floats, Integers, floats, greater, lane_count, lesser, zeros }
import ./matchup {
  Ball, Distance, Matchup, Obstacle, Row, ball_is_in_range, is_near, root_is_near, tolerance,
}
import ./tiles { Tile }

pub const side = 8

// A vector holds two rows.
pub const vector_count = side * side / lane_count
pub type Vector = Int where 0 <= it < vector_count

pub inline fn cells_where(is_in: fn(Vector, Lane16) -> Bool) -> u64 {
  var cells: u64 = 0
  for v in 0..vector_count {
    cells |= u64(masks.bitmask_x16(k => is_in(v, k))) << (v * lane_count)
  }

  cells
}

// The two rows of a vector. Any beyond the court repeat its last.
inline fn rows_of(matchup: Matchup, tile: Tile, v: Vector) -> (Row, Row) {
  (first, last) = (tile.rows.start + 2 * v, tile.rows.end - 1)
  (matchup.rows[min(first, last)], matchup.rows[min(first + 1, last)])
}

// What's the same for every shot to a tile. Lanes beyond the court repeat its last row or column.
pub data Board {
  xs: Coordinates = [0; lane_count],
  ys: [Coordinates; vector_count] = [[0; lane_count]; vector_count],
  lengths: [Floats; vector_count] = [zeros; vector_count],
  squared_lengths: [Floats; vector_count] = [zeros; vector_count],
  net_xs: [[NetX; lane_count]; vector_count] = [[0; lane_count]; vector_count],
  inside: u64 = 0,  // The cells on the court whose balls pass between the antennas.
}

pub inline fn Board.new(matchup: Matchup, tile: Tile) -> Board {
  (contact, size) = (matchup.attack.contact, i32(matchup.attack.grid.cell_size.units))
  var board = Board {}
  for k in 0..lane_count {
    board.xs[k] = min(tile.x.low + i32(k % side) * size, tile.x.high)
  }

  for v in 0..vector_count {
    (front, back) = rows_of(matchup, tile, v)
    for k in 0..lane_count {
      (y, before_net) = if k < side {
        (front.y, front.before_net)
      } else {
        (back.y, back.before_net)
      }

      distance = Distance(contact, board.xs[k], y)
      board.ys[v][k] = y
      (board.lengths[v][k], board.squared_lengths[v][k]) = (distance.length, distance.squared)
      board.net_xs[v][k] = contact.net_x(board.xs[k], before_net)
    }
  }

  one_row = (u64(1) << tile.columns.size()) - 1
  on_court = (one_row * 0x0101_0101_0101_0101) >> (side * (side - tile.rows.size()))
  board.inside = on_court & cells_where((v, k) => arcs.is_between_antennas(board.net_xs[v][k]))
  board
}

inline fn Board.distance(self, v: Vector, k: Lane16) -> Distance {
  Distance { length: @lengths[v][k], squared: @squared_lengths[v][k] }
}

// The cells whose balls cross the net within this range of the blocker.
pub inline fn Board.behind(self, blocker_x: Coordinate, range: Range) -> u64 {
  cells_where((v, k) => (@net_xs[v][k] - blocker_x).abs() <= range)
}

// The first x after this one where `behind` may be different.
pub inline fn Board.next_change(self, blocker_x: Coordinate, range: Range) -> i32 {
  var first = i32.max_value()
  for v in 0..vector_count {
    for k in 0..lane_count {
      (enters, leaves) = (@net_xs[v][k] - range, @net_xs[v][k] + range + 1)
      change = if enters > blocker_x { enters } else { leaves }
      first = min(first, if change > blocker_x { change } else { i32.max_value() })
    }
  }

  first
}

// One shot's balls.
pub data Volley {
  over_net: u64,
  over_block: u64,  // Those of them that no blocker can touch.
  times: [[FlightTime; lane_count]; vector_count] = [[0; lane_count]; vector_count],
}

// A bound can give the players a little extra time, which is quicker to work out.
pub type Timing = exact | never_early

// As in the tile's edges, a ball counts as over the block if it's never at it, and as not over the
// net if it's always blocked.
pub inline fn Board.solve(
  self,
  matchup: Matchup,
  tile: Tile,
  rank: Size,
  timing: Timing,
) -> Volley {
  energy = matchup.energies[rank]
  var arriving = @inside, in_doubt: u64 = 0
  if rank < min(tile.first_unchased, tile.first_undug) {
    arriving &= cells_where((v, k) => energy > @distance(v, k).least_energy())
    in_doubt |= cells_where((v, k) => is_near(energy, @distance(v, k).least_energy()))
  }

  var volley = Volley { over_net: arriving, over_block: 0 }
  if rank >= tile.over_net.start {
    volley.over_net &= @clearing(matchup, tile, tile.lower_obstacle(), energy, edit in_doubt)
  }

  if rank < tile.over_block.end { volley.over_block = volley.over_net }
  if tile.shadow is :maybe_at_block and tile.over_block.has(rank) {
    volley.over_block &= @clearing(matchup, tile, :block, energy, edit in_doubt)
  }

  if rank < tile.first_unplayed() {
    match timing {
      :exact => in_doubt |= @find_times(energy, edit volley) & volley.over_net
      :never_early => _ = @find_times(slowed(energy), edit volley)
    }
  }

  in_doubt &= @inside
  if in_doubt != 0 {
    volley = solve_plainly(matchup, tile, rank, in_doubt, volley)
  }

  volley
}

inline fn Board.clearing(
  self,
  matchup: Matchup,
  tile: Tile,
  obstacle: Obstacle,
  energy: F32,
  edit in_doubt: u64,
) -> u64 {
  var cutoffs = [zeros; vector_count]
  for v in 0..vector_count {
    (front, back) = rows_of(matchup, tile, v)
    (in_front, in_back) = (front.over(obstacle), back.over(obstacle))
    cutoffs[v] = floats(k => @distance(v, k).cutoff(if k < side { in_front } else { in_back }))
  }

  in_doubt |= cells_where((v, k) => is_near(energy, cutoffs[v][k]))
  cells_where((v, k) => energy < cutoffs[v][k])
}

// This adds more to each time than rounding can take off.
inline fn slowed(energy: F32) -> F32 { energy * (1 - 2 * tolerance) }

// With energy e and distance d, a flight takes 2d / (√(e + gd) + √(e - gd)).
data Flying { large: F32, small: F32, time: F32 }

inline fn Flying.new(energy: F32, distance: Distance) -> Flying {
  large = (energy + distance.least_energy()).sqrt()
  small = greater(energy - distance.least_energy(), 0).sqrt()
  Flying { large, small, time: 2000 * distance.length / (large + small) }
}

inline fn Flying.whole(self) -> FlightTime { i32(@time.to_int_clamped(0, max_flight_ms)) }

// Whether it's too near a whole millisecond to round. Its error grows as the second root shrinks.
inline fn Flying.is_in_doubt(self) -> Bool {
  fraction = @time - F32(@whole())
  lesser(fraction, 1 - fraction) * @small <= @time * (1.25 * tolerance) * @large
}

// Returns the cells whose times are in doubt.
inline fn Board.find_times(self, energy: F32, edit volley: Volley) -> u64 {
  var in_doubt: u64 = 0
  for v in 0..vector_count {
    for k in 0..lane_count { volley.times[v][k] = Flying(energy, @distance(v, k)).whole() }
    near_whole = masks.bitmask_x16(k => Flying(energy, @distance(v, k)).is_in_doubt())
    in_doubt |= u64(near_whole) << (v * lane_count)
  }

  in_doubt
}

fn solve_plainly(
  matchup: Matchup,
  tile: Tile,
  rank: Size,
  cells: u64,
  take guess: Volley,
) -> Volley {
  attack = matchup.attack
  (net, block) = (attack.net, max(attack.net, matchup.team.block_height))
  (lower, higher) = match tile.shadow {
    :never_at_block => (net, net)
    :maybe_at_block => (net, block)
    :always_at_block => (block, block)
  }

  var volley = guess, left = cells
  volley.over_net &= ~cells
  volley.over_block &= ~cells
  while left != 0 {
    cell = masks.first_set_bit(left)
    left = masks.clear_first_set_bit(left)
    x = attack.grid.center(tile.columns.start + i32(cell % side))
    y = attack.grid.center(tile.rows.start + i32(cell / side))
    flight = arcs.solve(attack.contact, matchup.shots[rank].speed, lower, x, y) else continue
    volley.over_net |= u64(1) << cell
    volley.over_block |= u64(flight.net_height >= higher.units) << cell
    volley.times[cell / lane_count][cell % lane_count] = flight.time
  }

  volley
}

// For each ball, the square of a player's range, or a negative number if they can't play it.
pub inline fn Volley.squared_ranges(
  self,
  range_at: fn(FlightTime) -> Range,
) -> [Integers; vector_count] {
  var squares = [[i32(0); lane_count]; vector_count]
  for v in 0..vector_count {
    for k in 0..lane_count {
      range = range_at(@times[v][k])
      squares[v][k] = if range < 0 { -1 } else { range * range }
    }
  }

  squares
}

// The cells that are out of range of a player at (x, y).
pub inline fn Board.beyond(
  self,
  squared_ranges: [Integers; vector_count],
  x: Coordinate,
  y: Coordinate,
) -> u64 {
  cells_where((v, k) => {
    (across, along) = (@xs[k] - x, @ys[v][k] - y)
    across * across + along * along > squared_ranges[v][k]
  })
}

// The cells that are out of range from everywhere in a rectangle, and those that are from
// somewhere.
pub inline fn Board.beyond_rectangle(
  self,
  squared_ranges: [Integers; vector_count],
  x: Extent,
  y: Extent,
) -> (u64, u64) {
  (
    cells_where((v, k) => {
      (across, along) = (x.least_gap(Extent.at(@xs[k])), y.least_gap(Extent.at(@ys[v][k])))
      across * across + along * along > squared_ranges[v][k]
    }),
    cells_where((v, k) => {
      (across, along) = (x.greatest_gap(Extent.at(@xs[k])), y.greatest_gap(Extent.at(@ys[v][k])))
      across * across + along * along > squared_ranges[v][k]
    }),
  )
}

// How far each cell lies beyond (x, y), in the direction (across, along).
pub inline fn Board.depths(
  self,
  x: F32,
  y: F32,
  across: F32,
  along: F32,
) -> [Floats; vector_count] {
  var depths = [zeros; vector_count]
  for v in 0..vector_count {
    depths[v] = floats(k => (F32(@ys[v][k]) - y).mul_add(along, (F32(@xs[k]) - x) * across))
  }

  depths
}

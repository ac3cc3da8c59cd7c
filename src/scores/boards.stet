// Solves one shot's arcs to a tile of 8 by 8 cells, in vector loops, and asks the plain code about
// any that F32s can't settle. A set of a tile's cells is a u64, with a bit for each, row by row.
part proofs/boards, proofs/times

import masks { Lane16 }
import ../model/arcs { FlightTime, NetX, gravity, max_flight_ms }
import ../model/court { Center, Coordinate, Extent }
import ../model/defense { Position, Range }
import ../search/candidates { Place }
import ../specs/areas { Area }
import ../vectors/lanes {
  Coordinates, Floats, Integers, floats, greater, lane_count, lesser, zeros,
}
import ../vectors/matchup {
  Ball, Distance, Matchup, Obstacle, Row, ball_is_in_range, cutoffs_are_finite,
  height_cutoff_is_right, is_energy, is_near, is_near_or_clear, is_squared_time, knows_row,
  short_cutoff_is_right, tolerance,
}
import ./sights
import ./tiles { Tile, Zone }

pub const side = 8
pub const cell_count = side * side
pub type Cell = Int where 0 <= it < cell_count

// A vector holds two rows.
pub const vector_count = cell_count / lane_count
pub type Vector = Int where 0 <= it < vector_count

pub inline fn cells_where(is_in: fn(Vector, Lane16) -> Bool) -> u64 {
  claim every cell in 0..cell_count {
    has_bit(result, cell) == is_in(cell / lane_count, cell % lane_count)
  }

  var cells: u64 = 0
  for v in 0..vector_count {
    invariant every cell in 0..cell_count {
      has_bit(cells, cell)
        == (cell / lane_count < v and is_in(cell / lane_count, cell % lane_count))
    }

    cells = with_vector(cells, v, masks.bitmask_x16(k => is_in(v, k)))
  }

  cells
}

inline fn with_vector(cells: u64, v: Vector, more: u16) -> u64 {
  claim every cell in 0..cell_count {
    has_bit(result, cell)
      == (has_bit(cells, cell) or (cell / lane_count == v and has_bit(more, cell % lane_count)))
  }

  cells | (u64(more) << (v * lane_count))
}

// The two rows of a vector. Any beyond the court repeat its last.
inline fn rows_of(matchup: Matchup, tile: Tile, v: Vector) -> (Row, Row) {
  (first, last) = (tile.rows.start + 2 * v, tile.rows.end - 1)
  (matchup.rows[min(first, last)], matchup.rows[min(first + 1, last)])
}

// What's the same for every shot to a tile. Lanes beyond the court repeat its last row or column.
pub data Board {
  xs: Coordinates = [0; lane_count],
  ys: [Coordinates; vector_count] = [[0; lane_count]; vector_count],
  lengths: [Floats; vector_count] = [zeros; vector_count],
  squared_lengths: [Floats; vector_count] = [zeros; vector_count],
  net_xs: [[NetX; lane_count]; vector_count] = [[0; lane_count]; vector_count],
  inside: u64 = 0,  // The cells on the court whose balls pass between the antennas.
}

pub inline fn Board.new(matchup: Matchup, tile: Tile) -> Board {
  proved require tile.fits(matchup, side)

  claim result.is_of(matchup, tile)

  (contact, size) = (matchup.attack.contact, i32(matchup.attack.grid.cell_size.units))
  var board = Board {}
  for k in 0..lane_count {
    board.xs[k] = min(tile.x.low + i32(k % side) * size, tile.x.high)
  }

  for v in 0..vector_count {
    (front, back) = rows_of(matchup, tile, v)
    for k in 0..lane_count {
      invariant every done in 0..=v {
        every lane in 0..lane_count {
          if done < v or lane < k { board.has_lane(matchup, tile, done, lane) }
        }
      }

      (y, before_net) = if k < side {
        (front.y, front.before_net)
      } else {
        (back.y, back.before_net)
      }

      proof lane_is_made(matchup, tile, v * lane_count + k, board.xs[k], y, before_net)
      distance = Distance(contact, board.xs[k], y)
      board.ys[v][k] = y
      (board.lengths[v][k], board.squared_lengths[v][k]) = (distance.length, distance.squared)
      board.net_xs[v][k] = contact.net_x(board.xs[k], before_net)
    }
  }

  board.inside = corner(tile.rows.size(), tile.columns.size())
    & cells_where((v, k) => arcs.is_between_antennas(board.net_xs[v][k]))
  board
}

// The cells that are in the first rows and columns.
inline fn corner(rows: Size, columns: Size) -> u64 {
  require 1 <= rows <= side, columns <= side

  claim every cell in 0..cell_count {
    has_bit(result, cell) == (cell / side < rows and cell % side < columns)
  }

  one_row = (u64(1) << columns) - 1
  (one_row * 0x0101_0101_0101_0101) >> (side * (side - rows))
}

inline fn Board.distance(self, v: Vector, k: Lane16) -> Distance {
  Distance { length: @lengths[v][k], squared: @squared_lengths[v][k] }
}

// The cells whose balls cross the net within this range of the blocker.
pub inline fn Board.behind(self, blocker_x: Coordinate, range: Range) -> u64 {
  claim every cell in 0..cell_count { has_bit(result, cell) == @is_behind(cell, blocker_x, range) }

  (left, right) = (blocker_x - range, blocker_x + range)
  cells_where((v, k) => (@net_xs[v][k] >= left) & (@net_xs[v][k] <= right))
}

pub spec fn Board.is_behind(self, cell: Cell, blocker_x: Int, range: Int) -> Bool {
  (@net_x(cell) - blocker_x).abs() <= range
}

// The first x after this one where `behind` may be different.
pub inline fn Board.next_change(self, blocker_x: Coordinate, range: Range) -> i32 {
  claim every cell in 0..cell_count { result <= change_after(@net_x(cell), blocker_x, range) }

  var first = i32.max_value()
  for v in 0..vector_count {
    invariant every done in 0..v {
      every k in 0..lane_count { first <= change_after(@net_xs[done][k], blocker_x, range) }
    }

    for k in 0..lane_count {
      first = min(first, change_after(@net_xs[v][k], blocker_x, range))
    }
  }

  first
}

// The same for one ball.
pub inline fn change_after(net_x: NetX, blocker_x: Coordinate, range: Range) -> i32 {
  (enters, leaves) = (net_x - range, net_x + range + 1)
  change = if enters > blocker_x { enters } else { leaves }
  if change > blocker_x { change } else { i32.max_value() }
}

// One shot's balls.
pub data Volley {
  over_net: u64,
  over_block: u64,  // Those of them that no blocker can touch.
  times: [[FlightTime; lane_count]; vector_count] = [[0; lane_count]; vector_count],
}

// A bound can give the players a little extra time, which is quicker to work out.
pub type Timing = exact | never_early

// As in the tile's edges, a ball counts as over the block if it's never at it, and as not over the
// net if it's always blocked.
pub inline fn Board.solve(
  self,
  matchup: Matchup,
  tile: Tile,
  rank: Size,
  timing: Timing,
) -> Volley {
  proved require tile.fits(matchup, side), @is_of(matchup, tile), rank < matchup.shots.size
  proved require are_heights_told(matchup, tile, rank)

  claim result.is_of(self, matchup, tile, rank, timing)

  (over_net, over_block) = @heights(matchup, tile, rank)
  var volley = Volley { over_net: over_net.cells & @inside, over_block: over_block.cells & @inside }
  var untimed: u64 = 0
  if rank < tile.first_unplayed() {
    untimed = @time_shot(matchup, proof_only(tile), rank, timing, edit volley)
  }

  in_doubt = (over_net.in_doubt | over_block.in_doubt | (untimed & volley.over_net)) & @inside
  prove every cell in 0..cell_count {
    if has_bit(in_doubt, cell) {
      has_bit(@inside, cell)
    } else {
      volley.has(self, matchup, tile, rank, timing, cell)
    }
  }

  if in_doubt != 0 {
    volley = solve_plainly(matchup, tile, rank, in_doubt, volley, proof_only((self, timing)))
  }

  volley
}

// A set of cells that's right, apart from those in doubt.
data Finding { cells: u64, in_doubt: u64 = 0 }

spec fn Finding.says(self, cell: Int, truth: Bool) -> Bool {
  has_bit(@in_doubt, cell) or has_bit(@cells, cell) == truth
}

inline fn Finding.within(self, other: Finding) -> Finding {
  claim every cell in 0..cell_count {
    has_bit(result.cells, cell) == (has_bit(@cells, cell) and has_bit(other.cells, cell))
      and has_bit(result.in_doubt, cell)
        == (has_bit(@in_doubt, cell) or has_bit(other.in_doubt, cell))
  }

  Finding { cells: @cells & other.cells, in_doubt: @in_doubt | other.in_doubt }
}

// Finds the balls that are over the net, and over the block. It skips what the tile's ranks settle.
inline fn Board.heights(self, matchup: Matchup, tile: Tile, rank: Size) -> (Finding, Finding) {
  proved require tile.fits(matchup, side), @is_of(matchup, tile), rank < matchup.shots.size
  proved require are_heights_told(matchup, tile, rank)

  claim every cell in 0..cell_count {
    result.0.says(cell, facts_of(matchup, tile, rank, cell).over_net)
  }

  claim every cell in 0..cell_count {
    result.1.says(cell, facts_of(matchup, tile, rank, cell).over_block)
  } by {
    facts_fit(matchup, tile, rank, cell)
  }

  var over_net = Finding { cells: ~0 }
  if rank < min(tile.first_unchased, tile.first_undug) {
    over_net = @arriving(matchup, proof_only(tile), rank)
  }

  if rank >= tile.over_net.start {
    over_net = over_net.within(@clearing(matchup, tile, rank, tile.lower_obstacle()))
  }

  prove every cell in 0..cell_count {
    over_net.says(cell, facts_of(matchup, tile, rank, cell).over_net)
  } by {
    facts_fit(matchup, tile, rank, cell)
  }

  var over_block = if rank < tile.over_block.end { over_net } else { Finding { cells: 0 } }
  if tile.shadow is :maybe_at_block and tile.over_block.has(rank) {
    over_block = over_net.within(@clearing(matchup, tile, rank, :block))
  }

  (over_net, over_block)
}

inline fn Board.arriving(self, matchup: Matchup, tile: ProofOnly<Tile>, rank: Size) -> Finding {
  proved require @is_of(matchup, tile), rank < matchup.shots.size

  claim every cell in 0..cell_count {
    result.says(cell, facts_of(matchup, tile, rank, cell).arrives)
  } by {
    lane_tells_arrival(self, matchup, tile, rank, cell)
  }

  energy = matchup.energies[rank]
  Finding {
    cells: cells_where((v, k) => energy > @distance(v, k).least_energy()),
    in_doubt: cells_where((v, k) => is_near(energy, @distance(v, k).least_energy())),
  }
}

inline fn Board.clearing(
  self,
  matchup: Matchup,
  tile: Tile,
  rank: Size,
  obstacle: Obstacle,
) -> Finding {
  proved require tile.fits(matchup, side), @is_of(matchup, tile), rank < matchup.shots.size
  proved require obstacle == tile.lower_obstacle() or obstacle == tile.higher_obstacle()

  claim every cell in 0..cell_count {
    result.says(cell, facts_of(matchup, tile, rank, cell).misses(tile, obstacle))
  } by {
    lane_tells_height(self, matchup, tile, rank, obstacle, cell)
  }

  energy = matchup.energies[rank]
  var cutoffs = [zeros; vector_count]
  for v in 0..vector_count {
    invariant every done in 0..v {
      every k in 0..lane_count {
        identical(cutoffs[done][k], cutoff_of(self, matchup, tile, obstacle, done, k))
      }
    }

    (front, back) = rows_of(matchup, tile, v)
    (in_front, in_back) = (front.over(obstacle), back.over(obstacle))
    cutoffs[v] = floats(k => @distance(v, k).cutoff(if k < side { in_front } else { in_back }))
  }

  Finding {
    cells: cells_where((v, k) => energy < cutoffs[v][k]),
    in_doubt: cells_where((v, k) => is_near(energy, cutoffs[v][k])),
  }
}

// Returns the cells whose times are in doubt.
inline fn Board.time_shot(
  self,
  matchup: Matchup,
  tile: ProofOnly<Tile>,
  rank: Size,
  timing: Timing,
  edit volley: Volley,
) -> u64 {
  proved require @is_of(matchup, tile), rank < matchup.shots.size

  claim volley.over_net == old volley.over_net and volley.over_block == old volley.over_block
  claim every cell in 0..cell_count {
    facts = facts_of(matchup, tile, rank, cell)
    has_bit(result, cell) or not facts.arrives or facts.is_timed(volley.time(cell), timing)
  } by {
    lane_tells_time(self, matchup, tile, rank, cell)
  }

  if timing is :exact { return @find_times(matchup.energies[rank], edit volley) }
  _ = @find_times(slowed(matchup.energies[rank]), edit volley)
  0
}

// This adds more to each time than rounding can take off.
inline fn slowed(energy: F32) -> F32 { energy * (1 - 2 * tolerance) }

// With energy e and distance d, a flight takes 2d / (√(e + gd) + √(e - gd)).
data Flying { large: F32, small: F32, time: F32 }

inline fn Flying.new(energy: F32, distance: Distance) -> Flying {
  large = (energy + distance.least_energy()).sqrt()
  small = greater(energy - distance.least_energy(), 0).sqrt()
  Flying { large, small, time: 2000 * distance.length / (large + small) }
}

inline fn Flying.whole(self) -> FlightTime { i32(@time.to_int_clamped(0, max_flight_ms)) }

// Whether it's too near a whole millisecond to round. Its error grows as the second root shrinks.
inline fn Flying.is_in_doubt(self) -> Bool {
  fraction = @time - F32(@whole())
  lesser(fraction, 1 - fraction) * @small <= @time * (1.25 * tolerance) * @large
}

inline fn Board.find_times(self, energy: F32, edit volley: Volley) -> u64 {
  claim volley.over_net == old volley.over_net and volley.over_block == old volley.over_block
  claim every cell in 0..cell_count {
    volley.time(cell) == Flying(energy, @distance_of(cell)).whole()
  }

  claim every cell in 0..cell_count {
    has_bit(result, cell) == Flying(energy, @distance_of(cell)).is_in_doubt()
  }

  var in_doubt: u64 = 0
  for v in 0..vector_count {
    invariant every cell in 0..cell_count {
      has_bit(in_doubt, cell)
        == (cell / lane_count < v and Flying(energy, @distance_of(cell)).is_in_doubt())
    }

    var times: [FlightTime; lane_count] = [0; lane_count]
    for k in 0..lane_count { times[k] = Flying(energy, @distance(v, k)).whole() }
    in_doubt = with_vector(
      in_doubt,
      v,
      masks.bitmask_x16(k => Flying(energy, @distance(v, k)).is_in_doubt()),
    )
    volley.times[v] = times
  }

  in_doubt
}

fn solve_plainly(
  matchup: Matchup,
  tile: Tile,
  rank: Size,
  cells: u64,
  take guess: Volley,
  asked: ProofOnly<(Board, Timing)>,
) -> Volley {
  proved require tile.fits(matchup, side), asked.0.is_of(matchup, tile), rank < matchup.shots.size
  proved require every cell in 0..cell_count {
    if has_bit(cells, cell) {
      has_bit(asked.0.inside, cell)
    } else {
      guess.has(asked.0, matchup, tile, rank, asked.1, cell)
    }
  }

  claim every cell in 0..cell_count { result.has(asked.0, matchup, tile, rank, asked.1, cell) }

  var volley = guess, left = cells
  while left != 0 {
    invariant every cell in 0..cell_count {
      if has_bit(left, cell) {
        has_bit(asked.0.inside, cell)
      } else {
        volley.has(asked.0, matchup, tile, rank, asked.1, cell)
      }
    }

    cell = masks.first_set_bit(left)
    left = masks.clear_first_set_bit(left)
    (is_over_net, is_over_block, time) = solve_one(matchup, tile, rank, cell)
    volley.over_net = with_cell(volley.over_net, cell, is_over_net)
    volley.over_block = with_cell(volley.over_block, cell, is_over_block)
    volley.times[cell / lane_count][cell % lane_count] = time
  }

  volley
}

// Returns whether one ball is over the net and over the block, and its time.
fn solve_one(matchup: Matchup, tile: Tile, rank: Size, cell: Cell) -> (Bool, Bool, FlightTime) {
  spec facts = facts_of(matchup, tile, rank, cell)
  proved require is_on(tile, cell)

  claim result.0 == facts.over_net and result.1 == facts.over_block and result.2 == facts.time

  proof unfold ball_of(matchup, tile, rank, cell)
  attack = matchup.attack
  x = attack.grid.center(tile.columns.start + i32(cell % side))
  y = attack.grid.center(tile.rows.start + i32(cell / side))
  arc = arcs.flat_arc(attack.contact, matchup.shots[rank].speed, x, y) else return (false, false, 0)
  (
    arc.net_height >= matchup.height_of(tile.lower_obstacle()).units,
    arc.net_height >= matchup.height_of(tile.higher_obstacle()).units,
    arc.time,
  )
}

fn with_cell(cells: u64, cell: Cell, is_in: Bool) -> u64 {
  claim every other in 0..cell_count {
    has_bit(result, other) == if other == cell { is_in } else { has_bit(cells, other) }
  }

  (cells & ~(u64(1) << cell)) | (u64(is_in) << cell)
}

// For each ball, the square of a player's range, or a negative number if they can't play it.
pub inline fn Volley.squared_ranges(
  self,
  range_at: fn(FlightTime) -> Range,
) -> [Integers; vector_count] {
  claim every cell in 0..cell_count {
    result[cell / lane_count][cell % lane_count] == signed_square(range_at(@time(cell)))
  }

  var squares = [[i32(0); lane_count]; vector_count]
  for v in 0..vector_count {
    squares[v] = lanes.integers(k => signed_square(range_at(@times[v][k])))
  }

  squares
}

pub inline fn signed_square(range: Range) -> i32 {
  if range < 0 { -1 } else { range * range }
}

// The cells that are out of range of a player at (x, y).
pub inline fn Board.beyond(
  self,
  squared_ranges: [Integers; vector_count],
  x: Coordinate,
  y: Coordinate,
) -> u64 {
  claim every cell in 0..cell_count {
    has_bit(result, cell)
      == @is_beyond(cell, squared_ranges[cell / lane_count][cell % lane_count], x, y)
  }

  cells_where((v, k) => {
    (across, along) = (@xs[k] - x, @ys[v][k] - y)
    across * across + along * along > squared_ranges[v][k]
  })
}

// The cells that are out of range from everywhere in a rectangle, and those that are from
// somewhere.
pub inline fn Board.beyond_rectangle(
  self,
  squared_ranges: [Integers; vector_count],
  x: Extent,
  y: Extent,
) -> (u64, u64) {
  claim every place: Place {
    every cell in 0..cell_count {
      if x.has(place.x) and y.has(place.y) {
        is_beyond =
          @is_beyond(cell, squared_ranges[cell / lane_count][cell % lane_count], place.x, place.y)
        if is_beyond { has_bit(result.1, cell) } else { not has_bit(result.0, cell) }
      }
    }
  } by {
    gaps_bound_a_distance(x, place.x, @x(cell))
    gaps_bound_a_distance(y, place.y, @y(cell))
  }

  (
    cells_where((v, k) => {
      (across, along) = (x.least_gap(Extent.at(@xs[k])), y.least_gap(Extent.at(@ys[v][k])))
      across * across + along * along > squared_ranges[v][k]
    }),
    cells_where((v, k) => {
      (across, along) = (x.greatest_gap(Extent.at(@xs[k])), y.greatest_gap(Extent.at(@ys[v][k])))
      across * across + along * along > squared_ranges[v][k]
    }),
  )
}

// How far each cell lies beyond (x, y), in the direction (across, along).
pub inline fn Board.depths(self, x: F32, y: F32, across: F32, along: F32) -> Depths {
  claim @has_depths(result, x, y, across, along)

  var depths = [zeros; vector_count]
  for v in 0..vector_count {
    invariant every done in 0..v {
      every k in 0..lane_count {
        identical(depths[done][k], depth(@xs[k], @ys[done][k], x, y, across, along))
      }
    }

    depths[v] = floats(k => depth(@xs[k], @ys[v][k], x, y, across, along))
  }

  depths
}

pub type Depths = [Floats; vector_count]

pub spec fn Board.has_depths(
  self,
  depths: Depths,
  x: F32,
  y: F32,
  across: F32,
  along: F32,
) -> Bool {
  every cell in 0..cell_count {
    identical(
      depths[cell / lane_count][cell % lane_count],
      depth(@x(cell), @y(cell), x, y, across, along),
    )
  }
}

pub inline fn depth(
  x: Coordinate,
  y: Coordinate,
  from_x: F32,
  from_y: F32,
  across: F32,
  along: F32,
) -> F32 {
  (F32(y) - from_y).mul_add(along, (F32(x) - from_x) * across)
}

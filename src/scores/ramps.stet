// Bounds from above how many of a tile's balls a player can get to, for a vector of places at once.
//
// Over a small tile, both a cell's distance and the player's range are nearly linear. Take a plane
// that's below the one and a plane that's above the other, and the cells in range all lie on one
// side of a straight line. Their number is then bounded by an area.
part proofs/ramps, proofs/ranges

import ../model/arcs { Contact, energy_for, gravity, squared_time }
import ../model/court { Center, Coordinate, Extent, Grid }
import ../model/defense { Team }
import ../search/stations { Span }
import ../specs/areas { Area }
import ../specs/lattices { Axis, Lattice, filled, fraction, half_cell, share_below }
import ../vectors/lanes { Floats, greater, lane_count, lesser, zeros }
import ../vectors/matchup { Ball, Matchup, ball_is_in_range, knows_energy }
import ./sights { offset }
import ./tiles { Tile, max_side, slack_mm }

// A rectangle that a player stands somewhere in.
pub data Stand { x: F32, y: F32, half_width: F32, half_height: F32 }

pub inline fn Stand.new(xs: Extent, ys: Extent) -> Stand {
  Stand { x: xs.middle(), y: ys.middle(), half_width: xs.half_size(), half_height: ys.half_size() }
}

pub spec fn Stand.has(self, x: Coordinate, y: Coordinate) -> Bool {
  is_around(x, @x, @half_width) and is_around(y, @y, @half_height)
}

spec fn is_around(place: Coordinate, middle: F32, half: F32) -> Bool {
  0 <= middle <= 8000
    and 0 <= half <= 4001
    and (F64(place) - F64(middle)).abs() <= F64(half) + 0.002
}

// A Stand in each lane.
pub data Stands { x: Floats, y: Floats, half_width: Floats, half_height: Floats }

// Spare lanes repeat the last rectangle.
pub fn Stands.new(rectangles: [(Extent, Extent)]) -> Stands {
  claim every k in 0..min(rectangles.size, lane_count) {
    identical(result.at(k), Stand(rectangles[k].0, rectangles[k].1))
  }

  var stands = Stands { x: zeros, y: zeros, half_width: zeros, half_height: zeros }
  for k in 0..lane_count {
    (xs, ys) = rectangles[min(k, rectangles.size - 1)]
    stand = Stand(xs, ys)
    (stands.x[k], stands.half_width[k]) = (stand.x, stand.half_width)
    (stands.y[k], stands.half_height[k]) = (stand.y, stand.half_height)
  }

  stands
}

pub inline fn Stands.at(self, k: Int) -> Stand {
  Stand { x: @x[k], y: @y[k], half_width: @half_width[k], half_height: @half_height[k] }
}

// A linear function of where a cell is: its value in the tile's middle, and its two slopes.
pub data Plane { middle: F32, across: F32, along: F32 }

// A plane below the player's distance to each of the tile's cells.
inline fn Stand.approach(self, tile: Tile) -> Plane {
  sight = tile.seen_from(@x, @y)
  head_start = sight.across.abs().mul_add(@half_width, sight.along.abs() * @half_height)
  Plane { middle: sight.distance - head_start, across: sight.across, along: sight.along }
}

// Such a plane in each lane.
pub data Approaches { distance: Floats = zeros, across: Floats = zeros, along: Floats = zeros }

pub inline fn Stands.approach(self, tile: Tile) -> Approaches {
  claim result.are_of(self, tile)

  var ways = Approaches {}
  for k in 0..lane_count {
    way = @at(k).approach(tile)
    (ways.distance[k], ways.across[k], ways.along[k]) = (way.middle, way.across, way.along)
  }

  ways
}

inline fn Approaches.at(self, k: Int) -> Plane {
  Plane { middle: @distance[k], across: @across[k], along: @along[k] }
}

// How far a tile's cells are from the contact. `farthest` is always beyond `nearest`.
pub data Depth { nearest: F32, farthest: F32, above: Plane }

// A plane that's this high in the middle of a tile is above every depth.
const max_middle_mm: F32 = 32_000

pub inline fn Depth.new(contact: Contact, tile: Tile) -> Depth {
  (across, along) =
    (tile.x.middle() - F32(contact.x.units), tile.y.middle() + F32(contact.off_net.units))
  Depth.around(across, along, F32(contact.height.units), tile.x.half_size(), tile.y.half_size())
}

inline fn Depth.around(
  across: F32,
  along: F32,
  height: F32,
  half_width: F32,
  half_height: F32,
) -> Depth {
  Depth {
    nearest: length(greater(across.abs() - half_width, 0), along - half_height, height) - slack_mm,
    farthest: length(across.abs() + half_width, along + half_height, height) + 1,
    above: plane_above(length(across, along, height), across, along, half_width, half_height),
  }
}

inline fn plane_above(
  middle: F32,
  across: F32,
  along: F32,
  half_width: F32,
  half_height: F32,
) -> Plane {
  bulge = (half_width * half_width + half_height * half_height) / (2 * middle)
  Plane {
    middle: lesser(middle + bulge + slack_mm, max_middle_mm),
    across: across / middle,
    along: along / middle,
  }
}

inline fn length(across: F32, along: F32, height: F32) -> F32 {
  (across * across + along * along + height * height).sqrt()
}

// Returns false if a shot with this energy may fall short of part of the tile.
pub inline fn Depth.is_reached(self, energy: F32) -> Bool {
  energy >= F32(gravity) * (@farthest + 2 * slack_mm)
}

// A shot's seconds to the two ends of a Depth that it reaches.
pub data Times { nearest: F32, farthest: F32 }

pub inline fn Depth.times(self, energy: F32) -> Times {
  Times { nearest: seconds_to(@nearest, energy), farthest: seconds_to(@farthest, energy) }
}

inline fn seconds_to(distance: F32, energy: F32) -> F32 {
  least_energy = F32(gravity) * (distance + slack_mm)
  ((energy + least_energy).sqrt() - (energy - least_energy).sqrt()) * F32(1.0 / gravity)
}

// The milliseconds from the hit until a player starts to react.
pub type DelayMs = i32 where 0 <= it <= 5000

// A plane above a player's range. The range is convex in the depth, so it's below its chord.
pub inline fn Depth.range(self, team: Team, times: Times, delay: DelayMs) -> Plane {
  (start, speed) = (F32(delay + i32(team.reaction.units)) * 0.001, F32(team.speed.units))
  (short_run, long_run) =
    (run_by(times.nearest, start, speed), run_by(times.farthest, start, speed))
  slope = greater(long_run - short_run, 0) / (@farthest - @nearest)
  @chord(F32(team.reach.units) + short_run, slope)
}

inline fn run_by(time: F32, start: F32, speed: F32) -> F32 { speed * greater(time - start, 0) }

inline fn Depth.chord(self, at_nearest: F32, slope: F32) -> Plane {
  Plane {
    middle: at_nearest + slope * (@above.middle - @nearest) + 4 * slack_mm,
    across: slope * @above.across,
    along: slope * @above.along,
  }
}

// Added to each slope of the line, so that neither is lost in the rounding of the other.
inline fn Plane.tilt(self) -> F32 { 1e-4 * (1 + @across.abs() + @along.abs()) }

// A line that leaves through a tile's side can cut off an eighth of a cell less than it counts. The
// rest of this is for rounding.
const corner_cells: F32 = 0.2

// The squares that a tile's cells fill, in millimeters.
pub data Footprint { width: F32, height: F32, cells: F32, half_cell_share: F32 }

pub inline fn Footprint.new(tile: Tile, grid: Grid) -> Footprint {
  (columns, rows, cell_mm) = (tile.columns.size(), tile.rows.size(), grid.cell_size.units)
  Footprint {
    width: F32(columns * cell_mm),
    height: F32(rows * cell_mm),
    cells: F32(columns * rows),
    half_cell_share: 0.5 / F32(min(columns, rows)),
  }
}

pub inline fn Footprint.most_in_range(self, ways: Approaches, range: Plane) -> Floats {
  claim @has_counts(result, ways, range)

  var counts = zeros
  for k in 0..lane_count { counts[k] = @most_below(@ramp(ways.at(k), range)) }

  counts
}

// A cell's shortfall is its distance less the range. It rises by this much along each side of the
// tile. A line of cells in the steeper direction has no more centers in range than its length in
// range and half a cell. So what counts is where the shortfall is within `level` of its lowest.
data Ramp { across: F32, along: F32, level: F32 }

inline fn Footprint.ramp(self, way: Plane, range: Plane) -> Ramp {
  tilt = range.tilt()
  (across, along) =
    (rise(way.across - range.across, tilt, @width), rise(way.along - range.along, tilt, @height))
  spare = range.middle + (tilt * @width + tilt * @height) - way.middle
  Ramp {
    across,
    along,
    level: greater(across, along).mul_add(@half_cell_share, (across + along).mul_add(0.5, spare)),
  }
}

inline fn rise(slope: F32, tilt: F32, side: F32) -> F32 { slope.abs().mul_add(side, tilt * side) }

inline fn Footprint.most_below(self, ramp: Ramp) -> F32 {
  ramp.twice_share().mul_add(@cells / 2, corner_cells)
}

inline fn Ramp.twice_share(self) -> F32 {
  twice_area(lesser(@across, @along), greater(@across, @along), @clamped_level())
    / (@across * @along)
}

inline fn Ramp.clamped_level(self) -> F32 { lesser(greater(@level, 0), @across + @along) }

// The area grows as a triangle, then a strip, then all but a triangle.
inline fn twice_area(gentle: F32, steep: F32, level: F32) -> F32 {
  (entered, left) = (lesser(level, gentle), greater(level - steep, 0))
  (entered - left).mul_add(entered + left, (gentle + gentle) * (level - entered))
}

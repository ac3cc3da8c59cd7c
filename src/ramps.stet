// Bounds from above how many of a tile's balls a player can get to, for a vector of places at once.
//
// Over a small tile, both a cell's distance and the player's range are nearly linear. Take a plane
// that's below the one and a plane that's above the other, and the cells in range all lie on one
// side of a straight line. Their number is then bounded by an area.
import ./arcs { Contact, gravity }
import ./court { Coordinate, Extent }
import ./defense { Team }
import ./lanes { Floats, floats, greater, lane_count, lesser, zeros }
import ./tiles { Tile, slack_mm }

// A rectangle that a player stands somewhere in.
pub data Stand { x: F32, y: F32, half_width: F32, half_height: F32 }

pub inline fn Stand.new(xs: Extent, ys: Extent) -> Stand {
  Stand { x: xs.middle(), y: ys.middle(), half_width: xs.half_size(), half_height: ys.half_size() }
}

pub spec fn Stand.has(self, x: Coordinate, y: Coordinate) -> Bool {
  is_around(x, @x, @half_width) and is_around(y, @y, @half_height)
}

spec fn is_around(place: Coordinate, middle: F32, half: F32) -> Bool {
  0 <= middle <= 8000
    and 0 <= half <= 4001
    and (F64(place) - F64(middle)).abs() <= F64(half) + 0.002
}

// A Stand in each lane.
pub data Stands { x: Floats, y: Floats, half_width: Floats, half_height: Floats }

// Spare lanes repeat the last rectangle.
pub fn Stands.new(rectangles: [(Extent, Extent)]) -> Stands {
  var stands = Stands { x: zeros, y: zeros, half_width: zeros, half_height: zeros }
  for k in 0..lane_count {
    (xs, ys) = rectangles[min(k, rectangles.size - 1)]
    stand = Stand(xs, ys)
    (stands.x[k], stands.half_width[k]) = (stand.x, stand.half_width)
    (stands.y[k], stands.half_height[k]) = (stand.y, stand.half_height)
  }

  stands
}

pub inline fn Stands.at(self, k: Int) -> Stand {
  Stand { x: @x[k], y: @y[k], half_width: @half_width[k], half_height: @half_height[k] }
}

// A cell that's u from the tile's middle is at least `distance` + u · (across, along) away.
pub data Approaches { distance: Floats = zeros, across: Floats = zeros, along: Floats = zeros }

pub inline fn Stands.approach(self, tile: Tile) -> Approaches {
  var ways = Approaches {}
  for k in 0..lane_count {
    sight = tile.seen_from(@x[k], @y[k])
    head_start = sight.across.abs().mul_add(@half_width[k], sight.along.abs() * @half_height[k])
    (ways.distance[k], ways.across[k], ways.along[k]) =
      (sight.distance - head_start, sight.across, sight.along)
  }

  ways
}

// A linear function of where a cell is: its value in the tile's middle, and its two slopes.
pub data Plane { middle: F32, across: F32, along: F32 }

// How far a tile's cells are from the contact. `farthest` is always beyond `nearest`.
pub data Depth { nearest: F32, farthest: F32, above: Plane }

pub inline fn Depth.new(contact: Contact, tile: Tile) -> Depth {
  (across, along) =
    (tile.x.middle() - F32(contact.x.units), tile.y.middle() + F32(contact.off_net.units))
  (half_width, half_height) = (tile.x.half_size(), tile.y.half_size())
  middle = length(contact, across, along)
  bulge = (half_width * half_width + half_height * half_height) / (2 * middle)
  Depth {
    nearest: length(contact, greater(across.abs() - half_width, 0), along - half_height),
    farthest: length(contact, across.abs() + half_width, along + half_height) + 1,
    above: Plane {
      middle: middle + bulge + slack_mm,
      across: across / middle,
      along: along / middle,
    },
  }
}

inline fn length(contact: Contact, across: F32, along: F32) -> F32 {
  height = F32(contact.height.units)
  (across * across + along * along + height * height).sqrt()
}

// A shot's seconds to the two ends of a Depth.
pub data Times { nearest: F32, farthest: F32 }

// Returns none if the shot may fall short of part of the tile.
pub inline fn Depth.times(self, energy: F32) -> Times? {
  times = Times { nearest: seconds_to(@nearest, energy), farthest: seconds_to(@farthest, energy) }
  if times.farthest.is_nan() { none } else { times }
}

inline fn seconds_to(distance: F32, energy: F32) -> F32 {
  least_energy = F32(gravity) * (distance + slack_mm)
  ((energy + least_energy).sqrt() - (energy - least_energy).sqrt()) * F32(1.0 / gravity)
}

// A plane above the range of a player who starts to react after `delay` seconds. The range is
// convex in the depth, so it's below its chord.
pub inline fn Depth.range(self, team: Team, times: Times, delay: F32) -> Plane {
  (start, speed) = (delay + F32(team.reaction.units) * 0.001, F32(team.speed.units))
  (short_run, long_run) =
    (speed * greater(times.nearest - start, 0), speed * greater(times.farthest - start, 0))
  slope = greater(long_run - short_run, 0) / (@farthest - @nearest)
  Plane {
    middle: F32(team.reach.units) + short_run + slope * (@above.middle - @nearest) + 2 * slack_mm,
    across: slope * @above.across,
    along: slope * @above.along,
  }
}

// Added to each slope of the line, so that there's no division by zero.
const least_slope: F32 = 1e-4

// A line that leaves through a tile's side can cut off an eighth of a cell less than it counts. The
// rest of this is for rounding.
const corner_cells: F32 = 0.2

// The squares that a tile's cells fill, in millimeters.
pub data Footprint { width: F32, height: F32, cells: F32, half_cell_share: F32 }

pub inline fn Footprint.new(tile: Tile, cell_mm: F32) -> Footprint {
  (columns, rows) = (F32(tile.columns.size()), F32(tile.rows.size()))
  Footprint {
    width: columns * cell_mm,
    height: rows * cell_mm,
    cells: columns * rows,
    half_cell_share: 0.5 / lesser(columns, rows),
  }
}

// A cell's shortfall is its distance less the range. It varies by `steep` along one side of the
// tile and by `gentle` along the other. A line of cells in the steep direction has no more centers
// in range than its length in range and half a cell. So this is the area where the shortfall is
// within `level` of its lowest, which grows as a triangle, then a strip, then all but a triangle.
pub inline fn Footprint.most_in_range(self, ways: Approaches, range: Plane) -> Floats {
  middle = range.middle + least_slope * (@width + @height) / 2
  floats(k => {
    across = (ways.across[k] - range.across).abs().mul_add(@width, least_slope * @width)
    along = (ways.along[k] - range.along).abs().mul_add(@height, least_slope * @height)
    (gentle, steep, whole) = (lesser(across, along), greater(across, along), across + along)
    unclamped = steep.mul_add(@half_cell_share, whole.mul_add(0.5, middle - ways.distance[k]))
    level = lesser(greater(unclamped, 0), whole)
    (entered, left) = (lesser(level, gentle), greater(level - steep, 0))
    twice_area = (entered - left).mul_add(entered + left, (gentle + gentle) * (level - entered))
    (twice_area / (across * along)).mul_add(@cells / 2, corner_cells)
  })
}

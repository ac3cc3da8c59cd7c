// The line of sight from a player to a tile, which bounds their distance to each of its cells.
part proofs/sights

import ../model/arcs
import ../model/court { Coordinate, Extent }

// The way from a player to the middle of a tile. (across, along) is no longer than 1, and `per_mm`
// is one over the distance. `sight_bounds_a_distance` says what it's good for.
pub data Sight { distance: F32, per_mm: F32, across: F32, along: F32 }

pub inline fn Sight.new(across: F32, along: F32) -> Sight {
  distance = across.mul_add(across, along.mul_add(along, 1e-4)).sqrt()
  per_mm = 1 / distance
  Sight { distance, per_mm, across: across * per_mm, along: along * per_mm }
}

pub spec fn length(across: F64, along: F64) -> F64 { (across * across + along * along).sqrt() }

// How far a place is beyond the middle of an extent.
pub spec fn offset(extent: Extent, place: Coordinate) -> F64 {
  F64(2 * place - extent.low - extent.high) / 2.0
}

pub spec fn is_direction(across: F32, along: F32) -> Bool {
  -1.001 <= across <= 1.001
    and -1.001 <= along <= 1.001
    and F64(across) * F64(across) + F64(along) * F64(along) <= 1.0 + 1e-6
}

pub spec fn Sight.is_sound(self) -> Bool {
  0.009 <= @distance <= 11_400
    and 5e-5 <= @per_mm <= 112
    and is_direction(@across, @along)
    and (F64(@per_mm) * F64(@distance) - 1.0).abs() <= 6.5e-8
}

// A cell that's u from the tile's middle is at least `distance` + u · (across, along) from the
// player, and at most u² `per_mm` / 2 more than that.
pub proof fn sight_bounds_a_distance(
  xs: Extent,
  ys: Extent,
  from_x: F32,
  from_y: F32,
  x: Coordinate,
  y: Coordinate,
  sight: Sight,
) {
  spec u = offset(xs, x)
  spec v = offset(ys, y)
  spec plane = F64(sight.distance) + F64(sight.across) * u + F64(sight.along) * v
  spec real = length(F64(x) - F64(from_x), F64(y) - F64(from_y))

  require xs.has(x), ys.has(y), 0 <= from_x <= 8000, 0 <= from_y <= 8000
  require identical(sight, Sight(xs.middle() - from_x, ys.middle() - from_y))

  claim sight.is_sound()
  claim real >= plane - 0.04
  claim real <= plane + (u * u + v * v) / (2.0 * F64(sight.distance)) + 0.02

  (across, along) = (xs.middle() - from_x, ys.middle() - from_y)
  way_adds_up(xs, from_x, x)
  way_adds_up(ys, from_y, y)
  sight_is_near(across, along, sight)
  plane_is_near(
    F64(sight.distance),
    F64(sight.across),
    F64(sight.along),
    u,
    v,
    F64(x) - F64(from_x),
    F64(y) - F64(from_y),
  )
}

// The same plane is about how far ahead of the player a cell is, along the line of sight.
pub proof fn plane_is_ahead(
  xs: Extent,
  ys: Extent,
  from_x: F32,
  from_y: F32,
  x: Coordinate,
  y: Coordinate,
  sight: Sight,
) {
  spec a = F64(sight.across)
  spec b = F64(sight.along)

  require xs.has(x), ys.has(y), 0 <= from_x <= 8000, 0 <= from_y <= 8000
  require identical(sight, Sight(xs.middle() - from_x, ys.middle() - from_y))

  claim sight.is_sound()
    and -4001.0 <= offset(xs, x) <= 4001.0
    and -4001.0 <= offset(ys, y) <= 4001.0
  claim F64(sight.distance) + a * offset(xs, x) + b * offset(ys, y)
    <= a * (F64(x) - F64(from_x)) + b * (F64(y) - F64(from_y)) + 0.03

  way_adds_up(xs, from_x, x)
  way_adds_up(ys, from_y, y)
  sight_is_near(xs.middle() - from_x, ys.middle() - from_y, sight)
  ahead_in_numbers(
    F64(sight.distance),
    a,
    b,
    offset(xs, x),
    offset(ys, y),
    F64(x) - F64(from_x),
    F64(y) - F64(from_y),
  )
}

part of ramps

// Why one plane is below a player's distance to each cell, and another above their range there. A
// cell is (u, v) from the middle of its tile.

spec fn Plane.at(self, u: F64, v: F64) -> F64 { F64(@middle) + F64(@across) * u + F64(@along) * v }

spec fn Plane.is_within(self, middle: F32, slope: F32) -> Bool {
  @middle.abs() <= middle and @across.abs() <= slope and @along.abs() <= slope
}

spec fn Plane.is_a_way(self) -> Bool { @is_within(12_000, 1.001) }
spec fn Plane.is_a_range(self) -> Bool { @is_within(2e10, 5e5) }

spec fn are_offsets(u: F64, v: F64) -> Bool { u.abs() <= 4001.0 and v.abs() <= 4001.0 }

pub proof fn stand_has_its_places(xs: Extent, ys: Extent, x: Coordinate, y: Coordinate) {
  require xs.has(x), ys.has(y)

  claim Stand(xs, ys).has(x, y)

  extent_is_around(xs, x)
  extent_is_around(ys, y)
}

proof fn extent_is_around(extent: Extent, place: Coordinate) {
  require extent.has(place)

  claim is_around(place, extent.middle(), extent.half_size())

  extent_is_near(extent, place)
}

proof fn extent_is_near(extent: Extent, place: Coordinate) {
  require extent.has(place)

  claim is_off_middle(place, extent.middle(), offset(extent, place), extent.half_size())
  claim if extent.low > 0 { F64(extent.middle()) - F64(extent.half_size()) >= 0.998 }

  (sum, size) = (extent.low + extent.high, extent.high - extent.low)
  sights.halves_are_near(size, 2 * place - extent.low - extent.high)
}

spec fn is_off_middle(place: Coordinate, middle: F32, u: F64, half: F32) -> Bool {
  0 <= middle <= 8000
    and 0 <= half <= 4001
    and u.abs() <= 4001.0
    and u.abs() <= F64(half) * (1.0 + 1.3e-7) + 1e-20
    and (F64(middle) + u - F64(place)).abs() <= 0.00101
}

proof fn shifted_is_beside(place: Coordinate, middle: F32, u: F64, half: F32, from: Int) {
  require is_off_middle(place, middle, u, half), -3000 <= from <= 11_000

  claim is_beside(F64(place - from), middle - F32(from), u, half)
    and (middle - F32(from)).abs() <= 11_001
  claim is_beside(F64(place + from), middle + F32(from), u, half)
  claim if from >= 0 and F64(middle) - F64(half) >= 0.998 { middle + F32(from) - half >= 0.99 }

  prove (F64(F32(from)) - F64(from)).abs() <= 0.0007
}

proof fn approach_is_below(stand: Stand, tile: Tile, player: Player, x: Coordinate, y: Coordinate) {
  spec way = stand.approach(tile)

  require stand.has(player.x, player.y), tile.x.has(x), tile.y.has(y)

  claim way.is_a_way()
    and way.at(offset(tile.x, x), offset(tile.y, y))
      <= sights.length(F64(x - player.x), F64(y - player.y)) + 0.05

  sight = tile.seen_from(stand.x, stand.y)
  (a, b, across, along) =
    (F64(sight.across), F64(sight.along), F64(x - player.x), F64(y - player.y))
  sights.plane_is_ahead(tile.x, tile.y, stand.x, stand.y, x, y, sight)
  sights.ahead_is_within_length(a, b, across, along)
  head_start_is_enough(sight.across, stand.x, stand.half_width, player.x, x)
  head_start_is_enough(sight.along, stand.y, stand.half_height, player.y, y)
  approach_adds_up(
    sight,
    stand,
    offset(tile.x, x),
    offset(tile.y, y),
    a * (F64(x) - F64(stand.x)),
    b * (F64(y) - F64(stand.y)),
    a * across,
    b * along,
    sights.length(across, along),
  )
}

spec fn is_head_start(slope: F32, half: F32, from_middle: F64, from_player: F64) -> Bool {
  slope.abs() <= 1.001
    and 0 <= half <= 4001
    and from_middle.abs() <= 9000.0
    and from_player.abs() <= 9000.0
    and from_middle <= from_player + F64(slope.abs()) * F64(half) + 0.003
}

proof fn head_start_is_enough(
  slope: F32,
  middle: F32,
  half: F32,
  player: Coordinate,
  cell: Coordinate,
) {
  require -1.001 <= slope <= 1.001, is_around(player, middle, half)

  claim is_head_start(
    slope,
    half,
    F64(slope) * (F64(cell) - F64(middle)),
    F64(slope) * F64(cell - player),
  )
}

proof fn approach_adds_up(
  sight: sights.Sight,
  stand: Stand,
  u: F64,
  v: F64,
  middle_x: F64,
  middle_y: F64,
  player_x: F64,
  player_y: F64,
  real: F64,
) {
  spec head_start =
    sight.across.abs().mul_add(stand.half_width, sight.along.abs() * stand.half_height)
  spec way = Plane { middle: sight.distance - head_start, across: sight.across, along: sight.along }

  require 0 <= sight.distance <= 11_400, are_offsets(u, v), 0.0 <= real <= 2e4
  require is_head_start(sight.across, stand.half_width, middle_x, player_x),
    is_head_start(sight.along, stand.half_height, middle_y, player_y)
  require F64(sight.distance) + F64(sight.across) * u + F64(sight.along) * v
      <= middle_x + middle_y + 0.03,
    player_x + player_y <= real + 0.006

  claim way.is_a_way() and way.at(u, v) <= real + 0.05
}

spec fn Depth.is_sound(self) -> Bool {
  0.5 <= @nearest <= 3e4
    and 0.5 <= @farthest <= 3e4
    and F64(@nearest) + 0.5 <= F64(@farthest)
    and @above.middle >= 0
    and @above.is_within(max_middle_mm, 1.001)
}

spec fn Depth.has(self, depth: F64, u: F64, v: F64) -> Bool {
  @is_sound()
    and are_offsets(u, v)
    and F64(@nearest) <= depth <= F64(@farthest)
    and depth + 0.03 <= @above.at(u, v)
}

spec fn real_length(across: F64, along: F64, height: F64) -> F64 {
  opaque

  (across * across + along * along + height * height).sqrt()
}

spec fn are_sides(across: F64, along: F64, height: F64) -> Bool {
  across.abs() <= 15_100.0 and along.abs() <= 23_100.0 and height.abs() <= 5100.0
}

proof fn length_squares_back(across: F64, along: F64, height: F64) {
  spec real = real_length(across, along, height)

  require are_sides(across, along, height)

  claim 0.0 <= real <= 28_500.0
    and (real * real - (across * across + along * along + height * height)).abs() <= 1e-6
  claim across.abs() <= real + 1e-9, along.abs() <= real + 1e-9, height.abs() <= real + 1e-9
}

proof fn length_is_near(across: F32, along: F32, height: F32) {
  spec real = real_length(F64(across), F64(along), F64(height))

  require are_sides(F64(across), F64(along), F64(height)), along >= 0.9

  claim 0.89 <= length(across, along, height) <= 29_000 and 0.0 <= real <= 28_500.0
  claim (F64(length(across, along, height)) - real).abs() <= real * 2e-7

  (a, b, c) = (F64(across), F64(along), F64(height))
  prove a * a >= 0.0 and b * b >= 0.8 and c * c >= 0.0
  prove across * across >= 0 and along * along >= 0.8 and height * height >= 0
  roots_are_near(across * across + along * along + height * height, a * a + b * b + c * c)
  unfold real_length(a, b, c)
}

proof fn roots_are_near(square: F32, exact: F64) {
  require 0.795 <= square <= 8e8, 0.795 <= exact <= 8e8, (F64(square) - exact).abs() <= exact * 2e-7

  claim (F64(square.sqrt()) - exact.sqrt()).abs() <= exact.sqrt() * 2e-7
}

proof fn longer_sides_are_farther(a: F64, b: F64, c: F64, across: F64, along: F64, height: F64) {
  spec far = real_length(across, along, height)

  require are_sides(a, b, c), are_sides(across, along, height)
  require a.abs() <= across.abs() + 0.005,
    b.abs() <= along.abs() + 0.005,
    c.abs() <= height.abs() + 0.005

  claim 0.0 <= real_length(a, b, c) <= far + 0.016 and 0.0 <= far <= 28_500.0

  length_squares_back(across, along, height)
  roots_keep_order(real_length(a, b, c), far + 0.0159)
}

proof fn roots_keep_order(less: F64, more: F64) {
  require 0.0 <= less <= 2e5, 0.0 <= more <= 2e5, less * less <= more * more

  claim less <= more + 1e-6
}

// Whether a cell is `u` beyond the middle of a tile, and so at `real` from the contact.
spec fn is_beside(real: F64, middle: F32, u: F64, half: F32) -> Bool {
  real.abs() <= 19_001.0
    and middle.abs() <= 19_001
    and 0 <= half <= 4001
    and u.abs() <= 4001.0
    and u.abs() <= F64(half) * (1.0 + 1.3e-7) + 1e-20
    and (F64(middle) + u - real).abs() <= 0.003
}

proof fn cell_is_beside(extent: Extent, place: Coordinate, from: Int) {
  require extent.has(place), -3000 <= from <= 11_000

  claim is_beside(
    F64(place - from),
    extent.middle() - F32(from),
    offset(extent, place),
    extent.half_size(),
  )
  claim is_beside(
    F64(place + from),
    extent.middle() + F32(from),
    offset(extent, place),
    extent.half_size(),
  )
  claim (extent.middle() - F32(from)).abs() <= 11_001
  claim if from >= 0 and extent.low > 0 { extent.middle() + F32(from) - extent.half_size() >= 0.99 }

  extent_is_near(extent, place)
  shifted_is_beside(place, extent.middle(), offset(extent, place), extent.half_size(), from)
}

proof fn depth_has_its_cell(contact: Contact, tile: Tile, x: Coordinate, y: Center) {
  require tile.x.has(x), tile.y.has(y), tile.y.low > 0

  claim Depth(contact, tile)
    .has(F64(contact.squared_distance(x, y)).sqrt(), offset(tile.x, x), offset(tile.y, y))

  (a, b, c) = (x - contact.x.units, y + contact.off_net.units, contact.height.units)
  cell_is_beside(tile.x, x, contact.x.units)
  cell_is_beside(tile.y, y, contact.off_net.units)
  whole_length_is_near(a, b, c, contact.squared_distance(x, y))
  depth_in_numbers(
    tile.x.middle() - F32(contact.x.units),
    tile.y.middle() + F32(contact.off_net.units),
    F32(c),
    tile.x.half_size(),
    tile.y.half_size(),
    F64(a),
    F64(b),
    F64(c),
    offset(tile.x, x),
    offset(tile.y, y),
    F64(contact.squared_distance(x, y)).sqrt(),
  )
}

proof fn whole_length_is_near(a: Int, b: Int, c: Int, square: Int) {
  spec real = real_length(F64(a), F64(b), F64(c))

  require -11_000 <= a <= 11_000,
    1 <= b <= 19_000,
    0 <= c <= 5000,
    square == a * a + b * b + c * c,
    1 <= square <= 600_000_000

  claim (F64(square).sqrt() - real).abs() <= 1e-5
}

proof fn depth_in_numbers(
  across: F32,
  along: F32,
  height: F32,
  half_width: F32,
  half_height: F32,
  a: F64,
  b: F64,
  c: F64,
  u: F64,
  v: F64,
  depth: F64,
) {
  spec found = Depth.around(across, along, height, half_width, half_height)

  require is_beside(a, across, u, half_width),
    is_beside(b, along, v, half_height),
    0 <= height <= 5001,
    0.0 <= c <= 5001.0,
    (F64(height) - c).abs() <= 0.001
  require across.abs() <= 11_001, a.abs() <= 11_001.0, along - half_height >= 0.99
  require 0.0 <= depth <= 22_600.0, (depth - real_length(a, b, c)).abs() <= 1e-5

  claim found.has(depth, u, v)

  prove 0.5 <= found.nearest <= 3e4 and F64(found.nearest) <= depth by {
    sides_are_around(a, across, u, half_width)
    sides_are_around(b, along, v, half_height)
    nearest_is_nearer(
      greater(across.abs() - half_width, 0),
      along - half_height,
      height,
      a,
      b,
      c,
      depth,
    )
  }

  prove 0.5 <= found.farthest <= 3e4 and depth + 0.6 <= F64(found.farthest) by {
    sides_are_around(a, across, u, half_width)
    sides_are_around(b, along, v, half_height)
    farthest_is_farther(across.abs() + half_width, along + half_height, height, a, b, c, depth)
  }

  prove found.above.middle >= 0
      and found.above.is_within(max_middle_mm, 1.001)
      and depth + 0.03 <= found.above.at(u, v) by {
    sides_are_around(a, across, u, half_width)
    sides_are_around(b, along, v, half_height)
    near_sides_are_as_far(a, b, c, F64(across) + u, F64(along) + v, F64(height), depth)
    plane_is_above(across, along, height, half_width, half_height, u, v, depth)
  }

  ends_are_apart(found.nearest, found.farthest, depth)
}

proof fn ends_are_apart(nearest: F32, farthest: F32, depth: F64) {
  require 0.5 <= nearest <= 3e4,
    0.5 <= farthest <= 3e4,
    0.0 <= depth <= 3e4,
    F64(nearest) <= depth,
    depth + 0.6 <= F64(farthest)

  claim F64(nearest) + 0.5 <= F64(farthest) and depth <= F64(farthest)
}

proof fn near_sides_are_as_far(
  a: F64,
  b: F64,
  c: F64,
  across: F64,
  along: F64,
  height: F64,
  depth: F64,
) {
  require are_sides(a, b, c),
    are_sides(across, along, height),
    (across - a).abs() <= 0.003,
    (along - b).abs() <= 0.003,
    (height - c).abs() <= 0.001
  require 0.0 <= depth <= 22_600.0, (depth - real_length(a, b, c)).abs() <= 1e-5

  claim depth <= real_length(across, along, height) + 0.017

  longer_sides_are_farther(a, b, c, across, along, height)
}

proof fn sides_are_around(real: F64, middle: F32, u: F64, half: F32) {
  require is_beside(real, middle, u, half)

  claim F64(greater(middle.abs() - half, 0)).abs() <= real.abs() + 0.005
  claim real.abs() <= F64(middle.abs() + half).abs() + 0.005
  claim if middle - half >= 0.99 {
    middle >= 0.9
      and F64(middle - half).abs() <= real.abs() + 0.005
      and real.abs() <= F64(middle + half).abs() + 0.005
  }

  claim u * u <= F64(half) * F64(half) * (1.0 + 2.7e-7) + 1e-12

  cases middle >= 0
}

proof fn nearest_is_nearer(
  across: F32,
  along: F32,
  height: F32,
  a: F64,
  b: F64,
  c: F64,
  depth: F64,
) {
  spec nearest = length(across, along, height) - slack_mm

  require are_sides(a, b, c),
    are_sides(F64(across), F64(along), F64(height)),
    along >= 0.9,
    0.0 <= depth <= 22_600.0,
    (depth - real_length(a, b, c)).abs() <= 1e-5
  require F64(across).abs() <= a.abs() + 0.005,
    F64(along).abs() <= b.abs() + 0.005,
    F64(height).abs() <= c.abs() + 0.005

  claim 0.5 <= nearest <= 3e4 and F64(nearest) <= depth

  longer_sides_are_farther(F64(across), F64(along), F64(height), a, b, c)
}

proof fn farthest_is_farther(
  across: F32,
  along: F32,
  height: F32,
  a: F64,
  b: F64,
  c: F64,
  depth: F64,
) {
  spec farthest = length(across, along, height) + 1

  require are_sides(a, b, c),
    are_sides(F64(across), F64(along), F64(height)),
    along >= 0.9,
    0.0 <= depth <= 22_600.0,
    (depth - real_length(a, b, c)).abs() <= 1e-5
  require a.abs() <= F64(across).abs() + 0.005,
    b.abs() <= F64(along).abs() + 0.005,
    c.abs() <= F64(height).abs() + 0.005

  claim 0.5 <= farthest <= 3e4 and depth + 0.6 <= F64(farthest)

  length_is_near(across, along, height)
  longer_sides_are_farther(a, b, c, F64(across), F64(along), F64(height))
}

spec fn is_within_half(u: F64, half: F32) -> Bool {
  u.abs() <= 4001.0
    and 0 <= half <= 4001
    and u * u <= F64(half) * F64(half) * (1.0 + 2.7e-7) + 1e-12
}

proof fn plane_is_above(
  across: F32,
  along: F32,
  height: F32,
  half_width: F32,
  half_height: F32,
  u: F64,
  v: F64,
  depth: F64,
) {
  spec middle = length(across, along, height)
  spec above = plane_above(middle, across, along, half_width, half_height)
  spec real = real_length(F64(across) + u, F64(along) + v, F64(height))

  require across.abs() <= 11_001,
    0.9 <= along <= 19_001,
    0 <= height <= 5001,
    is_within_half(u, half_width),
    is_within_half(v, half_height)
  require 0.0 <= depth <= 22_600.0, depth <= real + 0.017

  claim above.middle >= 0
    and above.is_within(max_middle_mm, 1.001)
    and depth + 0.03 <= above.at(u, v)

  prove 0.0 <= real <= 3e4
      and real
        <= F64(middle)
          + (F64(across) * u + F64(along) * v) / F64(middle)
          + (u * u + v * v) / (2.0 * F64(middle))
          + 0.007 by {
    length_squares_back(F64(across) + u, F64(along) + v, F64(height))
  }

  bulge_is_enough(middle, half_width, half_height, u, v)
  plane_adds_up(
    middle,
    across,
    along,
    (half_width * half_width + half_height * half_height) / (2 * middle),
    (u * u + v * v) / (2.0 * F64(middle)),
    u,
    v,
    real,
    depth,
  )
}

proof fn bulge_is_enough(middle: F32, half_width: F32, half_height: F32, u: F64, v: F64) {
  spec radius = half_width * half_width + half_height * half_height
  spec curve = (u * u + v * v) / (2.0 * F64(middle))

  require 0.89 <= middle <= 29_000, is_within_half(u, half_width), is_within_half(v, half_height)

  claim 0 <= radius / (2 * middle) <= 2e7
    and 0.0 <= curve <= 2e7
    and curve <= F64(radius / (2 * middle)) * (1.0 + 6e-7) + 1e-6
}

proof fn plane_adds_up(
  middle: F32,
  across: F32,
  along: F32,
  bulge: F32,
  curve: F64,
  u: F64,
  v: F64,
  real: F64,
  depth: F64,
) {
  spec above = Plane {
    middle: lesser(middle + bulge + slack_mm, max_middle_mm),
    across: across / middle,
    along: along / middle,
  }

  require 0.89 <= middle <= 29_000, across.abs() <= 2e4, along.abs() <= 2e4, are_offsets(u, v)
  require F64(across).abs() <= F64(middle) * 1.0001, F64(along).abs() <= F64(middle) * 1.0001
  require 0 <= bulge <= 2e7, 0.0 <= curve <= 2e7, curve <= F64(bulge) * (1.0 + 6e-7) + 1e-6
  require 0.0 <= real <= 3e4,
    real <= F64(middle) + (F64(across) * u + F64(along) * v) / F64(middle) + curve + 0.007
  require 0.0 <= depth <= 22_600.0, depth <= real + 0.017

  claim above.middle >= 0
    and above.is_within(max_middle_mm, 1.001)
    and depth + 0.03 <= above.at(u, v)

  slope_is_near(middle, across, u)
  slope_is_near(middle, along, v)
}

proof fn slope_is_near(middle: F32, side: F32, u: F64) {
  require 0.89 <= middle <= 29_000,
    side.abs() <= 2e4,
    u.abs() <= 4001.0,
    F64(side).abs() <= F64(middle) * 1.0001

  claim (side / middle).abs() <= 1.001 and (F64(side / middle) * u).abs() <= 4010.0
  claim (F64(side / middle) * u - F64(side) * u / F64(middle)).abs() <= 0.0003

  prove (F64(side) / F64(middle)).abs() <= 1.0003
  prove (side / middle).abs() <= 1.001
    and (F64(side / middle) - F64(side) / F64(middle)).abs() <= 7e-8
  prove ((F64(side / middle) - F64(side) / F64(middle)) * u).abs() <= 0.00029
}

// A flat arc's fall and its mean speed are the legs of a right triangle. `fall` is half the speed
// that gravity adds, `pace` is the distance over the time, and `e` is the energy.
spec fn is_arc(e: F64, fall: F64, pace: F64, distance: F64) -> Bool {
  1.0 <= e <= 1.1e10
    and 0.0 <= fall <= 1.1e5
    and 40.0 <= pace <= 1.1e5
    and 0.4 <= distance <= 31_000.0
    and (fall * fall + pace * pace - e).abs() <= 1e-3
    and (fall * pace - gravity / 2.0 * distance).abs() <= 1e-3
}

// How fast the distance grows with the time.
spec fn growth(fall: F64, pace: F64) -> F64 { max(pace - fall * fall / pace, 0.0) }

proof fn flight_is_an_arc(e: F64, d: F64, t: F64) {
  spec fall = gravity / 2.0 * t.sqrt()
  spec pace = d.sqrt() / t.sqrt()

  require 1.0 <= e <= 1.1e10, 1.0 <= d <= 6e8, 1e-11 <= t <= 4.6
  require (energy_for(d, t) - e).abs() <= e * 1e-14,
    gravity * gravity / 4.0 * t * t <= d * (1.0 + 1e-14)

  claim is_arc(e, fall, pace, d.sqrt()) and fall <= pace + 1e-5

  prove (pace * pace - d / t).abs() <= d / t * 1e-14
  prove gravity * gravity / 4.0 * t <= d / t * (1.0 + 2e-14)
  prove 0.0 <= pace <= 1.1e5
  roots_keep_order(fall, pace * (1.0 + 1e-12))
  prove pace * (pace + 1e-5 - fall) >= 0.0
  prove pace * pace >= 4000.0
}

// The distance is concave in the time, so it's below each of its tangents.
proof fn arc_is_below_its_tangent(
  e: F64,
  fall: F64,
  pace: F64,
  distance: F64,
  other_fall: F64,
  other_pace: F64,
  other: F64,
) {
  require is_arc(e, fall, pace, distance),
    is_arc(e, other_fall, other_pace, other),
    fall <= pace + 1e-5

  claim 0.0 <= growth(fall, pace) <= 1.2e5
  claim gravity / 2.0 * (other - distance) <= (other_fall - fall) * growth(fall, pace) + 20.0

  spare = (other_fall - fall) * (pace * pace - fall * fall)
    + 500.0
    - gravity / 2.0 * (other - distance) * pace
  prove spare >= 0.0 by {
    prove other_fall * ((other_pace - pace) * (other_pace - pace)) >= 0.0
    prove (other_fall + 2.0 * fall) * ((other_fall - fall) * (other_fall - fall)) >= 0.0
    prove other_fall
        * (fall * fall + pace * pace + 0.0022 - (other_fall * other_fall + other_pace * other_pace))
      >= 0.0
    prove pace
        * (other_fall * other_pace - fall * pace + 0.0022 - gravity / 2.0 * (other - distance))
      >= 0.0
  }

  slope = pace - fall * fall / pace
  prove gravity / 2.0 * (other - distance) <= (other_fall - fall) * slope + 14.0 by {
    prove spare / pace >= 0.0
  }

  prove slope >= -3e-5 by {
    prove (pace + 1.1e-5 - fall) * (pace + 1.1e-5 + fall) / pace >= 0.0
  }

  if slope < 0.0 { prove (other_fall - fall) * slope <= 4.0 }
}

proof fn roots_are_an_arc(e: F64, distance: F64) {
  spec sum = (e + gravity * distance).sqrt()
  spec difference = (e - gravity * distance).sqrt()

  require 1.0 <= e <= 1.1e10, 0.5 <= distance <= 30_001.0, e - gravity * distance >= 1.0

  claim is_arc(e, (sum - difference) / 2.0, (sum + difference) / 2.0, distance)
}

proof fn seconds_are_enough(e: F64, distance: F32) {
  spec least = gravity * (F64(distance) + 0.01)
  spec seconds = seconds_to(distance, F32(e))

  require 1.0 <= e <= 1.1e10, 0.5 <= distance <= 3e4, e >= gravity * (F64(distance) + 0.15)

  claim -1e-3 <= seconds <= 11
    and ((e + least).sqrt() - (e - least).sqrt()) / 2.0 <= gravity / 2.0 * (F64(seconds) + 6e-6)

  rounded = F32(gravity) * (distance + slack_mm)
  root_is_no_less(F32(e) - rounded, e - least)
  seconds_add_up(
    (F32(e) + rounded).sqrt(),
    (F32(e) - rounded).sqrt(),
    (e + least).sqrt(),
    (e - least).sqrt(),
  )
}

proof fn root_is_no_less(square: F32, exact: F64) {
  require 1 <= square <= 1.14e10, 1.0 <= exact <= 1.14e10

  claim if F64(square) >= exact * (1.0 - 1.3e-7) { F64(square.sqrt()) >= exact.sqrt() - 0.015 }
  claim if F64(square) <= exact * (1.0 + 1.3e-7) { F64(square.sqrt()) <= exact.sqrt() + 0.015 }
}

proof fn seconds_add_up(sum: F32, difference: F32, real_sum: F64, real_difference: F64) {
  spec seconds = (sum - difference) * F32(1.0 / gravity)

  require 0 <= sum <= 1.07e5,
    0 <= difference <= 1.07e5,
    0.0 <= real_difference <= real_sum <= 1.07e5
  require F64(sum) >= real_sum - 0.015, F64(difference) <= real_difference + 0.015

  claim -1e-3 <= seconds <= 11
    and (real_sum - real_difference) / 2.0 <= gravity / 2.0 * (F64(seconds) + 6e-6)

  prove (F64(sum - difference) - (F64(sum) - F64(difference))).abs() <= 0.007 by {
    cases sum >= difference
  }
}

// Whether one end of a tile is below the tangent at a cell, which has this slope.
spec fn is_below_tangent(distance: F32, seconds: F32, depth: F64, time: F64, slope: F64) -> Bool {
  -1e-3 <= seconds <= 11
    and 0.0 <= slope <= 1.2e5
    and F64(distance) - depth + 0.005 <= (F64(seconds) + 6e-6 - time) * slope
}

proof fn end_is_below_the_tangent(e: F64, time: F64, pace: F64, depth: F64, distance: F32) {
  spec fall = gravity / 2.0 * time

  require 0.0 <= time <= 2.2,
    is_arc(e, fall, pace, depth),
    fall <= pace + 1e-5,
    0.5 <= distance <= 3e4,
    e >= gravity * (F64(distance) + 0.15)

  claim is_below_tangent(distance, seconds_to(distance, F32(e)), depth, time, growth(fall, pace))

  end = F64(distance) + 0.01
  (sum, difference) = ((e + gravity * end).sqrt(), (e - gravity * end).sqrt())
  seconds_are_enough(e, distance)
  roots_are_an_arc(e, end)
  arc_is_below_its_tangent(
    e,
    fall,
    pace,
    depth,
    (sum - difference) / 2.0,
    (sum + difference) / 2.0,
    end,
  )
  later_is_below_too(
    distance,
    seconds_to(distance, F32(e)),
    depth,
    time,
    growth(fall, pace),
    (sum - difference) / 2.0,
  )
}

proof fn later_is_below_too(
  distance: F32,
  seconds: F32,
  depth: F64,
  time: F64,
  slope: F64,
  fall: F64,
) {
  require 0.5 <= distance <= 3e4,
    -1e-3 <= seconds <= 11,
    0.0 <= depth <= 31_000.0,
    0.0 <= time <= 2.2,
    0.0 <= slope <= 1.2e5
  require 0.0 <= fall <= 1.1e5, fall <= gravity / 2.0 * (F64(seconds) + 6e-6)
  require gravity / 2.0 * (F64(distance) + 0.01 - depth)
    <= (fall - gravity / 2.0 * time) * slope + 20.0

  claim is_below_tangent(distance, seconds, depth, time, slope)
}

spec fn Depth.share_of(self, depth: F64) -> F64 {
  (depth - F64(@nearest)) / (F64(@farthest) - F64(@nearest))
}

spec fn blend(near: F64, far: F64, share: F64) -> F64 { near + share * (far - near) }

proof fn time_is_below_the_chord(tile: Depth, times: Times, depth: F64, time: F64, slope: F64) {
  spec share = tile.share_of(depth)

  require tile.is_sound(), F64(tile.nearest) <= depth <= F64(tile.farthest), 0.0 <= time <= 2.2
  require is_below_tangent(tile.nearest, times.nearest, depth, time, slope),
    is_below_tangent(tile.farthest, times.farthest, depth, time, slope)

  claim tile.has_share(depth, share)
    and time <= blend(F64(times.nearest), F64(times.farthest), share) + 6.1e-6

  prove (F64(tile.farthest) - depth) / (F64(tile.farthest) - F64(tile.nearest)) >= 0.0
  prove tile.has_share(depth, share)
  blend_is_below(tile, times, depth, time, slope, share)
}

spec fn Depth.has_share(self, depth: F64, share: F64) -> Bool {
  0.0 <= share <= 1.0 + 1e-14
    and (blend(F64(@nearest), F64(@farthest), share) - depth).abs() <= 1e-6
}

proof fn blend_is_below(tile: Depth, times: Times, depth: F64, time: F64, slope: F64, share: F64) {
  spec chord = blend(F64(times.nearest), F64(times.farthest), share)

  require tile.is_sound(),
    0.0 <= depth <= 31_000.0,
    tile.has_share(depth, share),
    0.0 <= time <= 2.2
  require is_below_tangent(tile.nearest, times.nearest, depth, time, slope),
    is_below_tangent(tile.farthest, times.farthest, depth, time, slope)

  claim time <= chord + 6.1e-6

  prove (1.0 + 2e-14 - share)
      * ((F64(times.nearest) + 6e-6 - time) * slope - (F64(tile.nearest) - depth + 0.005))
    >= 0.0
}

spec fn is_run(run: F32, time: F32, start: Int, speed: Int) -> Bool {
  0 <= run <= 166_000 and F64(run) >= F64(speed) * (F64(time) - F64(start) / 1000.0) - 0.07
}

proof fn run_is_near(time: F32, start: i32, speed: Int) {
  require -1e-3 <= time <= 11, 0 <= start <= 10_000, 0 <= speed <= 15_000

  claim is_run(run_by(time, F32(start) * 0.001, F32(speed)), time, start, speed)
}

proof fn run_is_below_the_chord(
  times: Times,
  short_run: F32,
  long_run: F32,
  share: F64,
  time: F64,
  start: Int,
  speed: Int,
  milliseconds: Int,
) {
  spec run = speed * max(milliseconds - start, 0) / 1000

  require -1e-3 <= times.nearest <= 11,
    -1e-3 <= times.farthest <= 11,
    0 <= start <= 10_000,
    0 <= speed <= 15_000
  require is_run(short_run, times.nearest, start, speed),
    is_run(long_run, times.farthest, start, speed)
  require 0.0 <= share <= 1.0 + 1e-14,
    0.0 <= time <= 2.2,
    time <= blend(F64(times.nearest), F64(times.farthest), share) + 6.1e-6
  require 0 <= milliseconds <= 2200, F64(milliseconds) <= time * 1000.0

  claim 0 <= run <= 33_000 and F64(run) <= blend(F64(short_run), F64(long_run), share) + 0.17

  (pace, begin) = (F64(speed), F64(start) / 1000.0)
  if milliseconds <= start {
    prove (1.0 + 2e-14 - share) * F64(short_run) >= 0.0 and share * F64(long_run) >= 0.0
  } else {
    run_converts(speed, milliseconds - start)
    prove (1.0 + 2e-14 - share) * (F64(short_run) - (pace * (F64(times.nearest) - begin) - 0.07))
      >= 0.0
    prove share * (F64(long_run) - (pace * (F64(times.farthest) - begin) - 0.07)) >= 0.0
    prove pace * (
      blend(F64(times.nearest), F64(times.farthest), share) + 6.2e-6 - begin
        - F64(milliseconds - start) / 1000.0
    ) >= 0.0
  }
}

proof fn run_converts(speed: Int, time: Int) {
  require 0 <= speed <= 15_000, 0 <= time <= 2200

  claim 0 <= speed * time / 1000 <= 33_000
    and F64(speed * time / 1000) <= F64(speed) * (F64(time) / 1000.0) + 1e-6
}

proof fn slope_is_enough(tile: Depth, short_run: F32, long_run: F32, share: F64, depth: F64) {
  spec gain = greater(long_run - short_run, 0)
  spec slope = gain / (tile.farthest - tile.nearest)

  require tile.is_sound(),
    F64(tile.nearest) <= depth <= F64(tile.farthest),
    tile.has_share(depth, share),
    0 <= short_run <= 166_000,
    0 <= long_run <= 166_000

  claim 0 <= slope <= 4e5
    and blend(F64(short_run), F64(long_run), share)
      <= F64(short_run) + F64(slope) * (depth - F64(tile.nearest) + 0.001) + 0.04

  slope_spans_the_gain(tile.nearest, tile.farthest, short_run, long_run)
  slope_spans_a_share(
    F64(tile.nearest),
    F64(tile.farthest),
    F64(short_run),
    F64(long_run),
    F64(slope),
    share,
    depth,
  )
}

proof fn slope_spans_the_gain(nearest: F32, farthest: F32, short_run: F32, long_run: F32) {
  spec gain = greater(long_run - short_run, 0)
  spec slope = gain / (farthest - nearest)

  require 0.5 <= nearest <= 3e4,
    0.5 <= farthest <= 3e4,
    F64(nearest) + 0.5 <= F64(farthest),
    0 <= short_run <= 166_000,
    0 <= long_run <= 166_000

  claim 0 <= slope <= 4e5
    and F64(long_run) - F64(short_run) <= F64(slope) * (F64(farthest) - F64(nearest)) + 0.035

  quotient_is_near(gain, farthest - nearest, F64(farthest) - F64(nearest))
}

proof fn quotient_is_near(gain: F32, rounded: F32, span: F64) {
  require 0 <= gain <= 166_001,
    0.49 <= rounded <= 30_001,
    0.49 <= span <= 30_001.0,
    F64(rounded) <= span * (1.0 + 6.5e-8)

  claim 0 <= gain / rounded <= 4e5 and F64(gain) <= F64(gain / rounded) * span + 0.023
}

proof fn slope_spans_a_share(
  nearest: F64,
  farthest: F64,
  short_run: F64,
  long_run: F64,
  slope: F64,
  share: F64,
  depth: F64,
) {
  require 0.0 <= nearest <= 4e4,
    0.0 <= farthest <= 4e4,
    0.0 <= depth <= 4e4,
    0.0 <= short_run <= 2e5,
    0.0 <= long_run <= 2e5,
    0.0 <= slope <= 5e5
  require 0.0 <= share <= 1.0 + 1e-14,
    (blend(nearest, farthest, share) - depth).abs() <= 1e-6,
    long_run - short_run <= slope * (farthest - nearest) + 0.035

  claim blend(short_run, long_run, share) <= short_run + slope * (depth - nearest + 0.001) + 0.04

  prove share * (slope * (farthest - nearest) + 0.035 - (long_run - short_run)) >= 0.0
}

proof fn chord_is_above(tile: Depth, at_nearest: F32, slope: F32, depth: F64, u: F64, v: F64) {
  spec chord = tile.chord(at_nearest, slope)

  require tile.has(depth, u, v), 0 <= at_nearest <= 170_000, 0 <= slope <= 4e5

  claim chord.is_a_range()
    and F64(at_nearest) + F64(slope) * (depth - F64(tile.nearest) + 0.001) + 0.37 <= chord.at(u, v)
}

proof fn ends_are_reached(tile: Depth, e: F64) {
  require tile.is_sound(), 1.0 <= e <= 1.1e10, tile.is_reached(F32(e))

  claim e >= gravity * (F64(tile.farthest) + 0.15) and e >= gravity * (F64(tile.nearest) + 0.15)
}

// Whether a plane is above a range by more than the other roundings can take off.
spec fn Plane.is_above(self, range: Int, u: F64, v: F64) -> Bool {
  @is_a_range() and 0 <= range <= 36_000 and F64(range) + 0.14 <= @at(u, v)
}

proof fn range_is_above(
  tile: Depth,
  team: Team,
  delay: DelayMs,
  e: F64,
  d: F64,
  t: F64,
  milliseconds: Int,
  u: F64,
  v: F64,
) {
  spec start = delay + i32(team.reaction.units)
  spec run = team.speed.units * max(milliseconds - start, 0) / 1000
  spec times = tile.times(F32(e))

  require 1.0 <= e <= 1.1e10, 1.0 <= d <= 6e8, 1e-11 <= t <= 4.6
  require (energy_for(d, t) - e).abs() <= e * 1e-14,
    gravity * gravity / 4.0 * t * t <= d * (1.0 + 1e-14)
  require tile.has(d.sqrt(), u, v),
    tile.is_reached(F32(e)),
    0 <= milliseconds <= 2200,
    F64(milliseconds) <= t.sqrt() * 1000.0

  claim tile.range(team, times, delay).is_above(team.reach.units + run, u, v)

  (depth, time, speed) = (d.sqrt(), t.sqrt(), team.speed.units)
  share = tile.share_of(depth)
  prove -1e-3 <= times.nearest <= 11
      and -1e-3 <= times.farthest <= 11
      and tile.has_share(depth, share)
      and time <= blend(F64(times.nearest), F64(times.farthest), share) + 6.1e-6 by {
    flight_is_an_arc(e, d, t)
    end_is_below_the_tangent(e, time, depth / time, depth, tile.nearest)
    end_is_below_the_tangent(e, time, depth / time, depth, tile.farthest)
    time_is_below_the_chord(tile, times, depth, time, growth(gravity / 2.0 * time, depth / time))
  }

  short_run = run_by(times.nearest, F32(start) * 0.001, F32(speed))
  long_run = run_by(times.farthest, F32(start) * 0.001, F32(speed))
  run_is_near(times.nearest, start, speed)
  run_is_near(times.farthest, start, speed)
  run_is_below_the_chord(times, short_run, long_run, share, time, start, speed, milliseconds)
  range_adds_up(tile, short_run, long_run, share, depth, u, v, team.reach.units, run)
}

proof fn range_adds_up(
  tile: Depth,
  short_run: F32,
  long_run: F32,
  share: F64,
  depth: F64,
  u: F64,
  v: F64,
  reach: Int,
  run: Int,
) {
  spec slope = greater(long_run - short_run, 0) / (tile.farthest - tile.nearest)
  spec chord = tile.chord(F32(reach) + short_run, slope)

  require tile.has(depth, u, v),
    tile.has_share(depth, share),
    0 <= short_run <= 166_000,
    0 <= long_run <= 166_000
  require 0 <= reach <= 3000,
    0 <= run <= 33_000,
    F64(run) <= blend(F64(short_run), F64(long_run), share) + 0.17

  claim chord.is_above(reach + run, u, v)

  slope_is_enough(tile, short_run, long_run, share, depth)
  chord_is_above(tile, F32(reach) + short_run, slope, depth, u, v)
}

// Someone who can play a ball once `delay` has passed.
pub spec data Player { x: Coordinate, y: Coordinate, delay: DelayMs }

spec fn Player.gets(self, team: Team, ball: Ball) -> Bool {
  ball.lasts(@delay + team.time_to_reach(ball.x - @x, ball.y - @y))
}

spec fn are_apart(way: Plane, range: Plane, u: F64, v: F64) -> Bool {
  opaque

  way.at(u, v) + 0.08 <= range.at(u, v)
}

pub proof fn reached_ball_lands(tile: Tile, ball: Ball) {
  require tile.x.has(ball.x),
    tile.y.has(ball.y),
    tile.y.low > 0,
    Depth(ball.contact, tile).is_reached(ball.energy())

  claim not ball.falls_short()

  depth_has_its_cell(ball.contact, tile, ball.x, ball.y)
  ball_lands_within(Depth(ball.contact, tile), ball, offset(tile.x, ball.x), offset(tile.y, ball.y))
}

proof fn ball_lands_within(depth: Depth, ball: Ball, u: F64, v: F64) {
  require depth.has(ball.d().sqrt(), u, v), depth.is_reached(ball.energy())

  claim not ball.falls_short()

  ball_is_in_range(ball)
  prove squared_time(ball.e(), ball.d()) is not none by {
    ends_are_reached(depth, ball.e())
    matchup.arrives_with_the_least(ball.e(), ball.d())
  }

  arcs.arc_is_rounded(ball.contact, ball.speed, ball.x, ball.y)
}

proof fn played_ball_is_in_range(
  depth: Depth,
  way: Plane,
  team: Team,
  player: Player,
  ball: Ball,
  u: F64,
  v: F64,
) {
  spec range = depth.range(team, depth.times(ball.energy()), player.delay)
  spec real = sights.length(F64(ball.x - player.x), F64(ball.y - player.y))

  require depth.has(ball.d().sqrt(), u, v),
    depth.is_reached(ball.energy()),
    way.is_a_way(),
    way.at(u, v) <= real + 0.05

  claim range.is_a_range() and (if player.gets(team, ball) { are_apart(way, range, u, v) })

  ball_is_in_range(ball)
  ball_lands_within(depth, ball, u, v)
  if squared_time(ball.e(), ball.d()) is some(t) and ball.arc() is some(arc) {
    arcs.time_is_the_flat_root(ball.e(), ball.d(), t)
    range_is_above(depth, team, player.delay, ball.e(), ball.d(), t, arc.time, u, v)
    reach_parts_the_planes(
      way,
      range,
      team,
      player.delay,
      ball.x - player.x,
      ball.y - player.y,
      arc.time,
      u,
      v,
    )
  }
}

proof fn reach_parts_the_planes(
  way: Plane,
  range: Plane,
  team: Team,
  delay: DelayMs,
  across: court.Offset,
  along: court.Offset,
  time: arcs.FlightTime,
  u: F64,
  v: F64,
) {
  spec reach =
    team.reach.units + team.speed.units * max(time - (delay + i32(team.reaction.units)), 0) / 1000
  spec real = sights.length(F64(across), F64(along))

  require are_offsets(u, v),
    way.is_a_way(),
    way.at(u, v) <= real + 0.05,
    range.is_above(reach, u, v)

  claim if time >= delay + team.time_to_reach(across, along) { are_apart(way, range, u, v) }

  if time >= delay + team.time_to_reach(across, along) {
    prove across * across + along * along <= reach * reach by {
      prove reach == team.defender_range(time - delay)
      defense.range_goes_by_time(team, across, along, time - delay)
    }

    prove real <= F64(reach) + 0.001 by { sights.length_decides(across, along, reach) }
    unfold are_apart(way, range, u, v)
  }
}

part of sights

pub proof fn way_adds_up(extent: Extent, from: F32, place: Coordinate) {
  spec to_middle = extent.middle() - from

  require extent.has(place), 0 <= from <= 8000

  claim -8001 <= to_middle <= 8001 and -4001.0 <= offset(extent, place) <= 4001.0
  claim (F64(to_middle) + offset(extent, place) - (F64(place) - F64(from))).abs() <= 0.002
}

proof fn sight_is_near(across: F32, along: F32, sight: Sight) {
  spec d = F64(sight.distance)
  spec a = F64(sight.across)
  spec b = F64(sight.along)

  require -8001 <= across <= 8001, -8001 <= along <= 8001, identical(sight, Sight(across, along))

  claim sight.is_sound()
  claim (d * a - F64(across)).abs() <= 0.0011 and (d * b - F64(along)).abs() <= 0.0011
  claim d * (a * a + b * b) >= d - 0.02

  distance_is_near(across, along)
}

proof fn distance_is_near(across: F32, along: F32) {
  spec square = across.mul_add(across, along.mul_add(along, 1e-4))
  spec exact = F64(across) * F64(across) + F64(along) * F64(along) + 1e-4
  spec d = F64(square.sqrt())

  require -8001 <= across <= 8001, -8001 <= along <= 8001

  claim 0.0099 <= square.sqrt() <= 11_400
  claim (d * d - exact).abs() <= d * d * 4e-7
}

pub proof fn root_squares_back(square: F32) {
  require 0 <= square <= 2e10

  claim 0 <= square.sqrt() <= 2e5
  claim (F64(square.sqrt()) * F64(square.sqrt()) - F64(square)).abs()
    <= F64(square) * 1.28e-7 + 1e-20
}

// Nothing is farther ahead in some direction than it's away.
pub proof fn ahead_is_within_length(a: F64, b: F64, across: F64, along: F64) {
  require -1.002 <= a <= 1.002, -1.002 <= b <= 1.002, a * a + b * b <= 1.0 + 1e-6
  require -8001.0 <= across <= 8001.0, -8001.0 <= along <= 8001.0

  claim a * across + b * along <= length(across, along) + 0.006

  (ahead, square) = (a * across + b * along, across * across + along * along)
  prove (a * along - b * across) * (a * along - b * across) >= 0.0
  root_is_no_less(ahead, square)
}

proof fn root_is_no_less(number: F64, square: F64) {
  require -2e4 <= number <= 2e4,
    0.0 <= square <= 1.281e8,
    number * number <= square * (1.0 + 1.01e-6) + 1e-6

  claim number <= square.sqrt() + 0.006
}

pub proof fn near_ways_are_as_long(
  across: F64,
  along: F64,
  other_across: F64,
  other_along: F64,
  error: F64,
) {
  require -2e4 <= across <= 2e4,
    -2e4 <= along <= 2e4,
    -2e4 <= other_across <= 2e4,
    -2e4 <= other_along <= 2e4,
    1e-4 <= error <= 0.01
  require (across - other_across).abs() <= error, (along - other_along).abs() <= error

  claim length(across, along) <= length(other_across, other_along) + 2.1 * error

  other = length(other_across, other_along)
  prove other_across * other_across >= 0.0 and other_along * other_along >= 0.0
  prove other_across.abs() <= other + 1e-9 and other_along.abs() <= other + 1e-9
  near_square(across.abs(), other_across.abs(), other, error)
  near_square(along.abs(), other_along.abs(), other, error)
  prove across * across + along * along <= (other + 2.05 * error) * (other + 2.05 * error)
}

proof fn near_square(number: F64, other: F64, most: F64, error: F64) {
  require 0.0 <= number <= 2e4, 0.0 <= other <= 2e4, 0.0 <= most <= 3e4, 1e-4 <= error <= 0.01
  require other <= most + 1e-9, number <= other + 1.001 * error

  claim number * number <= other * other + 2.01 * error * most + 1.1 * error * error
}

proof fn plane_is_near(d: F64, a: F64, b: F64, u: F64, v: F64, across: F64, along: F64) {
  require 0.008 <= d <= 11_401.0,
    -1.002 <= a <= 1.002,
    -1.002 <= b <= 1.002,
    a * a + b * b <= 1.0 + 1e-6
  require -4001.0 <= u <= 4001.0,
    -4001.0 <= v <= 4001.0,
    -8001.0 <= across <= 8001.0,
    -8001.0 <= along <= 8001.0
  require d * (a * a + b * b) >= d - 0.02,
    (across - (d * a + u)).abs() <= 0.0032,
    (along - (d * b + v)).abs() <= 0.0032

  claim length(across, along) >= d + a * u + b * v - 0.04 by {
    ahead_is_within_length(a, b, across, along)
    prove a * (across - (d * a + u)) >= -0.0033 and b * (along - (d * b + v)) >= -0.0033
  }

  claim length(across, along) <= d + a * u + b * v + (u * u + v * v) / (2.0 * d) + 0.02 by {
    near_ways_are_as_long(across, along, d * a + u, d * b + v, 0.0032)
    bulge_is_enough(d, a, b, u, v)
  }
}

proof fn bulge_is_enough(d: F64, a: F64, b: F64, u: F64, v: F64) {
  spec real = length(d * a + u, d * b + v)

  require 0.008 <= d <= 11_401.0,
    -1.002 <= a <= 1.002,
    -1.002 <= b <= 1.002,
    a * a + b * b <= 1.0 + 1e-6
  require -4001.0 <= u <= 4001.0, -4001.0 <= v <= 4001.0

  claim real <= d + a * u + b * v + (u * u + v * v) / (2.0 * d) + 0.007

  square = (d * a + u) * (d * a + u) + (d * b + v) * (d * b + v)
  root_is_below_the_mean(square, d, a * u + b * v, u * u + v * v)
}

proof fn root_is_below_the_mean(square: F64, d: F64, ahead: F64, spread: F64) {
  require 0.0 <= square <= 6e8,
    0.008 <= d <= 11_401.0,
    -9000.0 <= ahead <= 9000.0,
    0.0 <= spread <= 4e7
  require square <= d * d * (1.0 + 1.01e-6) + 2.0 * d * ahead + spread + 1e-6

  claim square.sqrt() <= d + ahead + spread / (2.0 * d) + 0.0065

  prove square.sqrt() <= (square + d * d) / (2.0 * d) * (1.0 + 1e-14) + 1e-6
}

// A length that's clearly more or less than a whole number has a square that is too.
pub proof fn length_decides(across: Int, along: Int, range: Int) {
  spec real = length(F64(across), F64(along))

  require -8000 <= across <= 8000, -8000 <= along <= 8000, 0 <= range <= 36_000

  claim if real >= F64(range) + 0.001 { across * across + along * along > range * range }
  claim if real <= F64(range) - 0.001 { across * across + along * along <= range * range }

  (square, limit) = (F64(across) * F64(across) + F64(along) * F64(along), F64(range) * F64(range))
  arcs.square_converts(across)
  arcs.square_converts(along)
  wholes_follow(
    across * across,
    along * along,
    range * range,
    F64(across) * F64(across),
    F64(along) * F64(along),
    limit,
  )
}

proof fn wholes_follow(a: Int, b: Int, limit: Int, near_a: F64, near_b: F64, near_limit: F64) {
  require 0 <= a <= 1_600_000_000, 0 <= b <= 1_600_000_000, 0 <= limit <= 1_600_000_000
  require 0.0 <= near_a <= 2e9, 0.0 <= near_b <= 2e9, 0.0 <= near_limit <= 2e9
  require (near_a - F64(a)).abs() <= F64(a) * 1e-15, (near_b - F64(b)).abs() <= F64(b) * 1e-15
  require (near_limit - F64(limit)).abs() <= F64(limit) * 1e-15

  claim if near_a + near_b >= near_limit * (1.0 + 1e-9) + 1e-7 { a + b > limit }
  claim if near_a + near_b <= near_limit { a + b <= limit }
}

proof fn ahead_in_numbers(d: F64, a: F64, b: F64, u: F64, v: F64, across: F64, along: F64) {
  require 0.008 <= d <= 11_401.0, -1.002 <= a <= 1.002, -1.002 <= b <= 1.002
  require u.abs() <= 4001.0, v.abs() <= 4001.0, across.abs() <= 8001.0, along.abs() <= 8001.0
  require d * (a * a + b * b) >= d - 0.02,
    (across - (d * a + u)).abs() <= 0.0032,
    (along - (d * b + v)).abs() <= 0.0032

  claim d + a * u + b * v <= a * across + b * along + 0.03
}

pub proof fn halves_are_near(size: i32, twice: Int) {
  require 0 <= size <= 8000, -size <= twice <= size, -8000 <= twice <= 8000

  claim -4001.0 <= F64(twice) / 2.0 <= 4001.0 and 0 <= F32(size) / 2 <= 4001
  claim (F64(twice) / 2.0).abs() <= F64(F32(size) / 2) * (1.0 + 1.3e-7) + 1e-20
}

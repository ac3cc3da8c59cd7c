part of boards

// Why a time that isn't near a whole millisecond rounds as the plain code's does. `a` and `b` are
// the two roots of `Flying`, as F64s.

spec fn are_roots(e: F64, d: F64, milliseconds: F64, a: F64, b: F64) -> Bool {
  1.0 <= e <= 1.1e10
    and 1.0 <= d <= 6e8
    and 1e-3 <= milliseconds <= 2150.0
    and 90.0 <= a <= 2e5
    and 0.0 <= b <= a
    and (a * a - (e + gravity * d.sqrt())).abs() <= a * a * 1e-12
    and (b * b - (e - gravity * d.sqrt())).abs() <= a * a * 1e-12
    and (milliseconds * (a + b) - 2000.0 * d.sqrt()).abs() <= d.sqrt() * 1e-8
}

spec fn large_root(d: F64, t: F64) -> F64 { d.sqrt() / t.sqrt() + gravity / 2.0 * t.sqrt() }
spec fn small_root(d: F64, t: F64) -> F64 { (d.sqrt() / t.sqrt() - gravity / 2.0 * t.sqrt()).abs() }

proof fn time_has_roots(e: F64, d: F64, t: F64) {
  require 1.0 <= e <= 1.1e10,
    1.0 <= d <= arcs.max_squared_distance,
    identical(arcs.squared_time(e, d), some(t))

  claim are_roots(e, d, t.sqrt() * 1000.0, large_root(d, t), small_root(d, t))

  (straight, falling) = (d.sqrt() / t.sqrt(), gravity / 2.0 * t.sqrt())
  arcs.time_is_the_flat_root(e, d, t)
  prove (straight * straight + falling * falling - e).abs() <= e * 1e-13
  prove (2.0 * straight * falling - gravity * d.sqrt()).abs() <= d.sqrt() * 1e-10
  prove gravity / 2.0 * t <= d.sqrt() * (1.0 + 1e-13)
  prove falling <= straight * (1.0 + 2e-13)
  speeds_make_roots(e, d, t.sqrt() * 1000.0, straight, falling)
}

proof fn speeds_make_roots(e: F64, d: F64, milliseconds: F64, straight: F64, falling: F64) {
  require 1.0 <= e <= 1.1e10,
    1.0 <= d <= 6e8,
    1e-3 <= milliseconds <= 2150.0,
    0.0 <= straight <= 1e11,
    0.0 <= falling <= 2e4
  require (straight * straight + falling * falling - e).abs() <= e * 1e-13
  require (2.0 * straight * falling - gravity * d.sqrt()).abs() <= d.sqrt() * 1e-10
  require falling <= straight * (1.0 + 2e-13),
    (milliseconds * straight - 1000.0 * d.sqrt()).abs() <= d.sqrt() * 1e-11

  claim are_roots(e, d, milliseconds, straight + falling, (straight - falling).abs())

  prove straight <= 1.1e5
  prove straight + falling >= 90.0
  prove ((straight + falling) + (straight - falling).abs() - 2.0 * straight).abs()
    <= straight * 1e-12

  cases straight >= falling
}

spec fn is_about(number: F32, exact: F64, error: F64) -> Bool {
  0 <= number <= 1e11 and (F64(number) - exact).abs() <= exact * error
}

proof fn length_is_near(distance: Distance, squared: Int) {
  require distance.is_of(squared)

  claim is_about(distance.length, F64(squared).sqrt(), 9.5e-8)
}

proof fn roots_are_near(
  e: F64,
  d: F64,
  milliseconds: F64,
  a: F64,
  b: F64,
  energy: F32,
  distance: Distance,
) {
  spec flying = Flying(energy, distance)

  require are_roots(e, d, milliseconds, a, b),
    is_about(energy, e, 6.2e-8),
    is_about(distance.length, d.sqrt(), 9.5e-8)

  claim is_about(flying.large, a, 1.8e-7)
  claim 0 <= flying.small <= 2e5
    and (F64(flying.small) * F64(flying.small) - b * b).abs() <= a * a * 3.6e-7

  (sum, gap) = (energy + distance.least_energy(), greater(energy - distance.least_energy(), 0))
  prove is_about(distance.least_energy(), gravity * d.sqrt(), 1.6e-7)
  squares_are_near(energy, distance.least_energy(), e, gravity * d.sqrt(), a * a, b * b)
  root_of_a_near_square(sum, a)
  sights.root_squares_back(gap)
}

spec fn are_squares(e: F64, least: F64, large: F64, small: F64) -> Bool {
  1.0 <= e <= 1.1e10
    and 9000.0 <= least <= 1e9
    and 8000.0 <= large <= 5e10
    and 0.0 <= small <= 5e10
    and (large - (e + least)).abs() <= large * 1e-12
    and (small - (e - least)).abs() <= large * 1e-12
}

proof fn squares_are_near(
  energy: F32,
  least: F32,
  e: F64,
  exact_least: F64,
  large: F64,
  small: F64,
) {
  spec gap = greater(energy - least, 0)

  require are_squares(e, exact_least, large, small),
    is_about(energy, e, 6.2e-8),
    is_about(least, exact_least, 1.6e-7)

  claim is_about(energy + least, large, 2.3e-7)
  claim 0 <= gap <= 2e10 and (F64(gap) - small).abs() <= large * 2.3e-7

  prove (F64(energy) + F64(least) - large).abs() <= large * 1.61e-7
  prove (F64(energy) - F64(least) - small).abs() <= large * 1.61e-7
  prove (F64(energy + least) - (F64(energy) + F64(least))).abs()
    <= (F64(energy) + F64(least)) * 6.2e-8
  prove (F64(energy - least) - (F64(energy) - F64(least))).abs()
    <= (F64(energy) + F64(least)) * 6.2e-8
}

proof fn slowed_squares_are_less(least: F32, e: F64, exact_least: F64, large: F64, small: F64) {
  spec energy = slowed(F32(e))
  spec gap = greater(energy - least, 0)

  require are_squares(e, exact_least, large, small), is_about(least, exact_least, 1.6e-7)

  claim 8000 <= energy + least <= 2e10 and F64(energy + least) <= large * (1.0 - 7.5e-7)
  claim 0 <= gap <= 2e10 and F64(gap) <= small * (1.0 - 7.5e-7) + 1e-30
}

proof fn root_of_a_near_square(square: F32, root: F64) {
  require 90.0 <= root <= 2e5, is_about(square, root * root, 2.3e-7)

  claim is_about(square.sqrt(), root, 1.8e-7)
}

proof fn time_is_near(
  length: F32,
  large: F32,
  small: F32,
  exact_length: F64,
  milliseconds: F64,
  a: F64,
  b: F64,
) {
  spec time = 2000 * length / (large + small)

  require 1.0 <= exact_length <= 3e4,
    1e-3 <= milliseconds <= 2150.0,
    90.0 <= a <= 2e5,
    0.0 <= b <= a
  require (milliseconds * (a + b) - 2000.0 * exact_length).abs() <= exact_length * 1e-8
  require is_about(length, exact_length, 9.5e-8), is_about(large, a, 1.8e-7)
  require 0 <= small <= 2e5, (F64(small) * F64(small) - b * b).abs() <= a * a * 3.6e-7

  claim 1e-4 <= time <= 5000, F64(small) <= F64(large) * 1.002
  claim (F64(time) - milliseconds).abs() * F64(small) <= F64(time) * F64(large) * 8.5e-7

  (s, sum) = (F64(small), F64(large) + F64(small))
  prove 1e-4 <= time <= 1e6
  small_root_is_near(s, a, b)
  errors_add_up(F64(time), milliseconds, F64(large), s, a, b)
}

proof fn small_root_is_near(small: F64, a: F64, b: F64) {
  require 90.0 <= a <= 2e5,
    0.0 <= b <= 2e5,
    b <= a,
    0.0 <= small <= 2e5,
    (small * small - b * b).abs() <= a * a * 3.6e-7

  claim small <= a * 1.001 and (small - b).abs() * small <= a * a * 3.61e-7

  prove (small - b).abs() * small <= a * a * 3.61e-7 by {
    prove (small - b).abs() * b >= 0.0
    cases small >= b
  }

  if small > a * 1.001 {
    prove (small - b).abs() >= a * 0.0009
    prove (small - b).abs() * small >= a * 0.0009 * a
  }
}

proof fn errors_add_up(time: F64, exact: F64, large: F64, small: F64, a: F64, b: F64) {
  require 1e-5 <= time <= 5001.0,
    1e-3 <= exact <= 2150.0,
    90.0 <= a <= 2e5,
    0.0 <= b <= a,
    0.0 <= small <= a * 1.001,
    0.0 <= large <= 1e11
  require (large - a).abs() <= a * 1.8e-7, (small - b).abs() * small <= a * a * 3.61e-7
  require (time * (large + small) - exact * (a + b)).abs() <= time * (large + small) * 2.85e-7

  claim (time - exact).abs() * small <= time * large * 8.5e-7

  off = (small - b).abs()
  prove time * (large - a).abs() <= time * a * 1.81e-7
  prove (time - exact).abs() * (a + b) <= time * ((a + b) * 4.7e-7 + off * 1.001) by {
    cases small >= b, time >= exact, large >= a
  }

  error_is_within(time, (time - exact).abs(), off, small, a, b)
  prove time * a * 8.41e-7 <= time * large * 8.5e-7
}

proof fn error_is_within(time: F64, error: F64, off: F64, small: F64, a: F64, b: F64) {
  require 1e-5 <= time <= 5001.0,
    0.0 <= error <= 6000.0,
    0.0 <= off <= 3e5,
    90.0 <= a <= 2e5,
    0.0 <= b <= 2e5,
    0.0 <= small <= 3e5
  require small <= a * 1.001,
    off * small <= a * a * 3.61e-7,
    error * (a + b) <= time * ((a + b) * 4.7e-7 + off * 1.001)

  claim error * small <= time * a * 8.41e-7

  excess = error / time - 4.71e-7
  if excess > 0.0 {
    prove excess * b >= 0.0
    prove excess * a <= off * 1.003
    prove excess * a * small <= off * 1.003 * small
  }

  prove excess * small <= a * 3.65e-7
  prove error / time * small <= a * 8.4e-7
}

proof fn clear_time_rounds_right(flying: Flying, exact: F64, plain: FlightTime) {
  require 1e-4 <= flying.time <= 5000,
    80 <= flying.large <= 3e5,
    0 <= flying.small <= 2e5,
    1e-3 <= exact <= 2150.0
  require F64(flying.small) <= F64(flying.large) * 1.002
  require (F64(flying.time) - exact).abs() * F64(flying.small)
    <= F64(flying.time) * F64(flying.large) * 8.5e-7
  require F64(plain) <= exact <= F64(plain) + 1.000_000_000_01, not flying.is_in_doubt()

  claim flying.whole() == plain

  (time, small, whole) = (F64(flying.time), F64(flying.small), F64(flying.whole()))
  prove (time - whole) * small >= time * F64(flying.large) * 8.6e-7
  prove (whole + 1.0 - time) * small >= time * F64(flying.large) * 8.6e-7
  prove (exact - whole) * small >= time * F64(flying.large) * 5e-9 by { cases time >= exact }
  prove (whole + 1.0 - exact) * small >= time * F64(flying.large) * 5e-9 by { cases time >= exact }
  margins_fix_the_whole(time, F64(flying.large), small, exact, flying.whole(), plain)
}

proof fn margins_fix_the_whole(
  time: F64,
  large: F64,
  small: F64,
  exact: F64,
  whole: FlightTime,
  plain: FlightTime,
) {
  require 1e-5 <= time <= 5001.0,
    79.0 <= large <= 4e5,
    0.0 <= small <= 3e5,
    small <= large * 1.002,
    1e-3 <= exact <= 2150.0
  require F64(plain) <= exact <= F64(plain) + 1.000_000_000_01, F64(whole) <= time * 1.001
  require (exact - F64(whole)) * small >= time * large * 5e-9,
    (F64(whole) + 1.0 - exact) * small >= time * large * 5e-9

  claim whole == plain

  margin_is_real(time, large, small, exact - F64(whole))
  margin_is_real(time, large, small, F64(whole) + 1.0 - exact)
  cases whole == 0
}

proof fn margin_is_real(time: F64, large: F64, small: F64, margin: F64) {
  require 1e-5 <= time <= 5001.0,
    79.0 <= large <= 4e5,
    0.0 <= small <= 3e5,
    small <= large * 1.002,
    -3000.0 <= margin <= 3000.0
  require margin * small >= time * large * 5e-9

  claim margin >= time * 4e-9

  if margin < time * 4e-9 { prove margin * small <= time * 4e-9 * small }
}

proof fn time_is_right(ball: Ball, distance: Distance) {
  spec flying = Flying(ball.energy(), distance)

  require distance.is_of(ball.squared_distance())

  claim if ball.arc() is some(arc) and not flying.is_in_doubt() { flying.whole() == arc.time }

  (e, d) = (ball.e(), ball.d())
  ball_is_in_range(ball)
  if arcs.squared_time(e, d) is some(t) and ball.arc() is some(arc) and not flying.is_in_doubt() {
    (exact, a, b) = (t.sqrt() * 1000.0, large_root(d, t), small_root(d, t))
    time_has_roots(e, d, t)
    length_is_near(distance, ball.squared_distance())
    rounds_right(e, d, exact, a, b, distance, arc.time)
  }
}

proof fn rounds_right(
  e: F64,
  d: F64,
  exact: F64,
  a: F64,
  b: F64,
  distance: Distance,
  plain: FlightTime,
) {
  spec flying = Flying(F32(e), distance)

  require are_roots(e, d, exact, a, b), is_about(distance.length, d.sqrt(), 9.5e-8)
  require F64(plain) <= exact <= F64(plain) + 1.000_000_000_01, not flying.is_in_doubt()

  claim flying.whole() == plain

  roots_are_near(e, d, exact, a, b, F32(e), distance)
  time_is_near(distance.length, flying.large, flying.small, d.sqrt(), exact, a, b)
  clear_time_rounds_right(flying, exact, plain)
}

proof fn slowed_is_never_early(ball: Ball, distance: Distance) {
  require distance.is_of(ball.squared_distance())

  claim if ball.arc() is some(arc) { Flying(slowed(ball.energy()), distance).whole() >= arc.time }

  (e, d) = (ball.e(), ball.d())
  ball_is_in_range(ball)
  if arcs.squared_time(e, d) is some(t) and ball.arc() is some(arc) {
    time_has_roots(e, d, t)
    length_is_near(distance, ball.squared_distance())
    rounds_late(e, d, t.sqrt() * 1000.0, large_root(d, t), small_root(d, t), distance, arc.time)
  }
}

proof fn rounds_late(
  e: F64,
  d: F64,
  exact: F64,
  a: F64,
  b: F64,
  distance: Distance,
  plain: FlightTime,
) {
  spec flying = Flying(slowed(F32(e)), distance)

  require are_roots(e, d, exact, a, b),
    is_about(distance.length, d.sqrt(), 9.5e-8),
    F64(plain) <= exact

  claim flying.whole() >= plain

  slowed_roots_are_less(e, d, exact, a, b, distance)
  smaller_roots_take_longer(
    distance.length,
    flying.large,
    flying.small,
    d.sqrt(),
    exact,
    a,
    b,
    plain,
  )
}

proof fn slowed_roots_are_less(e: F64, d: F64, exact: F64, a: F64, b: F64, distance: Distance) {
  spec flying = Flying(slowed(F32(e)), distance)

  require are_roots(e, d, exact, a, b), is_about(distance.length, d.sqrt(), 9.5e-8)

  claim 80 <= flying.large <= 2e5 and F64(flying.large) <= a * (1.0 - 3e-7) + 1e-9
  claim 0 <= flying.small <= 2e5 and F64(flying.small) <= b * (1.0 - 3e-7) + 1e-9

  energy = slowed(F32(e))
  (sum, gap) = (energy + distance.least_energy(), greater(energy - distance.least_energy(), 0))
  slowed_squares_are_less(distance.least_energy(), e, gravity * d.sqrt(), a * a, b * b)
  root_of_less(sum, a)
  root_of_less(gap, b)
}

proof fn root_of_less(square: F32, root: F64) {
  require 0.0 <= root <= 2e5,
    0 <= square <= 2e10,
    F64(square) <= root * root * (1.0 - 7.5e-7) + 1e-30

  claim 0 <= square.sqrt() <= 2e5 and F64(square.sqrt()) <= root * (1.0 - 3e-7) + 1e-9
}

proof fn smaller_roots_take_longer(
  length: F32,
  large: F32,
  small: F32,
  exact_length: F64,
  exact: F64,
  a: F64,
  b: F64,
  plain: FlightTime,
) {
  spec time = 2000 * length / (large + small)

  require 1.0 <= exact_length <= 3e4,
    1e-3 <= exact <= 2150.0,
    90.0 <= a <= 2e5,
    0.0 <= b <= a,
    F64(plain) <= exact
  require (exact * (a + b) - 2000.0 * exact_length).abs() <= exact_length * 1e-8,
    is_about(length, exact_length, 9.5e-8)
  require 80 <= large <= 2e5, F64(large) <= a * (1.0 - 3e-7) + 1e-9
  require 0 <= small <= 2e5, F64(small) <= b * (1.0 - 3e-7) + 1e-9

  claim time.to_int_clamped(0, max_flight_ms) >= plain

  sum = F64(large) + F64(small)
  prove F64(time) * sum >= 2000.0 * exact_length * (1.0 - 2.85e-7)
  prove exact * sum <= exact * (a + b) * (1.0 - 2.99e-7)
  prove F64(time) >= exact * (1.0 + 1e-9)
}

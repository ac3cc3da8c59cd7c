part of matchup

// Why a shot that isn't near a cutoff is on the right side of it. `d` is the square of a distance,
// `t` that of a time and `e` an energy, as in `arcs.energy_for`.

const pull = gravity * gravity / 4.0

proof fn no_arc_takes_less_than_the_least(d: F64, t: F64) {
  require 0.5 <= d <= 6e8, 1e-21 <= t <= 6.0

  claim gravity * d.sqrt() <= energy_for(d, t) * (1.0 + 1e-12)

  prove (t * (gravity / 2.0) - d.sqrt()) * (t * (gravity / 2.0) - d.sqrt()) >= 0.0
}

// Among arcs that are flat or nearly so, one that lasts about as long takes about as little.
proof fn longer_takes_less(d: F64, a: F64, b: F64) {
  require 0.5 <= d <= 6e8, 1e-21 <= a <= 6.0, 1e-21 <= b <= 6.0
  require a <= b * (1.0 + 2.1e-7), pull * b * b <= d * (1.0 + 1e-6)

  claim energy_for(d, b) <= energy_for(d, a) * (1.0 + 2.2e-7)

  if a >= b {
    prove d / b <= d / a * (1.0 + 2.15e-7)
  } else {
    if a <= b * 0.99 {
      prove pull * a * b <= d * 0.995
      prove d / (a * b) - pull >= 0.0
      prove (b - a) * (d / (a * b) - pull) >= 0.0
    } else {
      prove pull * a * b <= d * (1.0 + 1.1e-6)
      prove d / (a * b) * (1.0 + 1.2e-6) - pull >= 0.0
      prove (b - a) * (d / (a * b) * (1.0 + 1.2e-6) - pull) >= 0.0
    }
  }
}

proof fn farther_takes_more(near: F64, far: F64, t: F64) {
  require 0.5 <= near <= 6e8, 0.5 <= far <= 6e8, 1e-21 <= t <= 6.0, near <= far * (1.0 + 6.1e-8)

  claim energy_for(near, t) <= energy_for(far, t) * (1.0 + 6.2e-8)
  claim near.sqrt() <= far.sqrt() * (1.0 + 6.2e-8)
  claim 1e-3 <= energy_for(near, t) <= 1e30, 1e-3 <= energy_for(far, t) <= 1e30
}

spec fn Distance.possible(self, time: F32) -> F32 { lesser(time, @length * F32(2.0 / gravity)) }

proof fn cutoff_is_near_its_energy(distance: Distance, time: F32) {
  spec d = F64(distance.squared)
  spec t = F64(distance.possible(time))

  require distance.is_sound(), is_squared_time(time)

  claim 0.5 <= d <= 6e8, 1e-21 <= t <= 6.0, t <= F64(time), pull * t * t <= d * (1.0 + 5e-7)
  claim is_cutoff(distance.cutoff(time))
  claim (F64(distance.cutoff(time)) - energy_for(d, t)).abs() <= energy_for(d, t) * 2e-7
  claim t >= F64(time) or energy_for(d, t) <= gravity * d.sqrt() * (1.0 + 2.2e-7)

  longest_is_near(distance.squared)
  sum_is_near(distance.squared, distance.possible(time))
}

proof fn longest_is_near(squared: F32) {
  spec longest = squared.sqrt() * F32(2.0 / gravity)

  require 1 <= squared <= 5.1e8

  claim 1e-4 <= longest <= 5
  claim pull * F64(longest) * F64(longest) <= F64(squared) * (1.0 + 4e-7)
  claim energy_for(F64(squared), F64(longest)) <= gravity * F64(squared).sqrt() * (1.0 + 2.2e-7)

  root = F64(squared).sqrt()
  root_is_near(squared)
  prove (F64(longest) * gravity / 2.0 - root).abs() <= root * 1.9e-7
}

pub proof fn root_is_near(squared: F32) {
  require 1 <= squared <= 5.1e8

  claim (F64(squared.sqrt()) - F64(squared).sqrt()).abs() <= F64(squared).sqrt() * 6.2e-8
}

proof fn sum_is_near(squared: F32, time: F32) {
  spec sum = time.mul_add(F32(gravity * gravity / 4.0), squared / time)
  spec exact = energy_for(F64(squared), F64(time))

  require 1 <= squared <= 5.1e8, at_once <= time <= 5

  claim is_cutoff(sum)
  claim (F64(sum) - exact).abs() <= exact * 2e-7
}

// A shot gets there just if it has the least energy.
pub proof fn arrives_with_the_least(e: F64, d: F64) {
  require 1.0 <= e <= 1.1e10, 1.0 <= d <= 6e8

  claim if gravity * d.sqrt() * (1.0 + 1e-12) <= e { squared_time(e, d) is not none }
  claim if e * (1.0 + 1e-12) <= gravity * d.sqrt() { squared_time(e, d) is none }
}

proof fn below_in_numbers(e: F64, d: F64, t: F64, distance: Distance, time: F32) {
  require 1.0 <= e <= 1.1e10,
    1.0 <= d <= max_squared_distance,
    identical(squared_time(e, d), some(t))
  require distance.is_sound(), F64(distance.squared) <= d * (1.0 + 6.1e-8), is_squared_time(time)
  require t <= F64(time) * (1.0 + 2e-7)

  claim F64(distance.cutoff(time)) <= e * (1.0 + 5e-7)

  (near, possible) = (F64(distance.squared), F64(distance.possible(time)))
  arcs.time_is_the_flat_root(e, d, t)
  cutoff_is_near_its_energy(distance, time)
  farther_takes_more(near, d, possible)
  if possible >= F64(time) {
    longer_takes_less(d, t, possible)
  } else {
    no_arc_takes_less_than_the_least(d, t)
  }
}

proof fn above_in_numbers(e: F64, d: F64, distance: Distance, time: F32) {
  require 1.0 <= e <= 1.1e10, 1.0 <= d <= max_squared_distance
  require distance.is_sound(), d <= F64(distance.squared) * (1.0 + 6.1e-8), is_squared_time(time)
  require F64(distance.cutoff(time)) * (1.0 + 5e-7) <= e

  claim squared_time(e, d) is some(t) and t <= F64(time) * (1.0 - 2e-7)

  (far, possible) = (F64(distance.squared), F64(distance.possible(time)))
  cutoff_is_near_its_energy(distance, time)
  farther_takes_more(d, far, possible)
  prove energy_for(d, possible) * (1.0 + 2.3e-7) <= e
  prove squared_time(e, d) is not none by {
    no_arc_takes_less_than_the_least(d, possible)
    arrives_with_the_least(e, d)
  }

  if squared_time(e, d) is some(t) {
    arcs.time_is_the_flat_root(e, d, t)
    if possible <= t * (1.0 + 2.1e-7) { longer_takes_less(d, possible, t) }
  }
}

proof fn sides_in_numbers(e: F64, cutoff: F32) {
  require 1.0 <= e <= 1.1e10

  claim if is_below(F32(e), cutoff) { e * (1.0 + 6e-7) <= F64(cutoff) and is_cutoff(cutoff) }
  claim if is_above(F32(e), cutoff) { F64(cutoff) * (1.0 + 5e-7) <= e and is_cutoff(cutoff) }
}

pub spec fn Ball.e(self) -> F64 { @contact.energy(@speed) }
pub spec fn Ball.d(self) -> F64 { F64(@squared_distance()) }

pub proof fn ball_is_in_range(ball: Ball) {
  claim 1.0 <= ball.e() <= 1.1e10, 1.0 <= ball.d() <= max_squared_distance
  claim if squared_time(ball.e(), ball.d()) is some(t) { 1e-11 <= t <= 4.6 }
}

pub proof fn distance_is_near(distance: Distance, squared: Int, other: Int) {
  require distance.is_of(squared), 1 <= other <= max_squared_distance

  claim distance.is_sound()
  claim if squared <= other { F64(distance.squared) <= F64(other) * (1.0 + 6.1e-8) }
  claim if other <= squared { F64(other) <= F64(distance.squared) * (1.0 + 6.1e-8) }
}

proof fn cutoff_divides_times(ball: Ball, distance: Distance, squared: Int, time: F32) {
  require distance.is_of(squared), is_squared_time(time)

  claim if squared <= ball.squared_distance()
      and is_below(ball.energy(), distance.cutoff(time))
      and squared_time(ball.e(), ball.d()) is some(t) {
    t >= F64(time) * (1.0 + 2e-7)
  }

  claim if squared >= ball.squared_distance() and is_above(ball.energy(), distance.cutoff(time)) {
    squared_time(ball.e(), ball.d()) is some(t) and t <= F64(time) * (1.0 - 2e-7)
  }

  ball_is_in_range(ball)
  distance_is_near(distance, squared, ball.squared_distance())
  sides_in_numbers(ball.e(), distance.cutoff(time))
  if squared <= ball.squared_distance()
      and squared_time(ball.e(), ball.d()) is some(t)
      and t <= F64(time) * (1.0 + 2e-7) {
    below_in_numbers(ball.e(), ball.d(), t, distance, time)
  }

  if squared >= ball.squared_distance() and is_above(ball.energy(), distance.cutoff(time)) {
    above_in_numbers(ball.e(), ball.d(), distance, time)
  }
}

proof fn least_energy_in_numbers(e: F64, d: F64, squared: F32) {
  spec least = F64(F32(gravity) * squared.sqrt())

  require 1.0 <= e <= 1.1e10, 1.0 <= d <= 6e8, 1 <= squared <= 5.1e8

  claim if F64(squared) <= d * (1.0 + 6.1e-8) and e * (1.0 + 6e-7) <= least {
    squared_time(e, d) is none
  }

  claim if d <= F64(squared) * (1.0 + 6.1e-8) and least * (1.0 + 5e-7) <= e {
    squared_time(e, d) is not none
  }
}

proof fn seconds_in_numbers(t: F64, time: FlightTime, milliseconds: ArrivalMs) {
  spec limit = F64(squared_seconds(milliseconds))

  require 1e-11 <= t <= 4.6, F64(time) <= t.sqrt() * 1000.0 <= F64(time) + 1.000_000_000_01

  claim if t >= limit * (1.0 + 2e-7) { time >= milliseconds }
  claim if t <= limit * (1.0 - 2e-7) { time < milliseconds }
}

// Any flight lifts a ball by more than an F64 can lose of its height, unless it starts at the net.
spec fn lifts_enough(contact: Contact, share: F64, t: F64) -> Bool {
  share == 0.0 or (share >= 1e-5 and gravity / 2.0 * t * share >= 1e-7 * F64(contact.height.units))
}

proof fn flight_lifts_enough(ball: Ball, t: F64) {
  spec contact = ball.contact

  require identical(squared_time(ball.e(), ball.d()), some(t))

  claim lifts_enough(contact, contact.share_before_net(ball.y), t)

  (along, height) = (ball.y + contact.off_net.units, contact.height.units)
  ball_is_in_range(ball)
  if contact.off_net.units > 0 {
    prove along * along + height * height <= ball.squared_distance()
    lift_in_numbers(ball.y, contact.off_net.units, height, t)
  }
}

proof fn lift_in_numbers(y: Center, off_net: Int, height: Int, t: F64) {
  spec along = F64(y + off_net)
  spec share = F64(off_net) / (F64(y) + F64(off_net))

  require 1 <= off_net <= 11_000, 0 <= height <= 5000, 1e-11 <= t <= 4.6
  require along * along + F64(height) * F64(height) <= t * 1.3e10

  claim share >= 1e-5 and gravity / 2.0 * t * share >= 1e-7 * F64(height)
}

proof fn clearing_in_numbers(contact: Contact, share: F64, height: Height, t: F64) {
  spec limit = F64(squared_time_to_clear(contact, share, height))
  spec needed = F64(height.units + ball_radius_mm) - 0.5

  require arcs.is_share(share), 1e-11 <= t <= 4.6, lifts_enough(contact, share, t)

  claim if t >= limit * (1.0 + 2e-7) { contact.height_at_net(share, t) >= needed * (1.0 + 2e-15) }
  claim if t <= limit * (1.0 - 2e-7) { contact.height_at_net(share, t) <= needed * (1.0 - 2e-15) }

  start = F64(contact.height.units)
  (lift, rise) = (needed / (1.0 - share) - start, gravity / 2.0 * share)
  if share == 0.0 {
    cases contact.height.units >= height.units + ball_radius_mm
  } else {
    prove if t >= limit * (1.0 + 2e-7) { lift <= rise * t * (1.0 - 1.3e-7) }
    prove if t <= limit * (1.0 - 2e-7) { lift >= rise * t * (1.0 + 1.3e-7) }
    lift_decides(start, share, needed, t)
  }
}

proof fn lift_decides(start: F64, share: F64, needed: F64, t: F64) {
  spec lift = needed / (1.0 - share) - start
  spec rise = gravity / 2.0 * share
  spec top = start + gravity / 2.0 * t * share

  require 0.0 <= start <= 5000.0,
    1e-5 <= share <= 0.99991,
    100.0 <= needed <= 5200.0,
    1e-11 <= t <= 4.6
  require gravity / 2.0 * t * share >= 1e-7 * start

  claim if lift <= rise * t * (1.0 - 1.3e-7) { (1.0 - share) * top >= needed * (1.0 + 2e-15) }
  claim if lift >= rise * t * (1.0 + 1.3e-7) { (1.0 - share) * top <= needed * (1.0 - 2e-15) }
}

pub proof fn clearing_divides(ball: Ball, height: Height, t: F64, time: F32) {
  spec limit = ball.time_to_clear(height)

  require identical(squared_time(ball.e(), ball.d()), some(t)), is_squared_time(time)

  claim if time >= limit and t >= F64(time) * (1.0 + 2e-7) { ball.clears(height) }
  claim if time <= limit and t <= F64(time) * (1.0 - 2e-7) { not ball.clears(height) }

  share = ball.contact.share_before_net(ball.y)
  ball_is_in_range(ball)
  flight_lifts_enough(ball, t)
  clearing_in_numbers(ball.contact, share, height, t)
  times_keep_order(time, limit)
  times_keep_order(limit, time)
  arcs.height_is_rounded_sharply(ball.contact, ball.speed, ball.x, ball.y, height)
}

proof fn times_keep_order(a: F32, b: F32) {
  require is_squared_time(a), is_squared_time(b)

  claim if a <= b {
    F64(a) * (1.0 + 2e-7) <= F64(b) * (1.0 + 2e-7)
      and F64(a) * (1.0 - 2e-7) <= F64(b) * (1.0 - 2e-7)
  }
}

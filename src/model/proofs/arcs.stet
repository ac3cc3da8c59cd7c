part of arcs

// The energy that a ball needs to cover a distance in a time. Both are given as their squares.
pub spec fn energy_for(d: F64, t: F64) -> F64 { t * (gravity * gravity / 4.0) + d / t }

// The time that's found solves the arc's equation, and is its smaller root.
pub proof fn time_is_the_flat_root(e: F64, d: F64, t: F64) {
  require 1.0 <= e <= 1.1e10,
    1.0 <= d <= max_squared_distance,
    identical(squared_time(e, d), some(t))

  claim (energy_for(d, t) - e).abs() <= e * 1e-14
  claim gravity * gravity / 4.0 * t * t <= d * (1.0 + 1e-14)
  claim 1e-11 <= t <= 4.6
}

pub proof fn arc_is_in_range(contact: Contact, speed: ShotSpeed, y: Center) {
  claim 1.0 <= contact.energy(speed) <= 1.1e10
  claim 0.0 <= contact.share_before_net(y) <= 0.99991
}

pub proof fn share_is_never_tiny(contact: Contact, y: Center) {
  claim is_share(contact.share_before_net(y))
}

pub spec fn is_share(share: F64) -> Bool {
  0.0 <= share <= 0.99991 and (share == 0.0 or share >= 1e-5)
}

proof fn height_is_in_range(contact: Contact, share: F64, t: F64) {
  require 0.0 <= share <= 0.99991, 0.0 <= t <= 4.6

  claim 0.0 <= contact.height_at_net(share, t) <= 10_800.0
}

// Among flat arcs, one that's clearly quicker takes more energy.
proof fn quicker_takes_more(d: F64, a: F64, b: F64) {
  require 1.0 <= d <= 6e8, 1e-13 <= a <= b * 0.99997, 1e-13 <= b <= 101.0
  require gravity * gravity / 4.0 * b * b <= d * (1.0 + 1e-11)

  claim energy_for(d, b) * (1.0 + 1e-10) <= energy_for(d, a)

  spec pull = gravity * gravity / 4.0
  prove d / (a * b) * 0.999972 - pull >= 0.0
  prove (b * 0.999971 - a) * (d / (a * b) * 0.999972 - pull) >= 0.0
  prove (b - a) * (d / (a * b) * 0.999972 - pull) >= 0.0
  prove d / a >= d / b * 1.00003
  prove pull * b <= d / b * 1.001
}

proof fn throw_has_the_distance(throw: Throw) {
  spec d = F64(throw.contact.squared_distance(throw.x, throw.y))
  claim 0.5 <= throw.squared_distance() <= 1e9
  claim (throw.squared_distance() - d).abs() <= d * 1e-14

  contact = throw.contact
  squares_convert(throw.x - contact.x.units, throw.y + contact.off_net.units, contact.height.units)
}

pub proof fn squares_convert(a: Int, b: Int, c: Int) {
  spec whole = F64(a * a + b * b + c * c)

  require -20_000 <= a <= 20_000, 1 <= b <= 20_000, 0 <= c <= 20_000

  claim (F64(a) * F64(a) + F64(b) * F64(b) + F64(c) * F64(c) - whole).abs() <= whole * 1e-14
}

pub proof fn square_converts(a: Int) {
  require -40_000 <= a <= 40_000

  claim 0 <= a * a <= 1_600_000_000
  claim (F64(a) * F64(a) - F64(a * a)).abs() <= F64(a * a) * 1e-15
}

// A throw's speed is in the arc's equation.
proof fn throw_has_the_energy(throw: Throw, speed: ShotSpeed) {
  spec e = throw.contact.energy(speed)
  spec d = F64(throw.contact.squared_distance(throw.x, throw.y))
  spec error = (energy_for(d, throw.seconds * throw.seconds) - e).abs()

  require 1e-6 <= throw.seconds <= 10.0

  claim if throw.is_at(speed) { error <= e * 2e-12 }
  claim if error <= e * 1e-13 { throw.is_at(speed) }

  throw_has_the_distance(throw)
}

proof fn throw_crosses_alike(throw: Throw) {
  spec share = throw.contact.share_before_net(throw.y)
  spec center_height = throw.contact.height_at_net(share, throw.seconds * throw.seconds)

  require 1e-6 <= throw.seconds <= 10.0

  claim -1e6 <= throw.net_height() <= 1e6, -1e6 <= center_height <= 1e6
  claim (throw.net_x() - F64(throw.contact.net_x(throw.x, share))).abs() <= 0.501 by {
    start = F64(throw.contact.x.units)
    net_x_is_near(throw.contact, throw.x, share)
    prove (throw.net_x() - (start + throw.across() * share)).abs() <= 1e-7
    prove ((throw.across() - (F64(throw.x) - start)) * share).abs() <= 1e-7
  }

  claim (throw.net_height() + F64(ball_radius_mm) - center_height).abs() <= 1e-5

  arc_is_in_range(throw.contact, 1, throw.y)
  prove (throw.seconds_to_net() / throw.seconds - share).abs() <= 1e-14
}

proof fn arc_is_real(contact: Contact, speed: ShotSpeed, x: Coordinate, y: Center) {
  spec e = contact.energy(speed)
  spec d = F64(contact.squared_distance(x, y))
  claim if flat_arc(contact, speed, x, y) is some(arc) {
    squared_time(e, d) is some(t)
      and is_throw_of(Throw { contact, x, y, seconds: t.sqrt() }, speed, arc)
  }

  if squared_time(e, d) is some(t) {
    throw = Throw { contact, x, y, seconds: t.sqrt() }
    share = contact.share_before_net(y)
    time_is_the_flat_root(e, d, t)
    root_squares_back(e, d, t, throw.squared_distance())
    height_squares_back(contact, share, t)
    arc_is_rounded(contact, speed, x, y)
    prove throw.is_at(speed) by { throw_has_the_energy(throw, speed) }
    prove throw.is_flatter_than(1.0 + 1e-12) by { throw_has_the_distance(throw) }
    throw_crosses_alike(throw)
    if flat_arc(contact, speed, x, y) is some(arc) {
      heights_chain(
        throw.net_height(),
        contact.height_at_net(share, t.sqrt() * t.sqrt()),
        contact.height_at_net(share, t),
        arc.net_height,
      )
      time_is_rounded_down(throw.seconds, arc.time)
    }
  }
}

proof fn time_is_rounded_down(seconds: F64, time: FlightTime) {
  require 1e-6 <= seconds <= 10.0, F64(time) <= seconds * 1000.0 <= F64(time) + 1.000_000_000_01

  claim -0.001 <= 1000.0 * seconds - F64(time) <= 1.001
}

proof fn heights_chain(real: F64, from_root: F64, solved: F64, rounded: FlightHeight) {
  require -1e6 <= real <= 1e6, -1e6 <= from_root <= 1e6, 0.0 <= solved <= 10_800.0
  require (real + F64(ball_radius_mm) - from_root).abs() <= 1e-5
  require (F64(rounded) + F64(ball_radius_mm) - solved).abs() <= 0.5 + 1e-10

  claim if (from_root - solved).abs() <= 1e-6 { (real - F64(rounded)).abs() <= 0.501 }
  claim if solved >= from_root - 0.3 { F64(rounded) >= real - 0.9 }
}

proof fn root_squares_back(e: F64, d: F64, t: F64, about_d: F64) {
  spec drop = gravity * t.sqrt() * t.sqrt() / 2.0

  require 1.0 <= e <= 1.1e10, 1.0 <= d <= max_squared_distance, 1e-11 <= t <= 4.6
  require (energy_for(d, t) - e).abs() <= e * 1e-14
  require gravity * gravity / 4.0 * t * t <= d * (1.0 + 1e-14)

  claim 1e-6 <= t.sqrt() <= 10.0
  claim (energy_for(d, t.sqrt() * t.sqrt()) - e).abs() <= e * 1e-13
  claim if (about_d - d).abs() <= d * 1e-14 and 0.0 <= about_d <= 1e9 {
    drop * drop <= (1.0 + 1e-12) * (1.0 + 1e-12) * about_d
  }
}

proof fn height_squares_back(contact: Contact, share: F64, t: F64) {
  require 0.0 <= share <= 0.99991, 1e-11 <= t <= 4.6

  claim (contact.height_at_net(share, t.sqrt() * t.sqrt()) - contact.height_at_net(share, t)).abs()
    <= 1e-6
}

pub proof fn arc_is_rounded(contact: Contact, speed: ShotSpeed, x: Coordinate, y: Center) {
  spec e = contact.energy(speed)
  spec d = F64(contact.squared_distance(x, y))
  claim (flat_arc(contact, speed, x, y) is none) == (squared_time(e, d) is none)
  claim if flat_arc(contact, speed, x, y) is some(arc) and squared_time(e, d) is some(t) {
    height = contact.height_at_net(contact.share_before_net(y), t)
    0.0 <= height <= 10_800.0
      and (F64(arc.net_height) + F64(ball_radius_mm) - height).abs() <= 0.5 + 1e-10
      and F64(arc.time) <= t.sqrt() * 1000.0 <= F64(arc.time) + 1.000_000_000_01
  }

  if squared_time(e, d) is some(t) {
    arc_is_in_range(contact, speed, y)
    time_is_the_flat_root(e, d, t)
    height_is_in_range(contact, contact.share_before_net(y), t)
  }
}

spec fn is_throw_of(throw: Throw, speed: ShotSpeed, arc: Arc) -> Bool {
  net_x = throw.contact.net_x(throw.x, throw.contact.share_before_net(throw.y))
  throw.is_at(speed)
    and throw.is_flatter_than(1.0 + 1e-12)
    and -0.001 <= 1000.0 * throw.seconds - F64(arc.time) <= 1.001
    and (throw.net_x() - F64(net_x)).abs() <= 0.501
    and (throw.net_height() - F64(arc.net_height)).abs() <= 0.501
}

// Any time that solves the arc's equation, and is clearly its smaller root, is the one that's
// found.
proof fn flat_root_is_found(e: F64, d: F64, real: F64) {
  require 1.0 <= e <= 1.1e10, 1.0 <= d <= max_squared_distance, 1e-13 <= real <= 101.0
  require (energy_for(d, real) - e).abs() <= e * 2e-12
  require gravity * gravity / 4.0 * real * real <= d * 0.99981

  claim squared_time(e, d) is some(t) and t >= real * 0.99997

  prove d / real * 0.99982 - gravity * gravity / 4.0 * real >= 0.0
  prove d / real - gravity * gravity / 4.0 * real >= e * 5e-5
  prove (d / real - gravity * gravity / 4.0 * real) * (d / real - gravity * gravity / 4.0 * real)
    >= e * e * 2e-9
  prove energy_for(d, real) * energy_for(d, real) <= e * e * (1.0 + 1e-11)
  prove e * e - gravity * gravity * d >= 0.0

  if squared_time(e, d) is some(t) {
    time_is_the_flat_root(e, d, t)
    if t <= real * 0.99997 { quicker_takes_more(d, t, real) }
  }
}

proof fn clearly_flat(d: F64, about_d: F64, seconds: F64) {
  spec drop = gravity * seconds * seconds / 2.0

  require 1.0 <= d <= 6e8, 0.5 <= about_d <= 1e9, (about_d - d).abs() <= d * 1e-14
  require 1e-6 <= seconds <= 10.0, drop * drop <= 0.9999 * 0.9999 * about_d

  claim gravity * gravity / 4.0 * (seconds * seconds) * (seconds * seconds) <= d * 0.99981
}

proof fn height_follows_time(contact: Contact, share: F64, t: F64, real: F64) {
  require 0.0 <= share <= 0.99991, 0.0 <= t <= 4.6, 0.0 <= real <= 101.0, t >= real * 0.99997

  claim contact.height_at_net(share, t) >= contact.height_at_net(share, real) - 0.3

  prove (share - 0.5) * (share - 0.5) >= 0.0
}

proof fn real_arc_is_found(throw: Throw, speed: ShotSpeed, net: Height) {
  spec contact = throw.contact
  claim if throw.is_at(speed) and throw.is_flatter_than(0.9999) and throw.clears(net) {
    is_between_antennas(contact.net_x(throw.x, contact.share_before_net(throw.y)))
      and flat_arc(contact, speed, throw.x, throw.y) is some(arc)
      and arc.net_height >= net.units
  }

  if throw.is_at(speed) and throw.is_flatter_than(0.9999) and throw.clears(net) {
    (e, d) = (contact.energy(speed), F64(contact.squared_distance(throw.x, throw.y)))
    arc_is_in_range(contact, speed, throw.y)
    (share, real) = (contact.share_before_net(throw.y), throw.seconds * throw.seconds)
    prove 104.4 <= F64(contact.net_x(throw.x, share)) <= 7895.6 by { throw_crosses_alike(throw) }
    prove squared_time(e, d) is some(t) and t >= real * 0.99997 by {
      throw_has_the_distance(throw)
      throw_has_the_energy(throw, speed)
      clearly_flat(d, throw.squared_distance(), throw.seconds)
      flat_root_is_found(e, d, real)
    }

    arc_is_rounded(contact, speed, throw.x, throw.y)
    if squared_time(e, d) is some(t) and flat_arc(contact, speed, throw.x, throw.y) is some(arc) {
      time_is_the_flat_root(e, d, t)
      height_follows_time(contact, share, t, real)
      prove F64(arc.net_height) >= throw.net_height() - 0.9 and throw.net_height() <= 1e6 by {
        throw_crosses_alike(throw)
        heights_chain(
          throw.net_height(),
          contact.height_at_net(share, real),
          contact.height_at_net(share, t),
          arc.net_height,
        )
      }

      whole_numbers_are_apart(arc.net_height, throw.net_height(), net.units)
    }
  }
}

proof fn whole_numbers_are_apart(above: Int, between: F64, below: Int) {
  require -20_000 <= above <= 20_000, -20_000 <= below <= 20_000
  require F64(below) <= between <= 1e6, F64(above) >= between - 0.9

  claim above >= below
}

pub proof fn height_is_rounded_sharply(
  contact: Contact,
  speed: ShotSpeed,
  x: Coordinate,
  y: Center,
  height: Height,
) {
  spec e = contact.energy(speed)
  spec d = F64(contact.squared_distance(x, y))
  spec needed = F64(height.units + ball_radius_mm) - 0.5
  claim if squared_time(e, d) is some(t) {
    center = contact.height_at_net(contact.share_before_net(y), t)
    flat_arc(contact, speed, x, y) is some(arc)
      and (if center >= needed * (1.0 + 2e-15) { arc.net_height >= height.units })
      and (if center <= needed * (1.0 - 2e-15) { arc.net_height < height.units })
  }

  if squared_time(e, d) is some(t) {
    arc_is_in_range(contact, speed, y)
    time_is_the_flat_root(e, d, t)
    rounds_sharply(
      contact.height_at_net(contact.share_before_net(y), t),
      height.units + ball_radius_mm,
    )
  }
}

proof fn rounds_sharply(number: F64, whole: Int) {
  require 0.0 <= number <= 10_800.0, 100 <= whole <= 6000

  claim if number >= (F64(whole) - 0.5) * (1.0 + 2e-15) { rounded_down(number + 0.5) >= whole }
  claim if number <= (F64(whole) - 0.5) * (1.0 - 2e-15) { rounded_down(number + 0.5) < whole }

  unfold rounded_down
}

pub proof fn net_x_is_near(contact: Contact, x: Coordinate, share: F64) {
  spec exact = F64(contact.x.units) + (F64(x) - F64(contact.x.units)) * share

  require 0.0 <= share <= 1.0

  claim (F64(contact.net_x(x, share)) - exact).abs() <= 0.5001
}

// Solves the ball's arc to a landing spot, and tests it against the net. There's no drag and no
// spin.
part proofs/arcs

import ./court { Center, Coordinate, Meters, MetersPerSecond, ball_radius_mm, side_mm }

pub const gravity = 9810.0  // In millimeters per second squared.

// These ranges are far wider than any real attack's. They keep a flight's numbers in 32-bit lanes.
pub type ContactX = Meters where -3 <= it <= 11, "must be from -3 to 11 m"
pub type OffNet = Meters where 0 <= it <= 11, "must be from 0 to 11 m"
pub type Height = Meters where 0 <= it <= 5, "must be from 0 to 5 m"
pub type ShotSpeed = MetersPerSecond where 0 < it <= 100

// Where the ball's center is as it's hit, on the attacker's side of the net.
pub data Contact { x: ContactX, off_net: OffNet, height: Height }

// The square of the speed at which a ball that's hit this fast would land.
pub inline fn Contact.energy(self, speed: ShotSpeed) -> F64 {
  F64(speed.units) * F64(speed.units) + gravity * F64(@height.units)
}

// How much of a flight to this y is on the attacker's side.
pub inline fn Contact.share_before_net(self, y: Coordinate) -> F64 {
  F64(@off_net.units) / (F64(y) + F64(@off_net.units))
}

// Where a ball crosses the line of the net, which may be beyond an antenna.
pub type NetX = i32 where -3000 <= it <= 11_000

// Where a ball of any speed that lands at this x crosses the net, to the nearest millimeter. It's
// between the contact and that spot, so the clamp only saves a vector loop from having a guard.
pub inline fn Contact.net_x(self, x: Coordinate, before_net: F64) -> NetX {
  exact = F64(@x.units) + (F64(x) - F64(@x.units)) * before_net
  i32((exact + 0.5).floor().to_int_clamped(-3000, 11_000))
}

// A flat arc lasts at most as long as a fall over the same distance. From the farthest contact to
// the far corner that's 2.15 s, and such an arc peaks under 11 m.
pub const max_flight_ms = 2200
const max_height_mm = 11_000
pub const max_squared_distance = 507_000_000

pub type FlightTime = i32 where 0 <= it <= max_flight_ms
pub type FlightHeight = i32 where -ball_radius_mm <= it <= max_height_mm

// A ball that clears the net between the antennas, and would land on (x, y) if nobody touched it.
pub data Flight {
  x: Coordinate,
  y: Coordinate,
  time: FlightTime,          // Rounded down, so that a player never gets time that they don't have.
  net_x: Coordinate,         // Where the ball's center crosses the net.
  net_height: FlightHeight,  // How high its underside is there.
}

// Returns none if a shot at this speed can't land there.
pub fn solve(contact: Contact, speed: ShotSpeed, net: Height, x: Coordinate, y: Center) -> Flight? {
  claim never panics

  // A ball that counts passes over the net and between the antennas.
  claim if result is some(flight) {
    (flight.x, flight.y) == (x, y)
      and flight.net_height >= net.units
      and ball_radius_mm <= flight.net_x <= side_mm - ball_radius_mm
  }

  // It doesn't fall short: its numbers are those of a real flight at this speed, rounded.
  claim if result is some(flight) {
    any seconds: F64 {
      throw = Throw { contact, x, y, seconds }
      throw.is_at(speed) and throw.is_flatter_than(1.0 + 1e-12) and throw.rounds_to(flight)
    }
  } by {
    arc_is_real(contact, speed, x, y)
  }

  // No real flight is dropped, unless it's within a hair of the farthest that its speed can go.
  claim every seconds: F64 {
    throw = Throw { contact, x, y, seconds }
    if throw.is_at(speed) and throw.is_flatter_than(0.9999) and throw.clears(net) {
      result is not none
    }
  } by {
    real_arc_is_found(Throw { contact, x, y, seconds }, speed, net)
  }

  arc = try flat_arc(contact, speed, x, y)
  net_x = contact.net_x(x, contact.share_before_net(y))

  // As it crosses the net, the whole ball has to be above the tape and between the antennas.
  if arc.net_height < net.units or not is_between_antennas(net_x) { return none }
  Flight { x, y, time: arc.time, net_x, net_height: arc.net_height }
}

pub inline fn is_between_antennas(net_x: NetX) -> Bool {
  (net_x >= ball_radius_mm) & (net_x <= side_mm - ball_radius_mm)
}

// A flight that hasn't been tested against the net.
pub data Arc { time: FlightTime, net_height: FlightHeight }

// Returns none if the shot falls short.
pub fn flat_arc(contact: Contact, speed: ShotSpeed, x: Coordinate, y: Center) -> Arc? {
  claim never panics

  time_squared = try squared_time(contact.energy(speed), F64(contact.squared_distance(x, y)))
  proof arc_is_in_range(contact, speed, y)
  proof time_is_the_flat_root(
    contact.energy(speed),
    F64(contact.squared_distance(x, y)),
    time_squared,
  )
  proof height_is_in_range(contact, contact.share_before_net(y), time_squared)
  center_height = contact.height_at_net(contact.share_before_net(y), time_squared)
  Arc {
    time: FlightTime(rounded_down(time_squared.sqrt() * 1000.0)),
    net_height: FlightHeight(rounded_down(center_height + 0.5) - ball_radius_mm),
  }
}

// Of the straight line from the contact to a landing spot.
pub fn Contact.squared_distance(self, x: Coordinate, y: Center) -> Int {
  claim 1 <= result <= max_squared_distance

  (across, along) = (x - @x.units, y + @off_net.units)
  across * across + along * along + @height.units * @height.units
}

// A ball hit at speed v from height h lands r away after t seconds if r² + (gt²/2 - h)² = (vt)².
// That's a quadratic in t², and its smaller root is the flatter arc.
pub fn squared_time(energy: F64, squared_distance: F64) -> F64? {
  discriminant = energy * energy - gravity * gravity * squared_distance
  if discriminant < 0.0 { return none }
  2.0 * squared_distance / (energy + discriminant.sqrt())  // This form has no cancellation.
}

// Of the ball's center.
pub fn Contact.height_at_net(self, before_net: F64, time_squared: F64) -> F64 {
  (1.0 - before_net) * (F64(@height.units) + gravity / 2.0 * time_squared * before_net)
}

fn rounded_down(number: F64) -> Int {
  require 0.0 <= number <= 20_000.0

  claim F64(result) <= number <= F64(result) + 1.000_000_000_01

  number.floor().to_int() else panic("the number is in range")
}

// What the claims measure `solve` against: the one parabola that leaves the contact and lands on
// (x, y) after this long. It's worked forward from the launch, so it solves nothing.
spec data Throw { contact: Contact, x: Coordinate, y: Center, seconds: F64 }

spec fn Throw.across(self) -> F64 { F64(@x - @contact.x.units) }
spec fn Throw.along(self) -> F64 { F64(@y + @contact.off_net.units) }
spec fn Throw.height(self) -> F64 { F64(@contact.height.units) }
spec fn Throw.upward_speed(self) -> F64 { gravity * @seconds / 2.0 - @height() / @seconds }

// Whether it's launched at this speed, as nearly as F64s can tell.
spec fn Throw.is_at(self, speed: ShotSpeed) -> Bool {
  (sideways, forward, upward) = (@across() / @seconds, @along() / @seconds, @upward_speed())
  wanted = F64(speed.units) * F64(speed.units)
  error = sideways * sideways + forward * forward + upward * upward - wanted
  1e-6 <= @seconds <= 10.0 and error.abs() <= 1e-12 * (wanted + gravity * @height())
}

// Whether gravity pulls it down by at most this share of the distance that it covers. That's less
// than 1 for the flatter of a speed's two arcs, and 1 where they meet, at the end of its range.
spec fn Throw.is_flatter_than(self, share: F64) -> Bool {
  drop = gravity * @seconds * @seconds / 2.0
  drop * drop <= share * share * @squared_distance()
}

spec fn Throw.squared_distance(self) -> F64 {
  @across() * @across() + @along() * @along() + @height() * @height()
}

spec fn Throw.seconds_to_net(self) -> F64 { F64(@contact.off_net.units) / (@along() / @seconds) }

spec fn Throw.net_x(self) -> F64 {
  F64(@contact.x.units) + @across() / @seconds * @seconds_to_net()
}

spec fn Throw.net_height(self) -> F64 {
  time = @seconds_to_net()
  @height() + @upward_speed() * time - gravity * time * time / 2.0 - F64(ball_radius_mm)
}

spec fn Throw.clears(self, net: Height) -> Bool {
  @net_height() >= F64(net.units)
    and F64(ball_radius_mm) <= @net_x() <= F64(side_mm - ball_radius_mm)
}

spec fn Throw.rounds_to(self, flight: Flight) -> Bool {
  -0.001 <= 1000.0 * @seconds - F64(flight.time) <= 1.001
    and (@net_x() - F64(flight.net_x)).abs() <= 0.501
    and (@net_height() - F64(flight.net_height)).abs() <= 0.501
}

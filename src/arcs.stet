// Solves the ball's arc to a landing spot, and tests it against the net. There's no drag and no
// spin.
import ./court { Coordinate, Meters, MetersPerSecond, ball_radius_mm, side_mm }

pub const gravity = 9810.0  // In millimeters per second squared.

// These ranges are far wider than any real attack's. They keep a flight's numbers in 32-bit lanes.
pub type ContactX = Meters where -3 <= it <= 11, "must be from -3 to 11 m"
pub type OffNet = Meters where 0 <= it <= 11, "must be from 0 to 11 m"
pub type Height = Meters where 0 <= it <= 5, "must be from 0 to 5 m"
pub type ShotSpeed = MetersPerSecond where 0 < it <= 100

// Where the ball's center is as it's hit, on the attacker's side of the net.
pub data Contact { x: ContactX, off_net: OffNet, height: Height }

// The square of the speed at which a ball that's hit this fast would land.
pub inline fn Contact.energy(self, speed: ShotSpeed) -> F64 {
  F64(speed.units) * F64(speed.units) + gravity * F64(@height.units)
}

// How much of a flight to this y is on the attacker's side.
pub inline fn Contact.share_before_net(self, y: Coordinate) -> F64 {
  F64(@off_net.units) / (F64(y) + F64(@off_net.units))
}

// Where a ball of any speed that lands at this x crosses the net, to the nearest millimeter.
pub inline fn Contact.net_x(self, x: Coordinate, before_net: F64) -> F64 {
  (F64(@x.units) + (F64(x) - F64(@x.units)) * before_net + 0.5).floor()
}

// A flat arc lasts at most as long as a fall over the same distance. From the farthest contact to
// the far corner that's 2.15 s, and such an arc peaks under 11 m.
pub const max_flight_ms = 2200
const max_height_mm = 11_000

pub type FlightTime = i32 where 0 <= it <= max_flight_ms
pub type FlightHeight = i32 where 0 <= it <= max_height_mm

// A ball that clears the net between the antennas, and would land on (x, y) if nobody touched it.
pub data Flight {
  x: Coordinate,
  y: Coordinate,
  time: FlightTime,          // Rounded down, so that a player never gets time that they don't have.
  net_x: Coordinate,         // Where the ball's center crosses the net.
  net_height: FlightHeight,  // How high its underside is there.
}

// An arc as it was solved. One that doesn't exist has NaNs, which fail every test of the net.
data Arc { time: F64, net_x: F64, net_height: F64 }

// Returns none if a shot at this speed can't land there.
pub fn solve(
  contact: Contact,
  speed: ShotSpeed,
  net: Height,
  x: Coordinate,
  y: Coordinate,
) -> Flight? {
  arc = flat_arc(contact, speed, x, y)
  if not clears_net(arc, net) { return none }
  Flight {
    x,
    y,
    time: FlightTime(whole(arc.time)),
    net_x: Coordinate(whole(arc.net_x)),
    net_height: FlightHeight(whole(arc.net_height)),
  }
}

// A ball hit at speed v from height h lands r away after t seconds if r² + (gt²/2 - h)² = (vt)².
// That's a quadratic in t², and its smaller root is the flatter arc.
inline fn flat_arc(contact: Contact, speed: ShotSpeed, x: Coordinate, y: Coordinate) -> Arc {
  height = F64(contact.height.units)
  across = F64(x) - F64(contact.x.units)
  along = F64(y) + F64(contact.off_net.units)
  distance_squared = across * across + along * along + height * height
  energy = contact.energy(speed)
  root = (energy * energy - gravity * gravity * distance_squared).sqrt()  // NaN if it's too far.
  time_squared = 2.0 * distance_squared / (energy + root)  // This form has no cancellation.

  before_net = contact.share_before_net(y)
  center_height = (1.0 - before_net) * (height + gravity / 2.0 * time_squared * before_net)
  Arc {
    time: (time_squared.sqrt() * 1000.0).floor(),
    net_x: contact.net_x(x, before_net),
    net_height: (center_height + 0.5).floor() - F64(ball_radius_mm),
  }
}

// The whole ball has to pass over the tape and between the antennas.
inline fn clears_net(arc: Arc, net: Height) -> Bool {
  (arc.net_height >= F64(net.units))
    & (arc.net_x >= F64(ball_radius_mm))
    & (arc.net_x <= F64(side_mm - ball_radius_mm))
}

// The same test of a `net_x`, for vector loops. An F32 holds any of them exactly.
pub inline fn is_between_antennas(net_x: F32) -> Bool {
  (net_x - side_mm / 2).abs() <= side_mm / 2 - ball_radius_mm
}

fn whole(number: F64) -> Int {
  number.to_int() else panic("an arc that clears the net is finite")
}

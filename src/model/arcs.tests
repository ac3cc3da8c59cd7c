import sim
import ./court { CellSize, Grid }

const meter_grid = Grid { cell_size: 1 }

fn solve_grid(contact: Contact, speed: ShotSpeed, net: Height, grid: Grid) -> List<Flight?> {
  centers = grid.centers()
  centers.flat_map(y => centers.map(x => solve(contact, speed, net, x, y)))
}

// In meters and seconds.
data PlainArc { time: F64, net_x: F64, net_height: F64 }

// The textbook way: find the lower launch angle, and follow the ball to the net.
fn plain_arc(contact: Contact, speed: F64, x: F64, y: F64) -> PlainArc? {
  g = 9.81
  (across, along) = (x - F64(contact.x), y + F64(contact.off_net))
  range = across.hypot(along)
  under_root = speed.powi(4) - g * (g * range * range - 2.0 * F64(contact.height) * speed * speed)
  if under_root < 0.0 { return none }
  angle = ((speed * speed - under_root.sqrt()) / (g * range)).atan()
  bearing = across.atan2(along)
  ground_speed = speed * angle.cos()
  to_net = F64(contact.off_net) / (ground_speed * bearing.cos())
  PlainArc {
    time: range / ground_speed,
    net_x: F64(contact.x) + ground_speed * bearing.sin() * to_net,
    net_height: F64(contact.height)
      + speed * angle.sin() * to_net
      - g * to_net * to_net / 2.0
      - 0.105,
  }
}

// Places are rounded to the nearest millimeter, and times down to a millisecond.
fn expect_plain_arcs(contact: Contact, speed: ShotSpeed, net: Height, cell_size: CellSize) {
  half_mm = 0.000_501
  per_side = 8000 / cell_size.units
  flights = solve_grid(contact, speed, net, Grid { cell_size })
  expect flights.size == per_side * per_side
  for cell, solved in flights {
    x = (F64(cell % per_side) + 0.5) * F64(cell_size)
    y = (F64(cell / per_side) + 0.5) * F64(cell_size)
    arc = plain_arc(contact, F64(speed), x, y) else {
      expect solved is none
      continue
    }

    clearance = min(arc.net_height - F64(net), min(arc.net_x - 0.105, 7.895 - arc.net_x))
    if clearance.abs() > half_mm { expect (solved is not none) == (clearance > 0.0) }
    flight = solved else continue
    expect F64(flight.x) == (x * 1000.0).round() and F64(flight.y) == (y * 1000.0).round()
    expect (F64(flight.time) + 0.5).is_near(arc.time * 1000.0, 0.501)
    expect (F64(flight.net_x) / 1000.0).is_near(arc.net_x, half_mm)
    expect (F64(flight.net_height) / 1000.0).is_near(arc.net_height, half_mm)
  }
}

test "any arcs match the textbook's" (contact: Contact, speed: ShotSpeed, net: Height) {
  expect_plain_arcs(contact, speed, net, 0.8)
}

test "likely arcs match the textbook's" (_run: u8) {
  contact = Contact {
    x: Meters.units(Sim.below(9000) - 500),
    off_net: Meters.units(Sim.below(2500)),
    height: Meters.units(2400 + Sim.below(1100)),
  }

  speed = MetersPerSecond.units(3000 + Sim.below(22_000))
  expect_plain_arcs(contact, speed, sim.one_of<Height>([2.24, 2.43]), 0.32)
}

test "the longest and highest arcs fit their lanes" {
  contact = Contact { x: each(-3, 4, 11), off_net: each(0, 5, 11), height: each(0, 5) }
  for tenths in 100..160 {
    expect_plain_arcs(contact, MetersPerSecond.units(tenths * 100), 0, 1)
  }
}

test "a level hit lands when a dropped ball would" {
  // A fall of 4.905 m takes 1 s. The ball is a hair slow, so it's aimed just above level.
  flights = solve_grid(Contact { x: 0.5, off_net: 1, height: 4.905 }, 7.499, 2.43, meter_grid)
  expect flights[6 * 8] == Flight { x: 500, y: 6500, time: 1000, net_x: 500, net_height: 4713 }
}

test "a hard hit can't land short, and a soft one can't land deep" {
  contact = Contact { x: 4, off_net: 1, height: 3 }
  (hard, soft) =
    (solve_grid(contact, 25, 2.43, meter_grid), solve_grid(contact, 6, 2.43, meter_grid))
  expect hard[3 * 8 + 4] is none and hard[7 * 8 + 4] is not none
  expect soft[3 * 8 + 4] is not none and soft[7 * 8 + 4] is none
}

test "from outside the antenna, the line is out of reach" {
  flights = solve_grid(Contact { x: -0.5, off_net: 1, height: 3.2 }, 12, 2.43, meter_grid)
  expect flights[6 * 8] is none and flights[6 * 8 + 7] is not none
}

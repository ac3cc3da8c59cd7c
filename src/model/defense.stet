// What two players can do about one ball.
import ./arcs { Flight, FlightTime, Height, max_flight_ms }
import ./court { Coordinate, Meters, MetersPerSecond, Offset, Seconds, ball_radius_mm }

// These ranges are far wider than any real player's. They keep a squared range in a 32-bit lane.
pub type Reach = Meters where 0 <= it <= 3, "must be from 0 to 3 m"
pub type RunSpeed = MetersPerSecond where 0 <= it <= 15, "must be from 0 to 15 m/s"
pub type DelaySeconds = Seconds where 0 <= it <= 5, "must be from 0 to 5 s"
pub type BlockWidth = Meters where 0 <= it <= 8, "must be from 0 to 8 m"

pub const max_range_mm = 36_000  // The longest reach, and the fastest run for the longest flight.

// How far from their place a player can play a ball, in millimeters. -1 means that they can't.
pub type Range = i32 where -1 <= it <= max_range_mm

// Both players have the same reach, reaction and running speed.
pub data Team {
  reach: Reach,
  reaction: DelaySeconds,
  speed: RunSpeed,
  block_width: BlockWidth,
  block_height: Height,
  landing: DelaySeconds,  // How long after the hit the blocker is back on the sand.
}

// The blocker stands at the net, where y is 0.
pub data Position { blocker_x: Coordinate, defender_x: Coordinate, defender_y: Coordinate }

// What becomes of a ball, from best to worst for the defense.
pub type Sand = unreachable | blocked | covered | open

pub fn Team.outcome(self, position: Position, ball: Flight?) -> Sand {
  claim never panics
  claim (result is :unreachable) == (ball is none)

  // A ball is blocked if it touches the hands, and otherwise covered if it lands in a player's
  // range.
  claim if ball is some(flight) {
    is_blocked = touches_block(self, position.blocker_x, flight)
    is_played = is_in_range(self, position.defender_x, position.defender_y, flight, flight.time)
      or is_in_range(self, position.blocker_x, 0, flight, flight.time - @landing.units)
    result == if is_blocked { Sand.blocked } else if is_played { :covered } else { :open }
  }

  // Rounding never covers a ball that nobody gets to.
  claim if ball is some(flight) and result is :covered {
    gets_there(self, position.defender_x, position.defender_y, flight, flight.time)
      or gets_there(self, position.blocker_x, 0, flight, flight.time - @landing.units)
  }

  flight = ball else return :unreachable
  if (flight.net_x - position.blocker_x).abs() <= @block_range(flight.net_height) {
    return :blocked
  }

  is_dug = @digs(position.defender_x, position.defender_y, flight)
  if is_dug or @chases(position.blocker_x, flight) { :covered } else { :open }
}

fn Team.digs(self, x: Coordinate, y: Coordinate, flight: Flight) -> Bool {
  claim result == is_in_range(self, x, y, flight, flight.time)
  claim if result { gets_there(self, x, y, flight, flight.time) }

  range = @defender_range(flight.time)
  is_within(range, x, y, flight)
}

fn Team.chases(self, x: Coordinate, flight: Flight) -> Bool {
  claim result == is_in_range(self, x, 0, flight, flight.time - @landing.units)
  claim if result { gets_there(self, x, 0, flight, flight.time - @landing.units) }

  range = @blocker_range(flight.time)
  is_within(range, x, 0, flight)
}

// How far along the net from the blocker a ball at this height can cross and still touch the hands.
pub inline fn Team.block_range(self, net_height: i32) -> Range {
  if net_height < i32(@block_height.units) { @block_reach() } else { -1 }
}

pub inline fn Team.block_reach(self) -> Range { i32(@block_width.units / 2) + ball_radius_mm }

// A player reacts, runs straight at full speed, and reaches for the rest of the way.
pub inline fn Team.defender_range(self, time: FlightTime) -> Range {
  running_time = max(time - i32(@reaction.units), 0)
  i32(@reach.units) + i32(@speed.units) * running_time / 1000
}

// The blocker plays no ball while in the air, and then does as the defender does.
pub inline fn Team.blocker_range(self, time: FlightTime) -> Range {
  time_left = time - i32(@landing.units)
  range = @defender_range(max(time_left, 0))
  if time_left >= 0 { range } else { -1 }
}

const max_gap_mm = 12_000  // More than the court's diagonal.

// Milliseconds after the hit. A wait that's longer than any flight stands for all longer ones.
pub type Wait = i32 where 0 <= it <= 5000 + max_flight_ms + 1

// The first whole millisecond at which `defender_range` takes in a spot this far off.
pub inline fn Team.time_to_reach(self, across: Offset, along: Offset) -> Wait {
  claim every time in 0..=max_flight_ms { (time >= result) == @reaches(across, along, time) }

  run = root_rounded_up(across * across + along * along) - i32(@reach.units)
  time = i32(@reaction.units) + @time_to_run(run)
  if run > 0 { time } else { 0 }
}

// An F32 can't hold every square, but the whole number nearest its root is right or one too low.
inline fn root_rounded_up(square: i32) -> i32 {
  require 0 <= square <= max_gap_mm * max_gap_mm

  claim 0 <= result <= max_gap_mm + 1
  claim result * result >= square
  claim result == 0 or (result - 1) * (result - 1) < square

  nearest = i32((F32(square).sqrt() + 0.5).to_int_clamped(0, max_gap_mm))
  proof if square > 0 { nearest_root_is_near(square, nearest) }
  nearest + i32(nearest * nearest < square)
}

// Vectors can't divide integers, so this rounds a quotient up in the same way.
inline fn Team.time_to_run(self, run: i32) -> i32 {
  require -3000 <= run <= max_gap_mm + 1

  claim 0 <= result <= max_flight_ms + 1
  claim if run > 0 and result <= max_flight_ms { result * @speed.units >= 1000 * run }
  claim if run > 0 { (result - 1) * @speed.units < 1000 * run }

  speed = i32(@speed.units)
  pace = 1000 / max(F32(speed), 0.1)  // One who can't run is too slow for any flight.
  nearest = i32(F32(run).mul_add(pace, 0.5).to_int_clamped(0, max_flight_ms))
  nearest + i32(nearest * speed < 1000 * run)
}

fn is_within(range: Range, x: Coordinate, y: Coordinate, flight: Flight) -> Bool {
  (across, along) = (flight.x - x, flight.y - y)
  range >= 0 and across * across + along * along <= range * range
}

// Whether any of the ball passes below the top of the hands, and between their ends.
spec fn touches_block(team: Team, blocker_x: Int, flight: Flight) -> Bool {
  flight.net_height < team.block_height.units
    and 2 * ((Int(flight.net_x) - blocker_x).abs() - ball_radius_mm) <= team.block_width.units
}

// Whether a player can get to a spot this far off within `time` milliseconds, if their range is
// rounded down to a millimeter.
pub spec fn Team.reaches(self, across: Int, along: Int, time: Int) -> Bool {
  opaque

  range = exact_range(self, time) / 1000
  time >= 0 and across * across + along * along <= range * range
}

spec fn is_in_range(team: Team, x: Int, y: Int, flight: Flight, time: Int) -> Bool {
  team.reaches(flight.x - x, flight.y - y, time)
}

// Whether a player at (x, y) can play the ball within `time` milliseconds, with no rounding.
spec fn gets_there(team: Team, x: Int, y: Int, flight: Flight, time: Int) -> Bool {
  microns = exact_range(team, time)
  (across, along) = (flight.x - x, flight.y - y)
  time >= 0 and 1_000_000 * (across * across + along * along) <= microns * microns
}

spec fn exact_range(team: Team, time: Int) -> Int {
  1000 * team.reach.units + team.speed.units * max(time - team.reaction.units, 0)
}

// The same block, with players who run, react and reach at least as well.
pub spec fn is_no_slower(faster: Team, slower: Team) -> Bool {
  faster.speed >= slower.speed
    and faster.reaction <= slower.reaction
    and faster.reach >= slower.reach
    and faster.landing <= slower.landing
    and faster.block_width == slower.block_width
    and faster.block_height == slower.block_height
}

pub proof fn faster_lets_no_ball_drop(
  faster: Team,
  slower: Team,
  position: Position,
  ball: Flight?,
) {
  require is_no_slower(faster, slower)

  claim if faster.outcome(position, ball) is :open { slower.outcome(position, ball) is :open }

  if ball is some(flight) {
    faster_reaches_farther(faster, slower, flight.time)
    squares_keep_order(slower.defender_range(flight.time), faster.defender_range(flight.time))
    squares_keep_order(slower.blocker_range(flight.time), faster.blocker_range(flight.time))
  }
}

proof fn faster_reaches_farther(faster: Team, slower: Team, time: FlightTime) {
  require is_no_slower(faster, slower)

  claim slower.defender_range(time) <= faster.defender_range(time)
  claim slower.blocker_range(time) <= faster.blocker_range(time)
}

pub proof fn nearer_is_sooner(
  team: Team,
  across: Offset,
  along: Offset,
  far_across: Offset,
  far_along: Offset,
) {
  spec later = team.time_to_reach(far_across, far_along)

  require across.abs() <= far_across.abs(), along.abs() <= far_along.abs()

  claim later > max_flight_ms or team.time_to_reach(across, along) <= later

  squares_keep_order(across.abs(), far_across.abs())
  squares_keep_order(along.abs(), far_along.abs())
}

pub proof fn range_goes_by_time(team: Team, across: Offset, along: Offset, time: FlightTime) {
  spec square = across * across + along * along
  spec needed = team.time_to_reach(across, along)
  claim (square <= team.defender_range(time) * team.defender_range(time)) == (time >= needed)
  claim (team.blocker_range(time) >= 0
      and square <= team.blocker_range(time) * team.blocker_range(time))
    == (time >= team.landing.units + needed)

  unfold team.reaches(across, along, time - team.landing.units)
}

pub proof fn outcome_goes_by_times(team: Team, position: Position, flight: Flight) {
  spec dig = team.time_to_reach(flight.x - position.defender_x, flight.y - position.defender_y)
  spec chase = team.landing.units + team.time_to_reach(flight.x - position.blocker_x, flight.y)
  spec is_at_block = (flight.net_x - position.blocker_x).abs() <= team.block_reach()
  claim team.outcome(position, flight)
    == if is_at_block and flight.net_height < team.block_height.units {
      Sand.blocked
    } else if flight.time >= dig or flight.time >= chase {
      :covered
    } else {
      :open
    }
}

proof fn nearest_root_is_near(square: i32, nearest: Int) {
  require 1 <= square <= max_gap_mm * max_gap_mm
  require nearest == (F32(square).sqrt() + 0.5).to_int_clamped(0, max_gap_mm)

  claim nearest >= 1 and (nearest - 1) * (nearest - 1) < square <= (nearest + 1) * (nearest + 1)

  prove (F64(nearest) - F64(F32(square).sqrt())).abs() <= 0.6
  prove F64(nearest + 1) * F64(nearest + 1) >= F64(square) + 0.1
  prove F64(nearest - 1) * F64(nearest - 1) <= F64(square) - 0.1

  arcs.square_converts(nearest + 1)
  arcs.square_converts(nearest - 1)
}

pub proof fn squares_keep_order(a: Int, b: Int) {
  claim if 0 <= a <= b { a * a <= b * b }
}

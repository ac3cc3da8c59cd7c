// An attack and a team, set out so that one solution of the arc answers for every shot.
//
// A faster shot gets to a cell sooner, and crosses the net lower. So each question about a ball is
// whether its flight lasts long enough, and the shots whose flights do are those below some speed.
// Speeds are compared as energies, v² + gh, and the energy that divides the shots is a *cutoff*.
part proofs/cutoffs, proofs/ranks

import ../model/arcs {
  Arc, Contact, FlightTime, Height, ShotSpeed, energy_for, gravity, max_squared_distance,
  squared_time,
}
import ../model/attack { Attack, Shot, max_shots }
import ../model/court { Center, Coordinate, ball_radius_mm, side_mm }
import ../model/defense { Position, Sand, Team }
import ../specs/play { Play }
import ./lanes { lesser }

// A cutoff is an F32, and is off by less than this share of itself. A shot that's nearer to it than
// this has to have its own arc solved.
pub const tolerance: F32 = 1e-6

pub inline fn is_near(energy: F32, cutoff: F32) -> Bool {
  (energy - cutoff).abs() <= energy * tolerance
}

// Squares of seconds that stand for no time and for forever. They keep every cutoff finite.
const at_once: F32 = 1e-20
const too_long: F32 = 200
pub const max_cutoff: F32 = 1e30

// What's the same for every cell in a row.
pub data Row {
  y: Center,
  before_net: F64,  // The share of a flight that's on the attacker's side.
  over_net: F32,    // The square of the seconds that a flight has to last to clear the net.
  over_block: F32,  // The same, to clear both the net and the block.
}

fn Row.new(attack: Attack, team: Team, y: Center) -> Row {
  (contact, before_net) = (attack.contact, attack.contact.share_before_net(y))
  Row {
    y,
    before_net,
    over_net: squared_time_to_clear(contact, before_net, attack.net),
    over_block: squared_time_to_clear(contact, before_net, max(attack.net, team.block_height)),
  }
}

pub type Obstacle = net | block

pub inline fn Row.over(self, obstacle: Obstacle) -> F32 {
  if obstacle is :net { @over_net } else { @over_block }
}

pub type Matchup {
  pub readonly attack: Attack,
  pub readonly team: Team,
  pub readonly shots: List<Shot>,  // From slowest to fastest. A shot's rank is its place here.
  pub readonly energies: List<F32>,
  pub readonly rows: List<Row>,
  // For each rank and one more, the weight of the shots before it.
  pub readonly weights_below: List<Size>,
}
  claim @energies.size == @shots.size <= max_shots and @weights_below.size == @shots.size + 1
  claim @rows.size == @attack.grid.cells_per_side()
  claim are_ranked(@attack, @shots, @energies, @weights_below) and are_rows(@attack, @team, @rows)

pub fn Matchup.new(attack: Attack, team: Team) -> Matchup {
  claim never panics
  claim result.attack == attack and result.team == team

  shots = attack.shots.sorted_by(shot => shot.speed)
  energies = shots.map(shot => energy_of(attack.contact, shot.speed))
  rows = attack.grid.centers().map(y => Row(attack, team, y))
  weights_below = running_weights(shots)
  Matchup { attack, team, shots, energies, rows, weights_below }
}

fn running_weights(shots: [Shot]) -> List<Size> {
  require shots.size <= max_shots

  claim never panics
  claim result.size == shots.size + 1
  claim every rank in 0..=shots.size { result[rank] == shots[..rank].sum(shot => shot.weight) }

  var totals: List<Size> = [0]
  for rank, shot in shots { totals.push(totals[rank] + shot.weight) }

  totals
}

pub fn energy_of(contact: Contact, speed: ShotSpeed) -> F32 {
  claim is_energy(result)

  F32(contact.energy(speed))
}

pub fn squared_time_to_clear(contact: Contact, before_net: F64, height: Height) -> F32 {
  claim if arcs.is_share(before_net) { is_squared_time(result) }

  center_height = F64(height.units + ball_radius_mm) - 0.5  // The least that rounds up to it.
  lift = center_height / (1.0 - before_net) - F64(contact.height.units)
  rise = gravity / 2.0 * before_net  // It's 0 if the ball is hit right above the net.
  if lift <= rise * 1e-19 { return at_once }
  if lift >= rise * 100.0 { too_long } else { F32(lift / rise) }
}

pub fn Matchup.height_of(self, obstacle: Obstacle) -> Height {
  if obstacle is :net { @attack.net } else { max(@attack.net, @team.block_height) }
}

// The number of shots whose energy is below this.
pub inline fn Matchup.rank(self, cutoff: F32) -> Size {
  @energies.partition_point(energy => energy < cutoff)
}

// The weight of the shots from one rank up to another.
pub fn Matchup.weight_between(self, start: Size, end: Size) -> Int {
  @weights_below[end] - @weights_below[start]
}

// The straight line from the contact to a landing spot, in millimeters.
pub data Distance { length: F32, squared: F32 }

pub inline fn Distance.new(contact: Contact, x: Coordinate, y: Coordinate) -> Distance {
  claim if 0 < y < 8000 { result.is_of(contact.squared_distance(x, y)) }

  (across, along) = (x - i32(contact.x.units), y + i32(contact.off_net.units))
  height = i32(contact.height.units)
  squared = F32(across * across + (along * along + height * height))
  Distance { length: squared.sqrt(), squared }
}

// A shot with less energy than this falls short.
pub inline fn Distance.least_energy(self) -> F32 { F32(gravity) * @length }

// A shot with less energy than this either falls short or takes at least this long. It's the
// equation of `arcs.flat_arc`, solved for the energy. No flat arc outlasts a fall of this distance.
pub inline fn Distance.cutoff(self, squared_time: F32) -> F32 {
  possible = lesser(squared_time, @length * F32(2.0 / gravity))
  possible.mul_add(F32(gravity * gravity / 4.0), @squared / possible)
}

// When a player gets to a ball. It has room for the blocker to land, and then to react and run.
pub type ArrivalMs = i32 where 0 <= it <= 12_201

pub inline fn squared_seconds(milliseconds: ArrivalMs) -> F32 {
  claim is_squared_time(result)

  F32(milliseconds * milliseconds).mul_add(1e-6, 2 * at_once)
}

pub spec fn is_squared_time(time: F32) -> Bool { at_once <= time <= too_long }
pub spec fn is_energy(energy: F32) -> Bool { 0.5 <= energy <= 1.2e10 }
pub spec fn is_cutoff(cutoff: F32) -> Bool { 0 <= cutoff <= max_cutoff }

// Whether a shot is too far from a cutoff for rounding to have put it on the wrong side.
pub spec fn is_below(energy: F32, cutoff: F32) -> Bool {
  opaque

  is_energy(energy) and is_cutoff(cutoff) and F64(energy) * (1.0 + 7e-7) <= F64(cutoff)
}

pub spec fn is_above(energy: F32, cutoff: F32) -> Bool {
  opaque

  is_energy(energy) and is_cutoff(cutoff) and F64(cutoff) * (1.0 + 7e-7) <= F64(energy)
}

pub spec fn Distance.is_of(self, squared: Int) -> Bool {
  opaque

  1 <= squared <= max_squared_distance
    and identical(@squared, F32(squared))
    and identical(@length, @squared.sqrt())
}

pub spec fn Distance.is_sound(self) -> Bool {
  1 <= @squared <= 5.1e8 and identical(@length, @squared.sqrt())
}

// One shot at one cell, and what the plain code finds of it.
pub spec data Ball { contact: Contact, speed: ShotSpeed, x: Coordinate, y: Center }

pub spec fn Ball.energy(self) -> F32 { energy_of(@contact, @speed) }
pub spec fn Ball.squared_distance(self) -> Int { @contact.squared_distance(@x, @y) }
pub spec fn Ball.arc(self) -> Arc? { arcs.flat_arc(@contact, @speed, @x, @y) }
pub spec fn Ball.falls_short(self) -> Bool { @arc() is none }
pub spec fn Ball.lasts(self, time: Int) -> Bool { @arc() is some(arc) and arc.time >= time }

pub spec fn Ball.clears(self, height: Height) -> Bool {
  @arc() is some(arc) and arc.net_height >= height.units
}

pub spec fn Ball.time_to_clear(self, height: Height) -> F32 {
  squared_time_to_clear(@contact, @contact.share_before_net(@y), height)
}

// Every shot that doesn't go to the plain code is safely on one side of the cutoff.
pub proof fn is_near_or_clear(energy: F32, cutoff: F32) {
  claim if is_energy(energy) and is_cutoff(cutoff) and not is_near(energy, cutoff) {
    is_below(energy, cutoff) or is_above(energy, cutoff)
  }

  claim if is_below(energy, cutoff) { energy < cutoff }
  claim if is_above(energy, cutoff) { energy > cutoff }
}

pub proof fn cutoffs_are_finite(distance: Distance, squared: Int, time: F32) {
  require distance.is_of(squared), is_squared_time(time)

  claim is_cutoff(distance.cutoff(time)) and is_cutoff(distance.least_energy())
}

// The next three say that a cutoff is then right about it. The last two also cover a cutoff that
// was found for a nearer or a farther cell, or for another row.
pub proof fn short_cutoff_is_right(ball: Ball, distance: Distance) {
  require distance.is_of(ball.squared_distance())

  claim if is_below(ball.energy(), distance.least_energy()) { ball.falls_short() }
  claim if is_above(ball.energy(), distance.least_energy()) { not ball.falls_short() }

  distance_is_near(distance, ball.squared_distance(), ball.squared_distance())
  sides_in_numbers(ball.e(), distance.least_energy())
  least_energy_in_numbers(ball.e(), ball.d(), distance.squared)
}

pub proof fn time_cutoff_is_right(ball: Ball, distance: Distance, squared: Int, time: ArrivalMs) {
  spec cutoff = distance.cutoff(squared_seconds(time))

  require distance.is_of(squared)

  claim if squared <= ball.squared_distance() and is_below(ball.energy(), cutoff) {
    ball.falls_short() or ball.lasts(time)
  }

  claim if squared >= ball.squared_distance() and is_above(ball.energy(), cutoff) {
    not ball.falls_short() and not ball.lasts(time)
  }

  ball_is_in_range(ball)
  cutoff_divides_times(ball, distance, squared, squared_seconds(time))
  if squared_time(ball.e(), ball.d()) is some(t) and ball.arc() is some(arc) {
    seconds_in_numbers(t, arc.time, time)
  }
}

pub proof fn height_cutoff_is_right(
  ball: Ball,
  distance: Distance,
  squared: Int,
  height: Height,
  time: F32,
) {
  spec cutoff = distance.cutoff(time)

  require distance.is_of(squared), is_squared_time(time)

  claim if squared <= ball.squared_distance()
      and time >= ball.time_to_clear(height)
      and is_below(ball.energy(), cutoff) {
    ball.falls_short() or ball.clears(height)
  }

  claim if squared >= ball.squared_distance()
      and time <= ball.time_to_clear(height)
      and is_above(ball.energy(), cutoff) {
    not ball.falls_short() and not ball.clears(height)
  }

  cutoff_divides_times(ball, distance, squared, time)

  if squared_time(ball.e(), ball.d()) is some(t) { clearing_divides(ball, height, t, time) }
}

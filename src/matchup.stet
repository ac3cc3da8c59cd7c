// An attack and a team, set out so that one solution of the arc answers for every shot.
//
// A faster shot gets to a cell sooner, and crosses the net lower. So each question about a ball is
// whether its flight lasts long enough, and the shots whose flights do are those below some speed.
// Speeds are compared as energies, v² + gh, and the energy that divides the shots is a *cutoff*.
import ./arcs { Contact, Height, gravity }
import ./attack { Attack, Shot }
import ./court { Coordinate, ball_radius_mm }
import ./defense { Team }
import ./lanes { lesser }

// A cutoff is an F32, and is off by less than half this share of itself. A shot that's nearer to it
// than this has to have its own arc solved.
pub const tolerance: F32 = 1e-6

pub inline fn is_near(energy: F32, cutoff: F32) -> Bool {
  (energy - cutoff).abs() <= energy * tolerance
}

// What's the same for every cell in a row.
pub data Row {
  y: Coordinate,
  before_net: F64,  // The share of a flight that's on the attacker's side.
  over_net: F32,    // The square of the seconds that a flight has to last to clear the net.
  over_block: F32,  // The same, to clear both the net and the block.
}

pub type Obstacle = net | block

pub inline fn Row.over(self, obstacle: Obstacle) -> F32 {
  if obstacle is :net { @over_net } else { @over_block }
}

pub type Matchup {
  pub readonly attack: Attack,
  pub readonly team: Team,
  pub readonly shots: List<Shot>,  // From slowest to fastest. A shot's rank is its place here.
  pub readonly energies: List<F32>,
  pub readonly rows: List<Row>,
  // For each rank and one more, the weight of the shots before it.
  pub readonly weights_below: List<Size>,
}

pub fn Matchup.new(attack: Attack, team: Team) -> Matchup {
  Attack { contact, shots, net, grid } = attack
  sorted = shots.sorted_by(shot => shot.speed)
  var weights_below: List<Size> = [0]
  for rank, shot in sorted { weights_below.push(weights_below[rank] + shot.weight) }
  rows = grid.centers().map(y => {
    before_net = contact.share_before_net(y)
    Row {
      y,
      before_net,
      over_net: squared_time_to_clear(contact, before_net, net),
      over_block: squared_time_to_clear(contact, before_net, max(net, team.block_height)),
    }
  })

  energies = sorted.map(shot => F32(contact.energy(shot.speed)))
  Matchup { attack, team, shots: sorted, energies, rows, weights_below }
}

// It's infinite if the ball is hit right above the net, and too low.
fn squared_time_to_clear(contact: Contact, before_net: F64, height: Height) -> F32 {
  center_height = F64(height.units + ball_radius_mm) - 0.5  // The least that rounds up to it.
  lift = center_height / (1.0 - before_net) - F64(contact.height.units)
  F32(max(lift / (gravity / 2.0 * before_net), 0.0))
}

// The number of shots whose energy is below this.
pub inline fn Matchup.rank(self, cutoff: F32) -> Size {
  @energies.partition_point(energy => energy < cutoff)
}

// The weight of the shots from one rank up to another.
pub fn Matchup.weight_between(self, start: Size, end: Size) -> Int {
  @weights_below[end] - @weights_below[start]
}

pub fn Matchup.total_weight(self) -> Int { @weights_below[@shots.size] }

// The straight line from the contact to a landing spot, in millimeters.
pub data Distance { length: F32, squared: F32 }

pub inline fn Distance.new(contact: Contact, x: Coordinate, y: Coordinate) -> Distance {
  (across, along) = (x - i32(contact.x.units), y + i32(contact.off_net.units))
  height = i32(contact.height.units)
  squared = F32(across * across + (along * along + height * height))
  Distance { length: squared.sqrt(), squared }
}

// A shot with less energy than this falls short.
pub inline fn Distance.least_energy(self) -> F32 { F32(gravity) * @length }

// A shot with less energy than this either falls short or takes at least this long. It's the
// equation of `arcs.flat_arc`, solved for the energy. No flat arc outlasts a fall of this distance.
pub inline fn Distance.cutoff(self, squared_time: F32) -> F32 {
  possible = lesser(squared_time, @length * F32(2.0 / gravity))
  possible.mul_add(F32(gravity * gravity / 4.0), @squared / possible)
}

pub inline fn squared_seconds(milliseconds: F32) -> F32 { milliseconds * milliseconds * 1e-6 }

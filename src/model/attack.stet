// Every ball that an attacker can put on the court.
import ./arcs { Contact, Flight, Height, ShotSpeed }
import ./court { Grid, MetersPerSecond }

pub const max_weight = 1_000_000

// How often a shot is hit, compared with the others.
pub type Weight = Int where 1 <= it <= max_weight

// This keeps every sum of weights within an Int. No command line holds so many.
pub const max_shots = 1_000_000
pub const max_total_weight = max_shots * max_weight

pub data Shot { speed: ShotSpeed, weight: Weight }

pub Shot is Shown {
  fn text(self) -> Text { "{@speed.text().without_trailing_zeros()}:{@weight}" }
}

// Reads SPEED:WEIGHT, or SPEED alone for a weight of 1.
pub Shot is FromText {
  misfit = "must be SPEED or SPEED:WEIGHT, with a speed above 0 and up to 100 m/s, and a whole weight from 1 to 1000000"

  fn read(text: Str) -> Shot? {
    (speed, weight) = text.cut(':')
    Shot {
      speed: try ShotSpeed.of(try MetersPerSecond.read(speed)),
      weight: try Weight.of(try (weight else "1").to_int()),
    }
  }
}

pub data Attack { contact: Contact, shots: List<Shot>, net: Height, grid: Grid }
  where shots.size <= max_shots

pub fn Attack.new(contact: Contact, shots: [Shot], net: Height, grid: Grid) -> Attack {
  Attack { contact, shots, net, grid }
}

pub fn Attack.flight(self, shot: Shot, cell: Size) -> Flight? {
  require cell < @grid.cell_count()

  claim never panics
  claim result == arcs.solve(@contact, shot.speed, @net, @grid.x_of(cell), @grid.y_of(cell))

  per_side = @grid.cells_per_side()
  arcs.solve(
    @contact,
    shot.speed,
    @net,
    @grid.center(i32(cell % per_side)),
    @grid.center(i32(cell / per_side)),
  )
}

pub fn Attack.total_weight(self) -> Int { @shots.sum(shot => shot.weight) }

expect Shot.read("7.5:3") == Shot { speed: 7.5, weight: 3 }
expect Shot.read("20") == Shot { speed: 20, weight: 1 }
expect Shot.read(each("", "0", "-5", "100.001", "nan", "20:", "20:0", "20:1.5", "20:1:1")) is none

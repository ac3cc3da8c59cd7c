// Every ball that an attacker can put on the court.
import parallel
import ./arcs { Contact, Flight, Height, ShotSpeed }
import ./court { Grid }

// How often a shot is hit, compared with the others.
pub type Weight = Int where 1 <= it <= 1_000_000

pub data Shot { speed: ShotSpeed, weight: Weight }

// A shot's flight to each cell.
pub data SolvedShot { weight: Weight, flights: List<Flight?> }

pub type Attack {
  pub readonly contact: Contact,
  pub readonly grid: Grid,
  pub readonly shots: List<SolvedShot>,
}
  claim every shot in @shots { shot.flights.size == @grid.cell_count() }

pub fn Attack.new(contact: Contact, shots: [Shot], net: Height, grid: Grid) -> Attack {
  solved = parallel.map(shots, shot => {
    SolvedShot { weight: shot.weight, flights: arcs.solve(contact, shot.speed, net, grid) }
  })

  Attack { contact, grid, shots: solved }
}

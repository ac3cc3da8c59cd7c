// Reads the command line, and any sheet that it names, into a Question.
import cli
import ../model/arcs { Contact, ContactX, Height, OffNet }
import ../model/attack { Attack, Shot, max_shots }
import ../model/court { CellSize, Coordinate, Grid, Meters, OnCourt }
import ../model/defense { BlockWidth, DelaySeconds, Reach, RunSpeed, Team }
import ../model/sheet { Name, Sheet }
import ../search/advice { Question }
import ../search/calls { Call }
import ../search/candidates { Candidates }
import ../search/stations { Stations, Step }
import ./entries

pub const default_contact = Contact { x: 1.5, off_net: 0.8, height: 3.1 }

// A hard hit, a roll shot, a deep looping shot, a cut and a poke.
const default_shots: List<Shot> = [
  Shot { speed: 20, weight: 5 },
  Shot { speed: 11, weight: 2 },
  Shot { speed: 8, weight: 1 },
  Shot { speed: 6, weight: 1 },
  Shot { speed: 4.5, weight: 1 },
]

type Spacing = Meters where 0.01 <= it <= 8, "must be from 0.01 to 8 m"

// Maps where a beach volleyball attacker can land the ball, and suggests where the blocker and the
// defender should stand. Units are meters and seconds. X is measured from the defenders' left
// sideline, and Y from the net.
pub data Options {
  contact_x: ContactX?,  // where along the net the ball is hit (1.500 by default)
  off_net: OffNet?,      // how far from the net it's hit (0.800 by default)
  height: Height?,       // how high it's hit (3.100 by default)
  // a shot's speed, and how often it's hit (20:5, 11:2, 8, 6 and 4.5 by default)
  shots: List<Shot>,
  // in place of those four, read lines of NAME X OFF-NET HEIGHT SHOT...
  sheet: cli.FileOrDash?,
  net: Height = 2.43,             // the net's height
  reach: Reach = 1,               // how far a player reaches without running
  reaction: DelaySeconds = 0.25,  // how long a player takes to start running
  run_speed: RunSpeed = 4,        // how fast a player runs
  block_width: BlockWidth = 0.6,  // how wide the blocker's hands are
  block_height: Height = 3,       // how high they reach
  landing: DelaySeconds = 0.5,    // how long after the hit the blocker lands
  cell: CellSize = 0.05,          // the side of a cell; a coarse one can miss open sand
  step: Spacing = 0.1,            // the distance between the positions that are tried
  call: Call?,                    // block toward the attacker's own sideline, or away from it
  blocker: OnCourt?,              // keep the blocker here
  defender: (OnCourt, OnCourt)?,  // keep the defender here
}
  where shots.size <= max_shots, "--shot can be given at most a million times",
    sheet is none or contact_x is none, "--sheet can't be used with --contact-x",
    sheet is none or off_net is none, "--sheet can't be used with --off-net",
    sheet is none or height is none, "--sheet can't be used with --height",
    sheet is none or shots.is_empty(), "--sheet can't be used with --shot",
    call is none or blocker is none, "--call can't be used with --blocker"

pub Options is cli.Cli {
  contact_x as "--contact-x X",
  off_net as "--off-net METERS",
  height as "--height METERS",
  shots as "--shot SPEED[:WEIGHT]",
  sheet as "--sheet FILE",
  net as "--net METERS",
  reach as "--reach METERS",
  reaction as "--reaction SECONDS",
  run_speed as "--run-speed SPEED",
  block_width as "--block-width METERS",
  block_height as "--block-height METERS",
  landing as "--landing SECONDS",
  cell as "--cell METERS",
  step as "--step METERS",
  call as "--call line|angle",
  blocker as "--blocker X",
  defender as "--defender X Y"
}

// Also returns the sheet's warnings. They're printed last, but collecting them now frees the
// entries before the search, and those hold a second copy of every shot.
pub fn Options.read_question(self) -> (Question, List<LogLine>) {
  file = @sheet else return (@question([@attack()], none), [])
  lines = entries.read_all(file.path(), @net, @grid())
  question = @question(lines.map(line => line.attack), lines.map(line => line.name))
  (question, lines.filter_map(line => line.warning()))
}

fn Options.question(self, take attacks: List<Attack>, take set_names: List<Name>?) -> Question {
  Question {
    sheet: Sheet(attacks),
    set_names,
    team: @team(),
    usual: @usual_positions(),
    call: @call,
  }
}

fn Options.grid(self) -> Grid { Grid { cell_size: @cell } }

fn Options.attack(self) -> Attack {
  contact = Contact {
    x: @contact_x else default_contact.x,
    off_net: @off_net else default_contact.off_net,
    height: @height else default_contact.height,
  }

  shots = if @shots.is_empty() { default_shots } else { @shots }
  Attack(contact, shots, @net, @grid())
}

fn Options.team(self) -> Team {
  Team {
    reach: @reach,
    reaction: @reaction,
    speed: @run_speed,
    block_width: @block_width,
    block_height: @block_height,
    landing: @landing,
  }
}

fn Options.usual_positions(self) -> Candidates {
  Candidates {
    blocker_xs: @stations(@blocker),
    defender_xs: @stations(@defender.map(place => place.0)),
    defender_ys: @stations(@defender.map(place => place.1)),
  }
}

fn Options.stations(self, kept_at: OnCourt?) -> Stations {
  place = kept_at else return Stations.spaced(Step(@step.units))
  Stations.only(Coordinate(place.units))
}

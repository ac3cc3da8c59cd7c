import cli
import colors { ColorSupport }
import cores
import io
import terminal
import ./model/arcs { Contact, ContactX, Height, OffNet }
import ./model/attack { Attack, Shot, max_shots }
import ./search/calls { Call }
import ./search/candidates { Candidates }
import ./chart/chart { is_picture_of }
import ./model/court { CellSize, Coordinate, Grid, Meters, OnCourt }
import ./model/defense { BlockWidth, DelaySeconds, Reach, RunSpeed, Team }
import ./input/endings
import ./input/entries { Entry }
import ./output/picture
import ./output/report
import ./search/search { Recommendation }
import ./specs/series { Series }
import ./search/sets { NamedSet }
import ./model/sheet { Sheet }
import ./search/stations { Stations, Step }

const default_contact = Contact { x: 1.5, off_net: 0.8, height: 3.1 }

// A hard hit, a roll shot, a deep looping shot, a cut and a poke.
const default_shots: List<Shot> = [
  Shot { speed: 20, weight: 5 },
  Shot { speed: 11, weight: 2 },
  Shot { speed: 8, weight: 1 },
  Shot { speed: 6, weight: 1 },
  Shot { speed: 4.5, weight: 1 },
]

type Spacing = Meters where 0.01 <= it <= 8, "must be from 0.01 to 8 m"

// Maps where a beach volleyball attacker can land the ball, and suggests where the blocker and the
// defender should stand. Units are meters and seconds. X is measured from the defenders' left
// sideline, and Y from the net.
data Options {
  contact_x: ContactX?,  // where along the net the ball is hit (1.500 by default)
  off_net: OffNet?,      // how far from the net it's hit (0.800 by default)
  height: Height?,       // how high it's hit (3.100 by default)
  // a shot's speed, and how often it's hit (20:5, 11:2, 8, 6 and 4.5 by default)
  shots: List<Shot>,
  // in place of those four, read lines of NAME X OFF-NET HEIGHT SHOT...
  sheet: cli.FileOrDash?,
  net: Height = 2.43,             // the net's height
  reach: Reach = 1,               // how far a player reaches without running
  reaction: DelaySeconds = 0.25,  // how long a player takes to start running
  run_speed: RunSpeed = 4,        // how fast a player runs
  block_width: BlockWidth = 0.6,  // how wide the blocker's hands are
  block_height: Height = 3,       // how high they reach
  landing: DelaySeconds = 0.5,    // how long after the hit the blocker lands
  cell: CellSize = 0.05,          // the side of a cell; a coarse one can miss open sand
  step: Spacing = 0.1,            // the distance between the positions that are tried
  call: Call?,                    // block toward the attacker's own sideline, or away from it
  blocker: OnCourt?,              // keep the blocker here
  defender: (OnCourt, OnCourt)?,  // keep the defender here
}
  where shots.size <= max_shots, "--shot can be given at most a million times",
    sheet is none or contact_x is none, "--sheet can't be used with --contact-x",
    sheet is none or off_net is none, "--sheet can't be used with --off-net",
    sheet is none or height is none, "--sheet can't be used with --height",
    sheet is none or shots.is_empty(), "--sheet can't be used with --shot",
    call is none or blocker is none, "--call can't be used with --blocker"

Options is cli.Cli {
  contact_x as "--contact-x X",
  off_net as "--off-net METERS",
  height as "--height METERS",
  shots as "--shot SPEED[:WEIGHT]",
  sheet as "--sheet FILE",
  net as "--net METERS",
  reach as "--reach METERS",
  reaction as "--reaction SECONDS",
  run_speed as "--run-speed SPEED",
  block_width as "--block-width METERS",
  block_height as "--block-height METERS",
  landing as "--landing SECONDS",
  cell as "--cell METERS",
  step as "--step METERS",
  call as "--call line|angle",
  blocker as "--blocker X",
  defender as "--defender X Y"
}

fn Options.attack(self) -> Attack {
  contact = Contact {
    x: @contact_x else default_contact.x,
    off_net: @off_net else default_contact.off_net,
    height: @height else default_contact.height,
  }

  shots = if @shots.is_empty() { default_shots } else { @shots }
  Attack(contact, shots, @net, Grid { cell_size: @cell })
}

fn Options.team(self) -> Team {
  Team {
    reach: @reach,
    reaction: @reaction,
    speed: @run_speed,
    block_width: @block_width,
    block_height: @block_height,
    landing: @landing,
  }
}

fn Options.candidates(self) -> Candidates {
  Candidates {
    blocker_xs: @stations(@blocker),
    defender_xs: @stations(@defender.map(place => place.0)),
    defender_ys: @stations(@defender.map(place => place.1)),
  }
}

fn Options.stations(self, kept_at: OnCourt?) -> Stations {
  place = kept_at else return Stations.spaced(Step(@step.units))
  Stations.only(Coordinate(place.units))
}

// There are no sets without `--sheet`.
fn advice(
  sheet: Sheet,
  named_sets: [NamedSet],
  team: Team,
  usual: Candidates,
  call: Call?,
  palette: ColorSupport,
) -> Text {
  // The picture and the numbers are those of the position that's named.
  claim before picture.draw(drawn_sheet, drawn_team, drawn, shades, _) {
    (drawn_sheet, drawn_team) == (sheet, team)
      and is_picture_of(shades, Series { sheet, team, position: drawn })
  }

  // The blocker who's drawn is on the called side, whenever one of the usual places is.
  claim before picture.draw(_, _, drawn, _, _) {
    if call is some(called) and called.allows_any(usual.blocker_xs, sheet.mean_x()) {
      called.allows(drawn.blocker_x, sheet.mean_x())
    }
  }

  claim before report.positions(named, _) {
    calls.narrow(usual, call, sheet).has(named)
      and search.is_best(named, sheet, team, calls.narrow(usual, call, sheet))
      and picture.draw(position: named) called
  }

  claim before report.totals(counted_sheet, counted, _) {
    counted_sheet == sheet
      and report.positions returned _
      and every report.positions(named, _) returned _ {
        counted.shows(Series { sheet, team, position: named })
      }
  }

  claim before report.comparisons(compared_sheet, rows) {
    compared_sheet == sheet
      and rows.size == named_sets.size
      and (every row in rows { row.open_at_best <= row.open_at_shared })
      and report.positions returned _
      and every report.positions(named, _) returned _ {
        every index, row in rows { row.is_of(named_sets[index], team, usual, call, named) }
      }
  }

  // If a set's call can be kept, its row is marked just when its blocker is on the wrong side.
  claim before report.comparisons(_, rows) {
    every index, row in rows {
      x = named_sets[index].sheet.mean_x()
      if call is some(called) and called.allows_any(usual.blocker_xs, x) {
        row.is_against_call == not called.allows(row.best.blocker_x, x)
      }
    }
  }

  candidates = calls.narrow(usual, call, sheet)
  Recommendation { position, chart } = search.recommend(sheet, team, candidates, cores.count())
  var sections: List<Text> = [
    picture.draw(sheet, team, position, chart.shades, palette),
    report.positions(position, candidates.count()),
    report.totals(sheet, chart, palette),
  ]

  if not named_sets.is_empty() {
    sections.push(
      report.comparisons(
        sheet,
        sets.compare_all(named_sets, team, usual, call, position, cores.count()),
      )
    )
  }

  sections.join("\n")
}

// Reads standard input if there's no path.
fn read_entries(path: Path?, net: Height, grid: Grid) -> List<Entry> {
  var input = io.reader_or_stdin(path), reader = entries.Reader(net, grid)
  endings.each_line(() => input.next(), line => reader.add(line))
  reader.finish()
}

// Returns the exit code.
fn print(text: Str) -> u8 {
  io.with_stdout(add => add(text)) catch e {
    return io.report(1, "open-sand: output was lost: {e}")
  }

  0
}

fn main() -> u8 {
  options = cli.read<Options>("open-sand", prints_help: false) catch e {
    if e.reason is not :help { return cli.report(e) }
    return print(e.help.map(line => "{line}\n").join(""))
  }

  (team, usual, call) = (options.team(), options.candidates(), options.call)
  palette = terminal.palette(:output)
  file = options.sheet
    else return print(advice(Sheet([options.attack()]), [], team, usual, call, palette))

  lines = read_entries(file.path(), options.net, Grid { cell_size: options.cell }) catch e {
    return io.report(2, "open-sand: --sheet: {e}")
  }

  warnings = lines.filter_map(line => line.warning())
  text = advice(Sheet(lines.map(line => line.attack)), sets.of(lines), team, usual, call, palette)
  code = print(text)
  if code != 0 { return code }
  for warning in warnings { Log.line("open-sand: --sheet: {warning}") }

  0
}

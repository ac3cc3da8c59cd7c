import cli
import colors { ColorSupport }
import cores
import io
import terminal
import ./model/arcs { Height }
import ./search/calls { Call }
import ./search/candidates { Candidates }
import ./chart/chart { is_picture_of }
import ./model/court { Grid }
import ./model/defense { Team }
import ./input/endings
import ./input/entries { Entry }
import ./output/picture
import ./output/report
import ./search/search { Recommendation }
import ./specs/series { Series }
import ./search/sets { NamedSet }
import ./model/sheet { Sheet }
import ./input/options { Options }

// There are no sets without `--sheet`.
fn advice(
  sheet: Sheet,
  named_sets: [NamedSet],
  team: Team,
  usual: Candidates,
  call: Call?,
  palette: ColorSupport,
) -> Text {
  // The picture and the numbers are those of the position that's named.
  claim before picture.draw(drawn_sheet, drawn_team, drawn, shades, _) {
    (drawn_sheet, drawn_team) == (sheet, team)
      and is_picture_of(shades, Series { sheet, team, position: drawn })
  }

  // The blocker who's drawn is on the called side, whenever one of the usual places is.
  claim before picture.draw(_, _, drawn, _, _) {
    if call is some(called) and called.allows_any(usual.blocker_xs, sheet.mean_x()) {
      called.allows(drawn.blocker_x, sheet.mean_x())
    }
  }

  claim before report.positions(named, _) {
    calls.narrow(usual, call, sheet).has(named)
      and search.is_best(named, sheet, team, calls.narrow(usual, call, sheet))
      and picture.draw(position: named) called
  }

  claim before report.totals(counted_sheet, counted, _) {
    counted_sheet == sheet
      and report.positions returned _
      and every report.positions(named, _) returned _ {
        counted.shows(Series { sheet, team, position: named })
      }
  }

  claim before report.comparisons(compared_sheet, rows) {
    compared_sheet == sheet
      and rows.size == named_sets.size
      and (every row in rows { row.open_at_best <= row.open_at_shared })
      and report.positions returned _
      and every report.positions(named, _) returned _ {
        every index, row in rows { row.is_of(named_sets[index], team, usual, call, named) }
      }
  }

  // If a set's call can be kept, its row is marked just when its blocker is on the wrong side.
  claim before report.comparisons(_, rows) {
    every index, row in rows {
      x = named_sets[index].sheet.mean_x()
      if call is some(called) and called.allows_any(usual.blocker_xs, x) {
        row.is_against_call == not called.allows(row.best.blocker_x, x)
      }
    }
  }

  candidates = calls.narrow(usual, call, sheet)
  Recommendation { position, chart } = search.recommend(sheet, team, candidates, cores.count())
  var sections: List<Text> = [
    picture.draw(sheet, team, position, chart.shades, palette),
    report.positions(position, candidates.count()),
    report.totals(sheet, chart, palette),
  ]

  if not named_sets.is_empty() {
    sections.push(
      report.comparisons(
        sheet,
        sets.compare_all(named_sets, team, usual, call, position, cores.count()),
      )
    )
  }

  sections.join("\n")
}

// Reads standard input if there's no path.
fn read_entries(path: Path?, net: Height, grid: Grid) -> List<Entry> {
  var input = io.reader_or_stdin(path), reader = entries.Reader(net, grid)
  endings.each_line(() => input.next(), line => reader.add(line))
  reader.finish()
}

// Returns the exit code.
fn print(text: Str) -> u8 {
  io.with_stdout(add => add(text)) catch e {
    return io.report(1, "open-sand: output was lost: {e}")
  }

  0
}

fn main() -> u8 {
  options = cli.read<Options>("open-sand", prints_help: false) catch e {
    if e.reason is not :help { return cli.report(e) }
    return print(e.help.map(line => "{line}\n").join(""))
  }

  (team, usual, call) = (options.team(), options.usual_positions(), options.call)
  palette = terminal.palette(:output)
  file = options.sheet
    else return print(advice(Sheet([options.attack()]), [], team, usual, call, palette))

  lines = read_entries(file.path(), options.net, options.grid()) catch e {
    return io.report(2, "open-sand: --sheet: {e}")
  }

  warnings = lines.filter_map(line => line.warning())
  text = advice(Sheet(lines.map(line => line.attack)), sets.of(lines), team, usual, call, palette)
  code = print(text)
  if code != 0 { return code }
  for warning in warnings { Log.line("open-sand: --sheet: {warning}") }

  0
}

// Helpers for the tests in end_to_end/, which run the real main on a simulated machine.
import sim
import server/scenarios { CommandResult, run_command, write_file }
import ./model/arcs { Contact }
import ./model/court { Grid }
import ./samples

const outputs: [(Str, Str)] = embed "../test/outputs/"
pub const readme_sheet: Str = embed "../scouted.txt"

pub fn with_tool(scene: fn()) { scenarios.run(main, autostart: false, scene) }

// A successful run that prints the file of this name in test/outputs/.
fn printing(output_file: Str, stderr: Str = "") -> CommandResult {
  (_, stdout) =
    outputs.first_where(((name, _)) => name == output_file) else panic("test/outputs/ has the file")
  CommandResult { stdout, stderr }
}

pub fn expect_output(arguments: Str, output_file: Str) {
  with_tool(() => { expect run_command(arguments) == printing(output_file) })
}

// Gives the sheet both as a file and on standard input.
pub fn expect_sheet_output(sheet: Str, options: Str, output_file: Str, stderr: Str = "") {
  expected = printing(output_file, stderr)
  with_tool(() => {
    write_file("scouted.txt", sheet)
    expect run_command("--sheet scouted.txt {options}") == expected
    expect run_command("--sheet - {options}", input: sheet) == expected
  })
}

pub fn words_of(output: Str, start: Str) -> List<Text> {
  for line in output.lines() {
    if line.starts_with(start) { return line.words().map(word => Text(word)) }
  }

  panic("no line starts with that")
}

pub fn low_warning(line_number: Int) -> Text {
  "open-sand: --sheet: line {line_number}: warning: HEIGHT is below the net, so check the columns, "
    + "and that NAME has no space\n"
}

pub fn likely_line() -> Text {
  attack = samples.likely_attack(Grid { cell_size: 1 })
  Contact { x, off_net, height } = attack.contact
  shots = attack.shots.map(shot => "{shot}").join(" ")
  "{sim.one_of(["pin", "inside", "on-2"])} {x} {off_net} {height} {shots}"
}

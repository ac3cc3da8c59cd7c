// Sheets whose lines end in LF, CRLF or CR.
import sim
import server/scenarios { run_command, start_command, write_file }
import ../main { expect_sheet_output, likely_line, with_tool }

test "CR alone ends a line and its comment" with scenarios {
  sheet = "pin 1.5 0.8 3.1 20{each(" # hard", "")}\rright 6.5 0.8 3.1 20\r"
  expect_sheet_output(sheet, "--cell 0.1 --step 0.25", "cr_endings.out")
}

test "line endings can be mixed" with scenarios {
  expect_sheet_output(
    "# first match\rpin 1.5 0.8 3.1 20:3 11\r\n\rright 6.5 0.9 3.05 19:2\npin 1.2 0.8 3.1 8\r",
    "--cell 0.2 --step 0.25",
    "mixed_endings.out",
  )
}

test "each kind of ending counts as one line" with scenarios {
  with_tool(() => {
    write_file("scouted.txt", "# first match\rpin 1.5 0.8 3.1 20\r\n\rpin 1.5 0.8 9 20\n")
    outcome = run_command("--sheet scouted.txt")
    expect outcome.exit_code == 2 and outcome.stdout == ""
    expect outcome.stderr.contains("line 4: HEIGHT must be")
  })
}

// A CR before an empty line's LF would be one CRLF, so that pair isn't drawn.
fn with_any_endings(lines: [Text]) -> Text {
  var sheet = ""
  for line in lines {
    sheet.add(line)
    endings = if sheet.ends_with("\r") { ["\r\n", "\r"][..] } else { ["\n", "\r\n", "\r"][..] }
    sheet.add(sim.one_of(endings))
  }

  sheet
}

test "the endings change no answer, warning or refusal" (_run: u8) with scenarios {
  lines = List.filled_by(1 + Sim.below(8), _ => match Sim.below(16) {
    0 => "bad"
    1..=3 => ""
    4..=5 => "# note"
    6..=8 => "low 1.5 3.1 0.8 20"
    9..=11 => "{likely_line()} # note"
    else => likely_line()
  })

  (command, mark) = ("--sheet - --cell 2 --step 2", sim.one_of(["", "\u{feff}"]))
  with_tool(() => {
    expect run_command(command, input: mark + with_any_endings(lines))
      == run_command(command, input: lines.join("\n"))
  })
}

test "a bad line is refused as soon as it ends, while the input is still open" with scenarios {
  ending = each("\n", "\r\n", "\r")
  with_tool(() => {
    tool = start_command("--sheet -")
    tool.type_text("# note{ending}bad{ending}")
    expect tool.wait_for_exit(1s) == 2 and tool.stderr().contains("line 2: expected NAME")
  })
}

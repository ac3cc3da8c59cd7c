// The warning for a sheet's line that's below the net.
import sim
import server/scenarios { CommandResult, run_command }
import ../main { expect_sheet_output, low_warning, readme_sheet, with_tool }
import ../model/court { Meters }

test "a name with a space in it gets a warning on each of its lines" with scenarios {
  expect_sheet_output(
    readme_sheet.replace("inside", "zone 3"),
    "--cell 0.1 --step 0.25",
    "spaced_name.out",
    low_warning(5) + low_warning(6),
  )
}

test "swapped columns get a warning, and a HEIGHT at the net's doesn't" with scenarios {
  sheet = "down 5 2.5 2.24 10 8\npin 1.5 0.8 2.8 17:4 9\n\npin 1.5 2.8 0.8 17:5 9:2\n"
  options = "--net 2.24 --block-height 2.75 --cell 0.1 --step 0.5"
  expect_sheet_output(sheet, options, "swapped_columns.out", low_warning(4))
}

test "just the lines below the net get a warning, in the sheet's order" (_run: u8) with scenarios {
  net = Meters.units(1 + Sim.below(4999))
  var sheet = "", stderr = ""
  for number in 1..=8 {
    if number < 8 and Sim.below(3) == 0 {
      sheet.add(sim.one_of(["\n", "# pin 1 1 0 20\n"]))
      continue
    }

    height = Meters.units(sim.one_of([net.units - 1, net.units, net.units + 1, Sim.below(5001)]))
    sheet.add("{sim.one_of(["pin", "inside"])} 1.5 0.8 {height} 20 8\n")
    if height < net { stderr.add(low_warning(number)) }
  }

  with_tool(() => {
    outcome = run_command("--sheet - --net {net} --cell 4 --step 4", input: sheet)
    expect outcome.exit_code == 0 and outcome.stderr == stderr
  })
}

test "a refused sheet gets no warning, and nor does --height" with scenarios {
  with_tool(() => {
    refusal = "open-sand: --sheet: line 2: expected NAME X OFF-NET HEIGHT, and at least one shot\n"
    expect run_command("--sheet -", input: "pin 1.5 3.1 0.8 20\npin\n")
      == CommandResult { exit_code: 2, stderr: refusal }
    low = run_command("--height 0.8 --cell 4 --step 4")
    expect low.exit_code == 0 and low.stderr == ""
  })
}

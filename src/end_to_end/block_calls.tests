// Runs with `--call`, with and without a sheet.
import sim
import server/scenarios { run_command }
import ../main { expect_output, expect_sheet_output, readme_sheet, with_tool, words_of }
import ../model/court { Meters }

test "a call keeps the blocker to one side of the attacker" with scenarios {
  (arguments, output_file) = each(
    ("--call line --cell 0.1", "call_line.out"),
    ("--call angle --contact-x 6.55 --cell 0.1 --step 0.25", "call_angle.out"),
    ("--call line --contact-x 4 --cell 0.2 --step 0.3", "call_line_middle.out"),
    (
      "--call line --contact-x 8.3 --off-net 1.5 --cell 0.2 --step 0.3 --defender 3 5",
      "call_line_outside.out",
    ),
  )

  expect_output(arguments, output_file)
}

test "a set on the right has its angle on the left" with scenarios {
  expect_sheet_output(
    "left 1.4 0.8 3.1 20:5 11:2 7\nright 6.5 0.9 3.05 19:3 10:2\nleft 1.7 0.7 3.1 20:3 8\n",
    "--call angle --cell 0.1 --step 0.25",
    "call_angle_sets.out",
  )
}

test "a set on the right has its line on the right" with scenarios {
  expect_sheet_output(
    "left 1.2 1.0 3.05 19:2 11\nright 6.6 0.9 3.05 19:2 10\nmiddle 4.2 1.2 3 18:9 12:4 7\n"
      + "left 1.6 0.8 3.1 20 8\n",
    "--call line --cell 0.1 --step 0.2",
    "call_line_sets.out",
  )
}

test "a row gives the shared position if that beats all that the set's call leaves" with scenarios {
  // Alone, pin's line ends at 1.5 m. The sheet's goes on to 1.7 m, which suits pin better.
  sheet = "pin 1.5 0.8 3.1 20\ninside 1.8 0.8 3.1 20:3\n"
  with_tool(() => {
    output = run_command("--sheet - --call line --cell 0.25", input: sheet).stdout
    (blocker, defender) = (words_of(output, "B  "), words_of(output, "D  "))
    row = words_of(output, "pin ")
    expect blocker[2] == "1.7" and row[4] == row[2]
    expect row[6..].join(" ") == "B 1.7 D {defender[2]} {defender[8]} against the call"
  })
}

test "a row whose blocker goes against its set's call is marked" with scenarios {
  expect_sheet_output(readme_sheet, "--call line --cell 0.1", "against_call.out")
  expect_sheet_output(
    "left 1.5 0.8 3.1 20:3\nright 6.5 0.8 3.1 20\n",
    "--call line --cell 0.1 --step 0.2",
    "against_call_left.out",
  )
}

test "the nearest place isn't marked where it's all that the call leaves" with scenarios {
  expect_sheet_output(
    "wide -0.4 1 3.1 18:3 9\npin 0.2 0.8 3.1 20 8\n",
    "--call line --cell 0.2 --step 0.25",
    "call_nearest.out",
  )
}

test "just the printed rows on the wrong side of their call are marked" (_run: u8) with scenarios {
  // Sets that are near each other often do better at the shared position.
  first_x = Sim.below(9000) - 800
  xs = List.filled_by(4, _ => first_x + Sim.below(600))
  sheet = List.filled_by(xs.size, set => "set-{set} {Meters.units(xs[set])} 0.8 3.1 20\n").join("")
  call = each("", "--call line", "--call angle")
  with_tool(() => {
    output = run_command("--sheet - {call} --cell 0.5 --step 0.25", input: sheet).stdout
    for set, x in xs {
      row = words_of(output, "set-{set} ")
      blocker_x = Meters.read(row[7]) else panic("the row has a B")
      way = if (call == "--call line") == (x <= 4000) { -1 } else { 1 }

      // From beyond a sideline, line leaves the place on that sideline.
      is_against = call != "" and (blocker_x.units - x.clamp(0, 8000)) * way < 0
      expect row[11..].join(" ") == if is_against { "against the call" } else { "" }
    }
  })
}

test "a call that can't be used is refused by name" with scenarios {
  arguments = each(
    "--call cross",
    "--call Line",
    "--call=",
    "--call",
    "--call line --blocker 1.2",
    "--blocker 1.2 --call angle",
  )

  with_tool(() => {
    outcome = run_command(arguments)
    expect outcome.exit_code == 2 and outcome.stdout == "" and outcome.stderr.contains("--call")
  })
}

test "the last call counts" with scenarios {
  expect_output("--call angle --call line --cell 0.1", "call_line.out")
}

test "the help shows both calls" with scenarios {
  with_tool(() => {
    expect run_command("--help").stdout.contains("--call line|angle")
  })
}

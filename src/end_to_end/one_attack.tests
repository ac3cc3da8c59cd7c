// Runs with no sheet and no call.
import server/scenarios { run_command }
import ../main { expect_output, with_tool, words_of }

// The attack and the team that survey.tests works through, on 2 m cells.
const small_case = "--contact-x 3 --off-net 1 --height 3.2 --shot 25:3 --shot 8.5 --reaction 0 "
  + "--run-speed 0 --block-width 0.2 --landing 5 --cell 2"

test "a position is drawn with its counts" with scenarios {
  expect_output("{small_case} --blocker 3 --defender 7 6.5", "small.out")
}

test "with no options, the default attack is mapped" with scenarios {
  expect_output("", "defaults.out")
}

test "both players can be kept in place" with scenarios {
  expect_output("--blocker 2 --defender 5 5 --cell 0.1", "kept_players.out")
}

test "the attack and the team can be set together" with scenarios {
  expect_output(
    "--contact-x 6.2 --off-net 1.1 --height 2.95 --shot 18.5:4 --shot 7.25 --reach 0.8 "
      + "--reaction 0.3 --run-speed 3.5 --block-width 0.75 --block-height 2.9 --landing 0.4 "
      + "--cell 0.1 --step 0.2",
    "many_options.out",
  )
}

test "an attack that reaches nothing still gets a map and a position" with scenarios {
  expect_output("--shot 1 --contact-x 1.25 --cell 8 --step 0.5", "no_ball_over.out")
}

test "the last value of a repeated option counts" with scenarios {
  expect_output(
    "--call angle --call line --contact-x 6.5 --cell 0.5 --cell 0.2 --step 0.25",
    "repeated_options.out",
  )
}

// Everything but the line that says how many positions were tried.
fn without_heading(output: Str) -> Text {
  output.lines().filter(line => not line.ends_with(":")).join("\n")
}

test "the recommendation is drawn just as that position is when it's asked for" with scenarios {
  with_tool(() => {
    searched = run_command("--cell 0.5 --step 1").stdout
    expect searched.contains("The best of 729 positions:")
    (blocker, defender) = (words_of(searched, "B  "), words_of(searched, "D  "))
    asked = run_command("--cell 0.5 --blocker {blocker[2]} --defender {defender[2]} {defender[8]}")
    expect without_heading(asked.stdout) == without_heading(searched)
  })
}

test "one player can be kept in place while the other is moved" with scenarios {
  with_tool(() => {
    blocker_kept = run_command("--cell 1 --step 2 --blocker 1.234").stdout
    expect blocker_kept.contains("The best of 25 positions:\nB  blocker   1.234 m from")
    defender_kept = run_command("--cell 1 --step 2 --defender 0.5 7.25").stdout
    expect defender_kept.contains("The best of 5 positions:")
    expect defender_kept.contains("0.5 m from the left sideline, 7.25 m from the net")
  })
}

test "a terminal gets colors" with scenarios {
  with_tool(() => {
    shown = run_command(
      "TERM=xterm-256color {small_case} --blocker 3 --defender 7 6.5",
      has_terminal: true,
    )
    expect shown.exit_code == 0 and shown.stdout.contains("48;5;208")
  })
}

test "with 16 colors, the worst sand is on red and the safest on blue" with scenarios {
  term = each("xterm", "screen")
  with_tool(() => {
    shown = run_command("TERM={term} --cell 0.25 --step 0.5", has_terminal: true).stdout
    (picture, some(key)) = shown.cut_text("The best of") else panic("there's a heading")
    for mark in ["97;41m@", "30;43mo", "30;42m.", "97;44m#"] {
      expect picture.contains(mark) and key.contains(mark)
    }
  })
}

test "a number that's out of range is refused by name" with scenarios {
  (option, value, reason) = each(
    ("--contact-x", "-3.001", "from -3 to 11 m"),
    ("--off-net", "-1", "from 0 to 11 m"),
    ("--height", "310", "from 0 to 5 m"),
    ("--shot", "0", "above 0 and up to 100 m/s"),
    ("--reach", "3.001", "from 0 to 3 m"),
    ("--reaction", "250", "from 0 to 5 s"),
    ("--run-speed", "16", "from 0 to 15 m/s"),
    ("--block-width", "60", "from 0 to 8 m"),
    ("--step", "0", "from 0.01 to 8 m"),
    ("--blocker", "8.001", "from 0 to 8 m"),
    ("--defender", "4 -1", "from 0 to 8 m"),
    ("--cell", "0", "divide 8 m"),
    ("--cell", "0.3", "divide 8 m"),
    ("--cell", "0.125", "whole centimeters"),
  )

  with_tool(() => {
    outcome = run_command("{option} {value}")
    expect outcome.exit_code == 2 and outcome.stdout == ""
    expect outcome.stderr.contains(option) and outcome.stderr.contains(reason)
  })
}

test "a coarse cell can miss open sand, and the help says so" with scenarios {
  with_tool(() => {
    for (cell, area) in [("0.05", "3.41"), ("1", "1.90"), ("4", "0.00")] {
      expect run_command("--cell {cell}").stdout.ends_with("Weighted open area: {area} m²\n")
    }

    help = words_of(run_command("--help").stdout, "  --cell ").join(" ")
    expect help.contains("a coarse one can miss open sand")
  })
}

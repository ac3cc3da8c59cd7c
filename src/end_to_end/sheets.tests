// Runs with `--sheet`, and the rows for its sets.
import random
import sim
import server/scenarios { CommandResult, run_command, write_file }
import ../input/options { default_contact }
import ../main { expect_sheet_output, likely_line, low_warning, readme_sheet, with_tool }

test "a sheet of one line is mapped as the same attack in options is" with scenarios {
  with_tool(() => {
    others = "--cell 0.5 --step 1 --net 2.24"
    plain = run_command("{others} --contact-x 6 --off-net 1 --height 2.8 --shot 17:3 --shot 9")
    write_file("one.txt", "\u{feff}line 6 1 2.8 17:3 9\r\n")
    from_file = run_command("{others} --sheet one.txt")
    expect from_file.exit_code == 0 and from_file.stdout.starts_with(plain.stdout)
    expect run_command("{others} --sheet -", input: "line 6 1 2.8 17:3 9") == from_file
  })
}

test "a sheet that can't be used is refused with the reason" with scenarios {
  good = "pin 1.5 0.8 3.1 20\n"
  (sheet, arguments, reason) = each(
    ("# first match\n{good}\npin 1.5 0.8 3.1\npin 1.5 0.8 9 20\n", "", "line 4: expected NAME"),
    ("# nothing charted yet\n\n", "", "no attack lines"),
    (good.repeat(201), "", "at most 200"),
    (good, "--sheet missing.txt", "no such file"),
    (good, "--contact-x 1.5", "with --contact-x"),
    (good, "--off-net 0.8", "with --off-net"),
    (good, "--height 3.1", "with --height"),
    (good, "--shot 20", "with --shot"),
  )

  with_tool(() => {
    write_file("scouted.txt", sheet)
    outcome = run_command("--sheet scouted.txt {arguments}")
    expect outcome.exit_code == 2 and outcome.stdout == "" and outcome.stderr.contains(reason)
  })
}

test "a bad shot is refused in the same words on a sheet as in an option" with scenarios {
  rule =
    "must be SPEED or SPEED:WEIGHT, with a speed above 0 and up to 100 m/s, and a whole weight "
      + "from 1 to 1000000"
  with_tool(() => {
    expect run_command("--shot 0").stderr.contains(rule)
    expect run_command("--sheet -", input: "pin 1.5 0.8 3.1 0")
      == CommandResult { exit_code: 2, stderr: "open-sand: --sheet: line 1: a shot {rule}\n" }
  })
}

test "the help shows the sheet, and the contact that's used without one" with scenarios {
  with_tool(() => {
    help = run_command("--help").stdout
    expect help.contains("--sheet FILE")
    expect help.contains("the ball is hit ({default_contact.x} by default)")
    expect help.contains("the net it's hit ({default_contact.off_net} by default)")
    expect help.contains("high it's hit ({default_contact.height} by default)")
  })
}

test "a sheet of one set has the same best both ways" with scenarios {
  sheet = "pin 1.5 0.8 3.1 20:5 11:2 8 6 4.5\n"
  expect_sheet_output(sheet, "--cell 0.2 --step 0.25", "one_line.out")
}

test "a blocker who makes no difference goes to each set's mean X" with scenarios {
  expect_sheet_output(
    "wide\t-0.5\t1\t3\t15:2 9 # outside the antenna\r\n\r\nBack 8.4 2 3 14\r\n"
      + "wide 0.5 0.8 3 18:2\r\nback 4.232 3 2.9 13:2\r\n",
    "--cell 0.2 --step 0.01 --defender 4 5 --block-height 0 --landing 5",
    "wide.out",
  )
}

test "a blocker who's kept in place stays there for every set" with scenarios {
  expect_sheet_output(
    "line 7 0.7 2.85 17:3 9\nshort 4 2 1 2\ncross 6.2 0.9 2.8 16:2 7",
    "--net 2.24 --block-height 2.75 --blocker 6.8 --cell 0.1 --step 0.5",
    "kept_blocker.out",
    low_warning(2),
  )
}

test "a sheet can have a byte-order mark, and a step that doesn't divide 8 m" with scenarios {
  expect_sheet_output(
    "\u{feff}deep 3.5 3 2.9 16:3 10\nhigh 2 1 3.3 21:2 7\ndeep 5 2.3 2.95 17\n",
    "--cell 0.2 --step 3",
    "coarse_step.out",
  )
}

test "each set is compared with its own best" with scenarios {
  expect_sheet_output(readme_sheet, "", "three_sets.out")
}

test "reordering a sheet's lines changes only the order of the rows" (seed: u64) with scenarios {
  var lines = List.filled_by(2 + Sim.below(4), _ => likely_line()), rng = random.new(seed)
  command = "--sheet - --cell 1 --step 1{each("", " --call line", " --call angle")}"
  with_tool(() => {
    before = run_command(command, input: lines.join("\n")).stdout
    rng.shuffle(edit lines)
    after = run_command(command, input: lines.join("\n")).stdout
    expect before.contains("Each set")
      and after.cut_text("Each set").0 == before.cut_text("Each set").0
    expect after.lines().sorted() == before.lines().sorted()
  })
}

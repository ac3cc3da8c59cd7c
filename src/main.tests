// These tests run the real main on a simulated machine.
import random
import sim
import server/scenarios { CommandResult, run_command, start_command, write_file }
import ./input/options { default_contact }
import ./model/arcs { Contact }
import ./model/court { Grid, Meters }
import ./samples

const outputs: [(Str, Str)] = embed "../test/outputs/"

const readme_sheet = """
  # name  x  off-net  height  shots
  pin     1.2 0.8 3.1   20:4 11:2 6
  pin     1.5 0.8 3.1   20:5 11:2 8 6 4.5
  pin     1.8 0.6 3.1   20:3 8:2
  inside  2.8 1.0 3.05  19:3 11:2 6
  inside  3.1 1.2 3.0   18:2 8
  on-2    4.5 1.5 2.9   12:2 7

  """

fn with_tool(scene: fn()) { scenarios.run(main, autostart: false, scene) }

// A successful run that prints the file of this name in test/outputs/.
fn printing(output_file: Str, stderr: Str = "") -> CommandResult {
  (_, stdout) =
    outputs.first_where(((name, _)) => name == output_file) else panic("test/outputs/ has the file")
  CommandResult { stdout, stderr }
}

fn expect_output(arguments: Str, output_file: Str) {
  with_tool(() => { expect run_command(arguments) == printing(output_file) })
}

// Gives the sheet both as a file and on standard input.
fn expect_sheet_output(sheet: Str, options: Str, output_file: Str, stderr: Str = "") {
  expected = printing(output_file, stderr)
  with_tool(() => {
    write_file("scouted.txt", sheet)
    expect run_command("--sheet scouted.txt {options}") == expected
    expect run_command("--sheet - {options}", input: sheet) == expected
  })
}

fn words_of(output: Str, start: Str) -> List<Text> {
  for line in output.lines() {
    if line.starts_with(start) { return line.words().map(word => Text(word)) }
  }

  panic("no line starts with that")
}

fn low_warning(line_number: Int) -> Text {
  "open-sand: --sheet: line {line_number}: warning: HEIGHT is below the net, so check the columns, "
    + "and that NAME has no space\n"
}

fn likely_line() -> Text {
  attack = samples.likely_attack(Grid { cell_size: 1 })
  Contact { x, off_net, height } = attack.contact
  shots = attack.shots.map(shot => "{shot}").join(" ")
  "{sim.one_of(["pin", "inside", "on-2"])} {x} {off_net} {height} {shots}"
}

// The attack and the team that survey.tests works through, on 2 m cells.
const small_case = "--contact-x 3 --off-net 1 --height 3.2 --shot 25:3 --shot 8.5 --reaction 0 "
  + "--run-speed 0 --block-width 0.2 --landing 5 --cell 2"

test "a position is drawn with its counts" with scenarios {
  expect_output("{small_case} --blocker 3 --defender 7 6.5", "small.out")
}

test "with no options, the default attack is mapped" with scenarios {
  expect_output("", "defaults.out")
}

test "both players can be kept in place" with scenarios {
  expect_output("--blocker 2 --defender 5 5 --cell 0.1", "kept_players.out")
}

test "the attack and the team can be set together" with scenarios {
  expect_output(
    "--contact-x 6.2 --off-net 1.1 --height 2.95 --shot 18.5:4 --shot 7.25 --reach 0.8 "
      + "--reaction 0.3 --run-speed 3.5 --block-width 0.75 --block-height 2.9 --landing 0.4 "
      + "--cell 0.1 --step 0.2",
    "many_options.out",
  )
}

test "an attack that reaches nothing still gets a map and a position" with scenarios {
  expect_output("--shot 1 --contact-x 1.25 --cell 8 --step 0.5", "no_ball_over.out")
}

test "the last value of a repeated option counts" with scenarios {
  expect_output(
    "--call angle --call line --contact-x 6.5 --cell 0.5 --cell 0.2 --step 0.25",
    "repeated_options.out",
  )
}

// Everything but the line that says how many positions were tried.
fn without_heading(output: Str) -> Text {
  output.lines().filter(line => not line.ends_with(":")).join("\n")
}

test "the recommendation is drawn just as that position is when it's asked for" with scenarios {
  with_tool(() => {
    searched = run_command("--cell 0.5 --step 1").stdout
    expect searched.contains("The best of 729 positions:")
    (blocker, defender) = (words_of(searched, "B  "), words_of(searched, "D  "))
    asked = run_command("--cell 0.5 --blocker {blocker[2]} --defender {defender[2]} {defender[8]}")
    expect without_heading(asked.stdout) == without_heading(searched)
  })
}

test "one player can be kept in place while the other is moved" with scenarios {
  with_tool(() => {
    blocker_kept = run_command("--cell 1 --step 2 --blocker 1.234").stdout
    expect blocker_kept.contains("The best of 25 positions:\nB  blocker   1.234 m from")
    defender_kept = run_command("--cell 1 --step 2 --defender 0.5 7.25").stdout
    expect defender_kept.contains("The best of 5 positions:")
    expect defender_kept.contains("0.5 m from the left sideline, 7.25 m from the net")
  })
}

test "a terminal gets colors" with scenarios {
  with_tool(() => {
    shown = run_command(
      "TERM=xterm-256color {small_case} --blocker 3 --defender 7 6.5",
      has_terminal: true,
    )
    expect shown.exit_code == 0 and shown.stdout.contains("48;5;208")
  })
}

test "with 16 colors, the worst sand is on red and the safest on blue" with scenarios {
  term = each("xterm", "screen")
  with_tool(() => {
    shown = run_command("TERM={term} --cell 0.25 --step 0.5", has_terminal: true).stdout
    (picture, some(key)) = shown.cut_text("The best of") else panic("there's a heading")
    for mark in ["97;41m@", "30;43mo", "30;42m.", "97;44m#"] {
      expect picture.contains(mark) and key.contains(mark)
    }
  })
}

test "a number that's out of range is refused by name" with scenarios {
  (option, value, reason) = each(
    ("--contact-x", "-3.001", "from -3 to 11 m"),
    ("--off-net", "-1", "from 0 to 11 m"),
    ("--height", "310", "from 0 to 5 m"),
    ("--shot", "0", "above 0 and up to 100 m/s"),
    ("--reach", "3.001", "from 0 to 3 m"),
    ("--reaction", "250", "from 0 to 5 s"),
    ("--run-speed", "16", "from 0 to 15 m/s"),
    ("--block-width", "60", "from 0 to 8 m"),
    ("--step", "0", "from 0.01 to 8 m"),
    ("--blocker", "8.001", "from 0 to 8 m"),
    ("--defender", "4 -1", "from 0 to 8 m"),
    ("--cell", "0", "divide 8 m"),
    ("--cell", "0.3", "divide 8 m"),
    ("--cell", "0.125", "whole centimeters"),
  )

  with_tool(() => {
    outcome = run_command("{option} {value}")
    expect outcome.exit_code == 2 and outcome.stdout == ""
    expect outcome.stderr.contains(option) and outcome.stderr.contains(reason)
  })
}

test "a sheet of one line is mapped as the same attack in options is" with scenarios {
  with_tool(() => {
    others = "--cell 0.5 --step 1 --net 2.24"
    plain = run_command("{others} --contact-x 6 --off-net 1 --height 2.8 --shot 17:3 --shot 9")
    write_file("one.txt", "\u{feff}line 6 1 2.8 17:3 9\r\n")
    from_file = run_command("{others} --sheet one.txt")
    expect from_file.exit_code == 0 and from_file.stdout.starts_with(plain.stdout)
    expect run_command("{others} --sheet -", input: "line 6 1 2.8 17:3 9") == from_file
  })
}

test "a sheet that can't be used is refused with the reason" with scenarios {
  good = "pin 1.5 0.8 3.1 20\n"
  (sheet, arguments, reason) = each(
    ("# first match\n{good}\npin 1.5 0.8 3.1\npin 1.5 0.8 9 20\n", "", "line 4: expected NAME"),
    ("# nothing charted yet\n\n", "", "no attack lines"),
    (good.repeat(201), "", "at most 200"),
    (good, "--sheet missing.txt", "no such file"),
    (good, "--contact-x 1.5", "with --contact-x"),
    (good, "--off-net 0.8", "with --off-net"),
    (good, "--height 3.1", "with --height"),
    (good, "--shot 20", "with --shot"),
  )

  with_tool(() => {
    write_file("scouted.txt", sheet)
    outcome = run_command("--sheet scouted.txt {arguments}")
    expect outcome.exit_code == 2 and outcome.stdout == "" and outcome.stderr.contains(reason)
  })
}

test "a bad shot is refused in the same words on a sheet as in an option" with scenarios {
  rule =
    "must be SPEED or SPEED:WEIGHT, with a speed above 0 and up to 100 m/s, and a whole weight "
      + "from 1 to 1000000"
  with_tool(() => {
    expect run_command("--shot 0").stderr.contains(rule)
    expect run_command("--sheet -", input: "pin 1.5 0.8 3.1 0")
      == CommandResult { exit_code: 2, stderr: "open-sand: --sheet: line 1: a shot {rule}\n" }
  })
}

test "the help shows the sheet, and the contact that's used without one" with scenarios {
  with_tool(() => {
    help = run_command("--help").stdout
    expect help.contains("--sheet FILE")
    expect help.contains("the ball is hit ({default_contact.x} by default)")
    expect help.contains("the net it's hit ({default_contact.off_net} by default)")
    expect help.contains("high it's hit ({default_contact.height} by default)")
  })
}

test "a coarse cell can miss open sand, and the help says so" with scenarios {
  with_tool(() => {
    for (cell, area) in [("0.05", "3.41"), ("1", "1.90"), ("4", "0.00")] {
      expect run_command("--cell {cell}").stdout.ends_with("Weighted open area: {area} m²\n")
    }

    help = words_of(run_command("--help").stdout, "  --cell ").join(" ")
    expect help.contains("a coarse one can miss open sand")
  })
}

test "a sheet of one set has the same best both ways" with scenarios {
  sheet = "pin 1.5 0.8 3.1 20:5 11:2 8 6 4.5\n"
  expect_sheet_output(sheet, "--cell 0.2 --step 0.25", "one_line.out")
}

test "a blocker who makes no difference goes to each set's mean X" with scenarios {
  expect_sheet_output(
    "wide\t-0.5\t1\t3\t15:2 9 # outside the antenna\r\n\r\nBack 8.4 2 3 14\r\n"
      + "wide 0.5 0.8 3 18:2\r\nback 4.232 3 2.9 13:2\r\n",
    "--cell 0.2 --step 0.01 --defender 4 5 --block-height 0 --landing 5",
    "wide.out",
  )
}

test "a blocker who's kept in place stays there for every set" with scenarios {
  expect_sheet_output(
    "line 7 0.7 2.85 17:3 9\nshort 4 2 1 2\ncross 6.2 0.9 2.8 16:2 7",
    "--net 2.24 --block-height 2.75 --blocker 6.8 --cell 0.1 --step 0.5",
    "kept_blocker.out",
    low_warning(2),
  )
}

test "a sheet can have a byte-order mark, and a step that doesn't divide 8 m" with scenarios {
  expect_sheet_output(
    "\u{feff}deep 3.5 3 2.9 16:3 10\nhigh 2 1 3.3 21:2 7\ndeep 5 2.3 2.95 17\n",
    "--cell 0.2 --step 3",
    "coarse_step.out",
  )
}

test "each set is compared with its own best" with scenarios {
  expect_sheet_output(readme_sheet, "", "three_sets.out")
}

test "a name with a space in it gets a warning on each of its lines" with scenarios {
  expect_sheet_output(
    readme_sheet.replace("inside", "zone 3"),
    "--cell 0.1 --step 0.25",
    "spaced_name.out",
    low_warning(5) + low_warning(6),
  )
}

test "swapped columns get a warning, and a HEIGHT at the net's doesn't" with scenarios {
  sheet = "down 5 2.5 2.24 10 8\npin 1.5 0.8 2.8 17:4 9\n\npin 1.5 2.8 0.8 17:5 9:2\n"
  options = "--net 2.24 --block-height 2.75 --cell 0.1 --step 0.5"
  expect_sheet_output(sheet, options, "swapped_columns.out", low_warning(4))
}

test "just the lines below the net get a warning, in the sheet's order" (_run: u8) with scenarios {
  net = Meters.units(1 + Sim.below(4999))
  var sheet = "", stderr = ""
  for number in 1..=8 {
    if number < 8 and Sim.below(3) == 0 {
      sheet.add(sim.one_of(["\n", "# pin 1 1 0 20\n"]))
      continue
    }

    height = Meters.units(sim.one_of([net.units - 1, net.units, net.units + 1, Sim.below(5001)]))
    sheet.add("{sim.one_of(["pin", "inside"])} 1.5 0.8 {height} 20 8\n")
    if height < net { stderr.add(low_warning(number)) }
  }

  with_tool(() => {
    outcome = run_command("--sheet - --net {net} --cell 4 --step 4", input: sheet)
    expect outcome.exit_code == 0 and outcome.stderr == stderr
  })
}

test "a refused sheet gets no warning, and nor does --height" with scenarios {
  with_tool(() => {
    refusal = "open-sand: --sheet: line 2: expected NAME X OFF-NET HEIGHT, and at least one shot\n"
    expect run_command("--sheet -", input: "pin 1.5 3.1 0.8 20\npin\n")
      == CommandResult { exit_code: 2, stderr: refusal }
    low = run_command("--height 0.8 --cell 4 --step 4")
    expect low.exit_code == 0 and low.stderr == ""
  })
}

test "reordering a sheet's lines changes only the order of the rows" (seed: u64) with scenarios {
  var lines = List.filled_by(2 + Sim.below(4), _ => likely_line()), rng = random.new(seed)
  command = "--sheet - --cell 1 --step 1{each("", " --call line", " --call angle")}"
  with_tool(() => {
    before = run_command(command, input: lines.join("\n")).stdout
    rng.shuffle(edit lines)
    after = run_command(command, input: lines.join("\n")).stdout
    expect before.contains("Each set")
      and after.cut_text("Each set").0 == before.cut_text("Each set").0
    expect after.lines().sorted() == before.lines().sorted()
  })
}

test "CR alone ends a line and its comment" with scenarios {
  sheet = "pin 1.5 0.8 3.1 20{each(" # hard", "")}\rright 6.5 0.8 3.1 20\r"
  expect_sheet_output(sheet, "--cell 0.1 --step 0.25", "cr_endings.out")
}

test "line endings can be mixed" with scenarios {
  expect_sheet_output(
    "# first match\rpin 1.5 0.8 3.1 20:3 11\r\n\rright 6.5 0.9 3.05 19:2\npin 1.2 0.8 3.1 8\r",
    "--cell 0.2 --step 0.25",
    "mixed_endings.out",
  )
}

test "each kind of ending counts as one line" with scenarios {
  with_tool(() => {
    write_file("scouted.txt", "# first match\rpin 1.5 0.8 3.1 20\r\n\rpin 1.5 0.8 9 20\n")
    outcome = run_command("--sheet scouted.txt")
    expect outcome.exit_code == 2 and outcome.stdout == ""
    expect outcome.stderr.contains("line 4: HEIGHT must be")
  })
}

// A CR before an empty line's LF would be one CRLF, so that pair isn't drawn.
fn with_any_endings(lines: [Text]) -> Text {
  var sheet = ""
  for line in lines {
    sheet.add(line)
    endings = if sheet.ends_with("\r") { ["\r\n", "\r"][..] } else { ["\n", "\r\n", "\r"][..] }
    sheet.add(sim.one_of(endings))
  }

  sheet
}

test "the endings change no answer, warning or refusal" (_run: u8) with scenarios {
  lines = List.filled_by(1 + Sim.below(8), _ => match Sim.below(16) {
    0 => "bad"
    1..=3 => ""
    4..=5 => "# note"
    6..=8 => "low 1.5 3.1 0.8 20"
    9..=11 => "{likely_line()} # note"
    else => likely_line()
  })

  (command, mark) = ("--sheet - --cell 2 --step 2", sim.one_of(["", "\u{feff}"]))
  with_tool(() => {
    expect run_command(command, input: mark + with_any_endings(lines))
      == run_command(command, input: lines.join("\n"))
  })
}

test "a bad line is refused as soon as it ends, while the input is still open" with scenarios {
  ending = each("\n", "\r\n", "\r")
  with_tool(() => {
    tool = start_command("--sheet -")
    tool.type_text("# note{ending}bad{ending}")
    expect tool.wait_for_exit(1s) == 2 and tool.stderr().contains("line 2: expected NAME")
  })
}

test "a call keeps the blocker to one side of the attacker" with scenarios {
  (arguments, output_file) = each(
    ("--call line --cell 0.1", "call_line.out"),
    ("--call angle --contact-x 6.55 --cell 0.1 --step 0.25", "call_angle.out"),
    ("--call line --contact-x 4 --cell 0.2 --step 0.3", "call_line_middle.out"),
    (
      "--call line --contact-x 8.3 --off-net 1.5 --cell 0.2 --step 0.3 --defender 3 5",
      "call_line_outside.out",
    ),
  )

  expect_output(arguments, output_file)
}

test "a set on the right has its angle on the left" with scenarios {
  expect_sheet_output(
    "left 1.4 0.8 3.1 20:5 11:2 7\nright 6.5 0.9 3.05 19:3 10:2\nleft 1.7 0.7 3.1 20:3 8\n",
    "--call angle --cell 0.1 --step 0.25",
    "call_angle_sets.out",
  )
}

test "a set on the right has its line on the right" with scenarios {
  expect_sheet_output(
    "left 1.2 1.0 3.05 19:2 11\nright 6.6 0.9 3.05 19:2 10\nmiddle 4.2 1.2 3 18:9 12:4 7\n"
      + "left 1.6 0.8 3.1 20 8\n",
    "--call line --cell 0.1 --step 0.2",
    "call_line_sets.out",
  )
}

test "a row gives the shared position if that beats all that the set's call leaves" with scenarios {
  // Alone, pin's line ends at 1.5 m. The sheet's goes on to 1.7 m, which suits pin better.
  sheet = "pin 1.5 0.8 3.1 20\ninside 1.8 0.8 3.1 20:3\n"
  with_tool(() => {
    output = run_command("--sheet - --call line --cell 0.25", input: sheet).stdout
    (blocker, defender) = (words_of(output, "B  "), words_of(output, "D  "))
    row = words_of(output, "pin ")
    expect blocker[2] == "1.7" and row[4] == row[2]
    expect row[6..].join(" ") == "B 1.7 D {defender[2]} {defender[8]} against the call"
  })
}

test "a row whose blocker goes against its set's call is marked" with scenarios {
  expect_sheet_output(readme_sheet, "--call line --cell 0.1", "against_call.out")
  expect_sheet_output(
    "left 1.5 0.8 3.1 20:3\nright 6.5 0.8 3.1 20\n",
    "--call line --cell 0.1 --step 0.2",
    "against_call_left.out",
  )
}

test "the nearest place isn't marked where it's all that the call leaves" with scenarios {
  expect_sheet_output(
    "wide -0.4 1 3.1 18:3 9\npin 0.2 0.8 3.1 20 8\n",
    "--call line --cell 0.2 --step 0.25",
    "call_nearest.out",
  )
}

test "just the printed rows on the wrong side of their call are marked" (_run: u8) with scenarios {
  // Sets that are near each other often do better at the shared position.
  first_x = Sim.below(9000) - 800
  xs = List.filled_by(4, _ => first_x + Sim.below(600))
  sheet = List.filled_by(xs.size, set => "set-{set} {Meters.units(xs[set])} 0.8 3.1 20\n").join("")
  call = each("", "--call line", "--call angle")
  with_tool(() => {
    output = run_command("--sheet - {call} --cell 0.5 --step 0.25", input: sheet).stdout
    for set, x in xs {
      row = words_of(output, "set-{set} ")
      blocker_x = Meters.read(row[7]) else panic("the row has a B")
      way = if (call == "--call line") == (x <= 4000) { -1 } else { 1 }

      // From beyond a sideline, line leaves the place on that sideline.
      is_against = call != "" and (blocker_x.units - x.clamp(0, 8000)) * way < 0
      expect row[11..].join(" ") == if is_against { "against the call" } else { "" }
    }
  })
}

test "a call that can't be used is refused by name" with scenarios {
  arguments = each(
    "--call cross",
    "--call Line",
    "--call=",
    "--call",
    "--call line --blocker 1.2",
    "--blocker 1.2 --call angle",
  )

  with_tool(() => {
    outcome = run_command(arguments)
    expect outcome.exit_code == 2 and outcome.stdout == "" and outcome.stderr.contains("--call")
  })
}

test "the last call counts" with scenarios {
  expect_output("--call angle --call line --cell 0.1", "call_line.out")
}

test "the help shows both calls" with scenarios {
  with_tool(() => {
    expect run_command("--help").stdout.contains("--call line|angle")
  })
}

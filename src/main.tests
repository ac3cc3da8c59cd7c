// These tests run the real main on a simulated machine.
import server/scenarios { CommandResult, run_command }

fn with_tool(scene: fn()) { scenarios.run(main, autostart: false, scene) }

// The attack and the team that survey.tests works through, on 2 m cells.
const small_case = "--contact-x 3 --off-net 1 --height 3.2 --shot 25:3 --shot 8.5 --reaction 0 "
  + "--run-speed 0 --block-width 0.2 --landing 5 --cell 2"

test "a position is reported with its counts" with scenarios {
  with_tool(() => {
    expect run_command("{small_case} --blocker 3 --defender 7 6.5") == CommandResult {
      stdout: """
        Blocker   3 m from the left sideline, at the net
        Defender  7 m from the left sideline, 6.5 m from the net

        unreachable       4 cells  16.00 m²
        blocked           2 cells   8.00 m²
        covered           1 cells   4.00 m²
        open              9 cells  36.00 m²
        total            16 cells  64.00 m²

        Weighted open area: 24.00 m²

        """,
    }
  })
}

test "a number that's out of range is refused by name" with scenarios {
  (option, value, reason) = each(
    ("--contact-x", "-3.001", "from -3 to 11 m"),
    ("--off-net", "-1", "from 0 to 11 m"),
    ("--height", "310", "from 0 to 5 m"),
    ("--shot", "0", "above 0 and up to 100 m/s"),
    ("--reach", "3.001", "from 0 to 3 m"),
    ("--reaction", "250", "from 0 to 5 s"),
    ("--run-speed", "16", "from 0 to 15 m/s"),
    ("--block-width", "60", "from 0 to 8 m"),
    ("--cell", "0", "divide 8 m"),
    ("--cell", "0.3", "divide 8 m"),
    ("--cell", "0.125", "whole centimeters"),
  )

  with_tool(() => {
    outcome = run_command("{option} {value} --blocker 1 --defender 1 1")
    expect outcome.exit_code == 2 and outcome.stdout == ""
    expect outcome.stderr.contains(option) and outcome.stderr.contains(reason)
  })
}

# Notes

## Rules that must always hold
A shot is one given speed, on the flatter arc. For a sheet, the attacker's shots are those of all its
lines, each hit from its own line's contact.

1. Every cell is exactly one of unreachable, blocked, covered or open, and the counts total the grid.
2. A faster defender never opens a cell, if the players stand where they stood. A faster pair may be
   told to stand somewhere else, and so give up different cells, but never more weighted area.
3. The recommended position leaves no more weighted open area than any other position tried. A
   position counts as tried whether it's scored, or shown by a bound to be worse than another.
4. I'm never told that sand is safe when one of the attacker's shots scores there.
5. No shot counts that falls short, or that's in the net or outside an antenna as its center crosses.
6. The picture and the numbers are those of the position that's printed with them.
7. A set's own best never leaves it more open than the shared position does.
8. Reordering a sheet's lines changes only the order of the rows.
9. A sheet gives the same answer and line numbers whether its lines end in LF, CRLF or CR.
10. With `--call`, the blocker in the picture is on the called side of the attacker's X, or right at
    it, whenever one of the usual places is. A row is marked just when its blocker goes against its
    set's call.

## Other rules
- No part of the court is worth more than another.
- The ball has a radius of 10.5 cm, and nothing goes off the blocker's hands.
- Once they've landed, the blocker chases balls with the defender's reach, reaction and speed. The two
  don't get in each other's way.
- Where a ball crosses the net is rounded to the nearest millimeter, and its flight time down to a
  millisecond. How far a player gets in that time is rounded down to a millimeter. One who arrives
  just as the ball does plays it.
- The blocker is tried at each multiple of `--step` along the net, and the defender at each multiple
  across and along the court, from 0. So the right sideline and the end line are tried only if the
  step divides 8 m.
- A call goes by the middle of the blocker's hands, so part of the block may be on the other side.
- Among equally good positions, the blocker is nearest the mean X of the shots, by weight, rounded
  down to a millimeter. Then the defender is nearest the middle of the court. After that, the
  defender nearer the net wins, and then the leftmost. A set's own best goes by its own shots.
- The picture is always 64 by 32 characters. The D hides what's under it, and lines of a sheet whose
  Xs are in the same column share one A.
- With 16 colors, `@` is on red, `o` on yellow, `.` on green and `#` on blue, in the key too.
- The command line can have at most a million shots, as a sheet can.
- A sheet's line can be of any length, and its comment can hold any bytes. A byte-order mark at the
  start is skipped. A line that takes the sheet over a limit is named as its first bad line.
- A line whose HEIGHT equals the net's gets no warning, and nor does `--height`. If the sheet is
  refused or the report is lost, that's the only message.
- `--sheet` is refused with `--contact-x`, `--off-net` or `--height` even at its default value.
- Each row's share and areas are rounded by themselves, so the shares may not total 100%.
- Numbers have at most three decimal places, and ranges far wider than real play, so that they fit
  the vector lanes. One outside its range is refused with exit code 2.
- Lost output exits with 1, and a closed pipe ends the program quietly, with 141.
- If an option other than `--shot` is repeated, the last one counts, and the earlier values
  aren't checked. So `--call cross --call line` is `--call line`.

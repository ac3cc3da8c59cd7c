# Notes

## Open questions
- **What weights the open area?** SPEC.md doesn't say. Here each shot has a weight, which is how
  often the attacker hits it, and an open cell counts by the share of the shots that score there.
  No part of the court is worth more than another.
- **Does "a faster defender never opens a cell" hold across recommendations?** It's taken to mean
  that the players stand where they stood. A faster pair may be told to stand somewhere else, and
  so give up different cells, but never more weighted area.
- **Which arc does a shot take?** Two arcs of one speed land on a spot. Only the flatter is used,
  since the other is mostly a sky ball, which would make nearly every cell reachable.
- **Does the blocker chase balls too?** Here they do, once they've landed, with the same reach,
  reaction and running speed as the defender.

## Rules that must always hold
1. Every cell is exactly one of unreachable, blocked, covered or open, and the counts total the grid.
2. A faster defender never opens a cell.
3. The recommended position leaves no more weighted open area than any other position tried.
4. I'm never told that sand is safe when one of the attacker's shots scores there.
5. No shot counts that falls short, hits the net or passes outside an antenna.
6. The picture and the numbers are those of the position that's printed with them.

## Other rules
- The ball has a radius of 10.5 cm. All of it has to pass over the net and between the antennas, and
  any of it touching the block stops it. Nothing goes off the hands.
- Where a ball crosses the net is rounded to the nearest millimeter, and its flight time down to a
  millisecond. How far a player gets in that time is rounded down to a millimeter. One who arrives
  just as the ball does plays it.
- The blocker is tried at each multiple of `--step` along the net, and the defender at each multiple
  across and along the court, lines included. The two don't get in each other's way.
- A position counts as tried whether it's scored, or shown by a bound to be worse than another.
- Among equally good positions, the blocker is nearest the attacker, and then the defender nearest
  the middle of the court. After that, the defender nearer the net wins, and then the leftmost.
- The picture is always 64 by 32 characters. Each shows the worst of the cells that it touches, so
  it can show a little more open sand than the counts do. The D hides what's under it.
- There can be at most a million shots.
- Numbers have at most three decimal places, and ranges far wider than real play, so that they fit
  the vector lanes. One outside its range is refused with exit code 2, and lost output exits with 1.

# Notes

## Open questions
The figures are for the defaults unless options are given, with the players kept where they're
recommended today. The default map has 6,838 open cells, and a weighted open area of 3.41 m².

- **What weights the open area?** SPEC.md doesn't say. Here each shot has a weight, which is how
  often the attacker hits it, and an open cell counts by the share of the shots that score there.
  No part of the court is worth more than another.
- **Does "a faster defender never opens a cell" hold across recommendations?** It's taken to mean
  that the players stand where they stood. A faster pair may be told to stand somewhere else, and
  so give up different cells, but never more weighted area.
- **Which arc does a shot take?** Two arcs of one speed land on a spot. Only the flatter is used,
  since the other is mostly a sky ball, which would make nearly every cell reachable. But some are
  ordinary lobs over the block, which rule 4 then misses: 301 cells that are drawn blocked are open
  to them. With `--contact-x 4 --off-net 0.5 --height 2.6`, they'd raise 0.05 m² to 0.43 m².
- **Should the speeds between the given ones count?** Here they don't. With a shot at every 0.1 m/s
  from 4.5 to 20, there are 11,700 open cells, and 1,566 blocked in place of 5,386. The weighted
  area hardly moves, to 3.49 m².
- **Should the ball be a sphere all along its flight?** Here it's a square that's tested once, as its
  center crosses the net, which keeps rule 5 only at that moment. A sphere would clip the tape, an
  antenna or the hands on its way to 756 of the open cells, and slip past the hands to 58 blocked
  ones, for 2.73 m². With `--off-net 0 --height 3.2 --shot 20`, a ball that's hit straight down
  through the tape scores. A sphere would also land when its underside does, and not its center.
  That alone opens 855 cells and closes 157, for 3.88 m². The two changes together give 3.08 m².
- **Can a blocker who has landed still block?** Here they can: `--landing` only delays their chase.
  With `--contact-x 4 --off-net 3`, 163 cells are drawn blocked though a ball that crosses after the
  landing would score there. If the block ended then, landing sooner could open a cell.
- **Does the blocker chase balls too?** Here they do, once they've landed, with the same reach,
  reaction and running speed as the defender.

## Rules that must always hold
1. Every cell is exactly one of unreachable, blocked, covered or open, and the counts total the grid.
2. A faster defender never opens a cell.
3. The recommended position leaves no more weighted open area than any other position tried.
4. I'm never told that sand is safe when one of the attacker's shots scores there.
5. No shot counts that falls short, hits the net or passes outside an antenna.
6. The picture and the numbers are those of the position that's printed with them.

## Other rules
- The ball has a radius of 10.5 cm. README.md says how it's tested against the net and the block.
  Nothing goes off the hands. A ball lands when its center gets to the sand.
- A cell is judged by its center alone, so a coarse `--cell` can miss open sand.
- Where a ball crosses the net is rounded to the nearest millimeter, and its flight time down to a
  millisecond. How far a player gets in that time is rounded down to a millimeter. One who arrives
  just as the ball does plays it.
- The blocker is tried at each multiple of `--step` along the net, and the defender at each multiple
  across and along the court, from 0. So the right sideline and the end line are tried only if the
  step divides 8 m. The two don't get in each other's way.
- A position counts as tried whether it's scored, or shown by a bound to be worse than another.
- Among equally good positions, the blocker is nearest the attacker, and then the defender nearest
  the middle of the court. After that, the defender nearer the net wins, and then the leftmost.
- The picture is always 64 by 32 characters. Each shows the worst of the cells that it touches, so
  it can show a little more open sand than the counts do. The D hides what's under it.
- There can be at most a million shots.
- Numbers have at most three decimal places, and ranges far wider than real play, so that they fit
  the vector lanes. One outside its range is refused with exit code 2, and lost output exits with 1.
  A closed pipe ends the program quietly, with 141.
- If an option other than `--shot` is repeated, the last one counts.

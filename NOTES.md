# Notes

## Open questions
- **What weights the open area?** SPEC.md doesn't say. Here each shot has a weight, which is how
  often the attacker hits it, and an open cell counts by the share of the shots that score there.
  No part of the court is worth more than another.
- **Does "a faster defender never opens a cell" hold across recommendations?** It's taken to mean
  that the players stand where they stood. A faster pair may be told to stand somewhere else, and
  so give up different cells, but never more weighted area.
- **Which arc does a shot take?** Two arcs of one speed land on a spot. Only the flatter is used,
  since the other is mostly a sky ball, which would make nearly every cell reachable.
- **Does the blocker chase balls too?** Here they do, once they've landed, with the same reach,
  reaction and running speed as the defender.

## Rules that must always hold
1. Every cell is exactly one of unreachable, blocked, covered or open, and the counts total the grid.
2. A faster defender never opens a cell.
3. The recommended position leaves no more weighted open area than any other position tried.
4. I'm never told that sand is safe when one of the attacker's shots scores there.
5. No shot counts that falls short, hits the net or passes outside an antenna.
6. The picture and the numbers are those of the position that's printed with them.

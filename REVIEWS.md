# Reviews

## 2027-01-08, after `--call` was added
**No bug found.**

### What was tried
- 2,471 random runs against a separately written model that solves every ball and scores every
  position. They mixed sheets, calls, kept players, ties, the ends of each range and 1 to 64 cores.
  The picture, the position, the counts, the areas and the sets' rows agreed every time.
- 441 runs that were too large for that model. None panicked. Two were stopped after a minute on a
  busy machine, and took 14 s and 25 s alone.
- The 16 given cases. Calls at 4 m and 4.001 m, outside the antenna, and past a step's last place.
  Bad, missing and repeated options.
- Sheets with CRLF, a byte-order mark, UTF-16, odd numbers or a 300 MB line. Sheets that were cut
  short, or came through a link or a pipe, and the program's own output as a sheet.
- Times: 42 runs of 200 lines with five shots, at the default step, with and without a call, took at
  most 1.3 s. A million shots with a call took 1.5 s at a 1 m cell and step.

### For the owner to decide
None of these breaks SPEC.md, README.md or NOTES.md, but each could mislead or hold up a coach.

1. **A set's row can go against the call, and nothing marks it.** This is the open question in
   NOTES.md, and it happens on README.md's own sheet. With `--call line`, `pin` has a mean X of
   1.472 m, so the ticket gives it `B 1.4` and 10.34 m². Its row says `B 1.7` and 7.85 m², which is
   the spot that `--call angle` gives it too. "If every set is read" says 6.24 m², where keeping to
   the call would leave about 7.85 m². Should the call win, or rule 7, or should the row be marked?
2. **A call on a sheet goes by the mean X, where nobody may be hitting.** With `--call line`, the
   lines `left 1.5 0.8 3.1 20:3` and `right 6.5 0.8 3.1 20` put the shared blocker at 1.7 m, which is
   the angle side of both. That's what the ticket asks for.
3. **A sheet with CR alone for its line endings can lose lines without a word.** It's read as one
   line, so a comment swallows the rest. `pin 1.5 0.8 3.1 20 # hard\rright 6.5 0.8 3.1 20\r` gives the
   answer for `pin` alone. With no comment it's refused. Only LF and CRLF were asked for.
4. **A coarse `--cell` makes the court look safer.** The default attack leaves 3.41 m², but 1.90 m²
   with `--cell 1` and 0.00 m² with `--cell 4`. README.md suggests a coarser cell for large sheets,
   and only NOTES.md warns of this. With a fine step it can be slower too: test/make_sheet.sh's 200
   lines of five shots at `--step 0.01` take 23 s at the default cell, and 75 s with `--cell 1`.
5. **Sand that's drawn safe may not be, in ways that the owner has already settled.** At the defaults,
   high lobs would score on about 300 blocked cells, and the speeds between the given ones raise the
   open cells from 6,838 to 11,714. With `--contact-x 4 --off-net 3`, about 180 blocked cells have a
   ball that's stopped after the blocker has landed. Balls that clip the tape weren't measured again.

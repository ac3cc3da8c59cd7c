# Reviews

## 2027-01-08, after `--call` was added
**No bug found.**

### What was tried
- 2,471 random runs against a separately written model that solves every ball and scores every
  position. They mixed sheets, calls, kept players, ties, the ends of each range and 1 to 64 cores.
  The picture, the position, the counts, the areas and the sets' rows agreed every time.
- 441 runs that were too large for that model. None panicked. Two were stopped after a minute on a
  busy machine, and took 14 s and 25 s alone.
- The 16 given cases. Calls at 4 m and 4.001 m, outside the antenna, and past a step's last place.
  Bad, missing and repeated options.
- Sheets with CRLF, a byte-order mark, UTF-16, odd numbers or a 300 MB line. Sheets that were cut
  short, or came through a link or a pipe, and the program's own output as a sheet.
- Times: 42 runs of 200 lines with five shots, at the default step, with and without a call, took at
  most 1.3 s. A million shots with a call took 1.5 s at a 1 m cell and step.

### For the owner to decide
None of these breaks SPEC.md, README.md or NOTES.md, but each could mislead or hold up a coach.

1. **A set's row can go against the call, and nothing marks it.** This is the open question in
   NOTES.md, and it happens on README.md's own sheet. With `--call line`, `pin` has a mean X of
   1.472 m, so the ticket gives it `B 1.4` and 10.34 m². Its row says `B 1.7` and 7.85 m², which is
   the spot that `--call angle` gives it too. "If every set is read" says 6.24 m², where keeping to
   the call would leave about 7.85 m². Should the call win, or rule 7, or should the row be marked?
2. **A call on a sheet goes by the mean X, where nobody may be hitting.** With `--call line`, the
   lines `left 1.5 0.8 3.1 20:3` and `right 6.5 0.8 3.1 20` put the shared blocker at 1.7 m, which is
   the angle side of both. That's what the ticket asks for.
3. **A sheet with CR alone for its line endings can lose lines without a word.** It's read as one
   line, so a comment swallows the rest. `pin 1.5 0.8 3.1 20 # hard\rright 6.5 0.8 3.1 20\r` gives the
   answer for `pin` alone. With no comment it's refused. Only LF and CRLF were asked for.
4. **A coarse `--cell` makes the court look safer.** The default attack leaves 3.41 m², but 1.90 m²
   with `--cell 1` and 0.00 m² with `--cell 4`. README.md suggests a coarser cell for large sheets,
   and only NOTES.md warns of this. With a fine step it can be slower too: test/make_sheet.sh's 200
   lines of five shots at `--step 0.01` take 23 s at the default cell, and 75 s with `--cell 1`.
5. **Sand that's drawn safe may not be, in ways that the owner has already settled.** At the defaults,
   high lobs would score on about 300 blocked cells, and the speeds between the given ones raise the
   open cells from 6,838 to 11,714. With `--contact-x 4 --off-net 3`, about 180 blocked cells have a
   ball that's stopped after the blocker has landed. Balls that clip the tape weren't measured again.

## 2027-01-08, a second look, where the first didn't
**No bug found.**

### What was tried
- 3,574 random runs, mostly too large for a brute-force model, against a `--no-avx512` build. Of
  those, 2,497 were also run on the commit before `--call`, and 1,216 on the one before `--sheet`.
  The output was always the same, and the total time was no worse than on the older commits.
- 1,480 random sheets, each rewritten in ways that shouldn't matter: given twice, with its weights
  scaled, with a weight as repeated shots, and with a line for each shot. Each printed position, the
  rows' too, was fed back by `--blocker` and `--defender`, and gave the area printed for it.
- Color on a terminal, with eight settings of `TERM`, `COLORTERM` and `NO_COLOR`. The text under the
  colors is always the plain output.
- Interrupts during a read and a search, pipes that stall for 70 s, non-blocking pipes, a named pipe,
  closed streams, odd file names and odd ways to write a number.
- A search for slow input. With plausible players, the worst of 215 sheets of 200 lines of five shots
  took 3.4 s. The worst of 261 sheets of up to 12 lines took 7 s at `--step 0.01`.

### For the owner to decide
None of these breaks SPEC.md, README.md or NOTES.md.

1. **A name with a space before a number shifts the columns, and the set looks fully defended.** In
   README.md's sheet, write `zone 3` for `inside`. The 3 is read as X, and the off-net distance as the
   height. It exits with 0, the set's row says 0.00 m², and the weighted open area falls from 11.15 to
   5.52 m². `on 2` for `on-2` gives a row of 0.00 m² too, and so does `pin 1.5 3.1 0.8 20:5 11:2`, with
   two columns swapped. Such lines are well formed. Should a line whose shots hardly ever clear the
   net get a warning?
2. **Two more ways in which sand that's drawn safe may not be,** measured at the defaults with a
   separate model. NOTES.md gives both rules, but no figure for either.
   - A ball stays in play until its center gets to the sand. If it's dead when its underside does,
     370 covered cells are open, and 3.41 m² becomes 3.61 m². That adds more area than the lobs do.
   - The block treats the ball as a square. On 56 cells that are drawn blocked, a round ball would
     miss the corner of the hands and score.

   NOTES.md's 3.08 m² for balls that clip the tape, which the first review left, is right.
3. **For a set that's tight to the net, the answer swings on the contact's height.** With
   `--off-net 0.1`, `--height 3.1` leaves 1.90 m² and `--height 3.15` leaves 13.85 m². With
   `--off-net 0`, 3.104 leaves 0.00 m² and 3.105 leaves 44.79 m². That follows from the model, but a
   coach can't chart a height so finely, and nothing says so.
4. **On a 16-color terminal, the milder open sand is the redder.** With `TERM=xterm` or `screen`, `o`
   has a red background and `@` a yellow one, and `#` and `.` share cyan. The characters still differ.
5. **A sheet's line has no limit on its length.** `--sheet /dev/zero` took nearly 10 GB in the three
   seconds before it was stopped. No real sheet is like that.

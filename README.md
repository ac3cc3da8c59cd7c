# Open Sand on the Court

Two players can't cover a whole beach volleyball court, so a coach has to choose what to leave open.
You tell this program where an attacker hits from and how fast, and how quickly your players move. It
suggests where the blocker and the defender should stand, and draws the sand that's still open.

## Running it
Run `stet build` in this folder, which writes the program to tmp/main. Then try these:

    tmp/main                                  # a typical attack from the defenders' left
    tmp/main --net 2.24 --height 2.8 --block-height 2.75
    tmp/main --call line                      # where to stand when the blocker calls line
    tmp/main --blocker 1.2                    # keep the block at one spot, and place the defender
    tmp/main --blocker 2 --defender 5 5       # judge a position of your own
    tmp/main --sheet scouted.txt              # one position for many attacks
    tmp/main --help                           # every option, with its default

Units are meters and seconds. X is measured from the defenders' left sideline as they face the net,
and Y from the net. `--shot 20:5` is a shot at 20 m/s that's hit five times as often as one of
weight 1. This is `tmp/main --shot 20:5 --shot 8:2 --shot 6`, which a terminal shows in color:

```text
                 A
net +===========BBBBBB===============================================+
    |                                                                |
    |                                                          ..    |
    |                                                      .....     |
1 m |                                                 ..........   oo|
    |                                            ooo..........ooooooo|
    |                                      ooooooo.........oooo......|
    |                                oooooooooo...ooo................|
2 m |oo                    ######oooooooooooooooooo..................|
    |oooooo#######################oooooooooooooo.....................|
    |oooooo########################oooooooooo........................|
    |oooooo##########################oooooo..........................|
3 m |ooooo############################ooo....................@@@@@@@@|
    |@ooo###############################.@@@@@@@@@@@...........@@@@@@|
    |@@@@################################@@@@@@@@@................@@@|
    |@@@@#############################.....@@@@@...................@@|
4 m |@@@#########################...........@@@......................|
    |@@####################oo...........................D............|
    |@@ooooooooooooooooooooo...............####......................|
    |@@oooooooooooooooooooo.............#########....................|
5 m |@ooooooooooooooooooo..........###########.......................|
    |oooooooooooooooooo......##############.........................@|
    |#################################............................@@@|
    |###########################...............................@@@@@@|
6 m |oooooooo########ooooooooooo..........................@@@@@@@@@@@|
    |ooooooooooooooooooooooooooo..........................@@@@@@@@@@@|
    |ooooooooooooooooooooooooooo...........................@@@@@@@@@@|
    |ooooooooooooooooooooooooooo.............................@@@@@@@@|
7 m |ooooooooooooooooooooooooooo..........................#####@@@@@@|
    |ooooooooooooooooooooooooooo.......................#########@@@@@|
    |ooooooooooooooooooooooooooo...................##############@@@@|
    |ooooooooooooooooooooooooooo...............####################@@|
8 m |oooooooooooooooooooooooooo...........###########################|
    +----------------------------------------------------------------+
    0       1       2       3       4       5       6       7        8 m

The best of 531,441 positions:
B  blocker   1.7 m from the left sideline, at the net
D  defender  6.4 m from the left sideline, 4.2 m from the net

   unreachable   4,988 cells  12.47 m²
#  blocked       6,244 cells  15.61 m²
.  covered       8,701 cells  21.75 m²
o  open          5,667 cells  14.17 m²
   total        25,600 cells  64.00 m²
@  is open sand where at least half of the attacker's shots score

Weighted open area: 4.52 m²
```

You see your own half from above, with the net at the top. A is the attacker, B the blocker's hands
and D the defender. Each character shows the worst of the cells that it touches, so the picture can
show a little more open sand than the counts do.

## What the map means
The court is cut into square cells, of 5 cm unless you set `--cell`. Each shot is aimed at the center
of each cell, along the flatter of its two arcs, with no drag, spin or wind. The attacker picks the
shot, so a cell is the first of these that applies:

| A cell is | If |
|-|-|
| open | a shot gets past the net and the block, and lands before either player can play it |
| covered | a shot gets past the net and the block, and a player gets to it |
| blocked | a shot clears the net between the antennas, and touches the block |
| unreachable | no shot does |

A player reacts, runs straight at full speed and reaches for the rest. The blocker has to land
first. The **weighted open area** counts each open cell by the share of the shots that score there,
and the recommendation is the position with the least.

## Limits of the model
The model is simple, and sand that it calls safe may not be. The figures here are for the default
attack, which leaves 6,838 open cells and a weighted open area of 3.41 m². Where they say what another
rule would give, the players are kept where they're recommended.

- **A tight set's answer swings on its height.** At `--off-net 0.1`, heights of 3.1 and 3.15 m leave
  1.90 and 13.85 m². Nobody can chart a height so finely, so try a few.
- **A cell is judged by its center alone,** so a coarse `--cell` can miss open sand and make the court
  look safer. The default attack leaves 1.90 m² with `--cell 1`, and 0.00 m² with `--cell 4`.
- **Only the speeds that you give are tried,** so a map with few of them has bands where a speed in
  between would go over the block. A shot at every 0.1 m/s from 4.5 to 20 leaves about 11,700 open
  cells, though only 3.49 m².
- **There are no high lobs.** Lobs over the block would open 301 cells that are drawn blocked.
- **A ball is in play until its center lands.** If it were dead once its underside touched the sand,
  370 covered cells would be open, and the area would be 3.61 m².
- **The block treats the ball as a square.** On 56 cells that are drawn blocked, a round ball would
  miss the corner of the hands and score.
- **The block stays up for every ball,** and `--landing` only delays the blocker's chase. With
  `--contact-x 4 --off-net 3`, 163 cells are drawn blocked though the ball crosses after the landing.
- **The net, the antennas and the block are tested once,** as the ball's center crosses the net, so a
  steep ball can clip the tape and score. Testing a sphere all along its flight would leave 3.08 m².

## A scouting sheet
No attacker hits from one exact point, so `--sheet FILE` finds one position for all the attacks that
you've charted. `-` is standard input. Each line is `NAME X OFF-NET HEIGHT SHOT...`. This is
scouted.txt, which is in this folder for you to try:

```text
# name  x  off-net  height  shots
pin     1.2 0.8 3.1   20:4 11:2 6
pin     1.5 0.8 3.1   20:5 11:2 8 6 4.5
pin     1.8 0.6 3.1   20:3 8:2
inside  2.8 1.0 3.05  19:3 11:2 6
inside  3.1 1.2 3.0   18:2 8
on-2    4.5 1.5 2.9   12:2 7
```

- Spaces or tabs separate the fields, `#` starts a comment, and blank lines are skipped.
- LF, CRLF and CR alone each end a line and its comment, and they can be mixed.
- NAME is 1 to 20 ASCII letters, digits or hyphens, and case matters. Lines that share a name are one
  **set**, wherever they are.
- The other fields are as in `--contact-x`, `--off-net`, `--height` and `--shot`, which can't be used
  with a sheet. The rest of the options apply to every line.
- A sheet has 1 to 200 attack lines, each with at least one shot, and at most a million shots. One
  that can't be used is refused with exit code 2, and the number of its first bad line.
- A slip in the columns, such as a space in a NAME, can make a set look fully defended. So after the
  report, each line whose HEIGHT is below `--net` gets a warning on standard error. A low ball can be
  real, so the answer and the exit code stay the same. A slip that leaves a likely height isn't
  noticed.

Each shot is hit from its own line's contact, and weights compare across the whole sheet. The map has
an A for each line. After the counts, `tmp/main --sheet scouted.txt` prints this:

```text
Each set, at this position and at its own best:
pin      65%   7.85 m²   7.15 m²  B 1.7  D 6.4 4.2
inside   26%  19.25 m²   4.13 m²  B 2.8  D 6.3 5.4
on-2      9%  11.02 m²   0.78 m²  B 4.9  D 2.4 5.4

If every set is read: 5.79 m²
```

A row has the set's share of the weight, and its weighted open area at the recommended position.
Then come the area and the position that it would get by itself. The last line is the mean of those
areas by weight: what's left open if the players read every set and move in time.

## Calling the block
`--call line` and `--call angle` find where to stand for each of the blocker's signals. They go by
the attacker's X, which is `--contact-x`, or for a sheet the mean X of its shots by weight. The
attacker's own sideline is the left one if that's 4 m or less, and otherwise the right one.

| Call | Of the blocker's usual places, it tries those | For an attacker at 1.5 m |
|-|-|-|
| `line` | at that X, or beyond it toward the attacker's own sideline | 0 to 1.5 m |
| `angle` | at that X, or beyond it the other way | 1.5 to 8 m |

If that leaves none, as for `line` from outside the antenna, only the nearest is tried. "The best of
N positions" counts those that the call leaves. A call can be used with `--defender`, but not with
`--blocker`.

Each set's own best follows the call from that set's own mean X, so a set on the right has its line
on the right. But if the shared position leaves a set less open than any that its call allows, its
row gives the shared position, since the players would do better not to move. That blocker is at a
place that the set's call doesn't leave, and the row says so. In the sheet above, `pin` is hit from
1.472 m, and `tmp/main --sheet scouted.txt --call line` gives it this row:

```text
pin      65%   7.85 m²   7.85 m²  B 1.7  D 6.2 4.8  against the call
```

Where a call leaves only the nearest place, that place isn't marked.

## Speed
These times were measured on four cores with AVX-512.

| Run | Time | Memory |
|-|-|-|
| The defaults: 25,600 cells and 531,441 positions | 1 ms | 2 MB |
| `--cell 0.01 --step 0.01`: 640,000 cells and 514 million positions | 3 ms | 4 MB |
| Each attack in test/scouted.sh: 40 shots, 640,000 cells and 64 million positions | 3 to 5 ms | 3 to 4 MB |
| A sheet of 200 lines with five shots each | 0.7 s | 16 MB |
| The same with `--cell 0.01 --step 0.01` | 1 to 2 min | 150 MB |

The search is slowest when most positions are about as good as the best, as when the players can't
run, or when one slow shot has nearly all the weight. With `--step 0.01`, such a search can take
ten seconds. The time also grows with the number of shots: 10,000 take 3 s on the finest grid.

A sheet with lines from all along the net makes many positions about as good too. At the default cell
and step, 200 lines of five shots have taken up to 3.5 s with unlikely players, and up to 6 s with
`--net 0` as well. 100,000 such shots take a minute and a half.

If a large sheet is too slow, use a coarser `--step`. At 0.5, 100,000 shots took from a quarter to half
as long. That may miss a better position, but the areas are still right for the positions that are
printed. Keep `--cell` as it is, since a coarse one can miss open sand, and can be slower too: 200 lines
at `--step 0.01` took 10 s, but 50 s with `--cell 1`.

## What's proved
The compiler proves these promises of the code that runs, with its rounding, for any options and any
sheet. They're about the model above, so its limits apply. Those about a recommendation or a set's row
hold whenever the search gives an answer. "Area" means the weighted open area, before it's put in m².

- **Balls are real.** A ball that counts flies at its shot's speed and lands on its cell. As its center
  crosses the net, it's above the tape and between the antennas, to the nearest millimeter. Every such
  flight on the flatter arc counts, except at the very end of its speed's range, where the two arcs'
  times are within 0.01% of each other.
- **Balls are judged rightly.** A ball is blocked just when, as it crosses, its underside is below the
  top of the hands and some of its width is between their ends. Otherwise it's covered if a player
  gets to it in time, and open if not.
- **The map is exact.** Making it always ends, and never fails. The area and each count are right, and
  the counts total the grid. Each character is shaded as the worst cell that it touches, so if a shot
  scores at a cell's center, all of that cell is shaded open.
- **Quicker players never do worse.** If they stand in the same places, running faster, reacting or
  landing sooner, or reaching farther never opens a cell or adds to the area.
- **The recommendation is the best position tried.** None leaves less area or wins a tie against it,
  including those that the search ruled out without scoring them. The shades and counts that go into
  the report are that position's. Neither the order of a sheet's lines nor the number of cores changes
  the position, its shades or its counts.
- **A call is kept.** The blocker is tried at just those usual places that are on the called side of
  the attacker's X or at it, or at the nearest if there are none. For a sheet that's the mean X, not
  each line's. A call leaves the defender's places alone, and with no call, no place is left out.
- **A set's row is right.** Its two areas are the set's own, at the shared position and at its own
  best, and the second is never larger. Its own best is the best position tried for that set alone,
  with any call taken from its own mean X, or the shared position if that beats them all. The row is
  found to be against the call just when there's a call that doesn't leave its blocker's place.

Every run also checks that the search and the map agree on the recommended position's area.

## What's only tested
Tests, and no proofs, check that:
- The search ends with an answer.
- Ties are broken in the order that NOTES.md gives. The proof takes that order from the code.
- The options are read into the right attack, team, call and usual positions.
- A sheet is read or refused rightly, and its lines are grouped into the right sets. So it's only
  tested that reordering the lines leaves each row as it was, and that their endings change nothing.
- A line that's below the net gets its warning.
- The results are turned into the right text: the characters and their colors, the marks for the
  players, the areas in m², the number of positions, the sets' shares, the mean of their areas and the
  words `against the call`.

## A map of the source
src/main.stet reads a `Question`, finds its `Advice` and prints the report.

| Folder in src/ | Its job | Start with |
|-|-|-|
| input/ | It reads the options and the sheet. | options.stet |
| model/ | It has the court, the attacks and what becomes of one ball. `Survey` maps them slowly, a ball at a time. | arcs.stet, defense.stet |
| search/ | It picks the position, follows a call and compares the sets. | advice.stet, search.stet |
| scores/ | It bounds and scores many positions at once, for the search. | pooling.stet |
| chart/ | It counts and shades the cells for one position. | chart.stet |
| vectors/ | It sets out the attacks for the vector loops in scores/ and chart/. | matchup.stet |
| output/ | It draws the picture and writes the report. | report.stet |
| specs/ | It only serves proofs, and never runs. `Play` defines the map of one attack, and `Series` that of a sheet. | play.stet, series.stet |

A faster shot is both sooner and lower. So for every cell, vector loops solve the arc for the speeds
that clear the net and the block and that beat the players, which answers for all the shots at once.
The search guesses a good position, bounds ever smaller regions of positions, and drops those that
can't match the guess. It scores the rest exactly, so the answer is the one that scoring every position
would give. The code measures area as **open weight**, which adds up the weights of the shots that
score in each cell.

The promises above are claims in arcs.stet, defense.stet, chart.stet, search.stet, calls.stet,
sets.stet, advice.stet and report.stet. A folder's long proofs are in its proofs/. A module's tests are
beside it, and those in src/end_to_end/ run the whole command against the files in test/outputs/. The
scripts in test/ and slow/ run the built program. To check a change, run `stet prove --thorough` and
then `stet test --thorough --scripts`.

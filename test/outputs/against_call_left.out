                 A                                       A
net +============BBBBB===============================================+
    |                                                                |
    |                                                                |
    |                                                                |
1 m |                                                                |
    |                                                                |
    |                                                                |
    |                                                                |
2 m |                                                                |
    |                                                                |
    |                                                                |
    |                                                                |
3 m |oooooooooooo                                        .......@@@@@|
    |@@@@@@@@oooooooooooooooooooooooooooooooo@@@@@@@@@@oo....oooooo@@|
    |@@@@@@@@oooooooooooooooooooooooooooooooo@@@@@@@@oooo....oooooooo|
    |@@@@@@@@oooooooooooooooooooooooooooooooooo@@@@oo............oooo|
4 m |@@@@@@@@oooooooooooooooooooooooooooooooooooo@oo...............oo|
    |@@@@@@@@oooooooooooooooooooooooooooooooooooooo........D........o|
    |@@@@@@@oooooooooooooooooooooooooooooooooooooo...................|
    |@@@@@@@ooooooooooooooooooooooooooooooooooooooo.................o|
5 m |@@@@@@@oooooooooooooooooooooooooooooooooooooooo...............oo|
    |@@@@@@oooooooooooooooooooooooooooooooooooooooooo............oooo|
    |@@@@@@ooooooooooooooooooooooooooooooooooooooooooooo.......oooooo|
    |@@@@@@oooooooooooooooooooooooooooooooooooooooooooooooooooooooo@@|
6 m |@@@@@ooooooooooooooooooooooooooooooooooooooooooooooooooooooo@@@@|
    |@@@@@ooooooooooooooooooooooooooooooooooooooooooooooooooooooo@@@@|
    |@@@@@oooooooooooooooooooooooooooooooooooooooooooooooooooooooo@@@|
    |@@@@oooooooooooooooooooooooooooooooooooooooooooooooooooooooooooo|
7 m |@@@@oooooooooooooooooooooooooooooooooooooooooooooooooooooooooooo|
    |@@@@oooooooooooooooooooooooooooooooooooooooooooooooooooooooooooo|
    |@@@@oooooooooooooooooooooooooooooooooooooooooooooooooooooooooooo|
    |@@@@oooooooooooooooooooooooooooooooooooooooooooooooooooooooooooo|
8 m |@@@@oooooooooooooooooooooooooooooooooooooooooooooooooooooooooooo|
    +----------------------------------------------------------------+
    0       1       2       3       4       5       6       7        8 m

The best of 23,534 positions:
B  blocker   1.8 m from the left sideline, at the net
D  defender  6.8 m from the left sideline, 4.2 m from the net

   unreachable   2,402 cells  24.02 m²
#  blocked           6 cells   0.06 m²
.  covered         484 cells   4.84 m²
o  open          3,508 cells  35.08 m²
   total         6,400 cells  64.00 m²
@  is open sand where at least half of the attacker's shots score

Weighted open area: 11.65 m²

Each set, at this position and at its own best:
left    75%   3.93 m²   3.93 m²  B 1.8  D 6.8 4.2  against the call
right   25%  34.82 m²  10.54 m²  B 6.6  D 1.8 6

If every set is read: 5.58 m²

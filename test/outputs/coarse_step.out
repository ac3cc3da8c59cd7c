                     A           A           A
net +=====================BBBBBB=====================================+
    |                                                                |
    |                                                                |
    |                                                                |
1 m |                                                                |
    |                                                    oooooooooooo|
    |                                                oooooooooooooooo|
    |                                         #####oooooooooooooooooo|
2 m |                                   ###########oooooooooooooooooo|
    |oooooooooooooooooooooooooooooooo###################ooooooooooooo|
    |oooooooooooooooooooooooooooooooo####################oooooooooooo|
    |oooooooooooooooooooooooooooooooooo##################oooooooooooo|
3 m |oooooooooooooooooooooooooooooooooooo###############ooooooooooooo|
    |ooooooooooooooooooooooooooooooooooooo#######oooooooooooooooooooo|
    |ooooooooooooooooooooooooooooooooooooo####ooooooooooooooooooooooo|
    |ooooooooooooooooooooooooooooooooooooooo..ooooooooooooooooooooooo|
4 m |oooooooooooooooooooooooooooooooooooooooo...ooooooooooooooooooooo|
    |oooooooooooooooooooooooooooooooooooooooooo..........oooooooooooo|
    |oooooooooooooooooooooooooooooooooooooooooo............oooooooooo|
    |oooooooooooooooooooooooooooooooooooooooooooo....oooooooooooooooo|
5 m |ooooooooooooooooooooooooooooooooooooooooooooo...oooooooooooooooo|
    |oooooooooooooooo................ooooooooooooooo....ooooooooooooo|
    |ooooooooooooooo..................oooooooooooooo....ooooooooooooo|
    |ooooooooooooooo....................ooooooooooooo....oooooooooooo|
6 m |ooooooooooooo......................ooooooooooooooo....oooooooooo|
    |ooooooooooooo...........D...........oooooooooooooooo....oooooooo|
    |ooooooooooooo......................ooooooooooooooooo....oooooooo|
    |ooooooooooooo......................oooooooooooooooooo....ooooooo|
7 m |ooooooooooooooo....................oooooooooooooooooo....ooooooo|
    |oooooooooooooooo................ooooooooooooooooooooooooooo@@@@@|
    |@@@@oooooooooooooo............ooooooooooooooooooo@@@@@@@@@@@@@@@|
    |@@@@ooooooooooooooooooo....oooooooooooooo@@@@@@@@@@@@@@@@@@@@@@@|
8 m |@@oooooooooooooooooooooooooooooooooooooo@@@@@@@@@@@@@@@@@@@@@@@@|
    +----------------------------------------------------------------+
    0       1       2       3       4       5       6       7        8 m

The best of 27 positions:
B  blocker   3 m from the left sideline, at the net
D  defender  3 m from the left sideline, 6 m from the net

   unreachable     353 cells  14.12 m²
#  blocked          94 cells   3.76 m²
.  covered         253 cells  10.12 m²
o  open            900 cells  36.00 m²
   total         1,600 cells  64.00 m²
@  is open sand where at least half of the attacker's shots score

Weighted open area: 8.81 m²

Each set, at this position and at its own best:
deep   63%   2.60 m²   1.91 m²  B 3  D 6 6
high   38%  19.16 m²  19.16 m²  B 3  D 3 6

If every set is read: 8.38 m²

              A  A A       A A           A
net +===========BBBBBB===============================================+
    |                                                                |
    |                                                                |
    |                                         ooo       oooooooo.    |
1 m |                                      ooooo    ooooooooooo. oooo|
    |                                oooooooooooooooooooooooooooooooo|
    |                            oooooooooooooooooooooooooooooooooooo|
    |ooooooo###################oooooooooooooooooooooooooooooooooooooo|
2 m |ooooooo#################oooooooooooooooooooooooooooooooooooooooo|
    |ooooooooooooo###########oooooooooooooooooooooooooooooooooooooooo|
    |oooooooooooooooooooooooooooooooooooooooooooooooooooooooooooooooo|
    |oooooooooooooooooooooooooooooooooooooooooooooooooooooooooooooooo|
3 m |oooooooooooooooooooooooooooooooooooooooooooooooooooooooooooooooo|
    |@@@@oooooooooooooooooooooooooooooooooooooooooooooooooooooooooooo|
    |@@@@oooooooooooooooooooooooooooooooooooooooooooooooooooooooooooo|
    |@@@@oooooooooooooooooooooooooooooooooooooooooooooooooooooooooooo|
4 m |@@@ooooooooooooooooooooooooooooooooooooooooooo..........oooooooo|
    |@@@oooooooooooooooooooooooooooooooooooooooo.................oooo|
    |@@ooooooooooooooooooooooooooooooooooooooo...................oooo|
    |@ooo@@@@oooooooooooooooooooooooooooooooo......................oo|
5 m |@@@o@@@@@@@@@@oooooooooooooooooooooooooo.........D.............o|
    |@@@@@@@@@@@@@@@oooooooooooooooooooooooo........................o|
    |ooooooooooooooooooooooooooooooooooooooo........................o|
    |oooooooooooooooooooooooooooooooooooooooo......................oo|
6 m |@@@@@@oooooooooooooooooooooooooooooooooo.....................ooo|
    |@@@@@@@@@@@@@@@@oooooooooooooooooooooooooo.................ooooo|
    |@@@@@@@@@@@@@@@@@oooooooooooooooooooooooooooo...........oooooooo|
    |@@@@@@@@@@@@@@@@@ooooooooooooooooooooooooooooooooooooooooooooooo|
7 m |@@@@@@@@@@@@@@@@@ooooooooooooooooooooooooooooooooooooooooooooooo|
    |@@@@@@@@@@@@@@@@@@oooooooooooooooooooooooooooooooooooooooooooooo|
    |@@@@@@@@@@@@@@@@@@oooooooooooooooooooooooooooooooooooooooooooooo|
    |@@@@@@@@@@@@@@@@@@oooooooooooooooooooooooooooooooooooooooooooooo|
8 m |@@@@@@@@@@@@@@@@@@oooooooooooooooooooooooooooooooooooooooooooooo|
    +----------------------------------------------------------------+
    0       1       2       3       4       5       6       7        8 m

The best of 144,342 positions:
B  blocker   1.7 m from the left sideline, at the net
D  defender  6.2 m from the left sideline, 4.9 m from the net

   unreachable   1,002 cells  10.02 m²
#  blocked         159 cells   1.59 m²
.  covered         766 cells   7.66 m²
o  open          4,473 cells  44.73 m²
   total         6,400 cells  64.00 m²
@  is open sand where at least half of the attacker's shots score

Weighted open area: 11.16 m²

Each set, at this position and at its own best:
pin      65%   8.00 m²   8.00 m²  B 1.7  D 6.2 4.9  against the call
inside   26%  19.04 m²   4.12 m²  B 2.8  D 6.4 5.4
on-2      9%  10.74 m²   0.79 m²  B 4.9  D 2.5 5.5

If every set is read: 6.33 m²

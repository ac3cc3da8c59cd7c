              A  A A       A A           A
net +===========BBBBBB===============================================+
    |                                                                |
    |                                                        . o.    |
    |                                          oo       oooooooo     |
1 m |                                      ooooo   ooooooooooo..ooooo|
    |                                 ooooooooooooooooooooooooooooooo|
    |                           ooooooooooooooooooooooooooooooooooooo|
    |ooooooo##      ###########oooooooooooooooooooooooooooooooooooooo|
2 m |ooooooo#################oooooooooooooooooooooooooooooooooooooooo|
    |ooooooooooooo############ooooooooooooooooooooooooooooooooooooooo|
    |oooooooooooooooooooooooooooooooooooooooooooooooooooooooooooooooo|
    |oooooooooooooooooooooooooooooooooooooooooooooooooooooooooooooooo|
3 m |oooooooooooooooooooooooooooooooooooooooooooooooooooooooooooooooo|
    |@ooooooooooooooooooooooooooooooooooooooooooooooooooooooooooooooo|
    |@@@@oooooooooooooooooooooooooooooooooooooooooooooooooooooooooooo|
    |@@@@oooooooooooooooooooooooooooooooooooooooooooo.....ooooooooooo|
4 m |@@@ooooooooooooooooooooooooooooooooooooooooo..............oooooo|
    |@@oooooooooooooooooooooooooooooooooooooooo..................oooo|
    |@@ooooooooooooooooooooooooooooooooooooooo....................ooo|
    |@@o@@@@ooooooooooooooooooooooooooooooooo......................oo|
5 m |@@@@@@@@@@@@@@@oooooooooooooooooooooooo..........D.............o|
    |@@@@@@@@@@@@@@@oooooooooooooooooooooooo........................o|
    |oooooooooooooooooooooooooooooooooooooooo......................oo|
    |oooooooooooooooooooooooooooooooooooooooo......................oo|
6 m |@@@@@@@@oooooooooooooooooooooooooooooooooo..................oooo|
    |@@@@@@@@@@@@@@@@@ooooooooooooooooooooooooooo..............oooooo|
    |@@@@@@@@@@@@@@@@@ooooooooooooooooooooooooooooooo......oooooooooo|
    |@@@@@@@@@@@@@@@@@ooooooooooooooooooooooooooooooooooooooooooooooo|
7 m |@@@@@@@@@@@@@@@@@ooooooooooooooooooooooooooooooooooooooooooooooo|
    |@@@@@@@@@@@@@@@@@@oooooooooooooooooooooooooooooooooooooooooooooo|
    |@@@@@@@@@@@@@@@@@@oooooooooooooooooooooooooooooooooooooooooooooo|
    |@@@@@@@@@@@@@@@@@@oooooooooooooooooooooooooooooooooooooooooooooo|
8 m |@@@@@@@@@@@@@@@@@@oooooooooooooooooooooooooooooooooooooooooooooo|
    +----------------------------------------------------------------+
    0       1       2       3       4       5       6       7        8 m

The best of 531,441 positions:
B  blocker   1.7 m from the left sideline, at the net
D  defender  6.2 m from the left sideline, 4.8 m from the net

   unreachable   4,029 cells  10.07 m²
#  blocked         607 cells   1.52 m²
.  covered       3,033 cells   7.58 m²
o  open         17,931 cells  44.83 m²
   total        25,600 cells  64.00 m²
@  is open sand where at least half of the attacker's shots score

Weighted open area: 11.15 m²

Each set, at this position and at its own best:
pin      65%   7.85 m²   7.15 m²  B 1.7  D 6.4 4.2
inside   26%  19.25 m²   4.13 m²  B 2.8  D 6.3 5.4
on-2      9%  11.02 m²   0.78 m²  B 4.9  D 2.4 5.4

If every set is read: 5.79 m²

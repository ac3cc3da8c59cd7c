              A  A                                       A
net +===========BBBBBB===============================================+
    |                                                                |
    |                                                                |
    |                                                                |
1 m |                                                              oo|
    |                                                    oooooooooooo|
    |                                                ooooooooooooo...|
    |                                           oooooooooooo.......oo|
2 m |                                      oooooooooooo.......ooooooo|
    |                      ##############oooooooooooooooooooooooooooo|
    |ooooooooooooooo#####################oooooooooooooooo............|
    |ooooooooooooooo####################oooooooooooo.................|
3 m |ooooooooooooooo####################oooooooooo...........oooooooo|
    |@@@@@@@ooooooooo####################oooooooooooooooooooooooooooo|
    |@@@@@@@ooooooooo######################oooooooooo...........ooooo|
    |@@@@@ooooooooooooooooooooo##############ooooo.................oo|
4 m |@@@@@ooooooooooooooooooooooooooooooooooooooo................oooo|
    |@@@@@ooooooooooooooooooooooooooooooooooooooo................oooo|
    |@@@@@ooooooooooooooooooooooooooooooooooooo....................oo|
    |@@@@oooooooooooooooooooooooooooooooooooooo..........D.........oo|
5 m |@@@@oooooooooooooooooooooooooooooooooooooo....................oo|
    |@@@@oooooooooooooooooooooooooooooooooooooooo................oooo|
    |@@@@oooooooooooooooooooooooooooooooooooooooo................oooo|
    |@@ooooooooooooooooooooooooooooooooooooooooooo..............ooooo|
6 m |@@oooooooooooooooooooooooooooooooooooooooooooooo........oooooo@@|
    |@@ooooooooooooooooooooooooooooooooooooooooooooooooooooooooo@@@@@|
    |@@ooooooooooooooooooooooooooooooooooooooooooooooooooooooooo@@@@@|
    |ooooooooooooooooooooooooooooooooooooooooooooooooooooooooooo@@@@@|
7 m |oooooooooooooooooooooooooooooooooooooooooooooooooooooooooooo@@@@|
    |oooooooooooooooooooooooooooooooooooooooooooooooooooooooooooooooo|
    |oooooooooooooooooooooooooooooooooooooooooooooooooooooooooooooooo|
    |oooooooooooooooooooooooooooooooooooooooooooooooooooooooooooooooo|
8 m |oooooooooooooooooooooooooooooooooooooooooooooooooooooooooooooooo|
    +----------------------------------------------------------------+
    0       1       2       3       4       5       6       7        8 m

The best of 35,937 positions:
B  blocker   1.75 m from the left sideline, at the net
D  defender  6.5 m from the left sideline, 4.5 m from the net

   unreachable     383 cells  15.32 m²
#  blocked         107 cells   4.28 m²
.  covered         224 cells   8.96 m²
o  open            886 cells  35.44 m²
   total         1,600 cells  64.00 m²
@  is open sand where at least half of the attacker's shots score

Weighted open area: 12.51 m²

Each set, at this position and at its own best:
pin     71%   5.62 m²   5.38 m²  B 1.75  D 6.5 4.25
right   29%  29.72 m²   2.52 m²  B 6.25  D 1.25 4.75

If every set is read: 4.56 m²

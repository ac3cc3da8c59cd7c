                 A                           A
net +=========BBBBBB=================================================+
    |                                                                |
    |                                                                |
    |                                                                |
1 m |                                                                |
    |                                                              oo|
    |                                                          oooooo|
    |                                                    oooooooooooo|
2 m |                                                oooooooooooooooo|
    |                                        oooooooooooooooooooooooo|
    |                                  oooooooooooooooooooooooooooooo|
    |#####              #######ooooooooooooooooooooo.................|
3 m |o#########################ooooooooooooooooo.............oooooooo|
    |ooooo#######################ooooooooooo....ooooooooooooooooooooo|
    |oooooooo####################oooooooooooooooooooooooooooooooooooo|
    |ooooooooooooo################oooooooooooooooo..........ooooooooo|
4 m |ooooooooooooooooo#############oooooooooooo................oooooo|
    |oooooooooooooooooooo.....#######oooooooo....................oooo|
    |ooooooooooooooooooo.............oooooo........................oo|
    |o#oooooooooooooo.................ooo............................|
5 m |ooooooooooooo.....................oo............................|
    |oooooooooo......................................D...............|
    |oooooooooooooo..................................................|
    |ooooooooooooooooooooo...........................................|
6 m |ooooooooooooooooooooo...........................................|
    |oooooooooooooooooooo...........................................o|
    |oooooooooooooooooooo.........................................ooo|
    |oooooooooooooooooooo........................................oooo|
7 m |oooooooooooooooooooooooo.................................ooooooo|
    |ooooooooooooooooooooooooo...................oooooooooooooooooooo|
    |ooooooooooooooooooooooooo...................oooooooooooooooooooo|
    |ooooooooooooooooooooooooo....................ooooooooooooooooooo|
8 m |oooooooooooooooooooooooooo....................oooooooooooooooooo|
    +----------------------------------------------------------------+
    0       1       2       3       4       5       6       7        8 m

The best of 4,913 positions:
B  blocker   1.5 m from the left sideline, at the net
D  defender  6 m from the left sideline, 5 m from the net

   unreachable   1,854 cells  18.54 m²
#  blocked         456 cells   4.56 m²
.  covered       2,171 cells  21.71 m²
o  open          1,919 cells  19.19 m²
   total         6,400 cells  64.00 m²
@  is open sand where at least half of the attacker's shots score

Weighted open area: 2.74 m²

Each set, at this position and at its own best:
down   14%   4.70 m²   0.13 m²  B 6  D 3.5 5.5
pin    86%   2.42 m²   2.42 m²  B 1.5  D 6 5

If every set is read: 2.09 m²

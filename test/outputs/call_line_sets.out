              A  A                    A                  A
net +============================BBBBB===============================+
    |                                                                |
    |                                                                |
    |                                                                |
1 m |                                                                |
    |                                                         ####ooo|
    |                                                    ############|
    |ooo                                          oooooooooooooo#####|
2 m |ooooooo                                 ooooooooooooooooooooooo#|
    |oooooooooooooo              oooooooooooooooooooooooooooooooooooo|
    |oooooooooooooooooooooooooooooooooooooooooooooooooooooooooooooooo|
    |oooooooooooooooooooooooooooooooooooooooooooooooooooooooooooooooo|
3 m |oooooooooooooooooooooooooooooooooooooooooooooooooooooooooooooooo|
    |oooooooooooooooooooooooooooooooooooooooooooooooooooooooooooooooo|
    |oooooooooooooooooooooooooooooooooooooooooooooooooooooooooooooooo|
    |@@@ooooooooooooooooooooooooooooooooooooooooooooooooooooooooooooo|
4 m |@@@@@@ooooooooooooooooooooooooooooooooooooooooooooooooooooooooo@|
    |@@@@@@oooooooooooooooooooooooooooooooooooooooooooooooooooooooooo|
    |@@@@oooooooooooooooooooooooooooooooooooooooooooooooooooooooooooo|
    |@@@ooooooooooooooooooooooooooooooooooooooooooooooooooooooooooooo|
5 m |@@oooooooooooooooooooooooooooooooooooooooooo.....ooooooo@@@@@@@@|
    |ooooooooooooooooooooooooooooooooo@@@@oo...............oo@@@@@@@@|
    |ooooooooooooooooooooooooooooooooo@@@o...................oo@@@@@@|
    |ooooooooooooooooooooooooooooooooo@@o.....................ooo@@@@|
6 m |ooooooooooooooooooooooooooooooooooo.......................oo@@@@|
    |ooooooooooooooooooooooooooooooooooo...........D...........oo@@@@|
    |ooooooooooooooooooooooooooooooooooo........................oo@@@|
    |ooooooooooooooooooooooooooooooooooo.......................oo@@@@|
7 m |oooooooooooooooooooooooooooooooooooo.....................ooo@@@@|
    |ooooooooooooooooooooooooooooooooo@@oo...................ooo@@@@@|
    |ooooooooooooooooooooooooooooooooo@@@oo.................ooo@@@@@@|
    |ooooooooooooooooooooooooooooooooo@@@@@@oo...........oooo@@@@@@@@|
8 m |ooooooooooooooooooooooooooooooooo@@@@@@@@oooooooooooo@@@@@@@@@@@|
    +----------------------------------------------------------------+
    0       1       2       3       4       5       6       7        8 m

The best of 33,620 positions:
B  blocker   3.8 m from the left sideline, at the net
D  defender  5.8 m from the left sideline, 6 m from the net

   unreachable   1,517 cells  15.17 m²
#  blocked          72 cells   0.72 m²
.  covered         792 cells   7.92 m²
o  open          4,019 cells  40.19 m²
   total         6,400 cells  64.00 m²
@  is open sand where at least half of the attacker's shots score

Weighted open area: 10.16 m²

Each set, at this position and at its own best:
left     23%  22.87 m²  10.93 m²  B 1.2  D 5.8 5.4
right    14%  25.24 m²   5.47 m²  B 6.6  D 1.8 5.4
middle   64%   2.39 m²   1.61 m²  B 4.4  D 1.4 6

If every set is read: 4.25 m²

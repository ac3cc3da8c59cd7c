    A    A                            A                              A
net +=============BBBBBB=============================================+
    |                                                                |
    |                                                                |
    |                                                                |
1 m |                                                              oo|
    |                                                    oooooooooooo|
    |                                                 ooooooooooooooo|
    |                                            oooooooooooooooooooo|
2 m |                                         ooooooooooooooooooooooo|
    |                                 ooooooooooooooooooooooooooooooo|
    |                              ...ooooooooooooooooooooooooooooooo|
    |                         ..........................ooooooooooooo|
3 m |                    oooo................................oooooo@@|
    |                ooooo.......................oo@@@@@@@@@@@@@@@@@@|
    |                oooo................ooooooo@@@@@@@@@@@@@@@@@@@@@|
    |                 ..oooooooooo.......ooooooo@@@@@@@@@@@@@@@@@@@@@|
4 m |ooooooooooooooooooooooooooooo.......oooooooo@@@@@@@@@@@@@@@@@@@@|
    |oooooooooooooooooooooooo...................ooooo@@@@@@@@@@@@@@@@|
    |ooooooooooooooooooooooo.....................ooooo@@@@@@@@@@@@@@@|
    |ooooooooooooooooooooooo.....................ooooooo@@@@@@@@@@@@@|
5 m |ooooooooooooooooooooo.........................ooooo@@@@@@@@@@@@@|
    |ooooooooooooooooooooo...........D.............ooooo@@@@@@@@@@@@@|
    |ooooooooooooooooooooo.........................oooooo@@@@@@@@@@@@|
    |ooooooooooooooooooooo.........................ooooo@@@@@@@@@@@@@|
6 m |@@@@ooooooooooooooooo.........................ooooo@@@@@@@@@@@@@|
    |@@@@@@@@@@ooooooooooooo....................oooooooo@@@@@@@@@@@@@|
    |@@@@@@@@@@@@oooooooooooo.................oooooooo@@@@@@@@@@@@@@@|
    |@@@@@@@@@@@@oooooooooooooooo............ooooooooo@@@@@@@@@@@@@@@|
7 m |@@@@@@@@@@@@ooooooooooooooooooo.....oooooooooooo@@@@@@@@@@@@@@@@|
    |@@@@@@@@@@@@@oooooooooooooooooooooooooooooo@@@@@@@@@@@@@@@@@@@@@|
    |@@@@@@@@@@@@@@@ooooooooooooooooooooooooo@@@@@@@@@@@@@@@@@@@@@@@@|
    |@@@@@@@@@@@@@@@@oooooooooooooooooooooo@@@@@@@@@@@@@@@@@@@@@@@@@@|
8 m |@@@@@@@@@@@@@@@@@@oooooooooooooooooooo@@@@@@@@@@@@@@@@@@@@@@@@@@|
    +----------------------------------------------------------------+
    0       1       2       3       4       5       6       7        8 m

The best of 801 positions:
B  blocker   2.04 m from the left sideline, at the net
D  defender  4 m from the left sideline, 5 m from the net

   unreachable     489 cells  19.56 m²
#  blocked           0 cells   0.00 m²
.  covered         315 cells  12.60 m²
o  open            796 cells  31.84 m²
   total         1,600 cells  64.00 m²
@  is open sand where at least half of the attacker's shots score

Weighted open area: 12.38 m²

Each set, at this position and at its own best:
wide   63%  15.97 m²  15.97 m²  B 0  D 4 5
Back   13%   6.32 m²   6.32 m²  B 8  D 4 5
back   25%   6.44 m²   6.44 m²  B 4.23  D 4 5

If every set is read: 12.38 m²

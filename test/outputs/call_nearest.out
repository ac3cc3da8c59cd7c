    A A
net +BBB=============================================================+
    |                                                                |
    |                                                                |
    |                                                           ooooo|
1 m |                                                      oooooooooo|
    |                                            oooooooooooooooooooo|
    |                                        oooooooooo.oo...........|
    |                                   oooooooooooo.................|
2 m |                              oooooooooooooo....................|
    |              ooooooooooooooooooooooooo.........................|
    |########ooooooooooooooooooooooooooooo...........................|
    |########oooooooooooooooooooooooooo.......................ooooooo|
3 m |########oooooooooooooooooooooooo..............ooooooooooooo@@@@@|
    |#########ooooooooooooooo@@@@@oooooooooooooooo.........ooooo@@@@@|
    |#########ooooooooooooooo@@@@@oooo@@@@@@ooo...............ooo@@@@|
    |###########oooooooooooooo@@@@@@@@@@@@@@o...................ooo@@|
4 m |###########oooooooooooooooo@@@@@@@@@@oo.....................oooo|
    |###########ooooooooooooooooooo@@@@@@o.........................oo|
    |############oooooooooooooooooo@@@@@@o.........................oo|
    |############oooooooooooooooooooo@@@@o...........D...............|
5 m |############ooooooooooooooooooooooooo...........................|
    |##############ooooooooooooooooooooooo.........................oo|
    |##############ooooooooooooooooooooooooo.......................oo|
    |##############ooooooooooooooooooooooooo.....................oooo|
6 m |###########ooooooooooooooooooooooooooooo...................ooooo|
    |ooooooooooooooooooooooooooooooooooooooooooooo.........oooooo@@@@|
    |ooooooooooooooooooooooooooooooooooooooooooooooooooooooooooo@@@@@|
    |oooooooooooooooooooooooooooooooooooooooooooooooooooooo@@@@@@@@@@|
7 m |oooooooooooooooooooooooooooooooooooooooooooooooo@@@@@@@@@@@@@@@@|
    |ooooooooooooooooooooooooooooooooooooooooooooooooo@@@@@@@@@@@@@@@|
    |ooooooooooooooooooooooooooooooooooooooooooooooooo@@@@@@@@@@@@@@@|
    |ooooooooooooooooooooooooooooooooooooooooooooooooooo@@@@@@@@@@@@@|
8 m |oooooooooooooooooooooooooooooooooooooooooooooooooooo@@@@@@@@@@@@|
    +----------------------------------------------------------------+
    0       1       2       3       4       5       6       7        8 m

The best of 1,089 positions:
B  blocker   0 m from the left sideline, at the net
D  defender  6 m from the left sideline, 4.5 m from the net

   unreachable     340 cells  13.60 m²
#  blocked         131 cells   5.24 m²
.  covered         354 cells  14.16 m²
o  open            775 cells  31.00 m²
   total         1,600 cells  64.00 m²
@  is open sand where at least half of the attacker's shots score

Weighted open area: 8.01 m²

Each set, at this position and at its own best:
wide   67%   3.17 m²   3.07 m²  B 0  D 6.25 4.75
pin    33%  17.68 m²  15.58 m²  B 0  D 4 4

If every set is read: 7.24 m²

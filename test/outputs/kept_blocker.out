                                     A                A      A
net +====================================================BBBBB=======+
    |                                                                |
    |                                                                |
    |                                                                |
1 m |oooo                                                            |
    |ooooooooooo                                                     |
    |oooooooooooooooo                                                |
    |oooooooooooooooooooooooo                                        |
2 m |ooooooooooooooooooooooooooooo                                   |
    |oooo..............oooooooooooooooooo######                      |
    |ooooooooooooo........ooooooooooooooooo#########################o|
    |ooooooooooooooooooooooooooo@@@@@oooooooooooooooooooooooo########|
3 m |ooooooooooooooooooooooooooo@@@@@oooooooooooooooooooooooo########|
    |@@@@@@ooo..........oooooooooo@@.ooooooooooooooooooooooooo#######|
    |@@@@@@...............oooooooo.....ooooooooooooooooooooooo#######|
    |@@@@....................oooooooooooooooooooooooooooooooooo######|
4 m |@@........................oooooooooooooooooooooooooooooooo######|
    |...........................oooooooooooooooooooooooooooooooo#####|
    |............................oooooooooooooooooooooooooooooooo####|
    |................D...........oooooooooooooooooooooooooooooooo####|
5 m |............................oooooooooooooooooooooooooooooooo#ooo|
    |............................oooooooooooooooooooooooooooooooooooo|
    |............................oooooooooooooooooooooooooooooooooooo|
    |@o.........................ooooooooooooooooooooooooooooooooooooo|
6 m |@@o......................ooooooooooooooooooooooooooooooooooooooo|
    |@@@@o...................oooooooooooooooooooooooooooooooooooooooo|
    |@@@@@@@..............oooooooooooooooooooooooooooooooooooooooooo#|
    |@@@@@@oooooooooooooooooooooooooooooooooooooooooooooooooooooooooo|
7 m |@@@@@ooooooooooooooooooooooooooooooooooooooooooooooooooooooooooo|
    |@@@ooooooooooooooooooooooooooooooooooooooooooooooooooooooooooooo|
    |@ooooooooooooooooooooooooooooooooooooooooooooooooooooooooooooooo|
    |oooooooooooooooooooooooooooooooooooooooooooooooooooooooooooooooo|
8 m |oooooooooooooooooooooooooooooooooooooooooooooooooooooooooooooooo|
    +----------------------------------------------------------------+
    0       1       2       3       4       5       6       7        8 m

The best of 289 positions:
B  blocker   6.8 m from the left sideline, at the net
D  defender  2 m from the left sideline, 4.5 m from the net

   unreachable   1,498 cells  14.98 m²
#  blocked         279 cells   2.79 m²
.  covered       1,301 cells  13.01 m²
o  open          3,322 cells  33.22 m²
   total         6,400 cells  64.00 m²
@  is open sand where at least half of the attacker's shots score

Weighted open area: 9.56 m²

Each set, at this position and at its own best:
line    50%   4.76 m²   3.82 m²  B 6.8  D 1.5 4
short   13%   0.00 m²   0.00 m²  B 6.8  D 4 4
cross   38%  19.16 m²  18.15 m²  B 6.8  D 2.5 5.5

If every set is read: 8.72 m²

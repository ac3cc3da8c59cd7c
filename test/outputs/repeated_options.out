                                                         A
net +=================================================BBBBBB=========+
    |                                                                |
    |    ...                                                         |
    |    ....oo          ...                                         |
1 m |    ....oo.oo       ..oo                                        |
    |oooooooo......ooooooo ...ooooooo                                |
    |ooooooooooooo....ooooooooo.oooooooooo                           |
    |oooooooooooooooooo..oooooooooooooooooooooo#####          #####oo|
2 m |oooooooooooooooooooooooooooooooooooooooooo####################oo|
    |oooooooooooooooooooo..oooooooooooooooooo########################|
    |oooooooooooooooooooooooooooooooooooooooo########################|
    |oooooooo...........oooooooooooooooooooo#########################|
3 m |@@@@@@@@................ooooooooooooooo.########################|
    |@@@@@@@@@@@@@@@@@@@@@@@@@@@@@@@@@@@@o####...ooooooooooooooooooo#|
    |@@@@@@@@@@@@@.......@@@@@@@@@@@@@@@@############oooooooo########|
    |@@@@@@@@@@..............@@@@@@@@@@@@############################|
4 m |@@@@@@@@.................@@@@@@@@@##############################|
    |@@@@@@@....................@@@@@.............##############ooooo|
    |@@@@@.......................@@@@..............oooooooooooooooooo|
    |@@@@@.............D.........@@@...............oooooooooooooooooo|
5 m |@@@@@.......................@@@#................oooooooooooooooo|
    |@@@@@@@......................##############........oooooooooo###|
    |@@@@@@@........................#################################|
    |@@@@@@@@............................############################|
6 m |@@@@@@@@@@..............@@..................################oooo|
    |@@@@@@@@@@@@@@@@@@@@@@@@...................ooooooooooooooooooooo|
    |@@@@@@@@@@@@@@@@@@@@@@@@...................ooooooooooooooooooooo|
    |@@@@@@@@@@@@@@@@@@@@@@@....................ooooooooooooooooooooo|
7 m |@@@@@@@@@@@@@@@@@@@@@......................ooooooooooooooooooooo|
    |@@@@@@@@@@@@@@@@@@@@.......................ooooooooooooooooooooo|
    |@@@@@@@@@@@@@@@@@@@@.......................ooooooooooooooooooooo|
    |@@@@@@@@@@@@@@@@@@..........................oooooooooooooooooooo|
8 m |@@@@@@@@@@@@@@@@@@....oooooo................oooooooooooooooooooo|
    +----------------------------------------------------------------+
    0       1       2       3       4       5       6       7        8 m

The best of 7,623 positions:
B  blocker   6.5 m from the left sideline, at the net
D  defender  2.25 m from the left sideline, 4.5 m from the net

   unreachable     262 cells  10.48 m²
#  blocked         295 cells  11.80 m²
.  covered         470 cells  18.80 m²
o  open            573 cells  22.92 m²
   total         1,600 cells  64.00 m²
@  is open sand where at least half of the attacker's shots score

Weighted open area: 6.47 m²

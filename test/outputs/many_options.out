                                                      A
net +=============================================BBBBBBB============+
    |                                                                |
    |                                                                |
    |                                                                |
1 m |                                                                |
    |ooo                                                             |
    |oooooo                                                          |
    |oooooooooo                                                      |
2 m |ooooooooooooo                                                   |
    |ooooooooooooooooooo                                             |
    |oooooooooooooooooooooo                                          |
    |...oooooooooooooooooooooooooo                                   |
3 m |........ooooooooooooooooooooooo####                             |
    |...............oooooooooooooo#############################oooooo|
    |..................oooooooooo##############################oooooo|
    |.....................oooooo################################ooooo|
4 m |........................oo#################################ooooo|
    |   .....................####################################oooo|
    |    ....................####################################oooo|
    |@@@.........................################################oooo|
5 m |@................@@.............#############################ooo|
    |..................@@............oooooooooo###############ooooo@@|
    |.................................ooooooooooooooooooooooooooooo@@|
    |.........D.........................oooooooooooooooooooooooooooo@|
6 m |................####................ooooooooooooooooooooooooooo@|
    |...............##########............ooooooooooooooooooooooooooo|
    |..............###############.........oooooooooooooooooooooooooo|
    |............###########################..ooooooooooooooooooo####|
7 m |@@.........#####################################################|
    |@@@@@@@@..######################################################|
    |@@@@@@@@########################################################|
    |@@@@@@@#########################################################|
8 m |@@@@@@##########################################################|
    +----------------------------------------------------------------+
    0       1       2       3       4       5       6       7        8 m

The best of 68,921 positions:
B  blocker   6 m from the left sideline, at the net
D  defender  1.2 m from the left sideline, 5.6 m from the net

   unreachable   2,105 cells  21.05 m²
#  blocked       2,048 cells  20.48 m²
.  covered       1,206 cells  12.06 m²
o  open          1,041 cells  10.41 m²
   total         6,400 cells  64.00 m²
@  is open sand where at least half of the attacker's shots score

Weighted open area: 2.66 m²

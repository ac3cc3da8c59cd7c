                 A
net +===========BBBBBB===============================================+
    |                                                                |
    |                                                         ...    |
    |                                         ...          ......    |
1 m |                                        ....       .........    |
    |                                oooooooo.. oo.oo........oo.ooooo|
    |                           oooooooooooooooooo...........oo......|
    |ooooooo          ##########ooooooooooooooooo..oo..............oo|
2 m |oooooooo####################ooooooooooooooooo.oo.........ooooooo|
    |oooooooo######################oooooooooooo..ooo.................|
    |ooooooo#######################..ooooooooooooooo.................|
    |ooooooo####################..#..#oooooooooooo...................|
3 m |@@@@@@@#################.....######ooooooo..............@@@@@@@@|
    |@@@@@@@oooooooooooooooo#############oo@@@@@@@@@@...........@@@@@|
    |@@@@@@@#oooooooo####################..@@@@@@@.................@@|
    |@@@@@############################.......@@@@....................|
4 m |@@@@@#########################...........@@@....................|
    |@@@@@##############ooooo................####....................|
    |@@@@@ooooooooooooooooooo.............#######........D...........|
    |@@@@ooooooooooooooooooo.............########....................|
5 m |@@@@ooooooooooooooooo...........###########.....................|
    |@@@@oooooooooooooo...###############............................|
    |@@@@#############################.............................@@|
    |@@##########################................................@@@@|
6 m |@@oo################oooooooo.............................@@@@@@@|
    |@@oooooooooooooooooooooooooo.............................@@@@@@@|
    |@@oooooooooooooooooooooooooo...............................@@@@@|
    |oooooooooooooooooooooooooooo...............................@@@@@|
7 m |oooooooooooooooooooooooooooo.........................#......@@@@|
    |oooooooooooooooooooooooooooo....................................|
    |oooooooooooooooooooooooooooo....................................|
    |oooooooooooooooooooooooooooo.............ooooooo................|
8 m |oooooooooooooooooooooooooo..........oooooooooooooooo............|
    +----------------------------------------------------------------+
    0       1       2       3       4       5       6       7        8 m

The best of 35,937 positions:
B  blocker   1.75 m from the left sideline, at the net
D  defender  6.5 m from the left sideline, 4.25 m from the net

   unreachable     262 cells  10.48 m²
#  blocked         337 cells  13.48 m²
.  covered         583 cells  23.32 m²
o  open            418 cells  16.72 m²
   total         1,600 cells  64.00 m²
@  is open sand where at least half of the attacker's shots score

Weighted open area: 3.77 m²

Each set, at this position and at its own best:
pin  100%   3.77 m²   3.77 m²  B 1.75  D 6.5 4.25

If every set is read: 3.77 m²

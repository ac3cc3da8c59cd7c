                                                         A
net +===============================================BBBBBB===========+
    |                                                                |
    |                                                                |
    |     .......         .oo                                        |
1 m |o    ...........     .oooo                                      |
    |oooooooo........ooooo  .oooooooo                                |
    |.....oooooo.o.....oooooooooooooooooo                            |
    |ooo..........oo.oooo..oooooooooooooo###################ooooooooo|
2 m |oooooooo.........oooooooooooooooooo####################ooooooooo|
    |oo..............oo...ooooooooooo#######################ooooooooo|
    |................oooooooooooooooo..######################oooooooo|
    |....................ooooooooo###.......#################ooo@@@@@|
3 m |@@@@@@@@..............oooooo#######....oooo#############@@@@@@@@|
    |@@@@@...........@@@@@@@@@o##############.ooooooooooooooo@@@@@@@@|
    |@@@...............@@@@@@....#################ooooooooooo@@@@@@@@|
    |....................@@..........########################@@@@@@@@|
4 m |....................................#####################@@@@@@@|
    |...................#####................oooo#############@@@@@@@|
    |............D....#########..............ooooooooooooooooo@@@@@@@|
    |....................##########...........ooooooooooooooooo@@@@@@|
5 m |.......................##########..........ooooooooooooooo@@@@@@|
    |...........................#############.....ooooooooooooo@@@@@@|
    |@..............................###########################@@@@@@|
    |@@@@................................oo#####################@@@@@|
6 m |@@@@@...............................oooooooooo#############@@@@@|
    |@@@@................................oooooooooooooooooooooooo@@@@|
    |@@@.................................oooooooooooooooooooooooo@@@@|
    |@...................................oooooooooooooooooooooooo@@@@|
7 m |....................................oooooooooooooooooooooooo@@@@|
    |....................................oooooooooooooooooooooooo@@@@|
    |....................................oooooooooooooooooooooooo@@@@|
    |................oooooooo.............oooooooooooooooooooooooo@@@|
8 m |............ooooooooooooooooo.........ooooooooooooooooooooooo@@@|
    +----------------------------------------------------------------+
    0       1       2       3       4       5       6       7        8 m

The best of 29,403 positions:
B  blocker   6.25 m from the left sideline, at the net
D  defender  1.5 m from the left sideline, 4.25 m from the net

   unreachable   1,040 cells  10.40 m²
#  blocked       1,311 cells  13.11 m²
.  covered       2,385 cells  23.85 m²
o  open          1,664 cells  16.64 m²
   total         6,400 cells  64.00 m²
@  is open sand where at least half of the attacker's shots score

Weighted open area: 4.67 m²

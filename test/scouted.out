                 A
net +===========BBBBBB===============================================+
    |                                                                |
    |                                                     .    ..   .|
    |                                     oo  ... ...................|
1 m |                                 ooooooooooo.o..............oooo|
    |                             ooooooooooooooooooo..........oooooo|
    |ooo                  ####oooooooooooooooooooooooo........ooooooo|
    |oooooooo##################ooooooooooooooooooooooo........ooooooo|
2 m |oooooooo####################oooooooooooooooooooo.........ooooooo|
    |ooooooo###################oo.ooooooooooooooooooo..........oooooo|
    |ooooooo##############oooooo###.oooooooooooooooo...........oooooo|
    |ooooooooooooooooooooooo###......oooooooooooooooo..........oooooo|
3 m |oooooo###oooooo#####oooooo........oooooooooooooo.........ooooo@@|
    |@@@@@ooooooooooooooooooo...........o@@@@@@@@@oooo........ooooo@@|
    |@@@@@ooooooooooooooooooooo...........@@@@@@@@ooo............oooo|
    |@@@@ooooooooooooooooooooo.............@@@@@ooo................oo|
4 m |@@@@ooooooooooooooooooooo...............@@ooo..................o|
    |@@@@ooooooooooooooooooooo.................oo........D...........|
    |@@@oooooooooooooooooooooo.......................................|
    |@@@ooooooooooooooooooooooo.....................................o|
5 m |@@oooooooooooooooooooooooo....................................oo|
    |@@oooooooooooooooooooooooo...................................ooo|
    |@ooooooooooooooooooooooooooo..............................oooooo|
    |@oooooooooooooooooooooooooooo.......................ooooooooooo@|
6 m |ooooooooooooooooooooooooooooo........................ooooooo@@@@|
    |ooooooooooooooooooooooooooooooo.......................o@@@@@@@@@|
    |ooooooooooooooooooooooooooooooooo.......................@@@@@@@@|
    |oooooooooooooooooooooooooooooooooooo.....................@@@@@@@|
7 m |oooooooooooooooooooooooooooooooooooo.oo....................@@@@@|
    |oooooooooooooooooooooooooooooooooooooooo.o..................@@@@|
    |oooooooooooooooooooooooooooooooooooooooooooooooo..........oooo@@|
    |ooooooooooooooooooooooooooooooooooooooooooooooooooooooooooooooo@|
8 m |oooooooooooooooooooooooooooooooooooooooooooooooooooooooooooooooo|
    +----------------------------------------------------------------+
    0       1       2       3       4       5       6       7        8 m

The best of 64,481,201 positions:
B  blocker   1.72 m from the left sideline, at the net
D  defender  6.6 m from the left sideline, 4.16 m from the net

   unreachable  88,985 cells   8.90 m²
#  blocked      52,422 cells   5.24 m²
.  covered     217,119 cells  21.71 m²
o  open        281,474 cells  28.15 m²
   total       640,000 cells  64.00 m²
@  is open sand where at least half of the attacker's shots score

Weighted open area: 3.13 m²
                                     A
net +=========================BBBBBB=================================+
    |                                                                |
    |                                                                |
    |                                                                |
1 m |                                                                |
    |                                                                |
    |oo   ooo      o                                  o      ooo   oo|
    |oooooooooooo  oooooo                        oooooo  oooooooooooo|
2 m |oooooooooooooooooooo###########ooooooooooooooooooooooooooooooooo|
    |ooooooooooooooooooo############ooooooooooooooooooooooooooooooooo|
    |oooooooooooooooooo##o##########ooooooooooooooooooooooooooooooooo|
    |ooooooooooooooooo#####oooooooooooooooooooooooooooooooooooooooooo|
3 m |ooooooooooooooooooo###########oooooooooooooooooooooooooooooooooo|
    |ooooooooooooooo#oooooooooooooooooooooooooooooooooooooooooooooooo|
    |oooooooooooooooooooo###.ooo...oooooooooooooooooooooooooooooooooo|
    |oooooooooooooooooooooooooo....oooooooooooooooooooooooooooooooooo|
4 m |oooooooooooooooooooooo........oooooooooooooooooooooooooooooooooo|
    |oooooooooooooooooooooooo......oooooooooooooooo..oooooooooooooooo|
    |oooooooooooooooooooooo........oooooooooo.............ooooooooooo|
    |ooooooooooooooooooooo.........oooooooo.................ooooooooo|
5 m |oooooooooooooooooooo..........oooooo.....................ooooooo|
    |ooooooooooooooooooo...........oooo........................oooooo|
    |ooooooooooooooooooo...........oooo..........................oooo|
    |ooooooooooooooooooo...........ooo...........................oooo|
6 m |oooooooooooooooooo............ooo...........................oooo|
    |@@@@oooooooooooooo............ooo...........................oooo|
    |@@@@oooooooooooooo............ooo...........................oooo|
    |@@@ooooooooooooooo............oooo............D............oooo@|
7 m |@@oooooooooooooooo............@oooo........................oooo@|
    |@ooooooooooooooooo............@oooo........................ooooo|
    |ooooooooooooooooooo..........@@ooooo......................ooooo@|
    |oooooooooooooooooooo.........@@@ooooo....................oooooo@|
8 m |oooooooooooooooooooo.........@@@@ooooo..................oooooo@@|
    +----------------------------------------------------------------+
    0       1       2       3       4       5       6       7        8 m

The best of 64,481,201 positions:
B  blocker   3.54 m from the left sideline, at the net
D  defender  5.82 m from the left sideline, 6.66 m from the net

   unreachable 152,384 cells  15.24 m²
#  blocked      29,878 cells   2.99 m²
.  covered     187,500 cells  18.75 m²
o  open        270,238 cells  27.02 m²
   total       640,000 cells  64.00 m²
@  is open sand where at least half of the attacker's shots score

Weighted open area: 2.11 m²
                                                         A
net +===============================================BBBBBB===========+
    |                                                                |
    |...   ..   ..                                                   |
    |oooo...o.......o .oo  oo   o                                    |
1 m |ooooooooooooooooooooooooooooooo                                 |
    |ooooooooooooooooooooooooooooooooooo                             |
    |ooooooooooooooooooooooooooooooooooooooo##                      o|
    |oooooooooooooooooooooooooooooooooooooo##################oooooooo|
2 m |ooooooooooooooooooooooooooooooooooooo###################oooooooo|
    |oooooooo.....oooooooooooooooooooooo#oooo#################ooooooo|
    |oooooo.........oooooooooooooooooo...###ooooooo###########ooooooo|
    |ooooo...........oooooooooooooooo.#.ooooo####oooooooooooooooooooo|
3 m |oooo.............ooooooooooooo......#.ooooooooo##########ooooooo|
    |oooo..............ooooooooooo........oooo#oooooooooooooooooooooo|
    |oooo.............oooooooooo...........oooooooooooooooooooooooooo|
    |ooo..............ooo@@@@@o............oooooooooooooooooooooo@@@@|
4 m |o.................ooo@@@...............ooooooooooooooooooooo@@@@|
    |...................ooo................oooooooooooooooooooooo@@@@|
    |..........D.........o..................oooooooooooooooooooooo@@@|
    |......................................ooooooooooooooooooooooo@@@|
5 m |......................................oooooooooooooooooooooooo@@|
    |o.....................................oooooooooooooooooooooooo@@|
    |ooo..................................oooooooooooooooooooooooooo@|
    |oooooo...............................oooooooooooooooooooooooooo@|
6 m |@oooooooooo.........................oooooooooooooooooooooooooooo|
    |@@@@oooooo........................oooooooooooooooooooooooooooooo|
    |@@@@@@@@..........................oooooooooooooooooooooooooooooo|
    |@@@@@@@........................ooooooooooooooooooooooooooooooooo|
7 m |@@@@@........................ooooooooooooooooooooooooooooooooooo|
    |@@@@......................o.oooooooooooooooooooooooooooooooooooo|
    |@@......................oooooooooooooooooooooooooooooooooooooooo|
    |@oooo............o..oooooooooooooooooooooooooooooooooooooooooooo|
8 m |oooooooooooooooooooooooooooooooooooooooooooooooooooooooooooooooo|
    +----------------------------------------------------------------+
    0       1       2       3       4       5       6       7        8 m

The best of 64,481,201 positions:
B  blocker   6.28 m from the left sideline, at the net
D  defender  1.34 m from the left sideline, 4.34 m from the net

   unreachable  90,528 cells   9.05 m²
#  blocked      55,627 cells   5.56 m²
.  covered     216,498 cells  21.65 m²
o  open        277,347 cells  27.73 m²
   total       640,000 cells  64.00 m²
@  is open sand where at least half of the attacker's shots score

Weighted open area: 2.34 m²

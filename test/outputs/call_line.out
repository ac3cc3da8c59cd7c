                 A
net +=========BBBBBB=================================================+
    |                                                                |
    |                                                                |
    |                                         ...         .......    |
1 m |                                      ooo..      ..........     |
    |                                oooooooo.. ooooo........oooooooo|
    |                            oooooooooo.oooooo.......oooooooooooo|
    |ooo##################oooooooooooooooooooo...oooooooo.........ooo|
2 m |oo####################ooooooooooooooooooooooooo.........oooooooo|
    |o######################ooooooooooooooooooo........oo.ooooooooooo|
    |########################ooooooooooooooooooooo...............oooo|
    |#########################ooooooooooooooooo......................|
3 m |oo####################....oooooooooooooo............@@@@@@@@@@@@|
    |ooooooooooooooooooooo...####@@@@@@@@@@@@@@@@@@@@.....@@@@@@@@@@@|
    |#####oooooooooooooo#########@@@@@@@@@@@@@@@@............@@@@@@@@|
    |#############################@@@@@@@@@@@@...................@@@@|
4 m |############################..@@@@@@@@@@....................@@@@|
    |ooo##################...........@@@@@@@......................@@@|
    |ooooooooooooooooooooo...........@@@@@@@.........D.............@@|
    |oooooooooooooooooooo.............@@@@@@.......................@@|
5 m |ooooooooooooooooooo............###@@@@@......................@@@|
    |oooooooooooooooo........############@@@@....................@@@@|
    |##################################..@@@@@...................@@@@|
    |###########################..........@@@@@@@............@@@@@@@@|
6 m |oooooo############ooooooo.............@@@@@@@@@@.....@@@@@@@@@@@|
    |oooooooooooooooooooooooo................@@@@@@@@@@@@@@@@@@@@@@@@|
    |oooooooooooooooooooooooo................@@@@@@@@@@@@@@@@@@@@@@@@|
    |oooooooooooooooooooooooo.................@@@@@@@@@@@@@@@@@@@@@@@|
7 m |oooooooooooooooooooooooo..................@@@@@@@@@@@@@@@@@@@@@@|
    |oooooooooooooooooooooooo....................@@@@@@@@@@@@@@@@@@@@|
    |oooooooooooooooooooooooo....................@@@@@@@@@@@@@@@@@@@@|
    |oooooooooooooooooooooooo................ooooo@@@@@@@@@@@@@@@@@@@|
8 m |oooooooooooooooooooooooo............oooooooooo@@@@@@@@@@@@@@@@@@|
    +----------------------------------------------------------------+
    0       1       2       3       4       5       6       7        8 m

The best of 104,976 positions:
B  blocker   1.5 m from the left sideline, at the net
D  defender  6.1 m from the left sideline, 4.3 m from the net

   unreachable   1,040 cells  10.40 m²
#  blocked       1,184 cells  11.84 m²
.  covered       1,919 cells  19.19 m²
o  open          2,257 cells  22.57 m²
   total         6,400 cells  64.00 m²
@  is open sand where at least half of the attacker's shots score

Weighted open area: 6.37 m²

                                                                     A
net +============================================================BBBB+
    |                                                                |
    |                                                                |
    |                                                                |
1 m |oooo                                                            |
    |oooooooooooo          .......            ooo                    |
    |.oooooooooooooo         ......oo         oooooo                 |
    |.........oooooo...      ......oo.ooo       ooooooo              |
2 m |.......................  ........oooooo     oooooo######        |
    |oooooooo..............................oooooooooo ###########    |
    |oooooooooooo............................oooooooo##########      |
    |oooooooooooo........................ooo..oooooo###########      |
3 m |oooooooo............................ooooooooooo###########      |
    |oo......................................ooooo###########        |
    |.........................................ooo...#########        |
    |........................................oo..........####        |
4 m |........................................oo.............         |
    |@@@@....................................########.......         |
    |@@@@@@@@@@.............................#############...         |
    |@@@@@@@@@@...........................################           |
5 m |@@@@@@@@................................#############           |
    |@@@@@@@@................D.......................#####           |
    |@@@@@@@@............................................            |
    |@@@@@@@@............................................            |
6 m |@@@@@@@@@@..........................................            |
    |@@@@@@@@@@@@......................................              |
    |@@@@@@@@@@@@......................................              |
    |@@@@@@@@@@@@@@@.............####..................              |
7 m |@@@@@@@@@@@@@@@@.............######.............                |
    |@@@@@@@@@@@@@@@@@@@@@@@@@@..........#####.......                |
    |@@@@@@@@@@@@@@@@@@@@@@@@................########                |
    |@@@@@@@@@@@@@@@@@@@@@@@..................oooo##                 |
8 m |@@@@@@@@@@@@@@@@@@@@@@@..................oooooo                 |
    +----------------------------------------------------------------+
    0       1       2       3       4       5       6       7        8 m

The only position tried:
B  blocker   7.8 m from the left sideline, at the net
D  defender  3 m from the left sideline, 5 m from the net

   unreachable     547 cells  21.88 m²
#  blocked         142 cells   5.68 m²
.  covered         679 cells  27.16 m²
o  open            232 cells   9.28 m²
   total         1,600 cells  64.00 m²
@  is open sand where at least half of the attacker's shots score

Weighted open area: 3.53 m²

                 A
net +=============BBBBBB=============================================+
    |                                                                |
    |                                                                |
    |                                         ooo         ooooooo    |
1 m |                                      ooooo      oooooooooo     |
    |                                oooooooooo ooooooooooooooooooooo|
    |                            ###ooooooooooooooooooooooooooooooooo|
    |ooooooooooooooo##################ooooooooooooooooooooooooooooooo|
2 m |ooooooooooooooo####################ooooooooooooooooooooooooooooo|
    |oooooooooooooooo################....#ooooooooooooooooooooooooooo|
    |oooooooooooooooo##############.....#####oooooooooooooooooooooooo|
    |@@@@@ooooooooooo##########......##########oooooooooooooooooooooo|
3 m |@@@@@@@@@@@@@@@@######.......#############..oooooooo@@@@@@@@@@@@|
    |@@@@@@@@@@@@@@@@........###############........@@@@@@@@@@@@@@@@@|
    |@@@@@@@@@@@@@@@@...#################............@@@@@@@@@@@@@@@@|
    |@@@@@@@@@@@@@@@@################..............#####@@@@@@@@@@@@@|
4 m |@@@@@@@@@@@@@@@@@###########................########.@@@@@@@@@@@|
    |@@@@@@@@@@@@@@@@@####....................#########......@@@@@@@@|
    |@@@@@@@@@@@@@@@@@......................#########.........@@@@@@@|
    |@@@@@@@@@@@@@@@@@@.................#########................@@@@|
5 m |@@@@@@@@@@@@@@@@@@.............###########....................@@|
    |@@@@@@@@@@@@@@@@@@......#############...D.......................|
    |@@@@@@@@@@@@@@@@@@################..............................|
    |@@@@@@@@@@@@@@@@@@@########.....................................|
6 m |@@@@@@@@@@@@@@@@@@@............................................#|
    |@@@@@@@@@@@@@@@@@@@.............................................|
    |@@@@@@@@@@@@@@@@@@@@............................................|
    |@@@@@@@@@@@@@@@@@@@@............................................|
7 m |@@@@@@@@@@@@@@@@@@@@............................................|
    |@@@@@@@@@@@@@@@@@@@@............................................|
    |@@@@@@@@@@@@@@@@@@@@............................................|
    |@@@@@@@@@@@@@@@@@@@@.........................................ooo|
8 m |@@@@@@@@@@@@@@@@@@@@........................................oooo|
    +----------------------------------------------------------------+
    0       1       2       3       4       5       6       7        8 m

The only position tried:
B  blocker   2 m from the left sideline, at the net
D  defender  5 m from the left sideline, 5 m from the net

   unreachable   1,040 cells  10.40 m²
#  blocked       1,154 cells  11.54 m²
.  covered       1,954 cells  19.54 m²
o  open          2,252 cells  22.52 m²
   total         6,400 cells  64.00 m²
@  is open sand where at least half of the attacker's shots score

Weighted open area: 12.03 m²

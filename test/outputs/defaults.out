                 A
net +===========BBBBBB===============================================+
    |                                                                |
    |                                                          ..    |
    |                                          ..          .....     |
1 m |                                      oooo.      ..........   oo|
    |                                 ooooooo..  ooo..........ooooooo|
    |                           oooooooooooooooooo...........o.......|
    |ooooooo##      ###########oooooooooooooooo...oooo.............oo|
2 m |ooooooo####################ooooooooooooooooooo..........oooooooo|
    |oooooo#######################oooooooooooooo...................oo|
    |oooooo########################ooooooooooooooooo.................|
    |@@oooo####################......oooooooooooo....................|
3 m |@@@@@################ooooo...####ooooooooo...............@@@@@@@|
    |@@@@oooooooooooooooooooo.##########o@@@@@@@@@@@@...........@@@@@|
    |@@@@##oooooooooooo##################@@@@@@@@@@................@@|
    |@@@@#############################.....@@@@@@...................@|
4 m |@@@#########################...........@@@@.....................|
    |@@####################oo.................@..........D...........|
    |@@oooooooooooooooooooooo..............####......................|
    |@@ooooooooooooooooooooo............#########....................|
5 m |@oooooooooooooooooooo.........###########.......................|
    |ooooooooooooooooooo.....##############..........................|
    |#################################.............................@@|
    |###########################.................................@@@@|
6 m |oooooooo########oooooooooooo.........................@@@@@@@@@@@|
    |oooooooooooooooooooooooooooo.........................@@@@@@@@@@@|
    |oooooooooooooooooooooooooooo..........................@@@@@@@@@@|
    |oooooooooooooooooooooooooooo............................@@@@@@@@|
7 m |oooooooooooooooooooooooooooo..............................@@@@@@|
    |oooooooooooooooooooooooooooo...............................@@@@@|
    |oooooooooooooooooooooooooooo.................o..............@@@@|
    |ooooooooooooooooooooooooooo.............oooooooooo............@@|
8 m |ooooooooooooooooooooooooooo........oooooooooooooooooooooooo.oooo|
    +----------------------------------------------------------------+
    0       1       2       3       4       5       6       7        8 m

The best of 531,441 positions:
B  blocker   1.7 m from the left sideline, at the net
D  defender  6.5 m from the left sideline, 4.2 m from the net

   unreachable   4,176 cells  10.44 m²
#  blocked       5,386 cells  13.47 m²
.  covered       9,200 cells  23.00 m²
o  open          6,838 cells  17.10 m²
   total        25,600 cells  64.00 m²
@  is open sand where at least half of the attacker's shots score

Weighted open area: 3.41 m²

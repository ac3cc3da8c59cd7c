                                     A
net +============================BBBBBB==============================+
    |                                                                |
    |                                                                |
    |                                                                |
1 m | oooo                                                      .... |
    |oo oooooooooo                                      .......... oo|
    |oooooooooooooooooo                            oo..............oo|
    |oooooooooooooooooooo######            ##oooooooo................|
2 m |oooooooooooooooooooo####################oooooooooo..........oooo|
    |oooooooooooooooooo#######################ooooooo................|
    |oooooooooooooooo#########################ooooooo................|
    |oooooooooooooooooo#######################ooooooooo..............|
3 m |ooooooooooooooooooooo######################ooooooo..............|
    |@@@@@@@@@@@@o#######oooooooo...............o@@@@@@..........@@@@|
    |@@@@@@@@@@@@################........########@@@@@@............@@|
    |@@@@@@@@@@oo################################@@@@................|
4 m |@@@@@@@@@@ooooo###############################@@................|
    |@@@@@@@@oooooooooooooooo################...............D........|
    |@@@@@@@ooooooooooooooooooooo....................................|
    |@@@@@####ooooooooooooooooooo....................................|
5 m |@@@@@#######oooooooooooooo......................................|
    |@@oooooo##############....................#######...............|
    |@@oooooooooo#######################################...........@@|
    |oooooooooooooooo################################...@@@@..@@@@@@@|
6 m |ooooooooooooooooooooooo##################..........@@@@@@@@@@@@@|
    |oooooooooooooooooooooooooooooooo....................@@@@@@@@@@@@|
    |oooooooooooooooooooooooooooooooo......................@@@@@@@@@@|
    |oooooooooooooooooooooooooooooooo......................@@@@@@@@@@|
7 m |oooooooooooooooooooooooooooooooo......................@@@@@@@@@@|
    |oooooooooooooooooooooooooooooooo........................@@@@@@@@|
    |oooooooooooooooooooooooooooooooo........................@@@@@@@@|
    |oooooooooooooooooooooooooooooooo.........................@@@@@@@|
8 m |oooooooooooooooooooooooooooooooo.........................@@@@@@@|
    +----------------------------------------------------------------+
    0       1       2       3       4       5       6       7        8 m

The best of 10,206 positions:
B  blocker   3.9 m from the left sideline, at the net
D  defender  6.9 m from the left sideline, 4.2 m from the net

   unreachable     282 cells  11.28 m²
#  blocked         343 cells  13.72 m²
.  covered         443 cells  17.72 m²
o  open            532 cells  21.28 m²
   total         1,600 cells  64.00 m²
@  is open sand where at least half of the attacker's shots score

Weighted open area: 5.33 m²

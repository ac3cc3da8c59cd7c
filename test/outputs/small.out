                             A
net +=======================BB=======================================+
    |                                                                |
    |                                                                |
    |                                                                |
1 m |                                                                |
    |                                                                |
    |                                                                |
    |                                                                |
2 m |                                                                |
    |oooooooooooooooo################oooooooooooooooooooooooooooooooo|
    |oooooooooooooooo################oooooooooooooooooooooooooooooooo|
    |oooooooooooooooo################oooooooooooooooooooooooooooooooo|
3 m |oooooooooooooooo################oooooooooooooooooooooooooooooooo|
    |oooooooooooooooo################oooooooooooooooooooooooooooooooo|
    |oooooooooooooooo################oooooooooooooooooooooooooooooooo|
    |oooooooooooooooo################oooooooooooooooooooooooooooooooo|
4 m |oooooooooooooooo################oooooooooooooooooooooooooooooooo|
    |@@@@@@@@@@@@@@@@################@@@@@@@@@@@@@@@@@@@@@@@@@@@@@@@@|
    |@@@@@@@@@@@@@@@@################@@@@@@@@@@@@@@@@@@@@@@@@@@@@@@@@|
    |@@@@@@@@@@@@@@@@################@@@@@@@@@@@@@@@@@@@@@@@@@@@@@@@@|
5 m |@@@@@@@@@@@@@@@@################@@@@@@@@@@@@@@@@@@@@@@@@@@@@@@@@|
    |@@@@@@@@@@@@@@@@################@@@@@@@@@@@@@@@@@@@@@@@@@@@@@@@@|
    |@@@@@@@@@@@@@@@@################@@@@@@@@@@@@@@@@@@@@@@@@@@@@@@@@|
    |@@@@@@@@@@@@@@@@################@@@@@@@@@@@@@@@@@@@@@@@@@@@@@@@@|
6 m |@@@@@@@@@@@@@@@@################@@@@@@@@@@@@@@@@@@@@@@@@@@@@@@@@|
    |@@@@@@@@@@@@@@@@oooooooooooooooo@@@@@@@@@@@@@@@@................|
    |@@@@@@@@@@@@@@@@oooooooooooooooo@@@@@@@@@@@@@@@@................|
    |@@@@@@@@@@@@@@@@oooooooooooooooo@@@@@@@@@@@@@@@@........D.......|
7 m |@@@@@@@@@@@@@@@@oooooooooooooooo@@@@@@@@@@@@@@@@................|
    |@@@@@@@@@@@@@@@@oooooooooooooooo@@@@@@@@@@@@@@@@................|
    |@@@@@@@@@@@@@@@@oooooooooooooooo@@@@@@@@@@@@@@@@................|
    |@@@@@@@@@@@@@@@@oooooooooooooooo@@@@@@@@@@@@@@@@................|
8 m |@@@@@@@@@@@@@@@@oooooooooooooooo@@@@@@@@@@@@@@@@................|
    +----------------------------------------------------------------+
    0       1       2       3       4       5       6       7        8 m

The only position tried:
B  blocker   3 m from the left sideline, at the net
D  defender  7 m from the left sideline, 6.5 m from the net

   unreachable       4 cells  16.00 m²
#  blocked           2 cells   8.00 m²
.  covered           1 cell    4.00 m²
o  open              9 cells  36.00 m²
   total            16 cells  64.00 m²
@  is open sand where at least half of the attacker's shots score

Weighted open area: 24.00 m²

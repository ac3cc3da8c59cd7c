                A A                                      A
net +===============================================BBBBBB===========+
    |                                                                |
    |                                                                |
    |                                                            ....|
1 m |                                                        ......oo|
    |                                                 ooooooooooooooo|
    |                                            oooooooooooooooooooo|
    |oo                                   ooooooooooooooooooooooooooo|
2 m |oooooo                          oooooooooooooooooooooooooooooooo|
    |oooooooooooooooooooooooooooooooooooooooooooooooooooooooooooooooo|
    |oooooooooooooooooooooooooooooooooooooooooooooooooooooooooooooooo|
    |oooooooooooooooooooooooooooooooooooooooooooooooooooooooooooooooo|
3 m |@@@@oooooooooooooooooooooooooooooooooooooooooooooooo@@@@@@@@@@@@|
    |@@@@@@@@@@@@@@@@@@@@@@@@@@@@@@@@@@@@@@@@@@@@@@@@@@@@@@@@@@@@@@@@|
    |@@@@@@@@@@@@@@@@@@@@@@@@@@@@@@@@@@@@@@@@@@@@@@@@@@@@@@@@@@@@@@@@|
    |@@@@@@@@@@@@@@@@oooo@@@o@ooooo@@@@@@@@@@@@@@@@@@@@@@@@@@@@@@@@@@|
4 m |@@@@@@@@@@@@@@oooooooooo@ooooooo@@@@@@@@@@@@@@@@@@@@@@@@@@@@@@@@|
    |@@@@@@@@@@oooooo........ooooooooooo@@@@@@@@@@@@@@@@@@@@@@@@@@@@@|
    |@@@@@@@@oooooo.............ooooooooo@@@@@@@@@@@@@@@@@@@@@@@@@@@@|
    |@@@@@@@ooooo.................ooooooooo@@@@@@@@@@@@@@@@@@@@@@@@@@|
5 m |@@@@@@@oooo..................oooooooooo@@@@@@@@@@@@@@@@@@@@@@@@@|
    |@@@@@@oooo..........D.........oooooooooo@@@@@@@@@@@@@@@@@@@@@@@@|
    |@@@@@@oooo....................oooooooooo@@@@@@@@@@@@@@@@@@@@@@@@|
    |@@@@@@@oooo..................ooooooooooo@@@@@@@@@@@@@@@@@@@@@@@@|
6 m |@@@@@@@ooooo................ooooooooooooo@@@@@@@@@@@@@@@@@@@@@@@|
    |@@@@@@@@oooooo............oooooooooooooo@@@@@@@@@@@@@@@@@@@@@@@@|
    |@@@@@@@@@oooooooo.......oooooooooooooooo@@@@@@@@@@@@@@@@@@@@@@@@|
    |@@@@@@@@@ooooooooooooooooooooooooooooooo@@@@@@@@@@@@@@@@@@@@@@@@|
7 m |@@@@@@@@ooooooooooooooooooooooooooooooo@@@@@@@@@@@@@@@@@@@@@@@@@|
    |@@@@@@ooooooooooooooooooooooooooooooo@@@@@@@@@@@@@@@@@@@@@@@@@@@|
    |@@@@@@@ooooooooooooooooooooooooooooo@@@@@@@@@@@@@@@@@@@@@@@@@@@@|
    |@@@@@@@@oooooooooooooooooooooooooo@@@@@@@@@@@@@@@@@@@@@@@@@@@@@@|
8 m |@@@@@@@@@@@ooooooooooooooooooooo@@@@@@@@@@@@@@@@@@@@@@@@@@@@@@@@|
    +----------------------------------------------------------------+
    0       1       2       3       4       5       6       7        8 m

The best of 22,869 positions:
B  blocker   6.25 m from the left sideline, at the net
D  defender  2.5 m from the left sideline, 5 m from the net

   unreachable   1,347 cells  13.47 m²
#  blocked           0 cells   0.00 m²
.  covered         567 cells   5.67 m²
o  open          4,486 cells  44.86 m²
   total         6,400 cells  64.00 m²
@  is open sand where at least half of the attacker's shots score

Weighted open area: 22.39 m²

Each set, at this position and at its own best:
left    71%  29.68 m²   6.07 m²  B 1.75  D 6.5 4.25
right   29%   4.89 m²   2.80 m²  B 6.25  D 1.5 4.5

If every set is read: 5.11 m²

                 A                                       A
net +=============BBBBBB=============================================+
    |                                                                |
    |                                                                |
    |                                                                |
1 m |                                                                |
    |                                                                |
    |                                                                |
    |                                                                |
2 m |                                                                |
    |                                                                |
    |                                                                |
    |                                                                |
3 m |@@@@@@@@@@@@                                        @@@@@@@@@@@@|
    |@@@@@@@@@@@@@@@@@@@@@@@@@@@@@@@@@@@@@@@@@@@@@@@@@@@@@@@@@@@@@@@@|
    |@@@@@@@@@@@@@@@@@@@@@@@@@@@@@@@@@@@@@@@@@@@@@@@@@@@@@@@@@@@@@@@@|
    |@@@@@@@@@@@@@@@@@@@@@@@@@@@@@@@@@@@@@@@@@@@@@@@@@@@@@@@@@@@@@@@@|
4 m |@@@@@@@@@@@@@@@@@@@@@@@@@@@@@@@@@@@@@@@@@@@@@@@@@@@@@@@@@@@@@@@@|
    |@@@@@@@@@@@@@@@@@@@@@@@@@@@@@@@@@@@@@@@@@@@@@@@@@@@@@@@@@@@@@@@@|
    |@@@@@@@@@@@@@@@@@@@@@@@@@@@@@@@@@@@@@@@@@@@@@@@@@@@@@@@@@@@@@@@@|
    |@@@@@@@@@@@@@@@@@@@@@@@@@@@@@@@@@@@@@@@@@@@@@@@@@@@@@@@@@@@@@@@@|
5 m |@@@@@@@@@@@@@@@@@@@@@@@@@@@@@@@@@@@@@@@@@@@@@@@@@@@@@@@@@@@@@@@@|
    |@@@@@@@@@......@@@.@@@@@@@@@@@@@@@@@@@@@@@@@@@@@@@@@@@@@@@@@@@@@|
    |@@@@@...............@@@@@@@@@@@@@@@@@@@@@@@@@@@@@@@@@@@@@@@@@@@@|
    |@@@....................@@@@@@@@@@@@@@@@@@@@@@@@@@@@@@@@@@@@@@@@@|
6 m |@@......................@@@@@@@@@@@@@@@@@@@@@@@@@@@@@@@@@@@@@@@@|
    |........................@@@@@@@@@@@@@@@@@@@@@@@@@@@@@@@@@@@@@@@@|
    |............D...........@@@@@@@@@@@@@@@@@@@@@@@@@@@@@@@@@@@@@@@@|
    |........................@@@@@@@@@@@@@@@@@@@@@@@@@@@@@@@@@@@@@@@@|
7 m |........................@@@@@@@@@@@@@@@@@@@@@@@@@@@@@@@@@@@@@@@@|
    |@.......................@@@@@@@@@@@@@@@@@@@@@@@@@@@@@@@@@@@@@@@@|
    |@@@....................@@@@@@@@@@@@@@@@@@@@@@@@@@@@@@@@@@@@@@@@@|
    |@@@@@..............@.@@@@@@@@@@@@@@@@@@@@@@@@@@@@@@@@@@@@@@@@@@@|
8 m |@@@@@@@@........@@@@@@@@@@@@@@@@@@@@@@@@@@@@@@@@@@@@@@@@@@@@@@@@|
    +----------------------------------------------------------------+
    0       1       2       3       4       5       6       7        8 m

The best of 35,937 positions:
B  blocker   2 m from the left sideline, at the net
D  defender  1.5 m from the left sideline, 6.25 m from the net

   unreachable   2,402 cells  24.02 m²
#  blocked          18 cells   0.18 m²
.  covered         784 cells   7.84 m²
o  open          3,196 cells  31.96 m²
   total         6,400 cells  64.00 m²
@  is open sand where at least half of the attacker's shots score

Weighted open area: 18.50 m²

Each set, at this position and at its own best:
pin     50%   6.96 m²   2.70 m²  B 1.75  D 6.75 4.25
right   50%  30.04 m²   2.70 m²  B 6.25  D 1.25 4.25

If every set is read: 2.70 m²

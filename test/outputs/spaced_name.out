              A  A A         A           A
net +===========BBBBBB===============================================+
    |                                                                |
    |                                                                |
    |                                         ...       .........    |
1 m |                                      ooo..    ............ oooo|
    |                                oooooooooooooooo...ooooooooooooo|
    |                            oooooooooooooooooooooooooooooooooooo|
    |oooooooo###################ooooooooooooooooooooooooooo.....ooooo|
2 m |oooooooo##################ooooooooooooooooooooooo....oo.oooooooo|
    |ooooooooooooooo############ooooooooooooooooooooo........oooooooo|
    |ooooooooooooooo#############oooooooooooooooooooooooooooooooooooo|
    |ooooooooooooooo###########...ooooooooooooooooooooooooooooooooooo|
3 m |oooooooooooooooo######ooo....#oooooooooooooooooooooooooooooooooo|
    |oooooooooooooooooooooooo########oooooooooooooooooo.......ooooooo|
    |oooooooooooooooooooooooooooooo..ooooooooooooooo.............oooo|
    |oooooooooooooooooooooooooooooo....oooooooooo...................o|
4 m |oooooooooooooooooooooooooooo.......ooooooooo....................|
    |ooooooooooooooooooooooooooo.........oooooo......................|
    |ooooooooooooooooooooooooo............ooooo..........D...........|
    |@@@@oooooooooooooooooooo...............ooo......................|
5 m |@@@@oooooooooooooooooo..................ooo.....................|
    |@@@@ooooooooooooooooooooooooooooo.......oooo...................o|
    |oooooooooooooooooooooooooooooooooooo......ooo.................oo|
    |ooooooooooooooooooooooooooooooooooooo......ooooo...........ooooo|
6 m |@@oooooooooooooooooooooooooooooooooooo......oooooooooooooooooooo|
    |@@ooooooooooooooooooooooooooooooooooooo......ooooooooooooooooooo|
    |@ooooooooooooooooooooooooooooooooooooooo.......ooooooooooooooooo|
    |@oooooooooooooooooooooooooooooooooooooooooo.....oooooooooooooooo|
7 m |ooooooooooooooooooooooooooooooooooooooooooooo....ooooooooooooooo|
    |oooooooooooooooooooooooooooooooooooooooooooooooooooooooooooooooo|
    |oooooooooooooooooooooooooooooooooooooooooooooooooooooooooooooooo|
    |oooooooooooooooooooooooooooooooooooooooooooooooooooooooooooooooo|
8 m |oooooooooooooooooooooooooooooooooooooooooooooooooooooooooooooooo|
    +----------------------------------------------------------------+
    0       1       2       3       4       5       6       7        8 m

The best of 35,937 positions:
B  blocker   1.75 m from the left sideline, at the net
D  defender  6.5 m from the left sideline, 4.25 m from the net

   unreachable   1,002 cells  10.02 m²
#  blocked         312 cells   3.12 m²
.  covered       1,395 cells  13.95 m²
o  open          3,691 cells  36.91 m²
   total         6,400 cells  64.00 m²
@  is open sand where at least half of the attacker's shots score

Weighted open area: 5.71 m²

Each set, at this position and at its own best:
pin    61%   7.47 m²   7.47 m²  B 1.75  D 6.5 4.25
zone   31%   0.00 m²   0.00 m²  B 3  D 4 4
on-2    8%  13.82 m²   0.89 m²  B 5  D 2.75 5.5

If every set is read: 4.64 m²

               A
net +=====BBBBBB=====================================================+
    |                                                                |
    |                                                                |
    |                                                                |
1 m |                                                                |
    |                                                                |
    |                                                                |
    |                                                                |
2 m |                                                                |
    |                                                                |
    |                                                                |
    |                                                                |
3 m |                                                                |
    |                                                                |
    |                                                                |
    |                                                                |
4 m |                                                                |
    |                                D                               |
    |                                                                |
    |                                                                |
5 m |                                                                |
    |                                                                |
    |                                                                |
    |                                                                |
6 m |                                                                |
    |                                                                |
    |                                                                |
    |                                                                |
7 m |                                                                |
    |                                                                |
    |                                                                |
    |                                                                |
8 m |                                                                |
    +----------------------------------------------------------------+
    0       1       2       3       4       5       6       7        8 m

The best of 4,913 positions:
B  blocker   1 m from the left sideline, at the net
D  defender  4 m from the left sideline, 4 m from the net

   unreachable       1 cell   64.00 m²
#  blocked           0 cells   0.00 m²
.  covered           0 cells   0.00 m²
o  open              0 cells   0.00 m²
   total             1 cell   64.00 m²
@  is open sand where at least half of the attacker's shots score

Weighted open area: 0.00 m²

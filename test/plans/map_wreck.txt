Heading  90 degrees
Passes   1, with 0 uncovered
Dives    1, using 8.17 Wh in all
Battery  200.00 Wh, with a reserve of 20.00%
Current  none
Turns    10.00 m in radius over the ground
Unseen   112 of 79,936 square meters

Headings compared
Heading  Passes  Uncovered  Dives  Energy Wh  Unseen m2
   90.0       1          0      1       8.17        112  chosen

Dive 1: from quay to boat
Passes: 1
840 m in 7.0 min, using 8.17 Wh and leaving 95.91%
#    East  North  Course   Leg m  Used Wh  Reached by
0  -20.00  50.00    90.0    0.00     0.00  launch
1    0.00  50.00    90.0   20.00     0.20  straight
2  800.00  50.00    90.0  800.00     7.98  pass 1
3  820.00  50.00    90.0   20.00     8.17  straight

Uncovered passes: none

Map, north up. A character is 9.03 m wide and 18.06 m tall, and the top left corner is (-29.03, 122.26).
+-----------------------------------------------------------------------------------------------+
|                                                                                               |
|   ..................................X......................................................   |
|   ..................................%......................................................   |
|   .........................................................................................   |
| L ......................................................................................... R |
|   .........................................................................................   |
|   .........................................................................................   |
|                                                                                               |
+-----------------------------------------------------------------------------------------------+
. seen   x partly unseen   X mostly unseen   # forbidden   L launch   R recovery   % forbidden and unseen

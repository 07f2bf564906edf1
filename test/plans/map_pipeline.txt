Heading  90 degrees
Passes   1, with 0 uncovered
Dives    1, using 81.67 Wh in all
Battery  200.00 Wh, with a reserve of 20.00%
Current  none
Turns    10.00 m in radius over the ground
Unseen   0 of 240,000 square meters

Headings compared
Heading  Passes  Uncovered  Dives  Energy Wh  Unseen m2
   90.0       1          0      1      81.67          0  chosen

Dive 1: from quay to boat
Passes: 1
8400 m in 70.0 min, using 81.67 Wh and leaving 59.16%
#     East  North  Course    Leg m  Used Wh  Reached by
0  -200.00  15.00    90.0     0.00     0.00  launch
1     0.00  15.00    90.0   200.00     1.95  straight
2  8000.00  15.00    90.0  8000.00    79.73  pass 1
3  8200.00  15.00    90.0   200.00    81.67  straight

Uncovered passes: none

Map, north up. A character is 90.32 m wide and 180.65 m tall, and the top left corner is (-335.48, 285.97).
+------------------------------------------------------------------------------------------------+
|                                                                                                |
| L .......................................................................................... R |
|                                                                                                |
+------------------------------------------------------------------------------------------------+
. seen   x partly unseen   X mostly unseen   # forbidden   L launch   R recovery

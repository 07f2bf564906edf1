Heading  90 degrees
Passes   1, with 0 uncovered
Dives    1, using 20.42 Wh in all
Battery  200.00 Wh, with a reserve of 20.00%
Current  none
Turns    10.00 m in radius over the ground
Flown    96,000 square meters already seen
Unseen   0 of 192,000 square meters

Headings compared
Heading  Passes  Uncovered  Dives  Energy Wh  Unseen m2
   90.0       1          0      1      20.42          0  chosen

Dive 1: from quay to boat
Passes: 1
2100 m in 17.5 min, using 20.42 Wh and leaving 89.79%
#     East  North  Course    Leg m  Used Wh  Reached by
0   -50.00  75.00    90.0     0.00     0.00  launch
1     0.00  75.00    90.0    50.00     0.49  straight
2  2000.00  75.00    90.0  2000.00    19.94  pass 1
3  2050.00  75.00    90.0    50.00    20.42  straight

Uncovered passes: none

Map, north up. A character is 22.58 m wide and 45.16 m tall, and the top left corner is (-83.87, 162.90).
+------------------------------------------------------------------------------------------------+
|                                                                                                |
| L .......................................................................................... R |
|################################################################################################|
|   oooooooooooooooooooooooooooooooooooooooooooooooooooooooooooooooooooooooooooooooooooooooooo   |
|                                                                                                |
+------------------------------------------------------------------------------------------------+
. seen   x partly unseen   X mostly unseen   # forbidden   L launch   R recovery   o already seen

Heading  90 degrees
Passes   1, with 0 uncovered
Dives    1, using 11.28 Wh in all
Battery  20.00 Wh, with a reserve of 20.00%
Current  none
Turns    15.00 m in radius over the ground
Unseen   0 of 20,000 square meters

Headings compared
Heading  Passes  Uncovered  Dives  Energy Wh  Unseen m2
   90.0       1          0      1      11.28          0  chosen

Dive 1: from boat to boat
Passes: 1
1127 m in 9.4 min, using 11.28 Wh and leaving 43.64%
#    East   North  Course   Leg m  Used Wh  Reached by
0    0.00  160.00   199.5    0.00     0.00  launch
1  -14.14  180.00    90.0   65.59     0.66  right turn around (-14.14, 165.00)
2    0.00  180.00    90.0   14.14     0.80  straight
3  500.00  180.00    90.0  500.00     5.80  pass 1
4  499.70  150.00   271.1   47.42     6.28  right turn around (500.00, 165.00)
5    0.00  160.00   271.1  499.80    11.28  straight

Uncovered passes: none

Map, north up. A character is 5.38 m wide and 10.75 m tall, and the top left corner is (-8.06, 212.26).
+------------------------------------------------------------------------------------------------+
|################################################################################################|
|################################################################################################|
| .............................................................................................. |
| .............................................................................................. |
| L............................................................................................. |
|                                                                                                |
+------------------------------------------------------------------------------------------------+
. seen   x partly unseen   X mostly unseen   # forbidden   L launch   R recovery

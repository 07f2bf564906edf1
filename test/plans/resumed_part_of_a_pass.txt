Heading  0 degrees
Passes   1, with 0 uncovered
Dives    1, using 3.01 Wh in all
Battery  20.00 Wh, with a reserve of 20.00%
Current  none
Turns    10.00 m in radius over the ground
Flown    2,400 square meters already seen
Unseen   0 of 4,000 square meters

Headings compared
Heading  Passes  Uncovered  Dives  Energy Wh  Unseen m2
    0.0       1          0      1       3.01          0  chosen

Dive 1: from quay to boat
Passes: 1
300 m in 2.5 min, using 3.01 Wh and leaving 84.99%
#   East    North  Course   Leg m  Used Wh  Reached by
0  20.00  -100.00     0.0    0.00     0.00  launch
1  20.00    60.01     0.0  160.01     1.61  straight
2  20.00   100.00     0.0   39.99     2.01  pass 1
3  20.00   200.00     0.0  100.00     3.01  straight

Uncovered passes: none

Map, north up. A character is 1.52 m wide and 3.03 m tall, and the top left corner is (-1.97, 104.55).
+-----------------------------+
|                             |
| ........................... |
| ........................... |
| ........................... |
| ........................... |
| ........................... |
| ........................... |
| ........................... |
| ........................... |
| ........................... |
| ........................... |
| ........................... |
| ........................... |
| ........................... |
| ........................... |
| ooooooooooooooooooooooooooo |
| ooooooooooooooooooooooooooo |
| ooooooooooooooooooooooooooo |
| ooooooooooooooooooooooooooo |
| ooooooooooooooooooooooooooo |
| ooooooooooooooooooooooooooo |
| ooooooooooooooooooooooooooo |
| ooooooooooooooooooooooooooo |
| ooooooooooooooooooooooooooo |
| ooooooooooooooooooooooooooo |
| ooooooooooooooooooooooooooo |
| ooooooooooooooooooooooooooo |
| ooooooooooooooooooooooooooo |
| ooooooooooooooooooooooooooo |
| ooooooooooooooooooooooooooo |
| ooooooooooooooooooooooooooo |
| ooooooooooooooooooooooooooo |
| ooooooooooooooooooooooooooo |
| ooooooooooooooooooooooooooo |
| ooooooooooooooooooooooooooo |
|                             |
+-----------------------------+
. seen   x partly unseen   X mostly unseen   # forbidden   L launch   R recovery   o already seen

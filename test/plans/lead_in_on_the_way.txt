Heading  0 degrees
Passes   1, with 0 uncovered
Dives    1, using 2.92 Wh in all
Battery  20.00 Wh, with a reserve of 20.00%
Current  none
Turns    10.00 m in radius over the ground
Lead-in  30.00 m before each pass
Unseen   0 of 4,000 square meters

Headings compared
Heading  Passes  Uncovered  Dives  Energy Wh  Unseen m2
    0.0       1          0      1       2.92          0  chosen

Dive 1: from quay to boat
Passes: 1
300 m in 2.5 min, using 2.92 Wh and leaving 85.41%
#   East    North  Course   Leg m  Used Wh  Reached by
0  20.00  -100.00     0.0    0.00     0.00  launch
1  20.00   -30.00     0.0   70.00     0.69  straight
2  20.00     0.00     0.0   30.00     0.98  lead-in
3  20.00   100.00     0.0  100.00     1.95  pass 1
4  20.00   200.00     0.0  100.00     2.92  straight

Uncovered passes: none

Map, north up. A character is 1.52 m wide and 3.03 m tall, and the top left corner is (-1.97, 104.55).
+-----------------------------+
|                             |
| ........................... |
| ........................... |
| ........................... |
| ........................... |
| ........................... |
| ........................... |
| ........................... |
| ........................... |
| ........................... |
| ........................... |
| ........................... |
| ........................... |
| ........................... |
| ........................... |
| ........................... |
| ........................... |
| ........................... |
| ........................... |
| ........................... |
| ........................... |
| ........................... |
| ........................... |
| ........................... |
| ........................... |
| ........................... |
| ........................... |
| ........................... |
| ........................... |
| ........................... |
| ........................... |
| ........................... |
| ........................... |
| ........................... |
| ........................... |
|                             |
+-----------------------------+
. seen   x partly unseen   X mostly unseen   # forbidden   L launch   R recovery

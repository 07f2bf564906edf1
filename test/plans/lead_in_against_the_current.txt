Heading  0 degrees
Passes   1, with 0 uncovered
Dives    1, using 3.65 Wh in all
Battery  20.00 Wh, with a reserve of 20.00%
Current  0.40 m/s toward 0.0 degrees
Turns    14.40 m in radius over the ground
Lead-in  25.50 m before each pass
Unseen   0 of 4,000 square meters

Headings compared
Heading  Passes  Uncovered  Dives  Energy Wh  Unseen m2
    0.0       1          0      1       3.65          0  chosen

Dive 1: from quay to boat
Passes: 1
Stretches: {"from": [20.00, 100.00], "to": [20.00, 0.00], "width_m": 40.00}
300 m in 3.1 min, using 3.65 Wh and leaving 81.76%
#   East    North  Course   Leg m  Used Wh  Reached by
0  20.00   200.00   180.0    0.00     0.00  launch
1  20.00   125.50   180.0   74.50     0.91  straight
2  20.00   100.00   180.0   25.50     1.22  lead-in
3  20.00     0.00   180.0  100.00     2.44  pass 1
4  20.00  -100.00   180.0  100.00     3.65  straight

Uncovered passes: none

Map, north up. A character is 1.52 m wide and 3.03 m tall, and the top left corner is (-1.97, 104.55).
+-----------------------------+
|                             |
| ........................... |
| ........................... |
| ........................... |
| ........................... |
| ........................... |
| ........................... |
| ........................... |
| ........................... |
| ........................... |
| ........................... |
| ........................... |
| ........................... |
| ........................... |
| ........................... |
| ........................... |
| ........................... |
| ........................... |
| ........................... |
| ........................... |
| ........................... |
| ........................... |
| ........................... |
| ........................... |
| ........................... |
| ........................... |
| ........................... |
| ........................... |
| ........................... |
| ........................... |
| ........................... |
| ........................... |
| ........................... |
| ........................... |
| ........................... |
|                             |
+-----------------------------+
. seen   x partly unseen   X mostly unseen   # forbidden   L launch   R recovery

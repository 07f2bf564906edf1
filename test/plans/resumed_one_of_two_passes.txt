Heading  0 degrees
Passes   1, with 0 uncovered
Dives    1, using 3.00 Wh in all
Battery  20.00 Wh, with a reserve of 20.00%
Current  none
Turns    10.00 m in radius over the ground
Flown    4,001 square meters already seen
Unseen   0 of 8,000 square meters

Headings compared
Heading  Passes  Uncovered  Dives  Energy Wh  Unseen m2
    0.0       1          0      1       3.00          0  chosen

Dive 1: from quay to boat
Passes: 1
Stretches: {"from": [60.00, 0.00], "to": [60.00, 100.00], "width_m": 40.00}
300 m in 2.5 min, using 3.00 Wh and leaving 85.00%
#   East    North  Course   Leg m  Used Wh  Reached by
0  60.00  -100.00     0.0    0.00     0.00  launch
1  60.00     0.00     0.0  100.00     1.00  straight
2  60.00   100.00     0.0  100.00     2.00  pass 1
3  60.00   200.00     0.0  100.00     3.00  straight

Uncovered passes: none

Map, north up. A character is 1.52 m wide and 3.03 m tall, and the top left corner is (-1.67, 104.55).
+-------------------------------------------------------+
|                                                       |
| oooooooooooooooooooooooooo........................... |
| oooooooooooooooooooooooooo........................... |
| oooooooooooooooooooooooooo........................... |
| oooooooooooooooooooooooooo........................... |
| oooooooooooooooooooooooooo........................... |
| oooooooooooooooooooooooooo........................... |
| oooooooooooooooooooooooooo........................... |
| oooooooooooooooooooooooooo........................... |
| oooooooooooooooooooooooooo........................... |
| oooooooooooooooooooooooooo........................... |
| oooooooooooooooooooooooooo........................... |
| oooooooooooooooooooooooooo........................... |
| oooooooooooooooooooooooooo........................... |
| oooooooooooooooooooooooooo........................... |
| oooooooooooooooooooooooooo........................... |
| oooooooooooooooooooooooooo........................... |
| oooooooooooooooooooooooooo........................... |
| oooooooooooooooooooooooooo........................... |
| oooooooooooooooooooooooooo........................... |
| oooooooooooooooooooooooooo........................... |
| oooooooooooooooooooooooooo........................... |
| oooooooooooooooooooooooooo........................... |
| oooooooooooooooooooooooooo........................... |
| oooooooooooooooooooooooooo........................... |
| oooooooooooooooooooooooooo........................... |
| oooooooooooooooooooooooooo........................... |
| oooooooooooooooooooooooooo........................... |
| oooooooooooooooooooooooooo........................... |
| oooooooooooooooooooooooooo........................... |
| oooooooooooooooooooooooooo........................... |
| oooooooooooooooooooooooooo........................... |
| oooooooooooooooooooooooooo........................... |
| oooooooooooooooooooooooooo........................... |
| oooooooooooooooooooooooooo........................... |
|                                                       |
+-------------------------------------------------------+
. seen   x partly unseen   X mostly unseen   # forbidden   L launch   R recovery   o already seen

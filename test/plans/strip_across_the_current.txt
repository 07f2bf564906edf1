Heading  0 degrees
Passes   1, with 0 uncovered
Dives    1, using 7.00 Wh in all
Battery  20.00 Wh, with a reserve of 20.00%
Current  1.20 m/s toward 90.0 degrees
Turns    25.60 m in radius over the ground
Unseen   0 of 16,000 square meters

Headings compared
Heading  Passes  Uncovered  Dives  Energy Wh  Unseen m2
    0.0       1          0      1       7.00          0  chosen

Dive 1: from quay to boat
Passes: 1
560 m in 5.8 min, using 7.00 Wh and leaving 65.00%
#   East   North  Course   Leg m  Used Wh  Reached by
0  20.00  -80.00     0.0    0.00     0.00  launch
1  20.00    0.00     0.0   80.00     1.00  straight
2  20.00  400.00     0.0  400.00     6.00  pass 1
3  20.00  480.00     0.0   80.00     7.00  straight

Uncovered passes: none

Map, north up. A character is 8.48 m wide and 16.97 m tall, and the top left corner is (-9.70, 505.45).
+-------+
|       |
|   R   |
|       |
|       |
|       |
|       |
| ..... |
| ..... |
| ..... |
| ..... |
| ..... |
| ..... |
| ..... |
| ..... |
| ..... |
| ..... |
| ..... |
| ..... |
| ..... |
| ..... |
| ..... |
| ..... |
| ..... |
| ..... |
| ..... |
| ..... |
| ..... |
| ..... |
| ..... |
| ..... |
|       |
|       |
|       |
|       |
|   L   |
|       |
+-------+
. seen   x partly unseen   X mostly unseen   # forbidden   L launch   R recovery

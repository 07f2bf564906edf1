Heading  0 degrees
Passes   2, with 0 uncovered
Dives    1, using 5.01 Wh in all
Battery  20.00 Wh, with a reserve of 20.00%
Current  none
Turns    10.00 m in radius over the ground
Flown    3,202 square meters already seen
Unseen   0 of 12,000 square meters

Headings compared
Heading  Passes  Uncovered  Dives  Energy Wh  Unseen m2
    0.0       2          0      1       5.01          0  chosen

Dive 1: from quay to boat
Passes: 1, 2
Stretches: {"from": [20.00, 0.00], "to": [20.00, 69.99], "width_m": 40.00}, {"from": [20.00, 130.01], "to": [20.00, 300.00], "width_m": 40.00}
500 m in 4.2 min, using 5.01 Wh and leaving 74.99%
#   East    North  Course   Leg m  Used Wh  Reached by
0  20.00  -100.00     0.0    0.00     0.00  launch
1  20.00     0.00     0.0  100.00     1.00  straight
2  20.00    69.99     0.0   69.99     1.70  pass 1
3  20.00   130.01     0.0   60.02     2.31  straight
4  20.00   300.00     0.0  169.99     4.01  pass 2
5  20.00   400.00     0.0  100.00     5.01  straight

Uncovered passes: none

Map, north up. A character is 4.55 m wide and 9.09 m tall, and the top left corner is (-5.00, 313.64).
+-----------+
|           |
| ......... |
| ......... |
| ......... |
| ......... |
| ......... |
| ......... |
| ......... |
| ......... |
| ooooooooo |
| ......... |
| ......... |
| ......... |
| ......... |
| ......... |
| ......... |
| ......... |
| ......... |
| ......... |
| ......... |
| ......... |
| ooooooooo |
| ooooooooo |
| ooooooooo |
| ooooooooo |
| ooooooooo |
| ......... |
| ......... |
| ......... |
| ......... |
| ......... |
| ......... |
| ......... |
| ......... |
| ......... |
|           |
+-----------+
. seen   x partly unseen   X mostly unseen   # forbidden   L launch   R recovery   o already seen

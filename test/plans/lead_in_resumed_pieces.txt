Heading  0 degrees
Passes   2, with 0 uncovered
Dives    1, using 4.91 Wh in all
Battery  20.00 Wh, with a reserve of 20.00%
Current  none
Turns    10.00 m in radius over the ground
Lead-in  30.00 m before each pass
Flown    3,361 square meters already seen
Unseen   0 of 12,000 square meters

Headings compared
Heading  Passes  Uncovered  Dives  Energy Wh  Unseen m2
    0.0       2          0      1       4.91          0  chosen

Dive 1: from quay to boat
Passes: 1, 2
Stretches: {"from": [20.00, 0.00], "to": [20.00, 107.99], "width_m": 40.00}, {"from": [20.00, 192.01], "to": [20.00, 300.00], "width_m": 40.00}
504 m in 4.2 min, using 4.91 Wh and leaving 75.49%
#   East    North  Course   Leg m  Used Wh  Reached by
0  20.00  -100.00     0.0    0.00     0.00  launch
1  20.00   -30.00     0.0   70.00     0.69  straight
2  20.00     0.00     0.0   30.00     0.98  lead-in
3  20.00   107.99     0.0  107.99     2.03  pass 1
4  20.00   162.01     0.0   54.02     2.55  straight
5  20.00   192.01     0.0   30.00     2.84  lead-in
6  20.00   300.00     0.0  107.99     3.89  pass 2
7  20.00   404.00     0.0  104.00     4.91  straight

Uncovered passes: none

Map, north up. A character is 4.55 m wide and 9.09 m tall, and the top left corner is (-5.00, 313.64).
+-----------+
|           |
| ......... |
| ......... |
| ......... |
| ......... |
| ......... |
| ......... |
| ......... |
| ......... |
| ......... |
| ......... |
| ......... |
| ......... |
| ......... |
| ooooooooo |
| ooooooooo |
| ooooooooo |
| ooooooooo |
| ooooooooo |
| ooooooooo |
| ooooooooo |
| ooooooooo |
| ......... |
| ......... |
| ......... |
| ......... |
| ......... |
| ......... |
| ......... |
| ......... |
| ......... |
| ......... |
| ......... |
| ......... |
| ......... |
|           |
+-----------+
. seen   x partly unseen   X mostly unseen   # forbidden   L launch   R recovery   o already seen

Heading  0 degrees
Passes   5, with 0 uncovered
Dives    2, using 22.67 Wh in all
Battery  20.00 Wh, with a reserve of 20.00%
Current  none
Turns    10.00 m in radius over the ground
Unseen   1,450 of 79,689 square meters

Headings compared
Heading  Passes  Uncovered  Dives  Energy Wh  Unseen m2
    0.0       5          0      2      22.67      1,450  chosen

Dive 1: from quay to quay
Passes: 1, 3, 2
1081 m in 9.0 min, using 10.82 Wh and leaving 45.93%
 #   East    North  Course   Leg m  Used Wh  Reached by
 0  25.00  -100.00     0.0    0.00     0.00  launch
 1  25.00     0.00     0.0  100.00     1.00  straight
 2  25.00   400.00     0.0  400.00     5.00  pass 1
 3  35.00   410.00    90.0   15.71     5.16  right turn around (35.00, 400.00)
 4  65.00   410.00    90.0   30.00     5.46  straight
 5  75.00   400.00   180.0   15.71     5.62  right turn around (65.00, 400.00)
 6  75.00   217.61   180.0  182.39     7.44  pass 3
 7  80.26   208.81   118.3   10.77     7.55  left turn around (85.00, 217.61)
 8  80.26   191.20   241.7   21.54     7.77  right turn around (75.52, 200.00)
 9  75.00   182.39   180.0   10.77     7.87  left turn around (85.00, 182.39)
10  75.00     0.00   180.0  182.39     9.70  pass 2
11  73.90    -4.56   207.1    4.73     9.75  right turn around (65.00, 0.00)
12  25.00  -100.00   207.1  107.24    10.82  straight

Dive 2: from quay to quay
Passes: 4, 5
1185 m in 9.9 min, using 11.86 Wh and leaving 40.72%
#    East    North  Course   Leg m  Used Wh  Reached by
0   25.00  -100.00    46.2    0.00     0.00  launch
1  121.92    -7.22    46.2  134.16     1.35  straight
2  125.00     0.00     0.0    8.07     1.43  left turn around (115.00, 0.00)
3  125.00   400.00     0.0  400.00     5.43  pass 4
4  135.00   410.00    90.0   15.71     5.58  right turn around (135.00, 400.00)
5  165.00   410.00    90.0   30.00     5.88  straight
6  175.00   400.00   180.0   15.71     6.04  right turn around (165.00, 400.00)
7  175.00     0.00   180.0  400.00    10.04  pass 5
8  170.33    -8.46   237.8   10.09    10.14  right turn around (165.00, 0.00)
9   25.00  -100.00   237.8  171.76    11.86  straight

Uncovered passes: none

Map, north up. A character is 7.58 m wide and 15.15 m tall, and the top left corner is (-9.85, 422.73).
+-----------------------------+
|                             |
| ........................... |
| ........................... |
| ........................... |
| ........................... |
| ........................... |
| ........................... |
| ........................... |
| ........................... |
| ........................... |
| ........................... |
| ........................... |
| ........................... |
| ......xxxxxxxx............. |
| ......xX%%%%Xx............. |
| ......xXX%%%Xx............. |
| ........................... |
| ........................... |
| ........................... |
| ........................... |
| ........................... |
| ........................... |
| ........................... |
| ........................... |
| ........................... |
| ........................... |
| ........................... |
| ........................... |
|                             |
|                             |
|                             |
|                             |
|                             |
|                             |
|    L                        |
|                             |
+-----------------------------+
. seen   x partly unseen   X mostly unseen   # forbidden   L launch   R recovery   % forbidden and unseen

Heading  0 degrees
Passes   2, with 0 uncovered
Dives    1, using 3.18 Wh in all
Battery  20.00 Wh, with a reserve of 20.00%
Current  none
Turns    5.00 m in radius over the ground
Lead-in  10.00 m before each pass
Unseen   511 of 4,500 square meters

Headings compared
Heading  Passes  Uncovered  Dives  Energy Wh  Unseen m2
    0.0       2          0      1       3.18        511  chosen

Dive 1: from boat to boat
Passes: 1, 2
Stretches: {"from": [25.00, 45.00], "to": [25.00, 5.11], "width_m": 200.00}, {"from": [25.00, 45.00], "to": [25.00, 84.89], "width_m": 200.00}
318 m in 2.6 min, using 3.18 Wh and leaving 84.10%
 #    East  North  Course  Leg m  Used Wh  Reached by
 0  -50.00  45.00    77.8   0.00     0.00  launch
 1   18.94  59.89    77.8  70.53     0.71  straight
 2   25.00  55.00   180.0   8.92     0.80  right turn around (20.00, 55.00)
 3   25.00  45.00   180.0  10.00     0.90  lead-in
 4   25.00   5.11   180.0  39.89     1.30  pass 1
 5   34.71   6.78   340.5  17.41     1.47  left turn around (30.00, 5.11)
 6   25.29  33.33   340.5  28.17     1.76  straight
 7   25.00  35.00     0.0   1.71     1.77  right turn around (30.00, 35.00)
 8   25.00  45.00     0.0  10.00     1.87  lead-in
 9   25.00  84.89     0.0  39.89     2.27  pass 2
10   17.26  89.07   236.8  10.75     2.38  left turn around (20.00, 84.89)
11  -50.00  45.00   236.8  80.41     3.18  straight

Uncovered passes: none

Map, north up. A character is 1.36 m wide and 2.73 m tall, and the top left corner is (-1.59, 94.09).
+---------------------------------------+
|#######################################|
|#%%%%%%%%%%%%%%%%%%%%%%%%%%%%%%%%%%%%%#|
| XXXXXXXXXXXXXXXXXXXXXXXXXXXXXXXXXXXXX |
| xxxxxxxxxxxxxxxxxxxxxxxxxxxxxxxxxxxxx |
| ..................................... |
| ..................................... |
| ..................................... |
| ..................................... |
| ..................................... |
| ..................................... |
| ..................................... |
| ..................................... |
| ..................................... |
| ..................................... |
| ..................................... |
| ..................................... |
| ..................................... |
| ..................................... |
| ..................................... |
| ..................................... |
| ..................................... |
| ..................................... |
| ..................................... |
| ..................................... |
| ..................................... |
| ..................................... |
| ..................................... |
| ..................................... |
| ..................................... |
| ..................................... |
| ..................................... |
| ..................................... |
| xxxxxxxxxxxxxxxxxxxxxxxxxxxxxxxxxxxxx |
| XXXXXXXXXXXXXXXXXXXXXXXXXXXXXXXXXXXXX |
|#%%%%%%%%%%%%%%%%%%%%%%%%%%%%%%%%%%%%%#|
|#######################################|
+---------------------------------------+
. seen   x partly unseen   X mostly unseen   # forbidden   L launch   R recovery   % forbidden and unseen

Heading  0 degrees
Passes   0, with 0 uncovered
Dives    0, using 0.00 Wh in all
Battery  20.00 Wh, with a reserve of 20.00%
Current  none
Turns    10.00 m in radius over the ground
Flown    4,000 square meters already seen
Unseen   0 of 4,000 square meters

Headings compared
Heading  Passes  Uncovered  Dives  Energy Wh  Unseen m2
    0.0       0          0      0       0.00          0  chosen
   15.0       0          0      0       0.00          0
   30.0       0          0      0       0.00          0
   36.9       0          0      0       0.00          0
   45.0       0          0      0       0.00          0
   60.0       0          0      0       0.00          0
   75.0       0          0      0       0.00          0
   90.0       0          0      0       0.00          0
  105.0       0          0      0       0.00          0
  120.0       0          0      0       0.00          0
  135.0       0          0      0       0.00          0
  150.0       0          0      0       0.00          0
  165.0       0          0      0       0.00          0

Uncovered passes: none

Map, north up. A character is 1.52 m wide and 3.03 m tall, and the top left corner is (-1.97, 104.55).
+-----------------------------+
|                             |
| ooooooooooooooooooooooooooo |
| ooooooooooooooooooooooooooo |
| ooooooooooooooooooooooooooo |
| ooooooooooooooooooooooooooo |
| ooooooooooooooooooooooooooo |
| ooooooooooooooooooooooooooo |
| ooooooooooooooooooooooooooo |
| ooooooooooooooooooooooooooo |
| ooooooooooooooooooooooooooo |
| ooooooooooooooooooooooooooo |
| ooooooooooooooooooooooooooo |
| ooooooooooooooooooooooooooo |
| ooooooooooooooooooooooooooo |
| ooooooooooooooooooooooooooo |
| ooooooooooooooooooooooooooo |
| ooooooooooooooooooooooooooo |
| ooooooooooooooooooooooooooo |
| ooooooooooooooooooooooooooo |
| ooooooooooooooooooooooooooo |
| ooooooooooooooooooooooooooo |
| ooooooooooooooooooooooooooo |
| ooooooooooooooooooooooooooo |
| ooooooooooooooooooooooooooo |
| ooooooooooooooooooooooooooo |
| ooooooooooooooooooooooooooo |
| ooooooooooooooooooooooooooo |
| ooooooooooooooooooooooooooo |
| ooooooooooooooooooooooooooo |
| ooooooooooooooooooooooooooo |
| ooooooooooooooooooooooooooo |
| ooooooooooooooooooooooooooo |
| ooooooooooooooooooooooooooo |
| ooooooooooooooooooooooooooo |
| ooooooooooooooooooooooooooo |
|                             |
+-----------------------------+
. seen   x partly unseen   X mostly unseen   # forbidden   L launch   R recovery   o already seen

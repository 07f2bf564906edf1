Heading  90 degrees
Passes   1, with 1 uncovered
Dives    0, using 0.00 Wh in all
Battery  3.05 Wh, with a reserve of 0.00%
Current  none
Turns    10.00 m in radius over the ground
Flown    3,988 square meters already seen
Unseen   12 of 4,000 square meters

Headings compared
Heading  Passes  Uncovered  Dives  Energy Wh  Unseen m2
    0.0       1          0      1       3.01          0
   90.0       1          1      0       0.00         12  chosen

Uncovered passes
pass 1, (0.00, 80.00) to (40.00, 80.00): out of the battery's range

Map, north up. A character is 1.52 m wide and 3.03 m tall, and the top left corner is (-1.97, 104.55).
+-----------------------------+
|                             |
| xxxxxxxxxxxxxxxxxxxxxxxxxxx |
| ooooooooooooooooooooooooooo |
| ooooooooooooooooooooooooooo |
| ooooooooooooooooooooooooooo |
| ooooooooooooooooooooooooooo |
| ooooooooooooooooooooooooooo |
| ooooooooooooooooooooooooooo |
| ooooooooooooooooooooooooooo |
| ooooooooooooooooooooooooooo |
| ooooooooooooooooooooooooooo |
| ooooooooooooooooooooooooooo |
| ooooooooooooooooooooooooooo |
| ooooooooooooooooooooooooooo |
| ooooooooooooooooooooooooooo |
| ooooooooooooooooooooooooooo |
| ooooooooooooooooooooooooooo |
| ooooooooooooooooooooooooooo |
| ooooooooooooooooooooooooooo |
| ooooooooooooooooooooooooooo |
| ooooooooooooooooooooooooooo |
| ooooooooooooooooooooooooooo |
| ooooooooooooooooooooooooooo |
| ooooooooooooooooooooooooooo |
| ooooooooooooooooooooooooooo |
| ooooooooooooooooooooooooooo |
| ooooooooooooooooooooooooooo |
| ooooooooooooooooooooooooooo |
| ooooooooooooooooooooooooooo |
| ooooooooooooooooooooooooooo |
| ooooooooooooooooooooooooooo |
| ooooooooooooooooooooooooooo |
| ooooooooooooooooooooooooooo |
| ooooooooooooooooooooooooooo |
| ooooooooooooooooooooooooooo |
|                             |
+-----------------------------+
. seen   x partly unseen   X mostly unseen   # forbidden   L launch   R recovery   o already seen

Heading  0 degrees
Passes   1, with 1 uncovered
Dives    0, using 0.00 Wh in all
Battery  1.00 Wh, with a reserve of 20.00%
Current  none
Turns    10.00 m in radius over the ground
Flown    2,481 square meters already seen
Unseen   1,519 of 4,000 square meters

Headings compared
Heading  Passes  Uncovered  Dives  Energy Wh  Unseen m2
    0.0       1          1      0       0.00      1,519  chosen

Uncovered passes
pass 1, (20.00, 31.01) to (20.00, 68.99): out of the battery's range

Map, north up. A character is 1.52 m wide and 3.03 m tall, and the top left corner is (-1.97, 104.55).
+-----------------------------+
|                             |
| ooooooooooooooooooooooooooo |
| ooooooooooooooooooooooooooo |
| ooooooooooooooooooooooooooo |
| ooooooooooooooooooooooooooo |
| ooooooooooooooooooooooooooo |
| ooooooooooooooooooooooooooo |
| ooooooooooooooooooooooooooo |
| ooooooooooooooooooooooooooo |
| ooooooooooooooooooooooooooo |
| ooooooooooooooooooooooooooo |
| xxxxxxxxxxxxxxxxxxxxxxxxxxx |
| XXXXXXXXXXXXXXXXXXXXXXXXXXX |
| XXXXXXXXXXXXXXXXXXXXXXXXXXX |
| XXXXXXXXXXXXXXXXXXXXXXXXXXX |
| XXXXXXXXXXXXXXXXXXXXXXXXXXX |
| XXXXXXXXXXXXXXXXXXXXXXXXXXX |
| XXXXXXXXXXXXXXXXXXXXXXXXXXX |
| XXXXXXXXXXXXXXXXXXXXXXXXXXX |
| XXXXXXXXXXXXXXXXXXXXXXXXXXX |
| XXXXXXXXXXXXXXXXXXXXXXXXXXX |
| XXXXXXXXXXXXXXXXXXXXXXXXXXX |
| XXXXXXXXXXXXXXXXXXXXXXXXXXX |
| XXXXXXXXXXXXXXXXXXXXXXXXXXX |
| xxxxxxxxxxxxxxxxxxxxxxxxxxx |
| ooooooooooooooooooooooooooo |
| ooooooooooooooooooooooooooo |
| ooooooooooooooooooooooooooo |
| ooooooooooooooooooooooooooo |
| ooooooooooooooooooooooooooo |
| ooooooooooooooooooooooooooo |
| ooooooooooooooooooooooooooo |
| ooooooooooooooooooooooooooo |
| ooooooooooooooooooooooooooo |
| ooooooooooooooooooooooooooo |
|                             |
+-----------------------------+
. seen   x partly unseen   X mostly unseen   # forbidden   L launch   R recovery   o already seen

# Notes

## Open questions about the spec
- **Where may a dive be recovered?** The operator supplies only launch points, so each of those is
  also a recovery point, and a dive may end at another one than it began at. A survey that lists
  `recovery_points` uses those instead. Nothing plans the support boat's trips.
- **May the robot leave the outline?** Yes, to turn and to travel. Shores and shallows have to be
  given as areas to avoid.
- **What uses energy?** The spec gives no model. The robot holds one speed through the water at one
  power, and steers into the current to stay on its track. Depth isn't modeled, so the reserve has
  to cover going down and coming up.
- **Is the turning radius through the water or over the ground?** Through the water, which is the
  safer reading: turns are drawn wider in a current, so that the robot can hold them.

## Rules that must always hold
1. The robot never enters a forbidden area, on a pass, in a turn or on its way out or home.
2. Every dive starts at a launch point and ends at a recovery point.
3. The robot comes home with at least the stated reserve, allowing for the current.
4. Each numbered pass is in exactly one dive, or is listed as uncovered.
5. The robot can fly the track: it has no gaps, no corners and no turn that's too tight.
6. Ground that the sonar didn't see is never shown as seen.

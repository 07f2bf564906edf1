# Notes

## Rules that must always hold
1. The robot never enters a forbidden area, on a pass or its lead-in, in a turn or on its way out or
   home. No waypoints are printed that haven't been checked against every area in the survey, with its
   full clearance.
2. Every dive starts at a launch point and ends at a recovery point.
3. The robot comes home with at least the stated reserve, allowing for the current.
4. Each numbered pass is in exactly one dive, or is listed as uncovered.
5. The robot can fly the track: it has no gaps, no corners and no turn that's too tight.
6. Ground is shown as seen only if a flown stretch or a dive's pass sees it, and never because of a
   lead-in.
7. No plan is printed for a survey with a position more than 100 km from its outline's first corner,
   and no survey within that limit is refused for it.
8. Resuming loses no ground. At any heading, the flown stretches and the new dives together see all
   that the plan without `flown` would see, apart from rounding and pieces under 5 cm.
9. A resumed plan keeps every rule of a fresh one.
10. No pass, or piece of one, is flown without its full lead-in. A lead-in keeps the same distance from
    forbidden areas as any other leg, is never shortened or bent to fit, and doesn't move the ends of
    the passes that are laid out.
11. Nothing on the map hides unseen ground, and only a site's letter hides an area. A character shows
    the first of these that reaches into it, however slightly. A shape that only touches its border may
    count either way.
    - Unseen ground is `x` or `X`, or `%` if an area reaches in too. A character that's within a third of
      its width of unseen ground may also be marked so. The legend only has `%` if the map does.
    - A launch point is `L`, and a recovery point is `R`.
    - An area is `#`. Its clearance doesn't count.
    - The outline is `.`, or `o` if the flown stretches have seen all the survey ground in the character.
12. A stretch's ends are exactly the numbers printed for its pass's waypoints.

## Other rules that a user would notice
These are the ones that neither SPEC.md nor README.md gives.

### The robot
- The robot holds one speed through the water at one power, and steers into the current to stay on
  its track. Depth isn't modeled, so the reserve has to cover going down and coming up.
- Energy is rounded up, and a turn is charged a little more than it takes.
- Over the ground, turns have a radius of `turn_radius_m * (1 + current / speed)^2`.
- The robot may be launched and recovered on any course, and each dive starts with a full battery.
  Nothing plans the support boat's trips.
- Tracks stay 0.1 m farther from a forbidden area than the clearance. A launch or recovery point
  that's nearer than that is refused.
- Where an area leaves no room for a plain turn to or from a site that's close by, the robot loops: it
  turns, goes straight for a little, and turns on. It loops between two passes if that saves a detour.
- The search for a route may miss one through water that's too narrow to circle in.

### Headings and passes
- The headings tried are every 15 degrees, the current's, those of the four longest edges, and that
  of the longest flown stretch (the first, if tied).
- Passes are numbered from left to right, looking along the heading. They're spread evenly, so they
  may overlap more than was asked.
- A pass stops where the robot still has room to circle before an area. The ground beyond has no
  pass and no number, and shows as unseen. So does a pass that's clipped to under 5 cm.
- A pass that no one dive can fly is cut into pieces before it's numbered, and those that still can't
  be flown are listed as uncovered.
- Those cuts fall at even steps. A step is about a sixteenth of the pass, or of the battery's range
  down the current and back if that's shorter, and about half a swath at the least. So an uncovered
  piece may have up to a step at each end that could have been flown. The robot may come or go along a
  pass's own line, over another piece, to fly one that would otherwise be uncovered.
- A pass under half a swath long that's only out of range stays whole.
- If the survey has a lead-in and no way to a pass is found, the pass may be cut at its middle too,
  however wide the sonar, if that lets more of it be flown.
- A lead-in may run over another pass or piece, but no leg is both. If the next piece on a line starts
  less than a lead-in ahead, the robot has to loop back for it.

### Unseen ground
- The sonar sees only during passes, and not past a forbidden area. Forbidden ground doesn't count
  as unseen, but ground within the clearance does.
- A fresh plan's unseen ground is measured along at least 800 lines across the passes. Slivers under
  1 mm are ignored.
- A resumed plan's ground is measured as shapes, so its area may differ slightly from a fresh plan's.
  Only slivers under 0.01 mm are ignored, and ground within 1 mm of a circular area.
- The map leaves out launch and recovery points that are far from the outline.

### Resuming, where `flown` isn't empty
- A stretch sees as a pass of its width does, and 1 cm farther at each end and on each side. It sees
  nothing while it's inside a forbidden area. One that runs along an area's edge sees the open side.
- Of the passes that a fresh plan would number, only the pieces that would see ground that no stretch
  has seen are kept. A piece under 5 cm is dropped, and then those of one pass that are less than the
  sonar's width apart are joined. What's left is numbered from 1, in the same order.
- If a piece can't be flown but its whole pass can, the whole pass is kept in place of all its pieces.
- Pasting a pass removes all of it at that heading. A stretch is taken for a pasted one if both its
  ends are within 1 cm of the pass's line, and it reaches as far to each side. A piece that lies
  wholly between those ends is dropped. The stretch still only sees at right angles to itself, so the
  corners of a short pass's swath may then show as unseen.

### Refusals
- A survey is refused for an unknown field, an outline that crosses itself or has no area, two sites
  of one kind with the same name, a flown stretch with equal ends, or a robot that's not 0.01 m/s
  faster than the current.
- Numbers have wide ranges that keep the arithmetic accurate, such as 0.1 m to 100 km for a length.
  The battery and the reserve have at most two decimal places.
- The 100 km limit is measured exactly, on positions that are rounded to eight decimal places.
- If several positions are too far, the first is named, taking the outline, the areas, the launch
  points, the recovery points and the flown stretches in that order. A survey with another fault too
  may be refused for either.

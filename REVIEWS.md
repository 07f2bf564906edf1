# Reviews

## 2027-01-07, of 2032504
One bug was found, and it's about time. No plan was unsafe, broke the reserve or lost a pass.

### Bug: water that can't be reached takes minutes to plan
**Input.** The `survey` in test/large.py, with these two areas added to `avoid`. They close the head
of the fjord, and put a barrier across it, as a boom or a ferry lane would:

    {"name": "head", "outline": [[7990, -1400], [8100, -1400], [8100, 1400], [7990, 1400]]},
    {"name": "boom", "outline": [[4500, -1400], [4510, -1400], [4510, 1400], [4500, 1400]]}

Remove the launch point `boat 7000`, so that none is beyond the boom, and run it with no options.

**The right answer** is a plan in seconds, with the passes beyond the boom listed as uncovered.
README.md gives 2 seconds for this fjord and 20 for eight times its passes, and only warns of more
corners and of lead-ins. This adds eight corners. Listing what can't be reached is part of the spec,
and an operator may not know beforehand which water is closed off.

**What it did.** It printed nothing for 8 min 24 s, with four cores busy (32 minutes of CPU). The plan
then had 370 passes, with 158 uncovered.

| The same fjord, on four cores | Time |
|-|-|
| As in test/large.py | 2 s |
| With the input above | 504 s |
| The same, with `--heading 90` | 74 s |
| The same, with the outline ending at the boom | 1 s |
| With `boat 7000` kept, so that both sides can be reached | 18 s |
| With all three boats and the boom at 7500, which cuts off only the last 500 m | 149 s |

### For the owner to decide
1. **A small area can be missing from the map,** though README.md says to look for each one there
   before diving. Unseen ground is drawn over `#`, and an area has some around it. In the outline
   `[[0,0],[2000,0],[2000,1000],[0,1000]]`, with a 50 m sonar, a 10 m clearance and a 10 m turning
   radius, a wreck of radius 15 at `[1000, 475]` gets no `#`, only a patch of `x` and `X`.
2. **A pass that's too near a shore is dropped, and isn't moved out.** Take the outline
   `[[0,0],[500,0],[500,20],[0,20]]` along a quay that ends at north 0, with a 100 m sonar, a 10 m
   clearance and a 10 m turning radius. One pass 30 m out would see it all, and is planned if the
   outline is made 60 m deep. As it is, heading 90 gets no pass, and the plan leaves 43% unseen with
   "0 uncovered". The `Unseen` line does show it.
3. **With a lead-in, a shore-to-shore pass that's under half a swath long is never cut,** since it's
   one step (NOTES.md). Across a 90 m channel, with `--heading 0`, a 5 m turning radius and a 10 m
   lead-in, a 100 m sonar sees 89% of the ground. A 200 m one gets "no dive is possible".
4. **Other shapes are slower than README.md suggests.** The large fjord takes 32 s with a 7 km mole
   down its middle. Its outline takes 39 s with just 300 round rocks in it, and 2 s with 100.

### What else was tried
- 1,200 surveys on a round-numbered grid, for ties and shared edges, fresh and resumed, with and without
  lead-ins, judged by the models in test/. Ten tripped a model. One is a rounding of 0.00002 Wh, and
  nine are about one character of the map. The two of those that were followed up look like the
  model's own rounding.
- 4,000 surveys with areas far apart, and the launch point 0.15 to 10 m outside one's clearance. Every
  pass was flown, except for one short piece in each of five that had a lead-in.
- Repeated fields, nulls, a byte-order mark, a file cut short or doubled, a folder, odd names, the edges
  of `lead_in_m`, `battery_wh` and `--heading`, a current of 99% of the robot's speed, a full disk, a
  small battery and 20 launch points. All gave the right answer or a clear refusal.

## 2027-01-07, a second look, of 1fc79dc
The code is the same as above, so that review still stands. Two more bugs were found. No plan was seen
to be unsafe or to break the reserve, and nothing panicked.

### Bug 1: a pass beside the boat gets a 10 km detour, or is called out of range
**Input.** One pass along a straight shore, with the boat at a corner of the outline. Run it with no
options:

    {"outline": [[0, 160], [500, 160], [500, 200], [0, 200]],
     "avoid": [{"name": "shore", "outline": [[-5000, 200], [5000, 200], [5000, 700], [-5000, 700]]}],
     "clearance_m": 5, "launch_points": [{"name": "boat", "at": [0, 160]}], "sonar": {"width_m": 40},
     "robot": {"speed_mps": 1.5, "turn_radius_m": 15, "power_w": 120, "battery_wh": 500, "reserve_percent": 20}}

**The right answer** is one dive of about 1,100 m and 25 Wh, with nothing uncovered. The pass starts
20 m from the boat, with open sea to the south. The program flies just such a dive if it's given
`"lead_in_m": 20`, and that track is as good without one. NOTES.md only excuses a missed route through
water that's too narrow to circle in.

**What it did.** It sent the robot 5 km west to the end of the shore, turned it there, and brought it
back to start the pass. With a smaller battery it gave up on the ground that's nearest to the boat:

    pass 1, (0.00, 180.00) to (31.25, 180.00): out of the battery's range

| The survey | The plan |
|-|-|
| As above | 11,094 m, 123 minutes and 246.55 Wh |
| With `"lead_in_m": 20` | 1,137 m, 13 minutes and 25.27 Wh |
| With the boat at `[0, 145]`, which is farther off | 24.38 Wh |
| With a battery of 200 Wh | That line, in a plan that uses 23.42 Wh of the 160 that it may |
| With 200 Wh, and the outline's south edge at 0, for five passes | That line too |

The detour came with the boat anywhere in a circle of about 15 m radius around `[0, 165]` or
`[500, 165]`.

### Bug 2: a narrow area or outline that runs east and west is left off the map
**Input.** A cable corridor, 8 m wide, right across the survey:

    {"outline": [[0, 0], [2000, 0], [2000, 1000], [0, 1000]],
     "avoid": [{"name": "cable", "outline": [[-500, 496], [2500, 496], [2500, 504], [-500, 504]]}],
     "clearance_m": 10, "launch_points": [{"name": "boat", "at": [-100, 100]}], "sonar": {"width_m": 50},
     "robot": {"speed_mps": 1.5, "turn_radius_m": 15, "power_w": 120, "battery_wh": 500, "reserve_percent": 20}}

**The right answer** has a row of `#` across the map. README.md's one guard against a misplaced area is
to look for it there, and a corridor as wide that runs north and south is drawn in full.

**What it did.** The dives avoid the cable, but the map has no `#`, and is the very same as with no
`avoid` at all. Unlike point 1 of the first review, no `x` is drawn over it: the whole row is `.`.
- Moved north or south by a meter at a time, it was missing in 29 places of 100. A 2 m one was missing
  in 82. One that ends inside the outline shows as two lone `#`, one at each end.
- The outline goes the same way. Take `[[0,0],[8000,0],[8000,30],[0,30]]`, as for a pipeline's route,
  with no areas and the boat at `[-100, 15]`. It's all seen, but is drawn as two dots with blanks
  between. After resuming with its first 4 km flown there's a single `o`, so the operator can't "check
  that the `o`s are where the robot went".

### For the owner to decide
1. **Resuming from the robot's own log can cost more than starting again.** README.md allows any
   stretches, but each sees only at right angles to itself, so every slight bend leaves a thin wedge to
   fly again. Take the first two dives of examples/fjord.json as 50 m stretches whose ends wander by
   0.3 m, and resume at `--heading 105`. The flown ground is within 0.1% of that of the pasted passes,
   but the plan has four dives and 692 Wh. Pasting gives two and 247 Wh, and a fresh plan takes 638 Wh.
2. **Rows of long, thin areas are slow, though all the water can be reached.** A mussel farm has 38
   lines, each 800 m by 1 m and 15 m apart, in an outline of 1,000 m by 600 m. With a 10 m sonar, a 1 m
   clearance and a 2 m turning radius, it takes 103 s on four cores, for only 152 corners. Along the
   lines, with `--heading 90`, it takes 0.5 s.

### What else was tried
- 1,500 random surveys, each compared with itself moved, turned, mirrored, with its areas doubled, with
  extra corners along its edges, and with a stretch flown far away. The unseen ground agreed to 1% of
  the survey in all but one, where turning it brought a short piece within a small battery's range. A
  larger battery, a smaller clearance or a tighter turn never lost more than 4%.
- 300 surveys that were flown a dive at a time, pasting and planning again until none was left. Each
  came to an end, with no stretch planned twice and no more ground lost than the choice of heading
  allows. Without `--heading`, 14 took over twice the dives of their first plan.
- 200 mazes with just room to circle, or more. In 28 a pass inside the maze was uncovered. The first of
  each was looked at, and most are short ones that cut across a corner. They weren't followed up.
- The large fjord with other turning radii, batteries, lead-ins and currents. The slowest took 38 s,
  with a 150 m turning radius. Also a wind farm, a marina, a 2 m camera, a 40 km corridor, an outline
  of 5,000 corners, and logs of 7,000 stretches, which all took under 20 s.
- Names in other scripts or that look like the plan's own lines, a Latin-1 file, CRLF, numbers with
  exponents, a link, and a plan piped back in. All gave the right answer or a clear refusal.

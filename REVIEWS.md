# Reviews

## 2027-01-07, of 2032504
One bug was found, and it's about time. No plan was unsafe, broke the reserve or lost a pass.

### Bug: water that can't be reached takes minutes to plan
**Input.** The `survey` in test/large.py, with these two areas added to `avoid`. They close the head
of the fjord, and put a barrier across it, as a boom or a ferry lane would:

    {"name": "head", "outline": [[7990, -1400], [8100, -1400], [8100, 1400], [7990, 1400]]},
    {"name": "boom", "outline": [[4500, -1400], [4510, -1400], [4510, 1400], [4500, 1400]]}

Remove the launch point `boat 7000`, so that none is beyond the boom, and run it with no options.

**The right answer** is a plan in seconds, with the passes beyond the boom listed as uncovered.
README.md gives 2 seconds for this fjord and 20 for eight times its passes, and only warns of more
corners and of lead-ins. This adds eight corners. Listing what can't be reached is part of the spec,
and an operator may not know beforehand which water is closed off.

**What it did.** It printed nothing for 8 min 24 s, with four cores busy (32 minutes of CPU). The plan
then had 370 passes, with 158 uncovered.

| The same fjord, on four cores | Time |
|-|-|
| As in test/large.py | 2 s |
| With the input above | 504 s |
| The same, with `--heading 90` | 74 s |
| The same, with the outline ending at the boom | 1 s |
| With `boat 7000` kept, so that both sides can be reached | 18 s |
| With all three boats and the boom at 7500, which cuts off only the last 500 m | 149 s |

### For the owner to decide
1. **A small area can be missing from the map,** though README.md says to look for each one there
   before diving. Unseen ground is drawn over `#`, and an area has some around it. In the outline
   `[[0,0],[2000,0],[2000,1000],[0,1000]]`, with a 50 m sonar, a 10 m clearance and a 10 m turning
   radius, a wreck of radius 15 at `[1000, 475]` gets no `#`, only a patch of `x` and `X`.
2. **A pass that's too near a shore is dropped, and isn't moved out.** Take the outline
   `[[0,0],[500,0],[500,20],[0,20]]` along a quay that ends at north 0, with a 100 m sonar, a 10 m
   clearance and a 10 m turning radius. One pass 30 m out would see it all, and is planned if the
   outline is made 60 m deep. As it is, heading 90 gets no pass, and the plan leaves 43% unseen with
   "0 uncovered". The `Unseen` line does show it.
3. **With a lead-in, a shore-to-shore pass that's under half a swath long is never cut,** since it's
   one step (NOTES.md). Across a 90 m channel, with `--heading 0`, a 5 m turning radius and a 10 m
   lead-in, a 100 m sonar sees 89% of the ground. A 200 m one gets "no dive is possible".
4. **Other shapes are slower than README.md suggests.** The large fjord takes 32 s with a 7 km mole
   down its middle. Its outline takes 39 s with just 300 round rocks in it, and 2 s with 100.

### What else was tried
- 1,200 surveys on a round-numbered grid, for ties and shared edges, fresh and resumed, with and without
  lead-ins, judged by the models in test/. Ten tripped a model. One is a rounding of 0.00002 Wh, and
  nine are about one character of the map. The two of those that were followed up look like the
  model's own rounding.
- 4,000 surveys with areas far apart, and the launch point 0.15 to 10 m outside one's clearance. Every
  pass was flown, except for one short piece in each of five that had a lead-in.
- Repeated fields, nulls, a byte-order mark, a file cut short or doubled, a folder, odd names, the edges
  of `lead_in_m`, `battery_wh` and `--heading`, a current of 99% of the robot's speed, a full disk, a
  small battery and 20 launch points. All gave the right answer or a clear refusal.

# Notes

## Open questions
- **What if a destination can't be reached?** The spec doesn't say. The command names it and draws
  nothing, so that a listing never goes out with a destination quietly missing.
- **Can a walk or a ride take 0 minutes?** It's refused, since it would have no length in the
  picture. Two places that are no distance apart should share one name. A wait can be 0.

## Rules that must always hold
1. The time beside a destination is the exact sum of its walks, waits and rides.
2. There's no quicker way to get there than the one that's drawn.
3. I wait once each time I board, and never again while I stay aboard.
4. Two journeys share a branch for just as long as they use the same legs on the same lines.
5. A point's distance from the center is in proportion to the minutes that it takes to get there.
6. Each branch has its own wedge of the page, and branches never cross.
7. Every destination has a label, and no label covers a branch, a mark or another label.

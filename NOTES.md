# Notes

## Open questions
None.

## Rules that must always hold
These hold in each diagram of a page.

1. The time beside a destination is the exact sum of its walks, waits and rides.
2. Every journey starts at the chosen home, and there's no quicker way by the file's walks and lines
   together with the added walks.
3. I wait once each time I board, and never again while I stay aboard.
4. Two journeys share a branch for just as long as they use the same legs on the same lines.
5. A point's distance from the center is in proportion to the minutes that it takes to get there.
6. Each branch has its own wedge of the page, and branches never cross.
7. Each destination has just one dot and one label on the page, and its label never sits right
   beside another destination's dot. No label or sign covers a branch, a mark or another label, and
   neither diagram covers anything of the other.
8. A close-up never changes a journey or a time. Every far journey can be followed from home to the
   close-up's rim, and is counted on exactly one sign.
9. Once I declare my places, a name that doesn't count as declared never gets into a picture or a
   list, and never changes a time. If a file is accepted both with and without its `place` rows, its
   picture and its list are the same, byte for byte.
10. A run never changes the file, so nothing from one listing gets into the next.
11. Whichever kind of line break I use, I get the same answer.

## Other rules
These are the ones that neither SPEC.md nor README.md gives.

### The file and the options
- The home can be a destination, at 0 minutes. A second `home` row is a mistake, with or without
  `--home`, and so is naming a destination or a line twice. If `--home` is given twice, the last
  wins.
- One walk, hop or wait can be at most 4,294,967,295 minutes.
- In a name that seems to hold an arrow, the number may be followed by `m`, `min`, `mins`, `minute`
  or `minutes`, in any case, with or without a space before or a period after. Such a name is meant
  if it counts as declared, so `4-12-10 Jingumae` can be a home or a destination. But one with a
  word like a mistyped arrow, such as `Level -1`, can be in a walk or a line only if it has a
  `place` row.
- `--home` and `--walk` are held to the rules of a `home` or a `walk` row, so a `#` that stands
  alone is refused. So is a line break inside one, which could join two walks into a wrong one. At
  either end it's ignored.
- Undeclared names are reported once every row can be read and there's a home and a destination.
  Rows of stops that don't meet, and destinations that can't be reached, wait for the next run.
- The file's rows are read before the options. If both have undeclared names, all are reported, and
  the run exits with 1.

### Journeys
- Where a line calls at a stop twice, skipping the part between costs another wait.
- Journeys that board one line at one stop share the wait, even if they ride opposite ways.
- A transfer is any boarding after an earlier ride, even with a walk between. Its mark is where the
  wait begins.

### The layout
- The page grows with the longest journey and the number of destinations.
- At each destination's dot, and each stop where someone gets on or off, every other branch is at
  least 30 pixels around the ring. On a ring with no room for that, each branch that reaches it gets
  an equal share, up to a tenth of the ring, however many destinations lie farther out. The twelfth
  at the top is kept for the rings' labels.
- A branch keeps its wedge beyond its tip (rule 6), so crowded rings compete for the circle. The
  diagram then grows until all have that spacing, to at most eight times its usual radius. If even
  that's too little, the wedges win. It keeps its usual size, and the rings nearest home come first.
  The others get 30 pixels, or at least half of an equal share among all the diagram's branches.

### Labels and the key
- A destination's label with no leader is plainly nearer its own dot than any other. One that
  doesn't fit there gets a thin leader line, and is at least 25 pixels from the center of every
  other dot.
- A leader crosses a branch only if no clear way is found. It crosses a label or another dot only if
  it has to go out to the margin, or if that dot lies on top of its own. In a close-up, the same
  goes for a sign and a stop's name, and a leader keeps off stops and arrowheads as it does off
  dots.
- A ring's label is left out if there's no room beside it, and so is a stop's name outside a
  close-up. A stop's name is nearest to its own mark, or has a leader to it, though outside a
  close-up the home's mark may be nearer.
- A line has at most one tag in each diagram. A tag by a wait only takes room that's left over, so
  it never moves another label or makes the page larger.
- The key names every line that's drawn, and no others. A line has one color, with or without a
  close-up.
- In a browser, pointing at a destination's dot shows its journey in words, unless another mark
  covers the dot.

### The close-up
- A stop on the rim has the mark that it would have if the journeys went on, so it's a transfer even
  if the wait is all outside. The arrowhead stands just beyond that mark.
- Legs are compared whole. Two walks that are both cut at the rim leave apart if they lead to
  different places.
- If someone boards at the home, the close-up names the home as a stop.
- The close-up's inner rings are at round numbers, but not within half a step of the rim.
- The overview's marks are for the far journeys alone. It names a near destination as a stop, in a
  stop's small type and with no dot or time, if a far journey gets on or off there. That isn't a
  second label under rule 7.
- The overview's outline is a thin solid line, which labels keep clear of. If it's no larger than
  the home's mark, it's drawn on top of that.

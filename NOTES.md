# Notes

## Open questions
None.

## Rules that must always hold
1. The time beside a destination is the exact sum of its walks, waits and rides.
2. There's no quicker way to get there than the one that's drawn.
3. I wait once each time I board, and never again while I stay aboard.
4. Two journeys share a branch for just as long as they use the same legs on the same lines.
5. A point's distance from the center is in proportion to the minutes that it takes to get there.
6. Each branch has its own wedge of the page, and branches never cross.
7. Every destination has a label, and no label covers a branch, a mark or another label.
8. Once I declare my places, a name that I didn't declare never gets into a picture or a list, and
   never changes a time. The home and the destinations count as declared, and so does the place in
   a `home` row that `--home` stands in for.
9. If a file is accepted both with and without its `place` rows, its picture and its list are the
   same, byte for byte.
10. A close-up never changes a journey or a time, and each destination has just one dot and one
    label on the page.
11. Every far journey can be followed from home to the close-up's rim, and is counted on exactly one
    sign.
12. Rules 4 to 7 hold in each of a page's two diagrams, signs included, and neither diagram covers
    anything of the other.
13. Every journey starts at the chosen home, and is the quickest by the file's walks and lines
    together with the added walks.
14. A run never changes the file, so nothing from one listing gets into the next.
15. Whichever kind of line break I use, I get the same answer.
16. A destination's label never sits right beside another destination's dot. With a leader, it's at
    least 25 pixels from that dot's center, and without one it's plainly nearer its own.

## Other rules
- If a destination can't be reached, the command names it and draws nothing, so that a listing never
  goes out with a destination quietly missing.
- A walk or a ride of 0 minutes is refused. Two places that are no distance apart share one name.
- Any line that ends at its first stop is a loop, even one that goes out and back, so there's no
  second wait there.
- Of equally quick journeys, the one with the fewest boardings wins, and then the one with the least
  walking.
- Where a line calls at a stop twice, skipping the part between costs another wait.
- Journeys that board one line at one stop share the wait, even if they ride opposite ways.
- A transfer is any boarding after an earlier ride, even with a walk between. Its mark is where the
  wait begins.
- A branch's direction on the page says nothing about geography, and only its progress outward
  shows time.
- At each destination's dot, and each stop where someone gets on or off, every other branch is at
  least 30 pixels around the ring. On a ring with no room for that, each branch that reaches it gets
  an equal share, up to a tenth of the ring, however many destinations lie farther out. The twelfth
  at the top is kept for the rings' labels.
- A branch keeps its wedge beyond its tip (rule 6), so crowded rings compete for the circle. The
  diagram then grows until all have that spacing, to at most eight times its usual radius. If even
  that's too little, it keeps its usual size, and the rings nearest home come first. The others get
  30 pixels, or at least half of an equal share among all the diagram's branches.
- In every diagram, a line has one tag, beside its ride or else beside its wait. It's left out only
  if neither has room. A tag by a wait only takes room that's left over, so it never moves another
  label or makes the page larger.
- A stop's name or a ring's label is left out if there's no room beside it, except
  that a close-up names all its stops. A stop's name is nearest to its own mark, or has a leader to
  it, though outside a close-up the home's mark may be nearer. The key names every line that's
  drawn, and no others.
- A destination's label that doesn't fit beside its dot gets a thin leader line. That crosses a
  branch only if no clear way is found. It crosses a label or another dot only if it has to go out
  to the margin, or if that dot lies on top of its own. In a close-up, the same goes for a sign and
  a stop's name, and a leader keeps off stops and arrowheads as it does off dots.
- There are ten stock colors for lines that have none of their own. After that they repeat.
- A line's own color is drawn as given, even if it's white or looks like another line's.
- The page grows with the longest journey and the number of destinations. The scale is always
  linear, so one very distant destination crowds the near ones, and their marks may overlap. Past
  about five hours, a dot that's a minute from home is hidden under the home's mark. Its label
  stays.
- The home can be a destination, at 0 minutes. Naming a destination or a line twice is a mistake.
- A place whose name seems to have an arrow in it, such as `A-4-B` or `A - 4 - B`, is a mistake,
  unless it's declared or counts as declared. So `4-12-10 Jingumae` can be a home or a destination.
  The number may be followed by `m`, `min`, `mins`, `minute` or `minutes`, in any case, with or
  without a space before or a period after.
- A name with a word like a mistyped arrow, such as `Level -1`, can be in a walk or a line only if
  it has a `place` row.
- A real arrow always joins two places, whatever is declared, even after `place B -9- C`.
- Undeclared names are reported once every row can be read and there's a home and a destination.
  Rows of stops that don't meet, and destinations that can't be reached, wait for the next run.
- One walk, hop or wait can be at most 4,294,967,295 minutes.
- In a browser, pointing at a destination's dot shows its journey in words, unless another mark
  covers the dot.
- `--out` never replaces the input, or a file with just the same contents, even if the input comes
  through a pipe. A refused run writes nothing.

## Other rules of `--home` and `--walk`
- Each is held to the rules of a `home` or a `walk` row, so a `#` that stands alone is refused. So
  is a line break inside one, which could join two walks into a wrong one. At either end it's ignored.
- In a file with `place` rows, a `--walk` can't pass through an undeclared place.
- With `--home`, a second `home` row is still a mistake. If `--home` is given twice, the last wins.
- The file's rows are read before the options. If both have undeclared names, all are reported, and
  the run exits with 1.

## Other rules of the close-up
- A stop on the rim has the mark that it would have if the journeys went on, so it's a transfer even
  if the wait is all outside. The arrowhead stands just beyond that mark.
- Legs are compared whole. Two walks that are both cut at the rim leave apart if they lead to
  different places.
- If someone boards at the home, the close-up names the home as a stop.
- The close-up's inner rings are at round numbers, but not within half a step of the rim.
- The overview's marks are for the far journeys alone. It names a near destination as a stop, in a
  stop's small type and with no dot or time, if a far journey gets on or off there. That isn't a
  second label under rule 10.
- The overview's outline is a thin solid line, which labels keep clear of. If it's no larger than
  the home's mark, it's drawn on top of that.
- A line has the color that it would have without the option.

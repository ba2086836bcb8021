# Journeys From This Door

This command draws the everyday destinations of one home as a branching travel diagram, in SVG. It's
for the editor of a property listing, whose readers care more about reaching school and work than
about a complete bus map. You describe the walks, lines and destinations in a text file. The command
finds the quickest journey to each destination, merges their common beginnings, and gives each
branch a wedge of the page.

## A first example
This is examples/elm-row.txt. `A -3- B` takes 3 minutes in either direction, and `A -2> B` only goes
from A to B.

    # A row that starts with # is a comment.
    home 1 Elm Row
    place Mill Lane
    place Bridge
    place Market
    place Harbor
    place Towpath

    walk 1 Elm Row -3- Mill Lane -2- Bakery
    walk Market -2> School

    line Tram 2
      wait 4
      color #d7263d
      stops Mill Lane -5- Bridge -2- Market
      stops Market -6- Harbor

    destination Bakery
    destination School

Run `stet build`, which writes the command to tmp/main. With `--list`, it gives the journeys in
words:

    $ tmp/main examples/elm-row.txt --list
    Bakery: 5 min
       5  walk to Bakery

    School: 16 min
       3  walk to Mill Lane
       4  wait for Tram 2
       7  ride Tram 2 to Market
       2  walk to School

Without `--list`, it draws them. This saves the picture, which you can open in a browser:

    $ tmp/main examples/elm-row.txt -o tmp/journeys.svg

Distance from the center shows minutes. Walks are dotted, waits are pale, rides are in their line's
color, and a large white circle marks a transfer. A line's name is on a tag beside its ride, or else
its wait, if either has room. For a fuller picture, try examples/alder-street.txt.

Of equally quick journeys, the one with the fewest boardings wins, and then the one with the least
walking.

## Writing the file
### Walks and lines
- Minutes are whole numbers, and only a wait can be 0, so two places that are no distance apart
  share one name. An arrow has a space on each side and none inside.
- A line needs a `wait`, which is paid at each boarding, and `stops`. More `stops` rows go on from
  the last stop. Its `color` is optional.
- A line that ends at its first stop is a loop, even if it goes out and back, and riders can stay
  aboard all the way around. Where riders must get off at the terminus, write two lines. Write a
  line that forks as two lines too.

### Names and notes
- Case, extra spaces and invisible characters in a name don't matter, and `'`, `‘` and `’` are the
  same. Turkish `ı` and `I` are different letters. A name is shown as it was first spelled, not
  counting `place` rows.
- A note needs a row of its own, so a `#` that stands alone as a word in any other row is a mistake.
  One that's joined to a word, as in `Apt #4`, is part of the name.
- A row ends at a line feed, a carriage return, a vertical tab, a form feed, U+0085, U+2028 or
  U+2029. CRLF counts once.

### Declaring places
- **Declare your places,** each by a row `place NAME`. Then every name in a `walk` or `stops` row
  has to be declared, or be the home or a destination. If not, the run is refused, and each such
  name is given with the first row that uses it. A slip that spells another of your places isn't
  caught.
- **A file with no `place` row isn't checked in this way, and nor is a `--walk` that's added to
  it.** There a misspelt name, or `B 9 C` with no dashes, makes a new place with no warning, and a
  time can be wrong. A name that seems to hold an arrow, such as `B-4-C`, `B-4m-C` or
  `B - 4 mins - C`, is refused, but only `place` rows are sure to catch other wordings.
- A declared name is meant, even if it seems to hold an arrow, as `Ginza-1-chome` and `Level -1` do.
  But a real arrow always joins two places, even after `place B -9- C`.
- A `place` row can come anywhere, but it ends the line above it, as a `walk` row does. It's fine to
  declare a place twice, or one that's never used.

## Options
The file can be `-`, for standard input. The result is printed, unless `-o` or `--out` names a file
to save it to. All the options work together.

The command exits with 1 for a mistake in the file or a destination that can't be reached, and with
2 for a wrong option or a file that it can't use. It names each destination that can't be reached,
and a refused run draws and writes nothing.

### One file for many listings
    $ tmp/main examples/elm-row.txt --list --home "5 Elm Row" --walk "5 Elm Row -2- Towpath -3> Bridge"
    Bakery: 16 min
       5  walk to Bridge
       4  wait for Tram 2
       5  ride Tram 2 to Mill Lane
       2  walk to Bakery

    School: 13 min
       5  walk to Bridge
       4  wait for Tram 2
       2  ride Tram 2 to Market
       2  walk to School

- `--home NAME` starts the journeys at NAME, which may be new to the file, and the title names it.
  The file then needs no `home` row. If it has one, that place is just somewhere on the way.
- `--walk` adds walks for this run, as a `walk` row would. Give it as often as you like, with or
  without `--home`. It replaces none of the file's walks.
- A `--walk` can pass through places that the file doesn't use. **If the file declares its places,
  declare those too,** as the example does with `place Towpath`. The place in `--home` and the one
  in the `home` row both count as declared.
- A name is shown as the file spells it, or else `--home`, or else the first `--walk` that has it.
  A `place` row's spelling is never shown, even against an option's.
- An empty name, or a `--walk` that can't be read or has an undeclared name, exits with 2, and the
  message names the option.

### A close-up of the first minutes
    $ tmp/main examples/alder-street.txt --close-up 14 -o tmp/journeys.svg

`--close-up N` takes a whole number of minutes from 1 to 120. A destination is near if its time is N
or less, and otherwise far. If none is near, or none is far, the option changes nothing. Otherwise
the page has two diagrams, each with its own scale:

- **Within N min** is the close-up. It has the near journeys whole, and the far ones cut at its rim.
  Far journeys that use the same legs on the same lines for all N minutes leave together, by an
  arrowhead with a sign such as `To School and 2 more`. Every stop where someone gets on or off is
  named.
- **Farther away** is the overview. It has the far journeys whole, and outlines the close-up's
  circle.

With `--list`, the near journeys come first, and then each group under its sign.

## Limits
- A branch's direction on the page says nothing about geography. Only its progress outward shows
  time.
- The scale is always linear, so one very distant destination crowds the near ones, and their marks
  may overlap. Past about five hours, a dot that's a minute from home is hidden under the home's
  mark, though its label stays. `--close-up` gives the first minutes a scale of their own. Even on
  an ordinary page, a transfer's mark can hide a walk of one minute.
- There are ten stock colors for lines that have none of their own, and after that they repeat. A
  line's own color is drawn as given, even if it's white or looks like another line's.
- `--out` never replaces the input, or a file with just the same contents, even if the input comes
  through a pipe. But it can't recognize a file that a filter has changed on the way in.

NOTES.md has the finer rules, such as how branches and labels are spaced.

## What's proved and what's tested
In short, the journeys and their times are proved, and so is which strokes, dots and transfer marks
a diagram has. Those proofs start from the home, walks and lines as they were read. Reading the
input, handing it from one stage to the next, the layout, the labels and writing the result are only
tested, except as said below. `stet prove` checks the proofs, and `stet test --scripts` runs the
tests.

### The journeys
These are proved, by the rules of travel in src/travel.stet:
- Each destination gets a journey from home that uses only the given walks and lines, in a direction
  that they allow and at their own minutes. Its time is the exact sum of its walks, waits and rides.
- Each boarding has one wait, of that line's length, and each wait leads to a ride. Staying aboard
  never adds a wait, not even one of 0 minutes.
- No way of getting there is quicker, or as quick with fewer boardings.
- A destination is called unreachable just when there's no way to it.

Those proofs rely on two checks that are made on every run, and stop the program if they fail. One
is that the graph library's route has no gaps, and meets the time and boardings that are proved
unbeatable. The other is that what was read names only known places, and each line's hops join up.

It's only tested that a remaining tie goes to the least walking.

### The diagram
These are proved, where a leg is one wait, or a walk or a ride from one place to the next:
- Two journeys share a branch for just as long as they take the same legs on the same lines, and
  there's no branch that nobody takes.
- Each leg of a branch that takes any time is drawn once, as that walk, wait or ride on that line.
  There are no other strokes.
- Each journey has one dot, with its place and its time, at the end of its branch.
- Transfer marks are just where someone who has had a ride starts to wait for another.
- Each dot, and each end of a stroke, is given a distance from the center in proportion to its
  minutes.

It's only tested that those distances become the right points, that the rings have the same scale,
and that strokes join up. The same goes for the marks of other stops, the branches' wedges and
spacing, and everything about labels, leaders and tags.

### The close-up
These are proved:
- There's a close-up just when some journey is near and some is far.
- Each near journey has one dot in the close-up, and each far one has one in the overview, with its
  own time.
- The close-up has the strokes and transfer marks of the whole journeys, as far as its rim.
- Each far journey is in just one of the groups that leave the close-up. Two are in the same group
  just when they begin the same legs on the same lines before minute N.
- Each group leaves at one point on the rim, where its first journey gets to.

It's only tested that the rest of a group gets to that point. The same goes for the signs, the
arrowheads, the overview's strokes, marks and outline, and how the two diagrams share the page.

### The file and the options
These are proved:
- If a file declares places, no run gets through with an undeclared place, from the file or a
  `--walk`. The home, the place in the `home` row and the destinations count as declared.
- With `--home`, the home is the place of that name.
- Adding the options loses or changes none of the file's walks, lines, destinations or spellings.

The rest of reading is only tested. That includes finding the `place` rows, telling which spellings
are one name, reporting mistakes, and that the added walks are just the ones that were typed.

### The output
The SVG, the list, the exit codes, and that `--out` spares the input are only tested. The limits in
package.stet let a run write no other file. The tests compare generated towns with a plain model,
and read the SVG back to follow each journey from its dot or its sign to home. test/city.py checks a
city with 2,000 destinations through the built command.

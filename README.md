# Journeys From This Door

Draws the everyday destinations of one home as a branching travel diagram, in SVG. It finds the
quickest journey to each, merges their common beginnings, and gives each branch a wedge of the page.
Distance from the center shows minutes. Walks are dotted, waits are pale, rides are in their line's
color, and a large white circle marks a transfer.

## Running it
    stet build                                              # writes tmp/main
    tmp/main examples/alder-street.txt -o tmp/journeys.svg  # without -o, it prints the SVG
    tmp/main examples/alder-street.txt --list               # the same journeys, in words

The file can be `-`, for standard input. The command exits with 1 for a mistake in the file or a
destination that can't be reached, and with 2 for a wrong option or a file that it can't use.

## The file
    # A row that starts with # is a comment.
    home 1 Elm Row

    walk 1 Elm Row -3- Mill Lane -2- Bakery
    walk Market -2> School

    line Tram 2
      wait 4
      color #d7263d
      stops Mill Lane -5- Bridge -2- Market
      stops Market -6- Harbor

    destination Bakery
    destination School

Here the school is 16 minutes away: a walk of 3, a wait of 4, a ride of 7 and a walk of 2.

- `A -3- B` takes 3 minutes in either direction, and `A -3> B` only goes from A to B. Minutes are
  whole numbers, and only a wait can be 0.
- A place exists once it's named. Case and spacing in a name don't matter.
- A line needs a `wait`, which is paid at each boarding, and `stops`. More `stops` rows go on from
  the last stop. `color` is optional.
- A line that ends at its first stop is a loop, and riders can stay aboard all the way around. Write
  a line that forks as two lines.

## What's proved and what's tested
Proved:
- A journey's time is the exact sum of its walks, waits and rides, and its branch of the merged tree
  has just those legs and ends at that minute.
- Two journeys are at the same step of that tree if, and only if, they've taken the same legs on the
  same lines so far.
- Among the moves that the search is given, no route is quicker than the one it returns, and it
  reports no route only if there's none. That proof rests on a check at run time: on every call, the
  route is checked to have no gaps and to meet the time that's proved to be unbeatable.

Only tested:
- Reading the file, and turning its walks and lines into those moves. That's where staying aboard is
  kept from adding a wait. Generated towns are compared with a plain model.
- How ties are broken.
- The whole picture: that distance shows minutes, that branches keep to their wedges and don't
  cross, and that labels have the right times and are clear of branches, marks and each other.
  test/city.py also checks the finished SVG of a city with 2,000 destinations.

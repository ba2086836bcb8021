# Reviews

## 2027-01-08, at 6db87d7

### What was tried
- 5,000 random towns, with loops, one-way hops, waits of 0, `--home`, `--walk` and `--close-up`.
  Every time, number of boardings and amount of walking matched an independent search. In the SVG,
  no branches crossed, and no label covered a branch, a mark or another label. With legs of up to
  4,294,967,295 minutes, the same towns gave no panic.
- Odd options and names: empty, repeated, starting with a dash, and with commas, `#`, markup or line
  breaks. Also CRLF, a file that's cut short or doubled, the program's own output as its input, and
  12 runs that save to one `--out` at once.
- 3,000 destinations in a star and along one line, a line of 200,000 stops, and a name of 200,000
  letters. The slowest run took 8 s.

Several cases below use this `town.txt`, in which School is 25 minutes away:

    home Door
    walk Door -5- Bakery -20- School
    destination School

### Bugs, worst first
**1. A line break that isn't a line feed gives a wrong time, with no warning.** Pasted text can have
these, though it's rare.

    tmp/main town.txt --list --walk "$(printf 'Door -1- Bakery\rPark -1- School')"

- Right: exit 2. NOTES.md says that a line break inside an option is refused, since it "could join
  two walks into a wrong one", and with `\n` it is. Read as two walks, they'd give 21 minutes.
- Seen: exit 0 and `School: 2 min`, by way of a made-up place, `Bakery Park`. A vertical tab, a form
  feed, U+0085 and U+2028 do the same.

In the file, such a break can lose a row, even if the places are declared:

    { cat town.txt; printf 'place Bakery\n# New path\rwalk Door -9- School\n'; } | tmp/main - --list

- Right: `School: 9 min` (rule 2), or a refusal, since an editor that honors the break shows the
  walk on a row of its own.
- Seen: exit 0 and `School: 25 min`. U+2028 does the same.

**2. With many destinations, a branch runs into the dot of a near place that it doesn't serve.**

    { printf 'home Door\nwalk Door -1- Corner -1- Bakery\nwalk Corner -8- School\n'
      printf 'walk Door -30- Center\ndestination Bakery\ndestination School\n'
      for n in $(seq 24); do printf 'walk Center -5- Shop %s\ndestination Shop %s\n' $n $n; done
    } | tmp/main - -o tmp/near.svg

- Right: the walk to School keeps clear of Bakery's dot. NOTES.md asks for 30 pixels around the
  ring, or else an equal share of it, up to a tenth. Only three branches reach this ring, and a
  tenth of it is 16 pixels.
- Seen: the walk passes 5.5 pixels from the center of a dot whose radius is 6, so the way to School
  seems to go by the bakery (rule 4). With one shop, at the same scale, the gap is 15 pixels. The
  rule was missed in 46 of the 5,000 towns, all with 16 destinations or more.

**3. A stop's name can be nearer the home's mark than its own.** This one is slight.

    home Door
    walk Door -1- Mill Lane
    line Bus
      wait 0
      stops Mill Lane -1- Market
    walk Market -20- Work
    destination Work

- Right: "A stop's name is nearest to its own mark, or has a leader to it" (NOTES.md), or it's left
  out.
- Seen: `Mill Lane` is 5.6 pixels from the home's mark and 8 from its own, with no leader. It
  happened in 10 of the 5,000 towns, in plain diagrams and overviews.

### For the owner to decide
- **With no `place` row, a slip in a `--walk` gives a wrong time, with no warning.** README.md names
  this gap for the file. With `town.txt`, `--walk "Door -9- Schol"` and a pasted row,
  `--walk "walk Door -9- School"`, both leave School at 25 minutes. Two walks in one option,
  `--walk "Door -1- Bakery, Park -1- School"`, put it at 2. Should a `--walk` that ends at a place
  that nothing else uses be reported?
- **The ticket's towpath is refused in a file that declares its places,** such as
  examples/alder-street.txt. This is the open question in NOTES.md.
- **A `place` row's spelling loses to an option's.** With `place 5 Elm Row` and `--home "5 elm row"`,
  the title is `Journeys from 5 elm row`. Rule 9 asks for that, but the ticket and README.md say that
  the file's spelling comes first.
- **A label with a leader can sit right beside another destination's dot.** Take the walks
  `Door -30- Bakery -2- School -3- Library` and `School -3- Market`, with all but Door as
  destinations. `School 32 min` is 12 pixels from Library's dot and 30 from its own. The leaders are
  right, but at a glance it names the wrong dot. 660 of the 5,000 towns had such a label.
- **A leader that goes out to the margin can strike through a label,** as NOTES.md allows. It did in
  25 of the 5,000 towns, one of them with only 13 destinations and most of its page empty.
- **Turkish capitals make a second place.** `Işık` and `IŞIK` don't match, though README.md says that
  case doesn't matter. With no `place` row, a 5-minute journey through there was listed as 20.
- **`--out` can replace the file if a filter has changed it on the way in,** as in
  `grep -v '^#' FILE | tmp/main - -o FILE`. The program can't tell that it's the same file.
- **A line with `color #ffffff` is drawn white on the near-white page,** as NOTES.md allows.

## 2027-01-08, second review, at 643a477

### What was tried
- 3,000 random towns, 2,129 of them with a close-up. Without the new options, each picture matched
  that of the program before the ticket (1f6db53), but for the added tags. `--home` and `--walk`
  gave the same bytes as the same rows in the file, and `place` rows changed nothing. The key, the
  colors, the tooltips and the number of signs agreed with the list, and no text was off the page.
  No wait's tag was plainly nearer to another line.
- Pages seen in Chromium, one of them with Hebrew, Arabic, Cyrillic, emoji and markup in its names.
- 20,000 damaged copies of the example, and about 40 ways to mistype an arrow. Nothing panicked, and
  every SVG from those copies was well formed.
- `--out` to a link, a dangling link, a named pipe, an open descriptor of the input, and a file that
  can't be written in full. The input was never changed, and a failed save left the old picture.
- 2,000 destinations crowded by a distant one, 2,000 lines from one stop, and a journey on 5,000
  lines. The slowest run took 2 s.

### Bugs, worst first
**1. A mistyped arrow with `mins`, `minutes` or `m` in it gives a wrong time, with no warning.** It
takes a file with no `place` row, such as `town.txt` above, and a good arrow in the same walk.

    tmp/main town.txt --list --walk "Door -5- Bakery - 4 mins - Mill -1- School"

- Right: a refusal. NOTES.md says that a name that "seems to have an arrow in it, such as `A-4-B` or
  `A - 4 - B`, is a mistake", and with `- 4 min -` it is. README.md only warns of a misspelt name
  and of minutes with no dashes. The walk that was meant takes 10 minutes.
- Seen: exit 0 and `School: 6 min`. A `walk` row does the same, and so do
  `Bakery - 4 minutes - Mill`, `Bakery-4m-Mill` and `Bakery ー4ー Mill`, with the Japanese long mark.

**2. A line with a short ride to a transfer has no tag, even on an empty page.** This one is slight,
since the key still names the line. Call this file `change.txt`:

    home Door
    walk Door -3- Bakery
    line Tram
      wait 5
      stops Bakery -1- Market
    line Bus
      wait 5
      stops Market -10- Work
    destination Work

- Right: a `Tram` tag. NOTES.md leaves a tag out "if there's no room beside it", and here the page
  is clear on both sides of the ride.
- Seen: only `Bus` is tagged. With `destination Bakery` added, `--close-up 8` tags the tram, which is
  only waited for there, but `--close-up 20`, which shows its ride too, doesn't.

### For the owner to decide
- **A stock color can be all but the same as another line's own.** In `change.txt`, give Bus
  `color #1a73c8`. Tram then gets `#1b74c4`, though nine other stock colors are free, and with
  bug 2 nothing tells the two apart. NOTES.md allows this, but here the program chose the clash.
- **A 1-minute walk at a transfer can be wholly hidden on an ordinary page.** Wait 5, ride 10, walk
  1, wait 5 and ride 20: the transfer's mark covers the walk and half of the stop before it.
  NOTES.md lets marks overlap if a destination is "very distant", but this one is at 41 minutes.
- **A long tag by a slanting ride can be nearer to another line than to its own.** It was in about
  30 of the 3,000 towns, at worst 23 pixels from its own and 5 from the other. Its color is right.

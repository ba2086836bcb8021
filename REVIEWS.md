# Reviews

## 2027-01-08, at 6db87d7

### What was tried
- 5,000 random towns, with loops, one-way hops, waits of 0, `--home`, `--walk` and `--close-up`.
  Every time, number of boardings and amount of walking matched an independent search. In the SVG,
  no branches crossed, and no label covered a branch, a mark or another label. With legs of up to
  4,294,967,295 minutes, the same towns gave no panic.
- Odd options and names: empty, repeated, starting with a dash, and with commas, `#`, markup or line
  breaks. Also CRLF, a file that's cut short or doubled, the program's own output as its input, and
  12 runs that save to one `--out` at once.
- 3,000 destinations in a star and along one line, a line of 200,000 stops, and a name of 200,000
  letters. The slowest run took 8 s.

Several cases below use this `town.txt`, in which School is 25 minutes away:

    home Door
    walk Door -5- Bakery -20- School
    destination School

### Bugs, worst first
**1. A line break that isn't a line feed gives a wrong time, with no warning.** Pasted text can have
these, though it's rare.

    tmp/main town.txt --list --walk "$(printf 'Door -1- Bakery\rPark -1- School')"

- Right: exit 2. NOTES.md says that a line break inside an option is refused, since it "could join
  two walks into a wrong one", and with `\n` it is. Read as two walks, they'd give 21 minutes.
- Seen: exit 0 and `School: 2 min`, by way of a made-up place, `Bakery Park`. A vertical tab, a form
  feed, U+0085 and U+2028 do the same.

In the file, such a break can lose a row, even if the places are declared:

    { cat town.txt; printf 'place Bakery\n# New path\rwalk Door -9- School\n'; } | tmp/main - --list

- Right: `School: 9 min` (rule 2), or a refusal, since an editor that honors the break shows the
  walk on a row of its own.
- Seen: exit 0 and `School: 25 min`. U+2028 does the same.

**2. With many destinations, a branch runs into the dot of a near place that it doesn't serve.**

    { printf 'home Door\nwalk Door -1- Corner -1- Bakery\nwalk Corner -8- School\n'
      printf 'walk Door -30- Center\ndestination Bakery\ndestination School\n'
      for n in $(seq 24); do printf 'walk Center -5- Shop %s\ndestination Shop %s\n' $n $n; done
    } | tmp/main - -o tmp/near.svg

- Right: the walk to School keeps clear of Bakery's dot. NOTES.md asks for 30 pixels around the
  ring, or else an equal share of it, up to a tenth. Only three branches reach this ring, and a
  tenth of it is 16 pixels.
- Seen: the walk passes 5.5 pixels from the center of a dot whose radius is 6, so the way to School
  seems to go by the bakery (rule 4). With one shop, at the same scale, the gap is 15 pixels. The
  rule was missed in 46 of the 5,000 towns, all with 16 destinations or more.

**3. A stop's name can be nearer the home's mark than its own.** This one is slight.

    home Door
    walk Door -1- Mill Lane
    line Bus
      wait 0
      stops Mill Lane -1- Market
    walk Market -20- Work
    destination Work

- Right: "A stop's name is nearest to its own mark, or has a leader to it" (NOTES.md), or it's left
  out.
- Seen: `Mill Lane` is 5.6 pixels from the home's mark and 8 from its own, with no leader. It
  happened in 10 of the 5,000 towns, in plain diagrams and overviews.

### For the owner to decide
- **With no `place` row, a slip in a `--walk` gives a wrong time, with no warning.** README.md names
  this gap for the file. With `town.txt`, `--walk "Door -9- Schol"` and a pasted row,
  `--walk "walk Door -9- School"`, both leave School at 25 minutes. Two walks in one option,
  `--walk "Door -1- Bakery, Park -1- School"`, put it at 2. Should a `--walk` that ends at a place
  that nothing else uses be reported?
- **The ticket's towpath is refused in a file that declares its places,** such as
  examples/alder-street.txt. This is the open question in NOTES.md.
- **A `place` row's spelling loses to an option's.** With `place 5 Elm Row` and `--home "5 elm row"`,
  the title is `Journeys from 5 elm row`. Rule 9 asks for that, but the ticket and README.md say that
  the file's spelling comes first.
- **A label with a leader can sit right beside another destination's dot.** Take the walks
  `Door -30- Bakery -2- School -3- Library` and `School -3- Market`, with all but Door as
  destinations. `School 32 min` is 12 pixels from Library's dot and 30 from its own. The leaders are
  right, but at a glance it names the wrong dot. 660 of the 5,000 towns had such a label.
- **A leader that goes out to the margin can strike through a label,** as NOTES.md allows. It did in
  25 of the 5,000 towns, one of them with only 13 destinations and most of its page empty.
- **Turkish capitals make a second place.** `Işık` and `IŞIK` don't match, though README.md says that
  case doesn't matter. With no `place` row, a 5-minute journey through there was listed as 20.
- **`--out` can replace the file if a filter has changed it on the way in,** as in
  `grep -v '^#' FILE | tmp/main - -o FILE`. The program can't tell that it's the same file.
- **A line with `color #ffffff` is drawn white on the near-white page,** as NOTES.md allows.

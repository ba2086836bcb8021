import ./declarations { Undeclared }

fn links_of(network: Network, links: [Link]) -> List<Text> {
  links.map(link => {
    arrow = if link.is_two_way { "-" } else { ">" }
    "{network.places.name(link.from)} -{link.minutes}{arrow} {network.places.name(link.to)}"
  })
}

fn mistake_in(text: Str) -> Mistake? {
  _ = read(text) catch Mistake(mistake) { return mistake }
  none
}

test "every kind of row is read" {
  network = read("""
    # A comment
    home 12-14 Alder Street, Flat #4

    walk 12-14 Alder Street, Flat #4 -4- Mill Lane -2> Park - North Gate
    line Tram 2
      wait 0
      color #D7263d
      stops Mill Lane -3- Market
      stops Market -5> School
    line Bus
      stops School -9- Market
      wait 7
    destination School
    destination Market
    """)

  expect network.places.name(network.home) == "12-14 Alder Street, Flat #4"
  expect links_of(network, network.walks)
    == ["12-14 Alder Street, Flat #4 -4- Mill Lane", "Mill Lane -2> Park - North Gate"]
  expect network.lines.map(line => "{line.name} {line.wait}") == ["Tram 2 0", "Bus 7"]
  expect network.lines[0].color == 0xd7263d and network.lines[1].color is none
  expect links_of(network, network.lines[0].hops) == ["Mill Lane -3- Market", "Market -5> School"]
  expect network.destinations.map(place => copy network.places.name(place)) == ["School", "Market"]
}

test "a name is the same whatever its case, its spacing and how its accents were typed" {
  network = read("\u{feff}home Café Row\r\nwalk CAFE\u{301}\t row -1- Pool\r\ndestination pool")
  expect network.places.names == ["Café Row", "Pool"]
}

test "Turkish ı and I are different letters" {
  expect read("home Işık\ndestination IŞIK").places.names == ["Işık", "IŞIK"]
}

test "a mistake is reported with its row" {
  (rows, message) = each(
    ("bus 4", "expected home, place, walk, line, wait, color, stops or destination, but found bus"),
    ("home B", "there's already a home"),
    ("destination a", "A is already a destination"),
    ("destination", "a name is missing"),
    ("destination B\u{1b}", "a name has a control character in it"),
    ("place", "a name is missing"),
    ("place \u{200e}", "a name is missing"),
    ("line L\nwait 1\nstops A -1- B\nplace B\nstops B -1- C", "stops belongs under a line"),
    ("walk A B", "expected places with minutes between them, as in A -4- B"),
    ("walk A -4-", "a name is missing"),
    ("walk -4- A", "a name is missing"),
    ("walk A -4- -5- B", "a name is missing"),
    ("walk A -4- a", "A is linked to itself"),
    ("walk A -0- B", "a walk or a ride takes at least 1 minute"),
    ("walk A -2.5- B", "expected a whole number of minutes"),
    ("walk A --2- B", "expected a whole number of minutes"),
    ("walk A -4294967296- B", "that's too many minutes"),
    ("walk A -1- B -4 C", "expected minutes as -4-, or as -4> for one way, but found -4"),
    ("walk A -1- B <4- C", "expected minutes as -4-, or as -4> for one way, but found <4-"),
    ("walk A -1- B-4- C", "expected minutes as -4-, or as -4> for one way, but found B-4-"),
    ("wait 3", "wait belongs under a line"),
    ("line L\nwait 1\nstops A -1- B\nwalk A -1- B\nstops B -1- C", "stops belongs under a line"),
    ("line L\nwait 1\nstops A -1- B\nline l", "there's already a line called l"),
    ("line L\nwait -1", "expected a whole number of minutes"),
    ("line L\nwait 1\nwait 2", "L already has a wait"),
    ("line L\ncolor red", "expected a color like #d7263d"),
    ("line L\ncolor #fff", "expected a color like #d7263d"),
    ("line L\ncolor #000000\ncolor #111111", "L already has a color"),
    ("line L\nstops A -1- B\nstops A -1- C", "these stops have to go on from B"),
  )

  text = "home A\ndestination A\n{rows}"
  expect mistake_in(text) == Mistake { source: :row(text.lines().size), message }
}

test "what the file leaves out is reported" {
  expect read("") fails Mistake { source: :file, message: "there's no home" }
  expect read("home A") fails Mistake { source: :file, message: "there's no destination" }
  expect read("home A\ndestination A\nline L\nstops A -1- B") fails Mistake {
    source: :row(3),
    message: "L has no wait",
  }

  expect read("home A\ndestination A\nline L\nwait 1") fails Mistake {
    source: :row(3),
    message: "L has no stops",
  }
}

test "an arrow that's run into its names is refused" {
  text = "home A\nline L\nwait 1\nstops A -1- Mill Lane-9-Market -1- C\ndestination C"
  expect mistake_in(text) == Mistake {
    source: :row(4),
    message: "Mill Lane-9-Market seems to have an arrow in it, so write that as in A -4- B",
  }
}

// The minutes of each link, or none if the file is refused at this row.
fn minutes_read(text: Str, row: Int) -> List<u32>? {
  network = read(text) catch Mistake(mistake) {
    expect mistake.source == :row(row)
    return none
  }

  (network.walks + network.lines.flat_map(line => copy line.hops)).map(link => link.minutes)
}

test "however an arrow is typed, its minutes are counted or its row is refused" {
  (from, to) = each(("Mill Lane", "Market"), ("Pier 1", "2 Elm Row"))
  dash = each("-", "--", "–", "—", "−", "－")
  head = each(dash, ">", "{dash}>", "→")
  minutes = each("4", "４", "4.0", "4 min")
  (outside, inside) = (each("", " "), each("", " "))
  chain = "A -1- {from}{outside}{dash}{inside}{minutes}{inside}{head}{outside}{to} -2- Z"
  for rows in ["\n\nwalk {chain}", "line L\nwait 1\nstops {chain}"] {
    if minutes_read("home A\n{rows}\ndestination Z", 4) is some(counted) {
      expect counted == [1, 4, 2]
    }
  }
}

fn is_taken_for_a_place(name: Str) -> Bool {
  minutes_read("home A\nwalk A -1- {name} -2- Z\ndestination Z", 2) is not none
}

test "a number with a unit seems to be an arrow just where a bare number does" {
  unit = each("m", "min", "mins", "minute", "minutes", "M", "Mins", "MINUTES", "ｍｉｎ")
  minutes = "4{each("", " ")}{unit}{each("", ".")}"
  for before in ["", "B ", "B", "B-", "B - ", "B –", "B <", "Pier 1 — ", "B - 2.", "B 9 m - "] {
    for after in ["", " C", "-C", "- C", " - C", " –C", "> C", " > C", "→ C", "-", "-2 Elm Row"] {
      expect is_taken_for_a_place("{before}{minutes}{after}")
        == is_taken_for_a_place("{before}4{after}")
    }
  }
}

test "a name with a number and a unit is meant if it counts as declared" {
  name = each("Pool - 25 m - Indoor", "Pool-25m-Indoor", "Pool 25 mins> Indoor")
  rows = each("home {name}", "home A\ndestination {name}", "home A\nplace {name}")
  expect minutes_read("walk A -1- {name} -2- Z\n{rows}\ndestination Z", 1) == [1, 2]
}

test "an arrow with a part missing is refused" {
  arrow = each("--", "->", "<->", "→", "-l-", "-?>", "–4", "4–", "<4")
  expect minutes_read("home A\nwalk A -1- B {arrow} C -2- Z\ndestination Z", 2) is none
}

test "a name can have dashes and numbers" {
  name = each(
    "12-14 Alder Street",
    "Park – North Gate",
    "Route 5 - 42nd St - East",
    "Stoke-on-Trent",
    "Kinder- und Jugendhaus",
    "I-5 Exit 2",
    "Oshiage <Skytree>",
    "Calle 10 #5-51",
    "Shop - 4 Mill - East",
    "Shop - 4 M Street - East",
    "Studio - 40m2 - East",
    "Gate - M - East",
  )
  expect minutes_read("home A\nwalk A -1- {name} -2- Z\ndestination Z", 2) == [1, 2]
}

test "the address of the home or a destination can even look like a chain" {
  name = each("4-12-10 Jingumae", "A-12-3 Jalan Ampang")
  expect minutes_read("walk {name} -1- Z\nhome {name}\ndestination Z", 1) == [1]
  expect minutes_read("walk A -1- {name}\nhome A\ndestination {name}", 1) == [1]
}

test "a name that was pasted with a direction mark is still the same place" {
  network = read("home A\nwalk A -30- School\nwalk A -3- School\u{200e}\ndestination School")
  expect network.places.names == ["A", "School"]
}

// The walks and hops, or none if the file is refused.
fn links_read(text: Str) -> List<Link>? {
  network = read(text) catch _ { return none }
  network.walks + network.lines.flat_map(line => copy line.hops)
}

const invisibles = [
  "\u{ad}",
  "\u{200b}",
  "\u{200d}",
  "\u{200e}",
  "\u{202c}",
  "\u{fe0f}",
  "\u{feff}",
]

test "an invisible character anywhere in a file leaves it the same, or has it refused" {
  text =
    "home A\nwalk A -9- Elm Row -4- B -1- C\nline L\nwait 1\nstops A -3- Elm Row\ndestination C"
  invisible = each(invisibles)
  at = each(0..=text.size)
  if links_read("{text[..at]}{invisible}{text[at..]}") is some(links) {
    expect links == links_read(text)
  }
}

test "names are the same whatever invisible characters they have" {
  mark = each(invisibles)
  name = each("{mark}Elm Row", "El{mark}m Row", "Elm {mark} Row", "Elm Row{mark}", "Elm Row {mark}")
  expect read("home Elm Row\ndestination {name}").places.names == ["Elm Row"]
  expect read("home {name}\ndestination Elm Row").places.names == [name]
  expect mistake_in("line Elm Row\nwait 1\nstops A -1- B\nline {name}")?.source == :row(4)
}

test "invisible characters neither make a name nor hide an arrow" {
  mark = each(invisibles)
  expect mistake_in("home {mark}") == Mistake { source: :row(1), message: "a name is missing" }
  expect minutes_read("home A\nwalk A -1- B {mark}-{mark}4-{mark} C -2- Z\ndestination Z", 2)
    is none
}

const apostrophes = ["'", "‘", "’"]

fn any_spelling() -> Text { "{each(apostrophes)}t King{each(apostrophes)}s" }

test "names are the same whichever apostrophes they have, and are shown as first spelled" {
  (first, later) = (any_spelling(), any_spelling())
  text = each(
    "home {first}\ndestination {later}",
    "destination {first}\nhome {later}",
    "home {first}\nwalk {later} -1- B\ndestination B",
    "line L\nwait 1\nstops {first} -1- B\nhome B\ndestination {later}",
  )
  expect read(text).places.names.filter(name => name != "B") == [first]
  expect mistake_in("line {first}\nwait 1\nstops A -1- B\nline {later}")?.source == :row(4)
}

test "an apostrophe still counts as part of a name" {
  name = "King{each(apostrophes)}s"
  expect read("home Kings\ndestination {name}").places.names == ["Kings", name]
}

const every_kind_of_row = [
  "home Apt #4",
  "place Mill Lane",
  "walk Apt #4 -2- Mill Lane",
  "line Bus 4",
  "wait 5",
  "color #d7263d",
  "stops Mill Lane -6> School",
  "destination School",
]

test "a # that stands alone is a mistake, anywhere in any kind of row" {
  var rows = every_kind_of_row.map(row => copy row)
  at = each(0..rows.size)
  words = every_kind_of_row[at].words().list()
  cut = each(1..=words.size)
  note = each(" #", " # by the park", "\t#\t-1- Park", "\u{a0}#\u{a0}new", " \u{200e}#\u{fe0f} new")
  rows[at] = "{words[..cut].join(" ")}{note} {words[cut..].join(" ")}"
  expect mistake_in(rows.join("\n"))
    == Mistake { source: :row(at + 1), message: "a note needs a row of its own" }
}

test "a note on a row of its own changes nothing, wherever it is" {
  var rows = every_kind_of_row.map(row => copy row)
  rows.insert(each(0..=rows.size), each("#", "# a # b", "  #walk Apt #4 -1- School # later"))
  expect links_read(rows.join("\n")) is some(links)
    and links == links_read(every_kind_of_row.join("\n"))
}

test "a declaration compares as other names do, and isn't shown" {
  name = each("KING'S CAFE\u{301}", "king’s \t café", "King‘s Café\u{200e}")
  network = read("\u{feff}place {name}\nhome A\nwalk A -1- King's Café -1- Z\ndestination Z")
  expect network.places.names == ["A", "King's Café", "Z"]
}

fn undeclared_in(text: Str) -> List<Mistake> {
  _ = read(text) catch Undeclared(names) { return names.mistakes }
  []
}

fn undeclared(row: Int, name: Str) -> Mistake {
  Mistake { source: :row(row), message: "{name} isn't a declared place" }
}

test "an undeclared name is given once, as first spelled, even if it seems to hide an arrow" {
  text = "home A\nwalk A -1- Pier -1- B-9-C\nwalk PIER -1- Elm -1- b-9-c\ndestination A\nplace A"
  expect undeclared_in(text)
    == [undeclared(2, "Pier"), undeclared(2, "B-9-C"), undeclared(3, "Elm")]
}

test "a declared name is meant, however much it looks like a mistyped arrow" {
  name =
    each("A-4-B", "A - 4 - B", "A –4– B", "A -> B", "Level -1", "-2", "Hall -B1- East", "Exit 4>")
  chain = "A -1- {name} -2> Z"
  text = "home A\ndestination Z\n{each("\n\nwalk", "line L\nwait 1\nstops")} {chain}"
  expect minutes_read(text, 5) is none
  expect minutes_read("{text}\nplace {name}", 5) == [1, 2]
  expect read("place {name}\n{text}").places.names == ["A", "Z", name]
}

test "a mistyped arrow is still refused when the places on both sides are declared" {
  text =
    "home A\nwalk A -1- B {each("-4", "4>", "<4-", "-2.5-")} C\ndestination C\nplace B\nplace C"
  expect minutes_read(text, 2) is none
}

test "a real arrow joins two places, whatever is declared" {
  text = "home A\nwalk A -1- B -9- C -1- Z\ndestination Z\nplace B -9- C"
  expect undeclared_in(text) == [undeclared(2, "B"), undeclared(2, "C")]
  expect minutes_read("{text}\nplace B\nplace C", 2) == [1, 9, 1]
}

fn line_in_two_rows(end: Str, start: Str) -> Text {
  "home A\nplace B\nplace C\nline L\nwait 1\nstops A -1- {end}\nstops {start} -1- Z\ndestination Z"
}

test "a slip where two rows of stops meet is reported with the other undeclared names" {
  (end, start, row) = each(("Bee", "B", 6), ("B", "Bee", 7))
  expect undeclared_in(line_in_two_rows(end, start) + "\nwalk Z -1- Sea")
    == [undeclared(row, "Bee"), undeclared(9, "Sea")]
}

test "rows of stops have to meet even if their places are declared" {
  expect mistake_in(line_in_two_rows("B", "C") + "\nline M\nwait 1\nstops A -1- C\nstops B -1- Z")
    == Mistake { source: :row(7), message: "these stops have to go on from B" }
}

const example: [u8] = embed "../examples/alder-street.txt"

test "the example is accepted, and a slip in any of its walks' or stops' names is reported" {
  text = example.utf8() else panic("the example is text")
  rows = text.lines()
  expect read(text) succeeds
  for at, row in rows {
    words = row.words().list()
    if words.first() is not some("walk" | "stops") { continue }
    for end in 2..=words.size {
      if words.get(end) is some(next) and not next.starts_with("-") { continue }
      start = (words[..end].find_last_where(word => word.starts_with("-")) else 0) + 1
      var slipped = rows.map(each => copy each)
      slipped[at] = "{words[..end].join(" ")}e {words[end..].join(" ")}"
      expect undeclared_in(slipped.join("\n"))
        == [undeclared(at + 1, "{words[start..end].join(" ")}e")]
    }
  }
}

test "a name is spelled as in the file, then --home, then each --walk, and never as declared" {
  text = "{each("", "place LOCK\nplace TOWPATH\nplace DOOR")}\ndestination King's Café"
  walks: List<Text> = ["door -1- Towpath -1- KING’S CAFE\u{301}", "towpath -1- Lock -1- DOOR"]
  expect read(text, Listing { home: " Door ", walks }).places.names
    == ["King's Café", "Door", "Towpath", "Lock"]
}

test "a name in a --walk can look like a chain or an arrow just where one in a row can" {
  walks: List<Text> = ["4-12-10 Jingumae -1- Level -1 -2> Z"]
  listing = Listing { home: "4-12-10 Jingumae", walks }
  expect read("destination Z\nplace Level -1", listing).walks.map(walk => walk.minutes) == [1, 2]
  expect read("destination Z", listing) fails Mistake { source: :option("--walk"), .. }
}

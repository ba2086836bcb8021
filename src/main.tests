// These tests run the real main on a simulated machine. They're grouped by subject.
import server/scenarios { CommandResult, read_file, run_command, write_file }
import ./towns { Rim, Spot, Town }

// The machine's disk has `town` in a file of that name.
fn with_town_file(scene: fn()) {
  scenarios.run(main, autostart: false, files: [("town", town)], scene)
}

// Runs the command on a machine of its own, with `file` as its standard input. The options are
// quoted as in a shell.
fn run_on(file: [u8], options: Str = "") -> CommandResult {
  var outcome = CommandResult {}
  with_town_file(() => { outcome = run_command("- {options}", input: file) })
  outcome
}

fn list(file: Str, options: Str = "") -> CommandResult { run_on(file, "--list {options}") }

// Both files give the same picture and the same list. Returns the exit codes for the `usual` one.
fn checked_same_answers(usual: Str, other: Str) -> List<Int> {
  var exit_codes = List<Int>()
  with_town_file(() => {
    for command in ["-", "- --list"] {
      expected = run_command(command, input: usual)
      expect run_command(command, input: other) == expected
      exit_codes.push(expected.exit_code)
    }
  })

  exit_codes
}

fn printed(stdout: Str) -> CommandResult { CommandResult { stdout } }

fn refusal(exit_code: u8, message: Str) -> CommandResult {
  CommandResult { exit_code, stderr: "journeys: {message}\n" }
}

// One neighborhood, with no home of its own.
const streets = """
  walk Mill Lane -2- Bakery
  walk Mill Lane -12- Bridge
  walk Market -2> School
  line Tram 2
    wait 4
    color #d7263d
    stops Mill Lane -5- Bridge -2- Market -6- Harbor
  destination Bakery
  destination School
  destination Harbor

  """

const town = "home 1 Elm Row\nwalk 1 Elm Row -3- Mill Lane\n{streets}"

const town_journeys = """
  Bakery: 5 min
     5  walk to Bakery

  School: 16 min
     3  walk to Mill Lane
     4  wait for Tram 2
     7  ride Tram 2 to Market
     2  walk to School

  Harbor: 20 min
     3  walk to Mill Lane
     4  wait for Tram 2
    13  ride Tram 2 to Harbor

  """

const by_the_bakery = "home Door\nwalk Door -5- Bakery -20- School\ndestination School\n"

// ---- The list and the picture -------------------------------------------------------------------

// It adds a transfer to the town.
const ferry = "line Ferry\nwait 10\nstops Harbor -12- Work\ndestination Work\n"

test "the journeys are listed" with scenarios {
  with_town_file(() => { expect run_command("town --list") == printed(town_journeys) })
  to_work = """
    Work: 42 min
       3  walk to Mill Lane
       4  wait for Tram 2
      13  ride Tram 2 to Harbor
      10  wait for Ferry
      12  ride Ferry to Work

    """
  expect list(town + ferry) == printed("{town_journeys}\n{to_work}")
}

test "the picture has each shared leg once, and is the same printed or saved" with scenarios {
  with_town_file(() => {
    write_file("town", town + ferry)
    drawn = run_command("town")
    expect drawn.exit_code == 0 and drawn.stdout.starts_with("<svg xmlns=")
    (drawing, _) = drawn.stdout.cut_text("<g id=\"key\">")
    counts = ["ring", "walk", "wait", "ride", "transfer", "destination"].map(
      kind => drawing.count("class=\"{kind}\"")
    )
    expect counts == [5, 3, 2, 4, 1, 4]

    expect run_command("town -o town.svg") == CommandResult {}
    expect read_file("town.svg") == drawn.stdout
  })
}

test "a name can't add markup to the picture" with scenarios {
  name = "<b>R&D</b>"
  file = "home {name}\nline {name}\nwait 1\nstops {name} -5- {name}s\ndestination {name}s"
  picture = run_on(file).stdout
  expect picture.contains("&lt;b&gt;R&amp;D&lt;/b&gt;s</text>") and not picture.contains("<b>")
}

// ---- Refusals, and sparing the input ------------------------------------------------------------

test "a mistake in the file exits with 1, and a file that can't be read with 2" with scenarios {
  expect run_on("home A\nwalk A -x1- B") == refusal(1, "row 2: expected a whole number of minutes")
  expect run_on("") == refusal(1, "there's no home")
  expect run_on([0xff]) == refusal(1, "the file isn't UTF-8 text")
  with_town_file(() => {
    expect run_command("x") == refusal(2, "\"x\": no such file or folder")
  })
}

test "every destination that can't be reached is named" with scenarios {
  file = "{town}\nwalk Hill -2> Market\ndestination Hill\ndestination Scool"
  expect run_on(file) == refusal(1, "there's no way from home to Hill, or to Scool")
}

test "a refused run leaves the files as they were" with scenarios {
  with_town_file(() => {
    expect run_command("town -o ./town") == refusal(2, "--out would overwrite the input")
    expect run_command("- -o town", input: "") == refusal(1, "there's no home")
    expect read_file("town") == town
  })
}

test "--out doesn't replace the file that came in on standard input" with scenarios {
  with_town_file(() => {
    expect run_command("- -o town", input: town) == refusal(2, "--out would overwrite the input")
    expect read_file("town") == town
  })
}

// ---- Names, notes and mistyped arrows -----------------------------------------------------------

test "a pasted curly apostrophe doesn't lose a stop" with scenarios {
  file = """
    home Home
    walk Home -2- King's Cross
    walk Home -30- School
    line Bus 4
      wait 3
      stops King’s Cross -4- School
    destination School
    destination King‘s Cross
    """
  listed = """
    School: 9 min
       2  walk to King's Cross
       3  wait for Bus 4
       4  ride Bus 4 to School

    King's Cross: 2 min
       2  walk to King's Cross

    """
  expect list(file) == printed(listed)
}

test "a note after a row is refused, and doesn't lose its walk" with scenarios {
  file = "home Home\nwalk Home -3- School # by the park\nwalk Home -30- School\ndestination School"
  expect list(file) == refusal(1, "row 2: a note needs a row of its own")
}

test "comment rows, colors and names can have a #" with scenarios {
  file = """
    # Checked in May # twice
    home Apt #4
    walk Apt #4 -2- Bay #7
    line Bus 4
      # off-peak
      wait 5
      color #d7263d
      stops Bay #7 -6- School
    destination School
    """
  listed = """
    School: 13 min
       2  walk to Bay #7
       5  wait for Bus 4
       6  ride Bus 4 to School

    """
  expect list(file) == printed(listed)
}

test "a mistyped arrow with a unit is refused, in a row or a --walk" with scenarios {
  name = each("Bakery - 4 mins - Mill", "Bakery-4m-Mill", "Bakery-4M-Mill")
  walk = "Door -5- {name} -1- School"
  message = "{name} seems to have an arrow in it, so write that as in A -4- B"
  expect list("{by_the_bakery}walk {walk}\n") == refusal(1, "row 4: {message}")
  expect list(by_the_bakery, "--walk '{walk}'") == refusal(2, "--walk: {message}")
}

test "a destination's name can have a number and a unit between dashes" with scenarios {
  file = """
    home Door
    line Bus
      wait 3
      stops Route 5 - 42nd St - East -7- Pool - 25 m - Indoor
    destination Pool - 25 m - Indoor
    """
  listed = """
    Pool - 25 m - Indoor: 12 min
       2  walk to Route 5 - 42nd St - East
       3  wait for Bus
       7  ride Bus to Pool - 25 m - Indoor

    """
  expect list(file, "--walk 'Door -2- Route 5 - 42nd St - East\r'") == printed(listed)
}

// ---- Line breaks --------------------------------------------------------------------------------

test "a lone carriage return ends a comment" with scenarios {
  expect list("{by_the_bakery}place Bakery\n# New path\rwalk Door -9- School\n")
    == printed("School: 9 min\n   9  walk to School\n")
}

test "a file can mix every kind of line break" with scenarios {
  file = "home Door\r\nwalk Door -1- Bakery\rwalk Door -2- Bridge\u{2028}walk Bridge -9- Bakery\n"
    + "# The tram\u{85}line Tram\u{b}  wait 4\u{c}  stops Bridge -6- School\u{2029}"
    + "destination Bakery\ndestination School\r"
  listed = """
    Bakery: 1 min
       1  walk to Bakery

    School: 12 min
       2  walk to Bridge
       4  wait for Tram
       6  ride Tram to School

    """
  expect list(file) == printed(listed)
}

test "each line break counts once in a row's number" with scenarios {
  file = "home Door\r\ndestination School\r\n# Checked in May\r"
    + "walk Door -5- School\u{2028}walk School -0- Park\n"
  expect list(file) == refusal(1, "row 5: a walk or a ride takes at least 1 minute")
}

test "a pasted line break in an option is refused" with scenarios {
  expect list(by_the_bakery, "--walk 'Door -1- Bakery\rPark -1- School'")
    == refusal(2, "--walk: there's a line break in it")
  expect list(by_the_bakery, "--home '5 Elm\u{2028}Row' --walk '5 Elm Row -2- Bakery'")
    == refusal(2, "--home: there's a line break in it")
}

table LineBreak       | text: Str {
  crlf                | "\r\n"
  carriage_return     | "\r"
  vertical_tab        | "\u{b}"
  form_feed           | "\u{c}"
  next_line           | "\u{85}"
  line_separator      | "\u{2028}"
  paragraph_separator | "\u{2029}"
  line_feed           | "\n"
}

test "whichever line break ends each row, the answer is the same" (
  generated: Town,
  breaks: [LineBreak; 8],
  has_mistake: Bool,
) with scenarios {
  rows = "# A note\n \n{generated.full_file()}{if has_mistake { "walk P0" } else { "" }}".lines()
  var file = ""
  for at, row in rows { file.add("{row}{breaks[at % breaks.size].text}") }
  _ = checked_same_answers(rows.join("\n"), file)
}

test "each line break acts as a line feed, anywhere in a file or an option" with scenarios {
  inputs = ["place A\n# B\nwalk A -2- C\ndestination C", " D E ", " D E -1- A "]
  (changed, line_break) = (each(0..inputs.size), each(LineBreak.all))
  for at in 0..=inputs[changed].size {
    [actual, expected] = [line_break.text, "\n"].map(added => {
      var texts = inputs.map(input => copy input)
      texts[changed].insert(at, "{added} ")  // The space keeps a CR from joining an LF.
      list(texts[0], "--home '{texts[1]}' --walk '{texts[2]}'")
    }) else panic("there are two runs")

    expect actual == expected
  }
}

test "line breaks at either end of an option are ignored" with scenarios {
  end = each(LineBreak.all).text
  expect list(by_the_bakery, "--home '{end}Gate{end}' --walk '{end}Gate -9- School{end}'")
    == printed("School: 9 min\n   9  walk to School\n")
}

// ---- Declared places ----------------------------------------------------------------------------

test "a misspelt place is refused once the places are declared" with scenarios {
  file = """
    place Mill Lane
    home Home
    walk Home -2- Mill Lane
    walk Home -30- School
    line Bus 4
      wait 3
      stops Mill Ln -4- School
    destination School
    """
  expect list(file) == refusal(1, "row 7: Mill Ln isn't a declared place")
  with_town_file(() => {
    expect run_command("- -o town.svg", input: file).exit_code == 1
      and read_file("town.svg") is none
  })
}

test "every undeclared name is given, ahead of any destination that can't be reached"
    with scenarios {
  file = """
    home A
    place B
    place C
    line Tram
      wait 1
      stops A -1- B 9 C -1- D
    walk D -2- Scool
    destination D
    destination School
    """
  stderr = """
    journeys: row 6: B 9 C isn't a declared place
    journeys: row 7: Scool isn't a declared place

    """
  expect list(file) == CommandResult { exit_code: 1, stderr }
}

test "a place can be declared late, twice, in capitals or for nothing" with scenarios {
  file = """
    place MILL LANE
    home Home
    walk Home -2- Mill Lane
    walk Home -30- School
    line Bus 4
      wait 3
      stops mill lane -1- Bridge -3- School
    place Bridge
    place Bridge
    place School
    place Old Quarry
    destination School
    """
  listed = """
    School: 9 min
       2  walk to Mill Lane
       3  wait for Bus 4
       4  ride Bus 4 to School

    """
  expect list(file) == printed(listed)
}

test "a declared stop can seem to hold an arrow" with scenarios {
  file = """
    home Home
    place Ginza-1-chome
    walk Home -4- Ginza-1-chome
    line Yurakucho
      wait 3
      stops Ginza-1-chome -6- Toyosu
    destination Toyosu
    """
  listed = """
    Toyosu: 13 min
       4  walk to Ginza-1-chome
       3  wait for Yurakucho
       6  ride Yurakucho to Toyosu

    """
  expect list(file) == printed(listed)
}

// A `place` row, and a number that picks where it goes.
data Declaration { spot: Spot, at: u8 }
type Declarations = List<Declaration> where 1 <= it.size <= 12

// The names are in lower case, so that it shows if a declaration's spelling gets out.
fn with_declarations(file: Str, declarations: [Declaration]) -> Text {
  var rows = file.lines().map(row => copy row)
  for declaration in declarations {
    var at = Int(declaration.at) % (rows.size + 1)
    while rows.get(at) is some(row) and row.cut(' ').0 is "wait" | "stops" { at += 1 }
    rows.insert(at, "place p{declaration.spot}")
  }

  rows.join("\n")
}

// What standard error should say of a generated file, in which each name is one word such as P3.
fn expected_complaints(file: Str, allowed: [Int]) -> Text {
  var known = allowed.map(spot => "P{spot}"), complaints = ""
  for index, row in file.lines() {
    if row.cut(' ').0 is not "walk" | "stops" { continue }
    for word in row.words() {
      if not word.starts_with("P") or known.has(word) { continue }
      known.push(word)
      complaints.add("journeys: row {index + 1}: {word} isn't a declared place\n")
    }
  }

  complaints
}

test "declaring refuses just the undeclared names, and otherwise changes nothing" (
  generated: Town,
  goal: Spot,
  declarations: Declarations,
) with scenarios {
  plain = generated.file([Int(goal)])
  declared = with_declarations(plain, declarations)
  stderr = expected_complaints(declared, declarations.map(each => Int(each.spot)) + [0, Int(goal)])
  if stderr.is_empty() {
    _ = checked_same_answers(plain, declared)
  } else {
    expect run_on(declared) == CommandResult { exit_code: 1, stderr }
    expect list(declared) == CommandResult { exit_code: 1, stderr }
  }
}

test "a town's picture and list are the same with all its places declared" (
  generated: Town,
  positions: [u8; 7],
) with scenarios {
  plain = generated.full_file()
  declarations = List.filled_by(7, spot => Declaration { spot, at: positions[spot] })
  expect checked_same_answers(plain, with_declarations(plain, declarations)) == [0, 0]
}

test "the order of declarations settles no tie and moves no branch" with scenarios {
  plain = """
    home P0
    walk P0 -2- P1 -2- P3
    walk P0 -2- P2 -2- P3
    walk P0 -2- P4
    destination P3
    destination P4
    """
  spots: [Spot; 5] = each([0, 1, 2, 3, 4], [4, 3, 2, 1, 0], [2, 4, 1, 3, 0])
  declarations = spots.map(spot => Declaration { spot, at: 0 })
  expect checked_same_answers(plain, with_declarations(plain, declarations)) == [0, 0]
}

// ---- --home -------------------------------------------------------------------------------------

test "--home starts the journeys at one of the file's places" with scenarios {
  listed = """
    Bakery: 0 min

    School: 15 min
       2  walk to Mill Lane
       4  wait for Tram 2
       7  ride Tram 2 to Market
       2  walk to School

    Harbor: 19 min
       2  walk to Mill Lane
       4  wait for Tram 2
      13  ride Tram 2 to Harbor

    """
  file = each(streets, town)
  expect list(file, "--home BAKERY") == printed(listed)
  picture = run_on(file, "--home BAKERY").stdout
  expect picture.count(">Journeys from Bakery<") == 2 and not picture.contains("Elm Row")
}

test "--home changes nothing if it names the file's home" with scenarios {
  format = each("", "--list", "--close-up 10")
  with_town_file(() => {
    plain = run_command("town {format}")
    expect plain.exit_code == 0 and run_command("town --home ' 1  ELM row' {format}") == plain
  })
}

test "the file's home is somewhere on the way, and is still a name that's meant" with scenarios {
  name = each("1 Elm Row", "4-12-10 Jingumae")
  file =
    "{each("", "place Park")}\nhome {name}\nwalk 2-1-1 Ginza -1- {name} -3- Shop\ndestination Shop"
  expect list(file, "--home '2-1-1 Ginza'") == printed("Shop: 4 min\n   4  walk to Shop\n")
}

test "a --home that leads nowhere reaches no destination" with scenarios {
  expect list(town, "--home '5 Elm Row'")
    == refusal(1, "there's no way from home to Bakery, or to School, or to Harbor")
}

test "a --home that can't be read exits with 2, and names the option" with scenarios {
  (name, message) = each(
    ("", "a name is missing"),
    (" ", "a name is missing"),
    ("\u{200b}\u{a0}", "a name is missing"),
    ("Bakery\u{1b}", "a name has a control character in it"),
    ("Bakery # for now", "a # can't stand alone in it"),
    ("Bakery\nwalk Bakery -1- School", "there's a line break in it"),
  )
  file = each(streets, town)
  expect list(file, "--home '{name}'") == refusal(2, "--home: {message}")
}

test "--home excuses no mistake in the file" with scenarios {
  expect list("home A\n{town}", "--home Bakery") == refusal(1, "row 2: there's already a home")
  expect list("place Mill Lane\nplace Market\n{town}", "--home Bakery")
    == refusal(1, "row 6: Bridge isn't a declared place")
}

// ---- --walk -------------------------------------------------------------------------------------

test "a new home is joined to the file by a --walk" with scenarios {
  expect list(streets, "--home '5 Elm Row' --walk '5 Elm Row -3- Mill Lane'")
    == printed(town_journeys)
}

const ninth_door =
  "--home '9 Elm Row' --walk '9 Elm Row -1- 1 Elm Row' --walk '9 Elm Row -2- Towpath -3> Bridge'"

const town_places = "place Mill Lane\nplace Bridge\nplace Market\n"

test "a --walk can pass through the file's home, or a place that the file doesn't use"
    with scenarios {
  listed = """
    Bakery: 6 min
       6  walk to Bakery

    School: 13 min
       5  walk to Bridge
       4  wait for Tram 2
       2  ride Tram 2 to Market
       2  walk to School

    Harbor: 17 min
       5  walk to Bridge
       4  wait for Tram 2
       8  ride Tram 2 to Harbor

    """
  file = each(town, "{town}{town_places}place Towpath")
  expect list(file, ninth_door) == printed(listed)
}

test "once the places are declared, a --walk can't bring in another" with scenarios {
  complaint = "--walk 2 of 2: Towpath isn't a declared place"
  expect run_on(town + town_places, ninth_door) == refusal(2, complaint)
  expect run_on("{town}place Mill Lane\nplace Market", ninth_door)
    == refusal(1, "row 4: Bridge isn't a declared place\njourneys: {complaint}")
}

test "a --walk needs no --home, and replaces none of the file's walks" with scenarios {
  listed = """
    Bakery: 5 min
       5  walk to Bakery

    School: 14 min
      14  walk to School

    Harbor: 20 min
       3  walk to Mill Lane
       4  wait for Tram 2
      13  ride Tram 2 to Harbor

    """
  options = "--walk '1 Elm Row -9- Mill Lane' --walk '1 elm row -14- SCHOOL'"
  expect list(town, options) == printed(listed)
}

test "a one-way --walk to the home doesn't lead away from it" with scenarios {
  expect list(town, "--home '5 Elm Row' --walk 'Mill Lane -3> 5 Elm Row'")
    == refusal(1, "there's no way from home to Bakery, or to School, or to Harbor")
}

test "a --walk that can't be read exits with 2, and the message says which" with scenarios {
  (walk, message) = each(
    ("5 Elm Row -0- Mill Lane", "a walk or a ride takes at least 1 minute"),
    ("", "expected places with minutes between them, as in A -4- B"),
    ("5 Elm Row -3-", "a name is missing"),
    ("-3- Bridge", "a name is missing"),
    ("5 Elm Row -3- 5 elm row", "5 Elm Row is linked to itself"),
    ("5 Elm Row <3- Bridge", "expected minutes as -4-, or as -4> for one way, but found <3-"),
    ("5 Elm Row -4294967296- Bridge", "that's too many minutes"),
    ("5 Elm Row -1- A-3-B", "A-3-B seems to have an arrow in it, so write that as in A -4- B"),
    ("5 Elm Row -3- Bridge # by the park", "a # can't stand alone in it"),
    ("5 Elm Row -3- Bridge\nMarket -1- School", "there's a line break in it"),
  )
  options = "--home '5 Elm Row' --walk '{walk}'"
  expect list(streets, options) == refusal(2, "--walk: {message}")
  expect list(streets, "{options} --walk '5 Elm Row -3- Mill Lane'")
    == refusal(2, "--walk 1 of 2: {message}")
}

// ---- One file for many listings -----------------------------------------------------------------

test "the last --home wins, and a name is shown as the file's stops spell it" with scenarios {
  file = """
    home 1 Elm Row
    place TOWPATH
    walk 1 Elm Row -3- School
    destination School
    destination Pool
    line Ferry
      wait 4
      stops Towpath -5- Pool
    """
  listed = """
    School: 4 min
       4  walk to School

    Pool: 12 min
       3  walk to Towpath
       4  wait for Ferry
       5  ride Ferry to Pool

    """
  options = "--home School --home '9 Elm Row' --walk '9 elm row -1- 1 elm row -2- towpath'"
  expect list(file, options) == printed(listed)
}

test "--home and --walk work with a close-up" with scenarios {
  listed = """
    == Within 10 min ==

    Harbor: 1 min
       1  walk to Harbor

    == To Bakery and 1 more ==

    Bakery: 20 min
       1  walk to Harbor
       4  wait for Tram 2
      13  ride Tram 2 to Mill Lane
       2  walk to Bakery

    School: 13 min
       1  walk to Harbor
       4  wait for Tram 2
       6  ride Tram 2 to Market
       2  walk to School

    """
  options = "--walk '2 quay street -1- Harbor' --home '2 Quay Street' --close-up 10"
  expect list(streets, options) == printed(listed)
  picture = run_on(streets, options).stdout
  expect picture.count("class=\"home\"") == 2
  expect picture.count(">Journeys from 2 Quay Street<") == 2
}

test "a listing leaves the file as it was, and nothing of it gets into the next" with scenarios {
  options = "--home '2 Quay Street' --walk '2 Quay Street -1- Harbor' --walk 'Mill Lane -1- School'"
  with_town_file(() => {
    drawn = run_command("town {options}")
    expect run_command("town {options} -o quay.svg") == CommandResult {}
    expect drawn.exit_code == 0 and read_file("quay.svg") == drawn.stdout
    expect run_command("town {options} -o town") == refusal(2, "--out would overwrite the input")
    expect read_file("town") == town
    expect run_command("town --list") == printed(town_journeys)
  })
}

// Takes the home out of a generated file, and each walk whose flag is set. Returns what's left, the
// options that make up for that, and the same as rows.
fn split_listing(file: Str, is_moved: [Bool]) -> (Text, Text, Text) {
  var rest = "", options = "--home P0", rows = "home P0\n"
  for at, row in file.lines()[1..] {
    if row.strip_prefix("walk ") is some(walk) and is_moved[at] {
      options.add(" --walk '{walk}'")
      rows.add("{row}\n")
    } else {
      rest.add("{row}\n")
    }
  }

  (rest, options, rows)
}

test "the times are the model's, from the chosen home and by all the walks" (
  generated: Town,
  is_moved: [Bool; 3],
  former_home: Spot?,
) with scenarios {
  (rest, options, _) = split_listing(generated.full_file(), is_moved)
  file = if former_home is some(spot) { "home P{spot}\n{rest}" } else { rest }
  listed = list(file, options).stdout
  expect listed.lines().filter(row => row.starts_with("P")).join("\n")
    == generated.least_costs().map((spot, cost) => "P{spot}: {cost.0} min").join("\n")
}

test "a listing is drawn as a copy of the file with its own rows would be" (
  generated: Town,
  is_moved: [Bool; 3],
  rim: Rim,
) with scenarios {
  (rest, options, rows) = split_listing(generated.full_file(), is_moved)
  expected = run_on(rest + rows, "--close-up {rim}")
  expect expected.exit_code == 0
  expect run_on(rest, "--close-up {rim} {options}") == expected
}

// ---- --close-up ---------------------------------------------------------------------------------

test "a close-up's list has the near journeys, and then each group under its sign" with scenarios {
  listed = """
    == Within 10 min ==

    Corner Shop: 2 min
       2  walk to Corner Shop

    Pharmacy: 3 min
       3  walk to Pharmacy

    Post Office: 4 min
       4  walk to Post Office

    Café Müller: 4 min
       4  walk to Café Müller

    Playground: 2 min
       2  walk to Playground

    Little Acorns Nursery: 4 min
       4  walk to Little Acorns Nursery

    St Mary's Primary School: 7 min
       7  walk to St Mary's Primary School

    Doctor's Surgery: 6 min
       6  walk to Doctor's Surgery

    == To Supermarket and 6 more ==

    Supermarket: 18 min
       3  walk to High Street stop
       6  wait for 12
       7  ride 12 to Retail Park
       2  walk to Supermarket

    Eastgate Academy: 22 min
       3  walk to High Street stop
       6  wait for 12
      11  ride 12 to Academy Gates
       2  walk to Eastgate Academy

    Infirmary: 25 min
       3  walk to High Street stop
       6  wait for 12
      16  ride 12 to Infirmary

    City Central: 44 min
       3  walk to High Street stop
       6  wait for 12
       4  ride 12 to Eastgate Station
       8  wait for Coast Line
      23  ride Coast Line to City Central

    Office: 54 min
       3  walk to High Street stop
       6  wait for 12
       4  ride 12 to Eastgate Station
       8  wait for Coast Line
      23  ride Coast Line to City Central
       0  wait for Tram
       7  ride Tram to Business Quarter
       3  walk to Office

    University: 51 min
       3  walk to High Street stop
       6  wait for 12
       4  ride 12 to Eastgate Station
       8  wait for Coast Line
      23  ride Coast Line to City Central
       0  wait for Tram
       3  ride Tram to Cathedral
       4  walk to University

    Airport: 69 min
       3  walk to High Street stop
       6  wait for 12
       4  ride 12 to Eastgate Station
       8  wait for Coast Line
      48  ride Coast Line to Airport

    == To Leisure Centre ==

    Leisure Centre: 19 min
       3  walk to High Street stop
       8  wait for 12A
       8  ride 12A to Leisure Centre

    """
  expect list(towns.wren_road, "--close-up 10") == printed(listed)
}

test "the home, and a destination on the rim, are near" with scenarios {
  file = """
    home Home
    walk Home -4- Shop -3- Library -1- Pool
    walk Home -8- Clinic
    destination Pool
    destination Library
    destination Clinic
    destination Home
    destination Shop
    """
  listed = """
    == Within 7 min ==

    Library: 7 min
       7  walk to Library

    Home: 0 min

    Shop: 4 min
       4  walk to Shop

    == To Pool ==

    Pool: 8 min
       8  walk to Pool

    == To Clinic ==

    Clinic: 8 min
       8  walk to Clinic

    """
  expect list(file, "--close-up 7") == printed(listed)
}

test "a leg that begins on the rim doesn't split a group, even a wait of 0" with scenarios {
  listed = """
    == Within 5 min ==

    Bakery: 2 min
       2  walk to Bakery

    == To Work and 3 more ==

    Work: 15 min
       5  walk to Square
       3  wait for Bus 4
       7  ride Bus 4 to Work

    Park: 9 min
       9  walk to Park

    Museum: 11 min
       5  walk to Square
       0  wait for Tram
       6  ride Tram to Museum

    School: 13 min
       5  walk to Square
       3  wait for Bus 4
       5  ride Bus 4 to School

    """
  expect list(towns.square, "--close-up 5") == printed(listed)
}

test "journeys that wait together up to the rim leave together" with scenarios {
  listed = """
    == Within 8 min ==

    Bakery: 2 min
       2  walk to Bakery

    == To Work and 1 more ==

    Work: 15 min
       5  walk to Square
       3  wait for Bus 4
       7  ride Bus 4 to Work

    School: 13 min
       5  walk to Square
       3  wait for Bus 4
       5  ride Bus 4 to School

    == To Park ==

    Park: 9 min
       9  walk to Park

    == To Museum ==

    Museum: 11 min
       5  walk to Square
       0  wait for Tram
       6  ride Tram to Museum

    """
  expect list(towns.square, "--close-up 8") == printed(listed)
}

test "a close-up changes nothing if no destination is near, or none is far" with scenarios {
  (minutes, format) = (each(1, 15, 120), each("", "--list"))
  plain = run_on(towns.square, format)
  expect plain.exit_code == 0
  expect run_on(towns.square, "--close-up {minutes} {format}") == plain
}

test "a close-up has to be a whole number of minutes from 1 to 120" with scenarios {
  value = each("0", "121", "-1", "2.5", "10.0", "1e1", "ten", "10m", "99999999999999999999", "")
  with_town_file(() => {
    refused = run_command("town --list --close-up {value}")
    expect refused.exit_code == 2 and refused.stdout == "" and refused.stderr.contains("close-up")
  })
}

test "a close-up's page has two diagrams, and is the same printed or saved" with scenarios {
  with_town_file(() => {
    expect run_command("- --close-up 10 -o page.svg", input: towns.wren_road) == CommandResult {}
    drawn = run_command("- --close-up 10", input: towns.wren_road).stdout
    expect read_file("page.svg") == drawn
    expect drawn.count("class=\"home\"") == 2 and drawn.count("class=\"title-text\"") == 1
  })
}

// ---- README.md ----------------------------------------------------------------------------------

const readme: [u8] = embed "../README.md"
const examples = embed "../examples/"

fn as_shown(text: Str) -> Text {
  text.lines().map(row => if row.is_empty() { "\n" } else { "    {row}\n" }).join("")
}

test "each command in README.md prints what's shown below it" with scenarios {
  page = readme.utf8() else panic("it's text")
  commands = page.lines().filter_map(row => row.strip_prefix("    $ tmp/main "))
  expect commands.size == 4
  with_town_file(() => {
    for (name, bytes) in examples { write_file("examples/{name}", bytes) }
    write_file("tmp/journeys.svg", "")
    expect page.contains(as_shown(read_file("examples/elm-row.txt") else panic("it's written")))
    for command in commands {
      outcome = run_command(command)
      expect outcome.exit_code == 0 and page.contains("{command}\n{as_shown(outcome.stdout)}\n")
    }
  })
}

// Reads the listing editor's file, and the options for one listing. README.md describes the format.
import system
import unicode
import ./arrows { Arrow }
import ./mistakes { Mistake, Source }
import ./network { Color, Line, Link, Network, PlaceId, Places, name_key }

// What the command line adds to the file for one run, as it was typed.
pub data Listing { home: Text? = none, walks: List<Text> = [] }

// Each name that should have been declared, where it's first used, in that order.
pub data Undeclared { mistakes: List<Mistake> }

pub fn read(text: Str, listing: Listing = Listing {}) -> Network {
  // Once a file declares any place, no other name gets past here.
  claim if succeeds and not keys_in_rows(text, "place").is_empty() {
    has_only(result, keys_in_rows(text, "place").union(former_home_keys(text, listing)))
  }

  // The home is the one that was chosen, whatever the file says.
  claim if succeeds and listing.home is some(name) {
    result.places.is_called(result.home, single_spaced(name))
  }

  declared = keys_in_rows(text, "place")
  var reader = Reader { declared }
  for index, row in rows_of(text) {
    reader.source = :row(index + 1)
    reader.read_row(unicode.words(row))
  }

  reader.close_line()
  reader.read_listing(listing)
  network = reader.finish()
  meant = declared.union(former_home_keys(text, listing))
  if declared.is_empty() {
    refuse_joined_names(network, meant, reader.first_uses)
  } else {
    refuse_undeclared(network, meant, reader.first_uses)
  }

  if reader.first_gap is some(gap) { fail gap }
  network
}

// Whether each place is the home, a destination or one of those that are declared.
spec fn has_only(network: Network, declared: Set<Text>) -> Bool {
  every place: PlaceId {
    if is_on_the_way(network, place) { declared.has(name_key(network.places.name(place))) }
  }
}

spec fn is_on_the_way(network: Network, place: PlaceId) -> Bool {
  network.places.has(place) and place != network.home and not network.destinations.has(place)
}

fn single_spaced(name: Str) -> Text { unicode.words(name).join(" ") }

fn rows_of(text: Str) -> List<Text> {
  with_line_feeds(text.trim_prefix("\u{feff}")).lines().map(row => copy row)
}

// Pasted text can have any of Unicode's line breaks.
fn with_line_feeds(text: Str) -> Text {
  unicode
    .split_where(text.replace("\r\n", "\n"), char => {
      char is '\r' | '\u{b}' | '\u{c}' | '\u{85}' | '\u{2028}' | '\u{2029}'
    })
    .join("\n")
}

// The keys of the names in one kind of row. Those of `place` rows are kept out of Places, whose
// order settles ties and whose spellings are shown.
fn keys_in_rows(text: Str, keyword: Str) -> Set<Text> {
  var keys = Set<Text>()
  for row in rows_of(text) {
    words = unicode.words(row)
    if words.first() == keyword { keys.add(name_key(words[1..].join(" "))) }
  }

  keys
}

// The place in the `home` row still counts as declared when the journeys start somewhere else.
fn former_home_keys(text: Str, listing: Listing) -> Set<Text> {
  if listing.home is none { Set<Text>() } else { keys_in_rows(text, "home") }
}

// A line whose rows are still being read.
type LineDraft {
  name: Text,
  source: Source,
  wait: u32? = none,
  color: Color? = none,
  hops: List<Link> = [],
}

type Reader {
  declared: Set<Text>,
  source: Source = :row(1),  // What's being read.
  places: Places = Places.new(),
  home: PlaceId? = none,
  walks: List<Link> = [],
  lines: List<Line> = [],
  line_keys: Set<Text> = Set(),
  open_line: LineDraft? = none,  // The line that `wait`, `color` and `stops` describe.
  destinations: Set<PlaceId> = Set(),
  first_uses: Map<PlaceId, Source> = Map(),
  first_gap: Mistake? = none,  // A `stops` row that doesn't go on from the one before it.
}

fn Reader.mistake(self, message: Str) -> Mistake { Mistake { source: @source, message } }

fn Reader.read_row(edit self, words: [Str]) {
  keyword = words.first() else return
  if keyword.starts_with("#") { return }
  rest = words[1..]
  if has_note(rest) { fail @mistake("a note needs a row of its own") }
  if keyword is "wait" | "color" | "stops" { return @read_line_detail(keyword, rest) }
  @close_line()
  match keyword {
    "home" => {
      if @home is not none { fail @mistake("there's already a home") }
      @home = @read_place(rest)
    }
    "place" => _ = @read_name(rest)  // It's already among the declared keys.
    "walk" => {
      links = @read_links(rest)
      @walks.append(links)
    }
    "line" => {
      name = @read_name(rest)
      if not @line_keys.add(name_key(name)) {
        fail @mistake("there's already a line called {name}")
      }

      @open_line = LineDraft { name, source: @source }
    }
    "destination" => {
      place = @read_place(rest)
      if not @destinations.add(place) {
        fail @mistake("{@places.name(place)} is already a destination")
      }
    }
    else => fail @mistake(
      "expected home, place, walk, line, wait, color, stops or destination, but found {keyword}"
    )
  }
}

fn has_note(words: [Str]) -> Bool { words.any(word => word.has('#') and name_key(word) == "#") }

// This comes after the file's rows, since a place keeps the spelling that it's first given.
fn Reader.read_listing(edit self, listing: Listing) {
  claim if succeeds {
    match listing.home {
      some(name) => @home is some(home) and @places.is_called(home, single_spaced(name))
      none => @home == old @home
    }
  }

  // Nothing of the file's is lost or respelled, and each --walk adds at least one link.
  claim @walks.starts_with(old @walks) and @places.names.starts_with(old @places.names)
  claim identical(@lines, old @lines) and identical(@destinations, old @destinations)
  claim if succeeds { @walks.size >= (old @walks).size + listing.walks.size }

  if listing.home is some(name) {
    @source = :option("--home")
    @home = @read_place(@option_words(name))
  }

  count = listing.walks.size
  for at, walk in listing.walks {
    @source = :option(if count == 1 { "--walk" } else { "--walk {at + 1} of {count}" })
    links = @read_links(@option_words(walk))
    @walks.append(links)
  }
}

// An option holds what would follow the keyword in one row.
fn Reader.option_words(self, value: Str) -> List<Str> {
  from value

  if system.raw_name_bytes(value).utf8() is none { fail @mistake("it isn't UTF-8 text") }
  if with_line_feeds(value).trim().has('\n') { fail @mistake("there's a line break in it") }
  words = unicode.words(value)
  if has_note(words) { fail @mistake("a # can't stand alone in it") }
  words
}

fn Reader.read_line_detail(edit self, keyword: Str, rest: [Str]) {
  var line = @open_line.take() else fail @mistake("{keyword} belongs under a line")
  match keyword {
    "wait" => {
      if line.wait is not none { fail @mistake("{line.name} already has a wait") }
      line.wait = @read_wait(rest.join(" "))
    }
    "color" => {
      if line.color is not none { fail @mistake("{line.name} already has a color") }
      line.color = parse_color(rest.join(" ")) else fail @mistake("expected a color like #d7263d")
    }
    else => {
      hops = @read_links(rest)
      if line.hops.last() is some(last) and last.to != hops[0].from {
        gap = @mistake("these stops have to go on from {@places.name(last.to)}")
        if @declared.is_empty() { fail gap }

        // A misspelt name may be the cause, so read on to find all of those before refusing.
        if @first_gap is none { @first_gap = gap }
        line.hops.clear()
      }

      line.hops.append(hops)
    }
  }

  @open_line = line
}

fn Reader.close_line(edit self) {
  line = @open_line.take() else return
  wait = line.wait else fail Mistake { source: line.source, message: "{line.name} has no wait" }
  if line.hops.is_empty() {
    fail Mistake { source: line.source, message: "{line.name} has no stops" }
  }

  // allow(slow-guard): each line's hops are checked only once
  @lines.push(Line { name: line.name, wait, color: line.color, hops: line.hops })
}

// Reads a chain such as `Mill Lane -3- Canal Bridge -2> Market`, which has at least one link.
fn Reader.read_links(edit self, words: [Str]) -> List<Link> {
  names = words.split_where(word => Arrow.of(word) is not none)
  joins = words.filter_map(word => Arrow.of(word))
  var minutes = List<u32>()
  for at, name in names {
    @refuse_broken_arrow(name)
    if joins.get(at) is some(arrow) { minutes.push(@minutes_of(arrow)) }
  }

  if joins.is_empty() {
    fail @mistake("expected places with minutes between them, as in A -4- B")
  }

  var stops = List<PlaceId>()
  for name in names { stops.push(@read_place(name)) }

  var links = List<Link>()
  for at, arrow in joins {
    from = stops[at]
    to = stops[at + 1]
    if from == to { fail @mistake("{@places.name(from)} is linked to itself") }
    links.push(Link { from, to, minutes: minutes[at], is_two_way: arrow.is_two_way })
  }

  links
}

fn Reader.minutes_of(self, arrow: Arrow) -> u32 {
  if arrow.minutes == 0 { fail @mistake("a walk or a ride takes at least 1 minute") }
  @within_limit(arrow.minutes)
}

// A name such as `Level -1` needs a `place` row, or it could be two with a slip between them.
fn Reader.refuse_broken_arrow(self, name: [Str]) {
  message = arrows.broken_arrow_in(name) else return
  if not @declared.has(name_key(name.join(" "))) { fail @mistake(message) }
}

fn Reader.read_wait(self, digits: Str) -> u32 {
  @within_limit(digits.to_u64() else fail @mistake("expected a whole number of minutes"))
}

fn Reader.within_limit(self, minutes: u64) -> u32 {
  u32.of(minutes) else fail @mistake("that's too many minutes")
}

fn parse_color(text: Str) -> Color? {
  digits = try text.strip_prefix("#")
  if digits.size != 6 { return none }
  Color.of(try digits.parse_digits(16))
}

fn Reader.read_name(self, words: [Str]) -> Text {
  name = words.join(" ")
  if name_key(name).is_empty() { fail @mistake("a name is missing") }
  if name.char_list().any(char => unicode.category(char) is :control) {
    fail @mistake("a name has a control character in it")
  }

  name
}

fn Reader.read_place(edit self, words: [Str]) -> PlaceId {
  name = @read_name(words)
  place = @places.find_or_add(name)
  _ = @first_uses.get_or_insert(place, @source)
  place
}

fn Reader.finish(self) -> Network {
  home = @home else fail Mistake { source: :file, message: "there's no home" }
  if @destinations.is_empty() {
    fail Mistake { source: :file, message: "there's no destination" }
  }

  Network {
    places: @places,
    home,
    walks: @walks,
    lines: @lines,
    destinations: @destinations.keys(),
  }
}

// The home and the destinations have rows of their own, so their names are meant, even 4-12-10.
// These are the other places, in the order in which they're first used.
fn places_on_the_way(network: Network) -> List<PlaceId> {
  claim every place: PlaceId { result.has(place) == is_on_the_way(network, place) }

  destinations = Set.of(network.destinations)
  var places = List<PlaceId>()
  for at in 0..network.places.names.size {
    place = PlaceId.at(network.places.names, at)
    if place != network.home and not destinations.has(place) { places.push(place) }
  }

  places
}

fn refuse_joined_names(network: Network, meant: Set<Text>, first_uses: Map<PlaceId, Source>) {
  for place in places_on_the_way(network) {
    name = network.places.name(place)
    if not arrows.seems_to_be_joined_names(name) or meant.has(name_key(name)) { continue }
    fail Mistake {
      source: first_uses[place],
      message: "{name} seems to have an arrow in it, so write that as in A -4- B",
    }
  }
}

fn refuse_undeclared(network: Network, declared: Set<Text>, first_uses: Map<PlaceId, Source>) {
  claim succeeds == has_only(network, declared)

  undeclared = places_on_the_way(network)
    .filter(place => not declared.has(name_key(network.places.name(place))))
  if undeclared.is_empty() { return }
  fail Undeclared {
    mistakes: undeclared.map(place => {
      Mistake {
        source: first_uses[place],
        message: "{network.places.name(place)} isn't a declared place",
      }
    }),
  }
}

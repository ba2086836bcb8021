// Reads the listing editor's file, a row at a time. README.md describes the format.
part listing

import system
import unicode
import ./arrows { Arrow }
import ./declarations { has_only }
import ./mistakes { Mistake, Source }
import ./network { Color, Line, Link, Network, PlaceId, Places, name_key }
import ./rows { has_note, keys_in_rows, rows_of, with_line_feeds }

pub fn read(text: Str, listing: Listing = Listing {}) -> Network {
  // Once a file declares any place, no other name gets past here.
  claim if succeeds and not keys_in_rows(text, "place").is_empty() {
    has_only(result, keys_in_rows(text, "place").union(former_home_keys(text, listing)))
  }

  // The home is the one that was chosen, whatever the file says.
  claim if succeeds and listing.home is some(name) {
    result.places.is_called(result.home, single_spaced(name))
  }

  // These are kept out of Places, whose order settles ties and whose spellings are shown.
  declared = keys_in_rows(text, "place")
  var reader = Reader { declared }
  for index, row in rows_of(text) {
    reader.source = :row(index + 1)
    reader.read_row(unicode.words(row))
  }

  reader.close_line()
  reader.read_listing(listing)
  network = reader.finish()
  meant = declared.union(former_home_keys(text, listing))
  if declared.is_empty() {
    declarations.refuse_joined_names(network, meant, reader.first_uses)
  } else {
    declarations.refuse_undeclared(network, meant, reader.first_uses)
  }

  if reader.first_gap is some(gap) { fail gap }
  network
}

// A line whose rows are still being read.
type LineDraft {
  name: Text,
  source: Source,
  wait: u32? = none,
  color: Color? = none,
  hops: List<Link> = [],
}

type Reader {
  declared: Set<Text>,       // The keys of the names in `place` rows.
  source: Source = :row(1),  // What's being read.
  places: Places = Places.new(),
  home: PlaceId? = none,
  walks: List<Link> = [],
  lines: List<Line> = [],
  line_keys: Set<Text> = Set(),
  open_line: LineDraft? = none,  // The line that `wait`, `color` and `stops` describe.
  destinations: Set<PlaceId> = Set(),
  first_uses: Map<PlaceId, Source> = Map(),
  first_gap: Mistake? = none,  // A `stops` row that doesn't go on from the one before it.
}

fn Reader.mistake(self, message: Str) -> Mistake { Mistake { source: @source, message } }

fn Reader.read_row(edit self, words: [Str]) {
  keyword = words.first() else return
  if keyword.starts_with("#") { return }
  rest = words[1..]
  if has_note(rest) { fail @mistake("a note needs a row of its own") }
  if keyword is "wait" | "color" | "stops" { return @read_line_detail(keyword, rest) }
  @close_line()
  match keyword {
    "home" => {
      if @home is not none { fail @mistake("there's already a home") }
      @home = @read_place(rest)
    }
    "place" => _ = @read_name(rest)  // It's already among the declared keys.
    "walk" => {
      links = @read_links(rest)
      @walks.append(links)
    }
    "line" => {
      name = @read_name(rest)
      if not @line_keys.add(name_key(name)) {
        fail @mistake("there's already a line called {name}")
      }

      @open_line = LineDraft { name, source: @source }
    }
    "destination" => {
      place = @read_place(rest)
      if not @destinations.add(place) {
        fail @mistake("{@places.name(place)} is already a destination")
      }
    }
    else => fail @mistake(
      "expected home, place, walk, line, wait, color, stops or destination, but found {keyword}"
    )
  }
}

fn Reader.read_line_detail(edit self, keyword: Str, rest: [Str]) {
  var line = @open_line.take() else fail @mistake("{keyword} belongs under a line")
  match keyword {
    "wait" => {
      if line.wait is not none { fail @mistake("{line.name} already has a wait") }
      line.wait = @read_wait(rest.join(" "))
    }
    "color" => {
      if line.color is not none { fail @mistake("{line.name} already has a color") }
      line.color = parse_color(rest.join(" ")) else fail @mistake("expected a color like #d7263d")
    }
    else => {
      hops = @read_links(rest)
      if line.hops.last() is some(last) and last.to != hops[0].from {
        gap = @mistake("these stops have to go on from {@places.name(last.to)}")
        if @declared.is_empty() { fail gap }

        // A misspelt name may be the cause, so read on to find all of those before refusing.
        if @first_gap is none { @first_gap = gap }
        line.hops.clear()
      }

      line.hops.append(hops)
    }
  }

  @open_line = line
}

fn Reader.close_line(edit self) {
  line = @open_line.take() else return
  wait = line.wait else fail Mistake { source: line.source, message: "{line.name} has no wait" }
  if line.hops.is_empty() {
    fail Mistake { source: line.source, message: "{line.name} has no stops" }
  }

  // allow(slow-guard): each line's hops are checked only once
  @lines.push(Line { name: line.name, wait, color: line.color, hops: line.hops })
}

// Reads a chain such as `Mill Lane -3- Canal Bridge -2> Market`, which has at least one link.
fn Reader.read_links(edit self, words: [Str]) -> List<Link> {
  names = words.split_where(word => Arrow.of(word) is not none)
  joins = words.filter_map(word => Arrow.of(word))
  var minutes = List<u32>()
  for at, name in names {
    @refuse_broken_arrow(name)
    if joins.get(at) is some(arrow) { minutes.push(@minutes_of(arrow)) }
  }

  if joins.is_empty() {
    fail @mistake("expected places with minutes between them, as in A -4- B")
  }

  var stops = List<PlaceId>()
  for name in names { stops.push(@read_place(name)) }

  var links = List<Link>()
  for at, arrow in joins {
    from = stops[at]
    to = stops[at + 1]
    if from == to { fail @mistake("{@places.name(from)} is linked to itself") }
    links.push(Link { from, to, minutes: minutes[at], is_two_way: arrow.is_two_way })
  }

  links
}

fn Reader.minutes_of(self, arrow: Arrow) -> u32 {
  if arrow.minutes == 0 { fail @mistake("a walk or a ride takes at least 1 minute") }
  @within_limit(arrow.minutes)
}

// A name such as `Level -1` needs a `place` row, or it could be two with a slip between them.
fn Reader.refuse_broken_arrow(self, name: [Str]) {
  message = arrows.broken_arrow_in(name) else return
  if not @declared.has(name_key(name.join(" "))) { fail @mistake(message) }
}

fn Reader.read_wait(self, digits: Str) -> u32 {
  @within_limit(digits.to_u64() else fail @mistake("expected a whole number of minutes"))
}

fn Reader.within_limit(self, minutes: u64) -> u32 {
  u32.of(minutes) else fail @mistake("that's too many minutes")
}

fn parse_color(text: Str) -> Color? {
  digits = try text.strip_prefix("#")
  if digits.size != 6 { return none }
  Color.of(try digits.parse_digits(16))
}

fn Reader.read_name(self, words: [Str]) -> Text {
  name = words.join(" ")
  if name_key(name).is_empty() { fail @mistake("a name is missing") }
  if name.char_list().any(char => unicode.category(char) is :control) {
    fail @mistake("a name has a control character in it")
  }

  name
}

fn Reader.read_place(edit self, words: [Str]) -> PlaceId {
  name = @read_name(words)
  place = @places.find_or_add(name)
  _ = @first_uses.get_or_insert(place, @source)
  place
}

fn Reader.finish(self) -> Network {
  home = @home else fail Mistake { source: :file, message: "there's no home" }
  if @destinations.is_empty() {
    fail Mistake { source: :file, message: "there's no destination" }
  }

  Network {
    places: @places,
    home,
    walks: @walks,
    lines: @lines,
    destinations: @destinations.keys(),
  }
}

// Reads `--home` and `--walk`, as if they were rows at the end of the file.
part of reader

// What the command line adds to the file for one run, as it was typed.
pub data Listing { home: Text? = none, walks: List<Text> = [] }

// This comes after the file's rows, since a place keeps the spelling that it's first given.
fn Reader.read_listing(edit self, listing: Listing) {
  claim if succeeds {
    match listing.home {
      some(name) => @home is some(home) and @places.is_called(home, single_spaced(name))
      none => @home == old @home
    }
  }

  // Nothing of the file's is lost or respelled, and each --walk adds at least one link.
  claim @walks.starts_with(old @walks) and @places.names.starts_with(old @places.names)
  claim identical(@lines, old @lines) and identical(@destinations, old @destinations)
  claim if succeeds { @walks.size >= (old @walks).size + listing.walks.size }

  if listing.home is some(name) {
    @source = :option("--home")
    @home = @read_place(@option_words(name))
  }

  count = listing.walks.size
  for at, walk in listing.walks {
    @source = :option(if count == 1 { "--walk" } else { "--walk {at + 1} of {count}" })
    links = @read_links(@option_words(walk))
    @walks.append(links)
  }
}

// An option holds what would follow the keyword in one row.
fn Reader.option_words(self, value: Str) -> List<Str> {
  from value

  if system.raw_name_bytes(value).utf8() is none { fail @mistake("it isn't UTF-8 text") }
  if with_line_feeds(value).trim().has('\n') { fail @mistake("there's a line break in it") }
  words = unicode.words(value)
  if has_note(words) { fail @mistake("a # can't stand alone in it") }
  words
}

// The place in the `home` row is still meant when the journeys start somewhere else.
fn former_home_keys(text: Str, listing: Listing) -> Set<Text> {
  if listing.home is none { Set<Text>() } else { keys_in_rows(text, "home") }
}

fn single_spaced(name: Str) -> Text { unicode.words(name).join(" ") }

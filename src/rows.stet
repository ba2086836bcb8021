// Splits the input into rows.
import unicode
import ./network { name_key }

pub fn rows_of(text: Str) -> List<Text> {
  with_line_feeds(text.trim_prefix("\u{feff}")).lines().map(row => copy row)
}

// Pasted text can have any of Unicode's line breaks.
pub fn with_line_feeds(text: Str) -> Text {
  unicode
    .split_where(text.replace("\r\n", "\n"), char => {
      char is '\r' | '\u{b}' | '\u{c}' | '\u{85}' | '\u{2028}' | '\u{2029}'
    })
    .join("\n")
}

// The keys of the names in one kind of row.
pub fn keys_in_rows(text: Str, keyword: Str) -> Set<Text> {
  var keys = Set<Text>()
  for row in rows_of(text) {
    words = unicode.words(row)
    if words.first() == keyword { keys.add(name_key(words[1..].join(" "))) }
  }

  keys
}

// A note starts with a `#` that stands alone.
pub fn has_note(words: [Str]) -> Bool { words.any(word => word.has('#') and name_key(word) == "#") }

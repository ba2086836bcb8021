// Tells arrows from names, and guesses where a name is really a mistyped arrow.
//
// There are two guesses. A broken arrow is one word, such as `-4`, and is refused as its row is
// read. Joined names, such as `A-4-B`, are a looser guess, which is only made of a file with no
// `place` row.
import unicode
import ./network { name_key }

pub data Arrow { minutes: u64, is_two_way: Bool }

// No declaration changes which words are arrows, so a file means the same with and without them.
pub fn Arrow.of(word: Str) -> Arrow? {
  digits = try inside_arrow(word)
  Arrow { minutes: try digits.to_u64(), is_two_way: word.ends_with("-") }
}

fn inside_arrow(arrow: Str) -> Str? {
  rest = try arrow.strip_prefix("-")
  rest.strip_suffix("-") else rest.strip_suffix(">")
}

// If one of a name's words is a broken arrow, this says what's wrong with the first.
pub fn broken_arrow_in(name: [Str]) -> Text? {
  word = try name.first_where(word => is_number_with_arrow_end(word))
  if inside_arrow(word) is none {
    "expected minutes as -4-, or as -4> for one way, but found {word}"
  } else {
    "expected a whole number of minutes"
  }
}

// As in `-4`, `4>`, `<4-` or `-2.5-`.
fn is_number_with_arrow_end(word: Str) -> Bool {
  word.bytes.any(byte => byte.is_digit())
    and (word.starts_with("-") or word.ends_with("-") or word.ends_with(">"))
}

// Whether a name may really be two, with an arrow between them, as in `A-4-B`, `A - 4 - B` or
// `A –4– B`. Taking that for one place would lose the minutes without a word.
pub fn seems_to_be_joined_names(name: Str) -> Bool {
  plain = without_units(with_plain_dashes(name_key(name)))
  pieces = plain.replace(">", "-").split('-').list()
  has_minutes = pieces.size > 2 and pieces[1..pieces.size - 1].any(piece => is_like_minutes(piece))
  has_minutes or plain.words().any(word => {
    is_number_with_arrow_end(word.replace("<", "-"))
      or inside_arrow(word.trim_prefix("<")) is not none
  })
}

// A word processor may swap a hyphen for another dash, and some keyboards type wide characters.
fn with_plain_dashes(name: Str) -> Text {
  var plain = ""
  for char in unicode.nfkc(name).chars {
    if char is '−' or unicode.category(char) is :dash_punctuation {
      plain.add("-")
    } else if char is '→' {
      plain.add("->")
    } else {
      plain.push_char(char)
    }
  }

  plain
}

// Turns each `4m` or `4 mins.` into a bare `4`. The name is in lower case.
fn without_units(name: Str) -> Text {
  var bare = "", rest = name
  while not rest.is_empty() {
    (words, from_number) = unicode.split_prefix_where(rest, char => not is_in_number(char))
    (number, after_number) = unicode.split_prefix_where(from_number, is_in_number)
    bare.add("{words}{number}")
    rest = strip_unit(after_number) else after_number
  }

  bare
}

fn strip_unit(text: Str) -> Str? {
  (unit, rest) = unicode.split_prefix_where(text.trim_start(), unicode.is_letter)
  if unit is not "m" | "min" | "mins" | "minute" | "minutes" { return none }
  if rest.get(0) is some(next) and next.is_digit() { return none }  // The word goes on, as in m2.
  rest.trim_prefix(".")
}

fn is_like_minutes(text: Str) -> Bool {
  number = text.trim()
  not number.is_empty() and number.char_list().all(char => is_in_number(char))
}

fn is_in_number(char: Char) -> Bool { char is '0'..='9' | '.' }

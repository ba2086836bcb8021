// Measures text, and sets it in rows. The SVG holds each row to the width that's measured here, so
// a label keeps to its place even if the viewer has other fonts.
import unicode
import vectors { vec2 }
import unicode/wrapping
import ./geometry { Point }

pub const font_family = "Helvetica, Arial, Liberation Sans, sans-serif"

pub table Style | size: F64 | is_bold: Bool {
  destination   | 14.0      | true
  minutes       | 13.0      | false
  sign          | 13.0      | false
  stop          | 11.0      | false
  line          | 11.0      | true
  ring          | 12.0      | false
  outline       | 12.0      | true
  key           | 13.0      | false
  caption       | 20.0      | true
  title         | 28.0      | true
  subtitle      | 15.0      | false
}

pub data Row { text: Text, style: Style, width: F64 }

pub fn Row.of(text: Str, style: Style) -> Row { Row { text, style, width: width(text, style) } }

pub fn Row.height(self) -> F64 { @style.size * 1.2 }

// How far the baseline is below the top of the row.
pub fn Row.ascent(self) -> F64 { @style.size * 0.94 }

pub fn wrap(text: Str, style: Style, max_width: F64) -> List<Row> {
  wrapping.at_spaces(text, max_width, words => width(words, style)).map(row => Row.of(row, style))
}

pub fn block_size(rows: [Row]) -> Point {
  var size = vec2(0.0, 0.0)
  for row in rows { size = vec2(max(size.x, row.width), size.y + row.height()) }
  size
}

// Decomposing gives an accented letter the width of its plain one.
fn width(text: Str, style: Style) -> F64 {
  F64(unicode.nfd(text).char_list().sum(char => advance(char, style.is_bold))) * style.size / 1000.0
}

// In thousandths of the font's size. Outside ASCII it's an estimate.
fn advance(char: Char, is_bold: Bool) -> Int {
  if char is ' '..='~' {
    return if is_bold { bold_advances[Int(char) - 32] } else { regular_advances[Int(char) - 32] }
  }

  match unicode.char_width(char) {
    0 => 0
    1 => if char is '‘' | '’' { 278 } else if is_bold { 620 } else { 570 }
    else => 1000
  }
}

// Helvetica's widths, from the space to the tilde.
const regular_advances: List<Int> = [
  278, 278, 355, 556, 556, 889, 667, 191, 333, 333, 389, 584, 278, 333, 278, 278, 556, 556, 556,
  556, 556, 556, 556, 556, 556, 556, 278, 278, 584, 584, 584, 556, 1015, 667, 667, 722, 722, 667,
  611, 778, 722, 278, 500, 667, 556, 833, 722, 778, 667, 778, 722, 667, 611, 722, 667, 944, 667,
  667, 611, 278, 278, 278, 469, 556, 333, 556, 556, 500, 556, 556, 278, 556, 556, 222, 222, 500,
  222, 833, 556, 556, 556, 556, 333, 500, 278, 556, 500, 722, 500, 500, 500, 334, 260, 334, 584,
]

const bold_advances: List<Int> = [
  278, 333, 474, 556, 556, 889, 722, 238, 333, 333, 389, 584, 278, 333, 278, 278, 556, 556, 556,
  556, 556, 556, 556, 556, 556, 556, 333, 333, 584, 584, 584, 611, 975, 722, 722, 722, 722, 667,
  611, 778, 722, 278, 556, 722, 611, 833, 722, 778, 667, 778, 722, 667, 611, 722, 667, 944, 667,
  667, 611, 333, 278, 333, 584, 556, 333, 556, 611, 556, 611, 556, 333, 611, 611, 278, 278, 556,
  278, 889, 611, 611, 611, 611, 389, 556, 333, 611, 556, 778, 556, 556, 500, 389, 280, 389, 584,
]

expect regular_advances.size == 95 and bold_advances.size == 95
expect width("Café", :destination) == width("Cafe", :destination)
expect width("学校", :destination) == 28.0

expect wrap("Oak Primary School", :destination, 100.0).map(row => row.text)
  == ["Oak Primary", "School"]

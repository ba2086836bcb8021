// The color of each line that's drawn.
import ./diagram { Stroke }
import ./network { Color, LineId, Network }

const stock_colors: List<Color> = [
  0x1b74c4, 0x1f9d55, 0xf08c00, 0x8e44ad, 0x0aa5b5, 0xd7263d, 0xe05fa8, 0x8a5a2b, 0x8c9a14,
  0x34408f,
]

pub type Palette { pub readonly colors: Map<LineId, Color> }

// A line without a color of its own gets the stock color that's been used least.
pub fn Palette.of(network: Network, strokes: [Stroke]) -> Palette {
  var ridden = Set<LineId>()
  for stroke in strokes {
    if stroke.way is :ride(line) { _ = ridden.add(line) }
  }

  var uses = Map<Color, Int>(), colors = Map<LineId, Color>()
  for line in ridden {
    if network.lines[line].color is some(color) { uses.increment(color) }
  }

  for line in ridden.keys().sorted() {
    if network.lines[line].color is some(color) {
      colors[line] = color
    } else {
      color =
        stock_colors.min_by(stock => uses.get(stock) else 0) else panic("there are stock colors")
      uses.increment(color)
      colors[line] = color
    }
  }

  Palette { colors }
}

pub fn Palette.color(self, line: LineId) -> Color {
  @colors.get(line) else panic("a line that's drawn is ridden")
}

// Whether dark text shows up better on it than white does.
pub fn is_light(color: Color) -> Bool {
  (color >> 16) * 299 + ((color >> 8) & 0xff) * 587 + (color & 0xff) * 114 > 150_000
}

expect is_light(0xffd300) and not is_light(0x0019a8)

// Makes up the page: one diagram or two, with a heading above and a key below. It has all that the
// picture shows, so the svg module only has to write it down.
import vectors { vec2 }
import ./close_up { CloseUp }
import ./diagram { Diagram }
import ./geometry { Point, Rect }
import ./journeys { Journey }
import ./label { Label }
import ./labels
import ./lettering { Row }
import ./network { LineId, Network }
import ./palette { Palette }
import ./sheet

pub data Page {
  title: Text,
  panels: Panels,
  palette: Palette,
  bounds: Rect,
  labels: List<Label> = [],  // The heading and the words of the key.
  samples: List<Sample> = [],
}

// The overview's home is at `offset` from the close-up's.
pub type Panels = single(Panel) | stacked(close_up: Panel, overview: Panel, offset: Point)

// A diagram with its labels, around its own home. `bounds` holds them all.
pub data Panel { diagram: Diagram, labels: List<Label>, bounds: Rect }

// A symbol in the key, which fills `rect`.
pub data Sample { symbol: Symbol, rect: Rect }
pub type Symbol = destination | walk | wait | ride(LineId) | stop | transfer

const margin = 36.0
const sample_size: Point = vec2(30.0, 20.0)
const panel_gap = 48.0

pub fn Page.of(network: Network, journeys: [Journey], split: CloseUp?) -> Page {
  parts = split else {
    panel = Panel.of(network, Diagram.of(network, journeys))
    (palette, bounds) = (Palette.of(network, panel.diagram.strokes), panel.bounds)
    return Page.around(network, :single(panel), palette, bounds)
  }

  upper = Panel.captioned(network, Diagram.close_up(network, journeys, parts), parts.near_caption())
  lower = Panel.captioned(network, Diagram.overview(network, journeys, parts), close_up.far_caption)
  offset = lower.offset_below(upper)
  palette = Palette.of(network, upper.diagram.strokes + lower.diagram.strokes)
  bounds = upper.bounds.union(lower.bounds.moved(offset))
  Page.around(network, :stacked(upper, lower, offset), palette, bounds)
}

fn Panel.of(network: Network, take diagram: Diagram) -> Panel {
  placed = labels.place(network, diagram)
  bounds = sheet.bounds(diagram, placed)
  Panel { diagram, labels: placed, bounds }
}

fn Panel.captioned(network: Network, take diagram: Diagram, caption: Str) -> Panel {
  var panel = Panel.of(network, diagram)
  row = Row.of(caption, :caption)
  center = vec2(0.0, panel.bounds.low.y - 10.0 - row.height() / 2.0)
  rect = Rect.around(center, vec2(row.width, row.height()))
  panel.labels.push(Label { rows: [row], rect })
  panel.bounds = panel.bounds.union(rect.grown(8.0))
  panel
}

// How far this panel's home has to be from that of the one above.
fn Panel.offset_below(self, above: Panel) -> Point {
  vec2(0.0, (above.bounds.high.y + panel_gap - @bounds.low.y).ceil())
}

// `bounds` is the part of the page that the panels take.
fn Page.around(network: Network, take panels: Panels, take palette: Palette, bounds: Rect) -> Page {
  lines = palette.colors.keys()
  title = "Journeys from {network.places.name(network.home)}"
  var page = Page { title, panels, palette, bounds }
  page.add_heading()
  page.bounds.high.y += 16.0
  page.add_key(lines.map(line => (Symbol.ride(line), network.lines[line].name[..])))
  var symbols: List<(Symbol, Str)> = [(:destination, "Destination"), (:walk, "Walk")]
  if not lines.is_empty() {
    symbols.extend([(:wait, "Typical wait"), (:stop, "Stop"), (:transfer, "Transfer")])
  }

  page.add_key(symbols)
  page.bounds = page.bounds.grown(margin)
  page
}

fn Page.add(edit self, take label: Label) {
  @bounds = @bounds.union(label.rect)
  @labels.push(label)
}

fn Page.add_heading(edit self) {
  var rows = lettering.wrap(@title, :title, @bounds.size().x)
  rows.push(
    Row.of("The quickest way to each place. Distance from the center shows minutes.", :subtitle)
  )
  size = lettering.block_size(rows)
  low = @bounds.low - vec2(0.0, size.y + 12.0)
  @add(Label { rows, rect: Rect { low, high: low + size }, align: :start })
}

// Starts a new row at the foot of the page, and more if the entries don't fit in one.
fn Page.add_key(edit self, entries: [(Symbol, Str)]) {
  (left, right) = (@bounds.low.x, @bounds.high.x)
  var corner = vec2(left, @bounds.high.y + 8.0)
  for (symbol, name) in entries {
    row = Row.of(name, :key)
    text_start = vec2(sample_size.x + 8.0, 0.0)
    size = vec2(text_start.x + row.width, sample_size.y)
    if corner.x > left and corner.x + size.x > right {
      corner = vec2(left, corner.y + size.y + 8.0)
    }

    @samples.push(Sample { symbol, rect: Rect { low: corner, high: corner + sample_size } })
    @add(Label { rows: [row], rect: Rect { low: corner + text_start, high: corner + size } })
    corner.x += size.x + 26.0
  }
}

// Puts a heading above the diagram and a key below it, on a page that holds them all.
import vectors { vec2 }
import ./dial { Dial }
import ./geometry { Point, Rect }
import ./labels { Label }
import ./lettering { Row }
import ./network { LineId, Network }

pub data Page { bounds: Rect, labels: List<Label>, samples: List<Sample> }

// A symbol in the key, which fills `rect`.
pub data Sample { symbol: Symbol, rect: Rect }
pub type Symbol = destination | walk | wait | ride(LineId) | stop | transfer

const margin = 36.0
const sample_size: Point = vec2(30.0, 20.0)

// `lines` are the ones that are drawn.
pub fn Page.around(
  network: Network,
  dial: Dial,
  take labels: List<Label>,
  lines: [LineId],
) -> Page {
  var bounds = Rect.around(geometry.home, vec2(2.0, 2.0) * dial.outer_radius())
  for label in labels { bounds = bounds.union(label.rect) }

  var page = Page { bounds, labels, samples: [] }
  page.add_heading(network.places.name(network.home))
  page.bounds.high.y += 16.0
  page.add_key(lines.map(line => (Symbol.ride(line), network.lines[line].name[..])))
  var symbols: List<(Symbol, Str)> = [(:destination, "Destination"), (:walk, "Walk")]
  if not lines.is_empty() {
    symbols.extend([(:wait, "Typical wait"), (:stop, "Stop"), (:transfer, "Transfer")])
  }

  page.add_key(symbols)
  page.bounds = page.bounds.grown(margin)
  page
}

fn Page.add(edit self, take label: Label) {
  @bounds = @bounds.union(label.rect)
  @labels.push(label)
}

fn Page.add_heading(edit self, home: Str) {
  var rows = lettering.wrap("Journeys from {home}", :title, @bounds.size().x)
  rows.push(
    Row.of("The quickest way to each place. Distance from the center shows minutes.", :subtitle)
  )
  size = lettering.block_size(rows)
  low = @bounds.low - vec2(0.0, size.y + 12.0)
  @add(Label { rows, rect: Rect { low, high: low + size }, align: :start })
}

// Starts a new row at the foot of the page, and more if the entries don't fit in one.
fn Page.add_key(edit self, entries: [(Symbol, Str)]) {
  (left, right) = (@bounds.low.x, @bounds.high.x)
  var corner = vec2(left, @bounds.high.y + 8.0)
  for (symbol, name) in entries {
    row = Row.of(name, :key)
    text_start = vec2(sample_size.x + 8.0, 0.0)
    size = vec2(text_start.x + row.width, sample_size.y)
    if corner.x > left and corner.x + size.x > right {
      corner = vec2(left, corner.y + size.y + 8.0)
    }

    @samples.push(Sample { symbol, rect: Rect { low: corner, high: corner + sample_size } })
    @add(Label { rows: [row], rect: Rect { low: corner + text_start, high: corner + size } })
    corner.x += size.x + 26.0
  }
}

// Writes a page of one or two diagrams as SVG.
import markup
import vectors { vec2 }
import ./diagram { Diagram, Exit, StopKind, Stroke }
import ./geometry { Point, Rect }
import ./label { Label }
import ./lettering { Row, Style }
import ./network { Color }
import ./page { Page, Panel, Sample }
import ./palette { Palette }

const paper = "#fdfbf6"
const band = "#f5f1e7"
const ring_line = "#e2dccb"
const ink = "#22272e"
const walk_ink = "#59626d"
const faint_ink = "#7d7766"
const outline_ink = "#a0701f"  // It shows up on the paper, and on the home's mark.
const any_line: Color = 0x59626d

pub fn draw(page: Page) -> Text {
  palette = page.palette
  match page.panels {
    :single(panel) => {
      body: Html = "<g id=\"diagram\">\n{draw_shapes(panel, palette)}</g>\n"
      draw_document(page, body, panel.labels + page.labels)
    }
    :stacked(upper, lower, offset) => {
      body: Html = """
        <g id="close-up">
        {draw_shapes(upper, palette)}{draw_labels(upper.labels, palette)}</g>
        <g id="overview" transform="translate({offset.x} {offset.y})">
        {draw_shapes(lower, palette)}{draw_labels(lower.labels, palette)}</g>

        """
      draw_document(page, body, page.labels)
    }
  }
}

// `labels` are the ones that aren't in the `body`.
fn draw_document(page: Page, body: Html, labels: [Label]) -> Text {
  samples = page.samples.map(sample => draw_sample(sample, page.palette))
  texts = draw_labels(labels, page.palette)

  (corner, size) = (page.bounds.low.map(px), page.bounds.size().map(px))
  document: Html = """
    <svg xmlns="http://www.w3.org/2000/svg" width="{size.x}" height="{size.y}" viewBox="{corner.x} {corner.y} {size.x} {size.y}" font-family="{lettering.font_family}">
    <title>{page.title}</title>
    <rect x="{corner.x}" y="{corner.y}" width="{size.x}" height="{size.y}" fill="{paper}"/>
    {body}<g id="key">
    {samples}</g>
    <g id="labels">
    {texts}</g>
    </svg>

    """
  document.xml()
}

fn draw_shapes(panel: Panel, palette: Palette) -> Html {
  drawing = panel.diagram
  rings = draw_rings(drawing)
  leaders = panel.labels.filter_map(label => draw_leader(label))
  strokes =
    drawing.strokes.sorted_by(stroke => layer(stroke)).map(stroke => draw_stroke(stroke, palette))
  arrowheads = drawing.exits.map(exit => draw_arrowhead(exit))
  stops = drawing.stops.map(stop => draw_stop(stop.kind, stop.at))
  destinations =
    drawing.destinations.map(destination => draw_destination(destination.at, destination.itinerary))
  shapes: Html = "{leaders}{strokes}{arrowheads}{stops}{destinations}{draw_home()}"
  radius = drawing.dial.radius(drawing.outline else return "{rings}{shapes}")

  // The outline goes under the branches, unless the home's mark would hide it.
  outline = draw_outline(radius)
  if radius > diagram.home_radius { "{rings}{outline}{shapes}" } else { "{rings}{shapes}{outline}" }
}

fn draw_outline(radius: F64) -> Html {
  """
    <circle class="outline" r="{px(radius)}" fill="none" stroke="{outline_ink}" stroke-width="2"/>

    """
}

// Adding 0 turns -0 into 0.
fn px(length: F64) -> F64 { length.round_to(1) + 0.0 }

fn hex(color: Color) -> Text { "#{color.hex(6)}" }

fn draw_rings(diagram: Diagram) -> List<Html> {
  var rings = List<Html>()
  for at, minutes in reverse diagram.dial.rings {
    fill = if (diagram.dial.rings.size - at) % 2 == 1 { band } else { paper }
    rings.push(
      "<circle class=\"ring\" r=\"{px(diagram.dial.radius(minutes))}\" fill=\"{fill}\" stroke=\"{ring_line}\"/>\n"
    )
  }

  rings
}

// Rides go on top, so that a walk or a wait that leaves one doesn't nick it.
fn layer(stroke: Stroke) -> Int {
  match stroke.way {
    :walk => 0
    :wait(_) => 1
    :ride(_) => 2
  }
}

fn draw_stroke(stroke: Stroke, palette: Palette) -> Html {
  match stroke.way {
    :walk => draw_walk(stroke.points)
    :wait(line) => draw_wait(stroke.points, palette.color(line))
    :ride(line) => draw_ride(stroke.points, palette.color(line))
  }
}

fn point_list(points: [Point]) -> Text {
  points.map(point => "{px(point.x)},{px(point.y)}").join(" ")
}

fn draw_walk(points: [Point]) -> Html {
  """
    <polyline class="walk" points="{point_list(points)}" fill="none" stroke="{walk_ink}" stroke-width="{diagram.walk_width}" stroke-linecap="round" stroke-dasharray="0.01 6.5"/>

    """
}

fn draw_wait(points: [Point], color: Color) -> Html {
  """
    <polyline class="wait" points="{point_list(points)}" fill="none" stroke="{hex(color)}" stroke-width="{diagram.line_width}" stroke-linejoin="round" stroke-opacity="0.3"/>

    """
}

fn draw_ride(points: [Point], color: Color) -> Html {
  """
    <polyline class="ride" points="{point_list(points)}" fill="none" stroke="{hex(color)}" stroke-width="{diagram.line_width}" stroke-linejoin="round" stroke-linecap="round"/>

    """
}

// It has no line's color, since its group may go on by several.
fn draw_arrowhead(exit: Exit) -> Html {
  points = point_list(exit.arrowhead())
  "<polygon class=\"arrowhead\" points=\"{points}\" fill=\"{walk_ink}\"/>\n"
}

// The outline is inside the mark's radius.
fn draw_stop(kind: StopKind, at: Point) -> Html {
  outline = match kind {
    :passed => 0.0
    :used => 1.5
    :transfer => 2.2
  }

  """
    <circle class="{kind.name}" cx="{px(at.x)}" cy="{px(at.y)}" r="{px(kind.radius - outline / 2.0)}" fill="#fff" stroke="{ink}" stroke-width="{outline}"/>

    """
}

fn draw_destination(at: Point, tooltip: Str) -> Html {
  """
    <circle class="destination" cx="{px(at.x)}" cy="{px(at.y)}" r="{diagram.destination_radius}" fill="{ink}"><title>{tooltip}</title></circle>

    """
}

fn draw_home() -> Html {
  """
    <circle class="home" r="{diagram.home_radius}" fill="{ink}"/>
    <path d="M0-7 7-.5H5V5.5H1.6V1H-1.6V5.5H-5V-.5H-7Z" fill="#fff"/>

    """
}

fn draw_sample(sample: Sample, palette: Palette) -> Html {
  center = sample.rect.center()
  reach = vec2((sample.rect.size().x - diagram.line_width) / 2.0, 0.0)
  ends = [center - reach, center + reach]
  match sample.symbol {
    :destination => draw_destination(center, "Destination")
    :walk => draw_walk(ends)
    :wait => draw_wait(ends, any_line)
    :ride(line) => draw_ride(ends, palette.color(line))
    :stop => draw_stop(:used, center)
    :transfer => draw_stop(:transfer, center)
  }
}

fn draw_leader(label: Label) -> Html? {
  from = try label.leader
  points = point_list([from, label.rect.grown(2.0).nearest(from)])
  "<polyline class=\"leader\" points=\"{points}\" stroke=\"{faint_ink}\" stroke-width=\"0.8\"/>\n"
}

fn draw_labels(labels: [Label], palette: Palette) -> List<Html> {
  labels.flat_map(label => draw_label(label, palette))
}

fn draw_label(label: Label, palette: Palette) -> List<Html> {
  tag_color = if label.kind is :tag(line) { palette.color(line) } else { none }
  var texts = List<Html>(), top = label.rect.center().y - lettering.block_size(label.rows).y / 2.0
  if tag_color is some(color) { texts.push(draw_tag(label.rect, color)) }
  if label.kind is :sign { texts.push(draw_frame(label.rect)) }
  for row in label.rows {
    left = match label.align {
      :start => label.rect.low.x
      :middle => label.rect.center().x - row.width / 2.0
      :end => label.rect.high.x - row.width
    }

    texts.push(draw_row(row, vec2(left, top), text_color(row.style, tag_color)))
    top += row.height()
  }

  texts
}

fn draw_tag(rect: Rect, color: Color) -> Html {
  (corner, size) = (rect.low.map(px), rect.size().map(px))
  """
    <rect class="tag" x="{corner.x}" y="{corner.y}" width="{size.x}" height="{size.y}" rx="5" fill="{hex(color)}"/>

    """
}

fn draw_frame(rect: Rect) -> Html {
  (corner, size) = (rect.low.map(px), rect.size().map(px))
  """
    <rect class="sign" x="{corner.x}" y="{corner.y}" width="{size.x}" height="{size.y}" rx="2" fill="#fff" stroke="{walk_ink}"/>

    """
}

fn text_color(style: Style, tag_color: Color?) -> Str {
  match style {
    :destination | :minutes | :key | :caption | :title => ink
    :sign | :stop | :subtitle => walk_ink
    :ring => faint_ink
    :outline => outline_ink
    :line => if tag_color is some(color) and not palette.is_light(color) { "#fff" } else { ink }
  }
}

fn draw_row(row: Row, corner: Point, color: Str) -> Html {
  weight = if row.style.is_bold { "bold" } else { "normal" }
  """
    <text class="{row.style.name}-text" x="{px(corner.x)}" y="{px(corner.y + row.ascent())}" font-size="{row.style.size}" font-weight="{weight}" fill="{color}" textLength="{px(row.width)}" lengthAdjust="spacingAndGlyphs">{row.text}</text>

    """
}

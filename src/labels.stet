// Finds a clear place for each label.
import vectors { vec2 }
import ./diagram { Destination, Diagram, Stroke }
import ./geometry { Capsule, Point, Rect, polar }
import ./label { Align, Label, Spot, Wording }
import ./lettering { Row }
import ./marks { Mark, Marks }
import ./network { LineId, Network }
import ./space { Space }

const clearance = 2.5  // The least space around a label.
const word_gap = 9.0   // Labels that are side by side need more, or they read as one.
const max_row_width = 140.0
const max_stop_width = 80.0
const max_sign_width = 260.0

// A label without a leader is about this far from its dot.
const beside = 13.0

// The paper this far around a dot is kept for its own label. With their `clearance`, other labels
// can then come no nearer than half a clearance inside `beside`. That half lets its own still fit,
// since at a slant the edge of a label is a little nearer than `beside`.
const dot_halo = beside - clearance * 1.5

const leader_lengths = [30.0, 45.0, 65.0, 90.0, 120.0, 160.0, 210.0, 270.0]

// A leader is easy to overlook, so a destination's label that has one stays 25 pixels from every
// dot, even once the SVG has rounded them.
const led_gap = 25.2

// Every destination gets a label. A ring, a stop or a line only gets one if there's room beside it,
// but a close-up has all its signs and names all its stops.
pub fn place(network: Network, diagram: Diagram) -> List<Label> {
  var sheet = Sheet.of(diagram)
  for minutes in diagram.dial.rings { sheet.label_ring(minutes, diagram.dial.radius(minutes)) }
  if sheet.outline is some(radius) { sheet.label_outline(radius) }

  for exit in diagram.exits {
    rows = lettering.wrap(exit.sign, :sign, max_sign_width)
    sheet.label_point(Wording { kind: :sign, rows }, exit.head)
  }

  // There's least room near home, so those destinations choose first.
  for destination in diagram.destinations.sorted_by(destination => destination.minutes) {
    sheet.label_destination(network.places.name(destination.place), destination)
  }

  named = Set.of(diagram.destinations.map(destination => destination.place))
  if Mark.of_home(diagram) is some(home)
      and diagram.has_boarding_at_home()
      and not named.has(network.home) {
    sheet.label_stop(network.places.name(network.home), home)
  }

  for stop in diagram.stops.sorted_by(stop => stop.kind != :transfer) {
    if Mark.of_stop(diagram, stop) is some(mark) and not named.has(stop.place) {
      sheet.label_stop(network.places.name(stop.place), mark)
    }
  }

  sheet.tag_lines(network, diagram)
  sheet.add_columns(diagram.radius())
  sheet.labels
}

// What a diagram and its labels cover.
pub fn bounds(drawing: Diagram, labels: [Label]) -> Rect {
  var whole = Rect.around(geometry.home, vec2(2.0, 2.0) * drawing.radius())
  for label in labels { whole = whole.union(label.rect) }
  whole
}

type Sheet {
  space: Space,
  marks: Marks,
  outline: F64? = none,  // Its radius. Labels keep off it, but a leader may cross it.
  labels: List<Label> = [],
  tagged: Set<LineId> = Set(),
  crowded_out: List<(Wording, Point)> = [],
}

fn Sheet.of(drawing: Diagram) -> Sheet {
  outline = drawing.outline.map(minutes => drawing.dial.radius(minutes))
  Sheet { space: space_under(drawing), marks: Marks.of(drawing), outline }
}

fn space_under(drawing: Diagram) -> Space {
  var space = Space.new()
  for stroke in drawing.strokes {
    width = if stroke.way is :walk { diagram.walk_width } else { diagram.line_width }
    for at in 1..stroke.points.size {
      space.add_ink(Capsule {
        from: stroke.points[at - 1],
        to: stroke.points[at],
        radius: width / 2.0,
      })
    }
  }

  space.add_ink(Capsule.disc(geometry.home, diagram.home_radius))
  for stop in drawing.stops { space.add_ink(Capsule.disc(stop.at, stop.kind.radius)) }
  for dot in drawing.destinations { space.add_ink(Capsule.disc(dot.at, dot_halo)) }
  for exit in drawing.exits {
    space.add_ink(Capsule.disc(exit.head, diagram.arrowhead_radius))
  }

  space
}

fn Sheet.fits(self, rect: Rect) -> Bool {
  not @space.has_text(Rect.around(rect.center(), rect.size() + vec2(word_gap, clearance) * 2.0))
    and not @space.has_ink(rect.grown(clearance))
    and not (@outline is some(radius) and rect.grown(clearance).is_on_circle(radius))
}

fn Sheet.add(edit self, take label: Label) {
  @space.add_text(label.rect)
  if label.leader is some(from) {
    @space.add_ink(Capsule { from, to: label.rect.nearest(from), radius: 0.5 })
  }

  @labels.push(label)
}

// The layout leaves the top of the page free for these.
fn Sheet.label_ring(edit self, minutes: Int, radius: F64) {
  row = Row.of("{minutes} min", :ring)
  gap = if @outline == radius { clearance + 1.0 } else { 1.0 }
  center = vec2(0.0, -radius - row.height() / 2.0 - gap)
  rect = Rect.around(center, vec2(row.width, row.height()))
  if @fits(rect) { @add(Label { rows: [row], rect }) }
}

// Tries all the way around the outside, from the top down.
fn Sheet.label_outline(edit self, radius: F64) {
  wording = Wording { rows: [Row.of("Close-up", :outline)] }
  around = wording.spots_around(geometry.home, max(radius, diagram.home_radius) + clearance * 2.0)
  match around.sorted_by(spot => spot.rect.center().y).first_where(spot => @fits(spot.rect)) {
    some(spot) => @add(wording.at(spot))
    none => @label_point(wording, polar(0.0, radius))
  }
}

fn Sheet.label_stop(edit self, name: Str, stop: Mark) {
  wording = Wording { rows: lettering.wrap(name, :stop, max_stop_width) }
  for gap in [4.5, 8.0] {
    for spot in wording.spots_around(stop.at, stop.radius + gap) {
      if @fits(spot.rect) and @marks.is_nearest_mark(stop, spot.rect) {
        return @add(wording.at(spot))
      }
    }
  }

  if not stop.kind.is_always_labeled { return }
  spot = @spot_with_leader(wording, stop.at, max(beside, stop.radius + 3.0))
  @add_or_crowd_out(wording, spot, stop.at)
}

// A line's tag goes beside its ride, or else beside its wait.
fn Sheet.tag_lines(edit self, network: Network, drawing: Diagram) {
  strokes = drawing.strokes.sorted_by(stroke => -stroke.span())
  rides = strokes.filter(stroke => stroke.way is :ride(_))
  @add_tags(network, rides, :alongside)
  @add_tags(network, rides, :nearby(none))

  // These stay within what the diagram already covers, so that nothing has to move for them.
  waits = strokes.filter(stroke => stroke.way is :wait(_))
  @add_tags(network, waits, :nearby(bounds(drawing, @labels)))
}

type TagSpot = alongside | nearby(room: Rect?)

// Tags each line that has no tag yet, by the first of its strokes that has such a spot.
fn Sheet.add_tags(edit self, network: Network, strokes: [Stroke], wanted: TagSpot) {
  for stroke in strokes {
    :ride(line) | :wait(line) = stroke.way else continue
    if @tagged.has(line) { continue }
    tag = Wording { kind: :tag(line), rows: [Row.of(network.lines[line].name, :line)] }
    found = match wanted {
      :alongside => @spot_alongside(tag, stroke)
      :nearby(room) => @spot_nearby(tag, stroke, room)
    }

    if found is some(spot) {
      @add(tag.at(spot))
      _ = @tagged.add(line)
    }
  }
}

// Tries both sides of the stroke, at its middle and then nearer its ends.
fn Sheet.spot_alongside(self, tag: Wording, stroke: Stroke) -> Spot? {
  size = tag.size()
  for fraction in [0.5, 0.25, 0.75] {
    (point, direction) = stroke.part_way(fraction)
    across = vec2(direction.y, -direction.x)
    reach = across.abs().dot(size) / 2.0 + diagram.line_width / 2.0 + clearance * 2.0
    for side in [1.0, -1.0] {
      rect = Rect.around(point + across * (side * reach), size)
      if @fits(rect) { return Spot { rect } }
    }
  }

  none
}

// Tries all around the stroke, from its middle to its ends. It can be shorter than its tag, which
// then has to stand back to clear the marks.
fn Sheet.spot_nearby(self, tag: Wording, stroke: Stroke, room: Rect?) -> Spot? {
  for point in stroke.points_from_middle() {
    around = [5.0, 12.0].flat_map(gap => tag.spots_around(point, diagram.line_width / 2.0 + gap))
    free = around.filter(spot => {
      not (room is some(whole) and whole.union(spot.rect) != whole) and @fits(spot.rect)
    })

    // The best is close, and level with the point. Ahead or behind, it could be for another line.
    best = free.min_by(spot => {
      spot.rect.distance_to(point) + (spot.rect.center().length() - point.length()).abs()
    })

    if best is some(spot) { return spot }
  }

  none
}

// In order of preference, what a leader may cross.
type Crossing = nothing | only_branches

fn Sheet.label_destination(edit self, name: Str, destination: Destination) {
  var rows = lettering.wrap(name, :destination, max_row_width)
  rows.push(Row.of("{destination.minutes} min", :minutes))
  @label_point(Wording { kind: :destination, rows }, destination.at)
}

fn Sheet.label_point(edit self, wording: Wording, point: Point) {
  @add_or_crowd_out(wording, @spot_for(wording, point), point)
}

fn Sheet.add_or_crowd_out(edit self, wording: Wording, found: Spot?, point: Point) {
  match found {
    some(spot) => @add(wording.at(spot))
    none => @crowded_out.push((wording, point))
  }
}

fn Sheet.spot_for(self, wording: Wording, dot: Point) -> Spot? {
  for distance in [beside, beside + 5.0] {
    for spot in wording.spots_around(dot, distance) {
      if @marks.is_nearest_end(dot, spot.rect) and @fits(spot.rect) { return spot }
    }
  }

  @spot_with_leader(wording, dot, beside)
}

// The leader's first `hidden` pixels are in or right beside its own mark.
fn Sheet.spot_with_leader(self, wording: Wording, dot: Point, hidden: F64) -> Spot? {
  for crossing in Crossing.all {
    for length in leader_lengths {
      for spot in wording.spots_around(dot, length) {
        if @fits(spot.rect)
            and @can_lead(dot, hidden, spot.rect, crossing)
            and @marks.are_missed_by_leader(dot, spot.rect.nearest(dot))
            and not (wording.kind is :destination and @marks.has_end_within(led_gap, spot.rect)) {
          return Spot { ..spot, leader: dot }
        }
      }
    }
  }

  none
}

// The page grows to hold its labels, so there's always room in a column on each side of it.
fn Sheet.add_columns(edit self, outer_radius: F64) {
  var edge = outer_radius
  for label in @labels { edge = max(edge, max(-label.rect.low.x, label.rect.high.x)) }

  waiting = @crowded_out.sorted_by(((_, dot)) => dot.y)
  for (side, align) in [(1.0, Align.start), (-1.0, Align.end)] {
    column = waiting.filter(((_, dot)) => (dot.x >= 0.0) == (side > 0.0))
    var top = 0.0
    for (wording, _) in column { top -= (wording.size().y + word_gap) / 2.0 }

    for (wording, dot) in column {
      size = wording.size()
      center = vec2(side * (edge + beside * 2.0 + size.x / 2.0), top + size.y / 2.0)
      @labels.push(wording.at(Spot { rect: Rect.around(center, size), align, leader: dot }))
      top += size.y + word_gap
    }
  }
}

fn Sheet.can_lead(self, dot: Point, hidden: F64, rect: Rect, crossing: Crossing) -> Bool {
  end = rect.nearest(dot)
  start = dot + (end - dot).normalize_or_zero() * hidden
  space.squares_along(start, end).all(square => match crossing {
    :nothing => @space.is_free(square)
    :only_branches => not @space.has_text(square)
  })
}

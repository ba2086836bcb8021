// Finds a clear place for each label.
import math { pi, tau }
import vectors { vec2 }
import ./diagram { Destination, Diagram, Stop, Stroke }
import ./geometry { Capsule, Point, Rect, polar }
import ./lettering { Row }
import ./network { LineId, Network }
import ./space { Space }

// A label that had to move away from its dot has a `leader`, a thin line to it from that point.
// A line's name is on a tag in the color of that `line`.
pub data Label {
  rows: List<Row>,
  rect: Rect,
  align: Align = :middle,
  leader: Point? = none,
  line: LineId? = none,
}

pub fn Label.is_sign(self) -> Bool { @rows.any(row => row.style is :sign) }

pub type Align = start | middle | end

const clearance = 2.5  // The least space around a label.
const word_gap = 9.0   // Labels that are side by side need more, or they read as one.
const max_row_width = 140.0
const max_stop_width = 80.0
const max_sign_width = 260.0
const sign_padding: Point = vec2(16.0, 8.0)  // A sign's words are in a frame.
const tag_padding: Point = vec2(12.0, 4.0)
const directions = 24

// A label without a leader is about this far from its dot, and `doubt` farther from any other.
const beside = 13.0
const doubt = 7.0
const leader_lengths = [30.0, 45.0, 65.0, 90.0, 120.0, 160.0, 210.0, 270.0]

// A leader is easy to overlook, so a destination's label that has one stays 25 pixels from every
// dot, even once the SVG has rounded them.
const led_gap = 25.2

// A leader misses another dot by this much, and a stop's name is this much farther from any other
// mark than from its own.
const miss = 2.0

const home_mark = Capsule.disc(geometry.home, diagram.home_radius)

// Every destination gets a label. A ring, a stop or a line only gets one if there's room beside it,
// but a close-up has all its signs and names all its stops.
pub fn place(network: Network, diagram: Diagram) -> List<Label> {
  var sheet = Sheet.with_ink(diagram)
  sheet.outline = diagram.outline.map(minutes => diagram.dial.radius(minutes))
  for minutes in diagram.dial.rings { sheet.label_ring(minutes, diagram.dial.radius(minutes)) }
  if sheet.outline is some(radius) { sheet.label_outline(radius) }

  for exit in diagram.exits {
    sheet.label_point(lettering.wrap(exit.sign, :sign, max_sign_width), exit.head)
  }

  // There's least room near home, so those destinations choose first.
  for destination in diagram.destinations.sorted_by(destination => destination.minutes) {
    sheet.label_destination(network.places.name(destination.place), destination)
  }

  named = Set.of(diagram.destinations.map(destination => destination.place))
  is_close_up = diagram.dial.rim is not none
  if is_close_up and diagram.has_boarding_at_home() and not named.has(network.home) {
    sheet.label_stop(network.places.name(network.home), home_mark, is_required: true)
  }

  for stop in diagram.stops.sorted_by(stop => stop.kind != :transfer) {
    if stop.kind is :passed or named.has(stop.place) { continue }
    sheet.label_stop(
      network.places.name(stop.place),
      Capsule.disc(stop.at, stop.kind.radius),
      is_close_up,
    )
  }

  sheet.tag_lines(network, diagram)
  sheet.add_columns(diagram.radius())
  sheet.labels
}

// What a diagram and its labels cover.
pub fn bounds(drawing: Diagram, labels: [Label]) -> Rect {
  var whole = Rect.around(geometry.home, vec2(2.0, 2.0) * drawing.radius())
  for label in labels { whole = whole.union(label.rect) }
  whole
}

type Sheet {
  space: Space,
  dots: List<Point>,  // An arrowhead counts as a dot, and its sign is placed like a dot's label.
  marks: Space = Space.new(),  // The dots and stops that a name could be taken for.
  led_marks: List<Capsule> = [],  // What else a leader could seem to start from.
  outline: F64? = none,  // Its radius. Labels keep off it, but a leader may cross it.
  labels: List<Label> = [],
  tagged: Set<LineId> = Set(),
  crowded_out: List<(List<Row>, Point)> = [],
}

fn Sheet.with_ink(drawing: Diagram) -> Sheet {
  var space = Space.new()
  for stroke in drawing.strokes {
    width = if stroke.way is :walk { diagram.walk_width } else { diagram.line_width }
    for at in 1..stroke.points.size {
      space.add_ink(Capsule {
        from: stroke.points[at - 1],
        to: stroke.points[at],
        radius: width / 2.0,
      })
    }
  }

  space.add_ink(home_mark)
  for stop in drawing.stops { space.add_ink(Capsule.disc(stop.at, stop.kind.radius)) }
  for destination in drawing.destinations {
    space.add_ink(Capsule.disc(destination.at, beside - clearance * 1.5))
  }

  var marks = Space.new()
  dots = drawing.destinations.map(destination => destination.at)
  for dot in dots { marks.add_ink(Capsule.disc(dot, diagram.destination_radius)) }
  stops = drawing.stops
    .filter(stop => stop.kind is not :passed)
    .map(stop => Capsule.disc(stop.at, stop.kind.radius))
  for stop in stops { marks.add_ink(stop) }
  if drawing.dial.rim is none { return Sheet { space, dots, marks } }

  heads = drawing.exits.map(exit => Capsule.disc(exit.head, diagram.arrowhead_radius))
  for head in heads {
    space.add_ink(head)
    marks.add_ink(head)
  }

  marks.add_ink(home_mark)
  Sheet {
    space,
    dots: dots + heads.map(head => head.from),
    marks,
    led_marks: stops + heads + [home_mark],
  }
}

fn Sheet.fits(self, label: Label) -> Bool {
  rect = label.rect
  not @space.has_text(Rect.around(rect.center(), rect.size() + vec2(word_gap, clearance) * 2.0))
    and not @space.has_ink(rect.grown(clearance))
    and not (@outline is some(radius) and rect.grown(clearance).is_on_circle(radius))
}

fn Sheet.add(edit self, take label: Label) {
  @space.add_text(label.rect)
  if label.leader is some(from) {
    @space.add_ink(Capsule { from, to: label.rect.nearest(from), radius: 0.5 })
  }

  @labels.push(label)
}

// The layout leaves the top of the page free for these.
fn Sheet.label_ring(edit self, minutes: Int, radius: F64) {
  row = Row.of("{minutes} min", :ring)
  gap = if @outline == radius { clearance + 1.0 } else { 1.0 }
  center = vec2(0.0, -radius - row.height() / 2.0 - gap)
  label = Label { rect: Rect.around(center, vec2(row.width, row.height())), rows: [row] }
  if @fits(label) { @add(label) }
}

// Tries all the way around the outside, from the top down.
fn Sheet.label_outline(edit self, radius: F64) {
  rows = [Row.of("Close-up", :outline)]
  around = labels_around(rows, geometry.home, max(radius, diagram.home_radius) + clearance * 2.0)
  match around.sorted_by(label => label.rect.center().y).first_where(label => @fits(label)) {
    some(label) => @add(label)
    none => @label_point(rows, polar(0.0, radius))
  }
}

fn Sheet.label_stop(edit self, name: Str, stop: Capsule, is_required: Bool) {
  rows = lettering.wrap(name, :stop, max_stop_width)
  for gap in [4.5, 8.0] {
    for label in labels_around(rows, stop.from, stop.radius + gap) {
      if @fits(label) and @is_nearest(stop, label.rect) { return @add(label) }
    }
  }

  if not is_required { return }
  spot = @spot_with_leader(rows, stop.from, max(beside, stop.radius + 3.0))
  @add_or_crowd_out(spot, rows, stop.from)
}

fn Sheet.is_nearest(self, stop: Capsule, rect: Rect) -> Bool {
  reach = rect.distance_to(stop.from) - stop.radius + miss
  not @marks.any_ink_near(rect.grown(reach), mark => {
    mark.from != stop.from and rect.distance_to(mark.from) - mark.radius <= reach
  })
}

// A line's tag goes beside its ride, or else beside its wait.
fn Sheet.tag_lines(edit self, network: Network, drawing: Diagram) {
  strokes = drawing.strokes.sorted_by(stroke => -stroke.span())
  rides = strokes.filter(stroke => stroke.way is :ride(_))
  @add_tags(network, rides, :alongside)
  @add_tags(network, rides, :nearby(none))

  // These stay within what the diagram already covers, so that nothing has to move for them.
  waits = strokes.filter(stroke => stroke.way is :wait(_))
  @add_tags(network, waits, :nearby(bounds(drawing, @labels)))
}

type TagSpot = alongside | nearby(room: Rect?)

// Tags each line that has no tag yet, by the first of its strokes that has such a spot.
fn Sheet.add_tags(edit self, network: Network, strokes: [Stroke], wanted: TagSpot) {
  for stroke in strokes {
    :ride(line) | :wait(line) = stroke.way else continue
    if @tagged.has(line) { continue }
    rows = [Row.of(network.lines[line].name, :line)]
    spot = match wanted {
      :alongside => @spot_alongside(rows, stroke)
      :nearby(room) => @spot_nearby(rows, stroke, room)
    }

    if spot is some(label) {
      @add(Label { ..label, align: :middle, line })
      _ = @tagged.add(line)
    }
  }
}

// Tries both sides of the stroke, at its middle and then nearer its ends.
fn Sheet.spot_alongside(self, rows: [Row], stroke: Stroke) -> Label? {
  size = size_of(rows)
  for fraction in [0.5, 0.25, 0.75] {
    (point, direction) = stroke.part_way(fraction)
    across = vec2(direction.y, -direction.x)
    reach = across.abs().dot(size) / 2.0 + diagram.line_width / 2.0 + clearance * 2.0
    for side in [1.0, -1.0] {
      label = Label { rows, rect: Rect.around(point + across * (side * reach), size) }
      if @fits(label) { return label }
    }
  }

  none
}

// Tries all around the stroke, from its middle to its ends. It can be shorter than its tag, which
// then has to stand back to clear the marks.
fn Sheet.spot_nearby(self, rows: [Row], stroke: Stroke, room: Rect?) -> Label? {
  for point in stroke.points_from_middle() {
    around = [5.0, 12.0].flat_map(gap => labels_around(rows, point, diagram.line_width / 2.0 + gap))
    free = around.filter(label => {
      not (room is some(whole) and whole.union(label.rect) != whole) and @fits(label)
    })

    // The best is close, and level with the point. Ahead or behind, it could be for another line.
    best = free.min_by(label => {
      label.rect.distance_to(point) + (label.rect.center().length() - point.length()).abs()
    })

    if best is some(label) { return label }
  }

  none
}

// In order of preference, what a leader may cross.
type Crossing = nothing | only_branches

fn Sheet.label_destination(edit self, name: Str, destination: Destination) {
  var rows = lettering.wrap(name, :destination, max_row_width)
  rows.push(Row.of("{destination.minutes} min", :minutes))
  @label_point(rows, destination.at)
}

fn Sheet.label_point(edit self, rows: [Row], point: Point) {
  @add_or_crowd_out(@spot_for(rows, point), rows, point)
}

fn Sheet.add_or_crowd_out(edit self, take spot: Label?, rows: [Row], point: Point) {
  match take spot {
    some(label) => @add(label)
    none => @crowded_out.push((rows, point))
  }
}

fn Sheet.spot_for(self, rows: [Row], dot: Point) -> Label? {
  reach = size_of(rows).length() + beside * 4.0
  rivals = @dots.filter(other => other != dot and (other - dot).length() < reach)
  for distance in [beside, beside + 5.0] {
    for label in labels_around(rows, dot, distance) {
      is_plain =
        rivals.all(other => label.rect.distance_to(other) >= label.rect.distance_to(dot) + doubt)
      if is_plain and @fits(label) { return label }
    }
  }

  @spot_with_leader(rows, dot, beside)
}

// The leader's first `hidden` pixels are in or right beside its own mark.
fn Sheet.spot_with_leader(self, rows: [Row], dot: Point, hidden: F64) -> Label? {
  for crossing in Crossing.all {
    for length in leader_lengths {
      for label in labels_around(rows, dot, length) {
        if @fits(label)
            and @can_lead(dot, hidden, label.rect, crossing)
            and @misses_dots(dot, label.rect)
            and not @seems_to_name_a_dot(label) {
          return Label { ..label, leader: dot }
        }
      }
    }
  }

  none
}

fn Sheet.seems_to_name_a_dot(self, label: Label) -> Bool {
  label.rows.any(row => row.style is :destination)
    and @dots.any(dot => label.rect.distance_to(dot) < led_gap)
}

// The page grows to hold its labels, so there's always room in a column on each side of it.
fn Sheet.add_columns(edit self, outer_radius: F64) {
  var edge = outer_radius
  for label in @labels { edge = max(edge, max(-label.rect.low.x, label.rect.high.x)) }

  waiting = @crowded_out.sorted_by(((_, dot)) => dot.y)
  for (side, align) in [(1.0, Align.start), (-1.0, Align.end)] {
    column = waiting.filter(((_, dot)) => (dot.x >= 0.0) == (side > 0.0))
    var top = 0.0
    for (rows, _) in column { top -= (size_of(rows).y + word_gap) / 2.0 }

    for (rows, dot) in column {
      size = size_of(rows)
      center = vec2(side * (edge + beside * 2.0 + size.x / 2.0), top + size.y / 2.0)
      @labels.push(Label { rows, rect: Rect.around(center, size), align, leader: dot })
      top += size.y + word_gap
    }
  }
}

fn Sheet.can_lead(self, dot: Point, hidden: F64, rect: Rect, crossing: Crossing) -> Bool {
  end = rect.nearest(dot)
  start = dot + (end - dot).normalize_or_zero() * hidden
  space.squares_along(start, end).all(square => match crossing {
    :nothing => @space.is_free(square)
    :only_branches => not @space.has_text(square)
  })
}

// A leader that ran under another dot would seem to start there. But no leader can miss one that's
// on top of its own.
fn Sheet.misses_dots(self, dot: Point, rect: Rect) -> Bool {
  room = diagram.destination_radius + miss
  leader = Capsule { from: dot, to: rect.nearest(dot), radius: 0.0 }
  @dots.all(other => (other - dot).length() <= room or leader.distance_to(other) > room)
    and @led_marks.all(mark => {
      (mark.from - dot).length() <= mark.radius + miss
        or leader.distance_to(mark.from) > mark.radius + miss
    })
}

fn size_of(rows: [Row]) -> Point {
  size = lettering.block_size(rows)
  if rows.any(row => row.style is :line) { return size + tag_padding }
  if rows.any(row => row.style is :sign) { size + sign_padding } else { size }
}

// The places at this distance from a point, starting with the one that's away from home.
fn labels_around(rows: [Row], point: Point, distance: F64) -> List<Label> {
  outward = point.x.atan2(-point.y)
  angles = List.filled_by(directions, at => tau * F64(at) / F64(directions))
  size = size_of(rows)
  angles.sorted_by(angle => ((angle - outward + pi).floor_mod(tau) - pi).abs()).map(angle => {
    // The label touches the circle around the point with the side or corner that faces it.
    side = polar(angle, 2.0).map(part => part.clamp(-1.0, 1.0))
    align: Align = if side.x > 0.5 { :start } else if side.x < -0.5 { :end } else { :middle }
    Label {
      rows,
      rect: Rect.around(point + polar(angle, distance) + side * size / 2.0, size),
      align,
    }
  })
}

// A diagram with the labels that it has so far. It keeps each new one clear of all the rest.
import vectors { vec2 }
import ./diagram { Diagram }
import ./geometry { Capsule, Point, Rect }
import ./label { Align, Label, Spot, Wording }
import ./marks { Mark, Marks }
import ./space { Space }

pub const clearance = 2.5  // The least space around a label.
const word_gap = 9.0       // Labels that are side by side need more, or they read as one.

// A label without a leader is about this far from its dot.
const beside = 13.0

// The paper this far around a dot is kept for its own label. With their `clearance`, other labels
// can then come no nearer than half a clearance inside `beside`. That half lets its own still fit,
// since at a slant the edge of a label is a little nearer than `beside`.
const dot_halo = beside - clearance * 1.5

const leader_lengths = [30.0, 45.0, 65.0, 90.0, 120.0, 160.0, 210.0, 270.0]

// A leader is easy to overlook, so a destination's label that has one stays 25 pixels from every
// dot, even once the SVG has rounded them.
const led_gap = 25.2

// What a diagram and its labels cover.
pub fn bounds(drawing: Diagram, labels: [Label]) -> Rect {
  var whole = Rect.around(geometry.home, vec2(2.0, 2.0) * drawing.radius())
  for label in labels { whole = whole.union(label.rect) }
  whole
}

pub type Sheet {
  space: Space,
  pub readonly marks: Marks,
  pub readonly outline: F64? = none,  // Its radius. Labels keep off it, but a leader may cross it.
  pub readonly labels: List<Label> = [],
  crowded_out: List<(Wording, Point)> = [],  // These wait for `add_columns`.
}

pub fn Sheet.of(drawing: Diagram) -> Sheet {
  outline = drawing.outline.map(minutes => drawing.dial.radius(minutes))
  Sheet { space: space_under(drawing), marks: Marks.of(drawing), outline }
}

fn space_under(drawing: Diagram) -> Space {
  var space = Space.new()
  for stroke in drawing.strokes {
    width = if stroke.way is :walk { diagram.walk_width } else { diagram.line_width }
    for at in 1..stroke.points.size {
      space.add_ink(Capsule {
        from: stroke.points[at - 1],
        to: stroke.points[at],
        radius: width / 2.0,
      })
    }
  }

  space.add_ink(Capsule.disc(geometry.home, diagram.home_radius))
  for stop in drawing.stops { space.add_ink(Capsule.disc(stop.at, stop.kind.radius)) }
  for dot in drawing.destinations { space.add_ink(Capsule.disc(dot.at, dot_halo)) }
  for exit in drawing.exits {
    space.add_ink(Capsule.disc(exit.head, diagram.arrowhead_radius))
  }

  space
}

pub fn Sheet.fits(self, rect: Rect) -> Bool {
  not @space.has_text(Rect.around(rect.center(), rect.size() + vec2(word_gap, clearance) * 2.0))
    and not @space.has_ink(rect.grown(clearance))
    and not (@outline is some(radius) and rect.grown(clearance).is_on_circle(radius))
}

pub fn Sheet.add(edit self, take label: Label) {
  @space.add_text(label.rect)
  if label.leader is some(from) {
    @space.add_ink(Capsule { from, to: label.rect.nearest(from), radius: 0.5 })
  }

  @labels.push(label)
}

// The label goes beside the point if it can, or else it gets a leader.
pub fn Sheet.add_at_point(edit self, wording: Wording, point: Point) {
  @add_or_crowd_out(wording, @spot_for(wording, point), point)
}

pub fn Sheet.add_with_leader(edit self, wording: Wording, mark: Mark) {
  found = @spot_with_leader(wording, mark.at, max(beside, mark.radius + 3.0))
  @add_or_crowd_out(wording, found, mark.at)
}

fn Sheet.add_or_crowd_out(edit self, wording: Wording, found: Spot?, point: Point) {
  match found {
    some(spot) => @add(wording.at(spot))
    none => @crowded_out.push((wording, point))
  }
}

fn Sheet.spot_for(self, wording: Wording, dot: Point) -> Spot? {
  for distance in [beside, beside + 5.0] {
    for spot in wording.spots_around(dot, distance) {
      if @marks.is_nearest_end(dot, spot.rect) and @fits(spot.rect) { return spot }
    }
  }

  @spot_with_leader(wording, dot, beside)
}

// In order of preference, what a leader may cross.
type Crossing = nothing | only_branches

// The leader's first `hidden` pixels are in or right beside its own mark.
fn Sheet.spot_with_leader(self, wording: Wording, dot: Point, hidden: F64) -> Spot? {
  for crossing in Crossing.all {
    for length in leader_lengths {
      for spot in wording.spots_around(dot, length) {
        if @fits(spot.rect)
            and @can_lead(dot, hidden, spot.rect, crossing)
            and @marks.are_missed_by_leader(dot, spot.rect.nearest(dot))
            and not (wording.kind is :destination and @marks.has_end_within(led_gap, spot.rect)) {
          return Spot { ..spot, leader: dot }
        }
      }
    }
  }

  none
}

fn Sheet.can_lead(self, dot: Point, hidden: F64, rect: Rect, crossing: Crossing) -> Bool {
  end = rect.nearest(dot)
  start = dot + (end - dot).normalize_or_zero() * hidden
  space.squares_along(start, end).all(square => match crossing {
    :nothing => @space.is_free(square)
    :only_branches => not @space.has_text(square)
  })
}

// The page grows to hold its labels, so there's always room in a column on each side of it.
pub fn Sheet.add_columns(edit self, outer_radius: F64) {
  var edge = outer_radius
  for label in @labels { edge = max(edge, max(-label.rect.low.x, label.rect.high.x)) }

  waiting = @crowded_out.sorted_by(((_, dot)) => dot.y)
  for (side, align) in [(1.0, Align.start), (-1.0, Align.end)] {
    column = waiting.filter(((_, dot)) => (dot.x >= 0.0) == (side > 0.0))
    var top = 0.0
    for (wording, _) in column { top -= (wording.size().y + word_gap) / 2.0 }

    for (wording, dot) in column {
      size = wording.size()
      center = vec2(side * (edge + beside * 2.0 + size.x / 2.0), top + size.y / 2.0)
      @labels.push(wording.at(Spot { rect: Rect.around(center, size), align, leader: dot }))
      top += size.y + word_gap
    }
  }
}

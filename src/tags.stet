// Puts each line's name on a tag beside its ride, or else beside its wait.
import vectors { vec2 }
import ./diagram { Diagram, Stroke }
import ./geometry { Point, Rect }
import ./label { Spot, Wording }
import ./lettering { Row }
import ./network { LineId, Network }
import ./sheet { Sheet, bounds, clearance }

pub fn add(edit sheet: Sheet, network: Network, drawing: Diagram) {
  strokes = drawing.strokes.sorted_by(stroke => -span(stroke.points))
  rides = strokes.filter(stroke => stroke.way is :ride(_))
  var tagged = Set<LineId>()
  add_missing(edit sheet, edit tagged, network, rides, :alongside)
  add_missing(edit sheet, edit tagged, network, rides, :nearby(none))

  // These stay within what the diagram already covers, so that nothing has to move for them.
  waits = strokes.filter(stroke => stroke.way is :wait(_))
  room = bounds(drawing, sheet.labels)
  add_missing(edit sheet, edit tagged, network, waits, :nearby(room))
}

type Search = alongside | nearby(room: Rect?)

// Tags each line that has no tag yet, by the first of its strokes where the search finds a spot.
fn add_missing(
  edit sheet: Sheet,
  edit tagged: Set<LineId>,
  network: Network,
  strokes: [Stroke],
  search: Search,
) {
  for stroke in strokes {
    :ride(line) | :wait(line) = stroke.way else continue
    if tagged.has(line) { continue }
    tag = Wording { kind: :tag(line), rows: [Row.of(network.lines[line].name, :line)] }
    found = match search {
      :alongside => spot_alongside(sheet, tag, stroke)
      :nearby(room) => spot_nearby(sheet, tag, stroke, room)
    }

    if found is some(spot) {
      sheet.add(tag.at(spot))
      _ = tagged.add(line)
    }
  }
}

// Tries both sides of the stroke, at its middle and then nearer its ends.
fn spot_alongside(sheet: Sheet, tag: Wording, stroke: Stroke) -> Spot? {
  size = tag.size()
  for fraction in [0.5, 0.25, 0.75] {
    (point, direction) = part_way(stroke.points, fraction)
    across = vec2(direction.y, -direction.x)
    reach = across.abs().dot(size) / 2.0 + diagram.line_width / 2.0 + clearance * 2.0
    for side in [1.0, -1.0] {
      rect = Rect.around(point + across * (side * reach), size)
      if sheet.fits(rect) { return Spot { rect } }
    }
  }

  none
}

// Tries all around the stroke, from its middle to its ends. It can be shorter than its tag, which
// then has to stand back to clear the marks.
fn spot_nearby(sheet: Sheet, tag: Wording, stroke: Stroke, room: Rect?) -> Spot? {
  for point in points_from_middle(stroke.points) {
    around = [5.0, 12.0].flat_map(gap => tag.spots_around(point, diagram.line_width / 2.0 + gap))
    free = around.filter(spot => {
      not (room is some(whole) and whole.union(spot.rect) != whole) and sheet.fits(spot.rect)
    })

    // The best is close, and level with the point. Ahead or behind, it could be for another line.
    best = free.min_by(spot => {
      spot.rect.distance_to(point) + (spot.rect.center().length() - point.length()).abs()
    })

    if best is some(spot) { return spot }
  }

  none
}

// The distance between a stroke's ends.
fn span(points: [Point]) -> F64 { (points[points.size - 1] - points[0]).length() }

// The point that's about this fraction of the way along a stroke, and the direction there.
fn part_way(points: [Point], fraction: F64) -> (Point, Point) {
  position = fraction * F64(points.size - 1)
  at = position.floor().to_int_clamped(0, points.size - 2)
  (from, to) = (points[at], points[at + 1])
  (from.mix(to, position - F64(at)), (to - from).normalize_or_zero())
}

// Evenly spaced points, from a stroke's middle out to both ends. They're at most 6 pixels apart,
// unless that would take more than 65.
fn points_from_middle(points: [Point]) -> List<Point> {
  var lengths: List<F64> = [0.0]  // From its start to each of its points.
  for at in 1..points.size {
    lengths.push(lengths[at - 1] + (points[at] - points[at - 1]).length())
  }

  half = lengths[lengths.size - 1] / 2.0
  count = (half / 6.0).ceil().to_int_clamped(1, 32)
  List.filled_by(count * 2 + 1, at => at - count).sorted_by(step => step.abs()).map(step => {
    along = half + half * F64(step) / F64(count)
    at = lengths[1..lengths.size - 1].partition_point(length => length < along)
    points[at] + (points[at + 1] - points[at]).normalize_or_zero() * (along - lengths[at])
  })
}

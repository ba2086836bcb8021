// The shapes of one diagram, and where they are. The page module adds its labels, and puts it on a
// page.
import vectors { vec2 }
import ./close_up { CloseUp }
import ./dial { Dial }
import ./geometry { Point }
import ./itinerary
import ./journeys { Journey }
import ./layout
import ./network { Network, PlaceId, Way }
import ./travel
import ./tree { Merged, Step, Tree }

pub data Diagram {
  dial: Dial,
  strokes: List<Stroke>,
  stops: List<Stop>,
  destinations: List<Destination>,
  exits: List<Exit> = [],
  names_every_stop: Bool = false,  // Otherwise a stop is named only if there's room beside it.
  outline: Int? = none,            // In an overview, the minutes that the close-up shows.
}

pub data Stroke { way: Way, points: List<Point> }
pub data Stop { kind: StopKind, place: PlaceId, at: Point }
pub data Destination { place: PlaceId, minutes: Int, itinerary: Text, at: Point }

// Where a group of far journeys gets to a close-up's rim, and the center of its arrowhead.
pub data Exit { sign: Text, at: Point, head: Point }

// At a transfer, a journey that has already had a ride boards again. A stop is `used` if someone
// boards for the first time or gets off there, and `passed` if they all stay aboard.
pub table StopKind | radius: F64 {
  passed           | 1.6
  used             | 4.5
  transfer         | 9.5
}

pub const home_radius = 11.0
pub const destination_radius = 6.0
pub const arrowhead_radius = 9.0
const arrowhead_base = 6.7  // How far that is behind its center.
pub const walk_width = 3.4
pub const line_width = 7.0

pub fn Diagram.of(network: Network, journeys: [Journey]) -> Diagram {
  spec branches = tree.merge(journeys)
  spec laid_out = layout.paths(branches.tree, marked_steps(branches), result.dial)

  // Nothing is cut off.
  claim result.dial.rim is none

  // Each step that takes any time has one stroke, and there are no others.
  claim are_strokes_of(result.strokes, branches.tree.steps, laid_out, result.dial)

  // Each journey has one dot, with its place and its time, at the end of its own branch.
  claim result.destinations.size == journeys.size and every at, journey in journeys {
    is_dot_of(result.destinations[at], journey, result.dial)
      and is_end_of(result.destinations[at].at, laid_out, branches.ends[at])
  }

  // The transfer marks are just where someone who has had a ride starts to wait for another.
  claim are_transfers_of(
    result.stops, branches.tree.steps, laid_out, result.dial, branches.tree.steps.size,
  )

  usual = Dial.new(journeys.map(journey => journey.minutes).max() else 0, journeys.size)
  Branches { dial, strokes, stops, ends } = Branches.of(journeys, usual)
  destinations =
    List.filled_by(journeys.size, at => Destination.of(network, journeys[at], ends[at]))
  Diagram { dial, strokes, stops, destinations }
}

// The journeys are merged whole, and only their drawing is cut. So legs that differ beyond the rim
// aren't shared, and a stop on the rim is marked for what people go on to do there.
pub fn Diagram.close_up(network: Network, journeys: [Journey], split: CloseUp) -> Diagram {
  spec branches = tree.merge(journeys)
  spec steps = branches.tree.steps
  spec laid_out = layout.paths(branches.tree, marked_steps(branches), result.dial)

  // The strokes and the transfer marks are those of the whole journeys, up to the rim.
  claim result.dial.rim == split.rim
  claim are_strokes_of(result.strokes, steps, laid_out, result.dial)
  claim are_transfers_of(result.stops, steps, laid_out, result.dial, steps.size)

  // Each near journey has one dot, with its place and its time, at the end of its own branch.
  claim result.destinations.size == split.near.size and every n, at in split.near {
    at < journeys.size
      and is_end_of(result.destinations[n].at, laid_out, branches.ends[at])
      and if journeys[at].minutes <= split.rim {
        is_dot_of(result.destinations[n], journeys[at], result.dial)
      }
  }

  // Each group has one exit, on the rim, at the end of its first journey's branch.
  claim result.exits.size == split.groups.size and every n, group in split.groups {
    group[0] < journeys.size
      and is_end_of(result.exits[n].at, laid_out, branches.ends[group[0]])
      and if journeys[group[0]].minutes > split.rim {
        result.dial.shows(result.exits[n].at, split.rim)
      }
  }

  usual = Dial.with_rim(split.rim, split.near.size + split.groups.size)
  Branches { dial, strokes, stops, ends } = Branches.of(journeys, usual)
  destinations = split.near.map(at => Destination.of(network, journeys[at], ends[at]))
  exits = split.groups.map(group => {
    at = ends[group[0]]
    Exit {
      sign: close_up.sign(network, journeys, group),
      at,
      head: arrowhead_at(at, stops, destinations),
    }
  })

  Diagram { dial, strokes, stops, destinations, exits, names_every_stop: true }
}

// The far journeys, whole.
pub fn Diagram.overview(network: Network, journeys: [Journey], split: CloseUp) -> Diagram {
  // Each far journey has one dot, with its place and its time.
  claim result.destinations.size == split.far.size and every n, at in split.far {
    at < journeys.size and is_dot_of(result.destinations[n], journeys[at], result.dial)
  }

  Diagram { ..Diagram.of(network, split.far.map(at => journeys[at])), outline: split.rim }
}

// An arrowhead's base is on the rim, or just beyond a mark that's there.
fn arrowhead_at(end: Point, stops: [Stop], destinations: [Destination]) -> Point {
  var mark = if destinations.any(dot => dot.at == end) { destination_radius } else { 0.0 }
  if stops.first_where(stop => stop.at == end) is some(stop) { mark = max(mark, stop.kind.radius) }
  end + end.normalize_or_zero() * (mark * 1.2 + arrowhead_base)
}

// The arrowhead's tip, and then the corners of its base. It's longer than it's wide, so that it
// plainly points away from home.
pub fn Exit.arrowhead(self) -> [Point; 3] {
  ahead = @head.normalize_or_zero()
  (base, across) = (@head - ahead * arrowhead_base, vec2(ahead.y, -ahead.x) * 6.0)
  [@head + ahead * arrowhead_radius, base + across, base - across]
}

// How far from home anything is drawn, besides the labels and the marks on the last ring.
pub fn Diagram.radius(self) -> F64 {
  var radius = @dial.outer_radius()
  for exit in @exits { radius = max(radius, exit.head.length() + arrowhead_radius) }
  radius
}

pub fn Diagram.has_boarding_at_home(self) -> Bool {
  @strokes.any(stroke => stroke.way is not :walk and stroke.points[0] == geometry.home)
}

fn Destination.of(network: Network, journey: Journey, at: Point) -> Destination {
  Destination {
    place: journey.destination,
    minutes: journey.minutes,
    itinerary: itinerary.describe(network, journey),
    at,
  }
}

// What every kind of diagram has. `ends` has the point at which each journey's branch ends.
type Branches { dial: Dial, strokes: List<Stroke>, stops: List<Stop>, ends: List<Point> }

// The dial is the `usual` one, unless the marks need a larger one.
fn Branches.of(journeys: [Journey], usual: Dial) -> Branches {
  merged = tree.merge(journeys)
  marked = marked_steps(merged)
  dial = layout.dial_with_room(merged.tree, marked, usual)
  paths = layout.paths(merged.tree, marked, dial)
  (strokes, stops) = strokes_and_stops(merged.tree, paths, dial)
  Branches { dial, strokes, stops, ends: merged.ends.map(end => end_of(paths, end)) }
}

fn strokes_and_stops(
  branches: Tree,
  paths: [List<Point>],
  dial: Dial,
) -> (List<Stroke>, List<Stop>) {
  proved require paths.size == branches.steps.size
  proved require every at, step in branches.steps { layout.spans(paths[at], step, dial) }
  claim are_strokes_of(result.0, branches.steps, paths, dial)
  claim are_transfers_of(result.1, branches.steps, paths, dial, branches.steps.size)

  steps = branches.steps
  var strokes = List<Stroke>(), stops = List<Stop>()
  for at, kind in stop_kinds(steps) {
    invariant are_strokes_of(strokes, steps[..at], paths, dial)
    invariant are_transfers_of(stops, steps, paths, dial, at)

    step = steps[at]
    if layout.has_length(step, dial) {
      strokes.push(Stroke { way: step.leg.way, points: paths[at] })
    }

    if kind is some(stop) and dial.cut(step.end) == step.end {
      stops.push(Stop { kind: stop, place: step.leg.to, at: end_of(paths, at) })
    }
  }

  (strokes, stops)
}

// `paths` has the points of each step. One that begins on the rim or beyond it has no stroke.
pub spec fn are_strokes_of(
  strokes: [Stroke],
  steps: [Step],
  paths: [List<Point>],
  dial: Dial,
) -> Bool {
  step = steps.last() else return strokes.is_empty()
  earlier = steps[..steps.size - 1]
  if step.leg.minutes == 0 or (dial.rim is some(rim) and step.end - step.leg.minutes >= rim) {
    return are_strokes_of(strokes, earlier, paths, dial)
  }

  stroke = strokes.last() else return false
  stroke.way == step.leg.way
    and paths.get(earlier.size) is some(path)
    and identical(stroke.points, path)
    and layout.spans(path, step, dial)
    and are_strokes_of(strokes[..strokes.size - 1], earlier, paths, dial)
}

pub spec fn is_dot_of(dot: Destination, journey: Journey, dial: Dial) -> Bool {
  dot.place == journey.destination
    and dot.minutes == travel.minutes_of(journey.legs)
    and dial.shows(dot.at, dot.minutes)
}

// It only looks at the first `count` steps, and not beyond the rim.
pub spec fn are_transfers_of(
  stops: [Stop],
  steps: [Step],
  paths: [List<Point>],
  dial: Dial,
  count: Size,
) -> Bool {
  if count > steps.size { return false }
  marks = stops.filter(stop => stop.kind is :transfer)
  transfers = range_list(0, count)
    .filter(at => is_transfer(steps, at) and not (dial.rim is some(rim) and steps[at].end > rim))
  marks.size == transfers.size and every n, at in transfers {
    marks[n].place == steps[at].leg.to and is_end_of(marks[n].at, paths, at)
  }
}

pub spec fn is_transfer(steps: [Step], at: Size) -> Bool {
  has_had_ride(steps, at) and any next in steps { next.previous == at and next.leg.way is :wait(_) }
}

pub spec fn has_had_ride(steps: [Step], at: Size) -> Bool {
  decreases at

  step = steps.get(at) else return false
  step.leg.way is :ride(_)
    or (step.previous is some(before) and before < at and has_had_ride(steps, before))
}

pub spec fn is_end_of(point: Point, paths: [List<Point>], step: Size?) -> Bool {
  at = step else return identical(point, geometry.home)
  paths.get(at) is some(path) and path.last() is some(end) and identical(point, end)
}

fn end_of(paths: [List<Point>], step: Size?) -> Point {
  path = paths[step else return geometry.home]
  path[path.size - 1]
}

// The steps that end at a destination, or where someone gets on or off.
pub fn marked_steps(merged: Merged) -> Set<Size> {
  var marked = Set.of(merged.ends.filter_map(end => end))
  for at, kind in stop_kinds(merged.tree.steps) {
    if kind is some(:used | :transfer) { _ = marked.add(at) }
  }

  marked
}

// The mark, if any, at the end of each step.
fn stop_kinds(steps: [Step]) -> List<StopKind?> {
  proved require every at, step in steps {
    if step.previous is some(previous) { previous < at }
  }

  claim result.size == steps.size
  claim every at, kind in result { (kind == :transfer) == is_transfer(steps, at) }

  var kinds = List<StopKind?>(), has_ridden = List<Bool>()
  for done, step in steps {
    invariant kinds.size == done and has_ridden.size == done
    invariant every at in 0..done { has_ridden[at] == has_had_ride(steps, at) }
    invariant every at in 0..done {
      (kinds[at] == :transfer)
        == (has_ridden[at]
          and any next in steps[..done] { next.previous == at and next.leg.way is :wait(_) })
    }

    is_ride = step.leg.way is :ride(_)
    kinds.push(if is_ride { :passed } else { none })
    has_ridden.push(is_ride or (step.previous is some(before) and has_ridden[before]))

    previous = step.previous else continue
    match step.leg.way {
      :wait(_) => kinds[previous] = if has_ridden[previous] { :transfer } else { :used }
      :walk => if kinds[previous] == :passed { kinds[previous] = :used }
      :ride(_) => {}
    }
  }

  kinds
}

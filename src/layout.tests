import ./close_up
import ./diagram { Diagram }
import ./drawn { samples_along }
import ./plans { Plan }
import ./towns { Rim, Town, Twig }
import ./tree

fn turn(a: Point, b: Point, c: Point) -> F64 { (b - a).cross(c - a) }

fn are_opposite(a: F64, b: F64) -> Bool { min(a, b) < -1e-6 and max(a, b) > 1e-6 }

fn do_cross(a: [Point], b: [Point]) -> Bool {
  for i in 1..a.size {
    for j in 1..b.size {
      if are_opposite(turn(a[i - 1], a[i], b[j - 1]), turn(a[i - 1], a[i], b[j]))
          and are_opposite(turn(b[j - 1], b[j], a[i - 1]), turn(b[j - 1], b[j], a[i])) {
        return true
      }
    }
  }

  false
}

fn angle_of(point: Point) -> F64 { point.x.atan2(-point.y).floor_mod(tau) }

// Where a path is when it's this far from home.
fn point_at_radius(path: [Point], radius: F64) -> Point {
  at = path[1..].find_where(point => point.length() >= radius) else return path[path.size - 1]
  (from, to) = (path[at], path[at + 1])
  from.mix(to, (radius - from.length()) / (to.length() - from.length()))
}

fn paths_of(merged: tree.Merged, dial: Dial) -> List<List<Point>> {
  paths(merged.tree, diagram.marked_steps(merged), dial)
}

// It checks the close-up if there's a `rim`, and otherwise the plain diagram.
fn expect_sound_layout(file: Str, rim: close_up.Minutes? = none) {
  plan = Plan.of(file)
  drawing = if rim is some(minutes) { plan.close_up(minutes) else return } else { plan.diagram() }
  expect_sound_diagram(tree.merge(plan.journeys), drawing)
}

fn expect_sound_diagram(merged: tree.Merged, drawing: Diagram) {
  steps = merged.tree.steps
  dial = drawing.dial
  rim: Int = dial.rim else Int.max_value()
  minute = dial.outer_radius() / F64(dial.rings[dial.rings.size - 1])
  laid_out = paths_of(merged, dial)
  ends = laid_out.map(path => path[path.size - 1])

  for at, step in steps {
    // A step starts where the one before it ends, goes outward, and ends at its minute.
    path = laid_out[at]
    start = if step.previous is some(previous) { ends[previous] } else { geometry.home }
    expect (path[0] - start).length() < 1e-6
    expect (ends[at].length() - F64(min(step.end, rim)) * minute).abs() < 1e-6
    for i in 1..path.size { expect path[i].length() >= path[i - 1].length() }
    expect path.all(
      point => point.length() == 0.0 or top_gap / 2.0 < angle_of(point) < tau - top_gap / 2.0
    )

    for other in 0..at {
      if steps[other].end <= step.start() or step.end <= steps[other].start() { continue }
      expect not do_cross(path, laid_out[other])
    }
  }

  // The tips beyond a step are next to each other around the page, and no two have one angle.
  var tips = List.filled_by(steps.size, at => at).filter(at => {
    steps[at].start() < rim and not steps.any(step => step.previous == at and step.start() < rim)
  })

  tips.sort_by(tip => angle_of(ends[tip]))
  for i in 1..tips.size {
    expect angle_of(ends[tips[i]]) - angle_of(ends[tips[i - 1]]) > 1e-6
  }

  expect_room_at_marks(drawing)

  for at, step in steps {
    if step.leg.minutes == 0 or step.start() >= rim { continue }
    expect tips
        .chunks_by(tip => is_beyond(steps, tip, at))
        .count(run => is_beyond(steps, run[0], at))
      == 1
  }
}

// At each dot, each arrowhead, and each stop where someone gets on or off, every other branch is at
// least 30 pixels around the ring. If the ring has no room for that, each branch that reaches it
// gets an equal share, of at most a tenth.
fn expect_room_at_marks(drawing: Diagram) {
  dots = drawing.destinations.map(destination => destination.at)
  stops = drawing.stops.filter(stop => stop.kind is not :passed).map(stop => stop.at)
  for mark in dots + stops + drawing.exits.map(exit => exit.at) {
    radius = mark.length()
    gaps = gaps_around(drawing, mark)
    room = min(30.0, radius * min(tau / 10.0, tau * 11.0 / 12.0 / F64(gaps.size + 1)))
    expect gaps.all(gap => gap > room - 0.2)  // A bend is drawn as straight pieces.
  }
}

// The pixels from a mark to each other branch on its ring, by the shorter way around.
fn gaps_around(drawing: Diagram, mark: Point) -> List<F64> {
  radius = mark.length()
  others = drawing.strokes.filter(stroke => {
    (start, end) = (stroke.points[0], stroke.points[stroke.points.size - 1])
    end != mark and start.length() < radius - 1e-6 < end.length()
  })

  others.map(other => {
    apart = (angle_of(point_at_radius(other.points, radius)) - angle_of(mark)).abs()
    min(apart, tau - apart) * radius
  })
}

fn is_beyond(steps: [Step], step: Size, ancestor: Size) -> Bool {
  step == ancestor
    or (steps[step].previous is some(previous) and is_beyond(steps, previous, ancestor))
}

test "distance shows minutes, and branches keep to their own wedges" (twigs: List<Twig>) {
  set_time_limit(120s)  // It compares every pair of branches, piece by piece.
  expect_sound_layout(towns.bush_file(twigs))
}

test "branches keep to their wedges where lines run both ways, with or without a wait" (
  town: Town,
) {
  expect_sound_layout(town.full_file())
}

// Generated twigs mostly start at home, and these fork more.
test "branches keep to their wedges in trees with many forks" (seed: u32) {
  expect_sound_layout(towns.seeded_bush_file(seed, 16))
}

test "branches keep to their wedges in large trees" {
  expect_sound_layout(towns.seeded_bush_file(each(0..12), 80))
}

test "many short branches from one fork keep to their wedges" {
  var file = "home A\nwalk A -40- B\n"
  for n in 0..40 { file.add("walk B -1- C{n}\ndestination C{n}\n") }
  expect_sound_layout(file)
}

test "branches that leave one fork soon have clear paper between them" {
  (count, minutes) = (each(2..=5), each(5, 15, 30))
  var file = "home A\nwalk A -20- B\n"
  for n in 0..count {
    file.add("line L{n}\nwait 0\nstops B -{minutes}- C{n}\ndestination C{n}\n")
  }

  planned = Plan.of(file).journeys
  dial = Dial.new(20 + minutes, count)
  rides = paths_of(tree.merge(planned), dial)[1..]
    .filter(path => path[path.size - 1].length() > dial.radius(21))
  expect rides.size == count

  // A ride is 7 pixels wide.
  for at, ride in rides {
    beyond = samples_along(ride).filter(point => point.length() > dial.radius(20) + 30.0)
    for other in rides[..at] {
      expect samples_along(other).all(near => beyond.all(point => (point - near).length() > 9.0))
    }
  }
}

test "a short walk near home doesn't wind around it" {
  file = "home A\nwalk A -1- B -40- Far\nwalk B -1- C\ndestination Far\ndestination C"
  [_, far, near] =
    paths_of(tree.merge(Plan.of(file).journeys), Dial.new(41, 2)) else panic("expected three steps")
  expect (angle_of(near[near.size - 1]) - angle_of(far[0])).abs() < tau / 8.0
}

// At the smaller scale, the long walk used to run through D's dot.
test "a long branch has left a short one by the time that ends" {
  minutes = each(15, 100)
  walks = "walk A -1- B -1- C -1- D\nwalk C -1- E\nwalk B -{minutes}- Far"
  expect_sound_layout("home A\n{walks}\ndestination D\ndestination E\ndestination Far")
}

test "a close-up's branches are cut at its rim, and keep to their wedges" (town: Town, rim: Rim) {
  expect_sound_layout(town.full_file(), rim)
}

test "branches keep to their wedges in a close-up with many forks" (seed: u32, rim: Rim) {
  expect_sound_layout(towns.seeded_bush_file(seed, 16, longest: 5), rim)
}

test "branches keep to their wedges in a close-up of a large tree" {
  expect_sound_layout(towns.seeded_bush_file(each(0..3), 80), rim: each(9, 20))
}

fn with_far_shops(file: Str, count: Int) -> Text {
  var text = "{file}\nwalk P0 -30- Center\n"
  for n in 1..=count { text.add("walk Center -5- Shop {n}\ndestination Shop {n}\n") }
  text
}

test "the walk to School keeps a tenth of the ring from Bakery, however many shops are far out" {
  near = "home P0\nwalk P0 -1- Corner -1- Bakery\nwalk Corner -8- School"
  file = with_far_shops("{near}\ndestination Bakery\ndestination School", each(1, 24, 60))
  drawing = Plan.of(file).diagram()
  (bakery, school) = (drawing.destinations[0].at, drawing.destinations[1].at)
  walk = drawing.strokes.first_where(stroke => stroke.points.last() == school)
    else panic("a walk leads to School")
  radius = bakery.length()
  apart = (angle_of(point_at_radius(walk.points, radius)) - angle_of(bakery)).abs() * radius
  expect apart > min(30.0, radius * tau / 10.0) - 0.2
}

type ShopCount = Int where 0 <= it <= 60

test "any neighborhood keeps its spacing, however many shops are far out" (
  seed: u32,
  count: ShopCount,
) {
  file = with_far_shops(towns.seeded_bush_file(seed, 12, longest: 3), count)
  expect_sound_layout(file)
  expect_sound_layout(file, rim: 33)
}

// This many destinations, each a minute from `place`.
fn errands(place: Str, count: Size) -> Text {
  List.filled_by(count, n => "walk {place} -1- {place}.{n}\ndestination {place}.{n}\n").join("")
}

test "the page grows only if the near wedges leave the far ones too little of the circle" {
  (count, does_grow) = each((5, false), (12, true), (30, true))
  file = with_far_shops("home P0\n{errands("P0", count)}", 24)
  expect_sound_layout(file)
  usual = Dial.new(35, count + 24)
  expect (Plan.of(file).diagram().dial.outer_radius() > usual.outer_radius()) == does_grow
}

test "where no page has room on every ring, the one nearest home comes first" {
  near = "home P0\n{errands("P0", 3)}walk P0 -2- Mall\n{errands("Mall", 40)}"
  drawing = Plan.of("{near}walk P0 -9000- Far\n{errands("Far", 5)}").diagram()
  expect drawing.dial.outer_radius() == Dial.new(9001, 48).outer_radius()

  (minutes, room) = each(
    (1, tau / 10.0),
    (3, tau * 11.0 / 12.0 / 48.0 / 2.0),
    (9001, 30.0 / drawing.dial.radius(9001)),
  )
  for dot in drawing.destinations.filter(dot => dot.minutes == minutes) {
    expect gaps_around(drawing, dot.at).all(gap => gap / dot.at.length() > room - 1e-6)
  }
}

test "branches keep their spacing across the top of the page" {
  var file = "home P0\nwalk P0 -1- Bakery\ndestination Bakery"
  file = with_far_shops(file, 100) + "walk P0 -1- Kiosk\ndestination Kiosk"
  expect_room_at_marks(Plan.of(file).diagram())
}

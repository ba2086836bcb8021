import ./close_up
import ./diagram { Stop }
import ./drawn { are_apart, distance }
import ./geometry { Point }
import ./plans { Plan }
import ./tags { expect_sound_tags }
import ./towns { Rim, Town, Twig }

// Discs that cover all the branches and marks, each a center and a radius.
pub fn ink_of(drawing: Diagram) -> List<(Point, F64)> {
  var discs: List<(Point, F64)> = [(geometry.home, diagram.home_radius)]
  for stop in drawing.stops { discs.push((stop.at, stop.kind.radius)) }
  for destination in drawing.destinations {
    discs.push((destination.at, diagram.destination_radius))
  }

  for exit in drawing.exits { discs.push((exit.head, diagram.arrowhead_radius)) }
  for stroke in drawing.strokes {
    width = if stroke.way is :walk { diagram.walk_width } else { diagram.line_width }
    for point in drawn.samples_along(stroke.points) { discs.push((point, width / 2.0 + 1.0)) }
  }

  discs
}

pub fn words_of(label: Label) -> Text { label.rows.map(row => row.text[..]).join(" ") }

fn gap_to(label: Label, stop: Stop) -> F64 { distance(label.rect, stop.at) - stop.kind.radius }

pub fn checked_labels(file: Str) -> List<Label> {
  plan = Plan.of(file)
  checked_labels_of(plan.network, plan.diagram())
}

// The marks that a leader could seem to start from, each a center and a radius. Only in a close-up
// can any but a dot have one.
fn marks_of(drawing: Diagram) -> List<(Point, F64)> {
  dots = drawing.destinations.map(destination => (destination.at, diagram.destination_radius))
  if drawing.dial.rim is none { return dots }
  drawing.stops.filter(stop => stop.kind is not :passed).map(stop => (stop.at, stop.kind.radius))
    + dots
    + drawing.exits.map(exit => (exit.head, diagram.arrowhead_radius))
    + [(geometry.home, diagram.home_radius)]
}

fn checked_labels_of(network: Network, drawing: Diagram) -> List<Label> {
  labels = place(network, drawing)
  ink = ink_of(drawing)
  for at, label in labels {
    expect ink.all(((center, radius)) => distance(label.rect, center) > radius)
    expect labels[..at].all(other => are_apart(label.rect, other.rect))
  }

  expect_clear_leaders(drawing, labels)
  expect_names_by_their_stops(network, drawing, labels)
  expect_labels_by_their_dots(network, drawing, labels)
  expect_sound_tags(network, drawing, labels)
  labels
}

fn is_in_margin(label: Label, drawing: Diagram) -> Bool {
  label.leader is some(start) and label.rect.nearest(start).x.abs() > drawing.radius() + 25.0
}

// Unless it goes out to the margin, a leader crosses no label, and no mark but one that it can't
// help starting in.
fn expect_clear_leaders(drawing: Diagram, labels: [Label]) {
  marks = marks_of(drawing)
  for at, label in labels {
    start = label.leader else continue
    if is_in_margin(label, drawing) { continue }
    leader = drawn.samples_along([start, label.rect.nearest(start)])
    for other_at, other in labels {
      expect other_at == at or leader.all(point => distance(other.rect, point) > 0.0)
    }

    for (center, radius) in marks {
      expect (center - start).length() <= radius + 2.0
        or leader.all(point => (point - center).length() > radius)
    }
  }
}

// A stop's name is nearer to its own mark than to any other that it could be taken for.
fn expect_names_by_their_stops(network: Network, drawing: Diagram, labels: [Label]) {
  stops = drawing.stops.filter(stop => stop.kind is not :passed)
  for label in labels.filter(label => label.rows[0].style is :stop) {
    if drawing.dial.rim is not none
        and (label.leader is not none or words_of(label) == network.places.name(network.home)) {
      continue  // `checked_close_up` looks at these.
    }

    nearest = stops.min_by(stop => gap_to(label, stop)) else panic("a name has a stop")
    expect network.places.name(nearest.place) == words_of(label)
    expect drawing.destinations.all(
      other => distance(label.rect, other.at) - diagram.destination_radius > gap_to(label, nearest)
    )
  }
}

fn expect_labels_by_their_dots(network: Network, drawing: Diagram, labels: [Label]) {
  for destination in drawing.destinations {
    words = "{network.places.name(destination.place)} {destination.minutes} min"
    [label] =
      labels.filter(label => words_of(label) == words) else panic("expected one label for {words}")
    if label.leader == destination.at {
      // A leader is easy to miss, so the label keeps away from the other dots.
      for other in drawing.destinations {
        expect other.place == destination.place or distance(label.rect, other.at) >= 25.0
      }

      continue
    }

    // With no leader, it's beside its own dot, and no other dot is nearly as close.
    gap = distance(label.rect, destination.at)
    expect gap < 19.0
    expect drawing.destinations.count(other => distance(label.rect, other.at) < gap + 5.0) == 1
  }
}

test "every destination has a label, and labels are clear of everything" (twigs: List<Twig>) {
  set_time_limit(120s)  // It looks for room all along each line that has no tag.
  _ = checked_labels(towns.bush_file(twigs))
}

test "labels are clear of everything where lines meet" (town: Town) {
  _ = checked_labels(town.full_file())
}

test "labels are clear of everything in large trees" {
  _ = checked_labels(towns.seeded_bush_file(each(0..6), 80))
}

test "labels are clear where stops and destinations are a minute or two apart" (seed: u32) {
  _ = checked_labels(
    towns.seeded_bush_file(seed, 20, longest: 2) + "walk P0 -40- Far\ndestination Far"
  )
}

test "labels are clear when one far destination crowds all the others around home" {
  _ = checked_labels(towns.crowded_file(150))
}

test "the page grows only in proportion to the labels that are crowded out" {
  var file = "home A\nwalk A -4294967295- Far\ndestination Far\n"
  for n in 0..700 { file.add("walk A -1- Shop {n}\ndestination Shop {n}\n") }
  expect checked_labels(file).all(label => label.rect.center().length() < 700.0 * 20.0)
}

test "with room to spare, every ring is labeled and no label needs a leader" {
  labels = checked_labels(
    "home A\nwalk A -9- B -12- C\nwalk A -3- D\ndestination B\ndestination C\ndestination D"
  )
  expect labels.all(label => label.leader is none)
  expect labels.map(label => words_of(label))
    == ["5 min", "10 min", "15 min", "20 min", "25 min", "D 3 min", "B 9 min", "C 21 min"]
}

test "a line is named once, and so is a stop where someone boards or gets off" {
  labels = checked_labels("""
    home A
    walk A -5- Board
    line Red
      wait 2
      stops Board -4- Pass -4- Change
    line Blue
      wait 2
      stops Change -6- Pool -5- Leave
    walk Leave -5- Work
    destination Pool
    destination Work
    """)
  expect labels.filter(label => label.rows[0].style != :ring).map(label => words_of(label))
    == ["Pool 23 min", "Work 33 min", "Change", "Board", "Leave", "Blue", "Red"]
}

test "a leader doesn't come out of the next destination's dot" {
  file = "home A\nwalk A -40- B -3- C -1- E\nwalk B -1- D\nwalk B -1- F"
  destinations = ["B", "C", "D", "E", "F"].map(name => "\ndestination {name}").join("")
  plan = Plan.of(file + destinations)
  drawing = plan.diagram()
  labels = checked_labels_of(plan.network, drawing)

  // Neither of that check's exceptions excuses a leader here.
  dots = drawing.destinations.map(destination => destination.at)
  expect dots.all(dot => dots.count(other => (other - dot).length() <= 8.0) == 1)
  expect not labels.any(label => is_in_margin(label, drawing))
}

test "School's label doesn't sit beside Library's dot" {
  file = "home Door\nwalk Door -30- Bakery -2- School -3- Library\nwalk School -3- Market"
  names = ["Bakery", "School", "Library", "Market"]
  plan = Plan.of(file + names.map(name => "\ndestination {name}").join(""))
  drawing = plan.diagram()
  school = label_with(place(plan.network, drawing), :destination, "School 32 min")
  expect distance(school.rect, drawing.destinations[2].at) >= 25.0
}

test "the name of the stop after a transfer isn't put on the transfer" {
  plan = Plan.of("""
    home A
    walk A -5- Board
    line Red
      wait 4
      stops Board -1- Change
    line Blue
      wait 0
      stops Change -1- Leave
    walk Leave -1- Work
    walk A -40- Far
    destination Work
    destination Far
    """)
  drawing = plan.diagram()
  [_, change, leave] = drawing.stops else panic("expected three stops")
  expect not place(plan.network, drawing)
    .any(label => words_of(label) == "Leave" and gap_to(label, change) <= gap_to(label, leave))
}

fn label_with(labels: [Label], style: lettering.Style, words: Str) -> Label {
  [label] = labels.filter(label => label.rows[0].style == style and words_of(label) == words)
    else panic("expected one label for {words}")
  label
}

// The places where someone gets on or off by this minute, going by the journeys alone.
fn stops_used(plan: Plan, rim: Int) -> Set<network.PlaceId> {
  var used = Set<network.PlaceId>()
  for journey in plan.journeys {
    var minute = 0, here = plan.network.home, is_aboard = false
    for leg in journey.legs {
      if minute > rim { break }
      if leg.way is :wait(_) or (is_aboard and leg.way is :walk) { _ = used.add(here) }
      minute += leg.minutes
      here = leg.to
      is_aboard = leg.way is :ride(_)
    }
  }

  used
}

pub fn checked_close_up(file: Str, rim: close_up.Minutes) -> List<Label> {
  plan = Plan.of(file)
  (network, drawing) = (plan.network, plan.close_up(rim) else return [])
  labels = checked_labels_of(network, drawing)
  marks = marks_of(drawing)
  _ = label_with(labels, :ring, "{rim} min")

  for exit in drawing.exits {
    sign = label_with(labels, :sign, exit.sign)
    gap = distance(sign.rect, exit.head)
    expect sign.leader == exit.head
      or (gap < 19.0
        and drawing.exits.count(other => distance(sign.rect, other.head) < gap + 5.0) == 1)
  }

  var name_count = 0
  for place in stops_used(plan, rim) {
    at = if place == network.home {
      geometry.home
    } else {
      drawing.stops.first_where(stop => stop.place == place and stop.kind is not :passed)?.at
        else panic("a stop that's used has a mark")
    }

    if drawing.destinations.any(dot => dot.place == place and dot.at == at) { continue }
    name_count += 1
    name = label_with(labels, :stop, network.places.name(place))
    nearest = marks.min_by(((center, radius)) => distance(name.rect, center) - radius)
    expect (name.leader else nearest?.0) == at
  }

  expect labels.count(label => label.rows[0].style is :stop) == name_count
  labels
}

test "a close-up has its signs, stops' names and tags, clear of everything" (town: Town, rim: Rim) {
  _ = checked_close_up(town.full_file(), rim)
}

test "a close-up with many forks has its signs, stops' names and tags" (seed: u32, rim: Rim) {
  _ = checked_close_up(towns.seeded_bush_file(seed, 20, longest: 4), rim)
}

test "a close-up names every stop, even if its stops and dots are only 10 pixels apart" {
  file = towns.seeded_bush_file(each(0..3), 60, longest: 2) + "walk P0 -200- Far\ndestination Far"
  _ = checked_close_up(file, 45)
}

test "a close-up's crowded stops are named by leaders, some from as far as the margin" {
  (count, reach) = each((12, 30.0), (90, 1200.0))
  var file = "home A\ndestination A\n"
  for n in 0..count {
    file.add("walk A -1- Stop {n}\nline L{n}\nwait 0\nstops Stop {n} -200- End {n}\n")
    file.add("destination End {n}\n")
  }

  names = checked_close_up(file, 120).filter(label => label.rows[0].style is :stop)
  expect names.any(name => name.leader is not none and name.rect.center().length() > reach)
}

test "a sign with a very long name is clear of everything" {
  name = each("W".repeat(300), "Long Road ".repeat(60))
  _ = checked_close_up("home A\nwalk A -9- {name}\ndestination A\ndestination {name}", 5)
}

test "the home is named if someone boards there, even with no wait" {
  file =
    "home A\nwalk A -1- B\nline Red\nwait {each(0, 2)}\nstops A -9- C\ndestination B\ndestination C"
  _ = label_with(checked_close_up(file, 5), :stop, "A")
}

pub fn outline_of(drawing: Diagram) -> List<Point> {
  radius = drawing.dial.radius(drawing.outline else return [])
  drawn.samples_along(List.filled_by(361, degrees => polar(F64(degrees).to_radians(), radius)))
}

// Returns the outline's name.
pub fn checked_overview(file: Str, rim: close_up.Minutes) -> Label? {
  plan = Plan.of(file)
  drawing = try plan.overview(rim)
  labels = checked_labels_of(plan.network, drawing)
  radius = drawing.dial.radius(rim)
  circle = outline_of(drawing)
  expect labels.all(label => circle.all(point => distance(label.rect, point) > 1.0))

  name = label_with(labels, :outline, "Close-up")
  if name.leader is some(start) {
    expect (start.length() - radius).abs() < 1e-6
  } else {
    expect circle.any(point => distance(name.rect, point) < 19.0)
  }

  name
}

test "an overview's outline is named, and its labels are clear of it" (town: Town, rim: Rim) {
  _ = checked_overview(town.full_file(), rim)
}

test "an overview with many forks has its labels clear of the outline" (seed: u32, rim: Rim) {
  _ = checked_overview(towns.seeded_bush_file(seed, 20), rim)
}

test "an outline is named even if it's tiny, or has branches all around it" {
  var file = "home A\ndestination A\n"
  (count, minutes) = (each(1, 40), each(30, 9000))
  for n in 0..count { file.add("walk A -{minutes}- B{n}\ndestination B{n}\n") }
  expect checked_overview(file, each(1, 10)) is not none
}

test "a stop at a near destination is named in the overview" {
  plan =
    Plan.of("home A\nwalk A -9- B\nline Red\nwait 2\nstops B -9- C\ndestination B\ndestination C")
  drawing = plan.overview(15) else panic("B is near and C is far")
  labels = checked_labels_of(plan.network, drawing)
  _ = label_with(labels, :stop, "B")
  _ = label_with(labels, :ring, "15 min")
}

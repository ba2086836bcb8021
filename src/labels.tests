import ./drawn { are_apart, distance }
import ./journeys
import ./reader
import ./towns { Town, Twig }

// Discs that cover all the branches and marks, each a center and a radius.
fn ink_of(drawing: Diagram) -> List<(Point, F64)> {
  var discs: List<(Point, F64)> = [(geometry.home, diagram.home_radius)]
  for stop in drawing.stops { discs.push((stop.at, stop.kind.radius)) }
  for destination in drawing.destinations {
    discs.push((destination.at, diagram.destination_radius))
  }

  for stroke in drawing.strokes {
    width = if stroke.way is :walk { diagram.walk_width } else { diagram.line_width }
    for point in drawn.samples_along(stroke.points) { discs.push((point, width / 2.0 + 1.0)) }
  }

  discs
}

fn Label.words(self) -> Text { @rows.map(row => row.text[..]).join(" ") }

fn gap_to(label: Label, stop: Stop) -> F64 { distance(label.rect, stop.at) - stop.kind.radius }

fn checked_labels(file: Str) -> List<Label> {
  network = reader.read(file)
  drawing = Diagram.of(network, journeys.plan(network))
  labels = place(network, drawing)
  ink = ink_of(drawing)
  for at, label in labels {
    expect ink.all(((center, radius)) => distance(label.rect, center) > radius)
    expect labels[..at].all(other => are_apart(label.rect, other.rect))

    // Only a leader that goes out to the margin may cross a label.
    dot = label.leader else continue
    end = label.rect.nearest(dot)
    if end.x.abs() > drawing.dial.outer_radius() + 25.0 { continue }
    leader = drawn.samples_along([dot, end])
    for other_at, other in labels {
      expect other_at == at or leader.all(point => distance(other.rect, point) > 0.0)
    }

    // Nor may it run through another dot, unless it can't help starting in that.
    for other in drawing.destinations {
      if (other.at - dot).length() <= diagram.destination_radius + 2.0 { continue }
      expect leader.all(point => (point - other.at).length() > diagram.destination_radius)
    }
  }

  // A stop's name is nearer to its own mark than to any other that it could be taken for.
  stops = drawing.stops.filter(stop => stop.kind is not :passed)
  for label in labels.filter(label => label.rows[0].style is :stop) {
    nearest = stops.min_by(stop => gap_to(label, stop)) else panic("a name has a stop")
    expect network.places.name(nearest.place) == label.words()
    expect drawing.destinations.all(
      other => distance(label.rect, other.at) - diagram.destination_radius > gap_to(label, nearest)
    )
  }

  for destination in drawing.destinations {
    words = "{network.places.name(destination.place)} {destination.minutes} min"
    [label] =
      labels.filter(label => label.words() == words) else panic("expected one label for {words}")
    if label.leader == destination.at { continue }

    // With no leader, it's beside its own dot, and no other dot is nearly as close.
    gap = distance(label.rect, destination.at)
    expect gap < 19.0
    expect drawing.destinations.count(other => distance(label.rect, other.at) < gap + 5.0) == 1
  }

  labels
}

test "every destination has a label, and labels are clear of everything" (twigs: List<Twig>) {
  _ = checked_labels(towns.bush_file(twigs))
}

test "that holds where lines meet" (town: Town) { _ = checked_labels(town.full_file()) }

test "that holds for large trees" { _ = checked_labels(towns.seeded_bush_file(each(0..6), 80)) }

test "that holds where stops and destinations are a minute or two apart" (seed: u32) {
  _ = checked_labels(
    towns.seeded_bush_file(seed, 20, longest: 2) + "walk P0 -40- Far\ndestination Far"
  )
}

test "that holds when one far destination crowds all the others around home" {
  _ = checked_labels(towns.crowded_file(150))
}

test "the page grows only in proportion to the labels that are crowded out" {
  var file = "home A\nwalk A -4294967295- Far\ndestination Far\n"
  for n in 0..700 { file.add("walk A -1- Shop {n}\ndestination Shop {n}\n") }
  expect checked_labels(file).all(label => label.rect.center().length() < 700.0 * 20.0)
}

test "with room to spare, every ring is labeled and no label needs a leader" {
  labels = checked_labels(
    "home A\nwalk A -9- B -12- C\nwalk A -3- D\ndestination B\ndestination C\ndestination D"
  )
  expect labels.all(label => label.leader is none)
  expect labels.map(label => label.words())
    == ["5 min", "10 min", "15 min", "20 min", "25 min", "D 3 min", "B 9 min", "C 21 min"]
}

test "a line is named once, and so is a stop where someone boards or gets off" {
  labels = checked_labels("""
    home A
    walk A -5- Board
    line Red
      wait 2
      stops Board -4- Pass -4- Change
    line Blue
      wait 2
      stops Change -6- Pool -5- Leave
    walk Leave -5- Work
    destination Pool
    destination Work
    """)
  expect labels.filter(label => label.rows[0].style != :ring).map(label => label.words())
    == ["Pool 23 min", "Work 33 min", "Change", "Board", "Leave", "Blue", "Red"]
}

test "a leader doesn't come out of the next destination's dot" {
  file = "home A\nwalk A -40- B -3- C -1- E\nwalk B -1- D\nwalk B -1- F"
  destinations = ["B", "C", "D", "E", "F"].map(name => "\ndestination {name}").join("")
  network = reader.read(file + destinations)
  drawing = Diagram.of(network, journeys.plan(network))
  for label in place(network, drawing) {
    dot = label.leader else continue
    others = drawing.destinations.map(other => other.at).filter(other => other != dot)
    leader = drawn.samples_along([dot, label.rect.nearest(dot)])
    expect leader.all(
      point => others.all(other => (point - other).length() > diagram.destination_radius)
    )
  }
}

test "the name of the stop after a transfer isn't put on the transfer" {
  network = reader.read("""
    home A
    walk A -5- Board
    line Red
      wait 4
      stops Board -1- Change
    line Blue
      wait 0
      stops Change -1- Leave
    walk Leave -1- Work
    walk A -40- Far
    destination Work
    destination Far
    """)
  drawing = Diagram.of(network, journeys.plan(network))
  [_, change, leave] = drawing.stops else panic("expected three stops")
  expect not place(network, drawing)
    .any(label => label.words() == "Leave" and gap_to(label, change) <= gap_to(label, leave))
}

// A dot that's fenced in so closely that its label can't be beside it.
const fenced_dot: Point = vec2(200.0, -100.0)
const post_radius = 3.5

// The posts of the fence, which may have an opening in one direction.
fn fence(opening: Int?) -> List<Point> {
  angles = List.filled_by(72, at => tau * F64(at) / 72.0).filter(angle => {
    towards = opening else return true
    (angle - tau * F64(towards) / 12.0).cos() < 0.92
  })

  angles.map(angle => fenced_dot + polar(angle, 25.0))
}

// Returns the points of the leader, or none if the label has to go to the margin.
fn leader_past(branches: [Point], words: [Point]) -> List<Point>? {
  var sheet = Sheet { space: Space.new(), dots: [fenced_dot] }
  for post in branches { sheet.space.add_ink(Capsule.disc(post, post_radius)) }
  for post in words {
    sheet.space.add_text(Rect.around(post, vec2(post_radius, post_radius)))
  }

  label =
    try sheet.spot_for([Row.of("School", :destination), Row.of("5 min", :minutes)], fenced_dot)
  expect label.leader == fenced_dot
  drawn.samples_along([fenced_dot, label.rect.nearest(fenced_dot)])
}

fn does_cross(leader: [Point], posts: [Point]) -> Bool {
  leader.any(point => posts.any(post => (point - post).length() <= post_radius))
}

test "a leader takes a clear way if there is one, in any direction" {
  posts = fence(each(0..12))
  expect leader_past(posts, []) is some(leader) and not does_cross(leader, posts)
  expect leader_past([], posts) is some(leader) and not does_cross(leader, posts)
}

test "with no clear way, a leader crosses a branch but not a label" {
  words = fence(each(0..12))
  expect leader_past(fence(none), words) is some(leader) and not does_cross(leader, words)
  expect leader_past([], fence(none)) is none
}

import ./drawn { are_apart, distance }
import ./journeys
import ./reader
import ./towns { Town, Twig }

// Discs that cover all the branches and marks, each a center and a radius.
fn ink_of(drawing: Diagram) -> List<(Point, F64)> {
  var discs: List<(Point, F64)> = [(geometry.home, diagram.home_radius)]
  for stop in drawing.stops { discs.push((stop.at, stop.kind.radius)) }
  for destination in drawing.destinations {
    discs.push((destination.at, diagram.destination_radius))
  }

  for stroke in drawing.strokes {
    width = if stroke.way is :walk { diagram.walk_width } else { diagram.line_width }
    for point in drawn.samples_along(stroke.points) { discs.push((point, width / 2.0 + 1.0)) }
  }

  discs
}

fn Label.words(self) -> Text { @rows.map(row => row.text[..]).join(" ") }

fn checked_labels(file: Str) -> List<Label> {
  network = reader.read(file)
  drawing = Diagram.of(network, journeys.plan(network))
  labels = place(network, drawing)
  ink = ink_of(drawing)
  for at, label in labels {
    expect ink.all(((center, radius)) => distance(label.rect, center) > radius)
    expect labels[..at].all(other => are_apart(label.rect, other.rect))
  }

  for destination in drawing.destinations {
    words = "{network.places.name(destination.place)} {destination.minutes} min"
    [label] =
      labels.filter(label => label.words() == words) else panic("expected one label for {words}")
    if label.leader == destination.at { continue }

    // With no leader, it's beside its own dot, and no other dot is nearly as close.
    gap = distance(label.rect, destination.at)
    expect gap < 19.0
    expect drawing.destinations.count(other => distance(label.rect, other.at) < gap + 5.0) == 1
  }

  labels
}

test "every destination has a label, and labels are clear of everything" (twigs: List<Twig>) {
  _ = checked_labels(towns.bush_file(twigs))
}

test "that holds where lines meet" (town: Town) { _ = checked_labels(town.full_file()) }

test "that holds for large trees" { _ = checked_labels(towns.seeded_bush_file(each(0..6), 80)) }

test "that holds when one far destination crowds all the others around home" {
  var file = "home A\nwalk A -9000- Far\ndestination Far\n"
  for n in 0..150 {
    file.add("walk A -1- Corner Shop {n}\ndestination Corner Shop {n}\n")
  }

  _ = checked_labels(file)
}

test "the page grows only in proportion to the labels that are crowded out" {
  var file = "home A\nwalk A -4294967295- Far\ndestination Far\n"
  for n in 0..700 { file.add("walk A -1- Shop {n}\ndestination Shop {n}\n") }
  expect checked_labels(file).all(label => label.rect.center().length() < 700.0 * 20.0)
}

test "with room to spare, every ring is labeled and no label needs a leader" {
  labels = checked_labels(
    "home A\nwalk A -9- B -12- C\nwalk A -3- D\ndestination B\ndestination C\ndestination D"
  )
  expect labels.all(label => label.leader is none)
  expect labels.map(label => label.words())
    == ["5 min", "10 min", "15 min", "20 min", "25 min", "D 3 min", "B 9 min", "C 21 min"]
}

test "a line is named once, and so is a stop where someone boards or gets off" {
  labels = checked_labels("""
    home A
    walk A -5- Board
    line Red
      wait 2
      stops Board -4- Pass -4- Change
    line Blue
      wait 2
      stops Change -6- Pool -5- Leave
    walk Leave -5- Work
    destination Pool
    destination Work
    """)
  expect labels.filter(label => label.rows[0].style != :ring).map(label => label.words())
    == ["Pool 23 min", "Work 33 min", "Change", "Board", "Leave", "Blue", "Red"]
}

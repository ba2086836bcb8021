import ./close_up
import ./drawn { are_apart, distance }
import ./label { Label }
import ./labels { checked_close_up, checked_labels, checked_overview, ink_of, outline_of, words_of }
import ./towns

// A line has one tag, beside its ride or else beside its wait, unless neither has room. The labels'
// tests check this of every diagram that they draw.
pub fn expect_sound_tags(network: Network, drawing: Diagram, labels: [Label]) {
  var others = List<Label>()  // All but the tags that are by a wait.
  for label in labels {
    if label.kind is :tag(line) {
      expect words_of(label) == network.lines[line].name
      expect labels.count(other => other.kind == :tag(line)) == 1
      if not is_by_ride(label, drawing, line) {
        expect is_within(18.0, label, drawing, :wait(line))
        continue
      }
    }

    others.push(label)
  }

  // The waits' tags take no more of the page.
  expect bounds(drawing, labels) == bounds(drawing, others)
  expect_no_room_for_better_tags(network, drawing, labels)
}

// There's no room by a line that has no tag, or by the ride of one that's tagged by its wait.
fn expect_no_room_for_better_tags(network: Network, drawing: Diagram, labels: [Label]) {
  var ink = ink_of(drawing) + outline_of(drawing).map(point => (point, 1.0))
  for label in labels {
    start = label.leader else continue
    ink += drawn.samples_along([start, label.rect.nearest(start)]).map(point => (point, 1.0))
  }

  page = bounds(drawing, [])
  for stroke in drawing.strokes {
    :ride(line) | :wait(line) = stroke.way else continue
    tags = labels.filter(label => label.kind == :tag(line))
    if tags is [tag] and (stroke.way is :wait(_) or is_by_ride(tag, drawing, line)) { continue }

    // No place above, below or to one side of the stroke is free, with a few pixels to spare.
    size = Wording { kind: :tag(line), rows: [Row.of(network.lines[line].name, :line)] }.size()
    for point in drawn.samples_along(stroke.points) {
      for side in [vec2(1.0, 0.0), vec2(-1.0, 0.0), vec2(0.0, 1.0), vec2(0.0, -1.0)] {
        rect = Rect.around(point + side * 15.0 + side * size / 2.0, size)
        expect page.union(rect.grown(4.0)) != page
          or labels.any(label => not are_apart(label.rect, rect.grown(13.0)))
          or ink.any(((center, radius)) => distance(rect, center) < radius + 7.0)
      }
    }
  }
}

// Only a corner of a long tag is close to a slanting ride, and it may be past the ride's end.
fn is_by_ride(tag: Label, drawing: Diagram, line: LineId) -> Bool {
  is_within(max(18.0, tag.rect.size().x / 2.0), tag, drawing, :ride(line))
}

fn is_within(reach: F64, tag: Label, drawing: Diagram, way: network.Way) -> Bool {
  drawing.strokes.any(stroke => {
    stroke.way == way
      and drawn.samples_along(stroke.points).any(at => distance(tag.rect, at) < reach)
  })
}

// The words on a close-up's tags.
fn tags_in_close_up(file: Str, rim: close_up.Minutes) -> List<Text> {
  checked_close_up(file, rim).filter(label => label.kind is :tag(_)).map(label => words_of(label))
}

test "a line is tagged once any of its wait is in the close-up" {
  rim = each(2..=18)
  tags = tags_in_close_up(towns.wren_road, rim)
  expect tags.has("12") == (rim > 3) and tags.has("12A") == (rim > 3)
}

test "a line that's waited for at two stops has one tag" {
  file = """
    home A
    walk B -2- A -2- C
    line Red
      wait 9
      stops D -9- B -30- C -9- E
    destination A
    destination D
    destination E
    """
  expect tags_in_close_up(file, 5) == ["Red"]
}

test "a tag finds room beside a wait that's shorter than it, and is left out if there's none" {
  (name, is_tagged) = each(("Coast Line Express", true), ("Long Line ".repeat(40).trim(), false))
  var file = "home A\nwalk A -17- B\nline {name}\nwait 5\nstops B -9- C\ndestination C\n"
  file.add("walk A -3- D\ndestination D")
  expect tags_in_close_up(file, 18).has(name) == is_tagged
}

test "both lines at a transfer are tagged, however short the first ride" (
  walk: towns.Minutes,
  waits: [towns.Wait; 2],
  ride: towns.Minutes,
) {
  file = "home A\nwalk A -{walk}- B\nline Red\nwait {waits[0]}\nstops B -{ride}- C\n"
    + "line Blue\nwait {waits[1]}\nstops C -20- D\ndestination D"
  expect checked_labels(file).count(label => label.kind is :tag(_)) == 2
}

test "a tag is left out where the outline takes its room" {
  expect checked_overview(towns.seeded_bush_file(10, 20), 13) is not none
}

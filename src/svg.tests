// These tests follow each journey through the finished SVG, as a reader would.
import ./close_up
import ./drawn { Element, is_same_point }
import ./journeys { Journey }
import ./network { Leg, PlaceId }
import ./plans { Plan }
import ./towns { Rim, Town, Twig }

// One diagram of a page, whose shapes are in `group`. In a close-up, `signs` has the words that
// count each far destination.
data Picture {
  plan: Plan,
  elements: List<Element>,
  group: Text = "diagram",
  rim: Int? = none,
  signs: Map<PlaceId, Text> = Map(),
}

fn Picture.of(file: Str) -> Picture {
  plan = Plan.of(file)
  Picture { plan, elements: drawn.elements_of(draw(plan.page())) }
}

fn Picture.shapes(self, classes: [Str]) -> List<Element> {
  @elements.filter(shape => shape.group == @group and classes.has(shape.class()))
}

// The sample that's just to the left of these words in the key.
fn Picture.key_sample(self, words: Str) -> Element {
  [row] = @elements.filter(row => row.class() == "key-text" and row.text == words)
    else panic("expected {words} once in the key")
  [sample] = @elements.filter(shape => {
    if shape.group != "key" or shape.tag == "g" { return false }
    end = shape.points().last() else shape.center()
    0.0 < row.number("x") - end.x < 25.0 and (row.text_box().center().y - end.y).abs() < 3.0
  }) else panic("expected one sample beside {words}")

  sample
}

fn Picture.dot_of(self, journey: Journey) -> Point {
  heading = "{@plan.network.places.name(journey.destination)}: {journey.minutes} min"
  [dot] = @shapes(["destination"]).filter(dot => dot.text.lines()[0] == heading)
    else panic("expected one dot for {heading}")
  dot.center()
}

// The end of the branch that has the arrowhead with this sign.
fn Picture.exit_of(self, sign: Str) -> Point {
  parts = @shapes(["sign", "sign-text"])
  row = parts.find_where(part => part.text == sign) else panic("expected the sign {sign}")
  frame = parts[row - 1].frame()
  expect frame.union(parts[row].text_box()) == frame

  leader = @shapes(["leader"])
    .map(line => line.points())
    .first_where(line => drawn.distance(frame, line[1]) < 3.0)
  head = @shapes(["arrowhead"]).map(arrow => arrow.points()).min_by(corners => {
    center = (corners[0] + corners[1] + corners[2]) / 3.0
    if leader is some(line) { (center - line[0]).length() } else { drawn.distance(frame, center) }
  }) else panic("a sign has an arrowhead")

  // It points outward, from the end of the branch or from just beyond a mark that's there.
  base = head[1].mix(head[2], 0.5)
  expect head[0].length() > base.length() + (head[1] - head[2]).length() * 1.2
  end = @shapes(["walk", "wait", "ride"])
      .filter_map(stroke => stroke.points().last())
      .min_by(point => (point - base).length())
    else panic("there are branches")
  is_marked = @shapes(["passed", "used", "transfer", "destination"])
    .any(mark => is_same_point(mark.center(), end))
  expect (end - base).length() < if is_marked { 12.0 } else { 0.3 }
  end
}

fn Picture.pixels_per_minute(self) -> F64 {
  if @rim is some(rim) { return @shapes(["ring"])[0].number("r") / F64(rim) }
  longest = @plan.journeys.max_by(journey => journey.minutes) else panic("there's a destination")
  @dot_of(longest).length() / F64(max(longest.minutes, 1))
}

fn Element.is_dotted(self) -> Bool {
  // A round cap adds half the width to each end of a dash.
  width = @number("stroke-width")
  @numbers("stroke-dasharray") is [dash, gap]
    and @get("stroke-linecap") == "round"
    and dash < width
    and width * 1.5 < gap < width * 4.0
}

fn Element.look(self) -> List<Text> {
  ["class", "fill", "stroke", "stroke-width", "stroke-opacity", "stroke-dasharray", "r"].map(
    name => copy @get(name)
  )
}

fn Picture.expect_drawn_as(self, stroke: Element, leg: Leg) {
  expect stroke.get("fill") == "none" and stroke.number("stroke-width") >= 2.0
  match leg.way {
    :walk => expect stroke.is_dotted() and stroke.look() == @key_sample("Walk").look()
    :wait(line) => {
      expect stroke.get("stroke") == @key_sample(@plan.network.lines[line].name).get("stroke")
      expect stroke.get("stroke-dasharray") == "" and 0.2 <= stroke.number("stroke-opacity") <= 0.5
    }
    :ride(line) => {
      expect stroke.look() == @key_sample(@plan.network.lines[line].name).look()
      expect stroke.get("stroke-dasharray") == "" and stroke.get("stroke-opacity") == ""
    }
  }
}

fn Picture.expect_journeys_can_be_followed(self) {
  strokes = @shapes(["walk", "wait", "ride"])
  paths = strokes.map(stroke => stroke.points())
  scale = @pixels_per_minute()
  rim = @rim else Int.max_value()

  // The legs from home that each stroke stands for, and where someone changes.
  var legs_to = Map<Int, List<Leg>>(), changes = Map<List<Leg>, Point>()
  for journey in @plan.journeys {
    var here = if journey.minutes > rim {
      @exit_of(@signs[journey.destination])
    } else {
      @dot_of(journey)
    }

    for at, leg in reverse journey.legs {
      minute = journey.legs[..=at].sum(earlier => Int(earlier.minutes))
      start = minute - leg.minutes
      if start > rim { continue }
      expect (here.length() - F64(min(minute, rim)) * scale).abs() < 0.2
      if leg.minutes > 0 and start < rim {
        stroke = paths.find_where(path => is_same_point(path[path.size - 1], here))
          else panic("no stroke ends at minute {minute}")
        @expect_drawn_as(strokes[stroke], leg)
        expect legs_to.get_or_insert(stroke, journey.legs[..=at]) == journey.legs[..=at]
        here = paths[stroke][0]
      }

      if leg.way is :wait(_) and journey.legs[..at].any(earlier => earlier.way is :ride(_)) {
        changes[journey.legs[..at]] = here
      }
    }

    expect is_same_point(here, geometry.home)
  }

  // No stroke is spare, and no shared leg is drawn twice.
  expect legs_to.size == strokes.size and Set.of(legs_to.values()).size == strokes.size
  expect @shapes(["destination"]).size == @plan.journeys.count(journey => journey.minutes <= rim)
    and @shapes(["home"]).size == 1

  marks = @shapes(["transfer"])
  expect marks.size == changes.size
  for _, change in changes {
    expect marks.any(mark => is_same_point(mark.center(), change))
  }
}

test "each journey can be followed from its dot to home, in the key's styles" (town: Town) {
  Picture.of(town.full_file()).expect_journeys_can_be_followed()
}

test "each journey can be followed in any tree" (twigs: List<Twig>) {
  Picture.of(towns.bush_file(twigs)).expect_journeys_can_be_followed()
}

test "each journey can be followed in large trees" {
  Picture.of(towns.seeded_bush_file(each(0..3), 60)).expect_journeys_can_be_followed()
}

test "a journey that forks off before a destination isn't drawn through its dot" {
  picture = Picture.of("""
    home A
    walk A -2- Corner -1- Bakery -9- School
    walk Bakery -12- Park
    walk Corner -40- Work
    destination Bakery
    destination Work
    destination School
    destination Park
    """)
  (bakery, work) =
    (picture.dot_of(picture.plan.journeys[0]), picture.dot_of(picture.plan.journeys[1]))
  to_work = picture.shapes(["walk"]).first_where(walk => walk.points().has(work))
    else panic("a walk leads to work")
  expect drawn.samples_along(to_work.points())
    .all(point => (point - bakery).length() > diagram.destination_radius + diagram.walk_width / 2.0)
}

const three_lines = """
  home A
  walk A -5- B
  line Red
    wait 4
    color #00a0c8
    stops B -9- C
  line Green
    wait 4
    stops C -9- D
  line Blue
    wait 4
    stops C -9- E
  destination D
  destination E
  """

test "a line has the file's color or a stock one, in the key and on its tag" {
  picture = Picture.of(three_lines)
  picture.expect_journeys_can_be_followed()
  (line, color) = each(("Red", "#00a0c8"), ("Green", "#1b74c4"), ("Blue", "#1f9d55"))
  expect picture.key_sample(line).get("stroke") == color

  name = picture.elements.find_where(row => row.class() == "line-text" and row.text == line)
    else panic("there's room for a tag")
  tag = picture.elements[name - 1]
  expect tag.class() == "tag" and tag.get("fill") == color
  expect picture.elements[name].get("fill") == "#fff"
}

test "ten lines get ten colors, and then they repeat" {
  var file = "home A\n"
  for n in 0..12 {
    file.add("line L{n}\nwait 1\nstops A -5- B{n}\ndestination B{n}\n")
  }

  picture = Picture.of(file)
  colors = List.filled_by(12, n => copy picture.key_sample("L{n}").get("stroke"))
  expect Set.of(colors).size == 10 and colors[10..] == colors[..2]
}

test "a transfer is a white circle that's larger than a stop, as in the key" {
  picture = Picture.of(three_lines)
  (transfer, stop) = (picture.shapes(["transfer"])[0], picture.shapes(["used"])[0])
  expect transfer.look() == picture.key_sample("Transfer").look()
  expect stop.look() == picture.key_sample("Stop").look()
  expect picture.shapes(["destination"])[0].look() == picture.key_sample("Destination").look()
  expect transfer.get("fill") == "#fff" and transfer.number("r") > stop.number("r") * 2.0
}

test "a stop's mark and name are where the ride calls, and a line's tag is beside its ride" {
  picture = Picture.of("""
    home A
    walk A -5- Board
    line Red
      wait 2
      stops Board -6- Pass -7- Leave
    walk Leave -5- Work
    destination Work
    """)
  rides = picture.shapes(["ride"]).map(ride => ride.points())
  [board, pass, leave] = picture.shapes(["used", "passed"]) else panic("expected three stops")
  expect is_same_point(board.center(), picture.shapes(["wait"])[0].points()[0])
  expect is_same_point(pass.center(), rides[1][0]) and pass.class() == "passed"
  expect is_same_point(leave.center(), rides[1][rides[1].size - 1])

  (words, points) = each(
    ("Board", [board.center()][..]),
    ("Leave", [leave.center()][..]),
    ("Red", drawn.samples_along(rides[1])[..]),
  )
  row = picture.elements.first_where(row => row.text == words and row.class() != "key-text")
    else panic("there's room for {words}")
  expect points.any(point => drawn.distance(row.text_box(), point) < 18.0)
}

// From 0 for black to 1 for white.
fn lightness(color: Str) -> F64 {
  rgb = if color == "#fff" { 0xffffff } else { color[1..].parse_digits(16) else panic("it's hex") }
  F64((rgb >> 16) * 3 + ((rgb >> 8) & 0xff) * 6 + (rgb & 0xff)) / 2550.0
}

test "words, walks and dots stand out from what's behind them" {
  picture = Picture.of(three_lines.replace("#00a0c8", each("#ffd300", "#0019a8")))
  for at, element in picture.elements {
    class = element.class()
    if element.tag != "text" and class is not "walk" | "destination" | "home" { continue }
    color = element.get(if class == "walk" { "stroke" } else { "fill" })
    behind = if class == "line-text" { picture.elements[at - 1].get("fill") } else { band }
    expect (lightness(color) - lightness(behind)).abs() > 0.4
  }
}

test "a ring is as far out as the minutes on its label" {
  picture = Picture.of(three_lines)
  rings = picture.shapes(["ring"]).reversed()
  rows = picture.elements.filter(row => row.class() == "ring-text")
  expect rings.size == 7 and rows.size == 7
  for at, ring in rings {
    minutes = 5 * (at + 1)
    expect (ring.number("r") - F64(minutes) * picture.pixels_per_minute()).abs() < 0.2
    expect rows[at].text == "{minutes} min"
    expect drawn.distance(rows[at].text_box(), vec2(0.0, -ring.number("r"))) < 4.0
  }
}

test "nothing is hidden under the rings, and no mark is hidden under a branch" {
  picture = Picture.of(three_lines)
  layers =
    picture.shapes(["ring", "walk", "wait", "ride", "used", "transfer", "destination", "home"])
  expect layers.chunks_by(shape => shape.class()).map(run => run[0].class()).join(" ")
    == "ring walk wait ride used transfer destination home"
}

// Returns how many of the labels have a leader.
fn Picture.expect_labels_belong_to_dots(self) -> Int {
  rows = @elements.filter(row => row.tag == "text")
  boxes = rows.map(row => row.text_box())
  page = @elements[0].numbers("viewBox")
  for at, box in boxes {
    expect page[0] < box.low.x and box.high.x < page[0] + page[2]
    expect page[1] < box.low.y and box.high.y < page[1] + page[3]
    expect boxes[..at].all(other => drawn.are_apart(box, other))
  }

  leaders = @shapes(["leader"])
  expect leaders.all(
    leader => leader.get("stroke") == faint_ink and leader.number("stroke-width") >= 0.5
  )

  dots = @plan.journeys.map(journey => @dot_of(journey))
  lines = leaders.map(leader => leader.points())
  var led = 0
  for at, journey in @plan.journeys {
    name = rows.find_where(
      row => row.class() == "destination-text"
        and row.text == @plan.network.places.name(journey.destination)
    ) else panic("every destination has a label")
    expect rows[name + 1].text == "{journey.minutes} min"

    // A leader stops just short of the words, which are a little smaller than their rectangle.
    label = boxes[name].union(boxes[name + 1])
    if lines.any(
      line => is_same_point(line[0], dots[at]) and drawn.distance(label, line[1]) < 6.0
    ) {
      led += 1
    } else {
      gap = drawn.distance(label, dots[at])
      expect gap < 21.0 and dots.count(dot => drawn.distance(label, dot) <= gap) == 1
    }
  }

  expect led == leaders.size
  led
}

test "a destination's words are nearest to its own dot, or a leader joins them" (
  twigs: List<Twig>,
) {
  _ = Picture.of(towns.bush_file(twigs)).expect_labels_belong_to_dots()
}

test "a leader joins each crowded label to its dot, even from the margin" {
  count = each(12, 150)
  expect Picture.of(towns.crowded_file(count)).expect_labels_belong_to_dots() == count
}

// The close-up and the overview, or none if the page would have just one diagram.
fn Picture.pair_of(file: Str, rim: close_up.Minutes) -> (Picture, Picture)? {
  plan = Plan.of(file)
  split = try plan.split(rim)
  elements = drawn.elements_of(draw(plan.page(split)))

  var signs = Map<PlaceId, Text>()
  for group in split.groups {
    sign = close_up.sign(plan.network, plan.journeys, group)
    for at in group { signs[plan.journeys[at].destination] = sign }
  }

  far = Plan { ..plan, journeys: plan.journeys.filter(journey => journey.minutes > rim) }
  (
    Picture { plan, elements, group: "close-up", rim, signs },
    Picture { plan: far, elements, group: "overview" },
  )
}

fn Picture.words(self, class: Str) -> List<Text> { @shapes([class]).map(row => copy row.text) }

// All that a group covers on the page.
fn Picture.covered(self, group: Str) -> Rect {
  var offset = vec2(0.0, 0.0), rects = List<Rect>()
  for element in @elements.filter(element => element.group == group) {
    if element.get("transform").strip_prefix("translate(0 ") is some(rest) {
      offset.y = rest.trim_suffix(")").to_float() else panic("it's a number")
    }

    rects += match element.tag[..] {
      "text" => [element.text_box()]
      "rect" => [element.frame()]
      "circle" => [
        Rect { low: element.center(), high: element.center() }.grown(element.number("r")),
      ]
      else => element.points().map(point => Rect { low: point, high: point }.grown(3.5))
    }
  }

  var whole = rects[0]
  for rect in rects { whole = whole.union(rect) }
  Rect { low: whole.low + offset, high: whole.high + offset }
}

fn expect_sound_pair(file: Str, rim: close_up.Minutes) {
  (upper, lower) = Picture.pair_of(file, rim) else return
  upper.expect_journeys_can_be_followed()
  lower.expect_journeys_can_be_followed()
  expect upper.words("caption-text") == ["Within {rim} min"]
  expect lower.words("caption-text") == ["Farther away"]
  expect upper.shapes(["ring"])[0].number("r") >= 400.0
  expect upper.words("ring-text").last() == "{rim} min"

  [outline] = lower.shapes(["outline"]) else panic("expected one outline")
  expect (outline.number("r") - F64(rim) * lower.pixels_per_minute()).abs() < 0.2
  expect outline.get("stroke-dasharray") == "" and outline.get("stroke") != walk_ink
  expect lower.words("outline-text") == ["Close-up"] and upper.shapes(["outline"]).is_empty()

  // Each destination has one label on the page, and each far one is counted on one sign.
  rows = upper.shapes(["destination-text", "minutes-text"])
    + lower.shapes(["destination-text", "minutes-text"])
  expect rows.chunks(2).map(pair => "{pair[0].text}: {pair[1].text}").sorted()
    == upper.plan.journeys
      .map(
        journey => "{upper.plan.network.places.name(journey.destination)}: {journey.minutes} min"
      )
      .sorted()
  signs = upper.words("sign-text")
  expect signs.sum(sign => 1 + (sign.words().get(3)?.to_int() else 0)) == lower.plan.journeys.size
  expect upper.shapes(["arrowhead"]).size == signs.size
    and lower.shapes(["arrowhead", "sign"]).is_empty()

  // The title, the two diagrams and the key are each below the one before, and all on the page.
  [subtitle] =
    upper.elements.filter(row => row.class() == "subtitle-text") else panic("expected one heading")
  parts = [
    subtitle.text_box(),
    upper.covered("close-up"),
    upper.covered("overview"),
    upper.covered("key"),
  ]
  view = upper.elements[0].numbers("viewBox")
  page = Rect { low: vec2(view[0], view[1]), high: vec2(view[0] + view[2], view[1] + view[3]) }
  for at, part in parts {
    expect page.union(part) == page and (at == 0 or parts[at - 1].high.y < part.low.y)
  }

  // The one key is as it would be without a close-up, colors included.
  plain = Picture.of(file)
  key = plain.elements.filter(row => row.class() == "key-text").map(row => copy row.text)
  expect upper.elements.filter(row => row.class() == "key-text").map(row => copy row.text) == key
  for words in key {
    expect upper.key_sample(words).look() == plain.key_sample(words).look()
  }
}

test "each journey can be followed in the close-up, and each far one in the overview" (
  town: Town,
  rim: Rim,
) {
  expect_sound_pair(town.full_file(), rim)
}

test "each journey can be followed in a pair of diagrams with many forks" (seed: u32, rim: Rim) {
  expect_sound_pair(towns.seeded_bush_file(seed, 12, longest: 4), rim)
}

test "each journey can be followed wherever the rim cuts a walk, a wait or a ride" {
  expect_sound_pair(towns.square, each(2..15))
}

test "the two diagrams are apart even when both have labels out in the margin" {
  var file = towns.crowded_file(150)
  for n in 0..150 { file.add("walk A -121- Pool {n}\ndestination Pool {n}\n") }
  (upper, _) = Picture.pair_of(file, 120) else panic("there's a close-up")
  expect upper.covered("close-up").high.y < upper.covered("overview").low.y
}

test "Wren Road has eight dots in each diagram, its bus stop's name, and two signs" {
  (upper, lower) = Picture.pair_of(towns.wren_road, 10) else panic("there's a close-up")
  expect upper.shapes(["destination"]).size == 8 and lower.shapes(["destination"]).size == 8
  expect upper.words("stop-text") == ["High Street stop"]
  expect upper.words("sign-text") == ["To Supermarket and 6 more", "To Leisure Centre"]

  (sign, class, line, start) = each(
    ("To Supermarket and 6 more", "ride", "12", 9.0),
    ("To Leisure Centre", "wait", "12A", 3.0),
  )
  last = upper.shapes([class]).first_where(stroke => stroke.points().last() == upper.exit_of(sign))
    else panic("a {class} leads to the sign")
  expect last.get("stroke") == upper.key_sample(line).get("stroke")
  expect (last.points()[0].length() - start * upper.pixels_per_minute()).abs() < 0.2

  // A sign is framed, and isn't bold as a destination's name is.
  expect upper.shapes(["sign"]).all(frame => frame.get("stroke") == walk_ink)
  expect upper.shapes(["sign-text"]).all(row => row.get("font-weight") == "normal")
}

test "Wren Road's 12A has a tag in its color beside its wait" {
  (upper, _) = Picture.pair_of(towns.wren_road, 10) else panic("there's a close-up")
  expect upper.words("line-text") == ["12", "12A"]

  (tag, color) = (upper.shapes(["tag"])[1], upper.key_sample("12A").get("stroke"))
  [wait] = upper.shapes(["wait"]).filter(stroke => stroke.get("stroke") == color)
    else panic("expected one wait for the 12A")
  expect tag.get("fill") == color
  expect drawn.samples_along(wait.points()).any(point => drawn.distance(tag.frame(), point) < 12.0)
}

test "the outline is under the branches, unless the home's mark would hide it" {
  (rim, order) = each((1, "walk home outline"), (2, "outline walk home"))
  (_, lower) = Picture.pair_of("home A\nwalk A -60- B\ndestination A\ndestination B", rim)
    else panic("there's a close-up")
  expect lower.shapes(["outline", "walk", "home"]).map(shape => shape.class()).join(" ") == order
}

test "a short ride to a transfer is tagged, in every diagram" {
  file = """
    home Door
    walk Door -3- Bakery
    line Tram
      wait 5
      stops Bakery -1- Market
    line Bus
      wait 5
      stops Market -10- Work
    destination Work
    """
  rows = Picture.of(file).elements.filter(row => row.class() == "line-text")
  expect rows.map(row => copy row.text) == ["Bus", "Tram"]

  (upper, lower) =
    Picture.pair_of("{file}\ndestination Bakery", 20) else panic("there's a close-up")
  expect upper.words("line-text") == ["Bus", "Tram"] and lower.words("line-text") == ["Bus", "Tram"]
}

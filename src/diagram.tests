import ./journeys
import ./reader
import ./towns

fn stops_in(file: Str) -> List<Text> {
  network = reader.read(file)
  diagram = Diagram.of(network, journeys.plan(network))
  diagram.stops.map(stop => "{network.places.name(stop.place)} {stop.kind}")
}

test "only boarding after an earlier ride is a transfer, with or without a walk between" {
  expect stops_in("""
    home A
    walk A -1- B
    walk D -1- Park
    walk E -2- F
    line Red
      wait 1
      stops B -1- C -1- D -1- E
    line Blue
      wait 0
      stops F -1- G
    line Green
      wait 3
      stops G -1- H
    walk G -1- Pool
    destination H
    destination Park
    destination Pool
    """)
    == ["B used", "C passed", "D used", "E used", "F transfer", "G transfer", "H passed"]
}

fn close_up_of(file: Str, rim: close_up.Minutes) -> (Network, Diagram) {
  network = reader.read(file)
  planned = journeys.plan(network)
  split = CloseUp.of(planned, rim) else panic("some are near and some are far")
  drawing = Diagram.close_up(network, planned, split)
  (network, drawing)
}

test "a stop on the rim is marked for what happens next, and one beyond it isn't" {
  file = """
    home A
    walk A -1- B
    line Red
      wait 1
      stops B -1- C -1- D -2- E
    line Blue
      wait 0
      stops D -5- F
    walk E -1- Park
    destination B
    destination F
    destination Park
    """
  (rim, expected) = each(
    (1, "B used"),
    (2, "B used"),
    (3, "B used, C passed"),
    (4, "B used, C passed, D transfer"),
    (5, "B used, C passed, D transfer"),
    (6, "B used, C passed, D transfer, E used"),
  )
  (network, drawing) = close_up_of(file, rim)
  expect drawing.stops.map(stop => "{network.places.name(stop.place)} {stop.kind}").join(", ")
    == expected
}

test "journeys that part on the rim have one exit, and no strokes beyond it" {
  (_, drawing) = close_up_of(towns.square, 5)
  [_, to_square] = drawing.strokes else panic("expected two walks")
  [exit] = drawing.exits else panic("expected one exit")
  expect exit.sign == "To Work and 3 more" and to_square.points.last() == exit.at
}

import ./plans { Plan }
import ./towns

fn stops_in(plan: Plan, drawing: Diagram) -> List<Text> {
  drawing.stops.map(stop => "{plan.network.places.name(stop.place)} {stop.kind}")
}

test "only boarding after an earlier ride is a transfer, with or without a walk between" {
  plan = Plan.of("""
    home A
    walk A -1- B
    walk D -1- Park
    walk E -2- F
    line Red
      wait 1
      stops B -1- C -1- D -1- E
    line Blue
      wait 0
      stops F -1- G
    line Green
      wait 3
      stops G -1- H
    walk G -1- Pool
    destination H
    destination Park
    destination Pool
    """)
  expect stops_in(plan, plan.diagram())
    == ["B used", "C passed", "D used", "E used", "F transfer", "G transfer", "H passed"]
}

test "a stop on the rim is marked for what happens next, and one beyond it isn't" {
  file = """
    home A
    walk A -1- B
    line Red
      wait 1
      stops B -1- C -1- D -2- E
    line Blue
      wait 0
      stops D -5- F
    walk E -1- Park
    destination B
    destination F
    destination Park
    """
  (rim, expected) = each(
    (1, "B used"),
    (2, "B used"),
    (3, "B used, C passed"),
    (4, "B used, C passed, D transfer"),
    (5, "B used, C passed, D transfer"),
    (6, "B used, C passed, D transfer, E used"),
  )
  plan = Plan.of(file)
  drawing = plan.close_up(rim) else panic("there's a close-up")
  expect stops_in(plan, drawing).join(", ") == expected
}

test "journeys that part on the rim have one exit, and no strokes beyond it" {
  drawing = Plan.of(towns.square).close_up(5) else panic("there's a close-up")
  [_, to_square] = drawing.strokes else panic("expected two walks")
  [exit] = drawing.exits else panic("expected one exit")
  expect exit.sign == "To Work and 3 more" and to_square.points.last() == exit.at
}

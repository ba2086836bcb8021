import ./journeys
import ./reader

fn stops_in(file: Str) -> List<Text> {
  network = reader.read(file)
  diagram = Diagram.of(network, journeys.plan(network))
  diagram.stops.map(stop => "{network.places.name(stop.place)} {stop.kind}")
}

test "only boarding after an earlier ride is a transfer, with or without a walk between" {
  expect stops_in("""
    home A
    walk A -1- B
    walk D -1- Park
    walk E -2- F
    line Red
      wait 1
      stops B -1- C -1- D -1- E
    line Blue
      wait 0
      stops F -1- G
    line Green
      wait 3
      stops G -1- H
    walk G -1- Pool
    destination H
    destination Park
    destination Pool
    """)
    == ["B used", "C passed", "D used", "E used", "F transfer", "G transfer", "H passed"]
}

import ./plans { Plan }
import ./towns { Town }

// The minutes at which each step starts and ends.
fn outline(file: Str) -> List<Text> {
  steps = merge(Plan.of(file).journeys).tree.steps
  steps.map(step => "{step.start()}-{step.end}")
}

test "a ride is shared until someone gets off" {
  expect outline("""
    home A
    walk A -2- B
    walk C -1- Park
    line Red
      wait 3
      stops B -4- C -5- D
    destination Park
    destination D
    destination C
    """)
    == ["0-2", "2-5", "5-9", "9-10", "9-14"]
}

test "two lines along the same street aren't merged" {
  expect outline("""
    home A
    line Red
      wait 3
      stops A -4- B -1- C
    line Blue
      wait 3
      stops A -4- B -2- D
    destination C
    destination D
    """)
    == ["0-3", "3-7", "7-8", "0-3", "3-7", "7-9"]
}

test "the tree has one step for each different beginning of a journey" (town: Town) {
  planned = Plan.of(town.full_file()).journeys
  var beginnings = Set<List<Leg>>()
  for journey in planned {
    for count in 1..=journey.legs.size { _ = beginnings.add(copy journey.legs[..count]) }
  }

  expect merge(planned).tree.steps.size == beginnings.size
}

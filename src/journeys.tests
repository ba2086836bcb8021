import ./itinerary
import ./reader
import ./towns { Town }

fn itineraries(file: Str) -> Text {
  network = reader.read(file)
  plan(network).map(journey => itinerary.describe(network, journey)).join("\n")
}

test "staying aboard adds no wait, and changing lines does" {
  expect itineraries("""
    home A
    line Red
      wait 4
      stops A -1- B -2- C -3- D
    line Blue
      wait 5
      stops E -6- C
    destination D
    destination E
    """)
    == """
      D: 10 min
         4  wait for Red
         6  ride Red to D
      E: 18 min
         4  wait for Red
         3  ride Red to C
         5  wait for Blue
         6  ride Blue to E
      """
}

test "a rider stays on a slow line unless a change saves more than its wait" {
  file =
    "home A\nline Slow\nwait 1\nstops A -1- B -9- C\ndestination C\nline Fast\nstops B -2- C\nwait"
  expect itineraries("{file} 7") == "C: 11 min\n   1  wait for Slow\n  10  ride Slow to C"
  expect itineraries("{file} 6").starts_with("C: 10 min\n")
}

test "a rider stays aboard where a loop starts again" {
  expect itineraries("home C\nline O\nwait 5\nstops A -1> B -2> C -3> A\ndestination B")
    == "B: 9 min\n   5  wait for O\n   4  ride O to B"
}

test "skipping a line's detour means waiting again" {
  file = "home A\ndestination D\nline Q\nstops A -1> B -3> C -3> B -1> D\nwait"
  expect itineraries("{file} 7") == "D: 15 min\n   7  wait for Q\n   8  ride Q to D"
  expect itineraries("{file} 2")
    == "D: 6 min\n   2  wait for Q\n   1  ride Q to B\n   2  wait for Q\n   1  ride Q to D"
}

test "the largest times add up exactly" {
  expect itineraries("home A\nwalk A -4294967295- B -4294967295- C\ndestination C")
    == "C: 8589934590 min\n8589934590  walk to C"
}

// Follows the legs from home. Each has to be in the network, and each ride has to follow a wait for
// its line or another ride on it.
fn expect_can_be_followed(network: Network, journey: Journey) {
  var here = network.home, aboard: LineId? = none, has_just_waited = false
  for leg in journey.legs {
    match leg.way {
      :walk => {
        expect not has_just_waited and network.walks.any(link => link.carries(here, leg))
        aboard = none
      }
      :wait(line) => {
        expect not has_just_waited and leg.to == here and leg.minutes == network.lines[line].wait
        aboard = line
      }
      :ride(line) => {
        expect aboard == line and network.lines[line].hops.any(link => link.carries(here, leg))
      }
    }

    here = leg.to
    has_just_waited = leg.way is :wait(_)
  }

  expect here == journey.destination and not has_just_waited
}

fn Link.carries(self, from: PlaceId, leg: Leg) -> Bool {
  @minutes == leg.minutes
    and ((@from, @to) == (from, leg.to) or (@is_two_way and (@to, @from) == (from, leg.to)))
}

fn Journey.cost(self) -> towns.Cost {
  walks = @legs.filter(leg => leg.way is :walk)
  (@minutes, @legs.count(leg => leg.way is :wait(_)), walks.sum(leg => Int(leg.minutes)))
}

test "every journey can be followed, and is as good as a plain model's best" (town: Town) {
  costs = town.least_costs()
  network = reader.read(town.full_file())
  journeys = plan(network)
  expect journeys.map(journey => journey.cost()) == costs.values()
  for journey in journeys { expect_can_be_followed(network, journey) }

  for spot in 0..7 {
    if not costs.has(spot) {
      expect plan(reader.read(town.file([0, spot]))) fails Unreachable { .. }
    }
  }
}

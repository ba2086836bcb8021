// Journeys in words.
import ./close_up { CloseUp }
import ./journeys { Journey }
import ./network { Network }

pub fn list(network: Network, journeys: [Journey]) -> Text {
  journeys.map(journey => describe(network, journey)).join("\n\n") + "\n"
}

// The near journeys, and then each group of far ones under its sign.
pub fn list_with_close_up(network: Network, journeys: [Journey], split: CloseUp) -> Text {
  var sections: List<Text> = [
    section(network, split.near_caption(), split.near.map(at => journeys[at])),
  ]
  for group in split.groups {
    heading = close_up.sign(network, journeys, group)
    sections.push(section(network, heading, group.map(at => journeys[at])))
  }

  sections.join("\n")
}

fn section(network: Network, heading: Str, journeys: [Journey]) -> Text {
  "== {heading} ==\n\n{list(network, journeys)}"
}

// The destination and its time, and then a row for each walk, wait and ride. Legs that go on in the
// same way, such as the hops of one ride, share a row.
pub fn describe(network: Network, journey: Journey) -> Text {
  var text = "{network.places.name(journey.destination)}: {journey.minutes} min"
  for legs in journey.legs.chunks_by(leg => leg.way) {
    last = legs[legs.size - 1]
    place = network.places.name(last.to)
    action = match last.way {
      :walk => "walk to {place}"
      :wait(line) => "wait for {network.lines[line].name}"
      :ride(line) => "ride {network.lines[line].name} to {place}"
    }

    minutes = "{legs.sum(leg => Int(leg.minutes))}"
    text.add("\n{minutes.pad_start(4)}  {action}")
  }

  text
}

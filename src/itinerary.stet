// A journey in words.
import ./journeys { Journey }
import ./network { Network }

// The destination and its time, and then a row for each walk, wait and ride. Legs that go on in the
// same way, such as the hops of one ride, share a row.
pub fn describe(network: Network, journey: Journey) -> Text {
  var text = "{network.places.name(journey.destination)}: {journey.minutes} min"
  for legs in journey.legs.chunks_by(leg => leg.way) {
    last = legs[legs.size - 1]
    place = network.places.name(last.to)
    action = match last.way {
      :walk => "walk to {place}"
      :wait(line) => "wait for {network.lines[line].name}"
      :ride(line) => "ride {network.lines[line].name} to {place}"
    }

    minutes = "{legs.sum(leg => Int(leg.minutes))}"
    text.add("\n{minutes.pad_start(4)}  {action}")
  }

  text
}

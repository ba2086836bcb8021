// Sorts the journeys for a close-up into those that end in it, and the groups that leave it.
import ./journeys { Journey }
import ./network { Leg, Network }

pub type Minutes = Int where 1 <= it <= 120

// `near` and `groups` have positions in the list of journeys, in its order.
pub data CloseUp { rim: Minutes, near: List<Size>, groups: List<Group> }

// Far journeys that leave together.
pub type Group = List<Size> where not it.is_empty()

// Returns none if no journey is near, or none is far.
pub fn CloseUp.of(journeys: [Journey], rim: Minutes) -> CloseUp? {
  positions: List<Size> = List.filled_by(journeys.size, at => at)
  near = positions.filter(at => journeys[at].minutes <= rim)
  far = positions.filter(at => journeys[at].minutes > rim)
  if near.is_empty() or far.is_empty() { return none }

  var groups = List<Group>()
  for _, group in far.group_by(at => legs_begun(journeys[at].legs, rim)) { groups.push(group) }
  CloseUp { rim, near, groups }
}

// The legs that begin before this minute. The last is kept whole, so that two that lead to
// different places, or take different times, never compare the same.
fn legs_begun(legs: [Leg], minute: Minutes) -> List<Leg> {
  var start = 0
  for at, leg in legs {
    if start >= minute { return copy legs[..at] }
    start += leg.minutes
  }

  copy legs
}

pub fn CloseUp.caption(self) -> Text { "Within {@rim} min" }

pub fn sign(network: Network, journeys: [Journey], group: Group) -> Text {
  first = network.places.name(journeys[group[0]].destination)
  if group.size == 1 { "To {first}" } else { "To {first} and {group.size - 1} more" }
}

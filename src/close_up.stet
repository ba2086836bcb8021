// Sorts the journeys for a close-up into those that end in it, and the groups that leave it.
import ./journeys { Journey }
import ./network { Leg, Network }
import ./travel

pub type Minutes = Int where 1 <= it <= 120

// These have positions in the list of journeys, in its order. `groups` shares out the `far` ones.
pub data CloseUp { rim: Minutes, near: List<Size>, far: List<Size>, groups: List<Group> }

// Far journeys that leave together.
pub type Group = List<Size> where not it.is_empty()

// Returns none if no journey is near, or none is far.
pub fn CloseUp.of(journeys: [Journey], rim: Minutes) -> CloseUp? {
  claim (result is none)
    == (journeys.all(journey => journey.minutes <= rim)
      or journeys.all(journey => journey.minutes > rim))

  // Each near journey is in `near` once, each far one is in one group once, and nothing else is.
  claim if result is some(split) {
    split.rim == rim and every at: Int {
      is_listed = 0 <= at < journeys.size
      times_in(split.near, at) == (if is_listed and journeys[at].minutes <= rim { 1 } else { 0 })
        and split.groups.sum(group => times_in(group, at))
          == (if is_listed and journeys[at].minutes > rim { 1 } else { 0 })
    }
  }

  claim if result is some(split) { leave_together(split.groups, journeys, rim) }

  // `far` has just the far journeys, in order.
  claim if result is some(split) {
    split.far == range_list(0, journeys.size).filter(at => journeys[at].minutes > rim)
  }

  var near = List<Size>(), far = List<Size>()
  for done, journey in journeys {
    invariant every at: Int {
      times_in(near, at) == (if 0 <= at < done and journeys[at].minutes <= rim { 1 } else { 0 })
        and times_in(far, at) == (if 0 <= at < done and journeys[at].minutes > rim { 1 } else { 0 })
    }

    invariant near.is_empty() == every at in 0..done { journeys[at].minutes > rim }
    invariant far.is_empty() == every at in 0..done { journeys[at].minutes <= rim }

    if journey.minutes <= rim { near.push(done) } else { far.push(done) }
  }

  if near.is_empty() or far.is_empty() { return none }
  CloseUp { rim, near, far, groups: groups_of(journeys, far, rim) }
}

fn groups_of(journeys: [Journey], far: [Size], rim: Minutes) -> List<Group> {
  proved require every at in far { at < journeys.size }
  claim every at: Int {
    result.sum(group => times_in(group, at)) == times_in(far, at)
  }

  claim leave_together(result, journeys, rim)

  var groups = List<Group>(), numbers = Map<List<Leg>, Size>()
  for done, next in far {
    invariant every at: Int {
      groups.sum(group => times_in(group, at)) == times_in(far[..done], at)
    }

    invariant every legs, number in numbers {
      number < groups.size and begun_by(journeys[groups[number][0]].legs, rim) == legs
    }

    invariant every number, group in groups {
      every at in group {
        at < journeys.size and numbers.get(begun_by(journeys[at].legs, rim)) == number
      }
    }

    legs = legs_begun(journeys[next].legs, rim)
    if numbers.get(legs) is some(number) {
      groups[number].push(next)
    } else {
      numbers[legs] = groups.size
      groups.push([next])
    }
  }

  groups
}

pub spec fn times_in(positions: [Size], at: Int) -> Int { positions.count(other => other == at) }

// Two journeys are in one group just when they've begun the same legs on the same lines.
pub spec fn leave_together(groups: [Group], journeys: [Journey], rim: Int) -> Bool {
  every m, ours in groups {
    every n, theirs in groups {
      every a in ours {
        every b in theirs {
          a < journeys.size
            and b < journeys.size
            and (m == n) == (begun_by(journeys[a].legs, rim) == begun_by(journeys[b].legs, rim))
        }
      }
    }
  }
}

pub spec fn begun_by(legs: [Leg], minute: Int) -> [Leg] {
  if legs.is_empty() { return legs }
  earlier = legs[..legs.size - 1]
  if travel.minutes_of(earlier) < minute { legs } else { begun_by(earlier, minute) }
}

// The legs that begin before this minute. The last is kept whole, so that two that lead to
// different places, or take different times, never compare the same.
fn legs_begun(legs: [Leg], minute: Minutes) -> List<Leg> {
  claim result == begun_by(legs, minute)

  var start = 0
  for at, leg in legs {
    if start >= minute { return copy legs[..at] }
    start += leg.minutes
  }

  copy legs
}

pub fn CloseUp.near_caption(self) -> Text { "Within {@rim} min" }

pub const far_caption = "Farther away"

pub fn sign(network: Network, journeys: [Journey], group: Group) -> Text {
  first = network.places.name(journeys[group[0]].destination)
  if group.size == 1 { "To {first}" } else { "To {first} and {group.size - 1} more" }
}

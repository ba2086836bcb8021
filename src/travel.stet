// The rules of travel, in terms of the editor's walks and lines alone. Only claims use this module,
// and it shares no code with the planner.
import ./network { Leg, Line, LineId, Link, Network, PlaceId }

// Where a traveler is. `aboard` is none for one who's on foot.
pub data Position { place: PlaceId, aboard: Call? = none }

// A line's calls at its stops are numbered from 0, so hop n starts at call n.
pub data Call { line: LineId, number: Size }

// Whether someone can get from home to `place` by just these legs.
pub spec fn is_trip(network: Network, legs: [Leg], place: PlaceId) -> Bool {
  any end: Position { end.place == place and leads_to(network, legs, end) }
}

pub spec fn leads_to(network: Network, legs: [Leg], end: Position) -> Bool {
  last = legs.last() else return end == Position { place: network.home }
  any before: Position {
    leads_to(network, legs[..legs.size - 1], before) and can_take(network, before, last, end)
  }
}

// Getting off is free, so a walk or a wait can start on foot or aboard. A wait is the only way to
// get aboard, and a ride leaves the traveler aboard.
pub spec fn can_take(network: Network, from: Position, leg: Leg, to: Position) -> Bool {
  to.place == leg.to and match leg.way {
    :walk => to.aboard is none and any walk in network.walks {
      goes_along(walk, from.place, leg) or goes_back(walk, from.place, leg)
    }
    :wait(id) => network.lines.get(Int(id)) is some(line)
      and to.aboard is some(call)
      and call.line == id
      and stop_at(line, call.number) == from.place
      and (leg.to, leg.minutes) == (from.place, line.wait)
    :ride(id) => network.lines.get(Int(id)) is some(line)
      and from.aboard is some(start)
      and to.aboard is some(end)
      and (start.line, end.line) == (id, id)
      and can_ride(line, from.place, start.number, leg, end.number)
  }
}

pub spec fn can_ride(line: Line, place: PlaceId, start: Int, leg: Leg, end: Int) -> Bool {
  (line.hops.get(start) is some(ahead)
      and end == call_after(line, start)
      and goes_along(ahead, place, leg))
    or (line.hops.get(end) is some(behind)
      and start == call_after(line, end)
      and goes_back(behind, place, leg))
}

pub spec fn goes_along(link: Link, place: PlaceId, leg: Leg) -> Bool {
  link.from == place and link.to == leg.to and link.minutes == leg.minutes
}

pub spec fn goes_back(link: Link, place: PlaceId, leg: Leg) -> Bool {
  link.is_two_way and link.to == place and link.from == leg.to and link.minutes == leg.minutes
}

// A line that ends at its first stop is a loop, whose last hop leads back to call 0.
pub spec fn is_loop(line: Line) -> Bool {
  line.hops.first() is some(first) and line.hops.last() is some(last) and last.to == first.from
}

pub spec fn call_after(line: Line, hop: Int) -> Int {
  if is_loop(line) and hop == line.hops.size - 1 { 0 } else { hop + 1 }
}

// This is none if the line has no such call.
pub spec fn stop_at(line: Line, call: Int) -> PlaceId? {
  if line.hops.get(call) is some(hop) { return hop.from }
  if call == line.hops.size and not is_loop(line) and line.hops.last() is some(last) {
    last.to
  } else {
    none
  }
}

// Nobody rides a line without first waiting for it.
pub proof fn ride_follows_a_wait(network: Network, legs: [Leg], end: Position, at: Int) {
  require leads_to(network, legs, end), 0 <= at < legs.size
  claim is_after_boarding(legs, at)

  earlier = legs[..legs.size - 1]
  prove every before: Position {
    if leads_to(network, earlier, before) and can_take(network, before, legs[earlier.size], end) {
      is_after_boarding(legs, at)
    }
  } by {
    if at < earlier.size { ride_follows_a_wait(network, earlier, before, at) }
  }
}

spec fn is_after_boarding(legs: [Leg], at: Int) -> Bool {
  :ride(line) = legs[at].way else return true
  at > 0 and (legs[at - 1].way == :wait(line) or legs[at - 1].way == :ride(line))
}

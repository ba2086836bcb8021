// The rules of travel, in terms of the editor's walks and lines alone. Only claims use this module,
// and it shares no code with the planner.
import ./network { Leg, Line, LineId, Link, Network, PlaceId }

// Where a traveler is. `aboard` is none for one who's on foot.
pub data Position { place: PlaceId, aboard: Call? = none }

// A line's calls at its stops are numbered from 0, so hop n starts at call n.
pub data Call { line: LineId, number: Size }

// Whether someone can get from home to `place` by just these legs.
pub spec fn is_trip(network: Network, legs: [Leg], place: PlaceId) -> Bool {
  any end: Position { end.place == place and leads_to(network, legs, end) }
}

// No trip is quicker, or as quick with fewer waits.
pub spec fn is_best_trip(network: Network, legs: [Leg], place: PlaceId) -> Bool {
  is_trip(network, legs, place) and every other: [Leg] {
    if is_trip(network, other, place) {
      minutes_of(legs) < minutes_of(other)
        or (minutes_of(legs) == minutes_of(other) and waits_in(legs) <= waits_in(other))
    }
  }
}

pub spec fn is_cut_off(network: Network, place: PlaceId) -> Bool {
  every legs: [Leg] { not is_trip(network, legs, place) }
}

pub spec fn minutes_of(legs: [Leg]) -> Int { legs.sum(leg => Int(leg.minutes)) }
pub spec fn waits_in(legs: [Leg]) -> Int { legs.count(leg => leg.way is :wait(_)) }

pub spec fn leads_to(network: Network, legs: [Leg], end: Position) -> Bool {
  last = legs.last() else return end == Position { place: network.home }
  any before: Position {
    leads_to(network, legs[..legs.size - 1], before) and can_take(network, before, last, end)
  }
}

// Getting off is free, so a walk or a wait can start on foot or aboard. A wait is the only way to
// get aboard, and a ride leaves the traveler aboard.
pub spec fn can_take(network: Network, from: Position, leg: Leg, to: Position) -> Bool {
  to.place == leg.to and match leg.way {
    :walk => to.aboard is none and any walk in network.walks {
      goes_along(walk, from.place, leg) or goes_back(walk, from.place, leg)
    }
    :wait(id) => network.lines.get(Int(id)) is some(line)
      and to.aboard is some(call)
      and call.line == id
      and stop_at(line, call.number) == from.place
      and (leg.to, leg.minutes) == (from.place, line.wait)
    :ride(id) => network.lines.get(Int(id)) is some(line)
      and from.aboard is some(start)
      and to.aboard is some(end)
      and (start.line, end.line) == (id, id)
      and can_ride(line, from.place, start.number, leg, end.number)
  }
}

pub spec fn can_ride(line: Line, place: PlaceId, start: Int, leg: Leg, end: Int) -> Bool {
  (line.hops.get(start) is some(ahead)
      and end == call_after(line, start)
      and goes_along(ahead, place, leg))
    or (line.hops.get(end) is some(behind)
      and start == call_after(line, end)
      and goes_back(behind, place, leg))
}

pub spec fn goes_along(link: Link, place: PlaceId, leg: Leg) -> Bool {
  link.from == place and link.to == leg.to and link.minutes == leg.minutes
}

pub spec fn goes_back(link: Link, place: PlaceId, leg: Leg) -> Bool {
  link.is_two_way and link.to == place and link.from == leg.to and link.minutes == leg.minutes
}

// A line that ends at its first stop is a loop, whose last hop leads back to call 0.
pub spec fn is_loop(line: Line) -> Bool {
  line.hops.first() is some(first) and line.hops.last() is some(last) and last.to == first.from
}

pub spec fn call_after(line: Line, hop: Int) -> Int {
  if is_loop(line) and hop == line.hops.size - 1 { 0 } else { hop + 1 }
}

// This is none if the line has no such call.
pub spec fn stop_at(line: Line, call: Int) -> PlaceId? {
  if line.hops.get(call) is some(hop) { return hop.from }
  if call == line.hops.size and not is_loop(line) and line.hops.last() is some(last) {
    last.to
  } else {
    none
  }
}

// Nobody rides a line without first waiting for it.
pub proof fn ride_follows_a_wait(network: Network, legs: [Leg], end: Position, at: Int) {
  require leads_to(network, legs, end), 0 <= at < legs.size
  claim is_after_boarding(legs, at)

  earlier = legs[..legs.size - 1]
  prove every before: Position {
    if leads_to(network, earlier, before) and can_take(network, before, legs[earlier.size], end) {
      is_after_boarding(legs, at)
    }
  } by {
    if at < earlier.size { ride_follows_a_wait(network, earlier, before, at) }
  }
}

spec fn is_after_boarding(legs: [Leg], at: Int) -> Bool {
  :ride(line) = legs[at].way else return true
  at > 0 and (legs[at - 1].way == :wait(line) or legs[at - 1].way == :ride(line))
}

// One wait is enough for a ride of any number of hops.
pub proof fn one_wait_covers_a_ride(
  network: Network,
  legs: [Leg],
  id: LineId,
  first: Size,
  count: Size,
) {
  require Int(id) < network.lines.size, 0 < count, first + count <= network.lines[id].hops.size
  require is_trip(network, legs, network.lines[id].hops[first].from)

  spec line = network.lines[id]
  spec wait = Leg { way: :wait(id), to: line.hops[first].from, minutes: line.wait }
  spec rides = line.hops[first..first + count].map(hop => Leg {
    way: :ride(id),
    to: hop.to,
    minutes: hop.minutes,
  })

  spec last = first + count - 1
  spec end = Position {
    place: line.hops[last].to,
    aboard: Call { line: id, number: call_after(line, last) },
  }

  claim leads_to(network, legs + [wait] + rides, end)

  before = Position { place: line.hops[last].from, aboard: Call { line: id, number: last } }
  earlier = legs + [wait] + rides[..count - 1]
  prove leads_to(network, earlier, before) by {
    if count > 1 { one_wait_covers_a_ride(network, legs, id, first, count - 1) }
  }
}

// Nobody is made to wait for nothing, not even for 0 minutes. A trip that waited again where it
// could have stayed aboard would still be a trip without that wait.
pub proof fn every_wait_is_needed(network: Network, legs: List<Leg>, place: PlaceId, at: Size) {
  require is_best_trip(network, legs, place), at < legs.size, legs[at].way is :wait(_)
  claim not is_trip(network, legs.without(at), place)

  // Without the wait, it would be a better trip.
  prove minutes_of(legs.without(at)) <= minutes_of(legs)
    and waits_in(legs.without(at)) < waits_in(legs)
}

// Nobody waits twice to board, or waits and then doesn't ride.
pub proof fn wait_leads_to_a_ride(network: Network, legs: List<Leg>, place: PlaceId, at: Size) {
  require is_best_trip(network, legs, place), at < legs.size, legs[at].way is :wait(_)
  claim is_ride_at(legs, at + 1)

  // A wait with no ride after it could be left out, and this says that none can.
  every_wait_is_needed(network, legs, place, at)
  prove every end: Position {
    if end.place == place and leads_to(network, legs, end) { is_ride_at(legs, at + 1) }
  } by {
    if not is_ride_at(legs, at + 1) { idle_wait_can_go(network, legs, end, at) }
  }
}

spec fn is_ride_at(legs: [Leg], at: Int) -> Bool {
  legs.get(at) is some(leg) and leg.way is :ride(_)
}

proof fn idle_wait_can_go(network: Network, legs: [Leg], end: Position, at: Size) {
  require leads_to(network, legs, end),
    at < legs.size,
    legs[at].way is :wait(_),
    not is_ride_at(legs, at + 1)

  spec shorter = legs.without(at)
  spec is_shown =
    is_trip(network, shorter, end.place) and (at == shorter.size or leads_to(network, shorter, end))
  claim is_shown

  earlier = legs[..legs.size - 1]
  last = legs[earlier.size]
  prove every before: Position {
    if leads_to(network, earlier, before) and can_take(network, before, last, end) { is_shown }
  } by {
    if at < earlier.size { idle_wait_can_go(network, earlier, before, at) }
  }
}

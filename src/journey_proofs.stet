// Why the search's routes are the trips that the rules of travel allow.
part of journeys

spec fn legs_of(route: [Move]) -> [Leg] { route.filter_map(move => move.leg) }

spec fn call_count(line: Line) -> Int {
  claim result > 0

  if travel.is_loop(line) { line.hops.size } else { line.hops.size + 1 }
}

// The state of a line's first call.
spec fn first_state(network: Network, line: Int) -> Int {
  require 0 <= line <= network.lines.size
  claim result >= network.places.names.size

  if line == 0 { return network.places.names.size }
  first_state(network, line - 1) + call_count(network.lines[line - 1])
}

// Whether `position` is a real one, and has this number.
spec fn is_state_of(network: Network, position: Position, state: Int) -> Bool {
  if Int(position.place) >= network.places.names.size { return false }
  call = position.aboard else return state == Int(position.place)
  network.lines.get(Int(call.line)) is some(line)
    and travel.stop_at(line, call.number) == position.place
    and state == first_state(network, Int(call.line)) + call.number
}

// Whether StateGraph.of makes this move.
spec fn is_move(network: Network, move: Move) -> Bool {
  is_walk_move(network.walks, move) or is_transit_move(network, network.lines.size, move)
}

spec fn is_walk_move(walks: [Link], move: Move) -> Bool {
  any walk in walks {
    is_link_move(walk, :walk, Int(walk.from), Int(walk.to), move)
  }
}

// It only looks at the first `line_count` lines.
spec fn is_transit_move(network: Network, line_count: Int, move: Move) -> Bool {
  any id: LineId {
    Int(id) < line_count
      and network.lines.get(Int(id)) is some(line)
      and is_line_move(id, line, first_state(network, Int(id)), line.hops.size, move)
  }
}

// It only looks at the first `hop_count` hops, and the calls at their ends.
spec fn is_line_move(id: LineId, line: Line, first: Int, hop_count: Int, move: Move) -> Bool {
  if hop_count <= 0 {
    return is_call_move(id, line.wait, line.hops[0].from, first, move)
  }

  at = hop_count - 1
  hop = line.hops.get(at) else return false
  next = first + travel.call_after(line, at)
  is_line_move(id, line, first, at, move)
    or (next != first and is_call_move(id, line.wait, hop.to, next, move))
    or is_link_move(hop, :ride(id), first + at, next, move)
}

spec fn is_call_move(id: LineId, wait: u32, stop: PlaceId, aboard: Int, move: Move) -> Bool {
  (move.from == Int(stop)
      and move.to == aboard
      and move.leg == Leg { way: :wait(id), to: stop, minutes: wait })
    or (move.from == aboard and move.to == Int(stop) and move.leg is none)
}

spec fn is_link_move(link: Link, way: Way, from: Int, to: Int, move: Move) -> Bool {
  leg = move.leg else return false
  if leg.way != way or leg.minutes != link.minutes { return false }
  (move.from == from and move.to == to and leg.to == link.to)
    or (link.is_two_way and move.from == to and move.to == from and leg.to == link.from)
}

// Whether the move is a leg between these positions that the rules allow, or only gets off a line.
spec fn joins(network: Network, move: Move, from: Position, to: Position) -> Bool {
  is_state_of(network, from, move.from) and is_state_of(network, to, move.to) and match move.leg {
    some(leg) => travel.can_take(network, from, leg, to)
    none => to == Position { place: from.place }
  }
}

spec fn is_allowed(network: Network, move: Move) -> Bool {
  any from: Position {
    any to: Position { joins(network, move, from, to) }
  }
}

spec fn aboard_at(place: PlaceId, line: LineId, number: Size) -> Position {
  Position { place, aboard: Call { line, number } }
}

proof fn line_move_is_allowed(network: Network, id: LineId, hop_count: Int, move: Move) {
  require Int(id) < network.lines.size
  require is_line_move(id, network.lines[id], first_state(network, Int(id)), hop_count, move)
  claim is_allowed(network, move)

  line = network.lines[id]
  if hop_count <= 0 {
    stop = Position { place: line.hops[0].from }
    start = aboard_at(stop.place, id, 0)
    prove joins(network, move, stop, start) or joins(network, move, start, stop)
  } else if is_line_move(id, line, first_state(network, Int(id)), hop_count - 1, move) {
    line_move_is_allowed(network, id, hop_count - 1, move)
  } else {
    hop = line.hops[hop_count - 1]
    stop = Position { place: hop.to }
    start = aboard_at(hop.from, id, hop_count - 1)
    end = aboard_at(hop.to, id, travel.call_after(line, hop_count - 1))
    prove joins(network, move, stop, end)
      or joins(network, move, end, stop)
      or joins(network, move, start, end)
      or joins(network, move, end, start)
  }
}

proof fn move_is_allowed(network: Network, move: Move) {
  require is_move(network, move)
  claim is_allowed(network, move)

  prove every walk in network.walks {
    if is_link_move(walk, :walk, Int(walk.from), Int(walk.to), move) { is_allowed(network, move) }
  } by {
    start = Position { place: walk.from }
    end = Position { place: walk.to }
    prove joins(network, move, start, end) or joins(network, move, end, start)
  }

  prove every id: LineId {
    if network.lines.get(Int(id)) is some(line)
        and is_line_move(id, line, first_state(network, Int(id)), line.hops.size, move) {
      is_allowed(network, move)
    }
  } by {
    line_move_is_allowed(network, id, network.lines[id].hops.size, move)
  }
}

// Whether the legs bring a traveler to `position`, who may have to get off a line to be there.
spec fn arrives(network: Network, legs: [Leg], position: Position) -> Bool {
  if position.aboard is none {
    travel.is_trip(network, legs, position.place)
  } else {
    travel.leads_to(network, legs, position)
  }
}

proof fn arrives_further(network: Network, legs: [Leg], from: Position, leg: Leg, to: Position) {
  require arrives(network, legs, from), travel.can_take(network, from, leg, to)
  claim arrives(network, legs + [leg], to)
}

proof fn route_is_trip(network: Network, moves: [Move], route: [Move], goal: Int, end: Position) {
  require every move in moves { is_move(network, move) }
  require is_state_of(network, end, goal), search.is_route(route, moves, Int(network.home), goal)
  claim arrives(network, legs_of(route), end)

  if route.last() is some(last) {
    before = route[..route.size - 1]
    move_is_allowed(network, last)
    prove every from: Position {
      every to: Position {
        if joins(network, last, from, to) { arrives(network, legs_of(route), end) }
      }
    } by {
      route_is_trip(network, moves, before, last.from, from)
      if last.leg is some(leg) { arrives_further(network, legs_of(before), from, leg, to) }
    }
  }
}

// The rest shows the converse, that the search can follow any trip.

spec fn cost_of(legs: [Leg]) -> Cost {
  Cost { minutes: travel.minutes_of(legs), boardings: travel.waits_in(legs) }
}

proof fn legs_cost_the_same(route: [Move]) {
  claim cost_of(legs_of(route)) == search.cost_of(route)

  if route.last() is some(last) {
    before = route[..route.size - 1]
    legs_cost_the_same(before)
  }
}

spec fn is_search_of(network: Network, routes: Routes) -> Bool {
  routes.start == Int(network.home)
    and first_state(network, network.lines.size) <= 1 << 56
    and every move: Move {
      if is_move(network, move) { routes.moves.has(move) }
    }
}

spec fn state_of(network: Network, position: Position) -> Int {
  if position.aboard is some(call) and Int(call.line) < network.lines.size {
    first_state(network, Int(call.line)) + call.number
  } else {
    Int(position.place)
  }
}

proof fn call_has_moves(network: Network, place: PlaceId, call: Call, move: Move) {
  spec state = state_of(network, Position { place, aboard: call })

  require is_state_of(network, Position { place, aboard: call }, state)
  require is_call_move(call.line, network.lines[call.line].wait, place, state, move)

  claim is_move(network, move)
}

proof fn leg_is_a_move(network: Network, from: Position, leg: Leg, to: Position, move: Move) {
  require is_state_of(network, from, state_of(network, from)),
    travel.can_take(network, from, leg, to)
  require move.from == if leg.way is :ride(_) { state_of(network, from) } else { Int(from.place) }
  require move.to == state_of(network, to), move.leg == leg
  claim is_move(network, move)
}

// Whether the search has got to `position`, and to being on foot there, at no more than this cost.
spec fn has_reached(network: Network, routes: Routes, position: Position, cost: Cost) -> Bool {
  is_state_of(network, position, state_of(network, position))
    and routes.reaches(state_of(network, position), cost)
    and routes.reaches(Int(position.place), cost)
}

proof fn search_follows_leg(
  network: Network,
  routes: Routes,
  cost: Cost,
  from: Position,
  leg: Leg,
  to: Position,
) {
  require is_search_of(network, routes),
    has_reached(network, routes, from, cost),
    travel.can_take(network, from, leg, to)

  spec after = Cost {
    minutes: cost.minutes + leg.minutes,
    boardings: cost.boardings + if leg.way is :wait(_) { 1 } else { 0 },
  }

  claim has_reached(network, routes, to, after)

  start = if leg.way is :ride(_) { state_of(network, from) } else { Int(from.place) }
  move = Move { from: start, to: state_of(network, to), leg }
  leg_is_a_move(network, from, leg, to, move)

  // No move is a shortcut past what the search has found.
  search.reaches_further(routes, cost, move)
  if to.aboard is some(call) {
    getting_off = Move { from: move.to, to: Int(to.place), leg: none }
    call_has_moves(network, to.place, call, getting_off)
  }
}

proof fn search_follows_trip(network: Network, routes: Routes, legs: [Leg], end: Position) {
  require is_search_of(network, routes), travel.leads_to(network, legs, end)
  claim has_reached(network, routes, end, cost_of(legs))

  if legs.last() is some(last) {
    earlier = legs[..legs.size - 1]
    prove every before: Position {
      if travel.leads_to(network, earlier, before) and travel.can_take(network, before, last, end) {
        has_reached(network, routes, end, cost_of(legs))
      }
    } by {
      search_follows_trip(network, routes, earlier, before)
      search_follows_leg(network, routes, cost_of(earlier), before, last, end)
    }
  } else {
    // A trip with no legs ends at home, where the search starts.
    search.reaches_start(routes)
  }
}

proof fn no_trip_is_missed(network: Network, routes: Routes, place: PlaceId) {
  require is_search_of(network, routes)
  claim every legs: [Leg] {
    if travel.is_trip(network, legs, place) { routes.reaches(Int(place), cost_of(legs)) }
  } by {
    prove every end: Position {
      if travel.leads_to(network, legs, end) { has_reached(network, routes, end, cost_of(legs)) }
    } by {
      search_follows_trip(network, routes, legs, end)
    }
  }
}

// Plans the quickest journey from home to each destination.
//
// A traveler is either on foot at a place, or aboard a line at one of its calls. Only the move from
// the first kind of state to the second has a wait, so staying aboard never adds one. A line that
// calls at a stop twice has a state for each call, so skipping the part between costs a new wait.
part journey_proofs

import ./network { Leg, Line, LineId, Link, Network, PlaceId, Way }
import ./search { Cost, Move, Routes }
import ./travel { Call, Position }

pub type Journey {
  pub readonly destination: PlaceId,
  pub readonly legs: List<Leg>,
  pub readonly minutes: Int,
}
  claim @minutes == @legs.sum(leg => Int(leg.minutes))

pub data Unreachable { destinations: List<PlaceId> }

// Returns the journeys in the order of the network's destinations.
pub fn plan(network: Network) -> List<Journey> {
  // Each destination gets the best of the trips that end there.
  claim if succeeds {
    result.size == network.destinations.size and every at, journey in result {
      journey.destination == network.destinations[at]
        and travel.is_best_trip(network, journey.legs, journey.destination)
    }
  }

  // It only fails if there's no way to some destination, and then it names just those.
  claim if fails Unreachable(failure) {
    not failure.destinations.is_empty() and every place: PlaceId {
      failure.destinations.has(place)
        == (network.destinations.has(place) and travel.is_cut_off(network, place))
    }
  }

  states = StateGraph.of(network)
  routes = Routes.new(states.count, states.moves, on_foot(network.home))

  var journeys = List<Journey>(), unreachable = List<PlaceId>()
  for done, destination in network.destinations {
    invariant journeys.size + unreachable.size == done
    invariant every journey in journeys {
      travel.is_best_trip(network, journey.legs, journey.destination)
    }

    invariant if unreachable.is_empty() {
      every at, journey in journeys { journey.destination == network.destinations[at] }
    }

    invariant every place: PlaceId {
      unreachable.has(place)
        == (network.destinations[..done].has(place) and travel.is_cut_off(network, place))
    }

    proof no_trip_is_missed(network, routes, destination)
    match routes.to(on_foot(destination)) {
      some(route) => {
        proof route_is_trip(network, routes.moves, route, Int(destination), Position {
          place: destination,
        })

        proof legs_cost_the_same(route)
        journeys.push(Journey.along(route, destination))
      }
      none => unreachable.push(destination)
    }
  }

  if not unreachable.is_empty() { fail Unreachable { destinations: unreachable } }
  journeys
}

fn Journey.along(route: [Move], destination: PlaceId) -> Journey {
  claim result.minutes == search.duration(route)
  claim result.legs == legs_of(route) and result.destination == destination

  legs = route.filter_map(move => move.leg)
  Journey { destination, legs, minutes: legs.sum(leg => Int(leg.minutes)) }
}

// The first states are the places, and the lines' calls follow them.
type StateGraph { count: Size, moves: List<Move> = [] }

fn on_foot(place: PlaceId) -> Size { Int(place) }

fn StateGraph.of(network: Network) -> StateGraph {
  claim result.count == first_state(network, network.lines.size)
  claim every move: Move { result.moves.has(move) == is_move(network, move) }

  var states = StateGraph { count: network.places.names.size }
  for done, walk in network.walks {
    invariant every move: Move {
      states.moves.has(move) == is_walk_move(network.walks[..done], move)
    }

    states.add_link(walk, :walk, on_foot(walk.from), on_foot(walk.to))
  }

  for id: LineId, line in network.lines {
    invariant states.count == first_state(network, Int(id))
    invariant every move: Move {
      states.moves.has(move)
        == (is_walk_move(network.walks, move) or is_transit_move(network, Int(id), move))
    }

    states.add_line(id, line)
  }

  states
}

fn StateGraph.add_line(edit self, id: LineId, line: Line) {
  claim @count == old @count + call_count(line)
  claim every move: Move {
    @moves.has(move)
      == ((old @moves).has(move) or is_line_move(id, line, old @count, line.hops.size, move))
  }

  first_stop = line.hops[0].from
  first_call = @add_call(id, line.wait, first_stop)
  var call = first_call
  for at, hop in line.hops {
    invariant @count == first_call + min(at + 1, call_count(line))
    invariant if at < line.hops.size { call == first_call + at }

    // A loop's last call is its first, so a rider can stay aboard through it.
    closes_loop = at == line.hops.size - 1 and hop.to == first_stop
    next_call = if closes_loop { first_call } else { @add_call(id, line.wait, hop.to) }
    @add_link(hop, :ride(id), call, next_call)
    call = next_call
  }
}

// Adds the state of being aboard at `stop`, with the moves that get on and off there.
fn StateGraph.add_call(edit self, line: LineId, wait: u32, stop: PlaceId) -> Size {
  claim result == old @count and @count == old @count + 1
  claim every move: Move {
    @moves.has(move) == ((old @moves).has(move) or is_call_move(line, wait, stop, result, move))
  }

  aboard = @count
  @count += 1
  @moves.push(Move {
    from: on_foot(stop),
    to: aboard,
    leg: Leg { way: :wait(line), to: stop, minutes: wait },
  })

  @moves.push(Move { from: aboard, to: on_foot(stop), leg: none })
  aboard
}

fn StateGraph.add_link(edit self, link: Link, way: Way, from: Size, to: Size) {
  claim @count == old @count
  claim every move: Move {
    @moves.has(move) == ((old @moves).has(move) or is_link_move(link, way, from, to, move))
  }

  @moves.push(Move { from, to, leg: Leg { way, to: link.to, minutes: link.minutes } })
  if link.is_two_way {
    @moves.push(Move { from: to, to: from, leg: Leg { way, to: link.from, minutes: link.minutes } })
  }
}

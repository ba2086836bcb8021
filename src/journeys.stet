// Plans the quickest journey from home to each destination.
//
// A traveler is either on foot at a place, or aboard a line at one of its calls. Only the move from
// the first kind of state to the second has a wait, so staying aboard never adds one. A line that
// calls at a stop twice has a state for each call, so skipping the part between costs a new wait.
import ./network { Leg, Line, LineId, Link, Network, PlaceId, Way }
import ./search { Move, Routes }

pub type Journey {
  pub readonly destination: PlaceId,
  pub readonly legs: List<Leg>,
  pub readonly minutes: Int,
}
  claim @minutes == @legs.sum(leg => Int(leg.minutes))

pub data Unreachable { destinations: List<PlaceId> }

// Returns the journeys in the order of the network's destinations.
pub fn plan(network: Network) -> List<Journey> {
  states = StateGraph.of(network)
  routes = Routes.new(states.count, states.moves, on_foot(network.home))

  var journeys = List<Journey>(), unreachable = List<PlaceId>()
  for destination in network.destinations {
    match routes.to(on_foot(destination)) {
      some(route) => journeys.push(Journey.along(route, destination))
      none => unreachable.push(destination)
    }
  }

  if not unreachable.is_empty() { fail Unreachable { destinations: unreachable } }
  journeys
}

fn Journey.along(route: [Move], destination: PlaceId) -> Journey {
  claim result.minutes == search.duration(route)

  legs = route.filter_map(move => move.leg)
  Journey { destination, legs, minutes: legs.sum(leg => Int(leg.minutes)) }
}

// The first states are the places, and the lines' calls follow them.
type StateGraph { count: Size, moves: List<Move> = [] }

fn on_foot(place: PlaceId) -> Size { Int(place) }

fn StateGraph.of(network: Network) -> StateGraph {
  var states = StateGraph { count: network.places.names.size }
  for walk in network.walks {
    states.add_link(walk, :walk, on_foot(walk.from), on_foot(walk.to))
  }

  for id: LineId, line in network.lines { states.add_line(id, line) }
  states
}

fn StateGraph.add_line(edit self, id: LineId, line: Line) {
  first_stop = line.hops[0].from
  first_call = @add_call(id, line.wait, first_stop)
  var call = first_call
  for at, hop in line.hops {
    // A loop's last call is its first, so a rider can stay aboard through it.
    closes_loop = at == line.hops.size - 1 and hop.to == first_stop
    next_call = if closes_loop { first_call } else { @add_call(id, line.wait, hop.to) }
    @add_link(hop, :ride(id), call, next_call)
    call = next_call
  }
}

// Adds the state of being aboard at `stop`, with the moves that get on and off there.
fn StateGraph.add_call(edit self, line: LineId, wait: u32, stop: PlaceId) -> Size {
  aboard = @count
  @count += 1
  @moves.push(Move {
    from: on_foot(stop),
    to: aboard,
    leg: Leg { way: :wait(line), to: stop, minutes: wait },
  })

  @moves.push(Move { from: aboard, to: on_foot(stop), leg: none })
  aboard
}

fn StateGraph.add_link(edit self, link: Link, way: Way, from: Size, to: Size) {
  @moves.push(Move { from, to, leg: Leg { way, to: link.to, minutes: link.minutes } })
  if link.is_two_way {
    @moves.push(Move { from: to, to: from, leg: Leg { way, to: link.from, minutes: link.minutes } })
  }
}

// The quickest routes through a graph of numbered states.
import graph
import ./network { Leg }

// Getting off a line is a move that has no leg, and takes no time.
pub data Move { from: Size, to: Size, leg: Leg? }

pub fn Move.minutes(self) -> u32 {
  if @leg is some(leg) { leg.minutes } else { 0 }
}

fn Move.boardings(self) -> u32 {
  if @leg is some(leg) and leg.way is :wait(_) { 1 } else { 0 }
}

fn Move.walking(self) -> u32 {
  if @leg is some(leg) and leg.way is :walk { leg.minutes } else { 0 }
}

// Whether `route` is made of `moves`, and leads from `start` to `goal` without a gap.
pub spec fn is_route(route: [Move], moves: [Move], start: Int, goal: Int) -> Bool {
  last = route.last() else return start == goal
  last.to == goal and moves.has(last) and is_route(route[..route.size - 1], moves, start, last.from)
}

pub spec fn duration(route: [Move]) -> Int { route.sum(move => Int(move.minutes())) }

// The quickest routes from one state to all the others. `earliest` is the time to each, and `paths`
// chooses one route to each from the `preferred` moves.
pub type Routes {
  pub readonly moves: List<Move>,
  pub readonly start: Size,
  earliest: List<Int?>,
  preferred: List<Move>,
  paths: graph.ShortestPaths,
}
  claim @start < @earliest.size and @earliest[@start] == 0
  claim every move in @moves { is_no_shortcut(move, move.minutes(), @earliest) }
  claim every move in @preferred { @moves.has(move) }

// Of the routes that are equally quick, it prefers the fewest boardings, and then the least
// walking.
pub fn Routes.new(state_count: Size, take moves: List<Move>, start: Size) -> Routes {
  require start < state_count
  claim result.moves == old moves and result.start == start

  earliest = least_costs(state_count, moves, start, moves.map(move => move.minutes()))
  quickest = on_cheapest_routes(state_count, moves, start, move => move.minutes())
  preferred = on_cheapest_routes(state_count, quickest, start, move => move.boardings())
  paths = network_of(state_count, preferred)
    .shortest_paths([start], preferred.map(move => move.walking()))
  Routes { moves, start, earliest, preferred, paths }
}

pub fn Routes.to(self, goal: Size) -> List<Move>? {
  claim if result is some(route) { is_route(route, @moves, @start, goal) }

  // No route is quicker, and it only returns none if there's no route at all.
  claim every other: [Move] {
    if is_route(other, @moves, @start, goal) {
      result is some(route) and duration(route) <= duration(other)
    }
  } by {
    nothing_is_earlier(other, @moves, @start, goal, @earliest)
  }

  time = try @earliest[goal]
  path = @paths.path(goal) else panic("breaking ties leaves a route to every state that had one")
  var route = List<Move>(), state = @start, elapsed = 0
  for edge in path.edges {
    invariant is_route(route, @moves, @start, state) and elapsed == duration(route)

    move = @preferred[edge]
    if move.from != state { panic("a path has no gaps") }
    route.push(move)
    state = move.to
    elapsed += move.minutes()
  }

  if state != goal or elapsed != time { panic("a path reaches its goal at the earliest time") }
  route
}

// Keeps the moves that a cheapest route can use. Every route that's made of those is a cheapest
// one.
fn on_cheapest_routes(
  state_count: Size,
  moves: [Move],
  start: Size,
  cost: fn(Move) -> u32,
) -> List<Move> {
  least = least_costs(state_count, moves, start, moves.map(cost))
  moves.filter(move => least[move.from] is some(before) and least[move.to] == before + cost(move))
}

spec fn is_no_shortcut(move: Move, cost: Int, earliest: [Int?]) -> Bool {
  if move.from >= earliest.size or move.to >= earliest.size { return false }
  before = earliest[move.from] else return true
  earliest[move.to] is some(after) and after <= before + cost
}

proof fn nothing_is_earlier(
  route: [Move],
  moves: [Move],
  start: Size,
  goal: Int,
  earliest: [Int?],
) {
  require start < earliest.size and earliest[start] == 0
  require every move in moves { is_no_shortcut(move, move.minutes(), earliest) }
  require is_route(route, moves, start, goal)
  claim 0 <= goal < earliest.size and earliest[goal] is some(time) and time <= duration(route)

  if route.last() is some(last) {
    nothing_is_earlier(route[..route.size - 1], moves, start, last.from, earliest)
  }
}

fn network_of(state_count: Size, moves: [Move]) -> graph.Network {
  claim result.graph.node_count == state_count and result.edge_count == moves.size
  claim every at, move in moves {
    move.to < state_count and result.has_numbered_edge(move.from, move.to, at)
  }

  edges = moves.map(move => (Int(move.from), Int(move.to)))
  graph.Network.from_edges(state_count, edges) else panic("a move joins two states")
}

// `costs` has an item for each move.
fn least_costs(state_count: Size, moves: [Move], start: Size, costs: [u32]) -> List<Int?> {
  require start < state_count, costs.size == moves.size
  claim result.size == state_count and result[start] == 0
  claim every at, move in moves { is_no_shortcut(move, costs[at], result) }

  network = network_of(state_count, moves)
  paths = network.shortest_paths([start], costs)

  least = List.filled_by(state_count, state => paths.cost(state))

  // The library marks a state that it hasn't reached with a huge cost, so no real one may come near
  // that.
  if least.any(cost => cost is some(n) and n > 1 << 62) { panic("a path has under 2^30 moves") }

  least
}

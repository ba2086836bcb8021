// The quickest routes through a graph of numbered states.
import graph
import ./network { Leg }

// Getting off a line is a move that has no leg, and takes no time.
pub data Move { from: Size, to: Size, leg: Leg? }

pub fn Move.minutes(self) -> u32 {
  if @leg is some(leg) { leg.minutes } else { 0 }
}

fn Move.boardings(self) -> u32 {
  if @leg is some(leg) and leg.way is :wait(_) { 1 } else { 0 }
}

fn Move.walking(self) -> u32 {
  if @leg is some(leg) and leg.way is :walk { leg.minutes } else { 0 }
}

// Whether `route` is made of `moves`, and leads from `start` to `goal` without a gap.
pub spec fn is_route(route: [Move], moves: [Move], start: Int, goal: Int) -> Bool {
  last = route.last() else return start == goal
  last.to == goal and moves.has(last) and is_route(route[..route.size - 1], moves, start, last.from)
}

pub spec fn duration(route: [Move]) -> Int { route.sum(move => Int(move.minutes())) }

pub spec data Cost { minutes: Int, boardings: Int }

pub spec fn cost_of(route: [Move]) -> Cost {
  Cost { minutes: duration(route), boardings: route.sum(move => Int(move.boardings())) }
}

pub spec fn Cost.after(self, move: Move) -> Cost {
  Cost { minutes: @minutes + move.minutes(), boardings: @boardings + move.boardings() }
}

pub spec fn Cost.is_no_worse_than(self, other: Cost) -> Bool {
  @minutes < other.minutes or (@minutes == other.minutes and @boardings <= other.boardings)
}

// The quickest routes from one state to all the others. `earliest` is the time to each,
// `fewest_boardings` is what it takes to be there by then, and `paths` chooses one route to each
// from the `preferred` moves.
pub type Routes {
  pub readonly moves: List<Move>,
  pub readonly start: Size,
  earliest: List<Int?>,
  fewest_boardings: List<Int?>,
  preferred: List<Move>,
  paths: graph.ShortestPaths,
}
  claim @start < @earliest.size and @earliest[@start] == 0
  claim every move in @moves { is_no_shortcut(move, move.minutes(), @earliest) }
  claim @fewest_boardings.size == @earliest.size and @fewest_boardings[@start] == 0
  claim every move in @moves {
    if @earliest[move.from] is some(before)
        and @earliest[move.to] is some(after)
        and after == before + move.minutes() {
      is_no_shortcut(move, move.boardings(), @fewest_boardings)
    }
  }
  claim every move in @preferred { @moves.has(move) }

// Of the routes that are equally quick, it prefers the fewest boardings, and then the least
// walking.
pub fn Routes.new(state_count: Size, take moves: List<Move>, start: Size) -> Routes {
  require start < state_count
  claim result.moves == old moves and result.start == start

  earliest = least_costs(state_count, moves, start, moves.map(move => move.minutes()))
  quickest = moves.filter(move => is_on_cheapest_route(move, move.minutes(), earliest))
  fewest_boardings =
    least_costs(state_count, quickest, start, quickest.map(move => move.boardings()))
  preferred =
    quickest.filter(move => is_on_cheapest_route(move, move.boardings(), fewest_boardings))
  paths = network_of(state_count, preferred)
    .shortest_paths([start], preferred.map(move => move.walking()))
  Routes { moves, start, earliest, fewest_boardings, preferred, paths }
}

// Whether the search has got to `state` at no more than this cost.
pub spec fn Routes.reaches(self, state: Int, cost: Cost) -> Bool {
  if not 0 <= state < @earliest.size { return false }
  time = @earliest[state] else return false
  time < cost.minutes
    or (time == cost.minutes
      and @fewest_boardings[state] is some(count)
      and count <= cost.boardings)
}

pub fn Routes.to(self, goal: Size) -> List<Move>? {
  claim if result is some(route) { is_route(route, @moves, @start, goal) }

  claim every cost: Cost {
    if @reaches(goal, cost) {
      result is some(route) and cost_of(route).is_no_worse_than(cost)
    }
  }

  // No route is quicker, or as quick with fewer boardings, and it only returns none if there's no
  // route at all.
  claim every other: [Move] {
    if is_route(other, @moves, @start, goal) {
      result is some(route) and cost_of(route).is_no_worse_than(cost_of(other))
    }
  } by {
    nothing_is_better(self, other, goal)
  }

  time = try @earliest[goal]
  path = @paths.path(goal) else panic("breaking ties leaves a route to every state that had one")
  var route = List<Move>(), state = @start, elapsed = 0, boardings = 0
  for edge in path.edges {
    invariant is_route(route, @moves, @start, state)
    invariant cost_of(route) == Cost { minutes: elapsed, boardings }

    move = @preferred[edge]
    if move.from != state { panic("a path has no gaps") }
    route.push(move)
    state = move.to
    elapsed += move.minutes()
    boardings += move.boardings()
  }

  if state != goal or elapsed != time { panic("a path reaches its goal at the earliest time") }
  if @fewest_boardings[goal] != boardings { panic("a path has the fewest boardings") }
  route
}

// Every route that's made of such moves is a cheapest one.
fn is_on_cheapest_route(move: Move, cost: u32, least: [Int?]) -> Bool {
  least[move.from] is some(before) and least[move.to] == before + cost
}

spec fn is_no_shortcut(move: Move, cost: Int, earliest: [Int?]) -> Bool {
  if move.from >= earliest.size or move.to >= earliest.size { return false }
  before = earliest[move.from] else return true
  earliest[move.to] is some(after) and after <= before + cost
}

pub proof fn reaches_start(routes: Routes) {
  claim routes.reaches(routes.start, Cost { minutes: 0, boardings: 0 })
}

pub proof fn reaches_further(routes: Routes, cost: Cost, move: Move) {
  require routes.moves.has(move), routes.reaches(move.from, cost)
  claim routes.reaches(move.to, cost.after(move))
}

proof fn nothing_is_better(routes: Routes, route: [Move], goal: Int) {
  require is_route(route, routes.moves, routes.start, goal)
  claim routes.reaches(goal, cost_of(route))

  if route.last() is some(last) {
    before = route[..route.size - 1]
    nothing_is_better(routes, before, last.from)
  }
}

fn network_of(state_count: Size, moves: [Move]) -> graph.Network {
  claim result.graph.node_count == state_count and result.edge_count == moves.size
  claim every at, move in moves {
    move.to < state_count and result.has_numbered_edge(move.from, move.to, at)
  }

  edges = moves.map(move => (Int(move.from), Int(move.to)))
  graph.Network.from_edges(state_count, edges) else panic("a move joins two states")
}

// `costs` has an item for each move.
fn least_costs(state_count: Size, moves: [Move], start: Size, costs: [u32]) -> List<Int?> {
  require start < state_count, costs.size == moves.size
  claim result.size == state_count and result[start] == 0
  claim every at, move in moves { is_no_shortcut(move, costs[at], result) }

  network = network_of(state_count, moves)
  paths = network.shortest_paths([start], costs)

  least = List.filled_by(state_count, state => paths.cost(state))

  // The library marks a state that it hasn't reached with a huge cost, so no real one may come near
  // that.
  if least.any(cost => cost is some(n) and n > 1 << 62) { panic("a path has under 2^30 moves") }

  least
}

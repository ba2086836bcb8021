import ./network { LineId, Network, Way }
import ./reader

// The search never looks at where a leg goes, or at which line it's on.
fn move(from: Size, to: Size, way: Str, minutes: u32) -> Move {
  network = reader.read("home A\ndestination A\nline L\nwait 1\nstops A -1- B") catch _ {
    panic("that's a good file")
  }

  line = LineId.at(network.lines, 0)
  how: Way = match way {
    "walk" => :walk
    "wait" => :wait(line)
    else => :ride(line)
  }

  Move { from, to, leg: Leg { way: how, to: network.home, minutes } }
}

fn states_to(goal: Size, moves: [Move]) -> List<Size>? {
  Routes.new(5, moves, 0).to(goal).map(route => route.map(step => step.to))
}

test "the quickest route needn't have the fewest moves" {
  moves = [
    move(0, 2, "walk", 9),
    move(0, 1, "walk", 3),
    move(1, 2, "walk", 5),
    move(3, 0, "walk", 1),
  ]
  expect states_to(2, moves) == [1, 2]
  expect states_to(0, moves) == []
  expect states_to(3, moves) is none
}

test "a tie goes to fewer boardings, and then to less walking" {
  ride: List<Move> = [move(0, 1, "wait", 1), move(1, 4, "ride", 9)]
  walk_and_ride = [move(0, 2, "walk", 3), move(2, 3, "wait", 1), move(3, 4, "ride", 6)]
  expect states_to(4, ride + walk_and_ride) == [1, 4]
  expect states_to(4, walk_and_ride + ride) == [1, 4]
  expect states_to(4, ride + [move(0, 4, "walk", 10)]) == [4]
  expect states_to(4, ride + [move(0, 4, "walk", 11)]) == [1, 4]
}

test "boarding and getting off for free doesn't go in circles" {
  moves = [move(0, 1, "wait", 0), Move { from: 1, to: 0, leg: none }, move(1, 2, "ride", 2)]
  expect states_to(2, moves) == [1, 2]
}

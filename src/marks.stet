// The marks that a reader could take a label, or its leader, to be for.
import ./diagram { Diagram, Stop }
import ./geometry { Capsule, Point, Rect }
import ./space { Grid }

pub data Mark { kind: MarkKind, at: Point, radius: F64 }

// An end is where a journey's drawing finishes. A mark that's always labeled gets a leader if
// there's no room beside it, and any other then goes without.
pub table MarkKind | is_end: Bool | is_always_labeled: Bool {
  dot              | true         | true
  arrowhead        | true         | true
  named_stop       | false        | true
  stop             | false        | false
}

// A label with no leader is this much farther from any other end than from its own.
const doubt = 7.0

// A leader misses another mark by this much, and a stop's name is this much farther from any other
// mark than from its own.
const miss = 2.0

// Returns none for a stop that everyone rides past.
pub fn Mark.of_stop(drawing: Diagram, stop: Stop) -> Mark? {
  if stop.kind is :passed { return none }
  kind: MarkKind = if drawing.names_every_stop { :named_stop } else { :stop }
  Mark { kind, at: stop.at, radius: stop.kind.radius }
}

// The home can only be taken for a stop in a diagram that would name it as one.
pub fn Mark.of_home(drawing: Diagram) -> Mark? {
  if not drawing.names_every_stop { return none }
  Mark { kind: :named_stop, at: geometry.home, radius: diagram.home_radius }
}

pub type Marks { grid: Grid<Mark> = Grid.new() }

pub fn Marks.new() -> Marks { Marks {} }

pub fn Marks.of(drawing: Diagram) -> Marks {
  var marks = Marks.new()
  for destination in drawing.destinations {
    marks.add(Mark { kind: :dot, at: destination.at, radius: diagram.destination_radius })
  }

  for exit in drawing.exits {
    marks.add(Mark { kind: :arrowhead, at: exit.head, radius: diagram.arrowhead_radius })
  }

  for stop in drawing.stops {
    if Mark.of_stop(drawing, stop) is some(mark) { marks.add(mark) }
  }

  if Mark.of_home(drawing) is some(home) { marks.add(home) }
  marks
}

pub fn Marks.add(edit self, mark: Mark) {
  @grid.add(Capsule.disc(mark.at, mark.radius).bounds(), mark)
}

// Whether a stop's name in `rect` is nearer to that stop than to any other mark, of whatever kind.
pub fn Marks.is_nearest_mark(self, stop: Mark, rect: Rect) -> Bool {
  reach = rect.distance_to(stop.at) - stop.radius + miss
  not @grid.any_near(rect.grown(reach), mark => {
    mark.at != stop.at and rect.distance_to(mark.at) - mark.radius <= reach
  })
}

// Whether a label in `rect` is plainly nearer to its own point than to any other end.
pub fn Marks.is_nearest_end(self, own: Point, rect: Rect) -> Bool {
  reach = rect.distance_to(own) + doubt
  not @grid.any_near(rect.grown(reach), mark => {
    mark.kind.is_end and mark.at != own and rect.distance_to(mark.at) < reach
  })
}

pub fn Marks.has_end_within(self, reach: F64, rect: Rect) -> Bool {
  @grid.any_near(rect.grown(reach), mark => mark.kind.is_end and rect.distance_to(mark.at) < reach)
}

// A leader that ran under a mark that could have one would seem to start there. If it can't miss an
// arrowhead, it still keeps as far from its center as from a dot's.
pub fn Marks.are_missed_by_leader(self, from: Point, to: Point) -> Bool {
  leader = Capsule { from, to, radius: miss }
  not @grid.any_near(leader.bounds(), mark => {
    (mark.kind.is_always_labeled and runs_into(leader, mark.at, mark.radius))
      or (mark.kind is :arrowhead and runs_into(leader, mark.at, diagram.destination_radius))
  })
}

// It doesn't count a disc that the leader starts in, since no leader could miss that.
fn runs_into(leader: Capsule, center: Point, radius: F64) -> Bool {
  room = radius + leader.radius
  (center - leader.from).length() > room and leader.distance_to(center) <= room
}

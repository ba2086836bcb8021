import math { tau }
import ./drawn
import ./geometry { polar }
import ./lettering { Row }

// A dot that's fenced in so closely that its label can't be beside it.
const fenced_dot: Point = vec2(200.0, -100.0)
const post_radius = 3.5

// The posts of the fence, which may have an opening in one direction.
fn fence(opening: Int?) -> List<Point> {
  angles = List.filled_by(72, at => tau * F64(at) / 72.0).filter(angle => {
    towards = opening else return true
    (angle - tau * F64(towards) / 12.0).cos() < 0.92
  })

  angles.map(angle => fenced_dot + polar(angle, 25.0))
}

// Returns the points of the leader, or none if the label has to go to the margin.
fn leader_past(branches: [Point], words: [Point]) -> List<Point>? {
  var sheet = Sheet { space: Space.new(), marks: Marks.new() }
  sheet.marks.add(Mark { kind: :dot, at: fenced_dot, radius: diagram.destination_radius })
  for post in branches { sheet.space.add_ink(Capsule.disc(post, post_radius)) }
  for post in words {
    sheet.space.add_text(Rect.around(post, vec2(post_radius, post_radius)))
  }

  rows: List<Row> = [Row.of("School", :destination), Row.of("5 min", :minutes)]
  spot = try sheet.spot_for(Wording { kind: :destination, rows }, fenced_dot)
  expect spot.leader == fenced_dot
  drawn.samples_along([fenced_dot, spot.rect.nearest(fenced_dot)])
}

fn does_cross(leader: [Point], posts: [Point]) -> Bool {
  leader.any(point => posts.any(post => (point - post).length() <= post_radius))
}

test "a leader takes a clear way if there is one, in any direction" {
  posts = fence(each(0..12))
  expect leader_past(posts, []) is some(leader) and not does_cross(leader, posts)
  expect leader_past([], posts) is some(leader) and not does_cross(leader, posts)
}

test "with no clear way, a leader crosses a branch but not a label" {
  words = fence(each(0..12))
  expect leader_past(fence(none), words) is some(leader) and not does_cross(leader, words)
  expect leader_past([], fence(none)) is none
}

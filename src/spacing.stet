// Turns the layout's limbs until each mark has room on its ring. They keep their order around the
// page, and so each still has a wedge of its own.
import math { pi, tau }

// A limb, with the radius at which it starts and that of each mark, of which its tip is the last.
pub data Spoke { angle: F64, start: F64, marks: List<F64> }

const mark_room = 30.0  // In pixels, around the ring.

// To make room at the marks, the gaps between neighbors shrink, but only to this share of their
// size.
const least_percent = 20
const rounding = 1e-9

// The least angle between two spokes, which are counted clockwise. It's for a mark on a `ring`, or
// else it's the gap that the layout gave two neighbors.
type Gap { left: Size, right: Size, angle: F64, ring: F64? = none }

pub type Spacing {
  clockwise: List<Int>,  // The spokes' positions in the list that was given.
  gaps: List<Gap>,       // In the order of their left spokes.
  room: F64,             // The most that there can be from the first spoke to the last.
}

// The spokes are within `arc`, whose middle is at the foot of the page.
pub fn Spacing.of(spokes: [Spoke], arc: F64) -> Spacing {
  clockwise = List.filled_by(spokes.size, at => at).sorted_by(at => spokes[at].angle)
  sorted = clockwise.map(at => copy spokes[at])
  starts = spokes.map(spoke => spoke.start).sorted_by(radius => radius)
  tips = spokes.map(spoke => spoke.tip()).sorted_by(radius => radius)

  var gaps = List<Gap>()
  for at, spoke in sorted {
    if sorted.get(at + 1) is some(next) {
      gaps.push(Gap { left: at, right: at + 1, angle: next.angle - spoke.angle })
    }

    for ring in spoke.marks {
      count =
        starts.partition_point(start => start < ring) - tips.partition_point(tip => tip < ring)
      angle = min(mark_room / ring, min(arc / F64(count), tau / 10.0))
      if sorted[..at].find_last_where(other => other.reaches(ring)) is some(left) {
        gaps.push(Gap { left, right: at, angle, ring })
      }

      if sorted[at + 1..].find_where(other => other.reaches(ring)) is some(between) {
        gaps.push(Gap { left: at, right: at + 1 + between, angle, ring })
      }
    }
  }

  gaps.sort_by_int(gap => gap.left)

  // One spoke's share stays free. The first and the last are also neighbors, across the top.
  var room = arc - arc / F64(max(spokes.size, 1))
  for gap in gaps {
    if gap.ring is not none { room = min(room, tau - gap.angle) }
  }

  Spacing { clockwise, gaps, room }
}

fn Spoke.tip(self) -> F64 { @marks[@marks.size - 1] }

fn Spoke.reaches(self, ring: F64) -> Bool { @start < ring <= @tip() }

pub fn Spacing.has_room_on_every_ring(self) -> Bool { @fits(least_percent, F64.infinity()) }

// Each spoke's new angle. If the rings can't all have their room, those nearest home come first.
pub fn Spacing.angles(self) -> List<F64> {
  rings = @gaps.filter_map(gap => gap.ring).sorted_by(ring => ring)
  last_ring = rings[..rings.partition_point(ring => @fits(least_percent, ring))].last() else 0.0
  var percent = 100
  while percent > least_percent and not @fits(percent, last_ring) { percent -= 5 }

  // Each spoke goes midway between its places with all pushed to one end, and to the other.
  gaps = @narrowed(percent, last_ring)
  var from_last = List.filled(@clockwise.size, 0.0), angles = List.filled(@clockwise.size, 0.0)
  for gap in reverse gaps {
    from_last[gap.left] = max(from_last[gap.left], from_last[gap.right] + gap.angle)
  }

  for at, from_first in @angles_from_first(gaps) {
    angles[@clockwise[at]] = pi + (from_first - from_last[at]) / 2.0
  }

  angles
}

fn Spacing.fits(self, percent: Int, last_ring: F64) -> Bool {
  @angles_from_first(@narrowed(percent, last_ring)).all(angle => angle <= @room + rounding)
}

// A mark beyond `last_ring` makes do with half of one spoke's share, for which there's always room.
fn Spacing.narrowed(self, percent: Int, last_ring: F64) -> List<Gap> {
  half_share = @room / F64(@clockwise.size - 1) / 2.0
  @gaps.map(gap => {
    angle = match gap.ring {
      some(ring) => if ring <= last_ring { gap.angle } else { min(gap.angle, half_share) }
      none => gap.angle * F64(percent) / 100.0
    }

    Gap { ..gap, angle }
  })
}

// How near each spoke can come to the first.
fn Spacing.angles_from_first(self, gaps: [Gap]) -> List<F64> {
  var angles = List.filled(@clockwise.size, 0.0)
  for gap in gaps {
    angles[gap.right] = max(angles[gap.right], angles[gap.left] + gap.angle)
  }

  angles
}

// Turns the layout's limbs until each mark has room on its ring. They keep their order around the
// page, and so each still has a wedge of its own.
import math { pi, tau }

// A limb, with the angle that it would like, the radius at which it starts and that of each mark,
// of which its tip is the last.
pub data Spoke { angle: F64, start: F64, marks: List<F64> }

const mark_room = 30.0             // In pixels, around the ring.
const max_mark_angle = tau / 10.0  // Near home, those pixels would be too much of the ring.

// To make room at the marks, the gaps between neighbors shrink, but only to this share of their
// size.
const least_percent = 20
const rounding = 1e-9

// The least angle between two spokes, which are counted clockwise.
type Gap { left: Size, right: Size, angle: F64 }

// The gap that a mark needs from the next spoke that reaches its ring.
type MarkGap { ring: F64, gap: Gap }

pub type Spacing {
  clockwise: List<Int>,      // The spokes' positions in the list that was given.
  wanted_angles: List<F64>,  // From each spoke to the next, as they were given.
  mark_gaps: List<MarkGap>,  // In the order of their left spokes.
  room: F64,                 // The most that there can be from the first spoke to the last.
}

// The spokes are within `arc`, whose middle is at the foot of the page.
pub fn Spacing.of(spokes: [Spoke], arc: F64) -> Spacing {
  clockwise = List.filled_by(spokes.size, at => at).sorted_by(at => spokes[at].angle)
  sorted = clockwise.map(at => copy spokes[at])
  starts = spokes.map(spoke => spoke.start).sorted_by(radius => radius)
  tips = spokes.map(spoke => spoke.tip()).sorted_by(radius => radius)

  var wanted_angles = List<F64>(), mark_gaps = List<MarkGap>()
  for at, spoke in sorted {
    if sorted.get(at + 1) is some(next) { wanted_angles.push(next.angle - spoke.angle) }
    for ring in spoke.marks {
      count =
        starts.partition_point(start => start < ring) - tips.partition_point(tip => tip < ring)
      angle = min(mark_room / ring, min(arc / F64(count), max_mark_angle))
      if sorted[..at].find_last_where(other => other.reaches(ring)) is some(left) {
        mark_gaps.push(MarkGap { ring, gap: Gap { left, right: at, angle } })
      }

      if sorted[at + 1..].find_where(other => other.reaches(ring)) is some(between) {
        mark_gaps.push(MarkGap { ring, gap: Gap { left: at, right: at + 1 + between, angle } })
      }
    }
  }

  mark_gaps.sort_by_int(mark => mark.gap.left)

  // One spoke's share stays free. The first and the last are also neighbors, across the top.
  var room = arc - arc / F64(max(spokes.size, 1))
  for mark in mark_gaps { room = min(room, tau - mark.gap.angle) }

  Spacing { clockwise, wanted_angles, mark_gaps, room }
}

fn Spoke.tip(self) -> F64 { @marks[@marks.size - 1] }

fn Spoke.reaches(self, ring: F64) -> Bool { @start < ring <= @tip() }

pub fn Spacing.has_room_on_every_ring(self) -> Bool { @fits(least_percent, F64.infinity()) }

// Each spoke's new angle. If the rings can't all have their room, those nearest home come first.
pub fn Spacing.angles(self) -> List<F64> {
  rings = @mark_gaps.map(mark => mark.ring).sorted_by(ring => ring)
  last_ring = rings[..rings.partition_point(ring => @fits(least_percent, ring))].last() else 0.0
  var percent = 100
  while percent > least_percent and not @fits(percent, last_ring) { percent -= 5 }

  // Each spoke goes midway between its places with all pushed to one end, and to the other.
  gaps = @narrowed(percent, last_ring)
  var from_last = List.filled(@clockwise.size, 0.0), angles = List.filled(@clockwise.size, 0.0)
  for gap in reverse gaps {
    from_last[gap.left] = max(from_last[gap.left], from_last[gap.right] + gap.angle)
  }

  for at, from_first in @angles_from_first(gaps) {
    angles[@clockwise[at]] = pi + (from_first - from_last[at]) / 2.0
  }

  angles
}

fn Spacing.fits(self, percent: Int, last_ring: F64) -> Bool {
  @angles_from_first(@narrowed(percent, last_ring)).all(angle => angle <= @room + rounding)
}

// All the gaps, in the order of their left spokes. Neighbors get `percent` of the angle that they
// wanted. A mark beyond `last_ring` makes do with half of one spoke's share, for which there's
// always room.
fn Spacing.narrowed(self, percent: Int, last_ring: F64) -> List<Gap> {
  half_share = @room / F64(@clockwise.size - 1) / 2.0
  var gaps = List<Gap>(), next = 0
  gaps.reserve(@wanted_angles.size + @mark_gaps.size)
  for left, wanted in @wanted_angles {
    gaps.push(Gap { left, right: left + 1, angle: wanted * F64(percent) / 100.0 })
    while @mark_gaps.get(next) is some(mark) and mark.gap.left == left {
      angle = if mark.ring <= last_ring { mark.gap.angle } else { min(mark.gap.angle, half_share) }
      gaps.push(Gap { ..mark.gap, angle })
      next += 1
    }
  }

  gaps
}

// How near each spoke can come to the first.
fn Spacing.angles_from_first(self, gaps: [Gap]) -> List<F64> {
  var angles = List.filled(@clockwise.size, 0.0)
  for gap in gaps {
    angles[gap.right] = max(angles[gap.right], angles[gap.left] + gap.angle)
  }

  angles
}

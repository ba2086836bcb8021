// Gives each branch of the tree a wedge of the page, and each step a path.
//
// The tree is split into limbs. At a fork, the child with the most tips carries its limb straight
// on, and each of the others starts a new limb, which bends aside into a wedge of its own. A limb's
// wedge holds the wedges of all its offshoots. That gives each limb a provisional angle, and the
// spacing module works out the final ones from those, to make room at the marks.
import math { tau }
import ./dial { Dial }
import ./geometry { Point, polar }
import ./spacing { Spacing, Spoke }
import ./tree { Step, Tree }

// No branch enters this wedge at the top of the page, so there's room for the rings' labels.
const top_gap = tau / 12.0

const max_bend_pixels = 130.0
const max_offshoot_gap = tau / 10.0

// How many times its usual radius a crowded diagram may have, and the sizes that it tries in turn.
const max_growth = 8.0
const growth_steps = [1.0, 1.25, 1.5, 2.0, 3.0, 4.0, 6.0, max_growth]

// A branch keeps its wedge beyond its tip, so crowded rings compete for the circle. A larger dial
// settles that, unless a very distant destination keeps them crowded at any size that's of use.
pub fn dial_with_room(branches: Tree, marked: Set<Size>, usual: Dial) -> Dial {
  claim result.rim == usual.rim

  for factor in growth_steps {
    dial = usual.enlarged(factor)
    if Forest.of(branches, marked, dial).spacing().has_room_on_every_ring() { return dial }
  }

  usual
}

// Returns the points of each step, from its start to its end. Other branches keep away from the end
// of each `marked` step, which the tips have to be among. A step is cut at the dial's rim, and one
// that's beyond it stays at the point where its branch got there.
pub fn paths(branches: Tree, marked: Set<Size>, dial: Dial) -> List<List<Point>> {
  claim result.size == branches.steps.size
  claim every at, step in branches.steps { spans(result[at], step, dial) }

  steps = branches.steps
  var forest = Forest.of(branches, marked, dial)
  forest.aim_limbs(forest.spacing().angles())

  var result = List<List<Point>>()
  for at, step in steps {
    invariant result.size == at and every done in 0..at { spans(result[done], steps[done], dial) }

    result.push(match forest.limb_of[at] {
      some(limb) => forest.limbs[limb].path(
        dial.radius(dial.cut(step.start())),
        dial.radius(dial.cut(step.end)),
      )
      none => [geometry.home]
    })
  }

  result
}

// Whether a path runs from the minute at which its step starts to the one at which it ends, as far
// as those are on the dial.
pub spec fn spans(path: [Point], step: Step, dial: Dial) -> Bool {
  path.size > 0
    and dial.shows(path[0], dial.up_to_rim(step.end - step.leg.minutes))
    and dial.shows(path[path.size - 1], dial.up_to_rim(step.end))
}

pub fn has_length(step: Step, dial: Dial) -> Bool { dial.cut(step.start()) < dial.cut(step.end) }

type Limb {
  start: F64,             // The radius at which it leaves its parent.
  bend_end: F64,          // The radius from which it runs straight.
  marks: List<F64> = [],  // The radius of each of its marks, from the inside out.
  offshoots: List<Size> = [],

  // How far its wedge spreads on the side that faces its parent, and on the other.
  near_spread: F64 = 0.0,
  far_spread: F64 = 0.0,
  offset: F64 = 0.0,  // The angle from its parent, which is positive on the parent's far side.

  // Where it points as it leaves its parent, and after its bend. Only `aim_limbs` sets these.
  start_angle: F64 = 0.0,
  angle: F64 = 0.0,
}

// A limb comes after its parent. A wait of 0 minutes, or a step beyond the rim, has no length, so
// it's on the limb that it starts from, which is none at home.
type Forest { limbs: List<Limb> = [], roots: List<Size> = [], limb_of: List<Size?> = [] }

// The last step before this one that takes any time.
fn origin(branches: Tree, step: Step) -> Size? {
  claim tree.minute_of(branches.steps, result) == tree.minute_of(branches.steps, step.previous)
  claim if result is some(at) {
    at < branches.steps.size and branches.steps[at].leg.minutes > 0
  }

  var previous = step.previous
  while previous is some(at) and branches.steps[at].leg.minutes == 0 {
    previous = branches.steps[at].previous
  }

  previous
}

// What lies beyond a step: how many tips, the last minute, and which child goes straight on.
type Crown { tips: Int = 0, reach: Int, straight_on: Size? = none }

fn crowns_of(branches: Tree, dial: Dial) -> List<Crown> {
  steps = branches.steps
  var crowns = steps.map(step => Crown { reach: step.end })
  for at, step in reverse steps {
    if not has_length(step, dial) { continue }
    crowns[at].tips = max(crowns[at].tips, 1)
    parent = origin(branches, step) else continue
    crown = crowns[at]
    crowns[parent].tips += crown.tips
    crowns[parent].reach = max(crowns[parent].reach, crown.reach)

    rival = crowns[crowns[parent].straight_on else at]
    if (crown.tips, crown.reach) >= (rival.tips, rival.reach) { crowns[parent].straight_on = at }
  }

  crowns
}

// The limbs, with their wedges sized but not yet aimed.
fn Forest.of(branches: Tree, marked: Set<Size>, dial: Dial) -> Forest {
  claim result.limb_of.size == branches.steps.size
  claim every at, step in branches.steps {
    if result.limb_of[at] is none { step.end == 0 and step.leg.minutes == 0 }
  }

  steps = branches.steps
  crowns = crowns_of(branches, dial)
  var forest = Forest {}
  for at, step in steps {
    invariant forest.limb_of.size == at and every done in 0..at {
      if forest.limb_of[done] is none { steps[done].end == 0 and steps[done].leg.minutes == 0 }
    }

    parent = origin(branches, step)
    parent_limb = if parent is some(before) { forest.limb_of[before] } else { none }
    if not has_length(step, dial) or (parent is some(before) and crowns[before].straight_on == at) {
      forest.limb_of.push(parent_limb)
    } else {
      limb = forest.add_limb(parent_limb, dial.radius(step.start()))
      forest.limb_of.push(limb)
    }

    if marked.has(at) and forest.limb_of[at] is some(limb) {
      forest.limbs[limb].marks.push(dial.radius(dial.cut(step.end)))
    }
  }

  forest.size_wedges()
  forest
}

fn Limb.mark_after(self, radius: F64) -> F64 {
  @marks.get(@marks.partition_point(mark => mark <= radius)) else panic("a limb's tip is marked")
}

fn Forest.add_limb(edit self, parent: Size?, start: F64) -> Size {
  id = @limbs.size
  @limbs.push(Limb { start, bend_end: start + max_bend_pixels })
  if parent is some(at) {
    // A limb has to be in its own wedge by the time it forks.
    @limbs[at].bend_end = min(@limbs[at].bend_end, start)
    @limbs[at].offshoots.push(id)
  } else {
    @roots.push(id)
  }

  id
}

// The last limb to leave its parent lies closest to it, and each goes to the emptier side.
fn Forest.size_wedges(edit self) {
  fair_share = (tau - top_gap) / F64(max(@limbs.size, 1))
  for at in reverse 0..@limbs.size {
    // An offshoot has to be clear of its parent by the next mark on either, or both would seem to
    // go there.
    for id in copy @limbs[at].offshoots {
      fork = @limbs[id].start
      next_mark = min(@limbs[at].mark_after(fork), @limbs[id].mark_after(fork))
      @limbs[id].bend_end = min(@limbs[id].bend_end, next_mark)
    }

    inner_first = @limbs[at].offshoots.sorted_by(id => (-@limbs[id].start, -@limbs[id].bend_end))
    var near = 0.0, far = 0.0
    for id in inner_first {
      edit limb = @limbs[id]
      is_far = far <= near
      edit spread = if is_far { far } else { near }
      distance = spread + min(fair_share, limb.wanted_gap()) + limb.near_spread
      spread = distance + limb.far_spread
      limb.offset = if is_far { distance } else { -distance }
    }

    @limbs[at].near_spread = near
    @limbs[at].far_spread = far
    @hurry_outer_bends(inner_first.filter(id => @limbs[id].offset > 0.0))
    @hurry_outer_bends(inner_first.filter(id => @limbs[id].offset < 0.0))
  }
}

// Far from home, a fair share of the circle would fling a short walk across the page. So a limb
// only asks for a gap of about its bend's length, and a little more for a label. Near home,
// even that could wind it halfway around.
fn Limb.wanted_gap(self) -> F64 {
  min((36.0 + (@bend_end - @start) * 0.7) / @bend_end, max_offshoot_gap)
}

// A limb passes over the wedges between it and its parent, so it has to finish its bend before the
// limbs in those do. If two leave at one fork, it has to be well before, or they'd look like one.
fn Forest.hurry_outer_bends(edit self, inner_first: [Size]) {
  for at in 1..inner_first.size {
    inner_start = @limbs[inner_first[at - 1]].start
    inner_end = @limbs[inner_first[at - 1]].bend_end
    edit outer = @limbs[inner_first[at]]
    share = F64(inner_first.size - at) / F64(inner_first.size - at + 1)
    outer.bend_end = min(outer.bend_end, inner_start + (inner_end - inner_start) * share)
  }
}

// Where each limb would point if the marks needed no room. The limbs from home share out the angle
// that their wedges leave over.
fn Forest.provisional_angles(self) -> List<F64> {
  spare = tau - top_gap - @roots.sum(id => @limbs[id].near_spread + @limbs[id].far_spread)
  margin = spare / F64(max(@roots.size, 1)) / 2.0
  var angles = List.filled(@limbs.size, 0.0), edge = top_gap / 2.0
  for id in @roots {
    angles[id] = edge + margin + @limbs[id].near_spread
    edge = angles[id] + @limbs[id].far_spread + margin
  }

  // It's 1 if a limb's far side is clockwise, and otherwise -1.
  var far_sides = List.filled(@limbs.size, 1.0)
  for at, parent in @limbs {
    for id in parent.offshoots {
      angles[id] = angles[at] + far_sides[at] * @limbs[id].offset
      if angles[id] < angles[at] { far_sides[id] = -1.0 }
    }
  }

  angles
}

fn Forest.spacing(self) -> Spacing {
  var spokes = List<Spoke>()
  for at, angle in @provisional_angles() {
    spokes.push(Spoke { angle, start: @limbs[at].start, marks: @limbs[at].marks })
  }

  Spacing.of(spokes, tau - top_gap)
}

fn Forest.aim_limbs(edit self, angles: [F64]) {
  for id in copy @roots { @limbs[id].start_angle = angles[id] }
  for at, angle in angles {
    @limbs[at].angle = angle
    for id in copy @limbs[at].offshoots { @limbs[id].start_angle = angle }
  }
}

// A limb turns away sharply, so that it's plain where it stops being shared, and then eases off.
fn Limb.point_at(self, radius: F64) -> Point {
  if radius >= @bend_end { return polar(@angle, radius) }
  left = (@bend_end - radius) / (@bend_end - @start)
  polar(@angle + (@start_angle - @angle) * left * left, radius)
}

fn Limb.path(self, from: F64, to: F64) -> List<Point> {
  var points: List<Point> = [@point_at(from)]
  if @angle != @start_angle {
    // This many pieces keep the bend within about a tenth of a pixel of its true curve.
    pieces = 16 + ((@angle - @start_angle).abs() * @bend_end.sqrt() * 3.0).to_int_clamped(0, 9999)
    for piece in 1..=pieces {
      radius = @start + (@bend_end - @start) * F64(piece) / F64(pieces)
      if from + 1e-6 < radius < to - 1e-6 { points.push(@point_at(radius)) }
    }
  }

  points.push(@point_at(to))
  points
}

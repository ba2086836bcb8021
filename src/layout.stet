// Gives each branch of the tree a wedge of the page, and each step a path.
//
// The tree is split into limbs. At a fork, the child with the most tips carries its limb straight
// on, and each of the others starts a new limb, which bends aside into a wedge of its own. So a
// limb has one tip, and a wedge has one slot for each limb in it.
import math { tau }
import ./dial { Dial }
import ./geometry { Point, polar }
import ./tree { Step }

// No branch enters this wedge at the top of the page, so there's room for the rings' labels.
const top_gap = tau / 12.0

// Far from home, an equal share of the circle would fling a short walk across the page.
const max_slot_pixels = 105.0
const max_bend_pixels = 130.0

// Returns the points of each step, from its start to its end.
pub fn paths(steps: [Step], dial: Dial) -> List<List<Point>> {
  var forest = Forest.of(steps, dial)
  forest.assign_slots()
  forest.assign_angles()

  var result = List<List<Point>>()
  for at, step in steps {
    result.push(match forest.limb_of[at] {
      some(limb) => forest.limbs[limb].path(dial.radius(step.start()), dial.radius(step.end))
      none => [geometry.home]
    })
  }

  result
}

type Limb {
  start: F64,     // The radius at which it leaves its parent.
  bend_end: F64,  // The radius from which it runs straight.
  offshoots: List<Size> = [],

  // The slots that its wedge has on each side of its own, and how many slots clockwise it is from
  // its parent.
  slots_before: Int = 0,
  slots_after: Int = 0,
  offset: Int = 0,

  start_angle: F64 = 0.0,
  angle: F64 = 0.0,
  slot_angle: F64 = 0.0,
}

// A limb comes after its parent. A wait of 0 minutes has no length, so it's on the limb that it
// starts from, which is none at home.
type Forest { limbs: List<Limb> = [], roots: List<Size> = [], limb_of: List<Size?> = [] }

// The last step before this one that has any length.
fn origin(steps: [Step], step: Step) -> Size? {
  previous = try step.previous
  if steps[previous].leg.minutes == 0 { steps[previous].previous } else { previous }
}

// What lies beyond a step: how many tips, the last minute, and which child goes straight on.
type Crown { tips: Int = 0, reach: Int, straight_on: Size? = none }

fn crowns_of(steps: [Step]) -> List<Crown> {
  var crowns = steps.map(step => Crown { reach: step.end })
  for at, step in reverse steps {
    if step.leg.minutes == 0 { continue }
    crowns[at].tips = max(crowns[at].tips, 1)
    parent = origin(steps, step) else continue
    crown = crowns[at]
    crowns[parent].tips += crown.tips
    crowns[parent].reach = max(crowns[parent].reach, crown.reach)

    rival = crowns[crowns[parent].straight_on else at]
    if (crown.tips, crown.reach) >= (rival.tips, rival.reach) { crowns[parent].straight_on = at }
  }

  crowns
}

fn Forest.of(steps: [Step], dial: Dial) -> Forest {
  crowns = crowns_of(steps)
  var forest = Forest {}
  for at, step in steps {
    parent = origin(steps, step)
    parent_limb = if parent is some(before) { forest.limb_of[before] } else { none }
    if step.leg.minutes == 0 or (parent is some(before) and crowns[before].straight_on == at) {
      forest.limb_of.push(parent_limb)
    } else {
      limb = forest.add_limb(parent_limb, dial.radius(step.start()), dial.radius(crowns[at].reach))
      forest.limb_of.push(limb)
    }
  }

  forest
}

fn Forest.add_limb(edit self, parent: Size?, start: F64, reach: F64) -> Size {
  id = @limbs.size
  @limbs.push(Limb { start, bend_end: min(reach, start + max_bend_pixels) })
  if parent is some(at) {
    // A limb has to be in its own wedge by the time it forks.
    @limbs[at].bend_end = min(@limbs[at].bend_end, start)
    @limbs[at].offshoots.push(id)
  } else {
    @roots.push(id)
  }

  id
}

// The last limb to leave its parent lies closest to it, and each goes to the emptier side.
fn Forest.assign_slots(edit self) {
  for at in reverse 0..@limbs.size {
    inner_first = @limbs[at].offshoots.sorted_by(id => (-@limbs[id].start, -@limbs[id].bend_end))
    for id in inner_first {
      before = @limbs[at].slots_before
      after = @limbs[at].slots_after
      if after <= before {
        @limbs[id].offset = after + @limbs[id].slots_before + 1
        @limbs[at].slots_after += @limbs[id].slots()
      } else {
        @limbs[id].offset = -(before + @limbs[id].slots_after + 1)
        @limbs[at].slots_before += @limbs[id].slots()
      }
    }

    @hurry_outer_bends(inner_first.filter(id => @limbs[id].offset > 0))
    @hurry_outer_bends(inner_first.filter(id => @limbs[id].offset < 0))
  }
}

fn Limb.slots(self) -> Int { @slots_before + 1 + @slots_after }

// A limb passes over the wedges between it and its parent, so it has to finish its bend before the
// limbs in those do. If two leave at one fork, it has to be well before, or they'd look like one.
fn Forest.hurry_outer_bends(edit self, inner_first: [Size]) {
  for at in 1..inner_first.size {
    inner_start = @limbs[inner_first[at - 1]].start
    inner_end = @limbs[inner_first[at - 1]].bend_end
    edit outer = @limbs[inner_first[at]]
    share = F64(inner_first.size - at) / F64(inner_first.size - at + 1)
    outer.bend_end = min(outer.bend_end, inner_start + (inner_end - inner_start) * share)
  }
}

fn Forest.assign_angles(edit self) {
  slot_angle = (tau - top_gap) / F64(max(@limbs.size, 1))
  var used = 0
  for id in copy @roots {
    edit root = @limbs[id]
    root.angle = top_gap / 2.0 + (F64(used + root.slots_before) + 0.5) * slot_angle
    root.start_angle = root.angle
    root.slot_angle = slot_angle
    used += root.slots()
  }

  for at in 0..@limbs.size {
    parent = copy @limbs[at]
    for id in parent.offshoots {
      edit limb = @limbs[id]
      limb.slot_angle = min(parent.slot_angle, max_slot_pixels / limb.start)
      limb.start_angle = parent.angle
      limb.angle = parent.angle + F64(limb.offset) * limb.slot_angle
    }
  }
}

// A limb turns away sharply, so that it's plain where it stops being shared, and then eases off.
fn Limb.point_at(self, radius: F64) -> Point {
  if radius >= @bend_end { return polar(@angle, radius) }
  left = (@bend_end - radius) / (@bend_end - @start)
  polar(@angle + (@start_angle - @angle) * left * left, radius)
}

fn Limb.path(self, from: F64, to: F64) -> List<Point> {
  var points: List<Point> = [@point_at(from)]
  if @angle != @start_angle {
    // This many pieces keep the bend within about a tenth of a pixel of its true curve.
    pieces = 16 + ((@angle - @start_angle).abs() * @bend_end.sqrt() * 3.0).to_int_clamped(0, 9999)
    for piece in 1..=pieces {
      radius = @start + (@bend_end - @start) * F64(piece) / F64(pieces)
      if from + 1e-6 < radius < to - 1e-6 { points.push(@point_at(radius)) }
    }
  }

  points.push(@point_at(to))
  points
}

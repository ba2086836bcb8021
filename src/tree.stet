// Merges the journeys' common beginnings into one tree.
import ./journeys { Journey }
import ./network { Leg }

// A leg that one or more journeys take. `previous` is the step before it, or none at home, and
// `end` is the minute at which it ends.
pub data Step { previous: Size?, leg: Leg, end: Int }

pub fn Step.start(self) -> Int { @end - @leg.minutes }

pub type Tree { pub readonly steps: List<Step> = [], index: Map<(Size?, Leg), Size> = Map() }
  claim every at, step in @steps {
    if step.previous is some(previous) { previous < at }
  }

  // A step starts at the minute when the one before it ends.
  claim every step in @steps {
    step.end == minute_of(@steps, step.previous) + step.leg.minutes
  }
  claim every at, step in @steps { @index.get((step.previous, step.leg)) == at }
  claim every key, at in @index {
    at < @steps.size and key == (@steps[at].previous, @steps[at].leg)
  }

// `ends` has the last step of each journey, or none for a journey that stays at home.
pub data Merged { tree: Tree, ends: List<Size?> }

pub fn merge(journeys: [Journey]) -> Merged {
  claim result.ends.size == journeys.size
  claim every at, journey in journeys {
    is_branch(result.tree.steps, result.ends[at], journey.legs)
      and minute_of(result.tree.steps, result.ends[at]) == journey.minutes
  }

  // There's no step that nobody takes.
  claim every at in 0..result.tree.steps.size {
    any end in result.ends { is_on_branch(result.tree.steps, at, end) }
  }

  var tree = Tree {}, ends = List<Size?>()
  for done, journey in journeys {
    invariant ends.size == done

    spec before = tree.steps
    end = tree.add(journey.legs)
    prove every at in 0..done { is_branch(tree.steps, ends[at], journeys[at].legs) } by {
      branch_is_kept(before, tree.steps, ends[at], journeys[at].legs)
    }

    ends.push(end)
  }

  Merged { tree, ends }
}

// Whether the steps from home to `end` take exactly these legs.
pub spec fn is_branch(steps: [Step], end: Size?, legs: [Leg]) -> Bool {
  claim if result and end is some(at) { at < steps.size }

  last = legs.last() else return end is none
  at = end else return false
  at < steps.size
    and steps[at].leg == last
    and is_branch(steps, steps[at].previous, legs[..legs.size - 1])
}

// Whether `step` is one of those from home to `end`.
pub spec fn is_on_branch(steps: [Step], step: Int, end: Size?) -> Bool {
  decreases (end else -1) + 1

  at = end else return false
  at < steps.size
    and (at == step
      or (steps[at].previous is some(previous)
        and previous < at
        and is_on_branch(steps, step, previous)))
}

pub spec fn minute_of(steps: [Step], end: Size?) -> Int {
  if end is some(at) and at < steps.size { steps[at].end } else { 0 }
}

// Two journeys are at the same step if, and only if, they've taken the same legs on the same lines.
pub proof fn shared_only_while_the_same(
  tree: Tree,
  a: Size?,
  a_legs: [Leg],
  b: Size?,
  b_legs: [Leg],
) {
  require is_branch(tree.steps, a, a_legs), is_branch(tree.steps, b, b_legs)
  claim (a == b) == (a_legs == b_legs)

  if a is some(a_at) and b is some(b_at) {
    shared_only_while_the_same(
      tree,
      tree.steps[a_at].previous,
      a_legs[..a_legs.size - 1],
      tree.steps[b_at].previous,
      b_legs[..b_legs.size - 1],
    )
  }
}

fn Tree.add(edit self, legs: [Leg]) -> Size? {
  claim is_extension(old @steps, @steps)
  claim is_branch(@steps, result, legs)
  claim minute_of(@steps, result) == legs.sum(leg => Int(leg.minutes))
  claim every at in (old @steps).size..@steps.size { is_on_branch(@steps, at, result) }

  var end: Size? = none
  for done, leg in legs {
    // `end` is where the legs so far lead, and no earlier journey's step has changed.
    invariant is_extension(old @steps, @steps) and is_branch(@steps, end, legs[..done])

    spec before = @steps
    next = @step_after(end, leg)
    proof branch_is_kept(before, @steps, end, legs[..done])

    end = next
  }

  end
}

// Finds the step that takes `leg` after `previous`, or adds it if no journey has yet.
fn Tree.step_after(edit self, previous: Size?, leg: Leg) -> Size {
  require if previous is some(at) { at < @steps.size }
  claim is_extension(old @steps, @steps)
  claim result < @steps.size and @steps[result].previous == previous and @steps[result].leg == leg
  claim every at in (old @steps).size..@steps.size { at == result }

  if @index.get((previous, leg)) is some(known) { return known }
  start = if previous is some(at) { @steps[at].end } else { 0 }
  @index[(previous, leg)] = @steps.size
  @steps.push(Step { previous, leg, end: start + leg.minutes })
  @steps.size - 1
}

spec fn is_extension(before: [Step], after: [Step]) -> Bool {
  before.size <= after.size and every at, step in before { after[at] == step }
}

proof fn branch_is_kept(before: [Step], after: [Step], end: Size?, legs: [Leg]) {
  require is_extension(before, after), is_branch(before, end, legs)
  claim is_branch(after, end, legs)

  if end is some(at) {
    branch_is_kept(before, after, before[at].previous, legs[..legs.size - 1])
  }
}

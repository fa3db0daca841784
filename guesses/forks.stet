// Tells a helper from a bug's own frames by what's under it. The guesses share this.
//
//   assert parse read t1 main      parse read t1 main
//   assert draw paint t2 main      parse read t2 main
//   assert send mail t3 main       parse read t3 main
//
// A *fork* is the last frame of a top, and a *branch* is how one stack goes on from there. The
// branches on the left show separate *causes*, such as `draw paint`, so `assert` is a helper. Under
// `read` on the right are just its many callers, so that top is one bug's own.
import ./census { Census, Stack, is_most_of, most_leaves }

// More causes than this under a frame are taken for the callers of one bug, provided that enough
// other stacks show that the frame isn't everywhere.
const most_likely_causes = 100
const enough_other_stacks = 10

// How many varying frames there may be between a helper and the causes under it.
const most_entries = 2

// One stray stack can't leave a common bug with fewer frames than this to be known by.
const fewest_own_frames = 3

// `top_frames` has the frames of every top that ends at this fork.
pub data Fork { top_frames: Set<Str> = Set(), branches: List<Branch> = [] }

// How one stack goes on under `frame`. It's a cycle if the stack comes back to that frame.
pub data Branch { frame: Str, callers: List<Str>, is_cycle: Bool, leaf_count: Int }

// A frame and its caller.
pub type Step = (Str, Str)

pub fn Branch.new(stack: Stack, frame: Str, take callers: List<Str>) -> Branch {
  is_cycle = callers.first() is some(caller) and comes_back_to(frame, caller, stack.whole)
  Branch { frame, callers, is_cycle, leaf_count: stack.leaf_count }
}

// Whether the frame is on the stack again, further out than one of its callers.
fn comes_back_to(frame: Str, caller: Str, stack: [Text]) -> Bool {
  stack.find(caller) is some(at) and stack[at..].has(frame)
}

fn Branch.step(self, at: Size) -> Step? {
  if at + 1 < @callers.size { (@callers[at], @callers[at + 1]) } else { none }
}

pub fn Branch.has_any(self, causes: Set<Step>) -> Bool {
  for at in 1..@callers.size {
    if causes.has((@callers[at - 1], @callers[at])) { return true }
  }

  false
}

// Returns the forks under which separate causes begin, by their frames.
pub fn forks_into_causes(census: Census) -> Map<Str, Fork> {
  var top_counts = Map<Str, Int>(), under_leaf_counts = Map<Str, Int>()
  for stack in census.stacks {
    top = census.top(stack.frames)
    for frame in top { top_counts.increment(frame) }
    if census.top_past_leaf(stack.frames).get(top.size + 1) is some(frame) {
      under_leaf_counts.increment(frame)
    }
  }

  var forks = Map<Str, Fork>()
  for stack in census.stacks {
    invariant every frame, _ in forks { census.counts.has(frame) }

    top = census.top_past_leaf(stack.frames)
    last = top.last() else continue
    below = stack.frames[top.size..]

    // An odd frame in the middle of the usual top isn't a branch, even if it's beside a leaf.
    if below.get(1) is some(second) and census.is_mostly_in(top_counts, second) { continue }
    nearest = below.first_items(most_leaves + 1)
    if nearest.any(frame => census.is_mostly_in(under_leaf_counts, frame)) { continue }

    edit fork = forks.get_or_insert(last, Fork {})
    for frame in top { fork.top_frames.add(frame) }
    fork.branches.push(Branch(stack, last, down_to_common(below, census)))
  }

  forks.filter((frame, fork) => {
    other_stack_count = census.stacks.size - census.counts[frame]
    lead_to_causes(fork.branches, find_causes(fork.branches, census), other_stack_count)
  })
}

// Returns the frames down to the next common one, including that. A stack's last frame makes no
// step by itself, and so shows neither a cause nor a cycle.
fn down_to_common(below: [Text], census: Census) -> List<Str> {
  if below.size < 2 { return [] }

  var frames = List<Str>()
  for frame in below {
    frames.push(frame)
    if census.common.has(frame) { break }
  }

  frames
}

// A cause shows as two frames that mostly go together. A test's name is only one frame, and a
// helper that many tests call is followed by a different frame each time. Below the first step only
// frames that are in several stacks count, or a test's own helper or its runner would be a cause.
pub fn find_causes(branches: [Branch], census: Census) -> Set<Step> {
  var reached = Map<Step, Int>()
  for branch in branches {
    for at in 0..=most_entries {
      step = branch.step(at) else break
      is_rare = census.is_rare(step.0)
      if at == 0 or not is_rare { reached.increment(step) }
      if is_rare { break }
    }
  }

  causes = reached.filter(((first, second), count) => {
    is_most_of(count, max(census.count(first), census.count(second)))
  })

  Set.of(causes.keys())
}

// Whether the branches of a fork show that it's a helper's. A helper may be entered by several
// functions, such as `assert_equal` and `assert_true`, and then the causes begin lower down. But
// the further down one looks, the likelier it is that one bug's callers pass for causes, so there
// nearly all of the stacks have to show one.
pub fn lead_to_causes(branches: [Branch], causes: Set<Step>, other_stack_count: Int) -> Bool {
  direct = branches.filter(branch => branch.step(0) is some(step) and causes.has(step))
  cause_count = Set.of(direct.filter_map(branch => branch.step(0))).size
  if cause_count > most_likely_causes and other_stack_count >= enough_other_stacks { return false }

  at_any_depth = branches.filter(branch => branch.has_any(causes))
  agreeing = if is_nearly_all(at_any_depth.size, branches.size) { at_any_depth } else { direct }

  // The ways round a cycle look like causes too, so the stacks that never entered it have to agree.
  outside_cycles = branches.count(branch => not branch.is_cycle)
  is_most_of(agreeing.size, branches.size)
    and (outside_cycles == 0
      or is_most_of(agreeing.count(branch => not branch.is_cycle), outside_cycles))
}

fn is_nearly_all(count: Size, whole: Size) -> Bool { 10 * count > 9 * whole }

// Counts, for each frame, the tops in which it seems to be the bug's own, since separate causes
// don't branch off under it.
pub fn count_as_own(tops: [[Text]], forks: Map<Str, Fork>) -> Map<Str, Int> {
  var own = Map<Str, Int>()
  for top in tops {
    for at, frame in reverse top {
      if forks.get(frame) is some(fork) and fork.ends_own_frames(top, at) { break }
      own.increment(frame)
    }
  }

  own
}

// Whether a stack's own frames are only those under this fork, which is at a position in its top.
// They aren't if it has more than leaves on top of the branches, since it's just passing through.
fn Fork.ends_own_frames(self, top: [Text], at: Size) -> Bool {
  is_passing_through = top.first_items(at).count(frame => not @top_frames.has(frame)) > most_leaves
  not is_passing_through and (@branches.size > 1 or top.size - at - 1 >= fewest_own_frames)
}

// A quarter is enough to make a frame count, since a bug often fails in some helper that it calls.
pub fn is_often_own(own_count: Int, count: Int) -> Bool { own_count >= count.ceil_div(4) }

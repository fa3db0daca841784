// Guesses that what looks like a helper ends in one of a large bug's own frames.
//
//   get lookup load p1 q1 t1 main    (and most of the run like it, with other callers of `load`)
//   get lookup save close t2 main    (and a few like it)
//
// The few branch off inside the large bug's frames, so `get lookup` looks like a helper, whether
// they're in this run or are examples. That leaves the bug a *lone frame*, `load`, which can't hold
// it together. So `lookup` is spared where it's right above `load`, and nowhere else.
import ./census { Census, fewest_stacks_for_common, is_most_of }
import ./forks { Branch, find_causes, lead_to_causes }
import ../framework { Framework }

// How many odd frames there may be between a bug's first frame and its second.
const most_odd_frames = 2

// Returns each discounted frame under which the largest bug has a lone frame, with that one.
pub fn find_lone_frames(census: Census, so_far: Framework) -> Map<Text, Text> {
  branches = branches_under_discounted(census, so_far)

  // A helper may be entered by a function with separate causes under it, and that isn't a bug.
  causes = find_causes(branches.map(((_, branch)) => branch), census)

  var by_above = Map<Str, Map<Str, List<Branch>>>()
  for (above, branch) in take branches {
    by_above.get_or_insert(above, Map()).get_or_insert(branch.frame, []).push(branch)
  }

  var lone_frames = Map<Text, Text>()
  for above, by_frame in by_above {
    by_size = by_frame.values().sorted_by(alike => -alike.size)
    [largest, next_largest, ..] = by_size else continue
    lone = without_second_frame(largest)
    if lone.size < fewest_stacks_for_common or lone.size <= next_largest.size { continue }
    if lead_to_causes(lone, causes, census.stacks.size - largest.size) { continue }
    lone_frames[above] = lone[0].frame
  }

  lone_frames
}

// Returns a branch for each stack that starts with a discounted frame. It's from the first frame
// that counts, has the callers that count, and comes with the discounted frame right above it.
fn branches_under_discounted(census: Census, framework: Framework) -> List<(Str, Branch)> {
  var branches = List<(Str, Branch)>()
  for stack in census.stacks {
    spared = framework.spared_in(stack.frames)
    start = stack.frames.find_where(frame => not framework.discounts(frame, spared)) else continue
    if start == 0 or stack.leaf_count > 0 { continue }

    var callers = List<Str>()
    for frame in stack.frames[start + 1..] {
      if not framework.discounts(frame, spared) { callers.push(frame) }
    }

    branches.push((stack.frames[start - 1], Branch(stack, stack.frames[start], callers)))
  }

  branches
}

// Leaves out the branches that have the caller which most of them go on to.
fn without_second_frame(branches: [Branch]) -> List<Branch> {
  var second_counts = Map<Str, Int>()
  for branch in branches {
    if branch.callers.first() is some(second) { second_counts.increment(second) }
  }

  second_counts.retain((_, count) => is_most_of(count, branches.size))
  branches.filter(branch => {
    not branch.callers.first_items(most_odd_frames + 1).any(frame => second_counts.has(frame))
  })
}

// Finds the frames that appear everywhere, and so say nothing about a failure's cause.
//
// Counting isn't enough. When one bug causes most of a night's failures, its own frames are in most
// of the stacks too, and discounting them would leave a group for each test that it broke. So for
// the common frames at the top of a stack, this also looks at what's under them. Under an assertion
// helper are the frames of separate bugs, and under a bug are just its many callers.
import ./guesses/census {
  Census, common_frames, fewest_stacks_for_common, is_common, is_most_of, most_leaves,
}
import ./guesses/forks {
  Branch, Fork, count_as_own, find_causes, forks_into_causes, is_often_own, lead_to_causes,
}
import ./options { Options }
import ./reports { Report, frame_counts }

// The frames that are discounted, except in the stacks of a bug whose own they are.
internal data Framework {
  frames: Set<Text>,
  // Those that count at the top of a stack, though other bugs pass through them. There's a set for
  // each number of leaves that may be above them.
  layers: List<Set<Text>> = [],
  // Each key counts right above its value, which would otherwise be all that's left of a large bug.
  lone_frames: Map<Text, Text> = Map(),
}

// Whether a frame is discounted in a stack that has these frames spared.
internal fn Framework.discounts(self, frame: Str, spared: Set<Str>) -> Bool {
  @frames.has(frame) and (spared.is_empty() or not spared.has(frame))
}

// Returns the frames that count in this stack, though they're discounted in others.
internal fn Framework.spared_in(self, stack: [Text]) -> Set<Str> {
  claim every frame in result { @may_spare(frame) }

  var spared = @layers_in(stack)
  if @lone_frames.is_empty() { return spared }

  start = stack.find_where(frame => not @discounts(frame, spared)) else return spared
  for frame in stack[..start] {
    if @lone_frames.get(frame) == stack[start] { spared.add(frame) }
  }

  spared
}

fn Framework.layers_in(self, stack: [Text]) -> Set<Str> {
  claim every frame in result { @may_spare(frame) }

  if @layers.all(layer => layer.is_empty()) { return Set() }

  var spared = Set<Str>(), top = Set<Str>(), seen = Set<Str>(), leaf_count = 0
  for frame in stack {
    invariant every name in top { @may_spare(name) }

    layer = @layers.get(leaf_count) else break
    if not seen.add(frame) { continue }
    if layer.has(frame) { top.add(frame) }
    if @frames.has(frame) { continue }

    // A layer with nothing under it that counts is a test runner, so it's only spared here.
    spared.add_all(top)
    leaf_count += 1
  }

  spared
}

spec fn Framework.may_spare(self, frame: Text) -> Bool {
  @lone_frames.has(frame) or any layer in @layers { layer.has(frame) }
}

// `reports` has one report for each signature, and `examples` has the known groups' examples. The
// failures that were `decided` on aren't counted, but their frames may be declared in the options.
internal fn find_framework(
  reports: [Report],
  examples: [Report],
  decided: [Report],
  options: Options,
) -> Framework {
  // What the caller has declared always wins over the guesses.
  claim every frame in result.frames { not options.declares_application(frame) }
  claim has_declared(result.frames, reports, options)
  claim has_declared(result.frames, decided, options)
  claim every frame: Text {
    not (options.declares_framework(frame) and result.may_spare(frame))
  }

  census = Census(reports, options)
  forks = forks_into_causes(census)
  own_counts = count_as_own(census.stacks.map(stack => census.top_past_leaf(stack.frames)), forks)

  var framework = Set<Text>()
  for frame, count in census.counts {
    if census.common.has(frame) and not is_often_own(own_counts.get(frame) else 0, count) {
      framework.add(frame)
    }
  }

  helpers = helpers_over_groups(census, examples, options)
  var layers = find_layers(census, forks)
  for edit layer in layers {
    layer.retain(frame => {
      framework.has(frame) and not helpers.has(frame) and not options.declares_framework(frame)
    })
  }

  framework.add_all(helpers)
  add_declared(edit framework, census.counts, options)
  add_declared(edit framework, frame_counts(decided), options)

  prove has_declared(framework, reports, options) and has_declared(framework, decided, options)
  framework.retain(frame => not options.declares_application(frame))
  guess = Framework { frames: framework, layers }
  var lone_frames = find_lone_frames(census, guess)
  lone_frames.retain((above, _) => not options.declares_framework(above))
  Framework { ..guess, lone_frames }
}

// Returns a branch for each stack that starts with a discounted frame. It's from the first frame
// that counts, has the callers that count, and comes with the discounted frame right above it.
fn branches_under_discounted(census: Census, framework: Framework) -> List<(Str, Branch)> {
  var branches = List<(Str, Branch)>()
  for stack in census.stacks {
    spared = framework.spared_in(stack.frames)
    start = stack.frames.find_where(frame => not framework.discounts(frame, spared)) else continue
    if start == 0 or stack.leaf_count > 0 { continue }

    var callers = List<Str>()
    for frame in stack.frames[start + 1..] {
      if not framework.discounts(frame, spared) { callers.push(frame) }
    }

    branches.push((stack.frames[start - 1], Branch(stack, stack.frames[start], callers)))
  }

  branches
}

// Failures that branch off inside a bug's frames make those above look like a helper, whether
// they're in this run or have groups. One frame can't hold the bug together. So this returns each
// discounted frame under which the largest bug has only one, with that one.
fn find_lone_frames(census: Census, so_far: Framework) -> Map<Text, Text> {
  branches = branches_under_discounted(census, so_far)

  // A helper may be entered by a function with separate causes under it, and that isn't a bug.
  causes = find_causes(branches.map(((_, branch)) => branch), census)

  var by_above = Map<Str, Map<Str, List<Branch>>>()
  for (above, branch) in take branches {
    by_above.get_or_insert(above, Map()).get_or_insert(branch.frame, []).push(branch)
  }

  var lone_frames = Map<Text, Text>()
  for above, by_frame in by_above {
    by_size = by_frame.values().sorted_by(alike => -alike.size)
    [largest, next_largest, ..] = by_size else continue
    lone = without_second_frame(largest)
    if lone.size < fewest_stacks_for_common or lone.size <= next_largest.size { continue }
    if lead_to_causes(lone, causes, census.stacks.size - largest.size) { continue }
    lone_frames[above] = lone[0].frame
  }

  lone_frames
}

// How many odd frames there may be between a bug's first frame and its second.
const most_odd_frames = 2

// Leaves out the branches that have the caller which most of them go on to.
fn without_second_frame(branches: [Branch]) -> List<Branch> {
  var second_counts = Map<Str, Int>()
  for branch in branches {
    if branch.callers.first() is some(second) { second_counts.increment(second) }
  }

  second_counts.retain((_, count) => is_most_of(count, branches.size))
  branches.filter(branch => {
    not branch.callers.first_items(most_odd_frames + 1).any(frame => second_counts.has(frame))
  })
}

// Returns the common frames that are a bug's own, judging only by the stacks that have them on top,
// for each number of leaves. Those that just pass through a frame don't make it a helper.
fn find_layers(census: Census, forks: Map<Str, Fork>) -> List<Set<Text>> {
  // A bug with only two failures may have a leaf too.
  all_tops = census.stacks.map(stack => (census.top_past_leaf(stack.frames, 2), stack.leaf_count))
  all_top_counts = count_frames(all_tops.map(((top, _)) => top))
  List.filled_by(most_leaves + 1, leaf_count => {
    helper_forks = forks.filter((frame, fork) => {
      is_common(all_top_counts.get(frame) else 0, census.stacks.size)
        and has_causes_under(fork, leaf_count, census)
    })

    tops = all_tops.filter(((_, leaves)) => leaves <= leaf_count).map(((top, _)) => top)
    own_counts = count_as_own(tops, helper_forks)
    var layer = Set<Text>()
    for frame, count in count_frames(tops) {
      if is_often_own(own_counts.get(frame) else 0, count) { layer.add(frame) }
    }

    layer
  })
}

// Returns the helpers that the groups show, which may be in few of this run's stacks. Being on top
// of most groups isn't enough. One bug has a group for each kind, and a run that was too small to
// judge may have parted it by its callers.
fn helpers_over_groups(census: Census, examples: [Report], options: Options) -> Set<Text> {
  example_counts = frame_counts(examples)
  common = common_frames(example_counts, examples.size)
  var under_top_counts = Map<Str, Int>()
  for stack in census.stacks {
    end = end_of_top(stack.whole, common, options) else continue
    under_top_counts.increment(stack.whole[end])
  }

  // A frame that's mostly found somewhere other than right under the top is just a caller.
  var tops_by_kind = Map<Str, List<Report>>()
  for example in examples {
    end = end_of_top(example.stack, common, options) else continue
    if not census.is_mostly_in(under_top_counts, example.stack[end]) { continue }
    top = Report { kind: example.kind, message: "", stack: example.stack[..end] }
    tops_by_kind.get_or_insert(example.kind, []).push(top)
  }

  // A group only counts if the frame is on top of another of its kind.
  var helper_counts = Map<Text, Int>()
  for _, tops in tops_by_kind {
    in_kind = frame_counts(tops)
    for top in tops {
      for frame in Set.of(top.stack) {
        if in_kind.get(frame) != 1 { helper_counts.increment(frame) }
      }
    }
  }

  helper_counts.retain((frame, count) => is_common(count, example_counts.get(frame) else 0))
  Set.of(helper_counts.keys())
}

// Returns the position of the first frame that's neither common nor declared to be a framework's.
fn end_of_top(stack: [Text], common: Set<Str>, options: Options) -> Size? {
  stack.find_where(frame => not common.has(frame) and not options.declares_framework(frame))
}

fn add_declared(edit framework: Set<Text>, counts: Map<Str, Int>, options: Options) {
  claim every frame in old framework { framework.has(frame) }
  claim every frame, _ in counts {
    if options.declares_framework(frame) { framework.has(frame) }
  }

  for frame, _ in counts {
    if options.declares_framework(frame) { framework.add(frame) }
  }
}

// The causes under a frame may all be the callers of bugs that are a frame or two further in. So
// this asks the stacks with no more than `leaf_count` leaves, and is false if most of them have
// none.
fn has_causes_under(fork: Fork, leaf_count: Int, census: Census) -> Bool {
  causes = find_causes(fork.branches, census)
  asked = fork.branches.filter(branch => branch.leaf_count <= leaf_count)
  not is_most_of(asked.count(branch => not branch.has_any(causes)), asked.size)
}

fn count_frames(tops: [[Text]]) -> Map<Str, Int> {
  var counts = Map<Str, Int>()
  for top in tops {
    for frame in top { counts.increment(frame) }
  }

  counts
}

internal spec fn has_declared(framework: Set<Text>, reports: [Report], options: Options) -> Bool {
  every report in reports {
    every frame in report.stack {
      if options.declares_framework(frame) { framework.has(frame) }
    }
  }
}

// Finds the frames that appear everywhere, and so say nothing about a failure's cause.
//
// Counting isn't enough. When one bug causes most of a night's failures, its own frames are in most
// of the stacks too, and discounting them would leave a group for each test that it broke. So for
// the common frames at the top of a stack, this also looks at what's under them. Under an assertion
// helper are the frames of separate bugs, and under a bug are just its many callers.
import ./guesses/census {
  Census, common_frames, fewest_stacks_for_common, is_common, is_most_of, most_leaves,
}
import ./options { Options }
import ./reports { Report, frame_counts }

// More causes than this under a frame are taken for the callers of one bug, provided that enough
// other stacks show that the frame isn't everywhere.
const most_likely_causes = 100
const enough_other_stacks = 10

// One stray stack can't leave a common bug with fewer frames than this to be known by.
const fewest_own_frames = 3

// How many varying frames there may be between a helper and the causes under it.
const most_entries = 2

// The frames that are discounted, except in the stacks of a bug whose own they are.
internal data Framework {
  frames: Set<Text>,
  // Those that count at the top of a stack, though other bugs pass through them. There's a set for
  // each number of leaves that may be above them.
  layers: List<Set<Text>> = [],
  // Each key counts right above its value, which would otherwise be all that's left of a large bug.
  lone_frames: Map<Text, Text> = Map(),
}

// A frame and its caller.
type Step = (Str, Str)

// How the stacks go on from a frame that's the last of the common ones at their top.
type Fork { top_frames: Set<Str> = Set(), branches: List<Branch> = [] }

// One stack's steps under a fork. It's a cycle if the stack comes back to the fork.
type Branch { steps: List<Step>, is_cycle: Bool, leaf_count: Int }

// A stack's last discounted frame at the top, its first that counts, and those that count under
// that.
type Route { above: Str, first: Str, callers: List<Str>, is_cycle: Bool }

// Whether a frame is discounted in a stack that has these frames spared.
internal fn Framework.discounts(self, frame: Str, spared: Set<Str>) -> Bool {
  @frames.has(frame) and (spared.is_empty() or not spared.has(frame))
}

// Returns the frames that count in this stack, though they're discounted in others.
internal fn Framework.spared_in(self, stack: [Text]) -> Set<Str> {
  claim every frame in result { @may_spare(frame) }

  var spared = @layers_in(stack)
  if @lone_frames.is_empty() { return spared }

  start = stack.find_where(frame => not @discounts(frame, spared)) else return spared
  for frame in stack[..start] {
    if @lone_frames.get(frame) == stack[start] { spared.add(frame) }
  }

  spared
}

fn Framework.layers_in(self, stack: [Text]) -> Set<Str> {
  claim every frame in result { @may_spare(frame) }

  if @layers.all(layer => layer.is_empty()) { return Set() }

  var spared = Set<Str>(), top = Set<Str>(), seen = Set<Str>(), leaf_count = 0
  for frame in stack {
    invariant every name in top { @may_spare(name) }

    layer = @layers.get(leaf_count) else break
    if not seen.add(frame) { continue }
    if layer.has(frame) { top.add(frame) }
    if @frames.has(frame) { continue }

    // A layer with nothing under it that counts is a test runner, so it's only spared here.
    spared.add_all(top)
    leaf_count += 1
  }

  spared
}

spec fn Framework.may_spare(self, frame: Text) -> Bool {
  @lone_frames.has(frame) or any layer in @layers { layer.has(frame) }
}

// `reports` has one report for each signature, and `examples` has the known groups' examples. The
// failures that were `decided` on aren't counted, but their frames may be declared in the options.
internal fn find_framework(
  reports: [Report],
  examples: [Report],
  decided: [Report],
  options: Options,
) -> Framework {
  // What the caller has declared always wins over the guesses.
  claim every frame in result.frames { not options.declares_application(frame) }
  claim has_declared(result.frames, reports, options)
  claim has_declared(result.frames, decided, options)
  claim every frame: Text {
    not (options.declares_framework(frame) and result.may_spare(frame))
  }

  census = Census(reports, options)
  forks = forks_into_causes(census)
  own_counts = own_top_frames(census.stacks.map(stack => census.top_past_leaf(stack.frames)), forks)

  var framework = Set<Text>()
  for frame, count in census.counts {
    if census.common.has(frame) and not is_often_own(own_counts.get(frame) else 0, count) {
      framework.add(frame)
    }
  }

  helpers = helpers_over_groups(census, examples, options)
  var layers = find_layers(census, forks)
  for edit layer in layers {
    layer.retain(frame => {
      framework.has(frame) and not helpers.has(frame) and not options.declares_framework(frame)
    })
  }

  framework.add_all(helpers)
  add_declared(edit framework, census.counts, options)
  add_declared(edit framework, frame_counts(decided), options)

  prove has_declared(framework, reports, options) and has_declared(framework, decided, options)
  framework.retain(frame => not options.declares_application(frame))
  guess = Framework { frames: framework, layers }
  var lone_frames = find_lone_frames(guess.routes(census), census)
  lone_frames.retain((above, _) => not options.declares_framework(above))
  Framework { ..guess, lone_frames }
}

// Returns the routes of the stacks that start with a discounted frame.
fn Framework.routes(self, census: Census) -> List<Route> {
  var routes = List<Route>()
  for stack in census.stacks {
    spared = @layers_in(stack.frames)
    start = stack.frames.find_where(frame => not @discounts(frame, spared)) else continue
    if start == 0 or stack.leaf_count > 0 { continue }

    var callers = List<Str>()
    for frame in stack.frames[start + 1..] {
      if not @discounts(frame, spared) { callers.push(frame) }
    }

    (above, first) = (stack.frames[start - 1][..], stack.frames[start][..])
    is_cycle = callers.first() is some(caller) and comes_back_to(first, caller, stack.whole)
    routes.push(Route { above, first, callers, is_cycle })
  }

  routes
}

// Failures that branch off inside a bug's frames make those above look like a helper, whether
// they're in this run or have groups. One frame can't hold the bug together. So this returns each
// discounted frame under which the largest bug has only one, with that one.
fn find_lone_frames(routes: [Route], census: Census) -> Map<Text, Text> {
  // A helper may be entered by a function with separate causes under it, and that isn't a bug.
  causes = fork_of(routes).causes(census)

  var lone_frames = Map<Text, Text>()
  for above, under_it in routes.group_by(route => route.above) {
    by_size = under_it.group_by(route => route.first).values().sorted_by(alike => -alike.size)
    [largest, next_largest, ..] = by_size else continue
    lone = without_second_frame(largest)
    if lone.size < fewest_stacks_for_common or lone.size <= next_largest.size { continue }
    if fork_of(lone).leads_to(causes, census.stacks.size - largest.size) { continue }
    lone_frames[above] = lone[0].first
  }

  lone_frames
}

// Leaves out the routes that have the frame which most of them go on to, even under an odd one.
fn without_second_frame(routes: [Route]) -> List<Route> {
  var second_counts = Map<Str, Int>()
  for route in routes {
    if route.callers.first() is some(second) { second_counts.increment(second) }
  }

  second_counts.retain((_, count) => is_most_of(count, routes.size))
  routes.filter(
    route => not route.callers.first_items(most_leaves + 1).any(frame => second_counts.has(frame))
  )
}

fn fork_of(routes: [Route]) -> Fork {
  branches = routes.map(route => {
    var steps = List<Step>()
    for at in 1..route.callers.size { steps.push((route.callers[at - 1], route.callers[at])) }
    Branch { steps, is_cycle: route.is_cycle, leaf_count: 0 }
  })

  Fork { branches }
}

// Returns the common frames that are a bug's own, judging only by the stacks that have them on top,
// for each number of leaves. Those that just pass through a frame don't make it a helper.
fn find_layers(census: Census, forks: Map<Str, Fork>) -> List<Set<Text>> {
  // A bug with only two failures may have a leaf too.
  all_tops = census.stacks.map(stack => (census.top_past_leaf(stack.frames, 2), stack.leaf_count))
  all_top_counts = own_top_frames(all_tops.map(((top, _)) => top), Map())
  List.filled_by(most_leaves + 1, leaf_count => {
    helper_forks = forks.filter((frame, fork) => {
      is_common(all_top_counts.get(frame) else 0, census.stacks.size)
        and fork.has_causes_under(leaf_count, census)
    })

    tops = all_tops.filter(((_, leaves)) => leaves <= leaf_count).map(((top, _)) => top)
    own_counts = own_top_frames(tops, helper_forks)
    var layer = Set<Text>()
    for frame, count in own_top_frames(tops, Map()) {
      if is_often_own(own_counts.get(frame) else 0, count) { layer.add(frame) }
    }

    layer
  })
}

// A quarter is enough to spare a frame, since a bug often fails in some helper that it calls.
fn is_often_own(own_count: Int, count: Int) -> Bool { own_count >= count.ceil_div(4) }

// Returns the helpers that the groups show, which may be in few of this run's stacks. Being on top
// of most groups isn't enough. One bug has a group for each kind, and a run that was too small to
// judge may have parted it by its callers.
fn helpers_over_groups(census: Census, examples: [Report], options: Options) -> Set<Text> {
  example_counts = frame_counts(examples)
  common = common_frames(example_counts, examples.size)
  var under_top_counts = Map<Str, Int>()
  for stack in census.stacks {
    end = end_of_top(stack.whole, common, options) else continue
    under_top_counts.increment(stack.whole[end])
  }

  // A frame that's mostly found somewhere other than right under the top is just a caller.
  var tops_by_kind = Map<Str, List<Report>>()
  for example in examples {
    end = end_of_top(example.stack, common, options) else continue
    if not census.is_mostly_in(under_top_counts, example.stack[end]) { continue }
    top = Report { kind: example.kind, message: "", stack: example.stack[..end] }
    tops_by_kind.get_or_insert(example.kind, []).push(top)
  }

  // A group only counts if the frame is on top of another of its kind.
  var helper_counts = Map<Text, Int>()
  for _, tops in tops_by_kind {
    in_kind = frame_counts(tops)
    for top in tops {
      for frame in Set.of(top.stack) {
        if in_kind.get(frame) != 1 { helper_counts.increment(frame) }
      }
    }
  }

  helper_counts.retain((frame, count) => is_common(count, example_counts.get(frame) else 0))
  Set.of(helper_counts.keys())
}

// Returns the position of the first frame that's neither common nor declared to be a framework's.
fn end_of_top(stack: [Text], common: Set<Str>, options: Options) -> Size? {
  stack.find_where(frame => not common.has(frame) and not options.declares_framework(frame))
}

fn add_declared(edit framework: Set<Text>, counts: Map<Str, Int>, options: Options) {
  claim every frame in old framework { framework.has(frame) }
  claim every frame, _ in counts {
    if options.declares_framework(frame) { framework.has(frame) }
  }

  for frame, _ in counts {
    if options.declares_framework(frame) { framework.add(frame) }
  }
}

fn is_nearly_all(part: Size, whole: Size) -> Bool { 10 * part > 9 * whole }

// Counts, for each common frame, the stacks in which it seems to be the bug's own: it's at the top,
// and separate causes don't branch off below it.
fn own_top_frames(tops: [[Text]], forks: Map<Str, Fork>) -> Map<Str, Int> {
  var own = Map<Str, Int>()
  for top in tops {
    for at, frame in reverse top {
      if forks.get(frame) is some(fork) and fork.ends_own_frames(top, at) { break }
      own.increment(frame)
    }
  }

  own
}

// Returns the common frames under which separate causes begin. There's a stack for each report.
fn forks_into_causes(census: Census) -> Map<Str, Fork> {
  var top_counts = Map<Str, Int>(), under_leaf_counts = Map<Str, Int>()
  for stack in census.stacks {
    top = census.top(stack.frames)
    for frame in top { top_counts.increment(frame) }
    if census.top_past_leaf(stack.frames).get(top.size + 1) is some(frame) {
      under_leaf_counts.increment(frame)
    }
  }

  var forks = Map<Str, Fork>()
  for stack in census.stacks {
    invariant every frame, _ in forks { census.counts.has(frame) }

    top = census.top_past_leaf(stack.frames)
    last = top.last() else continue
    below = stack.frames[top.size..]

    // An odd frame in the middle of the usual top isn't a branch, even if it's beside a leaf.
    if below.get(1) is some(second) and census.is_mostly_in(top_counts, second) { continue }
    nearest = below.first_items(most_leaves + 1)
    if nearest.any(frame => census.is_mostly_in(under_leaf_counts, frame)) { continue }

    steps = uncommon_steps(below, census.common)
    is_cycle = steps.first() is some((first, _)) and comes_back_to(last, first, stack.whole)
    branch = Branch { steps, is_cycle, leaf_count: stack.leaf_count }
    edit fork = forks.get_or_insert(last, Fork {})
    for frame in top { fork.top_frames.add(frame) }
    fork.branches.push(branch)
  }

  forks.filter(
    (frame, fork) => fork.leads_to(fork.causes(census), census.stacks.size - census.counts[frame])
  )
}

// Returns the steps down to the next common frame.
fn uncommon_steps(below: [Text], common: Set<Str>) -> List<Step> {
  var steps = List<Step>()
  for at, frame in below {
    if common.has(frame) { break }
    steps.push((frame, below.get(at + 1) else break))
  }

  steps
}

// Whether the frame is on the stack again, further out than one of its callers.
fn comes_back_to(frame: Str, caller: Str, stack: [Text]) -> Bool {
  stack.find(caller) is some(at) and stack[at..].has(frame)
}

// A helper may be entered by several functions, such as `assert_equal` and `assert_true`, and then
// the causes begin lower down. But the further down one looks, the likelier it is that one bug's
// callers pass for causes, so there nearly all of the stacks have to show one.
fn Fork.leads_to(self, causes: Set<Step>, other_stack_count: Int) -> Bool {
  direct = @branches.filter(branch => branch.steps.first() is some(step) and causes.has(step))
  cause_count = Set.of(direct.filter_map(branch => branch.steps.first())).size
  if cause_count > most_likely_causes and other_stack_count >= enough_other_stacks { return false }

  at_any_depth = @branches.filter(branch => branch.steps.any(step => causes.has(step)))
  agreeing = if is_nearly_all(at_any_depth.size, @branches.size) { at_any_depth } else { direct }

  // The ways round a cycle look like causes too, so the stacks that never entered it have to agree.
  outside_cycles = @branches.count(branch => not branch.is_cycle)
  is_most_of(agreeing.size, @branches.size)
    and (outside_cycles == 0
      or is_most_of(agreeing.count(branch => not branch.is_cycle), outside_cycles))
}

// The causes under a frame may all be the callers of bugs that are a frame or two further in. So
// this asks the stacks with no more than `leaf_count` leaves, and is false if most of them have
// none.
fn Fork.has_causes_under(self, leaf_count: Int, census: Census) -> Bool {
  causes = @causes(census)
  asked = @branches.filter(branch => branch.leaf_count <= leaf_count)
  not is_most_of(asked.count(branch => not branch.steps.any(step => causes.has(step))), asked.size)
}

// A cause shows as two frames that mostly go together. A test's name is only one frame, and a
// helper that many tests call is followed by a different frame each time. Below the first step only
// frames that are in several stacks count, or a test's own helper or its runner would be a cause.
fn Fork.causes(self, census: Census) -> Set<Step> {
  var reached = Map<Step, Int>()
  for branch in @branches {
    for at, step in branch.steps.first_items(most_entries + 1) {
      if at == 0 or not census.is_rare(step.0) { reached.increment(step) }
      if census.is_rare(step.0) { break }
    }
  }

  causes = reached.filter(((first, second), count) => {
    is_most_of(count, max(census.count(first), census.count(second)))
  })

  Set.of(causes.keys())
}

internal spec fn has_declared(framework: Set<Text>, reports: [Report], options: Options) -> Bool {
  every report in reports {
    every frame in report.stack {
      if options.declares_framework(frame) { framework.has(frame) }
    }
  }
}

// Whether a stack's own frames are only those under this fork, which is at a position in its top.
// They aren't if it has more than leaves on top of the branches, since it's just passing through.
fn Fork.ends_own_frames(self, top: [Text], at: Size) -> Bool {
  is_passing_through = top.first_items(at).count(frame => not @top_frames.has(frame)) > most_leaves
  not is_passing_through and (@branches.size > 1 or top.size - at - 1 >= fewest_own_frames)
}
